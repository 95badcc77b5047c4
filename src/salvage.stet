// The rule on intact rows, which limits what's salvaged from a report that's partly in doubt.

import ./boundaries { Stretch }
import ./layout { is_row_block }
import ./reader { Reader }
import ./report { CertainBlock, Part, UncertainBlock }
import ./rows { are_block_starts }
import ./span { Span }

// A payload that repeats may read just as well from another bit, and after heavy damage the wrong
// reading can be the cheapest. So once any part is in doubt, so is each block that an intact row
// contradicts.
pub fn doubt_contradicted(reader: Reader, edit parts: List<Part>, stretches: [Stretch]) {
  proved require reader.bears_out(parts)
  claim parts.size == (old parts).size
  claim if (old parts).all(part => part is :certain(_)) {
    parts == old parts
  } else {
    every index in 0..parts.size { follows_rows(reader, (old parts)[index], parts[index]) }
  }

  if parts.all(part => part is :certain(_)) { return }

  row_blocks = rows.block_starts(reader.code, reader.marker.bits, reader.received)
  for index in 0..parts.size {
    invariant every earlier in 0..index {
      follows_rows(reader, (old parts)[earlier], parts[earlier])
    }

    :certain(found) = parts[index] else continue
    candidates = candidates_for(reader, found, reader.received, row_blocks)
    if candidates.size > 1 {
      :in_step(extents) = stretches[index] else panic("a certain block is in step")
      parts[index] = :uncertain(UncertainBlock { span: extents.covered(), candidates })
    }
  }
}

// Returns a block's own payload, and then those of the intact rows' blocks that overlap it. The
// block was read from `source`, which is these bits or the same bits flipped.
pub fn candidates_for(
  reader: Reader,
  found: CertainBlock,
  source: [Bool],
  row_blocks: [Bool],
) -> List<List<Bool>> {
  proved require are_block_starts(reader.code, reader.marker.bits, reader.received, row_blocks)
  proved require source.size == reader.received.size
  proved require (Reader { ..reader, received: source }).reads_as(found.span, found.payload)
  claim are_candidates_for(reader, found, result)
  claim (result.size > 1) == is_contradicted(reader, found)

  var candidates: List<List<Bool>> = [found.payload]

  // A line that repeats has one block at many starts, and comparing is far faster than decoding.
  var seen: List<[Bool]> = [source[found.span.start..found.span.end]]
  for start in max(found.span.start - reader.code.size() + 1, 0)..found.span.end {
    // No row block has been missed so far, since any that was skipped had its payload listed.
    invariant every earlier in 0..start {
      if overlaps_row_block(reader, found.span, earlier) {
        candidates.has(payload_from(reader, earlier))
      }
    }

    invariant every bits in seen {
      if reader.code.is_block(bits) { candidates.has(reader.code.payload_of(bits)) }
    }

    if not row_blocks[start] { continue }
    proof layout.row_block_is_intact(reader.code, reader.marker.bits, reader.received, start)
    bits = reader.received[start..start + reader.code.size()]
    if seen.has(bits) { continue }
    seen.push(bits)
    other = reader.code.decode(bits) catch _ { panic("a row's blocks are intact") }
    candidates.push_unique(other.payload)
  }

  candidates
}

// The claims above are written in these terms.

// Whether no intact row contradicts a certain block, unless nothing at all is in doubt.
pub spec fn salvages_nothing_contradicted(reader: Reader, parts: [Part]) -> Bool {
  parts.all(part => part is :certain(_)) or every part in parts {
    if part is :certain(found) { not is_contradicted(reader, found) }
  }
}

// Whether a part has been put in doubt if an intact row contradicts it, and is otherwise unchanged.
spec fn follows_rows(reader: Reader, before: Part, after: Part) -> Bool {
  if before is :certain(found) and is_contradicted(reader, found) {
    after is :uncertain(doubted) and are_candidates_for(reader, found, doubted.candidates)
  } else {
    after == before
  }
}

// Whether these are a block's own payload and those of the row blocks that overlap it, each once.
spec fn are_candidates_for(reader: Reader, found: CertainBlock, candidates: [List<Bool>]) -> Bool {
  is_distinct(candidates)
    and candidates.has(found.payload)
    and every start in 0..reader.received.size {
      if overlaps_row_block(reader, found.span, start) {
        candidates.has(payload_from(reader, start))
      }
    }
    and every payload in candidates {
      payload == found.payload or is_row_payload(reader, found.span, payload)
    }
}

spec fn is_distinct(payloads: [List<Bool>]) -> Bool {
  every later in 0..payloads.size {
    every earlier in 0..later { payloads[earlier] != payloads[later] }
  }
}

spec fn is_row_payload(reader: Reader, extent: Span, payload: [Bool]) -> Bool {
  any start in 0..reader.received.size {
    overlaps_row_block(reader, extent, start) and payload_from(reader, start) == payload
  }
}

pub spec fn is_contradicted(reader: Reader, found: CertainBlock) -> Bool {
  any start in 0..reader.received.size {
    overlaps_row_block(reader, found.span, start) and payload_from(reader, start) != found.payload
  }
}

// Whether a block of an intact row starts at this index, and shares a bit with the span.
spec fn overlaps_row_block(reader: Reader, extent: Span, start: Int) -> Bool {
  is_row_block(reader.code, reader.marker.bits, reader.received, start)
    and start < extent.end
    and extent.start < start + reader.code.size()
}

spec fn payload_from(reader: Reader, start: Int) -> [Bool] {
  reader.code.payload_of(reader.received.slice(start, start + reader.code.size()) else [])
}
