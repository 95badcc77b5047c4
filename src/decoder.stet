// Decides what can be said of each block of a stream, and lists the repairs.

import ./boundaries { Extents, Stretch }
import ./layout { is_row_block, is_stream, stream_payload }
import ./reader { Reader }
import ./repairs { invents_no_repair, lists_every_repair, repairs_of }
import ./report { CertainBlock, Part, Report, UncertainBlock }
import ./rows { are_block_starts }
import ./search { Trellis }
import ./span { Span }
import ./undamaged { read_undamaged }

pub fn decode(reader: Reader) -> Report {
  spec is_undamaged = is_stream(reader.code, reader.marker.bits, reader.received)

  claim if is_undamaged {
    result.is_clean(stream_payload(reader.code, reader.marker.bits, reader.received))
  }

  claim supports(reader, result)

  // An undamaged stream never reaches the search, which isn't proved not to panic.
  claim if is_undamaged { search_for_report never called }

  read_undamaged(reader) else search_for_report(reader)
}

fn search_for_report(reader: Reader) -> Report {
  claim supports(reader, result)

  stretches = best_readings(reader).stretches
  var parts = parts_of(reader, stretches)
  doubt_contradicted(reader, edit parts, stretches)
  repairs = repairs_of(reader, parts)
  Report { parts, repairs }
}

// What the best readings cost, and how they line up.
pub data BestReadings { cost: Int, stretches: List<Stretch> }

pub fn best_readings(reader: Reader) -> BestReadings {
  trellis = Trellis.new(reader.code, reader.marker, reader.received)
  BestReadings { cost: trellis.cost, stretches: boundaries.find(trellis, reader.received.size) }
}

// Returns a part for each stretch, going by the best readings alone. A block is certain exactly
// when nothing beside it puts it in doubt, and all the spans that they give it have one payload.
pub fn parts_of(reader: Reader, stretches: [Stretch]) -> List<Part> {
  claim result.size == stretches.size
  claim every index, part in result {
    match (part, stretches[index]) {
      (:certain(found), :in_step(extents)) =>
        found.span == extents.chosen and all_read_as(reader, extents, found.payload)
      (:uncertain(_), :in_step(_)) => true
      (:lost(lost), :out_of_step(bits)) => lost == bits
      else => false
    }
  }

  claim every index, stretch in stretches {
    if stretch is :in_step(extents) {
      (result[index] is :certain(_))
        == (vouches_for(reader, stretches.get(index - 1), extents.chosen)
          and vouches_for(reader, stretches.get(index + 1), extents.chosen)
          and any payload: List<Bool> { all_read_as(reader, extents, payload) })
    }
  }

  claim doubts_beside_losses(result)

  List.filled_by(stretches.size, index => match stretches[index] {
    :in_step(extents) => judge(reader, extents, is_framed(reader, stretches, index, extents.chosen))
    :out_of_step(bits) => Part.lost(bits)
  })
}

fn judge(reader: Reader, extents: Extents, is_framed: Bool) -> Part {
  claim result is not :lost(_)
  claim if result is :certain(found) {
    is_framed and found.span == extents.chosen and all_read_as(reader, extents, found.payload)
  }

  // Agreement is enough, so a decoder that doubted everything wouldn't pass.
  claim every agreed: List<Bool> {
    if is_framed and all_read_as(reader, extents, agreed) {
      result is :certain(found) and found.payload == agreed
    }
  }

  payloads = extents.all.map(extent => reader.block_at(extent)?.payload)
  if is_framed and agreed_payload(payloads) is some(payload) {
    return :certain(CertainBlock { span: extents.chosen, payload })
  }

  candidates = Set.of(payloads.filter_map(payload => payload)).keys()
  :uncertain(UncertainBlock { span: extents.covered(), candidates })
}

// Each item is one reading's payload for a block, or none if that reading can't repair it.
fn agreed_payload(payloads: [List<Bool>?]) -> List<Bool>? {
  claim if result is not none {
    every payload in payloads { payload == result }
  }

  claim if not payloads.is_empty() and payloads.all(payload => payload == payloads[0]) {
    result == payloads[0]
  }

  if payloads.is_empty() or payloads.any(payload => payload != payloads[0]) { return none }
  payloads[0]
}

// Many random words pass for a block with a slip, so a best reading of noise has such blocks in
// it. They're only believed between markers that have at most one slip each. A block beside a lost
// stretch isn't believed even if it's intact, since the search tried every place for it.
fn is_framed(reader: Reader, stretches: [Stretch], index: Size, extent: Span) -> Bool {
  claim result
    == (vouches_for(reader, stretches.get(index - 1), extent)
      and vouches_for(reader, stretches.get(index + 1), extent))

  [index - 1, index + 1].all(beside => match stretches.get(beside) {
    none => true
    some(:out_of_step(_)) => false
    some(:in_step(neighbor)) => extent.size() == reader.code.size()
      or reader.marker_repair(extent.between(neighbor.chosen)) is not some(:garbled_marker(_))
  })
}

// A payload that repeats may read just as well from another bit, and after heavy damage the wrong
// reading can be the cheapest. So once any part is in doubt, so is each block that an intact row
// contradicts.
fn doubt_contradicted(reader: Reader, edit parts: List<Part>, stretches: [Stretch]) {
  proved require reader.bears_out(parts)
  claim parts.size == (old parts).size
  claim if (old parts).all(part => part is :certain(_)) {
    parts == old parts
  } else {
    every index in 0..parts.size { follows_rows(reader, (old parts)[index], parts[index]) }
  }

  if parts.all(part => part is :certain(_)) { return }

  row_blocks = rows.block_starts(reader.code, reader.marker.bits, reader.received)
  for index in 0..parts.size {
    invariant every earlier in 0..index {
      follows_rows(reader, (old parts)[earlier], parts[earlier])
    }

    :certain(found) = parts[index] else continue
    candidates = candidates_for(reader, found, reader.received, row_blocks)
    if candidates.size > 1 {
      :in_step(extents) = stretches[index] else panic("a certain block is in step")
      parts[index] = :uncertain(UncertainBlock { span: extents.covered(), candidates })
    }
  }
}

// Returns a block's own payload, and then those of the intact rows' blocks that overlap it. The
// block was read from `source`, which is these bits or the same bits flipped.
pub fn candidates_for(
  reader: Reader,
  found: CertainBlock,
  source: [Bool],
  row_blocks: [Bool],
) -> List<List<Bool>> {
  proved require are_block_starts(reader.code, reader.marker.bits, reader.received, row_blocks)
  proved require source.size == reader.received.size
  proved require (Reader { ..reader, received: source }).reads_as(found.span, found.payload)
  claim are_candidates_for(reader, found, result)
  claim (result.size > 1) == is_contradicted(reader, found)

  var candidates: List<List<Bool>> = [found.payload]

  // A line that repeats has one block at many starts, and comparing is far faster than decoding.
  var seen: List<[Bool]> = [source[found.span.start..found.span.end]]
  for start in max(found.span.start - reader.code.size() + 1, 0)..found.span.end {
    // No row block has been missed so far, since any that was skipped had its payload listed.
    invariant every earlier in 0..start {
      if overlaps_row_block(reader, found.span, earlier) {
        candidates.has(payload_from(reader, earlier))
      }
    }

    invariant every bits in seen {
      if reader.code.is_block(bits) { candidates.has(reader.code.payload_of(bits)) }
    }

    if not row_blocks[start] { continue }
    proof layout.row_block_is_intact(reader.code, reader.marker.bits, reader.received, start)
    bits = reader.received[start..start + reader.code.size()]
    if seen.has(bits) { continue }
    seen.push(bits)
    other = reader.code.decode(bits) catch _ { panic("a row's blocks are intact") }
    candidates.push_unique(other.payload)
  }

  candidates
}

// The claims above are written in these terms.

// Whether a report keeps the promises that `decode` makes for any received bits.
pub spec fn supports(reader: Reader, decoded: Report) -> Bool {
  reader.bears_out(decoded.parts)
    and doubts_beside_losses(decoded.parts)
    and lists_every_repair(reader, decoded.parts, decoded.repairs)
    and invents_no_repair(reader, decoded.parts, decoded.repairs)
    and salvages_nothing_contradicted(reader, decoded.parts)
}

spec fn all_read_as(reader: Reader, extents: Extents, payload: [Bool]) -> Bool {
  every extent in extents.all { reader.reads_as(extent, payload) }
}

// Whether what's on one side of a block gives no reason to doubt it. One reading's blocks never
// overlap, and the code panics if they do.
spec fn vouches_for(reader: Reader, beside: Stretch?, extent: Span) -> Bool {
  some(stretch) = beside else return true
  :in_step(neighbor) = stretch else return false
  start = min(extent.end, neighbor.chosen.end)
  end = max(extent.start, neighbor.chosen.start)
  extent.end - extent.start == reader.code.size()
    or start > end
    or not reader.is_garbled(Span { start, end })
}

pub spec fn doubts_beside_losses(parts: [Part]) -> Bool {
  every index in 1..parts.size {
    (parts[index - 1], parts[index]) is not (:lost(_), :certain(_)) | (:certain(_), :lost(_))
  }
}

// Whether no intact row contradicts a certain block, unless nothing at all is in doubt.
pub spec fn salvages_nothing_contradicted(reader: Reader, parts: [Part]) -> Bool {
  parts.all(part => part is :certain(_)) or every part in parts {
    if part is :certain(found) { not is_contradicted(reader, found) }
  }
}

// Whether a part has been put in doubt if an intact row contradicts it, and is otherwise unchanged.
spec fn follows_rows(reader: Reader, before: Part, after: Part) -> Bool {
  if before is :certain(found) and is_contradicted(reader, found) {
    after is :uncertain(doubted) and are_candidates_for(reader, found, doubted.candidates)
  } else {
    after == before
  }
}

// Whether these are a block's own payload and those of the row blocks that overlap it, each once.
spec fn are_candidates_for(reader: Reader, found: CertainBlock, candidates: [List<Bool>]) -> Bool {
  is_distinct(candidates)
    and candidates.has(found.payload)
    and every start in 0..reader.received.size {
      if overlaps_row_block(reader, found.span, start) {
        candidates.has(payload_from(reader, start))
      }
    }
    and every payload in candidates {
      payload == found.payload or is_row_payload(reader, found.span, payload)
    }
}

spec fn is_distinct(payloads: [List<Bool>]) -> Bool {
  every later in 0..payloads.size {
    every earlier in 0..later { payloads[earlier] != payloads[later] }
  }
}

spec fn is_row_payload(reader: Reader, extent: Span, payload: [Bool]) -> Bool {
  any start in 0..reader.received.size {
    overlaps_row_block(reader, extent, start) and payload_from(reader, start) == payload
  }
}

pub spec fn is_contradicted(reader: Reader, found: CertainBlock) -> Bool {
  any start in 0..reader.received.size {
    overlaps_row_block(reader, found.span, start) and payload_from(reader, start) != found.payload
  }
}

// Whether a block of an intact row starts at this index, and shares a bit with the span.
spec fn overlaps_row_block(reader: Reader, extent: Span, start: Int) -> Bool {
  is_row_block(reader.code, reader.marker.bits, reader.received, start)
    and start < extent.end
    and extent.start < start + reader.code.size()
}

spec fn payload_from(reader: Reader, start: Int) -> [Bool] {
  reader.code.payload_of(reader.received.slice(start, start + reader.code.size()) else [])
}
