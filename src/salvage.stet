// The rule on intact rows, which limits what's salvaged from a report that's partly in doubt.
//
// A payload that repeats may read just as well from another bit, or the other way up, and after
// heavy damage the wrong reading can be the cheapest. So once any part is in doubt, so is each
// block that an intact row contradicts.

import ./block { BlockCode }
import ./layout { is_row_block }
import ./reader { Reader }
import ./report { CertainBlock, Part, Report, UncertainBlock }
import ./rows { are_block_starts }
import ./span { Span }

// `ways` has the received bits each way up whose rows count, starting with the way that the parts
// were read. `covered` has the span that each part takes if it's put in doubt.
pub fn doubt_contradicted(ways: [Reader], edit parts: List<Part>, covered: [Span]) {
  proved require are_alike(ways), ways[0].bears_out(parts)
  claim is_rule_applied(ways, old parts, parts)

  if parts.all(part => part is :certain(_)) { return }

  row_blocks = ways.map(way => rows.block_starts(way.code, way.marker.bits, way.received))
  for index in 0..parts.size {
    invariant every earlier in 0..index { follows_rows(ways, (old parts)[earlier], parts[earlier]) }

    :certain(found) = parts[index] else continue
    candidates = candidates_for(ways, row_blocks, found)
    if candidates.size > 1 {
      parts[index] = :uncertain(UncertainBlock { span: covered[index], candidates })
    }
  }
}

// Returns a block's own payload, and then those of the intact rows' blocks that overlap it, one way
// up after another. `row_blocks` says where those start, for each way.
fn candidates_for(
  ways: [Reader],
  row_blocks: [List<Bool>],
  found: CertainBlock,
) -> List<List<Bool>> {
  proved require are_alike(ways), ways[0].reads_as(found.span, found.payload)
  proved require row_blocks.size == ways.size
  proved require every n, way in ways {
    are_block_starts(way.code, way.marker.bits, way.received, row_blocks[n])
  }

  claim are_candidates_for(ways, found, result)
  claim (result.size > 1) == any way in ways { is_contradicted(way, found) }

  own_bits = ways[0].received[found.span.start..found.span.end]
  var candidates = Candidates { code: ways[0].code, payloads: [found.payload], seen: [own_bits] }
  for n, way in ways {
    invariant every done in 0..n {
      lists_row_payloads(ways[done], found.span, candidates.payloads)
    }

    invariant every payload in candidates.payloads { is_candidate_for(ways, found, payload) }

    candidates.add_rows(way, row_blocks[n], found.span)
  }

  candidates.payloads
}

// `seen` has the bits that the payloads came from. A line that repeats has one block at many
// starts, and comparing is far faster than decoding.
type Candidates { code: BlockCode, payloads: List<List<Bool>>, seen: List<[Bool]> }
  claim is_distinct(@payloads)
  claim every bits in @seen {
    if @code.is_block(bits) { @payloads.has(@code.payload_of(bits)) }
  }

// Adds the payloads of one way's row blocks that overlap a span.
fn Candidates.add_rows(edit self, way: Reader, row_blocks: [Bool], extent: Span) {
  from way

  proved require way.code == @code, extent.end <= way.received.size
  proved require are_block_starts(way.code, way.marker.bits, way.received, row_blocks)
  claim lists_row_payloads(way, extent, @payloads)
  claim every payload in old @payloads { @payloads.has(payload) }
  claim every payload in @payloads {
    (old @payloads).has(payload) or is_row_payload(way, extent, payload)
  }

  for start in max(extent.start - @code.size() + 1, 0)..extent.end {
    // No row block has been missed so far, since any that was skipped had its payload listed.
    invariant every earlier in 0..start {
      if overlaps_row_block(way, extent, earlier) { @payloads.has(payload_from(way, earlier)) }
    }

    if not row_blocks[start] { continue }
    proof layout.row_block_is_intact(way.code, way.marker.bits, way.received, start)
    bits = way.received[start..start + @code.size()]
    if @seen.has(bits) { continue }
    other = @code.decode(bits) catch _ { panic("a row's blocks are intact") }
    @payloads.push_unique(other.payload)
    @seen.push(bits)
  }
}

// The claims above are written in these terms.

// Whether there's at least one way up, and they all have the same code and as many bits.
pub spec fn are_alike(ways: [Reader]) -> Bool {
  not ways.is_empty() and every way in ways {
    way.code == ways[0].code and way.received.size == ways[0].received.size
  }
}

// Whether no intact row contradicts a certain block, unless nothing at all is in doubt.
pub spec fn salvages_nothing_contradicted(reader: Reader, parts: [Part]) -> Bool {
  parts.all(part => part is :certain(_)) or every part in parts {
    if part is :certain(found) { not is_contradicted(reader, found) }
  }
}

// Whether each part follows the rows if any was in doubt, and otherwise none has changed.
pub spec fn is_rule_applied(ways: [Reader], before: [Part], after: [Part]) -> Bool {
  after.size == before.size
    and if before.all(part => part is :certain(_)) {
      after == before
    } else {
      every index in 0..after.size { follows_rows(ways, before[index], after[index]) }
    }
}

// Whether a part has been put in doubt if an intact row contradicts it, and is otherwise unchanged.
spec fn follows_rows(ways: [Reader], before: Part, after: Part) -> Bool {
  if before is :certain(found) and any way in ways { is_contradicted(way, found) } {
    after is :uncertain(doubted) and are_candidates_for(ways, found, doubted.candidates)
  } else {
    after == before
  }
}

// Whether these are a block's own payload and those of the row blocks that overlap it, each once.
spec fn are_candidates_for(ways: [Reader], found: CertainBlock, candidates: [List<Bool>]) -> Bool {
  is_distinct(candidates)
    and candidates.has(found.payload)
    and every way in ways { lists_row_payloads(way, found.span, candidates) }
    and every payload in candidates { is_candidate_for(ways, found, payload) }
}

spec fn is_candidate_for(ways: [Reader], found: CertainBlock, payload: [Bool]) -> Bool {
  payload == found.payload or any way in ways { is_row_payload(way, found.span, payload) }
}

spec fn lists_row_payloads(reader: Reader, extent: Span, payloads: [List<Bool>]) -> Bool {
  every start in 0..reader.received.size {
    if overlaps_row_block(reader, extent, start) { payloads.has(payload_from(reader, start)) }
  }
}

spec fn is_distinct(payloads: [List<Bool>]) -> Bool {
  every later in 0..payloads.size {
    every earlier in 0..later { payloads[earlier] != payloads[later] }
  }
}

spec fn is_row_payload(reader: Reader, extent: Span, payload: [Bool]) -> Bool {
  any start in 0..reader.received.size {
    overlaps_row_block(reader, extent, start) and payload_from(reader, start) == payload
  }
}

pub spec fn is_contradicted(reader: Reader, found: CertainBlock) -> Bool {
  any start in 0..reader.received.size {
    overlaps_row_block(reader, found.span, start) and payload_from(reader, start) != found.payload
  }
}

// Whether a block of an intact row starts at this index, and shares a bit with the span.
spec fn overlaps_row_block(reader: Reader, extent: Span, start: Int) -> Bool {
  is_row_block(reader.code, reader.marker.bits, reader.received, start)
    and start < extent.end
    and extent.start < start + reader.code.size()
}

spec fn payload_from(reader: Reader, start: Int) -> [Bool] {
  reader.code.payload_of(reader.received.slice(start, start + reader.code.size()) else [])
}

// Whether a report is just the plain one, if that has nothing in doubt. Otherwise it has the same
// lost stretches and certain blocks, except those that an intact row in the reader's bits costs.
pub spec fn loses_only_contradicted(reader: Reader, plain: Report, decoded: Report) -> Bool {
  if plain.parts.all(part => part is :certain(_)) { return decoded == plain }
  decoded.parts.size == plain.parts.size and every index, part in plain.parts {
    decoded.parts[index] == part
      or (decoded.parts[index] is :uncertain(_) and may_be_doubted(reader, part))
  }
}

spec fn may_be_doubted(reader: Reader, part: Part) -> Bool {
  if part is :certain(found) { is_contradicted(reader, found) } else { part is :uncertain(_) }
}
