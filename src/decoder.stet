// Decides what can be said of each block of a stream, and lists the repairs.

import ./block { BlockCode, DecodedBlock, is_possible, repaired }
import ./boundaries { Extents, Stretch }
import ./layout { is_row_block, is_stream, stream_payload }
import ./marker { Marker }
import ./report { CertainBlock, Part, Repair, Report, UncertainBlock }
import ./rows { are_block_starts }
import ./search { Trellis }
import ./slip { Slip }
import ./span { Span }

pub data Decoder { code: BlockCode, marker: read Marker, received: [Bool] }

pub fn Decoder.decode(self) -> Report {
  claim if is_stream(@code, @marker.bits, @received) {
    result.is_clean(stream_payload(@code, @marker.bits, @received))
  }

  claim @bears_out(result.parts) and doubts_beside_losses(result.parts)
  claim @lists_every_repair(result.parts, result.repairs)
  claim @invents_no_repair(result.parts, result.repairs)
  claim @salvages_nothing_contradicted(result.parts)

  // An undamaged stream never reaches the search, which isn't proved not to panic.
  claim if is_stream(@code, @marker.bits, @received) { Decoder.search never called }

  @read_undamaged() else @search()
}

// Only one reading can cost nothing, so if there is one, there's no need to look for its rivals.
pub fn Decoder.read_undamaged(self) -> Report? {
  spec is_undamaged = is_stream(@code, @marker.bits, @received)

  claim never panics
  claim terminates
  claim (result is not none) == is_undamaged
  claim if result is some(decoded) {
    decoded.is_clean(stream_payload(@code, @marker.bits, @received))
  }

  claim if result is some(decoded) {
    @bears_out(decoded.parts) and @lists_every_repair(decoded.parts, [])
  }

  if @received.is_empty() { return Report { parts: [], repairs: [] } }

  proof if is_undamaged {
    layout.stream_ends_with_block(@code, @marker.bits, @received)
  }

  period = @code.size() + @marker.size()
  if @received.size % period != @code.size() { return none }

  var parts = List<Part>()
  for start in 0..@received.size by period {
    spec done = @received[..max(start - @marker.size(), 0)]

    invariant is_stream(@code, @marker.bits, done)
    invariant parts.all(part => part is :certain(_)) and @bears_out(parts)
    invariant @lists_every_repair(parts, [])
    invariant if parts.last() is some(last) { last.span().end == start - @marker.size() }
    invariant parts.flat_map(part => part.certain_bits())
      == stream_payload(@code, @marker.bits, done)

    // The invariants can be proved without these two steps, but only by a long search.
    proof layout.block_fits(@code.size(), @marker.size(), @received.size, start)
    proof layout.with_next_block(@code, @marker.bits, @received, start)
    proof if is_undamaged {
      layout.stream_can_be_cut(@code, @marker.bits, @received, start)
    }

    if start > 0 and @received[start - @marker.size()..start] != @marker.bits { return none }
    extent = Span { start, end: start + @code.size() }
    decoded = try @block_at(extent)
    parts.push(:certain(CertainBlock { span: extent, payload: decoded.payload }))
  }

  Report { parts, repairs: [] }
}

fn Decoder.search(self) -> Report {
  claim @bears_out(result.parts) and doubts_beside_losses(result.parts)
  claim @lists_every_repair(result.parts, result.repairs)
  claim @invents_no_repair(result.parts, result.repairs)
  claim @salvages_nothing_contradicted(result.parts)

  stretches = @best_readings().stretches
  var parts = @parts_of(stretches)
  @doubt_contradicted(edit parts, stretches)
  repairs = @repairs(parts)
  Report { parts, repairs }
}

// What the best readings cost, and how they line up.
pub data BestReadings { cost: Int, stretches: List<Stretch> }

pub fn Decoder.best_readings(self) -> BestReadings {
  trellis = Trellis.new(@code, @marker, @received)
  BestReadings { cost: trellis.cost, stretches: boundaries.find(trellis, @received.size) }
}

// Returns a part for each stretch, going by the best readings alone. A block is certain exactly
// when nothing beside it puts it in doubt, and all the spans that they give it have one payload.
pub fn Decoder.parts_of(self, stretches: [Stretch]) -> List<Part> {
  claim result.size == stretches.size
  claim every index, part in result {
    match (part, stretches[index]) {
      (:certain(found), :in_step(extents)) =>
        found.span == extents.chosen and @all_read_as(extents, found.payload)
      (:uncertain(_), :in_step(_)) => true
      (:lost(lost), :out_of_step(bits)) => lost == bits
      else => false
    }
  }

  claim every index, stretch in stretches {
    if stretch is :in_step(extents) {
      (result[index] is :certain(_))
        == (@vouches_for(stretches.get(index - 1), extents.chosen)
          and @vouches_for(stretches.get(index + 1), extents.chosen)
          and any payload: List<Bool> { @all_read_as(extents, payload) })
    }
  }

  claim doubts_beside_losses(result)

  List.filled_by(stretches.size, index => match stretches[index] {
    :in_step(extents) => @judge(extents, @is_framed(stretches, index, extents.chosen))
    :out_of_step(bits) => Part.lost(bits)
  })
}

fn Decoder.judge(self, extents: Extents, is_framed: Bool) -> Part {
  claim result is not :lost(_)
  claim if result is :certain(found) {
    is_framed and found.span == extents.chosen and @all_read_as(extents, found.payload)
  }

  // Agreement is enough, so a decoder that doubted everything wouldn't pass.
  claim every agreed: List<Bool> {
    if is_framed and @all_read_as(extents, agreed) {
      result is :certain(found) and found.payload == agreed
    }
  }

  payloads = extents.all.map(extent => @block_at(extent)?.payload)
  if is_framed and agreed_payload(payloads) is some(payload) {
    return :certain(CertainBlock { span: extents.chosen, payload })
  }

  candidates = Set.of(payloads.filter_map(payload => payload)).keys()
  :uncertain(UncertainBlock { span: extents.covered(), candidates })
}

// Each item is one reading's payload for a block, or none if that reading can't repair it.
fn agreed_payload(payloads: [List<Bool>?]) -> List<Bool>? {
  claim if result is not none {
    every payload in payloads { payload == result }
  }

  claim if not payloads.is_empty() and payloads.all(payload => payload == payloads[0]) {
    result == payloads[0]
  }

  if payloads.is_empty() or payloads.any(payload => payload != payloads[0]) { return none }
  payloads[0]
}

// Many random words pass for a block with a slip, so a best reading of noise has such blocks in
// it. They're only believed between markers that have at most one slip each. A block beside a lost
// stretch isn't believed even if it's intact, since the search tried every place for it.
fn Decoder.is_framed(self, stretches: [Stretch], index: Size, extent: Span) -> Bool {
  claim result
    == (@vouches_for(stretches.get(index - 1), extent)
      and @vouches_for(stretches.get(index + 1), extent))

  [index - 1, index + 1].all(beside => match stretches.get(beside) {
    none => true
    some(:out_of_step(_)) => false
    some(:in_step(neighbor)) => extent.size() == @code.size()
      or @marker_repair(extent.between(neighbor.chosen)) is not some(:garbled_marker(_))
  })
}

// A payload that repeats may read just as well from another bit, and after heavy damage the wrong
// reading can be the cheapest. So once any part is in doubt, so is each block that an intact row
// contradicts.
fn Decoder.doubt_contradicted(self, edit parts: List<Part>, stretches: [Stretch]) {
  proved require @bears_out(parts)
  claim parts.size == (old parts).size
  claim if (old parts).all(part => part is :certain(_)) {
    parts == old parts
  } else {
    every index in 0..parts.size { @follows_rows((old parts)[index], parts[index]) }
  }

  if parts.all(part => part is :certain(_)) { return }

  row_blocks = rows.block_starts(@code, @marker.bits, @received)
  for index in 0..parts.size {
    invariant every earlier in 0..index { @follows_rows((old parts)[earlier], parts[earlier]) }

    :certain(found) = parts[index] else continue
    candidates = @candidates_for(found, @received, row_blocks)
    if candidates.size > 1 {
      :in_step(extents) = stretches[index] else panic("a certain block is in step")
      parts[index] = :uncertain(UncertainBlock { span: extents.covered(), candidates })
    }
  }
}

// Returns a block's own payload, and then those of the intact rows' blocks that overlap it. The
// block was read from `source`, which is these bits or the same bits flipped.
pub fn Decoder.candidates_for(
  self,
  found: CertainBlock,
  source: [Bool],
  row_blocks: [Bool],
) -> List<List<Bool>> {
  proved require are_block_starts(@code, @marker.bits, @received, row_blocks)
  proved require source.size == @received.size
  proved require (Decoder { ..self, received: source }).reads_as(found.span, found.payload)
  claim @are_candidates_for(found, result)
  claim (result.size > 1) == @is_contradicted(found)

  var candidates: List<List<Bool>> = [found.payload]

  // A line that repeats has one block at many starts, and comparing is far faster than decoding.
  var seen: List<[Bool]> = [source[found.span.start..found.span.end]]
  for start in max(found.span.start - @code.size() + 1, 0)..found.span.end {
    // No row block has been missed so far, since any that was skipped had its payload listed.
    invariant every earlier in 0..start {
      if @overlaps_row_block(found.span, earlier) { candidates.has(@payload_from(earlier)) }
    }

    invariant every bits in seen {
      if @code.is_block(bits) { candidates.has(@code.payload_of(bits)) }
    }

    if not row_blocks[start] { continue }
    proof layout.row_block_is_intact(@code, @marker.bits, @received, start)
    bits = @received[start..start + @code.size()]
    if seen.has(bits) { continue }
    seen.push(bits)
    other = @code.decode(bits) catch _ { panic("a row's blocks are intact") }
    candidates.push_unique(other.payload)
  }

  candidates
}

pub fn Decoder.repairs(self, parts: [Part]) -> List<Repair> {
  proved require @bears_out(parts)
  claim @lists_every_repair(parts, result) and @invents_no_repair(parts, result)

  var repairs = List<Repair>()
  for index, part in parts {
    invariant every earlier in 0..index { @lists_repairs_at(parts, earlier, repairs) }

    :certain(current) = part else continue
    if @block_repair(current.span) is some(repair) { repairs.push(repair) }

    some(:certain(next)) = parts.get(index + 1) else continue
    between = Span { start: current.span.end, end: next.span.start }
    if @marker_repair(between) is some(repair) { repairs.push(repair) }
  }

  repairs
}

pub fn Decoder.block_repair(self, extent: Span) -> Repair? {
  claim every payload: List<Bool> {
    if @reads_as(extent, payload) {
      if result is some(repair) {
        @is_block_repair(repair, extent, payload)
      } else {
        @mends(extent, none, payload)
      }
    }
  }

  if extent.size() == @code.size() { return none }
  decoded = @block_at(extent) else panic("a certain block has been decoded before")
  :in_block(in_stream(try decoded.repair, extent))
}

pub fn Decoder.marker_repair(self, extent: Span) -> Repair? {
  claim (result is none) == @is_marker(extent)
  claim if result is some(repair) { @is_marker_repair(repair, extent) }

  bits = @received[extent.start..extent.end]
  if bits == @marker.bits { return none }
  match @marker.find_slip(bits) {
    some(found) => :in_marker(in_stream(found, extent))
    none => :garbled_marker(extent)
  }
}

pub fn Decoder.block_at(self, extent: Span) -> DecodedBlock? {
  claim if result is some(decoded) { @mends(extent, decoded.repair, decoded.payload) }
  claim every payload: List<Bool> {
    if @reads_as(extent, payload) { result is some(decoded) and decoded.payload == payload }
  }

  @code.decode(@received[extent.start..extent.end]) catch _ { return none }
}

// Turns a slip's index in a block or a marker into an index in the stream.
fn in_stream(found: Slip, extent: Span) -> Slip { Slip { ..found, at: extent.start + found.at } }

// The claims above are written in these terms.

// Whether a report keeps the promises that `decode` makes for any received bits.
pub spec fn Decoder.supports(self, decoded: Report) -> Bool {
  @bears_out(decoded.parts)
    and doubts_beside_losses(decoded.parts)
    and @lists_every_repair(decoded.parts, decoded.repairs)
    and @invents_no_repair(decoded.parts, decoded.repairs)
    and @salvages_nothing_contradicted(decoded.parts)
}

// Whether this repair, if there is one, turns the bits of a span into the block for this payload.
spec fn Decoder.mends(self, extent: Span, repair: Slip?, payload: [Bool]) -> Bool {
  if extent.end > @received.size { return false }
  bits = @received[extent.start..extent.end]
  is_possible(bits, repair)
    and @code.is_block(repaired(bits, repair))
    and @code.payload_of(repaired(bits, repair)) == payload
}

// Whether the bits of a span are within one slip of the block for this payload.
spec fn Decoder.reads_as(self, extent: Span, payload: [Bool]) -> Bool {
  any repair: Slip? { @mends(extent, repair, payload) }
}

spec fn Decoder.all_read_as(self, extents: Extents, payload: [Bool]) -> Bool {
  every extent in extents.all { @reads_as(extent, payload) }
}

// Whether what's on one side of a block gives no reason to doubt it. One reading's blocks never
// overlap, and the code panics if they do.
spec fn Decoder.vouches_for(self, beside: Stretch?, extent: Span) -> Bool {
  some(stretch) = beside else return true
  :in_step(neighbor) = stretch else return false
  start = min(extent.end, neighbor.chosen.end)
  end = max(extent.start, neighbor.chosen.start)
  extent.end - extent.start == @code.size() or start > end or not @is_garbled(Span { start, end })
}

// Whether the received bits bear out the payload of each certain block.
pub spec fn Decoder.bears_out(self, parts: [Part]) -> Bool {
  every part in parts {
    if part is :certain(found) { @reads_as(found.span, found.payload) }
  }
}

pub spec fn doubts_beside_losses(parts: [Part]) -> Bool {
  every index in 1..parts.size {
    (parts[index - 1], parts[index]) is not (:lost(_), :certain(_)) | (:certain(_), :lost(_))
  }
}

// Whether no intact row contradicts a certain block, unless nothing at all is in doubt.
pub spec fn Decoder.salvages_nothing_contradicted(self, parts: [Part]) -> Bool {
  parts.all(part => part is :certain(_)) or every part in parts {
    if part is :certain(found) { not @is_contradicted(found) }
  }
}

// Whether a part has been put in doubt if an intact row contradicts it, and is otherwise unchanged.
spec fn Decoder.follows_rows(self, before: Part, after: Part) -> Bool {
  if before is :certain(found) and @is_contradicted(found) {
    after is :uncertain(doubted) and @are_candidates_for(found, doubted.candidates)
  } else {
    after == before
  }
}

// Whether these are a block's own payload and those of the row blocks that overlap it, each once.
spec fn Decoder.are_candidates_for(self, found: CertainBlock, candidates: [List<Bool>]) -> Bool {
  is_distinct(candidates)
    and candidates.has(found.payload)
    and every start in 0..@received.size {
      if @overlaps_row_block(found.span, start) { candidates.has(@payload_from(start)) }
    }
    and every payload in candidates {
      payload == found.payload or @is_row_payload(found.span, payload)
    }
}

spec fn is_distinct(payloads: [List<Bool>]) -> Bool {
  every later in 0..payloads.size {
    every earlier in 0..later { payloads[earlier] != payloads[later] }
  }
}

spec fn Decoder.is_row_payload(self, extent: Span, payload: [Bool]) -> Bool {
  any start in 0..@received.size {
    @overlaps_row_block(extent, start) and @payload_from(start) == payload
  }
}

pub spec fn Decoder.is_contradicted(self, found: CertainBlock) -> Bool {
  any start in 0..@received.size {
    @overlaps_row_block(found.span, start) and @payload_from(start) != found.payload
  }
}

// Whether a block of an intact row starts at this index, and shares a bit with the span.
spec fn Decoder.overlaps_row_block(self, extent: Span, start: Int) -> Bool {
  is_row_block(@code, @marker.bits, @received, start)
    and start < extent.end
    and extent.start < start + @code.size()
}

spec fn Decoder.payload_from(self, start: Int) -> [Bool] {
  @code.payload_of(@received.slice(start, start + @code.size()) else [])
}

// Whether each certain block, and each marker between two of those, is intact or has its repair.
pub spec fn Decoder.lists_every_repair(self, parts: [Part], repairs: [Repair]) -> Bool {
  every index in 0..parts.size { @lists_repairs_at(parts, index, repairs) }
}

spec fn Decoder.lists_repairs_at(self, parts: [Part], index: Int, repairs: [Repair]) -> Bool {
  some(:certain(found)) = parts.get(index) else return true
  covers_block = @mends(found.span, none, found.payload)
    or any repair in repairs { @is_block_repair(repair, found.span, found.payload) }

  some(:certain(next)) = parts.get(index + 1) else return covers_block
  if found.span.end > next.span.start { return false }
  between = Span { start: found.span.end, end: next.span.start }
  covers_block
    and (@is_marker(between) or any repair in repairs { @is_marker_repair(repair, between) })
}

// Whether each repair is the right one for a certain block, or for a marker between two of those.
pub spec fn Decoder.invents_no_repair(self, parts: [Part], repairs: [Repair]) -> Bool {
  every repair in repairs {
    any index in 0..parts.size { @is_repair_at(parts, index, repair) }
  }
}

spec fn Decoder.is_repair_at(self, parts: [Part], index: Int, repair: Repair) -> Bool {
  some(:certain(found)) = parts.get(index) else return false
  @is_block_repair(repair, found.span, found.payload)
    or (parts.get(index + 1) is some(:certain(next))
      and found.span.end <= next.span.start
      and @is_marker_repair(repair, Span { start: found.span.end, end: next.span.start }))
}

spec fn Decoder.is_block_repair(self, repair: Repair, extent: Span, payload: [Bool]) -> Bool {
  repair is :in_block(found)
    and found.at >= extent.start
    and @mends(extent, Slip { ..found, at: found.at - extent.start }, payload)
}

spec fn Decoder.is_marker_repair(self, repair: Repair, extent: Span) -> Bool {
  if extent.end > @received.size { return false }
  match repair {
    :in_block(_) => false
    :in_marker(found) => found.at >= extent.start
      and @marker.is_explanation(
        Slip { ..found, at: found.at - extent.start },
        @received[extent.start..extent.end],
      )
    :garbled_marker(bits) => bits == extent and @is_garbled(extent)
  }
}

spec fn Decoder.is_marker(self, extent: Span) -> Bool {
  extent.end <= @received.size and @received[extent.start..extent.end] == @marker.bits
}

// Whether the bits of a span are more than one slip from the marker.
spec fn Decoder.is_garbled(self, extent: Span) -> Bool {
  extent.end <= @received.size and not @is_marker(extent) and every actual: Slip {
    not @marker.is_explanation(actual, @received[extent.start..extent.end])
  }
}
