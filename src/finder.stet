// Finds a capture's packets, and lists their repairs.
//
// Each place where a packet could start is tried by itself, so nothing around a packet can hide it,
// not even another packet that overlaps it. These steps lead from bits to packets:
//
// 1. The *opening* is the bits that every packet's blocks begin with. One quick pass lists the
//    places that are within a few slips of it (opening.stet).
// 2. Such a place is a *start* if the sync word can really be read from it (`starts_in`).
// 3. From each start, a *beam* follows the few cheapest readings, a block at a time (beam.stet). It
//    repairs blocks with the *tally*, which has running totals for the capture (tally.stet).
// 4. A finished beam is kept as a *trail*. A later beam that meets one takes the rest of its blocks
//    from there (trails.stet).
// 5. Each reading of a whole packet is *traced* back for its payload (tracer.stet), which has to
//    pass the frame's check (frame.stet).
// 6. One that passes gets its outer markers and its repairs, and is then a *sighting*. If a packet
//    is sighted twice, the fewer slips win. assembly.stet makes messages of the sightings.
//
// These limits can change an answer. None loses a packet with one slip or one flipped marker bit.
//
//   opening.stet  `Opening.max_slips`, `max_opening_size`, and leaving out echoes
//   beam.stet     `max_readings`, `max_extra_slips`, `max_strain`, `relief`, and keeping just one
//                 of two readings that have met
//   slip.stet     `max_size_change`
//   this file     `crowd_size` and `max_slips_in_crowd`
//
// The tally, the trails with their two limits, and the trace that a tracer keeps only save time or
// memory. Each has a test that it changes no answer.

import ./beam { Beam }
import ./bit_list
import ./frame { Frame, PieceSize, sync_word }
import ./opening
import ./packed { Packed }
import ./report { Repair }
import ./slip { max_size_change }
import ./span { Span }
import ./stream { StreamCode }
import ./tally { Tally }
import ./tracer { Tracer }
import ./trails { CheckedReading, Trails, unlimited_slips }

// This many starts inside a found packet are nearly sure to be its own bytes, and following every
// reading from each would be slow. They're still tried for one slip, or a flipped bit in a marker.
const crowd_size = 5
const max_slips_in_crowd = 2

// A packet that passed its check. `slips` is how many its repairs stand for.
pub data Sighting { content: Frame, span: Span, repairs: List<Repair>, slips: Int }

pub data Finder { code: read StreamCode, piece_size: PieceSize, capture: [Bool] }

// Returns the packets in the capture's order.
pub fn Finder.find(self) -> List<Sighting> {
  tallied = Tally.new(@code.block, @capture)
  starts = @starts_in(tallied)
  var search = Trails.new(@code, @piece_size, tallied, starts), found = List<Sighting>()
  for index, start in starts {
    max_slips = @slips_allowed(found, starts[index..])
    for reading in take search.readings_from(start, max_slips) {
      sighting = @sighting_of(reading)
      if edit found.last() is some(last) and last.is_same_packet(sighting) {
        if sighting.slips < last.slips { last = sighting }
      } else {
        found.push(sighting)
      }
    }
  }

  found
}

// Returns how many slips a reading may have from the first of these starts. There's only a limit in
// a crowd, where the next few are all inside the last packet that was found. Those near its own
// start don't count, since they may read it with fewer slips.
fn Finder.slips_allowed(self, found: [Sighting], starts: [Size]) -> Int {
  is_in_crowd = found.last() is some(outer)
    and starts.size >= crowd_size
    and starts[0] >= outer.span.start + @code.marker.size() + sync_word.size
    and starts[crowd_size - 1] < outer.span.end
  if is_in_crowd { max_slips_in_crowd } else { unlimited_slips }
}

// With a slip or two more, one packet can also be read from a nearby start, or to a nearby end. A
// repeat may share a marker with it, but not half of its bits.
fn Sighting.is_same_packet(self, later: Sighting) -> Bool {
  later.span.start < @span.start + @span.size() / 2 and later.content == @content
}

// Returns the places from which the sync word can be read, in order.
fn Finder.starts_in(self, tallied: Tally) -> List<Size> {
  word = Packed.of(sync_word)
  opening.possible_starts(@code, @capture).filter(start => @opens_with(word, tallied, start))
}

// Whether some reading from here has a payload that starts with these bits. Tiny blocks have many
// false starts, and this gives up on most after a few blocks.
fn Finder.opens_with(self, word: Packed, tallied: Tally, start: Size) -> Bool {
  per_block = @code.block.payload_size
  var search = Tracer.new(Beam.new(@code, tallied, start, []))
  for block_count in 1..=word.size.ceil_div(per_block) {
    size = min(block_count * per_block, word.size)
    var has_match = false
    for rank in 0..search.beam.count_readings(block_count) {
      has_match = search.trace(rank, size).payload.number_at(0, size) == word.number_at(0, size)
      if has_match { break }
    }

    if not has_match { return false }
  }

  true
}

fn Finder.sighting_of(self, take reading: CheckedReading) -> Sighting {
  CheckedReading { content, blocks } = take reading
  first = @outer_marker(blocks[0].start, :before)
  last = @outer_marker(blocks[blocks.size - 1].end, :after)

  reader = @code.reader(@capture)
  var repairs = List<Repair>(), slips = @marker_slips(first)
  if reader.marker_repair(first) is some(repair) { repairs.push(repair) }
  for index, extent in blocks {
    marker = if blocks.get(index + 1) is some(next) { extent.between(next) } else { last }
    if reader.block_repair(extent) is some(repair) { repairs.push(repair) }
    if reader.marker_repair(marker) is some(repair) { repairs.push(repair) }
    slips += Int(extent.size() != @code.block.size()) + @marker_slips(marker)
  }

  Sighting { content, span: Span { start: first.start, end: last.end }, repairs, slips }
}

type Side = before | after

// Returns the bits on one side of a packet's blocks that are the fewest slips from a marker. In a
// tie, it prefers those that reach the next packet's marker, or the end of the capture.
fn Finder.outer_marker(self, edge: Size, side: Side) -> Span {
  sent_size = @code.marker.size()
  extents = List.filled_by(sent_size + max_size_change + 1, size => @beside(edge, side, size))
  extents.min_by(extent => {
    beyond = @beside(if side is :before { extent.start } else { extent.end }, side, sent_size)
    (@marker_slips(extent), @marker_slips(beyond) > 0 and beyond.size() > 0)
  }) else panic("there's at least one size")
}

// Returns the `size` bits on one side of an index, or as many as the capture has there.
fn Finder.beside(self, edge: Size, side: Side, size: Size) -> Span {
  match side {
    :before => Span { start: max(edge - size, 0), end: edge }
    :after => Span { start: edge, end: min(edge + size, @capture.size) }
  }
}

fn Finder.marker_slips(self, extent: Span) -> Int {
  @code.marker.slips_to(bit_list.to_number(@capture[extent.start..extent.end]), extent.size())
}
