// Reads a frame from each of a capture's starts, without reading the same blocks again for each.
//
// A search can pass thousands of other starts, if its packet is full of sync words, or was cut
// short and runs on into others. It can't tell which, so it mustn't give up at one. Instead its
// beam is kept as a *trail*. A later beam that comes to have the same readings would go on just as
// the trail did, so it takes the rest of its blocks from there.

import ./beam { Beam, Meeting }
import ./frame { Frame, PieceSize }
import ./span { Span }
import ./stream { StreamCode }
import ./tally { Tally }
import ./tracer { Trace, Tracer }

// These limit the memory that's used. Forgetting a trail costs time, but changes no answer.
const max_trails = 8
const max_packets_in_trail = 4

// More slips than any reading has. It leaves room to add to.
pub const unlimited_slips = 1 << 62

// A reading that passes the packet's check.
pub data CheckedReading { content: Frame, blocks: List<Span> }

pub type Trails {
  code: read StreamCode,
  piece_size: PieceSize,
  tally: read Tally,
  starts: [Size],
  kept: List<Tracer> = [],
}

pub fn Trails.new(code: StreamCode, piece_size: PieceSize, tally: Tally, starts: [Size]) -> Trails {
  Trails { code, piece_size, tally, starts }
}

// Returns the readings whose first block starts here, cheapest first, with this many slips at
// most. It's only fast if the starts are tried in order.
pub fn Trails.readings_from(edit self, start: Size, max_slips: Int) -> List<CheckedReading> {
  block_count = @block_count()
  @kept.retain(
    trail => trail.beam.reach() > start
      and trail.beam.block_count() < max_packets_in_trail * block_count
  )

  var own = Tracer.new(Beam.new(@code, @tally, start, @starts))
  for count in 1..block_count {
    if count_within(edit own.beam, count, max_slips) == 0 { break }
    for index in 0..@kept.size {
      meeting = @kept[index].beam.meeting_with(own.beam) else continue
      return @readings_along(index, meeting, edit own, max_slips)
    }
  }

  readings = checked_readings(edit own, block_count, max_slips, whole => {
    content = try Frame.from_payload(whole.payload.bytes, @piece_size)
    CheckedReading { content, blocks: whole.blocks() }
  })

  @keep(own)
  readings
}

// Finishes the readings of a beam that has met the trail with this index, from the trail's blocks.
fn Trails.readings_along(
  edit self,
  index: Size,
  meeting: Meeting,
  edit own: Tracer,
  max_slips: Int,
) -> List<CheckedReading> {
  per_block = @code.block.payload_size
  own_count = own.beam.block_count()
  end = meeting.block_count + @block_count() - own_count
  checked_readings(edit @kept[index], end, max_slips + meeting.extra_slips, rest => {
    head = own.trace(rest.rank_after(meeting.block_count), own_count * per_block)
    var payload = copy head.payload
    payload.extend(rest.payload, meeting.block_count * per_block, rest.payload.size)
    content = try Frame.from_payload(payload.bytes, @piece_size)
    CheckedReading { content, blocks: head.blocks() + rest.blocks()[meeting.block_count..] }
  })
}

fn Trails.keep(edit self, take newest: Tracer) {
  if @kept.size == max_trails and @kept.find_min_by(trail => trail.beam.reach()) is some(shortest) {
    @kept.swap_remove(shortest)
  }

  @kept.push(newest)
}

fn Trails.block_count(self) -> Size { frame.block_count(@piece_size, @code.block.payload_size) }

// Traces each reading of this many blocks that has `max_slips` at most, and keeps those that pass.
fn checked_readings(
  edit search: Tracer,
  block_count: Size,
  max_slips: Int,
  check: fn(Trace) -> CheckedReading?,
) -> List<CheckedReading> {
  size = block_count * search.beam.code.block.payload_size
  var readings = List<CheckedReading>()
  for rank in 0..count_within(edit search.beam, block_count, max_slips) {
    if check(search.trace(rank, size)) is some(reading) { readings.push(reading) }
  }

  readings
}

// Counts a beam's readings of this many blocks that have `max_slips` at most. It reads on only as
// far as those go.
fn count_within(edit search: Beam, block_count: Size, max_slips: Int) -> Size {
  while search.block_count() < block_count {
    if not (search.fewest_slips() is some(slips) and slips <= max_slips) { return 0 }
    search.advance()
  }

  search.ends_of(block_count).count(end => end.slips <= max_slips)
}
