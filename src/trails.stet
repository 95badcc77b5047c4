// Reads a frame from each of a capture's starts, without reading the same blocks again for each.
//
// A search can pass thousands of other starts, if its packet is full of sync words, or was cut
// short and runs on into others. It can't tell which, so it mustn't give up at one. Instead its
// beam is kept as a *trail*. A later beam that comes to have the same readings would go on just as
// the trail did, so it takes the rest of its blocks from there.

import ./beam { Beam, Meeting }
import ./frame { Frame, PieceSize }
import ./span { Span }
import ./stream { StreamCode }
import ./tally { Tally }

// These limit the memory that's used. Forgetting a trail costs time, but changes no answer.
const max_trails = 8
const max_packets_in_trail = 4

// A reading that passes the packet's check.
pub data Reading { content: Frame, blocks: List<Span> }

pub type Trails {
  code: read StreamCode,
  piece_size: PieceSize,
  capture: read Tally,
  starts: [Size],
  beams: List<Beam> = [],
}

pub fn Trails.new(
  code: StreamCode,
  piece_size: PieceSize,
  capture: Tally,
  starts: [Size],
) -> Trails {
  Trails { code, piece_size, capture, starts }
}

// Returns the readings whose first block starts here, cheapest first, up to any limit on their
// slips. It's only fast if the starts are tried in order.
pub fn Trails.readings_from(edit self, start: Size, max_slips: Int?) -> List<Reading> {
  block_count = @block_count()
  @beams.retain(
    trail => trail.reach() > start and trail.block_count() < max_packets_in_trail * block_count
  )

  var own = Beam.new(@code, @capture, start, @starts)
  for count in 1..block_count {
    if own.count_readings(count, max_slips) == 0 { break }
    for index in 0..@beams.size {
      meeting = @beams[index].meeting_with(own) else continue
      return @readings_along(index, meeting, edit own, max_slips)
    }
  }

  readings = @readings_of(edit own, max_slips)
  @keep(own)
  readings
}

fn Trails.readings_of(self, edit own: Beam, max_slips: Int?) -> List<Reading> {
  var readings = List<Reading>()
  for rank in 0..own.count_readings(@block_count(), max_slips) {
    own.trace(rank, @block_count() * @code.block.payload_size)
    content = Frame.from_payload(own.payload.bytes, @piece_size) else continue
    readings.push(Reading { content, blocks: own.traced_blocks() })
  }

  readings
}

// Returns what `readings_of` would, for a beam that has met the trail with this index.
fn Trails.readings_along(
  edit self,
  index: Size,
  meeting: Meeting,
  edit own: Beam,
  max_slips: Int?,
) -> List<Reading> {
  per_block = @code.block.payload_size
  end = meeting.block_count + @block_count() - own.block_count()
  edit trail = @beams[index]

  var readings = List<Reading>()
  for rank in 0..trail.count_readings(end, max_slips.map(limit => limit + meeting.extra_slips)) {
    trail.trace(rank, end * per_block)
    own.trace(trail.traced_rank(meeting.block_count), own.block_count() * per_block)
    var payload = copy own.payload
    payload.extend(trail.payload, meeting.block_count * per_block, end * per_block)

    content = Frame.from_payload(payload.bytes, @piece_size) else continue
    blocks = own.traced_blocks() + trail.traced_blocks()[meeting.block_count..]
    readings.push(Reading { content, blocks })
  }

  readings
}

fn Trails.keep(edit self, take newest: Beam) {
  if @beams.size == max_trails and @beams.find_min_by(trail => trail.reach()) is some(shortest) {
    @beams.swap_remove(shortest)
  }

  @beams.push(newest)
}

fn Trails.block_count(self) -> Size { frame.block_count(@piece_size, @code.block.payload_size) }
