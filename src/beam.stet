// Follows the cheapest readings of the blocks and markers that come after one place in a capture.
//
// The search for a stream's best readings needs to know where the stream starts and ends, and in
// noise it skips a short one. This search starts anywhere, and goes a block at a time. Where two
// readings meet it keeps one, since the packet's check decides whether that was right.
//
// A packet with one slip is never lost. Until the slip there's one reading. After it, two at most
// cost one slip, of which one is a bit short and the other a bit long, so they never meet.

import ./packed { Packed }
import ./slip { max_size_change }
import ./span { Span }
import ./stream { StreamCode }
import ./tally { Tally }

// A reading is dropped if it has this many better ones, or needs more slips than the best by more
// than `max_extra_slips`.
const max_readings = 8
const max_extra_slips = 3

// A reading's strain counts its slips, less some relief at each marker. This limit lets it have a
// few slips close together, but not go far into noise.
const max_strain = 7

// A reading gets to index `at` with this many slips. `previous` is the index of its last cut.
data Cut { at: Size, slips: Int = 0, strain: Int = 0, previous: Size = 0 }

// The first cut is the start, and those from `first_end` on are where the readings now end.
pub type Beam {
  code: read StreamCode,
  capture: read Tally,
  rivals: [Size],
  cuts: List<Cut>,
  first_end: Size = 0,

  // For each block, the indexes of the cuts where it ends, cheapest first. A reading's *rank* is
  // its place among those.
  layers: List<Span> = [],

  // The reading that was traced last, as the index of the cut after each block, and its payload.
  path: List<Size> = [],
  pub readonly payload: Packed,
}

// `rivals` are the later places where other packets seem to start, in order.
pub fn Beam.new(code: StreamCode, capture: Tally, start: Size, rivals: [Size]) -> Beam {
  var cuts = List<Cut>()
  cuts.reserve(4 * max_readings)
  cuts.push(Cut { at: start })
  Beam { code, capture, rivals, cuts, payload: Packed.new() }
}

// Reads on if need be, and returns how many readings there are of this many blocks.
pub fn Beam.count_readings(edit self, block_count: Size) -> Size {
  while @layers.size < block_count {
    if not @layers.is_empty() { @advance(:marker) }
    @advance(:block)
    if @first_end == @cuts.size { return 0 }
    @layers.push(Span { start: @first_end, end: @cuts.size })
  }

  @layers[block_count - 1].size()
}

// Whether some reading's payload starts with these bits. Tiny blocks have many false starts, and
// this gives up on most after a few blocks.
pub fn Beam.opens_with(edit self, word: Packed) -> Bool {
  per_block = @code.block.payload_size
  for block_count in 1..=word.size.ceil_div(per_block) {
    size = min(block_count * per_block, word.size)
    var has_match = false
    for rank in 0..@count_readings(block_count) {
      @trace(rank, size)
      has_match = @payload.number_at(0, size) == word.number_at(0, size)
      if has_match { break }
    }

    if not has_match { return false }
  }

  true
}

// Sets `payload` to the first `size` bits in a reading of just the blocks that hold them. What that
// shares with the reading that was traced last is kept.
pub fn Beam.trace(edit self, rank: Size, size: Size) {
  per_block = @code.block.payload_size
  block_count = size.ceil_div(per_block)
  @path.truncate(min(size, @payload.size) / per_block)
  @path.grow_to(block_count, 0)  // No block ends at cut 0.

  var kept = block_count, end = @layers[block_count - 1].start + rank
  while kept > 0 and @path[kept - 1] != end {
    kept -= 1
    @path[kept] = end
    end = @cuts[@cuts[end].previous].previous
  }

  @payload.truncate(kept * per_block)
  for cut in @path[kept..] {
    @capture.copy_payload(@block_before(cut), min(per_block, size - @payload.size), edit @payload)
  }
}

pub fn Beam.traced_blocks(self) -> List<Span> { @path.map(cut => @block_before(cut)) }

fn Beam.block_before(self, cut: Size) -> Span {
  Span { start: @cuts[@cuts[cut].previous].at, end: @cuts[cut].at }
}

type Kind = block | marker

fn Beam.advance(edit self, kind: Kind) {
  sent_size = if kind is :block { @code.block.size() } else { @code.marker.size() }
  first = replace(edit @first_end, @cuts.size)
  for previous in first..@first_end {
    start = @cuts[previous].at

    // If it looks intact, then any slip at its end fits as well at the start of what follows.
    if @slips_in(kind, start, sent_size) == 0 {
      @extend(previous, kind, sent_size, 0)
      continue
    }

    for size in sent_size - max_size_change..=sent_size + max_size_change {
      slips = @slips_in(kind, start, size) else continue
      @extend(previous, kind, size, slips)
    }
  }

  @prune()
}

// Returns none for a block that can't be repaired, or for bits that aren't all in the capture.
fn Beam.slips_in(self, kind: Kind, start: Size, size: Size) -> Int? {
  if start + size > @capture.bits.size { return none }
  if kind is :marker {
    return @code.marker.slips_to(@capture.bits.number_at(start, size), size)
  }

  repair = @capture.repair_of(Span { start, end: start + size }) catch _ { return none }
  Int(repair is not none)
}

// Adds a block or a marker to the reading that ends with one cut, unless that's too much strain.
fn Beam.extend(edit self, previous: Size, kind: Kind, size: Size, slips: Int) {
  from = @cuts[previous]
  at = from.at + size
  var strain = from.strain + slips
  if kind is :marker {
    if strain > max_strain { return }

    // A packet may hold what looks like another's start. But with damage there too, it has most
    // likely been cut short, and reading on through all the later packets would be slow.
    if strain > 1 and @has_rival_in(Span { start: @cuts[from.previous].at, end: at }) { return }
    strain = max(strain - @relief(), 0)
  }

  @offer(Cut { at, slips: from.slips + slips, strain, previous })
}

// Two makes up for a flipped bit in every marker. But noise comes that near to a short marker.
fn Beam.relief(self) -> Int {
  if @code.marker.size() < 6 { 1 } else { 2 }
}

// A rival at the span's end counts, and one at its start doesn't.
fn Beam.has_rival_in(self, passed: Span) -> Bool {
  @rivals.get(@rivals.partition_point(rival => rival <= passed.start)) is some(next)
    and next <= passed.end
}

fn Beam.offer(edit self, cut: Cut) {
  if edit @cuts[@first_end..].first_where(other => other.at == cut.at) is some(kept) {
    if cut.slips < kept.slips { kept = cut }
  } else {
    @cuts.push(cut)
  }
}

fn Beam.prune(edit self) {
  if @cuts.size - @first_end <= 1 { return }
  @cuts[@first_end..].sort_by(cut => cut.slips)
  limit = @cuts[@first_end].slips + max_extra_slips
  close = @cuts[@first_end..].count(cut => cut.slips <= limit)
  @cuts.truncate(@first_end + min(close, max_readings))
}
