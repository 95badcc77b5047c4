// Follows the cheapest readings of the blocks and markers that come after one place in a capture.
//
// The search for a stream's best readings needs to know where the stream starts and ends, and in
// noise it skips a short one. This search starts anywhere, and goes a block at a time. Where two
// readings meet it keeps one, since the packet's check decides whether that was right.
//
// A packet with one slip is never lost. Until the slip there's one reading. After it, two at most
// cost one slip, of which one is a bit short and the other a bit long, so they never meet.

import ./bit_list
import ./slip { max_size_change }
import ./span { Span }
import ./stream { StreamCode }

// A reading is dropped if it has this many better ones, or needs more slips than the best by more
// than `max_extra_slips`.
const max_readings = 8
const max_extra_slips = 3

// A reading's strain counts its slips, less some relief at each marker. This limit lets it have a
// few slips close together, but not go far into noise.
const max_strain = 7

// A reading gets to index `at` with this many slips. `previous` is the index of its last cut.
data Cut { at: Size, slips: Int = 0, strain: Int = 0, previous: Size = 0 }

// The first cut is the start, and those from `first_end` on are where the readings now end.
pub type Beam {
  code: read StreamCode,
  capture: [Bool],
  rivals: [Size],
  cuts: List<Cut>,
  first_end: Size = 0,
  block_count: Size = 0,
}

// `rivals` are the later places where other packets seem to start, in order.
pub fn Beam.new(code: StreamCode, capture: [Bool], start: Size, rivals: [Size]) -> Beam {
  Beam { code, capture, rivals, cuts: [Cut { at: start }] }
}

// Reads on until there are this many blocks. Returns their spans in each reading, cheapest first.
pub fn Beam.readings_of(edit self, block_count: Size) -> List<List<Span>> {
  while @block_count < block_count and @first_end < @cuts.size {
    if @block_count > 0 { @advance(:marker) }
    @advance(:block)
    @block_count += 1
  }

  @cuts[@first_end..].map(end => @blocks_before(end))
}

type Kind = block | marker

fn Beam.advance(edit self, kind: Kind) {
  sent_size = if kind is :block { @code.block.size() } else { @code.marker.size() }
  first = replace(edit @first_end, @cuts.size)
  for previous in first..@first_end {
    start = @cuts[previous].at

    // If it looks intact, then any slip at its end fits as well at the start of what follows.
    if @slips_in(kind, start, sent_size) == 0 {
      @extend(previous, kind, sent_size, 0)
      continue
    }

    for size in sent_size - max_size_change..=sent_size + max_size_change {
      slips = @slips_in(kind, start, size) else continue
      @extend(previous, kind, size, slips)
    }
  }

  @prune()
}

// Returns none for a block that can't be repaired, or for bits that aren't all in the capture.
fn Beam.slips_in(self, kind: Kind, start: Size, size: Size) -> Int? {
  bits = try @capture.slice(start, start + size)
  match kind {
    :marker => @code.marker.slips_to(bit_list.to_number(bits), size)
    :block => if @code.block.accepts(bits) { (size - @code.block.size()).abs() } else { none }
  }
}

// Adds a block or a marker to the reading that ends with one cut, unless that's too much strain.
fn Beam.extend(edit self, previous: Size, kind: Kind, size: Size, slips: Int) {
  from = @cuts[previous]
  at = from.at + size
  var strain = from.strain + slips
  if kind is :marker {
    if strain > max_strain { return }

    // A packet may hold what looks like another's start. But with damage there too, it has most
    // likely been cut short, and reading on through all the later packets would be slow.
    if strain > 1 and @has_rival_in(Span { start: @cuts[from.previous].at, end: at }) { return }
    strain = max(strain - @relief(), 0)
  }

  @offer(Cut { at, slips: from.slips + slips, strain, previous })
}

// Two makes up for a flipped bit in every marker. But noise comes that near to a short marker.
fn Beam.relief(self) -> Int {
  if @code.marker.size() < 6 { 1 } else { 2 }
}

// A rival at the span's end counts, and one at its start doesn't.
fn Beam.has_rival_in(self, passed: Span) -> Bool {
  @rivals.get(@rivals.partition_point(rival => rival <= passed.start)) is some(next)
    and next <= passed.end
}

fn Beam.offer(edit self, cut: Cut) {
  if edit @cuts[@first_end..].first_where(other => other.at == cut.at) is some(kept) {
    if cut.slips < kept.slips { kept = cut }
  } else {
    @cuts.push(cut)
  }
}

fn Beam.prune(edit self) {
  if @cuts.size - @first_end <= 1 { return }
  @cuts[@first_end..].sort_by(cut => cut.slips)
  limit = @cuts[@first_end].slips + max_extra_slips
  close = @cuts[@first_end..].count(cut => cut.slips <= limit)
  @cuts.truncate(@first_end + min(close, max_readings))
}

fn Beam.blocks_before(self, last: Cut) -> List<Span> {
  var blocks = List<Span>(), end = last
  for _ in 0..@block_count {
    start = @cuts[end.previous]
    blocks.push(Span { start: start.at, end: end.at })
    end = @cuts[start.previous]
  }

  blocks.reverse()
  blocks
}
