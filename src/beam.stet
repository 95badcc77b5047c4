// Follows the cheapest readings of the blocks and markers that come after one place in a capture.
//
// The search for a stream's best readings needs to know where the stream starts and ends, and in
// noise it skips a short one. This search starts anywhere, and goes a block at a time. Where two
// readings meet it keeps one, since the packet's check decides whether that was right.
//
// A packet with one slip is never lost. Until the slip there's one reading. After it, two at most
// cost one slip, of which one is a bit short and the other a bit long, so they never meet.

import ./bit_list
import ./slip { max_size_change }
import ./span { Span }
import ./stream { StreamCode }

// A reading is dropped if it has this many better ones, or needs more slips than the best by more
// than `max_extra_slips`.
const max_readings = 8
const max_extra_slips = 3

// A reading gets to index `at` with this many slips. `previous` is the index of its last cut.
data Cut { at: Size, slips: Int, previous: Size }

// The first cut is the start, and those from `first_end` on are where the readings now end.
pub type Beam {
  code: read StreamCode,
  capture: [Bool],
  cuts: List<Cut>,
  first_end: Size = 0,
  block_count: Size = 0,
}

pub fn Beam.new(code: StreamCode, capture: [Bool], start: Size) -> Beam {
  Beam { code, capture, cuts: [Cut { at: start, slips: 0, previous: 0 }] }
}

// Reads on until there are this many blocks. Returns their spans in each reading, cheapest first.
pub fn Beam.readings_of(edit self, block_count: Size) -> List<List<Span>> {
  while @block_count < block_count and @first_end < @cuts.size {
    if @block_count > 0 { @advance(:marker) }
    @advance(:block)
    @block_count += 1
  }

  @cuts[@first_end..].map(end => @blocks_before(end))
}

type Kind = block | marker

fn Beam.advance(edit self, kind: Kind) {
  sent_size = if kind is :block { @code.block.size() } else { @code.marker.size() }
  first = replace(edit @first_end, @cuts.size)
  for previous in first..@first_end {
    from = @cuts[previous]

    // If it looks intact, then any slip at its end fits as well at the start of what follows.
    if @slips_in(kind, from.at, sent_size) == 0 {
      @offer(Cut { at: from.at + sent_size, slips: from.slips, previous })
      continue
    }

    for size in sent_size - max_size_change..=sent_size + max_size_change {
      slips = @slips_in(kind, from.at, size) else continue
      @offer(Cut { at: from.at + size, slips: from.slips + slips, previous })
    }
  }

  @prune()
}

// Returns none for a block that can't be repaired, or for bits that aren't all in the capture.
fn Beam.slips_in(self, kind: Kind, start: Size, size: Size) -> Int? {
  bits = try @capture.slice(start, start + size)
  match kind {
    :marker => @code.marker.slips_to(bit_list.to_number(bits), size)
    :block => if @code.block.accepts(bits) { (size - @code.block.size()).abs() } else { none }
  }
}

fn Beam.offer(edit self, cut: Cut) {
  if edit @cuts[@first_end..].first_where(other => other.at == cut.at) is some(rival) {
    if cut.slips < rival.slips { rival = cut }
  } else {
    @cuts.push(cut)
  }
}

fn Beam.prune(edit self) {
  if @cuts.size - @first_end <= 1 { return }
  @cuts[@first_end..].sort_by(cut => cut.slips)
  limit = @cuts[@first_end].slips + max_extra_slips
  close = @cuts[@first_end..].count(cut => cut.slips <= limit)
  @cuts.truncate(@first_end + min(close, max_readings))
}

fn Beam.blocks_before(self, last: Cut) -> List<Span> {
  var blocks = List<Span>(), end = last
  for _ in 0..@block_count {
    start = @cuts[end.previous]
    blocks.push(Span { start: start.at, end: end.at })
    end = @cuts[start.previous]
  }

  blocks.reverse()
  blocks
}
