// Follows the cheapest readings of the blocks and markers that come after one place in a capture.
//
// The search for a stream's best readings needs to know where the stream starts and ends, and in
// noise it skips a short one. This search starts anywhere, and goes a block at a time. Where two
// readings meet it keeps one, since the packet's check decides whether that was right.
//
// A packet with one slip is never lost. Until the slip there's one reading. After it, two at most
// cost one slip, of which one is a bit short and the other a bit long, so they never meet.
//
// Nor is a packet with one flipped bit in a marker. That costs two slips, so a reading that's out
// by one bit for a block may take its place. But it has the same payload, since a block only looks
// intact from the bit beside it if all its bits are alike.

import ./slip { max_size_change }
import ./span { Span }
import ./stream { StreamCode }
import ./tally { Tally }

// A reading is dropped if it has this many better ones, or needs more slips than the best by more
// than `max_extra_slips`.
const max_readings = 8
const max_extra_slips = 3

// A reading's strain counts its slips, less some relief at each marker. This limit lets it have a
// few slips close together, but not go far into noise.
const max_strain = 7

// A reading gets to index `at` with this many slips. `previous` is the index of its node before.
pub data Node { at: Size, slips: Int = 0, strain: Int = 0, previous: Size = 0 }

// The first node is the start, and those from `first_end` on are where the readings now end.
pub type Beam {
  pub readonly code: read StreamCode,
  pub readonly tally: read Tally,
  starts: [Size],
  nodes: List<Node>,
  first_end: Size = 0,
  next: Kind = :block,

  // For each block, the indexes of the nodes where it ends, cheapest first. A reading's *rank* is
  // its place among those.
  layers: List<Span> = [],
}

// `starts` are all the places where packets seem to start, in order.
pub fn Beam.new(code: StreamCode, tally: Tally, start: Size, starts: [Size]) -> Beam {
  var nodes = List<Node>()
  nodes.reserve(4 * max_readings)
  nodes.push(Node { at: start })
  Beam { code, tally, starts, nodes }
}

// How many blocks it has read.
pub fn Beam.block_count(self) -> Size { @layers.size }

// About how far into the capture it has read.
pub fn Beam.reach(self) -> Size { @nodes[@nodes.size - 1].at }

// Returns the slips that its best reading has needed so far, or none if no reading is left.
pub fn Beam.fewest_slips(self) -> Int? { @nodes.get(@first_end)?.slips }

// Reads on if need be, and returns how many readings there are of this many blocks.
pub fn Beam.count_readings(edit self, block_count: Size) -> Size {
  while @layers.size < block_count {
    if @fewest_slips() is none { return 0 }
    @advance()
  }

  @ends_of(block_count).size
}

// Returns the last block of the reading that has this rank after this many blocks.
pub fn Beam.last_block(self, block_count: Size, rank: Size) -> Span {
  end = @ends_of(block_count)[rank]
  Span { start: @nodes[end.previous].at, end: end.at }
}

// Returns a reading's rank one block earlier, given its rank after this many.
pub fn Beam.earlier_rank(self, block_count: Size, rank: Size) -> Size {
  require block_count >= 2

  end = @ends_of(block_count)[rank]
  @nodes[end.previous].previous - @layers[block_count - 2].start
}

// After `block_count` blocks, one beam had another's readings, each with `extra_slips` more.
pub data Meeting { block_count: Size, extra_slips: Int }

// Looks for a point at which this beam's readings ended where another's do now.
pub fn Beam.meeting_with(self, other: Beam) -> Meeting? {
  theirs = other.ends_of(other.block_count())
  block_count = 1 + @layers.partition_point(layer => @nodes[layer.start].at < theirs[0].at)
  if block_count > @layers.size { return none }

  ours = @ends_of(block_count)
  if ours.size != theirs.size { return none }

  extra_slips = ours[0].slips - theirs[0].slips
  for rank, node in ours {
    twin = theirs[rank]
    if node.at != twin.at or node.strain != twin.strain { return none }
    if node.slips != twin.slips + extra_slips { return none }
  }

  Meeting { block_count, extra_slips }
}

// Returns where the readings of this many blocks end, by rank.
pub fn Beam.ends_of(self, block_count: Size) -> [Node] {
  layer = @layers[block_count - 1]
  @nodes[layer.start..layer.end]
}

type Kind = block | marker

// Reads the next block or marker.
pub fn Beam.advance(edit self) {
  kind = replace(edit @next, if @next is :block { :marker } else { :block })
  sent_size = if kind is :block { @code.block.size() } else { @code.marker.size() }
  first = replace(edit @first_end, @nodes.size)
  for previous in first..@first_end {
    start = @nodes[previous].at

    // If it looks intact, then any slip at its end fits as well at the start of what follows.
    if @slips_in(kind, start, sent_size) == 0 {
      @extend(previous, kind, sent_size, 0)
      continue
    }

    for size in sent_size - max_size_change..=sent_size + max_size_change {
      slips = @slips_in(kind, start, size) else continue
      @extend(previous, kind, size, slips)
    }
  }

  @prune()
  if kind is :block and @first_end < @nodes.size {
    @layers.push(Span { start: @first_end, end: @nodes.size })
  }
}

// Returns none for a block that can't be repaired, or for bits that aren't all in the capture.
fn Beam.slips_in(self, kind: Kind, start: Size, size: Size) -> Int? {
  if start + size > @tally.packed.size { return none }
  if kind is :marker {
    return @code.marker.slips_to(@tally.packed.number_at(start, size), size)
  }

  repair = @tally.repair_of(Span { start, end: start + size }) catch _ { return none }
  Int(repair is not none)
}

// Adds a block or a marker to the reading that ends with one node, unless that's too much strain.
fn Beam.extend(edit self, previous: Size, kind: Kind, size: Size, slips: Int) {
  from = @nodes[previous]
  at = from.at + size
  var strain = from.strain + slips
  if kind is :marker {
    if strain > max_strain { return }
    strain = max(strain - @relief(), 0)
  }

  @offer(Node { at, slips: from.slips + slips, strain, previous })
}

// Two makes up for a flipped bit in every marker. But noise comes that near to a short marker.
fn Beam.relief(self) -> Int {
  if @code.marker.size() < 6 { 1 } else { 2 }
}

fn Beam.offer(edit self, node: Node) {
  if @nodes[@first_end..].find_where(other => @have_met(other, node)) is some(rank) {
    edit kept = @nodes[@first_end + rank]
    if node.slips < kept.slips { kept = node }
  } else {
    @nodes.push(node)
  }
}

// After a packet that was cut short, readings can get back in step a whole block apart. They'd stay
// apart for good, and then no later beam could share this one's work. So they meet at a start.
fn Beam.have_met(self, one: Node, other: Node) -> Bool {
  behind = min(one.at, other.at)
  ahead = max(one.at, other.at)
  if ahead - behind != @code.block.size() + @code.marker.size() { return ahead == behind }
  @starts.get(@starts.partition_point(start => start <= behind)) is some(next) and next <= ahead
}

fn Beam.prune(edit self) {
  if @nodes.size - @first_end <= 1 { return }
  @nodes[@first_end..].sort_by(node => node.slips)
  limit = @nodes[@first_end].slips + max_extra_slips
  close = @nodes[@first_end..].count(node => node.slips <= limit)
  @nodes.truncate(@first_end + min(close, max_readings))
}
