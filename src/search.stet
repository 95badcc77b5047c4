// Finds all the best readings of a stream.
//
// A reading cuts the received bits into *segments*, which are blocks and markers in turn, and costs
// the slips that those need. Where nothing fits, it may have a gap of any size in place of a block,
// so every stream has a reading. The best readings are those with the lowest cost.
//
// There can be exponentially many, so they're kept as the shortest paths through a trellis, as in
// Viterbi's algorithm, but with every tie remembered. No reading is pruned, however far it drifts.

import ./block { BlockCode }
import ./marker { Marker }
import ./ring { Ring }
import ./slip { max_size_change }
import ./window { Window }

// A gap costs this many slips, and one more for each half of a block and marker that it covers. So
// a run of blocks with a slip in each is cheaper to repair than to skip, and noise is cheaper to
// skip than to explain, unless the marker is so short that noise often comes near it.
const slips_to_open_gap = 3

// The cost of a point that no reading reaches. It leaves room to add to.
const unreachable = 1 << 62

// These are in the order that a reading can pass through them without taking a bit.
pub type State = block_start | in_gap | block_end

// Where a reading is after `at` bits.
pub data Point { at: Size, state: State }

pub fn Point.is_before(self, other: Point) -> Bool {
  (@at, Int(@state)) < (other.at, Int(other.state))
}

// The last steps of the cheapest paths to the three points at one index. Bit n of `block_sizes` or
// `marker_sizes` stands for a segment that's n bits longer than the shortest that's tried.
data Steps { marker_sizes: u8, block_sizes: u8, gap: u8 }

// The bits of `Steps.gap`.
const gap_opens: u8 = 1
const gap_goes_on: u8 = 2
const gap_closes: u8 = 4

// `cost` is that of each best reading. It can be compared with another stream's of the same code.
pub type Trellis { pub readonly cost: Int, block_size: Size, marker_size: Size, steps: List<Steps> }

pub fn Trellis.new(code: BlockCode, marker: Marker, received: [Bool]) -> Trellis {
  // Costs are scaled to keep them whole.
  slip_cost = code.size() + marker.size()
  gap_cost_per_bit = 2

  var start_costs = Ring.filled(code.size() + max_size_change, unreachable)
  var end_costs = Ring.filled(marker.size() + max_size_change, unreachable)
  var gap_cost = unreachable
  var window = Window.new(code, received), latest_bits: u64 = 0
  var steps = List<Steps>()
  steps.reserve(received.size + 1)

  for at in 0..=received.size {
    if at > 0 {
      window.advance()
      latest_bits = (latest_bits <<% 1) | u64(received[at - 1])
    }

    markers = cheapest(
      end_costs,
      marker.size(),
      unreachable,
      slip_cost,
      size => marker.slips_to(latest_bits, size),
    )
    start_cost = if at == 0 { 0 } else { markers.cost }

    opening = start_cost + slips_to_open_gap * slip_cost
    going_on = gap_cost + gap_cost_per_bit
    gap_cost = min(opening, going_on)

    blocks = cheapest(start_costs, code.size(), gap_cost, slip_cost, size => window.slips_to(size))

    var gap: u8 = 0
    if opening == gap_cost { gap |= gap_opens }
    if going_on == gap_cost { gap |= gap_goes_on }
    if blocks.cost == gap_cost { gap |= gap_closes }

    steps.push(Steps { marker_sizes: markers.sizes, block_sizes: blocks.sizes, gap })
    start_costs.push(start_cost)
    end_costs.push(blocks.cost)
  }

  Trellis { cost: end_costs.back(1), block_size: code.size(), marker_size: marker.size(), steps }
}

// Returns the points that the cheapest paths to this one come from. Those that leave a segment
// nearest to its own size are first.
pub fn Trellis.sources(self, point: Point) -> List<Point> {
  at = point.at
  steps = @steps[at]
  var sources = List<Point>()
  match point.state {
    :block_start => for size in sizes_in(steps.marker_sizes, @marker_size) {
      sources.push(Point { at: at - size, state: :block_end })
    }
    :in_gap => {
      if steps.gap & gap_opens != 0 { sources.push(Point { at, state: :block_start }) }
      if steps.gap & gap_goes_on != 0 { sources.push(Point { at: at - 1, state: :in_gap }) }
    }
    :block_end => {
      if steps.gap & gap_closes != 0 { sources.push(Point { at, state: :in_gap }) }
      for size in sizes_in(steps.block_sizes, @block_size) {
        sources.push(Point { at: at - size, state: :block_start })
      }
    }
  }

  sources
}

data Cheapest { cost: Int, sizes: u8 }

// Finds the cheapest sizes for a segment that ends here and was sent with `sent_size` bits. `costs`
// has the costs of the points where it could start. No size that costs over `limit` is returned.
inline fn cheapest(
  costs: Ring,
  sent_size: Size,
  limit: Int,
  slip_cost: Int,
  slips_to: fn(Size) -> Int,
) -> Cheapest {
  var best = Cheapest { cost: limit, sizes: 0 }
  for n in 0..=2 * max_size_change {
    change = n - max_size_change
    before = costs.back(sent_size + change)

    // Besides saving work, this rules out any segment that would start before the stream does.
    if before == unreachable or before + change.abs() * slip_cost > best.cost { continue }

    cost = before + slips_to(sent_size + change) * slip_cost
    if cost < best.cost { best = Cheapest { cost, sizes: 0 } }
    if cost == best.cost { best.sizes |= u8(1) << n }
  }

  best
}

fn sizes_in(sizes: u8, sent_size: Size) -> List<Size> {
  var found = List<Size>()
  for n in 0..=2 * max_size_change {
    if (sizes >> n) & 1 == 1 { found.push(sent_size - max_size_change + n) }
  }

  found.sort_by(size => (size - sent_size).abs())
  found
}
