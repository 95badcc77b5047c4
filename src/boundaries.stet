// Lines up a stream's best readings, block by block.
//
// The readings mostly run together, and part around damage. A *section* goes from one block start
// that they all share to the next. If they all put the same number of blocks in it, then their
// first blocks are rival accounts of one block that was sent, and so on.

import ./search { Point, Trellis }
import ./span { Span }

pub type Stretch =
  // One block that was sent.
  | in_step(Extents)
  // A section in which some best reading has a gap, or two of them count different numbers of
  // blocks.
  | out_of_step(Span)

// `all` has every span that a best reading gives to a block. The `chosen` spans of a stream's
// blocks all come from the same reading, so the bits between them are that reading's markers.
pub data Extents { chosen: Span, all: List<Span> } where all.has(chosen)

// Returns the shortest span that covers them all.
pub fn Extents.covered(self) -> Span {
  var whole = @chosen
  for extent in @all { whole = whole.joined(extent) }
  whole
}

pub fn Stretch.covered(self) -> Span {
  match self {
    :in_step(extents) => extents.covered()
    :out_of_step(bits) => bits
  }
}

// Returns the stretches of a stream of `size` bits, in order.
pub fn find(trellis: Trellis, size: Size) -> List<Stretch> {
  var stretches = List<Stretch>()
  var end = Point { at: size, state: :block_end }
  while end.at > 0 { end = trace_section(trellis, end, edit stretches) }
  stretches.reverse()
  stretches
}

// A point on some best reading, and the number of blocks from there to the section's end.
data Visit { point: Point, blocks_after: Size }

// Adds the stretches of the section before `end`, last first, and returns where it starts.
fn trace_section(trellis: Trellis, end: Point, edit stretches: List<Stretch>) -> Point {
  var visit = Visit { point: end, blocks_after: 0 }, pending = List<Visit>()
  var spans_by_block = List<List<Span>>(), is_in_step = true
  loop {
    for source in trellis.sources(visit.point) {
      is_block = source.state is :block_start and visit.point.state is :block_end
      if is_block {
        if spans_by_block.size == visit.blocks_after { spans_by_block.push([]) }
        spans_by_block[visit.blocks_after].push(Span { start: source.at, end: visit.point.at })
      }

      next = Visit { point: source, blocks_after: visit.blocks_after + Int(is_block) }
      counts_agree = schedule(edit pending, next)
      if source.state is :in_gap or not counts_agree { is_in_step = false }
    }

    // The latest point comes first, so if it's the only one, then every reading passes through it.
    visit = pending.pop() else panic("every reading goes back to the start of the stream")
    if pending.is_empty() and visit.point.state is :block_start { break }
  }

  if is_in_step {
    add_blocks(trellis, end, spans_by_block, edit stretches)
  } else {
    stretches.push(:out_of_step(Span { start: visit.point.at, end: end.at }))
  }

  visit.point
}

// Adds a visit to a sorted list, unless its point is there already. Returns false if that point was
// reached with a different number of blocks.
fn schedule(edit pending: List<Visit>, visit: Visit) -> Bool {
  at = pending.partition_point(other => other.point.is_before(visit.point))
  if pending.get(at) is some(other) and other.point == visit.point { return other == visit }
  pending.insert(at, visit)
  true
}

// Adds a section's blocks, choosing the reading that always takes a point's first source.
fn add_blocks(
  trellis: Trellis,
  end: Point,
  take spans_by_block: List<List<Span>>,
  edit stretches: List<Stretch>,
) {
  var point = end
  for spans in take spans_by_block {
    block_end = if point.state is :block_end { point } else { trellis.sources(point)[0] }
    point = trellis.sources(block_end)[0]
    stretches.push(:in_step(Extents {
      chosen: Span { start: point.at, end: block_end.at },
      all: spans,
    }))
  }
}

// Returns a stream's stretches as they are when the readings behind `rivals` are just as good. Only
// the blocks that both count alike stay in step, so swapping the two gives each block's rival at
// the same index.
pub fn lined_up_with(stretches: [Stretch], rivals: [Stretch], size: Size) -> List<Stretch> {
  rival_index_by_start = Map.of_pairs(section_starts(rivals))
  starts = section_starts(stretches).filter_map(((at, index)) => some(SharedStart {
    at,
    index,
    rival_index: try rival_index_by_start.get(at),
  }))

  var lined_up = List<Stretch>()
  for n, from in starts {
    to = starts.get(n + 1)
      else SharedStart { at: size, index: stretches.size, rival_index: rivals.size }
    own = stretches[from.index..to.index]
    others = rivals[from.rival_index..to.rival_index]
    if own.size == others.size and are_in_step(own) and are_in_step(others) {
      lined_up.extend(own)
    } else {
      lined_up.push(:out_of_step(Span { start: from.at, end: to.at }))
    }
  }

  lined_up
}

// A bit at which two lists of stretches both start a section, and that section's index in each.
data SharedStart { at: Size, index: Size, rival_index: Size }

// Returns the bit at which each section starts, and the index of its first stretch.
fn section_starts(stretches: [Stretch]) -> List<(Size, Size)> {
  var starts = List<(Size, Size)>()
  for index, stretch in stretches {
    match stretch {
      :out_of_step(bits) => starts.push((bits.start, index))
      :in_step(extents) => if extents.all.all(extent => extent.start == extents.chosen.start) {
        starts.push((extents.chosen.start, index))
      }
    }
  }

  starts
}

fn are_in_step(stretches: [Stretch]) -> Bool { stretches.all(stretch => stretch is :in_step(_)) }
