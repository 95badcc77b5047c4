// Follows one of a beam's readings back to its start, for its blocks and their payload.

import ./beam { Beam }
import ./packed { Packed }
import ./span { Span }

// Keeping the latest trace only saves time, since a beam's readings have most blocks in common.
pub type Tracer { pub beam: Beam, latest: Trace }

// One of a beam's readings.
pub type Trace { path: List<TracedBlock>, pub readonly payload: Packed }

// `rank` is the one that the reading had after this block.
data TracedBlock { span: Span, rank: Size }

pub fn Tracer.new(take beam: Beam) -> Tracer {
  Tracer { beam, latest: Trace { path: [], payload: Packed.new() } }
}

// Traces the first `size` bits of payload, in a reading of just the blocks that hold them.
pub fn Tracer.trace(edit self, rank: Size, size: Size) -> edit Trace {
  per_block = @beam.code.block.payload_size
  block_count = size.ceil_div(per_block)
  edit path = @latest.path
  edit payload = @latest.payload
  reusable = min(size, payload.size) / per_block
  path.truncate(reusable)
  path.grow_to(block_count, TracedBlock { span: Span { start: 0, end: 0 }, rank: 0 })

  // This fills the path in from its end, until it joins the latest trace's reading.
  var kept = block_count, current = rank
  while kept > reusable or (kept > 0 and path[kept - 1].rank != current) {
    path[kept - 1] = TracedBlock { span: @beam.last_block(kept, current), rank: current }
    if kept > 1 { current = @beam.earlier_rank(kept, current) }
    kept -= 1
  }

  payload.truncate(kept * per_block)
  for block in path[kept..] {
    @beam.tally.copy_payload(block.span, min(per_block, size - payload.size), edit payload)
  }

  @latest
}

pub fn Trace.blocks(self) -> List<Span> { @path.map(block => block.span) }

pub fn Trace.rank_after(self, block_count: Size) -> Size { @path[block_count - 1].rank }
