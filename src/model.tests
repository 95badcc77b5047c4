// A slow, plain way to find a stream's best readings. It lists each one in full, tries gaps of
// every size, and scores each segment from scratch.
import ./block { BlockCode }
import ./helpers { edit_distance }

pub type SegmentKind = block | marker | gap
pub data Segment { kind: SegmentKind, start: Int, end: Int }

pub fn Segment.of(self, received: [Bool]) -> List<Bool> { copy received[@start..@end] }

// The cheapest readings of the bits up to some index.
pub data Best { cost: Int = 0, readings: List<List<Segment>> = [] }

fn Best.offer(edit self, before: Best, segment: Segment, segment_cost: Int) {
  if before.readings.is_empty() { return }
  cost = before.cost + segment_cost
  if @readings.is_empty() or cost < @cost { self = Best { cost } }
  if cost == @cost {
    @readings.extend(before.readings.map(reading => reading + [segment]))
  }
}

pub fn best_readings(code: BlockCode, marker: [Bool], received: [Bool]) -> List<List<Segment>> {
  best_of(code, marker, received).readings
}

pub fn best_of(code: BlockCode, marker: [Bool], received: [Bool]) -> Best {
  slip = code.size() + marker.size
  var before_block = List.filled(received.size + 1, Best {})
  var after_block = List.filled(received.size + 1, Best {})
  before_block[0].readings.push([])
  for end in 0..=received.size {
    for start in 0..=end {
      if (end - start - marker.size).abs() > 2 { continue }
      cost = slip * edit_distance(marker, received[start..end])
      before_block[end].offer(after_block[start], Segment { kind: :marker, start, end }, cost)
    }

    for start in 0..=end {
      before = before_block[start]
      after_block[end].offer(
        before,
        Segment { kind: :gap, start, end },
        3 * slip + 2 * (end - start),
      )
      if (end - start - code.size()).abs() > 2 { continue }
      cost = slip * block_slips(code, received[start..end])
      after_block[end].offer(before, Segment { kind: :block, start, end }, cost)
    }
  }

  after_block[received.size]
}

pub fn block_slips(code: BlockCode, bits: [Bool]) -> Int {
  change = (bits.size - code.size()).abs()
  if change < 2 and payload_of(code, bits) is none { change + 2 } else { change }
}

pub fn payload_of(code: BlockCode, bits: [Bool]) -> List<Bool>? {
  decoded = code.decode(bits) catch _ { return none }
  decoded.payload
}
