import ./helpers { Fault, damaged }
import ./model { Segment, best_of, best_readings }
import ./stream { StreamCode }

// Lists the paths to a point. `gap_end` is where the gap closes, if the point is in one.
fn Trellis.readings(self, point: Point, gap_end: Int) -> List<List<Segment>> {
  if point == (Point { at: 0, state: :block_start }) { return [[]] }
  var all = List<List<Segment>>()
  for source in @sources(point) {
    last: List<Segment> = match (source.state, point.state) {
      (:in_gap, _) => []
      (_, :in_gap) => [Segment { kind: :gap, start: source.at, end: gap_end }]
      (_, :block_end) => [Segment { kind: :block, start: source.at, end: point.at }]
      (_, :block_start) => [Segment { kind: :marker, start: source.at, end: point.at }]
    }

    before = @readings(source, if point.state is :in_gap { gap_end } else { point.at })
    all.extend(before.map(reading => reading + last))
  }

  all
}

test "the trellis holds exactly the best readings" (payload: [Bool; 20], faults: [Fault?; 4]) {
  code = BlockCode.new(each(4, 10))
  pattern = each("001", "001011")
  separator = Marker.new(pattern)
  received =
    damaged(StreamCode.new(code, pattern).encode(payload), faults.filter_map(fault => fault))

  end = Point { at: received.size, state: :block_end }
  found = Trellis.new(code, separator, received).readings(end, end.at)
  expect Set.of(found) == Set.of(best_readings(code, separator.bits, received))
}

test "the trellis has the best readings' cost" (payload: [Bool; 20], faults: [Fault?; 4]) {
  code = StreamCode.new(BlockCode.new(each(4, 10)), each("001", "001011"))
  received = damaged(code.encode(payload), faults.filter_map(fault => fault))
  expect Trellis.new(code.block, code.marker, received).cost
    == best_of(code.block, code.marker.bits, received).cost
}
