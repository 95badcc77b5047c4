import ./block { BlockCode }
import ./helpers { Fault, bits, damaged }
import ./marker { Marker }
import ./model { best_readings }
import ./stream { StreamCode }

fn stretches_of(received: [Bool]) -> List<Stretch> {
  find(Trellis.new(BlockCode.new(4), Marker.new("0011"), received), received.size)
}

test "a bit that's dropped at a boundary may have been in the block or in the marker" {
  [:in_step(first), :in_step(second)] =
    stretches_of(bits("100000 0011 1010011")) else panic("two blocks")
  expect Set.of(first.all) == Set.of([Span { start: 0, end: 6 }, Span { start: 0, end: 7 }])
  expect second.all == [Span { start: 10, end: 17 }]
}

test "a stream with no markers is out of step" {
  expect stretches_of([false; 100]) == [:out_of_step(Span { start: 0, end: 100 })]
}

test "each block has the spans that the best readings give it" (
  payload: [Bool; 20],
  faults: [Fault?; 3],
) {
  code = BlockCode.new(4)
  received =
    damaged(StreamCode.new(code, "0011").encode(payload), faults.filter_map(fault => fault))
  readings = best_readings(code, bits("0011"), received)
  is_in_step = readings.all(
    reading => reading.size == readings[0].size and reading.all(segment => segment.kind != :gap)
  )
  stretches = stretches_of(received)
  expect stretches.all(stretch => stretch is :in_step(_)) == is_in_step
  if not is_in_step { return }

  blocks = readings.map(
    reading => reading
      .filter(segment => segment.kind == :block)
      .map(segment => Span { start: segment.start, end: segment.end })
  )
  var chosen = List<Span>()
  for index, stretch in stretches {
    :in_step(extents) = stretch else panic("all are in step")
    expect Set.of(extents.all) == Set.of(blocks.map(spans => spans[index]))
    chosen.push(extents.chosen)
  }

  expect blocks.has(chosen)
}

fn block_at(starts: [Size], end: Size) -> Stretch {
  all = starts.map(start => Span { start, end })
  :in_step(Extents { chosen: all[0], all })
}

fn lost_at(start: Size, end: Size) -> Stretch { :out_of_step(Span { start, end }) }

test "stretches line up with themselves" (payload: [Bool; 20], faults: [Fault; 3]) {
  received = damaged(StreamCode.new(BlockCode.new(4), "0011").encode(payload), faults)
  stretches = stretches_of(received)
  expect lined_up_with(stretches, stretches, received.size) == stretches
}

test "blocks stay in step with as many rivals, wherever those start" {
  own = [block_at([0], 7), block_at([11], 19)]
  expect lined_up_with(own, [block_at([0], 8), block_at([12], 19)], 19) == own
}

test "a rival's loss reaches as far as the nearest starts that all the readings share" {
  own = [block_at([0], 7), block_at([11], 18), block_at([22], 29), block_at([33], 40)]
  rivals = [own[0], lost_at(11, 21), block_at([21], 29), own[3]]
  expect lined_up_with(own, rivals, 40) == [own[0], lost_at(11, 33), own[3]]
  expect lined_up_with(rivals, own, 40) == [own[0], lost_at(11, 33), own[3]]
}

test "blocks are out of step with another number of rivals" {
  own = [block_at([0], 8), block_at([12], 21)]
  rivals = [block_at([0], 5), block_at([7], 12), block_at([14], 21)]
  expect lined_up_with(own, rivals, 21) == [lost_at(0, 21)]
}

test "a start that only some readings have doesn't confine a rival's loss" {
  own = [block_at([0], 7), block_at([11, 12], 19)]
  expect lined_up_with(own, [own[0], lost_at(11, 19)], 19) == [lost_at(0, 19)]
}
