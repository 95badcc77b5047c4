import ./helpers { Fault, all_slips, all_words, bits, damaged, edit_distance }
import ./model { best_readings, payload_of }
import ./stream { StreamCode }

test "a block is certain just when the best readings agree on it" (
  payload: [Bool; 20],
  faults: [Fault?; 3],
) {
  code = StreamCode.new(BlockCode.new(each(4, 10)), "0011")
  received = damaged(code.encode(payload), faults.filter_map(fault => fault))
  parts = code.decode(received).parts
  readings = best_readings(code.block, bits("0011"), received)

  // Blocks can be numbered up to the first lost stretch.
  for index, part in parts {
    if part is :lost(_) { break }
    answers = Set.of(readings.map(reading => {
      piece = reading[2 * index]
      payload_of(code.block, received[piece.start..piece.end])
    }))

    if part is :certain(found) { expect answers.keys() == [some(found.payload)] }
    if part is :uncertain(found) {
      expect answers.size > 1 or answers.has(none)
      expect Set.of(found.candidates) == Set.of(answers.filter_map(answer => answer))
    }
  }
}

// This knows nothing of readings or their costs. It compares what arrived with every stream of
// that many blocks that could have been sent.
test "after two slips, no certain block differs in any of the nearest streams" {
  code = StreamCode.new(BlockCode.new(2), each("001", "0011"))
  payloads = all_words(6)
  streams = payloads.map(payload => code.encode(payload))
  sent = streams[each(0, 27, 44, 63)]
  for received in Set.of(all_slips(sent).flat_map(word => all_slips(word))) {
    distances = streams.map(other => edit_distance(other, received))
    for index, part in code.decode(received).parts {
      expect part is not :lost(_)
      :certain(found) = part else continue
      for at, payload in payloads {
        if distances.min() == distances[at] {
          expect found.payload == payload[2 * index..2 * index + 2]
        }
      }
    }
  }
}
