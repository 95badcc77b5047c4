import random
import ./helpers { Fault, all_slips, all_words, bits, damaged, edit_distance, random_bits }
import ./model { Piece, best_readings, payload_of }
import ./stream { StreamCode }

// Compares the blocks up to the first lost stretch, since the later ones have no numbers.
fn agrees_with_model(code: StreamCode, received: [Bool]) -> Bool {
  parts = code.decode(received).parts
  readings = best_readings(code.block, bits("0011"), received)
  for index, part in parts {
    answers =
      Set.of(readings.map(reading => payload_of(code.block, reading[2 * index].of(received))))
    is_before_loss = parts.get(index + 1) is some(:lost(_))
    unframed =
      readings.count(reading => is_repair_by_garbled_marker(code, reading, 2 * index, received))
    is_right = match part {
      :lost(_) => break
      :certain(found) =>
        answers.keys() == [some(found.payload)] and not is_before_loss and unframed < readings.size
      :uncertain(found) => Set.of(found.candidates) == Set.of(answers.filter_map(answer => answer))
        and (answers.size > 1 or answers.has(none) or is_before_loss or unframed > 0)
    }

    if not is_right { return false }
  }

  true
}

fn is_repair_by_garbled_marker(
  code: StreamCode,
  reading: [Piece],
  at: Int,
  received: [Bool],
) -> Bool {
  reading[at].of(received).size != code.block.size()
    and [at - 1, at + 1].any(
      beside => reading.get(beside) is some(piece)
        and edit_distance(bits("0011"), piece.of(received)) > 1
    )
}

test "a block is certain just when it's framed and the best readings agree" (
  payload: [Bool; 20],
  faults: [Fault?; 3],
) {
  code = StreamCode.new(BlockCode.new(each(4, 10)), "0011")
  expect agrees_with_model(code, damaged(code.encode(payload), faults.filter_map(fault => fault)))
}

test "the same holds of pure noise, which is full of ties" {
  code = StreamCode.new(BlockCode.new(each(1, 4, 10)), "0011")
  var rng = random.new(4)
  for round in 0..300 {
    expect agrees_with_model(code, random_bits(edit rng, round % 60))
  }
}

// This knows nothing of readings or their costs. It compares what arrived with every stream of
// that many blocks that could have been sent.
test "after two slips, no certain block differs in any of the nearest streams" {
  code = StreamCode.new(BlockCode.new(2), each("001", "0011"))
  payloads = all_words(6)
  streams = payloads.map(payload => code.encode(payload))
  sent = streams[each(0, 27, 44, 63)]
  for received in Set.of(all_slips(sent).flat_map(word => all_slips(word))) {
    distances = streams.map(other => edit_distance(other, received))
    for index, part in code.decode(received).parts {
      expect part is not :lost(_)
      :certain(found) = part else continue
      for at, payload in payloads {
        if distances.min() == distances[at] {
          expect found.payload == payload[2 * index..2 * index + 2]
        }
      }
    }
  }
}

test "the shortcut for undamaged streams agrees with the search" (
  payload: [Bool; 12],
  fault: Fault?,
) {
  code = BlockCode.new(each(1, 4), remainder: each(0, 1))
  pattern = each("010", "0011")
  sent = StreamCode.new(code, pattern).encode(payload)
  received = if fault is some(one) { damaged(sent, [one]) } else { sent }
  separator = Marker.new(pattern)
  reader = Decoder { code, marker: separator, received }
  match reader.read_undamaged() {
    some(quick) => { expect quick == reader.search() }
    none => { expect received != sent }
  }
}

// The blocks are 101 or 1010101, so this stream fits itself at every second bit.
test "a stream whose markers look like its blocks keeps its rival readings to the end" {
  (size, chunk) = each((1, bits("1")), (4, bits("1101")))
  code = StreamCode.new(BlockCode.new(size, remainder: 0), "010")
  payload = List.filled(2000, chunk).join([])
  sent = code.encode(payload)
  expect code.decode(sent + bits("0")).payload() == payload

  // Two slips may both have been in any one block.
  expect code.decode(sent + bits("01")).parts.count(part => part is :uncertain(_)) == 2000

  // Three slips tie with a gap, and the readings share no boundary that could confine it.
  expect code.decode(sent + bits("010")).parts == [:lost(Span { start: 0, end: sent.size + 3 })]
}
