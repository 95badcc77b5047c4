import random
import ./block { BlockCode }
import ./helpers {
  Fault, all_slips, all_words, bits, damaged, edit_distance, random_bits, random_fault,
}
import ./model_report { Model }
import ./span { Span }
import ./stream { StreamCode }

// Compares the whole report: each part with its span and payloads, and each repair.
fn agrees_with_model(code: StreamCode, pattern: Str, received: [Bool]) -> Bool {
  var decoded = code.decode(received)
  for edit part in decoded.parts {
    if edit part is :uncertain(found) { found.candidates.sort() }
  }

  Model { code: code.block, marker: bits(pattern), received }.allowed_reports().has(decoded)
}

test "a damaged stream's report is the model's" (payload: [Bool; 20], faults: [Fault?; 3]) {
  code = StreamCode.new(BlockCode.new(each(4, 10)), "0011")
  sent = code.encode(payload)
  expect agrees_with_model(code, "0011", damaged(sent, faults.filter_map(fault => fault)))
}

test "the report on pure noise, which is full of ties, is the model's" {
  set_time_limit(120s)
  code = StreamCode.new(BlockCode.new(each(1, 4, 10)), "0011")
  var rng = random.new(4)
  for round in 0..300 {
    expect agrees_with_model(code, "0011", random_bits(edit rng, round % 60))
  }
}

test "every very short stream's report is the model's" {
  code = StreamCode.new(BlockCode.new(1, remainder: each(0, 1)), "010")
  for received in all_words(each(0..=10)) { expect agrees_with_model(code, "010", received) }
}

// Generated faults seldom leave much of a stream after a lost stretch, so this counts the streams
// that do, and fails if a change leaves it with too few.
test "the report on a stream that goes on after a lost stretch is the model's" {
  set_time_limit(120s)
  (size, remainder, pattern) =
    each((4, 1, "0011"), (5, 9, "001011"), (8, 1, "01011001"), (2, 0, "0000111100110101"))
  code = StreamCode.new(BlockCode.new(size, remainder), pattern)
  var rng = random.new(size), repaired_after_loss = 0
  for _ in 0..100 {
    faults = List.filled_by(5, _ => random_fault(edit rng))
    received = damaged(code.encode(random_bits(edit rng, 9 * size)), faults)
    expect agrees_with_model(code, pattern, received)

    parts = code.decode(received).parts
    if parts.find_where(part => part is :lost(_)) is some(at)
        and parts[at..].any(
          part => part is :certain(found) and found.span.size() != code.block.size()
        ) {
      repaired_after_loss += 1
    }
  }

  expect repaired_after_loss >= 3
}

// With these codes, many a block that repeats has intact rows from two to four starting bits. This
// counts the streams where that costs a block, and fails if a change leaves it with too few.
test "the report on a damaged payload that repeats is the model's" {
  set_time_limit(120s)
  (size, remainder, pattern) = each((2, 3, "0110"), (3, 1, "001"), (3, 3, "1010"), (5, 4, "010"))
  code = StreamCode.new(BlockCode.new(size, remainder), pattern)
  var rng = random.new(size), contradicted = 0
  for round in 0..100 {
    runs = List.filled_by(2, _ => List.filled(4, random_bits(edit rng, size)).join([]))
    faults = List.filled_by(1 + round % 3, _ => random_fault(edit rng))
    received = damaged(code.encode(runs.join([])), faults)
    expect agrees_with_model(code, pattern, received)

    reader = code.reader(received)
    stretches = best_readings(reader).stretches
    if parts_of(reader, stretches) != code.decode(received).parts { contradicted += 1 }
  }

  expect contradicted >= 10
}

// This knows nothing of readings or their costs. It compares what arrived with every stream of
// that many blocks that could have been sent.
test "after two slips, no certain block differs in any of the nearest streams" {
  code = StreamCode.new(BlockCode.new(2), each("001", "0011"))
  payloads = all_words(6)
  streams = payloads.map(payload => code.encode(payload))
  sent = streams[each(0, 27, 44, 63)]
  for received in Set.of(all_slips(sent).flat_map(word => all_slips(word))) {
    distances = streams.map(other => edit_distance(other, received))
    for index, part in code.decode(received).parts {
      expect part is not :lost(_)
      :certain(found) = part else continue
      for at, payload in payloads {
        if distances.min() == distances[at] {
          expect found.payload == payload[2 * index..2 * index + 2]
        }
      }
    }
  }
}

test "the shortcut for undamaged streams agrees with the search" (
  payload: [Bool; 12],
  fault: Fault?,
) {
  code = StreamCode.new(BlockCode.new(each(1, 4), remainder: each(0, 1)), each("010", "0011"))
  sent = code.encode(payload)
  received = if fault is some(one) { damaged(sent, [one]) } else { sent }
  reader = code.reader(received)
  match read_undamaged(reader) {
    some(quick) => { expect quick == search_for_report(reader) }
    none => { expect received != sent }
  }
}

// The blocks are 101 or 1010101, so this stream fits itself at every second bit.
test "a stream whose markers look like its blocks keeps its rival readings to the end" {
  (size, chunk) = each((1, bits("1")), (4, bits("1101")))
  code = StreamCode.new(BlockCode.new(size, remainder: 0), "010")
  payload = List.filled(2000, chunk).join([])
  sent = code.encode(payload)
  expect code.decode(sent + bits("0")).payload() == payload

  // Two slips may both have been in any one block.
  expect code.decode(sent + bits("01")).parts.count(part => part is :uncertain(_)) == 2000

  // Three slips tie with a gap, and the readings share no boundary that could confine it.
  expect code.decode(sent + bits("010")).parts == [:lost(Span { start: 0, end: sent.size + 3 })]
}
