import random
import ./bit_list
import ./block { BlockCode }
import ./fixtures { code_for }
import ./helpers {
  Fault, all_slips, all_words, bits, damaged, edit_distance, random_bits, random_fault,
  with_all_flipped, with_dropped, with_extra, with_flipped, with_slip,
}
import ./model { best_of, payload_of }
import ./model_report { Model }
import ./report { Ambiguous, CertainBlock }
import ./stream { StreamCode }

fn certain(payload: Str, start: Size, end: Size) -> Part {
  :certain(CertainBlock { span: Span { start, end }, payload: bits(payload) })
}

test "an undamaged stream has one report, whichever way up it arrives" {
  clean = Report { parts: [certain("1011", 0, 7), certain("0010", 15, 22)], repairs: [] }
  expect code_for(4).decode_either_way(bits("1010011 01011001 1100010"))
    == EitherWay { report: clean, is_inverted: false }
  expect code_for(4).decode_either_way(bits("0101100 10100110 0011101"))
    == EitherWay { report: clean, is_inverted: true }
}

test "plain decoding never turns a stream over" {
  expect code_for(4).decode(bits("0101100 10100110 0011101")).parts is [first, :uncertain(second)]
    and first == certain("0110", 0, 6)
    and second.span == Span { start: 13, end: 22 }
}

test "an inverted stream's repair names the bit that the sender sent" {
  decoded = code_for(4).decode_either_way(bits("011100 10100110 0011101"))
  expect decoded.is_inverted
  expect decoded.report.parts == [certain("1011", 0, 6), certain("0010", 14, 21)]
  expect "{decoded.report.repairs}" == "[dropped 1 before bit 2, in a block]"
}

test "one block shows that it's inverted, with no marker to go by" {
  code = code_for(64)
  sent = code.encode_bytes("Hi")
  decoded = code.decode_either_way(with_all_flipped(sent))
  expect sent.size == 71 and decoded.is_inverted and decoded.report.repairs.is_empty()
  expect code.bytes_of(decoded.report).utf8_lossy() == "Hi"
}

test "an inverted message survives two slips" {
  code = code_for(64)
  sent = code.encode_bytes("Meet me at nine.")
  decoded = code.decode_either_way(with_all_flipped(with_extra(with_dropped(sent, 100), 20, true)))
  expect sent.size == 229 and decoded.is_inverted
  expect code.bytes_of(decoded.report).utf8_lossy() == "Meet me at nine."
  expect decoded.report.repairs.map(repair => "{repair}")
    == ["extra 1 at bit 20, in a block", "dropped 0 before bit 99, in a block"]
}

test "an inverted stream with a dropout is salvaged" {
  code = code_for(64)
  sent = code.encode_bytes(List.filled_by(256, at => u8(at)))
  decoded = code.decode_either_way(with_all_flipped(sent[..1000] + sent[1200..]))
  expect sent.size == 2599 and decoded.is_inverted
  expect decoded.report.parts.count(part => part is :certain(_)) == 27
  expect decoded.report.parts.filter(part => part is not :certain(_))
      is [:uncertain(before), :lost(stretch), :uncertain(after)]
    and "{before.span} {stretch} {after.span}" == "869..940 948..1064 1064..1135"
  expect code.bytes_of(decoded.report) fails Ambiguous { .. }
}

test "no bits at all aren't inverted" {
  expect code_for(each(64, 1 << 31)).decode_either_way([])
    == EitherWay { report: Report { parts: [], repairs: [] }, is_inverted: false }
}

test "a lone block with a slip is uncertain just when it can be repaired both ways up" {
  code = code_for(64)
  is_swapped = each(false, true)
  var rng = random.new(1), ties = 0
  for _ in 0..100 {
    payload = random_bits(edit rng, 64)
    slipped = with_slip(edit rng, code.encode(payload), rng.below(71))
    decoded = code.decode_either_way(if is_swapped { with_all_flipped(slipped) } else { slipped })
    if payload_of(code.block, with_all_flipped(slipped)) is some(rival) {
      ties += 1
      expect not decoded.is_inverted and decoded.report.repairs.is_empty()
      expect decoded.report.parts is [:uncertain(found)]
        and found.span == (Span { start: 0, end: slipped.size })
        and found.candidates.sorted() == [payload, rival].sorted()
    } else {
      expect decoded.is_inverted == is_swapped and decoded.report.payload() == payload
    }
  }

  expect 10 <= ties <= 90
}

test "a lone block with a flipped bit can pass for an intact one that's inverted" {
  code = code_for(64)
  received = with_flipped(code.encode_bytes("accepts"), 33)
  span = Span { start: 0, end: 71 }
  expect code.decode(received).parts == [:uncertain(UncertainBlock { span, candidates: [] })]

  payload = bit_list.from_bytes([0x9e, 0x9c, 0x9c, 0x8a, 0x8f, 0x8b, 0x8c, 0x7f])
  expect code.decode_either_way(received) == EitherWay {
    report: Report { parts: [:certain(CertainBlock { span, payload })], repairs: [] },
    is_inverted: true,
  }
}

test "a lone block that's intact both ways up is uncertain, and a marker settles it" {
  code = StreamCode.new(BlockCode.new(8, remainder: 0))
  payload = bits("1000 0000")
  rival = with_all_flipped(payload)
  expect code.encode(payload) == with_all_flipped(code.encode(rival))

  doubted = UncertainBlock { span: Span { start: 0, end: 12 }, candidates: [payload, rival] }
  expect code.decode_either_way(code.encode(payload)) == EitherWay {
    report: Report { parts: [:uncertain(doubted)], repairs: [] },
    is_inverted: false,
  }

  longer = code.decode_either_way(with_all_flipped(code.encode(payload + payload)))
  expect longer.is_inverted and longer.report.payload() == payload + payload
}

test "a stream whose halves are opposite ways up is lost, unless one half is longer" {
  code = code_for(64)
  half = code.encode_bytes("Meet me at the old lighthouse at nine.")
  between = code.marker.bits + with_all_flipped(code.marker.bits)
  received = half + between + with_all_flipped(half)
  expect code.decode(received).parts.any(part => part is :certain(_))

  lost = Report { parts: [:lost(Span { start: 0, end: received.size })], repairs: [] }
  expect code.decode_either_way(received) == EitherWay { report: lost, is_inverted: false }
  expect code.decode_either_way(received[79..])
    == EitherWay { report: code.decode(with_all_flipped(received[79..])), is_inverted: true }
}

// The slow model says which way up fits better, and what the report may be.
fn agrees_with_model(code: StreamCode, received: [Bool]) -> Bool {
  flipped = with_all_flipped(received)
  own_cost = best_of(code.block, code.marker.bits, received).cost
  rival_cost = best_of(code.block, code.marker.bits, flipped).cost
  var decoded = code.decode_either_way(received)
  if decoded.is_inverted != (rival_cost < own_cost) { return false }

  plain = code.decode(if decoded.is_inverted { flipped } else { received })
  if own_cost != rival_cost and not only_adds_doubt(decoded.report, plain) { return false }

  for edit part in decoded.report.parts {
    if edit part is :uncertain(found) { found.candidates.sort() }
  }

  own = Model { code: code.block, marker: code.marker.bits, received }
  rival = Model { ..own, received: flipped }
  if rival_cost < own_cost { return rival.allowed_reports_in_win(own).has(decoded.report) }
  if own_cost < rival_cost { return own.allowed_reports_in_win(rival).has(decoded.report) }
  own.allowed_reports_in_tie(rival).has(decoded.report)
}

// The model allows any best reading's spans and repairs, but these have to be plain decoding's.
fn only_adds_doubt(decoded: Report, plain: Report) -> Bool {
  if decoded.parts.size != plain.parts.size { return false }
  for index, part in decoded.parts {
    before = plain.parts[index]
    if part != before and payloads_of(part).size <= payloads_of(before).size { return false }
  }

  decoded.repairs.all(repair => plain.repairs.has(repair))
}

test "a damaged stream gets the model's answer, either way up" (
  payload: [Bool; 20],
  faults: [Fault?; 3],
) {
  code = StreamCode.new(BlockCode.new(each(4, 10)), each("0101", "01011001"))
  received = damaged(code.encode(payload), faults.filter_map(fault => fault))
  expect agrees_with_model(code, received) and agrees_with_model(code, with_all_flipped(received))
}

test "every very short stream gets the model's answer, either way up" {
  set_time_limit(120s)
  (size, remainder) = each((1, 0), (1, 1), (4, 1))
  code = StreamCode.new(BlockCode.new(size, remainder), "010")
  for received in all_words(each(0..=9)) { expect agrees_with_model(code, received) }
}

fn is_tie(code: StreamCode, received: [Bool]) -> Bool {
  not code.decode_either_way(received).is_inverted
    and not code.decode_either_way(with_all_flipped(received)).is_inverted
}

// This counts the ties that leave a block certain, and fails if a change leaves it with too few.
test "a tie whose two ways up can agree on some blocks gets the model's answer" {
  set_time_limit(120s)
  (size, remainder, pattern) = each((1, 0, "010"), (1, 0, "0101"), (2, 4, "001"), (4, 0, "010"))
  code = StreamCode.new(BlockCode.new(size, remainder), pattern)
  var rng = random.new(size), agreed = 0
  for round in 0..600 {
    faults = List.filled_by(1 + round % 3, _ => random_fault(edit rng))
    payload = List.filled(2 + rng.below(3), random_bits(edit rng, size)).join([])
    received = damaged(code.encode(payload), faults)
    if not is_tie(code, received) { continue }
    expect agrees_with_model(code, received)
    agreed += Int(code.decode_either_way(received).report.parts.any(part => part is :certain(_)))
  }

  expect agreed >= 3
}

// In the first of these, neither way up has a doubt of its own.
test "in a tie, an intact row of either way up puts a block in doubt" {
  set_time_limit(120s)
  (size, remainder, pattern, line) = each(
    (2, 4, "001", "1001101001100110011001101101"),
    (4, 0, "010", "101011101010101010101010101000001101"),
    (4, 0, "010", "101010101010101010101010101010101011011101000"),
  )
  code = StreamCode.new(BlockCode.new(size, remainder), pattern)
  expect is_tie(code, bits(line))
  expect agrees_with_model(code, bits(line))
  expect agrees_with_model(code, with_all_flipped(bits(line)))
}

// This counts the reports that rows of the losing way change, and fails if there are too few.
test "outside a tie, an intact row of the way up that lost puts a block in doubt" {
  set_time_limit(120s)
  (size, remainder, pattern) = each((2, 4, "001"), (3, 1, "0101"), (4, 0, "010"))
  code = StreamCode.new(BlockCode.new(size, remainder), pattern)
  var rng = random.new(size), changed = 0
  for round in 0..400 {
    payload = random_bits(edit rng, size).repeat(5) + random_bits(edit rng, size)
    faults = List.filled_by(1 + round % 2, _ => random_fault(edit rng))
    received = damaged(code.encode(payload), faults)
    flipped = with_all_flipped(received)
    rival = Model { code: code.block, marker: code.marker.bits, received: flipped }
    if not rival.has_row() or not code.decode_either_way(flipped).is_inverted { continue }
    expect agrees_with_model(code, received) and agrees_with_model(code, flipped)
    changed += Int(code.decode_either_way(received).report != code.decode(received))
  }

  expect changed >= 3
}

// This knows nothing of readings or their costs. It compares what arrived with every stream of that
// many blocks that could have been sent, on wires that are either way round.
test "after a slip or two, no certain block differs in any of the nearest streams" {
  set_time_limit(120s)
  code = StreamCode.new(BlockCode.new(2, remainder: each(0, 1)), each("010", "0011"))
  payloads = all_words(each(2, 4))
  streams = payloads.map(payload => code.encode(payload))
  once = streams.flat_map(sent => all_slips(sent))
  for received in Set.of(once + all_slips(streams[2]).flat_map(word => all_slips(word))) {
    distances = streams.map(
      sent => min(edit_distance(sent, received), edit_distance(with_all_flipped(sent), received))
    )

    for index, part in code.decode_either_way(received).report.parts {
      :certain(found) = part else continue
      for at, payload in payloads {
        if distances.min() == distances[at] {
          expect found.payload == payload[2 * index..2 * index + 2]
        }
      }
    }
  }
}
