import random
import ./block { BlockCode }
import ./helpers { bits, random_bits, with_all_flipped, with_dropped, with_extra, with_slip }
import ./model { payload_of }
import ./report { Ambiguous, CertainBlock }
import ./stream { StreamCode }

fn code_for(payload_size: Size) -> StreamCode { StreamCode.new(BlockCode.new(payload_size)) }

fn certain(payload: Str, start: Size, end: Size) -> Part {
  :certain(CertainBlock { span: Span { start, end }, payload: bits(payload) })
}

test "an undamaged stream has one report, whichever way up it arrives" {
  clean = Report { parts: [certain("1011", 0, 7), certain("0010", 15, 22)], repairs: [] }
  expect code_for(4).decode_either_way(bits("1010011 01011001 1100010"))
    == EitherWay { report: clean, is_inverted: false }
  expect code_for(4).decode_either_way(bits("0101100 10100110 0011101"))
    == EitherWay { report: clean, is_inverted: true }
}

test "plain decoding never turns a stream over" {
  expect code_for(4).decode(bits("0101100 10100110 0011101")).parts is [first, :uncertain(second)]
    and first == certain("0110", 0, 6)
    and second.span == Span { start: 13, end: 22 }
}

test "an inverted stream's repair names the bit that the sender sent" {
  decoded = code_for(4).decode_either_way(bits("011100 10100110 0011101"))
  expect decoded.is_inverted
  expect decoded.report.parts == [certain("1011", 0, 6), certain("0010", 14, 21)]
  expect "{decoded.report.repairs}" == "[dropped 1 before bit 2, in a block]"
}

test "one block shows that it's inverted, with no marker to go by" {
  code = code_for(64)
  sent = code.encode_bytes("Hi")
  decoded = code.decode_either_way(with_all_flipped(sent))
  expect sent.size == 71 and decoded.is_inverted and decoded.report.repairs.is_empty()
  expect code.bytes_of(decoded.report).utf8_lossy() == "Hi"
}

test "an inverted message survives two slips" {
  code = code_for(64)
  sent = code.encode_bytes("Meet me at nine.")
  decoded = code.decode_either_way(with_all_flipped(with_extra(with_dropped(sent, 100), 20, true)))
  expect sent.size == 229 and decoded.is_inverted
  expect code.bytes_of(decoded.report).utf8_lossy() == "Meet me at nine."
  expect decoded.report.repairs.map(repair => "{repair}")
    == ["extra 1 at bit 20, in a block", "dropped 0 before bit 99, in a block"]
}

test "an inverted stream with a dropout is salvaged" {
  code = code_for(64)
  sent = code.encode_bytes(List.filled_by(256, at => u8(at)))
  decoded = code.decode_either_way(with_all_flipped(sent[..1000] + sent[1200..]))
  expect sent.size == 2599 and decoded.is_inverted
  expect decoded.report.parts.count(part => part is :certain(_)) == 27
  expect decoded.report.parts.filter(part => part is not :certain(_))
      is [:uncertain(before), :lost(stretch), :uncertain(after)]
    and "{before.span} {stretch} {after.span}" == "869..940 948..1064 1064..1135"
  expect code.bytes_of(decoded.report) fails Ambiguous { .. }
}

test "no bits at all aren't inverted" {
  expect code_for(each(64, 1 << 31)).decode_either_way([])
    == EitherWay { report: Report { parts: [], repairs: [] }, is_inverted: false }
}

test "a lone block with a slip is uncertain just when it can be repaired both ways up" {
  code = code_for(64)
  is_swapped = each(false, true)
  var rng = random.new(1), ties = 0
  for _ in 0..100 {
    payload = random_bits(edit rng, 64)
    slipped = with_slip(edit rng, code.encode(payload), rng.below(71))
    decoded = code.decode_either_way(if is_swapped { with_all_flipped(slipped) } else { slipped })
    if payload_of(code.block, with_all_flipped(slipped)) is some(rival) {
      ties += 1
      expect not decoded.is_inverted and decoded.report.repairs.is_empty()
      expect decoded.report.parts is [:uncertain(found)]
        and found.span == (Span { start: 0, end: slipped.size })
        and found.candidates.sorted() == [payload, rival].sorted()
    } else {
      expect decoded.is_inverted == is_swapped and decoded.report.payload() == payload
    }
  }

  expect 10 <= ties <= 90
}

test "a lone block that's intact both ways up is uncertain, and a marker settles it" {
  code = StreamCode.new(BlockCode.new(8, remainder: 0))
  payload = bits("1000 0000")
  rival = with_all_flipped(payload)
  expect code.encode(payload) == with_all_flipped(code.encode(rival))

  doubted = UncertainBlock { span: Span { start: 0, end: 12 }, candidates: [payload, rival] }
  expect code.decode_either_way(code.encode(payload)) == EitherWay {
    report: Report { parts: [:uncertain(doubted)], repairs: [] },
    is_inverted: false,
  }

  longer = code.decode_either_way(with_all_flipped(code.encode(payload + payload)))
  expect longer.is_inverted and longer.report.payload() == payload + payload
}

test "a stream whose halves are opposite ways up is lost, unless one half is longer" {
  code = code_for(64)
  half = code.encode_bytes("Meet me at the old lighthouse at nine.")
  between = code.marker.bits + with_all_flipped(code.marker.bits)
  received = half + between + with_all_flipped(half)
  expect code.decode(received).parts.any(part => part is :certain(_))

  lost = Report { parts: [:lost(Span { start: 0, end: received.size })], repairs: [] }
  expect code.decode_either_way(received) == EitherWay { report: lost, is_inverted: false }
  expect code.decode_either_way(received[79..])
    == EitherWay { report: code.decode(with_all_flipped(received[79..])), is_inverted: true }
}
