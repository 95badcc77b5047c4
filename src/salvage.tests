// What can be salvaged of payloads that repeat, and so may read just as well from another bit.
import codec
import ./bit_list
import ./fixtures { code_for }
import ./helpers { with_all_flipped, with_dropped, with_flipped }
import ./report { Ambiguous }
import ./stream { StreamCode }

fn hex(payload: [Bool]) -> Text {
  codec.hex(bit_list.to_bytes(payload) else panic("these blocks hold whole bytes"))
}

fn describe(part: Part) -> Text {
  match part {
    :certain(found) => "{found.span} certain {hex(found.payload)}"
    :uncertain(found) => "{found.span} uncertain [{found.candidates.map(hex).sorted().join(" ")}]"
    :lost(stretch) => "{stretch} lost"
  }
}

// Describes the blocks from bit `start` to bit `end`, if none has slipped and all read the same.
fn run_of(code: StreamCode, start: Size, end: Size, verdict: Str) -> List<Text> {
  var lines = List<Text>()
  for at in start..end by code.block.size() + 8 {
    lines.push("{at}..{at + code.block.size()} {verdict}")
  }

  lines
}

test "a capture that could be part of two streams has both payloads as candidates" {
  code = code_for(32)
  decoded = code.decode(code.encode_bytes("5".repeat(400))[20..4000])
  expect decoded.parts.map(describe)
    == ["0..36 lost", "36..74 uncertain [5a74eaa5]"]
      + run_of(code, 82, 3938, "uncertain [35353535 5a74eaa5]")
      + ["3944..3980 uncertain []"]
}

test "a slip in a capture that could be part of two streams isn't reported as a repair" {
  code = code_for(32)
  sent = code.encode_bytes("5".repeat(400))
  decoded = code.decode(sent[20..2000] + sent[2001..4000])
  expect decoded.parts.all(part => part is not :certain(_)) and decoded.repairs.is_empty()
}

test "two dropouts put every block that reads two ways in doubt" {
  code = code_for(8)
  sent = code.encode_bytes("5".repeat(200))
  decoded = code.decode(sent[..215] + sent[305..3800] + sent[3890..])
  expect decoded.parts.size == 192 and describe(decoded.parts[191]) == "3820..3832 certain 80"
  for part in decoded.parts[..191] { expect describe(part).ends_with("uncertain [35 36]") }
  expect decoded.payload() fails Ambiguous { span: Span { start: 0, end: 12 } }
}

test "a stream with nothing else in doubt is recovered, though it reads two ways" {
  code = code_for(32)
  message = "5".repeat(400)
  decoded = code.decode(with_dropped(code.encode_bytes(message), 2000))
  expect decoded.parts.size == 101 and decoded.repairs.size == 1
  expect code.bytes_of(decoded) == message.bytes
}

test "a payload that repeats but reads only one way is salvaged" {
  code = code_for(32)
  parts = code.decode(code.encode_bytes(List.filled(400, u8(0)))[20..4000]).parts
  expect parts.filter(part => part is :certain(_)).map(describe)
    == run_of(code, 72, 3882, "certain 00000000")
}

// Describes the parts from bit 72 on, for a receiver that missed the first 20 bits.
fn late_start_with_fives(count: Size) -> List<Text> {
  code = code_for(32)
  sent = code.encode_bytes("abcdefghijklmnop{"5".repeat(count)}qrstuvwx")
  code.decode(sent[20..]).parts[2..].map(describe)
}

test "a repeat that's too short for a rival row costs no block" {
  expect late_start_with_fives(12) == [
    "72..110 certain 696a6b6c",
    "118..156 certain 6d6e6f70",
    "164..202 certain 35353535",
    "210..248 certain 35353535",
    "256..294 certain 35353535",
    "302..340 certain 71727374",
    "348..386 certain 75767778",
    "394..432 certain 80000000",
  ]
}

test "a rival row costs the blocks that it overlaps, and not their neighbors" {
  expect late_start_with_fives(16) == [
    "72..110 certain 696a6b6c",
    "118..156 certain 6d6e6f70",
    "164..202 uncertain [35353535 5a74eaa5]",
    "210..248 uncertain [35353535 5a74eaa5]",
    "256..294 uncertain [35353535 5a74eaa5]",
    "302..340 uncertain [35353535 5a74eaa5]",
    "348..386 certain 71727374",
    "394..432 certain 75767778",
    "440..478 certain 80000000",
  ]
}

test "dropouts that leave a valid stream can't be noticed" {
  code = code_for(8)
  sent = code.encode_bytes("5".repeat(200))
  received = sent[..215] + sent[305..3802] + sent[3892..]
  other = "5".repeat(11) + "6".repeat(175) + "5".repeat(5)
  expect received == code.encode_bytes(other)

  decoded = code.decode(received)
  expect code.bytes_of(decoded) == other.bytes and decoded.repairs.is_empty()
}

test "dropouts that pass for slips leave nothing in doubt, so rows aren't consulted" {
  code = code_for(8)
  sent = code.encode_bytes("5".repeat(200))
  decoded = code.decode(sent[..215] + sent[305..3802] + sent[3893..])
  expect code.bytes_of(decoded).utf8_lossy().contains("6".repeat(174))
  expect decoded.repairs.size == 1
}

test "slips that break up every row leave a wrong reading certain" {
  code = code_for(32)
  var received = copy code.encode_bytes("5".repeat(400))[20..4000]

  // A row takes 130 bits. The capture's ends decide which reading wins, so they're left alone.
  for at in 120..3850 by 120 { received.remove(at) }
  parts = code.decode(received).parts
  expect parts[0] is :lost(_) and parts.any(part => describe(part).ends_with(" certain 5a74eaa5"))
}

test "a capture that reads both ways up has both payloads as candidates" {
  code = code_for(64)
  sent = code.encode_bytes("25".repeat(200))
  received = sent[33..sent.size - 82]
  decoded = code.decode_either_way(received)
  parts = decoded.report.parts
  expect sent.size == 4021 and decoded.is_inverted and decoded.report.repairs.is_empty()
  expect parts.size == 51 and parts[1..50].all(part => part is :uncertain(_))
  expect describe(parts[0]) == "0..10 lost" and describe(parts[50]) == "3881..3906 lost"
  for part in parts[2..49] {
    expect describe(part).ends_with(" [3235323532353235 c5979559e37159f1]")
  }

  turned = code.decode_either_way(with_all_flipped(received))
  expect not turned.is_inverted and turned.report == decoded.report

  plain = code.decode(received).parts
  expect plain.count(part => describe(part).ends_with(" certain 3235323532353235")) == 47
}

test "a stream with nothing else in doubt is recovered, though it reads both ways up" {
  code = code_for(64)
  message = "25".repeat(200)
  decoded = code.decode_either_way(with_all_flipped(with_dropped(code.encode_bytes(message), 100)))
  expect decoded.is_inverted and code.bytes_of(decoded.report) == message.bytes
  expect "{decoded.report.repairs}" == "[dropped 0 before bit 100, in a block]"
}

test "one flipped bit costs every block that reads both ways up, but only one in plain decoding" {
  code = code_for(64)
  received = with_flipped(code.encode_bytes("25".repeat(200)), 2)
  decoded = code.decode_either_way(received)
  expect not decoded.is_inverted and decoded.report.parts[..50].all(part => part is :uncertain(_))
  expect decoded.report.parts[50..].map(describe) == ["3950..4021 certain 8000000000000000"]

  plain = code.decode(received).parts
  expect plain[0] is :uncertain(_) and plain[1..].all(part => part is :certain(_))
}

test "one flipped bit can cost plain decoding nearly every block of a payload that repeats" {
  code = code_for(64)
  parts = code.decode(with_flipped(code.encode_bytes("ka".repeat(800)), 2)).parts
  expect parts.size == 201 and parts.count(part => part is :uncertain(_)) == 200
}

fn candidates_of(part: Part) -> List<Text> {
  if part is :uncertain(found) { found.candidates.map(hex) } else { [] }
}

test "a block that reads both ways up lists the payload of the way that won first" {
  code = code_for(64)
  sent = code.encode_bytes("25".repeat(200))
  for part in code.decode_either_way(sent[33..sent.size - 82]).report.parts[2..49] {
    expect candidates_of(part) == ["c5979559e37159f1", "3235323532353235"]
  }

  for part in code.decode_either_way(with_flipped(sent, 2)).report.parts[1..50] {
    expect candidates_of(part) == ["3235323532353235", "c5979559e37159f1"]
  }
}
