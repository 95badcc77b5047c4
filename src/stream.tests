import random
import sim
import ./fixtures { with_repairs_made }
import ./helpers {
  Fault, all_slips, bits, damaged, edit_distance, random_bits, with_dropped, with_extra,
}
import ./report { Ambiguous, CertainBlock, Part, Repair }
import ./slip { Slip }
import ./span { Span }

fn small_code() -> StreamCode { StreamCode.new(BlockCode.new(4), "0011") }

test "markers go between blocks, and not around them" {
  expect small_code().encode([]).is_empty()
  expect small_code().encode(bits("1011")) == bits("1010011")
  expect small_code().encode(bits("1011 0000")) == bits("1010011 0011 1000000")
}

test "a payload that doesn't fill its last block is refused" {
  expect small_code().encode(bits("1011 0")) fails WrongPayloadSize { size: 5, per_block: 4 }
}

// Whether each repair is a single slip, and making them all gives what was sent.
fn undoes_slips(code: StreamCode, decoded: Report, received: [Bool], sent: [Bool]) -> Bool {
  whole = Span { start: 0, end: received.size }
  decoded.repairs.all(repair => repair is not :garbled_marker(_))
    and with_repairs_made(code, received, whole, decoded.repairs) == sent
}

test "an undamaged stream needs no repairs" (blocks: List<[Bool; 4]>) {
  code = StreamCode.new(BlockCode.new(each(1, 2, 4), remainder: each(0, 1)), each("010", "0011"))
  payload = blocks.flat_map(chunk => copy chunk[..])
  decoded = code.decode(code.encode(payload))
  expect decoded.payload() == payload and decoded.repairs.is_empty()
}

test "an empty stream has an empty report, even with the largest blocks" {
  code = StreamCode.new(BlockCode.new(1 << 31))
  expect code.decode(code.encode([])) == Report { parts: [], repairs: [] }
}

test "one stray bit is cheap to decode, even with large blocks" {
  code = StreamCode.new(BlockCode.new(1 << 20))
  expect code.decode([true]).parts == [:lost(Span { start: 0, end: 1 })]
  expect sim.bytes_allocated(() => { _ = code.decode([true]) }) < 10_000
}

// This counts all that's asked of the heap, even if it's freed, so it's far more than is ever held.
test "the memory for decoding goes by what arrived, whatever the block's size" (
  received: List<Bool>,
) {
  block_code = BlockCode.new(each(1, 4, 64, 4096, 1 << 20))
  code = StreamCode.new(block_code, each("010", default_marker))
  allocated = sim.bytes_allocated(() => {
    _ = block_code.decode(received) catch _ {}
    _ = code.bytes_of(code.decode(received)) catch _ {}
  })

  expect allocated < 2000 * (received.size + 1)
}

test "one slip anywhere in a stream is repaired and reported" (payload: [Bool; 12]) {
  code = StreamCode.new(BlockCode.new(each(1, 4)), each("010", default_marker))
  sent = code.encode(payload)
  for received in Set.of(all_slips(sent)) {
    decoded = code.decode(received)
    expect decoded.payload() == payload
    expect decoded.repairs.size == 1 and undoes_slips(code, decoded, received, sent)
  }
}

// Any code with small blocks and a short marker.
data Shape { payload_size: Size, remainder: u8, marker_bits: List<Bool> }
  where 1 <= payload_size <= 20
    and 3 <= marker_bits.size <= 8
    and marker_bits.has(false)
    and marker_bits.has(true)

fn Shape.code(self) -> StreamCode {
  remainder = Int(@remainder) % (BlockCode.new(@payload_size).size() + 1)
  StreamCode.new(BlockCode.new(@payload_size, remainder), bit_list.to_text(@marker_bits))
}

test "one slip is repaired whatever the marker and the remainder" (
  shape: Shape,
  message: [u8; 3],
  place: u16,
  extra: Bool?,
) {
  code = shape.code()
  sent = code.encode_bytes(message)
  received = match extra {
    some(bit) => with_extra(sent, Int(place) % (sent.size + 1), bit)
    none => with_dropped(sent, Int(place) % sent.size)
  }

  decoded = code.decode(received)
  expect code.bytes_of(decoded) == message[..] and undoes_slips(code, decoded, received, sent)
}

// No claim says this, and a report that left out a block would give a short payload with no error.
test "a report leaves out nothing but markers" (
  shape: Shape,
  message: [u8; 6],
  faults: [Fault; 4],
) {
  code = shape.code()
  received = damaged(code.encode_bytes(message), faults)
  var covered = 0
  for index, part in code.decode(received).parts {
    span = match part {
      :certain(found) => found.span
      :uncertain(found) => found.span
      :lost(stretch) => stretch
    }

    expect span.start <= if index == 0 { 0 } else { covered + code.marker.size() + 2 }
    covered = span.end
  }

  expect covered == received.size
}

// This knows nothing of rows or readings. It compares what's salvaged with what was sent there.
test "a capture that's cut at both ends never salvages another payload over a whole block" (
  shape: Shape,
  pattern: [Bool; 20],
  cut_from_end: u8,
) {
  code = shape.code()
  chunk = copy pattern[..shape.payload_size]
  period = code.block.size() + code.marker.size()
  sent = code.encode(List.filled(8, chunk).join([]))
  for missed in 0..period {
    parts = code.decode(sent[missed..sent.size - Int(cut_from_end) % period]).parts
    if parts.all(part => part is :certain(_)) { continue }
    for part in parts {
      :certain(found) = part else continue

      // Only the first and the last block were cut.
      if missed + found.span.end > period and missed + found.span.start < sent.size - period {
        expect found.payload == chunk
      }
    }
  }
}

test "a slip in every block is repaired, however far the stream drifts" {
  code = StreamCode.new(BlockCode.new(64))
  percent_dropped = each(0, 50, 100)
  var rng = random.new(3)
  payload = random_bits(edit rng, 64 * 300)
  sent = code.encode(payload)
  var received = copy sent
  for index in reverse 0..300 {
    at = index * (code.block.size() + code.marker.size()) + rng.below(code.block.size())
    received = if rng.below(100) < percent_dropped {
      with_dropped(received, at)
    } else {
      with_extra(received, at, rng.below(2) == 1)
    }
  }

  decoded = code.decode(received)
  expect decoded.payload() == payload
  expect decoded.repairs.size == 300 and undoes_slips(code, decoded, received, sent)
}

test "a flipped bit in a marker is reported, and costs no payload" {
  decoded = small_code().decode(bits("1010011 0001 1000000"))
  expect decoded.payload() == bits("1011 0000")
  expect "{decoded.repairs}" == "[garbled marker at bits 7..11]"
}

// The first block gains a 1 at its end, and the second drops the 1 at its start.
test "a slip on each side of a marker can be reported as one garbled marker" {
  decoded = small_code().decode(bits("1010011 1 0011 000000"))
  expect decoded.payload() == bits("1011 0000")
  expect "{decoded.repairs}" == "[garbled marker at bits 7..11]"
}

test "a flipped bit in a block makes only that block uncertain" {
  decoded = small_code().decode(bits("1010011 0011 1000100 0011 1010011"))
  expect decoded.parts is [:certain(_), :uncertain(_), :certain(_)]
  expect decoded.payload() fails Ambiguous { .. }
}

test "a block that fits two payloads equally well is uncertain, and lists both" {
  received = bits("1110100 1011 0111000")
  expect edit_distance(small_code().encode(bits("1001 1000")), received) == 2
  expect edit_distance(small_code().encode(bits("1110 1000")), received) == 2

  [:uncertain(first), :certain(second)] =
    small_code().decode(received).parts else panic("not the right parts")
  expect first.candidates.sorted() == [bits("1001"), bits("1110")]
  expect second.payload == bits("1000")
}

// One payload needs a slip in the block and one in the marker. The other needs both in the block,
// so it can't be recovered, but it fits just as well.
test "a block is uncertain if an equally good reading can't repair it" {
  received = bits("111100 011 0111000")
  expect edit_distance(small_code().encode(bits("1001 1000")), received) == 2
  expect edit_distance(small_code().encode(bits("1110 1000")), received) == 2

  [:uncertain(first), :certain(second)] =
    small_code().decode(received).parts else panic("not the right parts")
  expect first.candidates == [bits("1001")]
  expect second.payload == bits("1000")
}

test "repairs after an uncertain block are still reported" {
  decoded = small_code().decode(bits("101011 0011 1000100 0011 101011 011 1010011"))
  expect decoded.parts is [:certain(_), :uncertain(_), :certain(_), :certain(_)]
  expect decoded.repairs.map(repair => "{repair}") == [
    "dropped 0 before bit 3, in a block",
    "dropped 0 before bit 24, in a block",
    "dropped 0 before bit 27, in a marker",
  ]
}

// The line sticks at 1 for 26 bits, between two markers.
fn around_stuck_line(before: Str, after: Str) -> Report {
  small_code().decode(bits("{before} 0011 {"1".repeat(26)} 0011 {after}"))
}

test "repairs after a lost stretch are still reported" {
  decoded = around_stuck_line("1010011", "1010011 0011 1010011 011 1000000 0011 10100011")
  expect decoded.repairs.map(repair => "{repair}")
    == ["dropped 0 before bit 59, in a marker", "extra 0 at bit 76, in a block"]
}

test "the block on each side of a lost stretch is uncertain, whether it's intact or repaired" {
  before = each("1010011", "101011", "10100011")
  after = each("1010011", "101011", "10100011")
  [:certain(_), :uncertain(earlier), :lost(stretch), :uncertain(later), :certain(_)] =
    around_stuck_line("1010011 0011 {before}", "{after} 0011 1010011").parts
      else panic("not the right parts")
  expect earlier.candidates == [bits("1011")] and later.candidates == [bits("1011")]

  // The stretch takes in the marker that ends it.
  expect stretch == Span { start: 15 + before.size, end: 45 + before.size }
}

test "a repaired block beside a garbled marker is uncertain, and an intact one isn't" {
  [:certain(_), :uncertain(repaired), :certain(_)] = small_code()
      .decode(bits("1010011 0011 101011 0110 1000000")).parts
    else panic("not the right parts")
  expect repaired.candidates == [bits("1011")]
}

type Burst = dropout | inserted_noise | overwritten | stuck_at(Bool)

test "a burst is reported, and decoding picks up again after it" {
  code = StreamCode.new(BlockCode.new(64))
  burst: Burst = each(:dropout, :inserted_noise, :overwritten, :stuck_at(false), :stuck_at(true))
  size = each(20, 50, 100, 700)
  var rng = random.new(size)
  payload = random_bits(edit rng, 64 * 30)
  sent = code.encode(payload)

  // A block and its marker take 79 bits.
  start = 10 * 79 + each(0, 30, 75)
  end = start + size
  received = match burst {
    :dropout => sent[..start] + sent[end..]
    :inserted_noise => sent[..start] + random_bits(edit rng, size) + sent[start..]
    :overwritten => sent[..start] + random_bits(edit rng, size) + sent[end..]
    :stuck_at(bit) => sent[..start] + List.filled(size, bit) + sent[end..]
  }

  decoded = code.decode(received)
  expect decoded.payload() fails Ambiguous { .. }

  recovered = decoded.parts.filter_map(part => if part is :certain(found) {
    some(found.payload)
  } else {
    none
  })

  expect recovered.all(found => payload.chunks(64).any(chunk => chunk == found))

  // The burst may cost the blocks that it touches, and one more on each side.
  for index in 0..30 {
    if index < 9 or index > end / 79 + 1 {
      expect recovered.has(payload[64 * index..64 * index + 64])
    }
  }
}

// In each group of ten blocks, noise takes the place of the second, and the seventh drops a bit.
test "burst after burst costs no block or repair that's well away from them" {
  code = StreamCode.new(BlockCode.new(64))
  var rng = random.new(each(1..=5))
  var received = List<Bool>(), blocks = List<Part>(), repairs = List<Repair>()
  for index in 0..200 {
    if index > 0 { received.extend(code.marker.bits) }
    start = received.size
    payload = random_bits(edit rng, 64)
    sent = code.block.encode(payload)
    match index % 10 {
      1 => received.extend(random_bits(edit rng, rng.below(300)))
      6 => {
        // This bit starts a run in the middle of the block, so there's one place to report.
        at = 21 + (sent[21..].find(not sent[20]) else panic("a random block has both bits"))
        received.extend(with_dropped(sent, at))
        repairs.push(:in_block(Slip { kind: :dropped, at: start + at, bit: sent[at] }))
      }
      else => received.extend(sent)
    }

    if 4 <= index % 10 <= 8 {
      blocks.push(:certain(CertainBlock { span: Span { start, end: received.size }, payload }))
    }
  }

  decoded = code.decode(received)
  expect decoded.parts.filter(part => blocks.has(part)) == blocks
  expect decoded.repairs.filter(repair => repairs.has(repair)) == repairs
}

test "a receiver that joins late finds the blocks" {
  code = StreamCode.new(BlockCode.new(64))
  var rng = random.new(5)
  payload = random_bits(edit rng, 64 * 10)
  parts = code.decode(code.encode(payload)[each(20, 40, 60)..]).parts
  expect parts is [:lost(_), :uncertain(_), ..]
  expect Report { parts: parts[2..], repairs: [] }.payload() == payload[2 * 64..]
}

test "bytes survive a slip, whatever the block's size" (message: List<u8>, place: u16) {
  code = StreamCode.new(BlockCode.new(each(1, 8, 57)))
  sent = code.encode_bytes(message)
  expect code.bytes_of(code.decode(sent)) == message
  expect code.bytes_of(code.decode(with_dropped(sent, Int(place) % sent.size))) == message
}

test "a stream that isn't a message of bytes is refused" {
  code = small_code()
  sent = code.encode(bits(each("", "0000", "0110", "1000 0000")))
  expect code.bytes_of(code.decode(sent)) fails BadPadding {}
  expect code.bytes_of(code.decode(bits("1000100"))) fails Ambiguous { .. }
}

test "a dropout of one whole block and its marker goes unnoticed" {
  code = StreamCode.new(BlockCode.new(64))
  sent = code.encode_bytes("Pay 100 to Alice and 900 to Bob.")
  decoded = code.decode(sent[..79] + sent[2 * 79..])
  expect code.bytes_of(decoded) == "Pay 100  and 900 to Bob.".bytes and decoded.repairs.is_empty()
}

// In UTF-8, À is C3 80, and 80 is what padding looks like.
test "a stream that's cut short is accepted if its last block ends as padding does" {
  code = StreamCode.new(BlockCode.new(64))
  sent = code.encode_bytes("Voila À bientot")
  expect code.bytes_of(code.decode(sent[..71])) == concat(["Voila ", [0xc3]])
}
