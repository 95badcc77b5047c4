import codec
import random
import sha256
import ./bit_list
import ./fixtures { hundred_bytes, usual_packet_code, usual_stream }
import ./helpers { random_bits, random_bytes, with_all_flipped }
import ./reception { Delivery, FoundPacket, Message, Outcome }
import ./span { Span }

fn delivered(bytes: [u8], rebuilt: [Size] = []) -> Outcome {
  :delivered(Delivery { bytes, rebuilt })
}

fn outcomes(received: Reception) -> List<Outcome> {
  received.messages.map(message => message.outcome)
}

// Receives some of the hundred bytes' packets, back to back.
fn receive_indexes(indexes: [Size]) -> Reception {
  code = usual_packet_code()
  packets = code.encode(hundred_bytes, 7, spares: 5)
  code.decode(indexes.flat_map(index => packets[index]))
}

test "a hundred bytes give four pieces and two spares, and more spares leave those alone" {
  packets = usual_packet_code().encode(hundred_bytes, 7)
  expect packets.map(bits => bits.size) == [482; 6]

  more = usual_packet_code().encode(hundred_bytes, 7, spares: 5)
  expect more.size == 9 and more[..6] == packets
}

test "a message has as few pieces as hold it, and an empty one has one" {
  counts =
    [0, 1, 32, 33, 64].map(size => usual_packet_code().encode(hundred_bytes[..size], 0, 0).size)
  expect counts == [1, 1, 1, 2, 2]
}

// A sender and a receiver may be built from different versions, so these bits mustn't change. They
// came from a separate sender, written in Python.
test "packets have the layout that README.md gives" {
  stream = usual_stream()
  frames = PacketCode.new(stream, 4).encode("Hello", 7).map(bits => {
    expect bits[..8] == stream.marker.bits and bits.last_items(8) == stream.marker.bits
    payload = stream.decode(bits[8..bits.size - 8]).payload()
    codec.hex(bit_list.to_bytes(payload) else panic("these blocks hold whole bytes"))
  })

  expect frames == [
    "e4c2d00005000700e3b6aa9348656c6c52e0527100000000",
    "e4c2d00005000701e3b6aa936f000000bb2ed1a600000000",
    "e4c2d00005000702e3b6aa9306afb4b45a0c539e00000000",
    "e4c2d00005000703e3b6aa9321cad8d8b3c2d04900000000",
  ]

  line = bit_list.to_text(usual_packet_code().encode(hundred_bytes, 7, spares: 251).flatten())
  expect codec.hex(sha256.sha256(line))
    == "8c1a082406df09581b192a84a2298ba84e7412e8f4cc7785c3a85e88b21e47eb"
}

test "a message has 255 packets at most" {
  code = usual_packet_code()
  expect code.encode("x".repeat(8096), 0).size == 255
  expect code.encode("x".repeat(8097), 0) fails :too_many_packets
  expect code.encode("x".repeat(8097), 0, spares: 1).size == 255
  expect code.encode("x".repeat(8161), 0, spares: 0) fails :too_many_packets
  expect code.encode("", 0, spares: 254).size == 255
  expect code.encode("", 0, spares: 255) fails :too_many_packets
  expect code.encode("", 0, spares: Int.max_value()) fails :too_many_packets
}

test "a number, a count of spares or a piece size that's out of range is refused" {
  expect usual_packet_code().encode("", each(-1, 65_536)) fails :number_out_of_range
  expect usual_packet_code().encode("", 0, spares: -1) fails :negative_spares
  expect PacketCode.new(usual_stream(), each(0, 4097)) fails :piece_size_out_of_range
  expect PacketCode.new(usual_stream(), each(1, 4096)).encode("", 65_535).size == 3
}

test "six packets back to back give one message, with their exact spans" {
  packets = List.filled_by(6, index => FoundPacket {
    index,
    span: Span { start: 482 * index, end: 482 * (index + 1) },
    repairs: [],
  })

  message = Message { number: 7, length: 100, packets, outcome: delivered(hundred_bytes) }
  expect receive_indexes([0, 1, 2, 3, 4, 5]) == Reception { messages: [message], leftovers: [] }
}

test "any four of six packets, in any order, deliver a message of four pieces" {
  var left: List<Size> = [0, 1, 2, 3, 4, 5], chosen = List<Size>()
  for _ in 0..4 { chosen.push(left.remove(each(0..left.size))) }
  expect outcomes(receive_indexes(chosen))
    == [delivered(hundred_bytes, left.filter(index => index < 4))]
}

test "spares rebuild the pieces that are missing, even all of them" {
  expect outcomes(receive_indexes([5, 1, 4, 3])) == [delivered(hundred_bytes, [0, 2])]
  expect outcomes(receive_indexes([5, 6, 7, 8])) == [delivered(hundred_bytes, [0, 1, 2, 3])]
}

test "a repeat is listed, but doesn't count as another packet" {
  expect receive_indexes([0, 0, 1, 5]).messages is [message]
    and message.packets.map(found => found.index) == [0, 0, 1, 5]
    and message.outcome == :incomplete(1)
}

test "idle fill and part of a packet are left over, among two messages' packets" {
  code = usual_packet_code()
  packets = code.encode(hundred_bytes, 7)
  empty = code.encode("", 65_535)
  received = code.decode(
    List.filled(37, false)
      + packets[0]
      + empty[2]
      + List.filled(100, true)
      + packets[1..4].flatten()
      + packets[4][..200]
  )

  expect outcomes(received) == [delivered(hundred_bytes), delivered("", [0])]
  expect received.messages.map(message => (message.number, message.length))
    == [(7, 100), (65_535, 0)]
  expect received.leftovers.map(stretch => "{stretch}") == ["0..37", "1001..1101", "2547..2747"]
}

test "an empty capture has nothing in it, and noise is one stretch" {
  expect usual_packet_code().decode([]) == Reception { messages: [], leftovers: [] }

  var rng = random.new(1)
  expect usual_packet_code().decode(random_bits(edit rng, 1_000_000))
    == Reception { messages: [], leftovers: [Span { start: 0, end: 1_000_000 }] }
}

test "a packet whose outer markers are flipped takes in the bits that are nearest to a marker" {
  sent = usual_packet_code().encode("Meet me at nine.", 7)[0]
  capture = with_all_flipped(sent[..8]) + sent[8..474] + with_all_flipped(sent[474..])
  received = usual_packet_code().decode(capture)
  expect outcomes(received) == [delivered("Meet me at nine.")]
  expect received.messages[0].packets is [found]
    and "{found.span}" == "3..480"
    and "{found.repairs}" == "[garbled marker at bits 3..8, garbled marker at bits 474..480]"
  expect "{received.leftovers}" == "[0..3, 480..482]"
}

test "packets are all left over if every bit is flipped, or another piece size is expected" {
  sent = usual_packet_code().encode("Meet me at nine.", 7).flatten()
  nothing = Reception { messages: [], leftovers: [Span { start: 0, end: 1446 }] }
  expect usual_packet_code().decode(with_all_flipped(sent)) == nothing
  expect PacketCode.new(usual_stream(), each(31, 33)).decode(sent) == nothing
}

test "two messages with one number are kept apart, though each ends with its own CRC-32" {
  code = usual_packet_code()
  first = concat(["a".repeat(60), u32(0x29bd981f).be_bytes()])
  second = concat(["b".repeat(60), u32(0x8899a9a1).be_bytes()])
  a = code.encode(first, 7)
  b = code.encode(second, 7)
  expect outcomes(code.decode(a[0] + b[1])) == [:incomplete(1), :incomplete(1)]
  expect outcomes(code.decode(a[0] + b[1] + b[0] + a[1])) == [delivered(first), delivered(second)]
}

test "the same bytes are one message with one number, and two with two" {
  code = usual_packet_code()
  capture = [1, 2, 1].flat_map(number => code.encode("same", number).flatten())
  expect code.decode(capture).messages.map(message => (message.number, message.packets.size))
    == [(1, 6), (2, 3)]
}

test "the last 253 of 255 packets deliver 8,096 bytes" {
  var rng = random.new(1)
  message = random_bytes(edit rng, 8096)
  capture = usual_packet_code().encode(message, 0)[2..].flatten()
  expect outcomes(usual_packet_code().decode(capture)) == [delivered(message, [0, 1])]
}

// This passes its own check and has the message's label, but isn't one of its packets.
fn false_packet(code: PacketCode, message: [u8], index: u8) -> List<Bool> {
  bytes = List.filled(code.piece_size, u8(0xee))
  code.packet_for(Frame { label: Label.of(message, 7), share: Share { index, bytes } })
}

test "a message is corrupt if it takes a false packet to make enough" {
  code = usual_packet_code()
  capture =
    code.encode(hundred_bytes, 7)[1..4].flatten() + false_packet(code, hundred_bytes, each(0, 5))
  expect code.decode(capture).messages is [message]
    and message.outcome == :corrupt
    and message.packets.size == 4
}

test "a false packet doesn't cost a message that has enough of its own, wherever it comes" {
  code = usual_packet_code()
  var packets = copy code.encode(hundred_bytes, 7)[1..5]
  at = each(0..=4)
  packets.insert(at, false_packet(code, hundred_bytes, each(0, 1, 4, 200)))

  var expected: List<Outcome> = [delivered(hundred_bytes, [0]), :incomplete(3)]
  if at == 0 { expected.reverse() }
  expect outcomes(code.decode(packets.flatten())) == expected
}

test "a short message gets past a false packet for each of its own" {
  code = usual_packet_code()
  capture = List.filled_by(6, index => false_packet(code, hundred_bytes, u8(index)))
    + code.encode(hundred_bytes, 7)
  expect outcomes(code.decode(capture.flatten())) == [:corrupt, delivered(hundred_bytes)]
}

test "a message of eight pieces gets past four false packets that come first, but not five" {
  code = usual_packet_code()
  bytes = List.filled_by(256, at => u8(at))
  sent = code.encode(bytes, 7, spares: 0)
  false_packets = List.filled_by(5, index => false_packet(code, bytes, u8(index)))

  after_four = code.decode((false_packets[..4] + sent).flatten())
  expect outcomes(after_four) == [:incomplete(4), delivered(bytes)]
  expect after_four.messages.map(message => message.packets.size) == [4, 8]

  expect code.decode((false_packets + sent).flatten()).messages is [message]
    and message.outcome == :corrupt
    and message.packets.size == 13
}

// A search found these two, which have the same check when their number is 7.
const first_twin = "Reading 001434"
const second_twin = "Reading 064443"

expect Label.of(first_twin, 7) == Label.of(second_twin, 7)

test "two messages are both delivered, in order, though their labels match" {
  code = usual_packet_code()
  sent = [first_twin, "between", second_twin]
  capture = sent.flat_map(message => code.encode(message, 7).flatten())
  expect outcomes(code.decode(capture)) == sent.map(message => delivered(message))
}

test "a packet that two messages with one label have in common counts for both" {
  code = PacketCode.new(usual_stream(), 8)
  capture = code.encode(first_twin, 7, spares: 0).flatten() + code.encode(second_twin, 7)[1]
  expect outcomes(code.decode(capture)) == [delivered(first_twin), delivered(second_twin)]
}
