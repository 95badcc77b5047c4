// The examples in README.md, and what else a user sees.

test "a message survives two slips" {
  code = StreamCode.new(BlockCode.new(64))
  var line = code.encode_bytes("Meet me at nine.")
  line.remove(100)
  line.insert(20, true)

  decoded = code.decode(line)
  expect decoded.repairs.map(repair => "{repair}")
    == ["extra 1 at bit 20, in a block", "dropped 0 before bit 99, in a block"]
  expect code.bytes_of(decoded).utf8_lossy() == "Meet me at nine."
}

test "a message survives a slip and swapped wires" {
  code = StreamCode.new(BlockCode.new(64))
  var line = code.encode_bytes("Meet me at nine.").map(bit => not bit)
  line.remove(100)

  decoded: EitherWay = code.decode_either_way(line)
  expect decoded.is_inverted
  expect code.bytes_of(decoded.report).utf8_lossy() == "Meet me at nine."
}

test "a message in packets survives idle zeros, a flipped bit and a slip" {
  code = PacketCode.new(StreamCode.new(BlockCode.new(64)))
  packets = code.encode("Meet me at the old lighthouse at nine.", 7)

  var capture = List.filled(37, false) + packets.flatten()
  capture[150] = not capture[150]
  capture.remove(700)

  expect code.decode(capture).messages is [message]
    and message.packets.map(found => (found.index, found.repairs.size)) == [(1, 1), (2, 0), (3, 0)]
    and message.outcome is :delivered(delivery)
    and delivery.bytes.utf8_lossy() == "Meet me at the old lighthouse at nine."
}

test "a single block is repaired" {
  code = BlockCode.new(4)
  expect bits_to_text(code.encode([true, false, true, true])) == "1010011"

  decoded = code.decode(parse_bits("101011") else panic("not binary"))
  expect bits_to_text(decoded.payload) == "1011"
  expect decoded.repair == Slip { kind: :dropped, at: 3, bit: false }
}

expect bits_to_bytes(bytes_to_bits([1, 200])) == [1, 200]

// A sender and a receiver may be built from different versions, so these bits mustn't change. They
// were worked out by hand: "A" is 01000001, and its padding takes a third block.
test "the default marker, remainder and padding are as they've always been sent" {
  sent = StreamCode.new(BlockCode.new(4)).encode_bytes("A")
  expect bits_to_text(sent) == ["0001100", "0100001", "0111000"].join("01011001")
}

test "each failure says what went wrong" {
  expect "{CodeError.payload_size_out_of_range}"
    == "a block holds from 1 to 2147483648 bits of payload"
  expect "{CodeError.remainder_out_of_range}"
    == "the remainder has to be from 0 to the block's size"
  expect "{MarkerError.not_binary}" == "a marker is written with only 0 and 1"
  expect "{MarkerError.size_out_of_range}" == "a marker has from 3 to 16 bits"
  expect "{MarkerError.all_one_bit}" == "a marker needs both a 0 and a 1"
  expect "{WrongPayloadSize { size: 5, per_block: 4 }}"
    == "got 5 bits of payload, and each block holds exactly 4"
  expect "{Unrepairable {}}" == "the block has more damage than one dropped or extra bit"
  expect "{BadPadding {}}" == "the stream's payload doesn't end as a message of bytes does"
  expect "{PacketError.piece_size_out_of_range}" == "a piece holds from 1 to 4096 bytes"
  expect "{PacketError.number_out_of_range}" == "a message's number has to be from 0 to 65535"
  expect "{PacketError.negative_spares}" == "the count of spares can't be negative"
  expect "{PacketError.too_many_packets}"
    == "a message's pieces and spares can't be more than 255 in all"
}

test "a stream that's filled up to whole bytes needs its count of bits" {
  code = StreamCode.new(BlockCode.new(64))
  sent = code.encode_bytes("Meet me at nine.")
  stored = sent + [false; 3]
  expect sent.size == 229
  expect code.bytes_of(code.decode(stored)) fails Ambiguous { .. }
  expect code.bytes_of(code.decode(stored[..229])).utf8_lossy() == "Meet me at nine."
}

test "packets that are filled up to whole bytes only have a leftover" {
  code = PacketCode.new(StreamCode.new(BlockCode.new(64)))
  sent = code.encode("Meet me at nine.", 7).flatten()
  received = code.decode(sent + [false; 2])
  expect sent.size == 1446 and received.leftovers == [Span { start: 1446, end: 1448 }]
  expect received.messages is [message]
    and message.outcome is :delivered(delivery)
    and delivery.bytes.utf8_lossy() == "Meet me at nine."
}
