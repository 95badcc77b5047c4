// The examples in README.md.

test "a message survives two slips" {
  code = StreamCode.new(BlockCode.new(64))
  var line = code.encode_bytes("Meet me at nine.")
  line.remove(100)
  line.insert(20, true)

  decoded = code.decode(line)
  expect decoded.repairs.size == 2
  expect code.bytes_of(decoded).utf8_lossy() == "Meet me at nine."
}

test "a single block is repaired" {
  code = BlockCode.new(4)
  expect bits_to_text(code.encode([true, false, true, true])) == "1010011"

  decoded = code.decode(parse_bits("101011") else panic("not binary"))
  expect bits_to_text(decoded.payload) == "1011"
  expect decoded.repair == Slip { kind: :dropped, at: 3, bit: false }
}

expect bits_to_bytes(bytes_to_bits([1, 200])) == [1, 200]
