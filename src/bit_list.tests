expect parse("011") == [false, true, true]
expect parse("012") is none
expect to_text(from_bytes([0x80, 0x05])) == "1000000000000101"
expect to_bytes([true; 9]) is none

test "bits survive being written as text" (bits: List<Bool>) { expect parse(to_text(bits)) == bits }

test "bytes survive being split into bits" (bytes: List<u8>) {
  expect to_bytes(from_bytes(bytes)) == bytes
}
