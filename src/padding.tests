import ./helpers { bits }

expect pad(bits("01"), 4) == bits("0110")
expect pad(bits("0100"), 4) == bits("0100 1000")
expect unpad(bits("0000"), 4) is none
expect unpad(bits("0001 0000"), 4) is none

test "padding fills whole blocks, and comes off again" (message: List<Bool>) {
  per_block = each(1, 2, 7, 64)
  padded = pad(message, per_block)
  expect padded.size % per_block == 0 and unpad(padded, per_block) == message
}
