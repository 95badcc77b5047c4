import ./helpers { bits }

fn small_code() -> StreamCode { StreamCode.new(BlockCode.new(4), "0011") }

test "markers go between blocks, and not around them" {
  expect small_code().encode([]).is_empty()
  expect small_code().encode(bits("1011")) == bits("1010011")
  expect small_code().encode(bits("1011 0000")) == bits("1010011 0011 1000000")
}

test "a payload that doesn't fill its last block is refused" {
  expect small_code().encode(bits("1011 0")) fails WrongPayloadSize { size: 5, per_block: 4 }
}
