// Why payload and check bits don't disturb each other.

part of block

// More check bits never leave room for less payload.
proof fn payload_room_grows(fewer: Int, more: Int) {
  require fewer >= 0
  decreases max(more - fewer, 0)
  claim if fewer <= more { pow2(fewer) - fewer <= pow2(more) - more }

  if fewer < more { payload_room_grows(fewer, more - 1) }
}

proof fn later_bits_are_ignored(block: [Bool], later: [Bool], count: Int) {
  require pow2(count) - 1 <= block.size
  decreases max(count, 0)
  claim payload_in(block + later, count) == payload_in(block, count)
  claim check_total(block + later, count) == check_total(block, count)

  if count > 0 { later_bits_are_ignored(block, later, count - 1) }
}

proof fn with_next_run(block: [Bool], run: [Bool], count: Int) {
  require count >= 0, block.size == pow2(count) - 1, run.size < pow2(count)
  claim payload_in(block + [false] + run, count + 1) == payload_in(block, count) + run
  claim check_total(block + [false] + run, count + 1) == check_total(block, count)

  later_bits_are_ignored(block, [false] + run, count)
  prove block + ([false] + run) == block + [false] + run
}

proof fn with_check_set(block: [Bool], check: Int, count: Int) {
  require check >= 0, pow2(check) <= block.size, not block[pow2(check) - 1]
  decreases max(count, 0)
  claim payload_in(block.with_item_at(pow2(check) - 1, true), count) == payload_in(block, count)
  claim check_total(block.with_item_at(pow2(check) - 1, true), count)
    == check_total(block, count) + if check < count { pow2(check) } else { 0 }

  if count > 0 {
    with_check_set(block, check, count - 1)
    if check < count { pow2_grows(check, count - 1) } else { pow2_grows(count, check) }
  }
}

proof fn sum_with_bit_set(block: [Bool], at: Int) {
  require 0 <= at < block.size, not block[at]
  decreases block.size
  claim position_sum(block.with_item_at(at, true)) == position_sum(block) + at + 1

  last = block.size - 1
  if at < last {
    sum_with_bit_set(block[..last], at)
    prove block.with_item_at(at, true)[..last] == block[..last].with_item_at(at, true)
  } else {
    prove block.with_item_at(at, true)[..last] == block[..last]
  }
}
