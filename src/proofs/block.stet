// Why payload and check bits don't disturb each other.

part of block

// More check bits never leave room for less payload.
proof fn payload_room_grows(fewer: Int, more: Int) {
  require fewer >= 0
  decreases max(more - fewer, 0)
  claim if fewer <= more { pow2(fewer) - fewer <= pow2(more) - more }

  if fewer < more { payload_room_grows(fewer, more - 1) }
}

proof fn later_bits_are_ignored(block: [Bool], later: [Bool], count: Int) {
  require pow2(count) - 1 <= block.size
  decreases max(count, 0)
  claim payload_in(block + later, count) == payload_in(block, count)
  claim check_total(block + later, count) == check_total(block, count)

  if count > 0 { later_bits_are_ignored(block, later, count - 1) }
}

proof fn with_next_run(block: [Bool], run: [Bool], count: Int) {
  require count >= 0, block.size == pow2(count) - 1, run.size < pow2(count)
  claim payload_in(block + [false] + run, count + 1) == payload_in(block, count) + run
  claim check_total(block + [false] + run, count + 1) == check_total(block, count)

  later_bits_are_ignored(block, [false] + run, count)
}

proof fn with_check_set(block: [Bool], check: Int, count: Int) {
  require check >= 0, pow2(check) <= block.size, not block[pow2(check) - 1]
  decreases max(count, 0)
  claim payload_in(block.with_item_at(pow2(check) - 1, true), count) == payload_in(block, count)
  claim check_total(block.with_item_at(pow2(check) - 1, true), count)
    == check_total(block, count) + if check < count { pow2(check) } else { 0 }

  if count > 0 {
    with_check_set(block, check, count - 1)
    if check < count { pow2_grows(check, count - 1) } else { pow2_grows(count, check) }
  }
}

proof fn sum_with_bit_set(block: [Bool], at: Int) {
  require 0 <= at < block.size, not block[at]
  decreases block.size
  claim position_sum(block.with_item_at(at, true)) == position_sum(block) + at + 1

  last = block.size - 1
  if at < last { sum_with_bit_set(block[..last], at) }
}

// Where the runs that follow the first `count` check bits end.
spec fn runs_end(block: [Bool], count: Int) -> Int { min(pow2(count) - 1, block.size) }

proof fn payload_fills_the_rest(block: [Bool], count: Int) {
  require count >= 0, count == 0 or pow2(count - 1) <= block.size
  decreases count
  claim payload_in(block, count).size == runs_end(block, count) - count

  if count > 0 { payload_fills_the_rest(block, count - 1) }
}

proof fn sum_of_joined(before: [Bool], after: [Bool]) {
  decreases after.size
  claim position_sum(before + after)
    == position_sum(before) + position_sum(after) + before.size * ones_in(after)

  if after.size > 0 {
    shorter = after[..after.size - 1]
    sum_of_joined(before, shorter)
  }
}

// When a word moves on by one bit, each of its ones comes one position nearer to the front.
proof fn sums_slide(bits: [Bool], start: Int, end: Int) {
  require 0 <= start < end < bits.size

  spec before = bits[start..end]
  spec after = bits[start + 1..end + 1]

  claim ones_in(after) == ones_in(before) + Int(bits[end]) - Int(bits[start])
  claim position_sum(after) == position_sum(before) + before.size * Int(bits[end]) - ones_in(before)
}

// Two words with the same payload can only differ in their check bits, whose total shows which.
proof fn only_checks_differ(a: [Bool], b: [Bool], count: Int) {
  require a.size == b.size, count >= 0, count == 0 or pow2(count - 1) <= a.size
  require payload_in(a, count) == payload_in(b, count)
  decreases count

  spec end = runs_end(a, count)

  claim position_sum(a[..end]) - check_total(a, count)
    == position_sum(b[..end]) - check_total(b, count)
  claim if check_total(a, count) == check_total(b, count) { a[..end] == b[..end] }

  if count > 0 {
    at = pow2(count - 1) - 1
    run = a[at + 1..end]
    only_checks_differ(a, b, count - 1)
    sum_of_joined(a[..at] + [a[at]], run)
    sum_of_joined(b[..at] + [b[at]], run)
  }
}

pub proof fn block_has_full_payload(code: BlockCode, block: [Bool]) {
  require code.is_block(block)
  claim code.payload_of(block).size == code.payload_size

  payload_fills_the_rest(block, code.check_count)
}

pub proof fn payload_has_one_block(code: BlockCode, a: [Bool], b: [Bool]) {
  require code.is_block(a), code.is_block(b), code.payload_of(a) == code.payload_of(b)
  claim a == b

  only_checks_differ(a, b, code.check_count)

  // Both totals make up the same shortfall, and both are below the modulus.
  prove check_total(a, code.check_count) == check_total(b, code.check_count)
}
