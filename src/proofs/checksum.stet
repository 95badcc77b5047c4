// Why the sum of positions reveals a slip.

part of checksum

// A new bit adds its own position if it's a 1, and moves each later 1 along by one.
proof fn sum_with_bit(before: [Bool], bit: Bool, after: [Bool]) {
  decreases after.size
  claim position_sum(before + [bit] + after)
    == position_sum(before + after) + ones_in(after) + if bit { before.size + 1 } else { 0 }

  if after.size > 0 {
    shorter = after[..after.size - 1]
    sum_with_bit(before, bit, shorter)
  }
}

// A sum that has moved by at most the modulus shows how far it moved.
proof fn change_shows(sum: Int, change: Int, modulus: Int) {
  require sum >= 0, modulus > 0, -modulus < change <= modulus
  claim (sum % modulus - (sum + change)).floor_mod(modulus)
    == if change <= 0 { -change } else { modulus - change }
}

proof fn clue_is_right(checksum: Checksum, actual: Slip, received: [Bool], sums: Sums, clue: Clue) {
  require checksum.is_explanation(actual, received)
  require sums.ones == ones_in(received), sums.positions == position_sum(received)
  require checksum.clue(actual.kind, received, sums) returns _
  require checksum.clue(actual.kind, received, sums) == clue
  claim clue.bit == actual.bit
  claim clue.opposites_before == opposites_in(received[..actual.at], actual.bit)

  before = received[..actual.at]
  after = received[actual.at + Int(actual.kind is :extra)..]
  sent_sum = position_sum(actual.undone(received))
  prove received
    == if actual.kind is :extra { before + [actual.bit] + after } else { before + after }
  prove sums.ones == ones_in(before) + ones_in(after) + Int(actual.kind is :extra and actual.bit)
  sum_with_bit(before, actual.bit, after)
  change_shows(sent_sum, sums.positions - sent_sum, checksum.size + 1)
  run_of_one_bit(before, actual.bit)
  run_of_one_bit(after, actual.bit)
}

// The converse: following a clue always leads to a codeword.
proof fn clue_gives_codeword(
  checksum: Checksum,
  found: Slip,
  received: [Bool],
  sums: Sums,
  clue: Clue,
) {
  require found.is_possible_in(received), found.undone(received).size == checksum.size
  require sums.ones == ones_in(received), sums.positions == position_sum(received)
  require checksum.clue(found.kind, received, sums) returns _
  require checksum.clue(found.kind, received, sums) == clue, found.bit == clue.bit
  require if 0 <= clue.opposites_before <= opposites_in(received, clue.bit) {
    opposites_in(received[..found.at], clue.bit) == clue.opposites_before
  }

  claim checksum.is_explanation(found, received)

  before = received[..found.at]
  after = received[found.at + Int(found.kind is :extra)..]
  sum_with_bit(before, found.bit, after)
  shortfall_mends(
    sums.positions,
    position_sum(found.undone(received)),
    checksum.remainder,
    checksum.size + 1,
  )
}

proof fn shortfall_mends(sum: Int, mended: Int, remainder: Int, modulus: Int) {
  require 0 <= remainder < modulus, mended >= 0
  require [0, modulus].has(sum + (remainder - sum).floor_mod(modulus) - mended)
  claim mended % modulus == remainder
}

proof fn run_of_one_bit(run: [Bool], bit: Bool) {
  claim opposites_in(run, bit) >= 0
  claim if opposites_in(run, bit) == 0 {
    every at in 0..run.size { run[at] == bit }
  }
}

// It makes no difference where in a run of equal bits one is put back or taken out.
proof fn same_run_same_repair(first: Slip, later: Slip, received: [Bool]) {
  require first.kind == later.kind, first.bit == later.bit, first.at <= later.at
  require later.is_possible_in(received)
  require opposites_in(received[..first.at], first.bit)
    == opposites_in(received[..later.at], first.bit)
  claim first.is_possible_in(received) and first.undone(received) == later.undone(received)

  run = received[first.at..later.at]

  // No opposite bit lies between the two places, so they're in the same run.
  run_of_one_bit(run, first.bit)
}
