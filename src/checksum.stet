// The arithmetic of a Varshamov-Tenengolts code.
//
// Number a word's n bits from 1. It's a codeword if the positions of its ones add up to the agreed
// remainder, modulo n + 1. A slip changes that sum by at most n + 1, and by an amount that says
// which bit slipped and where:
//
//   a 0 changes it by the number of ones after it, which is at most the number of ones
//   a 1 changes it by the number of ones, counting itself, plus the number of zeros before it

part proofs/checksum

import ./slip { Slip, SlipKind }

// The square of this fits in an Int, and so does the sum of this many positions.
const max_word_size = 3_000_000_000

pub data Sums { ones: Int, positions: Int }

pub fn Sums.of(bits: [Bool]) -> Sums {
  require bits.size <= max_word_size
  claim result.ones == ones_in(bits) and result.positions == position_sum(bits)

  var ones = 0, positions = 0
  for at, bit in bits {
    // This is why the sum can't overflow.
    invariant positions <= at * max_word_size

    ones += Int(bit)
    positions += (at + 1) * Int(bit)
  }

  Sums { ones, positions }
}

// Returns the sums of the same bits with one more in front.
pub fn Sums.behind(self, bit: Bool) -> Sums {
  ones = @ones + Int(bit)
  Sums { ones, positions: @positions + ones }
}

// Returns the sums of `width` bits after the first has left, and another has entered at the end.
pub fn Sums.slid(self, width: Size, leaving: Bool, entering: Bool) -> Sums {
  Sums {
    ones: @ones + Int(entering) - Int(leaving),
    positions: @positions + width * Int(entering) - @ones,
  }
}

// What the sums reveal about a slip: which bit it was, and how many bits of the opposite value come
// before it.
pub data Clue { bit: Bool, opposites_before: Int }

// The rule that every codeword of `size` bits obeys.
pub data Checksum { size: Size, remainder: Size }
  where 1 <= size < max_word_size and remainder <= size

// Returns what has to be added to a sum of positions to give it the right remainder.
pub fn Checksum.shortfall(self, positions: Int) -> Int {
  (@remainder - positions).floor_mod(@size + 1)
}

// Reads the sums of a word that's one bit too short or too long.
pub fn Checksum.clue(self, kind: SlipKind, received: [Bool], sums: Sums) -> Clue {
  shortfall = @shortfall(sums.positions)
  match kind {
    :dropped => if shortfall <= sums.ones {
      Clue { bit: false, opposites_before: sums.ones - shortfall }
    } else {
      Clue { bit: true, opposites_before: shortfall - sums.ones - 1 }
    }
    :extra => {
      // The sum can't tell an extra 0 from an extra 1 in the word's last run or in its first, so in
      // those cases the bit at that end decides.
      excess = if shortfall == 0 and not received[@size] { 0 } else { @size + 1 - shortfall }
      bit = if excess == sums.ones { received[0] } else { excess > sums.ones }
      Clue { bit, opposites_before: (excess - sums.ones).abs() }
    }
  }
}

// Finds the slip that turned a codeword into these bits, if there is one.
pub fn Checksum.find_slip(self, kind: SlipKind, received: [Bool]) -> Slip? {
  require received.size == if kind is :dropped { @size - 1 } else { @size + 1 }

  // Whichever codeword and slip it was, the result gives that codeword back.
  claim every actual: Slip {
    if @is_explanation(actual, received) {
      result is some(found) and found.undone(received) == actual.undone(received)
    }
  }

  claim if result is some(found) { @is_explanation(found, received) }

  sums = Sums.of(received)
  clue = @clue(kind, received, sums)
  slip = Slip { kind, at: clue.place_in(received), bit: clue.bit }
  prove every actual: Slip {
    if @is_explanation(actual, received) {
      slip.is_possible_in(received) and slip.undone(received) == actual.undone(received)
    }
  } by {
    clue_is_right(self, actual, received, sums, clue)
    same_run_same_repair(slip, actual, received)
  }

  prove if slip.is_possible_in(received) { @is_explanation(slip, received) } by {
    clue_gives_codeword(self, slip, received, sums, clue)
  }

  if slip.is_possible_in(received) { slip } else { none }
}

// Returns the first index that has the right number of opposite bits before it.
fn Clue.place_in(self, received: [Bool]) -> Size {
  claim result <= received.size
  claim if 0 <= @opposites_before <= opposites_in(received, @bit) {
    opposites_in(received[..result], @bit) == @opposites_before
  }

  claim every place in 0..=received.size {
    if opposites_in(received[..place], @bit) == @opposites_before {
      result <= place and opposites_in(received[..result], @bit) == @opposites_before
    }
  }

  var opposites = 0
  for at, bit in received {
    invariant opposites == opposites_in(received[..at], @bit)

    if opposites == @opposites_before { return at }
    opposites += Int(bit != @bit)
  }

  received.size
}

// The claims above are written in these terms.

pub spec fn Checksum.accepts(self, word: [Bool]) -> Bool {
  word.size == @size and position_sum(word) % (@size + 1) == @remainder
}

// Whether this slip turns some codeword into these bits.
pub spec fn Checksum.is_explanation(self, actual: Slip, received: [Bool]) -> Bool {
  actual.is_possible_in(received) and @accepts(actual.undone(received))
}

pub spec fn position_sum(bits: [Bool]) -> Int {
  claim result >= 0

  last = bits.last() else return 0
  position_sum(bits[..bits.size - 1]) + if last { bits.size } else { 0 }
}

pub spec fn ones_in(bits: [Bool]) -> Int { bits.count(bit => bit) }

spec fn opposites_in(bits: [Bool], bit: Bool) -> Int {
  if bit { bits.size - ones_in(bits) } else { ones_in(bits) }
}
