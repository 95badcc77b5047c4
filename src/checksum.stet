// The arithmetic of a Varshamov-Tenengolts code.
//
// Number a word's n bits from 1. It's a codeword if the positions of its ones add up to the agreed
// remainder, modulo n + 1. A slip changes that sum by at most n + 1, and by an amount that says
// which bit slipped and where:
//
//   a 0 changes it by the number of ones after it, which is at most the number of ones
//   a 1 changes it by the number of ones, counting itself, plus the number of zeros before it

import ./slip { Slip, SlipKind }

pub data Sums { ones: Int, positions: Int }

pub fn Sums.of(bits: [Bool]) -> Sums {
  var ones = 0, positions = 0
  for at, bit in bits {
    ones += Int(bit)
    positions += (at + 1) * Int(bit)
  }

  Sums { ones, positions }
}

// Returns the sums of the same bits with one more in front.
pub fn Sums.behind(self, bit: Bool) -> Sums {
  ones = @ones + Int(bit)
  Sums { ones, positions: @positions + ones }
}

// What the sums reveal about a slip: which bit it was, and how many bits of the opposite value come
// before it.
pub data Clue { bit: Bool, opposites_before: Int }

// The rule that every codeword of `size` bits obeys.
pub data Checksum { size: Size, remainder: Size } where 1 <= size and remainder <= size

// Returns what has to be added to a sum of positions to give it the right remainder.
pub fn Checksum.shortfall(self, positions: Int) -> Int {
  (@remainder - positions).floor_mod(@size + 1)
}

// Reads the sums of a word that's one bit too short or too long.
pub fn Checksum.clue(self, kind: SlipKind, received: [Bool], sums: Sums) -> Clue {
  shortfall = @shortfall(sums.positions)
  match kind {
    :dropped => if shortfall <= sums.ones {
      Clue { bit: false, opposites_before: sums.ones - shortfall }
    } else {
      Clue { bit: true, opposites_before: shortfall - sums.ones - 1 }
    }
    :extra => {
      // The sum can't tell an extra 0 from an extra 1 in the word's last run or in its first, so in
      // those cases the bit at that end decides.
      excess = if shortfall == 0 and not received[@size] { 0 } else { @size + 1 - shortfall }
      bit = if excess == sums.ones { received[0] } else { excess > sums.ones }
      Clue { bit, opposites_before: (excess - sums.ones).abs() }
    }
  }
}

// Finds the slip that turned a codeword into these bits, if there is one.
pub fn Checksum.find_slip(self, kind: SlipKind, received: [Bool]) -> Slip? {
  require received.size == if kind is :dropped { @size - 1 } else { @size + 1 }

  clue = @clue(kind, received, Sums.of(received))
  slip = Slip { kind, at: clue.place_in(received), bit: clue.bit }
  if slip.is_possible_in(received) { slip } else { none }
}

// Returns the first index that has the right number of opposite bits before it.
fn Clue.place_in(self, received: [Bool]) -> Size {
  var opposites = 0
  for at, bit in received {
    if opposites == @opposites_before { return at }
    opposites += Int(bit != @bit)
  }

  received.size
}
