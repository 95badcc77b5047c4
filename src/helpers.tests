// Makes and damages words for the tests, without using any of the package's code.
import random

pub fn bits(text: Str) -> List<Bool> {
  text.bytes.filter(digit => digit != ' ').map(digit => digit == '1')
}

pub fn all_words(size: Int) -> List<List<Bool>> {
  List.filled_by(1 << size, number => List.filled_by(size, at => (number >> at) & 1 == 1))
}

pub fn random_bits(edit rng: random.Rng, size: Int) -> List<Bool> {
  List.filled_by(size, _ => rng.below(2) == 1)
}

pub fn random_bytes(edit rng: random.Rng, size: Int) -> List<u8> {
  List.filled_by(size, _ => u8(rng.below(256)))
}

pub fn with_dropped(word: [Bool], at: Int) -> List<Bool> { word[..at] + word[at + 1..] }

pub fn with_extra(word: [Bool], at: Int, bit: Bool) -> List<Bool> {
  word[..at] + [bit] + word[at..]
}

pub fn with_flipped(word: [Bool], at: Int) -> List<Bool> {
  word[..at] + [not word[at]] + word[at + 1..]
}

pub fn with_all_flipped(word: [Bool]) -> List<Bool> { word.map(bit => not bit) }

// Drops the bit at this index, or adds a random one before or after it.
pub fn with_slip(edit rng: random.Rng, word: [Bool], at: Int) -> List<Bool> {
  if rng.below(2) == 0 { return with_dropped(word, at) }
  with_extra(word, at + rng.below(2), rng.below(2) == 1)
}

// Returns everything that one slip can turn a word into.
pub fn all_slips(word: [Bool]) -> List<List<Bool>> {
  List.filled_by(word.size, at => with_dropped(word, at))
    + List.filled_by(word.size + 1, at => with_extra(word, at, false))
    + List.filled_by(word.size + 1, at => with_extra(word, at, true))
}

pub fn remainder_of(word: [Bool]) -> Int {
  List.filled_by(word.size, at => if word[at] { at + 1 } else { 0 }).sum() % (word.size + 1)
}

// The fewest dropped and extra bits that turn one word into the other.
pub fn edit_distance(from: [Bool], to: [Bool]) -> Int {
  var row = List.filled_by(to.size + 1, n => n)
  for bit in from {
    var next: List<Int> = [row[0] + 1]
    for n, other in to {
      next.push(if bit == other { row[n] } else { min(row[n + 1], next[n]) + 1 })
    }

    row = next
  }

  row[to.size]
}

// The first number picks a place in the stream.
pub type Fault = drop(u8) | add(u8, Bool) | flip(u8) | cut(u8, u8) | splice(u8, [Bool; 9])

// Half of these are single slips.
pub fn random_fault(edit rng: random.Rng) -> Fault {
  at = u8(rng.below(256))
  match rng.below(8) {
    0 | 1 => :drop(at)
    2 | 3 => :add(at, rng.below(2) == 1)
    4 => :flip(at)
    5 | 6 => :cut(at, u8(rng.below(16)))
    else => {
      var noise = [false; 9]
      for edit bit in noise { bit = rng.below(2) == 1 }
      :splice(at, noise)
    }
  }
}

pub fn damaged(sent: [Bool], faults: [Fault]) -> List<Bool> {
  var word = copy sent
  for fault in faults {
    if word.is_empty() { break }
    size = word.size
    match fault {
      :drop(at) => word = with_dropped(word, Int(at) % size)
      :add(at, bit) => word = with_extra(word, Int(at) % (size + 1), bit)
      :flip(at) => word = with_flipped(word, Int(at) % size)
      :cut(at, count) => word.remove_range(Int(at) % size, min(Int(at) % size + count % 16, size))
      :splice(at, noise) => word = word[..Int(at) % size] + noise + word[Int(at) % size..]
    }
  }

  word
}
