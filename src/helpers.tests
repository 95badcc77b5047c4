// Makes and damages words for the tests, without using any of the package's code.
import random

pub fn bits(text: Str) -> List<Bool> {
  text.bytes.filter(digit => digit != ' ').map(digit => digit == '1')
}

pub fn all_words(size: Int) -> List<List<Bool>> {
  List.filled_by(1 << size, number => List.filled_by(size, at => (number >> at) & 1 == 1))
}

pub fn random_bits(edit rng: random.Rng, size: Int) -> List<Bool> {
  List.filled_by(size, _ => rng.below(2) == 1)
}

pub fn with_dropped(word: [Bool], at: Int) -> List<Bool> { word[..at] + word[at + 1..] }

pub fn with_extra(word: [Bool], at: Int, bit: Bool) -> List<Bool> {
  word[..at] + [bit] + word[at..]
}

// Returns everything that one slip can turn a word into.
pub fn all_slips(word: [Bool]) -> List<List<Bool>> {
  List.filled_by(word.size, at => with_dropped(word, at))
    + List.filled_by(word.size + 1, at => with_extra(word, at, false))
    + List.filled_by(word.size + 1, at => with_extra(word, at, true))
}

pub fn remainder_of(word: [Bool]) -> Int {
  List.filled_by(word.size, at => if word[at] { at + 1 } else { 0 }).sum() % (word.size + 1)
}
