// The short pattern that's sent between blocks.

import ./bit_list
import ./slip { Slip, max_size_change }

// Something has to be left of a marker that has lost two bits.
const min_size = max_size_change + 1

// A marker's table doubles with each bit, and takes half a megabyte at this size.
const max_size = 16

// `distances` has an entry for each word of up to two bits more than the marker. Its index is the
// word as a binary number, with a 1 in front to show its size.
pub type Marker { pub readonly bits: List<Bool>, distances: List<u8> }
  claim min_size <= @bits.size <= max_size and @bits.has(false) and @bits.has(true)
  claim @distances.size == 2 << (@bits.size + max_size_change)

pub type MarkerError = not_binary | size_out_of_range | all_one_bit

pub MarkerError is Shown {
  fn text(self) -> Text {
    match self {
      :not_binary => "a marker is written with only 0 and 1"
      :size_out_of_range => "a marker has from {min_size} to {max_size} bits"
      :all_one_bit => "a marker needs both a 0 and a 1"
    }
  }
}

pub fn Marker.new(pattern: Str) -> Marker fails MarkerError {
  claim if succeeds { result.bits == pattern.bytes.map(digit => digit == '1') }

  bits = bit_list.parse(pattern) else fail :not_binary
  if not (min_size <= bits.size <= max_size) { fail :size_out_of_range }

  // Such a marker can look the same after a slip, so it wouldn't show which block had slipped.
  if not bits.has(false) or not bits.has(true) { fail :all_one_bit }

  distances = List.filled_by(2 << (bits.size + max_size_change), index => u8(distance(bits, index)))
  Marker { bits, distances }
}

pub fn Marker.size(self) -> Size { @bits.size }

// Returns the fewest slips that turn the marker into the lowest `size` bits of `word`.
pub fn Marker.slips_to(self, word: u64, size: Size) -> Int {
  leading_one = u64(1) << size
  @distances[Int(leading_one | (word & (leading_one - 1)))]
}

// Finds the one slip that turned the marker into these bits, if there is one.
pub fn Marker.find_slip(self, received: [Bool]) -> Slip? {
  claim if result is some(found) { @is_explanation(found, received) }
  claim every actual: Slip {
    if @is_explanation(actual, received) { result is not none }
  }

  for at in 0..max(received.size, @size()) {
    guess = match received.size - @size() {
      -1 => Slip { kind: :dropped, at, bit: @bits[at] }
      1 => Slip { kind: :extra, at, bit: received[at] }
      else => return none
    }

    if guess.undo(received) == @bits { return guess }
  }

  none
}

// Works out one entry of the table, as an edit distance with no substitutions.
fn distance(marker: [Bool], index: Int) -> Int {
  // row[n] is the distance from the marker's last n bits to the part of the word that's been read.
  var row = [0; max_size + 1], unread = index
  for n in 0..=marker.size { row[n] = n }
  while unread > 1 {
    bit = unread % 2 == 1
    var diagonal = row[0]
    row[0] += 1
    for n in 1..=marker.size {
      above = row[n]
      row[n] = if marker[marker.size - n] == bit { diagonal } else { min(above, row[n - 1]) + 1 }
      diagonal = above
    }

    unread /= 2
  }

  row[marker.size]
}

// Whether this slip turns the marker into these bits. It's for use in claims.
pub spec fn Marker.is_explanation(self, actual: Slip, received: [Bool]) -> Bool {
  actual.is_possible_in(received) and actual.undone(received) == @bits
}
