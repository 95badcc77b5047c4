// Converts lists of bits to and from text and bytes. A bit is a Bool, since one slip leaves a
// stream with no byte boundaries to speak of.

// Reads text such as "0110". Returns none if it has any other character.
pub fn parse(text: Str) -> List<Bool>? {
  if text.bytes.any(digit => digit != '0' and digit != '1') { return none }
  text.bytes.map(digit => digit == '1')
}

pub fn to_text(bits: [Bool]) -> Text {
  var text = ""
  for bit in bits {
    text.add(if bit { "1" } else { "0" })
  }

  text
}

// Returns each byte's bits, starting with its most significant.
pub fn from_bytes(bytes: [u8]) -> List<Bool> {
  claim spells(result, bytes)

  List.filled_by(8 * bytes.size, at => (bytes[at / 8] >> (7 - at % 8)) & 1 == 1)
}

// Undoes from_bytes. Returns none unless the bits fill a whole number of bytes.
pub fn to_bytes(bits: [Bool]) -> List<u8>? {
  claim (result is none) == (bits.size % 8 != 0)
  claim if result is some(bytes) { spells(bits, bytes) }

  if bits.size % 8 != 0 { return none }
  List.filled_by(bits.size / 8, at => u8(to_number(bits[8 * at..8 * at + 8])))
}

// Reads the bits as a binary number, in which the last is the least significant.
pub fn to_number(bits: [Bool]) -> u64 {
  require bits.size <= 64
  claim result == number_of(bits)

  var number: u64 = 0
  for bit in bits { number = (number <<% 1) | u64(bit) }
  number
}

// The claims above are written in these terms.

// Whether each byte is the next eight bits, starting with its most significant.
pub spec fn spells(bits: [Bool], bytes: [u8]) -> Bool {
  bits.size == 8 * bytes.size
    and every at in 0..bytes.size { bytes[at] == number_of(bits[8 * at..8 * at + 8]) }
}

spec fn number_of(bits: [Bool]) -> Int {
  claim 0 <= result < pow2(bits.size)

  last = bits.last() else return 0
  2 * number_of(bits[..bits.size - 1]) + Int(last)
}
