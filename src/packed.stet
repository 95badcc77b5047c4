// Bits that are kept eight to a byte, so that a long run of them is quick to copy and to check.

import cursor/bits
import ./bit_list

// A u64 that's loaded from a byte has this many bits, at least, from any place in that byte on.
const max_number_size = 56

// Each byte starts with its most significant bit, and the last is filled up with zeros.
pub type Packed { pub readonly bytes: List<u8>, pub readonly size: Size }

pub fn Packed.new() -> Packed { Packed { bytes: [], size: 0 } }

pub fn Packed.of(unpacked: [Bool]) -> Packed {
  whole = unpacked.size - unpacked.size % 8
  bytes = bit_list.to_bytes(unpacked[..whole]) else panic("these bits fill whole bytes")
  var packed = Packed { bytes, size: whole }
  for bit in unpacked[whole..] { packed.push(bit) }
  packed
}

// Reads `size` bits as a binary number.
pub fn Packed.number_at(self, start: Size, size: Size) -> u64 {
  require size <= max_number_size, start + size <= @size

  (bits.peek_at(@bytes, start) >> 8) >> (max_number_size - size)
}

pub fn Packed.push(edit self, bit: Bool) {
  if @size % 8 == 0 { @bytes.push(0) }
  @bytes[@size / 8] |= u8(bit) << (7 - @size % 8)
  @size += 1
}

// Adds the bits of `source` from index `start` up to `end`.
pub fn Packed.extend(edit self, source: Packed, start: Size, end: Size) {
  require start <= end <= source.size

  room = 8 * @bytes.size - @size
  filling = min(room, end - start)
  if filling > 0 {
    @bytes[@size / 8] |= u8(source.number_at(start, filling) << (room - filling))
  }

  // The last store may run past the end, and what it puts there is then cut off.
  var next = @bytes.size
  @size += end - start
  @bytes.grow_to(@size / 8 + 8, 0)
  for at in start + filling..end by max_number_size {
    @bytes.store_be64(next, bits.peek_at(source.bytes, at))
    next += max_number_size / 8
  }

  @truncate(@size)
}

pub fn Packed.truncate(edit self, size: Size) {
  require size <= @size

  @size = size
  @bytes.truncate(size.ceil_div(8))
  if size % 8 > 0 { @bytes[size / 8] &= ~(u8(0xff) >> (size % 8)) }
}
