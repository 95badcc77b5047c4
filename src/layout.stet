// What an undamaged stream is. The encoder's and the decoder's claims are written in these terms,
// and none of this is ever run.

import ./block { BlockCode }
import ./checksum { position_sum }

// Whether these bits are some number of intact blocks, with a marker between each and the next.
pub spec fn is_stream(code: BlockCode, marker: [Bool], bits: [Bool]) -> Bool {
  decreases bits.size

  last = bits.size - code.size()
  if last <= 0 { return bits.size == 0 or code.is_block(bits) }
  last > marker.size
    and is_stream(code, marker, bits[..last - marker.size])
    and bits[last - marker.size..last] == marker
    and code.is_block(bits[last..])
}

// The payloads of such a stream's blocks, in order.
pub spec fn stream_payload(code: BlockCode, marker: [Bool], bits: [Bool]) -> [Bool] {
  decreases bits.size

  last = bits.size - code.size()
  if last < 0 { return [] }
  stream_payload(code, marker, bits[..max(last - marker.size, 0)]) + code.payload_of(bits[last..])
}

// Whether an intact row starts at this index. That's an undamaged stream of three blocks.
pub spec fn is_row(code: BlockCode, marker: [Bool], bits: [Bool], start: Int) -> Bool {
  end = start + 3 * code.size() + 2 * marker.size
  0 <= start and end <= bits.size and is_stream(code, marker, bits[start..end])
}

// Whether any of an intact row's three blocks starts at this index.
pub spec fn is_row_block(code: BlockCode, marker: [Bool], bits: [Bool], start: Int) -> Bool {
  period = code.size() + marker.size
  is_row(code, marker, bits, start)
    or is_row(code, marker, bits, start - period)
    or is_row(code, marker, bits, start - 2 * period)
}

pub spec fn flipped(bits: [Bool]) -> [Bool] { bits.map(bit => not bit) }

// Only a lone block can be undamaged both ways up, and only with a few remainders.
pub proof fn stream_has_one_way_up(code: BlockCode, marker: [Bool], bits: [Bool]) {
  require marker.size > 0
  claim if bits.size > 0
      and is_stream(code, marker, bits)
      and is_stream(code, marker, flipped(bits)) {
    code.is_block(bits) and (4 * code.checksum.remainder) % (code.size() + 1) == 0
  }

  flipped_has_the_other_positions(bits)
}

proof fn flipped_has_the_other_positions(bits: [Bool]) {
  decreases bits.size
  claim 2 * (position_sum(bits) + position_sum(flipped(bits))) == bits.size * (bits.size + 1)

  if bits.size > 0 { flipped_has_the_other_positions(bits[..bits.size - 1]) }
}

pub proof fn stream_ends_with_block(code: BlockCode, marker: [Bool], bits: [Bool]) {
  require is_stream(code, marker, bits), bits.size > 0, marker.size > 0
  decreases bits.size
  claim bits.size % (code.size() + marker.size) == code.size()

  if bits.size > code.size() {
    stream_ends_with_block(code, marker, bits[..bits.size - code.size() - marker.size])
  }
}

pub proof fn stream_size(code: BlockCode, marker: [Bool], bits: [Bool], block_count: Int) {
  require is_stream(code, marker, bits), bits.size > 0
  require stream_payload(code, marker, bits).size == block_count * code.payload_size
  decreases bits.size
  claim bits.size == block_count * (code.size() + marker.size) - marker.size

  last = bits.size - code.size()
  block.block_has_full_payload(code, bits[last..])
  if last > 0 {
    stream_size(code, marker, bits[..last - marker.size], block_count - 1)
  }
}

// A stream that's cut after any of its blocks is still a stream.
pub proof fn stream_can_be_cut(code: BlockCode, marker: [Bool], bits: [Bool], start: Int) {
  require is_stream(code, marker, bits), marker.size > 0
  require 0 <= start < bits.size, start % (code.size() + marker.size) == 0
  decreases bits.size
  claim start + code.size() <= bits.size and is_stream(code, marker, bits[..start + code.size()])

  stream_ends_with_block(code, marker, bits)
  if start + code.size() < bits.size {
    stream_can_be_cut(code, marker, bits[..bits.size - code.size() - marker.size], start)
  }
}

// Each whole number of periods starts a block that fits, with room for a marker before it.
pub proof fn block_fits(block_size: Int, marker_size: Int, size: Int, start: Int) {
  require block_size > 0, marker_size >= 0, 0 <= start < size
  require start % (block_size + marker_size) == 0, size % (block_size + marker_size) == block_size
  claim start == 0 or start > marker_size
  claim start + block_size <= size
}

// What it takes for a stream to go on to the block at `start`.
pub proof fn with_next_block(code: BlockCode, marker: [Bool], bits: [Bool], start: Int) {
  require start == 0 or start > marker.size, start + code.size() <= bits.size

  spec done = bits[..max(start - marker.size, 0)]
  spec next = bits[start..start + code.size()]
  spec longer = bits[..start + code.size()]

  claim is_stream(code, marker, longer)
    == (is_stream(code, marker, done)
      and (start == 0 or bits[start - marker.size..start] == marker)
      and code.is_block(next))
  claim stream_payload(code, marker, longer)
    == stream_payload(code, marker, done) + code.payload_of(next)
}

// Spells a row out as its five segments.
pub proof fn row_has_five_segments(code: BlockCode, marker: [Bool], bits: [Bool], first: Int) {
  spec size = code.size()
  spec second = first + size + marker.size
  spec third = second + size + marker.size

  claim is_row(code, marker, bits, first)
    == (0 <= first
      and third + size <= bits.size
      and code.is_block(bits[first..first + size])
      and bits[first + size..second] == marker
      and code.is_block(bits[second..second + size])
      and bits[second + size..third] == marker
      and code.is_block(bits[third..third + size]))
}

pub proof fn row_block_is_intact(code: BlockCode, marker: [Bool], bits: [Bool], start: Int) {
  require is_row_block(code, marker, bits, start)
  claim 0 <= start
    and start + code.size() <= bits.size
    and code.is_block(bits[start..start + code.size()])
}
