// What an undamaged stream is. The encoder's and the decoder's claims are written in these terms,
// and none of this is ever run.

import ./block { BlockCode }

// Whether these bits are some number of intact blocks, with a marker between each and the next.
pub spec fn is_stream(code: BlockCode, marker: [Bool], bits: [Bool]) -> Bool {
  decreases bits.size

  last = bits.size - code.size()
  if last <= 0 { return bits.size == 0 or code.is_block(bits) }
  last > marker.size
    and is_stream(code, marker, bits[..last - marker.size])
    and bits[last - marker.size..last] == marker
    and code.is_block(bits[last..])
}

// The payloads of such a stream's blocks, in order.
pub spec fn stream_payload(code: BlockCode, marker: [Bool], bits: [Bool]) -> [Bool] {
  decreases bits.size

  last = bits.size - code.size()
  if last < 0 { return [] }
  stream_payload(code, marker, bits[..max(last - marker.size, 0)]) + code.payload_of(bits[last..])
}

pub proof fn stream_ends_with_block(code: BlockCode, marker: [Bool], bits: [Bool]) {
  require is_stream(code, marker, bits), bits.size > 0, marker.size > 0
  decreases bits.size
  claim bits.size % (code.size() + marker.size) == code.size()

  if bits.size > code.size() {
    stream_ends_with_block(code, marker, bits[..bits.size - code.size() - marker.size])
  }
}

// A stream that's cut after any of its blocks is still a stream.
pub proof fn stream_can_be_cut(code: BlockCode, marker: [Bool], bits: [Bool], start: Int) {
  require is_stream(code, marker, bits), marker.size > 0
  require 0 <= start < bits.size, start % (code.size() + marker.size) == 0
  decreases bits.size
  claim start + code.size() <= bits.size and is_stream(code, marker, bits[..start + code.size()])

  stream_ends_with_block(code, marker, bits)
  if start + code.size() < bits.size {
    stream_can_be_cut(code, marker, bits[..bits.size - code.size() - marker.size], start)
  }
}
