// Encodes and decodes a stream of blocks, with a marker between each block and the next.

import ./block { BlockCode, WrongPayloadSize }
import ./decoder { Decoder }
import ./marker { Marker, MarkerError }
import ./report { Report }

// In trials, eight bits let far less noise pass for blocks than six did, and this pattern left the
// fewest ties of those that were tried.
const default_marker = "01011001"

// The shape of a stream, which the sender and the receiver have to agree on.
pub type StreamCode { pub readonly block: BlockCode, marker: Marker }

// A longer marker costs more bits, and is less often mimicked by the bits around it.
pub fn StreamCode.new(block: BlockCode, marker: Str = default_marker) -> StreamCode
    fails MarkerError {
  StreamCode { block, marker: Marker.new(marker) }
}

// The payload has to fill a whole number of blocks.
pub fn StreamCode.encode(self, payload: [Bool]) -> List<Bool> fails WrongPayloadSize {
  per_block = @block.payload_size
  if payload.size % per_block != 0 { fail WrongPayloadSize { size: payload.size, per_block } }

  var sent = List<Bool>()
  for chunk in payload.chunks(per_block) {
    if not sent.is_empty() { sent.extend(@marker.bits) }
    sent.extend(@block.encode(chunk))
  }

  sent
}

// Finds and repairs the blocks of a whole stream. Any bits at all get a report.
pub fn StreamCode.decode(self, received: [Bool]) -> Report {
  Decoder { code: @block, marker: @marker, received }.decode()
}
