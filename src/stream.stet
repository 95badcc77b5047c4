// Encodes and decodes a stream of blocks, with a marker between each block and the next.

import ./bit_list
import ./block { BlockCode, WrongPayloadSize }
import ./decoder
import ./layout { is_stream, stream_payload }
import ./marker { Marker, MarkerError }
import ./padding
import ./reader { Reader }
import ./report { Ambiguous, Report }
import ./salvage { loses_only_contradicted, salvages_nothing_contradicted }
import ./wiring { BothWays, EitherWay }

// In trials, eight bits let far less noise pass for blocks than six did, and this pattern left the
// fewest ties of those that were tried.
const default_marker = "01011001"

// The shape of a stream, which the sender and the receiver have to agree on.
pub type StreamCode { pub readonly block: BlockCode, internal readonly marker: Marker }

pub data BadPadding {}

pub BadPadding is Shown {
  fn text(self) -> Text {
    "the stream's payload doesn't end as a message of bytes does"
  }
}

// A longer marker costs more bits, and is less often mimicked by the bits around it.
pub fn StreamCode.new(block: BlockCode, marker: Str = default_marker) -> StreamCode
    fails MarkerError {
  claim if succeeds {
    identical(result.block, block) and result.marker.bits == marker.bytes.map(digit => digit == '1')
  }

  StreamCode { block, marker: Marker.new(marker) }
}

// The payload has to fill a whole number of blocks.
pub fn StreamCode.encode(self, payload: [Bool]) -> List<Bool> fails WrongPayloadSize {
  claim never panics
  claim terminates
  claim fails == (payload.size % @block.payload_size != 0)
  claim if succeeds { @is_undamaged(result) and @payload_of(result) == payload }

  per_block = @block.payload_size
  if payload.size % per_block != 0 { fail WrongPayloadSize { size: payload.size, per_block } }

  var sent = List<Bool>()
  for chunk in payload.chunks(per_block) {
    invariant @payload_of(sent) + _rest.remaining().flat_map(later => later) == payload

    if not sent.is_empty() { sent.extend(@marker.bits) }
    sent.extend(@block.encode(chunk))
  }

  sent
}

// Finds and repairs the blocks of a whole stream. Any bits at all get a report.
pub fn StreamCode.decode(self, received: [Bool]) -> Report {
  claim if @is_undamaged(received) { result.is_clean(@payload_of(received)) }
  claim decoder.supports(@reader(received), result)

  decoder.decode(@reader(received))
}

// Decodes a whole stream that may have had every bit flipped. The report is what `decode` gives for
// the way up that fits better. If both fit equally well, it's certain only of what they agree on.
// Once any part is in doubt, intact rows count against a block whichever way up they are.
pub fn StreamCode.decode_either_way(self, received: [Bool]) -> EitherWay {
  spec flipped = layout.flipped(received)
  spec is_settled =
    @shows_way_up(received.size) or result.report.parts.all(part => part is :certain(_))

  claim if @is_undamaged(received) {
    not result.is_inverted and if is_settled { result.report.is_clean(@payload_of(received)) }
  }

  claim if @is_undamaged(flipped) and is_settled { result.report.is_clean(@payload_of(flipped)) }

  claim if @is_undamaged(flipped) and @shows_way_up(received.size) {
    result.is_inverted == not received.is_empty()
  }

  claim if result.is_inverted {
    decoder.supports(@reader(flipped), result.report)
  } else {
    decoder.supports(@reader(received), result.report)
  }

  // Whichever way up is chosen may be wrong, so the rows of both have a say in what's salvaged.
  claim salvages_nothing_contradicted(@reader(received), result.report.parts)
  claim salvages_nothing_contradicted(@reader(flipped), result.report.parts)

  // Beyond what `decode` would doubt, an inverted stream loses only what upright rows contradict.
  claim if result.is_inverted {
    if @decode(flipped) returns plain {
      loses_only_contradicted(@reader(received), plain, result.report)
    }
  }

  proof layout.stream_has_one_way_up(@block, @marker.bits, received)
  BothWays { upright: @reader(received), flipped: @reader(received.map(bit => not bit)) }.decode()
}

// Encodes any number of bytes, and pads them to fill the last block.
pub fn StreamCode.encode_bytes(self, message: [u8]) -> List<Bool> {
  claim never panics
  claim terminates
  claim @is_undamaged(result) and @carries(@payload_of(result), message)

  payload = padding.pad(bit_list.from_bytes(message), @block.payload_size)
  @encode(payload) catch _ { panic("padding fills the last block") }
}

// Returns what was given to `encode_bytes`, unless some of the stream is in doubt.
pub fn StreamCode.bytes_of(self, decoded: Report) -> List<u8> fails Ambiguous | BadPadding {
  spec is_certain = decoded.parts.all(part => part is :certain(_))
  spec bits = decoded.parts.flat_map(part => part.certain_bits())

  claim never panics
  claim terminates
  claim (fails Ambiguous) == not is_certain
  claim if succeeds { @carries(bits, result) }
  claim every sent: List<u8> {
    if is_certain and @carries(bits, sent) { succeeds and result == sent }
  }

  payload = decoded.payload()
  message = padding.unpad(payload, @block.payload_size) else fail BadPadding {}
  bit_list.to_bytes(message) else fail BadPadding {}
}

internal fn StreamCode.reader(self, received: [Bool]) -> Reader {
  Reader { code: @block, marker: @marker, received }
}

// The claims above are written in these terms.

spec fn StreamCode.is_undamaged(self, bits: [Bool]) -> Bool {
  is_stream(@block, @marker.bits, bits)
}

// This is enough for an undamaged stream of this many bits to be told from an inverted one.
spec fn StreamCode.shows_way_up(self, size: Int) -> Bool {
  size != @block.size() or (4 * @block.checksum.remainder) % (@block.size() + 1) != 0
}

spec fn StreamCode.payload_of(self, bits: [Bool]) -> [Bool] {
  stream_payload(@block, @marker.bits, bits)
}

// Whether a payload is this message's bits, and then padding.
spec fn StreamCode.carries(self, payload: [Bool], message: [u8]) -> Bool {
  size = 8 * message.size
  size < payload.size
    and bit_list.spells(payload[..size], message)
    and padding.is_padded(payload, payload[..size], @block.payload_size)
}
