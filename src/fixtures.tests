// What several files of tests share, and that needs the package's own types.
import ./block { BlockCode }
import ./packet { PacketCode }
import ./report { Repair }
import ./slip { Slip }
import ./span { Span }
import ./stream { StreamCode }

pub const hundred_bytes: List<u8> = List.filled_by(100, at => u8(at))

// It has the default marker and remainder.
pub fn code_for(payload_size: Size) -> StreamCode { StreamCode.new(BlockCode.new(payload_size)) }

pub fn usual_stream() -> StreamCode { code_for(64) }

pub fn usual_packet_code() -> PacketCode { PacketCode.new(usual_stream()) }

// Returns a span's bits after its repairs, which are made from last to first so that the others'
// indexes stay right.
pub fn with_repairs_made(
  code: StreamCode,
  received: [Bool],
  extent: Span,
  repairs: [Repair],
) -> List<Bool> {
  start = extent.start
  var bits = copy received[start..extent.end]
  for repair in reverse repairs {
    bits = match repair {
      :in_block(one) | :in_marker(one) => (Slip { ..one, at: one.at - start }).undo(bits)
      :garbled_marker(garbled) =>
        bits[..garbled.start - start] + code.marker.bits + bits[garbled.end - start..]
    }
  }

  bits
}
