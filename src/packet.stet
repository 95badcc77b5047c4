// Sends and receives checked messages in packets, with spares.
//
// A packet is the stream for one frame, with a marker before it and another after it.

import ./assembly
import ./finder { Finder }
import ./frame { Frame, Label, PieceSize, max_packet_count, max_piece_size }
import ./layout
import ./reception { Reception }
import ./spares { Curve, Share }
import ./stream { StreamCode }

const default_piece_size = 32
const default_spare_count = 2

// The shape of a packet, which the sender and the receiver have to agree on.
pub type PacketCode { stream: StreamCode, piece_size: PieceSize }

pub type PacketError =
  | piece_size_out_of_range
  | number_out_of_range
  | negative_spares
  | too_many_packets

pub PacketError is Shown {
  fn text(self) -> Text {
    match self {
      :piece_size_out_of_range => "a piece holds from 1 to {max_piece_size} bytes"
      :number_out_of_range => "a message's number has to be from 0 to {u16.max_value()}"
      :negative_spares => "the count of spares can't be negative"
      :too_many_packets =>
        "a message's pieces and spares can't be more than {max_packet_count} in all"
    }
  }
}

// `piece_size` is how many of a message's bytes each packet holds.
pub fn PacketCode.new(take stream: StreamCode, piece_size: Int = default_piece_size) -> PacketCode
    fails PacketError {
  claim succeeds == (1 <= piece_size <= 4096)
  claim if succeeds {
    result.piece_size == piece_size and identical(result.stream, old stream)
  }

  if not (1 <= piece_size <= max_piece_size) { fail :piece_size_out_of_range }
  PacketCode { stream, piece_size }
}

// Returns a packet for each piece of the message, and then the spares. Asking again with more
// spares gives the same packets first.
pub fn PacketCode.encode(
  self,
  message: [u8],
  number: Int,
  spares: Int = default_spare_count,
) -> List<List<Bool>> fails PacketError {
  spec pieces = max((message.size + @piece_size - 1) / @piece_size, 1)

  claim succeeds == (0 <= number <= 65_535 and spares >= 0 and pieces + spares <= 255)
  claim if succeeds { result.size == pieces + spares }
  claim if succeeds {
    every bits in result { bits.size == @packet_size() }
  }

  checked_number = u16.of(number) else fail :number_out_of_range
  piece_count = frame.piece_count(message.size, @piece_size)
  if spares < 0 { fail :negative_spares }
  if spares > max_packet_count - piece_count { fail :too_many_packets }

  label = Label.of(message, checked_number)
  curve = Curve.through(List.filled_by(piece_count, index => @piece_of(message, u8(index))))
  List.filled_by(piece_count + spares, index => @packet_for(Frame {
    label,
    share: curve.share_at(u8(index)),
  }))
}

// Finds the packets in a capture, and puts their messages together. Any bits at all get an answer.
pub fn PacketCode.decode(self, capture: [Bool]) -> Reception {
  spec receiver = Finder { code: @stream, piece_size: @piece_size, capture }

  claim assembly.are_labeled_by(result.messages, receiver.find())

  sightings = Finder { code: @stream, piece_size: @piece_size, capture }.find()
  Reception {
    messages: assembly.messages_in(sightings, @piece_size),
    leftovers: reception.leftovers(sightings.map(found => found.span), capture.size),
  }
}

// The last piece is filled up with zeros.
fn PacketCode.piece_of(self, message: [u8], index: u8) -> Share {
  var bytes = copy message[index * @piece_size..].first_items(@piece_size)
  bytes.grow_to(@piece_size, 0)
  Share { index, bytes }
}

fn PacketCode.packet_for(self, content: Frame) -> List<Bool> {
  require content.share.bytes.size == @piece_size
  claim result.size == @packet_size()

  payload = content.to_payload(@stream.block.payload_size)
  blocks = @stream.encode(payload) catch _ { panic("a frame fills its last block") }
  proof layout.stream_size(
    @stream.block,
    @stream.marker.bits,
    blocks,
    payload.size / @stream.block.payload_size,
  )
  @stream.marker.bits + blocks + @stream.marker.bits
}

// The blocks that hold a piece and 16 bytes, a marker for each, and one more. It's for use in
// claims.
spec fn PacketCode.packet_size(self) -> Int {
  block_count = (8 * (@piece_size + 16)).ceil_div(@stream.block.payload_size)
  block_count * (@stream.block.size() + @stream.marker.size()) + @stream.marker.size()
}
