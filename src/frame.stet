// A frame is the payload of one packet's blocks. Each number starts with its most significant bit.
//
//   holds  sync word  length  number  index  message check  piece or spare  packet check  zeros
//   bits   20         20      16      8      32             8 for a byte    32            the rest

import crc
import sha256
import ./bit_list
import ./spares { Share }

pub const max_piece_size = 4096
pub const max_packet_count = 255

// Every frame starts with these bits, which show a receiver where to look for one.
const sync_number: u64 = 0xe4c2d
pub const sync_word: List<Bool> = List.filled_by(20, at => (sync_number >> (19 - at)) & 1 == 1)

// The bytes before and after the piece.
const header_size = 12
const check_size = 4

pub type PieceSize = Int where 1 <= it <= max_piece_size
pub type Length = Int where 0 <= it <= max_packet_count * max_piece_size

// What each packet says about its message. The check tells apart messages with the same number.
pub data Label { number: u16, length: Length, check: u32 }

// The check isn't a CRC, since that would be the same for all messages that end with their own.
pub fn Label.of(message: [u8], number: u16) -> Label {
  claim result.number == number and result.is_for(message)

  check = sha256.sha256(number.be_bytes()[..] + message).load_be32(0)
  Label { number, length: message.size, check }
}

pub data Frame { label: Label, share: Share }

pub fn piece_count(length: Size, piece_size: PieceSize) -> Size {
  max(length.ceil_div(piece_size), 1)
}

pub fn block_count(piece_size: PieceSize, per_block: Size) -> Size {
  size_in_bits(piece_size).ceil_div(per_block)
}

fn size_in_bits(piece_size: PieceSize) -> Size { 8 * (header_size + piece_size + check_size) }

// Returns the frame's bits, and enough zeros to fill a whole number of blocks.
pub fn Frame.to_payload(self, per_block: Size) -> List<Bool> {
  var payload = bit_list.from_bytes(@to_bytes())
  payload.grow_to(payload.size.round_up(per_block), false)
  payload
}

// Undoes `to_payload`, given its bits as bytes. Returns none if the check fails, or no sender would
// have written this.
pub fn Frame.from_payload(payload: [u8], piece_size: PieceSize) -> Frame? {
  bytes = try payload.slice(0, size_in_bits(piece_size) / 8)
  content = try Frame.from_bytes(bytes, piece_size)
  if payload[bytes.size..].any(byte => byte != 0) { none } else { content }
}

fn Frame.to_bytes(self) -> List<u8> {
  spec end = header_size + @share.bytes.size

  claim result.size == end + check_size and result[header_size..end] == @share.bytes
  claim result.load_be64(0) == @head() and result.load_be32(8) == @label.check
  claim result.load_be32(end) == crc.crc32(0, result[..end])

  var bytes = List<u8>()
  bytes.put_be64(@head())
  bytes.put_be32(@label.check)
  bytes.extend(@share.bytes)
  bytes.put_be32(crc.crc32(0, bytes))
  bytes
}

// The first four fields.
fn Frame.head(self) -> u64 {
  claim result >> 44 == sync_number and (result >> 24) & 0xfffff == @label.length
  claim u16.wrap(result >> 8) == @label.number and u8.wrap(result) == @share.index

  (sync_number << 44) | (u64(@label.length) << 24) | (u64(@label.number) << 8) | u64(@share.index)
}

fn Frame.from_bytes(bytes: [u8], piece_size: PieceSize) -> Frame? {
  require bytes.size == header_size + piece_size + check_size

  end = header_size + piece_size
  if bytes.load_be32(end) != crc.crc32(0, bytes[..end]) { return none }

  head = bytes.load_be64(0)
  length = Int((head >> 24) & 0xfffff)
  index = u8.wrap(head)
  if head >> 44 != sync_number { return none }
  if length > max_packet_count * piece_size or index >= max_packet_count { return none }
  Frame {
    label: Label { number: u16.wrap(head >> 8), length, check: bytes.load_be32(8) },
    share: Share { index, bytes: bytes[header_size..end] },
  }
}

// Whether a message has this label's length and passes its check. It's for use in claims.
pub spec fn Label.is_for(self, message: [u8]) -> Bool {
  message.size == @length and sha256.sha256(@number.be_bytes()[..] + message).load_be32(0) == @check
}

pub proof fn bytes_read_back(sent: Frame, piece_size: PieceSize) {
  require sent.share.bytes.size == piece_size, sent.share.index < 255
  require sent.label.length <= 255 * piece_size
  claim Frame.from_bytes(sent.to_bytes(), piece_size) == sent
}
