// The package's promises, stated with only the calls that a user makes. Just the proofs' steps look
// inside. This file is here for its proofs, and users can't import it.
import ./src/bit_list
import ./src/block { BlockCode }
import ./src/packet { PacketCode }
import ./src/slip { Slip }
import ./src/stream { StreamCode }

pub fn survives_unharmed(code: BlockCode, payload: [Bool]) -> Bool {
  require payload.size == code.payload_size
  claim succeeds and result

  decoded = code.decode(code.encode(payload))
  decoded.payload == payload and decoded.repair is none
}

pub fn survives_a_dropped_bit(code: BlockCode, payload: [Bool], at: Size) -> Bool {
  require payload.size == code.payload_size, at < code.size()
  claim succeeds and result

  sent = code.encode(payload)
  received = sent[..at] + sent[at + 1..]
  prove (Slip { kind: :dropped, at, bit: sent[at] }).undone(received) == sent
  decoded = code.decode(received)
  decoded.payload == payload and decoded.repair is some(found) and found.undo(received) == sent
}

pub fn survives_an_extra_bit(code: BlockCode, payload: [Bool], at: Size, bit: Bool) -> Bool {
  require payload.size == code.payload_size, at <= code.size()
  claim succeeds and result

  sent = code.encode(payload)
  received = sent[..at] + [bit] + sent[at..]
  prove (Slip { kind: :extra, at, bit }).undone(received) == sent
  decoded = code.decode(received)
  decoded.payload == payload and decoded.repair is some(found) and found.undo(received) == sent
}

// Whatever bits are accepted, making the reported repair gives what the encoder would have sent.
pub fn accepts_only_near_blocks(code: BlockCode, received: [Bool]) -> Bool {
  claim succeeds and result

  decoded = code.decode(received) catch _ { return true }
  mended = if decoded.repair is some(found) { found.undo(received) } else { copy received }
  proof block.block_has_full_payload(code, mended)
  sent = code.encode(decoded.payload)
  proof block.payload_has_one_block(code, sent, mended)
  sent == mended
}

pub fn bytes_survive_as_bits(bytes: [u8]) -> Bool {
  claim result

  bit_list.to_bytes(bit_list.from_bytes(bytes)) == bytes
}

pub fn stream_survives_unharmed(code: StreamCode, payload: [Bool]) -> Bool {
  require payload.size % code.block.payload_size == 0
  claim succeeds and result

  decoded = code.decode(code.encode(payload))
  decoded.payload() == payload and decoded.repairs.is_empty()
}

pub fn message_survives_unharmed(code: StreamCode, message: [u8]) -> Bool {
  claim succeeds and result

  decoded = code.decode(code.encode_bytes(message))
  code.bytes_of(decoded) == message and decoded.repairs.is_empty()
}

// This takes the default remainder, with any marker and any size of payload but one bit.
pub fn stream_survives_swapped_wires(
  payload_size: Size,
  marker: Str,
  payload: [Bool],
  is_swapped: Bool,
) -> Bool {
  require 2 <= payload_size <= 1 << 31, payload.size % payload_size == 0
  claim succeeds and result

  block_code = BlockCode.new(payload_size)
  code = StreamCode.new(block_code, marker) catch _ { return true }
  sent = code.encode(payload)
  decoded = code.decode_either_way(over_wires(sent, is_swapped))
  decoded.report.payload() == payload
    and decoded.report.repairs.is_empty()
    and decoded.is_inverted == (is_swapped and not sent.is_empty())
}

pub fn message_survives_swapped_wires(
  payload_size: Size,
  marker: Str,
  message: [u8],
  is_swapped: Bool,
) -> Bool {
  require 2 <= payload_size <= 1 << 31
  claim succeeds and result

  block_code = BlockCode.new(payload_size)
  code = StreamCode.new(block_code, marker) catch _ { return true }
  sent = code.encode_bytes(message)
  decoded = code.decode_either_way(over_wires(sent, is_swapped))
  code.bytes_of(decoded.report) == message
    and decoded.report.repairs.is_empty()
    and decoded.is_inverted == is_swapped
}

// Even a code that can't tell which way up a stream is never gives another payload for it.
pub fn swapped_wires_give_no_wrong_payload(
  code: StreamCode,
  payload: [Bool],
  is_swapped: Bool,
) -> Bool {
  require payload.size % code.block.payload_size == 0
  claim succeeds and result

  sent = code.encode(payload)
  decoded = code.decode_either_way(over_wires(sent, is_swapped))
  found = decoded.report.payload() catch _ { return true }
  found == payload
}

pub fn inverted_stream_gets_plain_report(code: StreamCode, received: [Bool]) -> Bool {
  claim result

  decoded = code.decode_either_way(received)
  plain = code.decode(over_wires(received, true))
  not decoded.is_inverted
    or decoded.report == plain
    or plain.parts.any(part => part is not :certain(_))
}

fn over_wires(sent: [Bool], is_swapped: Bool) -> List<Bool> {
  if is_swapped { sent.map(bit => not bit) } else { copy sent }
}

// Whatever arrives, a certain block's bits are what the encoder writes for its payload, or else
// making one of the reported repairs gives that. So nothing in it is ever changed unannounced.
pub fn changes_no_block_silently(code: StreamCode, received: [Bool], index: Size) -> Bool {
  claim succeeds and result

  decoded = code.decode(received)
  some(:certain(found)) = decoded.parts.get(index) else return true
  start = found.span.start
  arrived = received.slice(start, found.span.end) else return false
  prove every other: List<Bool> {
    if code.block.is_block(other) { code.block.payload_of(other).size == code.block.payload_size }
  } by {
    block.block_has_full_payload(code.block, other)
  }

  sent = code.block.encode(found.payload)
  prove every other: List<Bool> {
    if code.block.is_block(other) and code.block.payload_of(other) == found.payload {
      other == sent
    }
  } by {
    block.payload_has_one_block(code.block, other, sent)
  }

  arrived == sent
    or decoded.repairs.any(
      repair => repair is :in_block(one)
        and one.at >= start
        and is_undone_by(Slip { ..one, at: one.at - start }, arrived, sent)
    )
}

fn is_undone_by(one: Slip, arrived: [Bool], sent: [Bool]) -> Bool {
  one.is_possible_in(arrived) and one.undo(arrived) == sent
}

pub fn trusts_no_block_beside_a_loss(code: StreamCode, received: [Bool], index: Size) -> Bool {
  claim result

  parts = code.decode(received).parts
  parts.get(index) is not some(:lost(_))
    or (parts.get(index - 1) is not some(:certain(_))
      and parts.get(index + 1) is not some(:certain(_)))
}

pub fn more_spares_change_no_packet(
  code: PacketCode,
  message: [u8],
  number: Int,
  few: Int,
  many: Int,
) -> Bool {
  require 0 <= few <= many
  claim succeeds and result

  longer = code.encode(message, number, many) catch _ { return true }
  shorter = code.encode(message, number, few)
  longer[..shorter.size] == shorter
}
