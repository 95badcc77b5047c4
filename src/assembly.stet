// Puts messages together from their found packets.

import ./finder { Sighting }
import ./frame { Label, PieceSize }
import ./reception { Delivery, FoundPacket, Message, Outcome }
import ./spares { Curve, Share }

// The sightings have to be in the capture's order.
pub fn messages_in(sightings: [Sighting], piece_size: PieceSize) -> List<Message> {
  sightings.group_by(found => found.content.label).map((label, group) => Message {
    number: label.number,
    length: label.length,
    packets: group.map(found => FoundPacket {
      index: found.content.share.index,
      span: found.span,
      repairs: found.repairs,
    }),
    outcome: outcome_of(label, group.map(found => found.content.share), piece_size),
  })
}

fn outcome_of(label: Label, shares: [Share], piece_size: PieceSize) -> Outcome {
  piece_count = frame.piece_count(label.length, piece_size)
  by_index = Map.of(shares, share => (share.index, share))
  if by_index.size < piece_count { return :incomplete(piece_count - by_index.size) }

  curve = Curve.through(by_index.values()[..piece_count])
  var bytes = List<u8>(), rebuilt = List<Size>()
  for index in 0..piece_count {
    bytes.append(curve.share_at(u8(index)).bytes)
    if not by_index.has(u8(index)) { rebuilt.push(index) }
  }

  bytes.truncate(label.length)
  if Label.of(bytes, label.number) == label {
    :delivered(Delivery { bytes, rebuilt })
  } else {
    :corrupt
  }
}
