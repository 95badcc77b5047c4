// What's delivered from captures that are damaged, shuffled or mixed.
import random
import ./fixtures { code_for, hundred_bytes, usual_packet_code }
import ./helpers { random_bits, random_bytes, with_flipped, with_slip }
import ./packet { PacketCode }
import ./reception { Delivery, Outcome }

fn delivers_hundred_bytes(code: PacketCode, capture: [Bool]) -> Bool {
  code.decode(capture).messages is [message]
    and message.outcome is :delivered(delivery)
    and delivery.bytes == hundred_bytes
}

// test/damaged_packets.stet tries these at every bit.
test "two spares make up for a flipped bit, a dropout or a burst of noise" (seed: Int) {
  var rng = random.new(seed)
  code = usual_packet_code()
  sent = code.encode(hundred_bytes, 7).flatten()
  at = rng.below(sent.size - 299)
  expect delivers_hundred_bytes(code, with_flipped(sent, at))
  expect delivers_hundred_bytes(code, sent[..at] + sent[at + 79..])
  expect delivers_hundred_bytes(code, sent[..at] + sent[at + 300..])
  expect delivers_hundred_bytes(code, sent[..at] + random_bits(edit rng, 300) + sent[at + 300..])
}

test "a message is delivered though every 100th bit is dropped" {
  code = usual_packet_code()
  var line = code.encode(hundred_bytes, 7).flatten()
  first = each(0..100)
  for at in reverse 0..line.size {
    if at % 100 == first { line.remove(at) }
  }

  expect delivers_hundred_bytes(code, line)
}

test "a message that repeats survives a slip in each packet, and noise around them" (seed: Int) {
  var rng = random.new(seed)
  code = PacketCode.new(code_for(32))
  fives = "5".repeat(400)
  packets = code.encode(fives, 7, spares: 0)
  expect packets.size == 13

  capture = packets.flat_map(bits => {
    at = [0, bits.size - 1, rng.below(bits.size)][rng.below(3)]
    random_bits(edit rng, 50) + with_slip(edit rng, bits, at) + random_bits(edit rng, 50)
  })

  expect code.decode(capture).messages is [message]
    and message.outcome == :delivered(Delivery { bytes: fives.bytes, rebuilt: [] })
}

data Sent { number: Int, bytes: List<u8>, index: Size, bits: List<Bool> }

data Entry { number: Int, length: Size, indexes: List<Size>, outcome: Outcome }

// A plain model of the receiver, which is told what each packet is.
fn entries_for(arrived: [Sent], piece_size: Size) -> List<Entry> {
  arrived.group_by(sent => (sent.number, sent.bytes)).map(((number, bytes), group) => {
    indexes: List<Size> = group.map(sent => sent.index)
    var pieces: List<Size> = [0]
    while pieces.size * piece_size < bytes.size { pieces.push(pieces.size) }

    needed = pieces.size - Set.of(indexes).size
    rebuilt = pieces.filter(index => not indexes.has(index))
    outcome: Outcome = if needed > 0 {
      :incomplete(needed)
    } else {
      :delivered(Delivery { bytes, rebuilt })
    }

    Entry { number, length: bytes.size, indexes, outcome }
  })
}

test "packets that are lost, repeated, shuffled and slipped give what the model says" (seed: Int) {
  var rng = random.new(seed)
  piece_size = 1 + rng.below(4)
  code = PacketCode.new(code_for(1 + rng.below(200)), piece_size)

  // With so few numbers and bytes, messages often have some of them in common.
  var all = List<Sent>()
  for _ in 0..3 {
    number = rng.below(2)
    bytes = random_bytes(edit rng, rng.below(7)).map(byte => byte % 2)
    for index, bits in code.encode(bytes, number, rng.below(4)) {
      all.push(Sent { number, bytes, index, bits })
    }
  }

  arrived = List.filled_by(rng.below(16), _ => all[rng.below(all.size)])
  capture = arrived.flat_map(
    sent => with_slip(edit rng, sent.bits, rng.below(sent.bits.size))
      + random_bits(edit rng, rng.below(2) * rng.below(20))
  )
  entries = code.decode(capture).messages.map(message => Entry {
    number: message.number,
    length: message.length,
    indexes: message.packets.map(found => found.index),
    outcome: message.outcome,
  })

  expect entries == entries_for(arrived, piece_size)
}
