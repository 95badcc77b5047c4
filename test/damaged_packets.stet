// Damages packets in more places than the tests have time for.
import dropbits { BlockCode, PacketCode, StreamCode }
import random

const marker_size = 8

fn random_bytes(edit rng: random.Rng, size: Size) -> List<u8> {
  List.filled_by(size, _ => u8(rng.below(256)))
}

// Drops or doubles bits at random.
fn slipped(edit rng: random.Rng, sent: [Bool], bits_per_slip: Size) -> List<Bool> {
  var line = List<Bool>()
  for bit in sent {
    match rng.below(2 * bits_per_slip) {
      0 => {}
      1 => line.extend([bit, bit])
      else => line.push(bit)
    }
  }

  line
}

fn survives_damage_at_every_bit() -> Bool {
  code = PacketCode.new(StreamCode.new(BlockCode.new(64)))
  bytes = List.filled_by(100, at => u8(at))
  sent = code.encode(bytes, 7).flatten()
  var rng = random.new(1), losses = 0
  for at, bit in sent {
    noise = List.filled_by(300, _ => rng.below(2) == 1)
    changes: List<(Size, List<Bool>)> = [(1, [not bit]), (79, []), (300, []), (300, noise)]
    for (size, replacement) in changes {
      rest = sent.slice(at + size, sent.size) else continue
      is_delivered = code.decode(sent[..at] + replacement + rest).messages is [message]
        and message.outcome is :delivered(delivery)
        and delivery.bytes == bytes
      losses += Int(not is_delivered)
    }
  }

  Console.print("a flipped bit, a dropout or noise at each bit: {losses} losses")
  losses == 0
}

fn delivers_most_of_a_thousand() -> Bool {
  code = PacketCode.new(StreamCode.new(BlockCode.new(64)))
  var rng = random.new(2), capture = List<Bool>()
  sent = List.filled_by(1000, _ => random_bytes(edit rng, 256))
  for number, bytes in sent {
    capture.append(slipped(edit rng, code.encode(bytes, number, spares: 8).flatten(), 200))
  }

  var right = 0, wrong = 0
  for message in code.decode(capture).messages {
    :delivered(delivery) = message.outcome else continue
    if delivery.bytes == sent[message.number] { right += 1 } else { wrong += 1 }
  }

  Console.print("one slip in 200 bits: {right} of 1000 delivered, and {wrong} wrong")
  right >= 950 and wrong == 0
}

// The stream's decoder is given just a packet's blocks, but the receiver has noise around them.
fn repairs_as_well_as_a_stream(payload_size: Size) -> Bool {
  stream = StreamCode.new(BlockCode.new(payload_size))
  code = PacketCode.new(stream)
  var rng = random.new(payload_size), found = 0, recovered = 0
  for _ in 0..1000 {
    sent = code.encode(random_bytes(edit rng, 32), 0, spares: 0)[0]
    marker = sent[..marker_size]
    blocks = sent[marker_size..sent.size - marker_size]
    line = slipped(edit rng, blocks, 4 * (stream.block.size() + marker_size))
    noise = List.filled_by(50, _ => rng.below(2) == 1)
    found += code.decode(noise + marker + line + marker + noise).messages.size

    payload = stream.decode(line).payload() catch _ { continue }
    recovered += Int(payload == stream.decode(blocks).payload())
  }

  Console.print("{payload_size} bits in a block: {found} packets, against {recovered} streams")
  found >= recovered
}

fn main() -> u8 {
  for payload_size in [1, 4, 8, 19, 64, 256, 4096] {
    if not repairs_as_well_as_a_stream(payload_size) { return 1 }
  }

  if survives_damage_at_every_bit() and delivers_most_of_a_thousand() { 0 } else { 1 }
}
