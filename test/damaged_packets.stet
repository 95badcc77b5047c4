// Damages packets in more places than the tests have time for.
import dropbits { BlockCode, PacketCode, StreamCode }
import random
import ./helpers { marker_size, random_bytes, slipped }

fn survives_damage_at_every_bit() -> Bool {
  code = PacketCode.new(StreamCode.new(BlockCode.new(64)))
  bytes = List.filled_by(100, at => u8(at))
  sent = code.encode(bytes, 7).flatten()
  var rng = random.new(1), losses = 0
  for at, bit in sent {
    noise = List.filled_by(300, _ => rng.below(2) == 1)
    changes: List<(Size, List<Bool>)> = [(1, [not bit]), (79, []), (300, []), (300, noise)]
    for (size, replacement) in changes {
      rest = sent.slice(at + size, sent.size) else continue
      is_delivered = code.decode(sent[..at] + replacement + rest).messages is [message]
        and message.outcome is :delivered(delivery)
        and delivery.bytes == bytes
      losses += Int(not is_delivered)
    }
  }

  Console.print("a flipped bit, a dropout or noise at each bit: {losses} losses")
  losses == 0
}

fn delivers_most_of_a_thousand() -> Bool {
  code = PacketCode.new(StreamCode.new(BlockCode.new(64)))
  var rng = random.new(2), capture = List<Bool>()
  sent = List.filled_by(1000, _ => random_bytes(edit rng, 256))
  for number, bytes in sent {
    capture.append(slipped(edit rng, code.encode(bytes, number, spares: 8).flatten(), 200))
  }

  var right = 0, wrong = 0
  for message in code.decode(capture).messages {
    :delivered(delivery) = message.outcome else continue
    if delivery.bytes == sent[message.number] { right += 1 } else { wrong += 1 }
  }

  Console.print("one slip in 200 bits: {right} of 1000 delivered, and {wrong} wrong")
  right >= 950 and wrong == 0
}

// The stream's decoder is given just a packet's blocks, but the receiver has noise around them.
fn repairs_as_well_as_a_stream(payload_size: Size) -> Bool {
  stream = StreamCode.new(BlockCode.new(payload_size))
  code = PacketCode.new(stream)
  var rng = random.new(payload_size), found = 0, recovered = 0
  for _ in 0..1000 {
    sent = code.encode(random_bytes(edit rng, 32), 0, spares: 0)[0]
    marker = sent[..marker_size]
    blocks = sent[marker_size..sent.size - marker_size]
    line = slipped(edit rng, blocks, 4 * (stream.block.size() + marker_size))
    noise = List.filled_by(50, _ => rng.below(2) == 1)
    found += code.decode(noise + marker + line + marker + noise).messages.size

    payload = stream.decode(line).payload() catch _ { continue }
    recovered += Int(payload == stream.decode(blocks).payload())
  }

  Console.print("{payload_size} bits in a block: {found} packets, against {recovered} streams")
  found >= recovered
}

fn delivers_large_blocks_with_a_flipped_marker_bit() -> Bool {
  block = BlockCode.new(16_384)
  code = PacketCode.new(StreamCode.new(block), 4096)
  var rng = random.new(3), delivered = 0
  for _ in 0..1500 {
    bytes = random_bytes(edit rng, 4096)
    var line = code.encode(bytes, 7, spares: 0).flatten()
    at = (1 + rng.below(2)) * (block.size() + marker_size) + rng.below(marker_size)
    line[at] = not line[at]
    delivered += Int(deliveries(code, line) == [bytes])
  }

  Console.print("a flipped bit between large blocks: {delivered} of 1500 delivered")
  delivered == 1500
}

fn deliveries(code: PacketCode, capture: [Bool]) -> List<List<u8>> {
  code.decode(capture).messages.filter_map(message => if message.outcome is :delivered(delivery) {
    some(delivery.bytes)
  } else {
    none
  })
}

// Returns how many of 1,000 messages in one color are delivered, or none if any is wrong.
fn count_delivered(color: [u8; 3]) -> Size? {
  code = PacketCode.new(StreamCode.new(BlockCode.new(8)))
  bytes = List.filled_by(256, at => color[at % 3])
  sent = code.encode(bytes, 7, spares: 8).flatten()
  var rng = random.new(4), all = List<List<u8>>()
  for _ in 0..1000 { all.append(deliveries(code, slipped(edit rng, sent, 50))) }
  if all.any(other => other != bytes) { none } else { all.size }
}

fn delivers_sync_words_as_often() -> Bool {
  pink = count_delivered([0xe4, 0xc2, 0xd0]) else return false
  other = count_delivered([0xe4, 0xc2, 0xe0]) else return false
  Console.print("one slip in 50 bits: {pink} delivered with the sync word, and {other} without")
  4 * pink >= 3 * other and other >= 320
}

fn main() -> u8 {
  for payload_size in [1, 4, 8, 19, 64, 256, 4096] {
    if not repairs_as_well_as_a_stream(payload_size) { return 1 }
  }

  if not delivers_large_blocks_with_a_flipped_marker_bit() { return 1 }
  if not delivers_sync_words_as_often() { return 1 }
  if survives_damage_at_every_bit() and delivers_most_of_a_thousand() { 0 } else { 1 }
}
