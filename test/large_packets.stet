// Sends the largest messages in the largest packets, and times the receiver.
import dropbits { BlockCode, PacketCode, StreamCode }
import random
import ./helpers { marker_size, random_bytes }

const piece_size = 4096

// Sends 255 packets, and receives as few of the last ones as it can, with a slip in every block.
fn survives(payload_size: Size, piece_count: Size) -> Bool {
  block = BlockCode.new(payload_size)
  code = PacketCode.new(StreamCode.new(block), piece_size)
  var rng = random.new(piece_count), capture = List<Bool>()
  bytes = random_bytes(edit rng, piece_count * piece_size)
  spares = 255 - piece_count
  for sent in code.encode(bytes, 65_535, spares)[spares..] {
    capture.extend(sent[..marker_size])
    for period in sent[marker_size..].chunks(block.size() + marker_size) {
      at = rng.below(block.size())
      capture.extend(period[..at] + period[at + 1..])
    }
  }

  Console.print("{bytes.size} bytes, with {payload_size} bits in a block")
  code.decode(capture).messages is [message]
    and message.outcome is :delivered(delivery)
    and delivery.bytes == bytes
    and delivery.rebuilt.size == min(spares, piece_count)
}

// The best of a few runs, since other scripts may be using the machine.
fn time_of(work: fn() -> Size) -> Duration {
  var best = 24h
  for _ in 0..3 {
    start = Clock.monotonic()
    count = work()
    best = min(best, Clock.monotonic() - start)
    Console.print("  {count} in {best}")
  }

  best
}

// Each packet is cut short, so that a search from its start would run into many others. The cuts
// are at random, unless they're all to one size.
fn keeps_up(payload_size: Size, size: Size? = none) -> Bool {
  stream = StreamCode.new(BlockCode.new(payload_size))
  code = PacketCode.new(stream, piece_size)
  var rng = random.new(payload_size)
  packets = code.encode(random_bytes(edit rng, 255 * piece_size), 0, spares: 0)
  capture = packets.flat_map(sent => copy sent[..size else rng.below(4000)])

  Console.print("packets and then a stream, with {payload_size} bits in a block")
  time_of(() => code.decode(capture).leftovers.size)
    <= time_of(() => stream.decode(capture).parts.size) * 3
}

fn main() -> u8 {
  if not (survives(64, 255) and survives(64, 127) and survives(40_000, 200)) { return 1 }

  // After a cut that's this near to a whole number of blocks, a search never falls out of step.
  for extra in -2..=2 {
    if not (keeps_up(8, 100 * 20 + extra) and keeps_up(64, 50 * 79 + extra)) { return 1 }
  }

  if keeps_up(4) and keeps_up(57) and keeps_up(512) { 0 } else { 1 }
}
