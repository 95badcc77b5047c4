// Times the receiver on undamaged messages that seem to hold a packet's start every few bits.
import codec
import dropbits { BlockCode, PacketCode, StreamCode }

const max_ratio = 5

// It gets a few tries, since other scripts may be using the machine.
fn is_received_in_time(payload_size: Size, piece_size: Size, bytes: [u8]) -> Bool {
  stream = StreamCode.new(BlockCode.new(payload_size))
  code = PacketCode.new(stream, piece_size)
  capture = code.encode(bytes, 7).flatten()
  for _ in 0..3 {
    start = Clock.monotonic()
    [message] = code.decode(capture).messages else return false
    middle = Clock.monotonic()
    part_count = stream.decode(capture).parts.size
    as_stream = Clock.monotonic() - middle

    if not (message.outcome is :delivered(delivery) and delivery.bytes == bytes) { return false }
    if middle - start <= as_stream * max_ratio { return true }
    Console.print("{codec.hex(bytes[..6])}…, {payload_size}-bit payloads, {piece_size}-byte pieces")
    Console.print("  took {middle - start}, and {as_stream} as a stream of {part_count} parts")
  }

  false
}

fn main() -> u8 {
  laughter = "ja".repeat(500_000)
  if not [1024, 4096, 32_896].all(size => is_received_in_time(size, 4096, laughter)) { return 1 }

  pink: [u8; 3] = [0xe4, 0xc2, 0xd0]
  if not [64, 8, 4].all(size => is_received_in_time(size, 4096, pink.repeat(307_200))) { return 1 }
  0
}
