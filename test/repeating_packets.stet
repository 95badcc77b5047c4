// Times the receiver on undamaged messages that seem to hold a packet's start every few bits.
import codec
import dropbits { BlockCode, PacketCode, StreamCode, bits_to_bytes }
import random

const max_ratio = 5

const marker = "01011001"
const sync_word = "11100100110000101101"

// How a large block starts if it holds the sync word. Each ? stands for a random bit.
const opening = "??1?110?0100110?000101101"

const patterns: List<Text> = [
  sync_word,
  "{sync_word}????",
  "{marker}{sync_word}????",
  opening[2..],
  "{opening}???????",
  "{marker}{opening}",
  "{marker}{opening}{marker}???????",
  sync_word[..6],
  sync_word[..8],
  "????????",
  "????????????????",
]

// It gets a few tries, since other scripts may be using the machine.
fn is_received_in_time(payload_size: Size, piece_size: Size, bytes: [u8]) -> Bool {
  stream = StreamCode.new(BlockCode.new(payload_size))
  code = PacketCode.new(stream, piece_size)
  capture = code.encode(bytes, 7).flatten()
  for _ in 0..3 {
    start = Clock.monotonic()
    [message] = code.decode(capture).messages else return false
    middle = Clock.monotonic()
    part_count = stream.decode(capture).parts.size
    as_stream = Clock.monotonic() - middle

    if not (message.outcome is :delivered(delivery) and delivery.bytes == bytes) { return false }
    if middle - start <= as_stream * max_ratio { return true }
    Console.print("{codec.hex(bytes[..6])}…, {payload_size}-bit payloads, {piece_size}-byte pieces")
    Console.print("  took {middle - start}, and {as_stream} as a stream of {part_count} parts")
  }

  false
}

fn repeated(edit rng: random.Rng, pattern: Str, size: Size) -> List<u8> {
  unit = pattern.bytes.map(digit => if digit == '?' { rng.below(2) == 1 } else { digit == '1' })
  bits_to_bytes(List.filled_by(8 * size, at => unit[at % unit.size])) else panic("these are bytes")
}

// A block whose size is just under a power of two has the most words that pass for it with a slip.
fn receives_every_pattern_in_time() -> Bool {
  var rng = random.new(1)
  for payload_size in [65_519, 32_896, 16_369, 4083, 1013, 256, 120, 64, 24, 20, 10, 8, 4, 2, 1] {
    for piece_size in [32, 4096] {
      for pattern in patterns {
        bytes = repeated(edit rng, pattern, min(250 * piece_size, 8192))
        if not is_received_in_time(payload_size, piece_size, bytes) { return false }
      }
    }
  }

  true
}

fn main() -> u8 {
  laughter = "ja".repeat(500_000)
  if not [1024, 4096, 32_896].all(size => is_received_in_time(size, 4096, laughter)) { return 1 }

  pink: [u8; 3] = [0xe4, 0xc2, 0xd0]
  if not [64, 8, 4].all(size => is_received_in_time(size, 4096, pink.repeat(307_200))) { return 1 }
  if receives_every_pattern_in_time() { 0 } else { 1 }
}
