// Salvages 2 MB after a late start, at sizes that tests are too slow for. With the largest blocks
// here, it would never end if looking for rows took a block's work at each bit.
import dropbits { BlockCode, Report, StreamCode, bytes_to_bits }
import random
import ./helpers { random_bytes }

const message_size = 2 << 20
const bits_missed = 20

// The marker is so short that a random payload mimics a row's two markers at one bit in 64.
fn salvages_random_payload(payload_size: Size) -> Bool {
  code = StreamCode.new(BlockCode.new(payload_size), "001")
  var rng = random.new(payload_size)
  payload = bytes_to_bits(random_bytes(edit rng, message_size))
  parts = code.decode(code.encode(payload)[bits_missed..]).parts
  Console.print("{payload_size} random bits in a block: {parts.size} parts")
  parts is [:lost(_), :uncertain(_), ..]
    and (Report { parts: parts[2..], repairs: [] }).payload() == payload[2 * payload_size..]
}

fn doubts_repeating_payload() -> Bool {
  code = StreamCode.new(BlockCode.new(32))
  sent = code.encode(bytes_to_bits("5".repeat(message_size)))
  parts = code.decode(sent[bits_missed..]).parts
  fives = bytes_to_bits("5555")
  Console.print("a payload that repeats: {parts.size} parts")
  parts.size == message_size / 4
    and parts[1..].all(part => part is :uncertain(block) and block.candidates.has(fives))
}

fn main() -> u8 {
  for payload_size in [4096, 1 << 21] {
    if not salvages_random_payload(payload_size) { return 1 }
  }

  if doubts_repeating_payload() { 0 } else { 1 }
}
