// Decodes streams on swapped wires, in numbers and at sizes that tests are too slow for.
import dropbits { BlockCode, EitherWay, StreamCode }
import random

const bits_per_slip = 1000

// Sends a random message, and drops or doubles bits at random.
fn slipped_message(edit rng: random.Rng, code: StreamCode, size: Size) -> List<Bool> {
  var line = List<Bool>()
  for bit in code.encode_bytes(List.filled_by(size, _ => u8(rng.below(256)))) {
    match rng.below(2 * bits_per_slip) {
      0 => {}
      1 => line.extend([bit, bit])
      else => line.push(bit)
    }
  }

  line
}

// Every second stream is flipped, and each has to get the report that it would have had anyway.
fn reads_all(count: Size, size: Size) -> Bool {
  code = StreamCode.new(BlockCode.new(64))
  var rng = random.new(count), wrong = 0
  for index in 0..count {
    line = slipped_message(edit rng, code, size)
    is_inverted = index % 2 == 1
    expected = EitherWay { report: code.decode(line), is_inverted }
    wrong += Int(code.decode_either_way(line.map(bit => bit != is_inverted)) != expected)
  }

  Console.print("{count} messages of {size} bytes: {wrong} wrong")
  wrong == 0
}

fn main() -> u8 {
  if reads_all(1000, 256) and reads_all(2, 1 << 20) { 0 } else { 1 }
}
