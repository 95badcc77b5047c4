// Decodes streams on swapped wires, in numbers and at sizes that tests are too slow for.
import dropbits { BlockCode, EitherWay, StreamCode }
import random
import ./helpers { random_bytes, slipped }

const bits_per_slip = 1000

// Every second stream is flipped, and each has to get the report that it would have had anyway.
fn reads_all(count: Size, size: Size) -> Bool {
  code = StreamCode.new(BlockCode.new(64))
  var rng = random.new(count), wrong = 0
  for index in 0..count {
    sent = code.encode_bytes(random_bytes(edit rng, size))
    line = slipped(edit rng, sent, bits_per_slip)
    is_inverted = index % 2 == 1
    expected = EitherWay { report: code.decode(line), is_inverted }
    wrong += Int(code.decode_either_way(line.map(bit => bit != is_inverted)) != expected)
  }

  Console.print("{count} messages of {size} bytes: {wrong} wrong")
  wrong == 0
}

fn main() -> u8 {
  if reads_all(1000, 256) and reads_all(2, 1 << 20) { 0 } else { 1 }
}
