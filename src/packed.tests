import random
import ./helpers { random_bits }

test "packed bits agree with a plain list, whatever is added or cut off" (seed: Int) {
  var rng = random.new(seed), plain = List<Bool>(), kept = Packed.new()
  for _ in 0..20 {
    source = random_bits(edit rng, rng.below(200))
    end = rng.below(source.size + 1)
    start = rng.below(end + 1)
    match rng.below(3) {
      0 => {
        plain.push(start % 2 == 0)
        kept.push(start % 2 == 0)
      }
      1 => {
        plain.extend(source[start..end])
        kept.extend(Packed.of(source), start, end)
      }
      else => {
        plain.truncate(end)
        kept.truncate(plain.size)
      }
    }

    filled = plain + List.filled(plain.size.round_up(8) - plain.size, false)
    expect kept.size == plain.size and bit_list.from_bytes(kept.bytes) == filled
  }
}

test "a number can be read from any bit" {
  var rng = random.new(1)
  plain = random_bits(edit rng, 131)
  kept = Packed.of(plain)
  for size in 0..=max_number_size {
    for start in 0..=plain.size - size {
      expect kept.number_at(start, size) == bit_list.to_number(plain[start..start + size])
    }
  }
}
