// What the scripts in this folder share. It has no main, so it isn't run as one of them.
import random

// The size of the default marker.
pub const marker_size = 8

pub fn random_bytes(edit rng: random.Rng, size: Size) -> List<u8> {
  List.filled_by(size, _ => u8(rng.below(256)))
}

// Drops or doubles bits at random.
pub fn slipped(edit rng: random.Rng, sent: [Bool], bits_per_slip: Size) -> List<Bool> {
  var line = List<Bool>()
  for bit in sent {
    match rng.below(2 * bits_per_slip) {
      0 => {}
      1 => line.extend([bit, bit])
      else => line.push(bit)
    }
  }

  line
}
