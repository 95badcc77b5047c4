// Arithmetic on bytes in GF(256), where every byte but 0 has an inverse. Adding and subtracting
// are both `^`.

// A byte's bits are a polynomial's coefficients, and x^8 is taken to be x^4 + x^3 + x^2 + 1.
const x_to_the_eighth: u8 = 0x1d

const inverses: List<u8> = List.filled_by(256, byte => power(u8(byte), 254))

// This has no branches or tables, so that a loop over bytes can be vectorized.
pub inline fn times(a: u8, b: u8) -> u8 {
  var product: u8 = 0, shifted = a
  for bit in 0..8 {
    product ^= shifted * ((b >> bit) & 1)
    shifted = (shifted <<% 1) ^ (x_to_the_eighth * (shifted >> 7))
  }

  product
}

pub fn divide(a: u8, b: u8) -> u8 {
  require b != 0

  times(a, inverses[b])
}

fn power(base: u8, exponent: Size) -> u8 {
  var product: u8 = 1
  for _ in 0..exponent { product = times(product, base) }
  product
}
