// Makes spares and rebuilds lost pieces, with a Reed-Solomon code.
//
// Take the byte at one place in each of a message's k pieces. Just one polynomial of a degree
// below k has those values at 0 to k - 1, and the spares hold its values at k and onward. Any k of
// its values give the same polynomial, so making a spare and rebuilding a piece are the same job.

import ./field

// The bytes that the packet with this index holds, which are a piece or a spare.
pub data Share { index: u8, bytes: List<u8> }

// The polynomials through some shares, in the barycentric form of Lagrange's formula. A share's
// scale is the product of its index's differences from all the other indexes.
pub type Curve { shares: List<Share>, scales: List<u8> }

// The shares have to be of one size, and have different indexes.
pub fn Curve.through(take shares: List<Share>) -> Curve {
  require not shares.is_empty()

  scales = shares.map(share => product_of_differences(shares, share.index))
  Curve { shares, scales }
}

pub fn Curve.share_at(self, index: u8) -> Share {
  if @shares.first_where(share => share.index == index) is some(known) { return known }

  product = product_of_differences(@shares, index)
  var bytes = List.filled(@shares[0].bytes.size, u8(0))
  for at, share in @shares {
    weight = field.divide(product, field.times(@scales[at], share.index ^ index))
    add_multiple(edit bytes, share.bytes, weight)
  }

  Share { index, bytes }
}

fn product_of_differences(shares: [Share], index: u8) -> u8 {
  var product: u8 = 1
  for share in shares {
    if share.index != index { product = field.times(share.index ^ index, product) }
  }

  product
}

fn add_multiple(edit sums: [u8], bytes: [u8], weight: u8) {
  require sums.size == bytes.size

  for at in 0..sums.size { sums[at] ^= field.times(weight, bytes[at]) }
}
