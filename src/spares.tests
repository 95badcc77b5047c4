import random
import ./helpers { random_bytes }

fn all_shares(edit rng: random.Rng, piece_count: Size, total: Size) -> List<Share> {
  pieces =
    List.filled_by(piece_count, at => Share { index: u8(at), bytes: random_bytes(edit rng, 3) })
  curve = Curve.through(pieces)
  shares = List.filled_by(total, index => curve.share_at(u8(index)))
  expect shares[..piece_count] == pieces
  shares
}

test "every choice of enough shares among eight gives all the others" {
  var rng = random.new(1)
  for choice in 1..256 {
    shares = all_shares(edit rng, u8(choice).count_ones(), 8)
    curve = Curve.through(shares.filter(share => (choice >> Int(share.index)) & 1 == 1))
    for share in shares { expect curve.share_at(share.index) == share }
  }
}

test "enough shares among 255, in any order, give all the others" (seed: Int) {
  var rng = random.new(seed)
  piece_count = 1 + rng.below(255)
  var shares = all_shares(edit rng, piece_count, 255)
  rng.shuffle(edit shares)
  curve = Curve.through(shares[..piece_count])
  for share in shares { expect curve.share_at(share.index) == share }
}
