import random
import ./block { BlockCode }
import ./helpers { random_bytes, with_slip }
import ./opening
import ./packet { PacketCode }

test "each start gets the readings that it would get if it were tried alone" (seed: Int) {
  var rng = random.new(seed)
  payload_size = [2, 3, 4, 8, 20, 24, 64][rng.below(7)]
  code = StreamCode.new(BlockCode.new(payload_size), ["001", "0101", "01011001"][rng.below(3)])
  period = code.block.size() + code.marker.size()
  piece = random_bytes(edit rng, 3) + [u8(0xe4), 0xc2, 0xd0].repeat(2)

  // A packet that's cut near a marker leaves a trail through the next.
  var capture = List<Bool>()
  for sent in PacketCode.new(code, piece.size).encode(piece, 7, spares: 5) {
    var line = copy sent
    if rng.below(2) == 0 {
      line.truncate((1 + rng.below(sent.size / period)) * period + rng.below(4))
    }

    for _ in 0..rng.below(4) { line = with_slip(edit rng, line, rng.below(line.size)) }
    capture.append(line)
  }

  tallied = Tally.new(code.block, capture)
  starts = opening.possible_starts(code, capture)
  var together = Trails.new(code, piece.size, tallied, starts)
  for start in starts {
    var alone = Trails.new(code, piece.size, tallied, starts)
    max_slips = if rng.below(2) == 0 { 2 } else { unlimited_slips }
    expect together.readings_from(start, max_slips) == alone.readings_from(start, max_slips)
  }
}
