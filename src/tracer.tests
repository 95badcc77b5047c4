import random
import ./fixtures { code_for }
import ./helpers { random_bits, with_slip }
import ./tally { Tally }

test "a trace doesn't depend on what was traced before it" (seed: Int) {
  var rng = random.new(seed)
  per_block = 1 + rng.below(12)
  code = code_for(per_block)
  var capture = code.encode(random_bits(edit rng, 8 * per_block))
  for _ in 0..4 {
    capture = with_slip(edit rng, capture, rng.below(capture.size))
  }

  tallied = Tally.new(code.block, capture)
  var used = Tracer.new(Beam.new(code, tallied, 0, []))
  for _ in 0..20 {
    size = 1 + rng.below(8 * per_block)
    for rank in 0..used.beam.count_readings(size.ceil_div(per_block)) {
      var fresh = Tracer.new(used.beam)
      expected = fresh.trace(rank, size)
      traced = used.trace(rank, size)
      expect traced.payload == expected.payload and traced.blocks() == expected.blocks()
    }
  }
}
