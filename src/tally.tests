import random
import ./helpers { all_slips, random_bits }

fn agrees_with_decoder(totals: Tally, extent: Span) -> Bool {
  decoded = totals.code.decode(totals.capture[extent.start..extent.end]) catch _ {
    _ = totals.repair_of(extent) catch _ { return true }
    return false
  }

  size = decoded.payload.size
  totals.repair_of(extent) == decoded.repair and [size / 3, size].all(count => {
    var payload = Packed.of([true])
    totals.copy_payload(extent, count, edit payload)
    payload == Packed.of([true] + decoded.payload[..count])
  })
}

test "a tally agrees with the block decoder across noise and long runs" (seed: Int) {
  var rng = random.new(seed)
  payload_size = 1 + rng.below([5, 60, 250][rng.below(3)])
  code = BlockCode.new(payload_size, rng.below(payload_size + 3))
  capture = random_bits(edit rng, 100) + [true; 70] + [false; 70] + random_bits(edit rng, 80)
  totals = Tally.new(code, capture)
  for size in code.size() - 2..=code.size() + 2 {
    for start in 0..=capture.size - size {
      expect agrees_with_decoder(totals, Span { start, end: start + size })
    }
  }
}

test "a tally agrees with the block decoder after every slip that a block could have" {
  code = BlockCode.new(each(1, 4, 5, 57, 64, 503))
  var rng = random.new(3)
  for slipped in all_slips(code.encode(random_bits(edit rng, code.payload_size))) {
    capture = random_bits(edit rng, rng.below(70)) + slipped
    extent = Span { start: capture.size - slipped.size, end: capture.size }
    expect agrees_with_decoder(Tally.new(code, capture), extent)
  }
}
