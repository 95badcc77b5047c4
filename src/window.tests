import random
import ./helpers { random_bits, with_dropped, with_extra }
import ./model { block_slips }

fn agrees_with_decoder(code: BlockCode, received: [Bool]) -> Bool {
  var window = Window.new(code, received)
  for end in 1..=received.size {
    window.advance()
    for size in code.size() - 2..=min(code.size() + 2, end) {
      if window.slips_to(size) != block_slips(code, received[end - size..end]) { return false }
    }
  }

  true
}

test "a window agrees with the block decoder on small blocks" (received: List<Bool>) {
  expect agrees_with_decoder(BlockCode.new(each(1, 2, 5), remainder: each(0, 3)), received)
}

test "a window agrees with the block decoder across noise and long runs" {
  var rng = random.new(2)
  received = random_bits(edit rng, 500) + [true; 200] + [false; 200] + random_bits(edit rng, 500)
  expect agrees_with_decoder(BlockCode.new(each(1, 4, 5, 12, 57, 64, 130)), received)
}

// The slips are near a block's start, so that the window has to look as far back as it ever does.
test "a window agrees with the block decoder on large blocks" {
  code = BlockCode.new(each(502, 503, 1013))
  percent_ones = each(5, 95)
  var rng = random.new(6)
  sent = code.encode(List.filled_by(code.payload_size, _ => rng.below(100) < percent_ones))
  expect agrees_with_decoder(code, with_dropped(sent, 7) + with_extra(sent, 7, not sent[7]))
}
