import random
import ./helpers { random_bits }
import ./model { block_slips }

fn agrees_with_decoder(code: BlockCode, received: [Bool]) -> Bool {
  var window = Window.new(code, received)
  for end in 1..=received.size {
    window.advance()
    for size in code.size() - 2..=min(code.size() + 2, end) {
      if window.slips_to(size) != block_slips(code, received[end - size..end]) { return false }
    }
  }

  true
}

test "a window agrees with the block decoder on small blocks" (received: List<Bool>) {
  expect agrees_with_decoder(BlockCode.new(each(1, 2, 5), remainder: each(0, 3)), received)
}

test "a window agrees with the block decoder across noise and long runs" {
  var rng = random.new(2)
  received = random_bits(edit rng, 500) + [true; 200] + [false; 200] + random_bits(edit rng, 500)
  expect agrees_with_decoder(BlockCode.new(each(1, 4, 5, 12, 57, 64, 130)), received)
}
