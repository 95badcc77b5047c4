import random
import ./helpers { all_slips, all_words, bits, random_bits, remainder_of, with_flipped }

expect [1, 4, 5, 57, 58, 64].map(size => BlockCode.new(size).size()) == [3, 7, 9, 63, 65, 71]
expect BlockCode.new(1 << 31).size() == (1 << 31) + 32
expect BlockCode.new(4).encode(bits("101")) fails WrongPayloadSize { size: 3, per_block: 4 }

test "a code that can't exist is refused" {
  expect BlockCode.new(each(-1, 0, (1 << 31) + 1)) fails :payload_size_out_of_range
  expect BlockCode.new(4, remainder: each(-1, 8)) fails :remainder_out_of_range
}

// The payload's ones are at 3, 6 and 7, which add up to 16. That's 0 modulo 8.
test "the check bits make up what the payload's sum is short by" {
  expect BlockCode.new(4, remainder: 0).encode(bits("1011")) == bits("0010011")
  expect BlockCode.new(4).encode(bits("1011")) == bits("1010011")
  expect BlockCode.new(4, remainder: 6).encode(bits("1011")) == bits("0111011")
}

test "a small code accepts just the words that are within one slip of a block" {
  payload_size = each(1..=6)
  code = BlockCode.new(payload_size, each(0..=BlockCode.new(payload_size).size()))
  var payloads = Map<List<Bool>, List<Bool>>()
  for payload in all_words(payload_size) {
    sent = code.encode(payload)
    expect remainder_of(sent) == code.checksum.remainder
    for received in all_slips(sent) + [sent] { payloads[received] = payload }
  }

  for size in 0..=code.size() + 2 {
    for received in all_words(size) {
      match payloads.get(received) {
        some(payload) => { expect code.decode(received).payload == payload }
        none => { expect code.decode(received) fails Unrepairable {} }
      }
    }
  }
}

test "every slip in a larger block is repaired and reported" {
  code = BlockCode.new(each(11, 12, 57, 58, 64, 247, 248))
  var rng = random.new(1)
  payload = random_bits(edit rng, code.payload_size)
  sent = code.encode(payload)
  expect code.decode(sent) == DecodedBlock { payload, repair: none }
  for received in all_slips(sent) {
    decoded = code.decode(received)
    expect decoded.payload == payload
    expect decoded.repair.map(repair => repair.undo(received)) == sent
  }
}

test "one flipped bit is refused" (payload: [Bool; 20]) {
  code = BlockCode.new(20)
  for at in 0..code.size() {
    expect code.decode(with_flipped(code.encode(payload), at)) fails Unrepairable {}
  }
}

test "a stuck line isn't an intact block" {
  code = BlockCode.new(each(1..=70))
  expect code.decode(List.filled(code.size(), each(false, true))) fails Unrepairable {}
}
