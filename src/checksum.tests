import ./helpers { all_slips, all_words, bits, remainder_of }

test "the codewords of four bits are the textbook's" {
  checksum = Checksum { size: 4, remainder: 0 }
  codewords = all_words(4).filter(word => checksum.shortfall(Sums.of(word).positions) == 0)
  expect codewords == [bits("0000"), bits("0110"), bits("1001"), bits("1111")]
}

test "a slip is placed at the start of its run" {
  checksum = Checksum { size: 4, remainder: 0 }
  expect checksum.find_slip(:dropped, bits("101")) == Slip { kind: :dropped, at: 1, bit: false }
  expect checksum.find_slip(:extra, bits("01110")) == Slip { kind: :extra, at: 1, bit: true }
}

test "a slip is found exactly when a codeword is one slip away, and undoing it gives that word" {
  size = each(1..=9)
  checksum = Checksum { size, remainder: each(0..=size) }
  var sources = Map<List<Bool>, List<Bool>>()
  for codeword in all_words(size).filter(word => remainder_of(word) == checksum.remainder) {
    for received in all_slips(codeword) { sources[received] = codeword }
  }

  for received in all_words(size - 1) + all_words(size + 1) {
    found = checksum.find_slip(if received.size < size { :dropped } else { :extra }, received)
    expect found.map(repair => repair.undo(received)) == sources.get(received)
  }
}
