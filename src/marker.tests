import ./helpers { all_slips, all_words, bits }

test "a marker that couldn't do its job is refused" {
  expect Marker.new("01x") fails :not_binary
  expect Marker.new(each("", "01", "01010101010101010")) fails :size_out_of_range
  expect Marker.new(each("000", "1111")) fails :all_one_bit
}

test "the table has the number of slips that it takes to reach each word" {
  marker = Marker.new(each("001", "0110", "01011"))
  var fewest = Map.of_pairs([(marker.bits, 0)])
  for slips in 1..=2 * marker.size() + 2 {
    for word in fewest.keys().flat_map(reached => all_slips(reached)) {
      if word.size <= marker.size() + 2 and not fewest.has(word) { fewest[word] = slips }
    }
  }

  for word in all_words(marker.size() + each(-2..=2)) {
    expect fewest.get(word) == marker.slips_to(bit_list.to_number(word), word.size)
  }
}

test "the longest marker is found among other bits" {
  marker = Marker.new("0000111100110101")
  expect marker.slips_to(0b11_0000111100110101, 16) == 0
  expect marker.slips_to(0b11_0000111100110101, 18) == 2
}

test "one slip in a marker is found" {
  marker = Marker.new("001011")
  for received in all_slips(marker.bits) {
    expect marker.find_slip(received).map(found => found.undo(received)) == marker.bits
  }

  expect marker.find_slip(bits(each("001011", "11111", "0011", "1110000"))) is none
}
