import random
import ./block { BlockCode }
import ./fixtures { code_for }
import ./helpers { damaged, random_bits, random_fault, with_flipped }

test "a large block's opening is the sync word, around its check bits" {
  opening = Opening.of(code_for(each(21, 64, 1 << 31)))
  shown = opening.bits.map(known => if known is some(bit) { "{Int(bit)}" } else { "?" })
  expect shown.join("") == "??1?110?0100110?000101101" and opening.max_slips == 1
}

// The fewest slips that turn the opening into the first few of these bits.
fn slips_from(opening: [Bool?], bits: [Bool]) -> Int {
  var row = List.filled_by(bits.size + 1, n => n)
  for known in opening {
    var next: List<Int> = [row[0] + 1]
    for n, bit in bits {
      next.push(if known != (not bit) { row[n] } else { min(row[n + 1], next[n]) + 1 })
    }

    row = next
  }

  row.min() else panic("a row isn't empty")
}

test "the fits agree with a plain edit distance, and each with one slip is a start" (seed: Int) {
  var rng = random.new(seed)
  for payload_size in [1 + rng.below(8), 9 + rng.below(16)] {
    code = code_for(payload_size)
    rest = random_bits(edit rng, sync_word.size.round_up(payload_size) - sync_word.size)
    sent = copy code.encode(sync_word + rest).first_items(70)
    faults = List.filled_by(rng.below(4), _ => random_fault(edit rng))
    capture = random_bits(edit rng, 5) + damaged(sent, faults)

    opening = Opening.of(code)
    fits =
      List.filled_by(capture.size, at => Fit { at, slips: slips_from(opening.bits, capture[at..]) })
    expect opening.fits_in(capture) == fits.filter(fit => fit.slips <= opening.max_slips)

    starts = possible_starts(code, capture)
    expect fits.all(fit => fit.slips > 1 or starts.has(fit.at))
  }
}

test "of an intact opening's echoes, only those with one slip are starts" {
  code = code_for(4)
  expect possible_starts(code, List.filled(30, false) + code.encode(sync_word)) == [29, 30, 31]
}

// A tiny first block can be all ones, and then it also fits from a nearby bit.
test "an opening with a flipped marker bit is a start, though its echo may fit better" {
  (payload_size, remainder) = each((1, 2), (2, 3), (3, 0), (1, 1), (8, 1))
  code = StreamCode.new(BlockCode.new(payload_size, remainder), each("001", "0101", "01011001"))
  marker = code.marker.bits
  sent = marker + code.encode(sync_word + [false; 4])
  for at in marker.size..70 {
    if at % (code.block.size() + marker.size) < marker.size {
      expect possible_starts(code, with_flipped(sent + sent, at)).has(marker.size)
    }
  }
}
