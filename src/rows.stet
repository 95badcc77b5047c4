// Finds a stream's intact rows, whether or not a best reading has them.
//
// An intact row is three blocks and the two markers between them, just as the encoder would write
// them. It may start at any bit.

import ./block { BlockCode }
import ./layout { is_row, is_row_block }

// Says of each index whether a block of an intact row starts there.
pub fn block_starts(code: BlockCode, marker: [Bool], received: [Bool]) -> List<Bool> {
  claim are_block_starts(code, marker, received, result)

  is_intact = code.intact_starts(received)
  period = code.size() + marker.size
  var starts = List.filled(received.size, false)
  for first in 0..received.size - 2 * period {
    invariant every start in 0..received.size {
      starts[start]
        == ((start < first and is_row(code, marker, received, start))
          or (start - period < first and is_row(code, marker, received, start - period))
          or (start - 2 * period < first and is_row(code, marker, received, start - 2 * period)))
    }

    proof layout.row_has_five_segments(code, marker, received, first)
    second = first + period
    third = second + period
    if is_intact[first]
        and is_intact[second]
        and is_intact[third]
        and received[first + code.size()..second] == marker
        and received[second + code.size()..third] == marker {
      starts[first] = true
      starts[second] = true
      starts[third] = true
    }
  }

  starts
}

// Whether `starts` marks each block of an intact row, and nothing else. It's for use in claims.
pub spec fn are_block_starts(
  code: BlockCode,
  marker: [Bool],
  bits: [Bool],
  starts: [Bool],
) -> Bool {
  starts.size == bits.size
    and every start in 0..bits.size { starts[start] == is_row_block(code, marker, bits, start) }
}
