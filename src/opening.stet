// Finds the few places in a capture where a packet's first block could start.
//
// Every frame starts with the sync word, so some of its stream's first bits are known. A place
// passes if a few slips turn those into the bits that are there. This is Wu and Manber's search for
// approximate matches, which takes a few steps for each bit, however large a block or a packet is.

import ./block
import ./frame { sync_word }
import ./slip { max_size_change }
import ./stream { StreamCode }

// The search has a bit of a u64 for each count of matched bits, from 0 to this.
const max_opening_size = 63

// How the stream in every packet starts. A bit is none if it varies.
data Opening { bits: List<Bool?>, max_slips: Size } where bits.size <= max_opening_size

// It allows for a slip in each block, and a garbled marker if there's one between them.
fn Opening.of(code: StreamCode) -> Opening {
  var bits = List<Bool?>(), block_count = 0
  for chunk in sync_word.chunks(code.block.payload_size) {
    if block_count > 0 { bits.append(code.marker.bits.map(bit => some(bit))) }
    if bits.size >= max_opening_size { break }
    bits.append(known_bits(code, chunk))
    block_count += 1
  }

  bits.truncate(max_opening_size)
  Opening { bits, max_slips: if block_count == 1 { 1 } else { block_count + max_size_change } }
}

fn known_bits(code: StreamCode, payload_start: [Bool]) -> List<Bool?> {
  if payload_start.size < code.block.payload_size { return block.opening_for(payload_start) }
  whole = code.block.encode(payload_start) catch _ { panic("these bits fill one block") }
  whole.map(bit => some(bit))
}

// The opening fits from index `at` with this many slips, and no fewer.
data Fit { at: Size, slips: Int }

// Returns those places, in order.
pub fn possible_starts(code: StreamCode, capture: [Bool]) -> List<Size> {
  expected = Opening.of(code)
  fits = expected.fits_in(capture)
  var starts = List<Size>()
  for index, fit in fits {
    // Any fit has an echo on each side, with one more slip. One slip is always tried even so, and
    // so is one flipped bit, which costs two.
    is_echo = [-1, 1].any(
      step => fits.get(index + step) is some(other)
        and other.at == fit.at + step
        and other.slips < fit.slips
    )
    is_flip = fit.slips == 2 and expected.flips_to(capture[fit.at..]) == 1
    if fit.slips <= 1 or is_flip or not is_echo { starts.push(fit.at) }
  }

  starts
}

// Counts the known bits that the first of these don't match.
fn Opening.flips_to(self, received: [Bool]) -> Size {
  var flips = 0
  for at, known in @bits {
    flips += Int(known is not none and received.get(at) != known)
  }

  flips
}

fn Opening.fits_in(self, capture: [Bool]) -> List<Fit> {
  size = @bits.size

  // For 0 and for 1, bit n says whether it agrees with the opening's nth bit from the end.
  var agrees = [u64(0); 2]
  for at, known in @bits {
    if known != true { agrees[0] |= u64(1) << (size - at) }
    if known != false { agrees[1] |= u64(1) << (size - at) }
  }

  // Bit n of matches[slips] says whether the opening's last n bits start at the current index,
  // with that many slips at most. The search runs backward, so that it finds starts and not ends.
  var matches = List.filled_by(@max_slips + 1, slips => (u64(2) << slips) - 1)
  var fits = List<Fit>()
  for at, bit in reverse capture {
    var after_slip: u64 = 1
    for edit matched in matches {
      before = matched
      matched = ((before <<% 1) & agrees[Int(bit)]) | after_slip

      // With one more slip, this bit could be extra, or one before it could have been dropped.
      after_slip = matched | before | (matched <<% 1)
    }

    if (matches[@max_slips] >> size) & 1 == 1 {
      fits.push(Fit { at, slips: matches.count(matched => (matched >> size) & 1 == 0) })
    }
  }

  fits.reverse()
  fits
}
