// Repairs a block anywhere in a capture, in a few steps however large it is.
//
// A message can seem to hold a packet's start every few bits, so reading a whole block from each
// would be far too slow. A tally has running totals, from which any block's sums can be worked out.

import ./block { BlockCode, Unrepairable }
import ./checksum { Clue, Sums }
import ./packed { Packed }
import ./slip { Slip, SlipKind }
import ./span { Span }

const word_size = 64

// Mask n has the bits whose index in a word has bit n set.
const index_masks: [u64; 6] = [
  0xaaaa_aaaa_aaaa_aaaa, 0xcccc_cccc_cccc_cccc, 0xf0f0_f0f0_f0f0_f0f0,
  0xff00_ff00_ff00_ff00, 0xffff_0000_ffff_0000, 0xffff_ffff_0000_0000,
]

// How many ones come before some index, and the sum of their indexes. That sum may wrap in a huge
// capture, which leaves the difference across one block exact.
data Totals { ones: Int, indexes: Int }

// The first bit is the least significant.
data Word { bits: u64, before: Totals }

// It keeps the capture in three shapes, since each is quick for one job. The two that it owns take
// half a byte for each bit.
pub type Tally {
  code: BlockCode,

  // The caller's own bits, since the block code's checks take a slice of those.
  capture: [Bool],

  // Eight to a byte, as in a frame, to copy a run of payload or read a marker in one go.
  pub readonly packed: Packed,

  // Sixty-four to a word, beside the totals so far, to add up the ones before any index.
  words: List<Word>,
}

pub fn Tally.new(code: BlockCode, capture: [Bool]) -> Tally {
  packed = Packed.of(capture)
  var words = List<Word>(), before = Totals { ones: 0, indexes: 0 }
  for start in 0..=capture.size by word_size {
    word = packed.bytes[start / 8..].load_le64_padded().swap_bytes().reverse_bits()
    words.push(Word { bits: word, before })
    before = before.after(word, start)
  }

  Tally { code, capture, packed, words }
}

// Returns the repair that `BlockCode.decode` would make to these bits, or fails if it would.
pub inline fn Tally.repair_of(self, extent: Span) -> Slip? fails Unrepairable {
  repair = match extent.size() - @code.size() {
    0 if @code.checksum.shortfall(@sums_of(extent).positions) == 0 => none
    -1 => some(@slip_in(extent, :dropped) else fail Unrepairable {})
    1 => some(@slip_in(extent, :extra) else fail Unrepairable {})
    else => fail Unrepairable {}
  }

  if not @code.has_valid_checks(@capture[extent.start..extent.end], repair) { fail Unrepairable {} }
  repair
}

// Adds the first `count` bits of a block's payload. The block has to be one that can be repaired.
pub fn Tally.copy_payload(self, extent: Span, count: Size, edit payload: Packed) {
  require count <= @code.payload_size

  repair = @repair_of(extent) catch _ { panic("the block can be repaired") }
  full_size = payload.size + count

  // Each run of payload starts at an index that's a power of two, just after a check bit.
  var start = 2
  while payload.size < full_size {
    end = start + min(start - 1, full_size - payload.size)
    @copy_run(extent.start, repair, Span { start, end }, edit payload)
    start *= 2
  }
}

// Adds some of the bits that were sent for the block at index `first`. `run` counts those bits.
fn Tally.copy_run(self, first: Size, repair: Slip?, run: Span, edit payload: Packed) {
  var start = first + run.start, end = first + run.end
  if repair is some(slip) and slip.at < run.end {
    if slip.at >= run.start {
      payload.extend(@packed, start, first + slip.at)
      if slip.kind is :dropped { payload.push(slip.bit) }
      start = first + slip.at + Int(slip.kind is :dropped)
    }

    shift = if slip.kind is :dropped { -1 } else { 1 }
    start += shift
    end += shift
  }

  payload.extend(@packed, start, end)
}

fn Tally.slip_in(self, extent: Span, kind: SlipKind) -> Slip? {
  received = @capture[extent.start..extent.end]
  clue = @code.checksum.clue(kind, received, @sums_of(extent))
  found = Slip { kind, at: @place_of(clue, extent), bit: clue.bit }
  if found.is_possible_in(received) { found } else { none }
}

// Returns the first index in a block that has enough opposite bits before it, by binary search.
fn Tally.place_of(self, clue: Clue, extent: Span) -> Size {
  earlier_ones = @ones_before(extent.start)
  var place = 0, choices = extent.size() + 1
  while choices > 1 {
    half = choices / 2
    last = place + half - 1
    ones = @ones_before(extent.start + last) - earlier_ones
    opposites = if clue.bit { last - ones } else { ones }
    place += half * Int(opposites < clue.opposites_before)
    choices -= half
  }

  place
}

inline fn Tally.sums_of(self, extent: Span) -> Sums {
  before = @totals_before(extent.start)
  after = @totals_before(extent.end)
  ones = after.ones - before.ones
  Sums { ones, positions: after.indexes -% before.indexes -% ones *% (extent.start - 1) }
}

fn Tally.totals_before(self, at: Size) -> Totals {
  word = @word_before(at)
  word.before.after(word.bits, at - at % word_size)
}

fn Tally.ones_before(self, at: Size) -> Int {
  word = @word_before(at)
  word.before.ones + word.bits.count_ones()
}

// Returns the word that has this index, without its bits from there on.
fn Tally.word_before(self, at: Size) -> Word {
  word = @words[at / word_size]
  Word { ..word, bits: word.bits & ((u64(1) << (at % word_size)) - 1) }
}

// Adds the bits of a word that starts at this index.
fn Totals.after(self, bits: u64, start: Size) -> Totals {
  var indexes = start * bits.count_ones()
  for n, mask in index_masks { indexes += (bits & mask).count_ones() << n }
  Totals { ones: @ones + bits.count_ones(), indexes: @indexes +% indexes }
}
