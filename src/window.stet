// Slides along a stream, and says how many slips it would take for a block to end where it is.
//
// The search asks this at every bit, so decoding a block each time would take as many steps for
// each bit as a block has. A window keeps its sums up to date as it moves instead.

import ./block { BlockCode }
import ./checksum { Clue, Sums }
import ./ring { Ring }
import ./slip { Slip, SlipKind }

pub type Window {
  code: BlockCode,
  received: [Bool],
  end: Size = 0,

  // The sums of the bits before `end`, as far back as a block that has dropped a bit would reach.
  // Before the stream's start, those are taken to be zeros.
  sums: Sums = Sums { ones: 0, positions: 0 },

  // For 0 and for 1, the index after each of the latest such bits.
  places: [Ring; 2],
}

pub fn Window.new(code: BlockCode, received: [Bool]) -> Window {
  places = Ring.filled(code.size() + 1, 0)
  Window { code, received, places: [places, places] }
}

// Moves on by one bit.
pub fn Window.advance(edit self) {
  width = @code.size() - 1
  entering = @received[@end]
  leaving = @end >= width and @received[@end - width]
  @sums = @sums.slid(width, leaving, entering)
  @end += 1
  @places[Int(entering)].push(@end)
}

// Returns how many slips a block must have had to become the last `size` bits. That's exact for 0
// and 1. Beyond those, it's the fewest that the size allows.
pub inline fn Window.slips_to(self, size: Size) -> Int {
  bits = @received[@end - size..@end]
  match size - @code.size() {
    0 => if @is_intact(bits) { 0 } else { 2 }
    -1 => if @has_one_slip(:dropped, bits, @sums) { 1 } else { 3 }
    1 => if @has_one_slip(:extra, bits, @sums.behind(bits[1]).behind(bits[0])) { 1 } else { 3 }
    else => (size - @code.size()).abs()
  }
}

inline fn Window.is_intact(self, bits: [Bool]) -> Bool {
  @code.checksum.shortfall(@sums.behind(bits[0]).positions) == 0
    and @code.has_valid_checks(bits, none)
}

inline fn Window.has_one_slip(self, kind: SlipKind, bits: [Bool], sums: Sums) -> Bool {
  clue = @code.checksum.clue(kind, bits, sums)
  found = Slip { kind, at: @place_of(clue, bits.size, sums), bit: clue.bit }
  found.is_possible_in(bits) and @code.has_valid_checks(bits, found)
}

// Returns the index that a clue points to, among the last `size` bits.
inline fn Window.place_of(self, clue: Clue, size: Size, sums: Sums) -> Size {
  if clue.opposites_before == 0 { return 0 }
  opposites = if clue.bit { size - sums.ones } else { sums.ones }
  @places[Int(not clue.bit)].back(opposites - clue.opposites_before + 1) - (@end - size)
}
