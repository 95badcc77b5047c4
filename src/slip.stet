// A slip is one dropped or extra bit. It's the only kind of damage that's repaired inside a block.

pub type SlipKind = dropped | extra

// `at` indexes the bits as they were received. A dropped bit belongs just before that index, and an
// extra bit is at it. Every place in a run of equal bits gives the same repair, so a decoder names
// the first of them that's in the damaged block or marker.
pub data Slip { kind: SlipKind, at: Size, bit: Bool }

pub Slip is Shown {
  fn text(self) -> Text {
    match @kind {
      :dropped => "dropped {Int(@bit)} before bit {@at}"
      :extra => "extra {Int(@bit)} at bit {@at}"
    }
  }
}

// Whether this slip could have left these bits.
pub fn Slip.is_possible_in(self, received: [Bool]) -> Bool {
  match @kind {
    :dropped => @at <= received.size
    :extra => @at < received.size and received[@at] == @bit
  }
}

// Returns the bits as they were before this slip.
pub fn Slip.undo(self, received: [Bool]) -> List<Bool> {
  require @is_possible_in(received)
  claim result == @undone(received)

  match @kind {
    :dropped => received[..@at] + [@bit] + received[@at..]
    :extra => received[..@at] + received[@at + 1..]
  }
}

// Returns one bit of what `undo` would return, without building the rest.
pub inline fn Slip.original_bit(self, received: [Bool], at: Size) -> Bool {
  claim if @is_possible_in(received) and at < @undone(received).size {
    result == @undone(received)[at]
  }

  if at < @at { return received[at] }
  match @kind {
    :dropped => if at == @at { @bit } else { received[at - 1] }
    :extra => received[at + 1]
  }
}

// In a stream, a block or a marker is looked for at up to this many bits from its own size. Two
// slips can't be repaired, but knowing of them keeps them from being misread as one in a block and
// one in the marker beside it.
pub const max_size_change = 2

// What `undo` returns, for use in claims.
pub spec fn Slip.undone(self, received: [Bool]) -> [Bool] {
  if not @is_possible_in(received) { return received }
  if @kind is :extra {
    received[..@at] + received[@at + 1..]
  } else {
    received[..@at] + [@bit] + received[@at..]
  }
}
