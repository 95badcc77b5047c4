// Keeps the latest few numbers of a long series.
//
// It gains a slot with each push until it's full, so unused capacity takes no memory.

pub type Ring { slots: List<Int> = [], mask: Size, initial: Int, pushed: Size = 0 }

// Returns a ring that keeps at least `capacity` numbers, all of which start as `value`.
pub fn Ring.filled(capacity: Size, value: Int) -> Ring {
  Ring { mask: (1 << capacity.bit_width()) - 1, initial: value }
}

pub fn Ring.push(edit self, value: Int) {
  if @pushed <= @mask { @slots.push(value) } else { @slots[@pushed & @mask] = value }
  @pushed += 1
}

// Returns the latest number for 1, the one before it for 2, and so on up to the capacity.
pub fn Ring.back(self, distance: Size) -> Int {
  if distance > @pushed { @initial } else { @slots[(@pushed - distance) & @mask] }
}
