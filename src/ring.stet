// Keeps the latest few numbers of a long series.

pub type Ring { slots: List<Int>, pushed: Int = 0 } where slots.size.is_power_of_two()

// Returns a ring that keeps at least `capacity` numbers, all of which start as `value`.
pub fn Ring.filled(capacity: Size, value: Int) -> Ring {
  Ring { slots: List.filled(1 << capacity.bit_width(), value) }
}

pub fn Ring.push(edit self, value: Int) {
  @slots[@pushed & (@slots.size - 1)] = value
  @pushed += 1
}

// Returns the latest number for 1, the one before it for 2, and so on up to the capacity.
pub fn Ring.back(self, distance: Size) -> Int { @slots[(@pushed - distance) & (@slots.size - 1)] }
