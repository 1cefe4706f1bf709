// The geometry of the swinging door: which lines from a point pass near the readings after it.

// One measurement. Its time is in any unit that you like, such as milliseconds or frames.
pub data Reading { time: Int, value: F64 }

// The slopes of the lines from a segment's start that fit every reading that it has skipped.
pub type Door { lowest: F64, highest: F64 }

// The door of a segment that has skipped nothing. It stops short of infinity, since a slope that
// has overflowed says nothing about where its line goes.
pub fn Door.wide_open() -> Door { Door { lowest: -F64.max_value(), highest: F64.max_value() } }

// Returns the door that's left if `skipped` has to be within `tolerance` of the line too.
pub fn Door.narrowed(self, start: Reading, skipped: Reading, tolerance: F64) -> Door {
  Door {
    lowest: max(@lowest, slope(start, skipped, -tolerance)),
    highest: min(@highest, slope(start, skipped, tolerance)),
  }
}

// Whether the line from `start` to `end` fits all that was skipped. The textbook method only asks
// whether some line does, and that's how it overshoots the tolerance.
pub fn Door.admits(self, start: Reading, end: Reading) -> Bool {
  @lowest <= slope(start, end, 0.0) <= @highest
}

// The slope of the line from `start` that passes `offset` above `end`.
fn slope(start: Reading, end: Reading, offset: F64) -> F64 {
  (end.value - start.value + offset) / F64(elapsed(start.time, end.time))
}

// Times are subtracted as integers, since floats can't tell large timestamps apart. Two of them can
// be further apart than an Int holds.
pub fn elapsed(from: Int, to: Int) -> i128 { i128(to) - i128(from) }
