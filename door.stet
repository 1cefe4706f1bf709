// The geometry of the swinging door: which lines from a point pass near the readings after it.

part proofs/door

import json { Json }
import ./history { Timed }

// One measurement. Its time is in any unit that you like, such as milliseconds or frames.
pub data Reading is Json { time: Int, value: F64 }

pub Reading is Timed {
  spec fn time(self) -> Int { @time }
}

// The slopes of the lines from a segment's start that fit every reading that it has skipped.
pub type Door { lowest: F64, highest: F64 }

// The door of a segment that has skipped nothing. It stops short of infinity, since a slope that
// has overflowed says nothing about where its line goes.
pub fn Door.wide_open() -> Door { Door { lowest: -F64.max_value(), highest: F64.max_value() } }

// Returns the door that's left if `skipped` has to be within `tolerance` of the line too.
pub fn Door.narrowed(self, start: Reading, skipped: Reading, tolerance: F64) -> Door {
  require is_span(start.time, skipped.time)

  // Times are subtracted as integers, since floats can't tell large timestamps apart.
  run = F64(skipped.time - start.time)
  rise = skipped.value - start.value
  Door {
    lowest: max(@lowest, (rise - tolerance) / run),
    highest: min(@highest, (rise + tolerance) / run),
  }
}

// Whether the line from `start` to `end` fits all that was skipped. The textbook method only asks
// whether some line does, and that's how it overshoots the tolerance.
pub fn Door.admits(self, start: Reading, end: Reading) -> Bool {
  require is_span(start.time, end.time)

  @lowest <= (end.value - start.value) / F64(end.time - start.time) <= @highest
}

// Whether `to` is after `from`, by no more than an Int holds.
pub fn is_span(from: Int, to: Int) -> Bool { 0 < i128(to) - i128(from) <= Int.max_value() }

// Claims are written in terms of these definitions, which are never compiled.

// The value at `time` on the straight line through two readings.
pub spec fn line_at(start: Reading, end: Reading, time: Int) -> F64 {
  require is_span(start.time, end.time), is_span(start.time, time)

  start.value + (end.value - start.value) / F64(end.time - start.time) * F64(time - start.time)
}

// The prover follows rounding only for floats that are far from overflowing. For the rest, there's
// `slope_fits`, and tests.
pub spec fn is_in_proved_range(start: Reading, dropped: Reading, tolerance: F64) -> Bool {
  start.value.abs() <= 1e30 and dropped.value.abs() <= 1e30 and 0.0 <= tolerance <= 1e30
}

// How much rounding may add to a channel's tolerance, for a dropped value and that of the point
// before it. README.md gives users this bound.
pub spec fn channel_rounding(start: F64, dropped: F64, tolerance: F64) -> F64 {
  1e-14 * (start.abs() + dropped.abs() + tolerance) + 1e-29
}

// Whether `found` is within the tolerance of `dropped`, up to rounding. `start` is the point before
// it.
pub spec fn is_close_enough(found: F64, start: Reading, dropped: Reading, tolerance: F64) -> Bool {
  if not is_in_proved_range(start, dropped, tolerance) { return true }
  rounding = channel_rounding(start.value, dropped.value, tolerance)
  (found - dropped.value).abs() <= tolerance + rounding
}

// Whether the line from `start` to `end` is within the tolerance of `dropped`, up to rounding.
pub spec fn line_fits(start: Reading, end: Reading, dropped: Reading, tolerance: F64) -> Bool {
  if not is_span(start.time, end.time) or not is_span(start.time, dropped.time) { return false }
  is_close_enough(line_at(start, end, dropped.time), start, dropped, tolerance)
}

// Whether that line is inside the tolerance of `skipped` by more than rounding could account for.
pub spec fn line_clearly_fits(
  start: Reading,
  end: Reading,
  skipped: Reading,
  tolerance: F64,
) -> Bool {
  if not is_span(start.time, end.time) or not is_span(start.time, skipped.time) { return false }
  if not is_in_proved_range(start, skipped, tolerance) { return false }
  rounding = channel_rounding(start.value, skipped.value, tolerance)
  (line_at(start, end, skipped.time) - skipped.value).abs() < tolerance - rounding
}

// Whether the door is at least as narrow as `skipped` needs it to be.
pub spec fn Door.allows_for(self, start: Reading, skipped: Reading, tolerance: F64) -> Bool {
  if not is_span(start.time, skipped.time) { return false }
  run = F64(skipped.time - start.time)
  rise = skipped.value - start.value
  (rise - tolerance) / run <= @lowest and @highest <= (rise + tolerance) / run
}

// The slope of the line through two readings. It isn't finite if their values are too far apart.
pub spec fn slope_between(start: Reading, end: Reading) -> F64 {
  require is_span(start.time, end.time)

  (end.value - start.value) / F64(end.time - start.time)
}

// Whether a line from `start` lies between those through the top and the bottom of the tolerance
// around `skipped`. Unlike `line_fits`, this has no slack, so it says something of a tolerance
// of 0.
pub spec fn slope_fits(start: Reading, slope: F64, skipped: Reading, tolerance: F64) -> Bool {
  if not is_span(start.time, skipped.time) { return false }
  run = F64(skipped.time - start.time)
  rise = skipped.value - start.value
  (rise - tolerance) / run <= slope <= (rise + tolerance) / run
}

pub spec fn Door.is_bounded(self) -> Bool {
  -F64.max_value() <= @lowest and @highest <= F64.max_value()
}

pub spec fn Door.is_open_to(self, slope: F64) -> Bool { @lowest <= slope <= @highest }
