// Why comparing slopes is enough to keep a line within the tolerance, with rounding counted.
part of door

pub proof fn admitted_line_fits(
  door: Door,
  start: Reading,
  end: Reading,
  skipped: Reading,
  tolerance: F64,
) {
  require is_span(start.time, end.time), door.admits(start, end)

  claim if door.allows_for(start, skipped, tolerance) { line_fits(start, end, skipped, tolerance) }

  if not door.allows_for(start, skipped, tolerance) { return }
  if not is_in_proved_range(start, skipped, tolerance) { return }

  // The lines along the door's two edges both fit, and the actual line lies between them.
  run = F64(skipped.time - start.time)
  low = (skipped.value - start.value - tolerance) / run
  high = (skipped.value - start.value + tolerance) / run
  actual = (end.value - start.value) / F64(end.time - start.time)
  span_as_float(skipped.time - start.time)
  edges_fit(start.value, skipped.value, tolerance, run)
  misses_in_order(start.value, skipped.value, low, actual, high, run)
}

// The converse: comparing slopes turns away no line that's clearly within the tolerance.
pub proof fn clear_line_is_admitted(
  start: Reading,
  end: Reading,
  skipped: Reading,
  tolerance: F64,
) {
  require line_clearly_fits(start, end, skipped, tolerance), end.value.abs() <= 1e30

  claim slope_fits(start, slope_between(start, end), skipped, tolerance)

  // The lines along the door's two edges only just fit, so one that's outside them is no better.
  run = F64(skipped.time - start.time)
  low = (skipped.value - start.value - tolerance) / run
  high = (skipped.value - start.value + tolerance) / run
  actual = slope_between(start, end)
  span_as_float(skipped.time - start.time)
  slope_is_in_range(start, end)
  edges_fit(start.value, skipped.value, tolerance, run)
  edges_only_just_fit(start.value, skipped.value, tolerance, run)
  if actual < low {
    misses_in_order(start.value, skipped.value, actual, low, low, run)
  }

  if actual > high {
    misses_in_order(start.value, skipped.value, high, high, actual, run)
  }
}

pub proof fn slope_is_in_range(start: Reading, end: Reading) {
  require is_span(start.time, end.time), start.value.abs() <= 1e30, end.value.abs() <= 1e30

  claim slope_between(start, end).abs() <= 4e30

  span_as_float(end.time - start.time)
}

proof fn edges_only_just_fit(from: F64, target: F64, tolerance: F64, run: F64) {
  require from.abs() <= 1e30, target.abs() <= 1e30, 0.0 <= tolerance <= 1e30, 1.0 <= run <= 2e19

  spec low = (target - from - tolerance) / run
  spec high = (target - from + tolerance) / run
  spec least = tolerance - channel_rounding(from, target, tolerance)

  claim from + low * run - target <= -least
  claim from + high * run - target >= least
}

proof fn span_as_float(span: Int) {
  require 1 <= span <= Int.max_value()

  claim 1.0 <= F64(span) <= 2e19
}

proof fn edges_fit(from: F64, target: F64, tolerance: F64, run: F64) {
  require from.abs() <= 1e30, target.abs() <= 1e30, 0.0 <= tolerance <= 1e30, 1.0 <= run <= 2e19

  spec low = (target - from - tolerance) / run
  spec high = (target - from + tolerance) / run
  spec allowed = tolerance + channel_rounding(from, target, tolerance)

  claim (from + low * run - target).abs() <= allowed
  claim (from + high * run - target).abs() <= allowed
  claim low.abs() <= 4e30 and high.abs() <= 4e30
}

// Rounding never puts a steeper line below a shallower one.
proof fn misses_in_order(from: F64, target: F64, low: F64, actual: F64, high: F64, run: F64) {
  require from.abs() <= 1e30, target.abs() <= 1e30, 1.0 <= run <= 2e19
  require -4e30 <= low <= actual <= high <= 4e30

  claim from + low * run - target <= from + actual * run - target <= from + high * run - target
}
