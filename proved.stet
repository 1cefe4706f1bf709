// The package's main promise, from a channel's input to what `interpolate` gives back. This file is
// only here for its proofs.
import ./door { line_at, line_fits }
import ./thinner { Channel, Reading, interpolate }

// After a flush, the points reproduce each reading that the channel ever accepted. `at` picks the
// reading, and `largest` is a limit on the size of the channel's values.
pub proof fn points_reproduce_readings(channel: Channel, points: [Reading], at: Int, largest: F64) {
  require channel.is_flushed(), identical(points, channel.points), 0 <= at < channel.readings.size
  require every reading in channel.readings { reading.value.abs() <= largest }
  require largest <= 1e30, channel.tolerance <= 1e30

  spec reading = channel.readings[at]
  spec rounding = 1e-14 * (largest + largest + channel.tolerance) + 1e-29

  claim interpolate(points, reading.time) is some(value)
    and (value - reading.value).abs() <= channel.tolerance + rounding

  next = points.find_where(point => point.time >= reading.time) else return
  if points[next].time == reading.time {
    prove identical(points[next], reading)
    return
  }

  start = points[next - 1]
  prove line_fits(start, points[next], reading, channel.tolerance)
  prove start.value.abs() <= largest
  rounding_grows(start.value.abs(), reading.value.abs(), largest, channel.tolerance)
  prove line_at(start, points[next], reading.time).is_finite()
}

proof fn rounding_grows(first: F64, second: F64, largest: F64, tolerance: F64) {
  require 0.0 <= first <= largest, 0.0 <= second <= largest
  require largest <= 1e30, 0.0 <= tolerance <= 1e30

  spec exact = 1e-14 * (first + second + tolerance)
  spec limit = 1e-14 * (largest + largest + tolerance)

  claim tolerance + (exact + 1e-29) <= tolerance + (limit + 1e-29) <= 2e30
}
