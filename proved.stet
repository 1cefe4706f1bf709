// The package's main promises: its points reproduce the readings, and none is wasted. This file is
// only here for its proofs.
import ./channel as single { appended }
import ./door {
  clear_line_is_admitted, line_at, line_clearly_fits, line_fits, slope_between, slope_fits,
  slope_is_in_range,
}
import ./thinner { Channel, Reading, Thinner, interpolate, point_named }

// The ways for a user to get a channel's last point.
pub type Ending = flush | flush_all | flush_overdue(Int) | close

// Take a user who has stored the points that a channel has returned so far. However they end it,
// they then have points that reproduce each reading that it ever accepted.
pub fn ending_reproduces_readings(
  edit sensors: Thinner,
  name: Str,
  ending: Ending,
  edit stored: List<Reading>,
  largest: F64,
) {
  proved require sensors.is_open(name) and identical(stored, sensors.channel(name).points)
  proved require is_within(sensors.channel(name), largest)
  proved require if ending is :flush_overdue(now) { sensors.channel(name).is_overdue_at(now) }

  spec channel = (old sensors).channel(name)

  claim succeeds and every reading in channel.readings {
    is_close(interpolate(stored, reading.time), reading.value, channel.tolerance, largest)
  }

  last = match ending {
    :flush => sensors.flush(name)
    :flush_all => find_point(sensors.flush_all(), name)
    :flush_overdue(now) => find_point(sensors.flush_overdue(now), name)
    :close => sensors.close(name)
  }

  if last is some(point) { stored.push(point) }
  prove every at, reading in channel.readings {
    is_close(interpolate(stored, reading.time), reading.value, channel.tolerance, largest)
  } by {
    points_reproduce_readings(channel, stored, at, largest)
  }
}

fn find_point(points: [(Text, Reading)], name: Str) -> Reading? {
  claim identical(result, point_named(points, name))

  points[try points.find_where(pair => pair.0 == name)].1
}

// Whether `largest` is a limit on the size of the channel's values, in the range that's proved.
spec fn is_within(channel: Channel, largest: F64) -> Bool {
  largest <= 1e30
    and channel.tolerance <= 1e30
    and every reading in channel.readings { reading.value.abs() <= largest }
}

// Whether a value was found, and is within the tolerance of the one that was read, up to rounding.
spec fn is_close(found: F64?, actual: F64, tolerance: F64, largest: F64) -> Bool {
  rounding = 1e-14 * (largest + largest + tolerance) + 1e-29
  found is some(value) and (value - actual).abs() <= tolerance + rounding
}

// A channel's points, with any reading that it holds back, reproduce each reading that it ever
// accepted. `at` picks the reading.
pub proof fn points_reproduce_readings(channel: Channel, points: [Reading], at: Int, largest: F64) {
  require identical(points, appended(channel.points, channel.held_back()))
  require 0 <= at < channel.readings.size, is_within(channel, largest)

  spec reading = channel.readings[at]

  claim is_close(interpolate(points, reading.time), reading.value, channel.tolerance, largest)

  next = points.find_where(point => point.time >= reading.time) else return
  if points[next].time == reading.time {
    prove identical(points[next], reading)
    return
  }

  start = points[next - 1]
  prove line_fits(start, points[next], reading, channel.tolerance)
  prove start.value.abs() <= largest
  rounding_grows(start.value.abs(), reading.value.abs(), largest, channel.tolerance)
  prove line_at(start, points[next], reading.time).is_finite()
}

proof fn rounding_grows(first: F64, second: F64, largest: F64, tolerance: F64) {
  require 0.0 <= first <= largest, 0.0 <= second <= largest
  require largest <= 1e30, 0.0 <= tolerance <= 1e30

  spec exact = 1e-14 * (first + second + tolerance)
  spec limit = 1e-14 * (largest + largest + tolerance)

  claim tolerance + (exact + 1e-29) <= tolerance + (limit + 1e-29) <= 2e30
}

// A reading costs the user no point if the silent interval allows, and the line to it from the
// latest point is clearly within the tolerance of every reading in between.
pub fn close_reading_makes_no_point(
  edit channel: Channel,
  start: Reading,
  next: Reading,
) -> Reading? {
  proved require identical(channel.points.last(), some(start))
  proved require channel.accepts(next.time, next.value),
    next.time - start.time <= channel.max_silence
  proved require start.value.abs() <= 1e30, next.value.abs() <= 1e30
  proved require every skipped in channel.readings {
    if skipped.time > start.time { line_clearly_fits(start, next, skipped, channel.tolerance) }
  }

  claim succeeds and result is none

  proof slope_is_in_range(start, next)
  prove every skipped in channel.readings {
    if skipped.time > start.time {
      slope_fits(start, slope_between(start, next), skipped, channel.tolerance)
    }
  } by {
    clear_line_is_admitted(start, next, skipped, channel.tolerance)
  }

  channel.add(next.time, next.value)
}
