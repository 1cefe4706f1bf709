// The package's main promises: its points reproduce the readings, and none is wasted. This file is
// only here for its proofs.
import ./channel as single { appended }
import ./door {
  clear_line_is_admitted, is_in_proved_range, line_at, line_clearly_fits, line_fits, slope_between,
  slope_fits, slope_is_in_range,
}
import ./thinner { Channel, Reading, Thinner, interpolate, point_named }

// The ways for a user to get a channel's last point.
pub type Ending = flush | flush_all | flush_overdue(Int) | close

// Take a user who has stored the points that a channel has returned so far. However they end it,
// they then have points that reproduce each reading that it ever accepted.
pub fn ending_reproduces_readings(
  edit sensors: Thinner,
  name: Str,
  ending: Ending,
  edit stored: List<Reading>,
) {
  proved require sensors.is_open(name) and identical(stored, sensors.channel(name).points)
  proved require if ending is :flush_overdue(now) { sensors.channel(name).is_overdue_at(now) }

  spec channel = (old sensors).channel(name)

  claim succeeds
    and every reading in channel.readings { is_reproduced(stored, reading, channel.tolerance) }

  last = match ending {
    :flush => sensors.flush(name)
    :flush_all => find_point(sensors.flush_all(), name)
    :flush_overdue(now) => find_point(sensors.flush_overdue(now), name)
    :close => sensors.close(name)
  }

  if last is some(point) { stored.push(point) }
  prove every at, reading in channel.readings {
    is_reproduced(stored, reading, channel.tolerance)
  } by {
    points_reproduce_readings(channel, stored, at)
  }
}

fn find_point(points: [(Text, Reading)], name: Str) -> Reading? {
  claim identical(result, point_named(points, name))

  points[try points.find_where(pair => pair.0 == name)].1
}

// Whether `interpolate` gives a reading back: exactly if it's a point, and otherwise within the
// tolerance, up to rounding. Only the reading and the point before it count toward that rounding.
spec fn is_reproduced(points: [Reading], reading: Reading, tolerance: F64) -> Bool {
  value = interpolate(points, reading.time) else return false
  next = points.find_where(point => point.time >= reading.time) else return false
  if points[next].time == reading.time { return identical(value, reading.value) }
  start = points.get(next - 1) else return false
  if not is_in_proved_range(start, reading, tolerance) { return true }
  rounding = 1e-14 * (start.value.abs() + reading.value.abs() + tolerance) + 1e-29
  (value - reading.value).abs() <= tolerance + rounding
}

// A channel's points, with any reading that it holds back, reproduce each reading that it ever
// accepted. `at` picks the reading.
pub proof fn points_reproduce_readings(channel: Channel, points: [Reading], at: Int) {
  require identical(points, appended(channel.points, channel.held_back()))
  require 0 <= at < channel.readings.size

  spec reading = channel.readings[at]

  claim is_reproduced(points, reading, channel.tolerance)

  next = points.find_where(point => point.time >= reading.time) else return
  if points[next].time == reading.time {
    prove identical(points[next], reading)
    return
  }

  start = points[next - 1]
  if not is_in_proved_range(start, reading, channel.tolerance) { return }
  prove line_fits(start, points[next], reading, channel.tolerance)
  prove line_at(start, points[next], reading.time).is_finite()
}

// A reading costs the user no point if the silent interval allows, and the line to it from the
// latest point is clearly within the tolerance of every reading in between.
pub fn close_reading_makes_no_point(
  edit channel: Channel,
  start: Reading,
  next: Reading,
) -> Reading? {
  proved require identical(channel.points.last(), some(start))
  proved require channel.accepts(next.time, next.value),
    next.time - start.time <= channel.max_silence
  proved require start.value.abs() <= 1e30, next.value.abs() <= 1e30
  proved require every skipped in channel.readings {
    if skipped.time > start.time { line_clearly_fits(start, next, skipped, channel.tolerance) }
  }

  claim succeeds and result is none

  proof slope_is_in_range(start, next)
  prove every skipped in channel.readings {
    if skipped.time > start.time {
      slope_fits(start, slope_between(start, next), skipped, channel.tolerance)
    }
  } by {
    clear_line_is_admitted(start, next, skipped, channel.tolerance)
  }

  channel.add(next.time, next.value)
}

// Flushing what's overdue only brings a point forward. Once the next reading has come, a channel
// that was watched is just like one that was left alone, and has returned the same points.
pub fn overdue_flush_makes_no_extra_point(
  edit watched: Channel,
  edit left_alone: Channel,
  now: Int,
  next: Reading,
) {
  proved require identical(watched, left_alone)
  proved require watched.accepts(next.time, next.value), now <= next.time

  claim succeeds and identical(watched, left_alone)

  _ = watched.flush_overdue(now)
  _ = watched.add(next.time, next.value)
  _ = left_alone.add(next.time, next.value)
}
