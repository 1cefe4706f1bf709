import random
import ./tests/helpers { kept_points, no_limit, readings_of }

// Thins values that were read at times 0, 1, 2 and so on, and returns the times of the points.
fn kept_times(values: [F64], tolerance: F64, max_silence: Int = 100) -> List<Int> {
  kept_points(Channel.new(tolerance, max_silence), readings_of(values)).map(point => point.time)
}

test "only the ends and the corners of straight lines are kept" {
  expect kept_times([], 0.0) == []
  expect kept_times([7.0], 0.0) == [0]
  expect kept_times([7.0, 7.0, 7.0, 7.0], 0.0) == [0, 3]
  expect kept_times([0.0, 1.0, 2.0, 3.0, 1.0, -1.0], 0.0) == [0, 3, 5]
}

test "a reading is dropped if it's exactly at the tolerance, and kept if it's beyond" {
  sign = each(1.0, -1.0)
  expect kept_times([0.0, sign * 0.5, 0.0], 0.5) == [0, 2]
  expect kept_times([0.0, sign * 0.500001, 0.0], 0.5) == [0, 1, 2]
}

// A flat line fits all of these, so the textbook's doors stay open. But the line to the last
// reading misses the second by 1.5.
test "a segment doesn't end at a reading whose own line misses one that was skipped" {
  expect kept_times([0.0, 1.0, -1.0], 1.0) == [0, 1, 2]
}

test "a reading that was skipped earlier still limits the line" {
  expect kept_times([0.0, 1.0, 0.0, 0.0, -0.5], 1.0) == [0, 3, 4]
}

test "a point comes with its own time and value, and a flush gives it only once" {
  var channel = Channel.new(0.5, 100)
  expect channel.flush() is none
  expect channel.add(10, 1.0) == Reading { time: 10, value: 1.0 }
  expect channel.flush() is none
  expect channel.add(20, 2.0) is none
  expect channel.add(30, 9.0) == Reading { time: 20, value: 2.0 }
  expect channel.flush() == Reading { time: 30, value: 9.0 }
  expect channel.flush() is none
  expect channel.add(30, 9.0) fails :not_later(30)
  expect channel.add(40, 9.0) is none
}

// A Channel has no `==`, because of the history that it has for its claims.
fn fields(channel: Channel) -> (F64, Int, Reading?, Reading?, Door) {
  (channel.tolerance, channel.max_silence, channel.anchor, channel.held, channel.door)
}

test "a refused reading changes nothing" {
  var channel = Channel.new(0.5, 100)
  count = each(0..4)
  for time in 0..count { _ = channel.add(time, 1.0) }

  before = channel
  expect channel.add(9, each(F64.nan(), F64.infinity(), -F64.infinity())) fails :not_finite
  if count > 0 {
    expect channel.add(count - each(1, 2), 5.0) fails :not_later(count - 1)
  }

  expect fields(channel) == fields(before)
}

test "a reading that's both not finite and too early is refused as not finite" {
  var channel = Channel.new(0.5, 100)
  _ = channel.add(5, 1.0)
  expect channel.add(each(4, 5), each(F64.nan(), F64.infinity())) fails :not_finite
}

test "a tolerance that's negative or isn't finite is refused" {
  expect Channel.new(each(-0.1, F64.nan(), F64.infinity()), 100) fails :tolerance
}

test "slopes that overflow aren't taken to be equal" {
  huge = each(F64.max_value(), -F64.max_value())
  expect kept_times([-huge, huge, huge], 1.0) == [0, 1, 2]
  expect kept_times([huge, huge, huge], 1.0) == [0, 2]
}

test "a reading isn't skipped if it's too far from its segment's start to subtract" {
  huge = F64.max_value()
  expect kept_times([-huge, huge / 2.0, 0.0], huge) == [0, 1, 2]
}

test "timestamps in nanoseconds lose no precision" {
  start = 1_800_000_000_000_000_000
  var channel = Channel.new(0.0, 100)
  _ = channel.add(start, 0.0)
  for step in 1..=5 { expect channel.add(start + step, F64(step)) is none }
  expect channel.add(start + 7, 6.0) == Reading { time: start + 5, value: 5.0 }
}

test "a flat stream has a point in each silent interval" {
  flat = List.filled(8, 1.0)
  expect kept_times(flat, 0.5, max_silence: 3) == [0, 3, 6, 7]
  expect kept_times(flat, 0.5, max_silence: each(0, 1)) == [0, 1, 2, 3, 4, 5, 6, 7]
}

test "a segment goes on for a million readings, at any size" {
  scale = each(1e-290, 0.001, 1e290)
  var wobbly_ramp = List.filled_by(1_000_000, i => scale * (F64(i) + 0.4 * F64(i % 2)))
  expect kept_times(wobbly_ramp, scale, no_limit) == [0, 999_999]

  // The spike is kept, with the readings on either side of it, and nothing else is.
  wobbly_ramp[700_000] += 10.0 * scale
  expect kept_times(wobbly_ramp, scale, no_limit) == [0, 699_999, 700_000, 700_001, 999_999]
}

test "a tolerance of 0 still drops all of a long flat stream" {
  flat = List.filled(100_000, each(0.0, 5e-324, -0.1, F64.max_value()))
  expect kept_times(flat, 0.0, no_limit) == [0, 99_999]
}

test "the readings on both sides of a long gap are kept" {
  var channel = Channel.new(0.5, 10)
  points = [0, 1, 2, 50, 51, 52].filter_map(time => channel.add(time, 1.0))
  expect points.map(point => point.time) == [0, 2, 50]
}

test "times can be further apart than an Int holds" {
  var channel = Channel.new(0.5, no_limit)
  times = [Int.min_value(), -2, -1, 0, Int.max_value()]
  points = times.filter_map(time => channel.add(time, 1.0))
  expect points.map(point => point.time) == [Int.min_value(), -1, 0]
}

test "a negative silent interval is refused" { expect Channel.new(0.5, -1) fails :max_silence }

test "a clock that's ahead of the readings makes extra points" {
  (lag, expected) = each((0, 3), (16, 31))
  var channel = Channel.new(0.5, 15), count = 0
  for time in 0..=30 {
    if channel.add(time, 1.0) is not none { count += 1 }
    if channel.flush_overdue(time + lag) is not none { count += 1 }
  }

  if channel.flush() is not none { count += 1 }
  expect count == expected
}

test "flicker is thinned by a tolerance a little above its swing, but not by one that equals it" {
  var rng = random.new(1)
  flicker = List.filled_by(1000, _ => if rng.chance(0.5) { 20.0 } else { 20.1 })
  expect kept_times(flicker, 0.1, no_limit).size > 400
  expect kept_times(flicker, 0.11, no_limit) == [0, 999]
}

test "noise on both sides of a value is thinned only by a tolerance above its whole swing" {
  noise = List.filled_by(1001, time => [19.9, 20.0, 20.1, 20.0][time % 4])
  expect kept_times(noise, 0.11, no_limit) == List.filled_by(501, i => 2 * i)
  expect kept_times(noise, 0.21, no_limit) == [0, 1000]
}

test "noise in any order is thinned by a tolerance a little above its swing" (levels: [u8]) {
  noise = levels.map(level => 19.9 + 0.2 * F64(level) / 255.0)
  expect kept_times(noise, 0.21, no_limit).size == min(noise.size, 2)
}

type Small = Int where 0 <= it <= 6

test "flushing what's overdue never changes the points" (silence: Small, steps: [(Small, Small)]) {
  var watched = Channel.new(1.0, silence), left_alone = Channel.new(1.0, silence), time = 0
  for (wait, level) in steps {
    time += 1 + wait
    early = watched.flush_overdue(time)
    on_time = watched.add(time, F64(level))
    expect early is none or on_time is none
    expect (early else on_time) == left_alone.add(time, F64(level))
  }
}

test "a tighter tolerance applies from the next reading, and can come before the first" {
  is_early = each(false, true)
  var channel = Channel.new(1.0, no_limit)
  if is_early { expect channel.change_settings(0.25, no_limit) is none }
  expect channel.add(0, 0.0) == Reading { time: 0, value: 0.0 }
  if not is_early { expect channel.change_settings(0.25, no_limit) is none }

  expect channel.add(1, 0.5) is none
  expect channel.add(2, 0.0) == Reading { time: 1, value: 0.5 }
  expect channel.flush() == Reading { time: 2, value: 0.0 }
  expect kept_times([0.0, 0.5, 0.0], 1.0, no_limit) == [0, 2]
}

test "a channel keeps its time and its latest point through a change" {
  var channel = Channel.new(0.25, no_limit)
  expect [0, 1, 2].filter_map(time => channel.add(time, 0.0)) == [Reading { time: 0, value: 0.0 }]
  expect channel.flush() == Reading { time: 2, value: 0.0 }
  expect channel.change_settings(1.0, no_limit) is none

  expect channel.add(2, 0.0) fails :not_later(2)
  expect channel.add(3, 0.5) is none
  expect channel.add(4, 0.0) is none
  expect channel.flush() == Reading { time: 4, value: 0.0 }
}

test "a longer silent interval counts from the point that the change makes" {
  var channel = Channel.new(1.0, 2)
  readings = readings_of(List.filled(11, 5.0))
  expect readings[..4].filter_map(given => channel.add(given.time, given.value)?.time) == [0, 2]
  expect channel.change_settings(1.0, 5) == readings[3]
  expect kept_points(channel, readings[4..]) == [readings[8], readings[10]]
}

test "changing a copy of a channel leaves the original alone" {
  var original = Channel.new(1.0, no_limit)
  for time in [0, 1] { _ = original.add(time, F64(time)) }

  var changed = copy original
  expect changed.change_settings(0.0, 0) == Reading { time: 1, value: 1.0 }
  expect original.add(2, 2.0) is none
  expect original.flush() == Reading { time: 2, value: 2.0 }
  expect changed.flush() is none
}

test "a change hands over the reading that's held back, and more changes cost nothing" {
  (tolerance, max_silence) = each((0.1, 100), (2.0, 100), (0.5, 10), (0.5, no_limit))
  var channel = Channel.new(0.5, 100)
  for time in [0, 60] { _ = channel.add(time, 1.0) }

  expect channel.change_settings(tolerance, max_silence) == Reading { time: 60, value: 1.0 }
  expect (channel.tolerance, channel.max_silence) == (tolerance, max_silence)
  expect channel.change_settings(0.5, 100) is none
  expect channel.add(each(30, 60), 1.0) fails :not_later(60)
  expect channel.flush() is none
}

test "the settings that a channel already has do nothing" {
  (opened, given) = each((1.0, 1.0), (0.0, -0.0), (-0.0, 0.0))
  var channel = Channel.new(opened, no_limit), times = List<Int>()
  for time in 0..100 {
    if channel.add(time, 7.0) is some(point) { times.push(point.time) }
    expect channel.change_settings(given, no_limit) is none
  }

  if channel.flush() is some(point) { times.push(point.time) }
  expect times == [0, 99] and channel.tolerance.bits() == opened.bits()
}

test "a change is refused for its tolerance and then its interval, and changes nothing" {
  var channel = Channel.new(0.5, 100)
  for time in 0..each(0..4) { _ = channel.add(time, 1.0) }

  before = channel
  tolerance = each(-5e-324, F64.nan(), F64.infinity())
  expect channel.change_settings(tolerance, each(-1, 10, 100)) fails :tolerance
  expect channel.change_settings(each(0.25, 0.5), -1) fails :max_silence
  expect fields(channel) == fields(before)
}

test "a change moves the points after it, as a flush does" {
  values = [0.0, 0.0, 2.0, 2.0, 2.0]
  expect kept_times(values, 1.0) == [0, 4]

  is_change = each(false, true)
  var channel = Channel.new(1.0, 100), times = List<Int>()
  for time, value in values {
    if channel.add(time, value) is some(point) { times.push(point.time) }
    if time == 1 {
      point = if is_change { channel.change_settings(1.0, 200) } else { channel.flush() }
      expect point?.time == 1
    }
  }

  expect times == [0, 3] and channel.flush()?.time == 4
}
