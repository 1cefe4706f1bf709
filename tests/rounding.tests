// Checks what is kept and what is read back in exact arithmetic, for floats of every size.
import big { Integer }
import random
import thinner { Channel, Group, Keyframe, Reading, Track, interpolate, interpolate_track }
import ./helpers { kept_keyframes, kept_points, no_limit }

// A finite float, as a whole multiple of 2^-1127. Even the smallest is one.
fn exact(x: F64) -> Integer {
  (fraction, exponent) = x.frexp()
  digits = fraction.ldexp(53).to_int() else panic("the float is finite")
  Integer.from_int(digits).shl(exponent + 1074)
}

fn elapsed(from: Int, to: Int) -> Integer { Integer.from_int(to).sub_int(from) }

// The value at `time` on the line through two readings, multiplied by their span to avoid dividing.
fn scaled_line(start: Reading, end: Reading, time: Int) -> Integer {
  exact(start.value)
    .mul(elapsed(time, end.time))
    .add(exact(end.value).mul(elapsed(start.time, time)))
}

// Whether the line through two readings passes within `allowed` of a third.
fn is_near_line(start: Reading, end: Reading, reading: Reading, allowed: Integer) -> Bool {
  span = elapsed(start.time, end.time)
  miss = scaled_line(start, end, reading.time).sub(exact(reading.value).mul(span)).abs()
  miss.compare(allowed.mul(span)) <= 0
}

// Rounding may add 2^-50 of the sizes of the start, the reading and the tolerance, and 1e-300 for a
// slope that underflows.
fn rounding(start: Reading, reading: Reading, tolerance: F64) -> Integer {
  sizes = exact(start.value.abs()).add(exact(reading.value.abs())).add(exact(tolerance))
  sizes.shr(50).add(exact(1e-300))
}

// Checks the line between two points, and what `interpolate` gives back from it, which rounds
// again.
fn check_reproduced(start: Reading, end: Reading, dropped: Reading, tolerance: F64) {
  slack = rounding(start, dropped, tolerance)
  expect is_near_line(start, end, dropped, exact(tolerance).add(slack))

  value = interpolate([start, end], dropped.time) else panic("the time is between the points")
  miss = exact(value).sub(exact(dropped.value)).abs()
  expect miss.compare(exact(tolerance).add(slack.mul_int(2))) <= 0
}

// Whether a segment from `start` may stop short of `next`. Its line has to miss a reading in
// between, or come within rounding of that, unless their values are too far apart to subtract.
fn may_stop_short(readings: [Reading], start: Reading, next: Reading, tolerance: F64) -> Bool {
  if not (next.value - start.value).is_finite() { return true }
  readings.filter(reading => start.time < reading.time < next.time).any(skipped => {
    allowed = exact(tolerance).sub(rounding(start, skipped, tolerance))
    not (skipped.value - start.value).is_finite() or not is_near_line(start, next, skipped, allowed)
  })
}

// Thins the readings, and checks each one that's dropped or kept. Returns how many were dropped.
fn check_thinned(readings: [Reading], tolerance: F64) -> Int {
  points = kept_points(Channel.new(tolerance, no_limit), readings)
  for at, reading in readings {
    next = points.find_where(point => point.time >= reading.time) else panic("the last is kept")
    if points[next] == reading {
      expect interpolate(points, reading.time) == reading.value
      if next > 0 and readings.get(at + 1) is some(following) {
        expect may_stop_short(readings, points[next - 1], following, tolerance)
      }
    } else {
      check_reproduced(points[next - 1], points[next], reading, tolerance)
    }
  }

  readings.size - points.size
}

test "noisy ramps are thinned and reproduced at every scale" (seed: u64) {
  var rng = random.new(seed), readings = List<Reading>(), time = 0
  scale = (1.0).ldexp(if rng.chance(0.3) { -1040 } else { rng.between(-1074, 960) })
  base = scale * rng.normal().ldexp(rng.below(55))
  longest_wait = 1 << rng.below(57)
  rise = rng.normal() / F64(longest_wait)
  for _ in 0..30 {
    time += 1 + rng.below(longest_wait)
    readings.push(Reading { time, value: base + scale * (rise * F64(time) + rng.normal()) })
  }

  _ = check_thinned(readings, scale * 3.0 * rng.float())
}

// A sensor that's out of range may report a huge number, such as 9.9e37, among ordinary ones.
test "glitches of any size among ordinary readings are thinned and reproduced" (seed: u64) {
  var rng = random.new(seed), readings = List<Reading>()
  for time in 0..30 {
    glitch = (2.0 * rng.float() - 1.0).ldexp(rng.between(0, 1023))
    readings.push(Reading { time, value: if rng.chance(0.2) { glitch } else { rng.normal() } })
  }

  _ = check_thinned(readings, 3.0 * rng.float())
}

test "every four readings at the edges of the floats are thinned and reproduced" {
  set_time_limit(120s)
  huge = F64.max_value()
  edges = [-huge, -huge / 2.0, -1.0, 0.0, 5e-324, huge / 2.0, huge]
  tolerance = each(0.0, 1.0, huge / 2.0, huge)
  var dropped = 0
  for choice in 0..edges.size.pow(4) {
    readings = List.filled_by(4, time => {
      Reading { time, value: edges[choice / edges.size.pow(time) % edges.size] }
    })

    dropped += check_thinned(readings, tolerance)
  }

  expect dropped > 0
}

fn check_interpolated(start: Reading, end: Reading, time: Int) {
  value = interpolate([start, end], time) else panic("the time is between the points")
  found = Reading { time, value }
  expect value.is_finite() and is_near_line(start, end, found, rounding(start, found, 0.0))
}

// Checks the times beside each end, and one in each hundredth of the segment.
fn check_segment(start: Reading, end: Reading) {
  span = i128(end.time) - i128(start.time)
  for percent in 0..=100 {
    check_interpolated(start, end, Int(start.time + span * percent / 100))
  }

  check_interpolated(start, end, start.time + 1)
  check_interpolated(start, end, end.time - 1)
}

test "interpolate stays on the line where the values or the times are too far apart to subtract" {
  huge = F64.max_value()
  (first, last) = each((-huge, huge), (huge, -huge), (huge / 3.0, -huge), (0.0, huge), (7.0, -2.0))
  (from, to) = each(
    (0, 3),
    (-500, 500),
    (0, Int.max_value()),
    (-1, Int.max_value()),
    (Int.min_value(), Int.max_value()),
  )

  check_segment(Reading { time: from, value: first }, Reading { time: to, value: last })
}

// Half of these are so large that two of them can overflow.
fn any_value(edit rng: random.Rng) -> F64 {
  size = if rng.chance(0.5) { F64.max_value() } else { (1.0).ldexp(rng.between(-1074, 1023)) }
  size * (2.0 * rng.float() - 1.0)
}

test "interpolate stays on the line between any two points" (seed: u64) {
  var rng = random.new(seed)
  for _ in 0..20 {
    shift = if rng.chance(0.5) { 0 } else { rng.below(63) }
    times = List.filled_by(3, _ => Int.wrap(rng.next()) >> shift).sorted()
    if times[0] == times[2] { continue }
    start = Reading { time: times[0], value: any_value(edit rng) }
    check_interpolated(start, Reading { time: times[2], value: any_value(edit rng) }, times[1])
  }
}

fn reading_of(sample: Keyframe, i: Int) -> Reading {
  Reading { time: sample.time, value: sample.values[i] }
}

// Checks each group's distance from what's read back. Each of its values adds its own rounding.
fn check_distances(groups: [Group], start: Keyframe, dropped: Keyframe, found: [F64]) {
  var first = 0
  for group in groups {
    var squares = Integer.from_int(0), allowed = exact(group.tolerance)
    for i in first..first + group.size {
      miss = exact(found[i]).sub(exact(dropped.values[i]))
      squares = squares.add(miss.mul(miss))
      slack = rounding(reading_of(start, i), reading_of(dropped, i), group.tolerance)
      allowed = allowed.add(slack.mul_int(2))
    }

    expect squares.compare(allowed.mul(allowed)) <= 0
    first += group.size
  }
}

// Whether some value would let a channel with that value's part of the tolerance stop short.
fn track_may_stop_short(
  samples: [Keyframe],
  groups: [Group],
  start: Keyframe,
  next: Keyframe,
) -> Bool {
  parts =
    groups.flat_map(group => List.filled(group.size, group.tolerance / F64(group.size).sqrt()))
  for i, part in parts {
    readings = samples.map(sample => reading_of(sample, i))
    if may_stop_short(readings, reading_of(start, i), reading_of(next, i), part) { return true }
  }

  false
}

// Thins the samples, and checks each one that's dropped or kept. Returns how many were dropped.
fn check_track(samples: [Keyframe], groups: [Group]) -> Int {
  keyframes = kept_keyframes(Track.new(groups, no_limit), samples)
  for at, sample in samples {
    next = keyframes.find_where(kept => kept.time >= sample.time) else panic("the last is kept")
    found = interpolate_track(keyframes, sample.time) else panic("the first is kept")
    if keyframes[next].time == sample.time {
      expect keyframes[next] == sample and found == sample.values
      if next > 0 and samples.get(at + 1) is some(following) {
        expect track_may_stop_short(samples, groups, keyframes[next - 1], following)
      }
    } else {
      check_distances(groups, keyframes[next - 1], sample, found)
    }
  }

  samples.size - keyframes.size
}

test "groups of very different scales are thinned and reproduced together" (seed: u64) {
  var rng = random.new(seed), time = 0
  groups = List.filled_by(rng.between(1, 3), _ => {
    Group { size: rng.between(1, 4), tolerance: (1.0).ldexp(rng.between(-1074, 1020)) }
  })

  scales = groups.flat_map(group => List.filled(group.size, group.tolerance))
  noise = rng.float() / 2.0
  longest_wait = 1 << rng.below(57)
  samples = List.filled_by(20, _ => {
    time += 1 + rng.below(longest_wait)
    values = scales.map(scale => {
      if rng.chance(0.01) { any_value(edit rng) } else { scale * noise * rng.normal() }
    })

    Keyframe { time, values }
  })

  _ = check_track(samples, groups)
}

// A group is at its furthest when all of its values are at their limits at once.
test "a group whose values are all just inside or outside their limits is reproduced" {
  size = each(2, 3, 7, 1023)
  tolerance = each(1e-290, 0.05, 1e30, F64.max_value())
  (factor, dropped) = each((1.0 - 1e-10, 1), (1.0 + 1e-10, 0))
  heights = [0.0, tolerance / F64(size).sqrt() * factor, 0.0]
  samples = List.filled_by(3, time => Keyframe { time, values: List.filled(size, heights[time]) })
  expect check_track(samples, [Group { size, tolerance }]) == dropped
}
