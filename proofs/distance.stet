// Why a limit on each of a group's values keeps the group's distance within its tolerance, with
// rounding counted.
part of proved

// How far one value of a group can be off: its part of the tolerance, and a channel's rounding for
// values up to `scale`.
spec fn value_limit(tolerance: F64, size: Int, scale: F64) -> F64 {
  require 1 <= size <= 1024

  tolerance / F64(size).sqrt() + (3e-14 * (tolerance + scale) + 2e-28)
}

// Values that are each within their limit are within the tolerance together, up to rounding.
proof fn limits_bound_distance(
  found: [F64],
  recorded: [F64],
  from: Int,
  size: Int,
  tolerance: F64,
  scale: F64,
) {
  require 0 <= from, 1 <= size <= 1024, from + size <= found.size, from + size <= recorded.size
  require 0.0 <= tolerance <= 1e25, 0.0 <= scale <= 1e25
  require every i in from..from + size {
    (found[i] - recorded[i]).abs() <= value_limit(tolerance, size, scale)
  }

  claim distance(found, recorded, from, from + size) <= tolerance + group_rounding(tolerance, scale)

  // The distance is at most the limit times the square root of the size, which undoes the division.
  limit = value_limit(tolerance, size, scale)
  squares_are_bounded(found, recorded, from, from + size, limit)
  root_is_bounded(squared_misses(found, recorded, from, from + size), F64(size), limit)
}

proof fn squares_are_bounded(found: [F64], recorded: [F64], from: Int, to: Int, limit: F64) {
  require 0 <= from <= to <= from + 1024, to <= found.size, to <= recorded.size
  require 1.5e-28 <= limit <= 1e26
  require every i in from..to { (found[i] - recorded[i]).abs() <= limit }

  claim 0.0
    <= squared_misses(found, recorded, from, to)
    <= F64(to - from) * (limit * limit) * (1.0 + 1e-11)

  if from == to { return }
  squares_are_bounded(found, recorded, from, to - 1, limit)
  miss = found[to - 1] - recorded[to - 1]
  square_is_bounded(miss, limit)
  one_more_square(
    squared_misses(found, recorded, from, to - 1),
    to - 1 - from,
    miss * miss,
    limit * limit,
  )
}

proof fn square_is_bounded(miss: F64, limit: F64) {
  require 1.5e-28 <= limit <= 1e26, miss.abs() <= limit

  claim 0.0 <= miss * miss <= limit * limit and 1e-56 <= limit * limit <= 1e54
}

// The bound's 1e-11 leaves room for a rounding in each of up to 1,024 additions.
proof fn one_more_square(sum: F64, count: Int, square: F64, most: F64) {
  require 0 <= count <= 1024, 1e-56 <= most <= 1e54, 0.0 <= square <= most
  require 0.0 <= sum <= F64(count) * most * (1.0 + 1e-11)

  claim 0.0 <= sum + square <= F64(count + 1) * most * (1.0 + 1e-11)
}

proof fn root_is_bounded(sum: F64, count: F64, limit: F64) {
  require 1.0 <= count <= 1024.0, 1.5e-28 <= limit <= 1e26
  require 0.0 <= sum <= count * (limit * limit) * (1.0 + 1e-11)

  claim sum.sqrt() <= count.sqrt() * limit * (1.0 + 1e-11)
}

// What a channel promises of a value is within that value's limit.
proof fn channel_keeps_limit(start: F64, value: F64, tolerance: F64, size: Int, scale: F64) {
  require 1 <= size <= 1024, 0.0 <= tolerance <= 1e25, 0.0 <= scale <= 1e25
  require start.abs() <= scale, value.abs() <= scale

  spec part = tolerance / F64(size).sqrt()

  claim 0.0 <= part <= 1e30
  claim part + channel_rounding(start, value, part) <= value_limit(tolerance, size, scale)
}

// The tolerance that the value at index `i` had when the sample at index `at` was given.
spec fn tolerance_of(track: Track, at: Int, i: Int) -> F64 {
  require 0 <= at < track.samples.size, 0 <= i < track.size()

  track.channel(i).given_under[at].tolerance
}

// The value at index `i` of a dropped sample is read back as its own channel promises.
proof fn value_is_reproduced(track: Track, keyframes: [Keyframe], at: Int, next: Int, i: Int) {
  require identical(keyframes, appended(track.keyframes, track.held_back()))
  require 0 <= at < track.samples.size, 1 <= next < keyframes.size, 0 <= i < track.size()
  require is_in_order(keyframes)
  require keyframes[next - 1].time < track.samples[at].time < keyframes[next].time

  spec sample = track.samples[at]
  spec start = keyframes[next - 1]
  spec channel = track.channel(i)
  spec tolerance = tolerance_of(track, at, i)

  claim interpolate_track(keyframes, sample.time) is some(found)
    and is_close_enough(found[i], start.reading(i), sample.reading(i), tolerance)

  end = keyframes[next]
  prove identical(channel.readings[at], sample.reading(i))
  prove identical(channel.points[next - 1], start.reading(i))
  prove line_fits(start.reading(i), end.reading(i), sample.reading(i), tolerance)
  if not is_in_proved_range(start.reading(i), sample.reading(i), tolerance) { return }
  prove line_at(start.reading(i), end.reading(i), sample.time).is_finite()
}

// If each value of the sample at index `at` is, then its group at index `which` is within its
// tolerance by distance.
proof fn group_is_reproduced(track: Track, found: [F64], start: Keyframe, at: Int, which: Int) {
  require 0 <= at < track.samples.size, 0 <= which < track.given_under[at].groups.size
  require found.size == start.values.size == track.size()
  require every i in 0..track.size() {
    is_close_enough(
      found[i],
      start.reading(i),
      track.samples[at].reading(i),
      tolerance_of(track, at, i),
    )
  }

  spec sample = track.samples[at]
  spec group = track.given_under[at].groups[which]
  spec from = first_value(track.given_under[at].groups, which)
  spec to = from + group.size

  claim 0 <= from <= to <= found.size
  claim every scale: F64 {
    if is_scale_of(scale, start, sample, from, to) and group.tolerance <= 1e25 {
      distance(found, sample.values, from, to)
        <= group.tolerance + group_rounding(group.tolerance, scale)
    }
  } by {
    prove every i in from..to {
      (found[i] - sample.values[i]).abs() <= value_limit(group.tolerance, group.size, scale)
    } by {
      prove tolerance_of(track, at, i) == group.tolerance / F64(group.size).sqrt()
      channel_keeps_limit(start.values[i], sample.values[i], group.tolerance, group.size, scale)
    }

    limits_bound_distance(found, sample.values, from, group.size, group.tolerance, scale)
  }
}
