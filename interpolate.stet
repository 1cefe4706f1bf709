// Reads values back from points and keyframes. This is a part, so that callers find its functions
// in thinner.
part of thinner

import ./door { is_span, line_at }
import ./history { is_in_order }

// Returns the value at `time` on the straight lines through one channel's points, which have to be
// in order of time. It's none before the first point and after the last.
pub fn interpolate(points: [Reading], time: Int) -> F64? {
  claim if is_in_order(points) {
    (result is not none)
      == (points.size > 0 and points[0].time <= time <= points[points.size - 1].time)
  }

  claim if is_in_order(points) {
    every point in points {
      if point.time == time { identical(result, some(point.value)) }
    }
  }

  claim if is_in_order(points) {
    every i in 1..points.size {
      if points[i - 1].time < time < points[i].time {
        result is some(value) and is_on_line(value, points[i - 1], points[i], time)
      }
    }
  }

  next = points.partition_point(point => point.time < time)
  end = try points.get(next)
  if end.time == time { return end.value }
  start = try points.get(next - 1)
  value_between(start, end, time)
}

// Returns all of a track's values at `time`, each as `interpolate` would. The keyframes have to be
// in order of time. It's none before the first, after the last, and between two that have different
// numbers of values.
pub fn interpolate_track(keyframes: [Keyframe], time: Int) -> List<F64>? {
  claim if keyframes.all(keyframe => keyframe.time < time)
      or keyframes.all(keyframe => keyframe.time > time) {
    result is none
  }

  claim if is_in_order(keyframes) {
    every keyframe in keyframes {
      if keyframe.time == time { identical(result, some(keyframe.values)) }
    }
  }

  claim if is_in_order(keyframes) {
    every at in 1..keyframes.size {
      if keyframes[at - 1].time < time < keyframes[at].time {
        is_read_between(result, keyframes[at - 1], keyframes[at], time)
      }
    }
  }

  next = keyframes.partition_point(keyframe => keyframe.time < time)
  end = try keyframes.get(next)
  if end.time == time { return end.values }
  start = try keyframes.get(next - 1)
  if start.values.size != end.values.size { return none }
  List.filled_by(end.values.size, i => value_between(start.reading(i), end.reading(i), time))
}

fn value_between(start: Reading, end: Reading, time: Int) -> F64 {
  require start.time < time < end.time

  claim is_on_line(result, start, end, time)

  if end.time.checked_sub(start.time) is some(span) {
    value = start.value + (end.value - start.value) / F64(span) * F64(time - start.time)
    if value.is_finite() { return value }
  }

  // The times or the values are so far apart that the usual formula overflows. Rounding could still
  // carry this one just past an end, which matters if that's the largest float.
  share = F64(i128(time) - i128(start.time)) / F64(i128(end.time) - i128(start.time))
  blend = start.value * (1.0 - share) + end.value * share
  min(max(blend, min(start.value, end.value)), max(start.value, end.value))
}

// Whether `value` is the one that the claims about tolerance speak of, unless that overflows.
spec fn is_on_line(value: F64, start: Reading, end: Reading, time: Int) -> Bool {
  if not is_span(start.time, end.time) or not is_span(start.time, time) { return true }
  if line_at(start, end, time).is_finite() { value == line_at(start, end, time) }
}

// Whether `found` has each value that a channel's points would give between two keyframes.
spec fn is_read_between(found: List<F64>?, start: Keyframe, end: Keyframe, time: Int) -> Bool {
  require start.time < time < end.time

  if start.values.size != end.values.size { return found is none }
  found is some(values) and values.size == end.values.size and every i, value in values {
    identical(value, value_between(start.reading(i), end.reading(i), time))
  }
}
