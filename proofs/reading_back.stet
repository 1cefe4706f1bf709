// Why what a channel or a track claims of its history is enough to read everything back.
part of proved

// A channel's points, with any reading that it holds back, reproduce each reading that it ever
// accepted. `at` picks the reading.
pub proof fn points_reproduce_readings(channel: Channel, points: [Reading], at: Int) {
  require identical(points, appended(channel.points, channel.held_back()))
  require 0 <= at < channel.readings.size

  spec reading = channel.readings[at]
  spec tolerance = channel.given_under[at].tolerance

  claim is_reproduced(points, reading, tolerance)

  next = points.find_where(point => point.time >= reading.time) else return
  if points[next].time == reading.time {
    // No two readings share a time. Without this step, the proof takes a long search.
    prove identical(points[next], reading)
    return
  }

  start = points[next - 1]
  if not is_in_proved_range(start, reading, tolerance) { return }
  prove line_fits(start, points[next], reading, tolerance)
  prove line_at(start, points[next], reading.time).is_finite()

  // So `interpolate` works the value out by the usual formula.
  prove is_in_order(points)
  prove interpolate(points, reading.time) is some(value)
    and value == line_at(start, points[next], reading.time)
}

// A track's keyframes, with any sample that it holds back, reproduce each sample that it ever
// accepted. `at` picks the sample.
pub proof fn keyframes_reproduce_samples(track: Track, keyframes: [Keyframe], at: Int) {
  require identical(keyframes, appended(track.keyframes, track.held_back()))
  require 0 <= at < track.samples.size

  spec sample = track.samples[at]
  spec groups = track.given_under[at].groups

  claim is_sample_reproduced(keyframes, sample, groups)

  prove is_in_order(keyframes)
  next = keyframes.find_where(keyframe => keyframe.time >= sample.time) else return
  if keyframes[next].time == sample.time { return }

  start = keyframes[next - 1]
  found = interpolate_track(keyframes, sample.time) else return
  prove every i in 0..track.size() {
    is_close_enough(found[i], start.reading(i), sample.reading(i), tolerance_of(track, at, i))
  } by {
    value_is_reproduced(track, keyframes, at, next, i)
  }

  prove every group in 0..groups.size { is_group_reproduced(keyframes, sample, groups, group) } by {
    group_is_reproduced(track, found, start, at, group)
  }
}
