import thinner { Group, Keyframe, Reading, Track, interpolate, interpolate_track }
import ./helpers { kept_keyframes, keyframe, no_limit }

test "values come from the lines between the keyframes, and there are none outside them" {
  corner = [keyframe(0, [0.0, 0.0]), keyframe(3, [3.0, 0.0]), keyframe(6, [3.0, 3.0])]
  expect interpolate_track(corner, 5) is some(values) and values == [3.0, 2.0]
  for kept in corner { expect interpolate_track(corner, kept.time) == kept.values }
  expect interpolate_track(corner, each(Int.min_value(), -1, 7, Int.max_value())) is none
  expect interpolate_track([], 0) is none
}

test "there's nothing between keyframes with different numbers of values" {
  mixed = [keyframe(0, [1.0]), keyframe(2, [1.0, 2.0]), keyframe(4, [3.0, 4.0]), keyframe(6, [])]
  expect interpolate_track(mixed, each(1, 5)) is none
  expect interpolate_track(mixed, 3) is some(values) and values == [2.0, 3.0]
  for kept in mixed { expect interpolate_track(mixed, kept.time) == kept.values }
}

test "each value is read just as a channel's is, even where the usual formula overflows" {
  huge = F64.max_value()
  (from, time, to) = each((0, 1, 49), (Int.min_value(), 5, Int.max_value()))
  ends = [keyframe(from, [0.0, -huge, 0.1, 5e-324]), keyframe(to, [1.0, huge, 0.1, -7.0])]
  values = interpolate_track(ends, time) else panic("the time is between the keyframes")
  expect values.size == 4
  for i, value in values {
    points = ends.map(end => Reading { time: end.time, value: end.values[i] })
    expect interpolate(points, time) == value
  }
}

test "a track of one value thins the README's temperatures as a channel does" {
  degrees = [20.0, 20.1, 19.9, 20.0, 21.0, 22.1, 23.0]
  samples = List.filled_by(degrees.size, minute => keyframe(minute * 60, [degrees[minute]]))
  keyframes = kept_keyframes(Track.new([Group { size: 1, tolerance: 0.25 }], 600), samples)
  expect keyframes.map(kept => kept.time) == [0, 180, 360]
  expect interpolate_track(keyframes, 300) is some(values) and values == [22.0]
}

test "a minute of motion takes at most 320 keyframes, and reads back within its tolerance" {
  samples = List.filled_by(3600, frame => {
    f = F64(frame)
    position = [10.0 * (f / 90.0).cos(), (3.0 * (f / 40.0).sin()).abs(), 8.0 * (f / 130.0).sin()]
    keyframe(frame, position)
  })

  keyframes = kept_keyframes(Track.new([Group { size: 3, tolerance: 0.05 }], no_limit), samples)
  expect keyframes.size <= 320
  for sample in samples {
    values = interpolate_track(keyframes, sample.time) else panic("the keyframes span the samples")
    misses = List.filled_by(3, i => values[i] - sample.values[i])
    expect misses.sum(miss => miss * miss).sqrt() <= 0.05 + 1e-12
  }
}
