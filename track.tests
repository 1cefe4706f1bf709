import ./tests/helpers { kept_keyframes, keyframe, no_limit, samples_of }

fn group(size: Int, tolerance: F64 = 1.0) -> Group { Group { size, tolerance } }

test "a track has from 1 to 1,024 values, in groups that aren't empty" {
  expect Track.new([], 10) fails :no_groups
  expect Track.new([group(2), group(each(0, -1, Int.min_value()))], 10) fails :size(1)
  expect Track.new([group(1000), group(25)], 10) fails :too_many_values
  expect Track.new(List.filled(1025, group(1)), 10) fails :too_many_values
  expect Track.new([group(Int.max_value()), group(Int.max_value())], 10) fails :too_many_values

  expect Track.new([group(1)], 10) succeeds
  expect Track.new([group(1000), group(24)], 10) succeeds
  expect Track.new(List.filled(1024, group(1)), 10) succeeds
}

test "a track refuses the tolerances and silent intervals that a channel does" {
  tolerance = each(-0.1, -5e-324, F64.nan(), F64.infinity())
  expect Track.new([group(1), group(100, tolerance)], 10) fails :tolerance(1)
  expect Track.new([group(1)], -1) fails :max_silence
  expect Track.new([group(3, each(0.0, -0.0, 5e-324, F64.max_value()))], 0) succeeds
}

test "of several bad settings, the first in the order of the reasons is given" {
  expect Track.new([], -1) fails :no_groups
  expect Track.new([group(2000, -1.0), group(0), group(0)], -1) fails :size(1)
  expect Track.new([group(1, -1.0), group(2000)], -1) fails :too_many_values
  expect Track.new([group(1, -1.0), group(1, -1.0)], -1) fails :tolerance(0)
}

test "each refusal of a setting says what was wrong" {
  expect "{BadTrackSetting.no_groups}" == "a track needs at least one group"
  expect "{BadTrackSetting.size(2)}" == "the size of the group at index 2 has to be at least 1"
  expect "{BadTrackSetting.too_many_values}" == "a track can't have more than 1024 values"
  expect "{BadTrackSetting.tolerance(2)}"
    == "the tolerance of the group at index 2 has to be finite, and can't be negative"
  expect "{BadTrackSetting.max_silence}" == "the maximum silent interval can't be negative"
}

fn times(keyframes: [Keyframe]) -> List<Int> { keyframes.map(kept => kept.time) }

// Thins samples that were taken at times 0, 1, 2 and so on, and returns the times of the keyframes.
fn kept_times(groups: [Group], rows: [List<F64>], max_silence: Int = no_limit) -> List<Int> {
  times(kept_keyframes(Track.new(groups, max_silence), samples_of(rows)))
}

test "a path keeps its ends and its corner, each when the call after it shows that it's needed" {
  var track = Track.new([group(2, 0.5)], no_limit)
  expect track.flush() is none
  expect track.add(0, [0.0, 0.0]) == keyframe(0, [0.0, 0.0])
  expect track.flush() is none
  for time in 1..=3 { expect track.add(time, [F64(time), 0.0]) is none }
  expect track.add(4, [3.0, 1.0]) == keyframe(3, [3.0, 0.0])
  expect track.add(5, [3.0, 2.0]) is none
  expect track.add(6, [3.0, 3.0]) is none
  expect track.flush() == keyframe(6, [3.0, 3.0])
  expect track.flush() is none
}

test "a group's tolerance has to cover the noise's swing times the square root of its size" {
  noise = List.filled_by(1001, time => List.filled(3, [19.9, 20.0, 20.1, 20.0][time % 4]))
  expect kept_times([group(3, 0.21)], noise).size == 501
  expect kept_times([group(3, 0.35)], noise) == [0, 1000]
}

fn bump(height: F64) -> List<List<F64>> { [0.0, height, 0.0].map(value => List.filled(3, value)) }

test "a group's tolerance is a distance, which its values share" {
  expect kept_times([group(3)], bump(0.75)) == [0, 1, 2]
  expect kept_times([group(3)], bump(0.5)) == [0, 2]
  expect kept_times([group(1), group(1), group(1)], bump(0.75)) == [0, 2]
}

test "each group has its own tolerance, and any of them can end the segment" {
  samples: List<List<F64>> = [
    [0.0, 0.0, 0.0],
    [1.0, 0.0, 4.0],
    [2.0, 0.0, 0.0],
    [3.0, 0.0, 0.0],
    [4.0, 0.0, 40.0],
  ]

  expect kept_keyframes(Track.new([group(2, 0.5), group(1, 5.0)], no_limit), samples_of(samples))
    == [keyframe(0, samples[0]), keyframe(3, [3.0, 0.0, 0.0]), keyframe(4, samples[4])]
}

test "a group between two others has its own tolerance from its first value to its last" {
  is_changed = each(false, true)
  groups = [group(1, 10.0), group(4, 2.0), group(1, 10.0)]
  var track = Track.new(groups, no_limit)
  if is_changed {
    track = Track.new(groups.map(given => group(given.size, 0.0)), no_limit)
    expect track.change_settings([10.0, 2.0, 10.0], no_limit) is none
  }

  (middle, is_kept) = each(
    ([9.0, 1.0, 0.0, 0.0, 1.0, 9.0], false),
    ([9.0, 1.5, 0.0, 0.0, 0.0, 9.0], true),
    ([9.0, 0.0, 0.0, 0.0, 1.5, 9.0], true),
  )

  samples = [keyframe(0, [0.0; 6]), keyframe(1, middle), keyframe(2, [0.0; 6])]
  expected: List<Int> = if is_kept { [0, 1, 2] } else { [0, 2] }
  expect times(kept_keyframes(track, samples)) == expected
}

test "a keyframe has the very bits that it was given" {
  samples: List<List<F64>> = [[-0.0, 5e-324], [0.1, -F64.max_value()], [-0.0, 0.0]]
  for kept in kept_keyframes(Track.new([group(2, 0.0)], no_limit), samples_of(samples)) {
    expect kept.values.map(value => value.bits()) == samples[kept.time].map(value => value.bits())
  }
}

test "a sample is refused for the first reason that applies, and changes nothing" {
  var track = Track.new([group(1), group(1)], no_limit)
  for time in [0, 1] { _ = track.add(time, [0.0, 0.0]) }

  expect track.add(2, [100.0, F64.nan()]) fails :not_finite(1)
  expect track.add(1, [F64.infinity(), F64.nan()]) fails :not_finite(0)
  expect track.add(1, [F64.nan()]) fails :wrong_size(2)
  expect track.add(2, []) fails :wrong_size(2)
  expect track.add(2, [100.0, 0.0, 0.0]) fails :wrong_size(2)
  expect track.add(1, [0.0, 0.0]) fails :not_later(1)

  expect track.add(2, [0.0, 0.0]) is none
  expect track.flush() == keyframe(2, [0.0, 0.0])
  expect track.add(2, [0.0, 0.0]) fails :not_later(2)
}

test "refused samples leave a new track waiting for its first" {
  var track = Track.new([group(2)], no_limit)
  expect track.add(9, [1.0, F64.nan()]) fails :not_finite(1)
  expect track.add(9, [1.0]) fails :wrong_size(2)
  expect track.flush() is none

  expect track.add(-5, [1.0, 2.0]) == keyframe(-5, [1.0, 2.0])
  expect track.flush() is none
}

test "each refusal of a sample says what was wrong" {
  expect "{BadSample.wrong_size(3)}"
    == "the sample doesn't have its track's number of values, which is 3"
  expect "{BadSample.not_finite(1)}" == "the sample's value at index 1 isn't a finite number"
  expect "{BadSample.not_later(7)}" == "the sample isn't later than its track's latest, at 7"
}

test "a track that stands still has a keyframe in each silent interval" {
  still = List.filled(8, List.filled(2, 1.0))
  expect kept_times([group(2)], still, max_silence: 3) == [0, 3, 6, 7]
  expect kept_times([group(2)], still, max_silence: each(0, 1)) == [0, 1, 2, 3, 4, 5, 6, 7]
}

test "a track that has gone quiet gives up its last sample when its interval runs out" {
  var track = Track.new([group(2)], 10)
  expect track.flush_overdue(Int.max_value()) is none
  for time in [0, 3] { _ = track.add(time, [1.0, 2.0]) }
  expect track.flush_overdue(each(Int.min_value(), 10)) is none
  expect track.flush_overdue(11) == keyframe(3, [1.0, 2.0])
  expect track.add(4, [1.0, 2.0]) is none
}

test "a track's times can be further apart than an Int holds" {
  var track = Track.new([group(2)], no_limit)
  given = [Int.min_value(), -2, -1, 0, Int.max_value()]
  expect times(given.filter_map(time => track.add(time, [1.0, 2.0]))) == [Int.min_value(), -1, 0]
}

test "any one of 1,024 values can end the segment" {
  // A tolerance of 32 leaves 1 for each value.
  (height, expected) = each((1.0, 2), (32.5, 3))
  var samples = List.filled(3, List.filled(1024, 0.0))
  samples[1][each(0, 500, 1023)] = height
  expect kept_times([group(1024, 32.0)], samples).size == expected
}

test "each group's new tolerance applies from the next sample" {
  (tolerances, is_kept) = each(([0.5, 1.0], true), ([0.25, 5.0], false))
  var track = Track.new([group(2, 0.5), group(1, 5.0)], no_limit)
  expect track.add(0, [0.0, 0.0, 0.0]) == keyframe(0, [0.0, 0.0, 0.0])
  expect track.change_settings(tolerances, no_limit) is none
  expect track.groups == [group(2, tolerances[0]), group(1, tolerances[1])]

  expect track.add(1, [1.0, 0.0, 4.0]) is none
  expect track.add(2, [2.0, 0.0, 0.0])
    == if is_kept { some(keyframe(1, [1.0, 0.0, 4.0])) } else { none }
  expect track.flush() == keyframe(2, [2.0, 0.0, 0.0])
}

test "a group's values share a new tolerance, which can come before the first sample" {
  (height, expected) = each((0.75, 2), (0.5, 1))
  var track = Track.new([group(3, each(0.0, 9.0))], no_limit)
  expect track.change_settings([1.0], no_limit) is none
  samples = bump(height)
  expect [0, 1, 2].filter_map(time => track.add(time, samples[time])).size == expected
}

test "a change to any one setting hands over the whole sample that's held back, and keeps the time" {
  (tolerances, max_silence) = each(([0.5, 1.0], 100), ([1.0, 2.0], 100), ([1.0, 1.0], 10))
  var track = Track.new([group(2), group(1)], 100)
  for time in [0, 60] { _ = track.add(time, [1.0, 2.0, 3.0]) }

  expect track.change_settings(tolerances, max_silence) == keyframe(60, [1.0, 2.0, 3.0])
  expect track.max_silence == max_silence
  expect track.change_settings([1.0, 1.0], 100) is none
  expect track.add(each(30, 60), [1.0, 2.0, 3.0]) fails :not_later(60)
  expect track.add(61, [1.0, 2.0, 3.0]) is none
}

test "a longer silent interval counts from the keyframe that the change makes" {
  var track = Track.new([group(2)], 2)
  samples = samples_of(List.filled(11, List.filled(2, 5.0)))
  expect times(samples[..4].filter_map(given => track.add(given.time, given.values))) == [0, 2]
  expect track.change_settings([1.0], 5) == samples[3]
  expect kept_keyframes(track, samples[4..]) == [samples[8], samples[10]]
}

test "changing a copy of a track leaves the original alone" {
  var original = Track.new([group(2)], no_limit)
  for time in [0, 1] { _ = original.add(time, [F64(time), F64(time)]) }

  var changed = copy original
  expect changed.change_settings([0.0], 0) == keyframe(1, [1.0, 1.0])
  expect original.add(2, [2.0, 2.0]) is none
  expect original.flush() == keyframe(2, [2.0, 2.0])
  expect changed.flush() is none
}

test "the settings that a track already has do nothing" {
  (opened, given) = each((1.0, 1.0), (0.0, -0.0), (-0.0, 0.0))
  var track = Track.new([group(3, opened)], no_limit), keyframes = List<Keyframe>()
  for time in 0..100 {
    if track.add(time, [7.0, 7.0, 7.0]) is some(kept) { keyframes.push(kept) }
    expect track.change_settings([given], no_limit) is none
  }

  if track.flush() is some(kept) { keyframes.push(kept) }
  expect times(keyframes) == [0, 99]
}

test "a change is refused for the first reason that applies, and changes no group" {
  var track = Track.new([group(1), group(1)], no_limit)
  _ = track.add(0, [0.0, 0.0])
  is_held = each(false, true)
  if is_held { expect track.add(1, [0.5, 0.0]) is none }

  max_silence = each(no_limit, 0, -1)
  expect track.change_settings([F64.nan()], max_silence) fails :wrong_count(2)
  expect track.change_settings([1.0, 1.0, 1.0], max_silence) fails :wrong_count(2)
  expect track.change_settings([], max_silence) fails :wrong_count(2)
  expect track.change_settings([0.25, F64.nan()], max_silence) fails :tolerance(1)
  expect track.change_settings([0.25, -5e-324], max_silence) fails :tolerance(1)
  expect track.change_settings([-1.0, F64.infinity()], max_silence) fails :tolerance(0)
  expect track.change_settings([0.25, 0.25], -1) fails :max_silence

  if not is_held { expect track.add(1, [0.5, 0.0]) is none }
  expect track.add(2, [0.0, 0.0]) is none
  expect track.flush() == keyframe(2, [0.0, 0.0])
}

test "each refusal of a change says what was wrong" {
  expect "{BadTrackChange.wrong_count(2)}"
    == "the number of tolerances isn't the track's number of groups, which is 2"
  expect "{BadTrackChange.tolerance(2)}"
    == "the tolerance of the group at index 2 has to be finite, and can't be negative"
  expect "{BadTrackChange.max_silence}" == "the maximum silent interval can't be negative"
}
