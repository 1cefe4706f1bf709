fn group(size: Int, tolerance: F64 = 1.0) -> Group { Group { size, tolerance } }

test "a track has from 1 to 1,024 values, in groups that aren't empty" {
  expect Track.new([], 10) fails :no_groups
  expect Track.new([group(2), group(each(0, -1, Int.min_value()))], 10) fails :size(1)
  expect Track.new([group(1000), group(25)], 10) fails :too_many_values
  expect Track.new(List.filled(1025, group(1)), 10) fails :too_many_values
  expect Track.new([group(Int.max_value()), group(Int.max_value())], 10) fails :too_many_values

  expect Track.new([group(1)], 10) succeeds
  expect Track.new([group(1000), group(24)], 10) succeeds
  expect Track.new(List.filled(1024, group(1)), 10) succeeds
}

test "a track refuses the tolerances and silent intervals that a channel does" {
  tolerance = each(-0.1, -5e-324, F64.nan(), F64.infinity())
  expect Track.new([group(1), group(100, tolerance)], 10) fails :tolerance(1)
  expect Track.new([group(1)], -1) fails :max_silence
  expect Track.new([group(3, each(0.0, -0.0, 5e-324, F64.max_value()))], 0) succeeds
}

test "of several bad settings, the first in the order of the reasons is given" {
  expect Track.new([], -1) fails :no_groups
  expect Track.new([group(2000, -1.0), group(0), group(0)], -1) fails :size(1)
  expect Track.new([group(1, -1.0), group(2000)], -1) fails :too_many_values
  expect Track.new([group(1, -1.0), group(1, -1.0)], -1) fails :tolerance(0)
}

test "each refusal of a setting says what was wrong" {
  expect "{BadTrackSetting.no_groups}" == "a track needs at least one group"
  expect "{BadTrackSetting.size(2)}" == "the size of the group at index 2 has to be at least 1"
  expect "{BadTrackSetting.too_many_values}" == "a track can't have more than 1024 values"
  expect "{BadTrackSetting.tolerance(2)}"
    == "the tolerance of the group at index 2 has to be finite, and can't be negative"
  expect "{BadTrackSetting.max_silence}" == "the maximum silent interval can't be negative"
}
