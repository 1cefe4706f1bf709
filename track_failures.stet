// The reasons why a track refuses its settings, a change or a sample.
part of track

// Why a track couldn't be made. `size` and `tolerance` hold the index of the group.
pub type BadTrackSetting = no_groups | size(Int) | too_many_values | tolerance(Int) | max_silence

BadTrackSetting is Shown {
  fn text(self) -> Text {
    match self {
      :no_groups => "a track needs at least one group"
      :size(at) => "the size of the group at index {at} has to be at least 1"
      :too_many_values => "a track can't have more than {max_values} values"
      :tolerance(at) => {
        "the tolerance of the group at index {at} has to be finite, and can't be negative"
      }
      :max_silence => "the maximum silent interval can't be negative"
    }
  }
}

// Why a track's settings couldn't be changed. `wrong_count` holds the number of groups that the
// track has, and `tolerance` the index of the group.
pub type BadTrackChange = wrong_count(Int) | tolerance(Int) | max_silence

BadTrackChange is Shown {
  fn text(self) -> Text {
    match self {
      :wrong_count(count) => {
        "the number of tolerances isn't the track's number of groups, which is {count}"
      }
      :tolerance(at) => BadTrackSetting.tolerance(at).text()
      :max_silence => BadTrackSetting.max_silence.text()
    }
  }
}

// Why a sample was refused. `wrong_size` holds the number of values that the track has,
// `not_finite` the index of the first such value, and `not_later` the time of the latest sample.
pub type BadSample = wrong_size(Int) | not_finite(Int) | not_later(Int)

BadSample is Shown {
  fn text(self) -> Text {
    match self {
      :wrong_size(size) => "the sample doesn't have its track's number of values, which is {size}"
      :not_finite(at) => "the sample's value at index {at} isn't a finite number"
      :not_later(latest) => "the sample isn't later than its track's latest, at {latest}"
    }
  }
}

// The track's claims use these definitions, which are never compiled.

// Whether this is the first thing that's wrong with a new track's settings.
pub spec fn BadTrackSetting.is_first_fault_of(self, groups: [Group], max_silence: Int) -> Bool {
  match self {
    :no_groups => groups.size == 0
    :size(at) => 0 <= at < groups.size and groups[at].size < 1 and all_have_values(groups[..at])
    :too_many_values => all_have_values(groups) and value_count(groups) > 1024
    :tolerance(at) => {
      have_valid_sizes(groups)
        and 0 <= at < groups.size
        and not is_valid_tolerance(groups[at].tolerance)
        and have_valid_tolerances(groups[..at])
    }
    :max_silence => have_valid_sizes(groups) and have_valid_tolerances(groups) and max_silence < 0
  }
}

// Whether this is the first thing that's wrong with a change.
pub spec fn BadTrackChange.is_first_fault_of(
  self,
  track: Track,
  tolerances: [F64],
  max_silence: Int,
) -> Bool {
  match self {
    :wrong_count(count) => count == track.groups.size and tolerances.size != count
    :tolerance(at) => {
      tolerances.size == track.groups.size
        and 0 <= at < tolerances.size
        and not is_valid_tolerance(tolerances[at])
        and every earlier in 0..at { is_valid_tolerance(tolerances[earlier]) }
    }
    :max_silence => {
      tolerances.size == track.groups.size
        and every tolerance in tolerances { is_valid_tolerance(tolerance) }
        and max_silence < 0
    }
  }
}

// Whether this is the first thing that's wrong with a sample.
pub spec fn BadSample.is_first_fault_of(self, track: Track, time: Int, values: [F64]) -> Bool {
  match self {
    :wrong_size(size) => size == track.size() and values.size != size
    :not_finite(at) => {
      values.size == track.size()
        and 0 <= at < values.size
        and not values[at].is_finite()
        and every i in 0..at { values[i].is_finite() }
    }
    :not_later(latest) => {
      track.is_well_formed(values) and time <= latest and track.samples.last()?.time == latest
    }
  }
}
