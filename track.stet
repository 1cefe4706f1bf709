// Thins several values together, so that they're all kept at the same times.
import ./channel as single { Channel }
import ./door { Reading }

const max_values = 1024

// Values that belong together, such as a position's x, y and z. `size` is how many there are, and
// `tolerance` limits the straight-line distance between them and what's read back.
pub data Group { size: Int, tolerance: F64 }

// A sample that was kept: its time, and all of its track's values in the order of the groups.
pub data Keyframe { time: Int, values: List<F64> }

// One of its values, as that value's own channel sees it.
internal fn Keyframe.reading(self, i: Int) -> Reading {
  proved require 0 <= i < @values.size

  Reading { time: @time, value: @values[i] }
}

// Why a track couldn't be made. `size` and `tolerance` hold the index of the group.
pub type BadTrackSetting = no_groups | size(Int) | too_many_values | tolerance(Int) | max_silence

BadTrackSetting is Shown {
  fn text(self) -> Text {
    match self {
      :no_groups => "a track needs at least one group"
      :size(at) => "the size of the group at index {at} has to be at least 1"
      :too_many_values => "a track can't have more than {max_values} values"
      :tolerance(at) => {
        "the tolerance of the group at index {at} has to be finite, and can't be negative"
      }
      :max_silence => "the maximum silent interval can't be negative"
    }
  }
}

// Why a sample was refused. `wrong_size` holds the number of values that the track has,
// `not_finite` the index of the first such value, and `not_later` the time of the latest sample.
pub type BadSample = wrong_size(Int) | not_finite(Int) | not_later(Int)

BadSample is Shown {
  fn text(self) -> Text {
    match self {
      :wrong_size(size) => "the sample doesn't have its track's number of values, which is {size}"
      :not_finite(at) => "the sample's value at index {at} isn't a finite number"
      :not_later(latest) => "the sample isn't later than its track's latest, at {latest}"
    }
  }
}

// One stream of samples. Those that it keeps are called keyframes.
pub type Track {
  pub readonly groups: List<Group>,
  pub readonly max_silence: Int,
  // One for each value. When any of them has to end its segment, they all do.
  channels: List<Channel>,
}

// Makes a track whose dropped samples are within each group's tolerance of the lines between its
// keyframes. `max_silence` means what it does for a channel.
pub fn Track.new(groups: [Group], max_silence: Int) -> Track fails BadTrackSetting {
  if groups.is_empty() { fail :no_groups }
  if groups.find_where(group => group.size < 1) is some(at) { fail :size(at) }
  if groups.sum(group => i128(group.size)) > max_values { fail :too_many_values }
  if groups.find_where(group => not group.has_valid_tolerance()) is some(at) { fail :tolerance(at) }
  if max_silence < 0 { fail :max_silence }

  var channels = List<Channel>()
  for group in groups {
    channel = Channel.new(group.tolerance_per_value(), max_silence) catch _ {
      panic("the settings were checked")
    }

    channels.grow_by(group.size, channel)
  }

  Track { groups, max_silence, channels }
}

// Takes a sample, and returns a keyframe to keep if there is one. Apart from the very first, that's
// the sample before this one, so store the keyframe's own time and values.
pub fn Track.add(edit self, time: Int, values: [F64]) -> Keyframe? fails BadSample {
  if values.size != @channels.size { fail :wrong_size(@channels.size) }
  if values.find_where(value => not value.is_finite()) is some(at) { fail :not_finite(at) }
  latest = @channels[0].latest_time()
  if latest is some(previous) and time <= previous { fail :not_later(previous) }

  keyframe = if latest is none {
    some(Keyframe { time, values })
  } else if @would_end_segment(time, values) {
    @flush()
  } else {
    none
  }

  // No channel ends a segment here, since any that would have has just been flushed.
  for i, edit channel in @channels {
    _ = channel.add(time, values[i]) catch _ { panic("the sample was checked") }
  }

  keyframe
}

// Returns the latest sample as a keyframe, unless it's one already. The track carries on from it.
pub fn Track.flush(edit self) -> Keyframe? {
  time = try @channels[0].latest_time()
  var values = List<F64>()
  for edit channel in @channels {
    // The channels are in step, so only the first can find that there's nothing to flush.
    point = try channel.flush()
    values.push(point.value)
  }

  Keyframe { time, values }
}

// Flushes only if the silent interval has run out, so that a track that has stopped doesn't hold
// its last sample forever.
pub fn Track.flush_overdue(edit self, now: Int) -> Keyframe? {
  if @channels[0].is_overdue(now) { @flush() } else { none }
}

fn Track.would_end_segment(self, time: Int, values: [F64]) -> Bool {
  for i, channel in @channels {
    if channel.would_end_segment(Reading { time, value: values[i] }) { return true }
  }

  false
}

// This can't be left to `Channel.new`, since dividing can round a negative tolerance to zero.
fn Group.has_valid_tolerance(self) -> Bool { @tolerance.is_finite() and @tolerance >= 0.0 }

// If each value is off by no more than this, the group's distance is within its tolerance. Testing
// the distance itself would take memory for every skipped sample.
fn Group.tolerance_per_value(self) -> F64 { @tolerance / F64(@size).sqrt() }
