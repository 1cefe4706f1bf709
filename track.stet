// Thins several values together, so that they're all kept at the same times.
import ./channel as single { Channel }

const max_values = 1024

// Values that belong together, such as a position's x, y and z. `size` is how many there are, and
// `tolerance` limits the straight-line distance between them and what's read back.
pub data Group { size: Int, tolerance: F64 }

// Why a track couldn't be made. `size` and `tolerance` hold the index of the group.
pub type BadTrackSetting = no_groups | size(Int) | too_many_values | tolerance(Int) | max_silence

BadTrackSetting is Shown {
  fn text(self) -> Text {
    match self {
      :no_groups => "a track needs at least one group"
      :size(at) => "the size of the group at index {at} has to be at least 1"
      :too_many_values => "a track can't have more than {max_values} values"
      :tolerance(at) => {
        "the tolerance of the group at index {at} has to be finite, and can't be negative"
      }
      :max_silence => "the maximum silent interval can't be negative"
    }
  }
}

// One stream of samples. Those that it keeps are called keyframes.
pub type Track {
  pub readonly groups: List<Group>,
  pub readonly max_silence: Int,
  // One for each value. When any of them has to end its segment, they all do.
  channels: List<Channel>,
}

// Makes a track whose dropped samples are within each group's tolerance of the lines between its
// keyframes. `max_silence` means what it does for a channel.
pub fn Track.new(groups: [Group], max_silence: Int) -> Track fails BadTrackSetting {
  if groups.is_empty() { fail :no_groups }
  if groups.find_where(group => group.size < 1) is some(at) { fail :size(at) }
  if groups.sum(group => i128(group.size)) > max_values { fail :too_many_values }
  if groups.find_where(group => not group.has_valid_tolerance()) is some(at) { fail :tolerance(at) }
  if max_silence < 0 { fail :max_silence }

  var channels = List<Channel>()
  for group in groups {
    channel = Channel.new(group.tolerance_per_value(), max_silence) catch _ {
      panic("the settings were checked")
    }

    channels.grow_by(group.size, channel)
  }

  Track { groups, max_silence, channels }
}

// This can't be left to `Channel.new`, since dividing can round a negative tolerance to zero.
fn Group.has_valid_tolerance(self) -> Bool { @tolerance.is_finite() and @tolerance >= 0.0 }

// If each value is off by no more than this, the group's distance is within its tolerance. Testing
// the distance itself would take memory for every skipped sample.
fn Group.tolerance_per_value(self) -> F64 { @tolerance / F64(@size).sqrt() }
