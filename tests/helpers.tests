// What several files of tests have in common. It uses only what a caller could.
import thinner { Channel, Keyframe, Reading, Track }

pub const no_limit = Int.max_value()

pub fn keyframe(time: Int, values: [F64]) -> Keyframe { Keyframe { time, values } }

// Makes readings at times 0, 1, 2 and so on.
pub fn readings_of(values: [F64]) -> List<Reading> {
  List.filled_by(values.size, time => Reading { time, value: values[time] })
}

// Makes samples at times 0, 1, 2 and so on.
pub fn samples_of(rows: [List<F64>]) -> List<Keyframe> {
  List.filled_by(rows.size, time => keyframe(time, rows[time]))
}

// Adds all the readings to a channel, flushes it, and returns its points.
pub fn kept_points(take channel: Channel, readings: [Reading]) -> List<Reading> {
  var points = readings.filter_map(reading => {
    // Like a logger, this carries on past a reading that isn't finite. Any other refusal fails.
    channel.add(reading.time, reading.value) catch :not_finite {
      expect not reading.value.is_finite()
      none
    }
  })

  if channel.flush() is some(last) { points.push(last) }
  points
}

// Adds all the samples to a track, flushes it, and returns its keyframes.
pub fn kept_keyframes(take track: Track, samples: [Keyframe]) -> List<Keyframe> {
  var keyframes = samples.filter_map(sample => track.add(sample.time, sample.values))
  if track.flush() is some(last) { keyframes.push(last) }
  keyframes
}

// Sorts what `flush_all` or `flush_overdue` returned, since they promise no order.
pub fn by_name<Kept: Copy + Owned>(listed: [(Text, Kept)]) -> List<(Text, Kept)> {
  listed.sorted_by(((name, _)) => name[..])
}
