// The promises that span several calls, with the main one first. This file is only here for its
// proofs, and their lemmas are in proofs/.
//
// 1. What's kept reproduces what was given.
// 2. No point is wasted.
// 3. A change of settings keeps a stream's time, and repeating one costs nothing.
// 4. A track of one value acts as a channel does.
// 5. What's saved as JSON reads back exactly.

part proofs/distance, proofs/reading_back, proofs/twins

import json
import ./channel { are_valid_settings }
import ./door {
  channel_rounding, clear_line_is_admitted, is_close_enough, is_in_proved_range, line_at,
  line_clearly_fits, line_fits, slope_between, slope_fits, slope_is_in_range,
}
import ./history { appended, is_in_order }
import ./names { listed_under }
import ./thinner {
  Channel, Group, Keyframe, Reading, Thinner, Track, TrackThinner, interpolate, interpolate_track,
}
import ./track { first_value, is_column }

// 1. What's kept reproduces what was given.

// The ways for a user to get a channel's last point, or a track's last keyframe.
pub type Ending = flush | flush_all | flush_overdue(Int) | close

// Take a user who has stored the points that a channel has returned so far. However they end it,
// they then have points that reproduce each reading that it ever accepted, within the tolerance
// that it had at the time.
pub fn ending_reproduces_readings(
  edit sensors: Thinner,
  name: Str,
  ending: Ending,
  edit stored: List<Reading>,
) {
  proved require sensors.is_open(name) and identical(stored, sensors.channel(name).points)
  proved require if ending is :flush_overdue(now) { sensors.channel(name).is_overdue_at(now) }

  spec channel = (old sensors).channel(name)

  claim succeeds and every at, reading in channel.readings {
    is_reproduced(stored, reading, channel.given_under[at].tolerance)
  }

  last = match ending {
    :flush => sensors.flush(name)
    :flush_all => find_listed(sensors.flush_all(), name)
    :flush_overdue(now) => find_listed(sensors.flush_overdue(now), name)
    :close => sensors.close(name)
  }

  if last is some(point) { stored.push(point) }
  prove every at, reading in channel.readings {
    is_reproduced(stored, reading, channel.given_under[at].tolerance)
  } by {
    points_reproduce_readings(channel, stored, at)
  }
}

// Take a user who has stored the keyframes that a track has returned so far. However they end it,
// they then have keyframes that reproduce each group of each sample that it ever accepted, within
// the tolerance that the group had at the time.
pub fn ending_reproduces_samples(
  edit objects: TrackThinner,
  name: Str,
  ending: Ending,
  edit stored: List<Keyframe>,
) {
  proved require objects.is_open(name) and identical(stored, objects.track(name).keyframes)
  proved require if ending is :flush_overdue(now) { objects.track(name).is_overdue_at(now) }

  spec track = (old objects).track(name)

  claim succeeds and every at, sample in track.samples {
    is_sample_reproduced(stored, sample, track.given_under[at].groups)
  }

  last = match ending {
    :flush => objects.flush(name)
    :flush_all => find_listed(objects.flush_all(), name)
    :flush_overdue(now) => find_listed(objects.flush_overdue(now), name)
    :close => objects.close(name)
  }

  if last is some(keyframe) { stored.push(keyframe) }
  prove every at, sample in track.samples {
    is_sample_reproduced(stored, sample, track.given_under[at].groups)
  } by {
    keyframes_reproduce_samples(track, stored, at)
  }
}

fn find_listed<Kept: Copy + Owned>(listed: [(Text, Kept)], name: Str) -> Kept? {
  claim identical(result, listed_under(listed, name))

  listed[try listed.find_where(pair => pair.0 == name)].1
}

// Whether `interpolate` gives a reading back: exactly if it's a point, and otherwise within the
// tolerance, up to rounding. Only the reading and the point before it count toward that rounding.
spec fn is_reproduced(points: [Reading], reading: Reading, tolerance: F64) -> Bool {
  value = interpolate(points, reading.time) else return false
  next = points.find_where(point => point.time >= reading.time) else return false
  if points[next].time == reading.time { return identical(value, reading.value) }
  start = points.get(next - 1) else return false
  is_close_enough(value, start, reading, tolerance)
}

spec fn is_sample_reproduced(keyframes: [Keyframe], sample: Keyframe, groups: [Group]) -> Bool {
  every group in 0..groups.size { is_group_reproduced(keyframes, sample, groups, group) }
}

// Whether `interpolate_track` gives back the sample's group at index `at`: exactly if the sample is
// a keyframe, and otherwise within the group's tolerance by distance, up to rounding. That's
// relative to any `scale` that covers the group's values in the sample and the keyframe before it.
spec fn is_group_reproduced(
  keyframes: [Keyframe],
  sample: Keyframe,
  groups: [Group],
  at: Int,
) -> Bool {
  found = interpolate_track(keyframes, sample.time) else return false
  next = keyframes.find_where(keyframe => keyframe.time >= sample.time) else return false
  if keyframes[next].time == sample.time { return identical(found, sample.values) }
  start = keyframes.get(next - 1) else return false
  group = groups.get(at) else return false
  from = first_value(groups, at)
  to = from + group.size
  0 <= from <= to
    and to <= found.size
    and found.size == sample.values.size == start.values.size
    and every scale: F64 {
      if is_scale_of(scale, start, sample, from, to) and group.tolerance <= 1e25 {
        distance(found, sample.values, from, to)
          <= group.tolerance + group_rounding(group.tolerance, scale)
      }
    }
}

// How much rounding may add to a group's tolerance, for values up to `scale`. README.md gives users
// this bound.
spec fn group_rounding(tolerance: F64, scale: F64) -> F64 { 2e-11 * (tolerance + scale) + 1e-26 }

// The prover follows rounding only while the squares are far from overflowing.
spec fn is_scale_of(scale: F64, start: Keyframe, sample: Keyframe, from: Int, to: Int) -> Bool {
  require 0 <= from, to <= start.values.size, to <= sample.values.size

  0.0 <= scale <= 1e25 and every i in from..to {
    start.values[i].abs() <= scale and sample.values[i].abs() <= scale
  }
}

// The distance between the values in `from..to` of each list.
spec fn distance(found: [F64], recorded: [F64], from: Int, to: Int) -> F64 {
  require 0 <= from <= to, to <= found.size, to <= recorded.size

  squared_misses(found, recorded, from, to).sqrt()
}

spec fn squared_misses(found: [F64], recorded: [F64], from: Int, to: Int) -> F64 {
  require 0 <= from <= to, to <= found.size, to <= recorded.size

  if from == to { return 0.0 }
  miss = found[to - 1] - recorded[to - 1]
  squared_misses(found, recorded, from, to - 1) + miss * miss
}

// 2. No point is wasted.

// A reading costs the user no point if the silent interval allows, and the line to it from the
// latest point is clearly within the tolerance of every reading in between.
pub fn fitting_reading_makes_no_point(
  edit channel: Channel,
  start: Reading,
  next: Reading,
) -> Reading? {
  proved require identical(channel.points.last(), some(start))
  proved require channel.accepts(next.time, next.value),
    next.time - start.time <= channel.max_silence
  proved require start.value.abs() <= 1e30, next.value.abs() <= 1e30
  proved require every skipped in channel.readings {
    if skipped.time > start.time { line_clearly_fits(start, next, skipped, channel.tolerance) }
  }

  claim succeeds and result is none

  proof slope_is_in_range(start, next)
  prove every skipped in channel.readings {
    if skipped.time > start.time {
      slope_fits(start, slope_between(start, next), skipped, channel.tolerance)
    }
  } by {
    clear_line_is_admitted(start, next, skipped, channel.tolerance)
  }

  channel.add(next.time, next.value)
}

// Flushing what's overdue only brings a point forward. Once the next reading has come, a channel
// that was watched is just like one that was left alone, and has returned the same points.
pub fn overdue_flush_makes_no_extra_point(
  edit watched: Channel,
  edit left_alone: Channel,
  now: Int,
  next: Reading,
) {
  proved require identical(watched, left_alone)
  proved require watched.accepts(next.time, next.value), now <= next.time

  claim succeeds and identical(watched, left_alone)

  _ = watched.flush_overdue(now)
  _ = watched.add(next.time, next.value)
  _ = left_alone.add(next.time, next.value)
}

// 3. A change of settings keeps a stream's time, and repeating one costs nothing.

// A change, whether or not it's refused, never lets in a reading that would put the points out of
// order, and never keeps out one that wouldn't.
pub fn change_keeps_channel_time(
  edit channel: Channel,
  tolerance: F64,
  max_silence: Int,
  latest: Reading,
  next: Reading,
) {
  proved require channel.accepts(latest.time, latest.value), next.value.is_finite()

  claim succeeds == (next.time > latest.time)

  _ = channel.add(latest.time, latest.value)
  _ = channel.change_settings(tolerance, max_silence) catch _ {}
  _ = channel.add(next.time, next.value)
}

// Asking for the same settings with every reading costs nothing after the first time.
pub fn repeated_change_makes_no_point(
  edit channel: Channel,
  tolerance: F64,
  max_silence: Int,
  next: Reading,
) -> Reading? {
  proved require are_valid_settings(tolerance, max_silence), channel.accepts(next.time, next.value)

  claim succeeds and result is none

  _ = channel.change_settings(tolerance, max_silence)
  _ = channel.add(next.time, next.value)
  channel.change_settings(tolerance, max_silence)
}

// These two say the same of a track.
pub fn change_keeps_track_time(
  edit track: Track,
  tolerances: [F64],
  max_silence: Int,
  latest: Keyframe,
  time: Int,
) {
  proved require track.accepts(latest.time, latest.values)

  claim succeeds == (time > latest.time)

  _ = track.add(latest.time, latest.values)
  _ = track.change_settings(tolerances, max_silence) catch _ {}
  _ = track.add(time, latest.values)
}

pub fn repeated_change_makes_no_keyframe(
  edit track: Track,
  tolerances: [F64],
  max_silence: Int,
  next: Keyframe,
) -> Keyframe? {
  proved require track.can_change_to(tolerances, max_silence), track.accepts(next.time, next.values)

  claim succeeds and result is none

  _ = track.change_settings(tolerances, max_silence)
  _ = track.add(next.time, next.values)
  track.change_settings(tolerances, max_silence)
}

// 4. A track of one value acts as a channel does.

// A track of one value keeps what a channel with its settings keeps. If the two have been given and
// have returned the same so far, that's still so after another reading, and after a flush.
pub fn single_value_track_matches_channel(
  edit track: Track,
  edit channel: Channel,
  next: Reading?,
) {
  proved require is_twin(track, channel)
  proved require if next is some(reading) { channel.accepts(reading.time, reading.value) }

  claim succeeds and is_twin(track, channel)

  if next is some(reading) {
    proof twins_reach_alike(track, channel, reading)
    keyframe = track.add(reading.time, [reading.value])
    point = channel.add(reading.time, reading.value)
    prove if keyframe is some(kept) and point is some(same) { identical(kept.reading(0), same) }
  } else {
    _ = track.flush()
    _ = channel.flush()
  }
}

// It's still so after both are given the same settings.
pub fn single_value_track_changes_like_channel(
  edit track: Track,
  edit channel: Channel,
  tolerance: F64,
  max_silence: Int,
) {
  proved require is_twin(track, channel), are_valid_settings(tolerance, max_silence)

  claim succeeds and is_twin(track, channel)

  _ = track.change_settings([tolerance], max_silence)
  _ = channel.change_settings(tolerance, max_silence)
}

spec fn is_twin(track: Track, channel: Channel) -> Bool {
  track.groups is [group]
    and group.size == 1
    and channel.has_settings(group.tolerance, track.max_silence)
    and is_column(channel.readings, track.samples, 0)
    and is_column(channel.points, track.keyframes, 0)
}

// 5. What's saved as JSON reads back exactly.

// Points read back from JSON exactly as they were, alone or in a list.
pub proof fn saved_points_read_back(point: Reading, points: List<Reading>) {
  claim identical(json.try_decode<Reading>(json.encode(point)), some(point))
  claim identical(json.try_decode<List<Reading>>(json.encode(points)), some(points))
}

// So do keyframes.
pub proof fn saved_keyframes_read_back(keyframe: Keyframe, keyframes: List<Keyframe>) {
  claim identical(json.try_decode<Keyframe>(json.encode(keyframe)), some(keyframe))
  claim identical(json.try_decode<List<Keyframe>>(json.encode(keyframes)), some(keyframes))
}
