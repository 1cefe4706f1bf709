// Thins several values together, so that they're all kept at the same times.

part keyframe, track_failures

import ./channel { Channel, are_valid_settings, is_bad_tolerance, is_valid_tolerance }
import ./door { Reading }
import ./history { appended, is_in_order }

const max_values = 1024

// Values that belong together, such as a position's x, y and z. `size` is how many there are, and
// `tolerance` limits the straight-line distance between them and what's read back.
pub data Group { size: Int, tolerance: F64 }

// The settings that a sample was given under.
internal data TrackSettings { groups: List<Group>, max_silence: Int }

// One stream of samples. Those that it keeps are called keyframes.
pub type Track {
  pub readonly groups: List<Group>,
  pub readonly max_silence: Int,
  // One for each value. When any of them has to end its segment, they all do.
  channels: List<Channel>,
  // The next two repeat what the groups and the channels know, so that the `where` below can rule
  // out every bad index and time. A caller under `must not panic` has to prove our guards again,
  // and can't count on the claims for that. test/no_panics.sh checks that it can.
  //
  // For each group, the index just past its last value.
  group_ends: List<Size>,
  // The time of the latest sample, which is every channel's too.
  latest_time: Int? = none,
  // All that has gone in and come out. These are only for the claims, and take no memory.
  pub readonly samples: ProofOnly<List<Keyframe>> = proof_only([]),
  pub readonly keyframes: ProofOnly<List<Keyframe>> = proof_only([]),
  // For each of the samples, the settings that the track had when it came.
  internal readonly given_under: ProofOnly<List<TrackSettings>> = proof_only([]),
}
  where channels.size >= 1,
    every channel in channels { channel.latest_time() == latest_time },
    group_ends.size == groups.size,
    every end in group_ends { end <= channels.size }
  claim are_valid_track_settings(@groups, @max_silence)
  claim 1 <= @channels.size == value_count(@groups)
  claim every at in 0..@groups.size { is_shared_out(@channels, @groups, at) }
  claim are_ends_of(@group_ends, @groups)
  claim every sample in @samples { sample.values.size == @channels.size }
  claim every keyframe in @keyframes { keyframe.values.size == @channels.size }

  // Keyframes are whole samples. They come once each and in order, and start with the first sample.
  claim every keyframe in @keyframes {
    any sample in @samples { identical(keyframe, sample) }
  }
  claim is_in_order(@keyframes) and is_in_order(@samples)
  claim identical(@keyframes.first(), @samples.first())

  // Each value of a sample was given to its channel under its part of that sample's settings.
  claim @given_under.size == @samples.size
  claim every channel in @channels { channel.given_under.size == @samples.size }
  claim every at, settings in @given_under { was_shared_out(@channels, settings, at) }

  // Two keyframes with a sample between them are within that sample's silent interval of each
  // other.
  claim every next in 1..@keyframes.size {
    every at, sample in @samples {
      if @keyframes[next - 1].time < sample.time < @keyframes[next].time {
        @keyframes[next].time - @keyframes[next - 1].time <= @given_under[at].max_silence
      }
    }
  }

  // Each channel's readings and points are one value of the samples and the keyframes. So all that
  // a Channel claims of its points holds for the keyframes.
  claim every i, channel in @channels {
    channel.max_silence == @max_silence
      and is_column(channel.readings, @samples, i)
      and is_column(channel.points, @keyframes, i)
  }

// Makes a track whose dropped samples are within each group's tolerance of the lines between its
// keyframes. `max_silence` means what it does for a channel.
pub fn Track.new(groups: [Group], max_silence: Int) -> Track fails BadTrackSetting {
  claim succeeds == are_valid_track_settings(groups, max_silence)
  claim if fails BadTrackSetting(problem) { problem.is_first_fault_of(groups, max_silence) }
  claim if succeeds {
    result.has_settings(groups, max_silence) and result.samples.size == 0
  }

  if groups.is_empty() { fail :no_groups }
  if groups.find_where(group => group.size < 1) is some(at) { fail :size(at) }
  if groups.sum(group => i128(group.size)) > max_values { fail :too_many_values }

  // This can't be left to the channels, since dividing can round a negative tolerance to zero.
  if groups.find_where(group => is_bad_tolerance(group.tolerance)) is some(at) {
    fail :tolerance(at)
  }

  if max_silence < 0 { fail :max_silence }

  // Making blank channels for `share_out` to set would write each one twice, which is slower for a
  // large group. Both loops take a value's part from `tolerance_per_value`, and have to meet
  // `is_shared_out`.
  var channels = List<Channel>(), group_ends = List<Size>()
  for at, group in groups {
    invariant channels.size == value_count(groups[..at])
    invariant every done in 0..at { is_shared_out(channels, groups, done) }

    tolerance = group.tolerance_per_value()
    channels.grow_by(group.size, Channel.with_valid_settings(tolerance, max_silence))
    group_ends.push(channels.size)
  }

  Track { groups, max_silence, channels, group_ends }
}

// Takes a sample, and returns a keyframe to keep if there is one. Apart from the very first, that's
// the sample before this one, so store the keyframe's own time and values.
pub fn Track.add(edit self, time: Int, values: [F64]) -> Keyframe? fails BadSample {
  claim succeeds == (old self).accepts(time, values)
  claim if fails BadSample(problem) { problem.is_first_fault_of(old self, time, values) }
  claim if fails { identical(self, old self) }
  claim if succeeds { @follows(old self, Keyframe { time, values }, result) }
  claim if succeeds {
    identical(result, (old self).has_to_keep(Keyframe { time, values }))
  }

  claim terminates

  if values.size != @channels.size { fail :wrong_size(@channels.size) }
  if values.find_where(value => not value.is_finite()) is some(at) { fail :not_finite(at) }
  if @latest_time is some(latest) and time <= latest { fail :not_later(latest) }

  spec settings = @settings()
  keyframe = if @latest_time is none {
    // The first sample is always a keyframe.
    some(Keyframe { time, values })
  } else if @would_end_segment(time, values) {
    @flush()
  } else {
    none
  }

  // The channels keep nothing but that keyframe, since any that would end its segment here has just
  // been flushed.
  spec keyframes = appended(old @keyframes, keyframe)
  spec before = @channels
  for i, edit channel in @channels {
    invariant every j in i..before.size { identical(@channels[j], before[j]) }
    invariant every j in 0..i {
      @channels[j].was_given(before[j], Reading { time, value: values[j] })
        and is_column(@channels[j].points, keyframes, j)
    }

    _ = channel.add_valid(Reading { time, value: values[i] })
  }

  @latest_time = time
  @samples = proof_only(@samples + [Keyframe { time, values }])
  @given_under = proof_only(@given_under + [settings])
  @keyframes = proof_only(keyframes)
  keyframe
}

// Returns the latest sample as a keyframe, unless it's one already. The track carries on from it.
pub fn Track.flush(edit self) -> Keyframe? {
  claim @is_flush_of(old self, result)

  time = try @latest_time
  var values = List<F64>()
  for i, edit channel in @channels {
    invariant @channels.size == (old @channels).size and values.size == i
    invariant i == 0 or not (old self).is_flushed()
    invariant every j in i..@channels.size { identical(@channels[j], old @channels[j]) }
    invariant every j in 0..i {
      @channels[j].is_flush_of(old @channels[j], Reading { time, value: values[j] })
    }

    // The channels are in step, so only the first can find that there's nothing to flush.
    point = try channel.flush()
    values.push(point.value)
  }

  @keyframes = proof_only(@keyframes + [Keyframe { time, values }])
  Keyframe { time, values }
}

// Flushes only if the silent interval has run out, so that a track that has stopped doesn't hold
// its last sample forever.
pub fn Track.flush_overdue(edit self, now: Int) -> Keyframe? {
  claim @is_overdue_flush_of(old self, now, result)

  if @channels[0].is_overdue(now) { @flush() } else { none }
}

// Gives the track a new tolerance for each group and a new silent interval, from its next sample
// on. It flushes first, so that no segment has samples under both settings, and returns that
// keyframe. The settings that it already has do nothing.
pub fn Track.change_settings(edit self, tolerances: [F64], max_silence: Int) -> Keyframe?
    fails BadTrackChange {
  claim succeeds == (old self).can_change_to(tolerances, max_silence)
  claim if fails BadTrackChange(problem) {
    problem.is_first_fault_of(old self, tolerances, max_silence)
  }

  claim if fails { identical(self, old self) }
  claim if succeeds { @is_change_of(old self, tolerances, max_silence, result) }
  claim terminates

  if tolerances.size != @groups.size { fail :wrong_count(@groups.size) }
  if tolerances.find_where(tolerance => is_bad_tolerance(tolerance)) is some(at) {
    fail :tolerance(at)
  }

  if max_silence < 0 { fail :max_silence }
  if @already_has(tolerances, max_silence) { return none }

  keyframe = @flush()
  for at, edit group in @groups { group.tolerance = tolerances[at] }
  @max_silence = max_silence
  share_out(edit @channels, @groups, @group_ends, max_silence)
  keyframe
}

// Gives each value's channel its part of its group's tolerance, and the silent interval. It edits
// the channels in place, since they have to keep their latest points. `Track.new` has none to keep,
// and says why it has its own loop.
fn share_out(edit channels: [Channel], groups: [Group], ends: [Size], max_silence: Int) {
  require ends.size == groups.size, every end in ends { end <= channels.size }
  proved require are_ends_of(ends, groups)
  proved require are_valid_track_settings(groups, max_silence), channels.size == value_count(groups)
  proved require every channel in channels { channel.is_flushed() }

  claim every at in 0..groups.size { is_shared_out(channels, groups, at) }
  claim every i, channel in channels {
    channel.max_silence == max_silence and channel.has_history_after(old channels[i], none)
  }

  var first = 0
  for at, group in groups {
    invariant first == first_value(groups, at)
    invariant every done in 0..at { is_shared_out(channels[..first], groups, done) }
    invariant every j in 0..first { channels[j].max_silence == max_silence }

    tolerance = group.tolerance_per_value()
    for i in first..ends[at] {
      invariant every j in first..i { channels[j].has_settings(tolerance, max_silence) }
      invariant every j, channel in channels { channel.has_history_after(old channels[j], none) }

      channels[i].replace_settings(tolerance, max_silence)
    }

    first = ends[at]
  }
}

fn Track.already_has(self, tolerances: [F64], max_silence: Int) -> Bool {
  require tolerances.size == @groups.size

  claim result == @is_set_to(tolerances, max_silence)

  for at, group in @groups {
    if group.tolerance != tolerances[at] { return false }
  }

  max_silence == @max_silence
}

fn Track.would_end_segment(self, time: Int, values: [F64]) -> Bool {
  require values.size == @channels.size, every channel in @channels { channel.is_before(time) }
  proved require @accepts(time, values)

  claim result == (not @is_flushed() and not @can_reach(time, values))

  for i, channel in @channels {
    if channel.would_end_segment(Reading { time, value: values[i] }) { return true }
  }

  false
}

// If each value is off by no more than this, the group's distance is within its tolerance. Testing
// the distance itself would take memory for every skipped sample.
fn Group.tolerance_per_value(self) -> F64 {
  claim if @size >= 1 and is_valid_tolerance(@tolerance) { is_valid_tolerance(result) }

  @tolerance / F64(@size).sqrt()
}

// The claims above are written in terms of these definitions, which are never compiled.

pub spec fn value_count(groups: [Group]) -> Int { groups.sum(group => group.size) }

// The index of the first value of the group at index `at`.
pub spec fn first_value(groups: [Group], at: Int) -> Int {
  require 0 <= at <= groups.size

  value_count(groups[..at])
}

spec fn are_ends_of(ends: [Size], groups: [Group]) -> Bool {
  ends.size == groups.size and every at, end in ends { end == first_value(groups, at + 1) }
}

// Whether each value of the group at index `at` has a channel, with the group's tolerance divided
// by the square root of its size.
spec fn is_shared_out(channels: [Channel], groups: [Group], at: Int) -> Bool {
  group = groups.get(at) else return false
  first = first_value(groups, at)
  0 <= first and first + group.size <= channels.size and every i in first..first + group.size {
    identical(channels[i].tolerance, group.tolerance / F64(group.size).sqrt())
  }
}

// The same, of the settings that the channels had for the sample at index `sample`.
spec fn was_shared_out(channels: [Channel], settings: TrackSettings, sample: Int) -> Bool {
  are_valid_track_settings(settings.groups, settings.max_silence)
    and every channel in channels {
      0 <= sample < channel.given_under.size
        and channel.given_under[sample].max_silence == settings.max_silence
    }
    and every at, group in settings.groups {
      first = first_value(settings.groups, at)
      0 <= first and first + group.size <= channels.size and every i in first..first + group.size {
        identical(
          channels[i].given_under[sample].tolerance,
          group.tolerance / F64(group.size).sqrt(),
        )
      }
    }
}

spec fn have_same_sizes(groups: [Group], others: [Group]) -> Bool {
  groups.size == others.size and every at, group in groups { group.size == others[at].size }
}

pub spec fn are_valid_track_settings(groups: [Group], max_silence: Int) -> Bool {
  have_valid_sizes(groups) and have_valid_tolerances(groups) and max_silence >= 0
}

spec fn all_have_values(groups: [Group]) -> Bool {
  every group in groups { group.size >= 1 }
}

spec fn have_valid_sizes(groups: [Group]) -> Bool {
  groups.size > 0 and all_have_values(groups) and value_count(groups) <= 1024
}

spec fn have_valid_tolerances(groups: [Group]) -> Bool {
  every group in groups { is_valid_tolerance(group.tolerance) }
}

// Whether `readings` are the value at index `i` of each of the samples.
pub spec fn is_column(readings: [Reading], samples: [Keyframe], i: Int) -> Bool {
  readings.size == samples.size and every at in 0..samples.size {
    0 <= i < samples[at].values.size
      and readings[at].time == samples[at].time
      and identical(readings[at].value, samples[at].values[i])
  }
}

pub spec fn Track.size(self) -> Int { @channels.size }

pub spec fn Track.channel(self, i: Int) -> Channel {
  require 0 <= i < @size()

  @channels[i]
}

pub spec fn Track.has_settings(self, groups: [Group], max_silence: Int) -> Bool {
  identical(@groups, groups) and @max_silence == max_silence
}

internal spec fn Track.settings(self) -> TrackSettings {
  TrackSettings { groups: @groups, max_silence: @max_silence }
}

pub spec fn Track.can_change_to(self, tolerances: [F64], max_silence: Int) -> Bool {
  tolerances.size == @groups.size
    and every tolerance in tolerances { are_valid_settings(tolerance, max_silence) }
}

spec fn Track.is_set_to(self, tolerances: [F64], max_silence: Int) -> Bool {
  @max_silence == max_silence
    and tolerances.size == @groups.size
    and every at, group in @groups { group.tolerance == tolerances[at] }
}

spec fn Track.is_well_formed(self, values: [F64]) -> Bool {
  values.size == @size() and every value in values { value.is_finite() }
}

pub spec fn Track.accepts(self, time: Int, values: [F64]) -> Bool {
  @is_well_formed(values) and every sample in @samples { sample.time < time }
}

// Whether each value's segment could go on to this sample.
pub spec fn Track.can_reach(self, time: Int, values: [F64]) -> Bool {
  values.size == @size()
    and every i, channel in @channels { channel.can_reach(Reading { time, value: values[i] }) }
}

// The sample that can't be dropped once `next` has come, if any. Either it's the very first, or
// it's the last one that its segment can reach.
pub spec fn Track.has_to_keep(self, next: Keyframe) -> Keyframe? {
  if @samples.size == 0 { return next }
  if @can_reach(next.time, next.values) { none } else { @held_back() }
}

// Whether this is the track `before`, after a call that was given `sample` and returned `keyframe`.
pub spec fn Track.follows(self, before: Track, sample: Keyframe?, keyframe: Keyframe?) -> Bool {
  @has_settings(before.groups, before.max_silence)
    and @size() == before.size()
    and identical(@samples, appended(before.samples, sample))
    and identical(@keyframes, appended(before.keyframes, keyframe))
    and identical(
      @given_under,
      if sample is none { before.given_under } else { before.given_under + [before.settings()] },
    )
}

pub spec fn Track.is_flushed(self) -> Bool { @keyframes.last()?.time == @samples.last()?.time }

// The latest sample, unless it's a keyframe already.
pub spec fn Track.held_back(self) -> Keyframe? {
  if @is_flushed() { none } else { @samples.last() }
}

pub spec fn Track.is_overdue_at(self, now: Int) -> Bool {
  @keyframes.last() is some(latest) and now - latest.time > @max_silence
}

// Whether this is the track `before`, after a flush that returned `keyframe`.
pub spec fn Track.is_flush_of(self, before: Track, keyframe: Keyframe?) -> Bool {
  identical(keyframe, before.held_back()) and @follows(before, none, keyframe) and @is_flushed()
}

// The same, if its silent interval had run out at `now`. Otherwise nothing may have happened.
pub spec fn Track.is_overdue_flush_of(self, before: Track, now: Int, keyframe: Keyframe?) -> Bool {
  if before.is_overdue_at(now) {
    @is_flush_of(before, keyframe)
  } else {
    keyframe is none and identical(self, before)
  }
}

// Whether this is the track `before`, after a change to these settings that returned `keyframe`.
pub spec fn Track.is_change_of(
  self,
  before: Track,
  tolerances: [F64],
  max_silence: Int,
  keyframe: Keyframe?,
) -> Bool {
  if before.is_set_to(tolerances, max_silence) {
    keyframe is none and identical(self, before)
  } else {
    @is_set_to(tolerances, max_silence)
      and every at, group in @groups { identical(group.tolerance, tolerances[at]) }
      and have_same_sizes(@groups, before.groups)
      and @size() == before.size()
      and identical(keyframe, before.held_back())
      and identical(@samples, before.samples)
      and identical(@given_under, before.given_under)
      and identical(@keyframes, appended(before.keyframes, keyframe))
      and @is_flushed()
  }
}
