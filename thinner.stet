// Thins streams of timestamped readings by the swinging-door method. It keeps enough of them that
// straight lines between those reproduce the rest within a tolerance.

pub module

// A caller that says this too has to prove our guards again, and can't count on our longer claims
// for that. So each guard follows from a `where`, a `require` or a short claim, even where a longer
// one says the same. test/no_panics.sh checks that.
must not panic

import ./channel as single { are_valid_settings, is_in_order }
import ./door { is_span, line_at }
import ./track as joint { are_in_order }
import ./track_thinner

pub type Reading = door.Reading
pub type Channel = single.Channel
pub type BadSetting = single.BadSetting
pub type BadReading = single.BadReading

pub type Group = joint.Group
pub type Keyframe = joint.Keyframe
pub type Track = joint.Track
pub type BadTrackSetting = joint.BadTrackSetting
pub type BadTrackChange = joint.BadTrackChange
pub type BadSample = joint.BadSample
pub type TrackThinner = track_thinner.TrackThinner
pub type BadTrackName = track_thinner.BadTrackName

// Why a channel's name was refused.
pub type BadName = not_open | already_open

BadName is Shown {
  fn text(self) -> Text {
    match self {
      :not_open => "no open channel has that name"
      :already_open => "a channel with that name is already open"
    }
  }
}

// Any number of named channels, each with its own settings and its own time.
pub type Thinner { channels: Map<Text, Channel> }

pub fn Thinner.new() -> Thinner {
  claim result.channels.is_empty()

  Thinner { channels: Map() }
}

// Starts a channel, with the settings that `Channel.new` describes.
pub fn Thinner.open(edit self, name: Str, tolerance: F64, max_silence: Int)
    fails BadName | BadSetting {
  claim if (old @channels).has(name) {
    fails BadName.already_open
  } else if are_valid_settings(tolerance, max_silence) {
    succeeds
  } else {
    fails BadSetting(problem) and problem.is_first_fault_of(tolerance, max_silence)
  }

  claim if fails { identical(self, old self) }
  claim if succeeds {
    identical(@channels.get(name), some(Channel.new(tolerance, max_silence)))
  }

  claim @only_changed(name, old self)

  // Replacing a channel would lose the reading that it holds.
  if @channels.has(name) { fail BadName.already_open }
  @channels[name] = Channel.new(tolerance, max_silence)
}

// Takes a reading, and returns a point to keep if there is one. Apart from the very first, that's
// the channel's reading before this one, so store the point's own time and value.
pub fn Thinner.add(edit self, name: Str, time: Int, value: F64) -> Reading?
    fails BadName | BadReading {
  claim succeeds == ((old @channels).get(name) is some(before) and before.accepts(time, value))
  claim (fails BadName.not_open) == not (old @channels).has(name)
  claim never fails BadName.already_open
  claim if fails BadReading(problem) { problem.is_first_fault_of(old @channels[name], time, value) }
  claim if fails { identical(self, old self) }
  claim if succeeds {
    @channels[name].follows(old @channels[name], Reading { time, value }, result)
  }

  claim if succeeds and result is some(point) {
    (old @channels[name]).has_to_keep(point, Reading { time, value })
  }

  claim @only_changed(name, old self)
  claim never allocates
  claim terminates

  edit channel = @channels.get(name) else fail BadName.not_open
  channel.add(time, value)
}

// Returns a channel's latest reading as a point, unless it's one already. The channel stays open.
pub fn Thinner.flush(edit self, name: Str) -> Reading? fails BadName {
  claim succeeds == (old @channels).has(name)
  claim if fails { identical(self, old self) }
  claim if succeeds { @channels[name].is_flush_of(old @channels[name], result) }
  claim @only_changed(name, old self)

  edit channel = @channels.get(name) else fail :not_open
  channel.flush()
}

// Flushes every channel, and returns each point with its channel's name.
pub fn Thinner.flush_all(edit self) -> List<(Text, Reading)> {
  claim @has_same_names(old self) and (old self).could_return(result)
  claim every name, channel in @channels {
    channel.is_flush_of(old @channels[name], point_named(result, name))
  }

  var points = List<(Text, Reading)>()
  for name, edit channel in @channels {
    invariant every (listed, _) in points { not _rest.has(listed) }
    invariant every done, after in @channels {
      if not _rest.has(done) {
        after.is_flush_of(old @channels[done], point_named(points, done))
      }
    }

    if channel.flush() is some(point) { points.push((name, point)) }
  }

  points
}

// Flushes each channel whose latest point is more than its silent interval before `now`. Call this
// from time to time if a sensor can go quiet, so that its last reading isn't held forever.
pub fn Thinner.flush_overdue(edit self, now: Int) -> List<(Text, Reading)> {
  claim @has_same_names(old self) and (old self).could_return(result)
  claim every name, channel in @channels {
    channel.is_overdue_flush_of(old @channels[name], now, point_named(result, name))
  }

  var points = List<(Text, Reading)>()
  for name, edit channel in @channels {
    invariant every (listed, _) in points { not _rest.has(listed) }
    invariant every done, after in @channels {
      if not _rest.has(done) {
        after.is_overdue_flush_of(old @channels[done], now, point_named(points, done))
      }
    }

    if channel.flush_overdue(now) is some(point) { points.push((name, point)) }
  }

  points
}

// Gives a channel new settings, from its next reading on, and returns the reading that it held back
// under the old ones. The settings that it already has do nothing.
pub fn Thinner.change_settings(edit self, name: Str, tolerance: F64, max_silence: Int) -> Reading?
    fails BadName | BadSetting {
  claim succeeds == ((old @channels).has(name) and are_valid_settings(tolerance, max_silence))
  claim (fails BadName.not_open) == not (old @channels).has(name)
  claim never fails BadName.already_open
  claim if fails BadSetting(problem) { problem.is_first_fault_of(tolerance, max_silence) }
  claim if fails { identical(self, old self) }
  claim if succeeds {
    @channels[name].is_change_of(old @channels[name], tolerance, max_silence, result)
  }

  claim @only_changed(name, old self)

  edit channel = @channels.get(name) else fail BadName.not_open
  channel.change_settings(tolerance, max_silence)
}

// Flushes a channel and forgets it, which frees its name.
pub fn Thinner.close(edit self, name: Str) -> Reading? fails BadName {
  claim succeeds == (old @channels).has(name)
  claim if fails { identical(self, old self) }
  claim if succeeds { identical(result, (old @channels[name]).held_back()) }
  claim not @channels.has(name) and @only_changed(name, old self)

  var channel = @channels.swap_remove(name) else fail :not_open
  channel.flush()
}

// These two let a claim in another module speak of a channel by its name.
pub spec fn Thinner.is_open(self, name: Str) -> Bool { @channels.has(name) }

pub spec fn Thinner.channel(self, name: Str) -> Channel {
  require @is_open(name)

  @channels[name]
}

// Whether every channel but the one called `name` is just as it was in `before`.
spec fn Thinner.only_changed(self, name: Str, before: Thinner) -> Bool {
  every other: Text {
    other == name or identical(@channels.get(other), before.channels.get(other))
  }
}

spec fn Thinner.has_same_names(self, before: Thinner) -> Bool {
  every name: Text { @channels.has(name) == before.channels.has(name) }
}

// Whether each of the points names an open channel, and no two name the same one.
spec fn Thinner.could_return(self, points: [(Text, Reading)]) -> Bool {
  every later in 0..points.size {
    @channels.has(points[later].0)
      and every earlier in 0..later { points[earlier].0 != points[later].0 }
  }
}

// The point that's listed for the channel called `name`, if any is.
pub spec fn point_named(points: [(Text, Reading)], name: Str) -> Reading? {
  points[try points.find_where(pair => pair.0 == name)].1
}

// Returns the value at `time` on the straight lines through one channel's points, which have to be
// in order of time. It's none before the first point and after the last.
pub fn interpolate(points: [Reading], time: Int) -> F64? {
  claim if is_in_order(points) {
    (result is not none)
      == (points.size > 0 and points[0].time <= time <= points[points.size - 1].time)
  }

  claim if is_in_order(points) {
    every point in points {
      if point.time == time { identical(result, some(point.value)) }
    }
  }

  claim if is_in_order(points) {
    every i in 1..points.size {
      if points[i - 1].time < time < points[i].time {
        result is some(value) and is_on_line(value, points[i - 1], points[i], time)
      }
    }
  }

  next = points.partition_point(point => point.time < time)
  end = try points.get(next)
  if end.time == time { return end.value }
  start = try points.get(next - 1)
  value_between(start, end, time)
}

// Returns all of a track's values at `time`, each as `interpolate` would. The keyframes have to be
// in order of time. It's none before the first, after the last, and between two that have different
// numbers of values.
pub fn interpolate_track(keyframes: [Keyframe], time: Int) -> List<F64>? {
  claim if keyframes.all(keyframe => keyframe.time < time)
      or keyframes.all(keyframe => keyframe.time > time) {
    result is none
  }

  claim if are_in_order(keyframes) {
    every keyframe in keyframes {
      if keyframe.time == time { identical(result, some(keyframe.values)) }
    }
  }

  claim if are_in_order(keyframes) {
    every at in 1..keyframes.size {
      if keyframes[at - 1].time < time < keyframes[at].time {
        is_read_between(result, keyframes[at - 1], keyframes[at], time)
      }
    }
  }

  next = keyframes.partition_point(keyframe => keyframe.time < time)
  end = try keyframes.get(next)
  if end.time == time { return end.values }
  start = try keyframes.get(next - 1)
  if start.values.size != end.values.size { return none }
  List.filled_by(end.values.size, i => value_between(start.reading(i), end.reading(i), time))
}

fn value_between(start: Reading, end: Reading, time: Int) -> F64 {
  require start.time < time < end.time

  claim is_on_line(result, start, end, time)

  if end.time.checked_sub(start.time) is some(span) {
    value = start.value + (end.value - start.value) / F64(span) * F64(time - start.time)
    if value.is_finite() { return value }
  }

  // The times or the values are so far apart that the usual formula overflows. Rounding could still
  // carry this one just past an end, which matters if that's the largest float.
  share = F64(i128(time) - i128(start.time)) / F64(i128(end.time) - i128(start.time))
  blend = start.value * (1.0 - share) + end.value * share
  min(max(blend, min(start.value, end.value)), max(start.value, end.value))
}

// Whether `value` is the one that the claims about tolerance speak of, unless that overflows.
spec fn is_on_line(value: F64, start: Reading, end: Reading, time: Int) -> Bool {
  if not is_span(start.time, end.time) or not is_span(start.time, time) { return true }
  if line_at(start, end, time).is_finite() { value == line_at(start, end, time) }
}

// Whether `found` has each value that a channel's points would give between two keyframes.
spec fn is_read_between(found: List<F64>?, start: Keyframe, end: Keyframe, time: Int) -> Bool {
  require start.time < time < end.time

  if start.values.size != end.values.size { return found is none }
  found is some(values) and values.size == end.values.size and every i, value in values {
    identical(value, value_between(start.reading(i), end.reading(i), time))
  }
}
