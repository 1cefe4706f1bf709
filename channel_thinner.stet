// Keeps channels by name. track_thinner.stet does the same for tracks, so a change here probably
// belongs there too. They're two types because their calls take different arguments and fail in
// different ways.
import ./channel { BadReading, BadSetting, Channel, are_valid_settings }
import ./door { Reading }
import ./names { could_list, have_same_names, listed_under, only_changed }

// Why a channel's name was refused.
pub type BadName = not_open | already_open

BadName is Shown {
  fn text(self) -> Text {
    match self {
      :not_open => "no open channel has that name"
      :already_open => "a channel with that name is already open"
    }
  }
}

// Any number of named channels, each with its own settings and its own time.
pub type Thinner { channels: Map<Text, Channel> }

pub fn Thinner.new() -> Thinner {
  claim result.channels.is_empty()

  Thinner { channels: Map() }
}

// Starts a channel, with the settings that `Channel.new` describes.
pub fn Thinner.open(edit self, name: Str, tolerance: F64, max_silence: Int)
    fails BadName | BadSetting {
  claim if (old @channels).has(name) {
    fails BadName.already_open
  } else if are_valid_settings(tolerance, max_silence) {
    succeeds
  } else {
    fails BadSetting(problem) and problem.is_first_fault_of(tolerance, max_silence)
  }

  claim if fails { identical(self, old self) }
  claim if succeeds {
    identical(@channels.get(name), some(Channel.new(tolerance, max_silence)))
  }

  claim only_changed(@channels, name, old @channels)

  // Replacing a channel would lose the reading that it holds.
  if @channels.has(name) { fail BadName.already_open }
  @channels[name] = Channel.new(tolerance, max_silence)
}

// Takes a reading, and returns a point to keep if there is one. Apart from the very first, that's
// the channel's reading before this one, so store the point's own time and value.
pub fn Thinner.add(edit self, name: Str, time: Int, value: F64) -> Reading?
    fails BadName | BadReading {
  claim succeeds == ((old @channels).get(name) is some(before) and before.accepts(time, value))
  claim (fails BadName.not_open) == not (old @channels).has(name)
  claim never fails BadName.already_open
  claim if fails BadReading(problem) { problem.is_first_fault_of(old @channels[name], time, value) }
  claim if fails { identical(self, old self) }
  claim if succeeds {
    @channels[name].follows(old @channels[name], Reading { time, value }, result)
  }

  claim if succeeds and result is some(point) {
    (old @channels[name]).has_to_keep(point, Reading { time, value })
  }

  claim only_changed(@channels, name, old @channels)
  claim never allocates
  claim terminates

  edit channel = @channels.get(name) else fail BadName.not_open
  channel.add(time, value)
}

// Returns a channel's latest reading as a point, unless it's one already. The channel stays open.
pub fn Thinner.flush(edit self, name: Str) -> Reading? fails BadName {
  claim succeeds == (old @channels).has(name)
  claim if fails { identical(self, old self) }
  claim if succeeds { @channels[name].is_flush_of(old @channels[name], result) }
  claim only_changed(@channels, name, old @channels)

  edit channel = @channels.get(name) else fail :not_open
  channel.flush()
}

// Flushes every channel, and returns each point with its channel's name.
pub fn Thinner.flush_all(edit self) -> List<(Text, Reading)> {
  claim have_same_names(@channels, old @channels) and could_list(old @channels, result)
  claim every name, channel in @channels {
    channel.is_flush_of(old @channels[name], listed_under(result, name))
  }

  // `flush_overdue` and a TrackThinner repeat this loop, each with its own invariant. One loop that
  // takes a closure is slower for tracks, and leaves `TrackThinner.flush_all` unproved.
  var points = List<(Text, Reading)>()
  for name, edit channel in @channels {
    invariant every (listed, _) in points { not _rest.has(listed) }
    invariant every done, after in @channels {
      if not _rest.has(done) {
        after.is_flush_of(old @channels[done], listed_under(points, done))
      }
    }

    if channel.flush() is some(point) { points.push((name, point)) }
  }

  points
}

// Flushes each channel whose latest point is more than its silent interval before `now`. Call this
// from time to time if a sensor can go quiet, so that its last reading isn't held forever.
pub fn Thinner.flush_overdue(edit self, now: Int) -> List<(Text, Reading)> {
  claim have_same_names(@channels, old @channels) and could_list(old @channels, result)
  claim every name, channel in @channels {
    channel.is_overdue_flush_of(old @channels[name], now, listed_under(result, name))
  }

  var points = List<(Text, Reading)>()
  for name, edit channel in @channels {
    invariant every (listed, _) in points { not _rest.has(listed) }
    invariant every done, after in @channels {
      if not _rest.has(done) {
        after.is_overdue_flush_of(old @channels[done], now, listed_under(points, done))
      }
    }

    if channel.flush_overdue(now) is some(point) { points.push((name, point)) }
  }

  points
}

// Gives a channel new settings, from its next reading on, and returns the reading that it held back
// under the old ones. The settings that it already has do nothing.
pub fn Thinner.change_settings(edit self, name: Str, tolerance: F64, max_silence: Int) -> Reading?
    fails BadName | BadSetting {
  claim succeeds == ((old @channels).has(name) and are_valid_settings(tolerance, max_silence))
  claim (fails BadName.not_open) == not (old @channels).has(name)
  claim never fails BadName.already_open
  claim if fails BadSetting(problem) { problem.is_first_fault_of(tolerance, max_silence) }
  claim if fails { identical(self, old self) }
  claim if succeeds {
    @channels[name].is_change_of(old @channels[name], tolerance, max_silence, result)
  }

  claim only_changed(@channels, name, old @channels)

  edit channel = @channels.get(name) else fail BadName.not_open
  channel.change_settings(tolerance, max_silence)
}

// Flushes a channel and forgets it, which frees its name.
pub fn Thinner.close(edit self, name: Str) -> Reading? fails BadName {
  claim succeeds == (old @channels).has(name)
  claim if fails { identical(self, old self) }
  claim if succeeds { identical(result, (old @channels[name]).held_back()) }
  claim not @channels.has(name) and only_changed(@channels, name, old @channels)

  var channel = @channels.swap_remove(name) else fail :not_open
  channel.flush()
}

// These two let a claim in another module speak of a channel by its name.
pub spec fn Thinner.is_open(self, name: Str) -> Bool { @channels.has(name) }

pub spec fn Thinner.channel(self, name: Str) -> Channel {
  require @is_open(name)

  @channels[name]
}
