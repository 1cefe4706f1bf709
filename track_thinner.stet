// Keeps tracks by name, call for call as channel_thinner.stet keeps channels. They're apart from a
// Thinner's channels, whose `flush_all` and `flush_overdue` have no way to return a keyframe.
import ./names { could_list, have_same_names, listed_under, only_changed }
import ./track {
  BadSample, BadTrackChange, BadTrackSetting, Group, Keyframe, Track, are_valid_track_settings,
}

// Why a track's name was refused.
pub type BadTrackName = not_open | already_open

BadTrackName is Shown {
  fn text(self) -> Text {
    match self {
      :not_open => "no open track has that name"
      :already_open => "a track with that name is already open"
    }
  }
}

// Any number of named tracks, each with its own settings and its own time.
pub type TrackThinner { tracks: Map<Text, Track> }

pub fn TrackThinner.new() -> TrackThinner {
  claim result.tracks.is_empty()

  TrackThinner { tracks: Map() }
}

// Starts a track, with the settings that `Track.new` describes.
pub fn TrackThinner.open(edit self, name: Str, groups: [Group], max_silence: Int)
    fails BadTrackName | BadTrackSetting {
  claim if (old @tracks).has(name) {
    fails BadTrackName.already_open
  } else if are_valid_track_settings(groups, max_silence) {
    succeeds
  } else {
    fails BadTrackSetting(problem) and problem.is_first_fault_of(groups, max_silence)
  }

  claim if fails { identical(self, old self) }
  claim if succeeds {
    @tracks[name].has_settings(groups, max_silence) and @tracks[name].samples.size == 0
  }

  claim only_changed(@tracks, name, old @tracks)

  // Replacing a track would lose the sample that it holds.
  if @tracks.has(name) { fail BadTrackName.already_open }
  @tracks[name] = Track.new(groups, max_silence)
}

// Takes a sample, and returns a keyframe to keep if there is one. Apart from the very first, that's
// the track's sample before this one, so store the keyframe's own time and values.
pub fn TrackThinner.add(edit self, name: Str, time: Int, values: [F64]) -> Keyframe?
    fails BadTrackName | BadSample {
  claim succeeds == ((old @tracks).get(name) is some(before) and before.accepts(time, values))
  claim (fails BadTrackName.not_open) == not (old @tracks).has(name)
  claim never fails BadTrackName.already_open
  claim if fails BadSample(problem) { problem.is_first_fault_of(old @tracks[name], time, values) }
  claim if fails { identical(self, old self) }
  claim if succeeds {
    @tracks[name].follows(old @tracks[name], Keyframe { time, values }, result)
      and identical(result, (old @tracks[name]).has_to_keep(Keyframe { time, values }))
  }

  claim only_changed(@tracks, name, old @tracks)

  edit track = @tracks.get(name) else fail BadTrackName.not_open
  track.add(time, values)
}

// Returns a track's latest sample as a keyframe, unless it's one already. The track stays open.
pub fn TrackThinner.flush(edit self, name: Str) -> Keyframe? fails BadTrackName {
  claim succeeds == (old @tracks).has(name)
  claim if fails { identical(self, old self) }
  claim if succeeds { @tracks[name].is_flush_of(old @tracks[name], result) }
  claim only_changed(@tracks, name, old @tracks)

  edit track = @tracks.get(name) else fail :not_open
  track.flush()
}

// Flushes every track, and returns each keyframe with its track's name.
pub fn TrackThinner.flush_all(edit self) -> List<(Text, Keyframe)> {
  claim have_same_names(@tracks, old @tracks) and could_list(old @tracks, result)
  claim every name, track in @tracks {
    track.is_flush_of(old @tracks[name], listed_under(result, name))
  }

  // `Thinner.flush_all` says why this loop isn't shared.
  var keyframes = List<(Text, Keyframe)>()
  for name, edit track in @tracks {
    invariant every (listed, _) in keyframes { not _rest.has(listed) }
    invariant every done, after in @tracks {
      if not _rest.has(done) {
        after.is_flush_of(old @tracks[done], listed_under(keyframes, done))
      }
    }

    if track.flush() is some(keyframe) { keyframes.push((name, keyframe)) }
  }

  keyframes
}

// Flushes each track whose latest keyframe is more than its silent interval before `now`.
pub fn TrackThinner.flush_overdue(edit self, now: Int) -> List<(Text, Keyframe)> {
  claim have_same_names(@tracks, old @tracks) and could_list(old @tracks, result)
  claim every name, track in @tracks {
    track.is_overdue_flush_of(old @tracks[name], now, listed_under(result, name))
  }

  var keyframes = List<(Text, Keyframe)>()
  for name, edit track in @tracks {
    invariant every (listed, _) in keyframes { not _rest.has(listed) }
    invariant every done, after in @tracks {
      if not _rest.has(done) {
        after.is_overdue_flush_of(old @tracks[done], now, listed_under(keyframes, done))
      }
    }

    if track.flush_overdue(now) is some(keyframe) { keyframes.push((name, keyframe)) }
  }

  keyframes
}

// Gives a track new settings, from its next sample on, and returns the sample that it held back
// under the old ones. The settings that it already has do nothing.
pub fn TrackThinner.change_settings(
  edit self,
  name: Str,
  tolerances: [F64],
  max_silence: Int,
) -> Keyframe? fails BadTrackName | BadTrackChange {
  claim succeeds
    == ((old @tracks).get(name) is some(before) and before.can_change_to(tolerances, max_silence))
  claim (fails BadTrackName.not_open) == not (old @tracks).has(name)
  claim never fails BadTrackName.already_open
  claim if fails BadTrackChange(problem) {
    problem.is_first_fault_of(old @tracks[name], tolerances, max_silence)
  }

  claim if fails { identical(self, old self) }
  claim if succeeds {
    @tracks[name].is_change_of(old @tracks[name], tolerances, max_silence, result)
  }

  claim only_changed(@tracks, name, old @tracks)

  edit track = @tracks.get(name) else fail BadTrackName.not_open
  track.change_settings(tolerances, max_silence)
}

// Flushes a track and forgets it, which frees its name.
pub fn TrackThinner.close(edit self, name: Str) -> Keyframe? fails BadTrackName {
  claim succeeds == (old @tracks).has(name)
  claim if fails { identical(self, old self) }
  claim if succeeds { identical(result, (old @tracks[name]).held_back()) }
  claim not @tracks.has(name) and only_changed(@tracks, name, old @tracks)

  var track = @tracks.swap_remove(name) else fail :not_open
  track.flush()
}

// These two let a claim in another module speak of a track by its name.
pub spec fn TrackThinner.is_open(self, name: Str) -> Bool { @tracks.has(name) }

pub spec fn TrackThinner.track(self, name: Str) -> Track {
  require @is_open(name)

  @tracks[name]
}
