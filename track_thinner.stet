// Keeps tracks by name. They're apart from a Thinner's channels, whose `flush_all` and
// `flush_overdue` have no way to return a keyframe.
import ./track as joint { BadSample, BadTrackSetting, Group, Keyframe, Track }

// Why a track's name was refused.
pub type BadTrackName = not_open | already_open

BadTrackName is Shown {
  fn text(self) -> Text {
    match self {
      :not_open => "no open track has that name"
      :already_open => "a track with that name is already open"
    }
  }
}

// Any number of named tracks, each with its own settings and its own time.
pub type TrackThinner { tracks: Map<Text, Track> }

pub fn TrackThinner.new() -> TrackThinner { TrackThinner { tracks: Map() } }

// Starts a track, with the settings that `Track.new` describes. They last until it's closed.
pub fn TrackThinner.open(edit self, name: Str, groups: [Group], max_silence: Int)
    fails BadTrackName | BadTrackSetting {
  // Replacing a track would lose the sample that it holds.
  if @tracks.has(name) { fail BadTrackName.already_open }
  @tracks[name] = Track.new(groups, max_silence)
}

// Takes a sample, and returns a keyframe to keep if there is one. Apart from the very first, that's
// the track's sample before this one, so store the keyframe's own time and values.
pub fn TrackThinner.add(edit self, name: Str, time: Int, values: [F64]) -> Keyframe?
    fails BadTrackName | BadSample {
  edit track = @tracks.get(name) else fail BadTrackName.not_open
  track.add(time, values)
}

// Returns a track's latest sample as a keyframe, unless it's one already. The track stays open.
pub fn TrackThinner.flush(edit self, name: Str) -> Keyframe? fails BadTrackName {
  edit track = @tracks.get(name) else fail :not_open
  track.flush()
}

// Flushes every track, and returns each keyframe with its track's name.
pub fn TrackThinner.flush_all(edit self) -> List<(Text, Keyframe)> {
  var keyframes = List<(Text, Keyframe)>()
  for name, edit track in @tracks {
    if track.flush() is some(keyframe) { keyframes.push((name, keyframe)) }
  }

  keyframes
}

// Flushes each track whose latest keyframe is more than its silent interval before `now`.
pub fn TrackThinner.flush_overdue(edit self, now: Int) -> List<(Text, Keyframe)> {
  var keyframes = List<(Text, Keyframe)>()
  for name, edit track in @tracks {
    if track.flush_overdue(now) is some(keyframe) { keyframes.push((name, keyframe)) }
  }

  keyframes
}

// Flushes a track and forgets it, which frees its name.
pub fn TrackThinner.close(edit self, name: Str) -> Keyframe? fails BadTrackName {
  var track = @tracks.swap_remove(name) else fail :not_open
  track.flush()
}
