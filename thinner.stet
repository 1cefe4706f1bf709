// Thins streams of timestamped readings by the swinging-door method. It keeps enough of them that
// straight lines between those reproduce the rest within a tolerance. This file lists what a
// caller can use, apart from `interpolate` and `interpolate_track`, which are in its part.

pub module

// A caller that says this too has to prove our guards again, and can't count on our longer claims
// for that. So each guard follows from a `where`, a `require` or a short claim, even where a longer
// one says the same. test/no_panics.sh checks that.
must not panic

part interpolate

import ./channel
import ./channel_thinner
import ./door
import ./track
import ./track_thinner

pub type Reading = door.Reading
pub type Channel = channel.Channel
pub type BadSetting = channel.BadSetting
pub type BadReading = channel.BadReading
pub type Thinner = channel_thinner.Thinner
pub type BadName = channel_thinner.BadName

pub type Group = track.Group
pub type Keyframe = track.Keyframe
pub type Track = track.Track
pub type BadTrackSetting = track.BadTrackSetting
pub type BadTrackChange = track.BadTrackChange
pub type BadSample = track.BadSample
pub type TrackThinner = track_thinner.TrackThinner
pub type BadTrackName = track_thinner.BadTrackName
