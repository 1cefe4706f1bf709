// Thins streams of timestamped readings by the swinging-door method. It keeps enough of them that
// straight lines between those reproduce the rest within a tolerance.

pub module

import ./channel
import ./door

pub type Reading = door.Reading
pub type Channel = channel.Channel
pub type BadSetting = channel.BadSetting
pub type BadReading = channel.BadReading
