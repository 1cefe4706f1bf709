// Thins one stream of readings.
import ./door { Door, Reading, elapsed }

// Why a channel couldn't be made.
pub type BadSetting = tolerance | max_silence

BadSetting is Shown {
  fn text(self) -> Text {
    match self {
      :tolerance => "the tolerance has to be finite, and can't be negative"
      :max_silence => "the maximum silent interval can't be negative"
    }
  }
}

// Why a reading was refused. `not_later` holds the time of the channel's latest reading.
pub type BadReading = not_finite | not_later(Int)

BadReading is Shown {
  fn text(self) -> Text {
    match self {
      :not_finite => "the reading isn't a finite number"
      :not_later(latest) => "the reading isn't later than its channel's latest, at {latest}"
    }
  }
}

// One stream of readings. Those that it keeps are called points.
pub type Channel {
  pub readonly tolerance: F64,
  pub readonly max_silence: Int,
  // The latest point, where the current segment starts.
  anchor: Reading? = none,
  // The latest reading, unless that's the anchor. The segment can always end here.
  held: Reading? = none,
  // This stands for all the readings between those two.
  door: Door = Door.wide_open(),
}

// Makes a channel whose dropped readings are within `tolerance` of the lines between its points.
// Two points in a row are at most `max_silence` apart, unless no reading came between them. That's
// in the unit of the readings' times.
pub fn Channel.new(tolerance: F64, max_silence: Int) -> Channel fails BadSetting {
  if not tolerance.is_finite() or tolerance < 0.0 { fail :tolerance }
  if max_silence < 0 { fail :max_silence }
  Channel { tolerance, max_silence }
}

// Takes a reading, and returns a point to keep if there is one. Apart from the very first, that's
// the reading before this one, so store the point's own time and value.
pub fn Channel.add(edit self, time: Int, value: F64) -> Reading? fails BadReading {
  if not value.is_finite() { fail :not_finite }
  if (@held else @anchor) is some(latest) and time <= latest.time { fail :not_later(latest.time) }

  reading = Reading { time, value }
  anchor = @anchor else {
    @anchor = reading
    return reading
  }

  if @held is some(held) and not @is_overdue(time) {
    door = @door.narrowed(anchor, held, @tolerance)
    if door.admits(anchor, reading) {
      @door = door
      @held = reading
      return none
    }
  }

  point = @flush()
  @held = reading
  point
}

// Returns the latest reading as a point, unless it's one already. The channel carries on from it.
pub fn Channel.flush(edit self) -> Reading? {
  point = try @held.take()
  @anchor = point
  @door = Door.wide_open()
  point
}

// Flushes only if the silent interval has run out, so that a stream that has stopped doesn't hold
// its last reading forever. Any reading from `now` on would have made that one a point anyway.
pub fn Channel.flush_overdue(edit self, now: Int) -> Reading? {
  if @is_overdue(now) { @flush() } else { none }
}

// Whether more than the silent interval has passed since the latest point.
fn Channel.is_overdue(self, now: Int) -> Bool {
  @anchor is some(anchor) and elapsed(anchor.time, now) > @max_silence
}
