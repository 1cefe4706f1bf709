// Thins one stream of readings.
import ./door { Door, Reading, admitted_line_fits, is_span, line_fits, slope_between, slope_fits }
import ./history { appended, is_in_order }

// Why a channel's settings were refused.
pub type BadSetting = tolerance | max_silence

BadSetting is Shown {
  fn text(self) -> Text {
    match self {
      :tolerance => "the tolerance has to be finite, and can't be negative"
      :max_silence => "the maximum silent interval can't be negative"
    }
  }
}

// Why a reading was refused. `not_later` holds the time of the channel's latest reading.
pub type BadReading = not_finite | not_later(Int)

BadReading is Shown {
  fn text(self) -> Text {
    match self {
      :not_finite => "the reading isn't a finite number"
      :not_later(latest) => "the reading isn't later than its channel's latest, at {latest}"
    }
  }
}

// The settings that a reading was given under.
internal data Settings { tolerance: F64, max_silence: Int }

// One stream of readings. Those that it keeps are called points.
pub type Channel {
  pub readonly tolerance: F64,
  pub readonly max_silence: Int,
  // The latest point, where the current segment starts.
  anchor: Reading? = none,
  // The latest reading, unless that's the anchor. The segment can always end here.
  held: Reading? = none,
  // This stands for all the readings between those two.
  door: Door = Door.wide_open(),
  // All that has gone in and come out. These are only for the claims, and take no memory.
  pub readonly readings: ProofOnly<List<Reading>> = proof_only([]),
  pub readonly points: ProofOnly<List<Reading>> = proof_only([]),
  // For each of the readings, the settings that the channel had when it came.
  internal readonly given_under: ProofOnly<List<Settings>> = proof_only([]),
} where if held is some(latest) { anchor is some(start) and start.time < latest.time }
  claim is_valid_tolerance(@tolerance)
  claim every reading in @readings { reading.value.is_finite() }
  claim @given_under.size == @readings.size

  // Points are real readings. They come once each and in order, and start with the first reading.
  claim every point in @points {
    any reading in @readings { identical(point, reading) }
  }
  claim is_in_order(@points) and is_in_order(@readings)
  claim identical(@points.first(), @readings.first())

  // Each dropped reading is within its own tolerance of the line between the points on either side
  // of it, and those are within its own silent interval of each other.
  claim every i in 1..@points.size { @is_sound(@points[i - 1], @points[i]) }

  // How the fields stand for that history.
  claim identical(@anchor, @points.last()) and identical(@held else @anchor, @readings.last())
  claim if @held is some(held) {
    @anchor is some(anchor)
      and anchor.time < held.time
      and @is_sound(anchor, held)
      and every reading in @readings {
        if anchor.time < reading.time < held.time { @door.allows_for(anchor, reading, @tolerance) }
      }
  }

  // The current segment's readings were all given under the current settings.
  claim if @anchor is some(anchor) {
    every at, reading in @readings {
      if anchor.time < reading.time { identical(@given_under[at], @settings()) }
    }
  }

  // The door lets no slope through that has overflowed.
  claim @door.is_bounded()

  // The door is never narrower than the skipped readings need it to be.
  claim if @held is none { identical(@door, Door.wide_open()) }
  claim if @anchor is some(anchor) and @held is some(held) {
    every slope: F64 {
      if @fits_until(anchor, slope, held.time) { @door.is_open_to(slope) }
    }
  }

// Makes a channel whose dropped readings are within `tolerance` of the lines between its points.
// Two points in a row are at most `max_silence` apart, unless no reading came between them. That's
// in the unit of the readings' times.
pub fn Channel.new(tolerance: F64, max_silence: Int) -> Channel fails BadSetting {
  claim succeeds == are_valid_settings(tolerance, max_silence)
  claim if fails BadSetting(problem) { problem.is_first_fault_of(tolerance, max_silence) }
  claim if succeeds {
    result.has_settings(tolerance, max_silence) and result.readings.size == 0
  }

  check_settings(tolerance, max_silence)
  Channel.with_valid_settings(tolerance, max_silence)
}

// A track calls this for each of its groups, once it has checked its own settings.
internal fn Channel.with_valid_settings(tolerance: F64, max_silence: Int) -> Channel {
  proved require are_valid_settings(tolerance, max_silence)

  claim result.latest_time() is none

  Channel { tolerance, max_silence }
}

fn check_settings(tolerance: F64, max_silence: Int) fails BadSetting {
  if is_bad_tolerance(tolerance) { fail :tolerance }
  if max_silence < 0 { fail :max_silence }
}

// Channels and tracks both refuse a tolerance by this. The claims judge it by `is_valid_tolerance`,
// which is written separately so that one slip can't change both.
internal fn is_bad_tolerance(tolerance: F64) -> Bool {
  not tolerance.is_finite() or tolerance < 0.0
}

// Takes a reading, and returns a point to keep if there is one. Apart from the very first, that's
// the reading before this one, so store the point's own time and value.
pub fn Channel.add(edit self, time: Int, value: F64) -> Reading? fails BadReading {
  claim succeeds == (old self).accepts(time, value)
  claim if fails BadReading(problem) { problem.is_first_fault_of(old self, time, value) }
  claim if fails { identical(self, old self) }
  claim if succeeds { @follows(old self, Reading { time, value }, result) }
  claim if succeeds and result is some(point) {
    (old self).has_to_keep(point, Reading { time, value })
  }

  claim if succeeds and (old self).would_end_segment(Reading { time, value }) { result is not none }
  claim never allocates

  if not value.is_finite() { fail :not_finite }
  if (@held else @anchor) is some(latest) and time <= latest.time { fail :not_later(latest.time) }
  @add_valid(Reading { time, value })
}

// Takes a reading that has been checked. A track calls this for each value of a valid sample.
internal fn Channel.add_valid(edit self, reading: Reading) -> Reading? {
  require @is_before(reading.time)
  proved require @accepts(reading.time, reading.value)

  claim @follows(old self, reading, result)
  claim if result is some(point) { (old self).has_to_keep(point, reading) }
  claim if (old self).would_end_segment(reading) { result is not none }
  claim @latest_time() == reading.time

  spec settings = @settings()
  var point: Reading? = none
  if @anchor is none {
    // The first reading is always a point.
    point = reading
    @anchor = reading
    @points = proof_only([reading])
  } else if @door_to(reading) is some(door) {
    // The segment goes on, and skips the reading that was held.
    @door = door
    @held = reading
  } else {
    point = @flush()
    @held = reading
  }

  @readings = proof_only(@readings + [reading])
  @given_under = proof_only(@given_under + [settings])
  point
}

// Decides whether the segment can skip the reading that's held and go on to `next`. If so, it
// returns the door that's left. It's none if the segment has to end, or nothing is held.
fn Channel.door_to(self, next: Reading) -> Door? {
  require @is_before(next.time)

  claim every skipped in @readings {
    if result is not none and @anchor is some(start) and start.time < skipped.time {
      line_fits(start, next, skipped, @tolerance)
    }
  } by {
    if result is some(left) and @anchor is some(start) {
      admitted_line_fits(left, start, next, skipped, @tolerance)
    }
  }

  anchor = try @anchor
  held = try @held
  if @is_overdue(next.time) { return none }
  door = @door.narrowed(anchor, held, @tolerance)
  if door.admits(anchor, next) { door } else { none }
}

// Returns the latest reading as a point, unless it's one already. The channel carries on from it.
pub fn Channel.flush(edit self) -> Reading? {
  claim @is_flush_of(old self, result)
  claim @held is none and @latest_time() == (old self).latest_time()
  claim never allocates

  point = try @held.take()
  @anchor = point
  @points = proof_only(@points + [point])
  @door = Door.wide_open()
  point
}

// Flushes only if the silent interval has run out, so that a stream that has stopped doesn't hold
// its last reading forever. Any reading from `now` on would have made that one a point anyway.
pub fn Channel.flush_overdue(edit self, now: Int) -> Reading? {
  claim @is_overdue_flush_of(old self, now, result)
  claim never allocates

  if @is_overdue(now) { @flush() } else { none }
}

// Gives the channel new settings, from its next reading on. It flushes first, so that no segment
// has readings under both, and returns that point. The settings that it already has do nothing.
pub fn Channel.change_settings(edit self, tolerance: F64, max_silence: Int) -> Reading?
    fails BadSetting {
  claim succeeds == are_valid_settings(tolerance, max_silence)
  claim if fails BadSetting(problem) { problem.is_first_fault_of(tolerance, max_silence) }
  claim if fails { identical(self, old self) }
  claim if succeeds { @is_change_of(old self, tolerance, max_silence, result) }
  claim never allocates

  check_settings(tolerance, max_silence)
  if tolerance == @tolerance and max_silence == @max_silence { return none }

  point = @flush()
  @replace_settings(tolerance, max_silence)
  point
}

// A track calls this for each of its channels, once it has flushed them all together.
internal fn Channel.replace_settings(edit self, tolerance: F64, max_silence: Int) {
  proved require @is_flushed(), are_valid_settings(tolerance, max_silence)

  claim @has_settings(tolerance, max_silence) and @has_history_after(old self, none)
  claim @latest_time() == (old self).latest_time()

  @tolerance = tolerance
  @max_silence = max_silence
}

// Whether more than the silent interval has passed since the latest point.
internal fn Channel.is_overdue(self, now: Int) -> Bool {
  @anchor is some(anchor) and i128(now) - i128(anchor.time) > @max_silence
}

internal fn Channel.latest_time(self) -> Int? { (@held else @anchor)?.time }

// Whether every reading so far came before `time`.
internal fn Channel.is_before(self, time: Int) -> Bool {
  latest = @latest_time() else return true
  latest < time
}

// Whether `add` would end the current segment if it were given `next`. A track asks all of its
// channels before it changes any.
internal fn Channel.would_end_segment(self, next: Reading) -> Bool {
  require @is_before(next.time)
  proved require @accepts(next.time, next.value)

  claim result == (not @is_flushed() and not @can_reach(next))

  @held is not none and @door_to(next) is none
}

// The claims above are written in terms of these definitions, which are never compiled.

pub spec fn is_valid_tolerance(tolerance: F64) -> Bool {
  tolerance.is_finite() and tolerance >= 0.0
}

pub spec fn are_valid_settings(tolerance: F64, max_silence: Int) -> Bool {
  is_valid_tolerance(tolerance) and max_silence >= 0
}

// Whether this is the first thing that's wrong with the settings.
pub spec fn BadSetting.is_first_fault_of(self, tolerance: F64, max_silence: Int) -> Bool {
  match self {
    :tolerance => not is_valid_tolerance(tolerance)
    :max_silence => is_valid_tolerance(tolerance) and max_silence < 0
  }
}

// Whether this is the first thing that's wrong with a reading.
pub spec fn BadReading.is_first_fault_of(self, channel: Channel, time: Int, value: F64) -> Bool {
  match self {
    :not_finite => not value.is_finite()
    :not_later(latest) => {
      value.is_finite() and time <= latest and channel.readings.last()?.time == latest
    }
  }
}

// Whether the readings between `start` and `end` may be dropped. That's said both by distance,
// which stops at 1e30, and by slope, which holds for floats of any size.
spec fn Channel.is_sound(self, start: Reading, end: Reading) -> Bool {
  @given_under.size == @readings.size and every at, reading in @readings {
    if start.time < reading.time < end.time {
      end.time - start.time <= @given_under[at].max_silence
        and line_fits(start, end, reading, @given_under[at].tolerance)
        and slope_between(start, end).is_finite()
        and slope_fits(start, slope_between(start, end), reading, @given_under[at].tolerance)
    }
  }
}

internal spec fn Channel.settings(self) -> Settings {
  Settings { tolerance: @tolerance, max_silence: @max_silence }
}

pub spec fn Channel.has_settings(self, tolerance: F64, max_silence: Int) -> Bool {
  identical(@tolerance, tolerance) and @max_silence == max_silence
}

pub spec fn Channel.accepts(self, time: Int, value: F64) -> Bool {
  value.is_finite() and every reading in @readings { reading.time < time }
}

// Whether a line from `start` fits every reading after it that's earlier than `time`.
spec fn Channel.fits_until(self, start: Reading, slope: F64, time: Int) -> Bool {
  slope.is_finite() and every reading in @readings {
    if start.time < reading.time < time { slope_fits(start, slope, reading, @tolerance) }
  }
}

// Whether the current segment could go on to `next`.
pub spec fn Channel.can_reach(self, next: Reading) -> Bool {
  @points.last() is some(start)
    and is_span(start.time, next.time)
    and next.time - start.time <= @max_silence
    and @fits_until(start, slope_between(start, next), next.time)
}

// Whether `point` can't be dropped once `next` has come. Either it's the very first reading, or
// it's the last one that its segment can reach.
pub spec fn Channel.has_to_keep(self, point: Reading, next: Reading) -> Bool {
  if @readings.size == 0 { return identical(point, next) }
  identical(some(point), @held_back()) and not @can_reach(next)
}

// Whether this is the channel `before`, after a call that was given `reading` and returned `point`.
pub spec fn Channel.follows(self, before: Channel, reading: Reading?, point: Reading?) -> Bool {
  @was_given(before, reading) and identical(@points, appended(before.points, point))
}

// The same, whatever it returned.
internal spec fn Channel.was_given(self, before: Channel, reading: Reading?) -> Bool {
  @has_settings(before.tolerance, before.max_silence)
    and identical(@readings, appended(before.readings, reading))
    and identical(
      @given_under,
      if reading is none { before.given_under } else { before.given_under + [before.settings()] },
    )
}

// Whether this has the history of `before`, after a call that took no reading and returned `point`.
pub spec fn Channel.has_history_after(self, before: Channel, point: Reading?) -> Bool {
  identical(@readings, before.readings)
    and identical(@given_under, before.given_under)
    and identical(@points, appended(before.points, point))
}

pub spec fn Channel.is_flushed(self) -> Bool { identical(@points.last(), @readings.last()) }

// The latest reading, unless it's a point already.
pub spec fn Channel.held_back(self) -> Reading? {
  if @is_flushed() { none } else { @readings.last() }
}

// Whether more than the silent interval has passed since the latest point in the history.
pub spec fn Channel.is_overdue_at(self, now: Int) -> Bool {
  @points.last() is some(latest) and now - latest.time > @max_silence
}

// Whether this is the channel `before`, after a flush that returned `point`.
pub spec fn Channel.is_flush_of(self, before: Channel, point: Reading?) -> Bool {
  identical(point, before.held_back()) and @follows(before, none, point) and @is_flushed()
}

// The same, if its silent interval had run out at `now`. Otherwise nothing may have happened.
pub spec fn Channel.is_overdue_flush_of(self, before: Channel, now: Int, point: Reading?) -> Bool {
  if before.is_overdue_at(now) {
    @is_flush_of(before, point)
  } else {
    point is none and identical(self, before)
  }
}

// Whether this is the channel `before`, after a change to these settings that returned `point`.
pub spec fn Channel.is_change_of(
  self,
  before: Channel,
  tolerance: F64,
  max_silence: Int,
  point: Reading?,
) -> Bool {
  if tolerance == before.tolerance and max_silence == before.max_silence {
    point is none and identical(self, before)
  } else {
    @has_settings(tolerance, max_silence)
      and identical(point, before.held_back())
      and @has_history_after(before, point)
      and @is_flushed()
  }
}
