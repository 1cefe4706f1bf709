// Judges a track by a slow model, written from the rules for tracks. The model remembers every
// skipped sample, and uses whole numbers so that nothing is rounded.
import random
import thinner { Channel, Group, Keyframe, Reading, Track }

data Sample { time: Int, values: List<Int> }
data WholeGroup { size: Int, tolerance: Int }

// The segment starts with the latest keyframe, and has every sample since.
type Model { groups: List<WholeGroup>, max_silence: Int, segment: List<Sample> = [] }

// The rules leave a track some choice, so the model follows what it did, if that was allowed.
fn Model.check_add(edit self, sample: Sample, returned: Keyframe?) {
  if @segment.is_empty() {
    expect returned == as_keyframe(sample)
  } else if returned is some(keyframe) {
    expect not @must_go_on(sample)
    expect @flush() == keyframe
  } else if @segment.size > 1 {
    expect not @must_end(sample)
  }

  @segment.push(sample)
}

fn Model.must_end(self, end: Sample) -> Bool {
  @is_overdue(end.time)
    or @any_skipped_group(
      end,
      (misses, allowed) => misses.sum(miss => miss * miss) > allowed.pow(2),
    )
}

fn Model.must_go_on(self, end: Sample) -> Bool {
  not @is_overdue(end.time) and not @any_skipped_group(end, (misses, allowed) => {
    misses.any(miss => miss * miss * misses.size > allowed.pow(2))
  })
}

// Gives `is_out` how far the line to `end` is from each value of a group, and the group's
// tolerance. Both are multiplied by the line's span, to avoid dividing.
fn Model.any_skipped_group(self, end: Sample, is_out: fn([Int], Int) -> Bool) -> Bool {
  start = @segment[0]
  span = end.time - start.time
  for skipped in @segment {
    misses = List.filled_by(end.values.size, i => {
      start.values[i] * (end.time - skipped.time)
        + end.values[i] * (skipped.time - start.time)
        - skipped.values[i] * span
    })

    var first = 0
    for group in @groups {
      if is_out(misses[first..first + group.size], group.tolerance * span) { return true }
      first += group.size
    }
  }

  false
}

fn Model.is_overdue(self, now: Int) -> Bool {
  @segment.first() is some(start) and now - start.time > @max_silence
}

fn Model.flush(edit self) -> Keyframe? {
  if @segment.size < 2 { return none }
  @segment.remove_range(0, @segment.size - 1)
  as_keyframe(@segment[0])
}

fn Model.change_settings(edit self, groups: [WholeGroup], max_silence: Int) -> Keyframe? {
  if groups == @groups and max_silence == @max_silence { return none }
  @groups = groups
  @max_silence = max_silence
  @flush()
}

fn as_keyframe(sample: Sample) -> Keyframe {
  Keyframe { time: sample.time, values: sample.values.map(value => F64(value)) }
}

// The values are far from the track's, so they'd show if the refusal left any trace of them.
fn check_refusals(edit track: Track, latest: Sample, at: Int) {
  size = latest.values.size
  var values = List.filled(size, 1e6)
  expect track.add(latest.time + 1, values[..at]) fails :wrong_size(size)
  expect track.add(latest.time, values) fails :not_later(latest.time)
  values[at] = F64.nan()
  expect track.add(latest.time + 1, values) fails :not_finite(at)
}

// Each setting is usually left as it is, so that some changes are to just one, or to none.
fn check_change(edit track: Track, edit model: Model, edit rng: random.Rng) {
  var groups = copy model.groups
  for edit group in groups {
    if rng.chance(0.3) { group.tolerance = rng.below(16) }
  }

  tolerances = groups.map(group => F64(group.tolerance))
  max_silence = if rng.chance(0.3) { rng.below(60) } else { model.max_silence }
  if rng.chance(0.3) {
    expect track.change_settings(tolerances, -1) fails :max_silence
  } else {
    expect track.change_settings(tolerances, max_silence)
      == model.change_settings(groups, max_silence)
  }
}

test "a track ends a segment when it must, and goes on when it must" (seed: u64) {
  var rng = random.new(seed)
  groups = List.filled_by(rng.between(1, 3), _ => {
    WholeGroup { size: rng.between(1, 5), tolerance: rng.below(16) }
  })

  var model = Model { groups, max_silence: rng.below(60) }
  var track = Track.new(
    groups.map(group => Group { size: group.size, tolerance: F64(group.tolerance) }),
    model.max_silence,
  )

  var sample = Sample { time: -50, values: List.filled(groups.sum(group => group.size), 0) }
  restlessness = rng.float()
  change_rate = each(0.0, 0.1)
  for _ in 0..200 {
    sample.time += rng.between(1, 3)
    for edit value in sample.values {
      if rng.chance(restlessness) { value += rng.between(-2, 2) }
    }

    model.check_add(sample, track.add(sample.time, as_keyframe(sample).values))
    if rng.chance(0.1) {
      check_refusals(edit track, sample, rng.below(sample.values.size))
    }

    if rng.chance(change_rate) { check_change(edit track, edit model, edit rng) }
    if rng.chance(0.02) { expect track.flush() == model.flush() }
    if rng.chance(0.1) {
      now = sample.time + rng.between(-5, 20)
      expect track.flush_overdue(now) == if model.is_overdue(now) { model.flush() } else { none }
    }
  }

  expect track.flush() == model.flush()
}

fn as_single(point: Reading?) -> Keyframe? {
  point.map(reading => Keyframe { time: reading.time, values: [reading.value] })
}

test "a track of one value keeps exactly what a channel keeps" (seed: u64) {
  var rng = random.new(seed), time = 0

  // Tenths make ties that only rounding decides, and the largest scale overflows.
  scale = each(0.1, 5e-324, F64.max_value() / 4.0)
  tolerance = scale * F64(rng.below(4))
  max_silence = rng.below(30)
  var channel = Channel.new(tolerance, max_silence)
  var track = Track.new([Group { size: 1, tolerance }], max_silence)
  change_rate = each(0.0, 0.1)
  for _ in 0..200 {
    time += rng.between(1, 3)
    value = scale * F64(rng.between(-3, 3))
    expect track.add(time, [value]) == as_single(channel.add(time, value))
    if rng.chance(change_rate) {
      new_tolerance = scale * F64(rng.below(4))
      new_silence = if rng.chance(0.5) { max_silence } else { rng.below(30) }
      expect track.change_settings([new_tolerance], new_silence)
        == as_single(channel.change_settings(new_tolerance, new_silence))
    }

    if rng.chance(0.05) { expect track.flush() == as_single(channel.flush()) }
    if rng.chance(0.1) {
      expect track.flush_overdue(time + 5) == as_single(channel.flush_overdue(time + 5))
    }
  }
}
