// Compares a channel with a slow model, written from the spec. The model remembers every skipped
// reading, and uses whole numbers so that nothing is rounded.
import random
import thinner { Channel, Reading }

data WholeReading { time: Int, value: Int }

// The segment starts with the latest point, and has every reading since.
type Model { tolerance: Int, max_silence: Int, segment: List<WholeReading> = [] }

fn Model.add(edit self, reading: WholeReading) -> Reading? {
  if @segment.is_empty() {
    @segment = [reading]
    return as_reading(reading)
  }

  point = if @can_end_at(reading) { none } else { @flush() }
  @segment.push(reading)
  point
}

fn Model.can_end_at(self, end: WholeReading) -> Bool {
  start = @segment[0]
  span = end.time - start.time
  span <= @max_silence and @segment.all(skipped => {
    line = start.value * (end.time - skipped.time) + end.value * (skipped.time - start.time)
    (line - skipped.value * span).abs() <= @tolerance * span
  })
}

fn Model.flush(edit self) -> Reading? {
  [_, .., last] = @segment else return none
  @segment = [last]
  as_reading(last)
}

fn Model.change_settings(edit self, tolerance: Int, max_silence: Int) -> Reading? {
  if (tolerance, max_silence) == (@tolerance, @max_silence) { return none }
  @tolerance = tolerance
  @max_silence = max_silence
  @flush()
}

fn as_reading(reading: WholeReading) -> Reading {
  Reading { time: reading.time, value: F64(reading.value) }
}

type Small = Int where -3 <= it <= 3
type Tolerance = Int where 0 <= it <= 4
type Silence = Int where 0 <= it <= 20
type Setting = Int where -1 <= it <= 20

// A reading is given by how far its time and its value are from the latest one's.
type Step = reading(Small, Small) | not_a_number | flush | change(Setting, Setting) | same_settings

fn compare(tolerance: Int, max_silence: Int, steps: [Step]) {
  var channel = Channel.new(F64(tolerance), max_silence), model = Model { tolerance, max_silence }
  for step in steps {
    latest = model.segment.last() else WholeReading { time: 0, value: 0 }
    match step {
      :reading(wait, change) => {
        reading = WholeReading { time: latest.time + wait, value: latest.value + change }
        if wait <= 0 and not model.segment.is_empty() {
          expect channel.add(reading.time, F64(reading.value)) fails :not_later(latest.time)
        } else {
          expect channel.add(reading.time, F64(reading.value)) == model.add(reading)
        }
      }
      :not_a_number => expect channel.add(latest.time + 2, F64.nan()) fails :not_finite
      :flush => expect channel.flush() == model.flush()
      :change(new_tolerance, new_silence) => {
        if new_tolerance < 0 {
          expect channel.change_settings(F64(new_tolerance), new_silence) fails :tolerance
        } else if new_silence < 0 {
          expect channel.change_settings(F64(new_tolerance), new_silence) fails :max_silence
        } else {
          expect channel.change_settings(F64(new_tolerance), new_silence)
            == model.change_settings(new_tolerance, new_silence)
        }
      }
      :same_settings => {
        expect channel.change_settings(F64(model.tolerance), model.max_silence) is none
      }
    }
  }

  expect channel.flush() == model.flush()
}

test "a channel agrees with the model" (tolerance: Tolerance, silence: Silence, steps: List<Step>) {
  compare(tolerance, silence, steps)
}

// Generated steps are mostly refusals and flushes, which keep the segments short.
test "a channel agrees with the model on long segments" (seed: u64) {
  var rng = random.new(seed), steps = List<Step>()
  for _ in 0..300 {
    steps.push(:reading(Small(rng.between(1, 3)), Small(rng.between(-2, 2))))
  }

  compare(rng.below(20), rng.below(400), steps)
}

test "a channel agrees with the model when it's changed in the middle of segments" (seed: u64) {
  var rng = random.new(seed), steps = List<Step>()
  for _ in 0..300 {
    steps.push(:reading(Small(rng.between(0, 3)), Small(rng.between(-2, 2))))
    if rng.chance(0.3) { steps.push(:same_settings) }
    if rng.chance(0.1) {
      steps.push(:change(Setting(rng.between(-1, 4)), Setting(rng.between(-1, 20))))
    }
  }

  compare(rng.below(5), rng.below(20), steps)
}
