// Adds made-up samples to a TrackThinner, so that test/constant_work.sh can count the work.
import thinner { Group, TrackThinner }

// Each value is allowed a quarter of the tolerance, so these are the shapes in main.stet.
const size = 16

table Shape | period: Int | tolerance: F64 | max_silence: Int {
  steady    | 2           | 8.0            | Int.max_value()
  sawtooth  | 5           | 2.0            | Int.max_value()
  overdue   | 2           | 8.0            | 0
}

type Usage {}

Usage is Shown {
  fn text(self) -> Text {
    "usage: tracks steady|sawtooth|overdue SAMPLES INTERVAL TRACKS"
  }
}

fn main() {
  [shape, samples, interval, tracks] = Env.args() else fail Usage {}
  keyframes = count_keyframes(
    Shape.from_name(shape) else fail Usage {},
    samples.to_int() else fail Usage {},
    interval.to_int() else fail Usage {},
    tracks.to_int() else fail Usage {},
  )

  Console.print("{keyframes} keyframes")
}

// All the samples go to the track that was opened last, and the others stay idle.
fn count_keyframes(shape: Shape, samples: Int, interval: Int, tracks: Int) -> Int {
  var objects = TrackThinner.new(), keyframes = 0
  groups = [Group { size, tolerance: shape.tolerance }]
  for i in 1..tracks { objects.open("idle {i}", groups, shape.max_silence) }
  objects.open("busy", groups, shape.max_silence)
  for i in 0..samples {
    values = [F64(i % shape.period); size]
    if objects.add("busy", i * interval, values) is not none { keyframes += 1 }
  }

  keyframes
}
