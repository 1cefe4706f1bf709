// Adds made-up readings to a Thinner, so that test/constant_work.sh can count the work that takes.
import thinner { Thinner }

// The first makes one endless segment. The others end theirs at the door, or by the silent
// interval.
table Shape | period: Int | tolerance: F64 | max_silence: Int {
  steady    | 2           | 2.0            | Int.max_value()
  sawtooth  | 5           | 0.5            | Int.max_value()
  overdue   | 2           | 2.0            | 0
}

type Usage {}

Usage is Shown {
  fn text(self) -> Text {
    "usage: bench steady|sawtooth|overdue READINGS INTERVAL CHANNELS"
  }
}

fn main() {
  [shape, readings, interval, channels] = Env.args() else fail Usage {}
  points = count_points(
    Shape.from_name(shape) else fail Usage {},
    readings.to_int() else fail Usage {},
    interval.to_int() else fail Usage {},
    channels.to_int() else fail Usage {},
  )

  Console.print("{points} points")
}

// All the readings go to the channel that was opened last, and the others stay idle.
fn count_points(shape: Shape, readings: Int, interval: Int, channels: Int) -> Int {
  var sensors = Thinner.new(), points = 0
  for i in 1..channels { sensors.open("idle {i}", shape.tolerance, shape.max_silence) }
  sensors.open("busy", shape.tolerance, shape.max_silence)
  for i in 0..readings {
    if sensors.add("busy", i * interval, F64(i % shape.period)) is not none { points += 1 }
  }

  points
}
