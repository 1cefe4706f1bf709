// Adds made-up readings to a Thinner, or samples to a TrackThinner, so that test/constant_work.sh
// can count the work that takes.
import thinner { Group, Thinner, TrackThinner }

type Kind = channels | tracks

// The first makes one endless segment. The others end theirs at the door, or by the silent
// interval. The tolerance is for one value.
table Shape | period: Int | tolerance: F64 | max_silence: Int {
  steady    | 2           | 2.0            | Int.max_value()
  sawtooth  | 5           | 0.5            | Int.max_value()
  overdue   | 2           | 2.0            | 0
}

// The stream that was opened last gets `length` readings or samples, `interval` apart, and the
// others stay idle.
type Run { shape: Shape, length: Int, interval: Int, streams: Int }

const track_size = 16

type Usage {}

Usage is Shown {
  fn text(self) -> Text {
    "usage: bench channels|tracks steady|sawtooth|overdue LENGTH INTERVAL STREAMS"
  }
}

fn main() {
  [kind, shape, length, interval, streams] = Env.args() else fail Usage {}
  run = Run {
    shape: Shape.from_name(shape) else fail Usage {},
    length: length.to_int() else fail Usage {},
    interval: interval.to_int() else fail Usage {},
    streams: streams.to_int() else fail Usage {},
  }

  match Kind.from_name(kind) else fail Usage {} {
    :channels => Console.print("{run.count_points()} points")
    :tracks => Console.print("{run.count_keyframes()} keyframes")
  }
}

fn Run.count_points(self) -> Int {
  var sensors = Thinner.new(), points = 0
  for i in 1..@streams {
    sensors.open("idle {i}", @shape.tolerance, @shape.max_silence)
  }

  sensors.open("busy", @shape.tolerance, @shape.max_silence)
  for i in 0..@length {
    if sensors.add("busy", i * @interval, F64(i % @shape.period)) is not none { points += 1 }
  }

  points
}

fn Run.count_keyframes(self) -> Int {
  var objects = TrackThinner.new(), keyframes = 0
  groups = [Group { size: track_size, tolerance: @shape.tolerance * F64(track_size).sqrt() }]
  for i in 1..@streams { objects.open("idle {i}", groups, @shape.max_silence) }
  objects.open("busy", groups, @shape.max_silence)
  for i in 0..@length {
    values = [F64(i % @shape.period); track_size]
    if objects.add("busy", i * @interval, values) is not none { keyframes += 1 }
  }

  keyframes
}
