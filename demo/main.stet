// Logs a made-up day in a greenhouse, and then checks how well the points reproduce it.
import math { tau }
import random
import thinner { BadReading, Reading, Thinner, interpolate }

// Times are in seconds.
const minute = 60
const hour = 60 * minute
const day = 24 * hour

table Sensor  | tolerance: F64 | max_silence: Int {
  temperature | 0.2            | hour
  humidity    | 1.0            | hour
  vent        | 0.0            | 4 * hour
}

fn measure(sensor: Sensor, time: Int, edit rng: random.Rng) -> F64 {
  warmth = -(tau * F64(time) / F64(day)).cos()
  match sensor {
    :temperature => 21.0 + 7.0 * warmth + 0.04 * rng.normal()
    // This one has a loose wire.
    :humidity => if rng.chance(0.001) {
      F64.nan()
    } else {
      70.0 - 15.0 * warmth + 0.25 * rng.normal()
    }
    :vent => if warmth > 0.5 { 1.0 } else { 0.0 }
  }
}

fn main() {
  var thinner = Thinner.new(), rng = random.new(1)
  for sensor in Sensor.all {
    thinner.open(sensor.name, sensor.tolerance, sensor.max_silence)
  }

  // A real logger would only store the points. The readings are here to compare them with.
  var points = Map<Text, List<Reading>>(), readings = Map<Text, List<Reading>>()
  for time in 0..day by 10 {
    for sensor in Sensor.all {
      value = measure(sensor, time, edit rng)
      kept = thinner.add(sensor.name, time, value) catch BadReading(_) { continue }
      if kept is some(point) { points.get_or_insert(sensor.name, []).push(point) }
      readings.get_or_insert(sensor.name, []).push(Reading { time, value })
    }

    // If a sensor stopped answering, this would save its last reading.
    for (name, point) in thinner.flush_overdue(time) { points[name].push(point) }
  }

  for (name, point) in thinner.flush_all() { points[name].push(point) }
  for sensor in Sensor.all { report(sensor, readings[sensor.name], points[sensor.name]) }
}

fn report(sensor: Sensor, readings: [Reading], points: [Reading]) {
  var worst = 0.0
  for reading in readings {
    value = interpolate(points, reading.time) else panic("the points span all the readings")
    worst = max(worst, (value - reading.value).abs())
  }

  kept = "kept {points.size} of {readings.size} readings"
  error = "worst error {worst.to_fixed(3)}, tolerance {sensor.tolerance}"
  Console.print("{sensor.name}: {kept}, {error}")
}
