import thinner { Channel, Reading, interpolate }

fn line(start: F64, end: F64) -> List<Reading> {
  [Reading { time: 0, value: start }, Reading { time: 4, value: end }]
}

test "values come from the line between the points on either side" {
  points = line(1.0, 3.0) + [Reading { time: 14, value: -7.0 }]
  expect [0, 1, 4, 5, 14].filter_map(time => interpolate(points, time))
    == [1.0, 1.5, 3.0, 2.0, -7.0]
}

test "there's no value outside the points" {
  expect interpolate([], 0) is none
  expect interpolate(line(1.0, 3.0), each(Int.min_value(), -1, 5, Int.max_value())) is none
}

test "a flat line is reproduced exactly" (value: F64) {
  if value.is_finite() { expect interpolate(line(value, value), each(0..=4)) == value }
}

test "the largest values and times don't overflow" {
  huge = F64.max_value()
  expect interpolate(line(-huge, huge), 2) == 0.0

  start = Reading { time: Int.min_value(), value: (3.0).ldexp(970) }
  end = Reading { time: Int.max_value(), value: huge }
  expect interpolate([start, end], Int.max_value() - 1) == huge
}

test "a tolerance of 0 isn't lossless" {
  var channel = Channel.new(0.0, 100)
  var points = [0, 1, 2].filter_map(step => channel.add(49 * step, F64(step)))
  if channel.flush() is some(point) { points.push(point) }
  expect interpolate(points, 49) == 0.9999999999999999
}

// Thins readings as a logger would, carrying on past any that isn't finite, and flushes at the end.
fn thinned(readings: [Reading], tolerance: F64, max_silence: Int) -> List<Reading> {
  var channel = Channel.new(tolerance, max_silence)
  var points = readings.filter_map(reading => {
    channel.add(reading.time, reading.value) catch :not_finite { none }
  })

  if channel.flush() is some(point) { points.push(point) }
  points
}

test "a line is drawn across an outage, which shows only if it outlasts the silent interval" {
  readings = List.filled_by(101, time => {
    Reading { time, value: if 11 <= time <= 89 { F64.nan() } else { 20.0 } }
  })

  limited = thinned(readings, 1.0, 10)
  unlimited = thinned(readings, 1.0, Int.max_value())
  expect limited.map(point => point.time) == [0, 10, 90, 100]
  expect unlimited.map(point => point.time) == [0, 100]
  expect interpolate(limited, 50) == 20.0 and interpolate(unlimited, 50) == 20.0
}

// Makes readings at times 0, 1, 2 and so on.
fn readings_of(values: [F64]) -> List<Reading> {
  List.filled_by(values.size, time => Reading { time, value: values[time] })
}

test "thinning points again can miss a reading by more than either tolerance" {
  once = thinned(readings_of([0.0, -1.0, -1.0, 0.0, 1.0]), 1.0, Int.max_value())
  expect once.map(point => (point.time, point.value)) == [(0, 0.0), (3, 0.0), (4, 1.0)]

  twice = thinned(once, 1.0, Int.max_value())
  expect twice.map(point => (point.time, point.value)) == [(0, 0.0), (4, 1.0)]
  expect interpolate(twice, 2) == 0.5
}

test "two passes stay within the sum of their tolerances" (levels: [u8], first: u8, second: u8) {
  readings = readings_of(levels.map(level => F64(level)))
  once = thinned(readings, F64(first), Int.max_value())
  twice = thinned(once, F64(second), Int.max_value())
  rounding = 1e-11
  for reading in readings {
    expect interpolate(twice, reading.time) is some(value)
      and (value - reading.value).abs() <= F64(first) + F64(second) + rounding
  }
}
