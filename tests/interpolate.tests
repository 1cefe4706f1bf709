import thinner { Channel, Reading, interpolate }
import ./helpers { kept_points, no_limit, readings_of }

fn line(start: F64, end: F64) -> List<Reading> {
  [Reading { time: 0, value: start }, Reading { time: 4, value: end }]
}

test "values come from the line between the points on either side" {
  points = line(1.0, 3.0) + [Reading { time: 14, value: -7.0 }]
  expect [0, 1, 4, 5, 14].filter_map(time => interpolate(points, time))
    == [1.0, 1.5, 3.0, 2.0, -7.0]
}

test "there's no value outside the points" {
  expect interpolate([], 0) is none
  expect interpolate(line(1.0, 3.0), each(Int.min_value(), -1, 5, Int.max_value())) is none
}

test "a flat line is reproduced exactly" (value: F64) {
  if value.is_finite() { expect interpolate(line(value, value), each(0..=4)) == value }
}

test "the largest values and times don't overflow" {
  huge = F64.max_value()
  expect interpolate(line(-huge, huge), 2) == 0.0

  start = Reading { time: Int.min_value(), value: (3.0).ldexp(970) }
  end = Reading { time: Int.max_value(), value: huge }
  expect interpolate([start, end], Int.max_value() - 1) == huge
}

test "a tolerance of 0 isn't lossless" {
  readings = [0, 1, 2].map(step => Reading { time: 49 * step, value: F64(step) })
  points = kept_points(Channel.new(0.0, 100), readings)
  expect interpolate(points, 49) == 0.9999999999999999
}

test "a huge point's rounding can swamp a small reading" {
  middle = 100_000_000_000_000_000
  readings = [
    Reading { time: 0, value: 1e20 },
    Reading { time: middle, value: 20.0 },
    Reading { time: middle + 1, value: 500.0 },
  ]

  points = kept_points(Channel.new(0.1, no_limit), readings)
  expect points == [readings[0], readings[2]]
  expect interpolate(points, middle) == 0.0
}

test "a line is drawn across an outage, which shows only if it outlasts the silent interval" {
  readings = List.filled_by(101, time => {
    Reading { time, value: if 11 <= time <= 89 { F64.nan() } else { 20.0 } }
  })

  limited = kept_points(Channel.new(1.0, 10), readings)
  unlimited = kept_points(Channel.new(1.0, no_limit), readings)
  expect limited.map(point => point.time) == [0, 10, 90, 100]
  expect unlimited.map(point => point.time) == [0, 100]
  expect interpolate(limited, 50) == 20.0 and interpolate(unlimited, 50) == 20.0
}

test "thinning points again can miss a reading by more than either tolerance" {
  once = kept_points(Channel.new(1.0, no_limit), readings_of([0.0, -1.0, -1.0, 0.0, 1.0]))
  expect once.map(point => (point.time, point.value)) == [(0, 0.0), (3, 0.0), (4, 1.0)]

  twice = kept_points(Channel.new(1.0, no_limit), once)
  expect twice.map(point => (point.time, point.value)) == [(0, 0.0), (4, 1.0)]
  expect interpolate(twice, 2) == 0.5
}

test "two passes stay within the sum of their tolerances" (levels: [u8], first: u8, second: u8) {
  readings = readings_of(levels.map(level => F64(level)))
  once = kept_points(Channel.new(F64(first), no_limit), readings)
  twice = kept_points(Channel.new(F64(second), no_limit), once)
  rounding = 1e-11
  for reading in readings {
    expect interpolate(twice, reading.time) is some(value)
      and (value - reading.value).abs() <= F64(first) + F64(second) + rounding
  }
}
