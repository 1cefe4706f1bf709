// Checks the tolerance in exact arithmetic, for floats of every size.
import big { Integer }
import random
import thinner { Channel, Reading }

// A finite float, as a whole multiple of 2^-1127. Even the smallest is one.
fn exact(x: F64) -> Integer {
  (fraction, exponent) = x.frexp()
  digits = fraction.ldexp(53).to_int() else panic("the float is finite")
  Integer.from_int(digits).shl(exponent + 1074)
}

// Rounding may add 2^-50 of the sizes of the start, the reading and the tolerance, and 1e-300 for a
// slope that underflows. Both sides are multiplied by the segment's span, to avoid dividing.
fn is_reproduced(start: Reading, end: Reading, dropped: Reading, tolerance: F64) -> Bool {
  sizes = exact(start.value.abs()).add(exact(dropped.value.abs())).add(exact(tolerance))
  allowed = exact(tolerance).add(sizes.shr(50)).add(exact(1e-300))
  span = end.time - start.time
  line = exact(start.value)
    .mul_int(end.time - dropped.time)
    .add(exact(end.value).mul_int(dropped.time - start.time))

  line.sub(exact(dropped.value).mul_int(span)).abs().compare(allowed.mul_int(span)) <= 0
}

// Thins the readings and checks each one that's dropped. Returns how many were.
fn check_dropped(readings: [Reading], tolerance: F64) -> Int {
  var channel = Channel.new(tolerance, Int.max_value())
  var points = readings.filter_map(reading => channel.add(reading.time, reading.value))
  if channel.flush() is some(point) { points.push(point) }

  for reading in readings {
    next = points.find_where(point => point.time >= reading.time) else panic("the last is kept")
    expect points[next] == reading
      or is_reproduced(points[next - 1], points[next], reading, tolerance)
  }

  readings.size - points.size
}

test "noisy ramps are reproduced at every scale" (seed: u64) {
  var rng = random.new(seed), readings = List<Reading>(), time = 0
  scale = (1.0).ldexp(if rng.chance(0.3) { -1040 } else { rng.between(-1074, 960) })
  base = scale * rng.normal().ldexp(rng.below(55))
  longest_wait = 1 << rng.below(57)
  rise = rng.normal() / F64(longest_wait)
  for _ in 0..30 {
    time += 1 + rng.below(longest_wait)
    readings.push(Reading { time, value: base + scale * (rise * F64(time) + rng.normal()) })
  }

  _ = check_dropped(readings, scale * 3.0 * rng.float())
}

test "every four readings at the edges of the floats are reproduced" {
  set_time_limit(120s)
  huge = F64.max_value()
  edges = [-huge, -huge / 2.0, -1.0, 0.0, 5e-324, huge / 2.0, huge]
  tolerance = each(0.0, 1.0, huge / 2.0, huge)
  var dropped = 0
  for choice in 0..edges.size.pow(4) {
    readings = List.filled_by(4, time => {
      Reading { time, value: edges[choice / edges.size.pow(time) % edges.size] }
    })

    dropped += check_dropped(readings, tolerance)
  }

  expect dropped > 0
}
