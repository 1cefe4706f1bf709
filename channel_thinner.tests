import ./track { Group }
import ./track_thinner { TrackThinner }
import ./tests/helpers { by_name, keyframe, no_limit }

test "each channel has its own settings and its own time" {
  var sensors = Thinner.new()
  sensors.open("air", tolerance: 0.1, max_silence: 60)
  sensors.open("soil", tolerance: 5.0, max_silence: 60)
  for name in ["air", "soil"] {
    expect sensors.add(name, 0, 20.0) == Reading { time: 0, value: 20.0 }
    expect sensors.add(name, 1, 21.0) is none
  }

  expect sensors.add("air", 2, 20.0) == Reading { time: 1, value: 21.0 }
  expect sensors.add("soil", 2, 20.0) is none
  expect sensors.flush("air") == Reading { time: 2, value: 20.0 }
  expect sensors.flush_all() == [("soil", Reading { time: 2, value: 20.0 })]
  expect sensors.flush_all().is_empty()
}

test "a name has to be open to be used, and free to be opened" {
  var sensors = Thinner.new()
  expect sensors.open("air", -1.0, 60) fails BadSetting.tolerance
  expect sensors.add("air", 0, 1.0) fails BadName.not_open
  expect sensors.flush("air") fails :not_open
  expect sensors.close("air") fails :not_open

  sensors.open("air", 0.1, 60)
  _ = sensors.add("air", 5, 1.0)
  _ = sensors.add("air", 6, 2.0)
  expect sensors.open("air", 0.2, 60) fails BadName.already_open
  expect sensors.close("air") == Reading { time: 6, value: 2.0 }

  sensors.open("air", 0.2, 60)
  expect sensors.add("air", 0, 3.0) == Reading { time: 0, value: 3.0 }
}

test "a named channel says why it refused a reading" {
  var sensors = Thinner.new()
  sensors.open("air", 0.1, 60)
  _ = sensors.add("air", 1_800_000_000, 1.0)
  expect sensors.add("air", 1_800_000_001, F64.nan()) fails BadReading.not_finite
  expect sensors.add("air", 7, 1.0) fails BadReading.not_later(1_800_000_000)
  expect sensors.add("soil", 7, F64.nan()) fails BadName.not_open
}

test "thousands of channels can be open at once, under any names" {
  names = List.filled_by(5000, i => "sensor {i}") + ["", " ", "Sensor 1", "é", "x".repeat(10_000)]
  var sensors = Thinner.new()
  for name in names { sensors.open(name, 0.5, 60) }
  for i, name in names {
    expect sensors.add(name, 0, F64(i)) == Reading { time: 0, value: F64(i) }
    expect sensors.add(name, 1, F64(i)) is none
  }

  for i, name in names {
    expect sensors.close(name) == Reading { time: 1, value: F64(i) }
  }
}

test "a channel that has gone quiet gives up its last reading when its own interval runs out" {
  var sensors = Thinner.new()
  sensors.open("air", 0.1, max_silence: 10)
  sensors.open("soil", 0.1, max_silence: 20)
  sensors.open("unused", 0.1, max_silence: 0)
  for name in ["air", "soil"] {
    for time in [0, 3] { _ = sensors.add(name, time, 1.0) }
  }

  last = Reading { time: 3, value: 1.0 }
  expect sensors.flush_overdue(each(Int.min_value(), 10)).is_empty()
  expect sensors.flush_overdue(11) == [("air", last)]
  expect sensors.flush_overdue(20).is_empty()
  expect sensors.flush_overdue(Int.max_value()) == [("soil", last)]

  // Only readings advance a channel's time, so one that was delayed is still accepted.
  expect sensors.add("air", 4, 1.0) is none
}

test "channels that are overdue at once each give up their own reading" {
  var sensors = Thinner.new()
  for i, (name, silence) in [("air", 10), ("light", 99), ("soil", 5), ("vent", 10), ("wind", 11)] {
    sensors.open(name, 0.1, silence)
    for time in [0, 1 + i] { _ = sensors.add(name, time, F64(i)) }
  }

  expect by_name(sensors.flush_overdue(11)) == [
    ("air", Reading { time: 1, value: 0.0 }),
    ("soil", Reading { time: 3, value: 2.0 }),
    ("vent", Reading { time: 4, value: 3.0 }),
  ]

  expect by_name(sensors.flush_all())
    == [("light", Reading { time: 2, value: 1.0 }), ("wind", Reading { time: 5, value: 4.0 })]
}

test "a shorter silent interval applies only to the channel that's given it" {
  var sensors = Thinner.new()
  for name in ["air", "soil"] {
    sensors.open(name, 1.0, 100)
    _ = sensors.add(name, 0, 5.0)
  }

  expect sensors.change_settings("air", 1.0, 10) is none
  for time in [4, 8, 12, 16] {
    expected = if time == 12 { some(Reading { time: 8, value: 5.0 }) } else { none }
    expect sensors.add("air", time, 5.0) == expected
    expect sensors.add("soil", time, 5.0) is none
  }

  expect sensors.flush_overdue(18).is_empty()
  expect sensors.flush_overdue(19) == [("air", Reading { time: 16, value: 5.0 })]
}

test "a change is refused for its name, its tolerance and then its interval" {
  var sensors = Thinner.new()
  sensors.open("air", 1.0, 100)
  _ = sensors.add("air", 0, 0.0)
  _ = sensors.add("air", 1, 0.5)

  expect sensors.change_settings("air", F64.nan(), -1) fails BadSetting.tolerance
  expect sensors.change_settings("air", 0.25, -1) fails BadSetting.max_silence
  expect sensors.change_settings("wind", each(-1.0, 1.0), 100) fails BadName.not_open
  expect sensors.add("air", 2, 0.0) is none
  expect sensors.flush("air") == Reading { time: 2, value: 0.0 }
}

test "each refusal says what was wrong" {
  expect "{BadName.not_open}" == "no open channel has that name"
  expect "{BadName.already_open}" == "a channel with that name is already open"
  expect "{BadSetting.tolerance}" == "the tolerance has to be finite, and can't be negative"
  expect "{BadSetting.max_silence}" == "the maximum silent interval can't be negative"
  expect "{BadReading.not_finite}" == "the reading isn't a finite number"
  expect "{BadReading.not_later(7)}" == "the reading isn't later than its channel's latest, at 7"
}

type Axis = x | y | z
type Level = Int where 0 <= it <= 3

type Step =
  | add(Axis, Level)
  | flush(Axis)
  | reopen(Axis)
  | flush_all
  | flush_overdue(Level)
  | change(Axis, Level, Level)

fn tolerance_of(axis: Axis) -> F64 { F64(Int(axis)) }

test "channels that share a thinner act as they would alone" (steps: List<Step>) {
  var together = Thinner.new()
  var alone = Axis.all.map(axis => Channel.new(tolerance_of(axis), 8))
  for axis in Axis.all { together.open(axis.name, tolerance_of(axis), 8) }

  for time, step in steps {
    match step {
      :add(axis, level) => {
        expect together.add(axis.name, time, F64(level)) == alone[Int(axis)].add(time, F64(level))
      }
      :flush(axis) => expect together.flush(axis.name) == alone[Int(axis)].flush()
      :reopen(axis) => {
        expect together.close(axis.name) == alone[Int(axis)].flush()
        together.open(axis.name, tolerance_of(axis), 8)
        alone[Int(axis)] = Channel.new(tolerance_of(axis), 8)
      }
      :change(axis, level, wait) => {
        expect together.change_settings(axis.name, F64(level), 4 * wait)
          == alone[Int(axis)].change_settings(F64(level), 4 * wait)
      }
      :flush_all => {
        expected = Axis.all.filter_map(axis => (Text(axis.name), try alone[Int(axis)].flush()))
        expect by_name(together.flush_all()) == expected
      }
      :flush_overdue(wait) => {
        now = time + 3 * wait
        expected = Axis.all.filter_map(axis => {
          (Text(axis.name), try alone[Int(axis)].flush_overdue(now))
        })

        expect by_name(together.flush_overdue(now)) == expected
      }
    }
  }
}

test "a channel and a track can have the same name" {
  var sensors = Thinner.new(), objects = TrackThinner.new()
  sensors.open("ship", 1.0, no_limit)
  objects.open("ship", [Group { size: 2, tolerance: 1.0 }], no_limit)
  for time in [100, 101] { _ = sensors.add("ship", time, 1.0) }

  expect objects.add("ship", 0, [1.0, 2.0]) == keyframe(0, [1.0, 2.0])
  expect objects.add("ship", 1, [3.0, 4.0]) is none
  expect sensors.close("ship") == Reading { time: 101, value: 1.0 }
  expect objects.flush("ship") == keyframe(1, [3.0, 4.0])
}
