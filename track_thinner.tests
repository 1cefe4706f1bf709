import ./tests/helpers { by_name, no_limit }

fn pair(tolerance: F64 = 1.0) -> List<Group> { [Group { size: 2, tolerance }] }

fn still_at(time: Int) -> Keyframe { Keyframe { time, values: [1.0, 1.0] } }

test "each track has its own silent interval and its own time" {
  var objects = TrackThinner.new()
  objects.open("ship", pair(), max_silence: 10)
  objects.open("rock", pair(), max_silence: 100)
  times = [0, 4, 8, 12, 16]
  expect times.filter_map(time => objects.add("ship", time, [1.0, 1.0]))
    == [still_at(0), still_at(8)]
  expect times.filter_map(time => objects.add("rock", time, [1.0, 1.0])) == [still_at(0)]

  expect objects.flush_overdue(18).is_empty()
  expect objects.flush_overdue(19) == [("ship", still_at(16))]
  expect objects.add("ship", 17, [1.0, 1.0]) is none
  expect objects.close("rock") == still_at(16)
  expect objects.flush_all() == [("ship", still_at(17))]
  expect objects.flush_all().is_empty()
}

fn sized(sizes: [Int]) -> List<Group> { sizes.map(size => Group { size, tolerance: 1.0 }) }

test "a name stays free while its settings are refused, and is then taken" {
  var objects = TrackThinner.new()
  largest = Int.max_value()
  expect objects.open("ship", [], 10) fails BadTrackSetting.no_groups
  expect objects.open("ship", sized([0]), 10) fails BadTrackSetting.size(0)
  expect objects.open("ship", sized([1000, 25]), 10) fails BadTrackSetting.too_many_values
  expect objects.open("ship", sized([largest, largest]), 10) fails BadTrackSetting.too_many_values
  expect objects.open("ship", pair() + pair(F64.nan()), 10) fails BadTrackSetting.tolerance(1)
  expect objects.open("ship", pair(), -1) fails BadTrackSetting.max_silence

  expect objects.open("ship", sized([1000, 24]), 10) succeeds
  expect objects.open("ship", sized([1000, 24]), 10) fails BadTrackName.already_open
  expect objects.open("ship", [], 10) fails BadTrackName.already_open
}

test "a track's name has to be open to be used, and starts afresh once it's closed" {
  var objects = TrackThinner.new()
  expect objects.add("ship", 0, [F64.nan()]) fails BadTrackName.not_open
  expect objects.flush("ship") fails :not_open
  expect objects.close("ship") fails :not_open

  objects.open("ship", pair(), 60)
  for time in [5, 6] { _ = objects.add("ship", time, [1.0, 1.0]) }
  expect objects.add("ship", 6, [1.0, 1.0]) fails BadSample.not_later(6)
  expect objects.open("ship", pair(), 60) fails BadTrackName.already_open
  expect objects.close("ship") == still_at(6)

  objects.open("ship", pair(), 60)
  expect objects.add("ship", 0, [1.0, 1.0]) == still_at(0)
}

test "new tolerances apply only to the track that's given them" {
  (tolerances, is_kept) = each(([0.5, 1.0], true), ([0.25, 5.0], false))
  var objects = TrackThinner.new()
  for name in ["ship", "rock"] {
    objects.open(name, pair(0.5) + [Group { size: 1, tolerance: 5.0 }], no_limit)
    _ = objects.add(name, 0, [0.0, 0.0, 0.0])
  }

  expect objects.change_settings("ship", tolerances, no_limit) is none
  middle = Keyframe { time: 1, values: [1.0, 0.0, 4.0] }
  for name in ["ship", "rock"] {
    expect objects.add(name, 1, middle.values) is none
    expect objects.add(name, 2, [2.0, 0.0, 0.0])
      == if is_kept and name == "ship" { some(middle) } else { none }
    expect objects.flush(name) == Keyframe { time: 2, values: [2.0, 0.0, 0.0] }
  }
}

test "a change is refused for its track's name before its settings" {
  var objects = TrackThinner.new()
  objects.open("ship", pair(), 60)
  for time in [5, 6] { _ = objects.add("ship", time, [1.0, 1.0]) }

  expect objects.change_settings("rock", [], -1) fails BadTrackName.not_open
  expect objects.change_settings("ship", [], -1) fails BadTrackChange.wrong_count(1)
  expect objects.change_settings("ship", [-1.0], -1) fails BadTrackChange.tolerance(0)
  expect objects.change_settings("ship", [0.5], -1) fails BadTrackChange.max_silence
  expect objects.change_settings("ship", [1.0], 60) is none
  expect objects.change_settings("ship", [0.5], 60) == still_at(6)
}

test "each refusal of a name says what was wrong" {
  expect "{BadTrackName.not_open}" == "no open track has that name"
  expect "{BadTrackName.already_open}" == "a track with that name is already open"
}

type Object = rock | ship | star
type Level = Int where 0 <= it <= 3

type Step =
  | add(Object, Level)
  | flush(Object)
  | reopen(Object)
  | flush_all
  | flush_overdue(Level)
  | change(Object, Level, Level)

fn Object.groups(self) -> List<Group> { pair(F64(Int(self))) }

test "tracks that share a thinner act as they would alone" (steps: List<Step>) {
  var together = TrackThinner.new()
  var alone = Object.all.map(object => Track.new(object.groups(), 8))
  for object in Object.all { together.open(object.name, object.groups(), 8) }

  for time, step in steps {
    match step {
      :add(object, level) => {
        values = [F64(time), F64(level)]
        expect together.add(object.name, time, values) == alone[Int(object)].add(time, values)
      }
      :flush(object) => expect together.flush(object.name) == alone[Int(object)].flush()
      :reopen(object) => {
        expect together.close(object.name) == alone[Int(object)].flush()
        together.open(object.name, object.groups(), 8)
        alone[Int(object)] = Track.new(object.groups(), 8)
      }
      :change(object, level, wait) => {
        expect together.change_settings(object.name, [F64(level)], 4 * wait)
          == alone[Int(object)].change_settings([F64(level)], 4 * wait)
      }
      :flush_all => {
        expected =
          Object.all.filter_map(object => { (Text(object.name), try alone[Int(object)].flush()) })

        expect by_name(together.flush_all()) == expected
      }
      :flush_overdue(wait) => {
        now = time + 3 * wait
        expected = Object.all.filter_map(object => {
          (Text(object.name), try alone[Int(object)].flush_overdue(now))
        })

        expect by_name(together.flush_overdue(now)) == expected
      }
    }
  }
}
