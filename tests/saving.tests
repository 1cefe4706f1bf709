import bytes { Bytes }
import codec
import json { Json }
import thinner { Channel, Group, Keyframe, Reading, Track }

const point = Reading { time: 0, value: 20.0 }
const keyframe = Keyframe { time: 7, values: [1.0, 2.5] }

test "a point and a list of points are written as JSON, and read back" {
  expect json.encode(point) == `{"time":0,"value":20}`
  expect json.decode<Reading>(`{"time":0,"value":20}`) == point

  points: List<Reading> = [point, Reading { time: 60, value: 20.5 }]
  text = `[{"time":0,"value":20},{"time":60,"value":20.5}]`
  expect json.encode(points) == text
  expect json.decode<List<Reading>>(text) == points
}

test "a point reads back with the same time and the same bits" {
  (time, value) = each(
    (1_800_000_000_000_000_001, 0.30000000000000004),
    (Int.max_value(), 5e-324),
    (Int.min_value(), -0.0),
  )

  found = json.decode<Reading>(json.encode(Reading { time, value }))
  expect found.time == time and found.value.bits() == value.bits()
}

test "a keyframe and a list of keyframes are written as JSON, and read back" {
  expect json.encode(keyframe) == `{"time":7,"values":[1,2.5]}`
  expect json.decode<Keyframe>(`{"time":7,"values":[1,2.5]}`) == keyframe

  keyframes: List<Keyframe> = [keyframe]
  text = `[{"time":7,"values":[1,2.5]}]`
  expect json.encode(keyframes) == text
  expect json.decode<List<Keyframe>>(text) == keyframes
}

test "a point's fields can come in any order, and others are ignored" {
  text = each(`{"value":2,"time":1}`, `{"time":1,"value":2,"unit":"C"}`)
  expect json.decode<Reading>(text) == Reading { time: 1, value: 2.0 }
}

test "JSON is refused if a field is missing or of the wrong kind" {
  text = each(`{"time":1}`, `{"time":1.5,"value":2}`, `{"time":1,"value":null}`)
  expect json.try_decode<Reading>(text) is none
  expect json.try_decode<Keyframe>(`{"time":1,"value":2}`) is none
}

test "any point that's returned reads back bit for bit" (time: Int, bits: u64) {
  var channel = Channel.new(0.0, 0)
  returned = channel.add(time, F64.from_bits(bits)) catch :not_finite { return }
  found = json.decode<Reading>(json.encode(returned else panic("the first reading is kept")))
  expect found.time == time and found.value.bits() == bits
}

test "any keyframe reads back bit for bit, and shows every value" (time: Int, drawn: List<F64>) {
  values = drawn.filter(value => value.is_finite()) + [-0.0, 5e-324, F64.max_value()]
  size = each(1, 4, 1024)
  sample = List.filled_by(size, i => values[i % values.size])
  var track = Track.new([Group { size, tolerance: 0.0 }], 0)
  returned = track.add(time, sample) else panic("the first sample is kept")

  found = json.decode<Keyframe>(json.encode(returned))
  expect found.time == time
  expect found.values.map(value => value.bits()) == sample.map(value => value.bits())
  expect "{returned}".contains("{time}") and "{returned}".contains("{sample}")
}

data Recording is Json, Bytes { points: List<Reading>, frames: List<Keyframe> }

test "they have the same form inside a caller's own record" {
  recording = Recording { points: [point], frames: [keyframe] }
  text = `{"points":[{"time":0,"value":20}],"frames":[{"time":7,"values":[1,2.5]}]}`
  expect json.encode(recording) == text
  expect json.decode<Recording>(text) == recording
}

test "a caller's record keeps its form in another format too" {
  recording = Recording { points: [point], frames: [keyframe] }
  saved = bytes.encode(recording)
  expect bytes.try_decode<Recording>(saved) == recording
  expect codec.hex(saved)
    == "823e4953dba1027c78d8c6f102000000000000f03f000000000000044007"
      + "a1029491d8c6e2000000000000344000"
}

test "a point and a keyframe show their times and values in a string" {
  expect "{point}" == `Reading { time: 0, value: 20 }`
  expect "{keyframe}" == `Keyframe { time: 7, values: [1, 2.5] }`
}
