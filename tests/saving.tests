import json { Json }
import thinner { Keyframe, Reading }

const point = Reading { time: 0, value: 20.0 }
const keyframe = Keyframe { time: 7, values: [1.0, 2.5] }

test "a point and a list of points are written as JSON, and read back" {
  expect json.encode(point) == `{"time":0,"value":20}`
  expect json.decode<Reading>(`{"time":0,"value":20}`) == point

  points: List<Reading> = [point, Reading { time: 60, value: 20.5 }]
  text = `[{"time":0,"value":20},{"time":60,"value":20.5}]`
  expect json.encode(points) == text
  expect json.decode<List<Reading>>(text) == points
}

test "a point reads back with the same time and the same bits" {
  (time, value) = each(
    (1_800_000_000_000_000_001, 0.30000000000000004),
    (Int.max_value(), 5e-324),
    (Int.min_value(), -0.0),
  )

  found = json.decode<Reading>(json.encode(Reading { time, value }))
  expect found.time == time and found.value.bits() == value.bits()
}

test "a keyframe and a list of keyframes are written as JSON, and read back" {
  expect json.encode(keyframe) == `{"time":7,"values":[1,2.5]}`
  expect json.decode<Keyframe>(`{"time":7,"values":[1,2.5]}`) == keyframe

  keyframes: List<Keyframe> = [keyframe]
  text = `[{"time":7,"values":[1,2.5]}]`
  expect json.encode(keyframes) == text
  expect json.decode<List<Keyframe>>(text) == keyframes
}

data Recording is Json { points: List<Reading>, frames: List<Keyframe> }

test "they have the same form inside a caller's own record" {
  recording = Recording { points: [point], frames: [keyframe] }
  text = `{"points":[{"time":0,"value":20}],"frames":[{"time":7,"values":[1,2.5]}]}`
  expect json.encode(recording) == text
  expect json.decode<Recording>(text) == recording
}

test "a point and a keyframe show their times and values in a string" {
  expect "{point}" == `Reading { time: 0, value: 20 }`
  expect "{keyframe}" == `Keyframe { time: 7, values: [1, 2.5] }`
}
