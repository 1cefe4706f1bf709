// Makes every call that the package offers, and saves and prints what they return, with no claims
// or proofs of its own. test/no_panics.sh releases it as a separate program.

must not panic

import json
import thinner {
  Channel, Group, Keyframe, Reading, Thinner, Track, TrackThinner, interpolate, interpolate_track,
}

const groups = [Group { size: 2, tolerance: 0.5 }, Group { size: 1, tolerance: 1.0 }]

fn main() {
  for kept in [lone_channel(), named_channel()] {
    points = json.decode<List<Reading>>(json.encode(kept))
    Console.print("{points.map(point => point.time)}")
    if interpolate(points, 5) is some(value) { Console.print("{value}") }
    if kept.last() is some(last) { Console.print("{json.decode<Reading>(json.encode(last))}") }
  }

  for kept in [lone_track(), named_track()] {
    keyframes = json.decode<List<Keyframe>>(json.encode(kept))
    Console.print("{keyframes.map(keyframe => keyframe.time)}")
    if interpolate_track(keyframes, 5) is some(values) { Console.print("{values}") }
    if kept.last() is some(last) { Console.print("{json.decode<Keyframe>(json.encode(last))}") }
  }
}

fn lone_channel() -> List<Reading> {
  var channel = Channel.new(0.5, 100)
  returned = [
    channel.add(0, 0.0),
    channel.add(10, 1.0),
    channel.change_settings(0.25, 50),
    channel.add(20, 2.0),
    channel.flush_overdue(61),
    channel.add(70, 3.0),
    channel.flush(),
  ]

  returned.filter_map(point => point)
}

fn named_channel() -> List<Reading> {
  var sensors = Thinner.new()
  sensors.open("air", 0.5, 100)
  returned = [
    sensors.add("air", 0, 0.0),
    sensors.add("air", 10, 1.0),
    sensors.change_settings("air", 0.25, 50),
    sensors.add("air", 20, 2.0),
    sensors.flush_overdue(61).first().map(pair => pair.1),
    sensors.add("air", 70, 3.0),
    sensors.flush("air"),
    sensors.add("air", 80, 4.0),
    sensors.flush_all().first().map(pair => pair.1),
    sensors.add("air", 90, 5.0),
    sensors.close("air"),
  ]

  returned.filter_map(point => point)
}

fn lone_track() -> List<Keyframe> {
  var track = Track.new(groups, 100)
  returned = [
    track.add(0, [0.0, 0.0, 0.0]),
    track.add(10, [1.0, 2.0, 3.0]),
    track.change_settings([0.25, 2.0], 50),
    track.add(20, [2.0, 2.0, 3.0]),
    track.flush_overdue(61),
    track.add(70, [3.0, 2.0, 3.0]),
    track.flush(),
  ]

  returned.filter_map(keyframe => keyframe)
}

fn named_track() -> List<Keyframe> {
  var objects = TrackThinner.new()
  objects.open("ship", groups, 100)
  returned = [
    objects.add("ship", 0, [0.0, 0.0, 0.0]),
    objects.add("ship", 10, [1.0, 2.0, 3.0]),
    objects.change_settings("ship", [0.25, 2.0], 50),
    objects.add("ship", 20, [2.0, 2.0, 3.0]),
    objects.flush_overdue(61).first().map(pair => pair.1),
    objects.add("ship", 70, [3.0, 2.0, 3.0]),
    objects.flush("ship"),
    objects.add("ship", 80, [4.0, 2.0, 3.0]),
    objects.flush_all().first().map(pair => pair.1),
    objects.add("ship", 90, [5.0, 2.0, 3.0]),
    objects.close("ship"),
  ]

  returned.filter_map(keyframe => keyframe)
}
