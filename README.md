# thinner
This package thins streams of timestamped readings by the swinging-door method, so that a logger can stretch its storage or a game can shrink its recorded motion. You pass in readings one at a time, and it returns the ones worth keeping, called *points*. Straight lines between the points reproduce every dropped reading within your tolerance. Each channel takes constant memory, and each reading constant work. To thin several values together, such as a position's x, y and z, use a [track](#tracks).

Add it to a program with `stet add DIR local/thinner`, where DIR is this folder.

```stet
import local/thinner { Reading, Thinner, interpolate }

fn main() {
  var sensors = Thinner.new(), points = List<Reading>()
  sensors.open("air", tolerance: 0.25, max_silence: 600)

  for minute, degrees in [20.0, 20.1, 19.9, 20.0, 21.0, 22.1, 23.0] {
    if sensors.add("air", minute * 60, degrees) is some(point) { points.push(point) }
  }

  // The latest reading is held back until it's clear whether it's needed, so end with a flush.
  if sensors.flush("air") is some(point) { points.push(point) }

  Console.print("{points.map(point => point.time)}")  // [0, 180, 360]
  if interpolate(points, 300) is some(degrees) { Console.print("{degrees}") }  // 22
}
```

A time is an Int in any unit that you like, such as seconds, frames or `Clock.now().ms()`, and `max_silence` is in the same unit. The package never reads a clock.

| A Thinner's call | What it does |
|-|-|
| `open(name, tolerance, max_silence)` | Starts a channel. For no limit on silence, pass `Int.max_value()`. |
| `add(name, time, value)` | Takes a reading, and returns a point or none. Apart from the first, that's the reading *before* this one. |
| `flush(name)` | Returns the reading that's held back, if there is one. The channel carries on from it. |
| `flush_all()` | Flushes every channel, and returns `(name, point)` pairs. |
| `flush_overdue(now)` | Does that for each channel whose latest point is more than `max_silence` old. Call it now and then if a sensor can go quiet. |
| `change_settings(name, tolerance, max_silence)` | [Changes a channel's settings](#changing-settings), and returns the reading that it held back, if the change flushes one. |
| `close(name)` | Flushes a channel and forgets it. |

A call fails with the first fault that applies. A name that isn't open, or that's opened twice, is a `BadName`. Then `add` fails with `BadReading` if the value isn't finite or the time isn't after the channel's latest, and you can carry on with the next reading. `open` and `change_settings` fail with `BadSetting` if the tolerance or else the interval is negative or isn't finite.

You pass both the readings' times and the present time, so give `flush_overdue` a `now` by the readings' own clock. If readings arrive late, subtract their delay, or it makes extra points: with a delay beyond `max_silence`, it can keep every reading.

`interpolate(points, time)` reads a value back from one channel's points. They have to be in order of time, which it doesn't check. If you'd rather keep a channel inside each of a game's objects than give it a name, use `Channel.new(tolerance, max_silence)`, which has `add`, `flush`, `flush_overdue` and `change_settings`.

demo/main.stet logs a day in a greenhouse, with three sensors and a loose wire.

## Choosing a tolerance
**Use a little more than the noise's whole swing,** from its lowest to its highest. Lines start and end at real readings, so one can run along the bottom of the noise, and still has to pass within the tolerance of the top. Take a sensor that gives 19.9, 20.0, 20.1 and 20.0 over and over. It steps by 0.1 but swings by 0.2, so a tolerance of 0.11 keeps 501 of 1,001 readings, and 0.21 keeps only the ends.

In a [track](#tracks), each value gets only a part of its group's tolerance. So use a little more than the widest swing of any of the group's values, times the square root of its size. For three values that swing by 0.2, that's 0.35.

Floats round, by an amount that's relative to a reading and the point before it. For channels and tracks alike:
- **A tolerance of 0 isn't lossless.** Of (0, 0), (49, 1) and (98, 2), the middle one is dropped, and comes back as 0.9999999999999999.
- **A tolerance that only equals the swing may not be enough.** In floats, 20.1 - 20.0 is just over 0.1, so flicker between those two at a tolerance of 0.1 kept 497 of 1,000 readings. At 0.11, only the ends are kept.

## Limits of reading back
For channels and tracks alike:
- **Lines are drawn across outages.** If a sensor gives 20 from time 0 to 100, but nothing or NaN from 11 to 89, time 50 still reads back as 20. You know of a gap only where two points in a row are more than `max_silence` apart, as those at 10 and 90 are when it's 10. A shorter outage, or any outage with no limit on silence, may leave no trace, so record outages yourself if they matter.
- **If you thin stored points again, the tolerances of the two passes add up.** The second pass never sees the readings that the first dropped. Of 0, -1, -1, 0 and 1, thinned twice at a tolerance of 1, the third reads back as 0.5, which is 1.5 away. To compact an old log later, split your tolerance between the passes.

## Tracks
A track thins several values together. A *sample* is a time and all of the track's values, and the samples worth keeping are called *keyframes*. The values come in groups, each with a size and its own tolerance, which limits the straight-line distance between what was recorded and what's read back.

```stet
import local/thinner { Group, Keyframe, Track, interpolate_track }

type Ship { track: Track, replay: List<Keyframe> = [] }

fn Ship.record(edit self, frame: Int, x: F64, y: F64, z: F64, speed: F64) {
  if @track.add(frame, [x, y, z, speed]) is some(keyframe) { @replay.push(keyframe) }
}

fn main() {
  // A position of 3 values within 0.05, and then a speed of 1 value within 2.
  groups = [Group { size: 3, tolerance: 0.05 }, Group { size: 1, tolerance: 2.0 }]
  var ship = Ship { track: Track.new(groups, max_silence: 600) }

  // The ship flies along x for 60 frames, and then climbs.
  for frame in 0..=120 {
    ship.record(frame, F64(min(frame, 60)), F64(max(frame - 60, 0)), 5.0, 60.0)
  }

  // The latest sample is held back, so end with a flush.
  if ship.track.flush() is some(keyframe) { ship.replay.push(keyframe) }

  Console.print("{ship.replay.map(keyframe => keyframe.time)}")  // [0, 60, 120]
  if interpolate_track(ship.replay, 90) is some(values) {
    Console.print("{values}")  // [60, 30, 5, 60]
  }
}
```

A Track has `add(time, values)`, `flush()` and `flush_overdue(now)`, which act as a channel's do. To name your tracks, use `TrackThinner.new()`. It has a Thinner's seven calls, with `open(name, groups, max_silence)`, `add(name, time, values)` and `change_settings(name, tolerances, max_silence)`, and returns keyframes in place of points. Its names are apart from any Thinner's.

| Failure | Its cases, in the order that they're checked |
|-|-|
| `BadTrackName` | `not_open` or `already_open`, before any other failure. |
| `BadTrackSetting` | `no_groups`, `size(group)` for a size below 1, `too_many_values` for more than 1,024 in all, and `tolerance(group)` or `max_silence` for one that a channel would refuse. |
| `BadSample` | `wrong_size(expected)`, `not_finite(value)` and `not_later(latest)`. You can carry on with the next sample. |
| `BadTrackChange` | `wrong_count(expected)` for more or fewer tolerances than groups, `tolerance(group)` and `max_silence`. |

There `group` and `value` are indexes, from 0, of the first that's wrong.

`interpolate_track(keyframes, time)` reads all the values back, each as `interpolate` would. It gives none before the first keyframe, after the last, and between two with different numbers of values. The keyframes have to be in order of time, which it doesn't check.

A track holds each value to its group's tolerance divided by the square root of the group's size, and ends a segment when any value needs it to. That keeps the distance within the tolerance without remembering the skipped samples, though it can keep a sample that the distance alone wouldn't.

## Changing settings
`change_settings` gives a stream new settings, from its next reading or sample on. You can call it at any moment, even before the first. The stream carries on, and remembers its latest time.

```stet
import local/thinner { Reading, Thinner }

fn main() {
  var sensors = Thinner.new(), points = List<Reading>()
  sensors.open("air", tolerance: 0.5, max_silence: 600)

  for minute, degrees in [3.0, 3.25, 3.0, 3.0, 3.25, 3.0] {
    is_frost_watch = minute >= 3
    tolerance = if is_frost_watch { 0.1 } else { 0.5 }

    // A change can return a point, which has to be stored like any other.
    if sensors.change_settings("air", tolerance, 600) is some(point) { points.push(point) }
    if sensors.add("air", minute * 60, degrees) is some(point) { points.push(point) }
  }

  if sensors.flush("air") is some(point) { points.push(point) }
  Console.print("{points.map(point => point.time)}")  // [0, 120, 180, 240, 300]
}
```

On a lone Channel or Track, the call takes no name. A track takes one tolerance for each group, in order, as in `ship.track.change_settings([0.01, 2.0], 600)`, and the groups' sizes stay as they are. A channel refuses bad settings with `BadSetting`, and a track with `BadTrackChange`.

- **A change flushes the stream,** and returns the point or keyframe that was held back, or none. So everything that you gave before it reads back within the old tolerance. That's the only point that the change itself makes, but the total can grow by more. As after any flush, the next segment starts there, so later points can fall elsewhere. On noisy data that usually costs a point or none, but on an exactly repeating pattern it has doubled the number kept.
- **The settings that a stream already has do nothing,** and return none, so you can make the call on every frame. They're compared exactly, so a tolerance that's worked out from a distance should move in steps. One that differs on every frame keeps every sample.

## Saving points
A point, a keyframe and a list of either can be written as JSON, alone or inside a record of your own, and read back exactly. They can go in a string too.

```stet
import json
import local/thinner { Keyframe, Reading }

fn main() {
  points: List<Reading> = [Reading { time: 0, value: 20.0 }, Reading { time: 60, value: 20.5 }]
  saved = json.encode(points)
  Console.print(saved)  // [{"time":0,"value":20},{"time":60,"value":20.5}]
  Console.print("{json.decode<List<Reading>>(saved) == points}")  // true

  keyframe = Keyframe { time: 7, values: [1.0, 2.5] }
  Console.print(json.encode(keyframe))  // {"time":7,"values":[1,2.5]}
  Console.print("{keyframe}")  // Keyframe { time: 7, values: [1, 2.5] }
}
```

**An open channel or track can't be saved,** named or not. So flush before a restart and store what that returns, or the latest reading is lost, along with the line that stands for those since the last point. After the restart, a new channel or track accepts any time, so see to it yourself that later times follow the stored ones.

## What's proved
These promises hold for any sequence of calls. What they say of channels, readings and points goes for tracks, samples and keyframes too, named or not, unless they say otherwise. [The fine print](#the-fine-print) has their exact bounds and exceptions.

1. **Everything reads back.** If you store every point that any call returns, then after a flush `interpolate` gives every accepted reading back within its tolerance, plus rounding. `interpolate_track` does the same for each group, by distance.
2. **Points are real readings,** exactly as given, and come once each and in order. After a flush they include the first reading and the last.
3. **Silence is limited.** Two points in a row are more than `max_silence` apart only if no reading came between them.
4. **No segment ends early.** After the first reading, `add` returns a point only if the silent interval has run out, or the line to the new reading doesn't fit one that it would skip.
5. **A flush loses nothing.** It returns the reading that was held back, if there is one. `flush_all` and `flush_overdue` list each once, under its name, and list nothing else. `flush_overdue` leaves a channel alone unless it's overdue.
6. **A change of settings loses nothing.** It flushes and applies the new settings, or does nothing if they're the same. It never alters which times are accepted, or a group's size.
7. **A refusal changes nothing.** Opening, adding and changing are refused exactly when one of the faults above applies, and give the first that does.
8. **Channels are independent.** What you do to one leaves the others as they were, and any number can be open.
9. **A track of one value keeps what a channel does,** given the same settings, readings, changes and calls of `flush`.
10. **Saving is exact.** Any point that the package returns reads back from JSON as it was, alone or in a list.
11. **No call panics.** A program that begins with `must not panic` can make any call, with no claims or proofs of its own.
12. **A channel's memory never grows.** For a track, it's proved only that it always holds exactly one channel for each value.

## What's only tested
- A reading or a sample takes the same work however long its stream has run, and finding a name stays quick among 10,000.
- Values beyond the limits below still read back within the tolerance, up to the largest float, and rounding is smaller than what's proved.
- Promise 4 holds by distance as well as by slope, for tracks too and for values of any size. The exceptions are a line that comes within rounding of missing, and values that are too far apart to subtract.
- `interpolate` stays on the line where values or times are so far apart that the usual formula overflows.
- A track of one value matches a channel through `flush_overdue` too.
- The advice on noise works, and two passes of a channel stay within the sum of their tolerances.
- Points and keyframes have the text shown above, and read back from inside a record of your own.
- The examples above print what they say. They release under `must not panic`, and so does a program that makes every call.

`stet prove` checks the proofs, and `stet test --scripts` runs the tests.

## The fine print
**What the promises cover.** They speak of one channel, from its opening to its closing. A name that's opened again is a new channel, whose times can overlap the old one's. A reading's settings are those that were in force when it was given. A flush is `flush`, `flush_all`, `close`, or a `flush_overdue` that finds the channel overdue.

**Rounding.** Promise 1 is proved only where the reading, the point before it and the tolerance are no larger than this limit, ignoring signs. Other values in the stream can be of any size.

| For a | The limit | Rounding adds at most |
|-|-|-|
| channel | 1e30 | 1e-14 × (the reading + the point before it + the tolerance) + 1e-29 |
| track's group | 1e25 | 2e-11 × (its largest value in the sample or the keyframe before it + the tolerance) + 1e-26 |

Beyond the limit, it's proved only that a line's slope, as worked out in floats, fits each reading that it skips. Tests in exact arithmetic hold a channel of any values to about 2e-15 and 2e-300 in place of 1e-14 and 1e-29, and a group to the sum of that for its values.

**Reading back.** Given points in order, `interpolate` is proved to give each point's own value at its time, and none before the first or after the last. Between two points it gives the value on the straight line, as worked out in floats, unless that overflows. `interpolate_track` does that for each value.

**When a line fits.** In promise 4, a line is judged by its slope, in floats, and a slope that overflows never fits. A track's line has to fit each value within that value's part of the tolerance. For a channel whose values and tolerance are up to 1e30, it's also proved that a line fits whenever it passes each skipped reading inside the tolerance by more than rounding.

**Extra points.** `flush_overdue` makes no extra point if `now` is no later than the next reading, which is proved for a channel but not for a track. Nothing bounds how many more points [follow a change of settings](#changing-settings).

**JSON.** Promise 10 is about Stet's `json`. Other readers, such as JavaScript's, may round a time of over 15 digits.

**Memory.** Adding to, flushing or changing a Channel allocates nothing, and nor does a Thinner's `add`. A track's calls do allocate.

**Time.** Adding to a channel or a Track is proved to end, and so is changing a Track's settings, but how long a call takes isn't proved. The test of constant work allows 5% more instructions for each reading over three million readings or 200,000 samples. It needs valgrind, and is skipped without it.
