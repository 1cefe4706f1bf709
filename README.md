# thinner
Thins streams of timestamped readings by the swinging-door method. You pass in readings one at a time, and it returns the ones worth keeping, called *points*. Straight lines between the points reproduce every dropped reading within your tolerance. Each channel takes constant memory, and each reading constant work.

Add it to a program with `stet add DIR local/thinner`, where DIR is this folder.

```stet
import local/thinner { Reading, Thinner, interpolate }

fn main() {
  var sensors = Thinner.new(), points = List<Reading>()
  sensors.open("air", tolerance: 0.25, max_silence: 600)

  for minute, degrees in [20.0, 20.1, 19.9, 20.0, 21.0, 22.1, 23.0] {
    if sensors.add("air", minute * 60, degrees) is some(point) { points.push(point) }
  }

  // The latest reading is held back until it's clear whether it's needed, so end with a flush.
  if sensors.flush("air") is some(point) { points.push(point) }

  Console.print("{points.map(point => point.time)}")  // [0, 180, 360]
  if interpolate(points, 300) is some(degrees) { Console.print("{degrees}") }  // 22
}
```

A time is an Int in any unit that you like, such as seconds, frames or `Clock.now().ms()`, and `max_silence` is in the same unit. The package never reads a clock.

| A Thinner's call | What it does |
|-|-|
| `open(name, tolerance, max_silence)` | Starts a channel. Its settings can't change until it's closed. For no limit on silence, pass `Int.max_value()`. |
| `add(name, time, value)` | Takes a reading, and returns a point or none. Apart from the first, that's the reading *before* this one. |
| `flush(name)` | Returns the reading that's held back, if there is one. The channel carries on from it. |
| `flush_all()` | Flushes every channel, and returns `(name, point)` pairs. |
| `flush_overdue(now)` | Does that for each channel whose latest point is more than `max_silence` old. Call it now and then if a sensor can go quiet. |
| `close(name)` | Flushes a channel and forgets it. |

`add` fails with `BadReading` if the value isn't finite or the time isn't after the channel's latest, and you can carry on with the next reading. `open` fails with `BadSetting` if a setting is negative or isn't finite. A name that isn't open, or that's opened twice, is a `BadName`.

Give `flush_overdue` a `now` by the readings' own clock. If readings arrive late, subtract their delay, or it makes extra points: with a delay beyond `max_silence`, it can keep every reading.

`interpolate(points, time)` reads a value back from one channel's points. They have to be in order of time, which it doesn't check. If you'd rather keep a channel inside each of a game's objects than give it a name, use `Channel.new(tolerance, max_silence)`, which has `add`, `flush` and `flush_overdue`.

demo/main.stet logs a day in a greenhouse, with three sensors and a loose wire.

## What's proved
For any sequence of calls on a Channel or a Thinner:
- After `flush`, `flush_all`, `close`, or a `flush_overdue` that finds the channel overdue, `interpolate` on the points that were returned gives every accepted reading back within the tolerance, plus rounding. That's at most 1e-29, plus 1e-14 of the sizes of the reading, the point before it and the tolerance. It's proved where those three are up to 1e30, whatever else is in the stream.
- For values of any size, the line between two points has a slope that each reading dropped between them allows, with slopes worked out in floats.
- Points are real readings, and come once each and in order. After a flush they include the first reading and the last.
- Two points in a row are more than `max_silence` apart only if no reading came between them.
- `flush_all` and `flush_overdue` list the reading that each flushed channel held back, once and under its name, and nothing else. `flush_overdue` leaves a channel alone unless it's overdue, and makes no extra point if `now` is no later than the channel's next reading.
- No segment ends early. Apart from a channel's first reading, `add` returns a point only if the silent interval has run out, or the new reading's slope overflows or is outside those that a skipped reading allows. That's for any values, with slopes worked out in floats. Up to 1e30, it's also proved that a reading makes no point if the interval allows and its line is inside the tolerance of each skipped reading by more than rounding.
- A reading is refused exactly when it isn't finite, doesn't advance its channel's time or names no open channel. `open` is refused exactly when the name is taken or a setting is bad, however many channels there are. A refusal gives a true reason, and changes nothing.
- Opening, adding to, flushing or closing one channel leaves the others as they were.
- Given points in order, `interpolate` has a value exactly from the first to the last, and gives each point's own value at its time. Between two points it gives the usual formula's value, unless that overflows.
- Adding a reading always ends and allocates nothing, and nor do a Channel's flushes, so its memory never grows.
- No call panics.

## What's only tested
- The tolerance for values beyond 1e30, up to the largest float, and a tighter bound on rounding: about 2e-15 in place of 1e-14, and 2e-300 in place of 1e-29. These are checked in exact arithmetic, both on the lines between the points and on what `interpolate` gives back. So is that a segment ends only where its line would miss a reading, or come within rounding of that, or where values are too far apart to subtract.
- That `interpolate` stays on the line where the values or the times are so far apart that the usual formula overflows. That's checked in exact arithmetic too.
- That a reading takes constant work. test/constant_work.sh counts the built program's instructions, and the average for a reading may grow by at most 5% from a thousand readings to three million, or when they're far apart in time. It also checks that a name isn't searched for among 10,000 channels. It needs valgrind, and is skipped without it.
