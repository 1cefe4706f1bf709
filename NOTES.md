# Notes

## Rules that must always hold
1. After a flush, straight lines between my points pass within the tolerance of every reading that was dropped, up to floating-point rounding. For a track, every group of every dropped sample reads back within its tolerance by straight-line distance. That's the tolerance that was in force when I gave the reading or the sample.
2. Every point is a reading that I gave to that channel, and every keyframe is a whole sample that I gave to that track, exactly as given. They come once each and in order, and after a flush they include my first and my last.
3. Two points or keyframes in a row are further apart than the silent interval only if I gave nothing between them. That's the interval that was in force when I gave what's between them.
4. A reading is refused exactly when it isn't finite or doesn't advance its channel's time. A sample is refused for the first that applies of: the wrong number of values, a value that isn't finite, and a time that doesn't advance its track's. That time is kept through every change of settings. A refusal changes nothing, in any group, and that goes for a refused change too.
5. What I do to one channel or track, including changing its settings, never affects another.
6. A reading takes the same work, and a channel the same memory, however long the stream runs. A sample's work and a track's memory depend only on its number of values.
7. The stream really is thinned: unless I flush or change its settings, a segment goes on for as long as each new reading's line fits and the silent interval allows. A track's line fits if it leaves every skipped value within its group's tolerance divided by the square root of the group's size.
8. A track of one value keeps exactly what a channel with the same settings keeps.
9. No call flushes a track without handing me its keyframe.
10. A change of settings applies from the next reading or sample on, and makes at most one point or keyframe, which it hands me. Later points may fall elsewhere, as after any flush, and their total has no bound. Giving a stream the settings that it already has does nothing at all.
11. A change is refused for the first that applies of: a name that isn't open, the wrong number of tolerances for a track, a tolerance that opening would refuse (the first group's, if several), and an interval that opening would refuse.
12. A program that begins with `must not panic` can be released whichever calls it makes, with no claims or proofs of my own.
13. Any point or keyframe that I'm handed reads back from JSON exactly as it was. It has the same form alone, in a list and inside a record of my own.

## Other rules
What these say of channels, readings and points goes for tracks, samples and keyframes too.
- Only readings advance a channel's time. A delayed reading is accepted even if `flush_overdue` was given a later time.
- Rounding is relative to a reading and the point before it, so a huge point can swamp a small reading: of (0, 1e20), (1e17, 20) and (1e17 + 1, 500), the middle one comes back as 0, with a tolerance of 0.1. A slope can also underflow, which loses readings below about 1e-304.
- A reading that's exactly at the tolerance may be dropped, and two points may be exactly the silent interval apart. A silent interval of 0 keeps every reading.
- A reading that's both not finite and too early is refused as not finite.
- A segment can't go past a reading whose value differs from its start's by more than the largest float, and can end there only if it has skipped nothing. That's the one exception to rule 7, apart from rounding.
- A tolerance of -0.0 is the same setting as one of 0.0, so changing one to the other does nothing.
- A name that's closed and opened again starts afresh, with no memory of its earlier times.
- `flush_all` and `flush_overdue` list channels in no promised order.
- `interpolate` gives none before the first point and after the last.

These are only for tracks.
- If several things are wrong when a track is opened, the reason is the first of: a name that's taken, no groups, a size below 1, more than 1,024 values, a bad tolerance, and a bad silent interval. Among groups with the same fault, it names the first.
- A keyframe reads back as itself at its own time, even if its neighbors have a different number of values.
