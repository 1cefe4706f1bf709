# Notes
What these rules say of channels, readings and points goes for tracks, samples and keyframes too.

## Rules that must always hold
1. After a flush, straight lines between my points pass within the tolerance of every reading that was dropped, up to floating-point rounding. For a track, that's each group's tolerance, by straight-line distance. It's the tolerance that was in force when I gave the reading.
2. Every point is a reading that I gave to that channel, exactly as given, and a keyframe is a whole sample. The call that makes a point hands it to me, so no flush loses one. They come once each and in order, and after a flush they include my first reading and my last.
3. Two points in a row are further apart than the silent interval only if I gave nothing between them. That's the interval that was in force when I gave what's between them.
4. A refusal changes nothing, in any group. A reading or a change is refused exactly when one of these applies, and the reason is the first that does.
   - For a reading: a name that isn't open, the wrong number of values for a track, a value that isn't finite, and a time that doesn't advance its channel's. That time is kept through every change of settings.
   - For a change: a name that isn't open, the wrong number of tolerances for a track, a tolerance that opening would refuse (the first group's, if several), and an interval that opening would refuse.
5. What I do to one channel never affects another.
6. A reading takes the same work, and a channel the same memory, however long the stream runs. A sample's work and a track's memory depend only on its number of values.
7. The stream really is thinned: unless I flush or change its settings, a segment goes on for as long as each new reading's line fits and the silent interval allows. A track's line fits if it leaves every skipped value within its group's tolerance divided by the square root of the group's size.
8. A track of one value keeps exactly what a channel with the same settings keeps.
9. A change of settings applies from the next reading on, and makes at most one point. Later points may fall elsewhere, as after any flush, and their total has no bound. Giving a channel the settings that it already has does nothing at all.
10. A program that begins with `must not panic` can be released whichever calls it makes, with no claims or proofs of my own.
11. Any point that I'm handed reads back from JSON exactly as it was. It has the same form alone, in a list and inside a record of my own.

## Other rules
- Only readings advance a channel's time. A delayed reading is accepted even if `flush_overdue` was given a later time.
- A huge point can swamp a small reading with its rounding: of (0, 1e20), (1e17, 20) and (1e17 + 1, 500), the middle one comes back as 0, with a tolerance of 0.1. A slope can also underflow, which loses readings below about 1e-304.
- A reading that's exactly at the tolerance may be dropped, and two points may be exactly the silent interval apart. A silent interval of 0 keeps every reading.
- A segment can't go past a reading whose value differs from its start's by more than the largest float, and can end there only if it has skipped nothing. That's the one exception to rule 7, apart from rounding.
- A tolerance of -0.0 is the same setting as one of 0.0, so changing one to the other does nothing.
- `flush_all` and `flush_overdue` list channels in no promised order.
