# Notes

## Open questions
- SPEC.md says that the user "passes in the readings and the time". That may be just each reading's time, or also the present time, so that a channel whose sensor has stopped doesn't hold its last reading forever. The package takes both. If the present time is ahead of the readings by more than the silent interval, as with a backlog, `flush_overdue` can keep every reading. Should it measure from when a reading arrived instead?
- How much does "up to floating-point rounding" allow? Here it's relative to the larger of a reading and the point before it, so a tolerance of 0 isn't lossless: of (0, 0), (49, 1) and (98, 2), the middle one comes back as 0.9999999999999999. At worst, a huge point swamps a small reading: of (0, 1e20), (1e17, 20) and (1e17 + 1, 500), the middle one comes back as 0, with a tolerance of 0.1. A slope can also underflow, which loses readings below about 1e-304. The alternative is to keep each reading that rounding leaves in doubt, which would stop thinning ramps at a tolerance of 0.

## Rules that must always hold
1. After a flush, straight lines between my points pass within the tolerance of every reading that was dropped, up to floating-point rounding.
2. Every point is a reading that I gave to that channel. Points come once each and in order, and after a flush they include my first reading and my last.
3. Two points in a row are further apart than the silent interval only if I gave no reading between them.
4. A reading is refused exactly when it isn't finite or doesn't advance its channel's time, and a refusal changes nothing.
5. What I do to one channel never affects another.
6. A reading takes the same work, and a channel the same memory, however long the stream runs.
7. The stream really is thinned: unless I flush, a segment goes on for as long as each new reading's line fits and the silent interval allows.

## Other rules
- Only readings advance a channel's time. A delayed reading is accepted even if `flush_overdue` was given a later time.
- A reading that's exactly at the tolerance may be dropped, and two points may be exactly the silent interval apart. A silent interval of 0 keeps every reading.
- A reading that's both not finite and too early is refused as not finite.
- A segment can't go past a reading whose value differs from its start's by more than the largest float, and can end there only if it has skipped nothing. That's the one exception to rule 7, apart from rounding.
- A name that's closed and opened again starts afresh, with no memory of its earlier times.
- `flush_all` and `flush_overdue` list channels in no promised order.
- `interpolate` gives none before the first point and after the last.
