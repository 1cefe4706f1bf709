# Reviews

## 2027-01-06, at 90504cc
**No bug found.**

### What I tried
All of it went through a built program that had added the package, as a user's would.
- 3,000 random runs of 600 calls each, on named channels and tracks. They mixed readings, changes (real, repeated and refused), every kind of flush, closing and reopening, and odd names. Values went from 5e-324 to the largest float, with NaN, infinity and ties at the tolerance, and times covered the whole of an Int. A separate checker agreed on which calls are refused, and on the points' order, bits and silent intervals. All 1,067,185 accepted readings and samples, 221,214 of them dropped, read back within the tolerance that they were given under, plus rounding, in exact arithmetic.
- 500,000 channels opened, filled, flushed and closed took 2 s, and opening and closing 500,000 names in turn took 1 s. 3,000 samples of 1,024 values, with `change_settings` on every frame, took 1 s. A track's memory didn't grow over 20 million samples.
- Groups of sizes that overflow when added, of 1,025 values, and none at all. Each is refused with the right reason.
- The same stream with and without one change, and the gaps that README.md and NOTES.md name. See below.

### For the owner to decide
README.md or NOTES.md allows each of these, so I don't count them as bugs. The first matters most.
1. **One change can double the points that follow it.** The ticket says that a change may cost "one extra point or keyframe, but no more". NOTES.md asks whether that means the total, and its example costs 2, but there's no bound. At tolerance 2 with no limit on silence, give 0 and then 2, 0, -1 over and over, at times 0 to 29,999. That keeps 10,001 points. After the reading at time 1, change the interval to 1,000,000,000, which is never reached, and it keeps 20,001. So does loosening the tolerance to 2.01 there, or a plain flush. Noisy data does far better: in 1,000 made-up greenhouse days with one such change of interval, 941 cost at most one point, and none more than 3.
2. **One wrong timestamp shuts a stream off.** After readings at 0 and 4,000,000,000, those at 60 and 120 are refused, and a change doesn't help. SPEC.md asks for that, and the refusal says why. The only way back is to close the channel and open it again.
3. **A reopened name forgets its time, and `interpolate` doesn't check the order.** Give (0, 1) and (60, 1), close, reopen and give (30, 9). If all the points go in one list, time 30 reads back as 1, with no warning. `change_settings` avoids this when only the settings change, but not across a restart of the program.
4. **A track can keep every sample of motion that's well inside its tolerance.** A group of 3 with tolerance 1, whose x alternates between 0 and 0.6, keeps 1,000 of 1,000 samples. The two ends would do, but each value gets only 1 / √3.
5. **Two other ways to keep every reading, with no warning.** One is alternating 20.0 and 20.1 at a tolerance of 0.1, which keeps 1,000 of 1,000. The other is calling `flush_overdue` with a clock that's more than `max_silence` ahead of the readings.

NOTES.md's two cases of rounding, a point of 1e20 that swamps a reading of 20 and a slope that underflows, happen as it says. I made them only with times 1e17 or more apart, so they're unlikely to hurt anyone.

## 2027-01-06, at 8bb642c
**No bug found.** This looked where the review above didn't, and its five points still stand.

### What I tried
All of it went through programs that had added the package.
- **The ticket's seven cases,** written out afresh. Each gives what the ticket says.
- **Older programs.** The same callers were built against this version, the one before changes of settings (e6be6c1) and, for channels, the one before tracks (4fe5adf). They compiled unchanged, and over a million mixed calls gave the same points, values read back and messages. They ran within 0.2% of the same number of instructions.
- **Other builds.** Those callers give the same answers in development, plain, release, JavaScript and Wasm builds. The package's own `stet release` passes.
- **Known answers.** 3,000 streams made of 20 straight pieces kept exactly their corners: as a channel and as a track at tolerance 0, and as a channel with nanosecond timestamps and a large offset.
- **One argument changed,** on 3,000 streams full of ties. The same readings are kept if the values are negated, offset, or scaled along with the tolerance, if the times are moved to either end of an Int or given in another unit, and if a track's groups are swapped.
- **A track that's watched or rolled back.** `flush_overdue` at every tick made no extra keyframe, which README.md says isn't proved. Nor did copying a track, using it and putting the copy back.
- **A faulty sensor,** with error values such as 3.4e38 and outages of up to 30 days in nanoseconds. The good readings all read back within the tolerance.
- **Size.** 4 million reads from lists of a million points or keyframes took 0.3 s. 10,000 named tracks, changed and sampled on each of 1,000 frames, took 1 s. `flush_overdue` isn't slowed by 300,000 names that were closed. Memory didn't grow over 5 million readings mixed with changes and refusals, in a development build either.
- **Misuse.** It doesn't compile if a caller ignores a returned point without saying so, or writes a track's settings directly. Opening a track with several faults gives the reason that NOTES.md says.

### For the owner to decide
Nothing in SPEC.md, README.md or NOTES.md rules these out, so I don't count them as bugs. The first matters most.
1. **A program with `must not panic` can't release README.md's track example.** Put that line above the example and run `stet release`. It fails with four `unproved` errors, which say that `Track.new`, `add`, `flush` and `interpolate_track` may panic inside track.stet. README.md lists "No call panics" as proved, so a user would expect it to pass. It is proved in the package, and I saw no panic, but neither `stet prove deps` nor `--thorough` carried that over to a program with named tracks. It was the same at e6be6c1. A program with only channels does release, and so does the example with `must only panic explicitly`, or with no such line.
2. **Noise on both sides of a steady value needs a tolerance for its whole swing.** A sensor that gives 19.9, 20.0 or 20.1 at random kept 403 of 1,000 readings at a tolerance of 0.11, and 2 at 0.21. That follows from SPEC.md, since lines start at real readings. But README.md only advises a little more than the sensor's step, which is enough for flicker between two values.
3. **An outage reads back as if it were data.** Give 20 at times 0 to 100, but NaN from 11 to 89, which is refused. Time 50 reads back as 20. With a silent interval of 10, the points at 10 and 90 show the gap, though `interpolate` still draws a line across it. With no limit, only 0 and 100 are kept, and nothing shows that the sensor was down.
4. **Thinning stored points again doubles the error.** Points that were thinned a second time at the same tolerance missed an original reading by twice that tolerance. README.md doesn't warn someone who compacts an old log.
5. **Saving and printing take some work.** A Channel can't be written as JSON, so one can't be carried over a restart that way (see point 3 of the review above). `json.encode(points)` doesn't compile either, though points and keyframes inside the caller's own `is Json` record are written, and the points read back. A Reading can go in a string, but a Keyframe can't.
