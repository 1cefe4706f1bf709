# Reviews

## 2027-01-06, at 90504cc
**No bug found.**

### What I tried
All of it went through a built program that had added the package, as a user's would.
- 3,000 random runs of 600 calls each, on named channels and tracks. They mixed readings, changes (real, repeated and refused), every kind of flush, closing and reopening, and odd names. Values went from 5e-324 to the largest float, with NaN, infinity and ties at the tolerance, and times covered the whole of an Int. A separate checker agreed on which calls are refused, and on the points' order, bits and silent intervals. All 1,067,185 accepted readings and samples, 221,214 of them dropped, read back within the tolerance that they were given under, plus rounding, in exact arithmetic.
- 500,000 channels opened, filled, flushed and closed took 2 s, and opening and closing 500,000 names in turn took 1 s. 3,000 samples of 1,024 values, with `change_settings` on every frame, took 1 s. A track's memory didn't grow over 20 million samples.
- Groups of sizes that overflow when added, of 1,025 values, and none at all. Each is refused with the right reason.
- The same stream with and without one change, and the gaps that README.md and NOTES.md name. See below.

### For the owner to decide
README.md or NOTES.md allows each of these, so I don't count them as bugs. The first matters most.
1. **One change can double the points that follow it.** The ticket says that a change may cost "one extra point or keyframe, but no more". NOTES.md asks whether that means the total, and its example costs 2, but there's no bound. At tolerance 2 with no limit on silence, give 0 and then 2, 0, -1 over and over, at times 0 to 29,999. That keeps 10,001 points. After the reading at time 1, change the interval to 1,000,000,000, which is never reached, and it keeps 20,001. So does loosening the tolerance to 2.01 there, or a plain flush. Noisy data does far better: in 1,000 made-up greenhouse days with one such change of interval, 941 cost at most one point, and none more than 3.
2. **One wrong timestamp shuts a stream off.** After readings at 0 and 4,000,000,000, those at 60 and 120 are refused, and a change doesn't help. SPEC.md asks for that, and the refusal says why. The only way back is to close the channel and open it again.
3. **A reopened name forgets its time, and `interpolate` doesn't check the order.** Give (0, 1) and (60, 1), close, reopen and give (30, 9). If all the points go in one list, time 30 reads back as 1, with no warning. `change_settings` avoids this when only the settings change, but not across a restart of the program.
4. **A track can keep every sample of motion that's well inside its tolerance.** A group of 3 with tolerance 1, whose x alternates between 0 and 0.6, keeps 1,000 of 1,000 samples. The two ends would do, but each value gets only 1 / √3.
5. **Two other ways to keep every reading, with no warning.** One is alternating 20.0 and 20.1 at a tolerance of 0.1, which keeps 1,000 of 1,000. The other is calling `flush_overdue` with a clock that's more than `max_silence` ahead of the readings.

NOTES.md's two cases of rounding, a point of 1e20 that swamps a reading of 20 and a slope that underflows, happen as it says. I made them only with times 1e17 or more apart, so they're unlikely to hurt anyone.
