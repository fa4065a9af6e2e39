# Reviews

## 2027-01-08, at 82ae609
All of this was seen on the simulator, with its usual flaws, through a caller that isn't committed.

**Tried, and found right.** 6,000 random standing starts were checked against their known answers. They had clock errors of up to 2%, zero errors of up to 4.5 N·m, a request for a zero, a rock from 89.5° back to 9.5° forward, a pause of 0.15 to 1.15 s, and uneven polls from 1 µs to 200 ms apart. Every request was done, every stroke was complete and every effort was handed over. Starts were timed to within 41 ms, and lines to within 0.25 ms.

**Also tried:** a host clock that counts whole milliseconds, a clock that's set back during an effort, chips that are dead or stop sampling, and the gaps that README.md and NOTES.md name around zeroing and starts.

### Bugs, worst first
1. **A host with a millisecond clock that polls about once a millisecond loses good samples, and may never zero.**
   - Input: `latch` returns the true time rounded to the nearest millisecond, and the host polls every 990 µs. The crank has `Flaws { zero_error: 2.0 }`. It's still and unloaded for 60 s, and then turns at 120 rpm with 50 N·m for 60 s.
   - Right: no faults, a zero of 2 N·m, and 120 complete strokes of 628 W, as the same polls give with an exact clock. README.md asks only for a time that's right to half a millisecond and a poll at least every 200 ms, and the chips are within their 2%. The limit for `out_of_step` in NOTES.md allows these faults, so the two pages disagree.
   - Seen: 418 polls fail, 82 samples are dropped, there's never a zero, all 120 strokes are incomplete, and the power reads 653 W. Of 100 requests at rest, all 100 fail.
   - It needs no exact interval. With polls from 980 to 1,020 µs apart at random, 49 of 100 requests fail and 27 strokes are incomplete. From 900 to 1,100 µs, 12 strokes are. Polls that were always 2 ms or more apart were fine.

2. **A request never ends if a chip has stopped sampling and the host polls often.**
   - Input: poll every 1 ms. At 2 s the strain chip is reset, and from then on its status is good and its timer runs, but it queues nothing (`Stalled` in tests/requests.tests). Request a zero at 3 s.
   - Right: `failed`, as it is with a poll every 5 or 50 ms, or with no reset. The ticket fails a request if a sample goes missing, and NOTES.md says that's "at the poll that should have brought a missing sample, even if no reading follows". The chips have answered, so it shouldn't wait.
   - Seen: it's still `under_way` at 600 s, and no poll has failed since the request. So README.md's loop on `zero_request()` wouldn't end. It's the same if the chip has queued nothing since switch-on, with polls of up to 4.9 ms, and for the angle sensor with polls of 1 or 3 ms.

3. **If the host's clock is set back by a little less than the time between polls, the gap is bridged, and can be counted as turning backward.**
   - Input: a course of 2 × 125 m with a rollout of 8 m, 50 N·m, and a poll every 200 ms. The crank sets off at 1 s, speeds up evenly to 200 rpm at 6 s, and holds that. Just after the poll at 8 s, the host's clock is set back by 170 ms.
   - Right: the stroke and the effort end at 8 s as `signal_lost`. The readings stop for over 200 ms by the chips' timers, which NOTES.md says to go by, and a gap "gets no work. It ends the stroke".
   - Seen: the session counts a gap, but no stroke ends at it. The two thirds of a turn in it are taken for a third of a turn backward, so two turns at 1,047 W become one `full_turn` at 731 W. The effort is `finished` in 12.023 s, where the true time is 11.893 s.
   - With a poll every 50 ms and a step of 30 ms, the gap gets its work, a turn reads 1,155 W, and the effort is `finished` 30 ms too fast. In both cases those strokes and the effort are marked incomplete.

### For the owner to decide
These are as README.md or NOTES.md says, but could hurt a user.
- **Should a request clear the slope too?** A load of 0.8 N·m at switch-on at 15 °C, and then a real rest at 25 °C, teach a gauge with no drift a slope of -0.08 N·m a degree. A request is done and keeps it, as the ticket says, and at 30 °C, 628 W reads as 633 W. Saving `slope()` carries that to the next meter.
- **Should a request be able to replace a good zero with a load?** One made with a steady 4.9 N·m on the pedal is `done`. After ten minutes of real rest, 628 W still reads as 567 W, with no warning.
- **Should the mechanic be told to set the crank vertical?** The pedal's weight goes into the zero. If that's 0.6 N·m with the crank level, a request there makes 628 W read as 621 W.
- **Should a request be able to zero a chip that's near or over 5 N·m from its label?** At 4.98 N·m, which the chip is allowed, it fails and 628 W reads as 691 W. The caller can't tell that from a press or a lost sample. This is the open question in NOTES.md.
- **Should a meter that has never had a reading say so?** If the angle sensor answers but never queues a sample, ten minutes of riding give no fault, no dropped sample, and a session of 0 J with no gaps and no incomplete strokes, which looks whole. If it never answers, the polls fail, but the session is the same, and a request is still `under_way` after those ten minutes.
- **Should a request restart the meter's own wait for a rest?** A load of 0.13 N·m is taken off at 10.5 s, and a request then gives a zero of 0. By 12.5 s, a rest that began under the load has replaced that with 0.083 N·m, which is 1 W at 120 rpm until the next rest.
- **Should a lurch at the gate lose the whole effort?** The crank goes 12° forward, slips back 0.3°, and sets off 0.25 s later. The lap that follows has no standing start, splits or effort. Without the slip it's timed from the lurch, 0.6 s early.
