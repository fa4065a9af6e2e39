# Reviews

## 2027-01-08, at 82ae609
All of this was seen on the simulator, with its usual flaws, through a caller that isn't committed.

**Tried, and found right.** 6,000 random standing starts were checked against their known answers. They had clock errors of up to 2%, zero errors of up to 4.5 N·m, a request for a zero, a rock from 89.5° back to 9.5° forward, a pause of 0.15 to 1.15 s, and uneven polls from 1 µs to 200 ms apart. Every request was done, every stroke was complete and every effort was handed over. Starts were timed to within 41 ms, and lines to within 0.25 ms.

**Also tried:** a host clock that counts whole milliseconds, a clock that's set back during an effort, chips that are dead or stop sampling, and the gaps that README.md and NOTES.md name around zeroing and starts.

### Bugs, worst first
1. **A host with a millisecond clock that polls about once a millisecond loses good samples, and may never zero.**
   - Input: `latch` returns the true time rounded to the nearest millisecond, and the host polls every 990 µs. The crank has `Flaws { zero_error: 2.0 }`. It's still and unloaded for 60 s, and then turns at 120 rpm with 50 N·m for 60 s.
   - Right: no faults, a zero of 2 N·m, and 120 complete strokes of 628 W, as the same polls give with an exact clock. README.md asks only for a time that's right to half a millisecond and a poll at least every 200 ms, and the chips are within their 2%. The limit for `out_of_step` in NOTES.md allows these faults, so the two pages disagree.
   - Seen: 418 polls fail, 82 samples are dropped, there's never a zero, all 120 strokes are incomplete, and the power reads 653 W. Of 100 requests at rest, all 100 fail.
   - It needs no exact interval. With polls from 980 to 1,020 µs apart at random, 49 of 100 requests fail and 27 strokes are incomplete. From 900 to 1,100 µs, 12 strokes are. Polls that were always 2 ms or more apart were fine.

2. **A request never ends if a chip has stopped sampling and the host polls often.**
   - Input: poll every 1 ms. At 2 s the strain chip is reset, and from then on its status is good and its timer runs, but it queues nothing (`Stalled` in tests/requests.tests). Request a zero at 3 s.
   - Right: `failed`, as it is with a poll every 5 or 50 ms, or with no reset. The ticket fails a request if a sample goes missing, and NOTES.md says that's "at the poll that should have brought a missing sample, even if no reading follows". The chips have answered, so it shouldn't wait.
   - Seen: it's still `under_way` at 600 s, and no poll has failed since the request. So README.md's loop on `zero_request()` wouldn't end. It's the same if the chip has queued nothing since switch-on, with polls of up to 4.9 ms, and for the angle sensor with polls of 1 or 3 ms.

3. **If the host's clock is set back by a little less than the time between polls, the gap is bridged, and can be counted as turning backward.**
   - Input: a course of 2 × 125 m with a rollout of 8 m, 50 N·m, and a poll every 200 ms. The crank sets off at 1 s, speeds up evenly to 200 rpm at 6 s, and holds that. Just after the poll at 8 s, the host's clock is set back by 170 ms.
   - Right: the stroke and the effort end at 8 s as `signal_lost`. The readings stop for over 200 ms by the chips' timers, which NOTES.md says to go by, and a gap "gets no work. It ends the stroke".
   - Seen: the session counts a gap, but no stroke ends at it. The two thirds of a turn in it are taken for a third of a turn backward, so two turns at 1,047 W become one `full_turn` at 731 W. The effort is `finished` in 12.023 s, where the true time is 11.893 s.
   - With a poll every 50 ms and a step of 30 ms, the gap gets its work, a turn reads 1,155 W, and the effort is `finished` 30 ms too fast. In both cases those strokes and the effort are marked incomplete.

### For the owner to decide
These are as README.md or NOTES.md says, but could hurt a user.
- **Should a request clear the slope too?** A load of 0.8 N·m at switch-on at 15 °C, and then a real rest at 25 °C, teach a gauge with no drift a slope of -0.08 N·m a degree. A request is done and keeps it, as the ticket says, and at 30 °C, 628 W reads as 633 W. Saving `slope()` carries that to the next meter.
- **Should a request be able to replace a good zero with a load?** One made with a steady 4.9 N·m on the pedal is `done`. After ten minutes of real rest, 628 W still reads as 567 W, with no warning.
- **Should the mechanic be told to set the crank vertical?** The pedal's weight goes into the zero. If that's 0.6 N·m with the crank level, a request there makes 628 W read as 621 W.
- **Should a request be able to zero a chip that's near or over 5 N·m from its label?** At 4.98 N·m, which the chip is allowed, it fails and 628 W reads as 691 W. The caller can't tell that from a press or a lost sample. This is the open question in NOTES.md.
- **Should a meter that has never had a reading say so?** If the angle sensor answers but never queues a sample, ten minutes of riding give no fault, no dropped sample, and a session of 0 J with no gaps and no incomplete strokes, which looks whole. If it never answers, the polls fail, but the session is the same, and a request is still `under_way` after those ten minutes.
- **Should a request restart the meter's own wait for a rest?** A load of 0.13 N·m is taken off at 10.5 s, and a request then gives a zero of 0. By 12.5 s, a rest that began under the load has replaced that with 0.083 N·m, which is 1 W at 120 rpm until the next rest.
- **Should a lurch at the gate lose the whole effort?** The crank goes 12° forward, slips back 0.3°, and sets off 0.25 s later. The lap that follows has no standing start, splits or effort. Without the slip it's timed from the lurch, 0.6 s early.

## 2027-01-08, again, at 58b83bc
This looked where the review above didn't. All of it was seen on the simulator, from a separate project that imports the package and isn't committed. Unless it says otherwise, a case has the usual flaws, seed 1, a poll every 50 ms, 100 N·m, and a course of 2 × 125 m with a rollout of 8 m. A start speeds up evenly, and makes its first turn in 2.5 s.

**Tried, and found right.**
- Nearly 10,000 random rides of up to 550 rpm, with forward and backward torque, random courses, uneven polls, damaged samples, lost statuses, resets, requests and ends of sessions. The totals added up, and each effort had the right best strokes. Complete strokes and finished, complete splits were within 3 J of their known work, and lines within 4 mm.
- The longest course, 1,000 km at the shortest rollout, ridden at 800 N·m for 46 hours. It lost nothing, and its work was right to one part in a million.
- Starts and rests with twice the angle sensor's usual noise, and README.md's three examples.

### Bugs, worst first
1. **A slow creep forward at the gate is timed as part of the start, so an effort can read 1.5 s slow with no warning.**
   - Input: the crank is still until 3 s. It then creeps forward at 1.75° a second, as if the rider were loading the pedal, and starts at 4.5 s. That's 2.6° of creep.
   - Right: a start within 70 ms of 4.5 s, a first stroke of about 252 W, and a lap of about 13.97 s, as with no creep. NOTES.md says that "under about 2° a second counts as still", and its rule 6 that a start isn't timed from the wait. README.md leaves a wobble out of the start once the crank has been still for 0.15 s.
   - Seen: the start is timed from 2.991 s, its stroke reads 157 W, and the lap is `finished` and complete in 15.483 s.
   - It isn't only near the 2° limit. Of 1,000 seeds, the start was over 70 ms out in 903 at 1.75° a second, 591 at 1.5°, 206 at 1.25° and 29 at 1°. The worst errors were 1.5 s, 1.5 s, 290 ms and 122 ms. At 0.5° none was. The proved rule about waiting has a stricter sense of still, and doesn't cover these.

2. **A crank that's been still for over half a second isn't always taken to have rested, and the next effort is then lost.**
   - Input: seed 47. The crank goes 2.63° forward from 2 to 2.2 s, and is still for 0.9 s. It rocks 9° forward and back from 3.1 to 3.5 s, and starts at 3.7 s. The wobble and each half of the rock are at an even speed.
   - Right: a rock, a standing start of about 252 W, and a finished lap, as when it's still for 1.1 s. NOTES.md says that if a wobble leaves the crank still somewhere new for half a second, a rock's reach of 10° is measured from there.
   - Seen: the rock and the start are one ordinary stroke of 200 W from 3.065 s. There's no standing start, split or effort, and the session looks whole.
   - Of 1,000 seeds with wobbles of 2° to 2.8°, the start was lost in 244 after 0.55 s of stillness, 49 after 0.6 s and 9 after 0.9 s. None was after 1.1 s.
   - A halt in riding can be missed too, but that was 1 in 3,000 at 0.6 s. With seed 384, the crank turns 749° evenly from 1 to 4 s, and starts again at 4.6 s. There should be a `stopped` effort and then a lap of about 13.97 s. There's one lap, `finished` and complete in 17.12 s. README.md lets a "brief" halt be missed, and NOTES.md puts that at under half a second.

3. **Two rests that meet README.md's conditions can teach no slope, because of a rest before both.**
   - Input: `Flaws { zero_slope: 0.08 }`. At 20 °C, the crank rests unloaded at 0° until 10 s, and at 4° from 11 to 20 s. After ten minutes of riding it rests for 10 s at 6° and 26 °C. It then turns at 120 rpm with 50 N·m, and warms to 35 °C.
   - Right: a slope of 0.08 N·m a degree, and 628 W, as when the first rest is at 4° or at 90°. README.md says that two rests at least 5 °C apart teach the correction if they're within 5° of the same angle. The last two are 6 °C and 2° apart.
   - Seen: the slope stays 0, and the power reads 637 W. The rule for a search in NOTES.md allows this, so the two pages disagree.

4. **A sample that's lost at the meter's first poll can fail a request that's made after it.**
   - Input: the crank is still and unloaded. The first poll is at 0.1 s, just after `spoil_next_sample(:strain, :never_read)`. Then request a zero, and poll every 1 ms.
   - Right: `done`, as it is with a poll every 4, 5 or 50 ms. NOTES.md says that a sample that was taken before the last poll and lost doesn't fail a request.
   - Seen: `failed`.

### For the owner to decide
These are as README.md or NOTES.md says, but could hurt a user.
- **Should the zero's creep over time be learned as a slope?** A meter is made with its gauge's true slope of 0.02. It rests at 20 °C, and half an hour later at 25 °C, when the zero has also crept by -0.45 N·m, well within the 3 N·m an hour that's allowed. The slope becomes -0.07, and at 35 °C, 628 W reads as 640 W.
- **Should README.md advise polling at least every 125 ms?** With a poll every 150 or 200 ms, a single unreadable status ends a lap as `signal_lost`. At 125 ms nothing is lost.
- **Should a gap at the gate lose the whole effort?** If the strain chip is reset 0.1 to 0.3 s before the gun, the first turn is complete and timed to within 25 ms, but there's no standing start, split or effort.
- **Should an occasional bad frame keep the meter from ever zeroing by itself?** With one damaged sample every 3 s and a zero that's 2 N·m out, ten minutes of rest give no zero and no fault. Then 628 W reads as 653 W, in a session that looks whole. README.md's "two rules" that can keep a rest from giving a zero leave this one out.
