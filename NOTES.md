# Notes

## Open questions
None.

## Rules that must always hold
1. The meter learns its zero and its slope only while the crank is still and unloaded, so pressing on the pedals at the gate never zeroes it, even on request. The one exception is a perfectly steady load within the chip's own drift, which may be taken for drift.
2. Rests at crank angles over 10° apart never make a slope between them.
3. A request for a zero always ends, so long as the host goes on polling. With no answer from the chips, only the host's clock can say when, so that has to run.
4. A request that fails changes neither the zero nor the slope. Once one is done, no earlier zero shuts out a later one or goes into a new slope.
5. Work is torque times the angle turned, as the one gauge measures it, and isn't doubled for the other leg. So backward pressure on a crank that's going forward is negative work, and on one that really turns backward it's positive.
6. A stroke is a whole turn, unless it's cut short.
7. The strokes' work adds up exactly to the session's total, and none is lost or counted twice where two strokes meet, as a rock and its start do.
8. A stroke, split or effort with a missing sample is marked incomplete.
9. Every stretch of over 40 ms without a reading, since the meter's first, is reported as a gap. It gets no work, and no stroke or effort goes on through it, even if the host's clock is set back.
10. A standing start begins with the crank setting off forward, and has no part of a roll back in it. It's timed from then, neither from the wait before, even if the crank creeps, nor from partway through.
11. Each standing start begins an effort, if a course is set when that stroke is handed over. Nothing else begins one.
12. An effort's splits follow each other with no time or work lost or counted twice, and add up exactly to it. One that's cut short has exactly the work of its strokes.
13. A course never changes a stroke, a session's totals, the zero or the slope.
14. The limit on the meter's state is 832 bytes, however long the session is. Today it fits in 768.

## Other rules
### Rests, rocks and starts
- The crank is at rest once it has stayed within 3° for half a second. A wobble's work is in no total, unless it leads on to a rock.
- Half a second without moving is nearly always enough for a rest, whatever went before. The 3° and a rock's reach are then measured from there, even if only a wobble led to it.
- A crank that creeps out of a rock's reach, so slowly that it counts as still, has rested there and isn't riding.
- A stroke or an effort that ends with the crank at rest includes the half second that it took to be sure of that.
- A stop is only called when the crank is still, creeping or turning back. A creep ends a wobble or a rock as stillness does. Going backward, up to about 1° a second counts as still.
- A creep that goes over 3° is reported as a rock, so a long one makes a `stopped` stroke about every 2 seconds. None of those is a standing start.
- A creep that follows straight on from riding may take 1.1 s to be called a stop.
- A stroke is a standing start only if the meter saw the crank at rest for half a second before it, or before the rock that it follows.
- A crank that goes over 10° forward and then turns back within that stroke, even by 0.1°, has made no standing start.
- All the rocking between a rest and a start is one stroke, pauses included, and it ends just where the start begins. If the crank comes to rest first, the rock ends there, and the wait that follows is in no stroke, like any other.
- If the session ends or the signal is lost after the crank has gone over 3°, and before it's out of a rock's reach, then all that it did since it rested is one stroke with that ending, and isn't a standing start. That's so even if it's still moving, since a start can't yet be told from a rock. After a roll back of 60°, that covers the start's first 70°.
- If the session ends before the crank has gone 3°, a start that has begun is wholly in the next session.
- Ending a session doesn't change where a rock's reach is measured from.
- A whole turn backward is a stroke too, with a negative angle and cadence.

### Losses, gaps and clocks
- A loss of up to 40 ms is bridged by a straight line, and its stroke is incomplete but still counts in the total.
- A jump that would take over 600 rpm gets no work and ends the stroke, as a gap does, but isn't counted in `gaps`. With either, the strokes on both sides are incomplete. Speeds go by the host's clock.
- A gap counts once in the session where readings resume, and once in each that ends over 40 ms into it. That's so even if the samples were only held up by a failed poll, and reach the next session.
- The readings have stopped for over 40 ms if the host's clock says so, or if both chips' timers do. If the clock is set forward, that counts as time with no reading. Where there's no telling, it's a gap, and ends the stroke and the effort: if both chips are reset at once, or if a session ends when the clock has been seen to go back and no status has been read since. If a session ends while no status can be read, a step back that's shorter than the time between polls can't be seen, and may hide a gap.
- If the host's clock is set back and that makes no gap, the step is bridged like any short loss, so long as the readings' times still rise. The stroke and the effort then come out shorter by that step.
- A sample from an overloaded gauge, or from a chip that's outside its temperature range, counts as missing.
- A poll fails as `out_of_step` if a chip's timer and the host's clock differ by over 1.06 ms, plus a sixteenth of the time since the last poll that read the chips.
- If they agree, and the host's clock has gone on by under 2 µs since then, the poll succeeds and leaves the samples queued.
- A read that never reaches its chip adds two to `dropped_samples`: one for the read, and one for the stale sample that it leaves for the next poll. Samples that a full queue drops aren't counted.

### Zeros and slopes
- The time that lets a zero move away from earlier ones goes by the host's clock or by the count of readings, whichever is longer. So setting the clock back doesn't hold a wrong zero in place, and setting it forward counts as time that has passed.
- A rest's crank angle is read at its end, whole turns aside. A zero that's over 5° from its search's first begins a new search, as does a requested one, and a rest that gives no zero doesn't. The slope is kept until a search gives another.
- A slope that's steeper than the chip can be is refused, and a new search begins with the newest rest. If the two zeros are only up to 0.01 N·m too far apart, that's noise, and the steepest slope is taken.

### Requests for a zero
- A request's 200 readings have to pass the same tests as a rest's 800, and it fails at the first that doesn't. Its zero has their mean temperature, and the time of the last.
- Asking while a request is under way starts it afresh, and ending a session doesn't affect it. One that's done leaves the session, the course and the work already counted as they are.
- A request counts from the last poll that read the chips, so its first readings may have been queued before it was made. A sample that was taken before that poll and lost doesn't fail it. The exception is one that's lost at the meter's very first poll, which can, with a poll every 1 ms.
- A request fails at the poll that should have brought a missing sample, even if no reading follows. A poll that gets no status only fails it once a queue must have overflowed, which takes 260 ms, or if the host's clock has gone back.
- A request also fails once a chip's queue has been empty for 7 ms of it, even if that chip's timer has stuck. So a chip that stalls fails it within 10 ms, or at the first poll after that.
- The chips have first answered once one poll has read both their statuses. A request's 2 seconds of waiting for that go by the host's clock. If that's set back, the time already waited still counts.
- A request that's still under way 4 seconds after its first poll fails, whatever the cause. Chips that work never take that long.
- A request doesn't interrupt the meter's own wait for a rest, so that may give a zero while one is under way, or soon after. If both end at the same reading, only the request gives a zero.

### Splits and efforts
- An effort keeps the course that it began with.
- A line's angle is worked out from the effort's start, and rounded up to a 65,536th of a turn. The step that reaches it is shared between two splits in proportion to its angle, as it is between two strokes.
- A loss touches all the time between the readings on either side of it. So if a line falls between those two, both splits are incomplete.
- A peak torque is the highest corrected reading, and may be negative. A reading that's exactly on a line counts toward that of both splits.
- A split that's cut short is handed over unless it took no time, with its distance rounded down. That's negative if the crank ended up behind the line where the split began.
- If an effort is cut short exactly on a line, its last split is a finished one, and only the effort has the other ending.
- An effort's best strokes are from the complete whole turns forward that lie wholly inside it, so there may be none. They're compared by `milliwatts()` and `millirpm()`, and the earliest wins a tie.
