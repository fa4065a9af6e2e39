# crank
This Stet package is a power meter for a track bike's crank. It reads a strain chip and an angle sensor that run on different clocks, and reports the work and power of each stroke, including standing starts. If you give it a course, it also times each effort, with splits. A track bike can't coast, so the meter learns its zero and its temperature correction only while the crank is still and unloaded.

It uses fixed point and no heap. Its state fits in 768 bytes, and the limit that it has to keep to is 832.

## An example
Add the package to your project with `stet add PATH track/crank`, where PATH is this folder. Save this program as src/main.stet, and run it with `stet run`. It rides 30 m from a standing start, on the simulated crank that comes with the package.

```stet
import track/crank { Calibration, Course, Meter, Stroke, Timed }
import track/crank/board { Board }
import track/crank/simulator { Crank, Truth }

fn main() {
  var bike = Crank()
  var meter = Meter(Calibration { factory_zero: -41_250, micronewton_meters_per_count: 100 })
  meter.set_course(Course { rollout: 8000, split_length: 15_000, splits: 2 })

  for _ in 0..125 {
    bike.run(50_000, standing_start)  // 50 ms pass.
    with Board = edit bike {
      meter.poll(print_stroke, print_timed) catch fault { Log.line("{fault}") }
    }
  }

  session = meter.finish(print_stroke, print_timed)
  Console.print("{session.microjoules / 1_000_000} J in all")
}

// The rider presses with 100 N·m, and sets off after a second.
fn standing_start(seconds: F64) -> Truth {
  Truth { turns: (max(seconds - 1.0, 0.0) / 2.5).powi(2), torque: 100.0 }
}

fn print_stroke(stroke: Stroke) {
  Console.print("{stroke.milliwatts() / 1000} W, {stroke.ending}")
}

fn print_timed(timed: Timed) {
  Console.print(match timed {
    :split(split) => "split {split.number}: {(split.ended_at - split.started_at) / 1000} ms"
    :effort(effort) => "{effort.millimeters / 1000} m, {effort.ending}"
  })
}
```

It prints this:

```
249 W, full_turn
split 1: 3445 ms
606 W, full_turn
790 W, full_turn
split 2: 1417 ms
30 m, finished
937 W, full_turn
1029 W, session_ended
2764 J in all
```

On real hardware, provide the two operations of `Board` (board.stet) in place of the simulator. The host's time has to be right to half a millisecond, so a clock that counts whole milliseconds will do.

## Using the meter
| Call | What it does |
|-|-|
| `Meter(calibration, slope = 0)` | It makes a meter from the numbers on the crank's label, and any slope that you saved. |
| `poll(on_stroke, on_timed = ignore)` | It reads both chips, and hands over each stroke, split and effort that has ended. Call it at least every 200 ms. If it fails, go on polling. |
| `finish(on_stroke, on_timed = ignore)` | It ends the session at the last poll, hands over what's unfinished, and returns the totals. A new session then begins. |
| `session()` | It returns the totals so far, without a stroke or a gap that's still under way. |
| `set_course(course)` | It sets the course, or clears it if given `none`. A new meter has none, and one that's set lasts across sessions. |
| `zero()` | It returns the latest zero, or none while the factory's is still in use. |
| `slope()` | It returns the temperature correction. |
| `request_zero()` | It asks for a zero from the next second's readings. |
| `zero_request()` | It says whether the latest request is `under_way`, `done` or `failed`, or else `none_made`. |
| `dropped_samples` | This field counts the samples that were unreadable, damaged or out of range. |

### Strokes and sessions
A `Stroke` is one whole turn from wherever the crank set off, unless its `ending` says that it was cut short. It has `microjoules`, `milliwatts()`, `millirpm()`, `is_standing_start` and its times on the host's clock. A `Session` has the total work, and counts its `strokes`, `incomplete_strokes` and `gaps`.

A *reading* is a strain sample that's been paired with its angle, and there are 200 a second. If any sample goes missing, that's a *loss*, and the stroke's `is_complete` is false. A *gap* is over 40 ms with no reading, whether the crank is moving or not. It gets no work, and ends the stroke and the effort as `signal_lost`. Whole turns can vanish in one, so **a total is only whole if `gaps` and `incomplete_strokes` are both 0.**

### Zeroing
The meter zeroes itself if the bike is left still with nothing on the pedals. That takes a little over 4 seconds, or rarely 8. Two such rests at the same crank angle, at least 5 °C apart, teach it the *slope*, which is how the zero moves with temperature.

For a zero button, take everything off the pedals, call `request_zero()`, and poll until `zero_request()` is no longer `under_way`. The mean of the next 200 readings becomes the zero, however far that is from the earlier zeros, which are then forgotten. A request fails, changes nothing and isn't tried again if the crank isn't still and unloaded, if a sample goes missing, or if the chips don't answer.

### Standing starts
A crank that doesn't move for 0.6 s has rested there. A standing start is timed from when it then sets off forward for good. What comes before that depends on how far the crank goes from its rest:
- Up to 3° is a *wobble*, which is in no stroke.
- Up to 10° forward or 90° back is a *rock*. It gets a stroke of its own, which ends as `stopped` and counts in the total.
- Anything further is *riding*. Going forward, that begins a standing start. Going backward, there's no standing start until the crank has rested again.

A wobble or a rock is left out of the start if the crank then reverses to go forward, or is still for at least 0.15 s. A steady creep forward of up to 2° a second counts as waiting, however long it lasts, and a crawl of 6° a second or more is never a stop.

### Efforts
A `Course` has a `rollout` of 2,000 to 12,000 mm for each turn of the crank, a `split_length` of 15,000 to 1,000,000 mm, and 1 to 1,000 `splits`. For a number from outside, use `Rollout.of(n)`, `SplitLength.of(n)` or `SplitCount.of(n)`, which return none if it's out of range.

Each standing start begins an effort, if a course is set when that stroke is handed over. Its distance is the crank's net turning times the rollout, and each split ends when its line is first reached. The effort is `finished` at the last line. If it's cut short, it ends where the strokes do, as `stopped`, `signal_lost` or `session_ended`.

A `Split` and an `Effort` each have their times, distance, work, power, cadence, peak torque and `is_complete`. An effort also has its most powerful stroke and its fastest. core/efforts.stet lists the fields.

## Limits
The meter has never been run on real hardware. Its work is what the one gauge measures, and isn't doubled for the other leg. It doesn't correct for a change in the gauge's sensitivity with temperature.

**The zero can be wrong, with no warning.**
- A light, perfectly steady load may become the zero, since no gauge can tell it from drift. It has to leave the gauge within 5 N·m of the label's zero, so it can be up to 10 N·m on a chip that has drifted the other way. Just after a real zero, only about 0.5 N·m can, unless a zero is requested.
- Of two zeros that disagree, the meter trusts the earlier. So a wrong one shuts out real ones for up to 20 minutes for each N·m that it's out by beyond the first 0.5, and a little over three hours at worst. The cure is to request a zero with nothing on the pedals.
- Any reading over 5 N·m from the label's zero counts as a press. So a chip that has drifted to within its noise of that limit may never zero, even on request.
- A damaged sample every few seconds keeps the meter from zeroing by itself. A request needs only one clean second.
- A zero takes in the pedal's weight unless the crank is vertical.

**The slope can be missing or wrong.**
- The meter searches for a slope among a series of rests, and both of those that make it have to be within 5° of the search's first. So an earlier rest can prevent one. Rests at 4° and 6° make no slope if the search began at 0°.
- A zero that creeps with time can be learned as slope.
- A request keeps a wrong slope.

**A start can be mistimed or missed.**
- A start is timed from when the crank moves, and not from the gun. That's right to 70 ms if it's at least as brisk as one that speeds up evenly and makes its first turn in 2.5 seconds. The first split's and the effort's time, power and cadence are only as exact as that.
- Only a standing start begins an effort, so there are no flying efforts.
- A gap just before the gun loses the effort, and so does a slip back after a lurch of over 10°. The strokes are still reported.
- A halt of under 0.6 s may be missed, and so may a rest during which the crank keeps swaying. Two efforts can then be joined into one.
- A forward rock with a pause of under 0.15 s may be timed into the start, and so may a creep of between 2° and 6° a second. The sensor's noise blurs the limits of 3°, 10° and 90° by about 0.1°.

**Readings can be lost.**
- To ride out one unreadable status, poll at least every 125 ms. With slower polls, it can make a gap.
- If the host's time is out by half a millisecond and polls are a few milliseconds apart, a cadence from about 430 rpm may be taken for a loss of signal.
- A meter that has never had a reading reports a session that looks whole, with no work, no gaps and no incomplete strokes.

## What's proved
These hold with any label, whatever the chips send, whichever polls fail and whenever zeros are requested. The exact rules are in core/history.stet, core/tracks.stet and core/sheets.stet, and in the claims of crank.stet and proved.stet. Here the crank is *still* while its readings span less than three of the sensor's steps (0.07°). It's *pedaled* while each reading gains at least that much, at 1 to 600 rpm and with no gap.

- **Readings are what the chips sent.** Each has its strain sample's torque, converted by your label, and an angle between those of the angle samples beside it. Strokes are made from just those readings, corrected by what had been learned by then.
- **Pressing at the gate never zeroes the meter.** After a reading that's over 5 N·m from the label's zero, or has over 15 N along the crank, it learns nothing by itself for 800 readings, or on request for 200.
- **It learns only at rest.** The zero and the slope change only after 800 readings in a row, or a request's 200, with no loss between them. Their angles are within a quarter of a degree of the first, and their torques are within 0.2 N·m of each other and of the new zero.
- **A lighter load can only move the zero slowly,** unless that's the first zero or a requested one. Any other is close to every earlier zero, back to the latest that was requested. The limit is 0.5 N·m, plus 3 N·m an hour, plus 0.1 N·m for each degree that the temperature has risen or fallen from zero to zero.
- **Rests at different angles make no slope.** A new slope is the one between two zeros that were taken at least 5 °C apart, at crank angles within 10° of each other. It's never steeper than the chip can be.
- **A request starts afresh.** It's reported as done if and only if its 200th reading has given a zero. The slope is then kept, and no earlier zero can shut out a later one or go into a new slope.
- **A request always ends,** and stays ended until the next. It has ended by its 200th reading. By the host's clock, no poll leaves it under way 4 seconds after its first poll, or 2 seconds if the chips have never answered.
- **The strokes add up.** The work of those that are handed over adds up exactly to each session's total.
- **Backward pressure earns no work.** If no reading has ever shown forward torque or a step backward, no stroke has positive work. The noise of a rest breaks that condition, so on a real ride it's the rule about each step, below, that applies.
- **Pedaling gives strokes.** A spell of it within one session has a whole-turn stroke for each turn, give or take one in all.
- **A session with no gaps was read throughout, from the meter's first reading on.** By the host's clock, each of its readings came within 40 ms of the one before, and its last poll within 40 ms of the latest.
- **Each standing start is timed.** One that's handed over with a course set has exactly one effort, which is handed over by the end of its session. There's no other effort, and no split outside one.
- **The splits add up.** They come in order, each beginning just where the last ended, and their work, distance and angle add up exactly to their effort's. A finished split reports the course's split length, and a finished effort has all the course's splits. An effort that's cut short ends with its last stroke, and has exactly the work of its strokes.

The next five also need the host's clock never to have gone back.

- **Losses are marked.** A stroke, split or effort that's called complete never overlaps a sample that's missing by either chip's own stamps, or over 40 ms without a reading.
- **Waiting and rocking aren't timed.** If the crank is still for 0.15 s, and the meter doesn't take it to be riding, the standing start that follows has less than 50 ms of that pause and nothing from before it. After 0.6 s of stillness it's never taken to be riding. If it's still from the first reading on, less than 50 ms of that wait is in any stroke.
- **A rest leads to a standing start.** After 0.6 s of stillness and any rocking, one is reported no later than the first whole turn forward. That's unless the signal is lost, the session ends, the crank goes back by 0.07° or more while it's taken to be riding, or that riding begins by going over 90° behind the furthest that the crank has ever been.
- **A standing start has no roll back in it.** Within one, the crank never goes back by more than 0.2°, plus 1.3° for each second that this takes.
- **A start isn't timed from mid-pedaling.** None begins once the crank has been pedaled for two readings, for as long as that goes on.

These are proved of the meter's inner parts, and not of its calls:
- A step forward against a mean of over 0.01 N·m is negative work.
- From when the meter finds that the crank has left its rest until it calls a stop, each step's work goes into the strokes exactly once, unless the step is too long or too fast to bridge. Only what it took for riding is reported as a standing start.
- If both chips' stamps show a gap before a reading, then whatever the host's clock says, it's counted, gets no work, and ends any stroke and any effort.
- A chip isn't taken to be out of step if its timer is within 2%, the host's time is right to half a millisecond, and the two latches are at most a second apart.
- Given the same decoded samples and calls, a course changes no stroke, total, zero or slope. A request changes none of those, nor any split or effort, until it's done. The earlier zeros have no say in whether it's done.

`poll`, `finish` and `request_zero` are proved to end and not to allocate, on a board that replays any bytes and with closures that do nothing. No index or sum in the meter can fail, apart from the counts of strokes and gaps. It panics on purpose if a total passes 9 TJ, or if a power, a cadence or an effort's angle doesn't fit in an Int.

## What's only tested
The proofs begin with decoded frames, and don't say that any frame is accepted. So a meter that dropped every sample would keep all those rules. The rest is only tested, and that includes these things:
- **Accuracy.** On the simulator, a 644 W sprint is read to within 0.4 W at any clock error, a steady torque to about 0.001 N·m with any label, and a noisy standing start's power to about 2%.
- **Readings.** Good frames are decoded and become readings with the right time and angle, even on a millisecond clock. A course or a request doesn't change how the chips are read.
- **Zeros.** A rest does give a zero, and a wrong zero does give way. A slope is learned from a search's coldest and warmest rests, and corrects the power. A zero's temperature is that of its readings, which the proved rules about degrees Celsius take on trust.
- **Requests.** One that's made at rest is done, and its zero is exactly the mean. It waits the whole 2 seconds for a first answer, and fails promptly if a chip queues nothing or its first sample is lost. An earlier loss doesn't fail it, with one exception that NOTES.md gives.
- **Starts.** The limits of 3°, 10°, 90° and 70 ms are kept, from wherever the crank last rested, and so are those on a creep and a crawl. Tests also cover short rests, rocks with no pause, sessions that end among rocks, and riding backward.
- **Efforts.** Their distances and angles are what the crank really turned, and a split ends just when its line is first reached, with its share of that step's work. Their endings, peak torques and best strokes are right.
- **Losses.** Whatever has no loss is called complete, and each gap is counted as NOTES.md says, while nothing else is. Tests also cover what else happens once the host's clock has gone back.
- **Size.** The state fits in 768 bytes.

## The chips
Both are invented. Each has a 32-bit timer that's within 2% of its rate, and stamps its samples with it. Each queues 64 samples, and drops new ones when it's full. One shared line makes both latch their timer and the size of their queue. Numbers are little-endian, and every frame ends with its CRC-16/MODBUS.

| Frame | Timer | Samples | Fields before the CRC |
|-|-|-|-|
| Status, of either chip | | | timer u32, samples queued u8 |
| Strain | 51,200 Hz | 200 a second | stamp u32, bending i24, force along the crank i16 in 0.1 N, temperature i16 in 0.01 °C |
| Angle | 32,768 Hz | 256 a second | stamp u32, then a u16 with 14 bits of angle below two fault bits |

Forward is positive for both bending and angle. The strain chip works from -40 to 125 °C. Its zero stays within 5 N·m of the factory's, and moves by at most 0.1 N·m a degree. The force along the crank is trimmed at the factory, and is only there to show a rider who stands on a vertical crank.

## Working on it
NOTES.md has the rest of the meter's rules. `stet test` runs the tests, and `stet prove --thorough` checks the proofs. A poll begins in crank.stet, and pipeline.stet passes its samples through the parts in core/. The workings of the proofs are in core/proofs/, and the tests of the whole meter are in tests/.

To see a longer ride, from the gate to a stop, run `stet build demo/main.stet -o tmp/demo && tmp/demo`. bench/main.stet, built in the same way, puts three hours of riding (4.9 million samples) through the meter, which took about 0.2 seconds on one x86-64 core.
