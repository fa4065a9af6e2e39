# crank
A power meter for a track bike's crank, as a Stet package. It reads a strain chip and an angle sensor that run on different clocks, pairs their samples, and reports the work and power of each stroke, including standing starts. Given a course, it also times each effort from its standing start, with splits. A track bike can't coast, so it learns its zero and its temperature correction only while the crank is still and unloaded, by itself or on request. It uses fixed point, no heap and at most 768 bytes of state.

## Using it
Add the package with `stet add PATH track/crank`. This program runs it on the simulated crank that comes with it:

```stet
import track/crank { Calibration, Meter }
import track/crank/board { Board }
import track/crank/simulator { Crank, Truth }

fn main() {
  var bike = Crank()
  var meter = Meter(Calibration { factory_zero: -41_250, micronewton_meters_per_count: 100 })

  for _ in 0..32 {
    bike.run(50_000, seconds => Truth { turns: 2.0 * seconds, torque: 50.0 })
    with Board = edit bike {
      meter.poll(print_power) catch fault { Log.line("{fault}") }
    }
  }

  session = meter.finish(print_power)
  Console.print("{session.microjoules / 1_000_000} J")
}

fn print_power(stroke: crank.Stroke) {
  Console.print("{stroke.milliwatts() / 1000} W{if stroke.is_complete { "" } else { ", incomplete" }}")
}
```

It prints `628 W` for each of three turns and for the part of a fourth, and then `967 J`. On real hardware, provide the two operations of `Board` (board.stet) in place of the simulator. The time that `latch` returns should be right to half a millisecond, so a clock that counts whole milliseconds will do, however often you poll.

| Call | What it does |
|-|-|
| `Meter(calibration, slope = 0)` | Makes a meter from the numbers on the crank's label, and any slope that you saved. |
| `set_course(course)` | Sets the course, or clears it if given `none`. A new meter has none, and one that's set lasts across sessions. |
| `poll(on_stroke, on_timed = ignore)` | Reads both chips, and hands over each stroke, split and effort that has ended. Call it at least every 200 ms. If it fails, go on polling. |
| `finish(on_stroke, on_timed = ignore)` | Hands over the unfinished stroke, split and effort, returns the session's totals and begins a new session. |
| `session()` | The totals so far, without a stroke or a gap that's still under way. |
| `zero()` | The latest zero, or none while the factory's is still in use. |
| `request_zero()` | Asks for a zero from the next second's readings. See [Zeroing on request](#zeroing-on-request). |
| `zero_request()` | How the latest request stands: `none_made`, `under_way`, `done` or `failed`. |
| `slope()` | The temperature correction that it has learned. |
| `dropped_samples` | How many samples were unreadable, damaged or out of range. |

A `Stroke` is one whole turn from wherever the crank set off, unless its `ending` says that it was cut short. It has `microjoules`, `milliwatts()`, `millirpm()`, its times on the host's clock, `is_standing_start` and `is_complete`. Its work is torque times the angle turned, as the one gauge measures it, and isn't doubled for the other leg.

A `Session` has `microjoules`, and counts its `strokes`, `incomplete_strokes` and `gaps`. A gap is over 40 ms with no reading, for any cause, whether the crank was moving or at rest, and even if the host's clock was set back. It gets no work, and ends the stroke and the effort as `signal_lost`. Whole turns can be lost in one with no stroke to show for them, so **a total is only whole if `gaps` and `incomplete_strokes` are both 0.** A gap counts once in the session where readings resume, and once in each that ends when it has already lasted over 40 ms. A session ends at its last poll, and the time before the meter's first reading is no gap.

The meter zeroes itself if the bike is left still with nothing on the pedals. That takes a little over 4 seconds, or rarely 8, and `zero()` then has a new time. Two such rests at least 5 °C apart teach it the temperature correction, if the crank is within 5° of the same angle for both, and for any zero between them. The pedal's weight would otherwise pass for drift. Until then, it keeps the slope that it has.

**A light, perfectly steady load may be taken for drift,** since no gauge can tell the two apart. If it leaves the gauge within the 5 N·m that the chip can drift from its factory zero, and is held for 4 seconds without a tremor, it may become the zero. That's a load of up to 10 N·m on a chip that has drifted the other way. Just after a real zero, only about 0.5 N·m can, unless a zero is requested.

Two rules can keep a real rest from giving a zero, with no warning:
- **Of two zeros that disagree, the meter trusts the earlier.** So a wrong one shuts out real ones for 20 minutes for each N·m that it's out by, beyond the first 0.5, and for less if the temperature changes. That's 50 minutes for a load of 3 N·m at switch-on, in which 644 W reads as 606 W, and a little over three hours at worst. **The cure is to call `request_zero()`** with nothing on the pedals.
- **Any reading over 5 N·m from the label's zero is a press.** So a chip that has drifted to within its noise of that limit may never zero, and its power stays out by that drift. With the simulator's 0.03 N·m of noise, one at 4.96 N·m zeroes and one at 4.98 doesn't. A request has the same limit.

demo/main.stet rides a whole effort, from the gate to a stop: `stet build demo/main.stet -o tmp/demo && tmp/demo`. bench/main.stet, built in the same way, puts three hours of riding (4.9 million samples) through the meter, with no course and then as one effort of 1,000 splits. Each took about 0.2 seconds on one x86-64 core.

## Zeroing on request
For a zero button, call `request_zero()` at any time, and go on polling until `zero_request()` is no longer `under_way`. Here a load at switch-on gives a wrong zero, and a request cures it:

```stet
import track/crank { Calibration, Meter }
import track/crank/board { Board }
import track/crank/simulator { Crank, Truth }

fn main() {
  var bike = Crank()
  var meter = Meter(Calibration { factory_zero: -41_250, micronewton_meters_per_count: 100 })

  for _ in 0..200 { poll(edit meter, edit bike) }
  print_zero(meter)

  meter.request_zero()
  while meter.zero_request() == :under_way { poll(edit meter, edit bike) }
  print_zero(meter)
}

// A load of 3 N·m lies on the pedal for the first 5 seconds.
fn poll(edit meter: Meter, edit bike: Crank) {
  bike.run(50_000, seconds => Truth { torque: if seconds < 5.0 { 3.0 } else { 0.0 } })
  with Board = edit bike {
    meter.poll(_ => {}) catch fault { Log.line("{fault}") }
  }
}

fn print_zero(meter: Meter) {
  if meter.zero() is some(zero) {
    Console.print("{meter.zero_request()}: {(F64(zero.raw_torque) / 1000.0).to_fixed(1)} N·m")
  }
}
```

It prints `none_made: 3.0 N·m` and then `done: 0.0 N·m`.

The meter takes its next 200 readings, which is one second. Their mean torque and temperature become its zero, with the time of the last, however far that is from any earlier zero. The earlier zeros are then forgotten, and later ones are judged against this one and those after it. The slope is kept, and a new search for it begins. The session, the course and the work already counted stay as they are, and the meter goes on zeroing by itself.

A request fails, changes nothing and isn't tried again if any of these is so:
- **a sample goes missing** while it's under way. A chip that answers but queues nothing fails it within 10 ms, or at the first poll after that.
- **the chips have never answered,** and still haven't 2 seconds after the first poll that follows the request.
- **the crank isn't still and unloaded.** That's so if it turns over a quarter of a degree, the torque varies by over 0.2 N·m, or a reading is over 5 N·m from the label's zero or has over 15 N along the crank. So a rider who asks while pressing at the gate, or while riding, keeps the zero that they have.

`done` and `failed` stay until the next request. Asking while one is under way starts it afresh, and ending a session doesn't affect it. A request always ends, so long as you go on polling and the host's clock runs.

**Take everything off the pedals first.** A light, steady load that's within those limits becomes the zero, and then shuts out real ones until you ask again.

## Standing starts
A standing start is timed from when the crank sets off forward for good. That's right to within 70 ms, if the start is at least as brisk as one that speeds up evenly and makes its first turn in 2.5 seconds. What comes before it depends on how far the crank goes from where it rested.

| It goes | That's | It's reported |
|-|-|-|
| Up to 3° | a wobble | In no stroke. |
| Over 3°, and up to 10° forward or 90° back | a rock | In a stroke that ends as `stopped`, no later than the start begins. That stroke isn't a standing start, and its work counts in the total. |
| Beyond 10° forward | riding | As the beginning of a standing start, unless the crank then turns back before that stroke ends. |
| Beyond 90° back | riding | In ordinary strokes. There's no standing start until the crank has rested again. |

A wobble or a rock isn't part of the start if the crank then reverses to go forward, or is still for at least 0.15 s. After a shorter pause, a forward one may be. The sensor's noise blurs these angles by about 0.1°.

**A steady creep forward of up to 2° a second is part of the wait,** however long it lasts, and ends a wobble or a rock as stillness does. From 6° a second the crank is moving, and such a crawl is never a stop. A speed between those may count as either.

A crank that doesn't move for 0.6 s has rested there, whatever it did before. Any riding has then stopped, the angles above are measured from there, and the next start is timed in the same way. **A shorter halt may be missed,** and so may a rest during which the crank keeps swaying. Two efforts can then be joined into one.

## Timing an effort
On a bike that can't coast, the crank's angle gives the distance. This times a standing lap of 250 m, in two halves:

```stet
import track/crank { Calibration, Course, Meter, Timed }
import track/crank/board { Board }
import track/crank/simulator { Crank, Truth }

fn main() {
  var bike = Crank()
  var meter = Meter(Calibration { factory_zero: -41_250, micronewton_meters_per_count: 100 })
  meter.set_course(Course { rollout: 8000, split_length: 125_000, splits: 2 })

  for _ in 0..320 {
    bike.run(50_000, standing_lap)
    with Board = edit bike {
      meter.poll(_ => {}, print_time) catch fault { Log.line("{fault}") }
    }
  }

  _ = meter.finish(_ => {}, print_time)
}

// The gun is at 1 second.
fn standing_lap(seconds: F64) -> Truth {
  Truth { turns: (max(seconds - 1.0, 0.0) / 2.5).powi(2), torque: 100.0 }
}

fn print_time(timed: Timed) {
  match timed {
    :split(split) => {
      time = Duration.from_ms((split.ended_at - split.started_at) / 1000)
      Console.print("split {split.number}: {time} at {split.milliwatts() / 1000} W")
    }
    :effort(effort) => {
      warning = if effort.is_complete { "" } else { ", incomplete" }
      Console.print("{effort.millimeters / 1000} m, {effort.ending}{warning}")
    }
  }
}
```

It prints:

```
split 1: 9.904s at 991 W
split 2: 4.093s at 2398 W
250 m, finished
```

| A `Course` has | Its type | Its limits |
|-|-|-|
| `rollout`, the distance for each crank turn | `Rollout` | 2,000 to 12,000 mm |
| `split_length` | `SplitLength` | 15,000 to 1,000,000 mm |
| `splits` | `SplitCount` | 1 to 1,000 |

No `Course` can hold anything else. For a number from outside, use `Rollout.of(n)` and the like, which return none if it's out of range.

Each standing start begins an effort at its own start, if a course is set when that stroke is handed over. The effort keeps that course. Its distance is the crank's net turning times the rollout, and its lines are at whole multiples of the split's length. A split ends when its line is first reached, between readings if need be, so going back and crossing it again ends nothing.

The effort is `finished` at the last line. If it's cut short, it ends where the strokes do, as `stopped`, `signal_lost` or `session_ended`. The part of a split that's done is then handed over too, unless it took no time. Splits come in order, and the effort after its last.

A `Split` has its `number` from 1, `started_at` and `ended_at` on the host's clock, `millimeters`, `angle`, `microjoules`, `milliwatts()`, `millirpm()`, `ending` and `is_complete`. Its `peak_torque` is its highest corrected reading, in mN·m, and may be negative. It's incomplete if a missing sample touches it, or if it ends with the signal lost.

An `Effort` has the same for the whole, with its count of `splits` in place of a number. Its `most_powerful` and `fastest` strokes are from the complete whole turns forward that lie wholly inside it. The earliest wins a tie, and there may be none.

There are two limits:
- **There are no flying efforts.** Only a standing start begins one.
- **A first split is only as exact as the start's timing,** which is 70 ms for a brisk start (see above). The same goes for the effort's time, and for the mean power and cadence of both. Each is timed from when the crank moves, and not from the gun.

## The chips
Both are invented. Each has a 32-bit timer that's within 2% of its rate, and stamps its samples with it. Each queues 64 samples, and drops new ones when it's full. One shared line makes both latch their timer and the size of their queue. Numbers are little-endian, and every frame ends with its CRC-16/MODBUS.

| Frame | Timer | Samples | Fields before the CRC |
|-|-|-|-|
| Status, of either chip | | | timer u32, samples queued u8 |
| Strain | 51,200 Hz | 200 a second | stamp u32, bending i24, force along the crank i16 in 0.1 N, temperature i16 in 0.01 °C |
| Angle | 32,768 Hz | 256 a second | stamp u32, then a u16 with 14 bits of angle below two fault bits |

Forward is positive for both bending and angle. The strain chip works from -40 to 125 °C. Its zero stays within 5 N·m of the factory's, and moves by at most 0.1 N·m a degree. The force along the crank is trimmed at the factory, and is only there to show a rider who stands on a vertical crank.

## What's proved
These hold of what `poll`, `finish`, `zero`, `slope` and `zero_request` give you, with any label, whatever the chips send, whichever polls fail and whenever zeros are requested. A *reading* is a strain sample that has been decoded and paired with its angle. The crank is *still* while its readings stay within less than three of the sensor's steps (0.07°), which allows for noise. It's *pedaled* while each reading gains at least that much (2.2 rpm if none is lost), at 1 to 600 rpm and with no gap of over 40 ms.

- **Readings are what the chips sent.** Each has its strain sample's torque, converted by your label, and an angle between those of the angle samples beside it. Strokes are made from just those readings, corrected by the zero and the slope that had been learned by then.
- **Pressing at the gate never zeroes it.** A press is a reading over 5 N·m from the label's zero, or with over 15 N along the crank. After one, the meter learns nothing by itself for 800 readings (4 seconds), or on request for 200 (1 second).
- **A lighter load can only move the zero slowly, unless it's the first zero or a requested one.** Those two can be anywhere within the 5 N·m. Any other is held close to every earlier zero, back to the latest that was requested. The limit is 0.5 N·m, plus 3 N·m an hour, plus 0.1 N·m for each degree that the temperature has risen or fallen from zero to zero.
- **It learns only at rest.** The zero and the slope change only after 800 readings in a row, or a request's 200, with no sample of either chip missing between them. Their angles are within a quarter of a degree of the first, and their torques are within 0.2 N·m of each other and of the new zero.
- **A request starts afresh.** It's reported as done if and only if it has given a zero, which it can do only with the 200th reading after it was made. By that reading it's either done or failed, and it stays so until the next request. Once it's done, the slope is kept, and no earlier zero can shut out a later one or go into a new slope. A meter that's never asked takes no zero in this way.
- **A request always ends.** By the host's clock, no poll leaves it under way 4 seconds or more after the first poll that followed it, or 2 seconds if the chips have never answered.
- **Rests at different angles make no slope.** Whenever the slope changes, it's to the one between two zeros that were taken at least 5 °C apart, and at crank angles within 10° of each other. It's never steeper than the chip can be.
- **The strokes add up.** The work of the strokes that are handed over adds up exactly to each session's total.
- **Each standing start is timed.** One that's handed over with a course set has exactly one effort, which is handed over by the end of its session. There's no other effort, and no split outside one.
- **The splits add up.** An effort's splits come before it, numbered from 1. The first begins with the standing start, each of the others just where the last ended, and the effort ends with the last. Their work, distance and angle add up exactly to the effort's. A finished split reports exactly the course's split length, and a finished effort has all the course's splits. An effort that's cut short ends with its last stroke, and has exactly the work of its strokes. That the distances and angles are what the crank really turned is only tested.
- **A session with no gaps was read throughout, from the meter's first reading on.** If `finish` reports none, then by the host's clock each of the session's readings came within 40 ms of the one before, and its last poll within 40 ms of the latest. A meter that has never had a reading reports no gaps either.
- **Backward pressure is negative.** If no reading has ever shown forward torque or a step backward, no stroke has positive work. The noise of a rest is enough to break that condition, so on a real ride it's the rule about each step, below, that applies.
- **Pedaling gives strokes.** Whatever went before, a spell of pedaling within one session has a whole-turn stroke for each turn, give or take one in all.

The next five also need the host's clock never to have gone back. It's proved that the readings' times then never go back either.

- **Gaps are marked.** A stroke, split or effort that's called complete never overlaps a sample that's missing by either chip's own stamps, or over 40 ms without a reading.
- **Waiting and rocking aren't timed.** If the crank is still for 0.15 s, and the meter doesn't take it to be riding, the standing start that follows has less than 50 ms of that pause and nothing from before it. After 0.6 s of stillness it's never taken to be riding. If it's still from the first reading on, less than 50 ms of that wait is in a stroke of any kind.
- **A rest leads to a standing start.** After 0.6 s of stillness and any rocking, a standing start is reported no later than the first whole turn forward, even through the sensor's noise in a halt. That's unless:
  - the signal is lost, or the session ends
  - the crank goes back by 0.07° or more while the meter takes it to be riding
  - that riding begins with a step backward, over 90° behind the furthest that the crank has ever been
- **A standing start has no roll back in it.** From any of its readings to a later one, the crank never goes back by more than 0.2°, plus 1.3° for each second between them. That leaves room for noise, and for a creep that counts as still.
- **A start isn't timed from mid-pedaling.** None begins once the crank has been pedaled for two readings, for as long as that goes on.

These are proved of the inner parts:
- If both chips' stamps put a reading over 40 ms after the last, then whatever the host's clock says, that's counted as a gap and gets no work. It ends any stroke and any effort with the signal lost.
- A chip isn't taken to be out of step if its timer is within 2%, the host's time is right to half a millisecond, and the two latches are at most a second apart.
- A step forward against a mean of over 0.01 N·m is negative work.
- From when the meter finds that the crank has left its rest until it calls a stop, each step's work goes into the strokes exactly once, through a rock and into its start, unless the step is too long or too fast to bridge. Only what it took for riding is reported as a standing start.
- A course changes nothing else. Given the same decoded samples and ends of sessions, the strokes, totals, zero and slope are the same, whatever courses are set and whenever.
- A request changes nothing until it's done, so one that fails changes nothing at all. Given the same decoded samples, courses and ends of sessions, the strokes, totals, splits, efforts, zero and slope are until then those of a meter that's never asked. The earlier zeros have no say in whether it's done.

`poll`, `finish` and `request_zero` end and don't allocate, given a board and closures that do the same. No index or sum in the meter can fail, apart from the counts of strokes and gaps. A few things are checked at run time: it panics on purpose if a total passes 9 TJ, or if a power, a cadence or an effort's angle doesn't fit in an Int.

The rules are written out in core/history.stet, core/tracks.stet and core/sheets.stet, and proved.stet ties them to the meter's calls.

## What's only tested
The proofs begin with decoded frames, and don't say that any frame is accepted. So a meter that dropped every sample would keep all those rules. These are only tested:
- decoding, and that good frames do become readings, even on a host with a millisecond clock
- that a sample's time on the host's clock is right, and so is its angle between the two beside it
- that a zero's temperature is that of its readings. The rules above that count degrees Celsius go by the temperature that each zero reports
- that a rest does give a zero, that a wrong zero gives way, that a slope is learned, that it's from the coldest and warmest rests of a search, and the arithmetic that corrects for temperature
- that a request at rest does get done, and that its zero is exactly the mean
- that a request fails within 10 ms if a chip queues nothing, that it waits the whole 2 seconds for a first answer, that it fails if a sample goes missing before its first reading, and that a sample lost before the request doesn't fail it
- that a split ends at the moment when its line is first reached, how that step's work is shared, and which ending a split or an effort has if it's cut short
- peak torques, and an effort's most powerful stroke and its fastest
- that a course or a request doesn't change how `poll` reads the chips
- that strokes, splits and efforts with no loss are called complete, and that each gap is counted just once and nothing else is
- what else happens once the host's clock has gone back, including a session that ends in a gap which that hides. If a session ends while no status can be read, a step back that's shorter than the time between polls can't be seen, and may hide one
- the limits of 3°, 10°, 90° and 70 ms, and so which movements are taken for riding. That includes a rock that reverses with no pause, one that spans two sessions, and the first slow moments of a start
- that a creep of up to 2° a second isn't timed, and that a crawl of 6° a second is no stop
- that those angles are measured from where the crank was last still for 0.6 s
- that a start is a standing start after a rest of under 0.6 s, or when a session ends just after a rock
- that no standing start follows riding backward until the crank has rested
- the size of the state
- accuracy, including a step's work, `milliwatts` and `millirpm`. On the simulator, a 644 W sprint is read to within 0.4 W at any clock error, a steady torque to about 0.001 N·m with any label, and a noisy standing start's power to about 2%

It has never been run on real hardware. NOTES.md has the rest of its rules.
