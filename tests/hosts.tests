// Runs the meter on hosts whose clocks are coarse, unsteady or set back.
import random
import crank/board { Chip }
import crank/simulator { Flaws, Truth }
import ./rig { Rig, half_laps, is_near }

// The host's time is the true time, rounded to the nearest millisecond.
fn run_in_milliseconds(edit rig: Rig, until: F64, ride: fn(F64) -> Truth, interval: Size = 990) {
  while rig.seconds() < until {
    rig.bike.run(interval, ride)
    rig.host.ahead = (rig.bike.now + 500) / 1000 * 1000 - rig.bike.now
    rig.poll()
  }
}

// The crank is still and unloaded until this moment, and then turns at 120 rpm with 50 N·m.
fn riding_from(start: F64, seconds: F64) -> Truth {
  if seconds < start { Truth {} } else { Truth { turns: 2.0 * (seconds - start), torque: 50.0 } }
}

test "a host with a millisecond clock that polls every 990 µs loses nothing" {
  var rig = Rig(Flaws { zero_error: 2.0 }, course: half_laps)
  run_in_milliseconds(edit rig, 120.0, seconds => riding_from(60.0, seconds))
  _ = rig.finish()
  expect rig.faults.size == 0 and rig.meter.dropped_samples == 0
  expect rig.meter.zero() is some(zero) and is_near(zero.raw_torque, 2000, 10)
  expect rig.strokes.size == 120 and rig.strokes.all(stroke => stroke.is_complete)
  expect is_near(rig.strokes[5].milliwatts(), 628_000, 2000)
}

test "and its request for a zero is done" {
  var rig = Rig(Flaws { zero_error: 2.0 }, course: half_laps)
  run_in_milliseconds(edit rig, 10.0, _ => Truth {})
  rig.meter.request_zero()
  run_in_milliseconds(edit rig, 11.099, _ => Truth {})
  expect rig.meter.zero_request() == :done
}

// How a host's time can be out by half a millisecond. The last two can run backward.
type Blur = rounded | anywhere | at_limits

fn Blur.error_at(self, now: Int, edit rng: random.Rng) -> Int {
  match self {
    :rounded => (now + 500) / 1000 * 1000 - now
    :anywhere => rng.below(1001) - 500
    :at_limits => [-500, -499, 499, 500][rng.below(4)]
  }
}

// The time between polls is drawn afresh for each, from a range of microseconds.
table Polling | least: Int | most: Int {
  flat_out    | 1          | 100
  brisk       | 1          | 2000
  each_tick   | 900        | 1100
  slow        | 1          | 200_000
}

fn run_blurred(
  edit rig: Rig,
  until: F64,
  blur: Blur,
  polling: Polling,
  edit rng: random.Rng,
  ride: fn(F64) -> Truth,
) {
  while rig.seconds() < until {
    rig.bike.run(polling.least + rng.below(polling.most - polling.least + 1), ride)
    rig.host.ahead = 1000 + blur.error_at(rig.bike.now, edit rng)
    rig.poll()
  }
}

type PartsPerMillion = Int where -20_000 <= it <= 20_000

fn loses_nothing(flaws: Flaws, blur: Blur, polling: Polling, seed: Int) {
  var rig = Rig(flaws, seed, course: half_laps, ahead: 1000), rng = random.new(seed)
  rig.meter.request_zero()
  run_blurred(edit rig, 3.7, blur, polling, edit rng, seconds => riding_from(1.1, seconds))
  expect rig.faults == [] and rig.meter.dropped_samples == 0
  expect rig.meter.zero_request() == :done
  expect rig.strokes.size == 5 and rig.strokes.all(stroke => stroke.is_complete)
  expect rig.strokes[1..].all(stroke => is_near(stroke.microjoules, 314_159_000, 200_000))
  expect rig.finish().gaps == 0
}

test "a host that's right to half a millisecond loses nothing, however it polls" (
  strain_error: PartsPerMillion,
  angle_error: PartsPerMillion,
  blur: Blur,
  polling: Polling,
  seed: Int,
) {
  flaws = Flaws {
    strain_clock_error: F64(strain_error) / 1e6,
    angle_clock_error: F64(angle_error) / 1e6,
  }

  loses_nothing(flaws, blur, polling, seed)
}

// With these errors, there's least time to spare between an angle sample and a strain sample.
test "nor does it with both chips at the ends of their 2%" {
  error = each(0.02, -0.02)
  flaws = Flaws { strain_clock_error: error, angle_clock_error: -error }
  loses_nothing(flaws, each(Blur.all), each(Polling.all), seed: 1)
}

test "such a host still notices a chip's reset, and which chip it was" (
  chip: Chip,
  blur: Blur,
  polling: Polling,
  seed: Int,
) {
  var rig = Rig(seed: seed, course: half_laps, ahead: 1000, may_fail: true), rng = random.new(seed)
  run_blurred(edit rig, 0.1, blur, polling, edit rng, _ => Truth {})
  rig.bike.reset(chip)
  run_blurred(edit rig, 0.5, blur, polling, edit rng, _ => Truth {})
  expect rig.faults == [:out_of_step(chip)]
}

// The crank sets off at 1 second, speeds up evenly to 200 rpm at 6, and holds that.
fn sprint(seconds: F64) -> Truth {
  speeding = (seconds - 1.0).clamp(0.0, 5.0)
  Truth { turns: speeding.powi(2) / 3.0 + max(seconds - 6.0, 0.0) * 10.0 / 3.0, torque: 50.0 }
}

test "a gap ends the stroke and the effort, though the host's clock is set back by most of it" {
  (interval, step) = each((200_000, 170_000), (50_000, 30_000))
  var rig = Rig(course: half_laps, may_fail: true)
  rig.run_until(8.0, sprint, interval)
  rig.host.ahead -= step
  rig.run_until(16.0, sprint, interval)
  expect rig.finish().gaps == 1
  expect rig.times.efforts.map(effort => (effort.ending, effort.is_complete))
    == [(:signal_lost, false)]
  effort = rig.times.efforts[0]
  expect is_near(effort.ended_at, 8_000_000, 10_000) and is_near(effort.millimeters, 120_000, 200)

  cut = rig.strokes.find_where(stroke => stroke.ending == :signal_lost) else panic("one was cut")
  expect rig.strokes[cut].ended_at == effort.ended_at
  expect not rig.strokes[cut].is_complete and not rig.strokes[cut + 1].is_complete
}

// In microseconds. A poll may or may not notice a slight step.
type Slight = Int where 0 <= it <= 15_000
type Large = Int where 15_000 <= it <= 400_000
type Step = slight(Slight) | large(Large)

fn Step.micros(self) -> Int {
  match self {
    :slight(micros) => micros
    :large(micros) => micros
  }
}

// The gauge is overloaded for this long, so the readings stop for a little longer.
type Overload = Int where 42_000 <= it <= 120_000
type Interval = Int where 1000 <= it <= 200_000
type Percent = Int where 0 <= it < 100

// The clock is set back this far into the gap, at each of this many polls.
data SetBack { step: Step, after: Percent, polls: Int where 1 <= it <= 3 }

// Rides a sprint with a gap from 2.5 seconds on, for as long as the overload lasts.
fn ride_into_gap(edit rig: Rig, overload: Overload, set_back: SetBack, interval: Interval) {
  gap_end = 2.5 + F64(overload) / 1e6
  stepped_after = 2.5 + F64(overload * set_back.after) / 1e8
  rig.run_until(2.5, sprint)
  var steps = 0
  while rig.seconds() < gap_end {
    rig.bike.run(interval, seconds => Truth {
      ..sprint(seconds),
      torque: if seconds < gap_end { 900.0 } else { 50.0 },
    })

    if rig.seconds() > stepped_after and steps < set_back.polls {
      rig.host.ahead -= set_back.step.micros()
      steps += 1
    }

    rig.poll()
  }
}

test "however the clock is set back in a gap, no stroke or effort goes on through it" (
  overload: Overload,
  set_back: SetBack,
  interval: Interval,
  is_ended_in_gap: Bool,
  seed: Int,
) {
  var rig = Rig(seed: seed, course: half_laps, ahead: 2_000_000, may_fail: true)
  ride_into_gap(edit rig, overload, set_back, if is_ended_in_gap { 2000 } else { interval })
  if not is_ended_in_gap { rig.run_until(3.5, sprint) }
  expect rig.finish().gaps == 1

  // The crank had made three quarters of a turn, which is 236 J.
  start = rig.strokes[0]
  expect (start.ending, start.is_complete) == (:signal_lost, false)
  expect is_near(start.ended_at, 4_495_000, 5000)
    and is_near(start.microjoules, 234_000_000, 2_000_000)
  expect rig.times.efforts.map(effort => (effort.ending, effort.ended_at, effort.microjoules))
    == [(:signal_lost, start.ended_at, start.microjoules)]
  expect rig.strokes.size == 1 or not rig.strokes[1].is_complete
}
