// Runs the meter on hosts whose clocks are coarse, unsteady or set back.
import crank { Session }
import random
import crank/board { Chip }
import crank/simulator { Crank, Flaws, Truth }
import ./rides { is_sprint_power, sprint, steady_lap }
import ./rig { PartsPerMillion, Rig, clock_errors, half_laps, is_near }

// The host's time is the true time, rounded to the nearest millisecond.
fn run_in_milliseconds(edit rig: Rig, until: F64, ride: fn(F64) -> Truth, interval: Size = 990) {
  while rig.seconds() < until {
    rig.bike.run(interval, ride)
    rig.host.ahead = (rig.bike.now + 500) / 1000 * 1000 - rig.bike.now
    rig.poll()
  }
}

// The crank is still and unloaded until this moment, and then turns at 120 rpm with 50 N·m.
fn riding_from(start: F64, seconds: F64) -> Truth {
  if seconds < start { Truth {} } else { Truth { turns: 2.0 * (seconds - start), torque: 50.0 } }
}

test "a host with a millisecond clock that polls every 990 µs loses nothing" {
  var rig = Rig(Flaws { zero_error: 2.0 }, course: half_laps)
  run_in_milliseconds(edit rig, 120.0, seconds => riding_from(60.0, seconds))
  _ = rig.finish()
  expect rig.faults.size == 0 and rig.meter.dropped_samples == 0
  expect rig.meter.zero() is some(zero) and is_near(zero.raw_torque, 2000, 10)
  expect rig.strokes.size == 120 and rig.strokes.all(stroke => stroke.is_complete)
  expect is_near(rig.strokes[5].milliwatts(), 628_000, 2000)
}

test "and its request for a zero is done" {
  var rig = Rig(Flaws { zero_error: 2.0 }, course: half_laps)
  run_in_milliseconds(edit rig, 10.0, _ => Truth {})
  rig.meter.request_zero()
  run_in_milliseconds(edit rig, 11.099, _ => Truth {})
  expect rig.meter.zero_request() == :done
}

// How a host's time can be out by half a millisecond. The last two can run backward.
type Blur = rounded | anywhere | at_limits

fn Blur.error_at(self, now: Int, edit rng: random.Rng) -> Int {
  match self {
    :rounded => (now + 500) / 1000 * 1000 - now
    :anywhere => rng.below(1001) - 500
    :at_limits => [-500, -499, 499, 500][rng.below(4)]
  }
}

// The time between polls is drawn afresh for each, from a range of microseconds.
table Polling | least: Int | most: Int {
  flat_out    | 1          | 100
  brisk       | 1          | 2000
  each_tick   | 900        | 1100
  slow        | 1          | 200_000
}

fn run_blurred(
  edit rig: Rig,
  until: F64,
  blur: Blur,
  polling: Polling,
  edit rng: random.Rng,
  ride: fn(F64) -> Truth,
) {
  while rig.seconds() < until {
    rig.bike.run(polling.least + rng.below(polling.most - polling.least + 1), ride)
    rig.host.ahead = 1000 + blur.error_at(rig.bike.now, edit rng)
    rig.poll()
  }
}

fn loses_nothing(flaws: Flaws, blur: Blur, polling: Polling, seed: Int) {
  var rig = Rig(flaws, seed, course: half_laps, ahead: 1000), rng = random.new(seed)
  rig.meter.request_zero()
  run_blurred(edit rig, 3.7, blur, polling, edit rng, seconds => riding_from(1.1, seconds))
  expect rig.faults == [] and rig.meter.dropped_samples == 0
  expect rig.meter.zero_request() == :done
  expect rig.strokes.size == 5 and rig.strokes.all(stroke => stroke.is_complete)
  expect rig.strokes[1..].all(stroke => is_near(stroke.microjoules, 314_159_000, 200_000))
  expect rig.finish().gaps == 0
}

test "a host that's right to half a millisecond loses nothing, however it polls" (
  strain_error: PartsPerMillion,
  angle_error: PartsPerMillion,
  blur: Blur,
  polling: Polling,
  seed: Int,
) {
  flaws = clock_errors(strain_error, angle_error)
  loses_nothing(flaws, blur, polling, seed)
}

// With these errors, there's least time to spare between an angle sample and a strain sample.
test "nor does it with both chips at the ends of their 2%" {
  error = each(0.02, -0.02)
  flaws = Flaws { strain_clock_error: error, angle_clock_error: -error }
  loses_nothing(flaws, each(Blur.all), each(Polling.all), seed: 1)
}

test "such a host still notices a chip's reset, and which chip it was" (
  chip: Chip,
  blur: Blur,
  polling: Polling,
  seed: Int,
) {
  var rig = Rig(seed: seed, course: half_laps, ahead: 1000, may_fail: true), rng = random.new(seed)
  run_blurred(edit rig, 0.1, blur, polling, edit rng, _ => Truth {})
  rig.bike.reset(chip)
  run_blurred(edit rig, 0.5, blur, polling, edit rng, _ => Truth {})
  expect rig.faults == [:out_of_step(chip)]
}

// The crank sets off at 1 second, speeds up evenly to 200 rpm at 6, and holds that.
fn standing_sprint(seconds: F64) -> Truth {
  speeding = (seconds - 1.0).clamp(0.0, 5.0)
  Truth { turns: speeding.powi(2) / 3.0 + max(seconds - 6.0, 0.0) * 10.0 / 3.0, torque: 50.0 }
}

test "a gap ends the stroke and the effort, though the host's clock is set back by most of it" {
  (interval, step) = each((200_000, 170_000), (50_000, 30_000))
  var rig = Rig(course: half_laps, may_fail: true)
  rig.run_until(8.0, standing_sprint, interval)
  rig.host.ahead -= step
  rig.run_until(16.0, standing_sprint, interval)
  expect rig.finish().gaps == 1
  expect rig.times.efforts.map(effort => (effort.ending, effort.is_complete))
    == [(:signal_lost, false)]
  effort = rig.times.efforts[0]
  expect is_near(effort.ended_at, 8_000_000, 10_000) and is_near(effort.millimeters, 120_000, 200)

  cut = rig.strokes.find_where(stroke => stroke.ending == :signal_lost) else panic("one was cut")
  expect rig.strokes[cut].ended_at == effort.ended_at
  expect not rig.strokes[cut].is_complete and not rig.strokes[cut + 1].is_complete
}

// In microseconds. A poll may or may not notice a slight step.
type Slight = Int where 0 <= it <= 15_000
type Large = Int where 15_000 <= it <= 400_000
type Step = slight(Slight) | large(Large)

fn Step.micros(self) -> Int {
  match self {
    :slight(micros) => micros
    :large(micros) => micros
  }
}

// The gauge is overloaded for this long, so the readings stop for a little longer.
type Overload = Int where 42_000 <= it <= 120_000
type Interval = Int where 1000 <= it <= 200_000
type Percent = Int where 0 <= it < 100

// The clock is set back this far into the gap, at each of this many polls.
data SetBack { step: Step, after: Percent, polls: Int where 1 <= it <= 3 }

// Rides a sprint with a gap from 2.5 seconds on, for as long as the overload lasts.
fn ride_into_gap(edit rig: Rig, overload: Overload, set_back: SetBack, interval: Interval) {
  gap_end = 2.5 + F64(overload) / 1e6
  stepped_after = 2.5 + F64(overload * set_back.after) / 1e8
  rig.run_until(2.5, standing_sprint)
  var steps = 0
  while rig.seconds() < gap_end {
    rig.bike.run(interval, seconds => Truth {
      ..standing_sprint(seconds),
      torque: if seconds < gap_end { 900.0 } else { 50.0 },
    })

    if rig.seconds() > stepped_after and steps < set_back.polls {
      rig.host.ahead -= set_back.step.micros()
      steps += 1
    }

    rig.poll()
  }
}

test "however the clock is set back in a gap, no stroke or effort goes on through it" (
  overload: Overload,
  set_back: SetBack,
  interval: Interval,
  is_ended_in_gap: Bool,
  seed: Int,
) {
  var rig = Rig(seed: seed, course: half_laps, ahead: 2_000_000, may_fail: true)
  ride_into_gap(edit rig, overload, set_back, if is_ended_in_gap { 2000 } else { interval })
  if not is_ended_in_gap { rig.run_until(3.5, standing_sprint) }
  expect rig.finish().gaps == 1

  // The crank had made three quarters of a turn, which is 236 J.
  start = rig.strokes[0]
  expect (start.ending, start.is_complete) == (:signal_lost, false)
  expect is_near(start.ended_at, 4_495_000, 5000)
    and is_near(start.microjoules, 234_000_000, 2_000_000)
  expect rig.times.efforts.map(effort => (effort.ending, effort.ended_at, effort.microjoules))
    == [(:signal_lost, start.ended_at, start.microjoules)]
  expect rig.strokes.size == 1 or not rig.strokes[1].is_complete
}

test "a host that reads its clock up to half a millisecond late loses no samples" (seed: Int) {
  var rig = Rig(), rng = random.new(seed)
  for _ in 0..22 {
    rig.bike.run(50_000, sprint)
    rig.host.ahead = rng.below(501)
    rig.poll()
  }

  // Both chips' samples move together, so the work is right though the times are a little off.
  expect rig.strokes.size == 2
  for stroke in rig.strokes {
    expect stroke.is_complete and (stroke.microjoules - 322_055_000).abs() < 200_000
  }
}

// In microseconds. Smaller jumps look like a host that's late to read its clock.
type Jump = Int where 10_000 <= it <= 20_000_000

test "a host clock that jumps either way is reported, and spoils only the strokes beside it" (
  jump: Jump,
  is_backward: Bool,
) {
  var rig = Rig { may_fail: true }
  for poll in 0..=50 {
    rig.host.ahead = if (poll < 15) == is_backward { jump } else { 0 }
    rig.poll()
    rig.bike.run(50_000, sprint)
  }

  expect rig.faults == [:out_of_step(:strain)]
  expect rig.strokes.size >= 4 and not rig.strokes[1].is_complete
  expect is_sprint_power(rig.strokes[0]) and rig.strokes[0].is_complete
  expect rig.strokes[3..].all(stroke => stroke.is_complete and is_sprint_power(stroke))
  expect rig.strokes.all(stroke => not stroke.is_complete or is_sprint_power(stroke))
  session = rig.finish()
  expect session.microjoules == rig.strokes.sum(stroke => stroke.microjoules) and session.gaps == 1
}

// The load is 0.1 N·m more than can be taken back at once, and that much takes 2 minutes.
test "a wrong zero gives way just as soon after the host's clock has been set back a day" {
  var rig = Rig { interval: 200_000, may_fail: true }
  rig.host.ahead = each(0, 86_400_000_000)
  rig.run_until(5.0, _ => Truth { torque: 0.6 })
  rig.host.ahead = 0
  rig.run_until(115.0, _ => Truth {})
  expect rig.meter.zero() is some(wrong) and (wrong.raw_torque - 600).abs() <= 3
  rig.run_until(140.0, _ => Truth {})
  expect rig.meter.zero() is some(right) and right.raw_torque.abs() <= 3
}

// In microseconds. A smaller step may pass for a host that's late to read its clock.
type Slip = Int where 20_000 <= it <= 300_000
type Upset = reset(Chip) | set_back(Slip) | set_back_far(Jump)

type Spacing = Int where 2000 <= it <= 200_000

// The samples of the poll that fails are dropped, so the readings stop for up to 15 ms over that.
test "samples that are dropped as out of step are a gap by how long they really took" (
  upset: Upset,
  interval: Spacing,
  is_ended_at_once: Bool,
  seed: Int,
) {
  var rig = Rig { bike: Crank(seed: seed), interval, may_fail: true }
  rig.host.ahead = 30_000_000
  rig.run_until(0.5, _ => Truth {})
  match upset {
    :reset(chip) => rig.bike.reset(chip)
    :set_back(micros) => rig.host.ahead -= micros
    :set_back_far(micros) => rig.host.ahead -= 20_000 + micros
  }

  rig.run_until(F64(rig.bike.now + 1) / 1e6, _ => Truth {})
  expect rig.faults is [:out_of_step(_)]
  var sessions = List<Session>()
  if is_ended_at_once { sessions.push(rig.finish()) }
  rig.run_until(1.2, _ => Truth {})
  sessions.push(rig.finish())
  for session in sessions {
    if interval > 41_000 { expect session == Session { gaps: 1 } }
    if interval < 24_000 { expect session == Session {} }
  }
}

test "a session that ends with no status is short of readings, even if the clock has gone back" {
  var rig = Rig { interval: 200_000, may_fail: true }
  rig.host.ahead = each(0, 600_000, 1_000_000, 30_000_000)
  rig.run_until(1.0, _ => Truth {})
  rig.bike.set_connected(each(Chip.all), false)
  rig.run_until(1.4, _ => Truth {})
  rig.host.ahead = 0
  for seconds in [1.6, 1.8, 2.0] {
    rig.run_until(seconds, _ => Truth {})
    expect rig.finish() == Session { gaps: 1 }
  }
}

test "a step back that leaves the readings' times looking unbroken still counts as one gap" {
  var rig = Rig { interval: 200_000, may_fail: true }
  rig.host.ahead = each(170_000, 200_000)
  rig.run_until(1.0, _ => Truth {})
  rig.host.ahead = 0
  rig.run_until(2.0, _ => Truth {})
  expect rig.finish() == Session { gaps: 1 }
}

test "a step back that makes no gap is bridged, and the lap comes out shorter by it" {
  var rig = Rig(course: half_laps, interval: 20_000, may_fail: true)
  rig.run_until(9.0, steady_lap)
  rig.host.ahead -= 10_000
  session = rig.finish_at(18.0, steady_lap)
  expect rig.faults == [:out_of_step(:strain)]
  expect session.gaps == 0 and session.incomplete_strokes == 1
  expect rig.has_finished_at(16_965_000, is_complete: false)
}
