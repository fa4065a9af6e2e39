// Asks the meter for zeros.
import crank { Course }
import crank/board { Chip, Micros }
import crank/simulator { Crank, Flaws, Mishap, Truth }
import ./rig { PartsPerMillion, Rig, Stalled, clock_errors }

fn Rig.request_at(edit self, seconds: F64, ride: fn(F64) -> Truth) {
  @run_until(seconds, ride)
  @meter.request_zero()
}

fn Rig.status_at(edit self, seconds: F64, ride: fn(F64) -> Truth) -> crank.ZeroRequest {
  @run_until(seconds, ride)
  @meter.zero_request()
}

// Whether the zero is right to 0.01 N·m, and any time that's given is right to 50 ms.
fn Rig.has_zero(self, newton_meters: F64, seconds: F64? = none) -> Bool {
  zero = @meter.zero() else return false
  (F64(zero.raw_torque) / 1e3 - newton_meters).abs() <= 0.01
    and (seconds is not some(due) or (F64(zero.time) / 1e6 - due).abs() <= 0.05)
}

fn unloaded(_seconds: F64) -> Truth { Truth {} }

// A load of 3 N·m lies on the pedal until 5 seconds. From 30, the crank turns at 120 rpm.
fn loaded_at_first(seconds: F64) -> Truth {
  if seconds >= 30.0 { return Truth { turns: 2.0 * (seconds - 30.0), torque: 50.0 } }
  Truth { torque: if seconds < 5.0 { 3.0 } else { 0.0 } }
}

test "a request cures a wrong zero" {
  var rig = Rig()
  rig.request_at(10.0, loaded_at_first)
  expect rig.status_at(10.9, loaded_at_first) == :under_way and rig.has_zero(3.0)
  expect rig.status_at(11.1, loaded_at_first) == :done and rig.has_zero(0.0, 11.0)
  expect rig.status_at(31.1, loaded_at_first) == :done
  expect rig.strokes is [_, second] and (second.milliwatts() - 628_000).abs() <= 1000
}

test "with no request, the wrong zero stays" {
  var rig = Rig()
  expect rig.status_at(31.1, loaded_at_first) == :none_made
  expect rig.strokes is [_, second] and (second.milliwatts() - 591_000).abs() <= 1000
}

test "a request gives a new meter its first zero" {
  var rig = Rig(Flaws { zero_error: 2.0 })
  expect rig.meter.zero_request() == :none_made
  rig.request_at(0.5, unloaded)
  expect rig.status_at(1.4, unloaded) == :under_way and rig.meter.zero() is none
  expect rig.status_at(1.6, unloaded) == :done and rig.has_zero(2.0, 1.5)
}

test "an unreadable sample fails a request, which isn't tried again until it's asked for" {
  var rig = Rig()
  rig.request_at(10.0, loaded_at_first)
  rig.run_until(10.5, loaded_at_first)
  rig.bike.spoil_next_sample(:strain, :bit_flipped)
  expect rig.status_at(10.6, loaded_at_first) == :failed
  expect rig.status_at(20.0, loaded_at_first) == :failed and rig.has_zero(3.0)
  rig.meter.request_zero()
  expect rig.status_at(21.1, loaded_at_first) == :done and rig.has_zero(0.0)
}

test "a second request starts afresh, and the end of a session doesn't affect it" {
  var rig = Rig()
  rig.request_at(10.0, loaded_at_first)
  rig.request_at(10.6, loaded_at_first)
  rig.run_until(11.0, loaded_at_first)
  _ = rig.finish()
  expect rig.status_at(11.5, loaded_at_first) == :under_way and rig.has_zero(3.0)
  expect rig.status_at(11.7, loaded_at_first) == :done and rig.has_zero(0.0, 11.6)
}

test "a requested zero shuts out the load that gave the wrong one" {
  var rig = Rig()
  rig.request_at(10.0, loaded_at_first)
  rig.run_until(12.0, loaded_at_first)
  rig.run_until(30.0, _ => Truth { torque: 3.0 })
  expect rig.has_zero(0.0)
}

// A load of 0.8 N·m lies on the pedal until 5 seconds. The crank warms then, and again at 20.
fn warming(seconds: F64) -> Truth {
  steps = (seconds - 5.0).clamp(0.0, 1.0) + (seconds - 20.0).clamp(0.0, 1.0)
  Truth { torque: if seconds < 5.0 { 0.8 } else { 0.0 }, celsius: 20.0 + 6.0 * steps }
}

test "a request keeps the slope, and no earlier zero goes into the next" {
  var rig = Rig(Flaws { zero_slope: 0.05 }, slope: 20_000)
  rig.request_at(6.5, warming)
  expect rig.has_zero(0.8)
  expect rig.status_at(7.6, warming) == :done and rig.has_zero(0.3)
  expect rig.meter.zero()?.temperature == 2600
  rig.run_until(20.0, warming)
  expect rig.meter.slope() == 20_000
  rig.run_until(30.0, warming)
  expect (rig.meter.slope() - 50_000).abs() <= 2000
}

type Misuse = at_the_gate | back_pressure | on_a_vertical_crank | trembling_foot | rolling | riding

fn Misuse.truth(self, seconds: F64) -> Truth {
  match self {
    :at_the_gate => Truth { torque: 180.0 }
    :back_pressure => Truth { torque: -5.1 }
    :on_a_vertical_crank => Truth { torque: 0.3, axial_force: 700.0 }
    :trembling_foot => Truth { torque: 2.0 + 0.2 * (50.0 * seconds).sin() }
    :rolling => Truth { turns: (seconds - 5.0) / 360.0 }
    :riding => Truth { turns: 2.0 * (seconds - 5.0), torque: 50.0 }
  }
}

test "a request fails, and changes nothing, unless the crank is still and unloaded" {
  misuse = each(Misuse.all)
  var rig = Rig(slope: 20_000)
  rig.run_until(5.0, unloaded)
  zero = rig.meter.zero()
  rig.request_at(each(5.0, 5.5), seconds => misuse.truth(seconds))
  expect rig.status_at(7.0, seconds => misuse.truth(seconds)) == :failed
  expect rig.status_at(9.0, unloaded) == :failed
  expect rig.meter.zero() == zero and rig.meter.slope() == 20_000
}

test "a request may be made before the first poll, however long the chips have been on" {
  var rig = Rig { bike: Crank(Flaws { zero_error: 2.0 }) }
  rig.bike.run(each(0, 5_000_000), unloaded)
  rig.meter.request_zero()
  rig.poll()
  now = F64(rig.bike.now) / 1e6
  expect rig.status_at(now + 1.1, unloaded) == :done and rig.has_zero(2.0, now + 1.0)
}

// Spoils a chip's samples, and polls every 2 ms, until one has been dropped.
fn Rig.lose_sample(edit self, chip: Chip, mishap: Mishap) {
  earlier = @meter.dropped_samples
  while @meter.dropped_samples == earlier {
    @bike.spoil_next_sample(chip, mishap)
    @bike.run(2000, unloaded)
    @poll()
  }
}

test "losing the first sample after a request fails it at once" {
  var rig = Rig()
  rig.request_at(each(0.0, 1.0), unloaded)
  rig.lose_sample(each(Chip.all), each(Mishap.all))
  expect rig.meter.zero_request() == :failed
  expect rig.status_at(3.0, unloaded) == :failed and rig.meter.zero() is none
}

test "losing the last sample before a request doesn't fail it" {
  var rig = Rig()
  rig.run_until(1.0, unloaded)
  rig.lose_sample(each(Chip.all), each(Mishap.all))
  rig.meter.request_zero()
  rig.run_until(2.1, unloaded, each(1000, 50_000))
  expect rig.meter.zero_request() == :done
}

test "nor does a sample that's lost after its last reading, even in the same poll" {
  var rig = Rig()
  rig.request_at(1.0, unloaded)
  rig.run_until(1.9, unloaded)
  rig.run_until(2.0, unloaded, interval: 1_000_000)
  expect rig.meter.zero_request() == :done and rig.has_zero(0.0, 2.0)
}

test "a poll that's too late for the queues fails a request" {
  var rig = Rig(may_fail: true)
  rig.request_at(1.0, unloaded)
  rig.run_until(1.1, unloaded, interval: each(300_000, 11_000_000))
  expect rig.meter.zero_request() == :failed
}

test "a chip's reset fails a request, and one that's made straight afterward is done" {
  var rig = Rig(may_fail: true)
  rig.request_at(1.0, unloaded)
  rig.bike.reset(each(Chip.all))
  expect rig.status_at(1.05, unloaded) == :failed and rig.faults is [:out_of_step(_)]
  rig.meter.request_zero()
  expect rig.status_at(2.15, unloaded) == :done
}

test "polls that get no status fail a request only once a queue has overflowed" {
  (until, status) = each((1.7, crank.ZeroRequest.under_way), (1.8, :failed))
  chip = each(Chip.all)
  var rig = Rig(may_fail: true)
  rig.request_at(1.0, unloaded)
  rig.run_until(1.5, unloaded)
  rig.bike.set_connected(chip, false)
  expect rig.status_at(until, unloaded) == status
  rig.bike.set_connected(chip, true)
  expect rig.status_at(2.1, unloaded) == if status == :failed { :failed } else { :done }
}

// The host's clock says this, whatever the time.
fn Rig.poll_showing(edit self, time: Micros) {
  @host.ahead = time - @bike.now
  @poll()
}

test "with no status and a clock that has gone back, there's no telling, so a request fails" {
  var rig = Rig(may_fail: true)
  rig.request_at(1.0, unloaded)
  rig.bike.set_connected(:strain, false)
  rig.poll_showing(0)
  expect rig.faults == [:no_status(:strain)]
  expect rig.meter.zero_request() == :failed
}

fn Rig.run_stalled_until(edit self, time: Micros, stalled: Stalled, interval: Size) {
  @host.stalled = stalled
  @run_until(F64(time) / 1e6, unloaded, interval)
  @host.stalled = none
}

test "a chip that stops sampling fails a request within one sample, however often it's polled" {
  chip = each(Chip.all)
  var rig = Rig()
  rig.request_at(1.0, unloaded)
  rig.run_stalled_until(1_005_000, Stalled { chip }, 1000)
  expect rig.meter.zero_request() == :failed
}

test "so does one that has queued nothing since a reset, or since switch-on" {
  (chip, interval) = each((Chip.strain, 1000), (:angle, 3000))
  var rig = Rig(may_fail: true)
  if each(true, false) {
    rig.run_until(2.0, unloaded, interval)
    rig.bike.reset(chip)
  }

  rig.run_stalled_until(3_000_000, Stalled { chip }, interval)
  rig.meter.request_zero()
  rig.run_stalled_until(3_010_000, Stalled { chip }, interval)
  expect rig.meter.zero_request() == :failed
}

fn rig_without(chip: Chip) -> Rig {
  var rig = Rig { may_fail: true }
  rig.bike.set_connected(chip, false)
  rig
}

test "a request waits 2 seconds for a chip that has never answered" {
  var rig = rig_without(:angle)
  rig.request_at(3.0, unloaded)
  expect rig.status_at(4.9, unloaded) == :under_way
  expect rig.status_at(5.15, unloaded) == :failed
}

test "and is done if it answers in that time" {
  var rig = rig_without(:angle)
  rig.request_at(3.0, unloaded)
  rig.run_until(4.5, unloaded)
  rig.bike.set_connected(:angle, true)
  expect rig.status_at(5.7, unloaded) == :done
}

// In microseconds. Most are shorter than the time between samples.
type Fast = Int where 20 <= it <= 1100
type Brisk = Int where 1100 <= it <= 11_000
type Pace = fast(Fast) | brisk(Brisk) | slow(Interval)

fn Pace.micros(self) -> Size {
  match self {
    :fast(micros) => micros
    :brisk(micros) => micros
    :slow(micros) => micros
  }
}

type Past = switched_on | sampling | reset
type Delay = Int where 0 <= it <= 30_000

test "whatever went before, a chip that queues nothing fails a request at the poll after 10 ms" (
  stalled: Stalled,
  past: Past,
  pace: Pace,
  delay: Delay,
) {
  var rig = Rig { may_fail: true }
  if past != :switched_on { rig.run_until(0.1, unloaded, pace.micros()) }
  if past == :reset { rig.bike.reset(stalled.chip) }
  rig.run_stalled_until(rig.bike.now + 1 + delay, stalled, pace.micros())
  rig.meter.request_zero()
  rig.run_stalled_until(rig.bike.now + 10_000, stalled, pace.micros())
  expect rig.meter.zero_request() == :failed
}

test "a chip that was stalled only before a request doesn't fail it" {
  stalled = Stalled { chip: each(Chip.all) }
  var rig = Rig(may_fail: true)
  rig.run_stalled_until(100_000, stalled, 1000)
  rig.bike.reset(stalled.chip)
  rig.run_stalled_until(200_000, stalled, 1000)
  rig.bike.reset(stalled.chip)
  rig.run_stalled_until(201_000, stalled, 1000)
  rig.meter.request_zero()
  rig.run_until(1.3, unloaded, interval: 500)
  expect rig.meter.zero_request() == :done
}

type Step = Int where 0 <= it <= 10_000_000

// The time from the poll before the step to the one after it can't be told.
test "the 2 seconds run from the first poll after the latest request, even if the clock goes back" (
  chip: Chip,
  interval: Interval,
  idle: Step,
  step_back: Step,
) {
  var rig = rig_without(chip)
  rig.meter.request_zero()
  rig.run_until(1.0, unloaded)
  rig.meter.request_zero()
  first = 20_000_000 + idle
  for waited in 0..2_000_000 + 2 * interval by interval {
    rig.poll_showing(first + waited - if waited < 1_000_000 { 0 } else { step_back })
    if waited < 2_000_000 { expect rig.meter.zero_request() == :under_way }
    if waited >= 2_000_000 and step_back == 0 { expect rig.meter.zero_request() == :failed }
  }

  rig.poll_showing(first + 2_002_000 + 2 * interval - step_back)
  expect rig.meter.zero_request() == :failed
}

test "a request fails if the host's clock stops, however often it polls" {
  interval = each(100, 900, 50_000)
  var rig = Rig(may_fail: true)
  rig.request_at(1.0, unloaded)
  while rig.bike.now < 1_010_000 {
    rig.bike.run(interval, unloaded)
    rig.poll_showing(1_000_000)
  }

  expect rig.meter.zero_request() == :failed
}

type Interval = Int where 1000 <= it <= 200_000

// At 7.8 and 15.2 seconds, the chips' timers wrap.
test "with no loss a request is done, whatever the clocks' errors and however often it's polled" (
  strain_error: PartsPerMillion,
  angle_error: PartsPerMillion,
  interval: Interval,
) {
  flaws = clock_errors(strain_error, angle_error)
  var rig = Rig(flaws)
  for seconds in [7.3, 14.7] {
    rig.request_at(seconds, unloaded)
    rig.run_until(F64(rig.bike.now) / 1e6 + 1.05, unloaded, interval)
    expect rig.meter.zero_request() == :done and rig.has_zero(0.0)
  }
}

// Two standing starts at 50 N·m, from 6 and 16 seconds. Each makes four turns in 2 seconds, and the
// crank warms by 6 degrees during the first.
fn two_efforts(seconds: F64) -> Truth {
  first = (seconds - 6.0).clamp(0.0, 2.0)
  second = (seconds - 16.0).clamp(0.0, 2.0)
  is_riding = 6.0 <= seconds < 8.0 or 16.0 <= seconds < 18.0
  Truth {
    turns: first.powi(2) + second.powi(2),
    torque: if is_riding { 50.0 } else { 0.0 },
    celsius: 20.0 + 3.0 * first,
  }
}

fn rig_with_course() -> Rig {
  var rig = Rig(Flaws { zero_error: 1.0, zero_slope: 0.05 })
  rig.meter.set_course(Course { rollout: 8000, split_length: 15_000, splits: 2 })
  rig
}

test "a request that's done leaves the session, the course and the work counted so far" {
  var rig = rig_with_course()
  rig.run_until(10.0, two_efforts)
  session = rig.meter.session()
  rig.meter.request_zero()
  expect rig.status_at(11.1, two_efforts) == :done
  expect rig.meter.session() == session and session.strokes >= 4
  rig.run_until(19.0, two_efforts)
  expect rig.times.efforts.size == 2
  expect rig.meter.session().microjoules == rig.strokes.sum(stroke => stroke.microjoules)
}

// Each request is made this many polls after the last, so none has time to be done.
type Wait = Int where 0 <= it <= 18
type Waits = List<Wait> where it.size <= 12

test "requests that are started afresh or fail leave a meter like one that's never asked" (
  waits: Waits,
) {
  var asked = rig_with_course(), other = rig_with_course()
  var moments: List<F64> = [15.5]
  for wait in waits { moments.insert(0, moments[0] - F64(wait) / 20.0) }
  for seconds in moments {
    asked.request_at(seconds, two_efforts)
    other.run_until(seconds, two_efforts)
    expect asked.meter.zero() == other.meter.zero() and asked.meter.slope() == other.meter.slope()
  }

  expect asked.status_at(23.0, two_efforts) == :failed
  expect other.status_at(23.0, two_efforts) == :none_made
  expect asked.meter.zero() == other.meter.zero() and asked.meter.slope() == other.meter.slope()
  expect asked.strokes == other.strokes and asked.times == other.times
  expect asked.meter.session() == other.meter.session()
}
