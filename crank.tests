import bytes
import math { tau }
import ./simulator { Crank, Flaws, Gauge, Mishap, Truth }
import ./tests/rides { is_sprint_power, sprint }

const label = Calibration {
  factory_zero: simulator.factory_zero,
  micronewton_meters_per_count: simulator.micronewton_meters_per_count,
}

// A meter on a simulated crank, with all that it has reported.
type Rig {
  crank: Crank,
  meter: Meter = Meter(label),
  strokes: List<Stroke> = [],
  faults: List<Fault> = [],
}

fn Rig.new(flaws: Flaws = Flaws {}, seed: Int = 1, calibration: Calibration = label) -> Rig {
  gauge = Gauge {
    factory_zero: calibration.factory_zero,
    micronewton_meters_per_count: calibration.micronewton_meters_per_count,
  }

  var rig = Rig { crank: Crank(flaws, seed, gauge), meter: Meter(calibration) }
  rig.poll()
  rig
}

fn Rig.poll(edit self) {
  with Board = edit @crank {
    @meter.poll(stroke => @strokes.push(stroke)) catch fault { @faults.push(fault) }
  }
}

fn Rig.run_until(edit self, seconds: F64, ride: fn(F64) -> Truth, interval: Micros = 50_000) {
  while F64(@crank.now) < seconds * 1e6 {
    @crank.run(interval, ride)
    @poll()
  }
}

fn Rig.finish(edit self) -> Session { @meter.finish(stroke => @strokes.push(stroke)) }

type PartsPerMillion = Int where -20_000 <= it <= 20_000
type Interval = Int where 2000 <= it <= 200_000

test "power is right whatever the chips' clock errors, and however often it's polled" (
  strain_error: PartsPerMillion,
  angle_error: PartsPerMillion,
  interval: Interval,
  seed: Int,
) {
  flaws = Flaws {
    strain_clock_error: F64(strain_error) / 1e6,
    angle_clock_error: F64(angle_error) / 1e6,
  }

  var rig = Rig(flaws, seed)
  rig.run_until(1.6, sprint, interval)
  expect rig.strokes.size == 3 and rig.faults.is_empty() and rig.meter.dropped_samples == 0
  for stroke in rig.strokes {
    expect is_sprint_power(stroke) and (stroke.millirpm() - 120_000).abs() < 50
    expect stroke.is_complete and not stroke.is_standing_start
  }
}

// The torque, in newton-meters, at which a gauge with this label reads `bending`.
fn torque_at(calibration: Calibration, bending: Counts) -> F64 {
  F64(Int(bending) - calibration.factory_zero) * F64(calibration.micronewton_meters_per_count) / 1e6
}

test "with any label, a turn has the right work at any torque that the gauge can read" (
  calibration: Calibration,
  bending: Counts,
) {
  torque = torque_at(calibration, bending)
  var rig = Rig(Flaws { torque_noise: 0.0 }, calibration: calibration)
  rig.run_until(0.6, seconds => Truth { turns: 2.0 * seconds, torque })
  expect rig.strokes.size == 1 and rig.strokes[0].is_complete

  // Torque is kept to a millinewton-meter, and pi to seven digits.
  error = F64(rig.strokes[0].microjoules) / 1e6 / tau - torque
  expect error.abs() <= 0.0011 + torque.abs() * 1e-7
}

// The finest gauge, the coarsest, and one in between.
const other_labels = [
  Calibration { factory_zero: 2_000_000, micronewton_meters_per_count: 1 },
  Calibration { factory_zero: -8_000_000, micronewton_meters_per_count: 1000 },
  Calibration { factory_zero: 731_007, micronewton_meters_per_count: 237 },
]

test "with another label, it zeroes within 5 N·m of that label's zero, and nowhere else" {
  (drift, zero) = each((4.998, 4998), (-4.998, -4998), (5.002, none), (-5.002, none))
  flaws = Flaws { zero_error: drift, torque_noise: 0.0 }
  var rig = Rig(flaws, calibration: each(other_labels))
  rig.run_until(4.2, _ => Truth {})
  expect rig.meter.zero()?.raw_torque == zero
}

test "a chip that's within its noise of 5 N·m may never zero" {
  (drift, is_zeroed) = each((4.96, true), (-4.96, true), (4.98, false), (-4.98, false))
  var rig = Rig(Flaws { zero_error: drift })
  rig.run_until(30.0, _ => Truth {})
  expect (rig.meter.zero() is not none) == is_zeroed
}

test "nothing drifts or is lost as both chips' timers wrap" {
  var rig = Rig()
  rig.run_until(30.2, sprint)
  expect rig.strokes.size == 60
  expect rig.strokes.all(stroke => stroke.is_complete and is_sprint_power(stroke))
  expect rig.meter.session().microjoules == rig.strokes.sum(stroke => stroke.microjoules)

  session = rig.finish()
  expect session.strokes == 61 and rig.meter.session() == Session {}
  expect session.microjoules == rig.strokes.sum(stroke => stroke.microjoules)
}

test "samples from before the first poll are cleared without a fault" {
  var rig = Rig { crank: Crank() }
  rig.crank.run(5_000_000, sprint)
  rig.poll()
  rig.run_until(6.2, sprint)
  expect rig.strokes.size == 2 and rig.faults.is_empty() and rig.meter.dropped_samples == 0
  expect rig.strokes.all(stroke => stroke.is_complete and is_sprint_power(stroke))
}

// The bike rests for 6 seconds. The rider then presses at the gate, and sets off at 20 seconds.
fn gate_start(seconds: F64, pressing: Truth) -> Truth {
  if seconds < 6.0 { return Truth { turns: pressing.turns } }
  if seconds < 20.0 { return pressing }
  Truth { turns: pressing.turns + ((seconds - 20.0) / 3.0).powi(2), torque: 250.0 }
}

test "no press at the gate zeroes it, and the start that follows is measured" {
  pressing = each(
    Truth { turns: 0.15, torque: 180.0, axial_force: 600.0 },
    Truth { turns: 0.15, torque: -30.0 },
    Truth { turns: 0.25, torque: -2.0 },
    Truth { turns: 0.5, torque: 0.3, axial_force: -700.0 },
  )

  var rig = Rig(Flaws { zero_error: 3.0 })
  rig.run_until(6.0, seconds => gate_start(seconds, pressing))
  zero = rig.meter.zero() else panic("the bike has rested")
  expect (zero.raw_torque - 3000).abs() <= 3
  rig.run_until(23.1, seconds => gate_start(seconds, pressing))
  expect rig.meter.zero() == zero

  // 250 N·m for a turn is 1,571 J, which is 524 W over 3 seconds.
  [start] = rig.strokes else panic("the crank made one turn")
  expect start.is_standing_start and start.is_complete
  expect (start.started_at - 20_000_000).abs() < 60_000
  expect (start.microjoules - 1_570_796_000).abs() < 1_000_000
  expect (start.milliwatts() - 523_600).abs() < 11_000
}

test "a press that grows little by little isn't followed, and the next real rest puts it right" {
  is_in_steps = each(true, false)
  var rig = Rig()
  rig.run_until(5.0, _ => Truth {})
  rig.run_until(50.0, seconds => Truth {
    torque: if is_in_steps {
      0.45 * ((seconds - 0.5) / 4.5).floor()
    } else {
      0.03 * (seconds - 5.0)
    },
  })

  expect rig.meter.zero() is some(zero) and zero.raw_torque.abs() <= 550
  rig.run_until(55.0, _ => Truth {})
  rig.run_until(57.0, sprint)
  expect rig.strokes.size >= 3 and rig.strokes[1..].all(is_sprint_power)
}

test "a meter that's switched on at the gate doesn't zero, and nor does one on a rolling bike" {
  var rig = Rig(Flaws { torque_noise: 0.0, angle_noise: 0.0 })
  rig.run_until(10.0, _ => Truth { torque: 120.0 })
  rig.run_until(20.0, seconds => Truth { turns: (seconds - 10.0) / 10.0 })
  expect rig.meter.zero() is none
}

test "two rests teach it the drift, so power stays right as the crank warms" {
  flaws = Flaws { zero_error: -1.0, zero_slope: 0.08 }
  var rig = Rig(flaws)
  rig.run_until(5.0, _ => Truth { celsius: 12.0 })
  rig.run_until(10.0, seconds => Truth {
    turns: 0.001,
    celsius: 22.0,
    torque: if seconds < 5.5 { 40.0 } else { 0.0 },
  })

  expect (rig.meter.slope() - 80_000).abs() <= 300

  // Uncorrected, the next 15 degrees would add 15 W. A new meter can be handed the slope.
  if each(false, true) {
    rig.meter = Meter(label, rig.meter.slope())
    rig.run_until(15.0, _ => Truth { celsius: 22.0 })
  }

  rig.run_until(18.0, seconds => Truth { ..sprint(seconds), celsius: 37.0 })
  expect rig.strokes.size >= 5 and rig.strokes[2..].all(is_sprint_power)
}

test "two rests teach it the drift of the steepest chip too" {
  var rig = Rig(Flaws { zero_error: 2.0, zero_slope: 0.1 }, seed: each(1..=10))
  rig.run_until(4.2, _ => Truth { celsius: 18.0 })
  rig.run_until(8.4, _ => Truth { celsius: 24.0 })
  expect (rig.meter.slope() - 100_000).abs() <= 1000
}

// These keep the zero within 4.9 N·m of the factory's. Temperatures are in hundredths of a degree.
type ZeroError = Int where -900 <= it <= 900
type FirstRest = Int where 1000 <= it <= 3000
type Span = Int where 500 <= it <= 3000

test "any two rests at least 5 degrees apart teach it the slope of any chip" (
  slope: Slope,
  zero_error: ZeroError,
  first: FirstRest,
  span: Span,
  is_cooling: Bool,
  seed: Int,
) {
  second = if is_cooling { first - span } else { first + span }
  var rig = Rig(Flaws { zero_error: F64(zero_error) / 1e3, zero_slope: F64(slope) / 1e6 }, seed)
  rig.run_until(4.2, _ => Truth { celsius: F64(first) / 100.0 })
  rig.run_until(8.4, _ => Truth { turns: 0.002, celsius: F64(second) / 100.0 })

  // From one rest to the other, the correction is right to 0.008 N·m.
  expect (rig.meter.slope() - slope).abs() * span / 100_000 <= 8
}

// The only load is the pedal's weight.
fn parked(turns: F64, celsius: F64) -> Truth {
  Truth { turns, torque: 0.22 * (tau * turns).sin(), celsius }
}

// The crank rests at 90 degrees, and from 10 to 12 seconds it turns to 270 and warms this much.
fn half_turn(seconds: F64, warming: F64) -> Truth {
  share = ((seconds - 10.0) / 2.0).clamp(0.0, 1.0)
  parked(0.25 + 0.5 * share, 20.0 + warming * share)
}

test "the pedal's weight is in the zero, but isn't learned as drift" {
  var rig = Rig()
  rig.run_until(22.0, seconds => half_turn(seconds, 6.0))
  expect rig.meter.zero() is some(zero) and (zero.raw_torque + 220).abs() <= 10
  expect rig.meter.slope() == 0
}

test "a crank that's parked at a new angle learns its slope from the rests there" {
  var rig = Rig(Flaws { zero_slope: 0.05 })
  rig.run_until(22.0, seconds => half_turn(seconds, 1.0))
  rig.run_until(92.0, seconds => parked(0.75, 21.0 + min(seconds - 22.0, 60.0) / 10.0))
  expect (rig.meter.slope() - 50_000).abs() <= 2000
}

test "one lost or damaged sample marks its stroke, and no other" {
  var rig = Rig()
  rig.run_until(0.75, sprint)
  rig.crank.spoil_next_sample(each(Chip.all), each(Mishap.read_and_lost, :bit_flipped))
  rig.run_until(1.6, sprint)
  expect rig.strokes.map(stroke => stroke.is_complete) == [true, false, true]
  expect rig.strokes.all(is_sprint_power)
  expect rig.meter.dropped_samples == 1 and rig.faults.is_empty()
}

test "a read that never reaches the chip leaves it a sample behind for only one poll" {
  var rig = Rig()
  rig.run_until(0.75, sprint)
  rig.crank.spoil_next_sample(each(Chip.all), :never_read)
  rig.run_until(1.6, sprint)
  expect rig.strokes.map(stroke => stroke.is_complete) == [true, false, true]
}

test "an overloaded gauge marks its stroke" {
  var rig = Rig()
  rig.run_until(1.6, seconds => Truth {
    ..sprint(seconds),
    torque: if 0.7 < seconds < 0.72 { 900.0 } else { 50.0 },
  })

  expect rig.strokes.map(stroke => stroke.is_complete) == [true, false, true]
}

test "a poll that gets no status fails, and the next one loses nothing" {
  chip = each(Chip.all)
  var rig = Rig()
  rig.run_until(0.7, sprint)
  rig.crank.set_connected(chip, false)
  rig.run_until(0.8, sprint)
  rig.crank.set_connected(chip, true)
  rig.run_until(1.6, sprint)
  expect rig.faults == [:no_status(chip), :no_status(chip)]
  expect "{rig.faults[0]}" == "the {chip.name} chip's status couldn't be read"
  expect rig.strokes.size == 3 and rig.meter.session().gaps == 0
  expect rig.strokes.all(stroke => stroke.is_complete and is_sprint_power(stroke))
}

test "a chip that never comes back leaves the last stroke incomplete" {
  var rig = Rig()
  rig.run_until(0.7, sprint)
  rig.crank.set_connected(each(Chip.all), false)
  rig.run_until(1.6, sprint)
  expect rig.finish().incomplete_strokes == 1
  expect rig.strokes.map(stroke => stroke.ending) == [:full_turn, :signal_lost]
}

test "a chip's reset is reported, and the meter carries on" {
  chip = each(Chip.all)
  var rig = Rig()
  rig.run_until(0.7, sprint)
  rig.crank.reset(chip)
  rig.run_until(2.0, sprint)
  expect rig.faults == [:out_of_step(chip)]
  expect "{rig.faults[0]}" == "the {chip.name} chip's timer was out of step with the host's clock"
  expect rig.strokes.map(stroke => stroke.is_complete) == [true, false, false, true]
  expect is_sprint_power(rig.strokes[3])
}

test "polling too late overflows the queues, which marks the strokes on both sides" {
  var rig = Rig()
  rig.run_until(0.5, sprint)
  rig.run_until(1.5, sprint, interval: 1_000_000)
  rig.run_until(2.7, sprint)
  expect rig.strokes.map(stroke => (stroke.ending, stroke.is_complete))
    == [(:full_turn, true), (:signal_lost, false), (:full_turn, false), (:full_turn, true)]
  expect rig.finish().gaps == 1
}

// The crank rests until 6 seconds, makes ten turns at 120 rpm and 50 N·m, and rests again.
fn ten_turns(seconds: F64) -> Truth {
  Truth {
    turns: 2.0 * (seconds - 6.0).clamp(0.0, 5.0),
    torque: if 6.0 <= seconds < 11.0 { 50.0 } else { 0.0 },
  }
}

// Every strain sample is damaged until this moment, and so is the next one.
fn Rig.run_unreadable_until(edit self, seconds: F64, ride: fn(F64) -> Truth) {
  while F64(@crank.now) < seconds * 1e6 {
    @crank.spoil_next_sample(:strain, :bit_flipped)
    @crank.run(2000, ride)
    @poll()
  }
}

test "riding that falls wholly inside a gap doesn't look like a session at rest" {
  var rig = Rig()
  rig.run_until(5.9, ten_turns)
  rig.run_unreadable_until(8.0, ten_turns)
  if each(false, true) { expect rig.finish() == Session { gaps: 1 } }
  rig.run_unreadable_until(11.2, ten_turns)
  rig.run_until(14.0, ten_turns)
  expect rig.finish() == Session { gaps: 1 } and rig.strokes.is_empty()
}

test "a long loss is a gap and a short one isn't, though both mark their strokes" {
  (losses, gaps, incomplete) = each((2, 1, 3), (0, 0, 0))
  var rig = Rig()
  for (from, until) in [(7.2, 7.22), (9.1, 9.3)][..losses] {
    rig.run_until(from, ten_turns, interval: 10_000)
    rig.run_unreadable_until(until, ten_turns)
  }

  rig.run_until(14.0, ten_turns)
  session = rig.finish()
  expect session.gaps == gaps and session.incomplete_strokes == incomplete
  if losses > 0 { expect session.strokes == 11 }
}

test "the time before the first reading is no gap" {
  var rig = Rig()
  rig.run_unreadable_until(1.0, sprint)
  expect rig.finish() == Session {}
  rig.run_until(2.0, sprint)
  expect rig.finish().gaps == 0
}

type Event =
  | poll_after(Interval)
  | wait(Interval)
  | spoil(Chip, Mishap)
  | reset(Chip)
  | connect(Chip, Bool)
  | finish

type Events = List<Event> where it.size <= 30

test "whatever goes wrong, the totals add up and a complete turn has the right power" (
  events: Events,
) {
  var rig = Rig(), total = 0
  for event in events + [:connect(:strain, true), :connect(:angle, true)] {
    match event {
      :poll_after(interval) => rig.run_until(F64(rig.crank.now + 200_000) / 1e6, sprint, interval)
      :wait(interval) => rig.crank.run(2 * interval, sprint)
      :spoil(chip, mishap) => rig.crank.spoil_next_sample(chip, mishap)
      :reset(chip) => rig.crank.reset(chip)
      :connect(chip, is_connected) => rig.crank.set_connected(chip, is_connected)
      :finish => total += rig.finish().microjoules
    }
  }

  rig.run_until(F64(rig.crank.now) / 1e6 + 1.4, sprint)
  expect rig.strokes.last()?.is_complete == true
  total += rig.finish().microjoules
  expect total == rig.strokes.sum(stroke => stroke.microjoules)
  for i, stroke in rig.strokes {
    if stroke.is_complete and stroke.ending == :full_turn { expect is_sprint_power(stroke) }
    if i > 0 { expect rig.strokes[i - 1].ended_at <= stroke.started_at }
  }
}

test "the meter's state is a few hundred bytes, and doesn't grow" {
  var rig = Rig()
  size = bytes.memory_size(rig.meter) else panic("a meter is plain data")
  rig.run_until(5.0, _ => Truth {})
  rig.run_until(7.0, sprint)
  expect size <= 768 and bytes.memory_size(rig.meter) == size
}
