// Tests when the meter zeroes itself, and what it learns about temperature.
import crank { Calibration, Meter, Slope }
import math { tau }
import crank/simulator { Flaws, Truth }
import ./rides { is_sprint_power, sprint }
import ./rig { Rig, is_near, label }

// The finest gauge, the coarsest, and one in between.
const other_labels = [
  Calibration { factory_zero: 2_000_000, micronewton_meters_per_count: 1 },
  Calibration { factory_zero: -8_000_000, micronewton_meters_per_count: 1000 },
  Calibration { factory_zero: 731_007, micronewton_meters_per_count: 237 },
]

test "with another label, it zeroes within 5 N·m of that label's zero, and nowhere else" {
  (drift, zero) = each((4.998, 4998), (-4.998, -4998), (5.002, none), (-5.002, none))
  flaws = Flaws { zero_error: drift, torque_noise: 0.0 }
  var rig = Rig(flaws, calibration: each(other_labels))
  rig.run_until(4.2, _ => Truth {})
  expect rig.meter.zero()?.raw_torque == zero
}

test "a chip that's within its noise of 5 N·m may never zero" {
  (drift, is_zeroed) = each((4.96, true), (-4.96, true), (4.98, false), (-4.98, false))
  var rig = Rig(Flaws { zero_error: drift })
  rig.run_until(30.0, _ => Truth {})
  expect (rig.meter.zero() is not none) == is_zeroed
}

// The bike rests for 6 seconds. The rider then presses at the gate, and sets off at 20 seconds.
fn gate_start(seconds: F64, pressing: Truth) -> Truth {
  if seconds < 6.0 { return Truth { turns: pressing.turns } }
  if seconds < 20.0 { return pressing }
  Truth { turns: pressing.turns + ((seconds - 20.0) / 3.0).powi(2), torque: 250.0 }
}

test "no press at the gate zeroes it, and the start that follows is measured" {
  pressing = each(
    Truth { turns: 0.15, torque: 180.0, axial_force: 600.0 },
    Truth { turns: 0.15, torque: -30.0 },
    Truth { turns: 0.25, torque: -2.0 },
    Truth { turns: 0.5, torque: 0.3, axial_force: -700.0 },
  )

  var rig = Rig(Flaws { zero_error: 3.0 })
  rig.run_until(6.0, seconds => gate_start(seconds, pressing))
  zero = rig.meter.zero() else panic("the bike has rested")
  expect (zero.raw_torque - 3000).abs() <= 3
  rig.run_until(23.1, seconds => gate_start(seconds, pressing))
  expect rig.meter.zero() == zero

  // 250 N·m for a turn is 1,571 J, which is 524 W over 3 seconds.
  [start] = rig.strokes else panic("the crank made one turn")
  expect start.is_standing_start and start.is_complete
  expect (start.started_at - 20_000_000).abs() < 60_000
  expect (start.microjoules - 1_570_796_000).abs() < 1_000_000
  expect (start.milliwatts() - 523_600).abs() < 11_000
}

test "a press that grows little by little isn't followed, and the next real rest puts it right" {
  is_in_steps = each(true, false)
  var rig = Rig()
  rig.run_until(5.0, _ => Truth {})
  rig.run_until(50.0, seconds => Truth {
    torque: if is_in_steps {
      0.45 * ((seconds - 0.5) / 4.5).floor()
    } else {
      0.03 * (seconds - 5.0)
    },
  })

  expect rig.meter.zero() is some(zero) and zero.raw_torque.abs() <= 550
  rig.run_until(55.0, _ => Truth {})
  rig.run_until(57.0, sprint)
  expect rig.strokes.size >= 3 and rig.strokes[1..].all(is_sprint_power)
}

test "a meter that's switched on at the gate doesn't zero, and nor does one on a rolling bike" {
  var rig = Rig(Flaws { torque_noise: 0.0, angle_noise: 0.0 })
  rig.run_until(10.0, _ => Truth { torque: 120.0 })
  rig.run_until(20.0, seconds => Truth { turns: (seconds - 10.0) / 10.0 })
  expect rig.meter.zero() is none
}

test "a damaged sample every 3 seconds keeps it from zeroing, until it's asked to" {
  var rig = Rig(Flaws { zero_error: 2.0 })
  for seconds in 3..=30 by 3 {
    rig.run_until(F64(seconds), _ => Truth {})
    rig.bike.spoil_next_sample(:strain, :bit_flipped)
  }

  rig.run_until(31.0, _ => Truth {})
  expect rig.meter.zero() is none and rig.meter.dropped_samples == 10
  rig.meter.request_zero()
  rig.run_until(32.1, _ => Truth {})
  expect rig.meter.zero_request() == :done
  expect rig.meter.zero() is some(zero) and is_near(zero.raw_torque, 2000, 10)
}

test "two rests teach it the drift, so power stays right as the crank warms" {
  flaws = Flaws { zero_error: -1.0, zero_slope: 0.08 }
  var rig = Rig(flaws)
  rig.run_until(5.0, _ => Truth { celsius: 12.0 })
  rig.run_until(10.0, seconds => Truth {
    turns: 0.001,
    celsius: 22.0,
    torque: if seconds < 5.5 { 40.0 } else { 0.0 },
  })

  expect (rig.meter.slope() - 80_000).abs() <= 300

  // Uncorrected, the next 15 degrees would add 15 W. A new meter can be handed the slope.
  if each(false, true) {
    rig.meter = Meter(label, rig.meter.slope())
    rig.run_until(15.0, _ => Truth { celsius: 22.0 })
  }

  rig.run_until(18.0, seconds => Truth { ..sprint(seconds), celsius: 37.0 })
  expect rig.strokes.size >= 5 and rig.strokes[2..].all(is_sprint_power)
}

test "two rests teach it the drift of the steepest chip too" {
  var rig = Rig(Flaws { zero_error: 2.0, zero_slope: 0.1 }, seed: each(1..=10))
  rig.run_until(4.2, _ => Truth { celsius: 18.0 })
  rig.run_until(8.4, _ => Truth { celsius: 24.0 })
  expect (rig.meter.slope() - 100_000).abs() <= 1000
}

// These keep the zero within 4.9 N·m of the factory's. Temperatures are in hundredths of a degree.
type ZeroError = Int where -900 <= it <= 900
type FirstRest = Int where 1000 <= it <= 3000
type Span = Int where 500 <= it <= 3000

test "any two rests at least 5 degrees apart teach it the slope of any chip" (
  slope: Slope,
  zero_error: ZeroError,
  first: FirstRest,
  span: Span,
  is_cooling: Bool,
  seed: Int,
) {
  second = if is_cooling { first - span } else { first + span }
  var rig = Rig(Flaws { zero_error: F64(zero_error) / 1e3, zero_slope: F64(slope) / 1e6 }, seed)
  rig.run_until(4.2, _ => Truth { celsius: F64(first) / 100.0 })
  rig.run_until(8.4, _ => Truth { turns: 0.002, celsius: F64(second) / 100.0 })

  // From one rest to the other, the correction is right to 0.008 N·m.
  expect (rig.meter.slope() - slope).abs() * span / 100_000 <= 8
}

// The only load is the pedal's weight.
fn parked(turns: F64, celsius: F64) -> Truth {
  Truth { turns, torque: 0.22 * (tau * turns).sin(), celsius }
}

// The crank rests at 90 degrees, and from 10 to 12 seconds it turns to 270 and warms this much.
fn half_turn(seconds: F64, warming: F64) -> Truth {
  share = ((seconds - 10.0) / 2.0).clamp(0.0, 1.0)
  parked(0.25 + 0.5 * share, 20.0 + warming * share)
}

test "the pedal's weight is in the zero, but isn't learned as drift" {
  var rig = Rig()
  rig.run_until(22.0, seconds => half_turn(seconds, 6.0))
  expect rig.meter.zero() is some(zero) and (zero.raw_torque + 220).abs() <= 10
  expect rig.meter.slope() == 0
}

test "a crank that's parked at a new angle learns its slope from the rests there" {
  var rig = Rig(Flaws { zero_slope: 0.05 })
  rig.run_until(22.0, seconds => half_turn(seconds, 1.0))
  rig.run_until(92.0, seconds => parked(0.75, 21.0 + min(seconds - 22.0, 60.0) / 10.0))
  expect (rig.meter.slope() - 50_000).abs() <= 2000
}

// The crank rests at this many degrees, then at 4 from 11 seconds, and then warmer at 6 from 21.
fn three_rests(seconds: F64, first: F64) -> Truth {
  to_second = (seconds - 10.0).clamp(0.0, 1.0)
  to_third = (seconds - 20.0).clamp(0.0, 1.0)
  degrees = first + (4.0 - first) * to_second + 2.0 * to_third
  Truth { turns: degrees / 360.0, celsius: 20.0 + 6.0 * to_third }
}

test "two rests make a slope only if both are within 5 degrees of their search's first" {
  (first, slope, tolerance) = each((0.0, 0, 0), (4.0, 80_000, 1000))
  var rig = Rig(Flaws { zero_slope: 0.08 })
  rig.run_until(30.0, seconds => three_rests(seconds, first))
  expect rig.meter.zero() is some(zero) and is_near(zero.raw_torque, 480, 10)
  expect is_near(rig.meter.slope(), slope, tolerance)
}
