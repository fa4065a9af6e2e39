// Measures power and work with nothing going wrong, and the state that the meter needs for it.
import bytes
import crank { Calibration, Counts, Session }
import math { tau }
import crank/simulator { Flaws, Truth }
import ./rides { is_sprint_power, sprint }
import ./rig { PartsPerMillion, Rig, clock_errors }

type Interval = Int where 2000 <= it <= 200_000

test "power is right whatever the chips' clock errors, and however often it's polled" (
  strain_error: PartsPerMillion,
  angle_error: PartsPerMillion,
  interval: Interval,
  seed: Int,
) {
  flaws = clock_errors(strain_error, angle_error)
  var rig = Rig(flaws, seed)
  rig.run_until(1.6, sprint, interval)
  expect rig.strokes.size == 3 and rig.faults.is_empty() and rig.meter.dropped_samples == 0
  for stroke in rig.strokes {
    expect is_sprint_power(stroke) and (stroke.millirpm() - 120_000).abs() < 50
    expect stroke.is_complete and not stroke.is_standing_start
  }
}

// The torque, in newton-meters, at which a gauge with this label reads `bending`.
fn torque_at(calibration: Calibration, bending: Counts) -> F64 {
  F64(Int(bending) - calibration.factory_zero) * F64(calibration.micronewton_meters_per_count) / 1e6
}

test "with any label, a turn has the right work at any torque that the gauge can read" (
  calibration: Calibration,
  bending: Counts,
) {
  torque = torque_at(calibration, bending)
  var rig = Rig(Flaws { torque_noise: 0.0 }, calibration: calibration)
  rig.run_until(0.6, seconds => Truth { turns: 2.0 * seconds, torque })
  expect rig.strokes.size == 1 and rig.strokes[0].is_complete

  // Torque is kept to a millinewton-meter, and pi to seven digits.
  error = F64(rig.strokes[0].microjoules) / 1e6 / tau - torque
  expect error.abs() <= 0.0011 + torque.abs() * 1e-7
}

test "nothing drifts or is lost as both chips' timers wrap" {
  var rig = Rig()
  rig.run_until(30.2, sprint)
  expect rig.strokes.size == 60
  expect rig.strokes.all(stroke => stroke.is_complete and is_sprint_power(stroke))
  expect rig.meter.session().microjoules == rig.strokes.sum(stroke => stroke.microjoules)

  session = rig.finish()
  expect session.strokes == 61 and rig.meter.session() == Session {}
  expect session.microjoules == rig.strokes.sum(stroke => stroke.microjoules)
}

test "samples from before the first poll are cleared without a fault" {
  var rig = Rig {}
  rig.bike.run(5_000_000, sprint)
  rig.poll()
  rig.run_until(6.2, sprint)
  expect rig.strokes.size == 2 and rig.faults.is_empty() and rig.meter.dropped_samples == 0
  expect rig.strokes.all(stroke => stroke.is_complete and is_sprint_power(stroke))
}

test "the meter's state is a few hundred bytes, and doesn't grow" {
  var rig = Rig()
  size = bytes.memory_size(rig.meter) else panic("a meter is plain data")
  rig.run_until(5.0, _ => Truth {})
  rig.run_until(7.0, sprint)
  expect size <= 768 and bytes.memory_size(rig.meter) == size
}
