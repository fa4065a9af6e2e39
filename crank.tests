import math { tau }
import ./simulator { Crank, Flaws, Mishap, Truth }

const label = Calibration {
  factory_zero: simulator.factory_zero,
  micronewton_meters_per_count: simulator.micronewton_meters_per_count,
}

// A meter on a simulated crank, with all that it has reported.
type Rig {
  crank: Crank,
  meter: Meter = Meter(label),
  strokes: List<Stroke> = [],
  faults: List<Fault> = [],
}

fn Rig.new(flaws: Flaws = Flaws {}, seed: Int = 1) -> Rig {
  var rig = Rig { crank: Crank(flaws, seed) }
  rig.poll()
  rig
}

fn Rig.poll(edit self) {
  with Board = edit @crank {
    @meter.poll(stroke => @strokes.push(stroke)) catch fault { @faults.push(fault) }
  }
}

fn Rig.run_until(edit self, seconds: F64, ride: fn(F64) -> Truth, interval: Micros = 50_000) {
  while F64(@crank.now) < seconds * 1e6 {
    @crank.run(interval, ride)
    @poll()
  }
}

fn Rig.finish(edit self) -> Session { @meter.finish(stroke => @strokes.push(stroke)) }

// 120 rpm, with a mean torque of 50 N·m, which is 628.32 W. The crank's speed ripples with the
// torque, which adds 15.79 W. That part would be lost if the two chips weren't lined up.
fn sprint(seconds: F64) -> Truth {
  phase = 4.0 * tau * seconds
  Truth { turns: 2.0 * seconds + 0.004 * phase.sin(), torque: 50.0 + 50.0 * phase.cos() }
}

fn is_sprint_power(stroke: Stroke) -> Bool { (stroke.milliwatts() - 644_110).abs() < 400 }

type PartsPerMillion = Int where -20_000 <= it <= 20_000
type Interval = Int where 2000 <= it <= 200_000

test "power is right whatever the chips' clock errors, and however often it's polled" (
  strain_error: PartsPerMillion,
  angle_error: PartsPerMillion,
  interval: Interval,
  seed: Int,
) {
  flaws = Flaws {
    strain_clock_error: F64(strain_error) / 1e6,
    angle_clock_error: F64(angle_error) / 1e6,
  }

  var rig = Rig(flaws, seed)
  rig.run_until(1.6, sprint, interval)
  expect rig.strokes.size == 3 and rig.faults.is_empty() and rig.meter.dropped_samples == 0
  for stroke in rig.strokes {
    expect is_sprint_power(stroke) and (stroke.millirpm() - 120_000).abs() < 50
    expect stroke.is_complete and not stroke.is_standing_start
  }
}

test "nothing drifts or is lost as both chips' timers wrap" {
  var rig = Rig()
  rig.run_until(30.2, sprint)
  expect rig.strokes.size == 60
  expect rig.strokes.all(stroke => stroke.is_complete and is_sprint_power(stroke))
  expect rig.meter.session().microjoules == rig.strokes.sum(stroke => stroke.microjoules)

  session = rig.finish()
  expect session.strokes == 61 and rig.meter.session() == Session {}
  expect session.microjoules == rig.strokes.sum(stroke => stroke.microjoules)
}

test "samples from before the first poll are cleared without a fault" {
  var rig = Rig { crank: Crank() }
  rig.crank.run(5_000_000, sprint)
  rig.poll()
  rig.run_until(6.2, sprint)
  expect rig.strokes.size == 2 and rig.faults.is_empty() and rig.meter.dropped_samples == 0
  expect rig.strokes.all(stroke => stroke.is_complete and is_sprint_power(stroke))
}
