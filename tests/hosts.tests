// Runs the meter on hosts whose clocks are coarse, unsteady or set back.
import crank/simulator { Flaws, Truth }
import ./rig { Rig, is_near }

// The host's time is the true time, rounded to the nearest millisecond.
fn run_in_milliseconds(edit rig: Rig, until: F64, ride: fn(F64) -> Truth, interval: Size = 990) {
  while rig.seconds() < until {
    rig.bike.run(interval, ride)
    rig.ahead = (rig.bike.now + 500) / 1000 * 1000 - rig.bike.now
    rig.poll()
  }
}

// The crank is still and unloaded until this moment, and then turns at 120 rpm with 50 N·m.
fn riding_from(start: F64, seconds: F64) -> Truth {
  if seconds < start { Truth {} } else { Truth { turns: 2.0 * (seconds - start), torque: 50.0 } }
}

test "a host with a millisecond clock that polls every 990 µs loses nothing" {
  var rig = Rig(flaws: Flaws { zero_error: 2.0 })
  run_in_milliseconds(edit rig, 120.0, seconds => riding_from(60.0, seconds))
  _ = rig.finish()
  expect rig.faults.size == 0 and rig.meter.dropped_samples == 0
  expect rig.meter.zero() is some(zero) and is_near(zero.raw_torque, 2000, 10)
  expect rig.strokes.size == 120 and rig.strokes.all(stroke => stroke.is_complete)
  expect is_near(rig.strokes[5].milliwatts(), 628_000, 2000)
}

test "and its request for a zero is done" {
  var rig = Rig(flaws: Flaws { zero_error: 2.0 })
  run_in_milliseconds(edit rig, 10.0, _ => Truth {})
  rig.meter.request_zero()
  run_in_milliseconds(edit rig, 11.099, _ => Truth {})
  expect rig.meter.zero_request() == :done
}
