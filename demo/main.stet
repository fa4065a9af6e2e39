// One effort on a simulated bike. It rests, waits at the gate under load, sprints from a standing
// start, and is braked to a stop by the rider's legs.
import math { tau }
import ../board { Board }
import ../crank { Calibration, Meter, Stroke }
import ../simulator { Crank, Flaws, Truth }

// The ride's moments, in seconds.
const mounts = 6.0
const gun = 16.0
const eases_off = 26.0
const stops = 34.0

const gate_position = 0.15

// The crank's speed and position, in turns, this many seconds into the sprint.
fn sprint_speed(seconds: F64) -> F64 { 2.3 * (1.0 - (-seconds / 7.0).exp()) }
fn sprint_turns(seconds: F64) -> F64 { gate_position + 2.3 * seconds - 7.0 * sprint_speed(seconds) }

fn pedaling(turns: F64, mean_torque: F64) -> Truth {
  Truth { turns, torque: mean_torque * (1.0 - 0.7 * (2.0 * tau * turns).cos()) }
}

fn ride(seconds: F64) -> Truth {
  if seconds < mounts { return Truth { turns: gate_position } }
  if seconds < gun {
    return Truth { turns: gate_position, torque: 190.0, axial_force: 800.0 }
  }

  if seconds < eases_off {
    return pedaling(sprint_turns(seconds - gun), 260.0 - 80.0 * sprint_speed(seconds - gun))
  }

  braking = min(seconds, stops) - eases_off
  slowing = 1.0 - braking / (stops - eases_off) / 2.0
  turns = sprint_turns(eases_off - gun) + sprint_speed(eases_off - gun) * braking * slowing
  pedaling(turns, if seconds < stops { -45.0 } else { 0.0 })
}

fn column(value: Int, unit: F64, places: Size) -> Text {
  (F64(value) / unit).to_fixed(places).pad_start(8)
}

fn print_stroke(stroke: Stroke) {
  var line = column(stroke.started_at, 1e6, 2)
  line.add(column(stroke.millirpm(), 1e3, 0))
  line.add(column(stroke.microjoules, 1e6, 0))
  line.add(column(stroke.milliwatts(), 1e3, 0))
  if stroke.is_standing_start { line.add("  standing start") }
  if stroke.ending != :full_turn { line.add("  {stroke.ending}") }
  if not stroke.is_complete { line.add("  incomplete") }
  Console.print(line)
}

fn main() {
  var bike = Crank(Flaws { zero_error: 2.4 })
  var meter = Meter(Calibration {
    factory_zero: simulator.factory_zero,
    micronewton_meters_per_count: simulator.micronewton_meters_per_count,
  })

  Console.print("   start     rpm  joules   watts")
  while bike.now < 36_000_000 {
    if bike.now == 23_000_000 { bike.spoil_next_sample(:strain, :bit_flipped) }
    bike.run(50_000, ride)
    with Board = edit bike {
      meter.poll(print_stroke) catch fault { Log.line("{fault}") }
    }
  }

  session = meter.finish(print_stroke)
  Console.print("{session.strokes} strokes, {session.microjoules / 1_000_000} J in all")
  if meter.zero() is some(zero) {
    Console.print(
      "last zeroed at {(F64(zero.time) / 1e6).to_fixed(1)} s, to {zero.raw_torque} mN·m"
    )
  }
}
