// The work that's done on the crank from one point to the next, and the arithmetic that strokes,
// splits and efforts all do with it.
import ./gaps { longest_step }
import ./units { Micros, Point, full_turn, turned }

pub type StepWork = Int where -100_000_000_000 <= it <= 100_000_000_000

// Returns the mean of the two torques times the angle turned, in microjoules.
pub fn between(from: Point, to: Point) -> StepWork {
  spec angle = turned(from.angle, to.angle)

  // Backward pressure on a crank that's going forward is negative work, and forward is positive.
  claim if angle > 0 and from.torque + to.torque <= -21 { result < 0 }
  claim if angle > 0 and from.torque + to.torque >= 21 { result > 0 }
  claim if angle >= 0 and from.torque + to.torque <= 0 { result <= 0 }

  // However hard it's pressed, a crank that doesn't move has no work done on it.
  claim if from.angle == to.angle { result == 0 }

  // Pi is taken as 355/113, which is right to seven digits. The division rounds toward zero, so it
  // favors neither forward nor backward pressure.
  (Int(from.torque) + to.torque) * turned(from.angle, to.angle) * 355_000 / (113 * full_turn)
}

// A step that's cut in two, where a stroke or a split ends.
internal data Cut { time: Micros, work_before: Int, work_after: Int }

// Cuts a step where the crank had turned by `angle`, and shares its time and work in proportion.
// The second part's work isn't rounded separately, so the two add up exactly.
internal inline fn cut_at(from: Point, to: Point, angle: Int) -> Cut {
  require 0 < to.time - from.time <= longest_step
  require 0 < angle.abs() <= turned(from.angle, to.angle).abs()

  claim result.work_before + result.work_after == between(from, to)
  claim if angle == turned(from.angle, to.angle) { result.work_after == 0 }

  step = turned(from.angle, to.angle).abs()
  whole = between(from, to)
  work_before = whole * angle.abs() / step
  time = from.time + (to.time - from.time) * angle.abs() / step
  Cut { time, work_before, work_after: whole - work_before }
}

internal fn add_work(total: Int, more: Int) -> Int {
  total.checked_add(more) else panic("a session has less work than a century at 2 kW")
}

// In milliwatts.
internal fn mean_power(microjoules: Int, micros: Int) -> Int {
  microjoules.mul_div(1000, micros, :half_even)
    else panic("a measured ride has far less power than an Int holds")
}

// In thousandths of a turn per minute.
internal fn mean_cadence(angle: Int, micros: Int) -> Int {
  require micros > 0

  // An Int overflows here after 2,300 turns, but is quicker until then.
  scale = 60_000_000_000
  if angle.checked_mul(scale) is some(scaled) { return scaled / full_turn / micros }
  Int.of(i128(angle) * scale / full_turn / micros)
    else panic("a measured ride is no faster than 600 rpm")
}
