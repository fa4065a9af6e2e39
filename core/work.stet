// The work that's done on the crank from one point to the next.
import ./units { Point, full_turn, turned }

pub type StepWork = Int where -100_000_000_000 <= it <= 100_000_000_000

// Returns the mean of the two torques times the angle turned, in microjoules.
pub fn between(from: Point, to: Point) -> StepWork {
  spec angle = turned(from.angle, to.angle)

  // Backward pressure on a crank that's going forward is negative work, and forward is positive.
  claim if angle > 0 and from.torque + to.torque <= -21 { result < 0 }
  claim if angle > 0 and from.torque + to.torque >= 21 { result > 0 }
  claim if angle >= 0 and from.torque + to.torque <= 0 { result <= 0 }

  // However hard it's pressed, a crank that doesn't move has no work done on it.
  claim if from.angle == to.angle { result == 0 }

  // Pi is taken as 355/113, which is right to seven digits. The division rounds toward zero, so it
  // favors neither forward nor backward pressure.
  (Int(from.torque) + to.torque) * turned(from.angle, to.angle) * 355_000 / (113 * full_turn)
}

internal fn add_work(total: Int, more: Int) -> Int {
  total.checked_add(more) else panic("a session has less work than a century at 2 kW")
}
