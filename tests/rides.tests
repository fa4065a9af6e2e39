// What the crank does, in rides that tests on several subjects share.
import crank { Stroke }
import math { tau }
import crank/simulator { Truth }

// 120 rpm, with a mean torque of 50 N·m, which is 628.32 W. The crank's speed ripples with the
// torque, which adds 15.79 W. That part would be lost if the two chips weren't lined up.
pub fn sprint(seconds: F64) -> Truth {
  phase = 4.0 * tau * seconds
  Truth { turns: 2.0 * seconds + 0.004 * phase.sin(), torque: 50.0 + 50.0 * phase.cos() }
}

pub fn is_sprint_power(stroke: Stroke) -> Bool { (stroke.milliwatts() - 644_110).abs() < 400 }

// The crank turns this far between two moments, at an even speed.
pub data Move { degrees: F64, from: F64, until: F64 }

// The torque is the same throughout. From the gun, the crank speeds up evenly.
pub data Launch {
  moves: List<Move> = [],
  gun: F64 = 8.0,
  first_turn: F64 = 2.5,
  position: F64 = 0.0,
  torque: Int = 250,
}

pub fn Launch.truth(self, seconds: F64) -> Truth {
  var turns = @position + (max(seconds - @gun, 0.0) / @first_turn).powi(2)
  for move in @moves {
    share = (seconds - move.from) / (move.until - move.from)
    turns += move.degrees / 360.0 * share.clamp(0.0, 1.0)
  }

  Truth { turns, torque: F64(@torque) }
}

// From a gun at 3 seconds, this takes until 16.975 to ride 250 m with a rollout of 8 m.
pub fn steady_lap(seconds: F64) -> Truth { Launch { gun: 3.0, torque: 100 }.truth(seconds) }
