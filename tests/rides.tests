// What the crank does, in rides that tests on several subjects share.
import crank/simulator { Truth }

// The crank turns this far between two moments, at an even speed.
pub data Move { degrees: F64, from: F64, until: F64 }

// The torque is the same throughout. From the gun, the crank speeds up evenly.
pub data Launch {
  moves: List<Move> = [],
  gun: F64 = 8.0,
  first_turn: F64 = 2.5,
  position: F64 = 0.0,
  torque: Int = 250,
}

pub fn Launch.truth(self, seconds: F64) -> Truth {
  var turns = @position + (max(seconds - @gun, 0.0) / @first_turn).powi(2)
  for move in @moves {
    share = (seconds - move.from) / (move.until - move.from)
    turns += move.degrees / 360.0 * share.clamp(0.0, 1.0)
  }

  Truth { turns, torque: F64(@torque) }
}
