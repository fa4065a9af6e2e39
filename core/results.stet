// The strokes and the totals that the meter hands over.
import ./units { Micros, full_turn }
import ./work { add_work, mean_cadence, mean_power }

pub type Ending = full_turn | stopped | signal_lost | session_ended

// One turn of the crank, or the part of one that was made before `ending` cut it short.
pub data Stroke {
  started_at: Micros,
  ended_at: Micros,
  microjoules: Int,
  angle: Int,  // how far the crank turned, in 65,536ths of a turn. Backward is negative.
  ending: Ending,
  is_complete: Bool,        // false if samples were missing, so that its work is only an estimate
  is_standing_start: Bool,  // it went forward from a rest, or from a rock that followed a rest
} where started_at < ended_at and -full_turn <= angle <= full_turn

// The stroke's mean power.
pub fn Stroke.milliwatts(self) -> Int { mean_power(@microjoules, @ended_at - @started_at) }

// The stroke's mean cadence, in thousandths of a turn per minute.
pub fn Stroke.millirpm(self) -> Int { mean_cadence(@angle, @ended_at - @started_at) }

// The totals of the strokes that have been reported, and of the gaps that may have hidden others.
pub data Session {
  microjoules: Int = 0,
  strokes: Size = 0,
  incomplete_strokes: Size = 0,
  gaps: Size = 0,  // how often there was no reading for over 40 ms, even with the crank at rest
}

internal fn Session.count(edit self, stroke: Stroke) {
  @microjoules = add_work(@microjoules, stroke.microjoules)
  @strokes += 1
  if not stroke.is_complete { @incomplete_strokes += 1 }
}
