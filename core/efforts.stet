// A course, and the splits and efforts that are timed over it.
import ./results { Stroke }
import ./units { Micros, Torque, full_turn }
import ./work { mean_cadence, mean_power }

pub type Rollout = i32 where 2000 <= it <= 12_000
pub type SplitLength = i32 where 15_000 <= it <= 1_000_000
pub type SplitCount = i32 where 1 <= it <= 1000

pub data Course {
  rollout: Rollout,           // millimeters for each turn of the crank
  split_length: SplitLength,  // millimeters
  splits: SplitCount,
}

// How far the crank has turned when it has done this many splits. Each line is worked out from the
// start, so that rounding doesn't build up.
internal fn Course.angle_at(self, line: SplitCount) -> Int {
  claim (result * @rollout).floor_div(full_turn) == line * @split_length

  (Int(line) * @split_length * full_turn).ceil_div(@rollout)
}

// A split is finished at its own line, and an effort at the last. The rest are as for a stroke.
pub type Outcome = finished | stopped | signal_lost | session_ended

// The ride from one line to the next, or the part that was done before `ending` cut it short.
pub data Split {
  number: SplitCount,
  started_at: Micros,
  ended_at: Micros,
  millimeters: Int,
  microjoules: Int,
  angle: Int,           // the crank's net turning, in 65,536ths of a turn
  peak_torque: Torque,  // the highest corrected reading, in millinewton-meters
  ending: Outcome,
  is_complete: Bool,  // false if samples were missing, so that its figures are only estimates
} where started_at < ended_at

// The ride from a standing start to the last line, or to where `ending` cut it short.
pub data Effort {
  splits: SplitCount,
  started_at: Micros,
  ended_at: Micros,
  millimeters: Int,
  microjoules: Int,
  angle: Int,
  peak_torque: Torque,
  ending: Outcome,
  is_complete: Bool,

  // These are from the complete whole turns forward that lie wholly inside it.
  most_powerful: Stroke?,
  fastest: Stroke?,
} where started_at < ended_at

// Each split is handed over as it ends, and the effort after its last split.
pub type Timed = split(Split) | effort(Effort)

// The split's mean power.
pub fn Split.milliwatts(self) -> Int { mean_power(@microjoules, @ended_at - @started_at) }

// The split's mean cadence, in thousandths of a turn per minute.
pub fn Split.millirpm(self) -> Int { mean_cadence(@angle, @ended_at - @started_at) }

// The effort's mean power.
pub fn Effort.milliwatts(self) -> Int { mean_power(@microjoules, @ended_at - @started_at) }

// The effort's mean cadence, in thousandths of a turn per minute.
pub fn Effort.millirpm(self) -> Int { mean_cadence(@angle, @ended_at - @started_at) }
