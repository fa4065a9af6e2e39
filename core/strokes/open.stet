// Adds up the steps of the stroke that's under way, and cuts it at each whole turn.
part of strokes

const fastest_rpm = 600

// Whether a straight line between two points is a fair account of what the crank did.
internal fn can_join(from: Point, to: Point) -> Bool {
  elapsed = to.time - from.time
  elapsed > 0
    and not is_gap_between(from, to)
    and turned(from.angle, to.angle).abs() * 60_000_000 <= elapsed * fastest_rpm * full_turn
}

// A stroke that's under way, from `started_at` to the latest point.
pub type Open {
  pub readonly started_at: Micros,
  pub readonly last: Point,
  pub readonly microjoules: Int = 0,
  pub readonly angle: Int = 0,
  pub readonly peak_torque: Torque,  // kept in case this stroke begins an effort
  pub readonly is_complete: Bool = true,
  pub readonly is_standing_start: Bool = false,
}
  where started_at <= last.time
    and -full_turn < angle < full_turn
    and (started_at < last.time or (microjoules == 0 and angle == 0))

fn Open.at(point: Point, is_standing_start: Bool = false) -> Open {
  Open { started_at: point.time, last: point, peak_torque: point.torque, is_standing_start }
}

// Extends the stroke to a later point. If that finishes a turn, it's returned, and the rest of the
// step begins the next.
fn Open.extend(edit self, point: Point, follows_loss: Bool) -> Stroke? {
  require 0 < point.time - @last.time <= longest_step

  // Sharing a step between two strokes never turns braking into work.
  claim if old @microjoules <= 0 and work.between(old @last, point) <= 0 {
    @microjoules <= 0 and work_in(result) <= 0
  }

  if follows_loss { @is_complete = false }
  @peak_torque = max(@peak_torque, point.torque)
  angle = @angle + turned(@last.angle, point.angle)
  if angle.abs() < full_turn {
    microjoules = add_work(@microjoules, work.between(@last, point))
    self = Open { ..self, last: point, microjoules, angle }
    return none
  }

  turn = if angle > 0 { full_turn } else { -full_turn }
  cut = work.cut_at(@last, point, turn - @angle)
  stroke = Stroke {
    started_at: @started_at,
    ended_at: cut.time,
    microjoules: add_work(@microjoules, cut.work_before),
    angle: turn,
    ending: :full_turn,
    is_complete: @is_complete,
    is_standing_start: @is_standing_start,
  }

  self = Open {
    started_at: cut.time,
    last: point,
    microjoules: cut.work_after,
    angle: angle - turn,
    peak_torque: point.torque,
    is_complete: not follows_loss,
  }

  stroke
}

// Returns the stroke as far as its latest point, or none if it's empty.
fn Open.so_far(self, ending: Ending) -> Stroke? {
  if @started_at == @last.time { return none }
  Stroke {
    started_at: @started_at,
    ended_at: @last.time,
    microjoules: @microjoules,
    angle: @angle,
    ending,
    is_complete: @is_complete and ending != :signal_lost,
    is_standing_start: @is_standing_start,
  }
}
