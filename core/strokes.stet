// Cuts a stream of points into strokes, and keeps the session's total.
import ./units { Micros, Point, full_turn, turned }
import ./work

// At 600 rpm, the crank takes longer than this to go half a turn. Over a longer gap, there would be
// no telling which way it had gone.
const longest_step = 40_000
const fastest_rpm = 600

pub type Ending = full_turn | signal_lost | session_ended

// One turn of the crank, or the part of one that was made before `ending` cut it short.
pub data Stroke {
  started_at: Micros,
  ended_at: Micros,
  microjoules: Int,
  angle: Int,  // how far the crank turned, in 65,536ths of a turn. Backward is negative.
  ending: Ending,
  is_complete: Bool,  // false if samples were missing, so that its work is only an estimate
} where started_at < ended_at and -full_turn <= angle <= full_turn

// The stroke's mean power.
pub fn Stroke.milliwatts(self) -> Int {
  @microjoules.mul_div(1000, @ended_at - @started_at, :half_even)
    else panic("a measured stroke has far less power than an Int holds")
}

// The stroke's mean cadence, in thousandths of a turn per minute.
pub fn Stroke.millirpm(self) -> Int {
  @angle * 60_000_000_000 / full_turn / (@ended_at - @started_at)
}

// The totals of the strokes that have been reported.
pub data Session { microjoules: Int = 0, strokes: Size = 0, incomplete_strokes: Size = 0 }

fn Session.count(edit self, stroke: Stroke) {
  @microjoules = add_work(@microjoules, stroke.microjoules)
  @strokes += 1
  if not stroke.is_complete { @incomplete_strokes += 1 }
}

fn add_work(total: Int, more: Int) -> Int {
  total.checked_add(more) else panic("a session has less work than a century at 2 kW")
}

// Whether a straight line between two points is a fair account of what the crank did.
fn can_join(from: Point, to: Point) -> Bool {
  elapsed = to.time - from.time
  0 < elapsed <= longest_step
    and turned(from.angle, to.angle).abs() * 60_000_000 <= elapsed * fastest_rpm * full_turn
}

// A stroke that's under way, from `started_at` to the latest point.
type Open {
  started_at: Micros,
  last: Point,
  microjoules: Int = 0,
  angle: Int = 0,
  is_complete: Bool,
}
  where started_at <= last.time
    and -full_turn < angle < full_turn
    and (started_at < last.time or (microjoules == 0 and angle == 0))

fn Open.at(point: Point, is_complete: Bool) -> Open {
  Open { started_at: point.time, last: point, is_complete }
}

// Extends the stroke to a later point. If that finishes a turn, it's returned, and the rest of the
// step begins the next.
fn Open.extend(edit self, point: Point, follows_loss: Bool) -> Stroke? {
  require 0 < point.time - @last.time <= longest_step

  if follows_loss { @is_complete = false }
  step = turned(@last.angle, point.angle)
  step_work = work.between(@last, point)
  angle = @angle + step
  if angle.abs() < full_turn {
    self = Open { ..self, last: point, microjoules: add_work(@microjoules, step_work), angle }
    return none
  }

  // The step's time and work are shared in proportion to its angle. The next stroke gets what's
  // left of the work, and isn't rounded separately, so the two parts add up exactly.
  turn = if angle > 0 { full_turn } else { -full_turn }
  inside = (turn - @angle).abs()
  work_inside = step_work * inside / step.abs()
  boundary = @last.time + (point.time - @last.time) * inside / step.abs()
  stroke = Stroke {
    started_at: @started_at,
    ended_at: boundary,
    microjoules: add_work(@microjoules, work_inside),
    angle: turn,
    ending: :full_turn,
    is_complete: @is_complete,
  }

  self = Open {
    started_at: boundary,
    last: point,
    microjoules: step_work - work_inside,
    angle: angle - turn,
    is_complete: not follows_loss,
  }

  stroke
}

// Returns the stroke as far as its latest point, or none if it's empty.
fn Open.so_far(self, ending: Ending) -> Stroke? {
  if @started_at == @last.time { return none }
  Stroke {
    started_at: @started_at,
    ended_at: @last.time,
    microjoules: @microjoules,
    angle: @angle,
    ending,
    is_complete: @is_complete and ending != :signal_lost,
  }
}

pub type Strokes { open: Open? = none, pub readonly session: Session = Session {} }

pub fn Strokes.new() -> Strokes { Strokes {} }

// Takes the next point, and returns the stroke that it ends, if any. `follows_loss` says that
// samples have gone missing since the previous point.
pub fn Strokes.add(edit self, point: Point, follows_loss: Bool) -> Stroke? {
  edit open = @open else {
    @open = Open.at(point, true)
    return none
  }

  stroke = try if can_join(open.last, point) {
    open.extend(point, follows_loss)
  } else {
    replace(edit open, Open.at(point, false)).so_far(:signal_lost)
  }

  @session.count(stroke)
  stroke
}

// Ends the session, and returns its unfinished stroke, if any, and its totals. The next session
// starts from the same point, so no work falls between the two. `now` shows whether points had
// stopped coming before the end.
pub fn Strokes.finish(edit self, now: Micros) -> (Stroke?, Session) {
  var stroke: Stroke? = none
  if edit @open is some(open) {
    ending: Ending = if now - open.last.time > longest_step { :signal_lost } else { :session_ended }
    stroke = replace(edit open, Open.at(open.last, true)).so_far(ending)
  }

  if stroke is some(last) { @session.count(last) }
  (stroke, replace(edit @session, Session {}))
}
