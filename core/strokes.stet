// Cuts a stream of points into strokes, and keeps the session's total.
import ./units { Micros, Point, full_turn, turned }
import ./work

pub type Ending = full_turn | session_ended

// One turn of the crank, or the part of one that was made before `ending` cut it short.
pub data Stroke {
  started_at: Micros,
  ended_at: Micros,
  microjoules: Int,
  angle: Int,  // how far the crank turned, in 65,536ths of a turn. Backward is negative.
  ending: Ending,
} where started_at < ended_at and -full_turn <= angle <= full_turn

// The stroke's mean power.
pub fn Stroke.milliwatts(self) -> Int {
  @microjoules.mul_div(1000, @ended_at - @started_at, :half_even)
    else panic("a measured stroke has far less power than an Int holds")
}

// The stroke's mean cadence, in thousandths of a turn per minute.
pub fn Stroke.millirpm(self) -> Int {
  @angle * 60_000_000_000 / full_turn / (@ended_at - @started_at)
}

// The totals of the strokes that have been reported.
pub data Session { microjoules: Int = 0, strokes: Size = 0 }

fn Session.count(edit self, stroke: Stroke) {
  @microjoules = add_work(@microjoules, stroke.microjoules)
  @strokes += 1
}

fn add_work(total: Int, more: Int) -> Int {
  total.checked_add(more) else panic("a session has less work than a century at 2 kW")
}

// A stroke that's under way, from `started_at` to the latest point.
type Open { started_at: Micros, last: Point, microjoules: Int = 0, angle: Int = 0 }
  where started_at <= last.time
    and -full_turn < angle < full_turn
    and (started_at < last.time or (microjoules == 0 and angle == 0))

fn Open.at(point: Point) -> Open { Open { started_at: point.time, last: point } }

// Extends the stroke to a later point. If that finishes a turn, it's returned, and the rest of the
// step begins the next.
fn Open.extend(edit self, point: Point) -> Stroke? {
  require point.time > @last.time

  step = turned(@last.angle, point.angle)
  step_work = work.between(@last, point)
  angle = @angle + step
  if angle.abs() < full_turn {
    self = Open { ..self, last: point, microjoules: add_work(@microjoules, step_work), angle }
    return none
  }

  // The step's time and work are shared in proportion to its angle. The next stroke gets what's
  // left of the work, and isn't rounded separately, so the two parts add up exactly.
  turn = if angle > 0 { full_turn } else { -full_turn }
  inside = (turn - @angle).abs()
  work_inside = step_work * inside / step.abs()
  boundary = @last.time + (point.time - @last.time) * inside / step.abs()
  stroke = Stroke {
    started_at: @started_at,
    ended_at: boundary,
    microjoules: add_work(@microjoules, work_inside),
    angle: turn,
    ending: :full_turn,
  }

  self = Open {
    started_at: boundary,
    last: point,
    microjoules: step_work - work_inside,
    angle: angle - turn,
  }

  stroke
}

// Ends the stroke at its latest point, and begins the next there. Returns none if it was empty.
fn Open.cut(edit self, ending: Ending) -> Stroke? {
  Open { started_at, last, microjoules, angle } = replace(edit self, Open.at(@last))
  if started_at == last.time { return none }
  Stroke { started_at, ended_at: last.time, microjoules, angle, ending }
}

pub type Strokes { open: Open? = none, pub readonly session: Session = Session {} }

pub fn Strokes.new() -> Strokes { Strokes {} }

// Takes the next point, and returns the stroke that it ends, if any.
pub fn Strokes.add(edit self, point: Point) -> Stroke? {
  edit open = @open else {
    @open = Open.at(point)
    return none
  }

  stroke = try open.extend(point)
  @session.count(stroke)
  stroke
}

// Ends the session, and returns its unfinished stroke, if any, and its totals. The next session
// starts from the same point, so no work falls between the two.
pub fn Strokes.finish(edit self) -> (Stroke?, Session) {
  stroke = if edit @open is some(open) { open.cut(:session_ended) } else { none }
  if stroke is some(last) { @session.count(last) }
  (stroke, replace(edit @session, Session {}))
}
