// Cuts a stream of points into strokes, and keeps the session's total.
part proofs/steps, proofs/stroke_losses, proofs/waits, proofs/pedaling, proofs/starts
part proofs/braking, proofs/rolling, proofs/riding

import ./gaps { is_gap, is_gap_between, longest_step }
import ./headway { Headway, Mark, Pace, Place, headway_angle }
import ./tracks { Track, is_at }
import ./units { Angle, Micros, Point, Torque, full_turn, turned }
import ./work

const fastest_rpm = 600

// The crank is at rest once it has stayed within 3 degrees for half a second. That leaves room for
// the chain's slack, and for the frame to flex as a rider loads the pedals at the gate.
const rest_angle = 3 * full_turn / 360
const rest_time = 500_000

// Movement is a rock for as long as it stays within 10 degrees ahead of where the crank rested and
// 90 behind, give or take the sensor's noise. A rider may roll back that far to set the pedals.
const rock_ahead = 10 * full_turn / 360 + headway_angle
const rock_behind = 90 * full_turn / 360 + headway_angle

// A creep can go this far before the pacer is sure to catch it, whatever the noise.
const creep_overrun = 4 * headway_angle

fn is_in_rock_reach(angle_from_rest: Int) -> Bool { -rock_behind <= angle_from_rest <= rock_ahead }

pub type Ending = full_turn | stopped | signal_lost | session_ended

// One turn of the crank, or the part of one that was made before `ending` cut it short.
pub data Stroke {
  started_at: Micros,
  ended_at: Micros,
  microjoules: Int,
  angle: Int,  // how far the crank turned, in 65,536ths of a turn. Backward is negative.
  ending: Ending,
  is_complete: Bool,        // false if samples were missing, so that its work is only an estimate
  is_standing_start: Bool,  // it went forward from a rest, or from a rock that followed a rest
} where started_at < ended_at and -full_turn <= angle <= full_turn

// The stroke's mean power.
pub fn Stroke.milliwatts(self) -> Int {
  @microjoules.mul_div(1000, @ended_at - @started_at, :half_even)
    else panic("a measured stroke has far less power than an Int holds")
}

// The stroke's mean cadence, in thousandths of a turn per minute.
pub fn Stroke.millirpm(self) -> Int {
  @angle * 60_000_000_000 / full_turn / (@ended_at - @started_at)
}

// The totals of the strokes that have been reported, and of the gaps that may have hidden others.
pub data Session {
  microjoules: Int = 0,
  strokes: Size = 0,
  incomplete_strokes: Size = 0,
  gaps: Size = 0,  // how often there was no reading for over 40 ms, even with the crank at rest
}

fn Session.count(edit self, stroke: Stroke) {
  @microjoules = add_work(@microjoules, stroke.microjoules)
  @strokes += 1
  if not stroke.is_complete { @incomplete_strokes += 1 }
}

internal fn add_work(total: Int, more: Int) -> Int {
  total.checked_add(more) else panic("a session has less work than a century at 2 kW")
}

// Whether a straight line between two points is a fair account of what the crank did.
internal fn can_join(from: Point, to: Point) -> Bool {
  elapsed = to.time - from.time
  elapsed > 0
    and not is_gap_between(from, to)
    and turned(from.angle, to.angle).abs() * 60_000_000 <= elapsed * fastest_rpm * full_turn
}

// A stroke that's under way, from `started_at` to the latest point.
pub type Open {
  pub readonly started_at: Micros,
  pub readonly last: Point,
  pub readonly microjoules: Int = 0,
  pub readonly angle: Int = 0,
  pub readonly peak_torque: Torque,  // kept in case this stroke begins an effort
  pub readonly is_complete: Bool = true,
  pub readonly is_standing_start: Bool = false,
}
  where started_at <= last.time
    and -full_turn < angle < full_turn
    and (started_at < last.time or (microjoules == 0 and angle == 0))

fn Open.at(point: Point, is_standing_start: Bool = false) -> Open {
  Open { started_at: point.time, last: point, peak_torque: point.torque, is_standing_start }
}

// Extends the stroke to a later point. If that finishes a turn, it's returned, and the rest of the
// step begins the next.
fn Open.extend(edit self, point: Point, follows_loss: Bool) -> Stroke? {
  require 0 < point.time - @last.time <= longest_step

  // Sharing a step between two strokes never turns braking into work.
  claim if old @microjoules <= 0 and work.between(old @last, point) <= 0 {
    @microjoules <= 0 and work_in(result) <= 0
  }

  if follows_loss { @is_complete = false }
  @peak_torque = max(@peak_torque, point.torque)
  step = turned(@last.angle, point.angle)
  step_work = work.between(@last, point)
  angle = @angle + step
  if angle.abs() < full_turn {
    self = Open { ..self, last: point, microjoules: add_work(@microjoules, step_work), angle }
    return none
  }

  // The step's time and work are shared in proportion to its angle. The next stroke gets what's
  // left of the work, and isn't rounded separately, so the two parts add up exactly.
  turn = if angle > 0 { full_turn } else { -full_turn }
  inside = (turn - @angle).abs()
  work_inside = step_work * inside / step.abs()
  boundary = @last.time + (point.time - @last.time) * inside / step.abs()
  stroke = Stroke {
    started_at: @started_at,
    ended_at: boundary,
    microjoules: add_work(@microjoules, work_inside),
    angle: turn,
    ending: :full_turn,
    is_complete: @is_complete,
    is_standing_start: @is_standing_start,
  }

  self = Open {
    started_at: boundary,
    last: point,
    microjoules: step_work - work_inside,
    angle: angle - turn,
    peak_torque: point.torque,
    is_complete: not follows_loss,
  }

  stroke
}

// Returns the stroke as far as its latest point, or none if it's empty.
fn Open.so_far(self, ending: Ending) -> Stroke? {
  if @started_at == @last.time { return none }
  Stroke {
    started_at: @started_at,
    ended_at: @last.time,
    microjoules: @microjoules,
    angle: @angle,
    ending,
    is_complete: @is_complete and ending != :signal_lost,
    is_standing_start: @is_standing_start,
  }
}

// How far the crank has gone since it rested.
type Phase =
  | unsure   // It hasn't yet been seen to rest, or to move.
  | waiting  // It has stayed within `rest_angle`, so it has only wobbled.
  | leaving  // This run has taken it further, and may turn out to be a rock or a start.
  | rocking  // An earlier run took it further, so all before this run is a rock.
  | riding   // It has gone out of a rock's reach.

// Follows the crank as it starts and stops. A start can only be told from a rock once the crank has
// gone some way. So until it's riding, the open stroke is just the latest run, which is set aside
// whenever the crank halts, creeps or turns back.
type Tracker {
  open: Open,
  phase: Phase,
  reported_angle: i16 = 0,  // how much of its movement since the rest was in earlier sessions
  pace: Pace = Pace(),
  set_aside: Stroke? = none,  // this session's movement from the rest up to the open stroke
  lingering: Mark,            // it has been within `rest_angle` of here ever since
  settled: Place,
  headway: Headway,
}

fn Tracker.at(point: Point, phase: Phase) -> Tracker {
  Tracker {
    open: Open.at(point, is_standing_start: phase == :waiting),
    phase,
    lingering: Mark.at(point),
    settled: Place.at(point),
    headway: Headway.at(point),
  }
}

fn Tracker.add(edit self, point: Point, follows_loss: Bool) -> Stroke? {
  proved require @is_sound()

  claim @is_sound() and @open.last == point
  claim @steps_over_losses(old self, follows_loss, result)
  claim @goes_on_noticing(old self)
  claim @moves_on_from(old self, result)
  claim @goes_on_waiting(old self, result)
  claim @goes_on_pedaling(old self, result)
  claim @goes_on_starting(old self, result)
  claim @goes_on_forward(old self, result)
  claim @goes_on_braking(old self, result)
  claim @goes_on_riding(old self, result)

  if not can_join(@open.last, point) {
    stroke = @unreported(:signal_lost)
    self = Tracker.at(point, :unsure)
    @open.is_complete = false
    return stroke
  }

  if @rides_on_to(point) { return @ride_on(point, follows_loss) }

  // The step that shows a reversal belongs to the next run.
  stopped = if @headway.is_reversed_by(point) { @end_run() } else { none }
  ended = @advance(point, follows_loss)

  // One step can't end a second stroke, so none is dropped here.
  prove stopped is none or ended is none
  stopped else ended
}

// Nearly every point is like this. The step is too long to be noise or a creep.
fn Tracker.rides_on_to(self, point: Point) -> Bool {
  @phase == :riding
    and @headway.heading == :forward
    and turned(@open.last.angle, point.angle) >= 3 * headway_angle
}

// Does just what `advance` would with such a point, but more quickly.
fn Tracker.ride_on(edit self, point: Point, follows_loss: Bool) -> Stroke? {
  require 0 < point.time - @open.last.time <= longest_step

  @headway = Headway.at(point, :forward)
  @pace = Pace()
  @settled = Place.at(point)
  whole_turn = @open.extend(point, follows_loss)
  if whole_turn is not none or @lingering.distance_to(point) > rest_angle {
    @lingering = Mark.at(point)
  }

  whole_turn
}

fn Tracker.advance(edit self, point: Point, follows_loss: Bool) -> Stroke? {
  require 0 < point.time - @open.last.time <= longest_step
  proved require @is_sound()

  was_going_forward = @headway.heading == :forward
  has_halted = @headway.follow(point)
  @pace.follow(@open.last, point)

  // A standing start only goes forward. Once the crank is riding, no other begins until it stops.
  if @headway.heading == :backward { @open.is_standing_start = false }
  whole_turn = @open.extend(point, follows_loss)
  @settled.follow(point)
  if whole_turn is not none or @lingering.distance_to(point) > rest_angle {
    @lingering = Mark.at(point)
    if @phase == :unsure { @phase = :riding }
    if @phase == :waiting { @phase = :leaving }
  }

  if whole_turn is not none { return whole_turn }

  // A crank that has crawled along ever since it was first seen hasn't rested.
  if @phase == :unsure and @has_stayed_at(@lingering) and @open.started_at > @lingering.time {
    @phase = :waiting
    @open.is_standing_start = @headway.heading != :backward
  }

  // Being caught is like a halt, except in a step that may have just ended a run by reversing.
  if was_going_forward and @is_creeping() and @pace.is_caught() { return @end_run() }

  // Otherwise a stop is never called while the crank makes headway, since that may be a start.
  if @headway.heading != :still {
    return if @has_outrun_rock() and not @may_have_crept_out() { @ride_off() } else { none }
  }

  if has_halted or @has_stopped() { @end_run() } else { none }
}

// The crank makes headway, but hasn't yet shown that it's any faster than a creep.
fn Tracker.is_creeping(self) -> Bool { @headway.heading == :forward and @pace.is_slow }

// Just beyond a rock's reach, the crank isn't riding until it goes forward, clear of the pacer.
fn Tracker.may_have_crept_out(self) -> Bool {
  0 <= @angle_from_rest() <= rock_ahead + creep_overrun
    and (@headway.heading == :backward or (@headway.heading == :forward and not @pace.is_clear()))
}

fn Tracker.has_stayed_at(self, mark: Mark) -> Bool { @open.last.time - mark.time >= rest_time }

// How far the crank is from where it rested. This means nothing once it's riding.
fn Tracker.angle_from_rest(self) -> Int {
  @reported_angle + (@set_aside?.angle else 0) + @open.angle
}

fn Tracker.has_outrun_rock(self) -> Bool {
  @phase != :riding and not is_in_rock_reach(@angle_from_rest())
}

// Whatever led up to it, the crank hasn't moved for as long as a rest takes.
fn Tracker.has_settled(self) -> Bool {
  @headway.heading == :still and @open.last.time - @settled.since >= rest_time
}

// A crank that creeps out of a rock's reach hasn't set off, so that's a stop too.
fn Tracker.has_stopped(self) -> Bool {
  (@is_turning() and (@has_stayed_at(@lingering) or @has_settled())) or @has_outrun_rock()
}

fn Tracker.is_turning(self) -> Bool { @phase is :leaving | :rocking | :riding }

// The open stroke is riding. Returns the rock before it, unless that was only a wobble.
fn Tracker.ride_off(edit self) -> Stroke? {
  earlier = @set_aside.take()
  if replace(edit @phase, :riding) == :rocking { earlier } else { none }
}

// The crank has halted, crept or turned back at the latest point, so a start could begin there.
fn Tracker.end_run(edit self) -> Stroke? {
  proved require @is_one_movement()

  if @phase == :leaving { @phase = :rocking }

  // If a wobble has left the crank somewhere new, the next rock is measured from there.
  if @has_stopped() or (@phase == :waiting and @has_settled()) {
    stroke = @unreported(:stopped)
    self = Tracker { ..Tracker.at(@open.last, :waiting), pace: @pace }
    return stroke
  }

  if @phase == :riding { return none }

  // A wobble may be the first part of a rock, so it's kept until the crank is back where it rested.
  is_away = @phase == :waiting and @lingering.distance_to(@open.last) >= headway_angle
  @set_aside = if @phase == :rocking or is_away { @since_rest(:stopped) } else { none }
  @open = Open.at(@open.last, is_standing_start: @phase != :unsure)
  none
}

// What's been set aside and the open stroke, as one.
fn Tracker.since_rest(self, ending: Ending) -> Stroke? {
  proved require @is_one_movement()

  var whole = Open { ..@open, is_standing_start: false }
  if @set_aside is some(earlier) {
    whole = Open {
      ..whole,
      started_at: earlier.started_at,
      microjoules: add_work(earlier.microjoules, @open.microjoules),
      angle: earlier.angle + @open.angle,
      is_complete: earlier.is_complete and @open.is_complete,
    }
  }

  whole.so_far(ending)
}

// The stroke to report if it ends at the latest point. Short of riding, it's a rock.
fn Tracker.unreported(self, ending: Ending) -> Stroke? {
  proved require @is_one_movement()

  match @phase {
    :unsure | :waiting => none
    :leaving | :rocking => @since_rest(ending)
    :riding => @open.so_far(ending)
  }
}

// Ends the stroke that's under way, if there is one, and begins the next at the same point.
fn Tracker.cut(edit self, is_in_gap: Bool) -> Stroke? {
  proved require @is_sound()

  if not @is_turning() { return none }
  stroke = @unreported(if is_in_gap { :signal_lost } else { :session_ended })
  if @phase != :riding { @reported_angle = i16(@angle_from_rest()) }
  is_yet_to_start = @phase != :riding and (@headway.heading == :still or @is_creeping())
  @open = Open.at(@open.last, is_standing_start: is_yet_to_start)
  @set_aside = none
  stroke
}

pub type Strokes {
  tracker: Tracker? = none,
  pub readonly session: Session = Session {},
  pub readonly track: ProofOnly<Track> = proof_only(Track {}),  // all so far, which isn't stored
}
  claim @track.calls_stops()
  claim @track.reports_turns()
  claim @track.earns_nothing_by_braking()
  claim if @track.is_in_order() { @track.marks_losses() }
  claim if @track.is_in_order() { @track.leaves_out_first_wait() }
  claim if @track.is_in_order() { @track.leaves_out_pauses() }
  claim if @track.is_in_order() { @track.reports_starts() }
  claim if @track.is_in_order() { @track.never_starts_late() }
  claim if @track.is_in_order() { @track.leaves_out_roll_backs() }
  claim if @session.gaps == 0 { @track.is_session_gapless() }
  claim @latest() == @track.samples.last()?.point
  claim if @tracker is some(tracker) {
    tracker.is_sound() and tracker.agrees_with(@track)
  } else {
    @track.strokes.size == 0
  }

pub fn Strokes.new() -> Strokes { Strokes {} }

// The stroke that's under way, as far as the latest point.
pub fn Strokes.open(self) -> Open? { @tracker?.open }

// Whether the time since the latest point is already a gap. The time before the first is never one.
pub fn Strokes.is_in_gap(self, now: Micros, timers_show_gap: Bool = false) -> Bool {
  @open() is some(open) and is_gap(open.last.time, now, timers_show_gap)
}

// Takes the next point, and returns the stroke that it ends, if any. `follows_loss` says that
// samples have gone missing since the previous point.
pub fn Strokes.add(edit self, point: Point, follows_loss: Bool) -> Stroke? {
  claim @session.microjoules == old @session.microjoules + work_in(result)
  claim @track == (old @track).with_point(point, follows_loss, @is_riding()).with_stroke(result)
  claim @latest() == point and @goes_on_riding(old self, result)

  // While the crank is turning, each step's work is either reported or kept for the next stroke.
  // Nothing else is added, except the wobble that led up to a rock, as it's found to be one.
  claim if (old self).is_turning() and (old self).latest() is some(last) {
    step = if can_join(last, point) { work.between(last, point) } else { 0 }
    is_rock = @is_rocking() or (result is not none and not (old self).is_riding())
    lead_up = if is_rock { (old self).wobble_work() } else { 0 }
    work_in(result) + @kept_work() == (old self).kept_work() + step + lead_up
  }

  claim if point.timers_show_gap and (old self).latest() is not none {
    @session.gaps == old @session.gaps + 1 and @has_lost_signal(old self, result)
  }

  // Only movement begins riding.
  claim if @is_riding() and not (old self).is_riding() { point.angle != (old self).latest()?.angle }

  // Only riding is ever reported as a standing start.
  claim if result?.is_standing_start == true { (old self).is_riding() }

  // Unless the signal was lost, the next stroke begins just where this one ends.
  claim if result is some(ended) and ended.ending != :signal_lost {
    ended.ended_at == @open_since()
  }

  edit tracker = @tracker else {
    @tracker = Tracker.at(point, :unsure)
    @track = proof_only(@track.with_point(point, follows_loss, is_riding: false))
    return none
  }

  if is_gap_between(tracker.open.last, point) { @session.gaps += 1 }

  spec before = tracker
  stroke = tracker.add(point, follows_loss)
  if stroke is some(ended) { @session.count(ended) }

  spec step = Step { track: @track, before, after: tracker, follows_loss, ended: stroke }

  // The prover can do without some of these, but they show why each rule goes on holding.
  proof {
    keeps_losses(step)
    notices_stillness(step)
    keeps_pauses(step)
    keeps_first_wait(step)
    counts_turns(step)
    keeps_braking(step)
    if step.later().is_in_order() {
      keeps_past(step)
      reports_starts(step)
      starts_early(step)
      keeps_ground(step)
    }
  }

  @track = proof_only(step.later())
  stroke
}

// Ends the session, and returns its unfinished stroke, if any, and its totals. The next session
// starts from the same point, so no work falls between the two.
pub fn Strokes.finish(edit self, is_in_gap: Bool) -> (Stroke?, Session) {
  claim work_in(result.0) == (old self).unreported_work() and @unreported_work() == 0
  claim result.1.microjoules == old @session.microjoules + work_in(result.0)
  claim if result.1.gaps == 0 { (old @track).is_session_gapless() and not is_in_gap }
  claim @session == Session {}
  claim @track == (old @track).with_finish(result.0)
  claim if result.0?.is_standing_start == true { (old self).is_riding() }
  claim if (old self).is_riding() { (old self).open()?.is_cut_as(result.0) == true }

  if is_in_gap { @session.gaps += 1 }
  stroke = if edit @tracker is some(tracker) { tracker.cut(is_in_gap) } else { none }
  if stroke is some(last) { @session.count(last) }

  // These make the proof much quicker.
  proof {
    keeps_samples(@track, stroke)
    if @track.is_in_order() and old @tracker is some(before) and @tracker is some(after) {
      if stroke is some(last) { keeps_beginning(@track, before, last) }
      if before.is_turning() { begins_afresh(@track, before, after, stroke) }
    }
  }

  @track = proof_only(@track.with_finish(stroke))
  (stroke, replace(edit @session, Session {}))
}

// The claims here are written in these terms, which are never compiled.

// What's been set aside leads up to the open stroke, and the two are less than a turn.
spec fn Tracker.is_one_movement(self) -> Bool {
  if @set_aside is some(earlier) {
    earlier.ended_at == @open.started_at and (earlier.angle + @open.angle).abs() < full_turn
  }
}

// How far the headway's mark is from the furthest that a creep goes. A run that's going back is so
// far short of it that it can't drift over without being seen to reverse.
spec fn Tracker.room_ahead(self) -> Int {
  rock_ahead + creep_overrun - @angle_from_rest() + @lead()
}

// This holds between points.
spec fn Tracker.is_sound(self) -> Bool {
  @is_one_movement()
    and @lingering.distance_to(@open.last) <= rest_angle
    and @lingering.time <= @open.last.time
    and @settled.mark.distance_to(@open.last) < headway_angle
    and @settled.since <= @settled.mark.time <= @open.last.time
    and (@phase is :unsure | :riding or @headway.heading != :still or @open.is_standing_start)
    and (@phase != :unsure or not @open.is_standing_start)
    and (@phase != :riding or @headway.heading != :still or not @has_stayed_at(@lingering))
    and @headway.mark.distance_to(@open.last) < headway_angle
    and @pace.lead <= (12 + @lead()) * 1831
    and 0 <= @open.last.time - @headway.mark.time < 50_000
    and (@phase == :riding or @headway.heading != :still or @headway.mark.time <= @open.started_at)
    and (not @has_outrun_rock() or @may_have_crept_out())
    and (@phase == :riding or @room_ahead() >= if @headway.heading == :backward { 12 } else { 0 })
    and -rock_behind <= @reported_angle <= rock_ahead + creep_overrun
    and (@is_turning() or @reported_angle == 0)
    and if @set_aside is some(earlier) {
      @phase is :waiting | :leaving | :rocking
        and earlier.angle.abs() <= rock_ahead + creep_overrun + rock_behind
        and earlier.ending == :stopped
        and not earlier.is_standing_start
    }
}

spec fn work_in(stroke: Stroke?) -> Int {
  if stroke is some(found) { found.microjoules } else { 0 }
}

spec fn Strokes.latest(self) -> Point? { @tracker?.open.last }

spec fn Strokes.is_turning(self) -> Bool { @tracker is some(tracker) and tracker.is_turning() }

spec fn Strokes.is_rocking(self) -> Bool { @tracker?.phase == :rocking }

spec fn Strokes.is_riding(self) -> Bool { @tracker?.phase == :riding }

spec fn Strokes.set_aside(self) -> Stroke? { @tracker?.set_aside }

spec fn Strokes.wobble_work(self) -> Int {
  if @is_rocking() { 0 } else { work_in(@set_aside()) }
}

spec fn Strokes.kept_work(self) -> Int {
  @open_work() + if @is_rocking() { work_in(@set_aside()) } else { 0 }
}

spec fn Strokes.unreported_work(self) -> Int {
  if @is_turning() { @kept_work() + @wobble_work() } else { 0 }
}

spec fn Strokes.open_work(self) -> Int { @tracker?.open.microjoules else 0 }

spec fn Strokes.open_since(self) -> Int { @tracker?.open.started_at else 0 }
