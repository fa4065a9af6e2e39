// Cuts a stream of points into strokes, and keeps the session's total.
part strokes/open, strokes/tracker
part proofs/sound, proofs/steps, proofs/stroke_losses, proofs/waits, proofs/pedaling
part proofs/starts, proofs/braking, proofs/rolling, proofs/riding

import ./gaps { is_gap, is_gap_between, longest_step }
import ./headway { Headway, Mark, Pace, Place, headway_angle }
import ./results { Ending, Session, Stroke }
import ./tracks { Track, is_at }
import ./units { Angle, Micros, Point, Torque, full_turn, turned }
import ./work { add_work }

pub type Strokes {
  tracker: Tracker? = none,
  pub readonly session: Session = Session {},
  pub readonly track: ProofOnly<Track> = proof_only(Track {}),  // all so far, which isn't stored
}
  claim @track.calls_stops()
  claim @track.reports_turns()
  claim @track.earns_nothing_by_braking()
  claim if @track.is_in_order() { @track.marks_losses() }
  claim if @track.is_in_order() { @track.leaves_out_first_wait() }
  claim if @track.is_in_order() { @track.leaves_out_pauses() }
  claim if @track.is_in_order() { @track.reports_starts() }
  claim if @track.is_in_order() { @track.never_starts_late() }
  claim if @track.is_in_order() { @track.leaves_out_roll_backs() }
  claim if @session.gaps == 0 { @track.is_session_gapless() }
  claim @latest() == @track.samples.last()?.point
  claim if @tracker is some(tracker) {
    tracker.is_sound() and tracker.agrees_with(@track)
  } else {
    @track.strokes.size == 0
  }

pub fn Strokes.new() -> Strokes { Strokes {} }

// The stroke that's under way, as far as the latest point.
pub fn Strokes.open(self) -> Open? { @tracker?.open }

// Whether the time since the latest point is already a gap. The time before the first is never one.
pub fn Strokes.is_in_gap(self, now: Micros, timers_show_gap: Bool = false) -> Bool {
  @open() is some(open) and is_gap(open.last.time, now, timers_show_gap)
}

// Takes the next point, and returns the stroke that it ends, if any. `follows_loss` says that
// samples have gone missing since the previous point.
pub fn Strokes.add(edit self, point: Point, follows_loss: Bool) -> Stroke? {
  claim @session.microjoules == old @session.microjoules + work_in(result)
  claim @track == (old @track).with_point(point, follows_loss, @is_riding()).with_stroke(result)
  claim @latest() == point and @goes_on_riding(old self, result)

  // While the crank is turning, each step's work is either reported or kept for the next stroke.
  // Nothing else is added, except the wobble that led up to a rock, as it's found to be one.
  claim if (old self).is_turning() and (old self).latest() is some(last) {
    step = if can_join(last, point) { work.between(last, point) } else { 0 }
    is_rock = @is_rocking() or (result is not none and not (old self).is_riding())
    lead_up = if is_rock { (old self).wobble_work() } else { 0 }
    work_in(result) + @kept_work() == (old self).kept_work() + step + lead_up
  }

  claim if point.timers_show_gap and (old self).latest() is not none {
    @session.gaps == old @session.gaps + 1 and @has_lost_signal(old self, result)
  }

  // Only movement begins riding.
  claim if @is_riding() and not (old self).is_riding() { point.angle != (old self).latest()?.angle }

  // Only riding is ever reported as a standing start.
  claim if result?.is_standing_start == true { (old self).is_riding() }

  // Unless the signal was lost, the next stroke begins just where this one ends.
  claim if result is some(ended) and ended.ending != :signal_lost {
    ended.ended_at == @open_since()
  }

  edit tracker = @tracker else {
    @tracker = Tracker.at(point, :unsure)
    @track = proof_only(@track.with_point(point, follows_loss, is_riding: false))
    return none
  }

  if is_gap_between(tracker.open.last, point) { @session.gaps += 1 }

  spec before = tracker
  stroke = tracker.add(point, follows_loss)
  if stroke is some(ended) { @session.count(ended) }

  spec step = Step { track: @track, before, after: tracker, follows_loss, ended: stroke }

  // The prover can do without some of these, but they show why each rule goes on holding.
  proof {
    keeps_losses(step)
    notices_stillness(step)
    keeps_pauses(step)
    keeps_first_wait(step)
    counts_turns(step)
    keeps_braking(step)
    if step.later().is_in_order() {
      keeps_past(step)
      reports_starts(step)
      starts_early(step)
      keeps_ground(step)
    }
  }

  @track = proof_only(step.later())
  stroke
}

// Ends the session, and returns its unfinished stroke, if any, and its totals. The next session
// starts from the same point, so no work falls between the two.
pub fn Strokes.finish(edit self, is_in_gap: Bool) -> (Stroke?, Session) {
  claim work_in(result.0) == (old self).unreported_work() and @unreported_work() == 0
  claim result.1.microjoules == old @session.microjoules + work_in(result.0)
  claim if result.1.gaps == 0 { (old @track).is_session_gapless() and not is_in_gap }
  claim @session == Session {}
  claim @track == (old @track).with_finish(result.0)
  claim if result.0?.is_standing_start == true { (old self).is_riding() }
  claim if (old self).is_riding() { (old self).open()?.is_cut_as(result.0) == true }

  if is_in_gap { @session.gaps += 1 }
  stroke = if edit @tracker is some(tracker) { tracker.cut(is_in_gap) } else { none }
  if stroke is some(last) { @session.count(last) }

  // These make the proof much quicker.
  proof {
    keeps_samples(@track, stroke)
    if @track.is_in_order() and old @tracker is some(before) and @tracker is some(after) {
      if stroke is some(last) { keeps_beginning(@track, before, last) }
      if before.is_turning() { begins_afresh(@track, before, after, stroke) }
    }
  }

  @track = proof_only(@track.with_finish(stroke))
  (stroke, replace(edit @session, Session {}))
}

// The claims here are written in these terms, which are never compiled.

spec fn work_in(stroke: Stroke?) -> Int {
  if stroke is some(found) { found.microjoules } else { 0 }
}

spec fn Strokes.latest(self) -> Point? { @tracker?.open.last }

spec fn Strokes.is_turning(self) -> Bool { @tracker is some(tracker) and tracker.is_turning() }

spec fn Strokes.is_rocking(self) -> Bool { @tracker?.phase == :rocking }

spec fn Strokes.is_riding(self) -> Bool { @tracker?.phase == :riding }

spec fn Strokes.set_aside(self) -> Stroke? { @tracker?.set_aside }

spec fn Strokes.wobble_work(self) -> Int {
  if @is_rocking() { 0 } else { work_in(@set_aside()) }
}

spec fn Strokes.kept_work(self) -> Int {
  @open_work() + if @is_rocking() { work_in(@set_aside()) } else { 0 }
}

spec fn Strokes.unreported_work(self) -> Int {
  if @is_turning() { @kept_work() + @wobble_work() } else { 0 }
}

spec fn Strokes.open_work(self) -> Int { @tracker?.open.microjoules else 0 }

spec fn Strokes.open_since(self) -> Int { @tracker?.open.started_at else 0 }
