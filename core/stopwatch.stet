// Times an effort from each standing start. It watches the strokes being made, and has no say in
// them.
part proofs/splits, proofs/split_losses

import ./efforts { Course, Effort, Outcome, Split, SplitCount, Timed }
import ./results { Stroke }
import ./sheets { Card, Sheet }
import ./strokes { Open, can_join }
import ./tracks { Track }
import ./units { Micros, Point, Torque, full_turn, turned }
import ./work { add_work }

// All that one step, or a session's end, has brought to a close.
pub data Ended { finished: Split? = none, cut_short: Split? = none, effort: Effort? = none }

pub fn Ended.hand_over(self, on_timed: fn(Timed)) {
  if @finished is some(split) { on_timed(:split(split)) }
  if @cut_short is some(split) { on_timed(:split(split)) }
  if @effort is some(effort) { on_timed(:effort(effort)) }
}

// What the crank has done since some moment.
type Tally {
  started_at: Micros,
  microjoules: Int = 0,
  angle: Int = 0,
  peak_torque: Torque,
  is_complete: Bool = true,
}

fn Tally.add(edit self, microjoules: Int, angle: Int, follows_loss: Bool) {
  @microjoules = add_work(@microjoules, microjoules)
  @angle = @angle.checked_add(angle) else panic("a crank turns by less than a unit a microsecond")
  if follows_loss { @is_complete = false }
}

type Best { most_powerful: Stroke? = none, fastest: Stroke? = none }

// Takes a stroke that's inside the effort. The earliest wins a tie.
fn Best.consider(edit self, stroke: Stroke) {
  if not (stroke.is_complete and stroke.angle == full_turn) { return }
  if not (@most_powerful is some(rival) and rival.milliwatts() >= stroke.milliwatts()) {
    @most_powerful = stroke
  }

  if not (@fastest is some(rival) and rival.millirpm() >= stroke.millirpm()) { @fastest = stroke }
}

// An effort that's under way, as far as the latest point.
type Attempt {
  course: Course,
  number: SplitCount = 1,  // of the split that's under way
  line: Int,               // the angle at which it ends
  last: Point,
  whole: Tally,
  split: Tally,
  best: Best = Best {},
}

// The first line is at least a turn and a quarter away, so no standing start has reached it.
fn Attempt.new(course: Course, start: Open) -> Attempt {
  tally = Tally {
    started_at: start.started_at,
    microjoules: start.microjoules,
    angle: start.angle,
    peak_torque: start.peak_torque,
    is_complete: start.is_complete,
  }

  Attempt { course, line: course.angle_at(1), last: start.last, whole: tally, split: tally }
}

// Extends the effort to a later point. A step is under half a turn, so it can't reach two lines.
inline fn Attempt.extend(edit self, point: Point, follows_loss: Bool, stroke: Stroke?) -> Ended {
  proved require @is_sound() and can_join(@last, point)

  step = turned(@last.angle, point.angle)
  if @whole.angle >= @line - step { return @cross_line(point, follows_loss, stroke) }
  @count(work.between(@last, point), step, follows_loss)
  @last = point
  @count_reading()
  if stroke is some(turn) { @best.consider(turn) }
  Ended {}
}

// The step is shared just as it is between strokes, so a line at a whole turn is where one ends.
fn Attempt.cross_line(edit self, point: Point, follows_loss: Bool, stroke: Stroke?) -> Ended {
  proved require @is_sound() and can_join(@last, point)
  proved require @whole.angle + turned(@last.angle, point.angle) >= @line

  claim @goes_on_adding_up(old self, result)
  claim @steps_over_losses(old self, point, follows_loss, result)
  claim if result.effort is none {
    @whole.microjoules == old @whole.microjoules + work.between(old @last, point)
  }

  from = replace(edit @last, point)
  step = turned(from.angle, point.angle)
  inside = @line - @whole.angle
  cut = work.cut_at(from, point, inside)
  prove from.time < cut.time <= point.time and (cut.time == point.time) == (inside == step)
  @count(cut.work_before, inside, follows_loss)
  if inside == step { @count_reading() }
  finished = @split_until(cut.time, :finished)
  is_last = @number == @course.splits
  if stroke is some(turn) and not (is_last and cut.time < turn.ended_at) { @best.consider(turn) }
  if is_last {
    return Ended { finished, effort: @effort_until(cut.time, :finished) }
  }

  @number += 1
  @line = @course.angle_at(@number)
  @split = Tally { started_at: cut.time, peak_torque: point.torque }
  if inside < step { @count(cut.work_after, step - inside, follows_loss) }
  @count_reading()
  Ended { finished }
}

fn Attempt.count(edit self, microjoules: Int, angle: Int, follows_loss: Bool) {
  @whole.add(microjoules, angle, follows_loss)
  @split.add(microjoules, angle, follows_loss)
}

fn Attempt.count_reading(edit self) {
  @whole.peak_torque = max(@whole.peak_torque, @last.torque)
  @split.peak_torque = max(@split.peak_torque, @last.torque)
}

// Ends the effort at the latest point, short of its last line.
fn Attempt.cut_short(self, ending: Outcome) -> Ended {
  proved require @is_sound() and ending != :finished

  claim @totals().allows(result)

  Ended { cut_short: @split_until(@last.time, ending), effort: @effort_until(@last.time, ending) }
}

// This is exact at a line, since that's rounded up by less than a millimeter.
fn Attempt.millimeters(self) -> Int {
  Int((i128(@whole.angle) * @course.rollout).floor_div(full_turn))
}

fn Attempt.millimeters_before(self) -> Int { (Int(@number) - 1) * @course.split_length }

// Returns the split that's under way, or none if it has taken no time.
fn Attempt.split_until(self, ended_at: Micros, ending: Outcome) -> Split? {
  if ended_at <= @split.started_at { return none }
  Split {
    number: @number,
    started_at: @split.started_at,
    ended_at,
    millimeters: @millimeters() - @millimeters_before(),
    microjoules: @split.microjoules,
    angle: @split.angle,
    peak_torque: @split.peak_torque,
    ending,
    is_complete: @split.is_complete and ending != :signal_lost,
  }
}

// Returns the whole effort, or none if it has no split to show.
fn Attempt.effort_until(self, ended_at: Micros, ending: Outcome) -> Effort? {
  proved require @whole.started_at <= @split.started_at <= ended_at
  proved require @number == 1 or @whole.started_at < @split.started_at

  Effort {
    splits: try SplitCount.of(if @split.started_at < ended_at { @number } else { @number - 1 }),
    started_at: @whole.started_at,
    ended_at,
    millimeters: @millimeters(),
    microjoules: @whole.microjoules,
    angle: @whole.angle,
    peak_torque: @whole.peak_torque,
    ending,
    is_complete: @whole.is_complete and ending != :signal_lost,
    most_powerful: @best.most_powerful,
    fastest: @best.fastest,
  }
}

pub type Stopwatch {
  pub readonly course: Course? = none,
  attempt: Attempt? = none,
  pub readonly sheet: ProofOnly<Sheet> = proof_only(Sheet {}),  // all so far, which isn't stored
}
  claim if @attempt is some(attempt) { attempt.is_sound() }

pub fn Stopwatch.new() -> Stopwatch { Stopwatch {} }

pub fn Stopwatch.set_course(edit self, course: Course?) { @course = course }

// Takes the next point, with the stroke that it ended, if any, and the one that was open before it.
pub fn Stopwatch.add(
  edit self,
  point: Point,
  follows_loss: Bool,
  stroke: Stroke?,
  open: Open?,
) -> Ended {
  claim @course == old @course and @sheet == (old self).sheet_after(stroke, result)
  claim @goes_on_timing(old self, point, stroke, open)
  claim @steps_over_losses(old self, point, follows_loss, open, result)
  claim if point.timers_show_gap
      and (old self).keeps_up_with(open)
      and (not (old self).has_use_for(stroke) or open?.is_cut_as(stroke) == true) {
    @has_lost_signal(old self, result)
  }

  @begin_if_started(stroke, open)
  ended = if edit @attempt is some(attempt) {
    attempt.follow(point, follows_loss, stroke)
  } else {
    Ended {}
  }

  if ended.effort is not none { @attempt = none }
  proof keeps_adding_up(@sheet.with_stroke(stroke, @course), ended)
  @sheet = proof_only(@sheet_after(stroke, ended))
  ended
}

fn Attempt.follow(edit self, point: Point, follows_loss: Bool, stroke: Stroke?) -> Ended {
  proved require @is_sound()

  claim @goes_on_adding_up(old self, result)
  claim @steps_over_losses(old self, point, follows_loss, result)
  claim @goes_with_strokes(old self, point, stroke, result)

  // No stroke shows a loss of signal that comes just as a turn has ended.
  if not can_join(@last, point) { return @cut_short(:signal_lost) }
  if stroke?.ending != :stopped { return @extend(point, follows_loss, stroke) }

  // A stop that's found by a reversal leaves out this step. Any other may still creep over a line.
  if stroke?.ended_at != point.time { return @cut_short(:stopped) }
  ended = @extend(point, follows_loss, stroke)
  if ended.effort is not none { return ended }
  Ended { ..@cut_short(:stopped), finished: ended.finished }
}

// Ends any effort with the session, given the stroke that this cut short, as for `add`.
pub fn Stopwatch.finish(edit self, stroke: Stroke?, open: Open?, is_in_gap: Bool) -> Ended {
  claim @course == old @course and @sheet == (old self).sheet_after(stroke, result)
  claim not @is_timing() and @finishes_past_losses(old self, open, result)
  claim if (old self).keeps_up_with(open)
      and (not (old self).has_use_for(stroke) or open?.is_cut_as(stroke) == true) {
    @sheet.adds_up() and @sheet.open is none
  }

  @begin_if_started(stroke, open)
  ended = if @attempt.take() is some(attempt) {
    attempt.cut_short(if is_in_gap { :signal_lost } else { :session_ended })
  } else {
    Ended {}
  }

  proof keeps_adding_up(@sheet.with_stroke(stroke, @course), ended)
  @sheet = proof_only(@sheet_after(stroke, ended))
  ended
}

fn Stopwatch.begin_if_started(edit self, stroke: Stroke?, open: Open?) {
  if stroke?.is_standing_start == true and (@course, open) is (some(course), some(start)) {
    @attempt = Attempt(course, start)
  }
}
