// A power meter for a track bike's crank. It reads a strain chip and an angle sensor through the
// Board port, zeroes itself when that's safe, and reports the work and power of each stroke.
// It can be asked for a zero too. Given a course, it also times an effort from each standing start.

pub module

// A panic would stop the firmware, so every index and sum on a chip's bytes has to be proved.
must only panic explicitly

import ./board { Board, Chip, Micros }
import ./core/batches { Batch, Polled }
import ./core/clocks { Clocks, Timing }
import ./core/drift
import ./core/efforts
import ./core/frames
import ./core/gauge
import ./core/history { History }
import ./core/patience { Patience }
import ./core/results
import ./core/sheets { Sheet }
import ./core/tracks { Track }
import ./core/units
import ./core/zeroing
import ./pipeline { Pipeline }

pub type Stroke = results.Stroke
pub type Ending = results.Ending
pub type Session = results.Session
pub type Course = efforts.Course
pub type Rollout = efforts.Rollout
pub type SplitLength = efforts.SplitLength
pub type SplitCount = efforts.SplitCount
pub type Timed = efforts.Timed
pub type Split = efforts.Split
pub type Effort = efforts.Effort
pub type Outcome = efforts.Outcome
pub type Torque = units.Torque
pub type Zero = drift.Zero
pub type ZeroRequest = zeroing.ZeroRequest
pub type Drift = drift.Drift
pub type Temperature = drift.Temperature
pub type Slope = drift.Slope
pub type Counts = frames.Counts
pub type Sensitivity = gauge.Sensitivity
pub type Calibration = gauge.Calibration

// Why a poll failed. After either, just go on polling.
pub type Fault =
  // The chip's status couldn't be read. The samples are still queued, for the next poll to read.
  | no_status(Chip)
  // The chip's timer and the host's clock disagree, or the last poll was over 10 seconds ago. The
  // chip's queued samples were dropped, and the clocks have been lined up again.
  | out_of_step(Chip)

Fault is Shown {
  fn text(self) -> Text {
    match self {
      :no_status(chip) => "the {chip.name} chip's status couldn't be read"
      :out_of_step(chip) => "the {chip.name} chip's timer was out of step with the host's clock"
    }
  }
}

pub type Meter {
  clocks: Clocks = Clocks(),
  pipeline: Pipeline,

  // How many samples the chips have offered that were unreadable, damaged or out of range.
  pub readonly dropped_samples: Int = 0,

  patience: Patience = Patience(),  // with the request for a zero, if one is under way

  // The time of the first poll since the latest request. It's only for proofs, and isn't stored.
  first_asked_poll: ProofOnly<Micros?> = proof_only(none),
}
  claim if not @clocks.has_gone_back {
    until = @clocks.chips?.latched_at else 0
    until <= @clocks.polled_at and @pipeline.is_in_order_until(until)
  }
  claim if @clocks.chips is some(chips) {
    chips.strain().expects_only(@pipeline.next_stamp(:strain))
      and chips.angle().expects_only(@pipeline.next_stamp(:angle))
  }
  claim @patience.has_counted(@first_asked_poll, @clocks.polled_at)

// Pass the `slope` that an earlier meter learned on this crank, to start with its correction.
pub fn Meter.new(calibration: Calibration, slope: Slope = 0) -> Meter {
  claim result.session() == Session {} and result.course() is none

  Meter { pipeline: Pipeline(calibration, slope) }
}

// Sets or clears the course for each standing start that's handed over from now on. An effort
// that's under way keeps the course that it began with.
pub fn Meter.set_course(edit self, course: Course?) {
  claim @course() == course

  @pipeline.set_course(course)
}

// Asks the meter to take its next 200 readings, which is a second, as its zero, and to forget the
// earlier zeros. That fails, and changes nothing, unless the crank is still and unloaded and no
// sample goes missing. It waits 2 seconds for chips that have never answered. Asking again starts
// afresh.
pub fn Meter.request_zero(edit self) {
  claim @zero_request() == :under_way and @history().asked_at == @history().entries.size
  claim @zero() == (old self).zero() and @slope() == (old self).slope()
  claim @session() == (old self).session() and @course() == (old self).course()

  @pipeline.request_zero()
  @patience = Patience()
  @first_asked_poll = proof_only(none)
}

// How the latest request for a zero stands. Done and failed stay until the next request.
pub fn Meter.zero_request(self) -> ZeroRequest { @pipeline.zeroing.zero_request() }

// What becomes of splits and efforts if a call has no `on_timed`.
pub fn ignore(_timed: Timed) {}

// Reads what both chips have queued, and calls `on_stroke` with each stroke that has ended, and
// `on_timed` with each split and effort. Call it at least every 200 ms, or the queues will
// overflow. The first call only lines up the clocks.
pub fn Meter.poll(edit self, on_stroke: fn(Stroke), on_timed: fn(Timed) = ignore) fails Fault
    uses Board {
  claim @history().begins_like((old self).history())
  claim @history().asked_at == (old self).history().asked_at
  claim (old self).zero_request() == :under_way or @zero_request() == (old self).zero_request()
  claim @course() == (old self).course()
  claim before Pipeline.add_strain(_, _, frame) { last frames.strain returned some(frame) }
  claim before Pipeline.add_angle(_, _, frame) { last frames.angle returned some(frame) }
  claim last Board.latch returned now and now == @clocks.polled_at
  claim @clocks.has_gone_back
    == (old @clocks.has_gone_back or @clocks.polled_at < old @clocks.polled_at)

  // A request always ends, whatever the chips do. It has 4 seconds, or 2 if they've never answered.
  claim @first_asked_poll is some(first)
    and first == (old @first_asked_poll else @clocks.polled_at)
    and if @zero_request() == :under_way {
      @clocks.polled_at - first < if @clocks.chips is none { 2_000_000 } else { 4_000_000 }
    }

  @note_poll(Board.latch())
  polled = @read_chips(on_stroke, on_timed)
  if @zero_request() == :under_way and @patience.gives_up_after(polled, @clocks) {
    @pipeline.fail_request()
  }

  if fault_in(polled) is some(fault) { fail fault }
}

fn Meter.note_poll(edit self, now: Micros) {
  @first_asked_poll = proof_only(@first_asked_poll else now)
  @patience.note_poll(now - @clocks.polled_at)
  @clocks.note_poll(now)
}

fn Meter.read_chips(edit self, on_stroke: fn(Stroke), on_timed: fn(Timed)) -> Polled {
  strain_status = batches.read_status(:strain) else return :no_status(:strain)
  angle_status = batches.read_status(:angle) else return :no_status(:angle)
  @clocks.note_answer()
  var strains = Batch(:strain, @clocks.chips?.strain(), @clocks.polled_at, strain_status)
  var angles = Batch(:angle, @clocks.chips?.angle(), @clocks.polled_at, angle_status)

  // The samples stay queued until a coarse clock has ticked.
  if strains.is_in_step() and angles.is_in_step() and @clocks.is_too_soon() { return :nothing_due }

  prove if not @clocks.has_gone_back { @pipeline.is_in_order_until(strains.placed_until()) }
  merge(edit @pipeline, edit strains, edit angles, on_stroke, on_timed)
  elapsed = @clocks.note_read(strains.clock, angles.clock) else return :nothing_due
  @dropped_samples.add_capped(strains.dropped + angles.dropped)
  :batches(strains, angles, elapsed)
}

// Gives the pipeline both batches in the order of their times, holding only one sample from each.
inline fn merge(
  edit pipeline: Pipeline,
  edit strains: Batch,
  edit angles: Batch,
  on_stroke: fn(Stroke),
  on_timed: fn(Timed),
) {
  spec latched_at = old strains.clock.latched_at
  spec was_in_order = (old pipeline).is_in_order_until((old strains).placed_until())

  proved require is_up_to_date(pipeline, :strain, strains, none, none)
  proved require is_up_to_date(pipeline, :angle, angles, none, none)

  claim strains.clock.latched_at == latched_at
  claim if was_in_order { pipeline.is_in_order_until(latched_at) }

  var next_strain = strains.next_strain(), next_angle = angles.next_angle()
  loop {
    decreases strains.unread
      + angles.unread
      + Int(next_strain is not none)
      + Int(next_angle is not none)

    invariant is_up_to_date(pipeline, :strain, strains, next_strain?.0, next_strain?.1.stamp)
    invariant is_up_to_date(pipeline, :angle, angles, next_angle?.0, next_angle?.1.stamp)
    invariant if next_strain is some((_, frame)) { last frames.strain returned some(frame) }
    invariant if next_angle is some((_, frame)) { last frames.angle returned some(frame) }

    // No sample is placed after this latch, so the readings of the next poll follow on in order.
    invariant strains.clock.latched_at == latched_at
    invariant if next_strain is some((timing, _)) { timing.time == strains.placed_until() }
    invariant if was_in_order { pipeline.is_in_order_until(strains.placed_until()) }

    if next_strain is some((timing, frame))
        and not (next_angle is some((rival, _)) and rival.time < timing.time) {
      pipeline.add_strain(timing, frame)
      next_strain = strains.next_strain()
    } else if next_angle is some((timing, frame)) {
      (last, ended) = pipeline.add_angle(timing, frame)
      if last is some(stroke) { on_stroke(stroke) }
      ended.hand_over(on_timed)
      next_angle = angles.next_angle()
    } else {
      break
    }
  }
}

fn fault_in(polled: Polled) -> Fault? {
  match polled {
    :no_status(chip) => Fault.no_status(chip)
    :batches(strains, _, _) if not strains.is_in_step() => Fault.out_of_step(:strain)
    :batches(_, angles, _) if not angles.is_in_step() => Fault.out_of_step(:angle)
    :batches(_, _, _) | :nothing_due => none
  }
}

// Ends the session at the last poll, and returns its totals. If a stroke is under way, `on_stroke`
// gets the part that's done, and so does `on_timed` of a split and its effort. A new session begins
// there, and keeps the course and what the meter has learned.
pub fn Meter.finish(edit self, on_stroke: fn(Stroke), on_timed: fn(Timed) = ignore) -> Session {
  claim if result.gaps == 0 {
    (old self).track().is_session_gapless_until(@clocks.polled_at)
  }

  claim @course() == (old self).course() and @sheet().open is none
  claim identical(@pipeline.zeroing, old @pipeline.zeroing)

  (last, ended, session) = @pipeline.finish(@clocks)
  if last is some(stroke) { on_stroke(stroke) }
  ended.hand_over(on_timed)
  session
}

// This session's totals so far. They leave out a stroke or a gap that's still under way.
pub fn Meter.session(self) -> Session { @pipeline.strokes.session }

// The latest zero, or none if there hasn't yet been a rest and the factory's is still in use.
pub fn Meter.zero(self) -> Zero? { @pipeline.zeroing.correction.zero() }

// The temperature correction, in micronewton-meters per degree. Save it to pass to a new meter.
pub fn Meter.slope(self) -> Slope { @pipeline.zeroing.correction.slope }

// The rest is for proofs, and is never compiled.

internal spec fn Meter.history(self) -> History { @pipeline.history }

internal spec fn Meter.track(self) -> Track { @pipeline.strokes.track }

internal spec fn Meter.sheet(self) -> Sheet { @pipeline.stopwatch.sheet }

internal spec fn Meter.course(self) -> Course? { @pipeline.stopwatch.course }

internal spec fn Meter.has_steady_clock(self) -> Bool { not @clocks.has_gone_back }

// The pipeline has had each sample that the batch has placed, apart from the one that's in hand.
spec fn is_up_to_date(
  pipeline: Pipeline,
  chip: Chip,
  batch: Batch,
  in_hand: Timing?,
  stamp: u32?,
) -> Bool {
  match (in_hand, stamp) {
    (some(timing), some(held)) => (timing.follows_loss or held == pipeline.next_stamp(chip))
      and batch.clock.expects_only(held +% u32(chip.ticks_per_sample))
    else => batch.clock.expects_only(pipeline.next_stamp(chip))
  }
}
