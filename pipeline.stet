// Takes both chips' samples in the order of their times, and passes them through pairing and
// zeroing to make strokes, which the stopwatch times.
//
// This is beside crank.stet so that its methods can be `internal`. If they were `pub`, each program
// that imports the package would have to prove their `proved require` lines again.
import ./core/clocks { Chip, Clocks, Timing }
import ./core/drift { Correction, Slope }
import ./core/efforts { Course }
import ./core/frames { AngleFrame, StrainFrame }
import ./core/gaps { GapTimer }
import ./core/gauge { Calibration }
import ./core/history { Entry, History, are_apart }
import ./core/pairing { Pairing }
import ./core/results { Session, Stroke }
import ./core/stopwatch { Ended, Stopwatch }
import ./core/strokes { Strokes }
import ./core/units { Point }
import ./core/zeroing { Reading, Zeroing }

internal type Pipeline {
  pub readonly calibration: Calibration,
  pairing: Pairing = Pairing(),
  pub readonly zeroing: Zeroing,
  pub readonly strokes: Strokes = Strokes(),
  pub readonly stopwatch: Stopwatch = Stopwatch(),
  gap_timer: GapTimer = GapTimer(),

  // These are only for proofs, and aren't stored.
  pub readonly history: ProofOnly<History>,
  arrivals: ProofOnly<Arrivals> = proof_only(Arrivals {}),
}
  claim @history.is_true_to_frames()
  claim @history.notices_losses()
  claim @history.is_never_zeroed_by_pressing()
  claim @history.learns_only_at_rest()
  claim @history.takes_zero_from_rest()
  claim @history.refuses_light_loads()
  claim @history.learns_slope_at_one_angle()
  claim @history.starts_afresh_on_request()
  claim @history.bears_out(@zeroing.zero_request())
  claim @history.is_tracked_by(@strokes.track)
  claim @history.holds_next_zero(@zeroing.watched)
  claim @history.backs_search()
  claim @matches_history()
  claim @follows_stamps()
  claim @stopwatch.keeps_up_with(@strokes.open())
  claim if @stopwatch.is_timing() { @strokes.would_show_stop() }
  claim if @strokes.track.is_in_order() { @stopwatch.keeps_losses_of(@strokes.track) }

internal fn Pipeline.new(calibration: Calibration, slope: Slope) -> Pipeline {
  Pipeline {
    calibration,
    zeroing: Zeroing(slope),
    history: proof_only(History { label: calibration, given: Correction(slope) }),
  }
}

internal fn Pipeline.add_strain(edit self, timing: Timing, frame: StrainFrame) {
  proved require timing.follows_loss or frame.stamp == @next_stamp(:strain)

  claim if (old self).is_in_order_until(timing.time) { @is_in_order_until(timing.time) }

  @pairing.add_strain(timing, gauge.convert(@calibration, frame))
  @gap_timer.note_strain(frame.stamp)
  @arrivals = proof_only(Arrivals { ..@arrivals, strain: frame })
}

// Returns the stroke that this sample ends, if any, and any splits and effort.
internal fn Pipeline.add_angle(edit self, timing: Timing, frame: AngleFrame) -> (Stroke?, Ended) {
  proved require timing.follows_loss or frame.stamp == @next_stamp(:angle)

  claim @history.begins_like(old @history) and @history.asked_at == old @history.asked_at
  claim (old @zeroing).zero_request() is :under_way
    or @zeroing.zero_request() == (old @zeroing).zero_request()

  claim @next_stamp(:angle) == frame.stamp +% 128
  claim @next_stamp(:strain) == (old self).next_stamp(:strain)
  claim every time: Int {
    if (old self).is_in_order_until(time) { @is_in_order_until(time) }
  }

  claim @stopwatch.course == old @stopwatch.course
  claim @stopwatch.sheet == (old @stopwatch).sheet_after(result.0, result.1)
  claim @strokes.track.strokes == (old @strokes.track).with_stroke(result.0).strokes
  claim @strokes.session.microjoules
    == old @strokes.session.microjoules + (result.0?.microjoules else 0)

  // Whatever the host's clock says, a gap is counted, gets no work, and ends all that's under way.
  claim if @history.timers_show_gap(old @history.entries.size) {
    @strokes.session.gaps == old @strokes.session.gaps + 1
      and @strokes.has_lost_signal(old @strokes, result.0)
      and @stopwatch.has_lost_signal(old @stopwatch, result.1)
  }

  @arrivals = proof_only(@arrivals.with_angle(frame))
  reading = @pairing.add_angle(timing, frame.angle) else return (none, Ended {})
  @zeroing.observe(reading)
  spec is_requested = @zeroing.has_just_answered(old @zeroing)
  spec entry = @arrivals.entry_for(reading, @zeroing.correction, is_requested)
  proof history.keeps_learning_at_rest(@history, entry, @zeroing.history)
  proof history.keeps_refusing_loads(@history, entry, old @zeroing.watched, @zeroing.watched)
  proof history.keeps_slope_to_one_angle(@history, entry)
  @history = proof_only(@history.followed_by(entry))
  @arrivals = proof_only(Arrivals { ..@arrivals, angle_samples: 0 })

  timers_show_gap = reading.follows_loss and @gap_timer.shows_gap_at_reading(frame.stamp)
  @gap_timer.restart(frame.stamp, angle_delay: i16(timing.time - reading.time))

  torque = @zeroing.torque(reading)
  point = Point { time: reading.time, angle: reading.angle, timers_show_gap, torque }
  open = @strokes.open()
  stroke = @strokes.add(point, reading.follows_loss)
  ended = @stopwatch.add(point, reading.follows_loss, stroke, open)
  proof stopwatch.keeps_losses(
    old @stopwatch,
    @stopwatch,
    old @strokes.track,
    @strokes.track,
    open,
    stroke,
    ended,
  )
  (stroke, ended)
}

internal fn Pipeline.set_course(edit self, course: Course?) { @stopwatch.set_course(course) }

internal fn Pipeline.request_zero(edit self) {
  @zeroing.request_zero()
  @history = proof_only(History { ..@history, asked_at: @history.entries.size })
}

internal fn Pipeline.fail_request(edit self) { @zeroing.fail_request() }

// Ends the session at the latest poll.
internal fn Pipeline.finish(edit self, clocks: Clocks) -> (Stroke?, Ended, Session) {
  claim @stopwatch.sheet == (old @stopwatch).sheet_after(result.0, result.1)

  is_in_gap = @strokes.is_in_gap(clocks.polled_at, @gap_timer.shows_gap_at_poll(clocks))
  open = @strokes.open()
  (stroke, session) = @strokes.finish(is_in_gap)
  ended = @stopwatch.finish(stroke, open, is_in_gap)
  proof stopwatch.keeps_losses_at_finish(
    old @stopwatch,
    @stopwatch,
    old @strokes.track,
    open,
    stroke,
    ended,
  )
  (stroke, ended, session)
}

// The rest is for proofs, and is never compiled.

// The latest frame from each chip, and how many angle samples have come since the last reading.
spec data Arrivals {
  strain: StrainFrame = StrainFrame { stamp: 0, bending: 0, axial_force: 0, temperature: 0 },
  earlier_angle: AngleFrame = AngleFrame { stamp: 0, angle: 0 },
  angle: AngleFrame = AngleFrame { stamp: 0, angle: 0 },
  angle_samples: Int = 0,
}

spec fn Arrivals.with_angle(self, angle: AngleFrame) -> Arrivals {
  Arrivals { ..self, earlier_angle: @angle, angle, angle_samples: @angle_samples + 1 }
}

spec fn Arrivals.entry_for(
  self,
  reading: Reading,
  learned: Correction,
  is_requested: Bool,
) -> Entry {
  Entry {
    reading,
    strain: @strain,
    earlier_angle: @earlier_angle,
    angle: @angle,
    angle_samples: @angle_samples,
    learned,
    is_requested,
  }
}

internal spec fn Pipeline.next_stamp(self, chip: Chip) -> u32 {
  if chip == :strain { @arrivals.strain.stamp +% 256 } else { @arrivals.angle.stamp +% 128 }
}

// The readings are in order, and so will the next be, if its strain sample is from this time on.
internal spec fn Pipeline.is_in_order_until(self, time: Int) -> Bool {
  next = @pairing.waiting?.time else time
  next <= time
    and @history.is_in_order()
    and every entry in @history.entries { entry.reading.time <= next }
}

// Unless a loss has been noticed, all that the chips have taken since the last reading has arrived.
spec fn Pipeline.follows_stamps(self) -> Bool {
  if @history.entries.last() is some(last) and not @pairing.has_lost {
    are_apart(last.strain.stamp, @arrivals.strain.stamp, 256 * Int(@pairing.waiting is not none))
      and are_apart(last.angle.stamp, @arrivals.angle.stamp, 128 * @arrivals.angle_samples)
  }
}

// The history is of what the parts were really given.
spec fn Pipeline.matches_history(self) -> Bool {
  entries = @history.entries
  @history.label == @calibration
    and @history.asked_at == @zeroing.asked_at()
    and @history.learned_from(entries.size) == @zeroing.correction
    and (@pairing.waiting is none
      or @pairing.waiting?.strain == gauge.convert(@calibration, @arrivals.strain))
    and (@pairing.last_angle is none or @pairing.last_angle?.angle == @arrivals.angle.angle)
    and @gap_timer.has_stamps(@arrivals.strain.stamp, entries.last()?.stamps())
    and @history.has_readings(@zeroing.history)
}

// The two are the same, apart from their stopwatches.
internal spec fn Pipeline.measures_like(self, other: Pipeline) -> Bool {
  @calibration == other.calibration
    and @arrivals == other.arrivals
    and @gap_timer == other.gap_timer
    and identical(@pairing, other.pairing)
    and identical(@zeroing, other.zeroing)
    and identical(@strokes, other.strokes)
}

// The two are the same, apart from their requests for a zero.
internal spec fn Pipeline.runs_like(self, other: Pipeline) -> Bool {
  @calibration == other.calibration
    and @arrivals == other.arrivals
    and @gap_timer == other.gap_timer
    and identical(@pairing, other.pairing)
    and @zeroing.rests_like(other.zeroing)
    and identical(@strokes, other.strokes)
    and identical(@stopwatch, other.stopwatch)
}
