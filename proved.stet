// This file is only here for its proofs. Each function makes a whole series of calls to the real
// code, and claims something about all that comes out.
import ./board { Board, Chip, Micros, Register }
import ./core/clocks { Clocks, Timing }
import ./core/drift { Correction }
import ./core/frames { AngleFrame, StrainFrame }
import ./core/history { marks_losses }
import ./core/results { Stroke }
import ./core/tracks { Track }
import ./core/zeroing { Reading, Zeroing }
import ./crank { Meter, Timed }
import ./pipeline { Pipeline }

pub type Call = poll | finish | set_course(crank.Course?) | request_zero

// Uses a new meter in any way, whatever the chips send and whichever polls fail, and returns it
// with the strokes, splits and efforts that it handed over. Its history also keeps the rules that
// are claimed of a Pipeline.
pub fn any_use(
  label: crank.Calibration,
  slope: crank.Slope,
  calls: [Call],
) -> (Meter, List<Stroke>, List<Timed>) {
  spec meter_after = result.0
  spec history = meter_after.history()
  spec track = Track { ..meter_after.track(), strokes: result.1 }
  spec learned = history.learned_from(history.entries.size)

  claim history.label == label and history.given.zero() is none and history.given.slope == slope
  claim meter_after.zero() == learned.zero() and meter_after.slope() == learned.slope
  claim (history.asked_at is not none) == calls.has(:request_zero)
  claim result.1 == meter_after.track().strokes
  claim result.2 == meter_after.sheet().timed and meter_after.sheet().adds_up()
  claim track.reports_turns() and track.earns_nothing_by_braking()
  claim if meter_after.has_steady_clock() {
    history.has_losses_marked_in(result.1)
      and history.has_losses_marked_on(meter_after.sheet())
      and track.leaves_out_first_wait()
      and track.leaves_out_pauses()
      and track.reports_starts()
      and track.never_starts_late()
      and track.leaves_out_roll_backs()
  }

  var meter = Meter(label, slope), reported = List<Stroke>(), times = List<Timed>()
  for at, call in calls {
    // The prover can find this one, but it shows that no call changes what the meter began with.
    invariant meter.history().label == label and meter.history().given == Correction(slope)
    invariant (meter.history().asked_at is not none) == calls[..at].has(:request_zero)
    invariant reported == meter.track().strokes and times == meter.sheet().timed

    match call {
      :poll => meter.poll(stroke => reported.push(stroke), timed => times.push(timed)) catch _ {}
      :finish => _ = meter.finish(stroke => reported.push(stroke), timed => times.push(timed))
      :set_course(course) => meter.set_course(course)
      :request_zero => meter.request_zero()
    }
  }

  proof if meter.has_steady_clock() { marks_losses(meter.history(), meter.track(), meter.sheet()) }
  (meter, reported, times)
}

// Whatever the meter has done before, whatever the chips send and whichever polls fail, a session's
// total grows by exactly the strokes that are handed over. The next session's starts from nothing.
pub fn strokes_add_up(edit meter: Meter, polls: Size) -> (List<Stroke>, crank.Session) {
  claim (old meter).session().microjoules + result.0.sum(stroke => stroke.microjoules)
    == result.1.microjoules
  claim meter.session() == crank.Session {}

  spec earlier = meter.session().microjoules
  var reported = List<Stroke>()
  for _ in 0..polls {
    invariant earlier + reported.sum(stroke => stroke.microjoules) == meter.session().microjoules

    meter.poll(stroke => reported.push(stroke)) catch _ {}
  }

  session = meter.finish(stroke => reported.push(stroke))
  (reported, session)
}

// All that a meter ever does to its pipeline.
pub type Input =
  | strain(Timing, StrainFrame)
  | angle(Timing, AngleFrame)
  | finish(Clocks)
  | set_course(crank.Course?)
  | request_zero
  | fail_request

spec fn Input.can_come_to(self, pipeline: Pipeline) -> Bool {
  match self {
    :strain(timing, frame) => timing.follows_loss or frame.stamp == pipeline.next_stamp(:strain)
    :angle(timing, frame) => timing.follows_loss or frame.stamp == pipeline.next_stamp(:angle)
    else => true
  }
}

// Two pipelines that differ only in their courses and efforts give the same strokes and totals, and
// go on having the same zero and slope.
internal fn ignores_course(edit one: Pipeline, edit other: Pipeline, input: Input) -> Bool {
  proved require one.measures_like(other) and input.can_come_to(one)

  claim result and one.measures_like(other)

  match input {
    :strain(timing, frame) => {
      one.add_strain(timing, frame)
      other.add_strain(timing, frame)
    }
    :angle(timing, frame) =>
      return one.add_angle(timing, frame).0 == other.add_angle(timing, frame).0
    :finish(clocks) => {
      (stroke, _, session) = one.finish(clocks)
      (other_stroke, _, other_session) = other.finish(clocks)
      return stroke == other_stroke and session == other_session
    }
    :set_course(course) => one.set_course(course)
    :request_zero => {
      one.request_zero()
      other.request_zero()
    }
    :fail_request => {
      one.fail_request()
      other.fail_request()
    }
  }

  true
}

// Until one of its requests is done, a pipeline gives the same strokes, totals, splits and efforts
// as one that's never asked, and goes on having the same zero and slope. So one that fails has
// changed nothing.
internal fn ignores_requests(edit asked: Pipeline, edit other: Pipeline, input: Input) -> Bool {
  proved require asked.runs_like(other) and input.can_come_to(asked)
  proved require other.zeroing.zero_request() == :none_made

  claim asked.zeroing.has_just_answered(old asked.zeroing) or (result and asked.runs_like(other))
  claim other.zeroing.zero_request() == :none_made

  match input {
    :strain(timing, frame) => {
      asked.add_strain(timing, frame)
      other.add_strain(timing, frame)
    }
    :angle(timing, frame) => return asked.add_angle(timing, frame) == other.add_angle(timing, frame)
    :finish(clocks) => return asked.finish(clocks) == other.finish(clocks)
    :set_course(course) => {
      asked.set_course(course)
      other.set_course(course)
    }
    :request_zero => asked.request_zero()
    :fail_request => asked.fail_request()
  }

  true
}

// The earlier zeros have no say in whether a request is done, and once it is, there's no trace of
// them that could shut out a later one.
internal fn forgets_earlier_zeros(edit one: Zeroing, edit other: Zeroing, reading: Reading) {
  proved require one.differs_only_in_zeros(other)

  claim one.zero_request() == other.zero_request()
  claim if one.has_just_answered(old one) { identical(one, other) }

  one.observe(reading)
  other.observe(reading)
}

// A board that answers each read with whatever bytes it's been given.
pub data Replay { now: Micros, bytes: [u8; 1024], next: u16 }

Replay is Board {
  fn latch(self) -> Micros { @now }

  fn read(edit self, _chip: Chip, _register: Register, edit frame: [u8]) -> Board.read {
    for edit byte in frame {
      byte = @bytes[@next % 1024]
      @next = @next +% 1
    }

    :done
  }
}

// These claims would cover the user's own board and closure too, if they were on the methods.
pub fn stays_off_the_heap(edit meter: Meter, edit replay: Replay) {
  claim never allocates
  claim terminates

  with Board = edit replay {
    meter.poll(_ => {}) catch _ {}
  }

  _ = meter.finish(_ => {})
  meter.request_zero()
}
