// This file is only here for its proofs. Each function makes a whole series of calls to the real
// code, and claims something about all that comes out.
import ./board { Board, Chip, Micros, Register }
import ./core/drift { Correction }
import ./core/history { marks_gaps }
import ./core/strokes { Stroke, Strokes }
import ./core/tracks { Track }
import ./core/units { Point, turned }
import ./core/work
import ./crank { Meter }

pub type Call = poll | finish

// Uses a new meter in any way, whatever the chips send and whichever polls fail, and returns it
// with the strokes that it handed over. Its history also keeps the rules that are claimed of a
// Pipeline.
pub fn any_use(
  label: crank.Calibration,
  slope: crank.Slope,
  calls: [Call],
) -> (Meter, List<Stroke>) {
  spec meter_after = result.0
  spec history = meter_after.history()
  spec track = Track { ..meter_after.track(), strokes: result.1 }
  spec learned = history.learned_from(history.entries.size)

  claim history.label == label and history.given.zero() is none and history.given.slope == slope
  claim meter_after.zero() == learned.zero() and meter_after.slope() == learned.slope
  claim result.1 == meter_after.track().strokes
  claim track.reports_turns()
  claim meter_after.has_clock_gone_back or history.has_gaps_marked_in(result.1)
  claim meter_after.has_clock_gone_back
    or (track.leaves_out_first_wait() and track.leaves_out_pauses())
  claim meter_after.has_clock_gone_back or (track.reports_starts() and track.never_starts_late())

  var meter = Meter(label, slope), reported = List<Stroke>()
  for call in calls {
    invariant meter.history().label == label and meter.history().given == Correction(slope)
    invariant reported == meter.track().strokes

    match call {
      :poll => meter.poll(stroke => reported.push(stroke)) catch _ {}
      :finish => _ = meter.finish(stroke => reported.push(stroke))
    }
  }

  proof if not meter.has_clock_gone_back { marks_gaps(meter.history(), meter.track()) }
  (meter, reported)
}

pub data Sample { point: Point, follows_loss: Bool }

// A rider who only holds the bike back is never credited with work.
pub fn braking_earns_nothing(samples: [Sample]) -> List<Stroke> {
  proved require every sample in samples { sample.point.torque <= 0 }
  proved require every i in 1..samples.size {
    turned(samples[i - 1].point.angle, samples[i].point.angle) >= 0
  }

  claim every stroke in result { stroke.microjoules <= 0 }

  var strokes = Strokes(), reported = List<Stroke>()
  for at, sample in samples {
    invariant strokes.latest() == if at == 0 { none } else { samples[at - 1].point }
    invariant strokes.open_work() <= 0 and every stroke in reported { stroke.microjoules <= 0 }
    invariant if strokes.set_aside() is some(earlier) { earlier.microjoules <= 0 }

    prove if strokes.latest() is some(last) { work.between(last, sample.point) <= 0 }

    if strokes.add(sample.point, sample.follows_loss) is some(stroke) { reported.push(stroke) }
  }

  if samples.last() is some(last) and strokes.finish(last.point.time).0 is some(stroke) {
    reported.push(stroke)
  }

  reported
}

// Whatever the chips send, and whichever polls fail, the strokes that a new meter hands out add up
// to the total that it finishes with.
pub fn strokes_add_up(
  calibration: crank.Calibration,
  polls: Size,
) -> (List<Stroke>, crank.Session) {
  claim result.0.sum(stroke => stroke.microjoules) == result.1.microjoules

  var meter = Meter(calibration), reported = List<Stroke>()
  for _ in 0..polls {
    invariant reported.sum(stroke => stroke.microjoules) == meter.session().microjoules

    meter.poll(stroke => reported.push(stroke)) catch _ {}
  }

  session = meter.finish(stroke => reported.push(stroke))
  (reported, session)
}

// A board that answers each read with whatever bytes it's been given.
pub data Replay { now: Micros, bytes: [u8; 1024], next: u16 }

Replay is Board {
  fn latch(self) -> Micros { @now }

  fn read(edit self, _chip: Chip, _register: Register, edit frame: [u8]) -> Board.read {
    for edit byte in frame {
      byte = @bytes[@next % 1024]
      @next = @next +% 1
    }

    :done
  }
}

// These claims would cover the user's own board and closure too, if they were on the methods.
pub fn stays_off_the_heap(edit meter: Meter, edit replay: Replay) {
  claim never allocates
  claim terminates

  with Board = edit replay {
    meter.poll(_ => {}) catch _ {}
  }

  _ = meter.finish(_ => {})
}
