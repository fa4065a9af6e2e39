// The points that have been cut into strokes, and the rules that those strokes are proved to keep.
// None of this is compiled. As in history.stet, the rules have their own numbers.
import ./results { Stroke }
import ./units { Angle, Point, turned }

pub spec data Sample {
  point: Point,
  follows_loss: Bool,
  is_riding: Bool,      // the meter took the crank to be riding, once it had this point
  travel: Int,          // how far the crank had turned since the first sample
  setback: Int,         // how far it was behind the furthest that it had ever been
  riding_setback: Int,  // and behind the furthest in this spell of riding
  earlier_turns: Int,   // how many had been reported before this point
  earlier_starts: Int,  // and how many standing starts
}

pub spec data Track {
  samples: List<Sample> = [],
  strokes: List<Stroke> = [],
  session_start: Int = 0,  // how many samples there were when the last session ended
}

pub spec fn Track.with_point(self, point: Point, follows_loss: Bool, is_riding: Bool) -> Track {
  last = @samples.last()
  step = turned(last?.point.angle else point.angle, point.angle)
  rides_on = is_riding and last?.is_riding == true
  sample = Sample {
    point,
    follows_loss,
    is_riding,
    travel: (last?.travel else 0) + step,
    setback: max((last?.setback else 0) - step, 0),
    riding_setback: if rides_on { max((last?.riding_setback else 0) - step, 0) } else { 0 },
    earlier_turns: @turns(),
    earlier_starts: @starts(),
  }

  Track { ..self, samples: @samples + [sample] }
}

pub spec fn Track.with_stroke(self, stroke: Stroke?) -> Track {
  if stroke is some(ended) { Track { ..self, strokes: @strokes + [ended] } } else { self }
}

pub spec fn Track.with_finish(self, stroke: Stroke?) -> Track {
  Track { ..@with_stroke(stroke), session_start: @samples.size }
}

pub spec fn Track.time(self, at: Int) -> Int { @samples.get(at)?.point.time else 0 }

pub spec fn Track.is_in_order(self) -> Bool {
  every i in 0..@samples.size {
    every j in 0..i { @time(j) <= @time(i) }
  }
}

// Samples went missing just before this one, however few. A gap always counts as a loss too.
pub spec fn Track.ends_loss(self, at: Int) -> Bool {
  0 < at < @samples.size and (@samples[at].follows_loss or @time(at) - @time(at - 1) > 40_000)
}

// Unless the stroke is marked incomplete, none of it is between these two times.
pub spec fn avoids(stroke: Stroke, from: Int, to: Int) -> Bool {
  not stroke.is_complete or to <= stroke.started_at or stroke.ended_at <= from
}

pub spec fn Track.marks_losses(self) -> Bool {
  every at in 1..@samples.size {
    if @ends_loss(at) {
      every stroke in @strokes { avoids(stroke, @time(at - 1), @time(at)) }
    }
  }
}

// Each of this session's samples came within 40 ms of the one before, unless it's the very first.
pub spec fn Track.is_session_gapless(self) -> Bool {
  every at in max(@session_start, 1)..@samples.size { @time(at) - @time(at - 1) <= 40_000 }
}

// And nor has it been over 40 ms since the last.
pub spec fn Track.is_session_gapless_until(self, now: Int) -> Bool {
  @is_session_gapless() and if @samples.last() is some(last) { now - last.point.time <= 40_000 }
}

// A still crank's angles are spread by the sensor's noise, over less than three of its steps.
pub spec fn is_at(spot: Angle, angle: Angle) -> Bool { angle -% spot < 12 }

// The crank was at this spot in every sample from that time up to the last.
pub spec fn Track.keeps_to(self, spot: Angle, since: Int, last: Int) -> Bool {
  last < @samples.size and every i in 0..=last {
    @samples[i].point.time < since or is_at(spot, @samples[i].point.angle)
  }
}

pub spec fn Track.is_still_for(self, micros: Int, spot: Angle, last: Int) -> Bool {
  0 <= last and @keeps_to(spot, @time(last) - micros, last)
}

// Whatever went before, a crank that has been still for 0.6 seconds isn't taken to be riding.
pub spec fn Track.calls_stops(self) -> Bool {
  every at in 0..@samples.size {
    every spot: Angle {
      if @is_still_for(600_000, spot, at) { not @samples[at].is_riding }
    }
  }
}

// The crank has been still for 0.15 seconds, and that isn't just a halt while riding.
pub spec fn Track.ends_pause(self, gun: Int, spot: Angle) -> Bool {
  @is_still_for(150_000, spot, gun) and not @samples[gun].is_riding
}

// A standing start that follows a pause has less than 50 ms of it, and nothing from before it.
pub spec fn Track.leaves_out_pauses(self) -> Bool {
  every gun in 0..@samples.size {
    every spot: Angle {
      if @ends_pause(gun, spot) {
        every stroke in @strokes {
          if stroke.is_standing_start and stroke.ended_at > @time(gun) {
            stroke.started_at > @time(gun) - 50_000
          }
        }
      }
    }
  }
}

// If the crank is still from the first sample on, less than 50 ms of that is in a stroke of any
// kind.
pub spec fn Track.leaves_out_first_wait(self) -> Bool {
  every gun in 0..@samples.size {
    every spot: Angle {
      if @keeps_to(spot, 0, gun) {
        every stroke in @strokes { stroke.started_at > @time(gun) - 50_000 }
      }
    }
  }
}

// The step takes at most 40 ms, by the host's clock and by the chips' timers, and is no faster than
// 600 rpm.
pub spec fn is_joined(from: Point, to: Point) -> Bool {
  micros = to.time - from.time
  not to.timers_show_gap
    and 0 < micros <= 40_000
    and turned(from.angle, to.angle).abs() * 100_000 <= micros * 65_536
}

// The crank also gains three of the sensor's steps. At 200 readings a second, that's 2.2 rpm. If
// readings have been lost, it still has to make 6 degrees a second, or it could be a creep.
pub spec fn is_pedaled(from: Point, to: Point) -> Bool {
  step = turned(from.angle, to.angle)
  is_joined(from, to) and step >= 12 and step * 60_000_000 >= (to.time - from.time) * 65_536
}

pub spec fn Track.is_pedaled_at(self, at: Int) -> Bool {
  0 < at < @samples.size and is_pedaled(@samples[at - 1].point, @samples[at].point)
}

// The crank has been pedaled to this sample and each one since, all in the present session.
pub spec fn Track.is_pedaled_from(self, first: Int) -> Bool {
  @session_start <= first and every at in first..@samples.size { @is_pedaled_at(at) }
}

pub spec fn is_forward_turn(stroke: Stroke) -> Bool {
  stroke.ending == :full_turn and stroke.angle == 65_536
}

pub spec fn Track.turns(self) -> Int { @strokes.count(stroke => is_forward_turn(stroke)) }

pub spec fn Track.turns_from(self, first: Int) -> Int {
  @turns() - (@samples.get(first)?.earlier_turns else 0)
}

pub spec fn Track.travel_from(self, first: Int) -> Int {
  (@samples.last()?.travel else 0) - (@samples.get(first - 1)?.travel else 0)
}

// Whatever went before, pedaling has a stroke for each whole turn, give or take one in all.
pub spec fn Track.reports_turns(self) -> Bool {
  every first in 1..@samples.size {
    if @is_pedaled_from(first) {
      (@turns_from(first) - @travel_from(first) / 65_536).abs() <= 1
    }
  }
}

pub spec fn Track.starts(self) -> Int { @strokes.count(stroke => stroke.is_standing_start) }

pub spec fn Track.starts_from(self, first: Int) -> Int {
  @starts() - (@samples.get(first)?.earlier_starts else 0)
}

pub spec fn Track.has_signal_since(self, since: Int) -> Bool {
  every at in 0..@samples.size {
    @samples[at].point.time < since
      or (at > 0 and is_joined(@samples[at - 1].point, @samples[at].point))
  }
}

// The crank was still for 0.6 seconds before this sample. The signal has been kept from then on,
// and this sample is in the present session.
pub spec fn Track.follows_rest(self, first: Int, spot: Angle) -> Bool {
  @is_still_for(600_000, spot, first - 1)
    and @has_signal_since(@time(first - 1) - 600_000)
    and @session_start <= first
}

// The crank has gone back by more than noise while riding, or began riding by going over 90° back.
pub spec fn Track.is_riding_back_at(self, at: Int) -> Bool {
  last = @samples.get(at - 1) else return false
  sample = @samples.get(at) else return false
  sets_off_backward = not last.is_riding and sample.travel < last.travel and sample.setback > 16_384
  sample.is_riding and (sample.riding_setback >= 12 or sets_off_backward)
}

pub spec fn Track.is_due_start(self, first: Int, spot: Angle) -> Bool {
  @follows_rest(first, spot) and every at in first..@samples.size { not @is_riding_back_at(at) }
}

// However it rocks after a rest, a standing start is reported no later than the first whole turn.
pub spec fn Track.reports_starts(self) -> Bool {
  every first in 1..@samples.size {
    every spot: Angle {
      if @is_due_start(first, spot) and @turns_from(first) > 0 { @starts_from(first) > 0 }
    }
  }
}

// The crank was pedaled for the two steps up to this sample, and for the next.
pub spec fn Track.is_under_way_at(self, at: Int) -> Bool {
  @is_pedaled_at(at - 1) and @is_pedaled_at(at) and @is_pedaled_at(at + 1)
}

// Whether a moment is in the step that begins at this sample.
pub spec fn Track.is_during(self, moment: Int, at: Int) -> Bool {
  @time(at) <= moment < @time(at + 1)
}

// No standing start is timed from partway through the pedaling.
pub spec fn Track.never_starts_late(self) -> Bool {
  every at in 0..@samples.size {
    if @is_under_way_at(at) {
      every stroke in @strokes {
        not (stroke.is_standing_start and @is_during(stroke.started_at, at))
      }
    }
  }
}

// The stroke has some of each step from the first of these samples to the last.
pub spec fn Track.is_spanned_by(self, stroke: Stroke, first: Int, last: Int) -> Bool {
  stroke.started_at < @time(first + 1) and @time(last - 1) < stroke.ended_at
}

// The crank lost more ground than a still one could, which is 0.2 degrees and 1.3 more a second.
pub spec fn Track.rolls_back(self, first: Int, last: Int) -> Bool {
  lost = (@samples.get(first)?.travel else 0) - (@samples.get(last)?.travel else 0)
  (lost - 36) * 1_000_000 > 236 * (@time(last) - @time(first))
}

// No part of a standing start is a roll back, from its first step to its last.
pub spec fn Track.leaves_out_roll_backs(self) -> Bool {
  every last in 0..@samples.size {
    every first in 0..last {
      if @rolls_back(first, last) {
        every stroke in @strokes {
          not (stroke.is_standing_start and @is_spanned_by(stroke, first, last))
        }
      }
    }
  }
}

// The crank doesn't go backward in this step, and the torque is never forward.
pub spec fn is_braked(from: Point, to: Point) -> Bool {
  from.torque <= 0 and to.torque <= 0 and turned(from.angle, to.angle) >= 0
}

pub spec fn Track.is_all_braking(self) -> Bool {
  every at in 1..@samples.size { is_braked(@samples[at - 1].point, @samples[at].point) }
}

// A rider who only holds the bike back is never credited with work.
pub spec fn Track.earns_nothing_by_braking(self) -> Bool {
  if @is_all_braking() {
    every stroke in @strokes { stroke.microjoules <= 0 }
  }
}
