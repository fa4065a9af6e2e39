// Why a roll back is never part of a standing start.
part of strokes

// The open stroke is a standing start, or may yet be called one.
spec fn Tracker.is_bound_forward(self) -> Bool {
  @open.is_standing_start or (@phase == :unsure and @headway.heading != :backward)
}

// Unless the crank is heading backward, that place slips back by under 12 units in each 50 ms. So
// with 236 units a second added, it never falls. This is in millionths, from the latest point.
spec fn Tracker.ground(self) -> Int { 236 * @headway.mark.time - @angle_past_mark() * 1_000_000 }

// The same measure of a point at this time and this far ahead of the latest, less some noise.
spec fn ground_at(time: Int, ahead: Int) -> Int { 236 * time + (ahead - 24) * 1_000_000 }

spec fn Tracker.goes_on_forward(self, before: Tracker, ended: Stroke?) -> Bool {
  opaque
  last = before.open.last
  step = turned(last.angle, @open.last.angle)
  is_new = @open.started_at == last.time and ground_at(last.time, -step) <= @ground()
  is_same = before.is_bound_forward()
    and @open.started_at == before.open.started_at
    and before.ground() - step * 1_000_000 <= @ground()

  (if @is_bound_forward() { @open.started_at == @open.last.time or is_new or is_same })
    and if ended is some(stroke) and stroke.is_standing_start {
      before.is_bound_forward()
        and stroke.started_at == before.open.started_at
        and (stroke.ended_at <= last.time or before.angle_past_mark() + step > -12)
    }
}

// The crank has kept its ground since this sample.
spec fn Tracker.keeps_ground_from(self, track: Track, first: Int) -> Bool {
  ground_at(track.time(first), -track.travel_from(first + 1)) <= @ground()
    and every last in first + 1..track.samples.size { not track.rolls_back(first, last) }
}

spec fn Tracker.keeps_ground_of(self, track: Track) -> Bool {
  every first in 0..track.samples.size - 1 {
    if @is_bound_forward() and @open.started_at < track.time(first + 1) {
      @keeps_ground_from(track, first)
    }
  }
}

proof fn keeps_ground(step: Step) {
  spec track = step.track
  spec later = step.later()

  require later.is_in_order()
    and step.continues_track()
    and step.before.is_sound()
    and step.after.is_sound()
  require step.after.goes_on_forward(step.before, step.ended) and step.before.keeps_losses_of(track)
  require step.before.keeps_ground_of(track) and track.leaves_out_roll_backs()

  claim step.after.keeps_ground_of(later) and later.leaves_out_roll_backs()

  keeps_past(step)
}
