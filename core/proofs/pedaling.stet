// Why pedaling always gives strokes.
part of strokes

// One step of pedaling leaves the crank no further back than where it last made headway, and
// halfway clear of the pacer. A second leaves it making headway, and clear. From then on, no run is
// ended and none is begun.
spec fn Tracker.is_gaining(self) -> Bool {
  @angle_past_mark() >= 0 and @pace.lead_time >= pacer_time(6)
}

spec fn Tracker.is_under_way(self) -> Bool {
  @headway.heading == :forward and @headway.mark.angle == @open.last.angle and not @pace.is_slow
}

spec fn Tracker.goes_on_pedaling(self, before: Tracker, ended: Stroke?) -> Bool {
  opaque
  step = turned(before.open.last.angle, @open.last.angle)
  is_turn = ended is some(stroke) and tracks.is_forward_turn(stroke)
  reached = @open.angle + 65_536 * Int(is_turn)
  if tracks.is_pedaled(before.open.last, @open.last) {
    @is_gaining()
      and (not before.is_gaining() or @is_under_way())
      and (not is_turn or @open.angle >= 0)
      and (reached == before.open.angle + step
        or (not before.is_under_way() and not is_turn and 0 <= reached <= step))
  }
}

spec fn Tracker.feels_pedaling_in(self, track: Track) -> Bool {
  last = track.samples.size - 1
  if track.is_pedaled_at(last) {
    @is_gaining() and (not track.is_pedaled_at(last - 1) or @is_under_way())
  }
}

// The turns that were reported and the open stroke make up the pedaling, to within a turn.
spec fn Tracker.counts_turns_of(self, track: Track) -> Bool {
  every first in 1..track.samples.size {
    if track.is_pedaled_from(first) {
      turns = track.turns_from(first)
      travel = track.travel_from(first)
      (turns * 65_536 + @open.angle - travel).abs() <= 65_536
        and (turns == 0 or (turns > 0 and @open.angle >= 0))
        and 0 < travel
        and (first < track.samples.size - 1 or (travel <= 26_214 and turns <= 1))
    }
  }
}

proof fn counts_turns(step: Step) {
  spec track = step.track
  spec later = step.later()

  require step.continues_track() and step.after.goes_on_pedaling(step.before, step.ended)
  require step.before.feels_pedaling_in(track) and step.before.counts_turns_of(track)

  claim step.after.feels_pedaling_in(later) and step.after.counts_turns_of(later)
  claim later.reports_turns()

  prove every first in 1..track.samples.size {
    if later.is_pedaled_from(first) { track.is_pedaled_from(first) }
  }
}
