// Why holding the bike back never earns work.
part of strokes

spec fn Tracker.has_earned_nothing(self) -> Bool {
  @open.microjoules <= 0 and work_in(@set_aside) <= 0
}

spec fn Tracker.goes_on_braking(self, before: Tracker, ended: Stroke?) -> Bool {
  opaque
  if before.has_earned_nothing() and tracks.is_braked(before.open.last, @open.last) {
    @has_earned_nothing() and work_in(ended) <= 0
  }
}

proof fn keeps_braking(step: Step) {
  spec track = step.track
  spec later = step.later()

  require step.continues_track() and step.after.goes_on_braking(step.before, step.ended)
  require track.earns_nothing_by_braking()
    and (not track.is_all_braking() or step.before.has_earned_nothing())

  claim later.earns_nothing_by_braking()
    and (not later.is_all_braking() or step.after.has_earned_nothing())
}
