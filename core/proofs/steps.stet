// Each rule of a Track is proved in the same way, by another part of strokes. That says what has to
// be true of the tracker for the rule to go on holding, what one call of `Tracker.add` does to
// that, and then why such a step keeps both.
part of strokes

// One call of `Tracker.add`, and the track that led up to it.
spec data Step { track: Track, before: Tracker, after: Tracker, follows_loss: Bool, ended: Stroke? }

// The track after the step.
spec fn Step.later(self) -> Track {
  @track.with_point(@after.open.last, @follows_loss, @after.phase == :riding).with_stroke(@ended)
}

spec fn Step.continues_track(self) -> Bool { @track.samples.last()?.point == @before.open.last }

spec fn Tracker.agrees_with(self, track: Track) -> Bool {
  @notices_stillness_in(track)
    and @feels_pedaling_in(track)
    and @counts_turns_of(track)
    and (not track.is_all_braking() or @has_earned_nothing())
    and if track.is_in_order() {
      @keeps_losses_of(track)
        and @keeps_pauses_of(track)
        and @keeps_first_wait_of(track)
        and @owes_starts_of(track)
        and @has_early_start_in(track)
        and @keeps_ground_of(track)
    }
}

// A step changes nothing that the track already had.
proof fn keeps_past(step: Step) {
  spec track = step.track
  spec later = step.later()

  claim every at in 0..track.samples.size {
    later.time(at) == track.time(at) and later.is_pedaled_at(at) == track.is_pedaled_at(at)
  }

  claim if later.is_in_order() { track.is_in_order() }
  claim every at in 0..track.samples.size {
    every spot: Angle {
      every since: Int {
        later.keeps_to(spot, since, at) == track.keeps_to(spot, since, at)
      }
    }
  }
}

// Ending a session changes no sample.
proof fn keeps_samples(track: Track, ended: Stroke?) {
  spec later = track.with_finish(ended)

  claim later.is_in_order() == track.is_in_order()
  claim every at: Int {
    later.time(at) == track.time(at) and later.is_pedaled_at(at) == track.is_pedaled_at(at)
  }

  claim every gun in 0..track.samples.size {
    every spot: Angle { later.ends_pause(gun, spot) == track.ends_pause(gun, spot) }
  }
}

// A stroke that's cut short begins where the tracker's would have, so it keeps the same rules.
proof fn keeps_beginning(track: Track, before: Tracker, stroke: Stroke) {
  spec later = track.with_finish(stroke)

  require track.leaves_out_first_wait() and before.keeps_first_wait_of(track)
  require track.leaves_out_roll_backs() and before.keeps_ground_of(track)
  require before.earliest() <= stroke.started_at
  require not stroke.is_standing_start
    or (before.open.is_standing_start and stroke.started_at == before.open.started_at)

  claim later.leaves_out_first_wait() and later.leaves_out_roll_backs()
}

// The stroke after a cut begins at the latest point, so it has nothing from before the cut.
proof fn begins_afresh(track: Track, before: Tracker, after: Tracker, ended: Stroke?) {
  spec later = track.with_finish(ended)

  require track.is_in_order() and track.samples.last()?.point == after.open.last
  require before.keeps_first_wait_of(track) and before.is_turning()
  require before.earliest() <= after.earliest() and after.open.started_at == after.open.last.time
  require before.feels_pedaling_in(track)
  require not after.may_hold_start() or before.headway.heading == :still or before.is_creeping()

  claim after.keeps_first_wait_of(later) and after.has_early_start_in(later)
  claim after.keeps_ground_of(later)
}
