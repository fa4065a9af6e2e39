// Why a rest always leads to a standing start, and why one never begins while pedaling.
part of strokes

// The open stroke is a standing start, or it's part of a rock that's going back, so the next is.
spec fn Tracker.holds_start(self) -> Bool {
  @phase != :unsure
    and if @headway.heading == :backward { @phase != :riding } else { @open.is_standing_start }
}

// The open stroke is a standing start, or will be one if the crank turns out to have rested.
spec fn Tracker.may_hold_start(self) -> Bool { @phase == :unsure or @open.is_standing_start }

spec fn Tracker.goes_on_starting(self, before: Tracker, ended: Stroke?) -> Bool {
  opaque
  is_start = ended?.is_standing_start == true
  is_same = before.may_hold_start() and @open.started_at == before.open.started_at
  step = turned(before.open.last.angle, @open.last.angle)
  is_riding_back = @phase == :riding
    and if before.phase == :riding {
      before.angle_past_mark() + step <= -12
    } else {
      step < 0 and min(before.angle_from_rest(), 0) + step < -16_384
    }

  least_past_mark = if before.phase == :riding {
    min(before.angle_past_mark() + step, 0)
  } else {
    0
  }

  (not is_start or (before.open.is_standing_start and ended?.started_at == before.open.started_at))
    and (not @may_hold_start()
      or is_same
      or @open.started_at >= before.open.last.time
      or @open.last.time < before.open.last.time)
    and (@phase == :riding
      or @angle_from_rest() >= min(step, 0)
      or (before.phase != :riding and @angle_from_rest() == before.angle_from_rest() + step))
    and (if tracks.is_joined(before.open.last, @open.last) {
      (@phase != :unsure or (before.phase == :unsure and @lingering == before.lingering))
        and (not before.holds_start()
          or is_start
          or is_riding_back
          or (@holds_start()
            and ended?.ending != :full_turn
            and (@phase != :riding or @angle_past_mark() >= least_past_mark)))
    })
    and if tracks.is_pedaled(before.open.last, @open.last) and @may_hold_start() {
      (not before.is_gaining() or @open.started_at < @open.last.time)
        and (not before.is_under_way() or is_same)
    }
}

// The standing start has been reported since this sample, or else it's open and no turn has been.
// Noise can't then pass for turning back, since headway is measured from a place it has ridden to.
spec fn Tracker.owes_start(self, track: Track, first: Int) -> Bool {
  track.starts_from(first) > 0
    or (@holds_start()
      and track.turns_from(first) == 0
      and (@phase != :riding
        or @angle_past_mark() + (track.samples.last()?.riding_setback else 0) >= 0))
}

spec fn Tracker.owes_starts_of(self, track: Track) -> Bool {
  (every since: Int {
    if track.has_signal_since(since) and @phase == :unsure { @lingering.time < since }
  })
    and (if track.samples.last() is some(last) {
      last.is_riding == (@phase == :riding)
        and last.setback >= 0
        and last.riding_setback >= 0
        and (@phase == :riding or last.setback + @angle_from_rest() >= 0)
    })
    and (every sample in track.samples { sample.earlier_starts <= track.starts() })
    and every first in 1..track.samples.size {
      every spot: Angle {
        if track.is_due_start(first, spot) { @owes_start(track, first) }
      }
    }
}

proof fn reports_starts(step: Step) {
  spec track = step.track
  spec later = step.later()

  require later.is_in_order()
    and step.continues_track()
    and step.before.is_sound()
    and step.after.is_sound()
  require step.after.goes_on_starting(step.before, step.ended)
  require step.before.notices_stillness_in(track) and step.before.owes_starts_of(track)

  claim step.after.owes_starts_of(later) and later.reports_starts()

  prove every first in 1..later.samples.size {
    every spot: Angle {
      if later.is_due_start(first, spot) { step.after.owes_start(later, first) }
    }
  } by {
    keeps_start(step, first, spot)
  }
}

proof fn keeps_start(step: Step, first: Int, spot: Angle) {
  spec track = step.track
  spec later = step.later()
  spec since = later.time(first - 1) - 600_000

  require later.is_in_order() and step.continues_track() and step.before.is_sound()
  require step.after.goes_on_starting(step.before, step.ended)
  require step.before.notices_stillness_in(track) and step.before.owes_starts_of(track)
  require 0 < first < later.samples.size and later.is_due_start(first, spot)

  claim step.after.owes_start(later, first)

  keeps_past(step)
  prove later.time(first - 1) <= later.time(track.samples.size)
  prove tracks.is_joined(step.before.open.last, step.after.open.last)
  prove track.keeps_to(spot, since, first - 1) and track.has_signal_since(since)
  if first == track.samples.size {
    prove step.before.has_noticed(spot, since)
    prove step.before.holds_start()
  } else {
    prove track.is_due_start(first, spot)
    prove step.before.owes_start(track, first)
  }
}

spec fn Tracker.has_early_start_in(self, track: Track) -> Bool {
  last = track.samples.size - 1
  if @may_hold_start() {
    (if track.is_pedaled_at(last - 1) and track.is_pedaled_at(last) {
      @open.started_at < @open.last.time
    })
      and every at in 0..last {
        if track.is_under_way_at(at) { not track.is_during(@open.started_at, at) }
      }
  }
}

proof fn starts_early(step: Step) {
  spec track = step.track
  spec later = step.later()

  require later.is_in_order() and step.continues_track()
  require step.after.goes_on_starting(step.before, step.ended)
  require step.before.feels_pedaling_in(track) and step.before.keeps_losses_of(track)
  require step.before.has_early_start_in(track) and track.never_starts_late()

  claim step.after.has_early_start_in(later) and later.never_starts_late()

  keeps_past(step)
}
