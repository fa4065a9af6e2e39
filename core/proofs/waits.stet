// Why a wait or a pause is never part of a standing start.
part of strokes

// What follows from the crank having kept to this spot ever since that time.
spec fn Tracker.has_noticed(self, spot: Angle, since: Int) -> Bool {
  // The first point there begins the wait for a stop, unless the tracker has begun afresh since.
  is_timing_rest = @settled.since < since + 40_000
  is_afresh = not @is_turning()
    and @headway.heading == :still
    and is_at(spot, @headway.mark.angle)
    and is_at(spot, @lingering.angle)

  // Noise can finish a turn once, which puts the stop off until the next point.
  is_just_past_turn = @open.last.time < since + 580_000 and @open.angle.abs() <= 27_000

  (@open.last.time < since or is_at(spot, @open.last.angle))
    and (@headway.mark.time < since or is_at(spot, @headway.mark.angle))
    and (@lingering.time < since or is_at(spot, @lingering.angle))
    and (@headway.heading == :still or @headway.mark.time < since + 90_000)
    and (@settled.mark.time < since or is_at(spot, @settled.mark.angle))
    and (is_timing_rest or is_afresh)
    and (@phase != :riding or @open.last.time < since + 540_000 or is_just_past_turn)
    and (@phase != :unsure or not @has_lingered() or @open.last.time < since + 180_000)
}

spec fn Tracker.goes_on_noticing(self, before: Tracker) -> Bool {
  opaque
  every spot: Angle {
    every since: Int {
      if @open.last.time < since
          or (before.has_noticed(spot, since) and is_at(spot, @open.last.angle)) {
        @has_noticed(spot, since)
      }
    }
  }
}

// The next standing start can't begin any earlier than this one could have.
spec fn Tracker.moves_on_from(self, before: Tracker, ended: Stroke?) -> Bool {
  if before.open.last.time <= @open.last.time {
    before.open.started_at <= @open.started_at
      and if ended is some(stroke) {
        stroke.ended_at <= @open.last.time
          and (not stroke.is_standing_start or stroke.started_at == before.open.started_at)
      }
  }
}

spec fn Tracker.notices_stillness_in(self, track: Track) -> Bool {
  every spot: Angle {
    every since: Int {
      if track.keeps_to(spot, since, track.samples.size - 1) { @has_noticed(spot, since) }
    }
  }
}

spec fn Tracker.keeps_pauses_of(self, track: Track) -> Bool {
  every gun in 0..track.samples.size {
    every spot: Angle {
      if track.ends_pause(gun, spot) { @open.started_at > track.time(gun) - 50_000 }
    }
  }
}

proof fn notices_stillness(step: Step) {
  require step.after.goes_on_noticing(step.before) and step.before.notices_stillness_in(step.track)

  claim step.after.notices_stillness_in(step.later())
}

proof fn keeps_pauses(step: Step) {
  spec track = step.track
  spec later = step.later()

  require step.continues_track()
    and step.after.is_sound()
    and step.after.notices_stillness_in(later)
  require step.after.moves_on_from(step.before, step.ended) and track.calls_stops()
  require if track.is_in_order() {
    track.leaves_out_pauses()
      and step.before.keeps_pauses_of(track)
      and step.before.keeps_losses_of(track)
  }

  claim later.calls_stops()
  claim if later.is_in_order() {
    later.leaves_out_pauses() and step.after.keeps_pauses_of(later)
  }

  keeps_past(step)
}

// The crank has never left this spot.
spec fn Tracker.is_waiting_at(self, spot: Angle) -> Bool {
  not @is_turning()
    and @set_aside is none
    and @headway.heading == :still
    and is_at(spot, @headway.mark.angle)
    and is_at(spot, @lingering.angle)
    and is_at(spot, @open.last.angle)
}

// No stroke that's still to be reported can begin before this.
spec fn Tracker.earliest(self) -> Int { @set_aside?.started_at else @open.started_at }

spec fn Tracker.goes_on_waiting(self, before: Tracker, ended: Stroke?) -> Bool {
  opaque
  (if before.open.last.time <= @open.last.time { before.earliest() <= @earliest() })
    and (if ended is some(stroke) { before.earliest() <= stroke.started_at })
    and every spot: Angle {
      if before.is_waiting_at(spot) and is_at(spot, @open.last.angle) {
        @is_waiting_at(spot) and ended is none
      }
    }
}

spec fn Tracker.keeps_first_wait_of(self, track: Track) -> Bool {
  every spot: Angle {
    (if track.keeps_to(spot, 0, track.samples.size - 1) {
      @is_waiting_at(spot) and track.strokes.size == 0
    })
      and every gun in 0..track.samples.size {
        if track.keeps_to(spot, 0, gun) { @earliest() > track.time(gun) - 50_000 }
      }
  }
}

proof fn keeps_first_wait(step: Step) {
  spec track = step.track
  spec later = step.later()

  require step.continues_track() and step.after.is_sound()
  require step.after.goes_on_waiting(step.before, step.ended)
  require if track.is_in_order() {
    track.leaves_out_first_wait() and step.before.keeps_first_wait_of(track)
  }

  claim if later.is_in_order() {
    later.leaves_out_first_wait() and step.after.keeps_first_wait_of(later)
  }
}
