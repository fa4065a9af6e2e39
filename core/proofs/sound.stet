// What's true of the tracker between points, whatever they were.
part of strokes

spec fn Tracker.is_sound(self) -> Bool {
  @is_one_movement()
    and @has_set_aside_only_rocking()
    and @has_fresh_marks()
    and @has_earned_lead_time()
    and @has_acted_on_stillness()
    and @has_noticed_riding()
    // With no rest behind it, a stroke is no standing start.
    and (@phase != :unsure or not @open.is_standing_start)
}

// What's been set aside leads up to the open stroke, and the two are less than a turn.
spec fn Tracker.is_one_movement(self) -> Bool {
  if @set_aside is some(earlier) {
    earlier.ended_at == @open.started_at and (earlier.angle + @open.angle).abs() < full_turn
  }
}

// Runs are only set aside between a rest and riding, so they span no more than a rock's reach.
spec fn Tracker.has_set_aside_only_rocking(self) -> Bool {
  if @set_aside is some(earlier) {
    @phase is :waiting | :leaving | :rocking
      and earlier.angle.abs() <= rock_ahead + creep_overrun + rock_behind
      and earlier.ending == :stopped
      and not earlier.is_standing_start
  }
}

// Each mark moves to the latest point as soon as the crank is too far from it, and the headway's
// also moves after 50 ms.
spec fn Tracker.has_fresh_marks(self) -> Bool {
  @lingering.distance_to(@open.last) <= rest_angle
    and @lingering.time <= @open.last.time
    and @settled.mark.distance_to(@open.last) < headway_angle
    and @settled.since <= @settled.mark.time <= @open.last.time
    and @headway.mark.distance_to(@open.last) < headway_angle
    and 0 <= @open.last.time - @headway.mark.time < 50_000
}

// The crank led the pacer by at most 12 units at the headway's mark, and has lost whatever it has
// slipped back since. So it can't be clear of the pacer while it's behind that mark.
spec fn Tracker.has_earned_lead_time(self) -> Bool {
  @pace.lead_time <= pacer_time(12 + @angle_past_mark())
}

// The microseconds that it takes to turn this far at 3 degrees a second.
spec fn pacer_time(angle: Int) -> Int { angle * 1831 }

// How far the crank is ahead of where it last made headway or halted.
spec fn Tracker.angle_past_mark(self) -> Int { turned(@headway.mark.angle, @open.last.angle) }

// A crank that's still is only riding until it has lingered for long enough to stop. Otherwise its
// latest halt began a new run, which is a standing start if there's been a rest.
spec fn Tracker.has_acted_on_stillness(self) -> Bool {
  if @headway.heading != :still { return true }
  if @phase == :riding { return not @has_lingered() }
  @headway.mark.time <= @open.started_at and (@phase == :unsure or @open.is_standing_start)
}

// Short of riding, the crank is within a rock's reach, or as far past that as a creep can go. So it
// was when a session last ended, and a rest wipes out what that reported.
spec fn Tracker.has_noticed_riding(self) -> Bool {
  (not @has_outrun_rock() or @may_have_crept_out())
    and (@phase == :riding or @room_ahead() >= if @headway.heading == :backward { 12 } else { 0 })
    and -rock_behind <= @reported_angle <= rock_ahead + creep_overrun
    and (@is_turning() or @reported_angle == 0)
}

// How far the headway's mark is from the furthest that a creep goes. A run that's going back is so
// far short of it that it can't drift over without being seen to reverse.
spec fn Tracker.room_ahead(self) -> Int {
  rock_ahead + creep_overrun - @angle_from_rest() + @angle_past_mark()
}
