// What's true of the tracker between points, whatever they were.
part of strokes

// What's been set aside leads up to the open stroke, and the two are less than a turn.
spec fn Tracker.is_one_movement(self) -> Bool {
  if @set_aside is some(earlier) {
    earlier.ended_at == @open.started_at and (earlier.angle + @open.angle).abs() < full_turn
  }
}

// How far the headway's mark is from the furthest that a creep goes. A run that's going back is so
// far short of it that it can't drift over without being seen to reverse.
spec fn Tracker.room_ahead(self) -> Int {
  rock_ahead + creep_overrun - @angle_from_rest() + @lead()
}

// This holds between points.
spec fn Tracker.is_sound(self) -> Bool {
  @is_one_movement()
    and @lingering.distance_to(@open.last) <= rest_angle
    and @lingering.time <= @open.last.time
    and @settled.mark.distance_to(@open.last) < headway_angle
    and @settled.since <= @settled.mark.time <= @open.last.time
    and (@phase is :unsure | :riding or @headway.heading != :still or @open.is_standing_start)
    and (@phase != :unsure or not @open.is_standing_start)
    and (@phase != :riding or @headway.heading != :still or not @has_lingered())
    and @headway.mark.distance_to(@open.last) < headway_angle
    and @pace.lead <= (12 + @lead()) * 1831
    and 0 <= @open.last.time - @headway.mark.time < 50_000
    and (@phase == :riding or @headway.heading != :still or @headway.mark.time <= @open.started_at)
    and (not @has_outrun_rock() or @may_have_crept_out())
    and (@phase == :riding or @room_ahead() >= if @headway.heading == :backward { 12 } else { 0 })
    and -rock_behind <= @reported_angle <= rock_ahead + creep_overrun
    and (@is_turning() or @reported_angle == 0)
    and if @set_aside is some(earlier) {
      @phase is :waiting | :leaving | :rocking
        and earlier.angle.abs() <= rock_ahead + creep_overrun + rock_behind
        and earlier.ending == :stopped
        and not earlier.is_standing_start
    }
}
