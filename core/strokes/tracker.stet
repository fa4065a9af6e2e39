// Tells rests, wobbles and rocks from riding, and so finds each standing start and each stop.
part of strokes

// The crank is at rest once it has stayed within 3 degrees for half a second. That leaves room for
// the chain's slack, and for the frame to flex as a rider loads the pedals at the gate.
const rest_angle = 3 * full_turn / 360
const rest_time = 500_000

// Movement is a rock for as long as it stays within 10 degrees ahead of where the crank rested and
// 90 behind, give or take the sensor's noise. A rider may roll back that far to set the pedals.
const rock_ahead = 10 * full_turn / 360 + headway_angle
const rock_behind = 90 * full_turn / 360 + headway_angle

// A creep can go this far before the pacer is sure to catch it, whatever the noise.
const creep_overrun = 4 * headway_angle

fn is_in_rock_reach(angle_from_rest: Int) -> Bool { -rock_behind <= angle_from_rest <= rock_ahead }

// How far the crank has gone since it rested.
type Phase =
  | unsure   // It hasn't yet been seen to rest, or to move.
  | waiting  // It has stayed within `rest_angle`, so it has only wobbled.
  | leaving  // This run has taken it further, and may turn out to be a rock or a start.
  | rocking  // An earlier run took it further, so all before this run is a rock.
  | riding   // It has gone out of a rock's reach.

// Follows the crank as it starts and stops. A start can only be told from a rock once the crank has
// gone some way. So until it's riding, the open stroke is just the latest run, which is set aside
// whenever the crank halts, creeps or turns back.
//
// Four fields watch the crank, and each answers one question. Two of them end a run:
// - `headway`: has it halted or turned back? This goes by what it gains in 50 ms, beyond noise.
// - `pace`: is it only creeping? Noise can make a creep look like headway, but not for long.
// The other two find a rest, which takes half a second:
// - `lingering`: how long has it kept within 3 degrees? Leaving those also makes a wobble a rock.
// - `settled`: how long has it kept within noise? This finds a rest that `lingering` would miss,
//   because it's at the edge of the 3 degrees, or because only a wobble led to it.
type Tracker {
  open: Open,
  set_aside: Stroke? = none,  // this session's movement from the rest up to the open stroke
  phase: Phase,
  reported_angle: i16 = 0,  // how much of its movement since the rest was in earlier sessions
  pace: Pace = Pace(),
  headway: Headway,
  lingering: Mark,
  settled: Place,
}

fn Tracker.at(point: Point, phase: Phase) -> Tracker {
  Tracker {
    open: Open.at(point, is_standing_start: phase == :waiting),
    phase,
    lingering: Mark.at(point),
    settled: Place.at(point),
    headway: Headway.at(point),
  }
}

fn Tracker.add(edit self, point: Point, follows_loss: Bool) -> Stroke? {
  proved require @is_sound()

  claim @is_sound() and @open.last == point
  claim @steps_over_losses(old self, follows_loss, result)
  claim @goes_on_noticing(old self)
  claim @moves_on_from(old self, result)
  claim @goes_on_waiting(old self, result)
  claim @goes_on_pedaling(old self, result)
  claim @goes_on_starting(old self, result)
  claim @goes_on_forward(old self, result)
  claim @goes_on_braking(old self, result)
  claim @goes_on_riding(old self, result)

  if not can_join(@open.last, point) {
    stroke = @unreported(:signal_lost)
    self = Tracker.at(point, :unsure)
    @open.is_complete = false
    return stroke
  }

  if @rides_on_to(point) { return @ride_on(point, follows_loss) }

  // The step that shows a reversal belongs to the next run.
  stopped = if @headway.is_reversed_by(point) { @end_run() } else { none }
  ended = @advance(point, follows_loss)

  // One step can't end a second stroke, so none is dropped here.
  prove stopped is none or ended is none
  stopped else ended
}

// Nearly every point is like this. The step is too long to be noise or a creep.
fn Tracker.rides_on_to(self, point: Point) -> Bool {
  @phase == :riding
    and @headway.heading == :forward
    and turned(@open.last.angle, point.angle) >= 3 * headway_angle
}

// Does just what `advance` would with such a point, but more quickly.
fn Tracker.ride_on(edit self, point: Point, follows_loss: Bool) -> Stroke? {
  require 0 < point.time - @open.last.time <= longest_step

  @headway = Headway.at(point, :forward)
  @pace = Pace()
  @settled = Place.at(point)
  whole_turn = @open.extend(point, follows_loss)
  if whole_turn is not none or @lingering.distance_to(point) > rest_angle {
    @lingering = Mark.at(point)
  }

  whole_turn
}

fn Tracker.advance(edit self, point: Point, follows_loss: Bool) -> Stroke? {
  require 0 < point.time - @open.last.time <= longest_step
  proved require @is_sound()

  has_paused = @watch(point)

  // A standing start only goes forward. Once the crank is riding, no other begins until it stops.
  if @headway.heading == :backward { @open.is_standing_start = false }
  whole_turn = @open.extend(point, follows_loss)
  if whole_turn is not none or @lingering.distance_to(point) > rest_angle { @note_moving_on() }
  if whole_turn is not none { return whole_turn }

  @note_first_rest()
  if has_paused or @is_still_and_stopped() { return @end_run() }
  if @has_set_off() { @ride_off() } else { none }
}

// Takes the next point, and returns whether the crank has halted or been caught creeping.
fn Tracker.watch(edit self, point: Point) -> Bool {
  require 0 < point.time - @open.last.time <= longest_step

  was_going_forward = @headway.heading == :forward
  has_halted = @headway.follow(point)
  @pace.follow(@open.last, point)
  @settled.follow(point)

  // Being caught doesn't count in a step that may have just ended a run by reversing.
  has_halted or (was_going_forward and @is_creeping() and @pace.is_caught())
}

// The crank has gone further than a wobble, so the wait for a rest begins again.
fn Tracker.note_moving_on(edit self) {
  @lingering = Mark.at(@open.last)
  if @phase == :unsure { @phase = :riding }
  if @phase == :waiting { @phase = :leaving }
}

// A run has to have ended too, since a crank that has crawled ever since it was seen hasn't rested.
fn Tracker.note_first_rest(edit self) {
  if @phase == :unsure and @has_lingered() and @open.started_at > @lingering.time {
    @phase = :waiting
    @open.is_standing_start = @headway.heading != :backward
  }
}

// Headway may be the beginning of a start, so it puts off a stop until its run ends.
fn Tracker.is_still_and_stopped(self) -> Bool { @headway.heading == :still and @has_stopped() }

fn Tracker.has_set_off(self) -> Bool {
  @headway.heading != :still and @has_outrun_rock() and not @may_have_crept_out()
}

// The crank makes headway, but hasn't yet shown that it's any faster than a creep.
fn Tracker.is_creeping(self) -> Bool { @headway.heading == :forward and @pace.is_slow }

// Just beyond a rock's reach, the crank isn't riding until it goes forward, clear of the pacer.
fn Tracker.may_have_crept_out(self) -> Bool {
  0 <= @angle_from_rest() <= rock_ahead + creep_overrun
    and (@headway.heading == :backward or (@headway.heading == :forward and not @pace.is_clear()))
}

fn Tracker.has_lingered(self) -> Bool { @open.last.time - @lingering.time >= rest_time }

// How far the crank is from where it rested. This means nothing once it's riding.
fn Tracker.angle_from_rest(self) -> Int {
  @reported_angle + (@set_aside?.angle else 0) + @open.angle
}

fn Tracker.has_outrun_rock(self) -> Bool {
  @phase != :riding and not is_in_rock_reach(@angle_from_rest())
}

// Whatever led up to it, the crank hasn't moved for as long as a rest takes.
fn Tracker.has_settled(self) -> Bool {
  @headway.heading == :still and @open.last.time - @settled.since >= rest_time
}

// A crank that creeps out of a rock's reach hasn't set off, so that's a stop too.
fn Tracker.has_stopped(self) -> Bool {
  (@is_turning() and (@has_lingered() or @has_settled())) or @has_outrun_rock()
}

fn Tracker.is_turning(self) -> Bool { @phase is :leaving | :rocking | :riding }

// The open stroke is riding. Returns the rock before it, unless that was only a wobble.
fn Tracker.ride_off(edit self) -> Stroke? {
  earlier = @set_aside.take()
  if replace(edit @phase, :riding) == :rocking { earlier } else { none }
}

// The crank has halted, crept or turned back at the latest point, so a start could begin there.
fn Tracker.end_run(edit self) -> Stroke? {
  proved require @is_one_movement()

  if @phase == :leaving { @phase = :rocking }

  // If a wobble has left the crank somewhere new, the next rock is measured from there.
  if @has_stopped() or (@phase == :waiting and @has_settled()) {
    stroke = @unreported(:stopped)
    self = Tracker { ..Tracker.at(@open.last, :waiting), pace: @pace }
    return stroke
  }

  if @phase == :riding { return none }

  // A wobble may be the first part of a rock, so it's kept until the crank is back where it rested.
  is_away = @phase == :waiting and @lingering.distance_to(@open.last) >= headway_angle
  @set_aside = if @phase == :rocking or is_away { @since_rest(:stopped) } else { none }
  @open = Open.at(@open.last, is_standing_start: @phase != :unsure)
  none
}

// What's been set aside and the open stroke, as one.
fn Tracker.since_rest(self, ending: Ending) -> Stroke? {
  proved require @is_one_movement()

  var whole = Open { ..@open, is_standing_start: false }
  if @set_aside is some(earlier) {
    whole = Open {
      ..whole,
      started_at: earlier.started_at,
      microjoules: add_work(earlier.microjoules, @open.microjoules),
      angle: earlier.angle + @open.angle,
      is_complete: earlier.is_complete and @open.is_complete,
    }
  }

  whole.so_far(ending)
}

// The stroke to report if it ends at the latest point. Short of riding, it's a rock.
fn Tracker.unreported(self, ending: Ending) -> Stroke? {
  proved require @is_one_movement()

  match @phase {
    :unsure | :waiting => none
    :leaving | :rocking => @since_rest(ending)
    :riding => @open.so_far(ending)
  }
}

// Ends the stroke that's under way, if there is one, and begins the next at the same point.
fn Tracker.cut(edit self, is_in_gap: Bool) -> Stroke? {
  proved require @is_sound()

  if not @is_turning() { return none }
  stroke = @unreported(if is_in_gap { :signal_lost } else { :session_ended })
  if @phase != :riding { @reported_angle = i16(@angle_from_rest()) }
  is_yet_to_start = @phase != :riding and (@headway.heading == :still or @is_creeping())
  @open = Open.at(@open.last, is_standing_start: is_yet_to_start)
  @set_aside = none
  stroke
}
