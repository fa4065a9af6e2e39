// Times standing starts, after all that a crank can do at the gate.
import crank { Session, Stroke }
import math { tau }
import crank/board { Chip, Micros }
import ./rides { Launch, Move, steady_lap }
import ./rig { Rig, half_laps, is_near }

fn Rig.ride_until(edit self, seconds: F64, launch: Launch, interval: Size? = none) {
  @run_until(seconds, moment => launch.truth(moment), interval)
}

fn Launch.is_at_gun(self, time: Micros) -> Bool { (F64(time) / 1e6 - @gun).abs() <= 0.07 }

// Whether a stroke is the first turn of this launch, timed from its gun.
fn Launch.starts_with(self, stroke: Stroke) -> Bool {
  (stroke.is_standing_start, stroke.ending, stroke.angle) == (true, :full_turn, 65_536)
    and @is_at_gun(stroke.started_at)
    and (F64(stroke.ended_at) / 1e6 - @gun - @first_turn).abs() <= 0.005
    and (F64(stroke.microjoules) / 1e6 - (F64(@torque) * tau).round()).abs() <= 1.0
}

// And whether it has the power of a first turn of 2.5 seconds, which is 2.513 W for each N·m.
fn Launch.is_right_start(self, stroke: Stroke, is_complete: Bool = true) -> Bool {
  @starts_with(stroke)
    and stroke.is_complete == is_complete
    and 2440 * @torque <= stroke.milliwatts() <= 2588 * @torque
}

fn is_rock(stroke: Stroke) -> Bool { stroke.ending == :stopped and not stroke.is_standing_start }

// A launch with one rock before it, which takes 0.2 seconds.
fn after_rock(degrees: F64, until: F64) -> Launch {
  Launch { moves: [Move { degrees, from: until - 0.2, until }] }
}

// Whether a stroke is a rock with the work of this many degrees at 250 N·m, to within a joule.
fn is_rock_of(stroke: Stroke, degrees: F64) -> Bool {
  is_rock(stroke) and (F64(stroke.microjoules) / 1e6 - 250.0 * degrees.to_radians()).abs() <= 1.0
}

test "a rock before the gun is a stroke of its own, and the right start follows" {
  (degrees, until) = each((-6.0, 7.9), (6.0, 7.8), (4.0, 7.7), (-6.0, 8.0))
  launch = after_rock(degrees, until)
  var rig = Rig()
  rig.ride_until(10.7, launch)
  expect rig.strokes.size == 2
  rock = rig.strokes[0]
  start = rig.strokes[1]
  expect is_rock_of(rock, degrees) and rock.is_complete
  expect launch.is_right_start(start)
  expect rock.ended_at == start.started_at
  expect rig.meter.session().microjoules == rock.microjoules + start.microjoules
}

test "a roll back is a stroke of its own, and the right start follows" {
  (degrees, until, joules) = each((-15.0, 7.8, -65), (-60.0, 8.0, -262), (-15.0, 7.4, -65))
  launch = after_rock(degrees, until)
  var rig = Rig()
  rig.ride_until(10.7, launch)
  expect rig.strokes.map(stroke => stroke.is_standing_start) == [false, true]
  roll = rig.strokes[0]
  start = rig.strokes[1]
  expect roll.ending == :stopped and (roll.microjoules - joules * 1_000_000).abs() <= 2_000_000
  expect launch.is_right_start(start)
}

test "a roll back of over 90 degrees is riding, and no standing start follows it" {
  var rig = Rig()
  rig.ride_until(11.0, after_rock(-120.0, 7.8))
  expect rig.strokes.map(stroke => (stroke.ending, stroke.is_standing_start))
    == [(:full_turn, false)]
  expect (rig.strokes[0].started_at - 7_600_000).abs() <= 70_000
  expect (rig.strokes[0].microjoules - 1_571_000_000).abs() <= 1_000_000
}

test "a crank that sets off forward and is then rolled back has made no standing start" {
  forward = Move { degrees: 15.0, from: 7.3, until: 7.5 }
  var rig = Rig()
  rig.ride_until(10.7, Launch { moves: [forward, Move { degrees: -15.0, from: 7.6, until: 7.8 }] })
  expect rig.strokes.map(stroke => (stroke.ending, stroke.is_standing_start))
    == [(:full_turn, false)]
}

test "the sensor's noise in a halt isn't a roll back, so the start stays a standing start" {
  var rig = Rig(seed: each(1..=10))
  rig.ride_until(10.7, after_rock(15.0, 7.7))
  expect rig.strokes is [start] and start.is_standing_start and start.started_at < 7_570_000
}

test "a wobble before the gun makes no stroke" {
  launch = after_rock(-2.0, 7.8)
  var rig = Rig()
  rig.ride_until(10.7, launch)
  expect rig.strokes is [start] and launch.is_right_start(start)
}

test "a damaged sample marks the rock or the start, whichever it fell in" {
  damaged_at = each(8.15, 7.75)
  launch = after_rock(-6.0, 7.8)
  var rig = Rig()
  rig.ride_until(damaged_at, launch)
  rig.bike.spoil_next_sample(:strain, :bit_flipped)
  rig.ride_until(10.7, launch)
  expect rig.strokes.map(stroke => stroke.is_complete) == [damaged_at > 8.0, damaged_at < 8.0]
  expect is_rock_of(rig.strokes[0], -6.0)
  expect launch.is_right_start(rig.strokes[1], is_complete: damaged_at < 8.0)
}

test "a brief halt is either a stop before the right start, or neither a stop nor a start" {
  launch = Launch { moves: [Move { degrees: 90.0 * 7.6, from: 0.0, until: 7.6 }] }
  var rig = Rig()
  rig.ride_until(10.7, launch)
  expect rig.strokes.size >= 2
  expect rig.strokes.all(stroke => not stroke.is_standing_start and stroke.ending != :stopped)
    or (rig.strokes is [_, stop, start]
      and stop.ending == :stopped
      and launch.is_right_start(start))
}

test "a gap just before the gun leaves a whole first turn, but no standing start or effort" {
  var rig = Rig(course: half_laps, may_fail: true)
  rig.run_until(2.8, steady_lap)
  rig.bike.reset(:strain)
  expect rig.finish_at(18.0, steady_lap).gaps == 1
  first = rig.strokes[0]
  expect (first.ending, first.is_complete, first.is_standing_start) == (:full_turn, true, false)
  expect is_near(first.microjoules, 628_000_000, 1_000_000)
  expect is_near(first.ended_at, 5_500_000, 5000)
  expect rig.times.splits.is_empty() and rig.times.efforts.is_empty()
}

// In milliseconds. The slowest is the least brisk start that README.md gives a limit for.
type FirstTurn = Int where 600 <= it <= 2500

// Rides a launch to just past its first turn, and ends the session.
fn Rig.ride(edit self, launch: Launch) -> Session {
  @ride_until(launch.gun + launch.first_turn * 1.1, launch)
  @finish()
}

type DegreesPerSecond = Int where 3 <= it <= 720
type Halt = Int where 0 <= it <= 1200

test "after any riding and any halt, a standing start is timed from the gun" (
  speed: DegreesPerSecond,
  is_backward: Bool,
  halt: Halt,
  first_turn: FirstTurn,
  seed: Int,
) {
  degrees = F64(if is_backward { -2 * speed } else { 2 * speed })
  launch = Launch {
    moves: [Move { degrees, from: 0.0, until: 2.0 }],
    gun: 2.0 + F64(halt) / 1e3,
    first_turn: F64(first_turn) / 1e3,
  }

  var rig = Rig(seed: seed)
  _ = rig.ride(launch)
  starts = rig.strokes.filter(stroke => stroke.is_standing_start)
  expect starts.all(start => launch.is_at_gun(start.started_at))
  expect starts.size == rig.strokes.count(stroke => stroke.ending == :stopped)
  if halt >= 600 { expect starts.size == 1 }
}

// Angles are in tenths of a degree, and times in milliseconds.
type RockAngle = Int where -900 <= it <= 100
type Tenths = Int where 0 <= it <= 100
type RockTime = Int where 50 <= it <= 1500
type Pause = Int where 0 <= it <= 1200
type Damage = Int where -1000 <= it <= 1000

// Puts the gun this long after the last move, or 0.15 seconds longer if that went forward.
fn launch_after(take moves: List<Move>, pause: Pause, first_turn: FirstTurn, at: u16) -> Launch {
  last = moves.last() else panic("a launch has a move")
  gun = last.until + F64(pause) / 1e3 + if last.degrees <= -0.2 { 0.0 } else { 0.15 }
  Launch { moves, gun, first_turn: F64(first_turn) / 1e3, position: F64(at) / 65_536.0 }
}

test "any one rock has its own work and its own damage, and the start is timed from the gun" (
  angle: RockAngle,
  time: RockTime,
  pause: Pause,
  first_turn: FirstTurn,
  position: u16,
  damage: Damage,
  chip: Chip,
  seed: Int,
) {
  degrees = F64(angle) / 10.0
  move = Move { degrees, from: 1.0, until: 1.0 + F64(time) / 1e3 }
  launch = launch_after([move], pause, first_turn, position)

  var rig = Rig(seed: seed)
  damaged_after = launch.gun + launch.first_turn * F64(damage) / 2500.0
  rig.ride_until(damaged_after, launch, interval: 7000)
  damaged_at = rig.bike.now
  rig.bike.spoil_next_sample(chip, :bit_flipped)
  session = rig.ride(launch)
  expect session.microjoules == rig.strokes.sum(stroke => stroke.microjoules)

  // The last stroke is the part of the second turn. At 3 degrees, the sensor's noise decides.
  rocks = rig.strokes.size - 2
  expect rocks == 0 or rocks == 1
  if angle.abs() != 30 { expect rocks == Int(angle.abs() > 30) }
  expect rig.strokes[..rocks].all(rock => is_rock_of(rock, degrees))
  expect launch.starts_with(rig.strokes[rocks])

  // The damaged sample was taken within 6 ms, and the readings beside it are 6 ms further out.
  for stroke in rig.strokes {
    if stroke.started_at <= damaged_at and damaged_at + 6000 <= stroke.ended_at {
      expect not stroke.is_complete
    } else if damaged_at + 18_000 < stroke.started_at or stroke.ended_at < damaged_at - 12_000 {
      expect stroke.is_complete
    }
  }
}

type BeforeGun = Int where 0 <= it <= 700

test "wherever a session ends between a rock and the gun, the next has the right start" (
  angle: RockAngle,
  pause: Pause,
  before_gun: BeforeGun,
  first_turn: FirstTurn,
  seed: Int,
) {
  move = Move { degrees: F64(angle) / 10.0, from: 1.0, until: 1.2 }
  launch = launch_after([move], pause, first_turn, at: 0)
  var rig = Rig(seed: seed)
  ends_at = max(move.until, launch.gun - F64(before_gun) / 1e3)
  rig.ride_until(ends_at, launch, interval: 2000)
  first_session = rig.finish()
  second_session = rig.ride(launch)
  expect first_session.microjoules + second_session.microjoules
    == rig.strokes.sum(stroke => stroke.microjoules)
  expect rig.strokes is [.., start, _] and launch.starts_with(start)
  expect rig.strokes.count(stroke => stroke.is_standing_start) == 1
}

test "a session that ends between two rocks leaves the second out of the start" {
  back = Move { degrees: -8.0, from: 7.1, until: 7.3 }
  launch = Launch { moves: [back, Move { degrees: 12.0, from: 7.5, until: 7.7 }] }
  var rig = Rig()
  rig.ride_until(7.4, launch)
  _ = rig.finish()
  rig.ride_until(10.7, launch)
  expect rig.strokes is [.., start] and launch.is_right_start(start)
  expect rig.strokes.size == 3 and is_rock_of(rig.strokes[1], 12.0)
}

data Sway { to: Tenths, time: RockTime, pause: Pause }
type Sways = List<Sway> where 1 <= it.size <= 5

// The crank stays in a band that's 10 degrees wide, so it's within 10 of anywhere that it rests.
test "after any rocking to and fro, there's one standing start, timed from the gun" (
  begins_at: Tenths,
  sways: Sways,
  first_turn: FirstTurn,
  position: u16,
  seed: Int,
) {
  var moves = List<Move>(), at: Int = begins_at, from = 1.0
  for sway in sways {
    until = from + F64(sway.time) / 1e3
    moves.push(Move { degrees: F64(sway.to - at) / 10.0, from, until })
    at = sway.to
    from = until + F64(sway.pause) / 1e3
  }

  launch = launch_after(moves, sways[sways.size - 1].pause, first_turn, position)
  var rig = Rig(seed: seed)
  session = rig.ride(launch)
  expect session.microjoules == rig.strokes.sum(stroke => stroke.microjoules)
  rocks = rig.strokes.size - 2
  expect rocks >= 0 and launch.starts_with(rig.strokes[rocks])
  for i, rock in rig.strokes[..rocks] {
    expect is_rock_of(rock, F64(rock.angle) * 360.0 / 65_536.0)
    expect rock.ended_at <= rig.strokes[i + 1].started_at
  }
}

type Brief = Int where 50 <= it <= 350
type Percent = Int where 0 <= it <= 100

// The session ends this many percent of the way through the move and its pause, if it does.
data Swing { to: RockAngle, time: Brief, pause: Brief, ends_session: Percent? }
type Swings = List<Swing> where 2 <= it.size <= 4

// The crank may rest again on the way, so that a later move is riding. That has to be so in both.
test "sessions that end while the crank is rocked don't change whether the gun is found" (
  swings: Swings,
  seed: Int,
) {
  var moves = List<Move>(), session_ends = List<F64>(), at = 0, from = 1.0
  for swing in swings {
    until = from + F64(swing.time) / 1e3
    next = until + F64(swing.pause) / 1e3
    moves.push(Move { degrees: F64(swing.to - at) / 10.0, from, until })
    if swing.ends_session is some(share) {
      session_ends.push(from + (next - from) * F64(share) / 100.0)
    }

    at = swing.to
    from = next
  }

  launch = Launch { moves, gun: from + 0.1, first_turn: 1.0 }
  var whole = Rig(seed: seed), divided = Rig(seed: seed)
  for end in session_ends {
    whole.ride_until(end, launch, interval: 5000)
    divided.ride_until(end, launch, interval: 5000)
    _ = divided.finish()
  }

  _ = whole.ride(launch)
  _ = divided.ride(launch)
  expect divided.strokes.count(stroke => launch.starts_with(stroke))
    == whole.strokes.count(stroke => launch.starts_with(stroke))
}

// In tenths of a degree. This is past the sensor's noise, and up to two turns.
type FarBack = Int where -7200 <= it <= -902

test "after riding backward, there's a standing start only if the crank has rested again" (
  angle: FarBack,
  pause: Pause,
  first_turn: FirstTurn,
  position: u16,
  seed: Int,
) {
  move = Move { degrees: F64(angle) / 10.0, from: 1.0, until: 2.0 }
  launch = launch_after([move], pause, first_turn, position)
  var rig = Rig(seed: seed)
  _ = rig.ride(launch)
  starts = rig.strokes.filter(stroke => stroke.is_standing_start)
  expect starts.all(start => launch.starts_with(start))
  if pause <= 400 { expect starts.is_empty() }
  if pause >= 550 { expect starts.size == 1 }
}

data Shove { tenths: Int where -2000 <= it <= 2000, time: RockTime, pause: Pause }
type Shoves = List<Shove> where 1 <= it.size <= 4

test "however the crank is moved, a standing start goes forward and has no roll back in it" (
  shoves: Shoves,
  position: u16,
  seed: Int,
) {
  var moves = List<Move>(), from = 1.0
  for shove in shoves {
    until = from + F64(shove.time) / 1e3
    moves.push(Move { degrees: F64(shove.tenths) / 10.0, from, until })
    from = until + F64(shove.pause) / 1e3
  }

  launch = launch_after(moves, shoves[shoves.size - 1].pause, 1000, position)
  var rig = Rig(seed: seed)
  _ = rig.ride(launch)
  for start in rig.strokes.filter(stroke => stroke.is_standing_start) {
    expect start.angle > 0
    for move in launch.moves.filter(each_move => each_move.degrees < 0.0) {
      // Under 2 degrees a second is still, and the crank may turn round between two readings.
      overlap =
        min(F64(start.ended_at) / 1e6, move.until) - max(F64(start.started_at) / 1e6, move.from)
      speed = -move.degrees / (move.until - move.from)
      expect overlap <= 0.006 or (speed - 2.0) * overlap <= 0.2
    }
  }
}

// Rides until this long after the gun, with a course set, and ends the session.
fn Launch.ride_lap(self, seed: Int, seconds: F64 = 14.2) -> Rig {
  var rig = Rig(seed: seed, course: half_laps)
  _ = rig.finish_at(@gun + seconds, moment => @truth(moment))
  rig
}

// Whether the last effort is this launch's lap, from the right start.
fn Launch.is_timed_by(self, rig: Rig) -> Bool {
  effort = rig.times.efforts.last() else return false
  rig.strokes.any(stroke => @is_right_start(stroke) and stroke.started_at == effort.started_at)
    and (effort.ending, effort.is_complete) == (:finished, true)
    and 13_900_000 <= effort.ended_at - effort.started_at <= 14_050_000
}

test "a rock is measured from where the crank was still after a wobble" {
  rock = each(3.1, 2.8)
  moves: List<Move> = [
    Move { degrees: each(2.63, 2.0, 2.8), from: 2.0, until: 2.2 },
    Move { degrees: 9.0, from: rock, until: rock + 0.2 },
    Move { degrees: -9.0, from: rock + 0.2, until: rock + 0.4 },
  ]

  launch = Launch { moves, gun: rock + 0.6, torque: 100 }
  rig = launch.ride_lap(seed: 47)
  expect launch.is_timed_by(rig) and rig.times.efforts.size == 1
  expect is_rock(rig.strokes[0]) and launch.is_right_start(rig.strokes[1])
}

test "a halt of 0.6 seconds ends one effort, and the next start begins another" {
  launch = Launch { moves: [Move { degrees: 749.0, from: 1.0, until: 4.0 }], gun: 4.6, torque: 100 }
  rig = launch.ride_lap(seed: 384)
  expect launch.is_timed_by(rig)
  expect rig.times.efforts is [first, _]
    and first.ending == :stopped
    and is_near(first.millimeters, 16_600, 100)
}

// In hundredths of a degree, and in milliseconds.
type Hundredths = Int where -1000 <= it <= 1000
type Milliseconds = Int where 20 <= it <= 1500
data Nudge { hundredths: Hundredths, time: Milliseconds }
type Nudges = List<Nudge> where 1 <= it.size <= 3

// A rest is easiest to miss just where a turn ends, so the crank may make one first.
fn moves_of(turns: Int, nudges: [Nudge]) -> List<Move> {
  var moves: List<Move> = [Move { degrees: 360.0 * F64(turns), from: 1.0, until: 2.0 }]
  for nudge in nudges {
    from = moves[moves.size - 1].until
    degrees = F64(nudge.hundredths) / 100.0
    moves.push(Move { degrees, from, until: from + F64(nudge.time) / 1e3 })
  }

  moves
}

// The crank is still for 0.6 seconds after these moves, and then goes this far and back.
fn expect_rest_after(take moves: List<Move>, degrees: F64, seed: Int) {
  rested = moves[moves.size - 1].until + 0.6
  moves.push(Move { degrees, from: rested, until: rested + 0.2 })
  moves.push(Move { degrees: -degrees, from: rested + 0.2, until: rested + 0.4 })
  launch = Launch { moves, gun: rested + 0.6, torque: 100 }
  rig = launch.ride_lap(seed, seconds: 2.6)

  // There's a rock unless it only wobbled, then the start, and then a part of the second turn.
  later = rig.strokes.filter(stroke => F64(stroke.ended_at) / 1e6 > rested)
  rocks = Int(degrees.abs() > 3.0)
  expect later.size == rocks + 2
    and later[..rocks].all(is_rock)
    and launch.is_right_start(later[rocks])
  expect later.all(stroke => F64(stroke.started_at) / 1e6 > rested - 0.07)
  expect rig.times.efforts.last()?.started_at == later[rocks].started_at
}

// These are just inside each limit, or just outside the 3 degrees.
const near_limits = [2.8, -2.8, 3.2, -3.2, 9.8, -89.8]

type Turns = Int where -1 <= it <= 1

test "whatever went before, the limits are measured from where the crank was still for 0.6 s" (
  turns: Turns,
  nudges: Nudges,
  seed: Int,
) {
  for degrees in near_limits { expect_rest_after(moves_of(turns, nudges), degrees, seed) }
}

test "that's so wherever the sensor's noise falls in the rest" {
  set_time_limit(120s)
  turns = each(0, 1)
  for hundredths in -310..=310 by 2 {
    nudge = Nudge { hundredths, time: 400 }
    expect_rest_after(
      moves_of(turns, [nudge]),
      if hundredths > 0 { 9.8 } else { -89.8 },
      hundredths,
    )
  }
}

// The crank moves at this many degrees a second from 3 seconds until the gun.
fn after_creep(speed: F64, gun: F64) -> Launch {
  Launch { moves: [Move { degrees: speed * (gun - 3.0), from: 3.0, until: gun }], gun, torque: 100 }
}

test "a creep at the gate isn't timed into the start" {
  (speed, gun) = each((1.75, 4.5), (1.0, 4.5), (1.25, 4.5), (1.5, 4.5), (2.0, 6.0))
  launch = after_creep(speed, gun)
  rig = launch.ride_lap(seed: 1)
  expect launch.is_timed_by(rig) and rig.times.efforts.size == 1
}

test "a long creep is reported as a rock about every 2 seconds, and begins no effort" {
  creep = Move { degrees: 40.0, from: 3.0, until: 23.0 }
  rig = Launch { moves: [creep], gun: 26.0, torque: 100 }.ride_lap(seed: 1, seconds: 0.0)
  expect rig.strokes.size == 10 and rig.times.efforts.is_empty()
  expect rig.strokes.all(stroke => is_rock(stroke) and stroke.is_complete)
  expect 69_000_000 <= rig.strokes.sum(stroke => stroke.microjoules) <= 70_000_000
}

test "a crawl of 6 degrees a second is never a stop" {
  rig = after_creep(6.0, 70.0).ride_lap(seed: each(1..=5), seconds: 0.0)
  expect rig.strokes.map(stroke => stroke.ending) == [:full_turn, :session_ended]
  expect rig.strokes[0].is_standing_start and is_near(rig.strokes[0].started_at, 3_000_000, 70_000)
}

// In hundredths of a degree a second, and in milliseconds.
type CreepSpeed = Int where 0 <= it <= 200
type CreepTime = Int where 0 <= it <= 8000

// The sensor's noise blurs a rock's reach by 0.1 degrees, so a creep from 10 may be riding.
type SureRock = Int where -900 <= it <= 99

// What the crank did just before it began to creep.
type Before = rest | switch_on | rock(SureRock) | riding

// A creep may go on under the start. A session may end this far through it.
data Creep { before: Before, speed: CreepSpeed, time: CreepTime, goes_on: Bool, cut: Percent? }

// The creep lasts long enough for the meter to see that what came before it is over.
fn expect_start_after(creep: Creep, seed: Int) {
  (from, least, degrees) = match creep.before {
    :rest => (1.2, 0.0, 0.0)
    :switch_on => (0.0, 0.6, 0.0)
    :rock(tenths) => (1.2, 0.15, F64(tenths) / 10.0)
    :riding => (1.2, 1.1, 90.0)
  }

  gun = from + least + F64(creep.time) / 1e3
  until = if creep.goes_on { gun + 0.2 } else { gun }
  creeping = Move { degrees: F64(creep.speed) / 100.0 * (until - from), from, until: until + 1e-9 }
  launch = Launch { moves: [Move { degrees, from: 1.0, until: 1.2 }, creeping], gun, torque: 100 }

  var rig = Rig(seed: seed, course: half_laps)
  if creep.cut is some(percent) {
    rig.ride_until(from + (gun - from) * F64(percent) / 100.0, launch, 5000)
    _ = rig.finish()
  }

  rig.ride_until(gun + 2.6, launch)
  _ = rig.finish()
  expect rig.strokes is [.., start, _] and launch.is_right_start(start)
  expect rig.times.efforts.size == if creep.before is :riding { 2 } else { 1 }
}

test "any creep of up to 2 degrees a second is part of the wait" (creep: Creep, seed: Int) {
  expect_start_after(creep, seed)
}

test "even the fastest is, wherever it leaves a rock's reach or the gun comes" {
  set_time_limit(120s)
  before = each(Before.rest, :switch_on, :rock(95), :rock(-60), :riding)
  for time in 0..2200 by 11 {
    cut: Percent? = if time % 3 == 0 { 100 } else { none }
    expect_start_after(Creep { before, speed: 200, time, goes_on: time % 2 == 0, cut }, seed: time)
  }
}

// In hundredths of a degree a second.
type CrawlSpeed = Int where 600 <= it <= 1500

test "any crawl from 6 degrees a second is movement, even if it's all that the meter has seen" (
  speed: CrawlSpeed,
  has_rested: Bool,
  seed: Int,
) {
  from = if has_rested { 1.0 } else { 0.0 }
  launch = Launch {
    moves: [Move { degrees: F64(speed) / 10.0, from, until: from + 10.0 }],
    gun: 20.0,
    torque: 100,
  }

  var rig = Rig(seed: seed, course: half_laps)
  rig.ride_until(from + 10.0, launch)
  _ = rig.finish()
  expect rig.strokes is [crawl]
    and (crawl.ending, crawl.is_standing_start) == (:session_ended, has_rested)
    and (F64(crawl.started_at) / 1e6 - from).abs() <= 0.07
}
