// Times standing laps after all that a crank can do at the gate.
import crank { Stroke }
import crank/simulator { Truth }
import ./rig { Rig, half_laps, is_near }

// The crank turns this far between two moments, at an even speed.
data Move { degrees: F64, from: F64, until: F64 }

// The torque is 100 N·m throughout. From the gun, the crank speeds up evenly.
data Lap { moves: List<Move>, gun: F64 }

fn Lap.truth(self, seconds: F64) -> Truth {
  var turns = (max(seconds - @gun, 0.0) / 2.5).powi(2)
  for move in @moves {
    share = (seconds - move.from) / (move.until - move.from)
    turns += move.degrees / 360.0 * share.clamp(0.0, 1.0)
  }

  Truth { turns, torque: 100.0 }
}

// Rides until this long after the gun, and ends the session.
fn Lap.ride(self, seed: Int, seconds: F64 = 14.2) -> Rig {
  var rig = Rig(seed: seed, course: half_laps)
  rig.run_until(@gun + seconds, moment => @truth(moment))
  _ = rig.finish()
  rig
}

fn Lap.is_at_gun(self, time: Int) -> Bool { (F64(time) / 1e6 - @gun).abs() <= 0.07 }

fn Lap.starts_with(self, stroke: Stroke) -> Bool {
  (stroke.is_standing_start, stroke.is_complete, stroke.angle) == (true, true, 65_536)
    and @is_at_gun(stroke.started_at)
    and is_near(stroke.microjoules, 628_000_000, 1_000_000)
    and 244_000 <= stroke.milliwatts() <= 259_000
}

// Whether the last effort is this lap, from the right start.
fn Lap.is_timed_by(self, rig: Rig) -> Bool {
  effort = rig.times.efforts.last() else return false
  rig.strokes.any(stroke => @starts_with(stroke) and stroke.started_at == effort.started_at)
    and (effort.ending, effort.is_complete) == (:finished, true)
    and 13_900_000 <= effort.ended_at - effort.started_at <= 14_050_000
}

fn is_rock(stroke: Stroke) -> Bool { stroke.ending == :stopped and not stroke.is_standing_start }

test "a rock is measured from where the crank was still after a wobble" {
  rock = each(3.1, 2.8)
  moves: List<Move> = [
    Move { degrees: each(2.63, 2.0, 2.8), from: 2.0, until: 2.2 },
    Move { degrees: 9.0, from: rock, until: rock + 0.2 },
    Move { degrees: -9.0, from: rock + 0.2, until: rock + 0.4 },
  ]

  lap = Lap { moves, gun: rock + 0.6 }
  rig = lap.ride(seed: 47)
  expect lap.is_timed_by(rig) and rig.times.efforts.size == 1
  expect is_rock(rig.strokes[0]) and lap.starts_with(rig.strokes[1])
}

test "a halt of 0.6 seconds ends one effort, and the next start begins another" {
  lap = Lap { moves: [Move { degrees: 749.0, from: 1.0, until: 4.0 }], gun: 4.6 }
  rig = lap.ride(seed: 384)
  expect lap.is_timed_by(rig)
  expect rig.times.efforts is [first, _]
    and first.ending == :stopped
    and is_near(first.millimeters, 16_600, 100)
}

// In hundredths of a degree, and in milliseconds.
type Hundredths = Int where -1000 <= it <= 1000
type Milliseconds = Int where 20 <= it <= 1500
data Nudge { hundredths: Hundredths, time: Milliseconds }
type Nudges = List<Nudge> where 1 <= it.size <= 3

// A rest is easiest to miss just where a turn ends, so the crank may make one first.
fn moves_of(turns: Int, nudges: [Nudge]) -> List<Move> {
  var moves: List<Move> = [Move { degrees: 360.0 * F64(turns), from: 1.0, until: 2.0 }]
  for nudge in nudges {
    from = moves[moves.size - 1].until
    degrees = F64(nudge.hundredths) / 100.0
    moves.push(Move { degrees, from, until: from + F64(nudge.time) / 1e3 })
  }

  moves
}

// The crank is still for 0.6 seconds after these moves, and then goes this far and back.
fn expect_rest_after(take moves: List<Move>, degrees: F64, seed: Int) {
  rested = moves[moves.size - 1].until + 0.6
  moves.push(Move { degrees, from: rested, until: rested + 0.2 })
  moves.push(Move { degrees: -degrees, from: rested + 0.2, until: rested + 0.4 })
  lap = Lap { moves, gun: rested + 0.6 }
  rig = lap.ride(seed, seconds: 2.6)

  // There's a rock unless it only wobbled, then the start, and then a part of the second turn.
  later = rig.strokes.filter(stroke => F64(stroke.ended_at) / 1e6 > rested)
  rocks = Int(degrees.abs() > 3.0)
  expect later.size == rocks + 2 and later[..rocks].all(is_rock) and lap.starts_with(later[rocks])
  expect later.all(stroke => F64(stroke.started_at) / 1e6 > rested - 0.07)
  expect rig.times.efforts.last()?.started_at == later[rocks].started_at
}

// These are just inside each limit, or just outside the 3 degrees.
const sways = [2.8, -2.8, 3.2, -3.2, 9.8, -89.8]

type Turns = Int where -1 <= it <= 1

test "whatever went before, the limits are measured from where the crank was still for 0.6 s" (
  turns: Turns,
  nudges: Nudges,
  seed: Int,
) {
  for degrees in sways { expect_rest_after(moves_of(turns, nudges), degrees, seed) }
}

test "that's so wherever the sensor's noise falls in the rest" {
  set_time_limit(120s)
  turns = each(0, 1)
  for hundredths in -310..=310 by 2 {
    nudge = Nudge { hundredths, time: 400 }
    expect_rest_after(
      moves_of(turns, [nudge]),
      if hundredths > 0 { 9.8 } else { -89.8 },
      hundredths,
    )
  }
}

// The crank moves at this many degrees a second from 3 seconds until the gun.
fn after_creep(speed: F64, gun: F64) -> Lap {
  Lap { moves: [Move { degrees: speed * (gun - 3.0), from: 3.0, until: gun }], gun }
}

test "a creep at the gate isn't timed into the start" {
  (speed, gun) = each((1.75, 4.5), (1.0, 4.5), (1.25, 4.5), (1.5, 4.5), (2.0, 6.0))
  lap = after_creep(speed, gun)
  rig = lap.ride(seed: 1)
  expect lap.is_timed_by(rig) and rig.times.efforts.size == 1
}

test "a crawl of 6 degrees a second is never a stop" {
  rig = after_creep(6.0, 70.0).ride(seed: each(1..=5), seconds: 0.0)
  expect rig.strokes.map(stroke => stroke.ending) == [:full_turn, :session_ended]
  expect rig.strokes[0].is_standing_start and is_near(rig.strokes[0].started_at, 3_000_000, 70_000)
}

// In hundredths of a degree a second, and in milliseconds.
type CreepSpeed = Int where 0 <= it <= 200
type CreepTime = Int where 0 <= it <= 8000
type Percent = Int where 0 <= it <= 100

// The sensor's noise blurs a rock's reach by 0.1 degrees, so a creep from 10 may be riding.
type Tenths = Int where -900 <= it <= 99

// What the crank did just before it began to creep.
type Before = rest | switch_on | rock(Tenths) | riding

// A creep may go on under the start. A session may end this far through it.
data Creep { before: Before, speed: CreepSpeed, time: CreepTime, goes_on: Bool, cut: Percent? }

// The creep lasts long enough for the meter to see that what came before it is over.
fn expect_start_after(creep: Creep, seed: Int) {
  (from, least, degrees) = match creep.before {
    :rest => (1.2, 0.0, 0.0)
    :switch_on => (0.0, 0.6, 0.0)
    :rock(tenths) => (1.2, 0.15, F64(tenths) / 10.0)
    :riding => (1.2, 1.1, 90.0)
  }

  gun = from + least + F64(creep.time) / 1e3
  until = if creep.goes_on { gun + 0.2 } else { gun }
  creeping = Move { degrees: F64(creep.speed) / 100.0 * (until - from), from, until: until + 1e-9 }
  lap = Lap { moves: [Move { degrees, from: 1.0, until: 1.2 }, creeping], gun }

  var rig = Rig(seed: seed, course: half_laps)
  if creep.cut is some(percent) {
    rig.run_until(from + (gun - from) * F64(percent) / 100.0, moment => lap.truth(moment), 5000)
    _ = rig.finish()
  }

  rig.run_until(gun + 2.6, moment => lap.truth(moment))
  _ = rig.finish()
  expect rig.strokes is [.., start, _] and lap.starts_with(start)
  expect rig.times.efforts.size == if creep.before is :riding { 2 } else { 1 }
}

test "any creep of up to 2 degrees a second is part of the wait" (creep: Creep, seed: Int) {
  expect_start_after(creep, seed)
}

test "even the fastest is, wherever it leaves a rock's reach or the gun comes" {
  set_time_limit(120s)
  before = each(Before.rest, :switch_on, :rock(95), :rock(-60), :riding)
  for time in 0..2200 by 11 {
    cut: Percent? = if time % 3 == 0 { 100 } else { none }
    expect_start_after(Creep { before, speed: 200, time, goes_on: time % 2 == 0, cut }, seed: time)
  }
}

// In hundredths of a degree a second.
type CrawlSpeed = Int where 600 <= it <= 1500

test "any crawl from 6 degrees a second is movement, even if it's all that the meter has seen" (
  speed: CrawlSpeed,
  has_rested: Bool,
  seed: Int,
) {
  from = if has_rested { 1.0 } else { 0.0 }
  lap = Lap { moves: [Move { degrees: F64(speed) / 10.0, from, until: from + 10.0 }], gun: 20.0 }
  var rig = Rig(seed: seed, course: half_laps)
  rig.run_until(from + 10.0, moment => lap.truth(moment))
  _ = rig.finish()
  expect rig.strokes is [crawl]
    and (crawl.ending, crawl.is_standing_start) == (:session_ended, has_rested)
    and (F64(crawl.started_at) / 1e6 - from).abs() <= 0.07
}
