import ./units { Torque }

// Feeds points to a Strokes at 200 a second, and keeps what comes out.
type Ride {
  strokes: Strokes = Strokes.new(),
  reported: List<Stroke> = [],
  time: Micros = 0,
  angle: Int = 0,
  has_lost: Bool = false,
}

fn Ride.new(angle: Int = 0, torque: Torque = 0) -> Ride {
  var ride = Ride { angle }
  ride.send(torque)
  ride
}

fn Ride.send(edit self, torque: Torque) {
  point = Point { time: @time, angle: u16.wrap(@angle), torque }
  if @strokes.add(point, replace(edit @has_lost, false)) is some(stroke) { @reported.push(stroke) }
}

// A step of 512 is 93.75 rpm, and 128 of them make a turn.
fn Ride.pedal(edit self, steps: Int, step: Int, torque: Torque) {
  for _ in 0..steps {
    @time += 5000
    @angle += step
    @send(torque)
  }
}

// The crank turns, but the points never arrive.
fn Ride.lose(edit self, steps: Int, step: Int) {
  @time += 5000 * steps
  @angle += step * steps
  @has_lost = true
}

fn Ride.finish(edit self) -> Session {
  (last, session) = @strokes.finish(@strokes.is_in_gap(@time))
  if last is some(stroke) { @reported.push(stroke) }
  session
}

test "each turn at a steady torque has the same power" {
  var ride = Ride(angle: 60_000, torque: 50_000)
  ride.pedal(1000, 700, 50_000)
  expect ride.reported.size == 10
  for stroke in ride.reported {
    // 50 N·m at 128.17 rpm is 671.12 W.
    expect (stroke.milliwatts() - 671_117).abs() <= 2 and stroke.millirpm() / 10 == 12_817
    expect stroke.angle == full_turn and stroke.ending == :full_turn
  }

  for i in 1..10 {
    expect ride.reported[i].started_at == ride.reported[i - 1].ended_at
  }
}

test "holding the bike back is negative work" {
  var ride = Ride(torque: -20_000)
  ride.pedal(128, 512, -20_000)
  expect ride.reported.map(stroke => stroke.milliwatts()) == [-196_349]
  expect ride.finish() == Session { microjoules: -125_663_616, strokes: 1 }
}

test "a turn backward is a stroke too" {
  var ride = Ride(torque: -20_000)
  ride.pedal(130, -512, -20_000)
  expect ride.reported.map(stroke => (stroke.angle, stroke.millirpm())) == [(-full_turn, -93_750)]
  expect ride.reported[0].milliwatts() == 196_349
}

test "a session that ends mid-turn reports that part, and the next one carries on" {
  var ride = Ride(torque: 20_000)
  ride.pedal(64, 512, 20_000)
  expect ride.finish() == Session { microjoules: 62_831_808, strokes: 1 }
  expect ride.finish() == Session {}
  ride.pedal(128, 512, 20_000)
  expect ride.reported.map(stroke => (stroke.started_at, stroke.angle, stroke.ending))
    == [(0, 32_768, :session_ended), (320_000, full_turn, :full_turn)]
}

data Burst { steps: u8, step: Int where 400 <= it <= 3000, torque: Torque }

test "the strokes add up to the work of the whole ride, uncut" (bursts: List<Burst>) {
  var ride = Ride(), uncut = 0, last = Point { time: 0, angle: 0, torque: 0 }
  for burst in bursts {
    for _ in 0..burst.steps {
      ride.pedal(1, burst.step, burst.torque)
      point = Point { time: ride.time, angle: u16.wrap(ride.angle), torque: burst.torque }
      uncut += work.between(replace(edit last, point), point)
    }
  }

  session = ride.finish()
  if ride.angle * 360 <= 3 * full_turn {
    expect session == Session {} and ride.reported.is_empty()  // That was only a wobble.
    return
  }

  expect session.microjoules == uncut and session.strokes == ride.reported.size
  expect ride.reported.sum(stroke => stroke.microjoules) == uncut
  expect ride.reported.sum(stroke => stroke.angle) == ride.angle
}

test "a short loss is bridged, and marks only its own stroke" {
  var ride = Ride(torque: 20_000)
  ride.pedal(150, 512, 20_000)
  ride.lose(7, 512)
  ride.pedal(227, 512, 20_000)
  expect ride.reported.map(stroke => stroke.is_complete) == [true, false, true]
  expect ride.reported.all(stroke => stroke.milliwatts() == 196_349)
  expect ride.finish().incomplete_strokes == 1
}

test "a loss where two strokes meet marks both" {
  var ride = Ride()
  ride.pedal(126, 512, 20_000)
  ride.lose(3, 512)
  ride.pedal(255, 512, 20_000)
  expect ride.reported.map(stroke => stroke.is_complete) == [false, false, true]
}

test "a gap ends its stroke, and no work is made up for it" {
  var ride = Ride(torque: 20_000)
  ride.pedal(64, 512, 20_000)
  ride.lose(each(8, 127, 10_000), 512)
  ride.pedal(257, 512, 20_000)
  expect ride.reported.map(stroke => (stroke.microjoules, stroke.ending, stroke.is_complete)) == [
    (62_831_808, :signal_lost, false),
    (125_663_616, :full_turn, false),
    (125_663_616, :full_turn, true),
  ]
}

test "a jump in angle that no rider could make does no work" {
  var ride = Ride(torque: 20_000)
  ride.pedal(64, 512, 20_000)
  ride.pedal(1, 20_000, 20_000)
  expect ride.finish() == Session { microjoules: 62_831_808, strokes: 1, incomplete_strokes: 1 }
}

test "a step is work up to 600 rpm and no faster, in either direction" {
  (step, is_joined) = each((3276, true), (-3276, true), (3277, false), (-3277, false))
  var ride = Ride(torque: 20_000)
  ride.pedal(64, 512, 20_000)
  ride.pedal(1, step, 20_000)
  _ = ride.finish()
  expect ride.reported.map(stroke => (stroke.angle, stroke.is_complete))
    == [(if is_joined { 32_768 + step } else { 32_768 }, is_joined)]
}

test "a point that's no later than the last is a loss of signal" {
  var ride = Ride(torque: 20_000)
  ride.pedal(64, 512, 20_000)
  ride.time -= each(0, 1, 300_000)
  ride.send(20_000)
  ride.pedal(256, 512, 20_000)
  expect ride.reported.map(stroke => (stroke.ending, stroke.is_complete))
    == [(:signal_lost, false), (:full_turn, false), (:full_turn, true)]
}

test "a last stroke is incomplete if the points stopped before the session did" {
  var ride = Ride()
  ride.pedal(64, 512, 20_000)
  ride.lose(100, 512)
  expect ride.finish().incomplete_strokes == 1
  expect ride.reported[0].ending == :signal_lost
}

// Accelerates evenly from rest, so that the first turn takes 3 seconds.
fn Ride.launch(edit self, steps: Int) {
  gate = @angle
  for n in 1..=steps {
    @pedal(1, gate + full_turn * n * n / 360_000 - @angle, 250_000)
  }
}

test "a standing start is timed from when the crank moves, however long the wait" {
  var ride = Ride(angle: 9000)
  ride.pedal(each(100, 103, 107, 12_000), 0, 250_000)
  gun = ride.time
  ride.launch(900)
  [first, second] = ride.reported else panic("the crank made two turns")
  expect first.is_standing_start and first.is_complete and not second.is_standing_start
  expect (first.started_at - gun).abs() <= 50_000

  // 250 N·m for a turn is 1,571 J, which is 524 W over 3 seconds.
  expect first.microjoules / 1_000_000 == 1570 and (first.milliwatts() - 523_600).abs() < 9000
}

test "rocking at the gate makes no stroke, and isn't part of the start" {
  var ride = Ride()
  for _ in 0..20 {
    ride.pedal(50, 6, 200_000)
    ride.pedal(50, -6, 100_000)
  }

  expect ride.reported.is_empty()
  gun = ride.time
  ride.launch(700)
  expect ride.reported.size == 1 and (ride.reported[0].started_at - gun).abs() <= 50_000
  expect ride.reported[0].microjoules / 1_000_000 == 1570
}

// The crank has rested for a second at 250 N·m. A degree is 182 of its units.
fn Ride.at_gate() -> Ride {
  var ride = Ride(torque: 250_000)
  ride.wait(200)
  ride
}

fn Ride.wait(edit self, steps: Int) { @pedal(steps, 0, 250_000) }

// Turns the crank this far in 0.2 seconds. It's a multiple of 40.
fn Ride.rock(edit self, angle: Int) { @pedal(40, angle / 40, 250_000) }

fn Ride.kinds(self) -> List<(Ending, Bool)> {
  @reported.map(stroke => (stroke.ending, stroke.is_standing_start))
}

test "a rock and its start have exactly the work of the whole movement" {
  var ride = Ride.at_gate(), uncut = 0, last = Point { time: 0, angle: 0, torque: 250_000 }
  rocks = each(
    [-1080],
    [-360, -360],
    [360, -1080],
    [-1640, 3280],
    [1080, -1080],
    [1800],
    [-16_360],
    [-8000, 4000, -9000],
  )
  var steps = List<Int>()
  for rock in rocks {
    steps.grow_by(40, rock / 40)
    steps.grow_by(30, 0)
  }

  for step in steps + List.filled_by(300, n => 2 * n) {
    torque: Torque = i32(200_000 + ride.time / 5000 % 7 * 10_000)
    ride.pedal(1, step, torque)
    point = Point { time: ride.time, angle: u16.wrap(ride.angle), torque }
    uncut += work.between(replace(edit last, point), point)
  }

  expect ride.finish().microjoules == uncut
  expect ride.kinds() == [(:stopped, false), (:full_turn, true), (:session_ended, false)]
  expect ride.reported[0].ended_at == ride.reported[1].started_at
  expect ride.reported.sum(stroke => stroke.angle) == ride.angle
}

test "a rock is reported once the crank has rested, without waiting for a start" {
  var ride = Ride.at_gate()
  ride.rock(-1080)
  ride.wait(100)
  expect ride.kinds() == [(:stopped, false)] and ride.reported[0].angle == -1080
}

test "beyond 10 degrees forward or 90 back is riding, so what follows at once is part of it" {
  rock = each(1840, -16_400)
  var ride = Ride.at_gate()
  ride.rock(rock)
  ride.wait(30)
  ride.launch(700)
  expect ride.kinds() == [(:full_turn, rock > 0)] and ride.reported[0].started_at == 1_000_000
}

test "both limits are from the rest, however the crank gets there and wherever a session ends" {
  (second, is_rock) = each((-8360, true), (-8400, false), (9800, true), (9840, false))
  var ride = Ride.at_gate()
  ride.rock(-8000)
  ride.wait(15)
  if each(false, true) { _ = ride.finish() }
  ride.wait(15)
  ride.rock(second)
  ride.wait(30)
  gun = ride.time
  ride.launch(700)
  turn = ride.reported.last() else panic("the crank made a turn")
  expect turn.ending == :full_turn and ((turn.started_at - gun).abs() <= 50_000) == is_rock
  expect turn.is_standing_start == (second != -8400)
}

test "a roll back that begins just as the meter has seen a rest is no standing start" {
  var ride = Ride()
  ride.wait(each(90..=105))
  ride.pedal(10, -20, 250_000)
  ride.pedal(128, -512, 250_000)
  expect ride.kinds() == [(:full_turn, false)]
}

test "a rock is measured from where a wobble left the crank resting" {
  (rock, strokes_before) = each((1800, 1), (400, 0), (-720, 1))
  var ride = Ride.at_gate()
  ride.rock(400)
  ride.wait(120)
  ride.rock(rock)
  ride.wait(30)
  gun = ride.time
  ride.launch(700)
  expect ride.reported.size == strokes_before + 1
  start = ride.reported[strokes_before]
  expect start.is_standing_start and (start.started_at - gun).abs() <= 50_000
}

test "creeping with no headway counts toward a rock, even out of its reach" {
  (rock, creep, reported_angle) = each((0, 600, 600), (1800, 50, 1833), (-16_360, -50, -16_397))
  var ride = Ride.at_gate()
  ride.rock(rock)
  ride.pedal(creep.abs(), creep.sign(), 250_000)
  gun = ride.time
  ride.launch(700)
  expect ride.kinds() == [(:stopped, false), (:full_turn, true)]
  expect (ride.reported[0].angle - reported_angle).abs() <= 24
  expect (ride.reported[1].started_at - gun).abs() <= 50_000
}

test "a creep that slips back just as it leaves a rock's reach isn't riding" {
  var ride = Ride.at_gate()
  ride.rock(1800)
  ride.pedal(1, 26, 250_000)
  for step in [0, 0, 0, 0, 0, 12, -8, -4, 8] { ride.pedal(1, step, 250_000) }
  ride.wait(30)
  gun = ride.time
  ride.launch(700)
  expect ride.kinds() == [(:stopped, false), (:full_turn, true)]
  expect (ride.reported[1].started_at - gun).abs() <= 50_000
}

test "a loss just after a rock turns back is in the start, and doesn't make it late" {
  var ride = Ride.at_gate()
  ride.rock(-1080)
  gun = ride.time
  ride.lose(7, 10)
  ride.launch(700)
  expect ride.reported.map(stroke => (stroke.ended_at == gun, stroke.is_complete))
    == [(true, true), (false, false)]
}

test "a start's first 3 degrees go to the next session, and the start stays whole" {
  var ride = Ride.at_gate()
  gun = ride.time
  ride.pedal(25, 20, 250_000)
  expect ride.finish() == Session {}
  ride.pedal(128, 512, 250_000)
  expect ride.kinds() == [(:full_turn, true)] and ride.reported[0].started_at == gun
}

test "a start is a standing start once the meter has seen half a second of rest, and not before" {
  wait = each(80, 98, 99, 100, 101)
  var ride = Ride()
  ride.wait(wait)
  ride.pedal(1, 600, 250_000)
  ride.pedal(128, 512, 250_000)
  expect ride.kinds() == [(:full_turn, wait >= 100)]
}

test "a session that ends between a rock and the gun has the rock, and the next has the start" {
  var ride = Ride.at_gate()
  ride.rock(-1080)
  ride.wait(25)
  expect ride.finish().microjoules / 1_000_000 == -25
  ride.wait(5)
  gun = ride.time
  ride.launch(700)
  expect ride.kinds() == [(:session_ended, false), (:stopped, false), (:full_turn, true)]
  expect (ride.reported[2].started_at - gun).abs() <= 50_000
}

// The meter looks for a halt every 50 ms, which is 10 steps. One that it finds after the session's
// end would mark the start again, so the ends just before the gun are the ones that matter.
test "wherever a session ends in the pause after a rock, the next has the standing start" {
  var ride = Ride.at_gate()
  ride.rock(each(-1080, 1080, -10_920))
  ends_after = each(0..=40)
  ride.wait(ends_after)
  _ = ride.finish()
  ride.wait(40 - ends_after)
  gun = ride.time
  ride.launch(700)
  start = ride.reported.last() else panic("the crank made a turn")
  expect start.is_standing_start and start.ending == :full_turn and start.is_complete
  expect (start.started_at - gun).abs() <= 50_000
}

test "a rock that's cut short is no standing start, even before its halt has been noticed" {
  var ride = Ride.at_gate()
  ride.rock(-360)
  ride.wait(30)
  rock = each(-720, 1440, -16_000)
  ride.rock(rock)
  ride.wait(each(0, 5, 30))
  ending = each(Ending.session_ended, :signal_lost)
  if ending == :signal_lost {
    ride.lose(10, 0)
    ride.wait(1)
  } else {
    _ = ride.finish()
  }

  // The wobble that led up to it is part of it.
  expect ride.kinds() == [(ending, false)] and ride.reported[0].angle == rock - 360
}

test "a start that's cut short within a rock's reach loses no work, and isn't mistimed" {
  var ride = Ride.at_gate()
  back = each(1080, 10_920)
  ride.rock(-back)
  ride.rock(back + 520)
  ending = each(Ending.session_ended, :signal_lost)
  if ending == :signal_lost { ride.lose(10, 40) } else { _ = ride.finish() }
  ride.pedal(130, 512, 250_000)
  expect ride.kinds() == [(ending, false), (:full_turn, false)]
  expect ride.reported[0].angle == 520 and ride.reported[0].microjoules / 1_000_000 == 12
  expect ride.reported.all(stroke => stroke.is_complete == (ending == :session_ended))
}

test "stopping ends the stroke, and the next one is a standing start" {
  var ride = Ride(torque: -20_000)
  ride.pedal(64, 1024, -20_000)
  ride.pedal(32, 1024, -20_000)
  ride.pedal(1000, 0, 0)
  ride.launch(700)
  expect ride.reported.map(stroke => (stroke.angle, stroke.ending, stroke.is_standing_start))
    == [(full_turn, :full_turn, false), (32_768, :stopped, false), (full_turn, :full_turn, true)]
  expect ride.reported[1].ended_at - ride.reported[1].started_at == 160_000 + 500_000
}

test "samples that are lost while waiting don't mark the start, but those lost in it do" {
  var ride = Ride()
  ride.lose(each(2, 500), 0)
  ride.pedal(200, 0, 250_000)
  is_lost_in_start = each(false, true)
  ride.pedal(5, 20, 250_000)
  if is_lost_in_start { ride.lose(1, 20) }
  ride.pedal(128, 512, 250_000)
  expect ride.reported.map(stroke => stroke.is_complete) == [not is_lost_in_start]
}

test "a session spent at rest has no strokes" {
  var ride = Ride()
  ride.pedal(1000, 0, 250_000)
  expect ride.finish() == Session {} and ride.reported.is_empty()
}

// This many microseconds pass, and then there's a point or else the session ends.
type Wait = Int where 0 <= it <= 60_000
type Beat = point(Wait, i16) | finish(Wait)

test "a gap counts where the points resume, and in each session that ends over 40 ms into it" (
  beats: List<Beat>,
) {
  var ride = Ride {}, heard_at: Micros? = none, gaps = 0
  for beat in beats + [:finish(0)] {
    ride.time += match beat {
      :point(wait, _) | :finish(wait) => wait
    }

    if heard_at is some(time) and ride.time - time > 40_000 { gaps += 1 }
    match beat {
      :point(_, step) => {
        ride.angle += step
        ride.send(20_000)
        heard_at = ride.time
      }
      :finish(_) => expect ride.finish().gaps == replace(edit gaps, 0)
    }

    expect ride.strokes.session.gaps == gaps
  }
}

test "a gap is over 40 ms, and no less" {
  (micros, gaps) = each((40_000, 0), (40_001, 1))
  var ride = Ride.at_gate()
  ride.time += micros
  expect ride.finish() == Session { gaps }
  ride.send(0)
  expect ride.finish() == Session { gaps }
  expect ride.finish() == Session {}
}

test "the quick way with a point of steady riding gives just what the full one does" (
  bursts: List<Burst>,
  steps: List<i8>,
) {
  var ride = Ride.at_gate()
  ride.pedal(10, 512, 20_000)
  for burst in bursts { ride.pedal(burst.steps, burst.step, burst.torque) }
  for step in steps {
    ride.pedal(1, step, 20_000)
    tracker = ride.strokes.tracker else panic("it has had a point")
    for (micros, angle) in [
      (5000, 36),
      (40_000, 35),
      (40_000, 36),
      (5000, 3000),
      (40_000, 26_000),
    ] {
      point = Point { time: ride.time + micros, angle: u16.wrap(ride.angle + angle), torque: 1000 }
      if not tracker.rides_on_to(point) { continue }
      var quick = copy tracker, full = copy tracker
      expect quick.ride_on(point, step < 0) == full.advance(point, step < 0) and quick == full
    }
  }
}
