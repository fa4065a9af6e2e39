import random
import ./efforts { Rollout }
import ./strokes { Strokes }

// A point, with the turning and the work since the first, and anything that ended the riding there.
data Logged {
  point: Point,
  follows_loss: Bool = false,
  travel: Int = 0,
  work: Int = 0,
  ending: Outcome? = none,
}

// Feeds points to a Strokes and a Stopwatch, as the pipeline does, and keeps what goes in and out.
type Ride {
  strokes: Strokes = Strokes(),
  stopwatch: Stopwatch = Stopwatch(),
  log: List<Logged>,
  reported: List<Stroke> = [],
  starts: List<(Stroke, Course)> = [],
  timed: List<Timed> = [],
}

// Each split is two turns.
const two_turns = Course { rollout: 8000, split_length: 16_000, splits: 3 }

// The crank has rested for a second.
fn Ride.new(course: Course = two_turns) -> Ride {
  point = Point { time: 0, angle: 0, torque: 0 }
  var ride = Ride { log: [Logged { point }] }
  _ = ride.strokes.add(point, follows_loss: false)
  ride.stopwatch.set_course(course)
  ride.pedal(200, 0)
  ride
}

fn Ride.last(self) -> Logged { @log[@log.size - 1] }

fn Ride.note_ending(edit self, time: Micros, ending: Outcome) {
  edit logged = @log.last_where(other => other.point.time == time) else panic("it's at a point")
  if logged.ending is none { logged.ending = ending }
}

fn Ride.keep(edit self, last: Stroke?, ended: Ended) {
  ended.hand_over(timed => @timed.push(timed))
  stroke = last else return
  @reported.push(stroke)
  if stroke.ending == :stopped { @note_ending(stroke.ended_at, :stopped) }
  if stroke.is_standing_start and @stopwatch.course is some(course) {
    @starts.push((stroke, course))
  }
}

// Points come every 5 ms, unless they're lost.
fn Ride.step(edit self, angle: Int, torque: Torque = 20_000, lost: Size = 0) {
  from = @last()
  micros = 5000 * (lost + 1)
  if micros > 40_000 or angle.abs() * 100_000 > micros * 65_536 {
    @note_ending(from.point.time, :signal_lost)
  }

  travel = from.travel + angle
  point = Point { time: from.point.time + micros, angle: u16.wrap(travel), torque }
  total = from.work + work.between(from.point, point)
  @log.push(Logged { point, follows_loss: lost > 0, travel, work: total })
  open = @strokes.open()
  stroke = @strokes.add(point, lost > 0)
  ended = @stopwatch.add(point, lost > 0, stroke, open)
  @keep(stroke, ended)
}

// At 2,048 a step, 32 steps make a turn.
fn Ride.pedal(edit self, steps: Int, step: Int = 2048, torque: Torque = 20_000) {
  for _ in 0..steps { @step(step, torque) }
}

fn Ride.finish(edit self, delay: Micros = 0) {
  time = @last().point.time
  @note_ending(time, if delay > 40_000 { :signal_lost } else { :session_ended })
  is_in_gap = @strokes.is_in_gap(time + delay)
  open = @strokes.open()
  (stroke, _) = @strokes.finish(is_in_gap)
  ended = @stopwatch.finish(stroke, open, is_in_gap)
  @keep(stroke, ended)
}

fn Ride.splits(self) -> List<Split> {
  @timed.filter_map(timed => if timed is :split(split) { some(split) } else { none })
}

fn Ride.effort(self) -> Effort {
  [.., :effort(effort)] = @timed else panic("an effort has ended")
  effort
}

test "an effort that's cut short just on a line still ends, with no stroke or split to show it" {
  var ride = Ride()
  ride.pedal(64)
  (delay, ending) = each((40_000, Outcome.session_ended), (40_001, :signal_lost))
  if delay > 40_000 and each(true, false) { ride.step(0, lost: 8) } else { ride.finish(delay) }
  expect ride.reported.size == 2
  expect ride.splits().map(split => (split.ending, split.is_complete)) == [(:finished, true)]
  effort = ride.effort()
  expect (effort.splits, effort.millimeters, effort.ending) == (1, 16_000, ending)
  expect effort.is_complete == (ending == :session_ended)
}

test "a crank can creep over a line in the very step that it's found to have stopped" {
  var ride = Ride(Course { rollout: 8000, split_length: 20_000, splits: each(1, 2) })
  ride.pedal(79)
  ride.step(2047)
  ride.pedal(99, 0)
  expect ride.timed.is_empty()
  ride.step(10)
  expected: [(Outcome, Int)] = [(:finished, 20_000), (:stopped, 1)]
  count = ride.starts[0].1.splits
  expect ride.splits().map(split => (split.ending, split.millimeters)) == expected[..count]
  expect ride.effort().ending == expected[count - 1].0
}

test "a split that's cut short behind its first line has a negative distance and cadence" {
  var ride = Ride()
  ride.pedal(64)
  ride.pedal(16, -2048)
  ride.finish()
  expect ride.splits().map(split => (split.millimeters, split.millirpm()))
    == [(16_000, 375_000), (-4000, -375_000)]
  expect ride.effort().millimeters == 12_000
}

test "a loss across a line marks both splits, and one that ends or begins there marks one" {
  (before, expected) = each((61, [false, true]), (62, [false, false]), (64, [true, false]))
  var ride = Ride()
  ride.pedal(before)
  ride.step(3 * 2048, lost: 2)
  ride.pedal(70)
  expect ride.splits().map(split => split.is_complete) == expected
}

test "a reading is in the peak of its own split, or of both if it's on the line" {
  (step, peaks) = each((2047, [90, 20]), (2048, [90, 90]), (2049, [20, 90]))
  var ride = Ride()
  ride.pedal(63)
  ride.step(step, 90_000)
  ride.pedal(70)
  expect ride.splits().map(split => Int(split.peak_torque) / 1000) == peaks
}

test "the step that ends a standing start can finish the shortest course too" {
  var ride = Ride(Course { rollout: 12_000, split_length: 15_000, splits: 1 })
  ride.pedal(31)
  ride.step(24_576, lost: 7)
  expect ride.splits().map(split => (split.ended_at, split.angle)) == [(1_185_000, 81_920)]
  expect ride.effort().ending == :finished and ride.effort().fastest is none
}

test "the earliest stroke wins a tie, and one that runs past the last line doesn't count" {
  (split_length, best) = each((24_000, 2), (23_999, 0))
  var ride = Ride(Course { rollout: 8000, split_length: i32(split_length), splits: 1 })
  ride.pedal(64)
  ride.pedal(30, 3000, 90_000)
  expect ride.reported[0].milliwatts() == ride.reported[1].milliwatts()
  expect ride.effort().most_powerful == ride.reported[best]
  expect ride.effort().fastest == ride.reported[best]
}

// A slow model, which looks back over the whole log.

data Place { time: Micros, travel: Int, work: Int }

fn Logged.place(self) -> Place { Place { time: @point.time, travel: @travel, work: @work } }

fn first_reaching(log: [Logged], travel: Int) -> Place? {
  at = try log.find_where(logged => logged.travel >= travel)
  from = log[at - 1].place()
  to = log[at].place()
  Place {
    time: from.time + (to.time - from.time) * (travel - from.travel) / (to.travel - from.travel),
    travel,
    work: from.work + (to.work - from.work) * (travel - from.travel) / (to.travel - from.travel),
  }
}

// The log runs from a standing start to where its riding ended.
fn model_splits(log: [Logged], course: Course, ending: Outcome) -> List<Split> {
  var splits = List<Split>(), from = log[0].place()
  for number in 1..=Int(course.splits) {
    distance = number * course.split_length
    line = first_reaching(log, log[0].travel + (distance * 65_536).ceil_div(course.rollout))
    to = line else log[log.size - 1].place()
    if to.time == from.time { break }
    covered = ((to.travel - log[0].travel) * course.rollout).floor_div(65_536)
    readings = log.filter(logged => from.time <= logged.point.time <= to.time)
    var is_complete = line is not none or ending != :signal_lost
    for at in 1..log.size {
      is_touched = from.time < log[at].point.time and log[at - 1].point.time < to.time
      if log[at].follows_loss and is_touched { is_complete = false }
    }

    splits.push(Split {
      number: i32(number),
      started_at: from.time,
      ended_at: to.time,
      millimeters: course.split_length + if line is none { covered - distance } else { 0 },
      microjoules: to.work - from.work,
      angle: to.travel - from.travel,
      peak_torque: readings.map(logged => logged.point.torque).max() else panic("it has a reading"),
      ending: if line is none { ending } else { :finished },
      is_complete,
    })

    from = to
  }

  splits
}

fn model_effort(splits: [Split], strokes: [Stroke], ending: Outcome) -> Effort {
  started_at = splits[0].started_at
  ended_at = splits[splits.size - 1].ended_at
  turns = strokes
    .filter(stroke => stroke.is_complete and stroke.ending == :full_turn and stroke.angle > 0)
    .filter(stroke => started_at <= stroke.started_at and stroke.ended_at <= ended_at)

  Effort {
    splits: i32(splits.size),
    started_at,
    ended_at,
    millimeters: splits.sum(split => split.millimeters),
    microjoules: splits.sum(split => split.microjoules),
    angle: splits.sum(split => split.angle),
    peak_torque: splits.map(split => split.peak_torque).max() else panic("it has a split"),
    ending,
    is_complete: splits.all(split => split.is_complete) and ending != :signal_lost,
    most_powerful: turns.sorted_by(turn => -turn.milliwatts()).first(),
    fastest: turns.sorted_by(turn => -turn.millirpm()).first(),
  }
}

fn Ride.model(self) -> List<Timed> {
  var timed = List<Timed>()
  for (start, course) in @starts {
    log = @log.filter(logged => logged.point.time >= start.started_at)

    // A session that ends in a start's first 3 degrees doesn't cut it short.
    last = log.find_where(
      logged => logged.point.time >= start.ended_at and logged.ending is not none
    ) else panic("the last session was finished")
    ending = log[last].ending else panic("that was just found")
    splits = model_splits(log[..last + 1], course, ending)
    is_finished = splits.count(split => split.ending == :finished) == course.splits
    timed.extend(splits.map(Timed.split))
    timed.push(
      :effort(model_effort(splits, @reported, if is_finished { :finished } else { ending }))
    )
  }

  timed
}

type ShortLength = i32 where 15_000 <= it <= 30_000
type FewSplits = i32 where 1 <= it <= 6
data ShortCourse { rollout: Rollout, split_length: ShortLength, splits: FewSplits }

// Does one thing, at random. It's mostly pedaling, so that efforts get somewhere.
fn Ride.wander(edit self, edit rng: random.Rng, course: Course) {
  match rng.below(24) {
    0 => @finish(rng.below(60_000))
    1 => @stopwatch.set_course([some(course), some(two_turns), none][rng.below(3)])
    2..=3 => @step(rng.below(12_000) - 2000, lost: rng.below(10))
    4..=6 => @pedal(rng.below(250), 0)
    7 => for _ in 0..150 { @step(rng.below(61) - 30, i32(rng.below(400_000))) }
    8 => @pedal(rng.below(150), rng.below(5) - 2)
    9 => @pedal(rng.below(40), -rng.below(3000))
    10..=14 => @pedal(32 * rng.below(3))
    else => for _ in 0..rng.below(100) { @step(rng.below(3277), i32(rng.below(400_000) - 300_000)) }
  }
}

test "any ride has the splits and efforts of the slow model" (short: ShortCourse, seed: Int) {
  course = Course { rollout: short.rollout, split_length: short.split_length, splits: short.splits }
  var ride = Ride(course), rng = random.new(seed)
  for _ in 0..200 { ride.wander(edit rng, course) }
  ride.finish()
  expect ride.timed == ride.model()
}

test "rounding doesn't build up over a thousand splits" {
  var ride = Ride(Course { rollout: 7001, split_length: 21_001, splits: 1000 })
  ride.pedal(66_000, 3000)

  // That's 2,999.7143 turns, at 549.316 rpm.
  effort = ride.effort()
  expect (effort.ending, effort.millimeters, effort.angle) == (:finished, 21_001_000, 196_589_279)
  expect effort.millirpm() == 549_316 and ride.splits().all(split => split.millimeters == 21_001)
}
