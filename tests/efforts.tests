// Times efforts over a course.
import crank { Course, Split }
import crank/simulator { Flaws, Truth }
import ./rig { Rig, Times, is_near }

const lap = Course { rollout: 8000, split_length: 62_500, splits: 4 }

fn rig_on(course: Course?, flaws: Flaws = Flaws {}) -> Rig {
  Rig(flaws, course: course, interval: 20_000)
}

// The crank speeds up evenly for 6.25 seconds after a gun, and then keeps to 120 rpm.
fn turns_after(seconds: F64) -> F64 {
  if seconds < 6.25 { (max(seconds, 0.0) / 2.5).powi(2) } else { 2.0 * seconds - 6.25 }
}

fn tiring(turns: F64) -> Truth { Truth { turns, torque: 250.0 - 5.0 * turns } }

fn standing_lap(seconds: F64) -> Truth { tiring(turns_after(seconds - 8.0)) }

fn ends_near(split: Split, milliseconds: Int) -> Bool {
  is_near(split.ended_at, milliseconds * 1000, 2000)
}

fn is_work_of(microjoules: Int, joules: Int) -> Bool {
  is_near(microjoules, joules * 1_000_000, 3_000_000)
}

data Figures { milliseconds: Int, joules: Int, peak_torque: Int, watts: Int }

const lap_figures = [
  Figures { milliseconds: 15_031, joules: 11_313, peak_torque: 250_000, watts: 1609 },
  Figures { milliseconds: 18_938, joules: 9396, peak_torque: 210_900, watts: 2405 },
  Figures { milliseconds: 22_844, joules: 7478, peak_torque: 171_900, watts: 1914 },
  Figures { milliseconds: 26_750, joules: 5561, peak_torque: 132_800, watts: 1424 },
]

// Whether a split has the figures of the standing lap's split of that number.
fn is_lap_split(split: Split) -> Bool {
  figures = lap_figures[split.number - 1]
  split.ending == :finished
    and split.millimeters == 62_500
    and ends_near(split, figures.milliseconds)
    and is_work_of(split.microjoules, figures.joules)
    and is_near(split.peak_torque, figures.peak_torque, 200)
    and if split.number == 1 {
      is_near(split.started_at, 8_000_000, 70_000)
        and is_near(split.milliwatts(), figures.watts * 1000, 17_000)
        and is_near(split.millirpm(), 66_700, 700)
    } else {
      is_near(split.milliwatts(), figures.watts * 1000, 2000)
        and is_near(split.millirpm(), 120_000, 100)
    }
}

fn Rig.has_timed_lap(self) -> Bool {
  [effort] = @times.efforts else return false
  @times.splits.size == 4
    and @times.splits.all(is_lap_split)
    and (effort.ending, effort.splits, effort.millimeters) == (:finished, 4, 250_000)
    and is_work_of(effort.microjoules, 33_748)
    and is_near(effort.peak_torque, 250_000, 200)
    and is_near(effort.milliwatts(), 1_800_000, 7000)
    and is_near(effort.millirpm(), 100_000, 400)
    and effort.most_powerful == @strokes.filter(stroke => stroke.ending == :full_turn)[6]
    and is_near(effort.most_powerful?.milliwatts() else 0, 2_726_000, 2000)
    and is_near(effort.fastest?.millirpm() else 0, 120_000, 100)
}

// Whether each split is complete, and then each effort.
fn Rig.completeness(self) -> List<Bool> {
  @times.splits.map(split => split.is_complete) + @times.efforts.map(effort => effort.is_complete)
}

test "a standing lap has four splits and an effort, and the same strokes as with no course" {
  var rig = rig_on(lap), untimed = rig_on(none)
  expect rig.finish_at(30.0, standing_lap) == untimed.finish_at(30.0, standing_lap)
  expect rig.has_timed_lap() and not rig.completeness().has(false)
  expect untimed.times == Times {} and untimed.strokes == rig.strokes
}

test "the peak torque is corrected by the zero" {
  var rig = rig_on(lap, Flaws { zero_error: 3.0 })
  _ = rig.finish_at(30.0, seconds => if seconds < 5.0 { Truth {} } else { standing_lap(seconds) })
  expect rig.has_timed_lap()
}

fn after_roll_back(seconds: F64, degrees: F64) -> Truth {
  truth = standing_lap(seconds)
  Truth {
    turns: truth.turns - degrees / 360.0 * ((seconds - 7.6) / 0.2).clamp(0.0, 1.0),
    torque: if seconds < 7.5 { 400.0 } else { truth.torque },
  }
}

test "neither a press at the gate nor a roll back is in a split" {
  var rig = rig_on(lap)
  _ = rig.finish_at(30.0, seconds => after_roll_back(seconds, 15.0))
  expect rig.has_timed_lap() and not rig.completeness().has(false)
}

test "a roll back that leaves no standing start leaves no effort" {
  var rig = rig_on(lap)
  _ = rig.finish_at(30.0, seconds => after_roll_back(seconds, 120.0))
  expect rig.times == Times {}
}

test "a loss just after a line marks only the later split, though one stroke has both" {
  var rig = rig_on(lap)
  rig.run_until(15.06, standing_lap)
  rig.run_unreadable_until(15.08, standing_lap)
  _ = rig.finish_at(30.0, standing_lap)
  expect rig.has_timed_lap() and rig.completeness() == [true, false, true, true, false]
}

// Whether the lap ended in this way at 20 seconds, with the work of the strokes until then.
fn Rig.has_cut_lap(self, ending: crank.Outcome) -> Bool {
  [first, second, third] = @times.splits else return false
  [effort] = @times.efforts else return false
  cut = @strokes.find_where(stroke => stroke.ending != :full_turn) else return false
  is_lap_split(first)
    and is_lap_split(second)
    and is_near(third.millimeters, 17_000, 200)
    and (third.ending, third.ended_at) == (ending, @strokes[cut].ended_at)
    and (effort.ending, effort.ended_at, effort.splits) == (ending, third.ended_at, 3)
    and effort.microjoules == @strokes[..cut + 1].sum(stroke => stroke.microjoules)
}

test "a gap ends the effort with the stroke that it cuts short" {
  var rig = rig_on(lap)
  rig.run_until(20.0, standing_lap)
  rig.run_unreadable_until(20.3, standing_lap)
  _ = rig.finish_at(each(20.3, 30.0), standing_lap)
  expect rig.has_cut_lap(:signal_lost) and rig.completeness() == [true, true, false, false]
}

test "an effort ends with its session, and the next has nothing of it" {
  var rig = rig_on(lap)
  session = rig.finish_at(20.0, standing_lap)
  expect rig.has_cut_lap(:session_ended) and not rig.completeness().has(false)
  expect rig.times.efforts[0].microjoules == session.microjoules

  rig.times = Times {}
  _ = rig.finish_at(30.0, standing_lap)
  expect rig.times == Times {}
}

test "an effort that's cut short in its standing start has one split, and no best strokes" {
  var rig = rig_on(lap)
  ending = each(crank.Outcome.stopped, :signal_lost, :session_ended)
  rig.run_until(9.26, standing_lap)
  if ending == :stopped { rig.run_until(11.0, _ => standing_lap(9.26)) }
  if ending == :signal_lost { rig.run_unreadable_until(9.4, standing_lap) }
  session = rig.finish_at(9.26, standing_lap)
  [effort] = rig.times.efforts else panic("the crank made a standing start")
  expect (effort.ending, effort.splits, effort.microjoules) == (ending, 1, session.microjoules)
  expect is_near(effort.millimeters, 2032, 30)
  expect effort.most_powerful is none and effort.fastest is none
}

// The crank halts after 10.5 turns, and sets off again at 20 seconds.
fn two_starts(seconds: F64) -> Truth {
  if seconds < 20.0 { return standing_lap(min(seconds, 16.375)) }
  again = tiring(turns_after(seconds - 20.0))
  Truth { ..again, turns: 10.5 + again.turns }
}

test "a stop ends the effort, and the next standing start begins another, even in a new session" {
  var rig = rig_on(lap)
  rig.run_until(19.0, two_starts)
  if each(false, true) { _ = rig.finish_at(19.0, two_starts) }
  stop = rig.strokes[10]
  [first, second] = rig.times.splits else panic("the crank crossed one line")
  expect is_lap_split(first) and stop.ending == :stopped
  expect is_near(second.millimeters, 21_500, 20) and is_work_of(second.microjoules, 3448)
  expect second.ending == :stopped and second.ended_at == stop.ended_at
  expect rig.times.efforts.map(effort => (effort.ending, effort.ended_at))
    == [(:stopped, stop.ended_at)]

  _ = rig.finish_at(30.0, two_starts)
  expect rig.times.splits[2].number == 1 and ends_near(rig.times.splits[2], 27_031)
  expect rig.times.efforts.size == 2 and not rig.completeness().has(false)
}

test "going back and crossing a line again ends nothing" {
  var rig = rig_on(lap)
  _ = rig.finish_at(30.0, seconds => Truth {
    turns: turns_after(seconds - 8.0) - 4.0 * (seconds - 15.125).clamp(0.0, 0.25),
    torque: -50.0,
  })

  expect rig.times.splits.size == 4
  for i, split in rig.times.splits {
    expect ends_near(split, [15_031, 19_438, 23_344, 27_250][i])
    expect is_work_of(split.microjoules, -2454) and is_near(split.peak_torque, -50_000, 200)
  }
}

test "an effort has the course that was set when its standing start was handed over" {
  var rig = rig_on(none)
  rig.run_until(9.0, standing_lap)
  rig.meter.set_course(lap)
  rig.run_until(12.0, standing_lap)
  rig.meter.set_course(each(Course { ..lap, split_length: 15_000, splits: 1 }, none))
  _ = rig.finish_at(30.0, standing_lap)
  expect rig.has_timed_lap() and not rig.completeness().has(false)
}

test "there's no effort if the course is cleared before that, or only set after it" {
  (first, changed_at, second) = each<(Course?, F64, Course?)>((lap, 9.0, none), (none, 11.0, lap))
  var rig = rig_on(first)
  rig.run_until(changed_at, standing_lap)
  rig.meter.set_course(second)
  _ = rig.finish_at(30.0, standing_lap)
  expect rig.times == Times {}
}

test "nothing outside a course's limits can be set" {
  expect [1999, 2000, 12_000, 12_001].filter_map(n => crank.Rollout.of(n)) == [2000, 12_000]
  expect [14_999, 15_000, 1_000_000, 1_000_001].filter_map(n => crank.SplitLength.of(n))
    == [15_000, 1_000_000]
  expect [0, 1, 1000, 1001].filter_map(n => crank.SplitCount.of(n)) == [1, 1000]
}

// The crank rests, warms by 10 degrees as it makes 16 turns, and rests again.
fn warming_up(seconds: F64) -> Truth {
  turns = min(turns_after(seconds - 5.0), 16.0)
  Truth { turns, torque: if 0.0 < turns < 16.0 { 100.0 } else { 0.0 }, celsius: 15.0 + turns / 1.6 }
}

test "a course changes neither the zero nor the slope" {
  flaws = Flaws { zero_slope: 0.05 }
  var rig = rig_on(lap, flaws), untimed = rig_on(none, flaws)
  expect rig.finish_at(22.0, warming_up) == untimed.finish_at(22.0, warming_up)
  expect rig.times.splits.size == 3 and is_near(rig.meter.slope(), 50_000, 1000)
  expect rig.meter.zero() == untimed.meter.zero() and rig.meter.slope() == untimed.meter.slope()
  expect rig.strokes == untimed.strokes
}
