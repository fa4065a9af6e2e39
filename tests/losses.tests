// Runs the meter with samples that go missing, and chips that don't answer or are reset.
import crank { Session }
import crank/board { Chip }
import crank/simulator { Mishap, Truth }
import ./rides { is_sprint_power, sprint, steady_lap }
import ./rig { Rig, half_laps }

test "one lost or damaged sample marks its stroke, and no other" {
  var rig = Rig()
  rig.run_until(0.75, sprint)
  rig.bike.spoil_next_sample(each(Chip.all), each(Mishap.read_and_lost, :bit_flipped))
  rig.run_until(1.6, sprint)
  expect rig.strokes.map(stroke => stroke.is_complete) == [true, false, true]
  expect rig.strokes.all(is_sprint_power)
  expect rig.meter.dropped_samples == 1 and rig.faults.is_empty()
}

test "a read that never reaches the chip leaves it a sample behind for only one poll" {
  var rig = Rig()
  rig.run_until(0.75, sprint)
  rig.bike.spoil_next_sample(each(Chip.all), :never_read)
  rig.run_until(1.6, sprint)
  expect rig.strokes.map(stroke => stroke.is_complete) == [true, false, true]
}

test "an overloaded gauge marks its stroke" {
  var rig = Rig()
  rig.run_until(1.6, seconds => Truth {
    ..sprint(seconds),
    torque: if 0.7 < seconds < 0.72 { 900.0 } else { 50.0 },
  })

  expect rig.strokes.map(stroke => stroke.is_complete) == [true, false, true]
}

test "a poll that gets no status fails, and the next one loses nothing" {
  chip = each(Chip.all)
  var rig = Rig(may_fail: true)
  rig.run_until(0.7, sprint)
  rig.bike.set_connected(chip, false)
  rig.run_until(0.8, sprint)
  rig.bike.set_connected(chip, true)
  rig.run_until(1.6, sprint)
  expect rig.faults == [:no_status(chip), :no_status(chip)]
  expect "{rig.faults[0]}" == "the {chip.name} chip's status couldn't be read"
  expect rig.strokes.size == 3 and rig.meter.session().gaps == 0
  expect rig.strokes.all(stroke => stroke.is_complete and is_sprint_power(stroke))
}

test "a chip that never comes back leaves the last stroke incomplete" {
  var rig = Rig(may_fail: true)
  rig.run_until(0.7, sprint)
  rig.bike.set_connected(each(Chip.all), false)
  rig.run_until(1.6, sprint)
  expect rig.finish().incomplete_strokes == 1
  expect rig.strokes.map(stroke => stroke.ending) == [:full_turn, :signal_lost]
}

test "a chip's reset is reported, and the meter carries on" {
  chip = each(Chip.all)
  var rig = Rig(may_fail: true)
  rig.run_until(0.7, sprint)
  rig.bike.reset(chip)
  rig.run_until(2.0, sprint)
  expect rig.faults == [:out_of_step(chip)]
  expect "{rig.faults[0]}" == "the {chip.name} chip's timer was out of step with the host's clock"
  expect rig.strokes.map(stroke => stroke.is_complete) == [true, false, false, true]
  expect is_sprint_power(rig.strokes[3])
}

test "polling too late overflows the queues, which marks the strokes on both sides" {
  var rig = Rig()
  rig.run_until(0.5, sprint)
  rig.run_until(1.5, sprint, interval: 1_000_000)
  rig.run_until(2.7, sprint)
  expect rig.strokes.map(stroke => (stroke.ending, stroke.is_complete))
    == [(:full_turn, true), (:signal_lost, false), (:full_turn, false), (:full_turn, true)]
  expect rig.finish().gaps == 1
}

// The crank rests until 6 seconds, makes ten turns at 120 rpm and 50 N·m, and rests again.
fn ten_turns(seconds: F64) -> Truth {
  Truth {
    turns: 2.0 * (seconds - 6.0).clamp(0.0, 5.0),
    torque: if 6.0 <= seconds < 11.0 { 50.0 } else { 0.0 },
  }
}

test "riding that falls wholly inside a gap doesn't look like a session at rest" {
  var rig = Rig()
  rig.run_until(5.9, ten_turns)
  rig.run_unreadable_until(8.0, ten_turns)
  if each(false, true) { expect rig.finish() == Session { gaps: 1 } }
  rig.run_unreadable_until(11.2, ten_turns)
  rig.run_until(14.0, ten_turns)
  expect rig.finish() == Session { gaps: 1 } and rig.strokes.is_empty()
}

test "a long loss is a gap and a short one isn't, though both mark their strokes" {
  (losses, gaps, incomplete) = each((2, 1, 3), (0, 0, 0))
  var rig = Rig()
  for (from, until) in [(7.2, 7.22), (9.1, 9.3)][..losses] {
    rig.run_until(from, ten_turns, interval: 10_000)
    rig.run_unreadable_until(until, ten_turns)
  }

  rig.run_until(14.0, ten_turns)
  session = rig.finish()
  expect session.gaps == gaps and session.incomplete_strokes == incomplete
  if losses > 0 { expect session.strokes == 11 }
}

test "the time before the first reading is no gap" {
  var rig = Rig()
  rig.run_unreadable_until(1.0, sprint)
  expect rig.finish() == Session {}
  rig.run_until(2.0, sprint)
  expect rig.finish().gaps == 0
}

test "with quick polls, one chip's reset only marks a lap, but a reset of both is a gap" {
  are_both_reset = each(false, true)
  var rig = Rig(course: half_laps, interval: 10_000, may_fail: true)
  rig.run_until(9.0, steady_lap)
  rig.bike.reset(:strain)
  if are_both_reset { rig.bike.reset(:angle) }
  session = rig.finish_at(18.0, steady_lap)
  expect rig.faults == [:out_of_step(:strain)]
  if are_both_reset {
    expect session.gaps == 1 and rig.has_lost_signal_at(8_993_000, millimeters: 46_000)
  } else {
    expect session.gaps == 0 and rig.has_finished_at(16_975_000, is_complete: false)
  }
}

test "a lap rides out one unreadable status with a poll every 125 ms, but not every 150" {
  interval = each(125_000, 150_000)
  var rig = Rig(course: half_laps, interval: interval, may_fail: true)
  rig.run_until(9.0, steady_lap)
  rig.bike.set_connected(:strain, false)
  rig.run_until(9.001, steady_lap)
  rig.bike.set_connected(:strain, true)
  session = rig.finish_at(18.0, steady_lap)
  expect rig.faults == [:no_status(:strain)] and rig.meter.dropped_samples == 0
  if interval == 125_000 {
    expect session.gaps == 0 and rig.has_finished_at(16_975_000, is_complete: true)
  } else {
    expect session.gaps == 1 and rig.has_lost_signal_at(9_250_000, millimeters: 50_000)
  }
}

test "a read that never reaches the chip drops two samples, and marks one stroke and its lap" {
  var rig = Rig(course: half_laps)
  rig.run_until(9.0, steady_lap)
  rig.bike.spoil_next_sample(:strain, :never_read)
  expect rig.finish_at(18.0, steady_lap).incomplete_strokes == 1
  expect rig.meter.dropped_samples == 2 and rig.has_finished_at(16_975_000, is_complete: false)
}

type Interval = Int where 2000 <= it <= 200_000

type Event =
  | poll_after(Interval)
  | wait(Interval)
  | spoil(Chip, Mishap)
  | reset(Chip)
  | connect(Chip, Bool)
  | finish

type Events = List<Event> where it.size <= 30

test "whatever goes wrong, the totals add up and a complete turn has the right power" (
  events: Events,
) {
  var rig = Rig(may_fail: true), total = 0
  for event in events + [:connect(:strain, true), :connect(:angle, true)] {
    match event {
      :poll_after(interval) => rig.run_until(F64(rig.bike.now + 200_000) / 1e6, sprint, interval)
      :wait(interval) => rig.bike.run(2 * interval, sprint)
      :spoil(chip, mishap) => rig.bike.spoil_next_sample(chip, mishap)
      :reset(chip) => rig.bike.reset(chip)
      :connect(chip, is_connected) => rig.bike.set_connected(chip, is_connected)
      :finish => total += rig.finish().microjoules
    }
  }

  rig.run_until(rig.seconds() + 1.4, sprint)
  expect rig.strokes.last()?.is_complete == true
  total += rig.finish().microjoules
  expect total == rig.strokes.sum(stroke => stroke.microjoules)
  for i, stroke in rig.strokes {
    if stroke.is_complete and stroke.ending == :full_turn { expect is_sprint_power(stroke) }
    if i > 0 { expect rig.strokes[i - 1].ended_at <= stroke.started_at }
  }
}
