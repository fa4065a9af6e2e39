fn window_of(edit clock: ChipClock, now: Micros, timer: u32) -> Window {
  clock.advance(:strain, now, timer) else panic("the clocks agree")
}

type PartsPerMillion = Int where -20_000 <= it <= 20_000
type Pause = Int where 0 <= it <= 200_000

test "a sample is placed within a tick of when it was taken, at any rate" (
  first_tick: u32,
  error: PartsPerMillion,
  pauses: List<Pause>,
) {
  ticks_per_micro = 0.0512 * (1.0 + F64(error) / 1e6)
  var clock = ChipClock(0, first_tick), now = 0, sample = 256
  for pause in pauses {
    now += pause
    ticks = (F64(now) * ticks_per_micro).floor().to_int() else panic("it's small")
    var window = window_of(edit clock, now, first_tick +% u32(ticks))
    while sample <= ticks {
      timing =
        clock.place(:strain, edit window, first_tick +% u32(sample)) else panic("it's inside")
      expect (F64(timing.time) - F64(sample) / ticks_per_micro).abs() <= 21.0
      expect timing.follows_loss == (sample == 256)
      sample += 256
    }
  }
}

test "a skipped sample is noticed, even across a latch and the timer's wrap" {
  var clock = ChipClock(0, 0xffff_fe00)
  var window = window_of(edit clock, 10_000, 0)
  expect clock.place(:strain, edit window, 0xffff_ff00)?.time == 5000
  window = window_of(edit clock, 20_000, 512)
  expect clock.place(:strain, edit window, 256) == Timing { time: 15_000, follows_loss: true }
  expect clock.place(:strain, edit window, 512) == Timing { time: 20_000, follows_loss: false }
}

test "a stamp that's stale, repeated or in the future isn't placed" {
  var clock = ChipClock(0, 1024)
  var window = window_of(edit clock, 20_000, 2048)
  expect clock.place(:strain, edit window, 1280) is not none
  expect clock.place(:strain, edit window, each(768, 1024, 1280, 2049)) is none
  expect clock.place(:strain, edit window, 1536) == Timing { time: 10_000, follows_loss: false }
}

test "a reset timer, a stuck one, a long sleep or a host clock that goes back costs one window" {
  var clock = ChipClock(1_000_000, 51_200)
  (now, timer) = each((1_100_000, 7), (1_100_000, 51_200), (21_000_000, 1_075_200), (0, 56_320))
  expect clock.advance(:strain, now, u32(timer)) is none
  expect clock.advance(:strain, now + 100_000, u32(timer + 5120)) is not none
}

test "polls may be 10 seconds apart, and no more" {
  var clock = ChipClock(0, 0)
  late = each(0, 1)
  expect (clock.advance(:strain, 10_000_000 + late, 512_000) is none) == (late == 1)
}
