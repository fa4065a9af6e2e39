// Puts each chip's samples on the host's clock.
//
// A chip stamps its samples with its own timer, which runs a little fast or slow. At each poll,
// both timers are latched at a moment that the host knows. A sample is then placed in proportion
// between the latches on either side of it, so there's no rate to estimate, and no error can build
// up.
import ./units { Micros }

// The rates are nominal. They give 200 strain samples and 256 angle samples a second.
pub table Chip | ticks_per_second: u16 | ticks_per_sample: u16 {
  strain       | 51_200                | 256
  angle        | 32_768                | 128
}

fn Chip.nominal_micros(self, ticks: u32) -> Int { Int(ticks) * 1_000_000 / @ticks_per_second }

// Both queues overflowed long before this, so little is lost by not placing what's in them.
const longest_window = 10_000_000

// A chip's timer is within 2% of its rate, and this allows about three times as much.
const rate_tolerance = 16

// The host's time may be out by half a millisecond at each end of a window. A timer counts up to 2%
// more than that, and is only right to a tick.
pub const latch_jitter = 1060

// A millisecond may really pass in less of the host's time than this. The samples in it would all
// get one time, and so couldn't be put in order.
const shortest_window = 2

// The time from one latch to the next, on both clocks.
pub type Window {
  start: Micros,
  pub readonly end: Micros,
  start_tick: u32,
  ticks: u32,
  ticks_placed: u32 = 0,
} where 0 <= end - start <= longest_window and ticks_placed <= ticks

// Returns when a sample was taken, or none if that wasn't in the window and after the previous one.
fn Window.place(edit self, stamp: u32) -> Micros? {
  claim if result is some(time) {
    (old self).placed_until() <= time and time == @placed_until() and time <= @end
  } else {
    self == old self
  }

  offset = stamp -% @start_tick
  if not (@ticks_placed < offset <= @ticks) { return none }
  @ticks_placed = offset
  @start + (@end - @start) * offset / @ticks
}

// A count from each chip's timer.
pub data Ticks { strain: u32 = 0, angle: u32 = 0 }

// How many microseconds both timers have counted. A chip that's reset loses only its own count, so
// the lesser is the one to go by. The angle sensor's earlier count was taken `angle_delay` late.
pub fn Ticks.micros_since(self, earlier: Ticks, angle_delay: i16 = 0) -> Int {
  min(
    Chip.strain.nominal_micros(@strain -% earlier.strain),
    Chip.angle.nominal_micros(@angle -% earlier.angle) + angle_delay,
  )
}

pub data Timing {
  time: Micros,
  follows_loss: Bool,  // the chip's previous sample never arrived
}

pub type ChipClock {
  pub readonly latched_at: Micros,
  pub readonly timer: u32,
  pub readonly next_stamp: u32? = none,
}

pub fn ChipClock.new(now: Micros, timer: u32) -> ChipClock { ChipClock { latched_at: now, timer } }

// Moves on to a new latch, and returns the window that it closes. Returns none if the two clocks
// don't agree on how long that was, as when the chip has been reset.
pub fn ChipClock.advance(edit self, chip: Chip, now: Micros, timer: u32) -> Window? {
  // Clocks that are as good as README.md asks are never taken to disagree.
  claim every micros in 0..=1_000_000 {
    if could_measure(micros, chip, timer -% old @timer, now - old @latched_at) {
      result is not none
    }
  }

  before = replace(edit self, ChipClock(now, timer))
  elapsed = now - before.latched_at
  ticks = timer -% before.timer
  nominal = chip.nominal_micros(ticks)
  if not (-latch_jitter <= elapsed <= longest_window) { return none }
  if (nominal - elapsed).abs() > elapsed.abs() / rate_tolerance + latch_jitter { return none }

  @next_stamp = before.next_stamp
  Window { start: min(before.latched_at, now), end: now, start_tick: before.timer, ticks }
}

// Returns when the chip's next sample was taken, or none if its stamp makes no sense.
pub fn ChipClock.place(edit self, chip: Chip, edit window: Window, stamp: u32) -> Timing? {
  time = try window.place(stamp)
  expected = replace(edit @next_stamp, stamp +% u32(chip.ticks_per_sample))
  Timing { time, follows_loss: expected != stamp }
}

// How many samples the chip took in the window. With no stamp to go by, this may be one too few.
pub fn ChipClock.samples_in(self, chip: Chip, window: Window) -> Int {
  head_start = (window.start_tick -% (@next_stamp else window.start_tick)) % chip.ticks_per_sample
  (Int(head_start) + window.ticks) / chip.ticks_per_sample
}

// Both chips' clocks. One line latches them, so they share the time of that.
pub type ChipClocks {
  pub readonly latched_at: Micros,
  pub readonly timers: Ticks,
  next_strain_stamp: u32?,
  next_angle_stamp: u32?,
}

pub fn ChipClocks.strain(self) -> ChipClock {
  ChipClock { latched_at: @latched_at, timer: @timers.strain, next_stamp: @next_strain_stamp }
}

pub fn ChipClocks.angle(self) -> ChipClock {
  ChipClock { latched_at: @latched_at, timer: @timers.angle, next_stamp: @next_angle_stamp }
}

// The host's clock at the latest poll, and the chips' at the latest poll that read their queues.
pub type Clocks {
  pub readonly polled_at: Micros = 0,
  pub readonly chips: ChipClocks? = none,
  is_time_unknown: Bool = false,  // the host's clock has gone back since the chips last answered
  pub readonly has_gone_back: ProofOnly<Bool> = proof_only(false),  // ever, which isn't stored
}

pub fn Clocks.new() -> Clocks { Clocks {} }

// Whether any one poll has read both chips' statuses.
pub fn Clocks.have_chips_answered(self) -> Bool { @chips is not none }

pub fn Clocks.note_poll(edit self, now: Micros) {
  @has_gone_back = proof_only(@has_gone_back or now < @polled_at)
  if now < @polled_at { @is_time_unknown = true }
  @polled_at = now
}

// This poll has read both chips' statuses.
pub fn Clocks.note_answer(edit self) { @is_time_unknown = false }

// This poll has read both queues too. Returns the time since the last that did, if any has.
pub fn Clocks.note_read(edit self, strain: ChipClock, angle: ChipClock) -> Int? {
  chips = ChipClocks {
    latched_at: @polled_at,
    timers: Ticks { strain: strain.timer, angle: angle.timer },
    next_strain_stamp: strain.next_stamp,
    next_angle_stamp: angle.next_stamp,
  }

  earlier = try replace(edit @chips, chips)
  @polled_at - earlier.latched_at
}

// Whether the host's clock has moved on too little since the queues were read to place samples by.
pub fn Clocks.is_too_soon(self) -> Bool {
  @chips is some(chips) and @polled_at - chips.latched_at < shortest_window
}

// Whether it's been over this long since the queues were read, or there's no telling how long.
pub fn Clocks.may_be_unread_for(self, micros: Int) -> Bool {
  @chips is some(chips) and (@is_time_unknown or @polled_at - chips.latched_at > micros)
}

// The time of the latest sample in the window, or its start if there's none.
pub spec fn Window.placed_until(self) -> Int {
  if @ticks_placed == 0 { @start } else { @start + (@end - @start) * @ticks_placed / @ticks }
}

// The clock would take any stamp but this one to follow a loss.
pub spec fn ChipClock.expects_only(self, stamp: u32) -> Bool {
  @next_stamp is none or @next_stamp == stamp
}

// This much true time could give these counts, from a timer that's within 2% and a tick, and a host
// that's right to half a millisecond at each end.
spec fn could_measure(micros: Int, chip: Chip, ticks: Int, elapsed: Int) -> Bool {
  due = micros * chip.ticks_per_second
  (elapsed - micros).abs() <= 1000 and (ticks * 1_000_000 - due).abs() <= due / 50 + 1_000_000
}
