// A simulated crank with its two chips, for demos and tests. Unlike the meter, it uses floats and
// the heap. It panics if a driver breaks one of the chips' rules.

pub module

import crc
import random
import ./board { Board, Chip, Micros, Register }

// What's really happening to the crank at one moment.
pub data Truth {
  turns: F64 = 0.0,        // its position
  torque: F64 = 0.0,       // newton-meters
  axial_force: F64 = 0.0,  // newtons
  celsius: F64 = 20.0,
}

// How this particular crank falls short of an ideal one.
pub data Flaws {
  strain_clock_error: F64 = 0.013,
  angle_clock_error: F64 = -0.017,
  zero_error: F64 = 0.0,     // newton-meters at 20 degrees
  zero_slope: F64 = 0.0,     // newton-meters per degree
  torque_noise: F64 = 0.03,  // newton-meters, either way
  angle_noise: F64 = 1.0,    // steps of the sensor, either way
}

// The simulated gauge's calibration, unless it's given another.
pub const factory_zero = -41_250
pub const micronewton_meters_per_count = 100

// What the factory would print on this crank's label.
pub data Gauge {
  factory_zero: Int = factory_zero,
  micronewton_meters_per_count: Int = micronewton_meters_per_count,
}

// What can happen to the next sample that's read from a chip.
pub type Mishap = never_read | read_and_lost | bit_flipped

const modbus = crc.Crc.of(0xa001)

type FakeChip {
  ticks_per_micro: F64,
  ticks_per_sample: Int,
  first_tick: Int,
  samples_taken: Int = 0,
  queue: Deque<List<u8>> = Deque(),
  latched_timer: u32 = 0,
  latched_count: Size = 0,
  readable: Size = 0,
  is_connected: Bool = true,
  mishap: Mishap? = none,
}

fn FakeChip.ticks_at(self, time: Micros) -> Int { whole((F64(time) * @ticks_per_micro).floor()) }

// Takes the next sample, if it's due by `now`, and returns its stamp and its moment in seconds.
fn FakeChip.due(edit self, now: Micros) -> (u32, F64)? {
  ticks = (@samples_taken + 1) * @ticks_per_sample
  if ticks > @ticks_at(now) { return none }
  @samples_taken += 1
  (u32.wrap(@first_tick + ticks), F64(ticks) / @ticks_per_micro / 1e6)
}

// A full queue drops the newest sample.
fn FakeChip.enqueue(edit self, take frame: List<u8>) {
  if @queue.size < 64 { @queue.push_back(sealed(frame)) }
}

fn FakeChip.latch(edit self, now: Micros) {
  @latched_timer = u32.wrap(@first_tick + @ticks_at(now))
  @latched_count = @queue.size
  @readable = @queue.size
}

fn FakeChip.status(self) -> List<u8> {
  sealed(concat([@latched_timer.le_bytes(), [u8(@latched_count)]]))
}

fn FakeChip.sample(edit self) -> List<u8>? {
  if @readable == 0 { panic("the driver read more samples than were latched") }
  mishap = @mishap.take()
  if mishap == :never_read { return none }
  @readable -= 1
  var frame = @queue.pop_front() else panic("a latched sample is queued")
  if mishap == :read_and_lost { return none }
  if mishap == :bit_flipped { frame[5] ^= 0x20 }
  frame
}

fn sealed(take frame: List<u8>) -> List<u8> {
  frame.put_le16(u16.wrap(modbus.update_portable(0xffff, frame)))
  frame
}

fn whole(x: F64) -> Int {
  x.round().to_int() else panic("the ride's numbers are finite")
}

pub type Crank {
  pub readonly now: Micros = 0,
  flaws: Flaws,
  gauge: Gauge,
  rng: random.Rng,
  chips: [FakeChip; 2],
}

// Both timers start a few seconds before they wrap.
pub fn Crank.new(flaws: Flaws = Flaws {}, seed: Int = 1, gauge: Gauge = Gauge {}) -> Crank {
  strain = FakeChip {
    ticks_per_micro: 0.0512 * (1.0 + flaws.strain_clock_error),
    ticks_per_sample: 256,
    first_tick: -400_000,
  }

  angle = FakeChip {
    ticks_per_micro: 0.032768 * (1.0 + flaws.angle_clock_error),
    ticks_per_sample: 128,
    first_tick: -500_000,
  }

  Crank { flaws, gauge, rng: random.new(seed), chips: [strain, angle] }
}

// Lets time pass, while the chips sample `ride`, which is given the seconds since the start.
pub fn Crank.run(edit self, micros: Micros, ride: fn(F64) -> Truth) {
  @now += micros
  while @chips[0].due(@now) is some((stamp, seconds)) {
    frame = @strain_frame(stamp, ride(seconds))
    @chips[0].enqueue(frame)
  }

  while @chips[1].due(@now) is some((stamp, seconds)) {
    steps = whole(ride(seconds).turns * 16_384.0 + @noise(@flaws.angle_noise))
    @chips[1].enqueue(concat([stamp.le_bytes(), u16(steps.floor_mod(16_384)).le_bytes()]))
  }
}

fn Crank.noise(edit self, size: F64) -> F64 { (@rng.float() * 2.0 - 1.0) * size }

fn Crank.strain_frame(edit self, stamp: u32, truth: Truth) -> List<u8> {
  drift = @flaws.zero_error + @flaws.zero_slope * (truth.celsius - 20.0)
  felt = truth.torque + drift + @noise(@flaws.torque_noise)
  counts = @gauge.factory_zero + whole(felt * 1e6 / F64(@gauge.micronewton_meters_per_count))

  // Both gauges stick at the ends of their ranges.
  concat([
    stamp.le_bytes(),
    u32.wrap(counts.clamp(-0x80_0000, 0x7f_ffff)).le_bytes()[..3],
    u16.wrap(whole(truth.axial_force * 10.0).clamp(-0x8000, 0x7fff)).le_bytes(),
    u16.wrap(whole(truth.celsius * 100.0)).le_bytes(),
  ])
}

pub fn Crank.spoil_next_sample(edit self, chip: Chip, mishap: Mishap) {
  @chips[Int(chip)].mishap = mishap
}

// A chip that's disconnected goes on sampling, but every read of it fails.
pub fn Crank.set_connected(edit self, chip: Chip, is_connected: Bool) {
  @chips[Int(chip)].is_connected = is_connected
}

// As after a brownout, the chip's timer starts again from 0 and its queue is empty.
pub fn Crank.reset(edit self, chip: Chip) {
  edit fake = @chips[Int(chip)]
  fake.first_tick = -fake.ticks_at(@now)
  fake.queue = Deque()
  fake.readable = 0
}

pub Crank is Board {
  fn latch(edit self) -> Micros {
    for edit fake in @chips { fake.latch(@now) }
    @now
  }

  fn read(edit self, chip: Chip, register: Register, edit frame: [u8]) -> Board.read {
    edit fake = @chips[Int(chip)]
    if not fake.is_connected { return :failed }
    answer = match register {
      :status => fake.status()
      :sample => fake.sample() else return :failed
    }

    if frame.size != answer.size { panic("the driver read a frame of the wrong size") }
    frame.copy_from(answer)
    :done
  }
}
