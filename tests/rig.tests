// The rig for every test of the whole meter. It uses the package as any other program would.
import crank { Calibration, Course, Effort, Fault, Meter, Session, Slope, Split, Stroke, Timed }
import crc
import crank/board { Board, Chip, Micros, Register }
import crank/simulator { Crank, Flaws, Gauge, Truth }

pub const label = Calibration {
  factory_zero: simulator.factory_zero,
  micronewton_meters_per_count: simulator.micronewton_meters_per_count,
}

pub const half_laps = Course { rollout: 8000, split_length: 125_000, splits: 2 }

pub type PartsPerMillion = Int where -20_000 <= it <= 20_000

pub fn clock_errors(strain: PartsPerMillion, angle: PartsPerMillion) -> Flaws {
  Flaws { strain_clock_error: F64(strain) / 1e6, angle_clock_error: F64(angle) / 1e6 }
}

// A meter on a simulated crank, with all that it has handed over. `Rig {}` is yet to be polled.
pub data Rig {
  bike: Crank = Crank(),
  meter: Meter = Meter(label),
  host: Host = Host {},
  interval: Size = 50_000,  // between polls, in microseconds
  may_fail: Bool = false,   // unless this is set, a poll that fails ends the test
  faults: List<Fault> = [],
  strokes: List<Stroke> = [],
  times: Times = Times {},
}

// What comes between the meter and the chips. Its clock is this far ahead of the true time.
pub data Host { ahead: Int = 0, stalled: Stalled? = none }

// A chip which answers, but has stopped queuing samples. Its timer may be stuck too.
pub data Stalled { chip: Chip, stuck_at: u32? = none }

const modbus = crc.Crc.of(0xa001)

Host is Board {
  fn latch(self) -> Micros { Board.latch() + @ahead }

  fn read(self, chip: Chip, register: Register, edit frame: [u8]) -> Board.read {
    answer = Board.read(chip, register, edit frame)
    if @stalled is some(stalled) and chip == stalled.chip and register == :status {
      if stalled.stuck_at is some(timer) { frame[..4].copy_from(timer.le_bytes()) }
      frame[4] = 0
      check = u16.wrap(modbus.update_portable(0xffff, frame[..5]))
      frame[5..].copy_from(check.le_bytes())
    }

    answer
  }
}

pub data Times { splits: List<Split> = [], efforts: List<Effort> = [] }

fn Times.add(edit self, timed: Timed) {
  pending = @splits.size - @efforts.sum(effort => Int(effort.splits))
  match timed {
    :split(split) if split.number == pending + 1 => @splits.push(split)
    :effort(effort) if effort.splits == pending => @efforts.push(effort)
    else => panic("splits come in order, and their effort after them")
  }
}

// Makes a rig, and polls it at 0 seconds.
pub fn Rig.new(
  flaws: Flaws = Flaws {},
  seed: Int = 1,
  calibration: Calibration = label,
  slope: Slope = 0,
  course: Course? = none,
  ahead: Int = 0,
  interval: Size = 50_000,
  may_fail: Bool = false,
) -> Rig {
  gauge = Gauge {
    factory_zero: calibration.factory_zero,
    micronewton_meters_per_count: calibration.micronewton_meters_per_count,
  }

  var meter = Meter(calibration, slope)
  if course is not none { meter.set_course(course) }
  var rig = Rig { bike: Crank(flaws, seed, gauge), meter, host: Host { ahead }, interval, may_fail }
  rig.poll()
  rig
}

pub fn Rig.poll(edit self) {
  with Board = edit @bike {
    with Board = @host {
      @meter.poll(stroke => @strokes.push(stroke), timed => @times.add(timed)) catch fault {
        @faults.push(fault)
      }
    }
  }

  if not @may_fail { expect @faults == [] }
}

pub fn Rig.seconds(self) -> F64 { F64(@bike.now) / 1e6 }

// Polls at the rig's usual interval, unless it's given another.
pub fn Rig.run_until(edit self, seconds: F64, ride: fn(F64) -> Truth, interval: Size? = none) {
  while @seconds() < seconds {
    @bike.run(interval else @interval, ride)
    @poll()
  }
}

// Every strain sample is damaged until this moment, and so is the next one.
pub fn Rig.run_unreadable_until(edit self, seconds: F64, ride: fn(F64) -> Truth) {
  while @seconds() < seconds {
    @bike.spoil_next_sample(:strain, :bit_flipped)
    @bike.run(2000, ride)
    @poll()
  }
}

pub fn Rig.finish(edit self) -> Session {
  @meter.finish(stroke => @strokes.push(stroke), timed => @times.add(timed))
}

pub fn Rig.finish_at(edit self, seconds: F64, ride: fn(F64) -> Truth) -> Session {
  @run_until(seconds, ride)
  @finish()
}

// These two are about the only effort, whose end is right to 5 ms and to 0.1 m.
pub fn Rig.has_finished_at(self, time: Micros, is_complete: Bool) -> Bool {
  @times.efforts is [effort]
    and (effort.ending, effort.is_complete) == (:finished, is_complete)
    and is_near(effort.ended_at, time, 5000)
}

pub fn Rig.has_lost_signal_at(self, time: Micros, millimeters: Int) -> Bool {
  @times.efforts is [effort]
    and effort.ending == :signal_lost
    and is_near(effort.ended_at, time, 5000)
    and is_near(effort.millimeters, millimeters, 100)
}

pub fn is_near(value: Int, target: Int, tolerance: Int) -> Bool {
  (value - target).abs() <= tolerance
}
