// A meter on a simulated crank, for tests that need a seed or a host whose clock is wrong.
import crank { Calibration, Course, Effort, Fault, Meter, Session, Stroke, Timed }
import crank/board { Board, Micros }
import crank/simulator { Crank, Flaws, Truth }

const label = Calibration {
  factory_zero: simulator.factory_zero,
  micronewton_meters_per_count: simulator.micronewton_meters_per_count,
}

// The meter, with all that it has handed over.
pub data Rig {
  bike: Crank,
  meter: Meter,
  ahead: Int = 0,  // how far the host's clock is from the true time
  strokes: List<Stroke> = [],
  efforts: List<Effort> = [],
  faults: List<Fault> = [],
}

type Host { ahead: Int }

Host is Board {
  forward read

  fn latch(self) -> Micros { Board.latch() + @ahead }
}

// The course is a lap of 250 m, in two halves.
pub fn Rig.new(seed: Int = 1, flaws: Flaws = Flaws {}, ahead: Int = 0) -> Rig {
  var rig = Rig { bike: Crank(flaws, seed), meter: Meter(label), ahead }
  rig.meter.set_course(Course { rollout: 8000, split_length: 125_000, splits: 2 })
  rig.poll()
  rig
}

fn keep_effort(edit efforts: List<Effort>, timed: Timed) {
  if timed is :effort(effort) { efforts.push(effort) }
}

pub fn Rig.poll(edit self) {
  with Board = edit @bike {
    with Board = (Host { ahead: @ahead }) {
      @meter.poll(
        stroke => @strokes.push(stroke),
        timed => keep_effort(edit @efforts, timed),
      ) catch fault {
        @faults.push(fault)
      }
    }
  }
}

pub fn Rig.seconds(self) -> F64 { F64(@bike.now) / 1e6 }

pub fn Rig.run_until(edit self, seconds: F64, ride: fn(F64) -> Truth, interval: Size = 50_000) {
  while @seconds() < seconds {
    @bike.run(interval, ride)
    @poll()
  }
}

pub fn Rig.finish(edit self) -> Session {
  @meter.finish(stroke => @strokes.push(stroke), timed => keep_effort(edit @efforts, timed))
}

pub fn is_near(value: Int, target: Int, tolerance: Int) -> Bool {
  (value - target).abs() <= tolerance
}
