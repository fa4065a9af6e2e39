// Times the meter on three hours of riding, with no course and then as one long effort. The chips'
// answers are recorded first, so that the time is the meter's and not the simulator's.
import math { tau }
import ../board { Board, Chip, Micros, Register }
import ../crank { Calibration, Course, Meter, Session, Timed }
import ../simulator { Crank, Truth }

const poll_interval = 50_000
const polls = 3 * 3600 * 20

const label = Calibration {
  factory_zero: simulator.factory_zero,
  micronewton_meters_per_count: simulator.micronewton_meters_per_count,
}

const long_course = Course { rollout: 12_000, split_length: 259_000, splits: 1000 }

type Recorder { bytes: List<u8> = [] }

Recorder is Board {
  forward latch

  fn read(edit self, chip: Chip, register: Register, edit frame: [u8]) -> Board.read {
    answer = Board.read(chip, register, edit frame)
    @bytes.extend(frame)
    answer
  }
}

type Player { bytes: List<u8>, at: Size = 0, now: Micros = 0 }

Player is Board {
  fn latch(edit self) -> Micros {
    @now += poll_interval
    @now
  }

  fn read(edit self, _chip: Chip, _register: Register, edit frame: [u8]) -> Board.read {
    frame.copy_from(@bytes[@at..@at + frame.size])
    @at += frame.size
    :done
  }
}

// After a second's rest, 120 rpm at 25 N·m, which is 314.159 W.
fn ride(seconds: F64) -> Truth {
  Truth { turns: 2.0 * max(seconds - 1.0, 0.0), torque: 25.0 + 20.0 * (4.0 * tau * seconds).cos() }
}

fn record() -> List<u8> {
  var bike = Crank(), meter = Meter(label), recorder = Recorder {}
  for _ in 0..polls {
    bike.run(poll_interval, ride)
    with Board = edit bike {
      with Board = edit recorder {
        meter.poll(_ => {})
      }
    }
  }

  recorder.bytes
}

fn print_effort(timed: Timed) {
  if timed is :effort(effort) {
    Console.print(
      "{effort.millimeters / 1000} m in {effort.splits} splits, at {effort.milliwatts()} mW"
    )
  }
}

fn play(take bytes: List<u8>, course: Course?) -> Session {
  var meter = Meter(label)
  meter.set_course(course)
  with Board = (Player { bytes }) {
    for _ in 0..polls {
      meter.poll(_ => {}, print_effort)
    }
  }

  meter.finish(_ => {}, print_effort)
}

fn measure(course: Course?) {
  bytes = record()
  megabytes = bytes.size / 1_000_000
  start = Clock.monotonic()
  session = play(bytes, course)
  Console.print("{megabytes} MB of frames in {Clock.monotonic() - start}")
  Console.print("{session.strokes} strokes, of which {session.incomplete_strokes} were incomplete")
  Console.print("{session.microjoules / 1_000_000} J")
}

fn main() {
  measure(none)
  measure(long_course)
}
