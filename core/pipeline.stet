// Takes both chips' samples in the order of their times, and passes them through pairing and
// zeroing to make strokes.
import ./clocks { Timing }
import ./drift { Slope }
import ./frames { AngleFrame, StrainFrame }
import ./gauge { Calibration }
import ./pairing { Pairing }
import ./strokes { Session, Stroke, Strokes }
import ./units { Micros, Point }
import ./zeroing { Zeroing }

pub type Pipeline {
  pub readonly calibration: Calibration,
  pairing: Pairing = Pairing(),
  pub readonly zeroing: Zeroing,
  pub readonly strokes: Strokes = Strokes(),
}

pub fn Pipeline.new(calibration: Calibration, slope: Slope) -> Pipeline {
  Pipeline { calibration, zeroing: Zeroing(slope) }
}

pub fn Pipeline.add_strain(edit self, timing: Timing, frame: StrainFrame) {
  @pairing.add_strain(timing, gauge.convert(@calibration, frame))
}

// Returns the stroke that this sample ends, if any.
pub fn Pipeline.add_angle(edit self, timing: Timing, frame: AngleFrame) -> Stroke? {
  reading = try @pairing.add_angle(timing, frame.angle)
  @zeroing.observe(reading)
  point = Point { time: reading.time, angle: reading.angle, torque: @zeroing.torque(reading) }
  @strokes.add(point, reading.follows_loss)
}

pub fn Pipeline.finish(edit self, now: Micros) -> (Stroke?, Session) { @strokes.finish(now) }
