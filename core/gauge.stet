// Turns the gauge's counts into torque.
import ./frames { Counts, StrainFrame }
import ./pairing { Strain }

pub type Sensitivity = u16 where 1 <= it <= 1000

// The numbers on the crank's factory label.
pub data Calibration {
  factory_zero: Counts,  // what the gauge read with no load, at 20 degrees Celsius
  micronewton_meters_per_count: Sensitivity,
}

pub fn convert(calibration: Calibration, frame: StrainFrame) -> Strain {
  counts = Int(frame.bending) - calibration.factory_zero
  Strain {
    raw_torque: i32(counts * calibration.micronewton_meters_per_count / 1000),
    axial_force: frame.axial_force,
    temperature: frame.temperature,
  }
}
