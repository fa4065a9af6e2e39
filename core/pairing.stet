// Pairs each strain sample with the crank's angle at the moment that it was taken.
//
// Samples of both kinds have to be added in the order of their times. The angle sensor is the
// faster, so unless one goes missing, only one strain sample is ever waiting for its next angle.
import ./clocks { Timing }
import ./drift { Temperature }
import ./units { Angle, Micros, turned }
import ./zeroing { RawTorque, Reading }

// Angle samples are 3.9 ms apart, give or take the jitter of the latches that they were placed by.
const widest_spacing = 10_000

pub data Strain { raw_torque: RawTorque, axial_force: i16, temperature: Temperature }

pub data TimedStrain { time: Micros, strain: Strain }
pub data TimedAngle { time: Micros, angle: Angle }

// Returns the angle at a moment between two samples, or none if it isn't between them.
fn angle_at(time: Micros, before: TimedAngle, after: TimedAngle) -> Angle? {
  spec step = turned(before.angle, after.angle)

  claim if result is some(angle) { min(step, 0) <= turned(before.angle, angle) <= max(step, 0) }

  spacing = after.time - before.time
  if not (before.time <= time <= after.time and 0 < spacing <= widest_spacing) { return none }
  before.angle +% u16.wrap(turned(before.angle, after.angle) * (time - before.time) / spacing)
}

pub type Pairing {
  pub readonly waiting: TimedStrain? = none,
  pub readonly last_angle: TimedAngle? = none,
  pub readonly has_lost: Bool = false,  // a sample has gone missing since the last reading
}

pub fn Pairing.new() -> Pairing { Pairing {} }

pub fn Pairing.add_strain(edit self, timing: Timing, strain: Strain) {
  if timing.follows_loss or @waiting is not none { @has_lost = true }
  @waiting = TimedStrain { time: timing.time, strain }
}

// Returns the reading that this angle completes, if a strain sample was waiting for it.
pub fn Pairing.add_angle(edit self, timing: Timing, angle: Angle) -> Reading? {
  claim if result is some(reading) { 0 <= timing.time - reading.time <= 10_000 }

  after = TimedAngle { time: timing.time, angle }
  previous = replace(edit @last_angle, after)
  if timing.follows_loss { @has_lost = true }
  TimedStrain { time, strain } = try @waiting.take()

  // A strain sample is dropped, and not paired by a guess, if an angle beside it is missing. So
  // whatever was lost lies between two readings, and is charged to the right stroke.
  if not timing.follows_loss
      and previous is some(before)
      and angle_at(time, before, after) is some(paired) {
    return Reading {
      time,
      angle: paired,
      raw_torque: strain.raw_torque,
      axial_force: strain.axial_force,
      temperature: strain.temperature,
      follows_loss: replace(edit @has_lost, false),
    }
  }

  @has_lost = true
  none
}
