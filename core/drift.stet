// What's known of the gauge's zero, and of how it moves with temperature.
import ./units { Micros }

// The gauge's zero never strays further than this from the factory's, in millinewton-meters.
pub const max_drift = 5000
pub type Drift = i32 where -max_drift <= it <= max_drift

// Hundredths of a degree Celsius, over the chip's working range.
pub type Temperature = i16 where -4000 <= it <= 12_500

// How far the zero moves with temperature, in micronewton-meters per degree.
const max_slope = 100_000
pub type Slope = i32 where -max_slope <= it <= max_slope

const factory_temperature = 2000

// Over fewer degrees than this, a small error in a zero would make a large one in the slope.
const least_span = 500

// Temperature aside, the zero moves by no more than half a newton-meter between two rests, and by
// another millinewton-meter every 1.2 seconds, which is 3 N·m an hour.
const max_scatter = 500
const creep_time = 1_200_000

// What the gauge read during a rest, in millinewton-meters from its factory zero.
pub data Zero { time: Micros, raw_torque: Drift, temperature: Temperature }

data Rests { latest: Zero, coldest: Zero, warmest: Zero }

pub type Correction { pub readonly slope: Slope, rests: Rests? = none }

pub fn Correction.new(slope: Slope) -> Correction { Correction { slope } }

pub fn Correction.zero(self) -> Zero? { @rests?.latest }

// What the gauge would read with no load. Until there has been a rest, it goes by the factory zero.
pub fn Correction.offset_at(self, temperature: Temperature) -> Int {
  claim -21_500 <= result <= 21_500
  claim if @zero() is some(latest) and latest.temperature == temperature {
    result == latest.raw_torque
  }

  zero = @zero() else Zero { time: 0, raw_torque: 0, temperature: factory_temperature }
  zero.raw_torque + Int(@slope) * (Int(temperature) - zero.temperature) / 100_000
}

// Whether the gauge could have got from one zero to the other by itself. If not, something light
// and steady is pressing on the pedal. The allowance grows with time, so that a wrong zero can't
// shut the right ones out for good.
fn could_drift(from: Zero, to: Zero) -> Bool {
  by_warming = (Int(to.temperature) - from.temperature).abs() * max_slope / 100_000
  by_creep = max(to.time - from.time, 0) / creep_time  // The host's clock may have been set back.
  (to.raw_torque - from.raw_torque).abs() <= max_scatter + by_warming + by_creep
}

// Takes a rest's reading as the new zero, unless the gauge couldn't have drifted that far.
pub fn Correction.learn(edit self, zero: Zero) {
  claim @zero() == zero or self == old self
  claim if (old self).zero() is none { @zero() == zero }

  // Something that's put on the pedal within a minute of a zero, and weighs on it by 0.55 N·m more
  // than the temperature could explain, changes nothing.
  claim if (old self).zero() is some(last) and zero.time - last.time <= 60_000_000 {
    (zero.raw_torque - last.raw_torque).abs()
        <= 550 + (Int(zero.temperature) - last.temperature).abs()
      or self == old self
  }

  var rests = @rests else Rests { latest: zero, coldest: zero, warmest: zero }
  if not could_drift(rests.latest, zero) { return }

  rests.latest = zero
  if zero.temperature <= rests.coldest.temperature { rests.coldest = zero }
  if zero.temperature >= rests.warmest.temperature { rests.warmest = zero }

  span = Int(rests.warmest.temperature) - rests.coldest.temperature
  if span >= least_span {
    rise = Int(rests.warmest.raw_torque) - rests.coldest.raw_torque
    if Slope.of(rise * 100_000 / span) is some(slope) {
      @slope = slope
    } else {
      // No gauge is that steep, so one of the two was wrong. Start again from the newest.
      rests = Rests { latest: zero, coldest: zero, warmest: zero }
    }
  }

  @rests = rests
}
