// What's known of the gauge's zero, and of how it moves with temperature.
import ./units { Angle, Micros, full_turn, turned }

// The gauge's zero never strays further than this from the factory's, in millinewton-meters.
pub const max_drift = 5000
pub type Drift = i32 where -max_drift <= it <= max_drift

// Hundredths of a degree Celsius, over the chip's working range.
pub type Temperature = i16 where -4000 <= it <= 12_500

// How far the zero moves with temperature, in micronewton-meters per degree.
const max_slope = 100_000
pub type Slope = i32 where -max_slope <= it <= max_slope

const factory_temperature = 2000

// Over fewer degrees than this, a small error in a zero would make a large one in the slope.
const least_span = 500

// The pedal's weight reads differently at each crank angle, and would pass for drift. So a slope is
// only taken between rests that are this close to the angle of the first.
const search_angle = 5 * full_turn / 360

// The chip's noise may add this many millinewton-meters to the difference between two zeros.
const max_noise = 10

// Temperature aside, the zero moves by no more than half a newton-meter between any two rests, and
// by another millinewton-meter every 1.2 seconds, which is 3 N·m an hour.
const max_scatter = 500
const micros_per_unit_of_drift = 1_200_000

// What the gauge read during a rest, in millinewton-meters from its factory zero.
pub data Zero { time: Micros, raw_torque: Drift, temperature: Temperature }

// The zeros that are close enough to every one so far, at the latest one's time and temperature.
// Going by the latest alone would let a growing load lead the zero away, a step at a time.
data Band { lowest: i16, highest: i16 }

// A point on the line of the zero against temperature.
pub data Extreme { raw_torque: Drift, temperature: Temperature }

// The coldest and warmest of a series of rests, and the crank's angle at the first of them.
pub data Search { angle: Angle, coldest: Extreme, warmest: Extreme }

data Rests { latest: Zero, band: Band, search: Search }

pub type Correction { pub readonly slope: Slope, rests: Rests? = none }

pub fn Correction.new(slope: Slope) -> Correction { Correction { slope } }

pub fn Correction.zero(self) -> Zero? { @rests?.latest }

// What the gauge would read with no load. Until there has been a rest, it goes by the factory zero.
pub fn Correction.offset_at(self, temperature: Temperature) -> Int {
  claim -21_500 <= result <= 21_500
  claim if @zero() is some(latest) and latest.temperature == temperature {
    result == latest.raw_torque
  }

  zero = @zero() else Zero { time: 0, raw_torque: 0, temperature: factory_temperature }
  zero.raw_torque + Int(@slope) * (Int(temperature) - zero.temperature) / 100_000
}

// How far the gauge could have moved by itself from one rest to the next. This grows with time, so
// that a wrong zero can't shut the right ones out for good.
fn possible_drift(from: Zero, to: Zero, watched: Micros) -> Size {
  by_warming = (Int(to.temperature) - from.temperature).abs() * max_slope / 100_000
  by_time = max(to.time - from.time, watched) / micros_per_unit_of_drift
  by_warming + by_time
}

fn Band.around(raw_torque: Drift) -> Band {
  Band { lowest: i16(raw_torque - max_scatter), highest: i16(raw_torque + max_scatter) }
}

// Returns the band once it has one more zero, or none if the gauge couldn't have drifted to there.
// In that case, something light and steady is pressing on the pedal.
fn Band.narrowed_by(self, raw_torque: Drift, drift: Size) -> Band? {
  lowest = max(@lowest - drift, raw_torque - max_scatter)
  highest = min(@highest + drift, raw_torque + max_scatter)
  if not (lowest <= raw_torque <= highest) { return none }
  Band { lowest: i16(lowest), highest: i16(highest) }
}

// Takes the reading of a rest at this crank angle as the new zero, unless the gauge couldn't have
// drifted that far. At least `watched` has passed since the last zero, even if the host's clock has
// been set back.
pub fn Correction.learn(edit self, zero: Zero, watched: Micros = 0, angle: Angle = 0) {
  claim @zero() == zero or self == old self
  claim if (old self).zero() is none { @zero() == zero }
  claim @follows_from(old self, watched)
  claim @searches_on_from(old self, angle)

  here = Extreme { raw_torque: zero.raw_torque, temperature: zero.temperature }
  new_search = Search { angle, coldest: here, warmest: here }
  edit rests = @rests else {
    @rests = Rests { latest: zero, band: Band.around(zero.raw_torque), search: new_search }
    return
  }

  drift = possible_drift(rests.latest, zero, watched)
  rests.band = rests.band.narrowed_by(zero.raw_torque, drift) else return
  rests.latest = zero

  edit search = rests.search
  if turned(search.angle, angle).abs() > search_angle { search = new_search }
  if zero.temperature <= search.coldest.temperature { search.coldest = here }
  if zero.temperature >= search.warmest.temperature { search.warmest = here }

  span = Int(search.warmest.temperature) - search.coldest.temperature
  if span >= least_span {
    rise = Int(search.warmest.raw_torque) - search.coldest.raw_torque
    if rise.abs() <= span * max_slope / 100_000 + max_noise {
      @slope = i32((rise * 100_000 / span).clamp(-max_slope, max_slope))
    } else {
      // No gauge is that steep, so one of the two was wrong. Start again from the newest.
      search = new_search
    }
  }
}

// Takes this zero however far it is from the earlier ones, and forgets those. The slope is kept.
pub fn Correction.start_afresh(edit self, zero: Zero, angle: Angle = 0) {
  claim @zero() == zero and @slope == old @slope and @knows_one_zero(angle)

  self = Correction(@slope)
  @learn(zero, angle: angle)
}

// The rest is for proofs, and is never compiled.

// The latest zero and all that the band allows are within `reach` of this torque.
pub spec fn Correction.is_held_to(self, raw_torque: Int, reach: Int) -> Bool {
  @rests is some(rests)
    and raw_torque - reach <= rests.band.lowest <= rests.latest.raw_torque
    and rests.latest.raw_torque <= rests.band.highest <= raw_torque + reach
}

// A new zero holds the next to within 0.5 N·m, and each earlier zero's hold is loosened by no more
// than 0.1 N·m a degree and 3 N·m an hour.
pub spec fn Correction.follows_from(self, before: Correction, watched: Int) -> Bool {
  if self == before { return true }
  to = @zero() else return false
  from = before.zero() else to
  elapsed = max(to.time - from.time, watched)
  drift = (Int(to.temperature) - from.temperature).abs() + elapsed / 1_200_000
  @is_held_to(to.raw_torque, 500) and every torque: Int {
    every reach: Int {
      if before.is_held_to(torque, reach) { @is_held_to(torque, reach + drift) }
    }
  }
}

// It has nothing left of any zero but the latest, which was taken at this crank angle. The next may
// be up to 0.5 N·m either way, and the search is of that one alone.
pub spec fn Correction.knows_one_zero(self, angle: Angle) -> Bool {
  @rests is some(rests)
    and rests.band.lowest == rests.latest.raw_torque - 500
    and rests.band.highest == rests.latest.raw_torque + 500
    and rests.search.angle == angle
    and rests.search.coldest.is_from(rests.latest)
    and rests.search.warmest.is_from(rests.latest)
}

pub spec fn Correction.search(self) -> Search? { @rests?.search }

pub spec fn Extreme.is_from(self, zero: Zero?) -> Bool {
  zero?.raw_torque == @raw_torque and zero?.temperature == @temperature
}

// Each end of the search is the new zero, if that's within 5 degrees of where the search began, or
// else it's as it was. A new slope is between those ends.
pub spec fn Correction.searches_on_from(self, before: Correction, angle: Angle) -> Bool {
  if self == before { return true }
  search = @search() else return false
  is_same = before.search()?.angle == search.angle
  span = Int(search.warmest.temperature) - search.coldest.temperature
  rise = Int(search.warmest.raw_torque) - search.coldest.raw_torque
  turned(search.angle, angle).abs() <= 910
    and (search.coldest.is_from(@zero())
      or (is_same and before.search()?.coldest == search.coldest))
    and (search.warmest.is_from(@zero())
      or (is_same and before.search()?.warmest == search.warmest))
    and (@slope == before.slope
      or (span >= 500 and @slope == min(max(rise * 100_000 / span, -100_000), 100_000)))
}
