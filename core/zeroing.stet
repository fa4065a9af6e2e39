// Decides when it's safe to zero, and learns what the gauge reads with no load on it.
//
// A track bike can't coast, so there's no unloaded moment while it's moving. Nor is it enough that
// the crank is still, since that's how a rider waits at the gate with all their weight on it.
import ./drift { Correction, Drift, Slope, Temperature, Zero, max_drift }
import ./units { Angle, Micros, Torque, turned }

// What the gauge reads, in millinewton-meters from its factory zero, with no correction.
pub type RawTorque = i32 where -20_000_000 <= it <= 20_000_000

// What both sensors said at one moment.
pub data Reading {
  time: Micros,
  angle: Angle,
  raw_torque: RawTorque,
  axial_force: i16,  // along the crank, in tenths of a newton
  temperature: Temperature,
  follows_loss: Bool,  // samples have gone missing since the previous reading
}

// When the crank points straight up or down, a rider's weight hardly bends it, but shows up here.
const max_axial_force = 150

// A rest is 4 seconds of readings in which the crank stays within a quarter of a degree of where it
// began, and the torque varies by less than a foot's tremor.
const rest_readings = 800
const still_angle = 45
const steady_torque = 200

// A zero that's asked for needs only a second of such readings.
const request_readings = 200

// Readings are at least this many microseconds apart, even if the chip's timer is 2% fast.
const reading_time = 4900

// The limit on torque is from the factory's zero. If it were from the learned one, a slowly growing
// load could drag that along with it.
fn could_be_unloaded(reading: Reading) -> Bool {
  -max_drift <= reading.raw_torque <= max_drift
    and -max_axial_force <= reading.axial_force <= max_axial_force
}

// The latest readings that may yet make up a rest.
type Lull {
  readings: i32,
  angle: Angle,
  lowest: Drift,
  highest: Drift,
  torque_sum: i32,
  temperature_sum: i32,
}
  where 1 <= readings <= rest_readings
    and -max_drift * readings <= torque_sum <= max_drift * readings
    and -4000 * readings <= temperature_sum <= 12_500 * readings

fn Lull.of(reading: Reading) -> Lull? {
  if not could_be_unloaded(reading) { return none }
  torque = reading.raw_torque
  Lull {
    readings: 1,
    angle: reading.angle,
    lowest: torque,
    highest: torque,
    torque_sum: torque,
    temperature_sum: reading.temperature,
  }
}

// Returns the lull with one more reading, or none if that reading breaks it.
fn Lull.extended_by(self, reading: Reading) -> Lull? {
  // A rider could have pressed during a loss.
  if @readings == rest_readings or reading.follows_loss { return none }
  if not could_be_unloaded(reading) { return none }
  if turned(@angle, reading.angle).abs() > still_angle { return none }

  lowest = min(@lowest, reading.raw_torque)
  highest = max(@highest, reading.raw_torque)
  if highest - lowest > steady_torque { return none }
  Lull {
    readings: @readings + 1,
    angle: @angle,
    lowest,
    highest,
    torque_sum: @torque_sum + reading.raw_torque,
    temperature_sum: @temperature_sum + reading.temperature,
  }
}

fn Lull.mean(self, time: Micros) -> Zero {
  Zero { time, raw_torque: @torque_sum / @readings, temperature: i16(@temperature_sum / @readings) }
}

// How the latest request for a zero stands.
pub type ZeroRequest = none_made | under_way | done | failed

// A request has a lull of its own, so that one which fails has disturbed nothing.
type Request { status: ZeroRequest = :none_made, lull: Lull? = none }

// Takes the next reading, and returns the zero if that's the last. Being asked doesn't make it safe
// to zero, so the readings have to pass the same tests as a rest's.
fn Request.observe(edit self, reading: Reading) -> Zero? {
  if @status != :under_way { return none }

  // A loss before the first reading may be from before the request. If not, the poll reports it.
  @lull = if @lull is some(earlier) { earlier.extended_by(reading) } else { Lull.of(reading) }
  lull = @lull else {
    @status = :failed
    return none
  }

  if lull.readings < request_readings { return none }
  @status = :done
  lull.mean(reading.time)
}

pub type Zeroing {
  lull: Lull? = none,
  request: Request = Request {},
  pub readonly correction: Correction,
  // the time since the latest zero, by the count of readings and not by the host's clock
  pub readonly watched: Micros = 0,
  // every reading so far, which isn't stored
  pub readonly history: ProofOnly<List<Reading>> = proof_only([]),
  // those that came before the latest request, which aren't stored either
  before_request: ProofOnly<List<Reading>?> = proof_only(none),
}
  claim if @lull is some(lull) { describes(lull, @history) }
  claim if @request.status == :under_way {
    taken = @request.lull?.readings else 0
    taken < 200
      and @asked_at() == @history.size - taken
      and if @request.lull is some(lull) { describes(lull, @history) }
  }

pub fn Zeroing.new(slope: Slope) -> Zeroing { Zeroing { correction: Correction(slope) } }

pub fn Zeroing.request_zero(edit self) {
  @request = Request { status: :under_way }
  @before_request = proof_only(@history)
}

// A request that has already ended stays as it is.
pub fn Zeroing.fail_request(edit self) {
  if @request.status == :under_way { @request.status = :failed }
}

pub fn Zeroing.zero_request(self) -> ZeroRequest { @request.status }

// Takes the next reading, and learns from the request or the rest that it finishes, if any.
pub fn Zeroing.observe(edit self, reading: Reading) {
  claim @history == old @history + [reading] and @asked_at() == (old self).asked_at()
  claim if old @request.status != :under_way { @request.status == old @request.status }
  claim if old @request.status == :under_way { @request.status != :none_made }

  // Neither the zero nor the slope changes, except at the end of a rest or a request.
  claim @correction == old @correction or ends_in_rest(@history, @rest_length(old self))

  // A press of over 5 N·m, or of over 15 N along the crank, rules that out for as long as it takes.
  claim every at in max(0, @history.size - @rest_length(old self))..@history.size {
    if is_pressed(@history[at]) { @correction == old @correction }
  }

  claim if @has_just_answered(old self) {
    @asked_at() == @history.size - 200
      and ends_in_rest(@history, 200)
      and @correction.knows_one_zero(reading.angle)
      and @correction.slope == old @correction.slope
      and @watched == 0
  } else {
    @correction.follows_from(old @correction, old @watched + 4900)
      and @correction.searches_on_from(old @correction, reading.angle)
  }

  claim @watched <= if @correction == old @correction { old @watched + 4900 } else { 0 }

  // A new zero is from those readings.
  claim (@correction == old @correction and not @has_just_answered(old self))
    or (@correction.zero() is some(zero)
      and zero.time == reading.time
      and every at in max(0, @history.size - @rest_length(old self))..@history.size {
        (zero.raw_torque - @history[at].raw_torque).abs() <= 200
      })

  @history = proof_only(@history + [reading])
  @watched = @watched.saturating_add(reading_time)
  @lull = @lull?.extended_by(reading) else Lull.of(reading)
  if @request.observe(reading) is some(zero) {
    @correction.start_afresh(zero, reading.angle)
    @watched = 0
  } else if @lull is some(lull) and lull.readings == rest_readings {
    zero = lull.mean(reading.time)
    @correction.learn(zero, @watched, reading.angle)
    if @correction.zero() == zero { @watched = 0 }
  }
}

// The torque on the crank, corrected for the gauge's zero at the reading's temperature.
pub fn Zeroing.torque(self, reading: Reading) -> Torque {
  i32(reading.raw_torque - @correction.offset_at(reading.temperature))
}

// The claims above are written in these terms. They have their own numbers, so that a slip in the
// code's constants can't change them.

spec fn is_pressed(reading: Reading) -> Bool {
  reading.raw_torque.abs() > 5000 or Int(reading.axial_force).abs() > 150
}

pub spec fn Zeroing.asked_at(self) -> Int? { @before_request?.size }

// A request that was under way has now been done.
pub spec fn Zeroing.has_just_answered(self, before: Zeroing) -> Bool {
  before.zero_request() == :under_way and @zero_request() == :done
}

// The two are the same, apart from their requests.
pub spec fn Zeroing.rests_like(self, other: Zeroing) -> Bool {
  @lull == other.lull and @correction == other.correction and @watched == other.watched
}

// The two are the same, apart from the zeros that they've taken and how long ago that was.
pub spec fn Zeroing.differs_only_in_zeros(self, other: Zeroing) -> Bool {
  @lull == other.lull
    and @request == other.request
    and @correction.slope == other.correction.slope
    and @history == other.history
    and @before_request == other.before_request
}

spec fn Zeroing.rest_length(self, before: Zeroing) -> Int {
  if @has_just_answered(before) { 200 } else { 800 }
}

// The last `length` readings had no losses between them, and were unloaded, still and steady.
pub spec fn ends_in_rest(history: [Reading], length: Int) -> Bool {
  first = history.size - length
  first >= 0 and every at in first..history.size {
    not is_pressed(history[at])
      and (at == first or not history[at].follows_loss)
      and turned(history[first].angle, history[at].angle).abs() <= 45
      and every other in first..history.size {
        history[at].raw_torque - history[other].raw_torque <= 200
      }
  }
}

spec fn describes(lull: Lull, history: [Reading]) -> Bool {
  first = history.size - lull.readings
  first >= 0
    and lull.angle == history[first].angle
    and lull.highest - lull.lowest <= 200
    and lull.lowest * lull.readings <= lull.torque_sum <= lull.highest * lull.readings
    and every at in first..history.size {
      not is_pressed(history[at])
        and (at == first or not history[at].follows_loss)
        and turned(lull.angle, history[at].angle).abs() <= 45
        and lull.lowest <= history[at].raw_torque <= lull.highest
    }
}
