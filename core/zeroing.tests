// Feeds readings to a Zeroing at 200 a second.
type Bench { zeroing: Zeroing = Zeroing(0), time: Micros = 0 }

fn unloaded(raw_torque: RawTorque) -> Reading {
  Reading {
    time: 0,
    angle: 12_000,
    raw_torque,
    axial_force: 0,
    temperature: 2000,
    follows_loss: false,
  }
}

fn Bench.hold(edit self, readings: Int, reading: Reading) {
  for _ in 0..readings {
    @time += 5000
    @zeroing.observe(Reading { ..reading, time: @time })
  }
}

fn Bench.zero(self) -> Drift? { @zeroing.correction.zero()?.raw_torque }

test "four seconds of rest give a zero, which is their mean" {
  var bench = Bench {}
  bench.hold(400, unloaded(1900))
  bench.hold(399, unloaded(2100))
  expect bench.zero() is none and bench.zeroing.torque(unloaded(12_000)) == 12_000
  bench.hold(1, unloaded(2100))
  expect bench.zero() == 2000 and bench.zeroing.torque(unloaded(12_000)) == 10_000
}

test "a perfectly steady press at the gate never zeroes it" {
  var bench = Bench {}
  bench.hold(12_000, unloaded(each(5001, -5001, 20_000, 250_000, -250_000)))
  expect bench.zero() is none
}

test "nor does standing on a crank that points straight up or down" {
  var bench = Bench {}
  bench.hold(12_000, Reading { ..unloaded(300), axial_force: each(151, -151, 7000, -7000) })
  expect bench.zero() is none
}

test "nor does a light touch that trembles" {
  var bench = Bench {}
  for _ in 0..100 {
    bench.hold(60, unloaded(2000))
    bench.hold(60, unloaded(2201))
  }

  expect bench.zero() is none
}

test "nor does a crank that creeps round with no load" {
  var bench = Bench {}
  for angle in 0..1000 { bench.hold(16, Reading { ..unloaded(0), angle: u16(angle) }) }
  expect bench.zero() is none
}

test "one bad moment starts the wait again" {
  var bench = Bench {}
  bench.hold(799, unloaded(1000))
  bench.hold(
    1,
    each(
      unloaded(90_000),
      unloaded(1201),
      Reading { ..unloaded(1000), angle: 12_046 },
      Reading { ..unloaded(1000), angle: 11_954 },
      Reading { ..unloaded(1000), axial_force: 151 },
      Reading { ..unloaded(1000), follows_loss: true },
    ),
  )
  bench.hold(798, unloaded(1000))
  expect bench.zero() is none
  bench.hold(2, unloaded(1000))
  expect bench.zero() == 1000
}

test "a rest may be at the very limit of each of its rules, in either direction" {
  sign: i16 = each(1, -1)
  first = Reading { ..unloaded(4800 * i32(sign)), axial_force: 150 * sign }
  var bench = Bench {}
  bench.hold(400, first)
  bench.hold(400, Reading { ..first, raw_torque: 5000 * i32(sign), angle: u16(12_000 + 45 * sign) })
  expect bench.zero() == 4900 * i32(sign)
}

test "a crank that rests across the top of the turn is still" {
  var bench = Bench {}
  for _ in 0..400 {
    bench.hold(1, Reading { ..unloaded(-5000), angle: 65_532 })
    bench.hold(1, Reading { ..unloaded(-5000), angle: 4 })
  }

  expect bench.zero() == -5000
}

test "a load that grows slowly can't drag the zero past what the gauge can drift" {
  var bench = Bench {}
  for load in 0..2000 { bench.hold(100, unloaded(i32(load) * 10)) }
  expect bench.zero() is some(zero) and zero <= 5000
}

// After this many readings, the host's clock is set to any time in a day.
data Setting { after: Int where 0 <= it <= 2000, time: Int where 0 <= it <= 86_400_000_000 }
type Settings = List<Setting> where it.size <= 4
type Excess = Int where 1 <= it <= 50

test "a wrong zero gives way at 3 N·m an hour, however the host's clock is set meanwhile" (
  first_time: u32,
  excess: Excess,
  settings: Settings,
) {
  var bench = Bench { time: first_time }, readings = 0, has_gone_forward = false
  bench.hold(800, unloaded(i32(500 + excess)))
  for setting in settings {
    bench.hold(setting.after, unloaded(0))
    readings += setting.after
    if setting.time > bench.time { has_gone_forward = true }
    bench.time = setting.time
  }

  // Each millinewton-meter takes 240 readings. A clock that jumps forward looks like a long sleep.
  due = 240 * excess
  if readings < due and not has_gone_forward {
    bench.hold(due - 1 - readings, unloaded(0))
    readings = due - 1
    expect bench.zero() == i32(500 + excess)
  }

  // The chip's timer may be 2% off, and the rest that's under way has to end.
  bench.hold(max(due + due / 40 + 800 - readings, 0), unloaded(0))
  expect bench.zero() == 0
}

test "rests at two temperatures correct the torque at a third" {
  var bench = Bench {}
  bench.hold(800, Reading { ..unloaded(1000), temperature: 1500 })
  bench.hold(800, Reading { ..unloaded(1800), temperature: 2500 })
  expect bench.zeroing.torque(Reading { ..unloaded(52_600), temperature: 3500 }) == 50_000
}

// A rest, in half degrees from the one before. The temperature is in whole degrees.
data Parking {
  half_degrees: Int where -30 <= it <= 30,
  is_opposite: Bool,
  celsius: Int where 12 <= it <= 28,
  error: Int where -20 <= it <= 20,
}

type Parkings = List<Parking> where it.size <= 8

test "the slope is from the coldest and warmest rests of the latest search to span 5 degrees" (
  saved: Slope,
  position: Angle,
  parkings: Parkings,
) {
  var bench = Bench { zeroing: Zeroing(saved) }, search = List<Reading>()
  var angle = position, slope = Int(saved)
  for parking in parkings {
    angle = u16.wrap(angle + 91 * parking.half_degrees + 32_768 * Int(parking.is_opposite))
    weight = if angle < 32_768 { 220 } else { -220 }
    rest = Reading {
      ..unloaded(i32(weight + 40 * parking.celsius + parking.error)),
      angle,
      temperature: i16(100 * parking.celsius),
    }

    bench.hold(800, rest)
    expect bench.zero() == rest.raw_torque

    if search.first() is some(first) and turned(first.angle, angle).abs() * 360 > 5 * 65_536 {
      search.clear()
    }

    search.push(rest)
    coldest = search.reversed().sorted_by(reading => reading.temperature)[0]
    warmest = search.reversed().sorted_by(reading => -reading.temperature)[0]
    span = Int(warmest.temperature) - coldest.temperature
    rise = Int(warmest.raw_torque) - coldest.raw_torque
    if span >= 500 and rise.abs() > span + 10 {
      search = [rest]
    } else if span >= 500 {
      slope = (rise * 100_000 / span).clamp(-100_000, 100_000)
    }

    expect bench.zeroing.correction.slope == slope
  }
}

test "warming up under load teaches it nothing" {
  var bench = Bench {}
  bench.hold(800, unloaded(1000))
  before = bench.zeroing.correction
  for degrees in 20..40 {
    bench.hold(800, Reading { ..unloaded(9000), temperature: i16(degrees * 100) })
  }

  expect bench.zeroing.correction == before
}

test "a request takes the mean of its next 200 readings, with the time of the last" {
  var bench = Bench {}
  bench.hold(800, unloaded(-5000))
  bench.zeroing.request_zero()
  bench.hold(150, Reading { ..unloaded(4800), temperature: 2100 })
  bench.hold(49, Reading { ..unloaded(5000), temperature: 2500 })
  expect bench.zeroing.zero_request() == :under_way and bench.zero() == -5000
  bench.hold(1, Reading { ..unloaded(5000), temperature: 2500 })
  expect bench.zeroing.zero_request() == :done
  expect bench.zeroing.correction.zero()
    == Zero { time: 5_000_000, raw_torque: 4850, temperature: 2200 }
}

test "one bad moment fails a request, even at its last reading" {
  var bench = Bench {}
  bench.zeroing.request_zero()
  bench.hold(each(1, 199), unloaded(4900))
  bench.hold(
    1,
    each(
      unloaded(5001),
      unloaded(4699),
      Reading { ..unloaded(4900), angle: 12_046 },
      Reading { ..unloaded(4900), axial_force: -151 },
      Reading { ..unloaded(4900), follows_loss: true },
    ),
  )
  expect bench.zeroing.zero_request() == :failed
  bench.hold(500, unloaded(4900))
  expect bench.zeroing.zero_request() == :failed and bench.zero() is none
}

test "a rest that ends with a request gives no zero of its own, and so no slope" {
  var bench = Bench {}
  bench.hold(800, unloaded(0))
  bench.hold(600, Reading { ..unloaded(400), temperature: 3000 })
  bench.zeroing.request_zero()
  bench.hold(200, Reading { ..unloaded(500), temperature: 3000 })
  expect bench.zero() == 500 and bench.zeroing.correction.slope == 0
}

test "the time before a request doesn't loosen its zero's hold on the next" {
  var bench = Bench {}
  bench.hold(12_000, unloaded(9000))
  bench.zeroing.request_zero()
  bench.hold(200, unloaded(0))
  bench.hold(800, unloaded(510))
  expect bench.zero() == 0
}

// A slow model, which keeps each reading of a request or a rest. When a request is done, it knows
// just what a new meter would, given the slope and that one zero.
type Model {
  correction: Correction,
  status: ZeroRequest = :none_made,
  requested: List<Reading> = [],
  resting: List<Reading> = [],
  readings_since_zero: Size = 0,
}

// Whether the last of these readings is fit to zero by, given that the others are.
fn ends_quietly(readings: [Reading]) -> Bool {
  last = readings[readings.size - 1]
  last.raw_torque.abs() <= 5000
    and last.axial_force.abs() <= 150
    and (readings.size == 1 or not last.follows_loss)
    and turned(readings[0].angle, last.angle).abs() <= 45
    and readings.all(other => (other.raw_torque - last.raw_torque).abs() <= 200)
}

fn mean_of(readings: [Reading]) -> Zero {
  Zero {
    time: readings[readings.size - 1].time,
    raw_torque: i32(readings.sum(reading => Int(reading.raw_torque)) / readings.size),
    temperature: i16(readings.sum(reading => Int(reading.temperature)) / readings.size),
  }
}

fn Model.observe(edit self, reading: Reading) {
  @readings_since_zero += 1
  @resting.push(reading)
  if @resting.size > 800 or not ends_quietly(@resting) { @resting = [reading] }
  if not ends_quietly(@resting) { @resting = [] }

  before = @correction
  if @status == :under_way {
    @requested.push(reading)
    if not ends_quietly(@requested) {
      @status = :failed
    } else if @requested.size == 200 {
      @status = :done
      @correction = Correction(before.slope)
      @correction.learn(mean_of(@requested), 0, reading.angle)
    }
  }

  if @correction == before and @resting.size == 800 {
    @correction.learn(mean_of(@resting), 4900 * @readings_since_zero, reading.angle)
  }

  if @correction != before { @readings_since_zero = 0 }
}

// Spells last a whole number of half seconds, so that ties are common.
data Spell {
  half_seconds: HalfSeconds,
  load: Int where -13 <= it <= 13,  // in 0.4 N·m
  celsius: Int where 15 <= it <= 30,
  is_parked_elsewhere: Bool,
}

type HalfSeconds = Int where 0 <= it <= 10
type Happening = request | spell(Spell) | same_again(HalfSeconds) | loss | missed_sample
type Happenings = List<Happening> where it.size <= 16

test "requests and rests give what a slow model does" (saved: Slope, happenings: Happenings) {
  var bench = Bench { zeroing: Zeroing(saved) }, model = Model { correction: Correction(saved) }
  var reading = unloaded(0)
  for happening in happenings {
    var count = 0
    match happening {
      :request => {
        bench.zeroing.request_zero()
        model = Model { ..model, status: :under_way, requested: [] }
      }
      :spell(spell) => {
        count = 100 * spell.half_seconds
        reading = Reading {
          ..unloaded(i32(400 * spell.load)),
          angle: if spell.is_parked_elsewhere { 30_000 } else { 12_000 },
          temperature: i16(100 * spell.celsius),
        }
      }
      :same_again(half_seconds) => count = 100 * half_seconds
      :loss => reading.follows_loss = true
      :missed_sample => {
        bench.zeroing.fail_request()
        if model.status == :under_way { model.status = :failed }
      }
    }

    for i in 0..count {
      noisy = Reading { ..reading, raw_torque: i32(reading.raw_torque + i * 37 % 61) }
      bench.hold(1, noisy)
      model.observe(Reading { ..noisy, time: bench.time })
      reading.follows_loss = false
      expect bench.zeroing.correction == model.correction
      expect bench.zeroing.zero_request() == model.status
    }
  }
}
