// Feeds readings to a Zeroing at 200 a second.
type Bench { zeroing: Zeroing = Zeroing(0), time: Micros = 0 }

fn unloaded(raw_torque: RawTorque) -> Reading {
  Reading {
    time: 0,
    angle: 12_000,
    raw_torque,
    axial_force: 0,
    temperature: 2000,
    follows_loss: false,
  }
}

fn Bench.hold(edit self, readings: Int, reading: Reading) {
  for _ in 0..readings {
    @time += 5000
    @zeroing.observe(Reading { ..reading, time: @time })
  }
}

fn Bench.zero(self) -> Drift? { @zeroing.correction.zero()?.raw_torque }

test "four seconds of rest give a zero, which is their mean" {
  var bench = Bench {}
  bench.hold(400, unloaded(1900))
  bench.hold(399, unloaded(2100))
  expect bench.zero() is none and bench.zeroing.torque(unloaded(12_000)) == 12_000
  bench.hold(1, unloaded(2100))
  expect bench.zero() == 2000 and bench.zeroing.torque(unloaded(12_000)) == 10_000
}

test "a perfectly steady press at the gate never zeroes it" {
  var bench = Bench {}
  bench.hold(12_000, unloaded(each(5001, -5001, 20_000, 250_000, -250_000)))
  expect bench.zero() is none
}

test "nor does standing on a crank that points straight up or down" {
  var bench = Bench {}
  bench.hold(12_000, Reading { ..unloaded(300), axial_force: each(151, -151, 7000, -7000) })
  expect bench.zero() is none
}

test "nor does a light touch that trembles" {
  var bench = Bench {}
  for _ in 0..100 {
    bench.hold(60, unloaded(2000))
    bench.hold(60, unloaded(2201))
  }

  expect bench.zero() is none
}

test "nor does a crank that creeps round with no load" {
  var bench = Bench {}
  for angle in 0..1000 { bench.hold(16, Reading { ..unloaded(0), angle: u16(angle) }) }
  expect bench.zero() is none
}

test "one bad moment starts the wait again" {
  var bench = Bench {}
  bench.hold(799, unloaded(1000))
  bench.hold(
    1,
    each(
      unloaded(90_000),
      unloaded(1201),
      Reading { ..unloaded(1000), angle: 12_046 },
      Reading { ..unloaded(1000), angle: 11_954 },
      Reading { ..unloaded(1000), axial_force: 151 },
      Reading { ..unloaded(1000), follows_loss: true },
    ),
  )
  bench.hold(798, unloaded(1000))
  expect bench.zero() is none
  bench.hold(2, unloaded(1000))
  expect bench.zero() == 1000
}

test "a rest may be at the very limit of each of its rules, in either direction" {
  sign: i16 = each(1, -1)
  first = Reading { ..unloaded(4800 * i32(sign)), axial_force: 150 * sign }
  var bench = Bench {}
  bench.hold(400, first)
  bench.hold(400, Reading { ..first, raw_torque: 5000 * i32(sign), angle: u16(12_000 + 45 * sign) })
  expect bench.zero() == 4900 * i32(sign)
}

test "a crank that rests across the top of the turn is still" {
  var bench = Bench {}
  for _ in 0..400 {
    bench.hold(1, Reading { ..unloaded(-5000), angle: 65_532 })
    bench.hold(1, Reading { ..unloaded(-5000), angle: 4 })
  }

  expect bench.zero() == -5000
}

test "a load that grows slowly can't drag the zero past what the gauge can drift" {
  var bench = Bench {}
  for load in 0..2000 { bench.hold(100, unloaded(i32(load) * 10)) }
  expect bench.zero() is some(zero) and zero <= 5000
}

// After this many readings, the host's clock is set to any time in a day.
data Setting { after: Int where 0 <= it <= 2000, time: Int where 0 <= it <= 86_400_000_000 }
type Settings = List<Setting> where it.size <= 4
type Excess = Int where 1 <= it <= 50

test "a wrong zero gives way at 3 N·m an hour, however the host's clock is set meanwhile" (
  first_time: u32,
  excess: Excess,
  settings: Settings,
) {
  var bench = Bench { time: first_time }, readings = 0, has_gone_forward = false
  bench.hold(800, unloaded(i32(500 + excess)))
  for setting in settings {
    bench.hold(setting.after, unloaded(0))
    readings += setting.after
    if setting.time > bench.time { has_gone_forward = true }
    bench.time = setting.time
  }

  // Each millinewton-meter takes 240 readings. A clock that jumps forward looks like a long sleep.
  due = 240 * excess
  if readings < due and not has_gone_forward {
    bench.hold(due - 1 - readings, unloaded(0))
    readings = due - 1
    expect bench.zero() == i32(500 + excess)
  }

  // The chip's timer may be 2% off, and the rest that's under way has to end.
  bench.hold(max(due + due / 40 + 800 - readings, 0), unloaded(0))
  expect bench.zero() == 0
}

test "rests at two temperatures correct the torque at a third" {
  var bench = Bench {}
  bench.hold(800, Reading { ..unloaded(1000), temperature: 1500 })
  bench.hold(800, Reading { ..unloaded(1800), temperature: 2500 })
  expect bench.zeroing.torque(Reading { ..unloaded(52_600), temperature: 3500 }) == 50_000
}

// A rest, in half degrees from the one before. The temperature is in whole degrees.
data Parking {
  half_degrees: Int where -30 <= it <= 30,
  is_opposite: Bool,
  celsius: Int where 12 <= it <= 28,
  error: Int where -20 <= it <= 20,
}

type Parkings = List<Parking> where it.size <= 8

test "the slope is from the coldest and warmest rests of the latest search to span 5 degrees" (
  saved: Slope,
  position: Angle,
  parkings: Parkings,
) {
  var bench = Bench { zeroing: Zeroing(saved) }, search = List<Reading>()
  var angle = position, slope = Int(saved)
  for parking in parkings {
    angle = u16.wrap(angle + 91 * parking.half_degrees + 32_768 * Int(parking.is_opposite))
    weight = if angle < 32_768 { 220 } else { -220 }
    rest = Reading {
      ..unloaded(i32(weight + 40 * parking.celsius + parking.error)),
      angle,
      temperature: i16(100 * parking.celsius),
    }

    bench.hold(800, rest)
    expect bench.zero() == rest.raw_torque

    if search.first() is some(first) and turned(first.angle, angle).abs() * 360 > 5 * 65_536 {
      search.clear()
    }

    search.push(rest)
    coldest = search.reversed().sorted_by(reading => reading.temperature)[0]
    warmest = search.reversed().sorted_by(reading => -reading.temperature)[0]
    span = Int(warmest.temperature) - coldest.temperature
    rise = Int(warmest.raw_torque) - coldest.raw_torque
    if span >= 500 and rise.abs() > span + 10 {
      search = [rest]
    } else if span >= 500 {
      slope = (rise * 100_000 / span).clamp(-100_000, 100_000)
    }

    expect bench.zeroing.correction.slope == slope
  }
}

test "warming up under load teaches it nothing" {
  var bench = Bench {}
  bench.hold(800, unloaded(1000))
  before = bench.zeroing.correction
  for degrees in 20..40 {
    bench.hold(800, Reading { ..unloaded(9000), temperature: i16(degrees * 100) })
  }

  expect bench.zeroing.correction == before
}
