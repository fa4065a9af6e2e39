const some_strain = Strain { raw_torque: 7000, axial_force: -3, temperature: 2100 }

fn at(time: Micros, follows_loss: Bool = false) -> Timing { Timing { time, follows_loss } }

test "a strain sample gets the angle of its own moment, across the top and in either direction" {
  (first, second, expected) = each((1000, 1400, 1100), (65_500, 364, 64), (40, 65_176, 65_476))
  var pairing = Pairing()
  expect pairing.add_angle(at(4000), u16(first)) is none
  pairing.add_strain(at(5000), some_strain)
  expect pairing.add_angle(at(8000), u16(second)) == Reading {
    time: 5000,
    angle: u16(expected),
    raw_torque: 7000,
    axial_force: -3,
    temperature: 2100,
    follows_loss: false,
  }
}

test "a strain sample with no angle before it is dropped" {
  var pairing = Pairing()
  pairing.add_strain(at(1000), some_strain)
  expect pairing.add_angle(at(2000), 0) is none
}

test "nor is an angle guessed between samples that are out of order, at one moment or far apart" {
  (before, strain, after) = each((4000, 3000, 8000), (4000, 4000, 4000), (4000, 5000, 14_001))
  var pairing = Pairing()
  _ = pairing.add_angle(at(before), 0)
  pairing.add_strain(at(strain), some_strain)
  expect pairing.add_angle(at(after), 400) is none
  pairing.add_strain(at(after + 1000), some_strain)
  expect pairing.add_angle(at(after + 4000), 800)?.follows_loss == true
}

test "a strain sample at the very moment of an angle sample gets that angle" {
  (strain, expected) = each((4000, 100), (14_000, 500))
  var pairing = Pairing()
  _ = pairing.add_angle(at(4000), 100)
  pairing.add_strain(at(strain), some_strain)
  expect pairing.add_angle(at(14_000), 500)?.angle == u16(expected)
}

test "a lost angle sample marks the next reading, even if no strain sample was beside it" {
  var pairing = Pairing()
  _ = pairing.add_angle(at(0), 0)
  _ = pairing.add_angle(at(8000, follows_loss: true), 800)
  pairing.add_strain(at(9000), some_strain)
  expect pairing.add_angle(at(12_000), 1200)?.follows_loss == true
}

type Millisecond = Int where 1 <= it <= 100

fn is_among(ms: Int, lost: [Millisecond]) -> Bool { lost.any(each_lost => each_lost == ms) }

// Angles come every 4 ms and strains every 5, while the crank turns at 100 units a millisecond.
test "a reading is marked exactly when a sample since the last one is missing" (
  lost_angles: List<Millisecond>,
  lost_strains: List<Millisecond>,
) {
  var pairing = Pairing(), readings = List<Reading>()
  _ = pairing.add_angle(at(0), 0)
  for ms in 1..=120 {
    if ms % 5 == 0 and not is_among(ms, lost_strains) {
      pairing.add_strain(at(ms * 1000, is_among(ms - 5, lost_strains)), some_strain)
    }

    if ms % 4 == 0 and not is_among(ms, lost_angles) {
      timing = at(ms * 1000, is_among(ms - 4, lost_angles))
      if pairing.add_angle(timing, u16(ms * 100)) is some(reading) { readings.push(reading) }
    }
  }

  var previous = 0
  for reading in readings {
    ms = reading.time / 1000
    expect reading.angle == ms * 100
    expect reading.follows_loss
      == (lost_angles.any(lost => lost % 4 == 0 and previous <= lost <= ms)
        or lost_strains.any(lost => lost % 5 == 0 and previous <= lost <= ms))
    previous = ms
  }

  expect previous == 120
}
