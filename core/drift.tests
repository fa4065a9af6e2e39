fn rest(minute: Int, raw_torque: Drift, degrees: Int) -> Zero {
  Zero { time: minute * 60_000_000, raw_torque, temperature: i16(degrees * 100) }
}

test "before any rest, a saved slope is applied to the factory zero" {
  expect Correction(0).offset_at(3000) == 0
  expect Correction(40_000).offset_at(3000) == 400 and Correction(40_000).offset_at(1500) == -200
}

test "rests five degrees apart give the slope" {
  var correction = Correction(0)
  correction.learn(rest(0, 1000, 15))
  correction.learn(rest(5, 760, 19))
  expect correction.slope == 0 and correction.offset_at(3000) == 760
  correction.learn(rest(10, 700, 20))
  expect correction.slope == -60_000
  expect correction.offset_at(2000) == 700 and correction.offset_at(3000) == 100
}

test "the slope is from the coldest and warmest rests, and the zero from the latest" {
  var correction = Correction(0)
  for zero in [rest(0, 0, 20), rest(10, 500, 30), rest(20, -500, 10), rest(30, 150, 21)] {
    correction.learn(zero)
  }

  expect correction.slope == 50_000 and correction.offset_at(2300) == 250
}

test "a slope that no gauge could have is refused, and a later one is still learned" {
  var correction = Correction(10_000)
  correction.learn(rest(0, 0, 20))
  correction.learn(rest(60, 2000, 25))
  expect correction.slope == 10_000 and correction.offset_at(2500) == 2000
  correction.learn(rest(70, 2100, 30))
  expect correction.slope == 20_000
}

test "a slope that only noise takes over the limit is taken as the limit" {
  (rise, slope) = each((510, 100_000), (-510, -100_000), (511, 0), (-511, 0))
  var correction = Correction(0)
  correction.learn(rest(0, 0, 20))
  correction.learn(rest(0, i32(rise), 25))
  expect correction.slope == slope
}

test "a light, steady load isn't taken for drift soon after a real zero" {
  var correction = Correction(0)
  correction.learn(rest(0, 1000, 20))
  correction.learn(rest(2, each(1701, 299), 21))
  expect correction.zero() == rest(0, 1000, 20)
  correction.learn(rest(2, 1700, 21))
  expect correction.zero() == rest(2, 1700, 21)
}

// Steps are in minutes, millinewton-meters and degrees, from the latest zero.
data Step {
  minutes: Int where 0 <= it <= 3,
  rise: Int where -900 <= it <= 900,
  warming: Int where -2 <= it <= 2,
}

type Steps = List<Step> where it.size <= 25

test "a rest gives the zero exactly when the gauge could have got there from every earlier one" (
  steps: Steps,
) {
  var correction = Correction(0), minute = 0
  var zeros: List<Zero> = [rest(0, 0, 20)]
  correction.learn(zeros[0])
  for step in steps {
    latest = zeros[zeros.size - 1]
    minute += step.minutes
    raw_torque = Drift.of(latest.raw_torque + step.rise) else continue
    zeros.push(rest(minute, raw_torque, latest.temperature / 100 + step.warming))
    correction.learn(zeros[zeros.size - 1])

    var reach = 500, is_possible = true
    for i in reverse 1..zeros.size {
      reach += (zeros[i].temperature - zeros[i - 1].temperature).abs()
      reach += (zeros[i].time - zeros[i - 1].time) / 60_000_000 * 50
      if (raw_torque - zeros[i - 1].raw_torque).abs() > reach { is_possible = false }
    }

    if not is_possible { _ = zeros.pop() }
    expect correction.zero() == zeros.last()
  }
}

test "a first zero that's 3 N·m out is trusted for 50 minutes, and then gives way" {
  var correction = Correction(0)
  correction.learn(rest(0, 3000, 20))
  for minute in 1..50 { correction.learn(rest(minute, 0, 20)) }
  expect correction.offset_at(2000) == 3000
  correction.learn(rest(50, 0, 20))
  expect correction.offset_at(2000) == 0
}

test "a host clock that has gone back doesn't shut out new zeros" {
  var correction = Correction(0)
  correction.learn(rest(70, 1000, 20))
  correction.learn(rest(1, 1100, 20))
  expect correction.zero() == rest(1, 1100, 20)
}

test "the zero may move by 0.1 N·m for each degree, whether the crank warms or cools" {
  degrees = each(17, 23)
  (rise, is_taken) = each((800, true), (-800, true), (801, false), (-801, false))
  var correction = Correction(0)
  correction.learn(rest(0, 0, 20))
  correction.learn(rest(0, i32(rise), degrees))
  expect (correction.zero()?.raw_torque == i32(rise)) == is_taken
}

test "a crank that only cools gives the slope too" {
  var correction = Correction(0)
  correction.learn(rest(0, 1000, 25))
  correction.learn(rest(5, 300, 15))
  expect correction.slope == 70_000
}

test "of two rests at the coldest or the warmest temperature, the later gives the slope" {
  (again, slope) = each((rest(20, 100, 10), 40_000), (rest(20, 600, 20), 60_000))
  var correction = Correction(0)
  for zero in [rest(0, 0, 10), rest(10, 500, 20), again] { correction.learn(zero) }
  expect correction.slope == slope
}

// A degree is 182 of an angle's units.
test "a search takes rests within 5 degrees of its first, even across the top of the turn" {
  first: Angle = each(0, 300, 32_768, 65_535)
  (away, slope) = each((910, 40_000), (-910, 40_000), (911, 10_000), (-911, 10_000))
  var correction = Correction(10_000)
  correction.learn(rest(0, 0, 20), angle: first)
  correction.learn(rest(1, 200, 25), angle: u16.wrap(first + away))
  expect correction.slope == slope and correction.zero() == rest(1, 200, 25)
}

test "a search can't be led round the crank a little at a time" {
  var correction = Correction(0)
  for step in 0..10 {
    correction.learn(rest(step, i32(20 * step), 20 + 2 * step), angle: u16(600 * step))
  }

  expect correction.slope == 0
}

test "a rest that gives no zero doesn't end the search" {
  var correction = Correction(0)
  correction.learn(rest(0, 0, 20))
  correction.learn(rest(1, 3000, 20), angle: 32_768)
  correction.learn(rest(2, 200, 25))
  expect correction.slope == 40_000
}

test "after a slope that's too steep, the new search is at the newest rest's angle" {
  (angle, slope) = each((1800, 20_000), (-900, 0))
  var correction = Correction(0)
  correction.learn(rest(0, 0, 20))
  correction.learn(rest(60, 2000, 25), angle: 900)
  correction.learn(rest(70, 2100, 30), angle: u16.wrap(angle))
  expect correction.slope == slope
}

test "after a fresh start, a zero is judged against that one and no earlier one" {
  (raw_torque, is_taken) = each((500, true), (-500, true), (501, false), (3000, false))
  var correction = Correction(0)
  correction.learn(rest(0, 3000, 20))
  correction.start_afresh(rest(1, 0, 20))
  expect correction.zero() == rest(1, 0, 20)
  correction.learn(rest(1, i32(raw_torque), 20))
  expect (correction.zero() == rest(1, i32(raw_torque), 20)) == is_taken
}

test "a fresh start keeps the slope, and begins a new search at its own angle" {
  (angle, slope) = each((1800, 20_000), (-900, 40_000))
  var correction = Correction(0)
  correction.learn(rest(0, 0, 10))
  correction.learn(rest(1, 400, 20))
  correction.start_afresh(rest(2, 900, 25), angle: 900)
  expect correction.slope == 40_000
  correction.learn(rest(3, 1000, 30), angle: u16.wrap(angle))
  expect correction.slope == slope
}
