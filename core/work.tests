import math { tau }
import ./units { Torque }

fn at(angle: u16, torque: Torque) -> Point { Point { time: 0, angle, torque } }

test "a quarter turn at 100 N·m is 157 joules, of either sign" {
  expect between(at(0, 100_000), at(16_384, 100_000)) == 157_079_646
  expect between(at(0, -100_000), at(16_384, -100_000)) == -157_079_646
}

test "passing the top of the turn is like any other step" {
  expect between(at(65_500, 50_000), at(64, 70_000)) == between(at(0, 50_000), at(100, 70_000))
}

test "rocking forward and back under the same load does no work" (from: Point, to: Point) {
  if turned(from.angle, to.angle) != -full_turn / 2 {
    expect between(from, to) + between(to, from) == 0
  }
}

test "it agrees with floating point" (start: u16, step: i16, first: Torque, second: Torque) {
  newton_meters = (F64(first) + F64(second)) / 2000.0
  microjoules = newton_meters * F64(step) * tau / 65_536.0 * 1e6
  work = between(at(start, first), at(start +% u16.wrap(step), second))
  expect (F64(work) - microjoules).abs() < 1.0 + microjoules.abs() * 1e-7
}
