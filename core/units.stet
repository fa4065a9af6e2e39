// The fixed-point quantities that the rest of the package works in.

// A reading of the host's clock, in microseconds.
pub type Micros = Int where 0 <= it

// Millinewton-meters. Forward pressure is positive. The range is beyond what the chip can report.
pub type Torque = i32 where -30_000_000 <= it <= 30_000_000

// A position of the crank, in 65,536ths of a turn. It wraps as the crank does.
pub type Angle = u16

pub const full_turn = 65_536

// The crank's position and the torque on it, at one moment.
pub data Point {
  time: Micros,
  angle: Angle,
  timers_show_gap: Bool = false,  // the chips' timers put it over 40 ms after the last
  torque: Torque,
}

// Returns how far the crank turned, by the shorter way round. Forward is positive.
pub fn turned(from: Angle, to: Angle) -> Int {
  claim -full_turn / 2 <= result < full_turn / 2
  claim (from + result - to) % full_turn == 0

  i16.wrap(to -% from)
}
