// What the meter needs from the hardware. README.md describes the two chips.

pub module

import ./core/clocks
import ./core/units

pub type Chip = clocks.Chip
pub type Micros = units.Micros

// `status` holds the chip's latched timer, and how many samples were queued at the latch. Reading
// `sample` takes the oldest from the queue.
pub type Register = status | sample

pub port Board {
  // Pulses the line that makes both chips latch their status, and returns the host's time then.
  latch() -> Micros

  // Fills the whole of `frame` from one of a chip's registers.
  read(chip: Chip, register: Register, edit frame: [u8]) -> done | failed
}
