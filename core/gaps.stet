// Decides what's a gap, which is over 40 ms with no reading. Samples that go missing, for however
// long, are a loss.
import ./clocks { Clocks, Ticks }
import ./units { Micros, Point }

// At 600 rpm, the crank takes longer than this to go half a turn. After any longer, there would be
// no telling which way it had gone.
pub const longest_step = 40_000

// Either the host's clock or the chips' timers can show a gap, so setting that back hides none.
pub fn is_gap(from: Micros, to: Micros, timers_show_gap: Bool) -> Bool {
  to - from > longest_step or timers_show_gap
}

pub fn is_gap_between(from: Point, to: Point) -> Bool {
  is_gap(from.time, to.time, to.timers_show_gap)
}

// Measures the time since the latest reading by the chips' timers, whatever the host's clock does.
pub type GapTimer {
  strain_stamp: u32 = 0,      // of the latest strain sample
  read_at: Ticks = Ticks {},  // the stamps of the two samples that made the latest reading
  angle_delay: i16 = 0,       // how long after that reading its angle sample was taken
}

pub fn GapTimer.new() -> GapTimer { GapTimer {} }

pub fn GapTimer.note_strain(edit self, stamp: u32) { @strain_stamp = stamp }

// Whether there's a gap before the reading that the angle sample with this stamp completes.
pub fn GapTimer.shows_gap_at_reading(self, angle_stamp: u32) -> Bool {
  Ticks { strain: @strain_stamp, angle: angle_stamp }.micros_since(@read_at) > longest_step
}

// Measures from that reading from now on.
pub fn GapTimer.restart(edit self, angle_stamp: u32, angle_delay: i16) {
  @read_at = Ticks { strain: @strain_stamp, angle: angle_stamp }
  @angle_delay = angle_delay
}

// Whether the latest poll came in a gap. If there's no telling how long it has been, it did.
pub fn GapTimer.shows_gap_at_poll(self, clocks: Clocks) -> Bool {
  chips = clocks.chips else return false
  until_latch = chips.timers.micros_since(@read_at, @angle_delay)
  clocks.may_be_unread_for(longest_step - until_latch)
}

// It has the stamp of the latest strain sample, and those of the latest reading if there's one.
pub spec fn GapTimer.has_stamps(self, strain: u32, reading: Ticks?) -> Bool {
  @strain_stamp == strain and (reading is none or reading == @read_at)
}
