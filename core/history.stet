// The terms in which the meter's claims are written. None of this is compiled. The terms have their
// own numbers, so that a slip in the code's constants can't change them.
import ./frames { AngleFrame, StrainFrame }
import ./zeroing { Reading }

// A reading, with the frames that it was made from.
pub spec data Entry {
  reading: Reading,
  strain: StrainFrame,
  angle: AngleFrame,   // the first to arrive after the strain sample
  angle_samples: Int,  // how many have arrived since the previous entry's
}

// Whether a chip's timer had counted this many ticks from one stamp to another.
pub spec fn are_apart(from: u32, to: u32, ticks: Int) -> Bool {
  (from + ticks - to) % 0x1_0000_0000 == 0
}

// By the chips' own stamps, every sample that either took between these two readings arrived, and
// none of the strain samples was left out.
pub spec fn is_unbroken(from: Entry, to: Entry) -> Bool {
  are_apart(from.strain.stamp, to.strain.stamp, 256)
    and are_apart(from.angle.stamp, to.angle.stamp, 128 * to.angle_samples)
}

pub spec fn notices_losses(history: [Entry]) -> Bool {
  every i in 1..history.size {
    history[i].reading.follows_loss or is_unbroken(history[i - 1], history[i])
  }
}

pub spec fn is_in_order(history: [Entry]) -> Bool {
  every i in 0..history.size {
    every j in 0..i { history[j].reading.time <= history[i].reading.time }
  }
}
