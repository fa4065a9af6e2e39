// All that a meter has been through, and the rules that it's proved to keep. None of this is
// compiled. The rules have their own numbers, so that a slip in the code's can't change them.
part proofs/readings, proofs/rests, proofs/loads, proofs/slopes

import ./clocks { Ticks }
import ./drift { Correction, Extreme, Zero }
import ./frames { AngleFrame, StrainFrame }
import ./gauge { Calibration }
import ./sheets { Sheet }
import ./results { Stroke }
import ./tracks { Track }
import ./units { Angle, turned }
import ./zeroing { Reading, ZeroRequest }

// A reading, with the frames that it was made from.
pub spec data Entry {
  reading: Reading,
  strain: StrainFrame,
  earlier_angle: AngleFrame,  // the last to arrive before the strain sample
  angle: AngleFrame,          // the first to arrive after it
  angle_samples: Int,         // how many have arrived since the previous entry's
  learned: Correction,        // the zero and the slope, once it had taken this reading
  is_requested: Bool,         // a request for a zero was done with this reading
  asked_at: Int? = none,      // how many readings came before the latest request
  remembers_from: Int = 0,    // the latest reading that a request was done with, or else the first
  uptime: Int = 0,            // by the host's clock, but with at least 4.9 ms for each reading
  warming: Int = 0,           // how far the temperature had risen and fallen, from zero to zero
}

// How many readings a zero has to be taken from, if this one gives it.
pub spec fn Entry.rest_length(self) -> Int {
  if @is_requested { 200 } else { 800 }
}

pub spec data History {
  label: Calibration,
  given: Correction,
  entries: List<Entry> = [],
  asked_at: Int? = none,  // how many readings came before the latest request for a zero
}

pub spec fn History.followed_by(self, entry: Entry) -> History {
  last = @entries.last() else entry
  uptime = last.uptime + max(entry.reading.time - last.reading.time, 4900)
  warming = last.warming + match (last.learned.zero(), entry.learned.zero()) {
    (some(from), some(to)) => (Int(to.temperature) - from.temperature).abs()
    else => 0
  }

  remembers_from = if entry.is_requested { @entries.size } else { @remembers_from() }
  added = Entry { ..entry, asked_at: @asked_at, remembers_from, uptime, warming }
  History { ..self, entries: @entries + [added] }
}

spec fn History.remembers_from(self) -> Int { @entries.last()?.remembers_from else 0 }

pub spec fn History.begins_like(self, other: History) -> Bool {
  @label == other.label and @given == other.given
}

// What the meter knew once it had taken this many readings.
pub spec fn History.learned_from(self, count: Int) -> Correction {
  if 0 < count <= @entries.size { @entries[count - 1].learned } else { @given }
}

// How far the gauge was from its factory zero, in millinewton-meters.
spec fn History.bending(self, strain: StrainFrame) -> Int {
  (Int(strain.bending) - @label.factory_zero) * @label.micronewton_meters_per_count / 1000
}

// Each reading has what its strain sample said, by the label, and an angle between those beside it.
pub spec fn History.is_true_to_frames(self) -> Bool {
  every entry in @entries {
    part = turned(entry.earlier_angle.angle, entry.reading.angle)
    step = turned(entry.earlier_angle.angle, entry.angle.angle)
    entry.reading.raw_torque == @bending(entry.strain)
      and entry.reading.axial_force == entry.strain.axial_force
      and entry.reading.temperature == entry.strain.temperature
      and min(step, 0) <= part <= max(step, 0)
  }
}

pub spec fn History.is_in_order(self) -> Bool {
  every i in 0..@entries.size {
    every j in 0..i { @entries[j].reading.time <= @entries[i].reading.time }
  }
}

// Whether a chip's timer had counted this many ticks from one stamp to another.
pub spec fn are_apart(from: u32, to: u32, ticks: Int) -> Bool {
  (from + ticks - to) % 0x1_0000_0000 == 0
}

// By the chips' own stamps, every sample that either took between these two readings arrived, and
// none of the strain samples was left out.
pub spec fn is_unbroken(from: Entry, to: Entry) -> Bool {
  are_apart(from.strain.stamp, to.strain.stamp, 256)
    and are_apart(from.angle.stamp, to.angle.stamp, 128 * to.angle_samples)
}

// By both chips' stamps, this reading came over 40 ms after the one before.
pub spec fn History.timers_show_gap(self, at: Int) -> Bool {
  from = @entries.get(at - 1) else return false
  to = @entries.get(at) else return false
  to.strain.stamp -% from.strain.stamp > 2048 and to.angle.stamp -% from.angle.stamp > 1310
}

pub spec fn History.notices_losses(self) -> Bool {
  every i in 1..@entries.size {
    @entries[i].reading.follows_loss or is_unbroken(@entries[i - 1], @entries[i])
  }
}

// No stroke that's called complete overlaps a missing sample, or over 40 ms without a reading.
pub spec fn History.has_losses_marked_in(self, strokes: [Stroke]) -> Bool {
  every i in 1..@entries.size {
    from = @entries[i - 1].reading.time
    to = @entries[i].reading.time
    if to - from > 40_000 or not is_unbroken(@entries[i - 1], @entries[i]) {
      every stroke in strokes { tracks.avoids(stroke, from, to) }
    }
  }
}

// And nor does any split or effort.
pub spec fn History.has_losses_marked_on(self, sheet: Sheet) -> Bool {
  every i in 1..@entries.size {
    from = @entries[i - 1].reading.time
    to = @entries[i].reading.time
    if to - from > 40_000 or not is_unbroken(@entries[i - 1], @entries[i]) {
      sheet.avoids(from, to)
    }
  }
}

// The track has a point for each reading, with its torque corrected by what had been learned.
pub spec fn History.is_tracked_by(self, track: Track) -> Bool {
  track.samples.size == @entries.size and every i in 0..@entries.size {
    reading = @entries[i].reading
    point = track.samples[i].point
    point.time == reading.time
      and point.angle == reading.angle
      and point.torque == reading.raw_torque - @entries[i].learned.offset_at(reading.temperature)
      and (i == 0 or point.timers_show_gap == @timers_show_gap(i))
      and track.samples[i].follows_loss == reading.follows_loss
  }
}

// Over 5 N·m from the factory zero, or over 15 N along the crank.
spec fn History.is_pressed(self, strain: StrainFrame) -> Bool {
  @bending(strain).abs() > 5000 or Int(strain.axial_force).abs() > 150
}

// The 800 readings up to this one, or a request's 200, are all that the strain chip took in that
// time, and they're unloaded, still and steady.
pub spec fn History.ends_rest(self, at: Int) -> Bool {
  first = at + 1 - (@entries.get(at)?.rest_length() else 800)
  0 <= first and at < @entries.size and every i in first..=at {
    not @is_pressed(@entries[i].strain)
      and (i == first or is_unbroken(@entries[i - 1], @entries[i]))
      and turned(@entries[first].reading.angle, @entries[i].reading.angle).abs() <= 45
      and every j in first..=at {
        @entries[i].reading.raw_torque - @entries[j].reading.raw_torque <= 200
      }
  }
}

pub spec fn History.learns_only_at_rest(self) -> Bool {
  every at in 0..@entries.size { not @learns_at(at) or @ends_rest(at) }
}

// This reading changed what the meter knew, or a request was done with it.
spec fn History.learns_at(self, at: Int) -> Bool {
  @learned_from(at + 1) != @learned_from(at) or @entries.get(at)?.is_requested == true
}

// Nothing is learned from a press, or for 4 seconds after it, or for 1 second on request.
pub spec fn History.is_never_zeroed_by_pressing(self) -> Bool {
  every at in 0..@entries.size {
    every i in max(at + 1 - @entries[at].rest_length(), 0)..=at {
      if @is_pressed(@entries[i].strain) { not @learns_at(at) }
    }
  }
}

// The zero that this reading gave, if it gave one.
spec fn History.zero_taken_at(self, at: Int) -> Zero? {
  if @learns_at(at) { @learned_from(at + 1).zero() } else { none }
}

// How far a zero may be from this reading's: 0.5 N·m, plus 0.1 N·m a degree, plus 3 N·m an hour.
spec fn Entry.reach(self, warming: Int, uptime: Int) -> Int {
  500 + (warming - @warming) + (uptime - @uptime) / 1_200_000
}

// Each zero is within reach of every earlier one, back to the latest that was requested, however
// many come between. So a press can't lead the zero away a little at a time.
pub spec fn History.refuses_light_loads(self) -> Bool {
  every at in 0..@entries.size {
    entry = @entries[at]
    every i in max(entry.remembers_from, 0)..=at {
      if @zero_taken_at(i) is some(earlier) and entry.learned.zero() is some(later) {
        (later.raw_torque - earlier.raw_torque).abs()
          <= @entries[i].reach(entry.warming, entry.uptime)
      }
    }
  }
}

// A new zero is from the rest that has just ended, and is within 0.2 N·m of all its readings.
pub spec fn History.takes_zero_from_rest(self) -> Bool {
  every at in 0..@entries.size {
    not @learns_at(at)
      or (@learned_from(at + 1).zero() is some(zero)
        and zero.time == @entries[at].reading.time
        and every i in max(at + 1 - @entries[at].rest_length(), 0)..=at {
          (zero.raw_torque - @entries[i].reading.raw_torque).abs() <= 200
        })
  }
}

// A request is done with the 200th reading after it was made, or not at all. The meter then keeps
// its slope, and knows no zero but that one.
pub spec fn History.starts_afresh_on_request(self) -> Bool {
  every at, entry in @entries {
    if entry.is_requested {
      entry.asked_at == at - 199
        and @asked_at is not none
        and entry.learned.slope == @learned_from(at).slope
        and entry.learned.knows_one_zero(entry.reading.angle)
    }
  }
}

// The caller is told that the latest request is done just if it has given a zero, and it's only
// under way until its 200th reading.
pub spec fn History.bears_out(self, status: ZeroRequest) -> Bool {
  asked_at = @asked_at else return status == :none_made
  status != :none_made
    and (status == :done) == (@entries.get(asked_at + 199)?.is_requested == true)
    and (status != :under_way or @entries.size < asked_at + 200)
}

// These two readings gave zeros at least 5 °C apart, at crank angles within 10 degrees of each
// other, and this is the slope between them, up to the steepest that a chip can have.
spec fn History.makes_slope(self, cold: Int, warm: Int, slope: Int) -> Bool {
  from = @zero_taken_at(cold) else return false
  to = @zero_taken_at(warm) else return false
  span = Int(to.temperature) - from.temperature
  rise = Int(to.raw_torque) - from.raw_torque
  span >= 500
    and turned(@angle(cold), @angle(warm)).abs() * 360 <= 10 * 65_536
    and slope == min(max(rise * 100_000 / span, -100_000), 100_000)
}

spec fn History.angle(self, at: Int) -> Angle { @entries.get(at)?.reading.angle else 0 }

// The slope only ever changes to one between two such rests. So what a pedal's weight does from one
// angle to another isn't taken for drift. Neither is from before the latest requested zero.
pub spec fn History.learns_slope_at_one_angle(self) -> Bool {
  every at in 0..@entries.size {
    slope = @learned_from(at + 1).slope
    first = @entries[at].remembers_from
    slope == @learned_from(at).slope or any cold in first..=at {
      any warm in first..=at { @makes_slope(cold, warm, slope) }
    }
  }
}
