// Why rests at different angles make no slope.
part of history

// This reading gave that zero, within 5 degrees of this crank angle.
spec fn History.gave(self, at: Int, extreme: Extreme, angle: Angle) -> Bool {
  extreme.is_from(@zero_taken_at(at)) and turned(angle, @angle(at)).abs() <= 910
}

// Both ends of the search are from rests that it remembers, near the angle where it began.
pub spec fn History.backs_search(self) -> Bool {
  if @learned_from(@entries.size).search() is some(search) {
    (any at in @remembers_from()..@entries.size { @gave(at, search.coldest, search.angle) })
      and any at in @remembers_from()..@entries.size { @gave(at, search.warmest, search.angle) }
  }
}

pub proof fn keeps_slope_to_one_angle(history: History, entry: Entry) {
  spec later = history.followed_by(entry)
  spec before = history.learned_from(history.entries.size)

  require history.learns_slope_at_one_angle() and history.backs_search()
  require 0 <= history.remembers_from() <= history.entries.size
  require if entry.is_requested {
    entry.learned.knows_one_zero(entry.reading.angle) and entry.learned.slope == before.slope
  } else {
    entry.learned.searches_on_from(before, entry.reading.angle)
  }

  claim later.backs_search() and later.learns_slope_at_one_angle()

  prove later.backs_search()
  prove every cold in 0..history.entries.size {
    every warm in 0..history.entries.size {
      every slope: Int {
        later.makes_slope(cold, warm, slope) == history.makes_slope(cold, warm, slope)
      }
    }
  }

  if entry.learned.slope != before.slope and entry.learned.search() is some(search) {
    prove every cold in 0..later.entries.size {
      every warm in 0..later.entries.size {
        if later.gave(cold, search.coldest, search.angle)
            and later.gave(warm, search.warmest, search.angle) {
          later.makes_slope(cold, warm, entry.learned.slope)
        }
      }
    }
  }
}
