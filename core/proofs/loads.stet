// Why a light load can only move the zero slowly.
part of history

// The meter is held to each zero it remembers, by the reach that it had when the latest was taken.
pub spec fn History.holds_next_zero(self, watched: Int) -> Bool {
  if @entries.last() is some(last) {
    taken_at = last.uptime - max(last.reading.time - (last.learned.zero()?.time else 0), watched)
    0 <= last.remembers_from < @entries.size and every i in last.remembers_from..@entries.size {
      if @zero_taken_at(i) is some(earlier) {
        @entries[i].uptime <= taken_at
          and last.learned.is_held_to(earlier.raw_torque, @entries[i].reach(last.warming, taken_at))
      }
    }
  }
}

pub proof fn keeps_refusing_loads(history: History, entry: Entry, watched: Int, now_watched: Int) {
  spec later = history.followed_by(entry)
  spec before = history.learned_from(history.entries.size)
  spec learns = later.learns_at(history.entries.size)

  require history.refuses_light_loads() and history.holds_next_zero(watched)
  require if entry.is_requested {
    entry.learned.knows_one_zero(entry.reading.angle)
  } else {
    entry.learned.follows_from(before, watched + 4900)
  }

  require 0 <= watched and now_watched <= if learns { 0 } else { watched + 4900 }
  require not learns or entry.learned.zero()?.time == entry.reading.time

  claim later.holds_next_zero(now_watched) and later.refuses_light_loads()
}
