// Decides when to give up on a request for a zero, because the chips don't bring its readings. The
// only other way for one to fail is by a reading that can't be part of a rest, in zeroing.stet.
import ./batches { Batch, Polled, overflow_time }
import ./clocks { Chip, Clocks, latch_jitter }

// The chips have this many microseconds to give their first answer.
const longest_silence = 2_000_000

// After that, working chips bring all the readings in under 2 seconds. This limit is for ones that
// fail in some way that nothing else notices.
const longest_request = 4_000_000

// A chip that's 2% slow queues a sample every 5.1 ms, and the host's clock may add 1 ms to that.
const longest_empty = 7000

// Each of these is only counted as far as its limit.
pub type Patience {
  waited: i32? = none,           // since the first poll after the request
  empty_for: [i16; 2] = [0, 0],  // how long each chip has had nothing queued, since the request
}

pub fn Patience.new() -> Patience { Patience {} }

// Takes the time since the last poll. The jitter of the host's clock cancels out from one poll to
// the next, but setting it back doesn't take away the time that has been waited.
pub fn Patience.note_poll(edit self, elapsed: Int) {
  if @waited == longest_request { return }
  passed = if elapsed < -latch_jitter { 0 } else { elapsed }
  total = if @waited is some(waited) { passed.saturating_add(waited) } else { 0 }
  @waited = i32(total.clamp(-latch_jitter, longest_request))
}

// Takes each poll that leaves a request under way, and returns whether that now fails.
pub fn Patience.gives_up_after(edit self, polled: Polled, clocks: Clocks) -> Bool {
  if polled is :batches(strains, angles, elapsed) {
    @note_batch(:strain, strains, elapsed)
    @note_batch(:angle, angles, elapsed)
  }

  has_lost_sample(polled, clocks) or @has_stalled_chip() or @is_out_of_time(clocks)
}

fn Patience.note_batch(edit self, chip: Chip, batch: Batch, elapsed: Int) {
  edit empty_for = @empty_for[Int(chip)]
  total = if batch.queued == 0 { elapsed.saturating_add(empty_for) } else { 0 }
  empty_for = i16(total.clamp(0, longest_empty))
}

fn has_lost_sample(polled: Polled, clocks: Clocks) -> Bool {
  match polled {
    // The samples stay queued, so none is missing until a queue overflows.
    :no_status(_) => clocks.may_be_unread_for(overflow_time)
    :nothing_due => false
    :batches(strains, angles, _) =>
      strains.has_missed_sample(:strain) or angles.has_missed_sample(:angle)
  }
}

fn Patience.has_stalled_chip(self) -> Bool { @empty_for.has(longest_empty) }

fn Patience.is_out_of_time(self, clocks: Clocks) -> Bool {
  limit = if clocks.have_chips_answered() { longest_request } else { longest_silence }
  @waited is some(waited) and waited >= limit
}

// It has counted at least the time since the first poll, if there's been one, or as far as it goes.
pub spec fn Patience.has_counted(self, first_poll: Int?, now: Int) -> Bool {
  first = first_poll else return @waited is none
  @waited is some(waited) and (waited >= now - first or waited == longest_request)
}
