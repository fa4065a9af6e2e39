// Reads the samples that a chip had queued at the latest latch.
import ../board { Board }
import ./clocks { Chip, ChipClock, Timing, Window }
import ./frames { AngleFrame, Queued, Status, StrainFrame }
import ./units { Micros }

// After this many microseconds, the angle sensor has overfilled its queue, even if it's 2% slow.
pub const overflow_time = 260_000

// Returns none if the chip didn't answer, or its answer was damaged.
pub fn read_status(chip: Chip) -> Status? {
  var frame = [u8(0); frames.status_size]
  if Board.read(chip, :status, edit frame) is :done { frames.status(frame) } else { none }
}

// A sample that can't be read, decoded or placed is dropped. The stamp of the next good one then
// shows that something is missing, just as it would if the chip's queue had overflowed.
//
// A batch doesn't store its chip, since reading is quicker when that's a constant in each call.
pub type Batch {
  pub readonly clock: ChipClock,
  pub readonly window: Window?,
  pub readonly queued: Queued,
  pub readonly unread: Queued,
  pub readonly dropped: Queued = 0,
} where unread + dropped <= frames.queue_size
  claim if @window is some(window) {
    window.placed_until() <= window.end and window.end == @clock.latched_at
  }

// `previous` is the chip's clock as the last batch left it. With none, nothing can be placed yet.
pub fn Batch.new(chip: Chip, previous: ChipClock?, now: Micros, status: Status) -> Batch {
  var clock = previous else ChipClock(now, status.timer)
  window = clock.advance(chip, now, status.timer)
  Batch { clock, window, queued: status.queued, unread: status.queued }
}

// Whether the chip's timer and the host's clock agree on the time since the last batch.
pub fn Batch.is_in_step(self) -> Bool { @window is not none }

fn Batch.place(edit self, chip: Chip, stamp: u32) -> Timing? {
  edit window = try @window
  @clock.place(chip, edit window, stamp)
}

pub fn Batch.next_strain(edit self) -> (Timing, StrainFrame)? {
  claim if result is some((_, frame)) { last frames.strain returned some(frame) }
  claim if result is some((timing, frame)) {
    @has_placed(old self, :strain, timing, frame.stamp)
  } else {
    @clock == old @clock and @window == old @window and @unread == 0
  }

  while @unread > 0 {
    @unread -= 1
    var bytes = [u8(0); frames.strain_size]
    if Board.read(:strain, :sample, edit bytes) is :done
        and frames.strain(bytes) is some(frame)
        and @place(:strain, frame.stamp) is some(timing) {
      return (timing, frame)
    }

    @dropped += 1
  }

  none
}

pub fn Batch.next_angle(edit self) -> (Timing, AngleFrame)? {
  claim if result is some((_, frame)) { last frames.angle returned some(frame) }
  claim if result is some((timing, frame)) {
    @has_placed(old self, :angle, timing, frame.stamp)
  } else {
    @clock == old @clock and @window == old @window and @unread == 0
  }

  while @unread > 0 {
    @unread -= 1
    var bytes = [u8(0); frames.angle_size]
    if Board.read(:angle, :sample, edit bytes) is :done
        and frames.angle(bytes) is some(frame)
        and @place(:angle, frame.stamp) is some(timing) {
      return (timing, frame)
    }

    @dropped += 1
  }

  none
}

// Once all have been read, whether any sample that the chip took since the last latch is missing.
// The stamp of the next good one would show that too, but there may never be one.
pub fn Batch.has_missed_sample(self, chip: Chip) -> Bool {
  window = @window else return true
  if @clock.next_stamp is none and @dropped > 0 { return true }
  @queued - @dropped < @clock.samples_in(chip, window)
}

// How far one poll got.
pub type Polled =
  | no_status(Chip)
  // It was the first to get an answer, or the host's clock hadn't moved on.
  | nothing_due
  // It read the strain chip's batch and the angle sensor's, this many microseconds after the last.
  | batches(Batch, Batch, Int)

// The batch has moved on from `before` by placing one more sample, which had this stamp.
spec fn Batch.has_placed(self, before: Batch, chip: Chip, timing: Timing, stamp: u32) -> Bool {
  @unread < before.unread
    and timing.follows_loss == (before.clock.next_stamp != stamp)
    and @clock.next_stamp == stamp +% u32(chip.ticks_per_sample)
    and before.placed_until() <= timing.time
    and timing.time == @placed_until()
    and @clock.latched_at == before.clock.latched_at
}

// No sample that's still to be placed will be any earlier than this.
pub spec fn Batch.placed_until(self) -> Int { @window?.placed_until() else @clock.latched_at }
