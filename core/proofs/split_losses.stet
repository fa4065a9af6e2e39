// Why a split or an effort with a missing sample is always marked.
part of stopwatch

spec fn Tally.avoids(self, until: Int) -> Bool { not @is_complete or until <= @started_at }

spec fn Attempt.avoids(self, until: Int) -> Bool { @whole.avoids(until) and @split.avoids(until) }

// Nothing that's under way will be called complete if it has a loss that lasted until this time.
spec fn Stopwatch.avoids(self, until: Int) -> Bool {
  if @attempt is some(attempt) { attempt.avoids(until) }
}

spec fn Ended.avoids(self, from: Int, to: Int) -> Bool {
  (if @finished is some(split) { sheets.avoids(:split(split), from, to) })
    and (if @cut_short is some(split) { sheets.avoids(:split(split), from, to) })
    and if @effort is some(effort) { sheets.avoids(:effort(effort), from, to) }
}

spec fn Attempt.steps_over_losses(
  self,
  before: Attempt,
  point: Point,
  follows_loss: Bool,
  ended: Ended,
) -> Bool {
  last = before.last.time
  if last <= point.time and (ended.effort is not none or @last == point) {
    (if follows_loss or point.time - last > 40_000 { @has_avoided(last, point.time, ended) })
      and every from: Micros {
        every to: Micros {
          (if point.time <= from { ended.avoids(from, to) })
            and if to <= last and before.avoids(to) { @has_avoided(from, to, ended) }
        }
      }
  }
}

spec fn Attempt.has_avoided(self, from: Int, to: Int, ended: Ended) -> Bool {
  ended.avoids(from, to) and (ended.effort is not none or @avoids(to))
}

// What this call ended avoids the losses that were behind it, and any that are still to come.
spec fn Stopwatch.steps_past_losses(
  self,
  before: Stopwatch,
  open: Open,
  now: Int,
  ended: Ended,
) -> Bool {
  every from: Micros {
    every to: Micros {
      (if now <= from { ended.avoids(from, to) })
        and if to <= open.last.time
            and before.avoids(to)
            and (not open.is_complete or to <= open.started_at) {
              @avoids(to) and ended.avoids(from, to)
            }
    }
  }
}

spec fn Stopwatch.is_at(self, point: Point) -> Bool { @attempt is none or @attempt?.last == point }

// A step that has a loss in it is avoided too.
pub spec fn Stopwatch.steps_over_losses(
  self,
  before: Stopwatch,
  point: Point,
  follows_loss: Bool,
  earlier: Open?,
  ended: Ended,
) -> Bool {
  opaque
  open = earlier else return before.is_timing() or (not @is_timing() and ended == Ended {})
  from = open.last.time
  if before.is_at(open.last) and @is_at(point) and from <= point.time {
    @steps_past_losses(before, open, point.time, ended)
      and if follows_loss or point.time - from > 40_000 {
        @avoids(point.time) and ended.avoids(from, point.time)
      }
  }
}

pub spec fn Stopwatch.finishes_past_losses(
  self,
  before: Stopwatch,
  earlier: Open?,
  ended: Ended,
) -> Bool {
  opaque
  open = earlier else return before.is_timing() or ended == Ended {}
  if before.is_at(open.last) { @steps_past_losses(before, open, open.last.time, ended) }
}

// All that's been handed over has ended by the latest point, and what's to come avoids each loss.
pub spec fn Stopwatch.keeps_losses_of(self, track: Track) -> Bool {
  @sheet.marks_losses_in(track)
    and (every from: Micros {
      every to: Micros {
        if track.time(track.samples.size - 1) <= from { @sheet.avoids(from, to) }
      }
    })
    and every at in 1..track.samples.size {
      if track.ends_loss(at) { @avoids(track.time(at)) }
    }
}

// If the open stroke is complete, it began after every loss.
spec fn shows_losses(open: Open?, track: Track) -> Bool {
  every at in 1..track.samples.size {
    if track.ends_loss(at) and open is some(stroke) and stroke.is_complete {
      track.time(at) <= stroke.started_at
    }
  }
}

proof fn keeps_avoiding(before: Stopwatch, stroke: Stroke?, ended: Ended) {
  claim every from: Micros {
    every to: Micros {
      if before.sheet.avoids(from, to) and ended.avoids(from, to) {
        before.sheet_after(stroke, ended).avoids(from, to)
      }
    }
  }
}

pub proof fn keeps_losses(
  before: Stopwatch,
  after: Stopwatch,
  track: Track,
  later: Track,
  open: Open?,
  stroke: Stroke?,
  ended: Ended,
) {
  require later.samples.last() is some(sample)
    and later.samples == track.samples + [sample]
    and after.is_at(sample.point)
    and after.steps_over_losses(before, sample.point, sample.follows_loss, open, ended)
  require after.sheet == before.sheet_after(stroke, ended) and before.keeps_up_with(open)
  require open?.last == track.samples.last()?.point
  require if track.is_in_order() { before.keeps_losses_of(track) and shows_losses(open, track) }

  claim if later.is_in_order() { after.keeps_losses_of(later) }

  keeps_avoiding(before, stroke, ended)
  prove every at in 0..track.samples.size {
    later.time(at) == track.time(at) and later.ends_loss(at) == track.ends_loss(at)
  }

  prove if later.is_in_order() { track.is_in_order() }
}

pub proof fn keeps_losses_at_finish(
  before: Stopwatch,
  after: Stopwatch,
  track: Track,
  open: Open?,
  stroke: Stroke?,
  ended: Ended,
) {
  spec later = track.with_finish(stroke)

  require after.finishes_past_losses(before, open, ended) and not after.is_timing()
  require after.sheet == before.sheet_after(stroke, ended) and before.keeps_up_with(open)
  require open?.last == track.samples.last()?.point
  require if track.is_in_order() { before.keeps_losses_of(track) and shows_losses(open, track) }

  claim if later.is_in_order() { after.keeps_losses_of(later) }

  keeps_avoiding(before, stroke, ended)
}

// No line has been reached, and any effort has been cut short.
pub spec fn Stopwatch.has_lost_signal(self, before: Stopwatch, ended: Ended) -> Bool {
  not @is_timing()
    and ended.finished is none
    and (not before.is_timing() or ended.effort is not none)
    and if ended.effort is some(effort) { effort.ending == :signal_lost and not effort.is_complete }
}
