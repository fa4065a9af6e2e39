// Why a stroke with a loss in it is always marked.
part of strokes

// The strokes so far have all ended by the latest point, and those to come will avoid each loss.
spec fn Tracker.keeps_losses_of(self, track: Track) -> Bool {
  (every stroke in track.strokes { stroke.ended_at <= @open.last.time })
    and every at in 1..track.samples.size {
      if track.ends_loss(at) { @avoids(track.time(at - 1), track.time(at)) }
    }
}

// No stroke that's still to be reported will be called complete if it overlaps these times.
spec fn Tracker.avoids(self, from: Int, to: Int) -> Bool {
  (not @open.is_complete or to <= @open.started_at)
    and if @set_aside is some(earlier) and earlier.is_complete {
      to <= earlier.started_at or (earlier.ended_at <= from and not @open.is_complete)
    }
}

// A step avoids the losses that were behind it, and is itself avoided if it's one.
spec fn Tracker.steps_over_losses(
  self,
  before: Tracker,
  follows_loss: Bool,
  ended: Stroke?,
) -> Bool {
  opaque
  from = before.open.last.time
  to = @open.last.time
  if from <= to {
    (ended is none or (ended?.ended_at else 0) <= to)
      and (if follows_loss or to - from > 40_000 { @has_avoided(from, to, ended) })
      and every start: Micros {
        every end: Micros {
          if end <= from and before.avoids(start, end) { @has_avoided(start, end, ended) }
        }
      }
  }
}

spec fn Tracker.has_avoided(self, from: Int, to: Int, ended: Stroke?) -> Bool {
  @avoids(from, to) and if ended is some(stroke) { tracks.avoids(stroke, from, to) }
}

proof fn keeps_losses(step: Step) {
  spec track = step.track
  spec later = step.later()

  require step.continues_track()
  require step.after.steps_over_losses(step.before, step.follows_loss, step.ended)
  require if track.is_in_order() { track.marks_losses() and step.before.keeps_losses_of(track) }

  claim if later.is_in_order() { later.marks_losses() and step.after.keeps_losses_of(later) }

  keeps_past(step)
}

// Any stroke has ended at the point before the latest, and the next has nothing from before that.
pub spec fn Strokes.has_lost_signal(self, before: Strokes, ended: Stroke?) -> Bool {
  open = @open() else return false
  (open.started_at, open.microjoules, open.is_complete) == (open.last.time, 0, false)
    and @set_aside() is none
    and work_in(ended) == before.unreported_work()
    and if ended is some(stroke) {
      (stroke.ending, stroke.is_complete) == (:signal_lost, false)
        and stroke.ended_at == before.latest()?.time
    }
}
