// What the stopwatch relies on a step to do to the strokes, while the crank is riding.
part of strokes

// If the step to this point cuts the stroke short, that has all the work that was still unreported.
pub spec fn Open.leads_to(self, point: Point, ended: Stroke?) -> Bool {
  (ended is none or ended?.started_at == @started_at)
    and (@is_standing_start or ended?.is_standing_start != true)
    and if not can_join(@last, point) {
      @is_cut_as(ended)
    } else if ended?.ending == :stopped and ended?.ended_at == point.time {
      work_in(ended) == @microjoules + work.between(@last, point)
    } else {
      ended?.ending != :stopped or @is_cut_as(ended)
    }
}

pub spec fn Open.is_cut_as(self, ended: Stroke?) -> Bool {
  stroke = ended else return @started_at == @last.time
  (stroke.started_at, stroke.ended_at, stroke.microjoules)
      == (@started_at, @last.time, @microjoules)
    and (@is_standing_start or not stroke.is_standing_start)
}

// Otherwise the next stroke follows on, and isn't a standing start.
pub spec fn Open.follows_on_from(self, before: Open, ended: Stroke?) -> Bool {
  work_in(ended) + @microjoules == before.microjoules + work.between(before.last, @last)
    and @started_at == (ended?.ended_at else before.started_at)
    and (not @is_standing_start or (before.is_standing_start and ended is none))
}

// The crank is riding, and a stop would end a stroke. Only one just after a session's end wouldn't.
spec fn Tracker.would_show_stop(self) -> Bool {
  @phase == :riding and (@open.started_at < @open.last.time or @lingering.time == @open.last.time)
}

pub spec fn Strokes.would_show_stop(self) -> Bool { @tracker?.would_show_stop() == true }

spec fn Tracker.goes_on_riding(self, before: Tracker, ended: Stroke?) -> Bool {
  is_no_stop = if ended is some(stroke) {
    stroke.ending != :stopped
  } else {
    before.would_show_stop()
  }

  if before.phase == :riding {
    before.open.leads_to(@open.last, ended)
      and if can_join(before.open.last, @open.last) and is_no_stop {
        @would_show_stop() and @open.follows_on_from(before.open, ended)
      }
  }
}

pub spec fn Strokes.goes_on_riding(self, before: Strokes, ended: Stroke?) -> Bool {
  if (@tracker, before.tracker) is (some(tracker), some(earlier)) {
    tracker.goes_on_riding(earlier, ended)
  }
}
