// Why an effort's splits add up to it, and why its strokes do if it's cut short.
part of stopwatch

// This holds between points.
spec fn Attempt.is_sound(self) -> Bool {
  @whole.started_at <= @split.started_at <= @last.time
    and (@number == 1 or @whole.started_at < @split.started_at)
    and (@split.started_at < @last.time or (@split.microjoules == 0 and @split.angle == 0))
    and @number <= @course.splits
    and @line == @course.angle_at(@number)
    and @whole.angle < @line
}

// The splits that have been handed over and the one that's under way make up the whole.
spec fn Attempt.has_splits_of(self, card: Card) -> Bool {
  card.course == @course
    and card.strokes.size > 0
    and card.splits.size == @number - 1
    and (@number == 1 or card.splits.last()?.ending == :finished)
    and @whole.started_at == card.time_after(0)
    and @split.started_at == card.time_after(card.splits.size)
    and @whole.microjoules == card.splits.sum(split => split.microjoules) + @split.microjoules
    and @whole.angle == card.splits.sum(split => split.angle) + @split.angle
    and @millimeters_before() == card.splits.sum(split => split.millimeters)
    and is_distance(@millimeters_before(), @whole.angle - @split.angle, @course)
}

spec fn is_distance(millimeters: Int, angle: Int, course: Course) -> Bool {
  millimeters * 65_536 <= angle * course.rollout < (millimeters + 1) * 65_536
}

// And so do the strokes that have been handed over and the one that's open.
spec fn Attempt.has_strokes_of(self, card: Card, open: Open) -> Bool {
  @last == open.last
    and not open.is_standing_start
    and card.strokes.last()?.ended_at == open.started_at
    and @whole.started_at < @last.time
    and @whole.microjoules == card.strokes.sum(stroke => stroke.microjoules) + open.microjoules
}

pub spec fn Stopwatch.is_timing(self) -> Bool { @attempt is not none }

pub spec fn Stopwatch.keeps_up_with(self, open: Open?) -> Bool {
  opaque
  @sheet.adds_up() and match (@attempt, @sheet.open, open) {
    (none, none, _) => true
    (some(attempt), some(card), some(stroke)) =>
      attempt.has_splits_of(card) and attempt.has_strokes_of(card, stroke)
    else => false
  }
}

spec fn Stopwatch.has_use_for(self, stroke: Stroke?) -> Bool {
  @is_timing() or stroke?.is_standing_start == true
}

pub spec fn Stopwatch.goes_on_timing(
  self,
  before: Stopwatch,
  point: Point,
  stroke: Stroke?,
  open: Open?,
) -> Bool {
  if before.keeps_up_with(open) {
    if not before.has_use_for(stroke) {
      not @is_timing() and every next: Open { @keeps_up_with(next) }
    } else if open is some(earlier) and earlier.leads_to(point, stroke) {
      (not @is_timing() or (can_join(earlier.last, point) and stroke?.ending != :stopped))
        and every next: Open {
          if not @is_timing() or (next.last == point and next.follows_on_from(earlier, stroke)) {
            @keeps_up_with(next)
          }
        }
    } else {
      true
    }
  }
}

// The sheet once this stroke, and then these splits and this effort, have been handed over.
pub spec fn Stopwatch.sheet_after(self, stroke: Stroke?, ended: Ended) -> Sheet {
  @sheet.with_stroke(stroke, @course)
    .with_split(ended.finished)
    .with_split(ended.cut_short)
    .with_effort(ended.effort)
}
