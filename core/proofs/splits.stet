// Why an effort's splits add up to it, and why its strokes do if it's cut short.
part of stopwatch

// This holds between points.
spec fn Attempt.is_sound(self) -> Bool {
  @whole.started_at <= @split.started_at <= @last.time
    and (@number == 1) == (@whole.started_at == @split.started_at)
    and (@split.started_at < @last.time or (@split.microjoules == 0 and @split.angle == 0))
    and @number <= @course.splits
    and @line == @course.angle_at(@number)
    and @whole.angle < @line
    and ((@whole.angle - @split.angle) * @course.rollout).floor_div(65_536) == @millimeters_before()
}

// What the splits that have been handed over come to.
spec data Totals {
  course: Course,
  splits: Int,
  started_at: Int,
  ended_at: Int,
  millimeters: Int,
  microjoules: Int,
  angle: Int,
  is_at_line: Bool,
}

spec fn totals_of(card: Card) -> Totals {
  Totals {
    course: card.course,
    splits: card.splits.size,
    started_at: card.time_after(0),
    ended_at: card.time_after(card.splits.size),
    millimeters: card.splits.sum(split => split.millimeters),
    microjoules: card.splits.sum(split => split.microjoules),
    angle: card.splits.sum(split => split.angle),
    is_at_line: card.splits.size == 0 or card.splits.last()?.ending == :finished,
  }
}

// They and the split that's under way make up the whole.
spec fn Attempt.totals(self) -> Totals {
  Totals {
    course: @course,
    splits: @number - 1,
    started_at: @whole.started_at,
    ended_at: @split.started_at,
    millimeters: @millimeters_before(),
    microjoules: @whole.microjoules - @split.microjoules,
    angle: @whole.angle - @split.angle,
    is_at_line: true,
  }
}

spec fn Totals.plus(self, ended: Split?) -> Totals {
  split = ended else return self
  Totals {
    ..self,
    splits: @splits + 1,
    ended_at: split.ended_at,
    millimeters: @millimeters + split.millimeters,
    microjoules: @microjoules + split.microjoules,
    angle: @angle + split.angle,
    is_at_line: split.ending == :finished,
  }
}

spec fn Totals.leads_to(self, ended: Split?) -> Bool {
  split = ended else return true
  @is_at_line
    and split.number == @splits + 1
    and split.started_at == @ended_at
    and (split.ending != :finished or split.millimeters == @course.split_length)
}

spec fn Totals.matches(self, effort: Effort) -> Bool {
  effort.splits == @splits <= @course.splits
    and effort.started_at == @started_at
    and effort.ended_at == @ended_at
    and effort.millimeters == @millimeters
    and effort.microjoules == @microjoules
    and effort.angle == @angle
    and (effort.ending != :finished or (@is_at_line and @splits == @course.splits))
}

spec fn Totals.after(self, ended: Ended) -> Totals { @plus(ended.finished).plus(ended.cut_short) }

spec fn Totals.allows(self, ended: Ended) -> Bool {
  @leads_to(ended.finished)
    and @plus(ended.finished).leads_to(ended.cut_short)
    and if ended.effort is some(effort) { @after(ended).matches(effort) }
}

spec fn Attempt.goes_on_adding_up(self, before: Attempt, ended: Ended) -> Bool {
  before.totals().allows(ended)
    and if ended.effort is none { @is_sound() and @totals() == before.totals().after(ended) }
}

proof fn keeps_totals(sheet: Sheet, split: Split?) {
  claim if sheet.adds_up() and sheet.open is some(card) and totals_of(card).leads_to(split) {
    sheet.with_split(split).adds_up()
      and sheet.with_split(split).open is some(later)
      and totals_of(later) == totals_of(card).plus(split)
  }
}

proof fn keeps_adding_up(sheet: Sheet, ended: Ended) {
  spec later = ended.added_to(sheet)

  claim if sheet.adds_up() and sheet.open is some(card) and totals_of(card).allows(ended) {
    if ended.effort is some(effort) {
      later.open is none
        and if effort.ending == :finished or card.ends_as(effort) { later.adds_up() }
    } else {
      later.adds_up()
        and later.open is some(next)
        and next.strokes == card.strokes
        and totals_of(next) == totals_of(card).after(ended)
    }
  }

  keeps_totals(sheet, ended.finished)
  keeps_totals(sheet.with_split(ended.finished), ended.cut_short)
}

// The strokes that have been handed over and the one that's open make up the whole too.
spec fn Attempt.has_strokes_of(self, card: Card, open: Open) -> Bool {
  @last == open.last
    and not open.is_standing_start
    and card.strokes.last()?.ended_at == open.started_at
    and @whole.started_at < @last.time
    and @whole.microjoules == card.strokes.sum(stroke => stroke.microjoules) + open.microjoules
}

// The effort takes just the steps that the strokes do, and ends with them unless it's empty.
spec fn Attempt.goes_with_strokes(
  self,
  before: Attempt,
  point: Point,
  stroke: Stroke?,
  ended: Ended,
) -> Bool {
  is_stop = stroke?.ending == :stopped
  takes_step = can_join(before.last, point) and (not is_stop or stroke?.ended_at == point.time)
  time = if takes_step { point.time } else { before.last.time }
  total = before.whole.microjoules + if takes_step { work.between(before.last, point) } else { 0 }
  if ended.effort is some(effort) {
    effort.ending == :finished or (effort.ended_at == time and effort.microjoules == total)
  } else if takes_step {
    not is_stop and @last == point and @whole.microjoules == total
  } else {
    time == before.whole.started_at
  }
}

pub spec fn Stopwatch.is_timing(self) -> Bool { @attempt is not none }

pub spec fn Stopwatch.keeps_up_with(self, open: Open?) -> Bool {
  opaque
  @sheet.adds_up() and match (@attempt, @sheet.open, open) {
    (none, none, _) => true
    (some(attempt), some(card), some(stroke)) =>
      attempt.totals() == totals_of(card) and attempt.has_strokes_of(card, stroke)
    else => false
  }
}

spec fn Stopwatch.has_use_for(self, stroke: Stroke?) -> Bool {
  @is_timing() or stroke?.is_standing_start == true
}

pub spec fn Stopwatch.goes_on_timing(
  self,
  before: Stopwatch,
  point: Point,
  stroke: Stroke?,
  open: Open?,
) -> Bool {
  if before.keeps_up_with(open) {
    if not before.has_use_for(stroke) {
      not @is_timing() and every next: Open { @keeps_up_with(next) }
    } else if open is some(earlier) and earlier.leads_to(point, stroke) {
      (not @is_timing() or (can_join(earlier.last, point) and stroke?.ending != :stopped))
        and every next: Open {
          if not @is_timing() or (next.last == point and next.follows_on_from(earlier, stroke)) {
            @keeps_up_with(next)
          }
        }
    } else {
      true
    }
  }
}

// The sheet once this stroke, and then these splits and this effort, have been handed over.
pub spec fn Stopwatch.sheet_after(self, stroke: Stroke?, ended: Ended) -> Sheet {
  ended.added_to(@sheet.with_stroke(stroke, @course))
}

spec fn Ended.added_to(self, sheet: Sheet) -> Sheet {
  sheet.with_split(@finished).with_split(@cut_short).with_effort(@effort)
}
