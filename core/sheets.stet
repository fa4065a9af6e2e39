// The splits and efforts that have been handed over, and the rules that they're proved to keep.
// None of this is compiled.
import ./efforts { Course, Effort, Split, Timed }
import ./results { Stroke }
import ./tracks { Track }

// What's been handed over since a standing start, and the course that was set then.
pub spec data Card { course: Course, strokes: List<Stroke>, splits: List<Split> = [] }

pub spec data Closed { card: Card, effort: Effort }

pub spec data Sheet {
  timed: List<Timed> = [],
  open: Card? = none,
  closed: List<Closed> = [],

  // Something was timed with no card open, or a standing start came before the last one's effort.
  has_stray: Bool = false,
}

pub spec fn Sheet.with_stroke(self, ended: Stroke?, course: Course?) -> Sheet {
  stroke = ended else return self
  if stroke.is_standing_start and course is some(set) {
    card = Card { course: set, strokes: [stroke] }
    return Sheet { ..self, open: card, has_stray: @has_stray or @open is not none }
  }

  card = @open else return self
  Sheet { ..self, open: Card { ..card, strokes: card.strokes + [stroke] } }
}

pub spec fn Sheet.with_split(self, ended: Split?) -> Sheet {
  split = ended else return self
  timed = @timed + [Timed.split(split)]
  card = @open else return Sheet { ..self, timed, has_stray: true }
  Sheet { ..self, timed, open: Card { ..card, splits: card.splits + [split] } }
}

pub spec fn Sheet.with_effort(self, ended: Effort?) -> Sheet {
  effort = ended else return self
  timed = @timed + [Timed.effort(effort)]
  card = @open else return Sheet { ..self, timed, has_stray: true }
  Sheet { ..self, timed, open: none, closed: @closed + [Closed { card, effort }] }
}

// When this many splits had ended. With none, that's when the standing start began.
pub spec fn Card.time_after(self, count: Int) -> Int {
  @splits.get(count - 1)?.ended_at else @strokes.first()?.started_at else 0
}

// The splits are numbered from 1, and each begins just where the one before reached its line.
pub spec fn Card.is_in_sequence(self) -> Bool {
  every at in 0..@splits.size {
    split = @splits[at]
    split.number == at + 1
      and split.started_at == @time_after(at)
      and (at == 0 or @splits[at - 1].ending == :finished)
      and (split.ending != :finished or split.millimeters == @course.split_length)
  }
}

pub spec fn Card.adds_up_to(self, effort: Effort) -> Bool {
  effort.splits == @splits.size <= @course.splits
    and effort.started_at == @time_after(0)
    and effort.ended_at == @time_after(@splits.size)
    and effort.microjoules == @splits.sum(split => split.microjoules)
    and effort.millimeters == @splits.sum(split => split.millimeters)
    and effort.angle == @splits.sum(split => split.angle)
}

// An effort either covers its whole course, or ends where its strokes do and has just their work.
pub spec fn Card.ends_as(self, effort: Effort) -> Bool {
  if effort.ending == :finished {
    effort.splits == @course.splits and @splits.last()?.ending == :finished
  } else {
    effort.ended_at == @strokes.last()?.ended_at
      and effort.microjoules == @strokes.sum(stroke => stroke.microjoules)
  }
}

pub spec fn Sheet.adds_up(self) -> Bool {
  not @has_stray
    and (if @open is some(card) { card.is_in_sequence() })
    and every closed in @closed {
      Closed { card, effort } = closed
      card.is_in_sequence() and card.adds_up_to(effort) and card.ends_as(effort)
    }
}

// Unless the split or effort is marked incomplete, none of it is between these two times.
pub spec fn avoids(timed: Timed, from: Int, to: Int) -> Bool {
  match timed {
    :split(split) => not split.is_complete or to <= split.started_at or split.ended_at <= from
    :effort(effort) => not effort.is_complete or to <= effort.started_at or effort.ended_at <= from
  }
}

pub spec fn Sheet.avoids(self, from: Int, to: Int) -> Bool {
  every timed in @timed { avoids(timed, from, to) }
}

pub spec fn Sheet.marks_losses_in(self, track: Track) -> Bool {
  every at in 1..track.samples.size {
    if track.ends_loss(at) { @avoids(track.time(at - 1), track.time(at)) }
  }
}
