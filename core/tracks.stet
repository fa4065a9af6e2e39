// The points that have been cut into strokes, and the rules that those strokes are proved to keep.
// None of this is compiled. As in history.stet, the rules have their own numbers.
import ./strokes { Stroke }
import ./units { Point }

pub spec data Sample { point: Point, follows_loss: Bool }

pub spec data Track { samples: List<Sample> = [], strokes: List<Stroke> = [] }

pub spec fn Track.with_sample(self, sample: Sample) -> Track {
  Track { ..self, samples: @samples + [sample] }
}

pub spec fn Track.with_stroke(self, stroke: Stroke?) -> Track {
  if stroke is some(ended) { Track { ..self, strokes: @strokes + [ended] } } else { self }
}

pub spec fn Track.time(self, at: Int) -> Int { @samples.get(at)?.point.time else 0 }

pub spec fn Track.is_in_order(self) -> Bool {
  every i in 0..@samples.size {
    every j in 0..i { @time(j) <= @time(i) }
  }
}

// Samples went missing just before this one, or it came over 40 ms after the last.
pub spec fn Track.ends_gap(self, at: Int) -> Bool {
  0 < at < @samples.size and (@samples[at].follows_loss or @time(at) - @time(at - 1) > 40_000)
}

// Unless the stroke is marked incomplete, none of it is between these two times.
pub spec fn avoids(stroke: Stroke, from: Int, to: Int) -> Bool {
  not stroke.is_complete or to <= stroke.started_at or stroke.ended_at <= from
}

pub spec fn Track.marks_gaps(self) -> Bool {
  every at in 1..@samples.size {
    if @ends_gap(at) {
      every stroke in @strokes { avoids(stroke, @time(at - 1), @time(at)) }
    }
  }
}
