// Stretches of frames, in a program or on a tape.
import ./timecode { Frame }

// The frame at `end` is the first one that's left out.
pub data Span { start: Frame, end: Frame } where start < end

pub fn Span.size(self) -> Frame { @end - @start }

pub fn Span.has(self, frame: Int) -> Bool { @start <= frame < @end }

pub fn Span.contains(self, other: Span) -> Bool { @start <= other.start and other.end <= @end }

pub fn Span.overlaps(self, other: Span) -> Bool { @start < other.end and other.start < @end }

pub fn Span.timecodes(self) -> Text { "{timecode.format(@start)} {timecode.format(@end)}" }

pub spec fn covers(spans: [Span], frame: Int) -> Bool {
  any span in spans { span.start <= frame < span.end }
}

// Each span ends before the next begins, with a gap between them.
pub spec fn run_forward(spans: [Span]) -> Bool {
  every i in 1..spans.size { spans[i - 1].end < spans[i].start }
}

// The spans run from `start` to `end`, with no gap and no overlap.
pub spec fn are_end_to_end(spans: [Span], start: Int, end: Int) -> Bool {
  if spans.size == 0 { return start == end }
  spans[0].start == start
    and spans[spans.size - 1].end == end
    and every i in 1..spans.size { spans[i - 1].end == spans[i].start }
}

pub proof fn end_to_end_covers(spans: [Span], start: Int, end: Int, frame: Int) {
  require are_end_to_end(spans, start, end), start <= frame < end
  claim covers(spans, frame)

  if frame >= spans[0].end { end_to_end_covers(spans[1..], spans[0].end, end, frame) }
}

// Joins the spans that overlap or touch.
pub fn join(spans: [Span]) -> List<Span> {
  claim run_forward(result)
  claim every j in 0..result.size {
    every i in 0..j { result[i].end < result[j].start }
  }

  claim every frame: Int { covers(result, frame) == covers(spans, frame) }

  sorted = spans.sorted_by(span => span.start)
  var joined = List<Span>()
  for at, span in sorted {
    invariant every frame: Int { covers(joined, frame) == covers(sorted[..at], frame) }
    invariant if joined.last() is some(last) { at > 0 and last.start <= sorted[at - 1].start }

    if joined.last() is some(last) and span.start <= last.end {
      joined[joined.size - 1] = Span { start: last.start, end: max(last.end, span.end) }
    } else {
      joined.push(span)
    }
  }

  joined
}

pub fn subtract(spans: [Span], hole: Span) -> List<Span> {
  claim every frame: Int {
    covers(result, frame) == (covers(spans, frame) and not hole.has(frame))
  }

  var left = List<Span>()
  for span in spans {
    if span.start < hole.start { left.push(Span { ..span, end: min(span.end, hole.start) }) }
    if span.end > hole.end { left.push(Span { ..span, start: max(span.start, hole.end) }) }
  }

  left
}

pub fn intersection(stretches: [Span], others: [Span]) -> List<Span> {
  claim run_forward(result)
  claim every place: Int {
    covers(result, place) == (covers(stretches, place) and covers(others, place))
  }

  var found = List<Span>()
  for stretch in stretches { found += frames_within(stretch, stretch.start, others) }
  join(found)
}

// Returns those of `frames`, which begin at `position` on a tape, that are in these stretches of
// it.
pub fn frames_within(frames: Span, position: Frame, stretches: [Span]) -> List<Span> {
  claim every frame: Int {
    covers(result, frame)
      == (frames.has(frame) and covers(stretches, position + (frame - frames.start)))
  }

  shift = position - frames.start
  stretches.filter_map(stretch => {
    start = max(stretch.start - shift, frames.start)
    end = min(stretch.end - shift, frames.end)
    if start < end { Span { start, end } } else { none }
  })
}
