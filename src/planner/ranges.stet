// A range is a stretch of a program that one or more overlapping clips cover. It's planned as a
// whole, so that the frames that they share are read only once.
import /src/names { Id }
import /src/spans { Span }
import ./recordings { Recording }
import ./segments { has_every_choice, is_best, is_on, run_between, Segment }

// `recordings` has all of the program's copies, and the segments' choices are indexes into it.
pub type Range {
  pub readonly program: Id,
  pub readonly frames: Span,
  pub readonly recordings: [Recording],
  pub readonly segments: List<Segment>,
}
  claim run_between(@segments, @frames.start, @frames.end)
  claim every segment in @segments { is_best(segment, @recordings) }

// Each segment lists all the copies that could supply it.
pub spec fn is_fully_listed(range: Range) -> Bool {
  every segment in range.segments {
    range.frames.contains(segment.frames) and has_every_choice(segment, range.recordings)
  }
}

pub spec fn is_read_from(range: Range, tapes: Set<Id>) -> Bool {
  every segment in range.segments { is_on(segment, range.recordings, tapes) }
}

// Of the chosen tapes, only this one can supply some segment.
pub spec fn is_only_choice(tape: Id, chosen: Set<Id>, range: Range) -> Bool {
  any segment in range.segments {
    segment.condition != :unavailable and every choice in segment.choices {
      if range.recordings.get(choice) is some(recording) and chosen.has(recording.tape) {
        recording.tape == tape
      }
    }
  }
}

pub spec fn has_no_spare(chosen: Set<Id>, ranges: [Range]) -> Bool {
  every tape in chosen {
    any range in ranges { is_only_choice(tape, chosen, range) }
  }
}

pub fn Range.new(program: Id, frames: Span, recordings: [Recording]) -> Range {
  claim result.program == program and result.frames == frames and result.recordings == recordings
  claim is_fully_listed(result)

  Range { program, frames, recordings, segments: segments.survey(recordings, frames) }
}

// Returns the segments that begin in these frames.
pub fn Range.within(self, frames: Span) -> [Segment] {
  start = @segments.partition_point(segment => segment.frames.start < frames.start)
  @segments[start..@segments.partition_point(segment => segment.frames.start < frames.end)]
}

// Returns the range as a search proposes to read it. The search isn't proved, so this checks its
// answer against the survey, and decides nothing.
pub fn Range.read_as(self, take proposal: List<Segment>, tapes: Set<Id>) -> Range {
  claim result.program == @program and result.frames == @frames
  claim result.recordings == @recordings and is_read_from(result, tapes)
  claim result.segments == old proposal

  var start = @frames.start
  for at, segment in proposal {
    invariant run_between(proposal[..at], @frames.start, start)

    if segment.frames.start != start { panic("a proposal has no gap and no overlap") }
    if not @allows(segment) {
      panic("a proposed copy has its frames in their best condition")
    }

    if not segment.choices.all(choice => tapes.has(@recordings[choice].tape)) {
      panic("a proposed copy is on a chosen tape")
    }

    start = segment.frames.end
  }

  if start != @frames.end { panic("a proposal reaches the end of its range") }
  Range { program: @program, frames: @frames, recordings: @recordings, segments: proposal }
}

// Whether it spans whole segments of this range, which all have its condition and its choices.
fn Range.allows(self, proposed: Segment) -> Bool {
  claim if result { is_best(proposed, @recordings) }

  spanned = @within(proposed.frames)
  if spanned.first()?.frames.start != proposed.frames.start { return false }
  if spanned.last()?.frames.end != proposed.frames.end { return false }
  prove every frame in proposed.frames.start..proposed.frames.end {
    any segment in spanned { segment.frames.has(frame) }
  } by {
    spans.end_to_end_covers(
      spanned.map(segment => segment.frames),
      proposed.frames.start,
      proposed.frames.end,
      frame,
    )
  }

  proposed.choices.is_empty() == (proposed.condition == :unavailable) and spanned.all(segment => {
    segment.condition == proposed.condition
      and proposed.choices.all(choice => segment.choices.has(choice))
  })
}
