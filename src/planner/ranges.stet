// A range is a stretch of a program that one or more overlapping clips cover. It's planned as a
// whole, so that the frames that they share are read only once.
import /src/names { Id }
import /src/spans { Span }
import ./recordings { Recording }
import ./segments { has_every_choice, is_best, is_on, run_between, Segment }
import ./swaps

// `recordings` has all of the program's copies, and the segments' choices are indexes into it.
pub type Range {
  pub readonly program: Id,
  pub readonly frames: Span,
  pub readonly recordings: [Recording],
  pub readonly segments: List<Segment>,
}
  claim run_between(@segments, @frames.start, @frames.end)
  claim every segment in @segments { is_best(segment, @recordings) }

// Each segment lists all the copies that could supply it.
pub spec fn is_fully_listed(range: Range) -> Bool {
  every segment in range.segments {
    range.frames.contains(segment.frames) and has_every_choice(segment, range.recordings)
  }
}

pub spec fn is_read_from(range: Range, tapes: Set<Id>) -> Bool {
  every segment in range.segments { is_on(segment, range.recordings, tapes) }
}

// Of the chosen tapes, only this one can supply some segment.
pub spec fn is_only_choice(tape: Id, chosen: Set<Id>, range: Range) -> Bool {
  any segment in range.segments {
    segment.condition != :unavailable and every choice in segment.choices {
      if range.recordings.get(choice) is some(recording) and chosen.has(recording.tape) {
        recording.tape == tape
      }
    }
  }
}

pub fn Range.new(program: Id, frames: Span, recordings: [Recording]) -> Range {
  claim result.program == program and result.frames == frames and result.recordings == recordings
  claim is_fully_listed(result)

  Range { program, frames, recordings, segments: segments.survey(recordings, frames) }
}

// Returns the segments that begin in these frames.
pub fn Range.within(self, frames: Span) -> [Segment] {
  start = @segments.partition_point(segment => segment.frames.start < frames.start)
  @segments[start..@segments.partition_point(segment => segment.frames.start < frames.end)]
}

pub fn Range.settle(self, tapes: Set<Id>, pieces: [swaps.Piece]) -> Range {
  claim result.program == @program and result.frames == @frames
  claim result.recordings == @recordings and is_read_from(result, tapes)

  narrowed = @segments.map(segment => swaps.narrow(segment, pieces))
  settled = segments.settle(narrowed, @recordings, tapes, @frames)
  Range { program: @program, frames: @frames, recordings: @recordings, segments: settled }
}
