// The parts that an excerpt is reassembled from.
import /src/names { Id }
import /src/spans { Span }
import ./drafts
import ./loads { TapeStretch }
import ./ranges { Range }
import ./recordings { best_condition, Condition, condition_in, place_on_tape, Recording }
import ./segments { is_best, Segment }

// `stretch` is in the tape's timecode.
pub data Source { tape: Id, stretch: Span, is_damaged: Bool }

pub fn Source.tape_stretch(self) -> TapeStretch { TapeStretch { tape: @tape, stretch: @stretch } }

// A part with no source is unavailable.
pub data Part { frames: Span, source: Source? }

// The part's stretch of tape holds exactly its frames, in the condition that it states, and no copy
// has any of them in a better one.
pub spec fn is_right(part: Part, recordings: [Recording]) -> Bool {
  frames = part.frames
  source = part.source else return every frame in frames.start..frames.end {
    best_condition(recordings, frame) == :unavailable
  }

  stated: Condition = if source.is_damaged { :damaged } else { :sound }
  any recording in recordings {
    recording.tape == source.tape
      and source.stretch.start == place_on_tape(recording, frames.start)
      and source.stretch.end == place_on_tape(recording, frames.end)
      and every frame in frames.start..frames.end {
        condition_in(recording, frame) == stated and best_condition(recordings, frame) == stated
      }
  }
}

pub spec fn make_up(parts: [Part], start: Int, end: Int) -> Bool {
  spans.are_end_to_end(parts.map(part => part.frames), start, end)
}

// The part is inside the segment, and comes from the one copy that supplies all of that.
pub spec fn is_cut_from(part: Part, segment: Segment, recordings: [Recording]) -> Bool {
  segment.frames.start <= part.frames.start
    and part.frames.end <= segment.frames.end
    and if part.source is some(source) {
      segment.choices.first() is some(choice)
        and recordings.get(choice) is some(recording)
        and source.tape == recording.tape
        and source.stretch.start == place_on_tape(recording, part.frames.start)
    }
}

// Any frames that two parts of a program share come from the same place on the same tape.
pub spec fn agree(first: Part, second: Part) -> Bool {
  if first.frames.start < second.frames.end
      and second.frames.start < first.frames.end
      and first.source is some(one)
      and second.source is some(other) {
    one.tape == other.tape
      and one.stretch.start - first.frames.start == other.stretch.start - second.frames.start
  }
}

// Returns the parts for `wanted`, out of a range that contains it. Each segment is read from its
// first choice, which after `Range.read_as` is the one that the search proposed.
pub fn cut(range: Range, wanted: Span) -> List<Part> {
  require range.frames.contains(wanted)
  claim make_up(result, wanted.start, wanted.end)
  claim every part in result { is_right(part, range.recordings) }
  claim every part in result {
    any segment in range.segments { is_cut_from(part, segment, range.recordings) }
  }

  var parts = List<Part>(), start = wanted.start
  for at, segment in range.segments {
    invariant start
      == (if at == 0 {
        wanted.start
      } else {
        range.segments[at - 1].frames.end.clamp(wanted.start, wanted.end)
      })

    invariant make_up(parts, wanted.start, start)

    end = min(segment.frames.end, wanted.end)
    if start < end {
      parts.push(part_of(segment, range.recordings, Span { start, end }))
      start = end
    }
  }

  parts
}

fn part_of(segment: Segment, recordings: [Recording], frames: Span) -> Part {
  proved require is_best(segment, recordings) and segment.frames.contains(frames)
  claim result.frames == frames and is_right(result, recordings)
  claim is_cut_from(result, segment, recordings)

  choice = segment.choices.first() else return Part { frames, source: none }
  recording = recordings[choice]
  stretch = Span { start: frames.start + recording.shift(), end: frames.end + recording.shift() }
  Part {
    frames,
    source: Source { tape: recording.tape, stretch, is_damaged: segment.condition == :damaged },
  }
}

test "an excerpt stays on one copy while it can, and uses only the chosen tapes" {
  copies = [
    Recording { tape: "A", position: 100, frames: Span { start: 0, end: 20 } },
    Recording {
      tape: "B",
      position: 200,
      frames: Span { start: 0, end: 30 },
      damage: [Span { start: 225, end: 300 }],
    },
    Recording { tape: "C", position: 0, frames: Span { start: 0, end: 25 } },
  ]
  ranges = [Range("P", Span { start: 0, end: 50 }, copies)]
  tapes = Set.of([Id("A"), Id("B")])
  var draft = drafts.Draft(ranges, 0)
  draft.route_on(tapes)
  expect cut(ranges[0].read_as(draft.proposal(0), tapes), Span { start: 5, end: 40 }) == [
    Part {
      frames: Span { start: 5, end: 25 },
      source: Source { tape: "B", stretch: Span { start: 205, end: 225 }, is_damaged: false },
    },
    Part {
      frames: Span { start: 25, end: 30 },
      source: Source { tape: "B", stretch: Span { start: 225, end: 230 }, is_damaged: true },
    },
    Part { frames: Span { start: 30, end: 40 }, source: none },
  ]
}
