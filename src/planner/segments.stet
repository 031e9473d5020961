// Cuts a range of a program wherever the choice of copies changes.
import /src/spans { Span }
import ./recordings { best_condition, Condition, condition_in, Recording }

// Any one of the `choices`, which are indexes of recordings, can supply all of these frames.
pub data Segment { frames: Span, condition: Condition, choices: List<Size> }

// No copy has any of these frames in a better condition, and each choice has them all in that one.
pub spec fn is_best(segment: Segment, recordings: [Recording]) -> Bool {
  segment.choices.is_empty() == (segment.condition == :unavailable)
    and every choice in segment.choices { choice < recordings.size }
    and every frame in segment.frames.start..segment.frames.end {
      best_condition(recordings, frame) == segment.condition and every choice in segment.choices {
        condition_in(recordings[choice], frame) == segment.condition
      }
    }
}

// The segments run from `start` to `end`, with no gap and no overlap.
pub spec fn run_between(segments: [Segment], start: Int, end: Int) -> Bool {
  if segments.size == 0 { return start == end }
  segments[0].frames.start == start
    and segments[segments.size - 1].frames.end == end
    and every i in 1..segments.size { segments[i - 1].frames.end == segments[i].frames.start }
}

pub fn survey(recordings: [Recording], range: Span) -> List<Segment> {
  claim run_between(result, range.start, range.end)
  claim every segment in result { is_best(segment, recordings) }

  var segments = List<Segment>(), start = range.start
  while start < range.end {
    invariant start <= range.end and run_between(segments, range.start, start)
    invariant every segment in segments { is_best(segment, recordings) }

    segment = first_segment(recordings, Span { start, end: range.end })
    start = segment.frames.end
    segments.push(segment)
  }

  segments
}

fn first_segment(recordings: [Recording], range: Span) -> Segment {
  claim result.frames.start == range.start and result.frames.end <= range.end
  claim is_best(result, recordings)

  var frames = range, sound = List<Size>(), damaged = List<Size>()
  for at, recording in recordings {
    invariant frames.start == range.start and frames.end <= range.end
    invariant every i in 0..at {
      every frame in frames.start..frames.end {
        condition_in(recordings[i], frame) == condition_in(recordings[i], range.start)
      }
    }

    invariant every i in sound {
      i < at and condition_in(recordings[i], range.start) == :sound
    }

    invariant every i in damaged {
      i < at and condition_in(recordings[i], range.start) == :damaged
    }

    invariant every i in 0..at {
      match condition_in(recordings[i], range.start) {
        :sound => sound.size > 0
        :damaged => damaged.size > 0
        :unavailable => true
      }
    }

    frames = recording.steady_part(frames)
    match recording.condition_at(range.start) {
      :sound => sound.push(at)
      :damaged => damaged.push(at)
      :unavailable => {}
    }
  }

  if not sound.is_empty() { return Segment { frames, condition: :sound, choices: sound } }
  if not damaged.is_empty() {
    return Segment { frames, condition: :damaged, choices: damaged }
  }

  Segment { frames, condition: :unavailable, choices: [] }
}

test "a range is cut where copies and damage begin and end" {
  first = Recording {
    tape: "A",
    position: 100,
    frames: Span { start: 0, end: 30 },
    damage: [Span { start: 110, end: 125 }],
  }

  second = Recording { tape: "B", position: 0, frames: Span { start: 20, end: 40 } }
  segments = survey([first, second], Span { start: 5, end: 50 })
  expect segments.map(segment => (Int(segment.frames.end), segment.condition, segment.choices)) == [
    (10, :sound, [0]),
    (20, :damaged, [0]),
    (25, :sound, [1]),
    (30, :sound, [0, 1]),
    (40, :sound, [1]),
    (50, :unavailable, []),
  ]
}
