// Cuts a range of a program wherever the choice of copies changes.
import /src/names { Id }
import /src/spans { Span }
import ./recordings { best_condition, Condition, condition_in, Recording }

// Any one of the `choices`, which are indexes of recordings, can supply all of these frames.
pub data Segment { frames: Span, condition: Condition, choices: List<Size> }

// No copy has any of these frames in a better condition, and each choice has them all in that one.
pub spec fn is_best(segment: Segment, recordings: [Recording]) -> Bool {
  segment.choices.is_empty() == (segment.condition == :unavailable)
    and every choice in segment.choices { choice < recordings.size }
    and every frame in segment.frames.start..segment.frames.end {
      best_condition(recordings, frame) == segment.condition and every choice in segment.choices {
        condition_in(recordings[choice], frame) == segment.condition
      }
    }
}

// No copy that has the first frame in the best condition is left out of the choices.
pub spec fn has_every_choice(segment: Segment, recordings: [Recording]) -> Bool {
  segment.condition == :unavailable or every at, recording in recordings {
    if condition_in(recording, segment.frames.start) == segment.condition {
      segment.choices.has(at)
    }
  }
}

pub spec fn is_on(segment: Segment, recordings: [Recording], tapes: Set<Id>) -> Bool {
  every choice in segment.choices {
    recordings.get(choice) is some(recording) and tapes.has(recording.tape)
  }
}

pub spec fn run_between(segments: [Segment], start: Int, end: Int) -> Bool {
  spans.are_end_to_end(segments.map(segment => segment.frames), start, end)
}

pub fn survey(recordings: [Recording], range: Span) -> List<Segment> {
  claim run_between(result, range.start, range.end)
  claim every segment in result { is_best(segment, recordings) }
  claim every segment in result {
    range.contains(segment.frames) and has_every_choice(segment, recordings)
  }

  // Each segment looks through all the damage, and CHECKOUT limits only what's in the range.
  narrowed = recordings.map(recording => recording.narrowed_to(range))
  var segments = List<Segment>(), start = range.start
  while start < range.end {
    segment = first_segment(narrowed, Span { start, end: range.end })
    start = segment.frames.end
    segments.push(segment)
  }

  segments
}

fn first_segment(recordings: [Recording], range: Span) -> Segment {
  claim result.frames.start == range.start and result.frames.end <= range.end
  claim is_best(result, recordings) and has_every_choice(result, recordings)

  var frames = range, sound = List<Size>(), damaged = List<Size>()
  for at, recording in recordings {
    invariant every i in 0..at {
      every frame in frames.start..frames.end {
        condition_in(recordings[i], frame) == condition_in(recordings[i], range.start)
      }
    }

    // Each list has only copies in its condition.
    invariant every i in sound {
      i < at and condition_in(recordings[i], range.start) == :sound
    }

    invariant every i in damaged {
      i < at and condition_in(recordings[i], range.start) == :damaged
    }

    // It has all such copies so far, which is what lets a tape be called the only choice.
    invariant every i in 0..at {
      match condition_in(recordings[i], range.start) {
        :sound => sound.has(i)
        :damaged => damaged.has(i)
        :unavailable => true
      }
    }

    frames = recording.steady_part(frames)
    match recording.condition_at(range.start) {
      :sound => sound.push(at)
      :damaged => damaged.push(at)
      :unavailable => {}
    }
  }

  if not sound.is_empty() { return Segment { frames, condition: :sound, choices: sound } }
  if not damaged.is_empty() {
    return Segment { frames, condition: :damaged, choices: damaged }
  }

  Segment { frames, condition: :unavailable, choices: [] }
}

// Returns the copies that are never read, because an earlier one on the same tape is a
// choice wherever they are.
pub fn repeats(segments: [Segment], recordings: [Recording]) -> Set<Size> {
  var found = Set<Size>()
  for at, recording in recordings {
    for other_at, other in recordings {
      if other.tape == recording.tape
          and other.shift() < recording.shift()
          and segments.all(it => not it.choices.has(at) or it.choices.has(other_at)) {
        found.add(at)
        break
      }
    }
  }

  found
}

// Returns the two as one segment, if a single copy can supply both or neither is available.
pub fn Segment.followed_by(self, next: Segment) -> Segment? {
  require @frames.end == next.frames.start
  claim if result is some(both) {
    both.frames.start == @frames.start and both.frames.end == next.frames.end
  }

  claim if result is some(both) {
    every choice in both.choices { @choices.has(choice) }
  }

  claim every recordings: List<Recording> {
    if result is some(both) and is_best(self, recordings) and is_best(next, recordings) {
      is_best(both, recordings)
    }
  }

  if @condition != next.condition { return none }
  choices = @choices.filter(choice => next.choices.has(choice))
  if choices.is_empty() and @condition != :unavailable { return none }
  Segment { frames: Span { ..@frames, end: next.frames.end }, condition: @condition, choices }
}

test "a range is cut where copies and damage begin and end" {
  first = Recording {
    tape: "A",
    position: 100,
    frames: Span { start: 0, end: 30 },
    damage: [Span { start: 110, end: 125 }],
  }

  second = Recording { tape: "B", position: 0, frames: Span { start: 20, end: 40 } }
  segments = survey([first, second], Span { start: 5, end: 50 })
  expect segments.map(segment => (Int(segment.frames.end), segment.condition, segment.choices)) == [
    (10, :sound, [0]),
    (20, :damaged, [0]),
    (25, :sound, [1]),
    (30, :sound, [0, 1]),
    (40, :sound, [1]),
    (50, :unavailable, []),
  ]
}
