// One copy of a stretch of a program, as the planner sees it: the catalog's Entry, with where it
// is and its damage.
import /src/names { Id }
import /src/spans { covers, Span }
import /src/timecode { Frame }

// The program's `frames` are on `tape` from `position` on. `damage` is in the tape's timecode.
pub data Recording { tape: Id, position: Frame, frames: Span, damage: List<Span> = [] }

pub type Condition = sound | damaged | unavailable

pub spec fn place_on_tape(recording: Recording, frame: Int) -> Int {
  recording.position + (frame - recording.frames.start)
}

// The condition of a program's frame in this copy.
pub spec fn condition_in(recording: Recording, frame: Int) -> Condition {
  if not (recording.frames.start <= frame < recording.frames.end) { return :unavailable }
  if covers(recording.damage, place_on_tape(recording, frame)) { :damaged } else { :sound }
}

// The condition of a program's frame in the best of these copies.
pub spec fn best_condition(recordings: [Recording], frame: Int) -> Condition {
  if any recording in recordings { condition_in(recording, frame) == :sound } { return :sound }
  if any recording in recordings { condition_in(recording, frame) == :damaged } { return :damaged }
  :unavailable
}

// What to add to a frame of the program to get its place on the tape.
pub fn Recording.shift(self) -> Int { @position - @frames.start }

pub fn Recording.condition_at(self, frame: Frame) -> Condition {
  claim result == condition_in(self, frame)

  if not @frames.has(frame) { return :unavailable }
  place = frame + @shift()
  if @damage.any(stretch => stretch.has(place)) { :damaged } else { :sound }
}

// Returns a first part of `frames` in which this copy's condition doesn't change.
pub fn Recording.steady_part(self, frames: Span) -> Span {
  claim result.start == frames.start and result.end <= frames.end
  claim every frame in result.start..result.end {
    condition_in(self, frame) == condition_in(self, frames.start)
  }

  start = frames.start
  if start >= @frames.end { return frames }
  if start < @frames.start { return Span { start, end: min(frames.end, @frames.start) } }

  shift = @shift()
  var end: Int = min(frames.end, @frames.end)
  for stretch in @damage {
    if start < stretch.start - shift < end { end = stretch.start - shift }
    if start < stretch.end - shift < end { end = stretch.end - shift }
  }

  Span { start, end }
}

// Leaves out the damage that none of these frames has.
pub fn Recording.narrowed_to(self, frames: Span) -> Recording {
  claim every frame in frames.start..frames.end {
    condition_in(result, frame) == condition_in(self, frame)
  }

  damage = @damage.filter(stretch => @reaches(stretch, frames))
  Recording { tape: @tape, position: @position, frames: @frames, damage }
}

// Counts this copy, if it has any of these frames, and each damaged stretch among them.
pub fn Recording.crossings(self, frames: Span) -> Int {
  if not @frames.overlaps(frames) { return 0 }
  1 + @damage.count(stretch => @reaches(stretch, frames))
}

// Whether a stretch of the tape overlaps the place of these frames of the program.
fn Recording.reaches(self, stretch: Span, frames: Span) -> Bool {
  stretch.start - @shift() < frames.end and frames.start < stretch.end - @shift()
}
