// What a researcher asks for.
import ./names { Id }
import ./spans { Span }
import ./timecode { Frame }

// An excerpt keeps its number when others are dropped from the basket.
pub data Excerpt { number: Int, program: Id, frames: Span }

pub fn Excerpt.label(self) -> Text { "excerpt {@number} {@program} {@frames.timecodes()}" }

// A margin stops at the ends of the program. If that has been shortened since the excerpt was
// marked, it counts as running to the excerpt's end, so that nothing is silently trimmed.
pub fn Excerpt.with_margins(self, margin: Frame, length: Frame) -> Span {
  claim result.contains(@frames)
  claim every frame: Int {
    result.has(frame)
      == (@frames.start - margin <= frame < @frames.end + margin
        and 0 <= frame < max(length, @frames.end))
  }

  Span {
    start: max(@frames.start - margin, 0),
    end: max(min(@frames.end + margin, length), @frames.end),
  }
}
