// What a researcher asks for.
import ./names { Id }
import ./spans { Span }

// An excerpt keeps its number when others are dropped from the basket.
pub data Excerpt { number: Int, program: Id, frames: Span }

pub fn Excerpt.label(self) -> Text { "excerpt {@number} {@program} {@frames.timecodes()}" }
