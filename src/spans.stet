// Stretches of frames, in a program or on a tape.
import ./timecode { Frame }

// The frame at `end` is the first one that's left out.
pub data Span { start: Frame, end: Frame } where start < end

pub fn Span.size(self) -> Frame { @end - @start }

pub fn Span.timecodes(self) -> Text { "{timecode.format(@start)} {timecode.format(@end)}" }
