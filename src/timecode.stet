// Times in a program or on a tape, as counts of frames and as HH:MM:SS:FF.

pub const frames_per_second = 25
pub const max_frame = 24 * 60 * 60 * frames_per_second

pub type Frame = Int where 0 <= it <= max_frame

// Reads HH:MM:SS:FF, or HH:MM:SS for a whole second.
pub fn parse(text: Str) -> Frame? {
  match text.split(':').list() {
    [hours, minutes, seconds] => from_fields(hours, minutes, seconds, "00")
    [hours, minutes, seconds, frames] => from_fields(hours, minutes, seconds, frames)
    else => none
  }
}

fn from_fields(hours: Str, minutes: Str, seconds: Str, frames: Str) -> Frame? {
  whole_minutes = (try parse_field(hours, 25)) * 60 + (try parse_field(minutes, 60))
  whole_seconds = whole_minutes * 60 + (try parse_field(seconds, 60))
  Frame.of(whole_seconds * frames_per_second + (try parse_field(frames, frames_per_second)))
}

fn parse_field(text: Str, limit: Int) -> Int? {
  number = try text.parse_digits(10)
  if text.size == 2 and number < limit { number } else { none }
}

pub fn format(frame: Frame) -> Text {
  "{format_seconds(frame / frames_per_second)}:{(frame % frames_per_second).zero_pad(2)}"
}

pub fn format_seconds(seconds: Int) -> Text {
  [seconds / 3600, seconds / 60 % 60, seconds % 60].map(field => field.zero_pad(2)).join(":")
}

expect parse("01:02:03:04") == 93_079
expect parse("00:00:02") == 50
expect parse("24:00:00:00") == max_frame
expect parse(each("24:00:00:01", "00:60:00", "00:00:60", "00:00:00:25")) is none
expect parse(each("", "00:00", "0:00:00", "-1:00:00", "00:00:00:00:00")) is none

test "a timecode reads back as the same frame" (frame: Frame) {
  expect parse(format(frame)) == frame
}
