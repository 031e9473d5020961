import ./recordings { Condition }

fn segment(start: Int, end: Int, condition: Condition, choices: List<Size>) -> Segment {
  Segment { frames: Span { start, end }, condition, choices }
}

test "a segment is allowed only if its copy has all of its frames in their best condition" {
  recordings = [
    Recording { tape: "A", position: 0, frames: Span { start: 0, end: 20 } },
    Recording {
      tape: "B",
      position: 0,
      frames: Span { start: 0, end: 30 },
      damage: [Span { start: 25, end: 30 }],
    },
  ]
  range = Range("P", Span { start: 0, end: 40 }, recordings)
  for allowed in [
    segment(0, 20, :sound, [0]),
    segment(0, 25, :sound, [1]),
    segment(25, 30, :damaged, [1]),
    segment(30, 40, :unavailable, []),
  ] {
    expect range.allows(allowed)
  }

  for refused in [
    segment(0, 25, :sound, [0]),
    segment(0, 30, :sound, [1]),
    segment(0, 20, :sound, []),
    segment(25, 40, :unavailable, []),
    segment(30, 41, :unavailable, []),
  ] {
    expect not range.allows(refused)
  }
}
