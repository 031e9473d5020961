import ./protocol

fn run(edit state: State, line: Str) -> Text {
  :command(:catalog(correction)) = protocol.parse(line) else panic("not a change to the catalog")
  correct(edit state, correction).summary
}

fn with_program() -> State {
  var state = State {}
  _ = run(edit state, "PROGRAM A 00:10:00 Title")
  state
}

test "a shot stays inside its program" {
  var state = with_program()
  expect run(edit state, "SHOT B 00:00:00 00:01:00 Sea") fails Refusal { reason: :missing, .. }
  expect run(edit state, "SHOT A 00:09:00 00:10:00:01 Sea") fails Refusal { reason: :range, .. }
  expect run(edit state, "SHOT A 00:09:00 00:10:00 Sea") == "added the shot"
  expect run(edit state, "PROGRAM A 00:09:30 Title") fails Refusal { reason: :range, .. }
  expect run(edit state, "SHOT A 00:09:00 00:09:30 Sea") == "replaced the shot"
  expect run(edit state, "PROGRAM A 00:09:30 Title") == "corrected A"
  expect run(edit state, "UNSHOT A 00:09:00") == "removed the shot"
  expect run(edit state, "UNSHOT A 00:09:00") fails Refusal { reason: :missing, .. }
}

test "a copy stays inside its program and its tape" {
  var state = with_program()
  expect run(edit state, "RECORD A 00:09:00 00:10:01 T 00:00:00") fails Refusal {
    reason: :range,
    ..,
  }

  expect run(edit state, "RECORD A 00:09:00 00:10:00 T 23:59:00:01") fails Refusal {
    reason: :range,
    ..,
  }

  expect run(edit state, "RECORD A 00:09:00 00:10:00 T 23:59:00") == "added the copy"
  expect run(edit state, "PROGRAM A 00:09:30 Title") fails Refusal { reason: :range, .. }
  expect run(edit state, "UNRECORD T 23:59:00") == "removed the copy"
  expect run(edit state, "UNRECORD T 23:59:00") fails Refusal { reason: :missing, .. }
}

type Small = Int where 1 <= it <= 12

test "a copy is accepted exactly when its stretch of tape is free" (
  copies: List<(Bool, Small, Small)>,
) {
  var state = with_program(), used = Set<(Bool, Int)>()
  for (is_first_tape, position, size) in copies {
    cells = List.filled_by(size, offset => (is_first_tape, position + offset))
    entry = Entry { program: "A", frames: Span { start: 0, end: size } }
    tape: Id = if is_first_tape { "T" } else { "T2" }
    if cells.any(cell => used.has(cell)) {
      expect record(edit state, entry, tape, position) fails Refusal { reason: :overlap, .. }
    } else {
      expect record(edit state, entry, tape, position) == "added the copy"
      used.extend(cells)
    }
  }
}

test "a program has up to 100 copies" {
  var state = with_program()
  for tape in 0..100 {
    _ = run(edit state, "RECORD A 00:00:00 00:10:00 T{tape} 00:00:00")
  }

  expect run(edit state, "RECORD A 00:00:00 00:10:00 U 00:00:00") fails Refusal {
    reason: :full,
    ..,
  }
}

test "a tape has up to 100 damaged stretches, and a wider mark joins them" {
  var state = with_program()
  expect run(edit state, "DAMAGE T 00:00:00 00:00:01") fails Refusal { reason: :missing, .. }
  _ = run(edit state, "RECORD A 00:00:00 00:10:00 T 00:00:00")
  for i in 0..100 {
    _ = correct(edit state, :damage("T", Span { start: 5 * i, end: 5 * i + 3 }))
  }

  expect run(edit state, "DAMAGE T 00:09:00 00:09:01") fails Refusal { reason: :full, .. }
  expect run(edit state, "REPAIR T 00:00:00:01 00:00:00:02") fails Refusal { reason: :full, .. }
  expect run(edit state, "DAMAGE T 00:00:00 00:09:01") == "T has 1 damaged stretch"
}
