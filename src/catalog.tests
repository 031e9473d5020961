import random
import ./plain_archive { Archive, Spot, Stretch }
import ./plain_desk
import ./protocol

fn run(edit state: State, line: Str) -> Text {
  :command(:catalog(correction)) = protocol.parse(line) else panic("not a change to the catalog")
  correct(edit state, correction).summary
}

fn with_program() -> State {
  var state = State {}
  _ = run(edit state, "PROGRAM A 00:10:00 Title")
  state
}

test "a shot stays inside its program" {
  var state = with_program()
  expect run(edit state, "SHOT B 00:00:00 00:01:00 Sea") fails Refusal { reason: :missing, .. }
  expect run(edit state, "SHOT A 00:09:00 00:10:00:01 Sea") fails Refusal { reason: :range, .. }
  expect run(edit state, "SHOT A 00:09:00 00:10:00 Sea") == "added the shot"
  expect run(edit state, "PROGRAM A 00:09:30 Title") fails Refusal { reason: :range, .. }
  expect run(edit state, "SHOT A 00:09:00 00:09:30 Sea") == "replaced the shot"
  expect run(edit state, "PROGRAM A 00:09:30 Title") == "corrected A"
  expect run(edit state, "UNSHOT A 00:09:00") == "removed the shot"
  expect run(edit state, "UNSHOT A 00:09:00") fails Refusal { reason: :missing, .. }
}

test "a copy stays inside its program and its tape" {
  var state = with_program()
  expect run(edit state, "RECORD A 00:09:00 00:10:01 T 00:00:00") fails Refusal {
    reason: :range,
    ..,
  }

  expect run(edit state, "RECORD A 00:09:00 00:10:00 T 23:59:00:01") fails Refusal {
    reason: :range,
    ..,
  }

  expect run(edit state, "RECORD A 00:09:00 00:10:00 T 23:59:00") == "added the copy"
  expect run(edit state, "PROGRAM A 00:09:30 Title") fails Refusal { reason: :range, .. }
  expect run(edit state, "UNRECORD T 23:59:00") == "removed the copy"
  expect run(edit state, "UNRECORD T 23:59:00") fails Refusal { reason: :missing, .. }
}

type Small = Int where 1 <= it <= 12

test "a copy is accepted exactly when its stretch of tape is free" (
  copies: List<(Bool, Small, Small)>,
) {
  var state = with_program(), used = Set<(Bool, Int)>()
  for (is_first_tape, position, size) in copies {
    cells = List.filled_by(size, offset => (is_first_tape, position + offset))
    entry = Entry { program: "A", frames: Span { start: 0, end: size } }
    tape: Id = if is_first_tape { "T" } else { "T2" }
    if cells.any(cell => used.has(cell)) {
      expect record(edit state, entry, tape, position) fails Refusal { reason: :overlap, .. }
    } else {
      expect record(edit state, entry, tape, position) == "added the copy"
      used.extend(cells)
    }
  }
}

test "a program has up to 100 copies" {
  var state = with_program()
  for tape in 0..100 {
    _ = run(edit state, "RECORD A 00:00:00 00:10:00 T{tape} 00:00:00")
  }

  expect run(edit state, "RECORD A 00:00:00 00:10:00 U 00:00:00") fails Refusal {
    reason: :full,
    ..,
  }
}

test "a tape has up to 1,000 damaged stretches, and a wider mark joins them" {
  var state = with_program()
  expect run(edit state, "DAMAGE T 00:00:00 00:00:01") fails Refusal { reason: :missing, .. }
  _ = run(edit state, "RECORD A 00:00:00 00:10:00 T 00:00:00")
  for i in 0..1_000 {
    _ = correct(edit state, :damage("T", Span { start: 5 * i, end: 5 * i + 3 }))
  }

  expect run(edit state, "DAMAGE T 00:09:00 00:09:01") fails Refusal { reason: :full, .. }
  expect run(edit state, "REPAIR T 00:00:00:01 00:00:00:02") fails Refusal { reason: :full, .. }
  expect run(edit state, "DAMAGE T 00:00:00 00:09:01") == "T has 1 damaged stretch"
}

// Makes the correction in the catalog and in its model, which have to agree on the answer.
fn correct_both(edit state: State, edit model: Archive, correction: plain_desk.Correction) {
  expected = plain_desk.correct(edit model, correction)
  _ = run(edit state, correction.line()) catch refusal {
    expect "ERR {refusal.reason.name}" == expected
    return
  }

  expect expected == "OK"
}

fn spots_of(stretches: [Span]) -> Set<Spot> {
  places = stretches.flat_map(stretch => List.filled_by(stretch.size(), i => stretch.start + i))
  Set.of(places.map(place => Spot { tape: "T", place }))
}

test "however worn a tape is, its marks are kept unless they'd pass 1,000 stretches" (seed: u64) {
  var rng = random.new(seed), state = State {}, model = Archive {}
  correct_both(edit state, edit model, :program("A", 1))
  correct_both(
    edit state,
    edit model,
    :record("A", Stretch { start: 0, end: 1 }, Spot { tape: "T", place: 0 }),
  )

  marked = if rng.below(4) == 0 { rng.below(1_000) } else { 1_000 - rng.below(3) }
  stretches = List.filled_by(marked, i => Span { start: 8 * i, end: 8 * i + 3 })
  state.damage.put("T", Damage { stretches })
  model.damaged = spots_of(stretches)

  for _ in 0..30 {
    start = rng.below(8_100)
    stretch = Stretch { start, end: start + 1 + rng.below(1 + rng.below(8)) }
    correction: plain_desk.Correction = if rng.below(2) == 0 {
      :damage("T", stretch)
    } else {
      :repair("T", stretch)
    }

    correct_both(edit state, edit model, correction)
    expect spots_of(state.damage_on("T")) == model.damaged
  }
}
