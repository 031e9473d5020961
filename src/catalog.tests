import ./protocol

fn run(edit state: State, line: Str) -> Text {
  :command(:catalog(correction)) = protocol.parse(line) else panic("not a change to the catalog")
  correct(edit state, correction).summary
}

fn with_program() -> State {
  var state = State {}
  _ = run(edit state, "PROGRAM A 00:10:00 Title")
  state
}

test "a shot stays inside its program" {
  var state = with_program()
  expect run(edit state, "SHOT B 00:00:00 00:01:00 Sea") fails Refusal { reason: :missing, .. }
  expect run(edit state, "SHOT A 00:09:00 00:10:00:01 Sea") fails Refusal { reason: :range, .. }
  expect run(edit state, "SHOT A 00:09:00 00:10:00 Sea") == "added the shot"
  expect run(edit state, "PROGRAM A 00:09:30 Title") fails Refusal { reason: :range, .. }
  expect run(edit state, "SHOT A 00:09:00 00:09:30 Sea") == "replaced the shot"
  expect run(edit state, "PROGRAM A 00:09:30 Title") == "corrected A"
  expect run(edit state, "UNSHOT A 00:09:00") == "removed the shot"
  expect run(edit state, "UNSHOT A 00:09:00") fails Refusal { reason: :missing, .. }
}
