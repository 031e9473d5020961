// These tests break `State.rules` on purpose, which no command does.

test "an order can't be changed or removed" {
  order = Order {
    issued: Moment.epoch(),
    seconds: 0,
    plan: Plan { loads: [], clips: [], has_fewest_tapes: true },
  }

  var before = State {}
  before.orders.insert(("asha", 1), order)

  var after = copy before, tx = saved_state.fake_tx("", Moment.epoch())
  if each(true, false) {
    after.orders.remove(("asha", 1))
  } else {
    after.orders.put(("asha", 1), Order { ..order, seconds: 1 })
  }

  saved_state.run_rules(before, after, edit tx)
  expect tx.broken_rule is not none
}

test "a copy can be saved exactly when it overlaps no other on its tape" {
  var before = State {}
  for position in [10, 20] {
    before.entries.insert(("T", position), Entry {
      program: "A",
      frames: Span { start: 0, end: 5 },
    })
  }

  tape: Id = each("S", "T", "T2")
  for position in 0..30 {
    for size in 1..20 {
      var after = copy before, tx = saved_state.fake_tx("", Moment.epoch())
      after.entries.put((tape, position), Entry {
        program: "B",
        frames: Span { start: 0, end: size },
      })

      saved_state.run_rules(before, after, edit tx)
      overlaps = [10, 20].any(
        other => other != position and other < position + size and position < other + 5
      )
      expect (tx.broken_rule is not none) == (tape == "T" and overlaps)
    }
  }
}

test "a program can't be removed" {
  var before = State {}
  before.programs.insert("A", Program { title: "Title", length: 1 })
  var after = copy before, tx = saved_state.fake_tx("", Moment.epoch())
  after.programs.remove("A")
  saved_state.run_rules(before, after, edit tx)
  expect tx.broken_rule is not none
}
