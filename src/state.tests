// These tests break `State.rules` on purpose, which no command does.
import ./planner/loads { Load }

fn is_refused(before: State, change: fn(edit State)) -> Bool {
  var after = copy before, tx = saved_state.fake_tx("", Moment.epoch())
  change(edit after)
  saved_state.run_rules(before, after, edit tx)
  tx.broken_rule is not none
}

fn order_with_a_tape() -> Order {
  load = Load { tape: "T", reads: [Span { start: 0, end: 1 }] }
  plan = Plan { loads: [load], clips: [], has_fewest_tapes: true }
  Order { issued: Moment.epoch(), seconds: 121, plan }
}

fn some_statuses() -> List<Status> {
  [:waiting, :taken("kiran"), :taken("tara"), :done, :cancelled]
}

test "an order can't be changed or removed" {
  order = Order {
    issued: Moment.epoch(),
    seconds: 0,
    plan: Plan { loads: [], clips: [], has_fewest_tapes: true },
  }

  var before = State {}
  before.orders.insert(("asha", 1), order)
  expect is_refused(before, state => state.orders.remove(("asha", 1)))
  expect is_refused(before, state => state.orders.put(("asha", 1), Order { ..order, seconds: 1 }))
}

test "a copy can be saved exactly when it overlaps no other on its tape" {
  var before = State {}
  for position in [10, 20] {
    before.entries.insert(("T", position), Entry {
      program: "A",
      frames: Span { start: 0, end: 5 },
    })
  }

  tape: Id = each("S", "T", "T2")
  for position in 0..30 {
    for size in 1..20 {
      entry = Entry { program: "B", frames: Span { start: 0, end: size } }
      overlaps = [10, 20].any(
        other => other != position and other < position + size and position < other + 5
      )
      expect is_refused(before, state => state.entries.put((tape, position), entry))
        == (tape == "T" and overlaps)
    }
  }
}

test "a program can't be removed" {
  var before = State {}
  before.programs.insert("A", Program { title: "Title", length: 1 })
  expect is_refused(before, state => state.programs.remove("A"))
}

test "a new order with a tape can only be saved as waiting" {
  key = ("asha", 1)
  expect is_refused(State {}, state => state.orders.insert(key, order_with_a_tape()))
  for status in some_statuses() {
    is_bad = is_refused(State {}, state => {
      state.orders.insert(key, order_with_a_tape())
      state.progress.insert(key, Progress { place: 0, status })
    })

    expect is_bad == (status != :waiting)
  }
}

test "an order keeps its place, is never passed between operators, and is never reopened" {
  key = ("asha", 1)
  steps = [(0, 1), (0, 2), (0, 4), (1, 0), (1, 3), (2, 0), (2, 3)]
  var before = State {}
  before.orders.insert(key, order_with_a_tape())
  expect is_refused(before, state => state.progress.put(key, Progress {
    place: 0,
    status: :waiting,
  }))

  for from, was in some_statuses() {
    before.progress.put(key, Progress { place: 0, status: was })
    expect is_refused(before, state => state.progress.remove(key))
    for to, status in some_statuses() {
      expect is_refused(before, state => state.progress.put(key, Progress { place: 1, status }))
      expect is_refused(before, state => state.progress.put(key, Progress { place: 0, status }))
        == not (from == to or steps.has((from, to)))
    }
  }
}

test "an order's warnings can be kept only as it's finished, and can't be changed or removed" {
  key = ("asha", 1)
  frames = warnings.Tally.of([Span { start: 0, end: 1 }])
  kept = KeptWarnings { warnings: [Warning { fault: :damaged, excerpt: 1, tape: "T", frames }] }
  var before = State {}
  before.orders.insert(key, order_with_a_tape())
  for was in some_statuses() {
    before.progress.put(key, Progress { place: 0, status: was })
    for status in some_statuses() {
      is_bad = is_refused(before, state => {
        state.progress.put(key, Progress { place: 0, status })
        state.captures.put(key, kept)
      })

      expect is_bad == not (was is :taken(_) and status == :done)
    }
  }

  before.progress.put(key, Progress { place: 0, status: :done })
  before.captures.put(key, kept)
  expect is_refused(before, state => state.captures.put(key, KeptWarnings { warnings: [] }))
  expect is_refused(before, state => state.captures.remove(key))
}
