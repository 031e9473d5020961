// This breaks `State.rules` on purpose, which no command does.
test "an order can't be changed or removed" {
  order = Order {
    issued: Moment.epoch(),
    seconds: 0,
    plan: Plan { loads: [], clips: [], has_fewest_tapes: true },
  }

  var before = State {}
  before.orders.insert(("asha", 1), order)

  var after = copy before, tx = saved_state.fake_tx("", Moment.epoch())
  if each(true, false) {
    after.orders.remove(("asha", 1))
  } else {
    after.orders.put(("asha", 1), Order { ..order, seconds: 1 })
  }

  saved_state.run_rules(before, after, edit tx)
  expect tx.broken_rule is not none
}
