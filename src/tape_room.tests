import ./basket
import ./browse
import ./catalog
import ./checkout
import ./spans { Span }
import ./staff

// The desk used to save an order's row and nothing else.
test "an order from before there was a queue is done, and can be marked again" {
  asha = staff.researcher("asha")
  kiran = staff.operator("kiran")
  var state = State {}
  frames = Span { start: 0, end: 25 }
  _ = catalog.correct(edit state, :program("A", 25, "Title"))
  _ = catalog.correct(edit state, :record("A", frames, "T", 0))
  _ = basket.change(edit state, asha, :mark("A", frames))
  key = ("asha", checkout.confirm(edit state, asha, checkout.quote(state, asha, 0), Moment.epoch()))
  state.progress.remove(key)

  expect sheets.order(state, asha, 1).lines[..2] == ["status done", "tape 1 T"]
  expect browse.page(state, asha, :orders, "", is_in_doubt: false).lines[0].ends_with(" (done)")
  expect browse.page(state, kiran, :queue, "", is_in_doubt: false).lines.is_empty()
  expect take_job(edit state, kiran, none) fails Refusal { reason: :missing, .. }
  expect take_job(edit state, kiran, key) fails Refusal { reason: :status, .. }
  expect finish(edit state, kiran, key) fails Refusal { reason: :status, .. }
  expect release(edit state, kiran, key) fails Refusal { reason: :status, .. }
  expect cancel(edit state, asha, 1) fails Refusal { reason: :status, .. }
  expect basket.change(edit state, asha, :again(1)).lines == ["excerpt 1 A 00:00:00:00 00:00:01:00"]
}
