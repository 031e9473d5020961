// What becomes of an order once it's confirmed.
import ./reply { Refusal, Reply }
import ./staff { User }
import ./state { no_order, OrderKey, Progress, State }
import ./statuses { Status }

pub fn cancel(edit state: State, user: User, number: Int) -> Reply {
  key = (user.name, number)
  if not state.orders.has(key) { fail no_order(number) }
  status = state.status_of(key)
  if status != :waiting { fail Refusal(:status, "order {number} is {status.label()}") }
  set_status(edit state, key, :cancelled)
  Reply { summary: "order {number} cancelled" }
}

fn set_status(edit state: State, key: OrderKey, status: Status) {
  progress = state.progress.get(key) else panic("an order that isn't done has its progress")
  state.progress.put(key, Progress { ..progress, status })
}
