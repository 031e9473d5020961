// What becomes of an order once it's confirmed, and which of the queued ones need a tape.
import ./names { Id, OrderKey }
import ./planner/loads { is_loaded }
import ./reply { Refusal, Reply }
import ./sheets
import ./staff { User }
import ./state { KeptWarnings, no_order, Progress, State }
import ./statuses { Status }
import ./warnings

pub fn cancel(edit state: State, user: User, number: Int) -> Reply {
  key = (user.name, number)
  if not state.orders.has(key) { fail no_order(number) }
  status = state.status_of(key)
  if status != :waiting { fail Refusal(:status, "order {number} is {status.label()}") }
  set_status(edit state, key, :cancelled)
  Reply { summary: "order {number} cancelled" }
}

// Returns the order that the operator now holds. Asking for that one again changes nothing.
pub fn take_job(edit state: State, user: User, wanted: OrderKey?) -> OrderKey {
  claim if succeeds { state.status_of(result) == :taken(user.name) }

  user.check_is_operator()
  held = state.progress.find(it => it.holder, user.name)?.0
  key = (wanted else held else first_waiting(state))
    else fail Refusal(:missing, "no order is waiting")
  if held == key { return key }

  check_status(state, key, status => status == :waiting, "that order isn't waiting")
  if held is some((researcher, number)) {
    fail Refusal(:full, "you hold {researcher} {number}, so give DONE or RELEASE first")
  }

  set_status(edit state, key, :taken(user.name))
  key
}

// The operator's warnings and the owner's are found in one change, so that they always agree.
pub fn finish(edit state: State, user: User, key: OrderKey) -> Reply {
  user.check_is_operator()
  check_status(state, key, status => status == :taken(user.name), "you don't hold that order")
  issued = state.orders.get(key) else panic("a job is an order")
  lines = sheets.job_warnings(state, issued.plan)
  kept = warnings.for_plan(state, issued.plan)
  if not kept.is_empty() { state.captures.insert(key, KeptWarnings { warnings: kept }) }
  set_status(edit state, key, :done)
  Reply { lines, summary: sheets.job_line(state, key, :done) }
}

pub fn release(edit state: State, user: User, key: OrderKey) -> Reply {
  user.check_is_operator()
  check_status(state, key, status => status is :taken(_), "that order isn't taken")
  set_status(edit state, key, :waiting)
  Reply { summary: sheets.job_line(state, key, :waiting) }
}

fn first_waiting(state: State) -> OrderKey? {
  claim if result is some(first) { state.status_of(first) == :waiting }
  claim every key: OrderKey {
    if state.progress.row(key) is some(progress) and progress.status == :waiting {
      result is some(first)
        and state.progress.row(first) is some(earliest)
        and earliest.place <= progress.place
    }
  }

  state.progress.all_by(it => it.waiting).limit(1).keys().first()
}

// The refusal doesn't give the status, since how an order ended is its owner's business.
fn check_status(state: State, key: OrderKey, allows: pure fn(Status) -> Bool, complaint: Str) {
  if not state.orders.has(key) { fail Refusal(:missing, "there's no such order") }
  if not allows(state.status_of(key)) { fail Refusal(:status, complaint) }
}

fn set_status(edit state: State, key: OrderKey, status: Status) {
  progress = state.progress.get(key) else panic("an order that isn't done has its progress")
  state.progress.put(key, Progress { ..progress, status })
}

// ## The jobs that need a tape

// Only an operator may learn of other people's orders. Anyone else's own come by their numbers,
// which is their order in the queue too.
pub fn jobs_on(state: State, user: User, tape: Id) -> List<OrderKey> {
  claim every key: OrderKey {
    result.has(key) == ((user.is_operator or key.0 == user.name) and is_needed_by(state, tape, key))
  }

  claim if user.is_operator {
    state.is_in_queue_order(result)
  } else {
    result.strictly_sorted((a, b) => a.1 < b.1)
  }

  claim if user.is_operator {
    identical(result, state.whole_queue().filter(key => is_needed_by(state, tape, key)))
  }

  open = if user.is_operator {
    state.whole_queue()
  } else {
    state.progress.all_with_key(it => it.owner, user.name).keys()
  }

  open.filter(key => uses_tape(state, key, tape))
}

pub spec fn is_needed_by(state: State, tape: Id, key: OrderKey) -> Bool {
  state.status_of(key) is not :done | :cancelled
    and state.orders.row(key) is some(order)
    and is_loaded(order.plan.loads, tape)
}

fn uses_tape(state: State, key: OrderKey, tape: Id) -> Bool {
  state.orders.read(key, order => order.plan.loads.any(load => load.tape == tape))
    else panic("a job is an order")
}
