// Quotes for a basket, and turns a quote into an order.
import ./names { Id }
import ./planner/plans { Basis, Holding, Plan }
import ./planner/recordings { Recording }
import ./promises { describes, has_its_damage, is_current, is_right }
import ./reply { Refusal }
import ./spans { Span }
import ./staff { User }
import ./state { Entry, Order, Progress, Slot, State }
import ./statuses
import ./timecode { Frame }

// This bounds the work and the size of a plan. Even one excerpt may be over it, on worn tapes.
const max_intricacy = 12_000

// Orders stay in memory for good, so these bound both their number and their size.
const max_orders_per_researcher = 100_000
const max_lines_per_researcher = 1_000_000

pub type Quote { basis: Basis, pub readonly plan: Plan }
  claim plans.is_plan_for(@plan, @basis)

pub fn quote(state: State, user: User, margin: Frame) -> Quote {
  claim if succeeds {
    result.basis.margin == margin and is_right(result.plan, state, user.name, margin)
  }

  basis = basis_for(state, user, margin)
  if basis.excerpts.is_empty() { fail Refusal(:missing, "your basket is empty") }
  if basis.intricacy() > max_intricacy {
    fail Refusal(:full, "these excerpts cross too many copies and damaged stretches for one order")
  }

  plan = plans.plan(basis)
  proof promises.current_basis_gives_right_plan(plan, basis, state, user.name)
  Quote { basis, plan }
}

// Returns the order's number.
pub fn confirm(edit state: State, user: User, quoted: Quote, now: Moment) -> Int {
  // The order is the plan that was quoted, and that's still right for the basket and the catalog.
  claim if succeeds {
    state.orders.row((user.name, result)) is some(order)
      and order.plan == quoted.plan
      and is_right(order.plan, old state, user.name, quoted.basis.margin)
  }

  if is_stale(quoted, state, user) {
    fail Refusal(:stale, "your basket or its tapes have changed since the quote, so CHECKOUT again")
  }

  proof promises.current_basis_gives_right_plan(quoted.plan, quoted.basis, state, user.name)
  issue(edit state, user, quoted.plan, now)
}

// This takes one program at a time, since a second basis with all its damage might not fit in
// memory.
fn is_stale(quoted: Quote, state: State, user: User) -> Bool {
  claim result or is_current(quoted.basis, state, user.name)

  state.basket_of(user).excerpts != quoted.basis.excerpts
    or quoted.basis.holdings.any((program, holding) => holding != holding_of(state, program))
}

// Emptying the basket in the same change is what stops a second order.
fn issue(edit state: State, user: User, plan: Plan, now: Moment) -> Int {
  number = state.orders.count_under(user.name) + 1
  if number > max_orders_per_researcher {
    fail Refusal(:full, "a researcher has up to {max_orders_per_researcher} orders")
  }

  earlier_lines = state.orders.get((user.name, number - 1))?.lines_to_date else 0
  lines_to_date = earlier_lines + plan.lines()
  if lines_to_date > max_lines_per_researcher {
    fail Refusal(:full, "a researcher's orders have up to {max_lines_per_researcher} lines in all")
  }

  order = Order { issued: now, seconds: plan.seconds(), plan, lines_to_date }
  progress = Progress { place: state.orders.size(), status: statuses.at_issue(plan) }
  state.orders.insert((user.name, number), order)
  state.progress.insert((user.name, number), progress)
  state.baskets.remove(user.name)
  number
}

fn basis_for(state: State, user: User, margin: Frame) -> Basis {
  claim result.margin == margin and is_current(result, state, user.name)

  excerpts = state.basket_of(user).excerpts
  programs = Set.of(excerpts.map(excerpt => excerpt.program)).keys()
  holdings = Map.of_pairs(programs.map(program => (program, holding_of(state, program))))
  Basis { excerpts, margin, holdings }
}

fn holding_of(state: State, program: Id) -> Holding {
  claim describes(result, state, program)

  recordings = state.entries_of(program).map(((slot, entry)) => recording_of(state, slot, entry))
  length = state.programs.get(program)?.length else panic("a program is never removed")
  Holding { length, recordings }
}

fn recording_of(state: State, slot: Slot, entry: Entry) -> Recording {
  claim (result.tape, result.position) == slot and result.frames == entry.frames
  claim has_its_damage(result, state)

  (tape, position) = slot
  on_tape = Span { start: position, end: position + entry.frames.size() }
  damage = state.damage_on(tape).filter(stretch => stretch.overlaps(on_tape))
  Recording { tape, position, frames: entry.frames, damage }
}
