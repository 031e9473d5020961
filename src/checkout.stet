// Quotes for a basket, and turns a quote into an order.
import ./names { Id }
import ./planner/plans { Holding, Job, Plan }
import ./planner/recordings { Recording }
import ./reply { Refusal }
import ./spans { Span }
import ./staff { User }
import ./state { Order, State }
import ./timecode { Frame }

// This bounds the work and the size of a plan. Any one excerpt is within it, since the catalog's
// quotas allow it 100 copies with 100 damaged stretches each.
const max_intricacy = 12_000

const max_orders_per_researcher = 100_000

// Only `quote` makes one, so its plan is always the plan for its job.
pub type Quote { job: Job, pub readonly plan: Plan }

pub fn quote(state: State, user: User, margin: Frame) -> Quote {
  job = job_for(state, user, margin)
  if job.excerpts.is_empty() { fail Refusal(:missing, "your basket is empty") }
  if job.intricacy() > max_intricacy {
    fail Refusal(:full, "these excerpts cross too many copies and damaged stretches for one order")
  }

  Quote { job, plan: plans.plan(job) }
}

// Returns the order's number. Emptying the basket in the same change is what stops a second order.
pub fn confirm(edit state: State, user: User, quoted: Quote, now: Moment) -> Int {
  if job_for(state, user, quoted.job.margin) != quoted.job {
    fail Refusal(:stale, "your basket or its tapes have changed since the quote, so CHECKOUT again")
  }

  number = state.orders.count_under(user.name) + 1
  if number > max_orders_per_researcher {
    fail Refusal(:full, "a researcher has up to {max_orders_per_researcher} orders")
  }

  state.orders.insert((user.name, number), Order {
    issued: now,
    seconds: quoted.plan.seconds(),
    plan: quoted.plan,
  })

  state.baskets.remove(user.name)
  number
}

fn job_for(state: State, user: User, margin: Frame) -> Job {
  excerpts = state.basket_of(user).excerpts
  var holdings = Map<Id, Holding>()
  for excerpt in excerpts {
    if not holdings.has(excerpt.program) {
      holdings[excerpt.program] = holding_of(state, excerpt.program)
    }
  }

  Job { excerpts, margin, holdings }
}

fn holding_of(state: State, program: Id) -> Holding {
  recordings = state.entries.all_with_key(it => it.program, program).map(row => {
    (tape, position) = row.key()
    frames = row.value().frames
    on_tape = Span { start: position, end: position + frames.size() }
    damage = state.damage_on(tape).filter(stretch => stretch.overlaps(on_tape))
    Recording { tape, position, frames, damage }
  })

  Holding { length: state.program(program).length, recordings }
}
