// Proves that no reply depends on another researcher's basket or orders, apart from what operators
// are shown. Nothing calls this code, and main imports it so that it's proved.
import ./basket
import ./browse
import ./catalog
import ./checkout { Quote }
import ./names { Id, OrderKey }
import ./planner/plans { Plan }
import ./protocol { BasketChange, Command, Correction, Listing }
import ./reply { Refusal }
import ./sheets
import ./staff { User }
import ./state { Basket, KeptWarnings, Order, Progress, State }
import ./tape_room
import ./timecode { Frame }
import ./warnings { called_sound, misplaced_stretches }

// A new value for someone's basket or for one of their orders. With none, it's removed.
pub type Row =
  | basket(Basket?)
  | order(number: Int, order: Order?)
  | progress(number: Int, progress: Progress?)
  | kept_warnings(number: Int, kept: KeptWarnings?)

// A user, and someone else's row that they mustn't learn about.
pub data Secret { user: User, owner: Text, row: Row } where owner != user.name

// An operator may learn which orders there are, their progress, their times and tape lists, and
// which stretches of tape they call sound. A change to anything else leaves the jobs as they were.
spec fn Secret.changes_a_job(self, state: State) -> Bool {
  match @row {
    :basket(_) | :kept_warnings(..) => false
    :order(number, some(order)) => not (state.orders.row((@owner, number)) is some(saved)
      and saved.seconds == order.seconds
      and saved.plan.loads == order.plan.loads
      and called_sound(saved.plan) == called_sound(order.plan))
    :order(_, none) | :progress(..) => true
  }
}

spec fn Secret.may_be_shown(self, state: State) -> Bool {
  @user.is_operator and @changes_a_job(state)
}

// TAKE and DONE may also show which stretches of tape are misplaced.
spec fn Secret.may_be_warned_of(self, state: State) -> Bool {
  @user.is_operator
    and @row is :order(number, some(order))
    and state.orders.row((@owner, number)) is some(saved)
    and not are_misplaced_alike(state, saved.plan, order.plan)
}

spec fn are_misplaced_alike(state: State, a: Plan, b: Plan) -> Bool {
  if misplaced_stretches(state, a) returns ours {
    if misplaced_stretches(state, b) returns theirs { identical(ours, theirs) }
  }
}

// All that a session may hold from earlier requests, the time, and whether the disk is failing.
pub data Context { listing: Listing, cursor: Text, quote: Quote, now: Moment, is_in_doubt: Bool }

// This goes through the calls that `Session.run` makes, so keep the two in step.
pub fn no_command_tells(
  edit state: State,
  secret: Secret,
  command: Command,
  context: Context,
) -> ProofOnly<Bool> fails nothing {
  claim result
    or (secret.may_be_shown(old state)
      and (command.is_for_operators()
        or command is :list(:tape(_))
        or command is :more and context.listing is :queue | :tape(_)))
    or (secret.may_be_warned_of(old state) and command is :take_job(_) | :finish_job(_))

  match command {
    :list(listing) => by_listing(edit state, secret, listing, "", context.is_in_doubt)
    :more => by_listing(edit state, secret, context.listing, context.cursor, context.is_in_doubt)
    :show_basket => by_showing_basket(edit state, secret)
    :basket(request) => by_changing_basket(edit state, secret, request)
    :checkout(margin) => by_quoting(edit state, secret, margin)
    :confirm => by_confirming(edit state, secret, context.quote, context.now)
    :show_order(number) => by_showing_order(edit state, secret, number)
    :cancel(number) => by_cancelling(edit state, secret, number)
    :take_job(key) => by_taking(edit state, secret, key)
    :finish_job(key) => by_finishing(edit state, secret, key)
    :release_job(key) => by_releasing(edit state, secret, key)
    :catalog(correction) => by_correcting(edit state, secret, correction)
  }
}

type Outcome<T> = replied(T) | refused(Refusal)

// The request has the same reply or refusal with the secret as without it. It also leaves the same
// catalog, the same rows of the user's and, unless the secret changes a job, the same queue, so
// that no later reply can tell either.
fn cannot_tell<T: Copy + Owned>(
  edit state: State,
  secret: Secret,
  request: pure fn(edit State) -> T fails Refusal,
) -> ProofOnly<Bool> {
  spec changes_a_job = secret.changes_a_job(state)
  var other = copy state

  // allow(lost-edit): this second world is only compared with the first.
  add_secret(edit other, secret)
  without = outcome(() => request(edit state))
  with_it = outcome(() => request(edit other))
  proof_only(
    identical(without, with_it)
      and state.has_catalog_of(other)
      and state.has_rows_of(other, secret.user.name)
      and state.has_outcomes_of(other, secret.user.name)
      and (changes_a_job or identical(state.progress, other.progress))
  )
}

fn outcome<T>(work: fn() -> T fails Refusal) -> Outcome<T> {
  :replied(work() catch refusal { return :refused(refusal) })
}

fn add_secret(edit state: State, secret: Secret) {
  match secret.row {
    :basket(some(basket)) => state.baskets.put(secret.owner, basket)
    :basket(none) => state.baskets.remove(secret.owner)
    :order(number, some(order)) => state.orders.put((secret.owner, number), order)
    :order(number, none) => state.orders.remove((secret.owner, number))
    :progress(number, some(progress)) => state.progress.put((secret.owner, number), progress)
    :progress(number, none) => state.progress.remove((secret.owner, number))
    :kept_warnings(number, some(kept)) => state.captures.put((secret.owner, number), kept)
    :kept_warnings(number, none) => state.captures.remove((secret.owner, number))
  }
}

// ## One proof for each call, since one for them all takes too long

fn by_listing(
  edit state: State,
  secret: Secret,
  listing: Listing,
  cursor: Str,
  is_in_doubt: Bool,
) -> ProofOnly<Bool> fails nothing {
  claim result or (listing is :queue | :tape(_) and secret.may_be_shown(old state))

  if listing is :tape(tape) {
    return by_listing_tape(edit state, secret, tape, cursor, is_in_doubt)
  }

  cannot_tell(
    edit state,
    secret,
    world => browse.page(world, secret.user, listing, cursor, is_in_doubt),
  )
}

fn by_listing_tape(
  edit state: State,
  secret: Secret,
  tape: Id,
  cursor: Str,
  is_in_doubt: Bool,
) -> ProofOnly<Bool> fails nothing {
  claim result or secret.may_be_shown(old state)

  var other = copy state

  // allow(lost-edit): this is the second world that `cannot_tell` makes.
  add_secret(edit other, secret)
  proof same_jobs_are_listed(state, other, secret.user, tape)
  prove secret.may_be_shown(state) or have_jobs_alike(state, other, secret.user)
  cannot_tell(
    edit state,
    secret,
    world => browse.page(world, secret.user, :tape(tape), cursor, is_in_doubt),
  )
}

fn by_showing_basket(edit state: State, secret: Secret) -> ProofOnly<Bool> fails nothing {
  claim result

  cannot_tell(edit state, secret, world => basket.show(world, secret.user))
}

fn by_changing_basket(edit state: State, secret: Secret, request: BasketChange) -> ProofOnly<Bool>
    fails nothing {
  claim result

  cannot_tell(edit state, secret, world => basket.change(edit world, secret.user, request))
}

fn by_quoting(edit state: State, secret: Secret, margin: Frame) -> ProofOnly<Bool> fails nothing {
  claim result

  cannot_tell(edit state, secret, world => checkout.quote(world, secret.user, margin))
}

fn by_confirming(edit state: State, secret: Secret, quote: Quote, now: Moment) -> ProofOnly<Bool>
    fails nothing {
  claim result

  cannot_tell(edit state, secret, world => {
    number = checkout.confirm(edit world, secret.user, quote, now)
    sheets.confirmation(world, secret.user, number)
  })
}

fn by_showing_order(edit state: State, secret: Secret, number: Int) -> ProofOnly<Bool>
    fails nothing {
  claim result

  cannot_tell(edit state, secret, world => sheets.order(world, secret.user, number))
}

fn by_cancelling(edit state: State, secret: Secret, number: Int) -> ProofOnly<Bool> fails nothing {
  claim result

  cannot_tell(edit state, secret, world => tape_room.cancel(edit world, secret.user, number))
}

fn by_taking(edit state: State, secret: Secret, wanted: OrderKey?) -> ProofOnly<Bool>
    fails nothing {
  claim result or secret.may_be_shown(old state) or secret.may_be_warned_of(old state)

  cannot_tell(edit state, secret, world => {
    key = tape_room.take_job(edit world, secret.user, wanted)
    sheets.job(world, secret.user, key)
  })
}

fn by_finishing(edit state: State, secret: Secret, key: OrderKey) -> ProofOnly<Bool> fails nothing {
  claim result or secret.may_be_shown(old state) or secret.may_be_warned_of(old state)

  cannot_tell(edit state, secret, world => tape_room.finish(edit world, secret.user, key))
}

fn by_releasing(edit state: State, secret: Secret, key: OrderKey) -> ProofOnly<Bool> fails nothing {
  claim result or secret.may_be_shown(old state)

  cannot_tell(edit state, secret, world => tape_room.release(edit world, secret.user, key))
}

fn by_correcting(edit state: State, secret: Secret, correction: Correction) -> ProofOnly<Bool>
    fails nothing {
  claim result

  cannot_tell(edit state, secret, world => catalog.correct(edit world, correction))
}

// ## A tape's jobs

// The two states agree on all that TAPE reads of the orders that this user may see.
spec fn have_jobs_alike(a: State, b: State, user: User) -> Bool {
  (if user.is_operator { identical(a.progress, b.progress) }) and every key: OrderKey {
    if user.is_operator or key.0 == user.name {
      a.status_of(key) == b.status_of(key)
        and a.orders.row(key)?.plan.loads == b.orders.row(key)?.plan.loads
        and a.orders.row(key)?.seconds == b.orders.row(key)?.seconds
    }
  }
}

proof fn same_jobs_are_listed(a: State, b: State, user: User, tape: Id) {
  claim if have_jobs_alike(a, b, user) {
    if tape_room.jobs_on(a, user, tape) returns ours {
      if tape_room.jobs_on(b, user, tape) returns theirs {
        identical(ours, theirs)
          and if browse.job_lines(a, ours) returns our_lines {
            if browse.job_lines(b, theirs) returns their_lines { identical(our_lines, their_lines) }
          }
      }
    }
  }

  if not have_jobs_alike(a, b, user) { return }
  if tape_room.jobs_on(a, user, tape) returns ours {
    if tape_room.jobs_on(b, user, tape) returns theirs {
      if user.is_operator {
        filter_same(
          a.whole_queue(),
          key => tape_room.is_needed_by(a, tape, key),
          key => tape_room.is_needed_by(b, tape, key),
        )
      } else {
        same_members_sorted(ours, theirs, (x, y) => x.1 < y.1)
      }

      prove identical(ours, theirs)
    }
  }
}
