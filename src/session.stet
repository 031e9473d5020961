// Answers the requests of a user who has signed in. A change is answered only once it's on disk.
import cores
import error
import server/rules
import ./basket
import ./browse
import ./catalog
import ./checkout { Quote }
import ./names { OrderKey }
import ./protocol { Command, Listing }
import ./reply { Refusal, Reply }
import ./sheets
import ./staff { User }
import ./state { database, in_doubt, State }
import ./statuses { Status }
import ./tape_room
import ./timecode { Frame }

// Where MORE goes on from.
data Bookmark { listing: Listing, cursor: Text }

pub type Session { user: User, bookmark: Bookmark? = none, quote: Quote? = none }

pub fn Session.new(take user: User) -> Session { Session { user } }

pub fn Session.forget_list(edit self) { @bookmark = none }

pub fn Session.run(edit self, command: Command) -> Reply {
  // These commands check again, but on a failing disk they wouldn't get that far.
  if command.is_for_operators() { @user.check_is_operator() }

  match command {
    :list(listing) => @show_page(listing, "")
    :more => {
      bookmark = @bookmark else fail Refusal(:missing, "there's no list to continue")
      @show_page(bookmark.listing, bookmark.cursor)
    }
    :show_basket => basket.show(@settled_state(), @user)
    :basket(request) => save(@user, (state, user, _) => basket.change(edit state, user, request))
    :checkout(margin) => @check_out(margin)
    :confirm => @confirm()
    :show_order(number) => @show_order(number)
    :cancel(number) => save(@user, (state, user, _) => tape_room.cancel(edit state, user, number))
    :take_job(key) => @take_job(key)
    :finish_job(key) => save(@user, (state, user, _) => tape_room.finish(edit state, user, key))
    :release_job(key) => save(@user, (state, user, _) => tape_room.release(edit state, user, key))
    :catalog(correction) => save(@user, (state, user, _) => {
      user.check_is_archivist()
      catalog.correct(edit state, correction)
    })
  }
}

fn Session.show_page(edit self, listing: Listing, cursor: Str) -> Reply {
  is_in_doubt = listing.may_show_orders() and not @wait_until_settled()
  if is_in_doubt and listing.shows_only_orders() { fail in_doubt() }
  saved = database.state()
  page = compute(() => browse.page(saved, @user, listing, cursor, is_in_doubt))
  @bookmark = if page.ending is :more(next) { Bookmark { listing, cursor: next } } else { none }
  page.reply()
}

fn Session.check_out(edit self, margin: Frame) -> Reply {
  @quote = none
  saved = @settled_state()
  quote = compute(() => checkout.quote(saved, @user, margin))
  sheet = sheets.quote(quote.plan)
  @quote = quote  // last, so that it isn't copied
  sheet
}

fn Session.confirm(edit self) -> Reply {
  quote = @quote else fail Refusal(:missing, "there's no quote to confirm, so CHECKOUT first")
  number = save(@user, (state, user, now) => checkout.confirm(edit state, user, quote, now))
  @quote = none
  sheets.confirmation(database.state(), @user, number)
}

fn Session.show_order(self, number: Int) -> Reply {
  saved = @settled_state()
  compute(() => sheets.order(saved, @user, number))
}

fn Session.take_job(self, wanted: OrderKey?) -> Reply {
  key = save(@user, (state, user, _) => tape_room.take_job(edit state, user, wanted))
  saved = database.state()

  // The order has been taken, so even a busy desk can't refuse now.
  cores.compute(() => sheets.job(saved, @user, key)) else sheets.job(saved, @user, key)
}

// Read baskets and orders from this, since a change whose reply was lost may still be on its way to
// the disk.
fn Session.settled_state(self) -> Frozen<State> {
  if not @wait_until_settled() { fail in_doubt() }
  database.state()
}

// An empty change waits for those that came before it. Returns false if their fate isn't known.
fn Session.wait_until_settled(self) -> Bool {
  save(@user, (_, _, _) => {}) catch _ { return false }
  true
}

// Runs long work without holding up the other clients.
fn compute<T: Copy + Owned>(work: pure fn() -> T fails Refusal) -> T {
  cores.compute(() => work()) else fail Refusal(:busy, "the desk is busy, so try later")
}

// Runs `apply` on a draft of the State, and waits until its edits are on disk.
fn save<T: Copy + Owned>(
  user: User,
  apply: pure fn(edit State, User, Moment) -> T fails Refusal uses nothing,
) -> T {
  database.change(
    rules.no_caller(),
    (state, tx) => apply_as(user, edit state, tx.now, apply),
  ) catch error.Error(failure) {
    Log.line("can't save a change: {failure}")
    outcome = if failure.had_no_effect() { "nothing was saved" } else { "it may have been saved" }
    fail Refusal(:down, "the desk can't save now, and {outcome}")
  }
}

inline fn apply_as<T: Copy + Owned>(
  user: User,
  edit state: State,
  now: Moment,
  apply: pure fn(edit State, User, Moment) -> T fails Refusal uses nothing,
) -> T {
  spec before = state
  reply = apply(edit state, user, now)
  is_within_rights(user, proof_only(before), state)
  reply
}

// Only an archivist changes the catalog, nobody changes another's basket or orders, and a status is
// changed only by someone who may. Every command has to prove this, and nothing here runs.
fn is_within_rights(user: User, before: ProofOnly<State>, after: State) {
  proved require user.is_archivist or after.has_catalog_of(before)
  proved require every other: Text { other == user.name or after.has_rows_of(before, other) }
  proved require every key: OrderKey {
    if before.orders.row(key) is not none and after.status_of(key) != before.status_of(key) {
      may_change(user, key.0, before.status_of(key), after.status_of(key))
    }
  }
}

spec fn may_change(user: User, owner: Text, before: Status, after: Status) -> Bool {
  match after {
    :waiting => user.is_operator
    :taken(operator) => user.is_operator and operator == user.name
    :done => user.is_operator and before == :taken(user.name)
    :cancelled => owner == user.name
  }
}
