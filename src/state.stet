// The saved data, and the rules that every change to it has to follow.
import server/saved_state
import server/store
import ./excerpts { Excerpt }
import ./names { Caption, Id, OrderKey }
import ./planner/plans { Plan }
import ./promises
import ./reply { Refusal }
import ./spans { Span }
import ./staff { User }
import ./statuses { Status }
import ./timecode { Frame }
import ./warnings { Warning }

pub data Program { title: Caption, length: Frame }
pub data Shot { end: Frame, description: Caption }

// What the documents call a copy is a stretch of a program that's on a tape. It's saved as an
// Entry, under its Slot. The planner gets it as a Recording, which has both of those and its
// damage.
pub data Entry { program: Id, frames: Span }

// A copy's tape, and the position on it where the copy begins.
pub type Slot = (Id, Frame)

pub data EntryIndexes { program: store.Index<Id> }

pub EntryIndexes is store.Indexes<Slot, Entry> {
  fn add_keys(edit self, _slot: Slot, entry: Entry) { @program.add(entry.program) }
}

// The damaged stretches of one tape, in the tape's own timecode.
pub data Damage { stretches: List<Span> }

pub data Basket { excerpts: List<Excerpt> = [], last_number: Int = 0 }

pub data Order {
  issued: Moment,
  seconds: Int,  // the time that was quoted
  plan: Plan,
  lines_to_date: Int = 0,  // in this order and its owner's earlier ones, for their quota
}

// The part of an order that changes. `place` counts everybody's orders that were issued before it.
pub data Progress { place: Int, status: Status }

// Finished orders aren't in these, so they don't slow the tape room.
pub data ProgressIndexes {
  queue: store.Index<Int>,
  waiting: store.Index<Int>,
  holder: store.Index<Text>,
  owner: store.Index<Text>,
}

pub ProgressIndexes is store.Indexes<OrderKey, Progress> {
  fn add_keys(edit self, key: OrderKey, progress: Progress) {
    if progress.status.is_open() { @queue.add(progress.place) }
    if progress.status is :waiting { @waiting.add(progress.place) }
    if progress.status is :taken(operator) { @holder.add_unique(operator) }
    if progress.status.is_open() { @owner.add(key.0) }
  }
}

// The warnings that an order had at DONE. An order that had none has no row.
pub data KeptWarnings { warnings: List<Warning> }

pub data State {
  programs: store.Table<Id, Program> = store.Table(),
  shots: store.Table<(Id, Frame), Shot> = store.Table(),  // by program and in point
  entries: store.Table<Slot, Entry, store.InMemory, EntryIndexes> = store.Table(),
  damage: store.Table<Id, Damage> = store.Table(),     // by tape
  baskets: store.Table<Text, Basket> = store.Table(),  // by researcher
  orders: store.Table<OrderKey, Order> = store.Table(),
  progress: store.Table<OrderKey, Progress, store.InMemory, ProgressIndexes> = store.Table(),
  captures: store.Table<OrderKey, KeptWarnings> = store.Table(),  // This name is saved.
}

pub State is store.Tables

pub const database = saved_state.Database<State>.new()

pub State is saved_state.Stored {
  fn rules(before: State, after: State, edit tx: saved_state.Tx) {
    orders_are_kept = tx.keeps_rule(
      "an order is never changed or removed",
      after.orders.all_old_rows(before.orders, _ => false),
    )
    proved require orders_are_kept

    orders_get_a_status = tx.keeps_rule(
      "a new order is waiting, or done if it has no tapes",
      after.orders.all_changes(before.orders, (key, _, order) => {
        status = after.status_of(key)
        if order?.plan.loads.size == 0 { status == :done } else { status == :waiting }
      }),
    )
    proved require orders_get_a_status

    statuses_move_in_steps = tx.keeps_rule(
      "an order keeps its place, and its status moves one step at a time",
      after.progress.all_changes(before.progress, (key, earlier, later) => match (earlier, later) {
        (none, _) => after.orders.has(key) and not before.orders.has(key)
        (some(was), some(now)) =>
          now.place == was.place and statuses.can_become(was.status, now.status)
        (some(_), none) => false
      }),
    )
    proved require statuses_move_in_steps

    warnings_are_kept = tx.keeps_rule(
      "an order's warnings are kept as it's finished, and never change",
      after.captures.all_changes(before.captures, (key, earlier, _) => {
        earlier is none and before.status_of(key) is :taken(_) and after.status_of(key) == :done
      }),
    )
    proved require warnings_are_kept

    programs_are_kept = tx.keeps_rule(
      "a program is never removed",
      after.programs.all_changes(before.programs, (_, _, program) => program is not none),
    )
    proved require programs_are_kept

    copies_are_apart = tx.keeps_rule(
      "copies don't overlap on a tape",
      after.entries.all_changes(before.entries, (slot, _, _) => after.is_clear_of_neighbors(slot)),
    )
    proved require copies_are_apart

    if not tx.skips_proof {
      // Looking at each changed copy's neighbors is enough to keep all of them apart.
      proved require if before.has_copies_apart() { after.has_copies_apart() }

      // What would hurt, said without the steps above.
      proved require every key: OrderKey {
        if before.orders.row(key) is not none {
          match before.status_of(key) {
            :done | :cancelled => after.status_of(key) == before.status_of(key)
            :taken(holder) => if after.status_of(key) is :taken(operator) { operator == holder }
            :waiting => true
          }
        }
      }

      proved require if before.has_one_job_each() { after.has_one_job_each() }

      // An order that's finished keeps just the warnings that it had. By `warnings_are_kept`, it
      // has no row for them until then.
      proved require every key: OrderKey {
        if before.orders.row(key) is some(order)
            and before.captures.row(key) is none
            and before.status_of(key) != :done
            and after.status_of(key) == :done {
          after.kept_warnings(key) == warnings.for_plan(before, order.plan)
        }
      }

      // A new order is right for its owner's basket and the catalog, and uses the basket up.
      proved require every key: OrderKey {
        if before.orders.row(key) is none and after.orders.row(key) is some(order) {
          after.baskets.row(key.0) is none
            and any margin: Frame { promises.is_right(order.plan, before, key.0, margin) }
        }
      }
    }
  }
}

pub spec fn State.has_catalog_of(self, other: State) -> Bool {
  identical(@programs, other.programs)
    and identical(@shots, other.shots)
    and identical(@entries, other.entries)
    and identical(@damage, other.damage)
}

// This researcher has the same basket and orders in both.
pub spec fn State.has_rows_of(self, other: State, researcher: Text) -> Bool {
  @baskets.row(researcher) == other.baskets.row(researcher) and every number: Int {
    @orders.row((researcher, number)) == other.orders.row((researcher, number))
  }
}

// This researcher's orders have the same statuses and kept warnings in both.
pub spec fn State.has_outcomes_of(self, other: State, researcher: Text) -> Bool {
  every number: Int {
    @status_of((researcher, number)) == other.status_of((researcher, number))
      and @captures.row((researcher, number)) == other.captures.row((researcher, number))
  }
}

// No operator holds two orders.
spec fn State.has_one_job_each(self) -> Bool {
  every first: OrderKey {
    every second: OrderKey {
      if @status_of(first) is :taken(_) and @status_of(first) == @status_of(second) {
        first == second
      }
    }
  }
}

// No two copies overlap on a tape.
pub spec fn State.has_copies_apart(self) -> Bool {
  every first: Slot {
    every second: Slot {
      if first.0 == second.0
          and first.1 < second.1
          and @entries.row(first) is some(entry)
          and @entries.row(second) is not none {
        first.1 + (entry.frames.end - entry.frames.start) <= second.1
      }
    }
  }
}

pub proof fn new_state_has_copies_apart() { claim State {}.has_copies_apart() }
pub proof fn new_state_has_one_job_each() { claim State {}.has_one_job_each() }

// QUEUE takes this same walk, a page at a time.
pub fn State.whole_queue(self) -> List<OrderKey> {
  claim every key: OrderKey {
    result.has(key) == (@status_of(key) is not :done | :cancelled)
  }

  claim @is_in_queue_order(result)
  tested claim result.all_distinct(key => key)  // The store doesn't claim this of `all_by`.

  @progress.all_by(it => it.queue).keys()
}

pub spec fn State.is_in_queue_order(self, keys: [OrderKey]) -> Bool {
  every i in 0..keys.size {
    every j in 0..i { @place_of(keys[j]) <= @place_of(keys[i]) }
  }
}

spec fn State.place_of(self, key: OrderKey) -> Int { @progress.row(key)?.place else 0 }

// No other copy begins inside the one in this slot, and the one before it has ended.
fn State.is_clear_of_neighbors(self, slot: Slot) -> Bool {
  entry = @entries.get(slot) else return true
  (tape, position) = slot
  end = Frame.of(position + entry.frames.size()) else return false
  if @last_copy_before(tape, end)?.0 != position { return false }
  (start, earlier) = @last_copy_before(tape, position) else return true
  start + earlier.frames.size() <= position
}

// Returns the last copy that begins before `end` on this tape, and its position.
pub fn State.last_copy_before(self, tape: Id, end: Frame) -> (Frame, Entry)? {
  claim if result is some((position, entry)) {
    position < end and @entries.row((tape, position)) == entry
  }

  claim every other: Frame {
    if other < end and @entries.row((tape, other)) is not none {
      result is some((position, _)) and other <= position
    }
  }

  var earlier = @entries.all().under(tape).before((tape, end)).reversed()
  row = try earlier.next()
  (row.key().1, row.value())
}

// These are all of the program's rows, and no others.
pub spec fn State.has_just(self, entries: [(Slot, Entry)], program: Id) -> Bool {
  every (slot, entry) in entries { @entries.row(slot) == entry and entry.program == program }
    and every slot: Slot {
      if @entries.row(slot) is some(entry) and entry.program == program {
        entries.has((slot, entry))
      }
    }
}

pub fn State.entries_of(self, program: Id) -> List<(Slot, Entry)> {
  claim @has_just(result, program)

  @entries.all_with_key(it => it.program, program).to_list()
}

pub fn State.program(self, id: Id) -> Program {
  @programs.get(id) else fail Refusal(:missing, "there's no program {id}")
}

pub fn Program.check_contains(self, end: Frame) {
  if end > @length {
    fail Refusal(:range, "the program ends at {timecode.format(@length)}")
  }
}

pub fn State.check_has_tape(self, tape: Id) {
  if @entries.count_under(tape) == 0 { fail Refusal(:missing, "there's no tape {tape}") }
}

pub fn State.damage_on(self, tape: Id) -> List<Span> { @damage.get(tape)?.stretches else [] }

pub fn State.basket_of(self, user: User) -> Basket { @baskets.get(user.name) else Basket {} }

pub fn State.order_of(self, user: User, number: Int) -> Order {
  @orders.get((user.name, number)) else fail no_order(number)
}

pub fn no_order(number: Int) -> Refusal { Refusal(:missing, "you have no order {number}") }

pub fn in_doubt() -> Refusal {
  Refusal(:down, "the desk can't tell what's saved, so try later")
}

// An order that was saved before there was a queue has no progress, and counts as done.
pub fn State.status_of(self, key: OrderKey) -> Status { @progress.get(key)?.status else :done }

pub fn State.kept_warnings(self, key: OrderKey) -> List<Warning> {
  @captures.get(key)?.warnings else []
}
