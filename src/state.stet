// The saved data, and the rules that every change to it has to follow.
import server/saved_state
import server/store
import ./excerpts { Excerpt }
import ./names { Caption, Id }
import ./planner/plans { Plan }
import ./reply { Refusal }
import ./spans { Span }
import ./staff { User }
import ./timecode { Frame }

pub data Program { title: Caption, length: Frame }
pub data Shot { end: Frame, description: Caption }

// A stretch of a program that's on a tape.
pub data Entry { program: Id, frames: Span }

pub data EntryIndexes { program: store.Index<Id> }

pub EntryIndexes is store.Indexes<(Id, Frame), Entry> {
  fn add_keys(edit self, _place: (Id, Frame), entry: Entry) { @program.add(entry.program) }
}

// The damaged stretches of one tape, in the tape's own timecode.
pub data Damage { stretches: List<Span> }

pub data Basket { excerpts: List<Excerpt> = [], last_number: Int = 0 }

// `seconds` is the time that was quoted.
pub data Order { issued: Moment, seconds: Int, plan: Plan }

pub data State {
  programs: store.Table<Id, Program> = store.Table(),
  shots: store.Table<(Id, Frame), Shot> = store.Table(),  // by program and in point

  // The copies, by tape and position. No two of them overlap on a tape.
  entries: store.Table<(Id, Frame), Entry, store.InMemory, EntryIndexes> = store.Table(),
  damage: store.Table<Id, Damage> = store.Table(),          // by tape
  baskets: store.Table<Text, Basket> = store.Table(),       // by researcher
  orders: store.Table<(Text, Int), Order> = store.Table(),  // by researcher and number
}

pub State is store.Tables

pub const database = saved_state.Database<State>.new()

pub State is saved_state.Stored {
  fn rules(before: State, after: State, edit tx: saved_state.Tx) {
    tx.guard_rule(
      "an order is never changed or removed",
      after.orders.all_old_rows(before.orders, _ => false),
    )
  }
}

pub fn State.program(self, id: Id) -> Program {
  @programs.get(id) else fail Refusal(:missing, "there's no program {id}")
}

pub fn Program.check_contains(self, end: Frame) {
  if end > @length {
    fail Refusal(:range, "the program ends at {timecode.format(@length)}")
  }
}

pub fn State.check_has_tape(self, tape: Id) {
  if @entries.count_under(tape) == 0 { fail Refusal(:missing, "there's no tape {tape}") }
}

pub fn State.damage_on(self, tape: Id) -> List<Span> { @damage.get(tape)?.stretches else [] }

pub fn State.basket_of(self, user: User) -> Basket { @baskets.get(user.name) else Basket {} }

pub fn State.order_of(self, user: User, number: Int) -> Order {
  @orders.get((user.name, number)) else fail Refusal(:missing, "you have no order {number}")
}
