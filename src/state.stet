// The saved data, and the rules that every change to it has to follow.
import server/saved_state
import server/store
import ./names { Caption, Id }
import ./reply { Refusal }
import ./timecode { Frame }

pub data Program { title: Caption, length: Frame }
pub data Shot { end: Frame, description: Caption }

pub data State {
  programs: store.Table<Id, Program> = store.Table(),
  shots: store.Table<(Id, Frame), Shot> = store.Table(),  // by program and in point
}

pub State is store.Tables

pub const database = saved_state.Database<State>.new()

pub State is saved_state.Stored {
  fn rules(_before: State, _after: State, edit _tx: saved_state.Tx) {}
}

pub fn State.program(self, id: Id) -> Program {
  @programs.get(id) else fail Refusal(:missing, "there's no program {id}")
}

pub fn Program.check_contains(self, end: Frame) {
  if end > @length {
    fail Refusal(:range, "the program ends at {timecode.format(@length)}")
  }
}
