// The changes that archivists make to the catalog.
import ./names { Caption, Id }
import ./protocol { Correction }
import ./reply { Reply }
import ./state { Program, State }
import ./timecode { Frame }

pub fn correct(edit state: State, correction: Correction) -> Reply {
  summary = match correction {
    :program(program, length, title) => save_program(edit state, program, length, title)
  }

  Reply { summary }
}

fn save_program(edit state: State, program: Id, length: Frame, title: Caption) -> Text {
  is_known = state.programs.has(program)
  state.programs.put(program, Program { title, length })
  if is_known { "corrected {program}" } else { "added {program}" }
}
