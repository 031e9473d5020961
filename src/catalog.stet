// The changes that archivists make to the catalog.
import ./names { Caption, Id }
import ./protocol { Correction }
import ./reply { Refusal, Reply }
import ./spans { Span }
import ./state { Program, Shot, State }
import ./timecode { Frame }

pub fn correct(edit state: State, correction: Correction) -> Reply {
  summary = match correction {
    :program(program, length, title) => save_program(edit state, program, length, title)
    :shot(program, frames, description) => save_shot(edit state, program, frames, description)
    :remove_shot(program, start) => remove_shot(edit state, program, start)
  }

  Reply { summary }
}

fn save_program(edit state: State, program: Id, length: Frame, title: Caption) -> Text {
  if state.shots.all().under(program).values().any(shot => shot.end > length) {
    fail Refusal(:range, "a shot would run past the end of the program")
  }

  is_known = state.programs.has(program)
  state.programs.put(program, Program { title, length })
  if is_known { "corrected {program}" } else { "added {program}" }
}

fn save_shot(edit state: State, program: Id, frames: Span, description: Caption) -> Text {
  state.program(program).check_contains(frames.end)
  is_known = state.shots.has((program, frames.start))
  state.shots.put((program, frames.start), Shot { end: frames.end, description })
  if is_known { "replaced the shot" } else { "added the shot" }
}

fn remove_shot(edit state: State, program: Id, start: Frame) -> Text {
  if not state.shots.has((program, start)) { fail Refusal(:missing, "no shot begins there") }
  state.shots.remove((program, start))
  "removed the shot"
}
