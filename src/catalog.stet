// The changes that archivists make to the catalog.
import ./names { Caption, Id }
import ./protocol { Correction }
import ./reply { Refusal, Reply }
import ./spans { Span }
import ./state { Damage, Entry, Program, Shot, State }
import ./timecode { Frame }

const max_copies_per_program = 100
const max_damaged_stretches_per_tape = 1_000

pub fn correct(edit state: State, correction: Correction) -> Reply {
  summary = match correction {
    :program(program, length, title) => save_program(edit state, program, length, title)
    :shot(program, frames, description) => save_shot(edit state, program, frames, description)
    :remove_shot(program, start) => remove_shot(edit state, program, start)
    :record(program, frames, tape, position) =>
      record(edit state, Entry { program, frames }, tape, position)
    :remove_copy(tape, position) => remove_copy(edit state, tape, position)
    :damage(tape, stretch) =>
      set_damage(edit state, tape, spans.join(state.damage_on(tape) + [stretch]))
    :repair(tape, stretch) =>
      set_damage(edit state, tape, spans.subtract(state.damage_on(tape), stretch))
  }

  Reply { summary }
}

fn save_program(edit state: State, program: Id, length: Frame, title: Caption) -> Text {
  if state.shots.all().under(program).values().any(shot => shot.end > length) {
    fail Refusal(:range, "a shot would run past the end of the program")
  }

  copies = state.entries.all_with_key(it => it.program, program).values()
  if copies.any(entry => entry.frames.end > length) {
    fail Refusal(:range, "a copy would run past the end of the program")
  }

  is_known = state.programs.has(program)
  state.programs.put(program, Program { title, length })
  if is_known { "corrected {program}" } else { "added {program}" }
}

fn save_shot(edit state: State, program: Id, frames: Span, description: Caption) -> Text {
  state.program(program).check_contains(frames.end)
  is_known = state.shots.has((program, frames.start))
  state.shots.put((program, frames.start), Shot { end: frames.end, description })
  if is_known { "replaced the shot" } else { "added the shot" }
}

fn remove_shot(edit state: State, program: Id, start: Frame) -> Text {
  if not state.shots.has((program, start)) { fail Refusal(:missing, "no shot begins there") }
  state.shots.remove((program, start))
  "removed the shot"
}

fn record(edit state: State, entry: Entry, tape: Id, position: Frame) -> Text {
  state.program(entry.program).check_contains(entry.frames.end)
  end = Frame.of(position + entry.frames.size())
    else fail Refusal(:range, "a tape ends by 24:00:00:00")

  // Copies don't overlap, so only the last one that begins before `end` could reach this one.
  if state.last_copy_before(tape, end) is some((start, earlier))
      and start + earlier.frames.size() > position {
    fail Refusal(:overlap, "{tape} holds {earlier.program} from {timecode.format(start)}")
  }

  if state.entries.count_by(it => it.program, entry.program) >= max_copies_per_program {
    fail Refusal(:full, "a program has up to {max_copies_per_program} copies")
  }

  state.entries.insert((tape, position), entry)
  "added the copy"
}

fn remove_copy(edit state: State, tape: Id, position: Frame) -> Text {
  if not state.entries.has((tape, position)) { fail Refusal(:missing, "no copy begins there") }
  state.entries.remove((tape, position))
  "removed the copy"
}

fn set_damage(edit state: State, tape: Id, stretches: List<Span>) -> Text {
  state.check_has_tape(tape)
  if stretches.size > max_damaged_stretches_per_tape {
    fail Refusal(
      :full,
      "a tape has up to {max_damaged_stretches_per_tape} damaged stretches, so join some",
    )
  }

  state.damage.put(tape, Damage { stretches })
  "{tape} has {stretches.size.with_noun("damaged stretch", "damaged stretches")}"
}
