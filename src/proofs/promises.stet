// The lemmas behind `current_basis_gives_right_plan`.
part of promises

proof fn shared_reads_are_read_once(plan: Plan, state: State) {
  require state.has_copies_apart(), reads_just_the_parts(plan), plans.shares_reads(plan.clips)
  require every clip in plan.clips { is_supplied(clip, state) }
  claim reads_no_frame_twice(plan, state)

  prove every program: Id {
    every frame: Int {
      every spot: (Id, Int) {
        if reads_at(plan, state, spot, program, frame) {
          any clip in plan.clips {
            clip.excerpt.program == program and any part in clip.parts { takes(part, frame, spot) }
          }
        }
      }
    }
  } by {
    read_frame_is_taken(plan, state, spot, program, frame)
  }
}

// The part takes this frame from this spot.
spec fn takes(part: Part, frame: Int, spot: (Id, Int)) -> Bool {
  part.frames.start <= frame < part.frames.end
    and part.source is some(source)
    and source.tape == spot.0
    and spot.1 - source.stretch.start == frame - part.frames.start
}

// Copies are apart, so a place holds only one frame, and the part that needs the place takes it.
proof fn read_frame_is_taken(plan: Plan, state: State, spot: (Id, Int), program: Id, frame: Int) {
  require state.has_copies_apart(),
    reads_just_the_parts(plan),
    reads_at(plan, state, spot, program, frame)
  require every clip in plan.clips { is_supplied(clip, state) }
  claim any clip in plan.clips {
    clip.excerpt.program == program and any part in clip.parts { takes(part, frame, spot) }
  }

  prove every clip in plan.clips {
    every part in clip.parts {
      if part.source is some(source) and source.tape == spot.0 and source.stretch.has(spot.1) {
        clip.excerpt.program == program and takes(part, frame, spot)
      }
    }
  } by {
    if part.source is some(source) and source.tape == spot.0 and source.stretch.has(spot.1) {
      taken = part.frames.start + (spot.1 - source.stretch.start)
      prove supplies(part, state, clip.excerpt.program, taken)
    }
  }
}

proof fn right_part_supplies(part: Part, holding: Holding, state: State, program: Id, frame: Int) {
  require describes(holding, state, program), parts.is_right(part, holding.recordings)
  require part.frames.start <= frame < part.frames.end
  claim supplies(part, state, program, frame)

  best_is_catalogs_best(holding, state, program, frame)
}

proof fn best_is_catalogs_best(holding: Holding, state: State, program: Id, frame: Int) {
  require describes(holding, state, program)
  claim has_copy(state, program, frame)
    == (best_condition(holding.recordings, frame) != :unavailable)
  claim has_sound_copy(state, program, frame)
    == (best_condition(holding.recordings, frame) == :sound)

  prove every recording in holding.recordings {
    if condition_in(recording, frame) != :unavailable {
      holds(state, recording.tape, place_on_tape(recording, frame), program, frame)
    }
  }
}

proof fn vital_tape_is_needed(plan: Plan, basis: Basis, state: State, tape: Id) {
  require plans.is_vital(tape, plan, basis)
  require every clip in plan.clips {
    basis.holdings.get(clip.excerpt.program) is some(holding)
      and describes(holding, state, clip.excerpt.program)
  }

  claim needs_tape(plan, state, tape)

  prove every clip in plan.clips {
    every frame in clip.frames.start..clip.frames.end {
      if basis.holdings.get(clip.excerpt.program) is some(holding)
          and plans.depends_on(tape, plan.loads, holding.recordings, frame) {
        is_worse_elsewhere(plan, state, tape, clip.excerpt.program, frame)
      }
    }
  } by {
    if basis.holdings.get(clip.excerpt.program) is some(holding) {
      best_is_catalogs_best(holding, state, clip.excerpt.program, frame)
    }
  }
}
