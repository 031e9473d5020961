// What a quote and an order promise, in terms of the saved catalog and basket.
part proofs/promises

import ./excerpts { Excerpt }
import ./names { Id }
import ./planner/loads { is_loaded, is_read }
import ./planner/parts { make_up, Part }
import ./planner/plans { Basis, Clip, Holding, Plan, reads_just_the_parts }
import ./planner/recordings { best_condition, condition_in, place_on_tape, Recording }
import ./spans { covers }
import ./state { Slot, State }
import ./timecode { Frame }

// By the catalog, this place on this tape holds this frame of this program.
pub spec fn holds(state: State, tape: Id, place: Int, program: Id, frame: Int) -> Bool {
  any position: Frame {
    state.entries.row((tape, position)) is some(entry)
      and entry.program == program
      and entry.frames.start <= frame < entry.frames.end
      and place - position == frame - entry.frames.start
  }
}

pub spec fn is_damaged(state: State, tape: Id, place: Int) -> Bool {
  state.damage.row(tape) is some(damage) and covers(damage.stretches, place)
}

spec fn has_copy(state: State, program: Id, frame: Int) -> Bool {
  any tape: Id {
    any place: Int { holds(state, tape, place, program, frame) }
  }
}

spec fn has_sound_copy(state: State, program: Id, frame: Int) -> Bool {
  any tape: Id {
    any place: Int {
      holds(state, tape, place, program, frame) and not is_damaged(state, tape, place)
    }
  }
}

// The frame is where the part says, and in the condition that it says. It's damaged only if there's
// no sound copy, and unavailable only if there's no copy at all.
spec fn supplies(part: Part, state: State, program: Id, frame: Int) -> Bool {
  source = part.source else return not has_copy(state, program, frame)
  place = source.stretch.start + (frame - part.frames.start)
  source.stretch.end - source.stretch.start == part.frames.end - part.frames.start
    and holds(state, source.tape, place, program, frame)
    and source.is_damaged == is_damaged(state, source.tape, place)
    and not (source.is_damaged and has_sound_copy(state, program, frame))
}

spec fn is_true_to(clip: Clip, excerpt: Excerpt, margin: Frame, state: State) -> Bool {
  state.programs.row(excerpt.program) is some(program)
    and clip.excerpt == excerpt
    and clip.frames == excerpt.with_margins(margin, program.length)
    and make_up(clip.parts, clip.frames.start, clip.frames.end)
    and is_supplied(clip, state)
}

spec fn is_supplied(clip: Clip, state: State) -> Bool {
  every part in clip.parts {
    every frame in part.frames.start..part.frames.end {
      supplies(part, state, clip.excerpt.program, frame)
    }
  }
}

// Of all the places that hold one frame of a program, at most one is read.
spec fn reads_no_frame_twice(plan: Plan, state: State) -> Bool {
  every program: Id {
    every frame: Int {
      every first: (Id, Int) {
        every second: (Id, Int) {
          if reads_at(plan, state, first, program, frame)
              and reads_at(plan, state, second, program, frame) {
            first == second
          }
        }
      }
    }
  }
}

spec fn reads_at(plan: Plan, state: State, spot: (Id, Int), program: Id, frame: Int) -> Bool {
  is_read(plan.loads, spot.0, spot.1) and holds(state, spot.0, spot.1, program, frame)
}

// Without this tape, some frame of the order would be lost, or damaged where it could be sound.
spec fn needs_tape(plan: Plan, state: State, tape: Id) -> Bool {
  any clip in plan.clips {
    any frame in clip.frames.start..clip.frames.end {
      is_worse_elsewhere(plan, state, tape, clip.excerpt.program, frame)
    }
  }
}

spec fn is_worse_elsewhere(plan: Plan, state: State, tape: Id, program: Id, frame: Int) -> Bool {
  has_copy(state, program, frame) and every other: Id {
    every place: Int {
      if other != tape
          and is_loaded(plan.loads, other)
          and holds(state, other, place, program, frame) {
        is_damaged(state, other, place) and has_sound_copy(state, program, frame)
      }
    }
  }
}

spec fn excerpts_of(state: State, researcher: Text) -> [Excerpt] {
  basket = state.baskets.row(researcher) else return []
  basket.excerpts
}

// The plan is right for this researcher's basket and the catalog, as they are in this state.
pub spec fn is_right(plan: Plan, state: State, researcher: Text, margin: Frame) -> Bool {
  excerpts = excerpts_of(state, researcher)
  plan.clips.size == excerpts.size
    and every i, excerpt in excerpts { is_true_to(plan.clips[i], excerpt, margin, state) }
    and reads_just_the_parts(plan)
    and every load in plan.loads { needs_tape(plan, state, load.tape) }
    and if state.has_copies_apart() { reads_no_frame_twice(plan, state) }
}

// ## From the catalog to the planner and back

pub spec fn has_its_damage(recording: Recording, state: State) -> Bool {
  end = place_on_tape(recording, recording.frames.end)
  every place in recording.position..end {
    covers(recording.damage, place) == is_damaged(state, recording.tape, place)
  }
}

spec fn is_in_catalog(recording: Recording, state: State, program: Id) -> Bool {
  state.entries.row((recording.tape, recording.position)) is some(entry)
    and entry.program == program
    and entry.frames == recording.frames
    and has_its_damage(recording, state)
}

// The holding has the program's length and all of its copies, each with its damage.
pub spec fn describes(holding: Holding, state: State, program: Id) -> Bool {
  state.programs.row(program)?.length == holding.length
    and every recording in holding.recordings { is_in_catalog(recording, state, program) }
    and every slot: Slot {
      if state.entries.row(slot)?.program == program {
        any recording in holding.recordings { (recording.tape, recording.position) == slot }
      }
    }
}

pub spec fn is_current(basis: Basis, state: State, researcher: Text) -> Bool {
  excerpts_of(state, researcher) == basis.excerpts and every excerpt in basis.excerpts {
    basis.holdings.get(excerpt.program) is some(holding)
      and describes(holding, state, excerpt.program)
  }
}

pub proof fn current_basis_gives_right_plan(
  plan: Plan,
  basis: Basis,
  state: State,
  researcher: Text,
) {
  require plans.is_plan_for(plan, basis), is_current(basis, state, researcher)
  claim is_right(plan, state, researcher, basis.margin)

  prove every i, excerpt in basis.excerpts {
    is_true_to(plan.clips[i], excerpt, basis.margin, state)
  } by {
    if basis.holdings.get(excerpt.program) is some(holding) {
      prove every part in plan.clips[i].parts {
        every frame in part.frames.start..part.frames.end {
          supplies(part, state, excerpt.program, frame)
        }
      } by {
        right_part_supplies(part, holding, state, excerpt.program, frame)
      }
    }
  }

  prove every load in plan.loads { needs_tape(plan, state, load.tape) } by {
    vital_tape_is_needed(plan, basis, state, load.tape)
  }

  if state.has_copies_apart() { shared_reads_are_read_once(plan, state) }
}
