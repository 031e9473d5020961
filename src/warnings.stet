// Finds the frames of an order that the catalog has changed under since it was issued.
import ./footprints { Footprint }
import ./names { Id }
import ./planner/loads { is_used, TapeStretch }
import ./planner/parts { Part, Source }
import ./planner/plans { Clip, Plan }
import ./promises { holds, is_damaged }
import ./spans { covers, run_forward, Span }
import ./state { Entry, Slot, State }
import ./timecode { Frame }

// Warnings are printed in this order.
pub type Fault = damaged | misplaced

// `extent` runs from the first of some frames to the last, and `count` leaves out any gaps.
pub data Tally { extent: Span, count: Frame }

pub fn Tally.of(stretches: [Span]) -> Tally {
  Tally {
    extent: Span { start: stretches[0].start, end: stretches[stretches.size - 1].end },
    count: stretches.sum(frames => Int(frames.size())),
  }
}

// ## What an order's owner is told

// `frames` are in the program's timecode.
pub data Warning { fault: Fault, excerpt: Int, tape: Id, frames: Tally }

pub fn for_plan(state: State, plan: Plan) -> List<Warning> {
  Fault.all.flat_map(fault => plan.clips.flat_map(clip => {
    for_clip(state, clip, fault).map(found => {
      Warning {
        fault,
        excerpt: clip.excerpt.number,
        tape: found.tape,
        frames: Tally.of(found.stretches),
      }
    })
  }))
}

data Spoiled { tape: Id, stretches: List<Span> }

// The part reads this frame of the program from a place on this tape that has this fault.
spec fn is_spoiled(
  part: Part,
  program: Id,
  state: State,
  fault: Fault,
  tape: Id,
  frame: Int,
) -> Bool {
  source = part.source else return false
  place = source.stretch.start + (frame - part.frames.start)
  source.tape == tape and part.frames.start <= frame < part.frames.end and match fault {
    :damaged => not source.is_damaged and is_damaged(state, tape, place)
    :misplaced => not holds(state, tape, place, program, frame)
  }
}

// Returns each tape with spoiled frames. Like a tape list, they're in order of id.
fn for_clip(state: State, clip: Clip, fault: Fault) -> List<Spoiled> {
  claim every found in result { found.stretches.size > 0 and run_forward(found.stretches) }

  claim every tape: Id {
    every frame: Int {
      (any found in result { found.tape == tape and covers(found.stretches, frame) })
        == any part in clip.parts {
          is_spoiled(part, clip.excerpt.program, state, fault, tape, frame)
        }
    }
  }

  tapes = Set.of(clip.parts.filter_map(part => part.source?.tape)).keys().sorted()
  prove every part in clip.parts {
    if part.source is some(source) { tapes.has(source.tape) }
  }

  entries = state.entries_of(clip.excerpt.program)
  proof entries_are_what_is_held(entries, state, clip.excerpt.program)
  tapes
    .map(tape => Spoiled { tape, stretches: spoiled_on(state, clip, entries, fault, tape) })
    .filter(found => not found.stretches.is_empty())
}

fn spoiled_on(
  state: State,
  clip: Clip,
  entries: [(Slot, Entry)],
  fault: Fault,
  tape: Id,
) -> List<Span> {
  proved require are_entries_of(entries, state, clip.excerpt.program)
  claim run_forward(result)
  claim every frame: Int {
    covers(result, frame) == any part in clip.parts {
      is_spoiled(part, clip.excerpt.program, state, fault, tape, frame)
    }
  }

  damage = if fault is :damaged { state.damage_on(tape) } else { [] }
  var found = List<Span>()
  for part in clip.parts {
    source = part.source else continue
    if source.tape != tape { continue }
    found += match fault {
      :damaged if source.is_damaged => []
      :damaged => spans.frames_within(part.frames, source.stretch.start, damage)
      :misplaced => misplaced_among(part.frames, source, entries)
    }
  }

  spans.join(found)
}

// ## What an operator may learn

// This is where the excerpts are left behind. footprints.stet finds an operator's warnings.
pub fn footprint(state: State, plan: Plan) -> Footprint {
  claim result.loads == plan.loads and result.sound == called_sound(plan)
  claim are_called_sound(result.sound, plan) and are_misplaced(result.misplaced, state, plan)

  Footprint {
    loads: plan.loads,
    sound: sound_stretches(plan),
    misplaced: misplaced_stretches(state, plan),
  }
}

// The stretches of tape that the plan calls sound, which name no excerpt and no program.
pub spec fn called_sound(plan: Plan) -> [TapeStretch] {
  plan.clips.flat_map(clip => clip.parts.filter_map(part => {
    source = try part.source
    if source.is_damaged {
      none
    } else {
      TapeStretch { tape: source.tape, stretch: source.stretch }
    }
  }))
}

spec fn are_called_sound(stretches: [TapeStretch], plan: Plan) -> Bool {
  every tape: Id {
    every place: Int {
      is_used(stretches, tape, place) == any clip in plan.clips {
        any part in clip.parts {
          part.source is some(source)
            and source.tape == tape
            and not source.is_damaged
            and source.stretch.has(place)
        }
      }
    }
  }
}

fn sound_stretches(plan: Plan) -> List<TapeStretch> {
  claim result == called_sound(plan)
  claim are_called_sound(result, plan)

  plan.clips.flat_map(clip => clip.parts.filter_map(part => {
    source = try part.source
    if source.is_damaged { none } else { source.tape_stretch() }
  }))
}

spec fn are_misplaced(stretches: [TapeStretch], state: State, plan: Plan) -> Bool {
  every tape: Id {
    every place: Int {
      is_used(stretches, tape, place) == any clip in plan.clips {
        any part in clip.parts {
          is_misplaced_at(part, clip.excerpt.program, state, tape, place)
        }
      }
    }
  }
}

pub fn misplaced_stretches(state: State, plan: Plan) -> List<TapeStretch> {
  claim are_misplaced(result, state, plan)

  plan.clips.flat_map(clip => misplaced_in_clip(state, clip))
}

// The part reads a frame from this place, and the catalog doesn't have that frame there.
spec fn is_misplaced_at(part: Part, program: Id, state: State, tape: Id, place: Int) -> Bool {
  source = part.source else return false
  frame = part.frames.start + (place - source.stretch.start)
  is_spoiled(part, program, state, :misplaced, tape, frame)
}

fn misplaced_in_clip(state: State, clip: Clip) -> List<TapeStretch> {
  claim every tape: Id {
    every place: Int {
      is_used(result, tape, place) == any part in clip.parts {
        is_misplaced_at(part, clip.excerpt.program, state, tape, place)
      }
    }
  }

  entries = state.entries_of(clip.excerpt.program)
  proof entries_are_what_is_held(entries, state, clip.excerpt.program)
  clip.parts.flat_map(part => misplaced_in_part(part, entries))
}

fn misplaced_in_part(part: Part, entries: [(Slot, Entry)]) -> List<TapeStretch> {
  claim every tape: Id {
    every place: Int {
      is_used(result, tape, place)
        == (part.source is some(source)
          and source.tape == tape
          and 0 <= place - source.stretch.start < part.frames.size()
          and not is_held(entries, tape, place, part.frames.start + (place - source.stretch.start)))
    }
  }

  source = part.source else return []
  shift = source.stretch.start - part.frames.start
  found = misplaced_among(part.frames, source, entries)
  stretches = found.map(frames => {
    TapeStretch {
      tape: source.tape,
      stretch: Span { start: frames.start + shift, end: frames.end + shift },
    }
  })

  prove every place: Int {
    is_used(stretches, source.tape, place) == covers(found, place - shift)
  }

  stretches
}

// ## Copies

spec fn is_held(entries: [(Slot, Entry)], tape: Id, place: Int, frame: Int) -> Bool {
  any (slot, entry) in entries {
    slot.0 == tape
      and entry.frames.start <= frame < entry.frames.end
      and place - slot.1 == frame - entry.frames.start
  }
}

spec fn are_entries_of(entries: [(Slot, Entry)], state: State, program: Id) -> Bool {
  every tape: Id {
    every place: Int {
      every frame: Int {
        is_held(entries, tape, place, frame) == holds(state, tape, place, program, frame)
      }
    }
  }
}

proof fn entries_are_what_is_held(entries: [(Slot, Entry)], state: State, program: Id) {
  require state.has_just(entries, program)
  claim are_entries_of(entries, state, program)
}

// Returns those of `frames` that no copy has where the source reads them.
fn misplaced_among(frames: Span, source: Source, entries: [(Slot, Entry)]) -> List<Span> {
  claim every frame: Int {
    covers(result, frame)
      == (frames.has(frame)
        and not is_held(entries, source.tape, source.stretch.start + (frame - frames.start), frame))
  }

  var left: List<Span> = [frames]
  for ((tape, position), entry) in entries {
    if position - entry.frames.start == source.stretch.start - frames.start
        and tape == source.tape {
      left = spans.subtract(left, entry.frames)
    }
  }

  left
}
