// Finds the frames of an order that have been marked damaged since it was issued.
import ./names { Id }
import ./planner/loads { is_used, Load }
import ./planner/parts { Part, Source }
import ./planner/plans { Clip, Plan }
import ./promises { is_damaged }
import ./spans { covers, run_forward, Span }
import ./state { State }
import ./timecode { Frame }

// `stretches` are in the program's timecode.
pub data Warning { tape: Id, stretches: List<Span> }

// The part calls this frame sound, and reads it from a place on this tape that's marked damaged.
spec fn is_spoiled(part: Part, state: State, tape: Id, frame: Int) -> Bool {
  part.source is some(source)
    and source.tape == tape
    and not source.is_damaged
    and part.frames.start <= frame < part.frames.end
    and is_damaged(state, tape, source.stretch.start + (frame - part.frames.start))
}

// Returns a warning for each tape with spoiled frames. Like a tape list, they're in order of id.
pub fn for_clip(state: State, clip: Clip) -> List<Warning> {
  claim every warning in result {
    warning.stretches.size > 0 and run_forward(warning.stretches)
  }

  claim every tape: Id {
    every frame: Int {
      (any warning in result { warning.tape == tape and covers(warning.stretches, frame) })
        == any part in clip.parts { is_spoiled(part, state, tape, frame) }
    }
  }

  tapes = Set.of(clip.parts.filter_map(part => part.source?.tape)).keys().sorted()
  prove every part in clip.parts {
    if part.source is some(source) { tapes.has(source.tape) }
  }

  tapes.filter_map(tape => {
    stretches = spoiled_on(state, tape, clip.parts)
    if stretches.is_empty() { none } else { Warning { tape, stretches } }
  })
}

fn spoiled_on(state: State, tape: Id, parts: [Part]) -> List<Span> {
  claim run_forward(result)
  claim every frame: Int {
    covers(result, frame) == any part in parts { is_spoiled(part, state, tape, frame) }
  }

  damage = state.damage_on(tape)
  var found = List<Span>()
  for part in parts {
    if part.source is some(source) and source.tape == tape and not source.is_damaged {
      found += damaged_among(part.frames, source.stretch.start, damage)
    }
  }

  spans.join(found)
}

// The stretches of tape that the plan calls sound, which name no excerpt and no program.
pub spec fn called_sound(plan: Plan) -> [Source] {
  plan.clips
    .flat_map(clip => clip.parts.filter_map(part => part.source))
    .filter(source => not source.is_damaged)
}

pub fn sound_sources(plan: Plan) -> List<Source> {
  claim result == called_sound(plan)
  claim every tape: Id {
    every place: Int {
      is_used(result, tape, place) == any clip in plan.clips {
        any part in clip.parts {
          part.source is some(source)
            and source.tape == tape
            and not source.is_damaged
            and source.stretch.has(place)
        }
      }
    }
  }

  plan.clips
    .flat_map(clip => clip.parts.filter_map(part => part.source))
    .filter(source => not source.is_damaged)
}

// Returns each read's spoiled stretches, in the tape's timecode. No frame is in two of them.
pub fn for_load(state: State, load: Load, sound: [Source]) -> List<List<Span>> {
  claim result.size == load.reads.size
  claim every stretches in result { run_forward(stretches) }
  claim every at, stretch in load.reads {
    every place: Int {
      covers(result[at], place)
        == (stretch.has(place)
          and is_used(sound, load.tape, place)
          and is_damaged(state, load.tape, place))
    }
  }

  spoiled = damaged_within(loads.reads_on(load.tape, sound), state.damage_on(load.tape))
  load.reads.map(stretch => damaged_within([stretch], spoiled))
}

fn damaged_within(stretches: [Span], damage: [Span]) -> List<Span> {
  claim run_forward(result)
  claim every place: Int {
    covers(result, place) == (covers(stretches, place) and covers(damage, place))
  }

  var found = List<Span>()
  for stretch in stretches { found += damaged_among(stretch, stretch.start, damage) }
  spans.join(found)
}

// Returns the damaged ones of `frames`, which begin at `position` on the tape.
fn damaged_among(frames: Span, position: Frame, damage: [Span]) -> List<Span> {
  claim every frame: Int {
    covers(result, frame)
      == (frames.has(frame) and covers(damage, position + (frame - frames.start)))
  }

  shift = position - frames.start
  damage.filter_map(stretch => {
    start = max(stretch.start - shift, frames.start)
    end = min(stretch.end - shift, frames.end)
    if start < end { Span { start, end } } else { none }
  })
}
