// Turns a basket into a retrieval plan, in these stages:
//
// 1. Survey (ranges.stet, segments.stet). Finds which copies have each frame in its best condition.
//    This is proved.
// 2. Choose the tapes (needs.stet, cover.stet). This is a search for the fewest, and all that's
//    proved of it is that none is spare.
// 3. Choose the splices, and swap in quicker tapes (drafts.stet). This is a search, with no proof.
// 4. Check what the searches found against the survey (`Range.read_as`). This runs on every plan,
//    and it's proved that whatever passes has the right frames, from the chosen tapes.
// 5. Cut each excerpt's parts (parts.stet), and list the tapes (loads.stet). This is proved.
part proofs/plans

import /src/excerpts { Excerpt }
import /src/names { Id }
import /src/spans { run_forward, Span }
import /src/timecode { Frame }
import ./cover
import ./drafts { Draft }
import ./loads { are_distinct, is_loaded, is_read, Load, TapeStretch }
import ./needs { Needs }
import ./parts { agree, is_cut_from, is_right, make_up, Part }
import ./ranges { has_no_spare, is_fully_listed, is_only_choice, is_read_from, Range }
import ./recordings { best_condition, condition_in, Recording }

// What the archive has of one program.
pub data Holding { length: Frame, recordings: List<Recording> }

// All that a plan depends on. It has a holding for each excerpt's program.
pub data Basis { excerpts: List<Excerpt>, margin: Frame, holdings: Map<Id, Holding> }

// `frames` is the excerpt with its margins.
pub data Clip { excerpt: Excerpt, frames: Span, parts: List<Part> }

// `has_fewest_tapes` is false if the search for fewer was cut short.
pub data Plan { loads: List<Load>, clips: List<Clip>, has_fewest_tapes: Bool }

// Bounds the search for fewer tapes, and then the one for quicker tapes.
pub data Budget { cover: Int = cover.usual_budget, swaps: Int = drafts.usual_budget }

// What the searches found. `draft` says which copies to read on those tapes.
data Found { tapes: Set<Id>, draft: Draft, has_fewest_tapes: Bool }

spec fn delivers(clip: Clip, excerpt: Excerpt, basis: Basis) -> Bool {
  basis.holdings.get(excerpt.program) is some(holding)
    and clip.excerpt == excerpt
    and clip.frames == excerpt.with_margins(basis.margin, holding.length)
    and make_up(clip.parts, clip.frames.start, clip.frames.end)
    and every part in clip.parts { is_right(part, holding.recordings) }
}

spec fn omits_nothing(clip: Clip) -> Bool {
  every frame in clip.excerpt.frames.start..clip.excerpt.frames.end {
    any part in clip.parts { part.frames.has(frame) }
  }
}

spec fn is_needed(clips: [Clip], tape: Id, place: Int) -> Bool {
  any clip in clips {
    any part in clip.parts {
      part.source is some(source) and source.tape == tape and source.stretch.has(place)
    }
  }
}

// Each tape is listed once and read forward, and the reads have what the parts need and no more.
pub spec fn reads_just_the_parts(plan: Plan) -> Bool {
  are_distinct(plan.loads)
    and every load in plan.loads { load.reads.size > 0 and run_forward(load.reads) }
    and every tape: Id {
      every place: Int {
        is_read(plan.loads, tape, place) == is_needed(plan.clips, tape, place)
      }
    }
}

// Wherever excerpts overlap, they take their frames from the same place.
pub spec fn shares_reads(clips: [Clip]) -> Bool {
  every first in clips {
    every second in clips {
      if first.excerpt.program == second.excerpt.program {
        every one in first.parts {
          every other in second.parts { agree(one, other) }
        }
      }
    }
  }
}

// The frame is available, and no loaded tape but this one has it in its best condition.
pub spec fn depends_on(tape: Id, loads: [Load], recordings: [Recording], frame: Int) -> Bool {
  best = best_condition(recordings, frame)
  best != :unavailable and every recording in recordings {
    if condition_in(recording, frame) == best and is_loaded(loads, recording.tape) {
      recording.tape == tape
    }
  }
}

pub spec fn is_vital(tape: Id, plan: Plan, basis: Basis) -> Bool {
  any clip in plan.clips {
    basis.holdings.get(clip.excerpt.program) is some(holding)
      and any frame in clip.frames.start..clip.frames.end {
        depends_on(tape, plan.loads, holding.recordings, frame)
      }
  }
}

pub spec fn is_plan_for(plan: Plan, basis: Basis) -> Bool {
  plan.clips.size == basis.excerpts.size
    and every i, excerpt in basis.excerpts { delivers(plan.clips[i], excerpt, basis) }
    and reads_just_the_parts(plan)
    and shares_reads(plan.clips)
    and every load in plan.loads { is_vital(load.tape, plan, basis) }
}

pub fn plan(basis: Basis, budget: Budget = Budget {}) -> Plan {
  claim is_plan_for(result, basis)
  claim every clip in result.clips { omits_nothing(clip) }

  surveyed = basis.survey()
  Found { tapes, draft, has_fewest_tapes } = search(surveyed, budget)
  checked = List.filled_by(surveyed.size, at => surveyed[at].read_as(draft.proposal(at), tapes))
  clips = basis.excerpts.map(excerpt => basis.clip(excerpt, checked))
  planned = Plan { loads: loads.for_stretches(stretches_of(clips)), clips, has_fewest_tapes }

  proof clips_of_ranges_share_reads(planned.clips, checked)
  proof only_chosen_tapes_are_loaded(planned, checked, tapes)
  proof loaded_tapes_are_vital(planned, surveyed, tapes, basis)
  planned
}

pub fn Plan.seconds(self) -> Int { @loads.sum(load => load.seconds()) }

// Counts the tapes, reads, clips and parts, each of which is a line of the order.
pub fn Plan.lines(self) -> Int {
  @loads.sum(load => 1 + load.reads.size) + @clips.sum(clip => 1 + clip.parts.size)
}

// Counts the copies and damaged stretches that each clip crosses, which is what planning costs.
pub fn Basis.intricacy(self) -> Int {
  @excerpts.sum(excerpt => {
    frames = @with_margins(excerpt)
    @holding(excerpt.program).recordings.sum(recording => recording.crossings(frames))
  })
}

fn Basis.holding(self, program: Id) -> read Holding {
  @holdings.get(program) else panic("a basis has a holding for each excerpt's program")
}

fn Basis.with_margins(self, excerpt: Excerpt) -> Span {
  excerpt.with_margins(@margin, @holding(excerpt.program).length)
}

// Stage 1.
fn Basis.survey(self) -> List<Range> {
  claim every range in result {
    is_range_of(range, self) and is_all_wanted(range, self) and is_fully_listed(range)
  }

  claim are_apart(result)

  var ranges = List<Range>()
  for program, holding in @holdings {
    invariant every range in ranges { not _rest.has(range.program) }

    wanted = @excerpts.filter(excerpt => excerpt.program == program)
    joined = spans.join(wanted.map(excerpt => @with_margins(excerpt)))
    prove every frame: Int {
      if spans.covers(joined, frame) { is_wanted(self, program, frame) }
    }

    for frames in joined { ranges.push(Range(program, frames, holding.recordings)) }
  }

  ranges
}

// Stages 2 and 3. A swap changes the tapes, so the splices are found again after each round.
fn search(ranges: [Range], budget: Budget) -> Found {
  claim has_no_spare(result.tapes, ranges)

  needs = Needs(ranges)
  fewest = needs.fewest_tapes(budget.cover)
  var tapes = fewest.tapes, draft = Draft(ranges, budget.swaps)
  loop {
    invariant has_no_spare(tapes, ranges)

    draft.route_on(tapes)
    swapped = draft.swap_tapes() else break

    // If the search for the fewest was cut short, a new tape may do another's work as well.
    tapes = needs.without_spares(swapped)
  }

  Found { tapes, draft, has_fewest_tapes: fewest.is_fewest }
}

// Stage 5.
fn Basis.clip(self, excerpt: Excerpt, ranges: [Range]) -> Clip {
  proved require every range in ranges { is_range_of(range, self) }
  claim delivers(result, excerpt, self) and omits_nothing(result)
  claim any range in ranges { is_within(result, range) }

  frames = @with_margins(excerpt)
  range = ranges.first_where(it => it.program == excerpt.program and it.frames.contains(frames))
    else panic("each clip is inside a range")

  found = parts.cut(range, frames)
  prove every frame in frames.start..frames.end {
    any part in found { part.frames.has(frame) }
  } by {
    spans.end_to_end_covers(found.map(part => part.frames), frames.start, frames.end, frame)
  }

  Clip { excerpt, frames, parts: found }
}

fn stretches_of(clips: [Clip]) -> List<TapeStretch> {
  claim every tape: Id {
    every place: Int {
      loads.is_used(result, tape, place) == is_needed(clips, tape, place)
    }
  }

  clips.flat_map(clip => clip.parts.filter_map(part => part.source?.tape_stretch()))
}
