// What's true of the ranges between the planner's stages, and the lemmas that lead from there to a
// plan's claims.
part of plans

// The range was surveyed against the copies that the basis has for its program.
spec fn is_range_of(range: Range, basis: Basis) -> Bool {
  basis.holdings.get(range.program) is some(holding) and range.recordings == holding.recordings
}

spec fn is_wanted(basis: Basis, program: Id, frame: Int) -> Bool {
  basis.holdings.get(program) is some(holding) and any excerpt in basis.excerpts {
    excerpt.program == program and excerpt.with_margins(basis.margin, holding.length).has(frame)
  }
}

spec fn is_all_wanted(range: Range, basis: Basis) -> Bool {
  every segment in range.segments { is_wanted(basis, range.program, segment.frames.start) }
}

spec fn are_apart(ranges: [Range]) -> Bool {
  every j in 0..ranges.size {
    every i in 0..j {
      ranges[i].program != ranges[j].program or ranges[i].frames.end <= ranges[j].frames.start
    }
  }
}

spec fn is_within(clip: Clip, range: Range) -> Bool {
  range.program == clip.excerpt.program and every part in clip.parts {
    range.frames.start <= part.frames.start
      and part.frames.end <= range.frames.end
      and any segment in range.segments { is_cut_from(part, segment, range.recordings) }
  }
}

// ## Lemmas

proof fn clips_of_ranges_share_reads(clips: [Clip], ranges: [Range]) {
  require are_apart(ranges)
  require every clip in clips {
    any range in ranges { is_within(clip, range) }
  }

  claim shares_reads(clips)

  prove every range in ranges {
    every j in 0..range.segments.size {
      every i in 0..j {
        range.segments[i].frames.end <= range.segments[j].frames.start
      }
    }
  }
}

proof fn only_chosen_tapes_are_loaded(plan: Plan, ranges: [Range], tapes: Set<Id>) {
  require reads_just_the_parts(plan), every range in ranges { is_read_from(range, tapes) }
  require every clip in plan.clips {
    any range in ranges { is_within(clip, range) }
  }

  claim every load in plan.loads { tapes.has(load.tape) }

  prove every load in plan.loads { tapes.has(load.tape) } by {
    prove is_read(plan.loads, load.tape, load.reads[0].start)
  }
}

proof fn loaded_tapes_are_vital(plan: Plan, ranges: [Range], tapes: Set<Id>, basis: Basis) {
  require every range in ranges {
    is_range_of(range, basis) and is_all_wanted(range, basis) and is_fully_listed(range)
  }

  require has_no_spare(tapes, ranges), every load in plan.loads { tapes.has(load.tape) }
  require plan.clips.size == basis.excerpts.size,
    every i, excerpt in basis.excerpts { delivers(plan.clips[i], excerpt, basis) }
  claim every load in plan.loads { is_vital(load.tape, plan, basis) }

  prove every load in plan.loads { is_vital(load.tape, plan, basis) } by {
    prove every range in ranges {
      if is_only_choice(load.tape, tapes, range) { is_vital(load.tape, plan, basis) }
    } by {
      only_choice_is_vital(load.tape, tapes, range, plan, basis)
    }
  }
}

proof fn only_choice_is_vital(tape: Id, tapes: Set<Id>, range: Range, plan: Plan, basis: Basis) {
  require is_range_of(range, basis), is_all_wanted(range, basis)
  require is_fully_listed(range), is_only_choice(tape, tapes, range)
  require every load in plan.loads { tapes.has(load.tape) }
  require plan.clips.size == basis.excerpts.size,
    every i, excerpt in basis.excerpts { delivers(plan.clips[i], excerpt, basis) }
  claim is_vital(tape, plan, basis)

  prove any segment in range.segments {
    depends_on(tape, plan.loads, range.recordings, segment.frames.start)
  }
}
