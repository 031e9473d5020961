// What's true of the ranges between the planner's stages, and the lemmas that lead from there to a
// plan's claims.
part of plans

spec fn is_surveyed(range: Range, basis: Basis) -> Bool {
  basis.holdings.get(range.program) is some(holding)
    and run_between(range.segments, range.frames.start, range.frames.end)
    and every segment in range.segments { is_best(segment, holding.recordings) }
}

spec fn is_wanted(basis: Basis, program: Id, frame: Int) -> Bool {
  basis.holdings.get(program) is some(holding) and any excerpt in basis.excerpts {
    excerpt.program == program and excerpt.with_margins(basis.margin, holding.length).has(frame)
  }
}

// Each segment is wanted, and lists all the copies that could supply it.
spec fn is_fully_listed(range: Range, basis: Basis) -> Bool {
  basis.holdings.get(range.program) is some(holding) and every segment in range.segments {
    is_wanted(basis, range.program, segment.frames.start)
      and has_every_choice(segment, holding.recordings)
  }
}

spec fn is_settled(range: Range, basis: Basis, tapes: Set<Id>) -> Bool {
  basis.holdings.get(range.program) is some(holding)
    and every segment in range.segments { is_on(segment, holding.recordings, tapes) }
}

// Of the chosen tapes, only this one can supply some segment.
spec fn is_only_choice(tape: Id, chosen: Set<Id>, range: Range, basis: Basis) -> Bool {
  basis.holdings.get(range.program) is some(holding) and any segment in range.segments {
    segment.condition != :unavailable and every choice in segment.choices {
      if holding.recordings.get(choice) is some(recording) and chosen.has(recording.tape) {
        recording.tape == tape
      }
    }
  }
}

spec fn are_apart(ranges: [Range]) -> Bool {
  every j in 0..ranges.size {
    every i in 0..j {
      ranges[i].program != ranges[j].program or ranges[i].frames.end <= ranges[j].frames.start
    }
  }
}

spec fn is_within(clip: Clip, range: Range, basis: Basis) -> Bool {
  range.program == clip.excerpt.program
    and basis.holdings.get(range.program) is some(holding)
    and every part in clip.parts {
      range.frames.start <= part.frames.start
        and part.frames.end <= range.frames.end
        and any segment in range.segments { is_cut_from(part, segment, holding.recordings) }
    }
}

spec fn lists_choices(
  need: Need,
  segment: Segment,
  copies: [Recording],
  numbers: Map<Id, Tape>,
) -> Bool {
  every choice in segment.choices {
    copies.get(choice) is some(recording)
      and numbers.get(recording.tape) is some(number)
      and need.has(number)
  }
}

spec fn is_need_of(need: Need, range: Range, numbers: Map<Id, Tape>, basis: Basis) -> Bool {
  basis.holdings.get(range.program) is some(holding) and any segment in range.segments {
    segment.condition != :unavailable and lists_choices(need, segment, holding.recordings, numbers)
  }
}

// ## Lemmas

proof fn clips_of_ranges_share_reads(clips: [Clip], ranges: [Range], basis: Basis) {
  require are_apart(ranges), every range in ranges { is_surveyed(range, basis) }
  require every clip in clips {
    any range in ranges { is_within(clip, range, basis) }
  }

  claim shares_reads(clips)

  prove every range in ranges {
    every j in 0..range.segments.size {
      every i in 0..j {
        range.segments[i].frames.end <= range.segments[j].frames.start
      }
    }
  }
}

proof fn only_chosen_tapes_are_loaded(plan: Plan, ranges: [Range], tapes: Set<Id>, basis: Basis) {
  require reads_just_the_parts(plan), every range in ranges { is_settled(range, basis, tapes) }
  require every clip in plan.clips {
    any range in ranges { is_within(clip, range, basis) }
  }

  claim every load in plan.loads { tapes.has(load.tape) }

  prove every load in plan.loads { tapes.has(load.tape) } by {
    prove is_read(plan.loads, load.tape, load.reads[0].start)
  }
}

proof fn only_choice_is_vital(tape: Id, tapes: Set<Id>, range: Range, plan: Plan, basis: Basis) {
  require is_surveyed(range, basis),
    is_fully_listed(range, basis),
    is_only_choice(tape, tapes, range, basis)
  require every load in plan.loads { tapes.has(load.tape) }
  require plan.clips.size == basis.excerpts.size,
    every i, excerpt in basis.excerpts { delivers(plan.clips[i], excerpt, basis) }
  claim is_vital(tape, plan, basis)

  if basis.holdings.get(range.program) is some(holding) {
    prove any segment in range.segments {
      depends_on(tape, plan.loads, holding.recordings, segment.frames.start)
    }
  }
}

proof fn vital_tape_is_only_choice(
  id: Id,
  ids: Set<Id>,
  chosen: Set<Tape>,
  tapes: [Id],
  numbers: Map<Id, Tape>,
  needs: [Need],
  ranges: [Range],
  basis: Basis,
) {
  require ids.has(id), every tape in chosen { cover.is_vital(tape, chosen, needs) }
  require every other in ids {
    numbers.get(other) is some(number) and chosen.has(number) and tapes.get(number) == other
  }

  require every need in needs {
    any range in ranges { is_need_of(need, range, numbers, basis) }
  }

  claim any range in ranges { is_only_choice(id, ids, range, basis) }

  if numbers.get(id) is some(number) { prove cover.is_vital(number, chosen, needs) }
}
