// Turns a basket into a retrieval plan.
import /src/excerpts { Excerpt }
import /src/names { Id }
import /src/spans { run_forward, Span }
import /src/timecode { Frame }
import ./cover { Need, Tape }
import ./loads { are_distinct, is_read, Load }
import ./parts { agree, is_cut_from, is_right, make_up, Part, Source }
import ./recordings { Recording }
import ./segments { is_best, run_between, Segment }

// What the archive has of one program.
pub data Holding { length: Frame, recordings: List<Recording> }

// All that a plan depends on. It has a holding for each excerpt's program.
pub data Job { excerpts: List<Excerpt>, margin: Frame, holdings: Map<Id, Holding> }

// `frames` is the excerpt with its margins.
pub data Clip { excerpt: Excerpt, frames: Span, parts: List<Part> }

// `has_fewest_tapes` is false if the search for fewer was cut short.
pub data Plan { loads: List<Load>, clips: List<Clip>, has_fewest_tapes: Bool }

// A range of a program that one or more overlapping clips cover. It's planned as a whole, so that
// the frames that they share are read only once.
data Range { program: Id, frames: Span, segments: List<Segment> }

spec fn is_surveyed(range: Range, job: Job) -> Bool {
  job.holdings.get(range.program) is some(holding)
    and run_between(range.segments, range.frames.start, range.frames.end)
    and every segment in range.segments { is_best(segment, holding.recordings) }
}

spec fn are_apart(ranges: [Range]) -> Bool {
  every j in 0..ranges.size {
    every i in 0..j {
      ranges[i].program != ranges[j].program or ranges[i].frames.end <= ranges[j].frames.start
    }
  }
}

spec fn is_within(clip: Clip, range: Range, job: Job) -> Bool {
  range.program == clip.excerpt.program
    and job.holdings.get(range.program) is some(holding)
    and every part in clip.parts {
      range.frames.start <= part.frames.start
        and part.frames.end <= range.frames.end
        and any segment in range.segments { is_cut_from(part, segment, holding.recordings) }
    }
}

spec fn delivers(clip: Clip, excerpt: Excerpt, job: Job) -> Bool {
  job.holdings.get(excerpt.program) is some(holding)
    and clip.excerpt == excerpt
    and clip.frames == excerpt.with_margins(job.margin, holding.length)
    and make_up(clip.parts, clip.frames.start, clip.frames.end)
    and every part in clip.parts { is_right(part, holding.recordings) }
}

spec fn omits_nothing(clip: Clip) -> Bool {
  every frame in clip.excerpt.frames.start..clip.excerpt.frames.end {
    any part in clip.parts { part.frames.has(frame) }
  }
}

spec fn is_needed(clips: [Clip], tape: Id, place: Int) -> Bool {
  any clip in clips {
    any part in clip.parts {
      part.source is some(source) and source.tape == tape and source.stretch.has(place)
    }
  }
}

// Each tape is listed once and read forward, and the reads have what the parts need and no more.
pub spec fn reads_just_the_parts(plan: Plan) -> Bool {
  are_distinct(plan.loads)
    and every load in plan.loads { run_forward(load.reads) }
    and every tape: Id {
      every place: Int {
        is_read(plan.loads, tape, place) == is_needed(plan.clips, tape, place)
      }
    }
}

// Wherever excerpts overlap, they take their frames from the same place.
pub spec fn shares_reads(clips: [Clip]) -> Bool {
  every first in clips {
    every second in clips {
      if first.excerpt.program == second.excerpt.program {
        every one in first.parts {
          every other in second.parts { agree(one, other) }
        }
      }
    }
  }
}

pub spec fn is_plan_for(plan: Plan, job: Job) -> Bool {
  plan.clips.size == job.excerpts.size
    and every i, excerpt in job.excerpts { delivers(plan.clips[i], excerpt, job) }
    and reads_just_the_parts(plan)
    and shares_reads(plan.clips)
}

pub fn plan(job: Job) -> Plan {
  claim is_plan_for(result, job)
  claim every clip in result.clips { omits_nothing(clip) }

  surveyed = job.survey()
  (tapes, has_fewest_tapes) = job.choose_tapes(surveyed)
  ranges = surveyed.map(range => job.settle(range, tapes))
  clips = job.excerpts.map(excerpt => job.clip(excerpt, ranges))
  proof clips_of_ranges_share_reads(clips, ranges, job)
  Plan { loads: loads.for_sources(sources_of(clips)), clips, has_fewest_tapes }
}

pub fn Plan.seconds(self) -> Int { @loads.sum(load => load.seconds()) }

// Counts the copies and damaged stretches that each clip crosses, which is what planning costs.
pub fn Job.intricacy(self) -> Int {
  @excerpts.sum(excerpt => {
    frames = @with_margins(excerpt)
    @holding(excerpt.program).recordings.sum(recording => recording.crossings(frames))
  })
}

fn Job.holding(self, program: Id) -> read Holding {
  @holdings.get(program) else panic("a job has a holding for each excerpt's program")
}

fn Job.with_margins(self, excerpt: Excerpt) -> Span {
  excerpt.with_margins(@margin, @holding(excerpt.program).length)
}

fn Job.survey(self) -> List<Range> {
  claim every range in result { is_surveyed(range, self) }
  claim are_apart(result)

  var ranges = List<Range>()
  for program, holding in @holdings {
    invariant are_apart(ranges)
    invariant every range in ranges { not _rest.has(range.program) }

    wanted = @excerpts.filter(excerpt => excerpt.program == program)
    joined = spans.join(wanted.map(excerpt => @with_margins(excerpt)))
    spec earlier = ranges
    for at, frames in joined {
      invariant are_apart(ranges)
      invariant every range in ranges {
        earlier.has(range)
          or (range.program == program and any i in 0..at { joined[i] == range.frames })
      }

      ranges.push(Range { program, frames, segments: segments.survey(holding.recordings, frames) })
    }
  }

  ranges
}

// Returns the tapes to use, and whether they're known to be the fewest.
fn Job.choose_tapes(self, ranges: [Range]) -> (Set<Id>, Bool) {
  tapes = @tapes_by_winding(ranges)
  numbers = Map.of_pairs(List.filled_by(tapes.size, number => (tapes[number], Tape(number))))
  var needs = List<Need>()
  for range in ranges {
    copies = @holding(range.program).recordings
    for segment in range.segments {
      if segment.condition == :unavailable { continue }
      var need = segment.choices.map(choice => numbers[copies[choice].tape]).sorted()
      need.dedup()
      needs.push(need)
    }
  }

  chosen = cover.fewest_tapes(needs)
  (Set.of(chosen.tapes.map(number => tapes[number])), chosen.is_fewest)
}

// Lists the tapes that could be of use, beginning with those that would be wound the least.
fn Job.tapes_by_winding(self, ranges: [Range]) -> List<Id> {
  var reach = Map<Id, Int>()
  for range in ranges {
    copies = @holding(range.program).recordings
    for segment in range.segments {
      for choice in segment.choices {
        edit furthest = reach.get_or_insert(copies[choice].tape, 0)
        furthest = max(furthest, segment.frames.end + copies[choice].shift())
      }
    }
  }

  reach.keys().sorted_by(tape => reach[tape])
}

fn Job.settle(self, range: Range, tapes: Set<Id>) -> Range {
  proved require is_surveyed(range, self)
  claim is_surveyed(result, self)
  claim result.program == range.program and result.frames == range.frames

  settled = segments.settle(range.segments, @holding(range.program).recordings, tapes, range.frames)
  Range { program: range.program, frames: range.frames, segments: settled }
}

fn Job.clip(self, excerpt: Excerpt, ranges: [Range]) -> Clip {
  proved require every range in ranges { is_surveyed(range, self) }
  claim delivers(result, excerpt, self) and omits_nothing(result)
  claim any range in ranges { is_within(result, range, self) }

  frames = @with_margins(excerpt)
  range = ranges.first_where(it => it.program == excerpt.program and it.frames.contains(frames))
    else panic("each clip is inside a range")

  found = parts.cut(range.segments, @holding(excerpt.program).recordings, range.frames, frames)
  prove every frame in frames.start..frames.end {
    any part in found { part.frames.has(frame) }
  } by {
    spans.end_to_end_covers(found.map(part => part.frames), frames.start, frames.end, frame)
  }

  Clip { excerpt, frames, parts: found }
}

fn sources_of(clips: [Clip]) -> List<Source> {
  claim every tape: Id {
    every place: Int {
      loads.is_used(result, tape, place) == is_needed(clips, tape, place)
    }
  }

  clips.flat_map(clip => clip.parts.filter_map(part => part.source))
}

proof fn clips_of_ranges_share_reads(clips: [Clip], ranges: [Range], job: Job) {
  require are_apart(ranges), every range in ranges { is_surveyed(range, job) }
  require every clip in clips {
    any range in ranges { is_within(clip, range, job) }
  }

  claim shares_reads(clips)

  prove every range in ranges {
    every j in 0..range.segments.size {
      every i in 0..j {
        range.segments[i].frames.end <= range.segments[j].frames.start
      }
    }
  } by {
    spans.in_order_throughout(range.segments.map(segment => segment.frames), i, j)
  }
}
