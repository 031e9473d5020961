// Puts the choice of tapes to cover.stet, which knows only numbers, and reads its answers back.
import /src/names { Id }
import ./cover { Need, Tape }
import ./ranges { has_no_spare, is_only_choice, Range }
import ./recordings { Recording }
import ./segments { Segment }

// `list` has a need for each available segment. A tape's number is its index in `ids`.
pub type Needs {
  pub readonly ranges: [Range],
  ids: List<Id>,
  numbers: Map<Id, Tape>,
  list: List<Need>,
}
  claim every number, id in @ids { @numbers.get(id) == number }
  claim are_needs_of(@list, @ranges, @numbers)

// `is_fewest` is false if the search ran out of budget.
pub data Chosen { tapes: Set<Id>, is_fewest: Bool }

spec fn lists_choices(
  need: Need,
  segment: Segment,
  recordings: [Recording],
  numbers: Map<Id, Tape>,
) -> Bool {
  every choice in segment.choices {
    recordings.get(choice) is some(recording)
      and numbers.get(recording.tape) is some(number)
      and need.has(number)
  }
}

spec fn are_needs_of(needs: [Need], ranges: [Range], numbers: Map<Id, Tape>) -> Bool {
  every need in needs {
    any range in ranges {
      any segment in range.segments {
        segment.condition != :unavailable
          and lists_choices(need, segment, range.recordings, numbers)
      }
    }
  }
}

pub fn Needs.new(ranges: [Range]) -> Needs {
  claim identical(result.ranges, ranges)

  ids = tapes_by_winding(ranges)
  numbers = Map.of_pairs(List.filled_by(ids.size, number => (ids[number], Tape(number))))
  var list = List<Need>()
  for range in ranges {
    invariant are_needs_of(list, ranges, numbers)

    for segment in range.segments {
      invariant are_needs_of(list, ranges, numbers)

      if segment.condition != :unavailable {
        list.push(need_for(segment, range.recordings, numbers))
      }
    }
  }

  Needs { ranges, ids, numbers, list }
}

pub fn Needs.fewest_tapes(self, budget: Int) -> Chosen {
  claim has_no_spare(result.tapes, @ranges)

  found = cover.fewest_tapes(@list, budget)
  Chosen { tapes: @ids_of(found.tapes), is_fewest: found.is_fewest }
}

pub fn Needs.without_spares(self, tapes: [Id]) -> Set<Id> {
  claim has_no_spare(result, @ranges)

  @ids_of(cover.without_spares(@list, tapes.map(id => @numbers[id])))
}

fn Needs.ids_of(self, chosen: Set<Tape>) -> Set<Id> {
  proved require every tape in chosen { cover.is_vital(tape, chosen, @list) }
  claim has_no_spare(result, @ranges)

  tapes = Set.of(chosen.map(number => @ids[number]))

  prove every id in tapes {
    any range in @ranges { is_only_choice(id, tapes, range) }
  } by {
    vital_tape_is_only_choice(id, tapes, chosen, self)
  }

  tapes
}

proof fn vital_tape_is_only_choice(id: Id, tapes: Set<Id>, chosen: Set<Tape>, needs: Needs) {
  require tapes.has(id), every tape in chosen { cover.is_vital(tape, chosen, needs.list) }
  require every other in tapes {
    needs.numbers.get(other) is some(number)
      and chosen.has(number)
      and needs.ids.get(number) == other
  }

  claim any range in needs.ranges { is_only_choice(id, tapes, range) }

  if needs.numbers.get(id) is some(number) { prove cover.is_vital(number, chosen, needs.list) }
}

fn need_for(segment: Segment, recordings: [Recording], numbers: Map<Id, Tape>) -> Need {
  claim lists_choices(result, segment, recordings, numbers)

  var need = segment.choices.map(choice => numbers[recordings[choice].tape]).sorted()
  need.dedup()
  need
}

// Lists the tapes that could be of use, beginning with those that would be wound the least.
fn tapes_by_winding(ranges: [Range]) -> List<Id> {
  claim every j in 0..result.size {
    every i in 0..j { result[i] != result[j] }
  }

  var reach = Map<Id, Int>()
  for range in ranges {
    repeats = segments.repeats(range.segments, range.recordings)
    for segment in range.segments {
      for choice in segment.choices {
        if repeats.has(choice) { continue }
        recording = range.recordings[choice]
        edit furthest = reach.get_or_insert(recording.tape, 0)
        furthest = max(furthest, segment.frames.end + recording.shift())
      }
    }
  }

  reach.keys().sorted_by(tape => reach[tape])
}
