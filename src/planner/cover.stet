// Chooses the fewest tapes that meet every need. That's the hitting set problem, which is NP-hard,
// so a greedy choice comes first, and a search with a budget then tries to beat it.

// Tapes are numbered, and the greedy choice prefers lower numbers.
pub type Tape = Size

// Any one of these tapes will do. They're in rising order.
pub type Need = List<Tape>

// `is_fewest` is false if the search ran out of budget. Even then, none of the tapes is spare.
pub data Cover { tapes: Set<Tape>, is_fewest: Bool }

// How many of the needs' entries a search may visit. This takes under a second.
pub const usual_budget = 2_000_000

// This tape meets a need that no other chosen tape does.
pub spec fn is_vital(tape: Tape, chosen: Set<Tape>, needs: [Need]) -> Bool {
  any need in needs {
    need.has(tape) and every other in need { other == tape or not chosen.has(other) }
  }
}

pub fn fewest_tapes(needs: [Need], budget: Int = usual_budget) -> Cover {
  require needs.all(need => not need.is_empty())
  claim every tape in result.tapes { is_vital(tape, result.tapes, needs) }

  distinct = Set.of(needs).keys()
  var search = Search { budget }, tapes = List<Tape>()
  for group in independent_groups(distinct).sorted_by(group => group.size) {
    guess = without_spares(group, greedy_cover(group)).keys()
    tapes += search.cover(group, guess.size) else guess
  }

  Cover { tapes: without_spares(distinct, tapes), is_fewest: not search.gave_up }
}

fn greedy_cover(needs: [Need]) -> List<Tape> {
  var tapes = only_choices(needs)
  var unmet = unmet_by(needs, tapes)
  while not unmet.is_empty() {
    tape = busiest(unmet)
    tapes.push(tape)
    unmet.retain(need => not need.has(tape))
  }

  tapes
}

pub fn without_spares(needs: [Need], tapes: [Tape]) -> Set<Tape> {
  claim every tape in result { is_vital(tape, result, needs) }

  served = needs_by_tape(needs)
  var chosen = Set.of(tapes)
  for done, tape in reverse tapes {
    invariant every kept in chosen { tapes[..done].has(kept) or is_vital(kept, chosen, needs) }

    if served[tape].all(at => needs[at].any(other => other != tape and chosen.has(other))) {
      chosen.swap_remove(tape)
    }
  }

  chosen
}

// ## Branch and bound

type Search { budget: Int, gave_up: Bool = false }

// Returns a smallest cover, if there's one with fewer than `limit` tapes. Once the budget is
// spent, it may return a larger one, or none.
// allow(may-not-terminate): each level spends budget, on fewer entries than the level above.
fn Search.cover(edit self, needs: [Need], limit: Int) -> List<Tape>? {
  if lower_bound(needs) >= limit { return none }
  if needs.is_empty() { return [] }
  if @budget <= 0 {
    @gave_up = true
    return none
  }

  @budget -= needs.sum(need => need.size)
  narrowed = without_outdone_tapes(needs)
  forced = only_choices(narrowed)
  if not forced.is_empty() {
    return forced + (try @cover(unmet_by(narrowed, forced), limit - forced.size))
  }

  groups = independent_groups(narrowed)
  if groups.size > 1 { return @cover_each(groups, limit) }

  // No need has just one tape, so each still has a choice if this one is left out.
  tape = busiest(narrowed)
  with_it = @cover(unmet_by(narrowed, [tape]), limit - 1).map(rest => rest + [tape])
  others = narrowed.map(need => need.filter(other => other != tape))
  @cover(others, with_it?.size else limit) else with_it
}

fn Search.cover_each(edit self, groups: [List<Need>], limit: Int) -> List<Tape>? {
  var tapes = List<Tape>(), reserved = groups.sum(group => lower_bound(group))
  for group in groups {
    reserved -= lower_bound(group)
    tapes += try @cover(group, limit - tapes.size - reserved)
  }

  tapes
}

// Counts some needs that share no tape, and so take one each.
fn lower_bound(needs: [Need]) -> Int {
  var seen = Set<Tape>(), count = 0
  for need in needs.sorted_by(need => need.size) {
    if need.any(tape => seen.has(tape)) { continue }
    seen.extend(need)
    count += 1
  }

  count
}

// Leaves out each tape whose needs are all met by one other tape. Of two equals, the lower stays.
fn without_outdone_tapes(needs: [Need]) -> List<Need> {
  served = needs_by_tape(needs)
  var outdone = Set<Tape>()
  for tape, own in served {
    has_better = needs[own[0]].any(rival => {
      (served[rival].size, tape) > (own.size, rival) and is_subset(own, served[rival])
    })

    if has_better { outdone.add(tape) }
  }

  needs.map(need => need.filter(tape => not outdone.has(tape)))
}

// Both lists are in rising order.
fn is_subset(part: [Size], whole: [Size]) -> Bool {
  var at = 0
  for item in part {
    while at < whole.size and whole[at] < item { at += 1 }
    if whole.get(at) != item { return false }
  }

  true
}

// ## Needs

// Splits the needs into groups that have no tape in common.
fn independent_groups(needs: [Need]) -> List<List<Need>> {
  var unvisited = needs_by_tape(needs), is_placed = List.filled(needs.size, false)
  var groups = List<List<Need>>()
  for first in 0..needs.size {
    var group = List<Need>(), pending: List<Size> = [first]
    while pending.pop() is some(at) {
      if is_placed[at] { continue }
      is_placed[at] = true
      group.push(needs[at])
      for tape in needs[at] {
        if unvisited.swap_remove(tape) is some(linked) { pending += linked }
      }
    }

    if not group.is_empty() { groups.push(group) }
  }

  groups
}

// Returns the indexes of the needs that each tape meets, in rising order.
fn needs_by_tape(needs: [Need]) -> Map<Tape, List<Size>> {
  claim every tape, found in result {
    every at in found { at < needs.size and needs[at].has(tape) }
  }

  var served = Map<Tape, List<Size>>()
  for at, need in needs {
    for tape in need { served.get_or_insert(tape, []).push(at) }
  }

  served
}

fn busiest(needs: [Need]) -> Tape {
  var counts = Map<Tape, Int>()
  for need in needs {
    for tape in need { counts.increment(tape) }
  }

  counts.entry_list().min_by(entry => (-entry.value, entry.key))?.key
    else panic("nothing is needed")
}

fn only_choices(needs: [Need]) -> List<Tape> {
  Set.of(needs.filter_map(need => if need.size == 1 { need[0] } else { none })).keys()
}

fn unmet_by(needs: [Need], tapes: [Tape]) -> List<Need> {
  chosen = Set.of(tapes)
  needs.filter(need => not need.any(tape => chosen.has(tape)))
}
