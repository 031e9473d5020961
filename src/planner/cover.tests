import random

fn random_needs(seed: u64, count: Int, tape_count: Int, most_choices: Int) -> List<Need> {
  var rng = random.new(seed), needs = List<Need>()
  for _ in 0..count {
    var need = Set<Tape>()
    for _ in 0..2 + rng.below(most_choices - 1) { need.add(rng.below(tape_count)) }
    needs.push(need.keys().sorted())
  }

  needs
}

fn meets(needs: [Need], tapes: [Tape]) -> Bool {
  needs.all(need => need.any(tape => tapes.has(tape)))
}

// Tries every set of tapes.
fn fewest_by_trial(needs: [Need], tape_count: Int) -> Int {
  masks = needs.map(need => need.sum(tape => 1 << tape))
  var fewest = tape_count
  for chosen in 0..(1 << tape_count) {
    if masks.all(mask => (mask & chosen) != 0) { fewest = min(fewest, u64(chosen).count_ones()) }
  }

  fewest
}

test "the greedy choice of the busiest tape is beaten" {
  needs: List<Need> = [[0, 4], [0, 5], [0, 6], [1, 4], [2, 5], [3, 6]]
  expect greedy_cover(needs) == [0, 1, 2, 3]
  expect fewest_tapes(needs) == Cover { tapes: Set.of([4, 5, 6]), is_fewest: true }
}

test "no smaller set of tapes meets the needs" {
  for seed in 0..600 {
    needs = random_needs(u64(seed), seed % 40, 12, 2 + seed % 3)
    cover = fewest_tapes(needs)
    expect meets(needs, cover.tapes.keys()) and cover.is_fewest
    expect cover.tapes.size == fewest_by_trial(needs, 12)

    // The greedy choice is often the best, so try the search without its help too.
    var search = Search { budget: usual_budget }
    expect search.cover(needs, cover.tapes.size) is none
    expect search.cover(needs, 13) is some(found)
      and found.size == cover.tapes.size
      and meets(needs, found)
  }
}

test "a search that's cut short meets the needs with no spare tape, and doesn't boast" (
  seed: u64,
  budget: u8,
) {
  needs = random_needs(seed, 30, 12, 3)
  cover = fewest_tapes(needs, budget)
  tapes = cover.tapes.keys()
  expect meets(needs, tapes)
  expect tapes.all(spare => not meets(needs, tapes.filter(tape => tape != spare)))
  expect not cover.is_fewest or tapes.size == fewest_by_trial(needs, 12)
}

test "a full basket that's scattered over compilation tapes is solved exactly" {
  expect fewest_tapes(random_needs(1, 100, each(20, 60, 150), 4)).is_fewest
}
