// Checks plans a frame at a time, against tapes that are written out in full.
import random

const length = 40
const tapes: List<Id> = ["T0", "T1", "T2", "T3", "T4", "T5"]
const programs: List<Id> = ["A", "B", "C"]

// What one frame of tape holds.
data Cell { program: Id, frame: Int, is_damaged: Bool }

data Archive { basis: Basis, cells: Map<(Id, Int), Cell> }

fn random_span(edit rng: random.Rng, limit: Int, longest: Int) -> Span {
  start = rng.below(limit)
  Span { start, end: min(start + 1 + rng.below(longest), limit) }
}

fn random_archive(seed: u64) -> Archive {
  var rng = random.new(seed), cells = Map<(Id, Int), Cell>()
  var holdings = Map.of(programs, program => (program, Holding { length, recordings: [] }))
  for tape in tapes {
    damage = List.filled_by(rng.below(5), _ => random_span(edit rng, 100, 12))
    var position = 0
    for _ in 0..rng.below(6) {
      program = programs[rng.below(programs.size)]
      frames = if rng.below(4) == 0 {
        Span { start: 0, end: length }
      } else {
        random_span(edit rng, length, length)
      }

      position += rng.below(2)
      holdings[program].recordings.push(Recording { tape, position, frames, damage })
      for frame in frames.start..frames.end {
        is_damaged = damage.any(stretch => stretch.start <= position < stretch.end)
        cells[(tape, position)] = Cell { program, frame, is_damaged }
        position += 1
      }
    }
  }

  excerpts = List.filled_by(rng.below(7), number => {
    Excerpt {
      number,
      program: programs[rng.below(programs.size)],
      frames: random_span(edit rng, length, 20),
    }
  })

  Archive { basis: Basis { excerpts, margin: rng.below(4), holdings }, cells }
}

// Returns the tapes that may supply a frame, and whether it's damaged on all of them.
fn Archive.suppliers(self, program: Id, frame: Int) -> (List<Id>, Bool) {
  held = @cells.entry_list().filter(it => it.value.program == program and it.value.frame == frame)
  is_damaged = held.all(it => it.value.is_damaged)
  (held.filter(it => it.value.is_damaged == is_damaged).map(it => it.key.0), is_damaged)
}

fn Archive.check(self, found: Plan) {
  var wanted = Map<(Id, Int), List<Id>>()
  expect found.clips.map(clip => clip.excerpt) == @basis.excerpts
  for clip in found.clips {
    program = clip.excerpt.program
    var frame = max(clip.excerpt.frames.start - @basis.margin, 0)
    for part in clip.parts {
      expect part.frames.start == frame
      for offset in 0..part.frames.size() {
        (suppliers, is_damaged) = @suppliers(program, frame)
        if part.source is some(source) {
          expect @cells[(source.tape, source.stretch.start + offset)]
            == Cell { program, frame, is_damaged }
          expect source.is_damaged == is_damaged
          wanted[(program, frame)] = suppliers
        } else {
          expect suppliers.is_empty()
        }

        frame += 1
      }
    }

    expect frame == min(clip.excerpt.frames.end + @basis.margin, length)
  }

  // Each wanted frame is read exactly once, and nothing else is.
  var played = List<(Id, Int)>()
  for load in found.loads {
    for stretch in load.reads {
      for place in stretch.start..stretch.end {
        cell = @cells[(load.tape, place)]
        played.push((cell.program, cell.frame))
      }
    }
  }

  expect played.sorted() == wanted.keys().sorted()
  expect found.has_fewest_tapes and found.loads.size == fewest_by_trial(wanted.values(), [], 0)
}

fn fewest_by_trial(needs: [List<Id>], chosen: List<Id>, next: Int) -> Int {
  if needs.all(need => need.any(tape => chosen.has(tape))) { return chosen.size }
  tape = tapes.get(next) else return Int.max_value()
  min(fewest_by_trial(needs, chosen, next + 1), fewest_by_trial(needs, chosen + [tape], next + 1))
}

test "a plan reads each wanted frame once, from its best copy, on the fewest tapes" {
  for seed in 0..1_000 {
    archive = random_archive(u64(seed))
    archive.check(plan(archive.basis))
  }
}

fn plan_whole_program(copies: List<Recording>) -> Plan {
  frames = Span { start: 0, end: length }
  holdings = Map.of_pairs([(programs[0], Holding { length, recordings: copies })])
  plan(Basis { excerpts: [Excerpt { number: 1, program: "A", frames }], margin: 0, holdings })
}

test "of two tapes that would do, the one with less winding is loaded" {
  frames = Span { start: 0, end: length }
  copies = [
    Recording { tape: "FAR", position: 900, frames },
    Recording { tape: "NEAR", position: 9, frames },
  ]
  found = plan_whole_program(copies)
  expect found.loads == [Load { tape: "NEAR", reads: [Span { start: 9, end: 49 }] }]
}

test "a second copy further along doesn't count against a tape" {
  frames = Span { start: 0, end: length }
  found = plan_whole_program([
    Recording { tape: "FAR", position: 900, frames },
    Recording { tape: "NEAR", position: 9, frames },
    Recording { tape: "NEAR", position: 2_000, frames },
  ])
  expect found.loads == [Load { tape: "NEAR", reads: [Span { start: 9, end: 49 }] }]
}

test "of whole copies, however they're spread over the tapes, the nearest is read" (seed: u64) {
  var rng = random.new(seed)
  var copies = List.filled_by(1 + rng.below(12), slot => Recording {
    tape: tapes[rng.below(tapes.size)],
    position: slot * 100 + rng.below(50),
    frames: Span { start: 0, end: length },
  })

  nearest = copies[0]
  rng.shuffle(edit copies)
  reads: List<Span> = [Span { start: nearest.position, end: nearest.position + length }]
  expect plan_whole_program(copies).loads == [Load { tape: nearest.tape, reads }]
}

test "a second copy counts where the first is damaged" {
  frames = Span { start: 0, end: length }
  found = plan_whole_program([
    Recording { tape: "ONCE", position: 900, frames },
    Recording { tape: "TWICE", position: 9, frames, damage: [Span { start: 20, end: 21 }] },
    Recording { tape: "TWICE", position: 2_000, frames },
  ])
  expect found.loads == [Load { tape: "ONCE", reads: [Span { start: 900, end: 940 }] }]
}

// ## Swapping tapes

// Frames `start` to `end` of a program, which would begin this many minutes into the tape.
fn at_minute(tape: Id, minute: Int, start: Frame = 0, end: Frame = length) -> Recording {
  Recording { tape, position: minute * 1_500 + start, frames: Span { start, end } }
}

// Plans the whole of one program for each list of copies, and returns each read's tape and minute.
fn reads_of(copies: List<List<Recording>>, budget: Budget = Budget {}) -> List<Text> {
  var basis = Basis { excerpts: [], margin: 0, holdings: Map() }
  for number, recordings in copies {
    program = Id("P{number}")
    basis.excerpts.push(Excerpt { number, program, frames: Span { start: 0, end: length } })
    basis.holdings[program] = Holding { length, recordings }
  }

  plan(basis, budget).loads.flat_map(load => load.reads.map(it => "{load.tape} {it.start / 1_500}"))
}

// FAR is chosen for a program with these other copies, since NEAR has a distant copy of a second
// program, which X supplies along with a third.
fn reads_with_rivals(rivals: List<Recording>, budget: Budget = Budget {}) -> List<Text> {
  reads_of(
    [
      rivals + [at_minute("FAR", 60)],
      [at_minute("X", 0), at_minute("NEAR", 200)],
      [at_minute("X", 1)],
    ],
    budget,
  )
}

test "a tape is swapped only for one that's as sound, and needs no more splices" {
  whole = at_minute("NEAR", 5)
  expect reads_with_rivals([whole]) == ["NEAR 5", "X 0", "X 1"]
  rivals: List<Recording> = each(
    [Recording { ..whole, damage: [Span { start: 7_510, end: 7_511 }] }],
    [at_minute("NEAR", 5, 0, 20), at_minute("NEAR", 6, 20)],
    [at_minute("NEAR", 5, 0, length - 1)],
    [at_minute("NEAR", 60)],
  )
  expect reads_with_rivals(rivals) == ["FAR 60", "X 0", "X 1"]
}

test "once its budget is spent, the desk swaps no more tapes" {
  expect reads_with_rivals([at_minute("NEAR", 5)], Budget { swaps: 0 }) == ["FAR 60", "X 0", "X 1"]
}

test "a tape is quicker if its near copies are, though a longer one is further on" {
  near = [at_minute("NEAR", 1, 0, 20), at_minute("NEAR", 2, 20), at_minute("NEAR", 90, 0, 30)]
  expect reads_of([near + [at_minute("FAR", 60, 0, 20), at_minute("FAR", 61, 20)]])
    == ["NEAR 1", "NEAR 2"]
}

test "a swap doesn't draw other frames to the far end of the new tape" {
  expect reads_of([
    [at_minute("NEAR", 0), at_minute("FAR", 30)],
    [at_minute("NEAR", 60), at_minute("X", 120)],
    [at_minute("X", 121)],
  ]) == ["NEAR 0", "X 120", "X 121"]
}

test "after a swap, the order has the fewest splices on its new tapes" {
  expect reads_of([
    [at_minute("NEAR", 0), at_minute("FAR", 30)],
    [at_minute("NEAR", 60), at_minute("X", 0, 0, 20), at_minute("X", 1, 20)],
    [at_minute("X", 2)],
  ]) == ["NEAR 0", "NEAR 60", "X 2"]
}

test "when the search is cut short, a swap leaves no tape spare" {
  for seed in 0..300 {
    var rng = random.new(u64(seed))
    copies = List.filled_by(20, number => {
      Set.of(List.filled_by(3, _ => rng.below(12)))
        .keys()
        .map(tape => { at_minute(Id("T{tape}"), rng.below(10) * 20 + number) })
    })

    loaded = Set.of(reads_of(copies, Budget { cover: 0 }).map(it => Text(it.cut(' ').0)))
    expect loaded.all(
      tape => copies.any(own => own.all(it => it.tape == tape or not loaded.has(it.tape)))
    )
  }
}
