// The tape list of an order, and how long it takes to work through.
import /src/names { Id }
import /src/spans { covers, run_forward, Span }
import /src/timecode { frames_per_second }

const seconds_per_tape = 120  // to fetch it, load it and put it back
const winding_speed = 40      // times the speed of play

// Somewhere on a tape, whatever it holds and whatever its condition.
pub data TapeStretch { tape: Id, stretch: Span }

// One tape, and the stretches to read from it.
pub data Load { tape: Id, reads: List<Span> }

pub spec fn are_distinct(loads: [Load]) -> Bool {
  every i in 0..loads.size {
    every j in 0..i { loads[i].tape != loads[j].tape }
  }
}

pub spec fn is_loaded(loads: [Load], tape: Id) -> Bool {
  any load in loads { load.tape == tape }
}

pub spec fn is_read(loads: [Load], tape: Id, place: Int) -> Bool {
  any load in loads { load.tape == tape and covers(load.reads, place) }
}

pub spec fn is_used(stretches: [TapeStretch], tape: Id, place: Int) -> Bool {
  any it in stretches { it.tape == tape and it.stretch.has(place) }
}

// Lists the tapes in the order of their ids, as they stand on the shelves.
pub fn for_stretches(stretches: [TapeStretch]) -> List<Load> {
  claim are_distinct(result)
  claim every load in result { load.reads.size > 0 and run_forward(load.reads) }
  claim every tape: Id {
    every place: Int {
      is_read(result, tape, place) == is_used(stretches, tape, place)
    }
  }

  tapes = Set.of(stretches.map(it => it.tape)).keys().sorted()
  tapes.map(tape => Load { tape, reads: reads_on(tape, stretches) })
}

pub fn reads_on(tape: Id, stretches: [TapeStretch]) -> List<Span> {
  claim run_forward(result)
  claim every place: Int { covers(result, place) == is_used(stretches, tape, place) }
  claim every it in stretches {
    if it.tape == tape { covers(result, it.stretch.start) }
  }

  spans.join(stretches.filter(it => it.tape == tape).map(it => it.stretch))
}

pub fn Load.frames_read(self) -> Int { @reads.sum(stretch => Int(stretch.size())) }

pub fn Load.seconds(self) -> Int {
  seconds_for(@frames_read(), @reads.last()?.end else panic("a load has a read"))
}

// The deck winds forward to each read, plays it, and at the end rewinds the tape.
pub fn seconds_for(played: Int, furthest: Int) -> Int {
  wound = (furthest - played) + furthest
  seconds_per_tape + (played * winding_speed + wound).ceil_div(winding_speed * frames_per_second)
}

test "a tape's stretches are joined and read forward" {
  stretches = [("B", 50, 60), ("A", 0, 5), ("B", 10, 20), ("B", 15, 30)].map(
    ((tape, start, end)) => { TapeStretch { tape: Id(tape), stretch: Span { start, end } } }
  )

  expect for_stretches(stretches) == [
    Load { tape: "A", reads: [Span { start: 0, end: 5 }] },
    Load { tape: "B", reads: [Span { start: 10, end: 30 }, Span { start: 50, end: 60 }] },
  ]
}

// Two minutes of handling, 30 s of winding, 40 s of play and 31 s of rewinding.
expect Load { tape: "A", reads: [Span { start: 30_000, end: 31_000 }] }.seconds() == 221
expect Load { tape: "A", reads: [Span { start: 0, end: 1 }] }.seconds() == 121
