// Finds the warnings that an operator is shown. Operators mustn't see an order's excerpts, so
// nothing here is given them.
import ./names { Id }
import ./planner/loads { is_used, Load, TapeStretch }
import ./promises { is_damaged }
import ./spans { covers, run_forward, Span }
import ./state { State }
import ./warnings { Fault }

// An order's tape list, the stretches that it calls sound, and those whose frames are misplaced.
pub data Footprint { loads: [Load], sound: List<TapeStretch>, misplaced: List<TapeStretch> }

// The stretches of one read that have a fault, in the tape's timecode.
pub data SpoiledRead { load_at: Size, read_at: Size, stretches: List<Span> }

spec fn Footprint.has_fault(self, state: State, fault: Fault, tape: Id, place: Int) -> Bool {
  match fault {
    :damaged => is_used(@sound, tape, place) and is_damaged(state, tape, place)
    :misplaced => is_used(@misplaced, tape, place)
  }
}

// It has just the places of its read that have the fault, and no place is in two of its stretches.
spec fn Footprint.is_exact(self, found: SpoiledRead, state: State, fault: Fault) -> Bool {
  @loads.get(found.load_at) is some(load)
    and load.reads.get(found.read_at) is some(stretch)
    and found.stretches.size > 0
    and run_forward(found.stretches)
    and every place: Int {
      covers(found.stretches, place)
        == (stretch.has(place) and @has_fault(state, fault, load.tape, place))
    }
}

// The read is among those that were found, unless none of it has the fault.
spec fn Footprint.is_reported(
  self,
  found: [SpoiledRead],
  load_at: Int,
  read_at: Int,
  state: State,
  fault: Fault,
) -> Bool {
  if @loads.get(load_at) is some(load) and load.reads.get(read_at) is some(stretch) {
    any it in found { it.load_at == load_at and it.read_at == read_at }
      or every place in stretch.start..stretch.end {
        not @has_fault(state, fault, load.tape, place)
      }
  }
}

spec fn follow_tape_list(found: [SpoiledRead]) -> Bool {
  every i in 1..found.size {
    (found[i - 1].load_at, found[i - 1].read_at) < (found[i].load_at, found[i].read_at)
  }
}

pub fn Footprint.spoiled_reads(self, state: State, fault: Fault) -> List<SpoiledRead> {
  claim every found in result { @is_exact(found, state, fault) }
  claim every load_at: Int {
    every read_at: Int { @is_reported(result, load_at, read_at, state, fault) }
  }

  claim follow_tape_list(result)

  // DONE holds up everyone else, so each of 10,000 tapes can't look through all the stretches.
  suspects = if fault is :damaged { @sound[..] } else { @misplaced[..] }
  by_tape = suspects.group_by(it => it.tape)
  var found = List<SpoiledRead>()
  for load_at, load in @loads {
    invariant every it in found { it.load_at < load_at and @is_exact(it, state, fault) }
    invariant every earlier in 0..load_at {
      every read_at: Int { @is_reported(found, earlier, read_at, state, fault) }
    }

    own = by_tape.get(load.tape) else []
    prove every place: Int {
      is_used(own, load.tape, place) == is_used(suspects, load.tape, place)
    }

    used = loads.reads_on(load.tape, own)
    spoiled = if fault is :damaged {
      spans.intersection(used, state.damage_on(load.tape))
    } else {
      used
    }

    prove every place: Int {
      covers(spoiled, place) == @has_fault(state, fault, load.tape, place)
    }

    found += @in_load(load_at, spoiled)
  }

  found
}

// Shares out these stretches of a load's tape among its reads.
fn Footprint.in_load(self, load_at: Size, spoiled: [Span]) -> List<SpoiledRead> {
  require load_at < @loads.size
  claim follow_tape_list(result) and every found in result { found.load_at == load_at }
  claim every found in result {
    @loads[load_at].reads.get(found.read_at) is some(stretch)
      and found.stretches.size > 0
      and run_forward(found.stretches)
      and every place: Int {
        covers(found.stretches, place) == (stretch.has(place) and covers(spoiled, place))
      }
  }

  claim every read_at, stretch in @loads[load_at].reads {
    any found in result { found.read_at == read_at }
      or every place in stretch.start..stretch.end { not covers(spoiled, place) }
  }

  var found = List<SpoiledRead>()
  for read_at, stretch in @loads[load_at].reads {
    stretches = spans.intersection([stretch], spoiled)
    if not stretches.is_empty() { found.push(SpoiledRead { load_at, read_at, stretches }) }
  }

  found
}
