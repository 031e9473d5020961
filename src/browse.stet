// Lists what's in the catalog, a researcher's orders or the queue, a page at a time.
import server/store
import ./folding { search_key }
import ./names { Id, OrderKey }
import ./protocol { Listing }
import ./reply { Reply }
import ./sheets
import ./spans { Span }
import ./staff { User }
import ./state { Entry, in_doubt, Slot, State }
import ./tape_room
import ./timecode

const page_size = 50
const max_jobs_listed = 50

pub data Page { lines: List<Text>, ending: Ending }

// What comes after a page's lines.
pub type Ending =
  | complete
  | more(cursor: Text)    // The first page's cursor is "".
  | left_out(what: Text)  // MORE doesn't go on to these.

fn Page.of(take found: store.Page<Text>) -> Page {
  Page { lines: found.items, ending: ending_at(found.next) }
}

fn ending_at(next: Text?) -> Ending {
  if next is some(cursor) { :more(cursor) } else { :complete }
}

pub fn Page.reply(self) -> Reply {
  rest = match @ending {
    :complete => ""
    :more(_) => ", and MORE shows the next"
    :left_out(what) => ", {what} left out"
  }

  Reply { lines: @lines, summary: "{@lines.size} listed{rest}" }
}

// `is_in_doubt` says that a failing disk may have saved changes to orders that `state` lacks.
pub fn page(state: State, user: User, listing: Listing, cursor: Str, is_in_doubt: Bool) -> Page {
  match listing {
    :programs(words) => programs(state, words, cursor)
    :shots(program) => shots(state, program, cursor)
    :copies(program) => copies(state, program, cursor)
    :tape(tape) => contents(state, user, tape, cursor, is_in_doubt)
    :orders => orders(state, user, cursor)
    :queue => queue(state, user, cursor)
  }
}

// Lists the programs that have each of the words somewhere in their id or title.
fn programs(state: State, words: [Text], cursor: Str) -> Page {
  keys = words.map(word => search_key(word))
  found = state.programs.all().page(cursor, page_size, (id, program) => {
    searched = search_key("{id} {program.title}")
    if not keys.all(key => searched.contains(key)) { return none }
    "program {id} {timecode.format(program.length)} {program.title}"
  })

  Page.of(found)
}

fn shots(state: State, program: Id, cursor: Str) -> Page {
  _ = state.program(program)
  found = state.shots.all().under(program).page(cursor, page_size, ((_, start), shot) => {
    "shot {Span { start, end: shot.end }.timecodes()} {shot.description}"
  })

  Page.of(found)
}

fn copies(state: State, program: Id, cursor: Str) -> Page {
  _ = state.program(program)
  found = state.entries
    .all_with_key(it => it.program, program)
    .page(cursor, page_size, (slot, entry) => describe(slot, entry))
  Page.of(found)
}

// Lists a tape's copies, and after the last of them its damage and the jobs that need it.
fn contents(state: State, user: User, tape: Id, cursor: Str, is_in_doubt: Bool) -> Page {
  state.check_has_tape(tape)
  found =
    state.entries.all().under(tape).page(cursor, page_size, (slot, entry) => describe(slot, entry))
  if found.next is not none { return Page.of(found) }

  // A failing disk doesn't hide the catalog, so a tape is refused only if it would show a status.
  jobs = tape_room.jobs_on(state, user, tape)
  if is_in_doubt and not jobs.is_empty() { fail in_doubt() }

  damage = state.damage_on(tape).map(stretch => "damaged {stretch.timecodes()}")
  unlisted = jobs.size - max_jobs_listed
  Page {
    lines: found.items + damage + job_lines(state, jobs),
    ending: if unlisted > 0 { :left_out(unlisted.with_noun("job", "jobs")) } else { :complete },
  }
}

pub fn job_lines(state: State, jobs: [OrderKey]) -> List<Text> {
  jobs.first_items(max_jobs_listed).map(key => sheets.job_line(state, key, state.status_of(key)))
}

fn describe(slot: Slot, entry: Entry) -> Text {
  (tape, position) = slot
  "copy {entry.program} {entry.frames.timecodes()} on {tape} at {timecode.format(position)}"
}

// Fetches the user's orders by their numbers, latest first, so it never walks past anyone else's.
fn orders(state: State, user: User, cursor: Str) -> Page {
  latest = cursor.to_int() else state.orders.count_under(user.name)
  numbers = List.filled_by(min(latest, page_size), back => latest - back)
  Page {
    lines: numbers.map(number => {
      order = state.orders.get((user.name, number)) else panic("orders are numbered with no gaps")
      "{sheets.label(number, order)} ({state.status_of((user.name, number)).label()})"
    }),
    ending: if latest > page_size { :more("{latest - page_size}") } else { :complete },
  }
}

fn queue(state: State, user: User, cursor: Str) -> Page {
  user.check_is_operator()
  found = state.progress
    .all_by(it => it.queue)
    .page(cursor, page_size, (key, progress) => (key, progress.status))
  Page {
    lines: found.items.map(((key, status)) => sheets.job_line(state, key, status)),
    ending: ending_at(found.next),
  }
}
