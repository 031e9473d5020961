// Lists what's in the catalog, a researcher's orders or the queue, a page at a time.
import server/store
import ./folding { search_key }
import ./names { Id, OrderKey }
import ./protocol { Listing }
import ./reply { Reply }
import ./sheets
import ./spans { Span }
import ./staff { User }
import ./state { Entry, Slot, State }
import ./tape_room
import ./timecode

const page_size = 50
const max_jobs_listed = 50

// `next` is the cursor of the following page. The first page's is "".
pub data Page {
  lines: List<Text>,
  next: Text?,
  job_count: Size = 0,  // on a tape's last page, with any that are left out
}

pub fn Page.reply(self) -> Reply {
  rest = if @next is not none {
    ", and MORE shows the next"
  } else if @job_count > max_jobs_listed {
    ", {(@job_count - max_jobs_listed).with_noun("job", "jobs")} left out"
  } else {
    ""
  }

  Reply { lines: @lines, summary: "{@lines.size} listed{rest}" }
}

pub fn page(state: State, user: User, listing: Listing, cursor: Str) -> Page {
  found = match listing {
    :programs(words) => programs(state, words, cursor)
    :shots(program) => shots(state, program, cursor)
    :copies(program) => copies(state, program, cursor)
    :tape(tape) => return contents(state, user, tape, cursor)
    :orders => return orders(state, user, cursor)
    :queue => return queue(state, user, cursor)
  }

  Page { lines: found.items, next: found.next }
}

// Lists the programs that have each of the words somewhere in their id or title.
fn programs(state: State, words: [Text], cursor: Str) -> store.Page<Text> {
  keys = words.map(word => search_key(word))
  state.programs.all().page(cursor, page_size, (id, program) => {
    searched = search_key("{id} {program.title}")
    if not keys.all(key => searched.contains(key)) { return none }
    "program {id} {timecode.format(program.length)} {program.title}"
  })
}

fn shots(state: State, program: Id, cursor: Str) -> store.Page<Text> {
  _ = state.program(program)
  state.shots.all().under(program).page(cursor, page_size, ((_, start), shot) => {
    "shot {Span { start, end: shot.end }.timecodes()} {shot.description}"
  })
}

fn copies(state: State, program: Id, cursor: Str) -> store.Page<Text> {
  _ = state.program(program)
  state.entries
    .all_with_key(it => it.program, program)
    .page(cursor, page_size, (slot, entry) => describe(slot, entry))
}

// Lists a tape's copies, and after the last of them its damage and the jobs that need it.
fn contents(state: State, user: User, tape: Id, cursor: Str) -> Page {
  state.check_has_tape(tape)
  found =
    state.entries.all().under(tape).page(cursor, page_size, (slot, entry) => describe(slot, entry))
  if found.next is not none { return Page { lines: found.items, next: found.next } }

  damage = state.damage_on(tape).map(stretch => "damaged {stretch.timecodes()}")
  jobs = tape_room.jobs_on(state, user, tape)
  Page { lines: found.items + damage + job_lines(state, jobs), next: none, job_count: jobs.size }
}

pub fn job_lines(state: State, jobs: [OrderKey]) -> List<Text> {
  jobs.first_items(max_jobs_listed).map(key => sheets.job_line(state, key, state.status_of(key)))
}

fn describe(slot: Slot, entry: Entry) -> Text {
  (tape, position) = slot
  "copy {entry.program} {entry.frames.timecodes()} on {tape} at {timecode.format(position)}"
}

// Fetches the user's orders by their numbers, latest first, so it never walks past anyone else's.
fn orders(state: State, user: User, cursor: Str) -> Page {
  latest = cursor.to_int() else state.orders.count_under(user.name)
  numbers = List.filled_by(min(latest, page_size), back => latest - back)
  Page {
    lines: numbers.map(number => {
      order = state.orders.get((user.name, number)) else panic("orders are numbered with no gaps")
      "{sheets.label(number, order)} ({state.status_of((user.name, number)).label()})"
    }),
    next: if latest > page_size { "{latest - page_size}" } else { none },
  }
}

fn queue(state: State, user: User, cursor: Str) -> Page {
  user.check_is_operator()
  found = state.progress
    .all_by(it => it.queue)
    .page(cursor, page_size, (key, progress) => (key, progress.status))
  Page {
    lines: found.items.map(((key, status)) => sheets.job_line(state, key, status)),
    next: found.next,
  }
}
