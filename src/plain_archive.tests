// A slow, plain model of the archive, with every frame of tape written out, and a check of quotes
// and orders against it. It works from the printed text, and shares no code with the desk.

// The frame at `end` is the first one that's left out.
pub data Stretch { start: Int, end: Int }

pub fn Stretch.text(self) -> Text { "{timecode(@start)} {timecode(@end)}" }

pub data Spot { tape: Text, place: Int }

// What one frame of tape holds. `origin` is where its copy begins on the tape.
pub data Cell { program: Text, frame: Int, origin: Int }

pub data Archive {
  lengths: Map<Text, Int> = Map(),
  cells: Map<Spot, Cell> = Map(),
  damaged: Set<Spot> = Set(),
}

pub data Wish { number: Int, program: Text, frames: Stretch }

pub fn Wish.text(self) -> Text { "excerpt {@number} {@program} {@frames.text()}" }

pub fn timecode(frame: Int) -> Text { "{clock(frame / 25)}:{(frame % 25).zero_pad(2)}" }

fn clock(seconds: Int) -> Text {
  "{(seconds / 3600).zero_pad(2)}:{(seconds % 3600 / 60).zero_pad(2)}:{(seconds % 60).zero_pad(2)}"
}

fn frame_of(text: Str) -> Int {
  fields = text.trim_prefix("+").split(':').map(field => field.to_int() else panic("not a number"))
  [hours, minutes, seconds, frames] = fields else panic("not a timecode")
  hours * 90_000 + minutes * 1_500 + seconds * 25 + frames
}

pub fn counted(count: Int, noun: Str) -> Text { count.with_noun(noun, "{noun}s") }

// Returns TAPE's lines for a tape's copies and damage, or none if it has no copies.
pub fn Archive.lines_of(self, tape: Str) -> List<Text>? {
  var copies = Map<Int, List<Cell>>(), marks = List<Stretch>()
  for spot, cell in @cells {
    if spot.tape == tape { copies.get_or_insert(cell.origin, []).push(cell) }
  }

  for place in @damaged.filter(spot => spot.tape == tape).map(spot => spot.place).sorted() {
    if marks.last()?.end == place {
      marks[marks.size - 1].end += 1
    } else {
      marks.push(Stretch { start: place, end: place + 1 })
    }
  }

  if copies.is_empty() { return none }
  lines = copies.keys().sorted().map(origin => {
    first = @cells[Spot { tape, place: origin }]
    frames = Stretch { start: first.frame, end: first.frame + copies[origin].size }
    "copy {first.program} {frames.text()} on {tape} at {timecode(origin)}"
  })

  lines + marks.map(mark => "damaged {mark.text()}")
}

// All that a quote rests on.
pub data Basis {
  basket: List<Wish>,
  lengths: List<Int>,
  cells: Map<Spot, Cell>,
  damaged: Set<Spot>,
}

// A damage mark that reaches into a copy counts as a whole, even where it runs on outside.
pub fn Archive.basis(self, basket: [Wish]) -> Basis {
  var cells = copy @cells, damaged = Set<Spot>()
  cells.retain((_, cell) => basket.any(wish => wish.program == cell.program))
  var pending = cells.keys()
  while pending.pop() is some(spot) {
    if @damaged.has(spot) and damaged.add(spot) {
      for step in [-1, 1] { pending.push(Spot { ..spot, place: spot.place + step }) }
    }
  }

  Basis { basket: copy basket, lengths: basket.map(wish => @lengths[wish.program]), cells, damaged }
}

// ## What a basket should get

// The best that the archive has of one frame, and all the spots that have it in that condition.
data Best { condition: Text, spots: List<Spot> }

// A basket, and the best of each frame that it asks for, by program and frame.
pub type Wanted { clips: List<(Wish, Stretch)>, frames: Map<(Text, Int), Best> }

pub fn Archive.wanted(self, basket: [Wish], margin: Int) -> Wanted {
  var holders = Map<(Text, Int), List<Spot>>(), wanted = Wanted { clips: [], frames: Map() }
  for spot, cell in @cells {
    holders.get_or_insert((cell.program, cell.frame), []).push(spot)
  }

  for wish in basket {
    room = max(@lengths[wish.program] - wish.frames.end, 0)
    widened = Stretch {
      start: max(wish.frames.start - margin, 0),
      end: wish.frames.end + min(margin, room),
    }

    wanted.clips.push((wish, widened))
    for frame in widened.start..widened.end {
      key = (wish.program, frame)
      wanted.frames[key] = @best_of(holders.get(key) else [])
    }
  }

  wanted
}

fn Archive.best_of(self, spots: [Spot]) -> Best {
  sound = spots.filter(spot => not @damaged.has(spot))
  if not sound.is_empty() { return Best { condition: "sound", spots: sound } }
  Best { condition: if spots.is_empty() { "unavailable" } else { "damaged" }, spots: copy spots }
}

fn heading(wish: Wish, widened: Stretch) -> Text { "{wish.text()} with margins {widened.text()}" }

// Returns the longest stretches of a clip that are in this condition.
fn Wanted.stretches(self, program: Text, widened: Stretch, condition: Str) -> List<Stretch> {
  var found = List<Stretch>()
  for frame in widened.start..widened.end {
    if @frames[(program, frame)].condition != condition { continue }
    if found.last()?.end == frame {
      found[found.size - 1].end += 1
    } else {
      found.push(Stretch { start: frame, end: frame + 1 })
    }
  }

  found
}

fn Wanted.fewest_tapes(self) -> Int {
  needs = Set.of(@frames.values().map(best => best.spots.map(spot => spot.tape)))
  fewest_for(needs.keys().filter(need => not need.is_empty()))
}

// Tries each tape that would meet the first need.
fn fewest_for(needs: [List<Text>]) -> Int {
  first = needs.first() else return 0
  counts = first.map(tape => 1 + fewest_for(needs.filter(need => not need.has(tape))))
  counts.min() else panic("a need has a tape")
}

fn Wanted.totals(self, time: Str) -> Text {
  var text = "{counted(@clips.size, "excerpt")} from {counted(@fewest_tapes(), "tape")} in {time}"
  for flaw in ["damaged", "unavailable"] {
    count = @clips.sum(((wish, widened)) => {
      @stretches(wish.program, widened, flaw).sum(stretch => stretch.end - stretch.start)
    })

    if count > 0 { text.add(", {counted(count, "frame")} {flaw}") }
  }

  text
}

// The time in a quote or an order.
fn time_in(reply: Str) -> Str {
  (reply.cut_text(" in ").1 else panic("no time")).first_bytes(8)
}

// All of a quote is known beforehand but its time, which `check_order` checks.
pub fn Wanted.check_quote(self, quote: Str) {
  var expected = ""
  for (wish, widened) in @clips {
    expected.add("{heading(wish, widened)}\n")
    for flaw in ["damaged", "unavailable"] {
      for stretch in @stretches(wish.program, widened, flaw) {
        expected.add("  {flaw} {stretch.text()}\n")
      }
    }
  }

  expect quote == "{expected}OK quote: {@totals(time_in(quote))}. CONFIRM orders it"
}

// ## Following an order

// What the operator hands to the editor, and how long that took.
data Captures { tapes: List<Text> = [], reads: Map<Text, List<Spot>> = Map(), seconds: Int = 0 }

// A second is 25 frames of play, or 1,000 of winding.
fn tape_seconds(played: Int, head: Int) -> Int {
  120 + (played * 40 + (head - played) + head).ceil_div(1_000)
}

// Works down the tape list.
fn capture(lines: [Str]) -> Captures {
  var captures = Captures {}, rest = lines
  while rest.first() is some(title) {
    ["tape", number, tape] = title.words().list() else panic("not a tape: {title}")
    expect captures.tapes.all(earlier => earlier < tape)
    captures.tapes.push(tape)
    expect number == "{captures.tapes.size}"

    end = 1 + (rest[1..].find_where(line => line.starts_with("tape")) else rest.size - 1)
    var head = 0, played = 0
    for at, line in rest[1..end] {
      ["read", name, from, to] = line.words().list() else panic("not a read: {line}")
      start = frame_of(from)
      expect name == "{number}.{at + 1}" and (at == 0 or head < start) and start < frame_of(to)
      head = frame_of(to)
      captures.reads[name] = List.filled_by(head - start, i => Spot { tape, place: start + i })
      played += head - start
    }

    captures.seconds += tape_seconds(played, head)
    rest = rest[end..]
  }

  captures
}

// Lays each excerpt's parts end to end, and returns the spot that each frame came from.
fn Wanted.assemble(self, lines: [Str], captures: Captures) -> Map<(Text, Int), Spot> {
  var used = Map<(Text, Int), Spot>(), next = 0
  for (wish, widened) in @clips {
    expect lines[next] == heading(wish, widened)
    next += 1
    var frame = widened.start
    while frame < widened.end {
      words = lines[next].words().list()
      next += 1
      expect frame_of(words[1]) == frame and frame < frame_of(words[2]) <= widened.end
      for offset in 0..frame_of(words[2]) - frame {
        best = @frames[(wish.program, frame)]
        expect words[0] == best.condition
        if words[3..] is ["from", "read", name, "at", into] {
          spot = captures.reads[name][frame_of(into) + offset]
          expect best.spots.has(spot) and used.get_or_insert((wish.program, frame), spot) == spot
        } else {
          expect words.size == 3 and best.spots.is_empty()
        }

        frame += 1
      }
    }
  }

  expect next == lines.size
  used
}

// Counts the pieces that it takes to supply the frames in order, if each can come from any of its
// `choices`. A piece stays on one copy, in one condition.
fn Archive.fewest_pieces(self, choices: Map<(Text, Int), List<Spot>>) -> Int {
  var count = 0, reached = List<Spot>()
  for key in choices.keys().sorted() {
    reached = choices[key].filter(spot => {
      before = Spot { ..spot, place: spot.place - 1 }
      reached.has(before)
        and @cells[before].origin == @cells[spot].origin
        and @damaged.has(before) == @damaged.has(spot)
    })

    if reached.is_empty() {
      count += 1
      reached = choices[key]
    }
  }

  count
}

// Whether one other tape has all that's `taken` from this one, in less time and no more pieces.
fn Archive.has_quicker_tape(
  self,
  wanted: Wanted,
  taken: Map<(Text, Int), List<Spot>>,
  tape: Text,
) -> Bool {
  var share = copy taken
  share.retain((_, spots) => spots[0].tape == tape)
  last = share.map((_, spots) => spots[0].place).max() else panic("a tape is loaded for nothing")
  seconds = tape_seconds(share.size, last + 1)
  Set.of(@cells.keys().map(spot => spot.tape)).any(other => {
    offered = Map.of(
      share.keys(),
      key => (
        key,
        wanted.frames[key].spots.filter(spot => {
          spot.tape == other and tape_seconds(share.size, spot.place + 1) < seconds
        }),
      ),
    )

    other != tape
      and offered.all((_, spots) => not spots.is_empty())
      and @fewest_pieces(offered) <= @fewest_pieces(share)
  })
}

// Follows an order as the operator and the editor would, and compares it with its quote.
pub fn Archive.check_order(self, wanted: Wanted, quote: Str, number: Int, order: Str) {
  lines = order.lines()
  split = lines.find_where(line => line.starts_with("excerpt")) else panic("not an order: {order}")
  captures = capture(lines[1..split])
  expect lines[0] == if captures.tapes.is_empty() { "status done" } else { "status waiting" }
  used = wanted.assemble(lines[split..lines.size - 1], captures)

  // Each frame is read once, and nothing else is.
  played = captures.reads.values().flat_map(spots => copy spots)
  expect played.size == used.size and Set.of(played) == Set.of(used.values())
  expect captures.tapes.size == wanted.fewest_tapes()

  var taken = Map<(Text, Int), List<Spot>>(), offered = Map<(Text, Int), List<Spot>>()
  for key, spot in used {
    taken[key] = [spot]
    offered[key] = wanted.frames[key].spots.filter(other => captures.tapes.has(other.tape))
  }

  expect @fewest_pieces(taken) == @fewest_pieces(offered)
  for tape in captures.tapes { expect not @has_quicker_tape(wanted, taken, tape) }

  time = clock(captures.seconds)
  expect time_in(quote) == time
  expect lines[lines.size - 1].starts_with("OK order {number} of ")
  expect order.ends_with("Z: {wanted.totals(time)}")
}

// ## Looking at an order later

// One frame of an excerpt, and where the order reads it.
data Reading { excerpt: Text, program: Text, frame: Int, spot: Spot, is_called_sound: Bool }

// An order as CONFIRM printed it.
data Sheet { tape_list: Text, captures: Captures, readings: List<Reading> }

fn read_sheet(order: Str) -> Sheet {
  lines = order.lines()
  split = lines.find_where(line => line.starts_with("excerpt")) else panic("not an order: {order}")
  captures = capture(lines[1..split])
  var readings = List<Reading>(), excerpt = "", program = ""
  for line in lines[split..] {
    words = line.words().list()
    if words is ["excerpt", number, id, ..] {
      excerpt = number
      program = id
    }

    [condition, from, to, "from", "read", name, "at", into] = words else continue
    for frame in frame_of(from)..frame_of(to) {
      spot = captures.reads[name][frame_of(into) + frame - frame_of(from)]
      readings.push(Reading {
        excerpt,
        program,
        frame,
        spot,
        is_called_sound: condition == "sound",
      })
    }
  }

  Sheet { tape_list: lines[1..split].join("\n"), captures, readings }
}

// Returns the frames that would come out in this way, though the order doesn't say so.
fn Archive.surprises(self, sheet: Sheet, word: Str) -> List<Reading> {
  sheet.readings.filter(it => {
    if word == "damaged" { return it.is_called_sound and @damaged.has(it.spot) }
    cell = @cells.get(it.spot) else return true
    cell.program != it.program or cell.frame != it.frame
  })
}

fn has_now(frames: [Int], word: Str) -> Text {
  extent = Stretch { start: frames[0], end: frames[frames.size - 1] + 1 }
  "{extent.text()} has {counted(frames.size, "frame")} now {word}"
}

// Returns the warnings that its owner has to get now, given what CONFIRM printed.
fn Archive.excerpt_warnings(self, order: Str) -> List<Text> {
  sheet = read_sheet(order)
  var lines = List<Text>()
  for word in ["damaged", "misplaced"] {
    for excerpt, readings in @surprises(sheet, word).group_by(it => it.excerpt) {
      for tape in sheet.captures.tapes {
        frames = readings.filter(it => it.spot.tape == tape).map(it => it.frame)
        if frames.is_empty() { continue }
        lines.push("warning excerpt {excerpt} {has_now(frames, word)} on {tape}")
      }
    }
  }

  lines
}

// Returns the warnings that an operator has to get now, given what CONFIRM printed.
pub fn Archive.read_warnings(self, order: Str) -> List<Text> {
  sheet = read_sheet(order)
  var lines = List<Text>()
  for word in ["damaged", "misplaced"] {
    spoiled = Set.of(@surprises(sheet, word).map(it => it.spot))
    for name, spots in sheet.captures.reads {
      places = spots.filter(spot => spoiled.has(spot)).map(spot => spot.place)
      if not places.is_empty() { lines.push("warning read {name} {has_now(places, word)}") }
    }
  }

  lines
}

// Returns the lines that an order has to keep if it's captured now.
pub fn Archive.warnings_to_keep(self, order: Str) -> List<Text> {
  @excerpt_warnings(order)
    .map(line => "{line.replace(" has ", " had ").replace(" now ", " ")} when captured")
}

// Returns what ORDER has to print now, given what CONFIRM printed and the lines that it has kept.
pub fn Archive.order_today(self, order: Str, kept: [Text]) -> Text {
  warnings = (kept + @excerpt_warnings(order)).map(line => "\n{line}")
  order.replace("\nOK ", "{warnings.join("")}\nOK ")
}

// Returns what TAKE has to print now above its OK line, given what CONFIRM printed.
pub fn Archive.job_today(self, order: Str) -> Text {
  ([read_sheet(order).tape_list] + @read_warnings(order)).join("\n")
}
