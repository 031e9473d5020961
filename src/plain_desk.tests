// A plain model of the desk's dialogue, and random requests to put to it.
import random
import ./plain_archive { Archive, Basis, Cell, counted, Spot, Stretch, timecode, Wanted, Wish }

// Some names begin with others, since rows are found by the first part of their keys.
pub const programs: List<Text> = ["A", "A2"]
pub const tapes: List<Text> = ["T", "T2", "U", "V", "W"]

pub type Correction =
  | program(id: Text, length: Int)
  | record(program: Text, frames: Stretch, at: Spot)
  | unrecord(at: Spot)
  | damage(tape: Text, stretch: Stretch)
  | repair(tape: Text, stretch: Stretch)

pub fn Correction.line(self) -> Text {
  match self {
    :program(id, length) => "PROGRAM {id} {timecode(length)} Title"
    :record(program, frames, at) =>
      "RECORD {program} {frames.text()} {at.tape} {timecode(at.place)}"
    :unrecord(at) => "UNRECORD {at.tape} {timecode(at.place)}"
    :damage(tape, stretch) => "DAMAGE {tape} {stretch.text()}"
    :repair(tape, stretch) => "REPAIR {tape} {stretch.text()}"
  }
}

// Makes the correction if it's allowed, and returns how its reply has to begin.
pub fn correct(edit archive: Archive, correction: Correction) -> Text {
  match correction {
    :program(id, length) => {
      if archive.cells.any((_, cell) => cell.program == id and cell.frame >= length) {
        return "ERR range"
      }

      archive.lengths[id] = length
    }
    :record(program, frames, at) => {
      if frames.end > archive.lengths[program] { return "ERR range" }
      spots =
        spots_in(at.tape, Stretch { start: at.place, end: at.place + frames.end - frames.start })
      if spots.any(spot => archive.cells.has(spot)) { return "ERR overlap" }
      for offset, spot in spots {
        archive.cells[spot] = Cell { program, frame: frames.start + offset, origin: at.place }
      }
    }
    :unrecord(at) => {
      if archive.cells.get(at)?.origin != at.place { return "ERR missing" }
      archive.cells.retain((spot, cell) => spot.tape != at.tape or cell.origin != at.place)
    }
    :damage(tape, stretch) | :repair(tape, stretch) => {
      if not archive.cells.any((spot, _) => spot.tape == tape) { return "ERR missing" }
      var damaged = copy archive.damaged
      for spot in spots_in(tape, stretch) {
        if correction is :damage(..) { damaged.add(spot) } else { damaged.swap_remove(spot) }
      }

      stretch_count = damaged.count(spot => {
        spot.tape == tape and not damaged.has(Spot { tape, place: spot.place - 1 })
      })

      if stretch_count > 1_000 { return "ERR full" }
      archive.damaged = damaged
    }
  }

  "OK"
}

fn spots_in(tape: Text, stretch: Stretch) -> List<Spot> {
  List.filled_by(stretch.end - stretch.start, i => Spot { tape, place: stretch.start + i })
}

// ## A researcher's requests

pub type Request =
  | mark(Wish)
  | drop(Int)
  | clear
  | basket
  | checkout(seconds: Int)
  | confirm
  | orders
  | order(Int)
  | cancel(Int)
  | again(Int)

pub fn Request.line(self) -> Text {
  match self {
    :mark(wish) => "MARK {wish.program} {wish.frames.text()}"
    :drop(number) => "DROP {number}"
    :clear => "CLEAR"
    :basket => "BASKET"
    :checkout(seconds) => "CHECKOUT {seconds}"
    :confirm => "CONFIRM"
    :orders => "ORDERS"
    :order(number) => "ORDER {number}"
    :cancel(number) => "CANCEL {number}"
    :again(number) => "AGAIN {number}"
  }
}

data Quote { text: Text, wanted: Wanted, basis: Basis }

// `sheet` is what CONFIRM printed, and `status` and the `kept` warnings are as they're printed now.
pub data Order { wishes: List<Wish>, sheet: Text, status: Text, kept: List<Text> = [] }

// One researcher, with one connection. Nothing here is shared with any other.
pub type Researcher {
  basket: List<Wish> = [],
  last_number: Int = 0,
  quote: Quote? = none,
  pub orders: List<Order> = [],
}

pub fn Researcher.new() -> Researcher { Researcher {} }

pub fn Researcher.reconnect(edit self) { @quote = none }

pub fn Researcher.check_reply(edit self, archive: Archive, request: Request, reply: Str) {
  match request {
    :mark(_) if @basket.size == 100 => expect reply.starts_with("ERR full")
    :mark(asked) => {
      @last_number += 1
      wish = Wish { ..asked, number: @last_number }
      @basket.push(wish)
      expect reply == "OK marked {wish.text()}"
    }
    :drop(number) => {
      is_there = @basket.any(wish => wish.number == number)
      @basket.retain(wish => wish.number != number)
      expect reply
        == if is_there {
          @count()
        } else {
          "ERR missing there's no excerpt {number} in your basket"
        }
    }
    :clear => {
      @clear()
      expect reply == @count()
    }
    :basket => expect reply == @listing()
    :checkout(seconds) => @check_quote(archive, seconds, reply)
    :confirm => @check_order(archive, reply)
    :orders => {
      labels = @orders.reversed().map(order => {
        "{order.sheet.cut_text("\nOK ").1 else ""} ({order.status})\n"
      })

      expect reply == "{labels.join("")}OK {@orders.size} listed"
    }
    :order(number) | :cancel(number) | :again(number) if @orders.get(number - 1) is none =>
      expect reply == "ERR missing you have no order {number}"
    :order(number) => {
      order = @orders[number - 1]
      rest = order.sheet.cut('\n').1 else panic("not an order")
      expect reply == archive.order_today("status {order.status}\n{rest}", order.kept)
    }
    :cancel(number) => {
      edit order = @orders[number - 1]
      if order.status == "waiting" {
        order.status = "cancelled"
        expect reply == "OK order {number} cancelled"
      } else {
        expect reply.starts_with("ERR status")
      }
    }
    :again(number) => @check_again(archive, copy @orders[number - 1].wishes, reply)
  }
}

fn Researcher.check_again(edit self, archive: Archive, wishes: [Wish], reply: Str) {
  for at, wish in wishes {
    is_outside = wish.frames.end > archive.lengths[wish.program]
    if is_outside or @basket.size + at == 100 {
      expect reply.starts_with(if is_outside { "ERR range" } else { "ERR full" })
      return
    }
  }

  for wish in wishes {
    @last_number += 1
    @basket.push(Wish { ..wish, number: @last_number })
  }

  expect reply == @listing()
}

fn Researcher.listing(self) -> Text { (@basket.map(wish => wish.text()) + [@count()]).join("\n") }

fn Researcher.count(self) -> Text { "OK {counted(@basket.size, "excerpt")} in your basket" }

fn Researcher.clear(edit self) {
  @basket = []
  @last_number = 0
}

fn Researcher.check_quote(edit self, archive: Archive, seconds: Int, reply: Str) {
  @quote = none
  if @basket.is_empty() {
    expect reply == "ERR missing your basket is empty"
    return
  }

  wanted = archive.wanted(@basket, seconds * 25)
  wanted.check_quote(reply)
  @quote = Quote { text: reply, wanted, basis: archive.basis(@basket) }
}

fn Researcher.check_order(edit self, archive: Archive, reply: Str) {
  quote = @quote else {
    expect reply.starts_with("ERR missing")
    return
  }

  if quote.basis != archive.basis(@basket) {
    expect reply.starts_with("ERR stale")
    return
  }

  status = reply.lines()[0].trim_prefix("status ")
  @orders.push(Order { wishes: @basket, sheet: reply, status })
  archive.check_order(quote.wanted, quote.text, @orders.size, reply)
  @quote = none
  @clear()
}

// ## Random requests

fn pick(edit rng: random.Rng, names: [Text]) -> Text { names[rng.below(names.size)] }

// Most numbers are round and the rest are just over, so that ends often meet or miss by a frame.
fn random_frame(edit rng: random.Rng, limit: Int) -> Int {
  rng.below(limit / 10) * 10 + if rng.below(4) == 0 { 1 } else { 0 }
}

fn random_stretch(edit rng: random.Rng, limit: Int, longest: Int) -> Stretch {
  start = random_frame(edit rng, limit)
  Stretch { start, end: min(start + 1 + random_frame(edit rng, longest) + 9 * rng.below(2), limit) }
}

pub fn random_correction(edit rng: random.Rng, archive: Archive) -> Correction {
  at = Spot { tape: pick(edit rng, tapes), place: random_frame(edit rng, 200) }
  program = pick(edit rng, programs)
  match rng.below(12) {
    0 => :program(program, 70 + random_frame(edit rng, 60))
    1 => :unrecord(
      rng.choice(archive.cells.filter_map((spot, cell) => {
        if spot.place == cell.origin { spot } else { none }
      })) else at
    )
    2 => :repair(at.tape, random_stretch(edit rng, 260, 60))
    3..=5 => :damage(at.tape, random_stretch(edit rng, 260, 60))
    6 => :record(program, Stretch { start: 0, end: archive.lengths[program] }, at)
    else => :record(program, random_stretch(edit rng, 100, 100), at)
  }
}

// Copies and damage a long way apart on their tapes, so that the winding matters.
pub fn random_distant_correction(edit rng: random.Rng) -> Correction {
  start = rng.below(8) * 20_000
  at = Spot { tape: pick(edit rng, tapes), place: start }
  frames = if rng.below(4) == 0 {
    Stretch { start: 0, end: 100 }
  } else {
    random_stretch(edit rng, 100, 100)
  }

  if rng.below(5) > 0 { return :record(pick(edit rng, programs), frames, at) }
  mark = random_stretch(edit rng, 100, 20)
  :damage(at.tape, Stretch { start: start + mark.start, end: start + mark.end })
}

// Removes a copy and enters stretches of it again. Most go back in their places, but some are a
// frame out or are given as another program's.
pub fn random_reentry(edit rng: random.Rng, archive: Archive) -> List<Correction> {
  spot = rng.choice(archive.cells.keys()) else return []
  cell = archive.cells[spot]
  var corrections: List<Correction> = [:unrecord(Spot { ..spot, place: cell.origin })]
  for _ in 0..4 {
    frames = random_stretch(edit rng, 100, 100)
    place = spot.place + (frames.start - cell.frame) + if rng.below(6) == 0 { 1 } else { 0 }
    program = if rng.below(4) == 0 { pick(edit rng, programs) } else { cell.program }
    if place >= 0 {
      corrections.push(:record(program, frames, Spot { ..spot, place }))
    }
  }

  corrections
}

pub fn random_wish(edit rng: random.Rng, archive: Archive, number: Int) -> Wish {
  program = pick(edit rng, programs)
  Wish { number, program, frames: random_stretch(edit rng, archive.lengths[program], 50) }
}

pub fn Researcher.random_request(self, edit rng: random.Rng, archive: Archive) -> Request {
  match rng.below(18) {
    0 => :drop(rng.below(@last_number + 2))
    1 => :clear
    2 => :basket
    3 => :orders
    4 => :order(rng.below(@orders.size + 2))
    5..=8 => :mark(random_wish(edit rng, archive, 0))
    9..=12 => :checkout(rng.below(3))
    13..=15 => :confirm
    16 => :cancel(rng.below(@orders.size + 2))
    else => :again(rng.below(@orders.size + 2))
  }
}
