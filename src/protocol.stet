// Parses a line into a request.
import ./names { Caption, Id, OrderKey }
import ./reply { Refusal }
import ./spans { Span }
import ./timecode { Frame, frames_per_second }

const usual_margin = 2 * frames_per_second

pub table Verb | arguments: Str                 | purpose: Str {
  help         | ""                             | "list the commands"
  login        | "token"                        | "sign in"
  quit         | ""                             | "hang up"
  find         | "[words]"                      | "list the programs with these words in their id or title"
  shots        | "program"                      | "list a program's shots"
  copies       | "program"                      | "list where a program is on tape"
  tape         | "tape"                         | "list a tape's copies, its damage and your waiting or taken orders for it (operators: everybody's)"
  more         | ""                             | "continue the last list"
  mark         | "program in out"               | "put an excerpt in your basket"
  basket       | ""                             | "list your basket"
  drop         | "excerpt"                      | "take an excerpt out of your basket"
  clear        | ""                             | "empty your basket"
  checkout     | "[seconds]"                    | "get a quote, with margins of 2 seconds or that many"
  confirm      | ""                             | "order what was quoted"
  orders       | ""                             | "list your orders, latest first"
  order        | "number"                       | "show one of your orders again"
  cancel       | "number"                       | "cancel one of your orders that's still waiting"
  again        | "number"                       | "put the excerpts of one of your orders in your basket again"
  queue        | ""                             | "operators: list the waiting and taken orders, oldest first"
  take         | "[researcher number]"          | "operators: take the first waiting order or that one, or show yours again"
  done         | "researcher number"            | "operators: finish the order that you hold"
  release      | "researcher number"            | "operators: make a taken order wait again"
  program      | "program length title"         | "archivists: add a program, or correct it"
  shot         | "program in out description"   | "archivists: add a shot, or replace the one with that in point"
  unshot       | "program in"                   | "archivists: remove a shot"
  record       | "program in out tape position" | "archivists: add a copy of a stretch of a program"
  unrecord     | "tape position"                | "archivists: remove a copy"
  damage       | "tape in out"                  | "archivists: mark a stretch of tape as damaged"
  repair       | "tape in out"                  | "archivists: mark a stretch of tape as sound"
}

pub fn Verb.usage(self) -> Text { "{@name.upper_ascii()} {@arguments}".trim_end() }

pub type Request = help | login(token: Text) | quit | command(Command)

// A request that only someone who has signed in may make.
pub type Command =
  | list(Listing)
  | more
  | show_basket
  | basket(BasketChange)
  | checkout(margin: Frame)
  | confirm
  | show_order(number: Int)
  | cancel(number: Int)
  | take_job(key: OrderKey?)
  | finish_job(key: OrderKey)
  | release_job(key: OrderKey)
  | catalog(Correction)

pub fn Command.is_for_operators(self) -> Bool {
  self is :list(:queue) | :take_job(_) | :finish_job(_) | :release_job(_)
}

pub type BasketChange =
  | mark(program: Id, frames: Span)
  | again(order: Int)
  | drop(number: Int)
  | clear

// A list that comes a page at a time.
pub type Listing =
  | programs(words: List<Text>)
  | shots(program: Id)
  | copies(program: Id)
  | tape(tape: Id)
  | orders
  | queue

pub fn Listing.may_show_orders(self) -> Bool { self is :tape(_) | :orders | :queue }

pub fn Listing.shows_only_orders(self) -> Bool { self is :orders | :queue }

// A change to the catalog.
pub type Correction =
  | program(program: Id, length: Frame, title: Caption)
  | shot(program: Id, frames: Span, description: Caption)
  | remove_shot(program: Id, start: Frame)
  | record(program: Id, frames: Span, tape: Id, position: Frame)
  | remove_copy(tape: Id, position: Frame)
  | damage(tape: Id, stretch: Span)
  | repair(tape: Id, stretch: Span)

// The line's command, however wrong the rest of it is.
fn verb_of(line: [u8]) -> Verb? {
  word = try line.words().first()
  Verb.from_name((try word.utf8()).lower_ascii())
}

// MORE's list ends at such a line, even if it's refused. A refused QUEUE changes nothing.
pub fn ends_list(line: [u8]) -> Bool {
  verb_of(line) is some(:find | :shots | :copies | :tape | :orders)
}

pub fn parse(line: [u8]) -> Request {
  text = line.utf8() else fail Refusal(:usage, "a line has to be UTF-8")
  words = text.words().list()
  verb = verb_of(line) else fail Refusal(:unknown, "there's no such command, and HELP lists them")

  match (verb, words[1..]) {
    (:help, []) => :help
    (:login, [token]) => :login(token)
    (:quit, []) => :quit
    else => :command(parse_command(verb, words[1..]))
  }
}

fn parse_command(verb: Verb, words: [Str]) -> Command {
  match (verb, words) {
    (:find, _) => :list(:programs(words.map(word => Text(word))))
    (:shots, [program]) => :list(:shots(parse_id(program)))
    (:copies, [program]) => :list(:copies(parse_id(program)))
    (:tape, [tape]) => :list(:tape(parse_id(tape)))
    (:more, []) => :more
    (:mark, [program, start, end]) => :basket(:mark(parse_id(program), parse_span(start, end)))
    (:basket, []) => :show_basket
    (:drop, [number]) => :basket(:drop(parse_number(number)))
    (:clear, []) => :basket(:clear)
    (:checkout, []) => :checkout(usual_margin)
    (:checkout, [seconds]) => :checkout(parse_margin(seconds))
    (:confirm, []) => :confirm
    (:orders, []) => :list(:orders)
    (:order, [number]) => :show_order(parse_number(number))
    (:cancel, [number]) => :cancel(parse_number(number))
    (:again, [number]) => :basket(:again(parse_number(number)))
    (:queue, []) => :list(:queue)
    (:take, []) => :take_job(none)
    (:take, [researcher, number]) => :take_job(parse_key(researcher, number))
    (:done, [researcher, number]) => :finish_job(parse_key(researcher, number))
    (:release, [researcher, number]) => :release_job(parse_key(researcher, number))
    (:program, [program, length, _, ..]) =>
      :catalog(:program(parse_id(program), parse_length(length), parse_caption(words[2..])))
    (:shot, [program, start, end, _, ..]) =>
      :catalog(:shot(parse_id(program), parse_span(start, end), parse_caption(words[3..])))
    (:unshot, [program, start]) => :catalog(:remove_shot(parse_id(program), parse_frame(start)))
    (:record, [program, start, end, tape, position]) => :catalog(
      :record(parse_id(program), parse_span(start, end), parse_id(tape), parse_frame(position))
    )
    (:unrecord, [tape, position]) => :catalog(:remove_copy(parse_id(tape), parse_frame(position)))
    (:damage, [tape, start, end]) => :catalog(:damage(parse_id(tape), parse_span(start, end)))
    (:repair, [tape, start, end]) => :catalog(:repair(parse_id(tape), parse_span(start, end)))
    else => fail Refusal(:usage, verb.usage())
  }
}

fn parse_number(word: Str) -> Int {
  word.parse_digits(10) else fail Refusal(:usage, "a whole number is needed")
}

// Unlike an id, a name keeps its case.
fn parse_key(researcher: Str, number: Str) -> OrderKey { (researcher, parse_number(number)) }

fn parse_id(word: Str) -> Id {
  Id.of(word.upper_ascii()) else fail Refusal(:usage, "an id is up to 40 letters, digits and -_./")
}

fn parse_caption(words: [Str]) -> Caption {
  Caption.of(words.join(" "))
    else fail Refusal(:usage, "text is up to 1,000 bytes, with no control characters")
}

fn parse_frame(word: Str) -> Frame {
  timecode.parse(word)
    else fail Refusal(:usage, "a timecode is HH:MM:SS:FF, at 25 frames a second, up to 24 hours")
}

fn parse_span(start_word: Str, end_word: Str) -> Span {
  start = parse_frame(start_word)
  end = parse_frame(end_word)
  if end <= start {
    fail Refusal(:usage, "the out point has to come after the in point")
  }

  Span { start, end }
}

fn parse_margin(word: Str) -> Frame {
  seconds = parse_number(word)
  if seconds > timecode.max_frame / frames_per_second {
    fail Refusal(:usage, "a margin is up to 24 hours")
  }

  seconds * frames_per_second
}

fn parse_length(word: Str) -> Frame {
  length = parse_frame(word)
  if length == 0 { fail Refusal(:usage, "a program has at least one frame") }
  length
}

expect parse("program news/1 00:00:02  The   news ")
  == :command(:catalog(:program("NEWS/1", 50, "The news")))

expect parse("PROGRAM A 00:00:02 The\tnews") == :command(:catalog(:program("A", 50, "The news")))
expect parse(each("", "eat pears")) fails Refusal { reason: :unknown, .. }
expect parse("take Asha 1") == :command(:take_job(("Asha", 1)))

expect parse(each("TAKE asha", "TAKE 1 asha", "DONE", "CANCEL")) fails Refusal {
  reason: :usage,
  ..,
}

expect parse("PROGRAM A 00:00:02") fails Refusal { reason: :usage, .. }
expect parse("SHOT A 00:00:02 00:00:02 Empty") fails Refusal { reason: :usage, .. }

expect parse("CHECKOUT {each("-1", "86401", "9223372036854775807")}") fails Refusal {
  reason: :usage,
  ..,
}

expect parse("PROGRAM A 00:00:00 Empty") fails Refusal { reason: :usage, .. }
expect parse("PROGRAM A 00:00:02 \u{1b}[2J") fails Refusal { reason: :usage, .. }

test "any line is parsed or refused" (verb: Verb, rest: List<u8>) {
  _ = parse(concat(["{verb.name} ", rest])) catch refusal {
    expect refusal.reason == :usage
    return
  }
}
