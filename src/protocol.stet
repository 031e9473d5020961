// Parses a line into a request.
import ./names { Caption, Id }
import ./reply { Refusal }
import ./timecode { Frame }

pub table Verb | arguments: Str         | purpose: Str {
  help         | ""                     | "list the commands"
  login        | "token"                | "sign in"
  quit         | ""                     | "hang up"
  program      | "program length title" | "archivists: add a program, or correct it"
}

pub fn Verb.usage(self) -> Text { "{@name.upper_ascii()} {@arguments}".trim_end() }

pub type Request = help | login(token: Text) | quit | command(Command)

// A request that only someone who has signed in may make.
pub type Command = catalog(Correction)

// A change to the catalog.
pub type Correction = | program(program: Id, length: Frame, title: Caption)

pub fn parse(line: [u8]) -> Request {
  text = line.utf8() else fail Refusal(:usage, "a line has to be UTF-8")
  words = text.words().list()
  verb = Verb.from_name((words.first() else "").lower_ascii())
    else fail Refusal(:unknown, "there's no such command, and HELP lists them")

  match (verb, words[1..]) {
    (:help, []) => :help
    (:login, [token]) => :login(token)
    (:quit, []) => :quit
    else => :command(parse_command(verb, words[1..]))
  }
}

fn parse_command(verb: Verb, words: [Str]) -> Command {
  match (verb, words) {
    (:program, [program, length, _, ..]) =>
      :catalog(:program(parse_id(program), parse_length(length), parse_caption(words[2..])))
    else => fail Refusal(:usage, verb.usage())
  }
}

fn parse_id(word: Str) -> Id {
  Id.of(word.upper_ascii()) else fail Refusal(:usage, "an id is up to 40 letters, digits and -_./")
}

fn parse_caption(words: [Str]) -> Caption {
  Caption.of(words.join(" "))
    else fail Refusal(:usage, "text is up to 1,000 bytes, with no control characters")
}

fn parse_frame(word: Str) -> Frame {
  timecode.parse(word)
    else fail Refusal(:usage, "a timecode is HH:MM:SS:FF, at 25 frames a second, up to 24 hours")
}

fn parse_length(word: Str) -> Frame {
  length = parse_frame(word)
  if length == 0 { fail Refusal(:usage, "a program has at least one frame") }
  length
}

expect parse("program news/1 00:00:02  The   news ")
  == :command(:catalog(:program("NEWS/1", 50, "The news")))

expect parse(each("", "eat pears")) fails Refusal { reason: :unknown, .. }
expect parse("PROGRAM A 00:00:02") fails Refusal { reason: :usage, .. }
expect parse("PROGRAM A 00:00:00 Empty") fails Refusal { reason: :usage, .. }
expect parse("PROGRAM A 00:00:02 \u{1b}[2J") fails Refusal { reason: :usage, .. }

test "any line is parsed or refused" (verb: Verb, rest: List<u8>) {
  _ = parse(concat(["{verb.name} ", rest])) catch refusal {
    expect refusal.reason == :usage
    return
  }
}
