// Puts the largest orders through the built server, follows each order as a deck operator would,
// and checks that it's still there after the server is killed. Then one person orders all that they
// may, which has to leave room for the others, and works through the queue.
import error
import exec
import io
import net
import random
import settings
import tasks
import server/listener
import /src/timecode { format }

const token = "meera-0123456789abcdef"
const other_token = "asha-0123456789abcdef"
const hour = 90_000
const worn_length = 1_000 * 900
const worn_excerpt = 119 * 900

type Client { socket: net.Conn, connection: listener.Connection }

// Returns a reply's lines, and the last of them is its OK or ERR.
fn Client.receive(edit self) -> List<Text> {
  var lines = List<Text>()
  loop {
    line = @connection.read_line(4_096).utf8_lossy()
    lines.push(line)
    if line.starts_with("OK") or line.starts_with("ERR") { return lines }
  }
}

fn Client.ask(edit self, request: Str) -> List<Text> {
  @connection.send("{request}\n")
  @receive()
}

fn Client.tell(edit self, request: Str) -> List<Text> {
  lines = @ask(request)
  verify(lines[lines.size - 1].starts_with("OK"), "{request} gave {lines}")
  lines
}

fn server_port() -> net.Port { settings.port("PORT") else panic("PORT isn't set") }

fn sign_in() -> Client {
  socket = net.connect("127.0.0.1", server_port())
  connection = listener.wrap_outgoing(socket.id(), 60s)
  var client = Client { socket, connection }
  _ = client.receive()
  _ = client.tell("LOGIN {token}")
  client
}

// Marks each tape on a connection of its own, so that the marks share their waits for the disk.
fn mark_damage(damage: Map<Text, List<(Int, Int)>>) {
  _ = tasks.map(damage.keys(), max_tasks: 50, tape => {
    var client = sign_in()
    for (start, end) in damage[tape] {
      _ = client.tell("DAMAGE {tape} {format(start)} {format(end)}")
    }
  })
}

fn verify(holds: Bool, complaint: Str) {
  if not holds { panic("{complaint}") }
}

fn frame(text: Str) -> Int {
  timecode.parse(text.trim_prefix("+")) else panic("{text} isn't a timecode")
}

// What the script put on the tapes.
data Entry { program: Text, start: Int, end: Int, position: Int }

type Shelves {
  entries: Map<Text, List<Entry>> = Map(),
  damage: Map<Text, List<(Int, Int)>> = Map(),
}

// Notes a copy at the end of this tape, and returns the request that adds it.
fn Shelves.record(edit self, program: Str, start: Int, end: Int, tape: Str) -> Text {
  edit entries = @entries.get_or_insert(tape, [])
  position = entries.sum(entry => entry.end - entry.start)
  entries.push(Entry { program, start, end, position })
  "RECORD {program} {format(start)} {format(end)} {tape} {format(position)}"
}

// Checks an order whose excerpts are all sound and don't overlap, and have `total` frames in all.
fn Shelves.follow(self, sheet: [Text], total: Int) {
  var reads = Map<Text, (Text, Int, Int)>(), loaded = Set<Text>()
  var tape = "", head = 0, program = "", next = 0, played = 0, assembled = 0
  verify(sheet[0] == "status waiting", sheet[0])
  for line in sheet[1..sheet.size - 1] {
    match line.words().list() {
      ["tape", _, id] => {
        verify(loaded.add(id), "{id} is loaded twice")
        tape = id
        head = 0
      }
      ["read", name, start, end] => {
        verify(frame(start) >= head, "the tape is wound back for {line}")
        head = frame(end)
        played += head - frame(start)
        reads[name] = (tape, frame(start), head)
      }
      ["excerpt", _, id, _, _, "with", "margins", start, _] => {
        program = id
        next = frame(start)
      }
      ["sound", start, end, "from", "read", name, "at", offset] => {
        (source, read_start, read_end) = reads[name]
        size = frame(end) - frame(start)
        place = read_start + frame(offset)
        is_there = @entries[source].any(entry => {
          entry.program == program
            and entry.start <= next
            and next + size <= entry.end
            and entry.position + next - entry.start == place
        })

        is_damaged =
          (@damage.get(source) else []).any(((from, to)) => from < place + size and place < to)
        verify(
          frame(start) == next and place + size <= read_end and is_there and not is_damaged,
          line,
        )
        next += size
        assembled += size
      }
      else => panic("unexpected: {line}")
    }
  }

  verify(played == total and assembled == total, "{played} frames read and {assembled} assembled")
}

// One program with all the copies and damage that it may have. The whole of it is too intricate,
// and `worn_excerpt`, at its end, only just fits.
fn order_worn_program(
  edit client: Client,
  edit shelves: Shelves,
  edit rng: random.Rng,
) -> List<Text> {
  _ = client.tell("PROGRAM WORN {format(worn_length)} Worn")
  for number in 0..100 {
    tape = "W{number}"
    _ = client.tell(shelves.record("WORN", 0, worn_length, tape))
    for slot in 0..1_000 {
      start = slot * 900 + rng.below(500)
      end = start + 1 + rng.below(300)
      shelves.damage.get_or_insert(tape, []).push((start, end))
    }
  }

  mark_damage(shelves.damage)
  _ = client.tell("MARK WORN 00:00:00 {format(worn_length)}")
  verify(client.ask("CHECKOUT")[0].starts_with("ERR full"), "too intricate an excerpt was quoted")
  _ = client.tell("CLEAR")
  for _ in 0..2 {
    _ = client.tell("MARK WORN {format(worn_length - worn_excerpt)} {format(worn_length)}")
  }

  verify(client.ask("CHECKOUT 0")[0].starts_with("ERR full"), "too intricate a basket was quoted")
  _ = client.tell("DROP 2")
  _ = client.tell("CHECKOUT 0")
  client.tell("CONFIRM")
}

// A full basket, whose programs are each in 20 stretches with 5 copies, all over 600 tapes.
fn order_scattered_programs(
  edit client: Client,
  edit shelves: Shelves,
  edit rng: random.Rng,
) -> List<Text> {
  var copies = List<Text>()
  for number in 0..100 {
    _ = client.tell("PROGRAM P{number} {format(2_000)} Scattered")
    for slot in 0..100 {
      start = slot / 5 * 100
      copies.push(shelves.record("P{number}", start, start + 100, "S{rng.below(600)}"))
    }

    _ = client.tell("MARK P{number} 00:00:00 {format(2_000)}")
  }

  // The connections share their waits for the disk.
  _ = tasks.map_index(50, first => {
    var archivist = sign_in()
    for at in first..copies.size by 50 { _ = archivist.tell(copies[at]) }
  })

  // This basket is too tangled for the search's budget, and the quote has to say so.
  verify(client.tell("CHECKOUT").any(line => line.starts_with("note fewer tapes")), "no note")
  client.tell("CONFIRM")
}

// A full basket from 100 tapes that are all damaged and lose their copies afterward, which has the
// most warnings. The copies are put back once it's done.
fn order_before_damage(edit client: Client) {
  _ = client.tell("PROGRAM TORN {format(hour)} Torn")
  var damage = Map<Text, List<(Int, Int)>>(), copies = List<Text>()
  for number in 0..100 {
    tape = number.zero_pad(40)
    start = number * 900
    copies.push("RECORD TORN {format(start)} {format(start + 899)} {tape} 00:00:00")
    _ = client.tell(copies[number])
    _ = client.tell("MARK TORN 00:00:00 {format(hour)}")
    damage[tape] = List.filled_by(100, slot => (slot * 8 + 8, slot * 8 + 9))
  }

  _ = client.tell("CHECKOUT")
  sheet = client.tell("CONFIRM")
  mark_damage(damage)
  tapes = damage.keys()
  for tape in tapes { _ = client.tell("UNRECORD {tape} 00:00:00") }
  var present = List<Text>(), kept = List<Text>(), reads = List<Text>()
  for (fault, start, end, count) in [("damaged", 8, 801, 100), ("misplaced", 0, 899, 899)] {
    has = "has {count} frames now {fault}"
    reads += List.filled_by(
      100,
      at => "warning read {at + 1}.1 {format(start)} {format(end)} {has}",
    )
    for excerpt in 1..=100 {
      for number, tape in tapes {
        frames =
          "warning excerpt {excerpt} {format(number * 900 + start)} {format(number * 900 + end)}"
        present.push("{frames} {has} on {tape}")
        kept.push("{frames} had {count} frames {fault} on {tape} when captured")
      }
    }
  }

  check_warnings(edit client, sheet, present)
  work_on(edit client, 3, sheet, reads)
  for request in copies { _ = client.tell(request) }
  check_warnings(edit client, sheet, kept + present[..10_000])
  verify(client.tell("AGAIN 3").last() == "OK 100 excerpts in your basket", "AGAIN lost some")
  _ = client.tell("CLEAR")
}

// Apart from its status, order 3 has to be this sheet with these warnings.
fn check_warnings(edit client: Client, sheet: [Text], warnings: [Text]) {
  last = sheet.size - 1
  verify(
    client.tell("ORDER 3")[1..] == sheet[1..last] + warnings + sheet[last..],
    "the warnings are wrong",
  )
}

// Takes the first waiting order, which has to be this one, and finishes it.
fn work_on(edit client: Client, number: Int, sheet: [Text], warnings: [Text]) {
  tape_list = sheet.filter(line => line.starts_with("tape ") or line.starts_with("  read "))
  job = client.tell("TAKE")
  verify(job[..job.size - 1] == tape_list + warnings, "the job of order {number} is wrong")
  done = client.tell("DONE meera {number}")
  verify(done[..done.size - 1] == warnings, "DONE's warnings for order {number} are wrong")
}

// All but the first three of the orders are still waiting.
fn read_queue(edit client: Client, order_count: Int) {
  var page = client.tell("QUEUE"), next = 4
  loop {
    for line in page[..page.size - 1] {
      verify(line.starts_with("job meera {next}: ") and line.ends_with("(waiting)"), line)
      next += 1
    }

    if page[page.size - 1].ends_with("listed") { break }
    page = client.tell("MORE")
  }

  verify(next == order_count + 1, "the queue ends before order {next}")
}

// Looks up the last of TORN's tapes, which has one copy and 100 damaged stretches, and has to be
// needed by just these orders.
fn look_up_torn_tape(edit client: Client, orders: [Text]) {
  reply = client.tell("TAPE {99.zero_pad(40)}")
  jobs = reply[101..reply.size - 1].map(line => Text(line.cut(':').0))
  verify(jobs == orders.first_items(50).map(order => "job {order}"), "the tape's jobs are {jobs}")
  rest = if orders.size > 50 { ", {orders.size - 50} jobs left out" } else { "" }
  verify(reply.last() == "OK {101 + jobs.size} listed{rest}", reply[reply.size - 1])
}

// The longest sheet that TORN can have, over and over until it's refused. Returns how many
// orders it placed.
fn order_without_end(edit client: Client) -> Int {
  var count = 0
  loop {
    _ = client.tell("MARK TORN 00:00:00 {format(hour)}")
    _ = client.tell("CHECKOUT")
    sheet = client.ask("CONFIRM")
    if sheet[0].starts_with("ERR full") { return count }
    verify(sheet[0] == "status waiting" and sheet[1].starts_with("tape 1 "), sheet[0])
    count += 1
  }
}

fn with_server(talk: fn(edit Client) fails listener.EndReason | error.Error | settings.Invalid) {
  program = Env.get("PROGRAM") else panic("PROGRAM isn't set")
  port = server_port()
  command = exec.any_program(program, ["--listen", "127.0.0.1:{port}", "--staff", "staff"])
  memory = exec.EnvVar { name: "STET_MEMORY", value: "512M" }
  :started(server) = exec.start(command, exec.Start {
    output: :pipe,
    error: :inherit,
    settings: [memory],
  }) else panic("the server didn't start")

  if Exec.stream(server, :output)?.next() is none { panic("the server didn't start") }

  var client = sign_in()
  talk(edit client)
  _ = exec.stop(server, :kill, 10s)
}

fn main() {
  io.save("staff", "meera 2 {token}\nmeera 3 {token}-too\nasha 1 {other_token}\n")
  var shelves = Shelves {}, rng = random.new(1), sheets = List<List<Text>>()
  with_server(client => {
    sheets.push(order_worn_program(edit client, edit shelves, edit rng))
    sheets.push(order_scattered_programs(edit client, edit shelves, edit rng))
  })

  shelves.follow(sheets[0], worn_excerpt)
  shelves.follow(sheets[1], 100 * 2_000)
  with_server(client => {
    for at, sheet in sheets {
      verify(client.tell("ORDER {at + 1}") == sheet, "an order changed")
      work_on(edit client, at + 1, sheet, [])
    }

    order_before_damage(edit client)
    count = order_without_end(edit client)
    read_queue(edit client, 3 + count)
    look_up_torn_tape(edit client, List.filled_by(count, at => "meera {4 + at}"))
    for request in [
      "LOGIN {other_token}",
      "MARK TORN 00:00:00 {format(hour)}",
      "CHECKOUT",
      "CONFIRM",
    ] {
      _ = client.tell(request)
    }

    look_up_torn_tape(edit client, ["asha 1"])
  })
}
