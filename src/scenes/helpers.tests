// The helpers that scenes share. Each person is on a connection of their own name.
import tasks
import server/scenarios { close, power_loss, start, write_bytes }

// ## Talking to the desk

// Opens a connection with this name, and reads the greeting.
pub fn connect(connection: Str) {
  expect write_bytes(connection, "", 1s).bytes().starts_with("OK Broadcast Clip Retrieval Desk")
}

// Sends a request on the named connection, and returns the reply, which is empty if none came.
pub fn send(connection: Str, request: Str) -> Text {
  write_bytes(connection, "{request}\n", 10s).bytes().utf8_lossy().trim_end()
}

// The reason that this request is refused for.
pub fn refusal(connection: Str, request: Str) -> Text {
  reply = send(connection, request)
  ["ERR", reason, ..] = reply.words().list() else panic("{request} gave {reply}")
  reason
}

pub fn expect_refused(connection: Str, reason: Str, requests: [Str]) {
  for request in requests { expect refusal(connection, request) == reason }
}

// Sends each request on its connection, all at once.
pub fn race(requests: [(Str, Str)]) -> List<Text> {
  tasks.map(requests, ((connection, request)) => send(connection, request))
}

// ## Signing in and restarting

pub const everyone: List<Str> = ["meera", "asha", "ravi", "kiran", "tara"]

pub fn sign_in(connection: Str, name: Str) {
  connect(connection)
  expect send(connection, "LOGIN {name}-0123456789abcdef") == "OK welcome, {name}"
}

pub fn sign_in_again(names: [Str] = everyone) {
  for name in names {
    close(name)
    sign_in(name, name)
  }
}

// Cuts the power, starts the desk again and signs these people in.
pub fn restart(names: [Str] = everyone) {
  power_loss()
  start([])
  sign_in_again(names)
}

// ## Catalogs

// The film spans two tapes, and its last minute is lost. The news shares the second tape.
pub const archive: List<Str> = [
  "PROGRAM FILM 00:30:00 Monsoon in Bombay",
  "PROGRAM NEWS 00:10:00 The news",
  "RECORD FILM 00:00:00 00:20:00 U-1 00:01:00",
  "RECORD FILM 00:20:00 00:29:00 U-2 00:15:00",
  "RECORD NEWS 00:00:00 00:10:00 U-2 00:01:00",
]

const demo: [u8] = embed "../../demo/catalog.txt"

// Signs everyone in on a connection of their own name, and enters this catalog.
pub fn open_desk(catalog: [Str]) {
  for name in everyone { sign_in(name, name) }
  amend(catalog)
}

// The demo's catalog lies between its LOGIN and its QUIT.
pub fn open_demo_desk() {
  text = demo.utf8_lossy()
  lines = text.lines()
  open_desk(lines[1..lines.size - 1])
}

// Has the archivist make these changes to the catalog.
pub fn amend(requests: [Str]) {
  for request in requests { expect send("meera", request).starts_with("OK") }
}

// ## Orders

pub const short_order: List<Str> = ["NEWS-850625 00:00:30 00:00:40"]

pub const long_order: List<Str> = [
  "MONSOON-85 00:19:50 00:20:10",
  "MONSOON-85 00:28:50 00:29:05",
  "NEWS-850625 00:00:30 00:00:40",
]

pub fn mark_as(name: Str, excerpts: [Str]) {
  for excerpt in excerpts { expect send(name, "MARK {excerpt}").starts_with("OK marked") }
}

// Marks these excerpts and checks out.
pub fn quote_as(name: Str, excerpts: [Str], checkout: Str = "CHECKOUT") {
  mark_as(name, excerpts)
  _ = send(name, checkout)
}

// Returns what CONFIRM printed.
pub fn order_as(name: Str, excerpts: [Str], checkout: Str = "CHECKOUT") -> Text {
  quote_as(name, excerpts, checkout)
  send(name, "CONFIRM")
}

// Queues asha 1, ravi 1 and asha 2, and returns what each CONFIRM printed.
pub fn three_orders() -> List<Text> {
  open_demo_desk()
  [order_as("asha", long_order), order_as("ravi", short_order), order_as("asha", short_order)]
}

pub fn place_short_orders(name: Str, count: Int) {
  _ = send(name, "MARK {short_order[0]}\nCHECKOUT\nCONFIRM\n".repeat(count))
}

// Has Kiran take Asha's short order, and returns its sheet as it will be once it's done.
pub fn take_short_order() -> Text {
  open_demo_desk()
  sheet = order_as("asha", short_order)
  _ = send("kiran", "TAKE")
  sheet.replace("waiting", "done")
}

pub fn status_of_first_order() -> Text { send("asha", "ORDER 1").lines()[0].trim_prefix("status ") }

// ## Replies

pub const long_job = """
  tape 1 B-7
    read 1.1 00:40:48:00 00:41:05:00
  tape 2 U-102
    read 2.1 00:01:28:00 00:01:42:00
    read 2.2 00:15:05:00 00:15:12:00
    read 2.3 00:23:48:00 00:24:00:00
  OK job asha 1: 2 tapes in 00:08:05 (taken by kiran)
  """

pub const short_job_done = "OK job asha 1: 1 tape in 00:02:18 (done)"

pub const b9_copy = "copy NEWS-850625 00:00:00:00 00:10:00:00 on B-9 at 00:00:30:00"

pub const b9_with_two_jobs = """
  copy NEWS-850625 00:00:00:00 00:10:00:00 on B-9 at 00:00:30:00
  job ravi 1: 1 tape in 00:02:18 (waiting)
  job asha 2: 1 tape in 00:02:18 (waiting)
  OK 3 listed
  """

// The lines of these short orders, while they're waiting.
pub fn short_jobs(name: Str, first: Int, last: Int) -> Text {
  List
    .filled_by(last - first + 1, at => "job {name} {first + at}: 1 tape in 00:02:18 (waiting)\n")
    .join("")
}

pub fn with_warnings(sheet: Str, warnings: [Str]) -> Text {
  sheet.replace("\nOK ", "\n{warnings.join("\n")}\nOK ")
}

pub fn warnings_of(connection: Str, request: Str) -> List<Text> {
  reply = send(connection, request)
  reply.lines().filter(line => line.starts_with("warning")).map(line => Text(line))
}
