// These tests run the real main on a simulated network, disk and clock.
import random
import server/scenarios { move_clock, send_sigterm, set_disk_fault, wait, write_bytes }
import ./plain_archive { Archive }
import ./plain_desk { random_correction, random_wish, Researcher }
import ./plain_room { Job, Room }
import ./scenes/helpers {
  amend, b9_copy, b9_with_two_jobs, connect, everyone, expect_refused, long_job, long_order,
  open_demo_desk, open_desk, order_as, place_short_orders, quote_as, race, refusal, restart, send,
  short_job_done, short_jobs, short_order, sign_in, sign_in_again, status_of_first_order,
  take_short_order, three_orders, warnings_of,
}

with scenarios

const staff_file = """
  asha 1 asha-0123456789abcdef
  ash 1 ash-0123456789abcdef
  ravi 1 ravi-0123456789abcdef
  meera 2 meera-0123456789abcdef
  meera 1 second-0123456789abcdef
  kiran 3 kiran-0123456789abcdef
  tara 3 tara-0123456789abcdef
  Dev 2 Dev-0123456789abcdef
  Dev 3 third-0123456789abcdef
  """

const arguments: List<Str> = ["--listen", "127.0.0.1:8090", "--staff", "staff"]

pub fn with_server(scenario: fn()) { with_data([], scenario) }

// Starts the desk on a data folder that has these files.
pub fn with_data(folder: [(Str, [u8])], scenario: fn()) {
  paths = folder.map(((name, _)) => "data/{name}")
  var files: List<(Str, [u8])> = [("staff", staff_file.bytes)]
  for at, path in paths { files.push((path, folder[at].1)) }
  scenarios.run(main, settings: arguments, files: files, scenario)
}

fn with_room_for_two(scenario: fn()) {
  scenarios.run(
    () => {
      run_desk(listener.Options { ..talk.options, max_connections: 2 }) catch _ { return 1 }
      0
    },
    settings: arguments,
    files: [("staff", staff_file.bytes)],
    scenario,
  )
}

test "a stranger's first mistake closes the connection, and the lines after it aren't run" {
  with_server(() => {
    connect("stranger")
    mistake = each("HELLO", "LOGIN guess", "PROGRAM A 00:00:01 Title")
    reply = write_bytes("stranger", "{mistake}\nHELP\n", 5s)
    expect reply.bytes().starts_with("ERR ") and reply.is_closed()
    expect reply.bytes().utf8_lossy().lines().size == 1
  })
}

test "the dialogue goes on after a mistake by someone who has signed in, until they quit" {
  with_server(() => {
    sign_in("asha", "asha")
    expect send("asha", "\nHELLO") == "ERR unknown there's no such command, and HELP lists them"
    expect send("asha", "help").contains("LOGIN token")
    reply = write_bytes("asha", "QUIT\r\n", 5s)
    expect reply.bytes() == "OK goodbye\n" and reply.is_closed()
  })
}

test "an archivist has that role with each of their tokens, and it ends at the next sign-in" {
  with_server(() => {
    connect("a")
    expect send("a", "LOGIN second-0123456789abcdef") == "OK welcome, meera"
    expect send("a", "PROGRAM A 00:00:01 Title") == "OK added A"
    expect send("a", "LOGIN asha-0123456789abcdef") == "OK welcome, asha"
    expect send("a", "PROGRAM B 00:00:01 Title").starts_with("ERR denied")
  })
}

test "a wrong token closes the connection, even after a sign-in" {
  with_server(() => {
    sign_in("a", "meera")
    reply = write_bytes("a", "LOGIN guess\nBASKET\n", 5s)
    expect reply.bytes() == "ERR login that token isn't known\n" and reply.is_closed()
  })
}

fn make_correction(edit model: Archive, correction: plain_desk.Correction) {
  expect send("meera", correction.line()).starts_with(plain_desk.correct(edit model, correction))
}

// Has the archivist make a random catalog, and returns the model of it.
fn random_catalog(edit rng: random.Rng) -> Archive {
  open_desk([])
  var model = Archive {}
  for program in plain_desk.programs { make_correction(edit model, :program(program, 100)) }
  for _ in 0..10 + rng.below(40) {
    make_correction(edit model, random_correction(edit rng, model))
  }

  model
}

test "an operator and an editor who follow the sheet get what was quoted" (seed: u64) {
  with_server(() => {
    var rng = random.new(seed)
    var model = random_catalog(edit rng)
    for _ in 0..each(0, 30) {
      make_correction(edit model, plain_desk.random_distant_correction(edit rng))
    }

    for number in 1..=8 {
      basket = List.filled_by(1 + rng.below(5), at => random_wish(edit rng, model, at + 1))
      for wish in basket {
        expect send("asha", "MARK {wish.program} {wish.frames.text()}") == "OK marked {wish.text()}"
      }

      seconds = rng.below(3)
      wanted = model.wanted(basket, seconds * 25)
      quote = send("asha", "CHECKOUT {seconds}")
      wanted.check_quote(quote)
      model.check_order(wanted, quote, number, send("asha", "CONFIRM"))
    }
  })
}

test "whatever becomes of the catalog, an order warns of just its spoiled frames" (seed: u64) {
  with_server(() => {
    var rng = random.new(seed)
    var model = random_catalog(edit rng)
    var orders = List<(Text, List<Text>)>()
    for _ in 0..5 {
      for _ in 0..1 + rng.below(5) {
        wish = random_wish(edit rng, model, 0)
        _ = send("asha", "MARK {wish.program} {wish.frames.text()}")
      }

      _ = send("asha", "CHECKOUT {rng.below(3)}")
      orders.push((send("asha", "CONFIRM"), []))
      for _ in 0..10 {
        make_correction(edit model, random_correction(edit rng, model))
      }

      for correction in plain_desk.random_reentry(edit rng, model) {
        make_correction(edit model, correction)
      }

      for at, (sheet, kept) in copy orders {
        expect send("asha", "ORDER {at + 1}") == model.order_today(sheet, kept)
        if sheet.starts_with("status done") { continue }
        expect send("kiran", "TAKE asha {at + 1}").cut_text("\nOK ").0 == model.job_today(sheet)
        if rng.below(3) > 0 {
          _ = send("kiran", "RELEASE asha {at + 1}")
          continue
        }

        expect warnings_of("kiran", "DONE asha {at + 1}") == model.read_warnings(sheet)
        orders[at] = (sheet.replace("waiting", "done"), model.warnings_to_keep(sheet))
      }
    }
  })
}

// The model of each researcher sees none of the others' requests, so a reply that depended on one
// would fail. One name begins with another, and the last is the archivist's.
test "each researcher's replies follow from their own requests and the catalog alone" (seed: u64) {
  with_server(() => {
    var rng = random.new(seed)
    var archive_model = random_catalog(edit rng)
    names = ["ash", "asha", "meera"]
    sign_in("ash", "ash")
    var models = List.filled(names.size, Researcher())
    for _ in 0..250 {
      who = rng.below(names.size)
      match rng.below(100) {
        0 => {
          restart(names)
          for edit model in models { model.reconnect() }
        }
        1..=25 => make_correction(edit archive_model, random_correction(edit rng, archive_model))
        else => {
          request = models[who].random_request(edit rng, archive_model)
          models[who].check_reply(archive_model, request, send(names[who], request.line()))
        }
      }
    }
  })
}

test "a line that's too long closes the connection" {
  with_server(() => {
    connect("a")
    reply = write_bytes("a", "x".repeat(3_000), 5s)
    expect reply.bytes() == "ERR usage a line is up to 2048 bytes\n" and reply.is_closed()
  })
}

test "half an hour of silence closes the connection" {
  with_server(() => {
    sign_in("a", "asha")
    wait(29m, jumps: 5)
    expect send("a", "BASKET") == "OK 0 excerpts in your basket"
    wait(31m, jumps: 5)
    reply = write_bytes("a", "", 1s)
    expect reply.bytes() == "ERR idle the connection was silent for too long\n"
      and reply.is_closed()
  })
}

test "strangers who press Enter and stay don't keep a researcher out" {
  with_room_for_two(() => {
    for stranger in ["first", "second"] {
      connect(stranger)
      _ = send(stranger, "")
    }

    sign_in("asha", "asha")
  })
}

test "whatever a stranger sends, and at whatever pace, a researcher has the place within a minute" {
  with_room_for_two(() => {
    sign_in("meera", "meera")
    connect("stranger")
    chatter = each("", "L", "\n", "HELP\n", "HELP\nHE", "HELP\n".repeat(1_000))
    pause = each(1, 4, 20)
    for _ in 0..60 / pause {
      if write_bytes("stranger", chatter, 1ms).is_closed() { break }
      wait(1s * pause)
    }

    sign_in("asha", "asha")
    expect send("meera", "BASKET") == "OK 0 excerpts in your basket"
  })
}

test "LOGIN may come late, but within ten lines" {
  with_server(() => {
    for name in ["slow", "chatty"] {
      connect(name)
      _ = send(name, "HELP\n" + "\n".repeat(7))
    }

    wait(20m, jumps: 5)
    expect send("slow", "LOGIN asha-0123456789abcdef") == "OK welcome, asha"
    reply = write_bytes("chatty", "\n", 5s)
    expect reply.bytes() == "ERR login LOGIN has to be in your first 10 lines\n"
    expect reply.is_closed()
  })
}

test "a full desk turns a newcomer away, and never someone who has signed in" {
  with_room_for_two(() => {
    for name in ["asha", "ravi"] { sign_in(name, name) }
    wait(1m)
    reply = write_bytes("newcomer", "", 10s)
    expect reply.bytes() == "ERR busy the desk is full, so try later\n" and reply.is_closed()
    for name in ["asha", "ravi"] {
      expect send(name, "BASKET") == "OK 0 excerpts in your basket"
    }
  })
}

test "a shutdown doesn't wait for an idle client" {
  with_server(() => {
    connect("a")
    since = scenarios.checkpoint()
    send_sigterm()
    expect since.exit_codes() == [0]
    expect scenarios.checkpoint().at - since.at < 1000
  })
}

test "the queue has everybody's orders as they were confirmed, and only operators see it" {
  with_server(() => {
    for sheet in three_orders() { expect sheet.starts_with("status waiting\n") }
    expect send("kiran", "QUEUE") == """
      job asha 1: 2 tapes in 00:08:05 (waiting)
      job ravi 1: 1 tape in 00:02:18 (waiting)
      job asha 2: 1 tape in 00:02:18 (waiting)
      OK 3 listed
      """
    for name in ["asha", "meera"] {
      expect_refused(name, "denied", ["QUEUE", "TAKE", "DONE asha 1", "RELEASE nobody 9"])
    }

    expect refusal("kiran", "DAMAGE B-9 00:01:02 00:01:05") == "denied"
    expect_refused("kiran", "missing", [
      "ORDER 1", "CANCEL 1", "AGAIN 1", "TAKE asha 3", "TAKE ASHA 1",
    ])
  })
}

test "a name has every role that any of its lines gives it" {
  with_server(() => {
    connect("a")
    expect send("a", "LOGIN {each("Dev", "third")}-0123456789abcdef") == "OK welcome, Dev"
    expect send("a", "PROGRAM A 00:00:01 Title") == "OK added A"
    expect send("a", "MARK A 00:00:00 00:00:01").starts_with("OK marked")
    expect send("a", "QUEUE") == "OK 0 listed"
  })
}

test "the queue's order doesn't depend on the clock" {
  with_server(() => {
    open_demo_desk()
    _ = order_as("ravi", short_order)
    move_clock(-1h)
    _ = order_as("asha", short_order)
    expect send("kiran", "QUEUE").starts_with("job ravi 1: ")
  })
}

test "the queue comes a page at a time, and MORE skips and repeats nothing as orders come and go" {
  with_server(() => {
    open_demo_desk()
    place_short_orders("ravi", 50)
    expect send("kiran", "QUEUE") == "{short_jobs("ravi", 1, 50)}OK 50 listed"
    place_short_orders("ravi", 2)
    expect send("kiran", "QUEUE")
      == "{short_jobs("ravi", 1, 50)}OK 50 listed, and MORE shows the next"
    _ = send("ravi", "CANCEL 1\nCANCEL 50\nCANCEL 52")
    place_short_orders("ravi", 1)
    expect send("kiran", "MORE")
      == "{short_jobs("ravi", 51, 51)}{short_jobs("ravi", 53, 53)}OK 2 listed"

    // The list doesn't pass to whoever signs in next, and a refusal doesn't end one's own.
    place_short_orders("ravi", 1)
    expect send("kiran", "QUEUE").ends_with("MORE shows the next")
    _ = send("kiran", "LOGIN ravi-0123456789abcdef")
    expect refusal("kiran", "MORE") == "missing"
    _ = send("ravi", "ORDERS")
    expect refusal("ravi", "QUEUE") == "denied"
    expect send("ravi", "MORE").starts_with("order 4 of ")
  })
}

test "orders are taken, released, done and cancelled, and a restart undoes none of it" {
  with_server(() => {
    sheets = three_orders()
    expect send("kiran", "TAKE") == long_job
    expect refusal("tara", "TAKE asha 1") == "status"
    expect send("tara", "TAKE").ends_with("\nOK job ravi 1: 1 tape in 00:02:18 (taken by tara)")

    restart()
    for request in ["TAKE", "TAKE asha 1"] { expect send("kiran", request) == long_job }
    expect refusal("kiran", "TAKE ravi 1") == "status" and refusal("kiran", "TAKE asha 2") == "full"
    expect send("asha", "ORDER 1") == sheets[0].replace("status waiting", "status taken by kiran")

    expect refusal("asha", "CANCEL 1") == "status" and refusal("tara", "DONE asha 1") == "status"
    expect send("tara", "RELEASE asha 1") == "OK job asha 1: 2 tapes in 00:08:05 (waiting)"
    expect send("tara", "QUEUE").starts_with("job asha 1: 2 tapes in 00:08:05 (waiting)\n")
    expect refusal("kiran", "DONE asha 1") == "status"
    expect send("kiran", "TAKE asha 2").ends_with("(taken by kiran)")
    expect send("kiran", "DONE asha 2") == "OK job asha 2: 1 tape in 00:02:18 (done)"
    expect send("asha", "CANCEL 1") == "OK order 1 cancelled"

    restart()
    expect send("kiran", "QUEUE") == "job ravi 1: 1 tape in 00:02:18 (taken by tara)\nOK 1 listed"
    expect refusal("kiran", "TAKE") == "missing"
    expect_refused("kiran", "status", ["TAKE asha 1", "DONE asha 2", "RELEASE asha 2"])
    expect_refused("asha", "status", ["CANCEL 1", "CANCEL 2"])
    orders = send("asha", "ORDERS")
    expect orders.lines() is [second, first, "OK 2 listed"]
      and second.ends_with("in 00:02:18 (done)")
      and first.ends_with("175 frames unavailable (cancelled)")

    // An operator can't tell which was done and which was cancelled.
    for verb in ["TAKE", "DONE", "RELEASE"] {
      expect send("kiran", "{verb} asha 1") == send("kiran", "{verb} asha 2")
    }
  })
}

test "an order stays queued and taken when its owner and its holder leave the staff" {
  with_server(() => {
    _ = take_short_order()
    scenarios.write_file("staff", "tara 3 tara-0123456789abcdef\n")
    restart(["tara"])
    connect("gone")
    expect refusal("gone", "LOGIN {each("asha", "kiran")}-0123456789abcdef") == "login"
    expect send("tara", "QUEUE") == "job asha 1: 1 tape in 00:02:18 (taken by kiran)\nOK 1 listed"
    expect refusal("tara", "TAKE") == "missing"
    expect send("tara", "RELEASE asha 1").ends_with("(waiting)")
    expect send("tara", "TAKE").ends_with("(taken by tara)")
    expect send("tara", "DONE asha 1") == short_job_done
  })
}

test "on a full disk, an operator still sees the queue and their order, and nothing changes" {
  with_server(() => {
    _ = three_orders()
    _ = send("kiran", "TAKE")
    queue = send("kiran", "QUEUE")
    set_disk_fault(:full)
    expect_refused("kiran", "down", ["DONE asha 1", "RELEASE asha 1"])
    expect refusal("tara", "TAKE") == "down" and refusal("ravi", "CANCEL 1") == "down"
    expect send("kiran", "QUEUE") == queue and send("kiran", "TAKE") == long_job
    expect send("kiran", "TAPE B-9") == b9_with_two_jobs
  })
}

test "while a status may or may not have been saved, nobody is shown it" {
  with_server(() => {
    _ = three_orders()
    set_disk_fault(:error)
    expect send("kiran", "TAKE") == "ERR down the desk can't save now, and it may have been saved"
    for name in ["kiran", "tara"] {
      expect_refused(name, "down", ["QUEUE", "TAKE", "TAKE asha 1"])
    }

    expect_refused("asha", "denied", ["QUEUE", "TAKE", "DONE asha 1", "RELEASE asha 1"])
  })
}

test "a tape lists each order that needs it once, in the queue's order, after its damage" {
  with_server(() => {
    _ = three_orders()
    expect send("kiran", "TAPE B-9") == b9_with_two_jobs
    expect send("kiran", "TAPE U-101")
      == "copy MONSOON-85 00:00:00:00 00:20:00:00 on U-101 at 00:01:00:00\nOK 1 listed"
    expect send("asha", "TAPE u-102") == """
      copy NEWS-850625 00:00:00:00 00:10:00:00 on U-102 at 00:01:00:00
      copy MONSOON-85 00:20:00:00 00:29:00:00 on U-102 at 00:15:00:00
      damaged 00:15:02:00 00:15:06:00
      job asha 1: 2 tapes in 00:08:05 (waiting)
      OK 4 listed
      """
    expect send("asha", "TAPE B-7") == """
      copy MONSOON-85 00:19:00:00 00:20:05:00 on B-7 at 00:40:00:00
      job asha 1: 2 tapes in 00:08:05 (waiting)
      OK 2 listed
      """
  })
}

test "a tape lists other people's orders only to an operator" {
  with_server(() => {
    _ = three_orders()
    for (name, number) in [("ravi", 1), ("asha", 2)] {
      expect send(name, "TAPE B-9")
        == "{b9_copy}\njob {name} {number}: 1 tape in 00:02:18 (waiting)\nOK 2 listed"
    }

    sign_in("ash", "ash")
    for name in ["meera", "ash"] { expect send(name, "TAPE B-9") == "{b9_copy}\nOK 1 listed" }
  })
}

test "a tape's orders follow their statuses through a restart, until they're done or cancelled" {
  with_server(() => {
    _ = three_orders()
    _ = send("tara", "TAKE ravi 1")
    restart()
    expect send("kiran", "TAPE B-9")
      == b9_with_two_jobs.replace("(waiting)\njob", "(taken by tara)\njob")
    expect send("ravi", "TAPE B-9")
      == "{b9_copy}\njob ravi 1: 1 tape in 00:02:18 (taken by tara)\nOK 2 listed"
    _ = send("tara", "RELEASE ravi 1")
    expect send("kiran", "TAPE B-9") == b9_with_two_jobs
    _ = send("tara", "TAKE ravi 1\nDONE ravi 1")
    _ = send("asha", "CANCEL 2")
    for name in everyone { expect send(name, "TAPE B-9") == "{b9_copy}\nOK 1 listed" }
  })
}

test "a tape lists an order whose copy was removed, for as long as it has another copy" {
  with_server(() => {
    open_demo_desk()
    _ = order_as("asha", ["MONSOON-85 00:25:00 00:25:10"])
    amend(["UNRECORD U-102 00:15:00"])
    expect send("kiran", "TAPE U-102") == """
      copy NEWS-850625 00:00:00:00 00:10:00:00 on U-102 at 00:01:00:00
      damaged 00:15:02:00 00:15:06:00
      job asha 1: 1 tape in 00:03:15 (waiting)
      OK 3 listed
      """
    amend(["UNRECORD U-102 00:01:00"])
    expect refusal("kiran", "TAPE U-102") == "missing"
  })
}

// Records this many more copies on B-9, from 01:00:00 on.
fn crowd_b9(count: Int) {
  for second in 0..count {
    amend(["RECORD MONSOON-85 00:00:00 00:00:01 B-9 01:00:{second.zero_pad(2)}"])
  }
}

test "a tape's orders are on its last page, as they are when that's asked for" {
  with_server(() => {
    open_demo_desk()
    _ = order_as("asha", short_order)
    crowd_b9(49)
    expect send("kiran", "TAPE B-9").ends_with("(waiting)\nOK 51 listed")
    amend(["RECORD MONSOON-85 00:00:00 00:00:01 B-9 01:00:49"])
    first_page = send("kiran", "TAPE B-9")
    expect first_page.lines().count(line => line.starts_with("copy ")) == 50
    expect first_page.lines()[50..] == ["OK 50 listed, and MORE shows the next"]
    _ = send("tara", "TAKE")
    expect send("kiran", "MORE") == """
      copy MONSOON-85 00:00:00:00 00:00:01:00 on B-9 at 01:00:49:00
      job asha 1: 1 tape in 00:02:18 (taken by tara)
      OK 2 listed
      """
  })
}

test "a tape lists its first 50 orders, and counts the rest" {
  with_server(() => {
    open_demo_desk()
    place_short_orders("asha", 52)
    name = each("kiran", "asha")
    expect send(name, "TAPE B-9")
      == "{b9_copy}\n{short_jobs("asha", 1, 50)}OK 51 listed, 2 jobs left out"
    expect refusal(name, "MORE") == "missing"
    _ = send("asha", "CANCEL 1")
    expect send(name, "TAPE B-9")
      == "{b9_copy}\n{short_jobs("asha", 2, 51)}OK 51 listed, 1 job left out"
    _ = send("asha", "CANCEL 2")
    expect send(name, "TAPE B-9") == "{b9_copy}\n{short_jobs("asha", 3, 52)}OK 51 listed"
  })
}

test "neither another tape's orders nor those that you may not see count toward the 50" {
  with_server(() => {
    open_demo_desk()
    place_short_orders("asha", 52)
    place_short_orders("ravi", 1)
    _ = order_as("asha", long_order)
    expect send("ravi", "TAPE B-9") == "{b9_copy}\n{short_jobs("ravi", 1, 1)}OK 2 listed"
    expect send("meera", "TAPE B-9") == "{b9_copy}\nOK 1 listed"
    expect send("kiran", "TAPE B-9").ends_with("\nOK 51 listed, 3 jobs left out")
    for name in ["asha", "kiran"] {
      expect send(name, "TAPE B-7")
        .ends_with("\njob asha 53: 2 tapes in 00:08:05 (waiting)\nOK 2 listed")
    }
  })
}

test "a tape shows the changes to its orders that are still being saved" {
  with_server(() => {
    open_demo_desk()
    quote_as("asha", short_order)
    set_disk_fault(:slow(2s))
    _ = write_bytes("asha", "CONFIRM\n", 100ms)
    expect send("kiran", "TAPE B-9") == "{b9_copy}\n{short_jobs("asha", 1, 1)}OK 2 listed"
    _ = write_bytes("asha", "CANCEL 1\n", 100ms)
    expect send("kiran", "TAPE B-9") == "{b9_copy}\nOK 1 listed"
  })
}

test "while a status is in doubt, a tape is refused only where it would show one" {
  with_server(() => {
    _ = three_orders()
    unaffected = [
      ("kiran", "TAPE U-101"),
      ("kiran", "TAPE X"),
      ("meera", "TAPE B-9"),
      ("ravi", "TAPE B-7"),
    ]
    replies = unaffected.map(((name, request)) => send(name, request))
    set_disk_fault(:error)
    expect send("ravi", "CANCEL 1")
      == "ERR down the desk can't save now, and it may have been saved"
    for name in ["kiran", "ravi"] {
      expect send(name, "TAPE B-9") == "ERR down the desk can't tell what's saved, so try later"
    }

    expect unaffected.map(((name, request)) => send(name, request)) == replies
  })
}

test "a tape's last page can be asked for again after the disk has failed" {
  with_server(() => {
    _ = three_orders()
    crowd_b9(50)
    set_disk_fault(:error)
    expect refusal("meera", "PROGRAM A 00:00:01 Title") == "down"
    expect send("kiran", "TAPE B-9").ends_with("\nOK 50 listed, and MORE shows the next")
    expect refusal("kiran", "MORE") == "down"
    set_disk_fault(:ok)
    wait(10s)
    expect send("kiran", "MORE").ends_with("\n{short_jobs("asha", 2, 2)}OK 3 listed")
  })
}

// The data folder that the desk wrote for `three_orders` before TAPE listed any, less its padding.
const old_data = embed "old_data/"

test "a tape lists the orders that an earlier desk queued" {
  with_data(old_data, () => {
    for name in ["kiran", "ravi"] { sign_in(name, name) }
    expect send("kiran", "TAPE B-9") == b9_with_two_jobs
    expect send("ravi", "TAPE B-9") == "{b9_copy}\n{short_jobs("ravi", 1, 1)}OK 2 listed"
  })
}

// The operators order too. A researcher's model is told only of their own orders' statuses, and
// the room's model has no baskets.
test "every reply follows from the orders' statuses, whoever changes them" (seed: u64) {
  with_server(() => {
    var rng = random.new(seed)
    var archive_model = random_catalog(edit rng), room = Room {}
    var models = List.filled(everyone.size, Researcher())
    for step in 0..150 {
      who = rng.below(everyone.size)
      name = everyone[who]
      var requests = List<plain_desk.Request>()
      match rng.below(50) {
        0 => {
          restart()
          for edit model in models { model.reconnect() }
        }
        1..=5 => make_correction(edit archive_model, random_correction(edit rng, archive_model))
        6..=10 =>
          requests = [:mark(random_wish(edit rng, archive_model, 0)), :checkout(0), :confirm]
        11..=14 =>
          requests = [:cancel(models[who].orders.size), :orders, :order(models[who].orders.size)]
        15..=22 => requests = [models[who].random_request(edit rng, archive_model)]
        23 => expect refusal(everyone[who % 3], room.random_request(edit rng)) == "denied"
        else => {
          operator = everyone[3 + rng.below(2)]
          request = room.random_request(edit rng)
          expected = room.answer(archive_model, operator, request)
          reply = send(operator, request)
          expect reply == expected
            or expected.starts_with("ERR") and reply.starts_with("{expected} ")
        }
      }

      for job in room.jobs {
        owner = everyone.find(job.owner) else panic("not on the staff")
        models[owner].orders[job.number - 1].status = job.status
        models[owner].orders[job.number - 1].kept = job.kept
      }

      for request in requests {
        models[who].check_reply(archive_model, request, send(name, request.line()))
      }

      for at, order in models[who].orders {
        job = Job {
          owner: name,
          number: at + 1,
          sheet: order.sheet,
          status: order.status,
          kept: order.kept,
        }

        match room.jobs.find_where(it => it.owner == name and it.number == job.number) {
          some(place) => room.jobs[place] = job
          none => room.jobs.push(job)
        }
      }

      tape = plain_desk.tapes[step % plain_desk.tapes.size]
      expect send(name, "TAPE {tape}") == room.tape(archive_model, name, who >= 3, tape)
    }
  })
}

test "when two operators and its owner go for an order at once, just one gets it" {
  with_server(() => {
    open_demo_desk()
    _ = order_as("asha", short_order)
    replies = simulate(only: [], () => race([
      ("kiran", "TAKE"),
      ("tara", "TAKE asha 1"),
      ("asha", "CANCEL 1"),
    ]))
    expect replies.count(reply => reply.starts_with("ERR")) == 2
    winner = replies.find_where(reply => not reply.starts_with("ERR")) else panic("nobody won")
    expect status_of_first_order() == ["taken by kiran", "taken by tara", "cancelled"][winner]
  })
}

test "an operator with two connections still holds just one order" {
  with_server(() => {
    _ = three_orders()
    sign_in("other", "kiran")
    replies = simulate(only: [], () => race([("kiran", "TAKE asha 2"), ("other", "TAKE ravi 1")]))
    expect replies.count(reply => reply.starts_with("ERR full")) == 1
    expect send("tara", "QUEUE").count("(taken by kiran)") == 1
  })
}

test "TAKE says that an order is taken, even if it's released at once" {
  with_server(() => {
    open_demo_desk()
    _ = order_as("asha", long_order)
    replies = simulate(only: [], () => race([("kiran", "TAKE"), ("tara", "RELEASE asha 1")]))
    expect replies[0] == long_job
  })
}

test "a tape that's looked up while its orders change shows each as it was before or after" {
  with_server(() => {
    _ = three_orders()
    replies = simulate(only: [], () => race([
      ("kiran", "TAPE B-9"),
      ("tara", "TAKE ravi 1"),
      ("asha", "CANCEL 2"),
    ]))
    possible = ["waiting", "taken by tara"].flat_map(status => {
      first = "{b9_copy}\njob ravi 1: 1 tape in 00:02:18 ({status})\n"
      ["{first}{short_jobs("asha", 2, 2)}OK 3 listed", "{first}OK 2 listed"]
    })

    expect possible.has(replies[0])
    expect send("kiran", "TAPE B-9") == possible[3]
  })
}

test "whatever fails while an order is fought over, it's with one operator or cancelled" {
  with_server(() => {
    open_demo_desk()
    _ = order_as("asha", short_order)
    replies = simulate(() => race([("kiran", "TAKE"), ("tara", "TAKE"), ("asha", "CANCEL 1")]))

    sign_in_again()
    status = status_of_first_order()
    for at, won in ["taken by kiran", "taken by tara", "cancelled"] {
      if replies[at].contains("OK ") { expect status == won }
      if replies[at].ends_with("nothing was saved") { expect status != won }
    }

    expect send("kiran", "QUEUE")
      == if status == "cancelled" {
        "OK 0 listed"
      } else {
        "job asha 1: 1 tape in 00:02:18 ({status})\nOK 1 listed"
      }

    for name in ["kiran", "asha"] {
      expect send(name, "TAPE B-9")
        == if status == "cancelled" {
          "{b9_copy}\nOK 1 listed"
        } else {
          "{b9_copy}\njob asha 1: 1 tape in 00:02:18 ({status})\nOK 2 listed"
        }
    }
  })
}

test "whatever fails while an order is finished and released, it's done for good or still queued" {
  with_server(() => {
    _ = take_short_order()
    replies = simulate(() => race([("kiran", "DONE asha 1"), ("tara", "RELEASE asha 1")]))

    sign_in_again()
    status = status_of_first_order()
    for at, won in ["done", "waiting"] {
      if replies[at].starts_with("OK ") { expect status == won }

      // A refusal mustn't rest on a change that was then lost.
      if replies[1 - at].starts_with("ERR status") { expect status == won }
    }

    expect send("kiran", "QUEUE")
      == if status == "done" {
        "OK 0 listed"
      } else {
        "job asha 1: 1 tape in 00:02:18 ({status})\nOK 1 listed"
      }
  })
}
