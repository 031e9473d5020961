// These tests run the real main on a simulated network, disk and clock.
import random
import server/scenarios { send_sigterm, wait, write_bytes }
import ./plain_archive { Archive }
import ./plain_desk { random_correction, random_wish, Researcher }
import ./plain_room { Job, Room }
import ./scenes/helpers {
  connect, everyone, open_desk, refusal, restart, send, sign_in, warnings_of,
}

with scenarios

const staff_file = """
  asha 1 asha-0123456789abcdef
  ash 1 ash-0123456789abcdef
  ravi 1 ravi-0123456789abcdef
  meera 2 meera-0123456789abcdef
  meera 1 second-0123456789abcdef
  kiran 3 kiran-0123456789abcdef
  tara 3 tara-0123456789abcdef
  Dev 2 Dev-0123456789abcdef
  Dev 3 third-0123456789abcdef
  """

const arguments: List<Str> = ["--listen", "127.0.0.1:8090", "--staff", "staff"]

pub fn with_server(scenario: fn()) { with_data([], scenario) }

// Starts the desk on a data folder that has these files.
pub fn with_data(folder: [(Str, [u8])], scenario: fn()) {
  paths = folder.map(((name, _)) => "data/{name}")
  var files: List<(Str, [u8])> = [("staff", staff_file.bytes)]
  for at, path in paths { files.push((path, folder[at].1)) }
  scenarios.run(main, settings: arguments, files: files, scenario)
}

fn with_room_for_two(scenario: fn()) {
  scenarios.run(
    () => {
      run_desk(listener.Options { ..talk.options, max_connections: 2 }) catch _ { return 1 }
      0
    },
    settings: arguments,
    files: [("staff", staff_file.bytes)],
    scenario,
  )
}

test "a stranger's first mistake closes the connection, and the lines after it aren't run" {
  with_server(() => {
    connect("stranger")
    mistake = each("HELLO", "LOGIN guess", "PROGRAM A 00:00:01 Title")
    reply = write_bytes("stranger", "{mistake}\nHELP\n", 5s)
    expect reply.bytes().starts_with("ERR ") and reply.is_closed()
    expect reply.bytes().utf8_lossy().lines().size == 1
  })
}

test "the dialogue goes on after a mistake by someone who has signed in, until they quit" {
  with_server(() => {
    sign_in("asha", "asha")
    expect send("asha", "\nHELLO") == "ERR unknown there's no such command, and HELP lists them"
    expect send("asha", "help").contains("LOGIN token")
    reply = write_bytes("asha", "QUIT\r\n", 5s)
    expect reply.bytes() == "OK goodbye\n" and reply.is_closed()
  })
}

test "an archivist has that role with each of their tokens, and it ends at the next sign-in" {
  with_server(() => {
    connect("a")
    expect send("a", "LOGIN second-0123456789abcdef") == "OK welcome, meera"
    expect send("a", "PROGRAM A 00:00:01 Title") == "OK added A"
    expect send("a", "LOGIN asha-0123456789abcdef") == "OK welcome, asha"
    expect send("a", "PROGRAM B 00:00:01 Title").starts_with("ERR denied")
  })
}

test "a wrong token closes the connection, even after a sign-in" {
  with_server(() => {
    sign_in("a", "meera")
    reply = write_bytes("a", "LOGIN guess\nBASKET\n", 5s)
    expect reply.bytes() == "ERR login that token isn't known\n" and reply.is_closed()
  })
}

fn make_correction(edit model: Archive, correction: plain_desk.Correction) {
  expect send("meera", correction.line()).starts_with(plain_desk.correct(edit model, correction))
}

// Has the archivist make a random catalog, and returns the model of it.
fn random_catalog(edit rng: random.Rng) -> Archive {
  open_desk([])
  var model = Archive {}
  for program in plain_desk.programs { make_correction(edit model, :program(program, 100)) }
  for _ in 0..10 + rng.below(40) {
    make_correction(edit model, random_correction(edit rng, model))
  }

  model
}

test "an operator and an editor who follow the sheet get what was quoted" (seed: u64) {
  with_server(() => {
    var rng = random.new(seed)
    var model = random_catalog(edit rng)
    for _ in 0..each(0, 30) {
      make_correction(edit model, plain_desk.random_distant_correction(edit rng))
    }

    for number in 1..=8 {
      basket = List.filled_by(1 + rng.below(5), at => random_wish(edit rng, model, at + 1))
      for wish in basket {
        expect send("asha", "MARK {wish.program} {wish.frames.text()}") == "OK marked {wish.text()}"
      }

      seconds = rng.below(3)
      wanted = model.wanted(basket, seconds * 25)
      quote = send("asha", "CHECKOUT {seconds}")
      wanted.check_quote(quote)
      model.check_order(wanted, quote, number, send("asha", "CONFIRM"))
    }
  })
}

test "whatever becomes of the catalog, an order warns of just its spoiled frames" (seed: u64) {
  with_server(() => {
    var rng = random.new(seed)
    var model = random_catalog(edit rng)
    var orders = List<(Text, List<Text>)>()
    for _ in 0..5 {
      for _ in 0..1 + rng.below(5) {
        wish = random_wish(edit rng, model, 0)
        _ = send("asha", "MARK {wish.program} {wish.frames.text()}")
      }

      _ = send("asha", "CHECKOUT {rng.below(3)}")
      orders.push((send("asha", "CONFIRM"), []))
      for _ in 0..10 {
        make_correction(edit model, random_correction(edit rng, model))
      }

      for correction in plain_desk.random_reentry(edit rng, model) {
        make_correction(edit model, correction)
      }

      for at, (sheet, kept) in copy orders {
        expect send("asha", "ORDER {at + 1}") == model.order_today(sheet, kept)
        if sheet.starts_with("status done") { continue }
        expect send("kiran", "TAKE asha {at + 1}").cut_text("\nOK ").0 == model.job_today(sheet)
        if rng.below(3) > 0 {
          _ = send("kiran", "RELEASE asha {at + 1}")
          continue
        }

        expect warnings_of("kiran", "DONE asha {at + 1}") == model.read_warnings(sheet)
        orders[at] = (sheet.replace("waiting", "done"), model.warnings_to_keep(sheet))
      }
    }
  })
}

// The model of each researcher sees none of the others' requests, so a reply that depended on one
// would fail. One name begins with another, and the last is the archivist's.
test "each researcher's replies follow from their own requests and the catalog alone" (seed: u64) {
  with_server(() => {
    var rng = random.new(seed)
    var archive_model = random_catalog(edit rng)
    names = ["ash", "asha", "meera"]
    sign_in("ash", "ash")
    var models = List.filled(names.size, Researcher())
    for _ in 0..250 {
      who = rng.below(names.size)
      match rng.below(100) {
        0 => {
          restart(names)
          for edit model in models { model.reconnect() }
        }
        1..=25 => make_correction(edit archive_model, random_correction(edit rng, archive_model))
        else => {
          request = models[who].random_request(edit rng, archive_model)
          models[who].check_reply(archive_model, request, send(names[who], request.line()))
        }
      }
    }
  })
}

test "a line that's too long closes the connection" {
  with_server(() => {
    connect("a")
    reply = write_bytes("a", "x".repeat(3_000), 5s)
    expect reply.bytes() == "ERR usage a line is up to 2048 bytes\n" and reply.is_closed()
  })
}

test "half an hour of silence closes the connection" {
  with_server(() => {
    sign_in("a", "asha")
    wait(29m, jumps: 5)
    expect send("a", "BASKET") == "OK 0 excerpts in your basket"
    wait(31m, jumps: 5)
    reply = write_bytes("a", "", 1s)
    expect reply.bytes() == "ERR idle the connection was silent for too long\n"
      and reply.is_closed()
  })
}

test "strangers who press Enter and stay don't keep a researcher out" {
  with_room_for_two(() => {
    for stranger in ["first", "second"] {
      connect(stranger)
      _ = send(stranger, "")
    }

    sign_in("asha", "asha")
  })
}

test "whatever a stranger sends, and at whatever pace, a researcher has the place within a minute" {
  with_room_for_two(() => {
    sign_in("meera", "meera")
    connect("stranger")
    chatter = each("", "L", "\n", "HELP\n", "HELP\nHE", "HELP\n".repeat(1_000))
    pause = each(1, 4, 20)
    for _ in 0..60 / pause {
      if write_bytes("stranger", chatter, 1ms).is_closed() { break }
      wait(1s * pause)
    }

    sign_in("asha", "asha")
    expect send("meera", "BASKET") == "OK 0 excerpts in your basket"
  })
}

test "LOGIN may come late, but within ten lines" {
  with_server(() => {
    for name in ["slow", "chatty"] {
      connect(name)
      _ = send(name, "HELP\n" + "\n".repeat(7))
    }

    wait(20m, jumps: 5)
    expect send("slow", "LOGIN asha-0123456789abcdef") == "OK welcome, asha"
    reply = write_bytes("chatty", "\n", 5s)
    expect reply.bytes() == "ERR login LOGIN has to be in your first 10 lines\n"
    expect reply.is_closed()
  })
}

test "a full desk turns a newcomer away, and never someone who has signed in" {
  with_room_for_two(() => {
    for name in ["asha", "ravi"] { sign_in(name, name) }
    wait(1m)
    reply = write_bytes("newcomer", "", 10s)
    expect reply.bytes() == "ERR busy the desk is full, so try later\n" and reply.is_closed()
    for name in ["asha", "ravi"] {
      expect send(name, "BASKET") == "OK 0 excerpts in your basket"
    }
  })
}

test "a shutdown doesn't wait for an idle client" {
  with_server(() => {
    connect("a")
    since = scenarios.checkpoint()
    send_sigterm()
    expect since.exit_codes() == [0]
    expect scenarios.checkpoint().at - since.at < 1000
  })
}

test "a name has every role that any of its lines gives it" {
  with_server(() => {
    connect("a")
    expect send("a", "LOGIN {each("Dev", "third")}-0123456789abcdef") == "OK welcome, Dev"
    expect send("a", "PROGRAM A 00:00:01 Title") == "OK added A"
    expect send("a", "MARK A 00:00:00 00:00:01").starts_with("OK marked")
    expect send("a", "QUEUE") == "OK 0 listed"
  })
}

// The operators order too. A researcher's model is told only of their own orders' statuses, and
// the room's model has no baskets.
test "every reply follows from the orders' statuses, whoever changes them" (seed: u64) {
  with_server(() => {
    var rng = random.new(seed)
    var archive_model = random_catalog(edit rng), room = Room {}
    var models = List.filled(everyone.size, Researcher())
    for step in 0..150 {
      who = rng.below(everyone.size)
      name = everyone[who]
      var requests = List<plain_desk.Request>()
      match rng.below(50) {
        0 => {
          restart()
          for edit model in models { model.reconnect() }
        }
        1..=5 => make_correction(edit archive_model, random_correction(edit rng, archive_model))
        6..=10 =>
          requests = [:mark(random_wish(edit rng, archive_model, 0)), :checkout(0), :confirm]
        11..=14 =>
          requests = [:cancel(models[who].orders.size), :orders, :order(models[who].orders.size)]
        15..=22 => requests = [models[who].random_request(edit rng, archive_model)]
        23 => expect refusal(everyone[who % 3], room.random_request(edit rng)) == "denied"
        else => {
          operator = everyone[3 + rng.below(2)]
          request = room.random_request(edit rng)
          expected = room.answer(archive_model, operator, request)
          reply = send(operator, request)
          expect reply == expected
            or expected.starts_with("ERR") and reply.starts_with("{expected} ")
        }
      }

      for job in room.jobs {
        owner = everyone.find(job.owner) else panic("not on the staff")
        models[owner].orders[job.number - 1].status = job.status
        models[owner].orders[job.number - 1].kept = job.kept
      }

      for request in requests {
        models[who].check_reply(archive_model, request, send(name, request.line()))
      }

      for at, order in models[who].orders {
        job = Job {
          owner: name,
          number: at + 1,
          sheet: order.sheet,
          status: order.status,
          kept: order.kept,
        }

        match room.jobs.find_where(it => it.owner == name and it.number == job.number) {
          some(place) => room.jobs[place] = job
          none => room.jobs.push(job)
        }
      }

      tape = plain_desk.tapes[step % plain_desk.tapes.size]
      expect send(name, "TAPE {tape}") == room.tape(archive_model, name, who >= 3, tape)
    }
  })
}
