// A scene runs the real main on a simulated network, disk and clock. This file starts the desk for
// them, and has those about connections. The rest are in src/scenes, by subject.
import server/scenarios { send_sigterm, wait, write_bytes }
import ./scenes/helpers { connect, send, sign_in }

with scenarios

const staff_file = """
  asha 1 asha-0123456789abcdef
  ash 1 ash-0123456789abcdef
  ravi 1 ravi-0123456789abcdef
  meera 2 meera-0123456789abcdef
  meera 1 second-0123456789abcdef
  kiran 3 kiran-0123456789abcdef
  tara 3 tara-0123456789abcdef
  Dev 2 Dev-0123456789abcdef
  Dev 3 third-0123456789abcdef
  """

const arguments: List<Str> = ["--listen", "127.0.0.1:8090", "--staff", "staff"]

pub fn with_server(scenario: fn()) { with_data([], scenario) }

// Starts the desk on a data folder that has these files.
pub fn with_data(folder: [(Str, [u8])], scenario: fn()) {
  paths = folder.map(((name, _)) => "data/{name}")
  var files: List<(Str, [u8])> = [("staff", staff_file.bytes)]
  for at, path in paths { files.push((path, folder[at].1)) }
  scenarios.run(main, settings: arguments, files: files, scenario)
}

fn with_room_for_two(scenario: fn()) {
  scenarios.run(
    () => {
      run_desk(listener.Options { ..talk.options, max_connections: 2 }) catch _ { return 1 }
      0
    },
    settings: arguments,
    files: [("staff", staff_file.bytes)],
    scenario,
  )
}

// ## Signing in

test "a stranger's first mistake closes the connection, and the lines after it aren't run" {
  with_server(() => {
    connect("stranger")
    mistake = each("HELLO", "LOGIN guess", "PROGRAM A 00:00:01 Title")
    reply = write_bytes("stranger", "{mistake}\nHELP\n", 5s)
    expect reply.bytes().starts_with("ERR ") and reply.is_closed()
    expect reply.bytes().utf8_lossy().lines().size == 1
  })
}

test "the dialogue goes on after a mistake by someone who has signed in, until they quit" {
  with_server(() => {
    sign_in("asha", "asha")
    expect send("asha", "\nHELLO") == "ERR unknown there's no such command, and HELP lists them"
    expect send("asha", "help").contains("LOGIN token")
    reply = write_bytes("asha", "QUIT\r\n", 5s)
    expect reply.bytes() == "OK goodbye\n" and reply.is_closed()
  })
}

test "a wrong token closes the connection, even after a sign-in" {
  with_server(() => {
    sign_in("a", "meera")
    reply = write_bytes("a", "LOGIN guess\nBASKET\n", 5s)
    expect reply.bytes() == "ERR login that token isn't known\n" and reply.is_closed()
  })
}

test "LOGIN may come late, but within ten lines" {
  with_server(() => {
    for name in ["slow", "chatty"] {
      connect(name)
      _ = send(name, "HELP\n" + "\n".repeat(7))
    }

    wait(20m, jumps: 5)
    expect send("slow", "LOGIN asha-0123456789abcdef") == "OK welcome, asha"
    reply = write_bytes("chatty", "\n", 5s)
    expect reply.bytes() == "ERR login LOGIN has to be in your first 10 lines\n"
    expect reply.is_closed()
  })
}

test "an archivist has that role with each of their tokens, and it ends at the next sign-in" {
  with_server(() => {
    connect("a")
    expect send("a", "LOGIN second-0123456789abcdef") == "OK welcome, meera"
    expect send("a", "PROGRAM A 00:00:01 Title") == "OK added A"
    expect send("a", "LOGIN asha-0123456789abcdef") == "OK welcome, asha"
    expect send("a", "PROGRAM B 00:00:01 Title").starts_with("ERR denied")
  })
}

test "a name has every role that any of its lines gives it" {
  with_server(() => {
    connect("a")
    expect send("a", "LOGIN {each("Dev", "third")}-0123456789abcdef") == "OK welcome, Dev"
    expect send("a", "PROGRAM A 00:00:01 Title") == "OK added A"
    expect send("a", "MARK A 00:00:00 00:00:01").starts_with("OK marked")
    expect send("a", "QUEUE") == "OK 0 listed"
  })
}

// ## A connection's limits

test "a line that's too long closes the connection" {
  with_server(() => {
    connect("a")
    reply = write_bytes("a", "x".repeat(3_000), 5s)
    expect reply.bytes() == "ERR usage a line is up to 2048 bytes\n" and reply.is_closed()
  })
}

test "half an hour of silence closes the connection" {
  with_server(() => {
    sign_in("a", "asha")
    wait(29m, jumps: 5)
    expect send("a", "BASKET") == "OK 0 excerpts in your basket"
    wait(31m, jumps: 5)
    reply = write_bytes("a", "", 1s)
    expect reply.bytes() == "ERR idle the connection was silent for too long\n"
      and reply.is_closed()
  })
}

test "strangers who press Enter and stay don't keep a researcher out" {
  with_room_for_two(() => {
    for stranger in ["first", "second"] {
      connect(stranger)
      _ = send(stranger, "")
    }

    sign_in("asha", "asha")
  })
}

test "whatever a stranger sends, and at whatever pace, a researcher has the place within a minute" {
  with_room_for_two(() => {
    sign_in("meera", "meera")
    connect("stranger")
    chatter = each("", "L", "\n", "HELP\n", "HELP\nHE", "HELP\n".repeat(1_000))
    pause = each(1, 4, 20)
    for _ in 0..60 / pause {
      if write_bytes("stranger", chatter, 1ms).is_closed() { break }
      wait(1s * pause)
    }

    sign_in("asha", "asha")
    expect send("meera", "BASKET") == "OK 0 excerpts in your basket"
  })
}

test "a full desk turns a newcomer away, and never someone who has signed in" {
  with_room_for_two(() => {
    for name in ["asha", "ravi"] { sign_in(name, name) }
    wait(1m)
    reply = write_bytes("newcomer", "", 10s)
    expect reply.bytes() == "ERR busy the desk is full, so try later\n" and reply.is_closed()
    for name in ["asha", "ravi"] {
      expect send(name, "BASKET") == "OK 0 excerpts in your basket"
    }
  })
}

test "a shutdown doesn't wait for an idle client" {
  with_server(() => {
    connect("a")
    since = scenarios.checkpoint()
    send_sigterm()
    expect since.exit_codes() == [0]
    expect scenarios.checkpoint().at - since.at < 1000
  })
}
