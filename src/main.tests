// These tests run the real main on a simulated network, disk and clock.
import server/scenarios { power_loss, send_sigterm, set_disk_fault, start, write_bytes }

with scenarios

fn with_server(scenario: fn()) {
  scenarios.run(main, settings: ["--listen", "127.0.0.1:8090"], scenario)
}

// Opens a connection with this name, and reads the greeting.
fn connect(connection: Str) {
  expect write_bytes(connection, "", 1s).bytes().starts_with("OK Broadcast Clip Retrieval Desk")
}

// Sends a request on the named connection, and returns the reply, which is empty if none came.
fn send(connection: Str, request: Str) -> Text {
  write_bytes(connection, "{request}\n", 10s).bytes().utf8_lossy().trim_end()
}

test "a program survives a power failure" {
  with_server(() => {
    connect("before")
    expect send("before", "PROGRAM news 00:30:00 The news") == "OK added NEWS"
    power_loss()
    start([])
    connect("after")
    expect send("after", "PROGRAM News 00:31:00 The news") == "OK corrected NEWS"
  })
}

test "a change that can't be saved is refused" {
  with_server(() => {
    connect("a")
    set_disk_fault(:full)
    expect send("a", "PROGRAM NEWS 00:30:00 The news").starts_with("ERR down")
    set_disk_fault(:ok)
    connect("b")
    expect send("b", "PROGRAM NEWS 00:30:00 The news") == "OK added NEWS"
  })
}

test "a line that's too long closes the connection" {
  with_server(() => {
    connect("a")
    reply = write_bytes("a", "x".repeat(3_000), 5s)
    expect reply.bytes() == "ERR usage a line is up to 2048 bytes\n" and reply.is_closed()
  })
}

test "a shutdown doesn't wait for an idle client" {
  with_server(() => {
    connect("a")
    since = scenarios.checkpoint()
    send_sigterm()
    expect since.exit_codes() == [0]
    expect scenarios.checkpoint().at - since.at < 1000
  })
}
