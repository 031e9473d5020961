// Handles one connection. A change gets its reply only once it's on disk.
import error
import net
import tasks
import server/listener
import server/rules
import ./catalog
import ./protocol
import ./reply { Refusal, Reply }
import ./state { database, State }

const max_line_size = 2_048

pub const options: listener.Options = listener.Options {
  idle_timeout: 30m,  // A researcher may spend a while over a shot list.
  request_read_timeout: 5m,
  shutdown_timeout: 4s,
  limits: tasks.Limits { cpu: :per_slice(10s), memory: 256 << 20 },
}

pub fn handle_connection(edit connection: listener.Connection) {
  connection.send("OK Broadcast Clip Retrieval Desk\n")
  loop {
    connection.mark_idle()  // A shutdown doesn't wait for a connection that is between requests.
    line = connection.read_line(max_line_size)
    reply = respond(line) catch refusal { return connection.send(refusal.text()) }
    connection.send(reply.text())
  }
}

pub fn send_goodbye(socket: net.Conn, reason: listener.EndReason) {
  goodbye = match reason {
    :full => "ERR busy the desk is full, so try later\n"
    :idle => "ERR idle the connection was silent for too long\n"
    :too_long => "ERR usage a line is up to {max_line_size} bytes\n"
    :draining | :stopped(_) | :closed | :aborted => return
  }

  _ = Net.write(socket, goodbye)
}

fn respond(line: [u8]) -> Reply {
  match protocol.parse(line) {
    :catalog(correction) => save(state => catalog.correct(edit state, correction))
  }
}

// Runs `apply` on a draft of the State, and waits until its edits are on disk.
fn save(apply: pure fn(edit State) -> Reply fails Refusal uses nothing) -> Reply {
  database.change(rules.no_caller(), (state, _) => apply(edit state)) catch error.Error(failure) {
    Log.line("can't save a change: {failure}")
    outcome = if failure.had_no_effect() { "nothing was saved" } else { "it may have been saved" }
    fail Refusal(:down, "the desk can't save now, and {outcome}")
  }
}
