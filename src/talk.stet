// Handles one connection: it reads each line, signs the client in, and sends each reply.
import net
import tasks
import server/config
import server/listener
import ./protocol { Verb }
import ./reply { Refusal, Reply }
import ./session { Session }
import ./staff

const max_line_size = 2_048

// Only a quiet connection can lose its place, so a stranger mustn't be able to talk on and on.
const max_lines_to_sign_in = 10

pub const options: listener.Options = listener.Options {
  idle_timeout: 30m,           // A researcher may spend a while over a shot list.
  evict_when_full: :any_idle,  // until the client signs in
  request_read_timeout: 5m,
  shutdown_timeout: 4s,
  limits: tasks.Limits { cpu: :per_slice(10s), memory: 256 << 20 },
}

pub fn handle_connection(edit connection: listener.Connection, tokens: config.Tokens) {
  connection.send("OK Broadcast Clip Retrieval Desk. Begin with LOGIN or HELP\n")
  var signed_in: Session? = none, lines_left = max_lines_to_sign_in
  loop {
    if signed_in is not none {
      connection.evict_when_full = :never
    } else if lines_left > 0 {
      lines_left -= 1
    } else {
      connection.send("ERR login LOGIN has to be in your first {max_lines_to_sign_in} lines\n")
      return
    }

    connection.mark_idle()  // A shutdown doesn't wait for a connection that is between requests.
    line = connection.read_line(max_line_size)
    if line.trim().is_empty() { continue }

    reply = respond(line, edit signed_in, tokens, connection.socket) catch Refusal(refusal) {
      connection.send(refusal.text())

      // A stranger may be guessing tokens, or speaking some other protocol.
      if signed_in is none { return }
      continue
    }

    connection.send(reply.text())
    if reply.is_last { return }
  }
}

fn respond(line: [u8], edit signed_in: Session?, tokens: config.Tokens, socket: net.Conn) -> Reply {
  if protocol.ends_list(line) and edit signed_in is some(current) { current.forget_list() }

  match protocol.parse(line) {
    :quit => Reply { summary: "goodbye", is_last: true }
    :help => help()
    :login(token) => {
      signed_in = none
      user = staff.sign_in(tokens, socket, token)
      signed_in = Session(user)
      Reply { summary: "welcome, {user.name}" }
    }
    :command(command) => {
      edit current = signed_in else fail Refusal(:login, "begin with LOGIN and your token")
      current.run(command)
    }
  }
}

fn help() -> Reply {
  Reply {
    lines: Verb.all.map(verb => "  {verb.usage().pad_end(36)} {verb.purpose}"),
    summary: "a timecode is HH:MM:SS:FF, and an out point is the first frame that's left out",
  }
}

pub fn send_goodbye(socket: net.Conn, reason: listener.EndReason) {
  goodbye = match reason {
    :full => "ERR busy the desk is full, so try later\n"
    :idle => "ERR idle the connection was silent for too long\n"
    :too_long => "ERR usage a line is up to {max_line_size} bytes\n"
    :draining | :stopped(_) | :closed | :aborted => return
  }

  _ = Net.write(socket, goodbye)
}
