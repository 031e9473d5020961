// Plays the example in README.md, which is all of its fenced blocks, on one connection.
import server/scenarios
import /src/main { with_server }
import ./helpers { connect, open_demo_desk, restart, send, warnings_of }

with scenarios

const readme: [u8] = embed "../../README.md"
const demo_staff: [u8] = embed "../../demo/staff.txt"

// An order's OK line says when it was issued, which differs from run to run.
fn without_date(reply: Str) -> Text {
  (before, rest) = reply.cut_text("OK order 1 of ")
  "{before}{rest?.cut(' ').1 else ""}"
}

test "the example in README.md runs as shown" {
  with_server(() => {
    open_demo_desk()
    scenarios.write_file("staff", demo_staff)
    restart([])
    connect("reader")
    text = readme.utf8_lossy()
    pieces = text.split_text("```\n").list()
    dialogue = List.filled_by(pieces.size / 2, at => pieces[2 * at + 1]).join("")
    exchanges = dialogue.split_text("\n> ").list()
    for exchange in exchanges[1..] {
      (request, reply) = exchange.cut('\n')
      expect without_date(send("reader", request)) == without_date(reply?.trim_end() else "")
    }

    shown =
      text.lines().filter(line => line.starts_with("    warning")).map(line => Text(line.trim()))
    _ = send("reader", "LOGIN demo-token-for-asha")
    expect shown.size == 2 and warnings_of("reader", "ORDER 1") == shown
  })
}
