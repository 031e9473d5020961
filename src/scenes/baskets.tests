// Filling a basket, with MARK and with AGAIN.
import server/scenarios
import /src/main { with_server }
import ./helpers {
  amend, archive, long_order, open_demo_desk, open_desk, order_as, race, refusal, restart, send,
  short_order, sign_in, with_warnings,
}

with scenarios

const shortening: List<Str> = [
  "UNSHOT MONSOON-85 00:28:40",
  "PROGRAM MONSOON-85 00:29:00 Monsoon in Bombay",
]

// ## MARK

test "a basket is its owner's alone, and outlasts a restart" {
  with_server(() => {
    open_desk(archive)
    expect send("asha", "MARK film 00:01:00 00:01:10")
      == "OK marked excerpt 1 FILM 00:01:00:00 00:01:10:00"
    expect send("asha", "MARK NEWS 00:09:00 00:10:00").starts_with("OK marked excerpt 2")
    expect send("asha", "MARK NEWS 00:09:00 00:10:01")
      == "ERR range the program ends at 00:10:00:00"
    expect send("asha", "DROP 1") == "OK 1 excerpt in your basket"

    expect send("meera", "BASKET") == "OK 0 excerpts in your basket"
    expect send("meera", "DROP 2") == "ERR missing there's no excerpt 2 in your basket"
    expect send("meera", "CLEAR") == "OK 0 excerpts in your basket"

    restart()
    expect send("asha", "BASKET")
      == "excerpt 2 NEWS 00:09:00:00 00:10:00:00\nOK 1 excerpt in your basket"
    _ = send("asha", "CLEAR")
    expect send("asha", "BASKET") == "OK 0 excerpts in your basket"
  })
}

test "two connections that fill a basket at once can't overfill it" {
  with_server(() => {
    // The longer its setup, the fewer orders of tasks are tried, so this has only what it needs.
    for (connection, name) in [("meera", "meera"), ("asha", "asha"), ("other", "asha")] {
      sign_in(connection, name)
    }

    amend(archive[..2])
    _ = send("asha", "MARK NEWS 00:00:00 00:00:01\n".repeat(99))
    mark = "MARK FILM 00:00:00 00:00:01"
    replies = simulate(only: [], () => race([("asha", mark), ("other", mark)]))
    expect replies.sorted() == [
      "ERR full a basket holds up to 100 excerpts",
      "OK marked excerpt 100 FILM 00:00:00:00 00:00:01:00",
    ]
  })
}

// ## AGAIN

test "after a warning, an order is cancelled and placed again from a sound copy" {
  with_server(() => {
    open_demo_desk()
    sheet = order_as("asha", short_order)
    amend(["DAMAGE B-9 00:01:02 00:01:05"])
    expect send("asha", "CANCEL 1") == "OK order 1 cancelled"
    expect send("asha", "AGAIN 1")
      == "excerpt 1 NEWS-850625 00:00:30:00 00:00:40:00\nOK 1 excerpt in your basket"
    second = order_as("asha", [])
    expect second.contains("\ntape 1 U-102\n  read 1.1 00:01:28:00 00:01:42:00\nexcerpt 1 ")
    expect second.contains("\nOK order 2 ")
    expect send("kiran", "QUEUE") == "job asha 2: 1 tape in 00:02:19 (waiting)\nOK 1 listed"
    expect send("asha", "ORDER 1") == with_warnings(sheet.replace("waiting", "cancelled"), [
      "warning excerpt 1 00:00:32:00 00:00:35:00 has 75 frames now damaged on B-9",
    ])
  })
}

test "AGAIN adds all of an order's excerpts after the basket's, or none if they don't fit" {
  with_server(() => {
    open_demo_desk()
    _ = order_as("asha", long_order)
    _ = send("asha", "MARK NEWS-850625 00:00:00 00:00:01\n".repeat(98))
    basket = send("asha", "BASKET")
    expect refusal("asha", "AGAIN 1") == "full"
    expect send("asha", "BASKET") == basket and basket.ends_with("OK 98 excerpts in your basket")
    _ = send("asha", "DROP 1\nCHECKOUT")
    reply = send("asha", "AGAIN 1")
    expect reply == send("asha", "BASKET") and reply.ends_with("""
      excerpt 98 NEWS-850625 00:00:00:00 00:00:01:00
      excerpt 99 MONSOON-85 00:19:50:00 00:20:10:00
      excerpt 100 MONSOON-85 00:28:50:00 00:29:05:00
      excerpt 101 NEWS-850625 00:00:30:00 00:00:40:00
      OK 100 excerpts in your basket
      """)
    expect refusal("asha", "CONFIRM") == "stale"
  })
}

test "an order with no tapes isn't queued, and can't be repeated past the end of its program" {
  with_server(() => {
    open_demo_desk()
    expect order_as("asha", ["MONSOON-85 00:29:10 00:29:20"]).starts_with("status done\n")
    expect send("kiran", "QUEUE") == "OK 0 listed"
    amend(shortening)
    expect refusal("asha", "AGAIN 1") == "range"
    expect send("asha", "BASKET") == "OK 0 excerpts in your basket"
  })
}

// The long order's second excerpt is now out of range.
test "AGAIN gives the first refusal that MARK would" {
  with_server(() => {
    open_demo_desk()
    _ = order_as("asha", long_order)
    amend(shortening)
    (marked, reason) = each((1, "range"), (99, "range"), (100, "full"))
    _ = send("asha", "MARK NEWS-850625 00:00:00 00:00:01\n".repeat(marked))
    basket = send("asha", "BASKET")
    expect refusal("asha", "AGAIN 1") == reason and send("asha", "BASKET") == basket
  })
}
