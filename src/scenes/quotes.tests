// What CHECKOUT quotes, and how long a quote lasts.
import server/scenarios
import /src/main { with_server }
import ./helpers {
  amend, archive, mark_as, open_demo_desk, open_desk, order_as, quote_as, send, short_order,
}

with scenarios

// ## A quote's frames and its time

test "a quote has margins, a time, and whatever is damaged or unavailable" {
  with_server(() => {
    open_desk(archive + ["DAMAGE U-1 00:01:05 00:01:06"])
    mark_as("asha", ["FILM 00:00:01 00:00:10", "FILM 00:28:50 00:30:00"])
    expect send("asha", "CHECKOUT") == """
      excerpt 1 FILM 00:00:01:00 00:00:10:00 with margins 00:00:00:00 00:00:12:00
        damaged 00:00:05:00 00:00:06:00
      excerpt 2 FILM 00:28:50:00 00:30:00:00 with margins 00:28:48:00 00:30:00:00
        unavailable 00:29:00:00 00:30:00:00
      OK quote: 2 excerpts from 2 tapes in 00:05:40, 25 frames damaged, 1,500 frames unavailable. CONFIRM orders it
      """
    expect send("meera", "CHECKOUT") == "ERR missing your basket is empty"
  })
}

test "damage counts wherever it reaches into a copy, and not where it only touches one" {
  with_server(() => {
    (stretch, ending) = each(
      ("00:00:50 00:01:10", ", 250 frames damaged."),
      ("00:01:19:24 00:02:00", ", 1 frame damaged."),
      ("00:00:00 00:02:00", ", 500 frames damaged."),
      ("00:00:50 00:01:00", " in 00:02:24."),
      ("00:01:20 00:02:00", " in 00:02:24."),
    )
    open_desk([
      "PROGRAM A 00:00:20 Title",
      "RECORD A 00:00:00 00:00:20 T 00:01:00",
      "DAMAGE T {stretch}",
    ])
    mark_as("asha", ["A 00:00:00 00:00:20"])
    expect send("asha", "CHECKOUT").ends_with("{ending} CONFIRM orders it")
  })
}

test "the longest margin stops at the program's ends, and a repeated excerpt is read once" {
  with_server(() => {
    open_demo_desk()
    mark_as("asha", short_order + short_order)
    expect send("asha", "CHECKOUT 86400") == """
      excerpt 1 NEWS-850625 00:00:30:00 00:00:40:00 with margins 00:00:00:00 00:10:00:00
      excerpt 2 NEWS-850625 00:00:30:00 00:00:40:00 with margins 00:00:00:00 00:10:00:00
      OK quote: 2 excerpts from 1 tape in 00:12:17. CONFIRM orders it
      """
    expect send("asha", "CONFIRM").cut_text("\nexcerpt").0
      == "status waiting\ntape 1 B-9\n  read 1.1 00:00:30:00 00:10:30:00"
  })
}

test "an excerpt that's now past the end of its program is reported as unavailable" {
  with_server(() => {
    open_desk(archive)
    mark_as("asha", ["FILM 00:29:30 00:29:40"])
    expect send("meera", "PROGRAM FILM 00:29:00 Monsoon") == "OK corrected FILM"
    expect send("asha", "CHECKOUT").contains("\n  unavailable 00:29:28:00 00:29:40:00\n")
  })
}

// ## Which tapes are read

test "a sound copy is preferred to a damaged one, even if that takes another tape" {
  with_server(() => {
    open_desk(archive + ["RECORD NEWS 00:00:05 00:00:06 B-9 00:00:00"])
    mark_as("asha", ["NEWS 00:00:00 00:00:10"])
    expect send("asha", "CHECKOUT 0").ends_with("from 1 tape in 00:02:14. CONFIRM orders it")
    _ = send("meera", "DAMAGE U-2 00:01:05:24 00:01:06:00")
    expect send("asha", "CHECKOUT 0").ends_with("from 2 tapes in 00:04:15. CONFIRM orders it")
  })
}

test "a copy that's never read doesn't make an order slower" {
  with_server(() => {
    open_desk([
      "PROGRAM P 00:01:00 p",
      "PROGRAM Q 00:01:00 q",
      "PROGRAM R 00:01:00 r",
      "RECORD P 00:00:00 00:01:00 NEAR 00:00:00",
      "RECORD P 00:00:00 00:01:00 FAR 02:00:00",
      "RECORD Q 00:00:00 00:01:00 X 00:00:00",
      "RECORD R 00:00:00 00:01:00 X 00:01:00",
    ])
    mark_as("asha", ["P 00:00:00 00:01:00", "Q 00:00:00 00:01:00", "R 00:00:00 00:01:00"])
    quote = send("asha", "CHECKOUT")
    expect quote.ends_with("\nOK quote: 3 excerpts from 2 tapes in 00:07:05. CONFIRM orders it")
    amend(["RECORD Q 00:00:00 00:01:00 NEAR 02:30:00"])
    expect send("asha", "CHECKOUT") == quote
    expect send("asha", "CONFIRM").cut_text("\nexcerpt").0 == """
      status waiting
      tape 1 NEAR
        read 1.1 00:00:00:00 00:01:00:00
      tape 2 X
        read 2.1 00:00:00:00 00:02:00:00
      """
  })
}

test "of two equal tapes, the same one is read, whichever was recorded first" {
  with_server(() => {
    open_desk(["PROGRAM P 00:01:00 p"])
    for tape in each(["A", "B"], ["B", "A"]) {
      amend(["RECORD P 00:00:00 00:01:00 {tape} 00:10:00"])
    }

    sheet = order_as("asha", ["P 00:00:00 00:01:00"])
    expect sheet.ends_with(": 1 excerpt from 1 tape in 00:03:32")
    expect sheet.cut_text("\nexcerpt").0
      == "status waiting\ntape 1 A\n  read 1.1 00:10:00:00 00:11:00:00"
  })
}

test "excerpts that touch are spliced as one, so one may have a splice that it wouldn't alone" {
  with_server(() => {
    open_desk([
      "PROGRAM P 00:01:00 p",
      "RECORD P 00:00:00 00:00:40 A 00:00:00",
      "RECORD P 00:00:20 00:01:00 B 00:00:00",
    ])
    sheet = order_as("asha", ["P 00:00:00 00:00:30", "P 00:00:30 00:01:00"], "CHECKOUT 0")
    expect sheet.ends_with(": 2 excerpts from 2 tapes in 00:05:03")
    expect sheet.cut_text("\nOK ").0 == """
      status waiting
      tape 1 A
        read 1.1 00:00:00:00 00:00:40:00
      tape 2 B
        read 2.1 00:00:20:00 00:00:40:00
      excerpt 1 P 00:00:00:00 00:00:30:00 with margins 00:00:00:00 00:00:30:00
        sound 00:00:00:00 00:00:30:00 from read 1.1 at +00:00:00:00
      excerpt 2 P 00:00:30:00 00:01:00:00 with margins 00:00:30:00 00:01:00:00
        sound 00:00:30:00 00:00:40:00 from read 1.1 at +00:00:30:00
        sound 00:00:40:00 00:01:00:00 from read 2.1 at +00:00:00:00
      """
  })
}

// ## When a quote goes stale

test "a quote goes stale when its basket changes, or its program's length, copies or damage" {
  with_server(() => {
    open_desk(archive + ["PROGRAM NEWS 00:11:00 The news", "DAMAGE U-2 00:01:35 00:01:36"])
    quote_as("asha", ["NEWS 00:00:30 00:00:40", "NEWS 00:10:50 00:11:00"])
    (connection, change) = each(
      ("asha", "MARK NEWS 00:01:00 00:01:10"),
      ("asha", "DROP 1"),
      ("asha", "CLEAR"),
      ("meera", "PROGRAM NEWS 00:10:00 The news"),
      ("meera", "PROGRAM NEWS 00:12:00 The news"),
      ("meera", "RECORD NEWS 00:10:00 00:11:00 B-9 00:00:00"),
      ("meera", "UNRECORD U-2 00:01:00"),
      ("meera", "DAMAGE U-2 00:01:41:24 00:01:42:00"),
      ("meera", "REPAIR U-2 00:01:35:00 00:01:35:01"),
    )
    expect send(connection, change).starts_with("OK")
    expect send("asha", "CONFIRM").starts_with("ERR stale")
    expect send("asha", "ORDERS") == "OK 0 listed"
  })
}

test "a quote outlasts a change that leaves its frames alone" {
  with_server(() => {
    open_desk(archive)
    quote_as("asha", ["NEWS 00:00:30 00:00:40"])
    change = each(
      "PROGRAM NEWS 00:10:00 A better title",
      "SHOT NEWS 00:00:30 00:00:40 Sea",
      "PROGRAM FILM 00:29:00 Monsoon in Bombay",
      "UNRECORD U-2 00:15:00",
      "DAMAGE U-2 00:11:00 00:11:01",
      "MARK NEWS 00:00:00 00:00:10",
    )
    expect send("meera", change).starts_with("OK")
    expect send("asha", "CONFIRM").contains("OK order 1 ")
  })
}

test "a quote outlasts damage to another program, but not another sign-in" {
  with_server(() => {
    open_desk(archive)
    quote_as("asha", ["NEWS 00:00:30 00:00:40"])
    expect send("meera", "DAMAGE U-2 00:15:00 00:16:00").starts_with("OK")
    expect send("asha", "CONFIRM").contains("OK order 1 ")

    _ = send("asha", "MARK NEWS 00:00:30 00:00:40\nCHECKOUT\nLOGIN ravi-0123456789abcdef")
    expect send("asha", "MARK NEWS 00:00:30 00:00:40").starts_with("OK marked excerpt 1")
    expect send("asha", "CONFIRM").starts_with("ERR missing")
  })
}
