// CONFIRM, and what a researcher can then do with an order.
import server/scenarios { close, set_disk_fault, wait, write_bytes }
import /src/main { with_server }
import ./helpers {
  amend, archive, mark_as, open_demo_desk, open_desk, order_as, place_short_orders, quote_as, race,
  refusal, restart, send, short_order, sign_in, sign_in_again, with_warnings,
}

with scenarios

test "an order lists each tape once, and how to reassemble each excerpt" {
  with_server(() => {
    open_desk(archive + ["DAMAGE U-2 00:15:04 00:15:05"])
    mark_as("asha", [
      "FILM 00:19:50 00:20:10",
      "NEWS 00:00:30 00:00:40",
      "FILM 00:20:08 00:20:20",
      "FILM 00:28:58 00:29:05",
    ])
    expect send("asha", "CHECKOUT 1").contains("OK quote: 4 excerpts from 2 tapes in 00:07:02,")
    sheet = send("asha", "CONFIRM")
    (lines, summary) = sheet.cut_text("\nOK ")
    expect lines == """
      status waiting
      tape 1 U-1
        read 1.1 00:20:49:00 00:21:00:00
      tape 2 U-2
        read 2.1 00:01:29:00 00:01:41:00
        read 2.2 00:15:00:00 00:15:21:00
        read 2.3 00:23:57:00 00:24:00:00
      excerpt 1 FILM 00:19:50:00 00:20:10:00 with margins 00:19:49:00 00:20:11:00
        sound 00:19:49:00 00:20:00:00 from read 1.1 at +00:00:00:00
        sound 00:20:00:00 00:20:04:00 from read 2.2 at +00:00:00:00
        damaged 00:20:04:00 00:20:05:00 from read 2.2 at +00:00:04:00
        sound 00:20:05:00 00:20:11:00 from read 2.2 at +00:00:05:00
      excerpt 2 NEWS 00:00:30:00 00:00:40:00 with margins 00:00:29:00 00:00:41:00
        sound 00:00:29:00 00:00:41:00 from read 2.1 at +00:00:00:00
      excerpt 3 FILM 00:20:08:00 00:20:20:00 with margins 00:20:07:00 00:20:21:00
        sound 00:20:07:00 00:20:21:00 from read 2.2 at +00:00:07:00
      excerpt 4 FILM 00:28:58:00 00:29:05:00 with margins 00:28:57:00 00:29:06:00
        sound 00:28:57:00 00:29:00:00 from read 2.3 at +00:00:00:00
        unavailable 00:29:00:00 00:29:06:00
      """
    expect summary is some(text)
      and text.starts_with("order 1 of ")
      and text.contains("in 00:07:02,")
    expect send("asha", "BASKET") == "OK 0 excerpts in your basket"
    expect send("asha", "CONFIRM").starts_with("ERR missing")

    // It's hers alone, and neither a change to the archive nor a power failure alters it.
    expect send("meera", "ORDER 1") == "ERR missing you have no order 1"
    expect send("meera", "ORDERS") == "OK 0 listed"
    expect send("meera", "UNRECORD U-1 00:01:00") == "OK removed the copy"
    restart()
    expect send("asha", "ORDER 1") == with_warnings(sheet, [
      "warning excerpt 1 00:19:49:00 00:20:00:00 has 275 frames now misplaced on U-1",
    ])
  })
}

test "a new order is waiting, unless it has no tapes" {
  with_server(() => {
    open_demo_desk()
    (excerpt, status) = each((short_order[0], "waiting"), ("MONSOON-85 00:29:10 00:29:20", "done"))
    sheet = order_as("asha", [excerpt])
    expect sheet.starts_with("status {status}\n") and send("asha", "ORDER 1") == sheet
    expect send("asha", "ORDERS") == "{sheet.cut_text("\nOK ").1 else ""} ({status})\nOK 1 listed"
  })
}

test "orders are listed latest first, a page at a time" {
  with_server(() => {
    open_demo_desk()
    place_short_orders("asha", 50)
    expect send("asha", "ORDERS").ends_with("\nOK 50 listed")
    place_short_orders("asha", 1)
    lines = send("asha", "ORDERS").lines().map(line => Text(line))
    for back in 0..50 { expect lines[back].starts_with("order {51 - back} of ") }
    expect lines[50..] == ["OK 50 listed, and MORE shows the next"]

    // A new order doesn't move the next page.
    place_short_orders("asha", 1)
    rest = send("asha", "MORE")
    expect rest.starts_with("order 1 of ") and rest.ends_with("\nOK 1 listed")
  })
}

test "only its owner cancels an order, and only once, and it keeps its lines and gets warnings" {
  with_server(() => {
    open_demo_desk()
    sheet = order_as("asha", short_order)
    expect refusal("meera", "CANCEL 1") == "missing" and refusal("asha", "CANCEL 2") == "missing"
    expect send("asha", "CANCEL 1") == "OK order 1 cancelled"
    expect send("asha", "CANCEL 1") == "ERR status order 1 is cancelled"
    amend(["DAMAGE B-9 00:01:02 00:01:05"])
    expect send("asha", "ORDER 1") == with_warnings(sheet.replace("waiting", "cancelled"), [
      "warning excerpt 1 00:00:32:00 00:00:35:00 has 75 frames now damaged on B-9",
    ])
  })
}

// ## Races

test "damage that's marked during a CONFIRM comes either before the order or after it" {
  with_server(() => {
    open_desk(archive)
    quote_as("asha", ["NEWS 00:00:30 00:00:40"])
    replies = simulate(only: [], () => race([
      ("asha", "CONFIRM"),
      ("meera", "DAMAGE U-2 00:01:35 00:01:36"),
    ]))
    expect replies[1] == "OK U-2 has 1 damaged stretch"
    confirmed = replies[0]
    if confirmed.starts_with("ERR stale") {
      expect send("asha", "CHECKOUT").contains("25 frames damaged")
    } else {
      warned = send("asha", "ORDER 1")
      amend(["REPAIR U-2 00:01:35 00:01:36"])
      issued = send("asha", "ORDER 1")
      expect not issued.contains("damaged")
        and warned == with_warnings(issued, [
          "warning excerpt 1 00:00:35:00 00:00:36:00 has 25 frames now damaged on U-2",
        ])

      // The mark may have been saved by the time that the order was printed.
      expect confirmed == issued or confirmed == warned
    }
  })
}

test "when two connections confirm one basket at once, there's one order" {
  with_server(() => {
    open_desk(archive)
    mark_as("asha", ["NEWS 00:00:30 00:00:40"])
    sign_in("other", "asha")
    for connection in ["asha", "other"] { _ = send(connection, "CHECKOUT") }
    replies = simulate(only: [], () => race([("asha", "CONFIRM"), ("other", "CONFIRM")]))
    expect replies.count(reply => reply.starts_with("ERR stale")) == 1
    expect send("asha", "ORDERS").ends_with("OK 1 listed")
  })
}

test "CONFIRM says that an order is waiting, even if it's taken at once" {
  with_server(() => {
    open_demo_desk()
    quote_as("asha", short_order)
    replies = simulate(only: [], () => race([("asha", "CONFIRM"), ("kiran", "TAKE")]))
    expect replies[0].starts_with("status waiting\n")
  })
}

// ## When a reply is lost or the disk fails

test "whatever fails, a basket becomes one order or stays whole, and a confirmed order is kept" {
  with_server(() => {
    open_desk(archive)
    quote_as("asha", ["NEWS 00:00:30 00:00:40"])
    reply = simulate(() => send("asha", "CONFIRM"))

    sign_in_again()
    basket = send("asha", "BASKET")
    orders = send("asha", "ORDERS")
    was_ordered = basket == "OK 0 excerpts in your basket" and orders.ends_with("OK 1 listed")
    was_dropped = basket.ends_with("OK 1 excerpt in your basket") and orders == "OK 0 listed"
    expect was_ordered or was_dropped
    expect send("kiran", "QUEUE").ends_with(if was_ordered { "OK 1 listed" } else { "OK 0 listed" })
    if reply.contains("OK order") { expect send("asha", "ORDER 1") == reply }
    if reply.ends_with("nothing was saved") { expect was_dropped }
  })
}

test "someone who loses the reply to CONFIRM finds the order, even if it's still being saved" {
  with_server(() => {
    open_desk(archive)
    quote_as("asha", ["NEWS 00:00:30 00:00:40"])
    set_disk_fault(:slow(2s))
    _ = write_bytes("asha", "CONFIRM\n", 100ms)
    close("asha")

    sign_in("later", "asha")
    expect send("later", "ORDERS").ends_with("OK 1 listed")
    expect send("later", "BASKET") == "OK 0 excerpts in your basket"
  })
}

test "what a researcher is told after a lost reply doesn't change once the disk catches up" {
  with_server(() => {
    open_desk(archive)
    mark_as("asha", ["NEWS 00:00:30 00:00:40"])
    sign_in("other", "asha")
    _ = send("asha", "CHECKOUT")
    set_disk_fault(:slow(2s))
    change = each("MARK FILM 00:00:00 00:00:01", "DROP 1", "CLEAR", "CONFIRM")
    _ = write_bytes("asha", "{change}\n", 100ms)
    close("asha")

    question = each("BASKET", "CHECKOUT", "ORDERS", "ORDER 1")
    early = send("other", question)
    wait(5s)
    expect send("other", question) == early
  })
}

test "a full disk doesn't stop anyone from reading" {
  with_server(() => {
    open_desk(archive)
    mark_as("asha", ["NEWS 00:00:30 00:00:40"])
    _ = send("asha", "CHECKOUT\nCONFIRM\nMARK FILM 00:00:00 00:00:01")
    questions = ["FIND", "BASKET", "ORDERS", "ORDER 1", "CHECKOUT"]
    answers = questions.map(question => send("asha", question))
    set_disk_fault(:full)
    expect send("asha", "CONFIRM") == "ERR down the desk can't save now, and nothing was saved"
    expect questions.map(question => send("asha", question)) == answers
  })
}

test "while an order may or may not have been saved, the desk says that it can't tell" {
  with_server(() => {
    open_desk(archive)
    quote_as("asha", ["NEWS 00:00:30 00:00:40"])
    set_disk_fault(:error)
    expect send("asha", "CONFIRM") == "ERR down the desk can't save now, and it may have been saved"
    for question in ["BASKET", "CHECKOUT", "ORDERS", "ORDER 1"] {
      expect send("asha", question) == "ERR down the desk can't tell what's saved, so try later"
    }

    expect send("asha", "FIND").ends_with("OK 2 listed")
  })
}

test "a request that's refused while the disk fails can be made again afterward" {
  with_server(() => {
    open_demo_desk()
    place_short_orders("asha", 51)
    quote_as("asha", short_order)
    _ = send("asha", "ORDERS")
    set_disk_fault(:error)
    expect send("meera", "PROGRAM A 00:00:01 Title").starts_with("ERR down")
    request = each("MORE", "CONFIRM", "CHECKOUT", "DROP 1")
    expect send("asha", request).starts_with("ERR down")
    set_disk_fault(:ok)
    wait(10s)
    expect send("asha", request).lines().any(line => line.starts_with("OK "))
  })
}
