// The tape room's QUEUE, TAKE, DONE and RELEASE.
import server/scenarios { move_clock, set_disk_fault }
import /src/main { with_server }
import ./helpers {
  b9_copy, b9_with_two_jobs, connect, expect_refused, long_job, long_order, open_demo_desk,
  order_as, place_short_orders, race, refusal, restart, send, short_job_done, short_jobs,
  short_order, sign_in, sign_in_again, status_of_first_order, take_short_order, three_orders,
}

with scenarios

test "the queue has everybody's orders as they were confirmed, and only operators see it" {
  with_server(() => {
    for sheet in three_orders() { expect sheet.starts_with("status waiting\n") }
    expect send("kiran", "QUEUE") == """
      job asha 1: 2 tapes in 00:08:05 (waiting)
      job ravi 1: 1 tape in 00:02:18 (waiting)
      job asha 2: 1 tape in 00:02:18 (waiting)
      OK 3 listed
      """
    for name in ["asha", "meera"] {
      expect_refused(name, "denied", ["QUEUE", "TAKE", "DONE asha 1", "RELEASE nobody 9"])
    }

    expect refusal("kiran", "DAMAGE B-9 00:01:02 00:01:05") == "denied"
    expect_refused("kiran", "missing", [
      "ORDER 1", "CANCEL 1", "AGAIN 1", "TAKE asha 3", "TAKE ASHA 1",
    ])
  })
}

test "the queue's order doesn't depend on the clock" {
  with_server(() => {
    open_demo_desk()
    _ = order_as("ravi", short_order)
    move_clock(-1h)
    _ = order_as("asha", short_order)
    expect send("kiran", "QUEUE").starts_with("job ravi 1: ")
  })
}

test "the queue comes a page at a time, and MORE skips and repeats nothing as orders come and go" {
  with_server(() => {
    open_demo_desk()
    place_short_orders("ravi", 50)
    expect send("kiran", "QUEUE") == "{short_jobs("ravi", 1, 50)}OK 50 listed"
    place_short_orders("ravi", 2)
    expect send("kiran", "QUEUE")
      == "{short_jobs("ravi", 1, 50)}OK 50 listed, and MORE shows the next"
    _ = send("ravi", "CANCEL 1\nCANCEL 50\nCANCEL 52")
    place_short_orders("ravi", 1)
    expect send("kiran", "MORE")
      == "{short_jobs("ravi", 51, 51)}{short_jobs("ravi", 53, 53)}OK 2 listed"

    // The list doesn't pass to whoever signs in next, and a refusal doesn't end one's own.
    place_short_orders("ravi", 1)
    expect send("kiran", "QUEUE").ends_with("MORE shows the next")
    _ = send("kiran", "LOGIN ravi-0123456789abcdef")
    expect refusal("kiran", "MORE") == "missing"
    _ = send("ravi", "ORDERS")
    expect refusal("ravi", "QUEUE") == "denied"
    expect send("ravi", "MORE").starts_with("order 4 of ")
  })
}

test "orders are taken, released, done and cancelled, and a restart undoes none of it" {
  with_server(() => {
    sheets = three_orders()
    expect send("kiran", "TAKE") == long_job
    expect refusal("tara", "TAKE asha 1") == "status"
    expect send("tara", "TAKE").ends_with("\nOK job ravi 1: 1 tape in 00:02:18 (taken by tara)")

    restart()
    for request in ["TAKE", "TAKE asha 1"] { expect send("kiran", request) == long_job }
    expect refusal("kiran", "TAKE ravi 1") == "status" and refusal("kiran", "TAKE asha 2") == "full"
    expect send("asha", "ORDER 1") == sheets[0].replace("status waiting", "status taken by kiran")

    expect refusal("asha", "CANCEL 1") == "status" and refusal("tara", "DONE asha 1") == "status"
    expect send("tara", "RELEASE asha 1") == "OK job asha 1: 2 tapes in 00:08:05 (waiting)"
    expect send("tara", "QUEUE").starts_with("job asha 1: 2 tapes in 00:08:05 (waiting)\n")
    expect refusal("kiran", "DONE asha 1") == "status"
    expect send("kiran", "TAKE asha 2").ends_with("(taken by kiran)")
    expect send("kiran", "DONE asha 2") == "OK job asha 2: 1 tape in 00:02:18 (done)"
    expect send("asha", "CANCEL 1") == "OK order 1 cancelled"

    restart()
    expect send("kiran", "QUEUE") == "job ravi 1: 1 tape in 00:02:18 (taken by tara)\nOK 1 listed"
    expect refusal("kiran", "TAKE") == "missing"
    expect_refused("kiran", "status", ["TAKE asha 1", "DONE asha 2", "RELEASE asha 2"])
    expect_refused("asha", "status", ["CANCEL 1", "CANCEL 2"])
    orders = send("asha", "ORDERS")
    expect orders.lines() is [second, first, "OK 2 listed"]
      and second.ends_with("in 00:02:18 (done)")
      and first.ends_with("175 frames unavailable (cancelled)")

    // An operator can't tell which was done and which was cancelled.
    for verb in ["TAKE", "DONE", "RELEASE"] {
      expect send("kiran", "{verb} asha 1") == send("kiran", "{verb} asha 2")
    }
  })
}

test "an order stays queued and taken when its owner and its holder leave the staff" {
  with_server(() => {
    _ = take_short_order()
    scenarios.write_file("staff", "tara 3 tara-0123456789abcdef\n")
    restart(["tara"])
    connect("gone")
    expect refusal("gone", "LOGIN {each("asha", "kiran")}-0123456789abcdef") == "login"
    expect send("tara", "QUEUE") == "job asha 1: 1 tape in 00:02:18 (taken by kiran)\nOK 1 listed"
    expect refusal("tara", "TAKE") == "missing"
    expect send("tara", "RELEASE asha 1").ends_with("(waiting)")
    expect send("tara", "TAKE").ends_with("(taken by tara)")
    expect send("tara", "DONE asha 1") == short_job_done
  })
}

// ## Races

test "when two operators and its owner go for an order at once, just one gets it" {
  with_server(() => {
    open_demo_desk()
    _ = order_as("asha", short_order)
    replies = simulate(only: [], () => race([
      ("kiran", "TAKE"),
      ("tara", "TAKE asha 1"),
      ("asha", "CANCEL 1"),
    ]))
    expect replies.count(reply => reply.starts_with("ERR")) == 2
    winner = replies.find_where(reply => not reply.starts_with("ERR")) else panic("nobody won")
    expect status_of_first_order() == ["taken by kiran", "taken by tara", "cancelled"][winner]
  })
}

test "an operator with two connections still holds just one order" {
  with_server(() => {
    _ = three_orders()
    sign_in("other", "kiran")
    replies = simulate(only: [], () => race([("kiran", "TAKE asha 2"), ("other", "TAKE ravi 1")]))
    expect replies.count(reply => reply.starts_with("ERR full")) == 1
    expect send("tara", "QUEUE").count("(taken by kiran)") == 1
  })
}

test "TAKE says that an order is taken, even if it's released at once" {
  with_server(() => {
    open_demo_desk()
    _ = order_as("asha", long_order)
    replies = simulate(only: [], () => race([("kiran", "TAKE"), ("tara", "RELEASE asha 1")]))
    expect replies[0] == long_job
  })
}

// ## When the disk fails

test "on a full disk, an operator still sees the queue and their order, and nothing changes" {
  with_server(() => {
    _ = three_orders()
    _ = send("kiran", "TAKE")
    queue = send("kiran", "QUEUE")
    set_disk_fault(:full)
    expect_refused("kiran", "down", ["DONE asha 1", "RELEASE asha 1"])
    expect refusal("tara", "TAKE") == "down" and refusal("ravi", "CANCEL 1") == "down"
    expect send("kiran", "QUEUE") == queue and send("kiran", "TAKE") == long_job
    expect send("kiran", "TAPE B-9") == b9_with_two_jobs
  })
}

test "while a status may or may not have been saved, nobody is shown it" {
  with_server(() => {
    _ = three_orders()
    set_disk_fault(:error)
    expect send("kiran", "TAKE") == "ERR down the desk can't save now, and it may have been saved"
    for name in ["kiran", "tara"] {
      expect_refused(name, "down", ["QUEUE", "TAKE", "TAKE asha 1"])
    }

    expect_refused("asha", "denied", ["QUEUE", "TAKE", "DONE asha 1", "RELEASE asha 1"])
  })
}

test "whatever fails while an order is fought over, it's with one operator or cancelled" {
  with_server(() => {
    open_demo_desk()
    _ = order_as("asha", short_order)
    replies = simulate(() => race([("kiran", "TAKE"), ("tara", "TAKE"), ("asha", "CANCEL 1")]))

    sign_in_again()
    status = status_of_first_order()
    for at, won in ["taken by kiran", "taken by tara", "cancelled"] {
      if replies[at].contains("OK ") { expect status == won }
      if replies[at].ends_with("nothing was saved") { expect status != won }
    }

    expect send("kiran", "QUEUE")
      == if status == "cancelled" {
        "OK 0 listed"
      } else {
        "job asha 1: 1 tape in 00:02:18 ({status})\nOK 1 listed"
      }

    for name in ["kiran", "asha"] {
      expect send(name, "TAPE B-9")
        == if status == "cancelled" {
          "{b9_copy}\nOK 1 listed"
        } else {
          "{b9_copy}\njob asha 1: 1 tape in 00:02:18 ({status})\nOK 2 listed"
        }
    }
  })
}

test "whatever fails while an order is finished and released, it's done for good or still queued" {
  with_server(() => {
    _ = take_short_order()
    replies = simulate(() => race([("kiran", "DONE asha 1"), ("tara", "RELEASE asha 1")]))

    sign_in_again()
    status = status_of_first_order()
    for at, won in ["done", "waiting"] {
      if replies[at].starts_with("OK ") { expect status == won }

      // A refusal mustn't rest on a change that was then lost.
      if replies[1 - at].starts_with("ERR status") { expect status == won }
    }

    expect send("kiran", "QUEUE")
      == if status == "done" {
        "OK 0 listed"
      } else {
        "job asha 1: 1 tape in 00:02:18 ({status})\nOK 1 listed"
      }
  })
}
