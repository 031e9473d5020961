// The orders that TAPE lists for a tape.
import server/scenarios { set_disk_fault, wait, write_bytes }
import /src/main { with_data, with_server }
import ./helpers {
  amend, b9_copy, b9_with_two_jobs, everyone, long_order, open_demo_desk, order_as,
  place_short_orders, quote_as, race, refusal, restart, send, short_jobs, short_order, sign_in,
  three_orders,
}

with scenarios

// The data folder that the desk wrote for `three_orders` before TAPE listed any, less its padding.
const saved_before_tape_listed_orders = embed "saved_before_tape_listed_orders/"

// Records this many more copies on B-9, from 01:00:00 on.
fn crowd_b9(count: Int) {
  for second in 0..count {
    amend(["RECORD MONSOON-85 00:00:00 00:00:01 B-9 01:00:{second.zero_pad(2)}"])
  }
}

test "a tape lists each order that needs it once, in the queue's order, after its damage" {
  with_server(() => {
    _ = three_orders()
    expect send("kiran", "TAPE B-9") == b9_with_two_jobs
    expect send("kiran", "TAPE U-101")
      == "copy MONSOON-85 00:00:00:00 00:20:00:00 on U-101 at 00:01:00:00\nOK 1 listed"
    expect send("asha", "TAPE u-102") == """
      copy NEWS-850625 00:00:00:00 00:10:00:00 on U-102 at 00:01:00:00
      copy MONSOON-85 00:20:00:00 00:29:00:00 on U-102 at 00:15:00:00
      damaged 00:15:02:00 00:15:06:00
      job asha 1: 2 tapes in 00:08:05 (waiting)
      OK 4 listed
      """
    expect send("asha", "TAPE B-7") == """
      copy MONSOON-85 00:19:00:00 00:20:05:00 on B-7 at 00:40:00:00
      job asha 1: 2 tapes in 00:08:05 (waiting)
      OK 2 listed
      """
  })
}

test "a tape lists other people's orders only to an operator" {
  with_server(() => {
    _ = three_orders()
    for (name, number) in [("ravi", 1), ("asha", 2)] {
      expect send(name, "TAPE B-9")
        == "{b9_copy}\njob {name} {number}: 1 tape in 00:02:18 (waiting)\nOK 2 listed"
    }

    sign_in("ash", "ash")
    for name in ["meera", "ash"] { expect send(name, "TAPE B-9") == "{b9_copy}\nOK 1 listed" }
  })
}

test "a tape's orders follow their statuses through a restart, until they're done or cancelled" {
  with_server(() => {
    _ = three_orders()
    _ = send("tara", "TAKE ravi 1")
    restart()
    expect send("kiran", "TAPE B-9")
      == b9_with_two_jobs.replace("(waiting)\njob", "(taken by tara)\njob")
    expect send("ravi", "TAPE B-9")
      == "{b9_copy}\njob ravi 1: 1 tape in 00:02:18 (taken by tara)\nOK 2 listed"
    _ = send("tara", "RELEASE ravi 1")
    expect send("kiran", "TAPE B-9") == b9_with_two_jobs
    _ = send("tara", "TAKE ravi 1\nDONE ravi 1")
    _ = send("asha", "CANCEL 2")
    for name in everyone { expect send(name, "TAPE B-9") == "{b9_copy}\nOK 1 listed" }
  })
}

test "a tape lists an order whose copy was removed, for as long as it has another copy" {
  with_server(() => {
    open_demo_desk()
    _ = order_as("asha", ["MONSOON-85 00:25:00 00:25:10"])
    amend(["UNRECORD U-102 00:15:00"])
    expect send("kiran", "TAPE U-102") == """
      copy NEWS-850625 00:00:00:00 00:10:00:00 on U-102 at 00:01:00:00
      damaged 00:15:02:00 00:15:06:00
      job asha 1: 1 tape in 00:03:15 (waiting)
      OK 3 listed
      """
    amend(["UNRECORD U-102 00:01:00"])
    expect refusal("kiran", "TAPE U-102") == "missing"
  })
}

test "a tape lists the orders that an earlier desk queued" {
  with_data(saved_before_tape_listed_orders, () => {
    for name in ["kiran", "ravi"] { sign_in(name, name) }
    expect send("kiran", "TAPE B-9") == b9_with_two_jobs
    expect send("ravi", "TAPE B-9") == "{b9_copy}\n{short_jobs("ravi", 1, 1)}OK 2 listed"
  })
}

// ## Pages, and the limit of 50

test "a tape's orders are on its last page, as they are when that's asked for" {
  with_server(() => {
    open_demo_desk()
    _ = order_as("asha", short_order)
    crowd_b9(49)
    expect send("kiran", "TAPE B-9").ends_with("(waiting)\nOK 51 listed")
    amend(["RECORD MONSOON-85 00:00:00 00:00:01 B-9 01:00:49"])
    first_page = send("kiran", "TAPE B-9")
    expect first_page.lines().count(line => line.starts_with("copy ")) == 50
    expect first_page.lines()[50..] == ["OK 50 listed, and MORE shows the next"]
    _ = send("tara", "TAKE")
    expect send("kiran", "MORE") == """
      copy MONSOON-85 00:00:00:00 00:00:01:00 on B-9 at 01:00:49:00
      job asha 1: 1 tape in 00:02:18 (taken by tara)
      OK 2 listed
      """
  })
}

test "a tape lists its first 50 orders, and counts the rest" {
  with_server(() => {
    open_demo_desk()
    place_short_orders("asha", 52)
    name = each("kiran", "asha")
    expect send(name, "TAPE B-9")
      == "{b9_copy}\n{short_jobs("asha", 1, 50)}OK 51 listed, 2 jobs left out"
    expect refusal(name, "MORE") == "missing"
    _ = send("asha", "CANCEL 1")
    expect send(name, "TAPE B-9")
      == "{b9_copy}\n{short_jobs("asha", 2, 51)}OK 51 listed, 1 job left out"
    _ = send("asha", "CANCEL 2")
    expect send(name, "TAPE B-9") == "{b9_copy}\n{short_jobs("asha", 3, 52)}OK 51 listed"
  })
}

test "neither another tape's orders nor those that you may not see count toward the 50" {
  with_server(() => {
    open_demo_desk()
    place_short_orders("asha", 52)
    place_short_orders("ravi", 1)
    _ = order_as("asha", long_order)
    expect send("ravi", "TAPE B-9") == "{b9_copy}\n{short_jobs("ravi", 1, 1)}OK 2 listed"
    expect send("meera", "TAPE B-9") == "{b9_copy}\nOK 1 listed"
    expect send("kiran", "TAPE B-9").ends_with("\nOK 51 listed, 3 jobs left out")
    for name in ["asha", "kiran"] {
      expect send(name, "TAPE B-7")
        .ends_with("\njob asha 53: 2 tapes in 00:08:05 (waiting)\nOK 2 listed")
    }
  })
}

// ## Races and a failing disk

test "a tape that's looked up while its orders change shows each as it was before or after" {
  with_server(() => {
    _ = three_orders()
    replies = simulate(only: [], () => race([
      ("kiran", "TAPE B-9"),
      ("tara", "TAKE ravi 1"),
      ("asha", "CANCEL 2"),
    ]))
    possible = ["waiting", "taken by tara"].flat_map(status => {
      first = "{b9_copy}\njob ravi 1: 1 tape in 00:02:18 ({status})\n"
      ["{first}{short_jobs("asha", 2, 2)}OK 3 listed", "{first}OK 2 listed"]
    })

    expect possible.has(replies[0])
    expect send("kiran", "TAPE B-9") == possible[3]
  })
}

test "a tape shows the changes to its orders that are still being saved" {
  with_server(() => {
    open_demo_desk()
    quote_as("asha", short_order)
    set_disk_fault(:slow(2s))
    _ = write_bytes("asha", "CONFIRM\n", 100ms)
    expect send("kiran", "TAPE B-9") == "{b9_copy}\n{short_jobs("asha", 1, 1)}OK 2 listed"
    _ = write_bytes("asha", "CANCEL 1\n", 100ms)
    expect send("kiran", "TAPE B-9") == "{b9_copy}\nOK 1 listed"
  })
}

test "while a status is in doubt, a tape is refused only where it would show one" {
  with_server(() => {
    _ = three_orders()
    unaffected = [
      ("kiran", "TAPE U-101"),
      ("kiran", "TAPE X"),
      ("meera", "TAPE B-9"),
      ("ravi", "TAPE B-7"),
    ]
    replies = unaffected.map(((name, request)) => send(name, request))
    set_disk_fault(:error)
    expect send("ravi", "CANCEL 1")
      == "ERR down the desk can't save now, and it may have been saved"
    for name in ["kiran", "ravi"] {
      expect send(name, "TAPE B-9") == "ERR down the desk can't tell what's saved, so try later"
    }

    expect unaffected.map(((name, request)) => send(name, request)) == replies
  })
}

test "a tape's last page can be asked for again after the disk has failed" {
  with_server(() => {
    _ = three_orders()
    crowd_b9(50)
    set_disk_fault(:error)
    expect refusal("meera", "PROGRAM A 00:00:01 Title") == "down"
    expect send("kiran", "TAPE B-9").ends_with("\nOK 50 listed, and MORE shows the next")
    expect refusal("kiran", "MORE") == "down"
    set_disk_fault(:ok)
    wait(10s)
    expect send("kiran", "MORE").ends_with("\n{short_jobs("asha", 2, 2)}OK 3 listed")
  })
}
