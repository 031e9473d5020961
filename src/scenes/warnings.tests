// The warnings that an order's owner and its operator get when the catalog changes.
import server/scenarios { set_disk_fault, write_bytes }
import /src/main { with_data, with_server }
import ./helpers {
  amend, archive, b9_copy, long_job, long_order, open_demo_desk, open_desk, order_as, race, refusal,
  restart, send, short_job_done, short_order, sign_in, status_of_first_order, take_short_order,
  three_orders, warnings_of, with_warnings,
}

with scenarios

const b9_damage = "B-9 00:01:00 00:01:05"

const now_damaged = "warning excerpt 1 00:00:30:00 00:00:35:00 has 125 frames now damaged on B-9"

const was_damaged =
  "warning excerpt 1 00:00:30:00 00:00:35:00 had 125 frames damaged on B-9 when captured"

const damaged_job_done = """
  warning read 1.1 00:01:00:00 00:01:05:00 has 125 frames now damaged
  OK job asha 1: 1 tape in 00:02:18 (done)
  """

// What the desk wrote, before it kept warnings, for a short order that was done with `b9_damage`.
const saved_before_warnings_were_kept = embed "saved_before_warnings_were_kept/"

// ## Damage, as an order's owner is told

test "an order warns of damage that's marked later, for as long as it's marked" {
  with_server(() => {
    open_demo_desk()
    sheet = order_as("asha", short_order)
    expect sheet.starts_with(
      "status waiting\ntape 1 B-9\n  read 1.1 00:00:58:00 00:01:12:00\nexcerpt 1 "
    )
    orders = send("asha", "ORDERS")
    amend(["DAMAGE B-9 00:01:02 00:01:05"])
    warned = with_warnings(sheet, [
      "warning excerpt 1 00:00:32:00 00:00:35:00 has 75 frames now damaged on B-9",
    ])
    expect send("asha", "ORDER 1") == warned

    restart()
    expect send("asha", "ORDER 1") == warned
    expect send("asha", "ORDERS") == orders

    amend(["DAMAGE B-9 00:01:11:24 00:01:20"])
    expect send("asha", "ORDER 1") == with_warnings(sheet, [
      "warning excerpt 1 00:00:32:00 00:00:42:00 has 76 frames now damaged on B-9",
    ])
    amend(["REPAIR B-9 00:01:00 00:01:10"])
    last_frame = "warning excerpt 1 00:00:41:24 00:00:42:00 has 1 frame now damaged on B-9"
    expect send("asha", "ORDER 1") == with_warnings(sheet, [last_frame])
    amend(["UNRECORD B-9 00:00:30"])
    expect send("asha", "ORDER 1") == with_warnings(sheet, [
      last_frame,
      "warning excerpt 1 00:00:28:00 00:00:42:00 has 350 frames now misplaced on B-9",
    ])
  })
}

test "an order warns only of frames that it calls sound, and only where it reads them" {
  with_server(() => {
    open_demo_desk()
    sheet = order_as("asha", long_order)
    expect sheet.contains("\n  damaged ") and not sheet.contains("warning")
    expect send("asha", "ORDER 1") == sheet
    amend([
      "DAMAGE U-102 00:15:00 00:15:08",
      "DAMAGE B-7 00:41:04 00:41:05",
      "DAMAGE U-102 00:01:42 00:01:50",
      "DAMAGE B-9 00:01:00 00:01:10",
    ])
    expect send("asha", "ORDER 1") == with_warnings(sheet, [
      "warning excerpt 1 00:20:04:00 00:20:05:00 has 25 frames now damaged on B-7",
      "warning excerpt 1 00:20:06:00 00:20:08:00 has 50 frames now damaged on U-102",
    ])
    amend(["REPAIR B-7 00:00:00 01:00:00", "REPAIR U-102 00:00:00 01:00:00"])
    expect send("asha", "ORDER 1") == sheet
  })
}

test "excerpts that share a frame are each warned of it" {
  with_server(() => {
    open_demo_desk()
    sheet = order_as("asha", short_order + ["NEWS-850625 00:00:34 00:00:50"], "CHECKOUT 0")
    amend(["DAMAGE B-9 00:01:02 00:01:05"])
    expect send("asha", "ORDER 1") == with_warnings(sheet, [
      "warning excerpt 1 00:00:32:00 00:00:35:00 has 75 frames now damaged on B-9",
      "warning excerpt 2 00:00:34:00 00:00:35:00 has 25 frames now damaged on B-9",
    ])
  })
}

// The excerpt begins on Z, and A has the rest of it in two copies, the later one first.
test "a warning has the excerpt's own number, and follows the tape list and not the parts" {
  with_server(() => {
    open_desk([
      "PROGRAM P 00:03:00 Title",
      "RECORD P 00:00:00 00:01:00 Z 00:00:00",
      "RECORD P 00:01:00 00:02:00 A 00:01:00",
      "RECORD P 00:02:00 00:03:00 A 00:00:00",
    ])
    sheet = order_as("asha", ["P 00:00:00 00:00:01", "P 00:00:00 00:03:00"], "DROP 1\nCHECKOUT")
    amend(["DAMAGE Z 00:00:00 00:00:01", "DAMAGE A 00:00:30 00:01:30"])
    expect send("asha", "ORDER 1") == with_warnings(sheet, [
      "warning excerpt 2 00:01:00:00 00:03:00:00 has 1,500 frames now damaged on A",
      "warning excerpt 2 00:00:00:00 00:00:01:00 has 25 frames now damaged on Z",
    ])
  })
}

test "ORDER warns of a mark that's still being saved" {
  with_server(() => {
    open_desk(archive)
    sheet = order_as("asha", ["NEWS 00:00:30 00:00:40"])
    set_disk_fault(:slow(2s))
    _ = write_bytes("meera", "DAMAGE U-2 00:01:35 00:01:36\n", 100ms)
    expect send("asha", "ORDER 1") == with_warnings(sheet, [
      "warning excerpt 1 00:00:35:00 00:00:36:00 has 25 frames now damaged on U-2",
    ])
  })
}

// ## Damage, as an operator is told

test "an operator is warned of each read's sound frames that are now damaged, once each" {
  with_server(() => {
    open_demo_desk()
    _ = order_as("asha", short_order + ["NEWS-850625 00:00:34 00:00:50"], "CHECKOUT 0")
    _ = order_as("ravi", long_order)
    amend([
      "DAMAGE B-9 00:01:02 00:01:05",
      "DAMAGE B-9 00:01:19:24 00:01:30",
      "DAMAGE U-102 00:15:00 00:15:08",
    ])
    expect warnings_of("kiran", "TAKE")
      == ["warning read 1.1 00:01:02:00 00:01:20:00 has 76 frames now damaged"]
    expect warnings_of("tara", "TAKE")
      == ["warning read 2.2 00:15:06:00 00:15:08:00 has 50 frames now damaged"]
    amend(["REPAIR B-9 00:01:00 00:01:10"])
    expect warnings_of("kiran", "TAKE")
      == ["warning read 1.1 00:01:19:24 00:01:20:00 has 1 frame now damaged"]
  })
}

test "an operator is shown the changes that are still being saved" {
  with_server(() => {
    _ = three_orders()
    _ = send("kiran", "TAKE")
    set_disk_fault(:slow(2s))
    _ = write_bytes("meera", "DAMAGE B-7 00:41:04 00:41:05\n", 100ms)
    expect send("kiran", "TAKE") == with_warnings(long_job, [
      "warning read 1.1 00:41:04:00 00:41:05:00 has 25 frames now damaged",
    ])
    _ = write_bytes("ravi", "CANCEL 1\n", 100ms)
    expect not send("kiran", "QUEUE").contains("ravi")
  })
}

// ## Copies that move

test "frames are misplaced while the catalog lacks them where the order reads them" {
  with_server(() => {
    open_demo_desk()
    sheet = order_as("asha", short_order)
    job = send("kiran", "TAKE")
    changes: List<List<Str>> = [
      ["UNRECORD B-9 00:00:30"],
      ["RECORD MONSOON-85 00:00:00 00:10:00 B-9 00:00:30"],
      ["UNRECORD B-9 00:00:30", "RECORD NEWS-850625 00:00:00 00:10:00 B-9 00:00:30:01"],
    ]
    for change in changes {
      amend(change)
      expect send("asha", "ORDER 1") == with_warnings(sheet.replace("waiting", "taken by kiran"), [
        "warning excerpt 1 00:00:28:00 00:00:42:00 has 350 frames now misplaced on B-9",
      ])
      expect send("kiran", "TAKE") == with_warnings(job, [
        "warning read 1.1 00:00:58:00 00:01:12:00 has 350 frames now misplaced",
      ])
    }

    amend(["UNRECORD B-9 00:00:30:01", "RECORD NEWS-850625 00:00:00 00:10:00 B-9 00:00:30"])
    expect send("kiran", "TAKE") == job
    _ = send("kiran", "RELEASE asha 1")
    expect send("asha", "ORDER 1") == sheet
  })
}

test "a gap between two new copies is misplaced, and a frame may be damaged as well" {
  with_server(() => {
    open_demo_desk()
    sheet = order_as("asha", short_order)
    amend([
      "UNRECORD B-9 00:00:30",
      "RECORD NEWS-850625 00:00:00 00:00:33 B-9 00:00:30",
      "RECORD NEWS-850625 00:00:35 00:10:00 B-9 00:01:05",
      "DAMAGE B-9 00:01:04 00:01:07",
    ])
    expect send("asha", "ORDER 1") == with_warnings(sheet, [
      "warning excerpt 1 00:00:34:00 00:00:37:00 has 75 frames now damaged on B-9",
      "warning excerpt 1 00:00:33:00 00:00:35:00 has 50 frames now misplaced on B-9",
    ])
    expect warnings_of("kiran", "TAKE") == [
      "warning read 1.1 00:01:04:00 00:01:07:00 has 75 frames now damaged",
      "warning read 1.1 00:01:03:00 00:01:05:00 has 50 frames now misplaced",
    ]
  })
}

// ## The warnings that an order had when it was captured

test "a capture that was damaged is warned of at DONE, and for good, despite a repair" {
  with_server(() => {
    sheet = take_short_order()
    amend(["DAMAGE {b9_damage}"])
    expect send("kiran", "DONE asha 1") == damaged_job_done
    expect send("asha", "ORDER 1") == with_warnings(sheet, [was_damaged, now_damaged])
    amend(["REPAIR {b9_damage}"])
    expect send("asha", "ORDER 1") == with_warnings(sheet, [was_damaged])
    restart()
    expect send("asha", "ORDER 1") == with_warnings(sheet, [was_damaged])
  })
}

test "a capture that was misplaced is warned of for good, though its copy is entered again" {
  with_server(() => {
    open_demo_desk()
    _ = order_as("asha", long_order)
    amend(["UNRECORD U-102 00:15:00"])
    for request in ["TAKE", "DONE asha 1"] {
      expect warnings_of("kiran", request) == [
        "warning read 2.2 00:15:05:00 00:15:12:00 has 175 frames now misplaced",
        "warning read 2.3 00:23:48:00 00:24:00:00 has 300 frames now misplaced",
      ]
    }

    amend(["RECORD MONSOON-85 00:20:00 00:29:00 U-102 00:15:00"])
    expect warnings_of("asha", "ORDER 1") == [
      "warning excerpt 1 00:20:05:00 00:20:12:00 had 175 frames misplaced on U-102 when captured",
      "warning excerpt 2 00:28:48:00 00:29:00:00 had 300 frames misplaced on U-102 when captured",
    ]
  })
}

test "an order keeps both kinds of warning, and a tape's marks outlast its copies" {
  with_server(() => {
    _ = take_short_order()
    amend(["DAMAGE {b9_damage}", "UNRECORD B-9 00:00:30"])
    expect send("kiran", "RELEASE asha 1") == "OK job asha 1: 1 tape in 00:02:18 (waiting)"
    _ = send("tara", "TAKE")
    expect send("tara", "DONE asha 1") == """
      warning read 1.1 00:01:00:00 00:01:05:00 has 125 frames now damaged
      warning read 1.1 00:00:58:00 00:01:12:00 has 350 frames now misplaced
      OK job asha 1: 1 tape in 00:02:18 (done)
      """

    expect refusal("meera", "REPAIR {b9_damage}") == "missing"
    amend(["RECORD NEWS-850625 00:00:00 00:10:00 B-9 00:00:30"])
    expect send("meera", "TAPE B-9") == "{b9_copy}\ndamaged 00:01:00:00 00:01:05:00\nOK 2 listed"
    expect warnings_of("asha", "ORDER 1") == [
      was_damaged,
      "warning excerpt 1 00:00:28:00 00:00:42:00 had 350 frames misplaced on B-9 when captured",
      now_damaged,
    ]

    _ = send("asha", "AGAIN 1")
    second = order_as("asha", [])
    expect second.starts_with("status waiting\ntape 1 U-102\n")
    expect second.ends_with(": 1 excerpt from 1 tape in 00:02:19")
    expect send("asha", "ORDER 2") == second and not second.contains("warning")
  })
}

test "a mark that's repaired before a capture, or made after it, isn't kept" {
  with_server(() => {
    sheet = take_short_order()
    amend(["DAMAGE {b9_damage}", "REPAIR {b9_damage}"])
    expect send("kiran", "DONE asha 1") == short_job_done
    amend(["DAMAGE {b9_damage}"])
    expect send("asha", "ORDER 1") == with_warnings(sheet, [now_damaged])
    amend(["REPAIR {b9_damage}"])
    expect send("asha", "ORDER 1") == sheet
  })
}

test "an order that an earlier desk captured has no warnings from then" {
  with_data(saved_before_warnings_were_kept, () => {
    for name in ["asha", "meera"] { sign_in(name, name) }
    expect send("asha", "ORDER 1").starts_with("status done\n")
    expect warnings_of("asha", "ORDER 1") == [now_damaged]
    amend(["REPAIR {b9_damage}"])
    expect warnings_of("asha", "ORDER 1").is_empty()
  })
}

test "when a tape is marked or repaired during DONE, the order keeps what the operator was told" {
  with_server(() => {
    sheet = take_short_order()
    change = each("DAMAGE", "REPAIR")
    if change == "REPAIR" { amend(["DAMAGE {b9_damage}"]) }
    replies =
      simulate(only: [], () => race([("kiran", "DONE asha 1"), ("meera", "{change} {b9_damage}")]))
    amend(["REPAIR {b9_damage}"])
    expect [(short_job_done, sheet), (damaged_job_done, with_warnings(sheet, [was_damaged]))].has(
      (replies[0], send("asha", "ORDER 1"))
    )
  })
}

test "whatever fails during DONE, an order has its warnings exactly if it's done" {
  with_server(() => {
    sheet = take_short_order()
    amend(["DAMAGE {b9_damage}"])
    replies = simulate(() => race([("kiran", "DONE asha 1"), ("tara", "RELEASE asha 1")]))

    restart()
    amend(["REPAIR {b9_damage}"])
    status = status_of_first_order()
    if replies[0].contains("OK ") { expect replies[0] == damaged_job_done and status == "done" }
    expect send("asha", "ORDER 1")
      == if status == "done" {
        with_warnings(sheet, [was_damaged])
      } else {
        sheet.replace("done", status)
      }
  })
}
