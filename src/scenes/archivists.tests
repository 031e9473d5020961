// The archivists' changes to the catalog.
import server/scenarios { set_disk_fault }
import /src/main { with_server }
import /src/plain_archive { Stretch }
import ./helpers {
  amend, archive, expect_refused, open_desk, order_as, race, restart, send, sign_in,
}

with scenarios

test "only an archivist changes the catalog" {
  with_server(() => {
    sign_in("asha", "asha")
    for request in [
      "PROGRAM A 00:00:01 Title",
      "SHOT A 00:00:00 00:00:01 Sea",
      "UNSHOT A 00:00:00",
      "RECORD A 00:00:00 00:00:01 T 00:00:00",
      "UNRECORD T 00:00:00",
      "DAMAGE T 00:00:00 00:00:01",
      "REPAIR T 00:00:00 00:00:01",
    ] {
      expect send("asha", request) == "ERR denied only an archivist may change the catalog"
    }
  })
}

test "an id has up to 40 letters, and a title up to 1,000 bytes" {
  with_server(() => {
    open_desk(["PROGRAM {"A".repeat(40)} 00:01:00 p", "PROGRAM P 00:01:00 {"क".repeat(333)}x"])
    expect_refused("meera", "usage", [
      "PROGRAM {"A".repeat(41)} 00:01:00 p",
      "PROGRAM P 00:01:00 {"क".repeat(334)}",
    ])
  })
}

test "damage marks are joined, and a repair cuts into them" {
  with_server(() => {
    open_desk(archive)
    expect send("meera", "DAMAGE U-1 00:05:00 00:06:00") == "OK U-1 has 1 damaged stretch"
    expect send("meera", "DAMAGE U-1 00:04:00 00:05:00") == "OK U-1 has 1 damaged stretch"
    expect send("meera", "REPAIR U-1 00:04:30 00:05:30") == "OK U-1 has 2 damaged stretches"
    expect send("meera", "TAPE U-1") == """
      copy FILM 00:00:00:00 00:20:00:00 on U-1 at 00:01:00:00
      damaged 00:04:00:00 00:04:30:00
      damaged 00:05:30:00 00:06:00:00
      OK 3 listed
      """
  })
}

test "a worn tape takes 1,000 damaged stretches, and an order avoids the last of them" {
  with_server(() => {
    open_desk([
      "PROGRAM WORN 01:00:00 Worn",
      "RECORD WORN 00:00:00 01:00:00 W-1 00:00:00",
      "RECORD WORN 00:00:00 01:00:00 W-2 00:10:00",
    ])
    dropouts = List.filled_by(999, second => Stretch { start: second * 25, end: second * 25 + 1 })
    for dropout in dropouts { amend(["DAMAGE W-1 {dropout.text()}"]) }
    expect send("meera", "DAMAGE W-1 00:30:00 00:30:05") == "OK W-1 has 1,000 damaged stretches"
    listing = send("meera", "TAPE W-1")
    expect listing.lines().count(line => line.starts_with("damaged ")) == 1_000

    (lines, _) = order_as("asha", ["WORN 00:30:00 00:30:05"], "CHECKOUT 0").cut_text("\nOK ")
    expect lines == """
      status waiting
      tape 1 W-2
        read 1.1 00:40:00:00 00:40:05:00
      excerpt 1 WORN 00:30:00:00 00:30:05:00 with margins 00:30:00:00 00:30:05:00
        sound 00:30:00:00 00:30:05:00 from read 1.1 at +00:00:00:00
      """

    for request in ["DAMAGE W-1 00:50:00 00:50:01", "REPAIR W-1 00:30:02 00:30:03"] {
      expect send("meera", request).starts_with("ERR full")
      expect send("meera", "TAPE W-1") == listing
    }

    expect send("meera", "DAMAGE W-1 00:30:05 00:30:06") == "OK W-1 has 1,000 damaged stretches"
  })
}

test "when two archivists claim the same stretch of tape at once, one is refused" {
  with_server(() => {
    open_desk(archive)
    sign_in("other", "meera")
    replies = simulate(only: [], () => race([
      ("meera", "RECORD FILM 00:00:00 00:02:00 B-1 00:00:00"),
      ("other", "RECORD NEWS 00:00:00 00:02:00 B-1 00:01:00"),
    ]))
    expect replies.count(reply => reply.starts_with("ERR overlap")) == 1
  })
}

// ## When the disk fails

test "a program survives a power failure" {
  with_server(() => {
    sign_in("meera", "meera")
    expect send("meera", "PROGRAM news 00:30:00 The news") == "OK added NEWS"
    restart(["meera"])
    expect send("meera", "PROGRAM News 00:31:00 The news") == "OK corrected NEWS"
  })
}

test "a change that can't be saved is refused" {
  with_server(() => {
    sign_in("a", "meera")
    set_disk_fault(:full)
    expect send("a", "PROGRAM NEWS 00:30:00 The news").starts_with("ERR down")
    set_disk_fault(:ok)
    expect send("a", "PROGRAM NEWS 00:30:00 The news") == "OK added NEWS"
  })
}
