// FIND, SHOTS, COPIES and MORE.
import server/scenarios { write_bytes }
import /src/main { with_server }
import /src/protocol
import ./helpers { amend, archive, expect_refused, open_demo_desk, open_desk, refusal, send }

with scenarios

// Leaves Asha at the end of the first page of 62 programs.
fn begin_long_list() {
  open_demo_desk()
  amend(List.filled_by(60, number => "PROGRAM P{number} 00:01:00 Title").map(line => line[..]))
  expect send("asha", "FIND").ends_with("MORE shows the next")
}

// ## FIND

test "programs are found by words in any order and case" {
  with_server(() => {
    open_desk(["PROGRAM DOC-1 00:30:00 Monsoon in Bombay", "PROGRAM DOC-2 00:20:00 मुंबई की बारिश"])
    expect send("asha", "FIND bombay MONSOON")
      == "program DOC-1 00:30:00:00 Monsoon in Bombay\nOK 1 listed"
    expect send("asha", "FIND doc बारिश") == "program DOC-2 00:20:00:00 मुंबई की बारिश\nOK 1 listed"
    expect send("asha", "FIND bombay cricket") == "OK 0 listed"
  })
}

test "either way to type an eyelash ra finds both, and each title is printed as it was entered" {
  with_server(() => {
    spellings = ["वा\u{931}\u{94d}यावरची", "वा\u{930}\u{94d}\u{200d}यावरची"]
    open_desk([
      "PROGRAM K-1 00:01:00 {spellings[0]} वरात",
      "PROGRAM K-2 00:01:00 {spellings[1]} वरात",
    ])
    for word in spellings {
      expect send("meera", "FIND {word}") == """
        program K-1 00:01:00:00 {spellings[0]} वरात
        program K-2 00:01:00:00 {spellings[1]} वरात
        OK 2 listed
        """
    }
  })
}

test "FIND ignores accents and the nukta, but not vowel signs" {
  with_server(() => {
    open_demo_desk()
    amend([
      "PROGRAM K-3 00:01:00 Café Mondegar",
      "PROGRAM K-4 00:01:00 \u{95b}मीन",
      "PROGRAM K-5 00:01:00 काम",
    ])
    for word in ["cafe", "CAFÉ"] {
      expect send("meera", "FIND {word}") == "program K-3 00:01:00:00 Café Mondegar\nOK 1 listed"
    }

    expect send("meera", "FIND जमीन") == "program K-4 00:01:00:00 \u{95b}मीन\nOK 1 listed"
    expect send("meera", "FIND काम") == "program K-5 00:01:00:00 काम\nOK 1 listed"
    expect send("meera", "FIND कम") == "OK 0 listed"
    expect send("meera", "FIND \u{200d}\u{93c} \u{301}").ends_with("\nOK 5 listed")
  })
}

test "FIND matches Devanagari digits, either candra A and either apostrophe, both ways" {
  with_server(() => {
    open_demo_desk()
    titles = [
      "निवडणूक १९८५",
      "\u{972}क्शन",
      "अ\u{200d}\u{945}क्शन",
      "India\u{2019}s rains",
      "India's cricket",
    ]
    for at, title in titles { amend(["PROGRAM F{at + 1} 00:01:00 {title}"]) }
    lines = List.filled_by(titles.size, at => "program F{at + 1} 00:01:00:00 {titles[at]}\n")
    for word in ["1985", "१९८५"] {
      expect send("meera", "FIND {word}")
        == "{lines[0]}program NEWS-850625 00:10:00:00 Batmya, 25 June 1985\nOK 2 listed"
    }

    expect send("meera", "FIND monsoon-८५")
      == "program MONSOON-85 00:30:00:00 Monsoon in Bombay\nOK 1 listed"
    for word in titles[1..3] {
      expect send("meera", "FIND {word}") == "{lines[1]}{lines[2]}OK 2 listed"
    }

    for word in ["india's", "india\u{2019}s"] {
      expect send("meera", "FIND {word}") == "{lines[3]}{lines[4]}OK 2 listed"
    }

    expect send("meera", "FIND indias") == "OK 0 listed"
  })
}

// ## Shots and copies

test "a shot list comes in order, a page at a time" {
  with_server(() => {
    open_desk([
      "PROGRAM A 00:01:00 Title",
      "PROGRAM AB 00:01:00 Other",
      "SHOT AB 00:00:00 00:00:01 Sea",
    ])
    for second in reverse 0..51 {
      expect send("meera", "SHOT A 00:00:{second.zero_pad(2)} 00:01:00 Take {second}")
        == "OK added the shot"
    }

    first_page = send("meera", "SHOTS a")
    expect first_page.starts_with("shot 00:00:00:00 00:01:00:00 Take 0\n")
    expect first_page.ends_with("Take 49\nOK 50 listed, and MORE shows the next")
    expect send("meera", "MORE") == "shot 00:00:50:00 00:01:00:00 Take 50\nOK 1 listed"
    expect send("meera", "MORE") == "ERR missing there's no list to continue"
    expect send("meera", "SHOTS B") == "ERR missing there's no program B"
  })
}

test "copies are listed by program and by tape" {
  with_server(() => {
    open_desk(archive)
    expect send("meera", "COPIES FILM") == """
      copy FILM 00:00:00:00 00:20:00:00 on U-1 at 00:01:00:00
      copy FILM 00:20:00:00 00:29:00:00 on U-2 at 00:15:00:00
      OK 2 listed
      """
    expect send("meera", "TAPE u-2") == """
      copy NEWS 00:00:00:00 00:10:00:00 on U-2 at 00:01:00:00
      copy FILM 00:20:00:00 00:29:00:00 on U-2 at 00:15:00:00
      OK 2 listed
      """
    expect send("meera", "TAPE U") == "ERR missing there's no tape U"
  })
}

test "a program's copies come a page at a time, in the order of their tapes' ids" {
  with_server(() => {
    open_desk(["PROGRAM P 00:01:00 p"])
    for number in 1..=51 { amend(["RECORD P 00:00:00 00:01:00 T{number} 00:00:00"]) }
    lines = send("meera", "COPIES P").lines().map(line => Text(line))
    for (at, tape) in [(0, "T1"), (1, "T10"), (49, "T8")] {
      expect lines[at] == "copy P 00:00:00:00 00:01:00:00 on {tape} at 00:00:00:00"
    }

    expect lines[50..] == ["OK 50 listed, and MORE shows the next"]
    expect send("meera", "MORE")
      == "copy P 00:00:00:00 00:01:00:00 on T9 at 00:00:00:00\nOK 1 listed"
    expect_refused("meera", "missing", ["MORE", "COPIES Q"])
  })
}

// ## MORE after a refusal

test "after a mistyped list, MORE doesn't continue the one before" {
  with_server(() => {
    begin_long_list()
    request = each("TAPE U 102", "TAPE U#1", "SHOTS MONSOON 85", "COPIES", "ORDERS 1")
    expect refusal("asha", request) == "usage" and refusal("asha", "MORE") == "missing"
  })
}

test "a mistyped QUEUE or an unknown command leaves the list" {
  with_server(() => {
    begin_long_list()
    expect send("asha", each("QUEUE 1", "TPAE U-102")).starts_with("ERR ")
    expect send("asha", "MORE").ends_with("\nOK 12 listed")
  })
}

// LOGIN and QUIT end the session, and MORE uses the list up.
test "a refused list leaves MORE with none, and any other refusal leaves its list" (
  noise: List<u8>,
) {
  with_server(() => {
    begin_long_list()
    endings: List<List<u8>> = [
      [],
      ['X'],
      ['#'],
      ['X', ' ', 'Y'],
      [0xff],
      noise.filter(byte => byte != '\n').first_items(40),
    ]
    for verb in protocol.Verb.all.filter(it => it is not :login | :quit | :more) {
      ends_list = ["find", "shots", "copies", "tape", "orders"].has(verb.name)
      for ending in endings {
        reply = write_bytes("asha", concat(["FIND\n {verb.name}\t", ending, "\n"]), 1s)
          .bytes()
          .utf8_lossy()
        if not reply.contains("\nERR ") { continue }
        rest = send("asha", "MORE")
        expect if ends_list {
          rest.starts_with("ERR missing")
        } else {
          rest.ends_with("\nOK 12 listed")
        }
      }
    }
  })
}
