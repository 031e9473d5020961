# Reviews

## 2027-01-08, of fd7b4b3
I found no lost data, panic, wrong plan or leak. There are two small bugs, each a reply that NOTES.md rules out.

### What I tried
All of this was on the built server, except for the disk that leaves a change in doubt, which was simulated.
- 6,400 random archives, against a frame-by-frame model of my own: coverage, damage, the fewest tapes, the time, the totals, both kinds of warning, and whose orders `TAPE` lists.
- Six connections confirming, cancelling, taking, releasing and finishing through 20 kills and restarts, with 27,000 orders. `ORDERS`, `QUEUE` and `TAPE` agreed after each.
- Data files cut short, removed or with a bit flipped, a folder reached through a link, a second desk on one folder, and writes that fail. The desk had the whole queue or refused to start, and a `CONFIRM` that couldn't be saved could be given again.
- The 24-hour and 2,048-byte limits, a line cut off by a hang-up, the edges of `TAPE`'s pages, odd staff files, and Devanagari, Greek and Urdu titles.
- `FIND` among 100,000 long Marathi titles (1.5 seconds), and tangled baskets of up to 10,000 copies (under a second). A contrived one, with 88 copies on one tape and 12 other worn tapes, took 5.3 seconds. None held up another client.

### Bugs
Both begin with the demo's catalog.

1. **After a mistyped list command, `MORE` continues the list before it.**
   - Input: add 60 programs, and give `FIND`, `TAPE U 102` and `MORE`.
   - Right answer: `MORE` gets `ERR missing`, as it does after `TAPE U102`. NOTES.md says that a refused list, other than `QUEUE`, leaves `MORE` with none.
   - What it did: `TAPE U 102` got `ERR usage`, and `MORE` listed the last 12 programs. `SHOTS MONSOON 85` and `TAPE U#1` leave the old list too.
2. **`FIND` ignores a no-break space at either end of a word.**
   - Input: `FIND monsoon` with U+00A0 straight after it, or `FIND` with U+00A0 as its only word.
   - Right answer: `OK 0 listed`, since no title has that character. NOTES.md calls it "a character like any other", and it isn't among those that README.md says are ignored.
   - What it did: the first listed MONSOON-85, and the second listed every program, as did U+3000. Inside a word it does count. This helps someone who pastes a word, so the owner may prefer to change the rule.

### For the owner to decide
These follow README.md and NOTES.md, but could hurt someone. The worst is first.

1. **Should an open order warn when its copy is moved or recorded over?** Asha orders NEWS-850625 00:00:30 00:00:40, which is read from B-9 at 00:00:58. Meera gives `UNRECORD B-9 00:00:30` and `RECORD MONSOON-85 00:00:00 00:10:00 B-9 00:00:30`. `ORDER 1` still calls the frames sound, and neither it nor `TAKE` has a warning, so the operator captures the wrong program. It's the same if Meera only corrects the copy's position. And while B-9 has no copies, `TAPE` and `DAMAGE` get `ERR missing`, though an order is waiting for it.
2. **Should `TAPE` tell everybody that a tape is needed?** This is the open question in NOTES.md. With that order waiting, Meera's and Ravi's `TAPE B-9` is exactly the reply for a tape that nobody needs. So the archivist in 1 can't see that her change affects an order. The ticket asks for "each waiting or taken order", in the place "where we all look a tape up".
3. **Should cancelled orders use up a researcher's quota for life?** After 95 orders of about 10,500 lines, all cancelled, `CONFIRM` refused the next with `ERR full`, and no command frees any lines. Ordinary orders would take tens of thousands to get there.
4. **Should `TAPE` say when it can't be sure?** After a `CONFIRM` that "may have been saved", an operator's `QUEUE` was refused, but `TAPE` showed that order's tape as unused. The order was gone after a recovery and after a restart, so I saw no harm. One that survived would need the tape.
5. **Should a title keep its spacing?** README.md says that titles are printed as they were entered, but a tab or a run of spaces becomes one space. A title with the right-to-left mark U+200F, as pasted Urdu may have, is refused as having a control character.
