# Reviews

## 2027-01-08, of fd7b4b3
I found no lost data, panic, wrong plan or leak. There are two small bugs, each a reply that NOTES.md rules out.

### What I tried
All of this was on the built server, except for the disk that leaves a change in doubt, which was simulated.
- 6,400 random archives, against a frame-by-frame model of my own: coverage, damage, the fewest tapes, the time, the totals, both kinds of warning, and whose orders `TAPE` lists.
- Six connections confirming, cancelling, taking, releasing and finishing through 20 kills and restarts, with 27,000 orders. `ORDERS`, `QUEUE` and `TAPE` agreed after each.
- Data files cut short, removed or with a bit flipped, a folder reached through a link, a second desk on one folder, and writes that fail. The desk had the whole queue or refused to start, and a `CONFIRM` that couldn't be saved could be given again.
- The 24-hour and 2,048-byte limits, a line cut off by a hang-up, the edges of `TAPE`'s pages, odd staff files, and Devanagari, Greek and Urdu titles.
- `FIND` among 100,000 long Marathi titles (1.5 seconds), and tangled baskets of up to 10,000 copies (under a second). A contrived one, with 88 copies on one tape and 12 other worn tapes, took 5.3 seconds. None held up another client.

### Bugs
Both begin with the demo's catalog.

1. **After a mistyped list command, `MORE` continues the list before it.**
   - Input: add 60 programs, and give `FIND`, `TAPE U 102` and `MORE`.
   - Right answer: `MORE` gets `ERR missing`, as it does after `TAPE U102`. NOTES.md says that a refused list, other than `QUEUE`, leaves `MORE` with none.
   - What it did: `TAPE U 102` got `ERR usage`, and `MORE` listed the last 12 programs. `SHOTS MONSOON 85` and `TAPE U#1` leave the old list too.
2. **`FIND` ignores a no-break space at either end of a word.**
   - Input: `FIND monsoon` with U+00A0 straight after it, or `FIND` with U+00A0 as its only word.
   - Right answer: `OK 0 listed`, since no title has that character. NOTES.md calls it "a character like any other", and it isn't among those that README.md says are ignored.
   - What it did: the first listed MONSOON-85, and the second listed every program, as did U+3000. Inside a word it does count. This helps someone who pastes a word, so the owner may prefer to change the rule.

### For the owner to decide
These follow README.md and NOTES.md, but could hurt someone. The worst is first.

1. **Should an open order warn when its copy is moved or recorded over?** Asha orders NEWS-850625 00:00:30 00:00:40, which is read from B-9 at 00:00:58. Meera gives `UNRECORD B-9 00:00:30` and `RECORD MONSOON-85 00:00:00 00:10:00 B-9 00:00:30`. `ORDER 1` still calls the frames sound, and neither it nor `TAKE` has a warning, so the operator captures the wrong program. It's the same if Meera only corrects the copy's position. And while B-9 has no copies, `TAPE` and `DAMAGE` get `ERR missing`, though an order is waiting for it.
2. **Should `TAPE` tell everybody that a tape is needed?** This is the open question in NOTES.md. With that order waiting, Meera's and Ravi's `TAPE B-9` is exactly the reply for a tape that nobody needs. So the archivist in 1 can't see that her change affects an order. The ticket asks for "each waiting or taken order", in the place "where we all look a tape up".
3. **Should cancelled orders use up a researcher's quota for life?** After 95 orders of about 10,500 lines, all cancelled, `CONFIRM` refused the next with `ERR full`, and no command frees any lines. Ordinary orders would take tens of thousands to get there.
4. **Should `TAPE` say when it can't be sure?** After a `CONFIRM` that "may have been saved", an operator's `QUEUE` was refused, but `TAPE` showed that order's tape as unused. The order was gone after a recovery and after a restart, so I saw no harm. One that survived would need the tape.
5. **Should a title keep its spacing?** README.md says that titles are printed as they were entered, but a tab or a run of spaces becomes one space. A title with the right-to-left mark U+200F, as pasted Urdu may have, is refused as having a control character.

## 2027-01-08, of 1d3bf3e
The code is as it was for the review above, so its bugs and questions stand, and I looked elsewhere. I found no lost data, panic, wrong frame or leak. There's one small bug, which makes an order slower than it need be.

### What I tried
All of this was on the built server.
- 3,129 baskets of 20 to 100 excerpts over up to 45 tapes, against an exact search of my own. Each had the fewest tapes, and no `note`. Another 1,500 small ones were checked for winding, which is the bug below.
- A million changes to damage, shots, copies and baskets on 24 connections, through 20 kills and 20 shutdowns, against a model. None that got `OK` was lost.
- One data folder passed through three earlier builds and this one, and back. Every order was kept, and the builds from before the queue refused to start on the newer data.
- A full desk, with strangers who sit, trickle bytes, repeat `HELP` or go on sending after a refusal. A researcher got in within 34 seconds.
- Full memory. `MARK` and `DAMAGE` were refused as not saved, the tape room went on working, and the desk restarted.
- 24 of the largest baskets, with chains, rings and ladders of tapes, or up to 100 worn copies. Each was quoted within 1.6 seconds, and then confirmed and taken. When 20 of the worst were quoted at once, all were answered, but another client waited up to 1.7 seconds, or 23 seconds with `STET_MEMORY=512M`.
- 2,000 requests sent without waiting and followed by a half-close, pages of the longest descriptions, and the desk's replies fed back to it.

I didn't try the 530 MB quote, or wrong tokens from a public address.

### Bugs
1. **A tape that needs less winding is passed over because of a copy on it that wouldn't be read.**
   - Input, as an archivist on an empty desk:

         PROGRAM P 00:01:00 p
         PROGRAM Q 00:01:00 q
         PROGRAM R 00:01:00 r
         RECORD P 00:00:00 00:01:00 NEAR 00:00:00
         RECORD P 00:00:00 00:01:00 FAR 02:00:00
         RECORD Q 00:00:00 00:01:00 X 00:00:00
         RECORD R 00:00:00 00:01:00 X 00:01:00
         MARK P 00:00:00 00:01:00
         MARK Q 00:00:00 00:01:00
         MARK R 00:00:00 00:01:00
         CHECKOUT
         RECORD Q 00:00:00 00:01:00 NEAR 02:30:00
         CHECKOUT
         CONFIRM

   - Right answer: both quotes are for 00:07:05, from NEAR and X. X is needed for R, and supplies Q too, so NEAR and FAR would do equally well, for P alone. NOTES.md doesn't promise the least total time, but says that of such tapes "those that need less winding are favored".
   - What it did: the first quote was for 00:07:05, and the second for 00:13:05. The order read Q and R from X, and wound two hours into FAR for P, which is at the head of NEAR.
   - It isn't rare. I tried 1,500 random baskets of 3 to 10 excerpts, with 1 to 3 copies each on 8 three-hour tapes. In 138, one tape of the order could be swapped for another that has the same excerpts and needs less winding, saving up to 8 minutes.

### For the owner to decide
These follow README.md and NOTES.md, but could hurt someone. The worst is first.

1. **Should a `REPAIR` clear the warning of an order that was captured before it?** Asha orders NEWS-850625 00:00:30 00:00:40, and Kiran takes it. Meera gives `DAMAGE B-9 00:01:00 00:01:05`, and Kiran gives `DONE asha 1`, whose reply has no warning. `ORDER 1` warns of 125 frames, but after Meera's `REPAIR` of that stretch, it calls them sound with no warning. If Asha first looks then, nobody has told her or Kiran that the capture is damaged. That keeps rule 8, but not what rule 2 is for.
2. **Do the archive's tapes begin at 00:00:00:00?** Broadcast tapes often begin at 10:00:00:00, and the quote counts winding from zero. Ten seconds from the head of a copy recorded at 10:00:00 were quoted at 00:32:16, against about 00:02:18 from B-9. Entering positions from zero would mend that, but the reads then wouldn't match the deck's timecode.
3. **Should a waiting order say when a better copy turns up?** Asha orders the two MONSOON-85 excerpts of README.md's dialogue, and Meera then records a whole sound copy. `ORDER 1` and `TAKE` are unchanged, so Asha gets 25 damaged frames and goes without 175, when she could have cancelled and ordered again.
4. **Should `FIND` match Marathi's other double spellings?** "ॲक्शन" typed with U+0972, and with अ, a joiner and U+0945, looks the same, but neither finds the other. Nor does `1985` find "१९८५", or `india's` find "India’s". And README.md's "the nukta" is only Devanagari's, so Gujarati's counts.
5. **Should one person be able to fill the desk?** With the desk limited to 128 open files, Asha's idle connections took every place, and each newcomer got `ERR busy` for the 70 seconds that I tried. A script that leaks connections could do that to a larger desk.
6. **Should a mistyped `LOGIN` or `CHECKOUT` end the earlier one?** On Asha's connection, `LOGIN ravi` with his token after it gets `ERR usage`, and leaves her signed in with her basket. After `CHECKOUT 0`, `CHECKOUT 10s` gets `ERR usage`, and `CONFIRM` then orders with no margins. Either would catch someone who sends several lines at once.
