# Broadcast Clip Retrieval Desk

A TCP server for a tape archive. A researcher browses shot lists, marks excerpts and checks out. The desk adds editing margins, joins overlapping ranges, chooses among the copies and quotes a time. Once that's confirmed, it issues a tape list with instructions for reassembling each excerpt. The order then waits in a queue, until an operator takes it and captures its tapes.

## Running it

    stet build
    tmp/main --listen 127.0.0.1:7025 --staff demo/staff.txt --data data

Then, in another terminal, load the demo's catalog and connect:

    nc 127.0.0.1 7025 < demo/catalog.txt
    nc 127.0.0.1 7025

The staff file has a line of `name role token` for each person, and is read at startup. Everyone in it is a researcher. Role 2 is an archivist too, and role 3 an operator. A name has every role that any of its lines gives it. Make each token from 16 random bytes, since guesses from a private network aren't limited. The connection isn't encrypted, so keep it to a trusted network. The catalog, baskets and orders are saved in the data folder, and have to fit in memory: 100,000 programs with 200,000 copies and 500,000 shots took 65 MB, and one researcher's whole quota of the largest orders took about 120 MB. Kept warnings have no quota, and took another 250 MB when every part of those orders had both kinds. A quote holds the damage marks of all its programs' copies, so a full basket whose 10,000 copies each had 1,000 took about 530 MB, with its catalog.

## A dialogue
Type what follows each `>`.

```
OK Broadcast Clip Retrieval Desk. Begin with LOGIN or HELP
> LOGIN demo-token-for-asha
OK welcome, asha
> FIND monsoon
program MONSOON-85 00:30:00:00 Monsoon in Bombay
OK 1 listed
> SHOTS MONSOON-85
shot 00:00:00:00 00:04:10:00 Clouds gather over Marine Drive
shot 00:04:10:00 00:19:30:00 Dabbawalas wade out of Churchgate station
shot 00:19:30:00 00:28:40:00 Koli boats are hauled up at Versova
shot 00:28:40:00 00:30:00:00 Closing titles over Powai lake
OK 4 listed
> MARK MONSOON-85 00:19:50 00:20:10
OK marked excerpt 1 MONSOON-85 00:19:50:00 00:20:10:00
> MARK MONSOON-85 00:28:50 00:29:05
OK marked excerpt 2 MONSOON-85 00:28:50:00 00:29:05:00
> MARK NEWS-850625 00:00:30 00:00:40
OK marked excerpt 3 NEWS-850625 00:00:30:00 00:00:40:00
> CHECKOUT
excerpt 1 MONSOON-85 00:19:50:00 00:20:10:00 with margins 00:19:48:00 00:20:12:00
  damaged 00:20:05:00 00:20:06:00
excerpt 2 MONSOON-85 00:28:50:00 00:29:05:00 with margins 00:28:48:00 00:29:07:00
  unavailable 00:29:00:00 00:29:07:00
excerpt 3 NEWS-850625 00:00:30:00 00:00:40:00 with margins 00:00:28:00 00:00:42:00
OK quote: 3 excerpts from 2 tapes in 00:08:05, 25 frames damaged, 175 frames unavailable. CONFIRM orders it
> CONFIRM
status waiting
tape 1 B-7
  read 1.1 00:40:48:00 00:41:05:00
tape 2 U-102
  read 2.1 00:01:28:00 00:01:42:00
  read 2.2 00:15:05:00 00:15:12:00
  read 2.3 00:23:48:00 00:24:00:00
excerpt 1 MONSOON-85 00:19:50:00 00:20:10:00 with margins 00:19:48:00 00:20:12:00
  sound 00:19:48:00 00:20:05:00 from read 1.1 at +00:00:00:00
  damaged 00:20:05:00 00:20:06:00 from read 2.2 at +00:00:00:00
  sound 00:20:06:00 00:20:12:00 from read 2.2 at +00:00:01:00
excerpt 2 MONSOON-85 00:28:50:00 00:29:05:00 with margins 00:28:48:00 00:29:07:00
  sound 00:28:48:00 00:29:00:00 from read 2.3 at +00:00:00:00
  unavailable 00:29:00:00 00:29:07:00
excerpt 3 NEWS-850625 00:00:30:00 00:00:40:00 with margins 00:00:28:00 00:00:42:00
  sound 00:00:28:00 00:00:42:00 from read 2.1 at +00:00:00:00
OK order 1 of 2027-01-08T06:35:11.700Z: 3 excerpts from 2 tapes in 00:08:05, 25 frames damaged, 175 frames unavailable
```

The operator works down the tape list, and captures each `read`, whose timecodes are the tape's. The editor then lays each excerpt's parts end to end. A part's timecodes are the program's, and `at +…` says how far into the read it begins.

A tape may be marked damaged after an order was issued, and `ORDER` then says so. It prints the order's status and then the order as it was issued, with any warnings just before its `OK` line:

    warning excerpt 3 00:00:32:00 00:00:35:00 has 75 frames now damaged on U-102

A frame counts if the order calls it sound, margins included, and the place that it's read from is marked damaged now, even if that copy has been removed. There's a line for each excerpt and tape with such frames, by excerpt and then in the order of the tape list. Its timecodes are the program's, from the first such frame to the out point of the last, and its count leaves out any others between them.

A copy may also be removed, moved or recorded over. A frame is *misplaced* while the catalog doesn't have that frame of that program at the place where the order reads it. Margins count, as do frames that the order calls damaged. These lines have the same form, with `now misplaced` for `now damaged`, and follow all the damage lines. A frame may count in both, and both are given whatever the order's status.

To get a good copy instead, `CANCEL` the order while it's still waiting, mark its excerpts with `AGAIN`, and check out.

## The tape room
An order is `waiting`, `taken by` an operator, `done` or `cancelled`. One with no tapes is done from the start, as are those that were saved before the desk had a queue. Say that the order above is waiting, and an archivist has given `DAMAGE U-102 00:01:32 00:01:35`:

```
> LOGIN demo-token-for-kiran
OK welcome, kiran
> QUEUE
job asha 1: 2 tapes in 00:08:05 (waiting)
OK 1 listed
> TAKE
tape 1 B-7
  read 1.1 00:40:48:00 00:41:05:00
tape 2 U-102
  read 2.1 00:01:28:00 00:01:42:00
  read 2.2 00:15:05:00 00:15:12:00
  read 2.3 00:23:48:00 00:24:00:00
warning read 2.1 00:01:32:00 00:01:35:00 has 75 frames now damaged
OK job asha 1: 2 tapes in 00:08:05 (taken by kiran)
> DONE asha 1
warning read 2.1 00:01:32:00 00:01:35:00 has 75 frames now damaged
OK job asha 1: 2 tapes in 00:08:05 (done)
```

An operator holds one order at a time, even after hanging up, and `TAKE` shows it again with fresh warnings. There's one for each read with frames that the order calls sound and that are now marked damaged there, and then one for each read with misplaced frames. Its timecodes are the tape's, and a frame counts once, however many excerpts share it. Operators never see an order's excerpts.

`DONE` prints the warnings that `TAKE` would show at that moment. `ORDER` keeps its own warnings of that moment for good, of both kinds, ahead of any present ones:

    warning excerpt 3 00:00:32:00 00:00:35:00 had 75 frames damaged on U-102 when captured

The desk doesn't know when each tape was really read, so **a mark that's repaired before `DONE`, or made after it, isn't kept.** The same goes for a copy that's put back before `DONE`, or moved after it. Orders that were done before the desk kept warnings have none, and a build from then won't start on this one's data.

These commands and `CANCEL` are refused for the first of these reasons that applies: `denied` if it's for operators and you aren't one, `missing` if there's no such order or nothing to take, `status` if the order's status rules it out, and `full` if you name a waiting order while you hold another.

Before a tape goes back to the vault, `TAPE` shows whether it's still needed. After the tape's copies and damage, it lists each waiting or taken order that has it in its tape list, in the queue's order. **Only an operator sees everybody's.** Anyone else sees just their own. While the order above was waiting:

```
> TAPE B-7
copy MONSOON-85 00:19:00:00 00:20:05:00 on B-7 at 00:40:00:00
job asha 1: 2 tapes in 00:08:05 (waiting)
OK 2 listed
```

These lines are all on the last page, with the statuses as they are when that's asked for. Only the first 50 are listed. If there are more, the reply ends like `OK 51 listed, 2 jobs left out`, and `MORE` doesn't go on to those.

## Commands
A request is one line. A reply ends with its only line that begins with `OK` or `ERR`, and the word after `ERR` is a reason from src/reply.stet, or `idle`. A timecode is `HH:MM:SS:FF` at 25 frames a second, or `HH:MM:SS`. An out point is the first frame that's left out. Commands and ids may be in any case, but a researcher's name is typed as in the staff file.

| Who | Command | What it does |
|-|-|-|
| Anyone | `HELP`, `LOGIN token`, `QUIT` | |
| Researchers | `FIND [words]` | Lists the programs with all of those words in their id or title |
| | `SHOTS program`, `COPIES program`, `TAPE tape` | Lists shots, copies, or a tape's copies, its damage and your waiting or taken orders for it (for an operator, everybody's) |
| | `MORE` | Continues the last list, 50 at a time |
| | `MARK program in out`, `BASKET`, `DROP excerpt`, `CLEAR` | Fills, shows and empties your basket |
| | `CHECKOUT [seconds]` | Quotes, with margins of 2 seconds or that many |
| | `CONFIRM` | Orders what was quoted, and empties the basket |
| | `ORDERS`, `ORDER number` | Lists your orders, or shows one again, with any warnings |
| | `CANCEL number` | Cancels your waiting order |
| | `AGAIN number` | Marks all of your order's excerpts again, or none if `MARK` would refuse one |
| Operators too | `QUEUE` | Lists everybody's waiting and taken orders, as they were confirmed |
| | `TAKE [researcher number]` | Takes the first waiting order or that one, or shows the one that you hold |
| | `DONE researcher number` | Finishes the order that you hold |
| | `RELEASE researcher number` | Makes anyone's taken order wait again, in its old place |
| Archivists too | `PROGRAM program length title` | Adds or corrects a program |
| | `SHOT program in out description`, `UNSHOT program in` | Adds or removes a shot |
| | `RECORD program in out tape position`, `UNRECORD tape position` | Adds or removes a copy, which begins at that position on the tape |
| | `DAMAGE tape in out`, `REPAIR tape in out` | Marks a stretch as damaged or sound, in the tape's timecode |

Besides case, `FIND` ignores the joiners U+200C and U+200D, Devanagari's nukta (but no other script's) and the accents U+0300 to U+036F, even as part of a single character. So `cafe` finds "Café", and either way to type Marathi's eyelash ra finds the other. Vowel signs, the virama and the anusvara count. It also ignores a no-break space at either end of a word. A word with nothing left matches every program. In words, titles and ids, each of these pairs matches both ways:
- a Devanagari digit, and the same digit from 0 to 9
- ॲ (U+0972), and अ followed by U+0945, with or without a joiner between them
- the apostrophes U+2019 and U+0027

Titles are printed as they were entered, except that a tab or a run of spaces becomes one space. So it does in a description.

If the reply to `CONFIRM` is lost, sign in again and look at `ORDERS`. Either the order is there or the basket still is, since `ORDERS`, `ORDER`, `BASKET` and `CHECKOUT` first wait for any change that the desk is still saving. So does `QUEUE`, for an operator who has lost a reply. If a failing disk leaves that in doubt, they're refused. `TAPE` waits too, but is refused only if its page would have a `job` line.

The quoted time is for one deck: two minutes to handle each tape, reading at the speed of play, and winding and rewinding at 40 times that. Winding is counted from 00:00:00:00, wherever a tape's timecode begins.

If all that an order reads from one tape could be read from one other tape in less time, and with no more splices, the desk uses that one. Sound frames, the fewest tapes and the fewest splices come first, and the least total time isn't promised. The search for such swaps has a limit. It cuts the excerpts wherever a copy or a damaged stretch begins or ends, and stops trying tapes once it has looked at those pieces 200,000 times in all. Each round of swaps looks at every piece once, and again for each other tape that it tries for it. So only a basket that crosses a thousand or more copies and damaged stretches is likely to miss a swap, and its quote doesn't say so.

A tape takes up to 1,000 damaged stretches. `CHECKOUT` refuses a basket whose excerpts, with their margins, cross over 12,000 copies and damaged stretches in all. On worn tapes even a single excerpt may do so, and the researcher then marks a shorter one.

Finding the fewest tapes is NP-hard, so the search has a budget. If a tangled basket uses it up, the quote has a `note` that fewer tapes might do. Even then, no tape in the order is spare. The largest baskets took about a second and a half to quote, and didn't hold up other clients. `TAKE` of an order with 10,000 tapes took under a tenth of a second. `DONE` holds up other clients while it finds the warnings, which took a quarter of a second for 20,000. With 100,000 finished orders, `QUEUE` and a small `TAKE` each took under a millisecond, as did `TAPE` with 300,000. `TAPE` does look through all the waiting and taken orders that you may see, and 300,000 of those took 0.15 seconds.

## What's proved
The proofs are about what the desk works out and saves. The steps on either side are only tested: reading a command, knowing who gave it, passing it to the proved code, and printing the answer. No proof says that a valid request is accepted or that a plan is found, and all of them assume that Stet's store works as it says.

**Quotes and orders** (src/promises.stet). A plan is the tape list and the parts of each excerpt. These rules hold of a quote's plan, for the basket and the catalog at that moment, and again at the moment that it's saved as an order.
- Each excerpt, with its margins, is made up of parts with no gap and no overlap.
- Each part names a stretch of tape that holds exactly its frames. It's unavailable only if no copy has any of them.
- A part is called damaged exactly when its frames are, and then no copy has any of them sound.
- Each tape is listed once, and its reads go forward without overlapping. The reads have all that the parts need, and nothing else.
- No frame of a program is read twice. This rests on the rule below that copies don't overlap.
- No tape is spare. Without it, the order's other tapes would lack some frame, or have it only damaged where it could be sound.
- `CONFIRM` saves the very plan that was quoted.

The quoted time is only tested, as is that the order has the fewest tapes. If an order's copy is later moved or recorded over, it still names the old place, with a warning.

**Warnings** (src/warnings.stet). The desk finds exactly the frames that an order calls sound and reads from a place that's now marked damaged, and exactly those that are misplaced. It does so for each excerpt and tape, and for each read that an operator is shown. The order, timecodes and counts of the `warning` lines are only tested, as is that `DONE` prints them.

**Saved data** (src/state.stet and src/session.stet). No command can break these:
- An order is never removed, nothing of it changes but its status, and saving one empties its owner's basket.
- A new order is waiting, or done if it has no tapes. Its place in the queue never changes.
- An order that's finished keeps just the warnings that the desk finds for it at that moment. They never change afterward, and no order gets any at another time.
- An order that's done or cancelled stays so. A taken one has to be released before it can be cancelled or go to another operator.
- No operator comes to hold two orders, and no copies come to overlap on a tape. Both are proved of an archive that starts empty, or that already keeps the rule.
- A program is never removed.
- Only an archivist changes the catalog, and nobody changes another's basket or what's in their orders.
- Only its owner cancels an order. Only an operator takes or releases one, they take it for themselves, and only its holder finishes it.

**The queue** (src/state.stet and src/tape_room.stet). The queue holds every waiting or taken order, and no other. If any is waiting, the search for the next order finds the first waiting one in the queue. It's only tested that `TAKE` then takes that one, that orders join the queue as they're confirmed, and that `QUEUE`'s pages list each once and in that order.

**A tape's orders** (src/browse.stet). `TAPE` finds exactly the waiting and taken orders that have the tape in their tape list.
- For an operator, it finds everybody's, in the queue's order. That it finds none twice is only tested.
- For anyone else, it finds just their own, each once, in the order of their numbers.

The limit of 50 and the count of the rest are only tested. While a disk is failing, `TAPE` may miss an order whose `CONFIRM` said that it may have been saved.

**Privacy** (src/privacy.stet). Other people's baskets, orders, statuses and kept warnings make no difference to the replies that you get, or to what your commands do to the catalog and to your own basket and orders.

The exceptions are an operator's `QUEUE`, `TAPE`, `TAKE`, `DONE` and `RELEASE`, and the `MORE` of those lists. They may depend on which orders there are, and on each one's place in the queue, status, quoted time, tape list and the stretches of tape that it calls sound. `TAKE` and `DONE` may also depend on the stretches where its frames are misplaced. They depend on nothing else in an order or a basket. That they print no more than this page describes is only tested.

The privacy proof follows a hand-kept list of what each command calls, and that the desk makes just those calls is only tested. It doesn't cover how long a reply takes, panics, or the refusals of a desk that's busy or can't save.

**Damage marks** (src/spans.stet). Joining a tape's marks loses no damaged frame and invents none, and cutting a stretch out of them removes just that stretch. That `DAMAGE` and `REPAIR` save the result is only tested.

## What's checked at run time
- Besides being proved, a change is refused if it would alter or remove an order, give it a status or a place that it can't have next, alter or remove its kept warnings, keep any except as it's finished, give an operator two orders, remove a program or make copies overlap. Rows that it doesn't touch aren't checked again.
- `CONFIRM` compares the basket, and its programs' lengths, copies and damage, with those that were quoted, in the same change that saves the order.
- The planner checks that the tapes it chose can supply every available frame, and that each swapped-in copy has its frames, and would end the connection if they couldn't.

## What's only tested
- That valid requests are accepted, that a plan is always found, that it takes the fewest tapes and then the fewest splices, and that no one swap of tapes would save time.
- The printed quote and order, with their time and totals. Random archives are entered through the dialogue, and each sheet is followed a frame at a time, against a plain model (src/plain_archive.tests), and again for its warnings as the catalog changes. test/run.stet follows the largest orders through the built server, and sees the `note` on a tangled one and 20,000 warnings on another, before and after its `DONE`.
- Exactly when a quote goes stale, and what the catalog's and the basket's commands do. Random dialogues of three people are compared with a model of each one alone (src/plain_desk.tests). Shot lists have only fixed examples.
- The replies and refusals of `QUEUE`, `TAPE`, `TAKE`, `DONE`, `RELEASE`, `CANCEL` and `AGAIN`, in random dialogues against a model (src/plain_room.tests), and that a status and its kept warnings survive races, crashes and a failing disk. `TAPE`'s pages, its limit of 50 orders, and its reply on data that an earlier build saved have only fixed examples. That finished orders don't slow the queue or `TAPE` was measured by hand.
- What `FIND` ignores and what it doesn't, with random spellings of words and titles (src/browse.tests).
- Sign-in, and that an order is issued once and survives races, crashes and a failing disk. After a lost reply, the basket and the orders show what became of the change.
- The quotas, the limit on a tape's damaged stretches, and that someone who hasn't signed in gives up their place at a full desk.

Nothing tests what a desk does when it's too busy to compute, or has seen too many wrong tokens.
