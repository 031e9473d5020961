# Broadcast Clip Retrieval Desk

The desk helps television researchers get clips out of a tape archive. A researcher browses shot lists and marks excerpts. The desk adds editing margins, chooses among the copies and quotes a time. Once that's confirmed, it issues an order, which lists the tapes to read and says how to reassemble each excerpt. The order waits in a queue until an operator takes it and captures its tapes. Archivists keep the catalog of programs, copies and damage.

The desk is a TCP server, and people talk to it a line at a time.

## From an excerpt to DONE
Build the desk and start it. It saves everything in the folder `data`, and this example needs that to be new.

    stet build
    tmp/main --listen 127.0.0.1:7025 --staff demo/staff.txt --data data

In another terminal, load the demo's catalog, and then connect:

    nc 127.0.0.1 7025 < demo/catalog.txt
    nc 127.0.0.1 7025

You'll play three people on that one connection. Type what follows each `>`. Only the order's date and time will differ.

**Asha, a researcher, orders an excerpt.** It lies across two tapes, and one second has no sound copy. Frames with no copy at all would be called `unavailable`.

```
OK Broadcast Clip Retrieval Desk. Begin with LOGIN or HELP
> LOGIN demo-token-for-asha
OK welcome, asha
> FIND monsoon
program MONSOON-85 00:30:00:00 Monsoon in Bombay
OK 1 listed
> SHOTS MONSOON-85
shot 00:00:00:00 00:04:10:00 Clouds gather over Marine Drive
shot 00:04:10:00 00:19:30:00 Dabbawalas wade out of Churchgate station
shot 00:19:30:00 00:28:40:00 Koli boats are hauled up at Versova
shot 00:28:40:00 00:30:00:00 Closing titles over Powai lake
OK 4 listed
> MARK MONSOON-85 00:19:50 00:20:10
OK marked excerpt 1 MONSOON-85 00:19:50:00 00:20:10:00
> CHECKOUT
excerpt 1 MONSOON-85 00:19:50:00 00:20:10:00 with margins 00:19:48:00 00:20:12:00
  damaged 00:20:05:00 00:20:06:00
OK quote: 1 excerpt from 2 tapes in 00:07:13, 25 frames damaged. CONFIRM orders it
> CONFIRM
status waiting
tape 1 B-7
  read 1.1 00:40:48:00 00:41:05:00
tape 2 U-102
  read 2.1 00:15:05:00 00:15:12:00
excerpt 1 MONSOON-85 00:19:50:00 00:20:10:00 with margins 00:19:48:00 00:20:12:00
  sound 00:19:48:00 00:20:05:00 from read 1.1 at +00:00:00:00
  damaged 00:20:05:00 00:20:06:00 from read 2.1 at +00:00:00:00
  sound 00:20:06:00 00:20:12:00 from read 2.1 at +00:00:01:00
OK order 1 of 2027-01-08T06:35:11.700Z: 1 excerpt from 2 tapes in 00:07:13, 25 frames damaged
```

The order begins with its tape list. An operator captures each `read`, whose timecodes are the tape's. An editor then lays each excerpt's parts end to end. A part's timecodes are the program's, and `at +…` says how far into the read it begins.

**Meera, an archivist, finds new damage on one of the tapes.**

```
> LOGIN demo-token-for-meera
OK welcome, meera
> DAMAGE B-7 00:40:52 00:40:55
OK B-7 has 1 damaged stretch
```

**Kiran, an operator, takes the order and finishes it.** The desk calls a queued order a job. It warns Kiran of the new damage.

```
> LOGIN demo-token-for-kiran
OK welcome, kiran
> QUEUE
job asha 1: 2 tapes in 00:07:13 (waiting)
OK 1 listed
> TAKE
tape 1 B-7
  read 1.1 00:40:48:00 00:41:05:00
tape 2 U-102
  read 2.1 00:15:05:00 00:15:12:00
warning read 1.1 00:40:52:00 00:40:55:00 has 75 frames now damaged
OK job asha 1: 2 tapes in 00:07:13 (taken by kiran)
> DONE asha 1
warning read 1.1 00:40:52:00 00:40:55:00 has 75 frames now damaged
OK job asha 1: 2 tapes in 00:07:13 (done)
```

If Asha now gives `ORDER 1`, she sees her order again, with these lines just before its `OK` line:

    warning excerpt 1 00:19:52:00 00:19:55:00 had 75 frames damaged on B-7 when captured
    warning excerpt 1 00:19:52:00 00:19:55:00 has 75 frames now damaged on B-7

## Commands and their rules
A request is one line. A reply ends with its only line that begins with `OK` or `ERR`, and the word after `ERR` is a reason from src/reply.stet, or `idle`. A timecode is `HH:MM:SS:FF` at 25 frames a second, or `HH:MM:SS`. An out point is the first frame that's left out. Commands and ids may be in any case, but a researcher's name is typed as in the staff file.

| Who | Command | What it does |
|-|-|-|
| Anyone | `HELP`, `LOGIN token`, `QUIT` | |
| Researchers | `FIND [words]` | Lists the programs with all of those words in their id or title |
| | `SHOTS program`, `COPIES program`, `TAPE tape` | Lists shots, copies, or a tape's copies, its damage and your waiting or taken orders for it (for an operator, everybody's) |
| | `MORE` | Continues the last list, 50 at a time |
| | `MARK program in out`, `BASKET`, `DROP excerpt`, `CLEAR` | Fills, shows and empties your basket |
| | `CHECKOUT [seconds]` | Quotes, with margins of 2 seconds or that many |
| | `CONFIRM` | Orders what was quoted, and empties the basket |
| | `ORDERS`, `ORDER number` | Lists your orders, or shows one again, with any warnings |
| | `CANCEL number` | Cancels your waiting order |
| | `AGAIN number` | Marks all of your order's excerpts again, or none if `MARK` would refuse one |
| Operators too | `QUEUE` | Lists everybody's waiting and taken orders, as they were confirmed |
| | `TAKE [researcher number]` | Takes the first waiting order or that one, or shows the one that you hold |
| | `DONE researcher number` | Finishes the order that you hold |
| | `RELEASE researcher number` | Makes anyone's taken order wait again, in its old place |
| Archivists too | `PROGRAM program length title` | Adds or corrects a program |
| | `SHOT program in out description`, `UNSHOT program in` | Adds or removes a shot |
| | `RECORD program in out tape position`, `UNRECORD tape position` | Adds or removes a copy, which begins at that position on the tape |
| | `DAMAGE tape in out`, `REPAIR tape in out` | Marks a stretch as damaged or sound, in the tape's timecode |

### Staff
The staff file has a line of `name role token` for each person, and is read at startup. Everyone in it is a researcher. Role 2 is an archivist too, and role 3 an operator. A name has every role that any of its lines gives it, with any of its tokens.

Make each token from 16 random bytes, since guesses from a private network aren't limited. The connection isn't encrypted, so keep it to a trusted network.

### Finding programs
Besides case, `FIND` ignores the joiners U+200C and U+200D, Devanagari's nukta (but no other script's) and the accents U+0300 to U+036F, even as part of a single character. So `cafe` finds "Café", and either way to type Marathi's eyelash ra finds the other. Vowel signs, the virama and the anusvara count. A no-break space is ignored at either end of a word, and is an ordinary character inside a word or a title. A word with nothing left matches every program.

In words, titles and ids, each of these pairs matches both ways:
- A Devanagari digit matches the same digit from 0 to 9.
- ॲ (U+0972) matches अ followed by U+0945, with or without a joiner between them.
- The apostrophe U+2019 matches U+0027.

Titles and descriptions are printed as they were entered, except that a tab or a run of spaces becomes one space.

### Quotes
The desk puts sound frames first, even in a margin and even if that takes another tape. Next it looks for the fewest tapes, and then for the fewest splices on those tapes.

It doesn't promise the least total time. But if all that an order reads from one tape could be read from one other tape at least a second sooner, and with no more splices, the desk swaps them. If the new tape also saves a splice elsewhere, those frames are read from it too, even if the whole order then takes longer.

The quoted time is for one deck, and leaves out any wait behind other orders. It allows two minutes to handle each tape, reading at the speed of play, and winding and rewinding at 40 times that. Winding is counted from 00:00:00:00, wherever a tape's timecode begins.

### Orders and the queue
An order is `waiting`, `taken by` an operator, `done` or `cancelled`. A new one is waiting, unless it has no tapes. Such an order is done from the start, as are those that were saved before the desk had a queue.

An operator holds one order at a time, even after hanging up, and `TAKE` shows it again with fresh warnings. Operators never see an order's excerpts.

The operators' commands and `CANCEL` are refused for the first of these reasons that applies: `denied` if it's for operators and you aren't one, `missing` if there's no such order or nothing to take, `status` if the order's status rules it out, and `full` if you name a waiting order while you hold another.

Before a tape goes back to the vault, `TAPE` shows whether it's still needed. After the tape's copies and damage, it lists each waiting or taken order that has it in its tape list, in the queue's order. **Only an operator sees everybody's.** Anyone else sees just their own. These lines are all on the last page, with the statuses as they are when that's asked for.

### Warnings
The catalog may change after an order is issued. The order stays as it was, and gets warnings of two kinds, whatever its status. Margins count in both, and one frame may be in both.
- A frame is **now damaged** if the order calls it sound, and the place that it's read from is marked damaged now, even if that copy has been removed.
- A frame is **now misplaced** if the catalog doesn't have that frame of that program at the place where the order reads it. That happens when a copy is removed, moved or recorded over. Frames that the order calls damaged count too.

All the damage lines come before the misplaced ones. A line's timecodes run from the first such frame to the out point of the last, and its count leaves out any others between them.
- `ORDER` has a line for each excerpt and tape with such frames, by excerpt and then in the order of the tape list. Its timecodes are the program's.
- `TAKE` and `DONE` have a line for each read with such frames. Its timecodes are the tape's, and a frame counts once, however many excerpts share it.

`ORDER` keeps the warnings that it had at `DONE` for good, and prints them ahead of any present ones. The desk doesn't know when each tape was really read, so **a mark that's repaired before `DONE`, or made after it, isn't kept.** The same goes for a copy that's put back before `DONE`, or moved after it. Orders that were done before the desk kept warnings have none, and a build from then won't start on this one's data.

To get a good copy instead, `CANCEL` the order while it's still waiting, mark its excerpts with `AGAIN`, and check out.

### Lost replies and failing disks
If the reply to `CONFIRM` is lost, sign in again and look at `ORDERS`. Either the order is there or the basket still is, since `ORDERS`, `ORDER`, `BASKET` and `CHECKOUT` first wait for any change that the desk is still saving. So does `QUEUE`, for an operator who has lost a reply. If a failing disk leaves that in doubt, they're refused.

`TAPE` waits too, but is refused only if its page would have a `job` line. So until the disk recovers, it may leave out an order whose `CONFIRM` said that it may have been saved.

### Limits and measurements
| What is limited | The limit |
|-|-|
| A request | 2,048 bytes |
| Silence on a connection | 30 minutes |
| An id | 40 letters, digits and `-_./` |
| A title or a description | 1,000 bytes, with no control characters |
| A program, a tape or a margin | 24 hours |
| Copies of a program | 100 |
| Damaged stretches on a tape | 1,000 |
| Excerpts in a basket | 100 |
| Copies and damaged stretches that a basket's excerpts cross, with their margins | 12,000 in all |
| One researcher's orders, for life | 100,000, with 1,000,000 lines in all |
| Orders that `TAPE` lists | 50 |

On worn tapes, even a single excerpt may cross too much for `CHECKOUT`, and the researcher then marks a shorter one. If a tape has more orders than `TAPE` lists, the reply ends like `OK 51 listed, 2 jobs left out`, and `MORE` doesn't go on to those.

Both of the planner's searches have a budget:
- Finding the fewest tapes is NP-hard. If a tangled basket uses up that budget, the quote has a `note` that fewer tapes might do. Even then, no tape in the order is spare.
- The search for swaps cuts the excerpts wherever a copy or a damaged stretch begins or ends, and stops trying tapes once it has looked at those pieces 200,000 times in all. Each round looks at every piece once, and again for each other tape that it tries for it. So only a basket that crosses a thousand or more copies and damaged stretches is likely to miss a swap, and its quote doesn't say so.

The catalog, baskets and orders have to fit in memory. Kept warnings have no quota, and a quote holds the damage marks of all its programs' copies.

| What was measured | Memory or time |
|-|-|
| 100,000 programs, with 200,000 copies and 500,000 shots | 65 MB |
| One researcher's whole quota of the largest orders | About 120 MB |
| Their kept warnings, with both kinds on every part | Another 250 MB |
| A quote for a full basket whose 10,000 copies each had 1,000 marks, with its catalog | About 530 MB |
| Quoting the largest baskets, which doesn't hold up other clients | About 1.5 seconds |
| `TAKE` of an order with 10,000 tapes | Under 0.1 seconds |
| `DONE` with 20,000 warnings, which holds up other clients while it finds them | 0.25 seconds |
| `QUEUE` or a small `TAKE` with 100,000 finished orders, or `TAPE` with 300,000 | Under a millisecond |
| `TAPE` with 300,000 waiting and taken orders that you may see, all of which it looks through | 0.15 seconds |

## What's proved
The proofs are about what the desk works out and saves. The steps on either side are only tested. They are reading a command, knowing who gave it, passing it to the proved code, and printing the answer. No proof says that a valid request is accepted or that a plan is found, and all of them assume that Stet's store works as it says.

**Quotes and orders** (src/promises.stet). A plan is the tape list and the parts of each excerpt. These rules hold of a quote's plan, for the basket and the catalog at that moment, and again at the moment that it's saved as an order.
- Each excerpt, with its margins, is made up of parts with no gap and no overlap.
- Each part names a stretch of tape that holds exactly its frames. It's unavailable only if no copy has any of them.
- A part is called damaged exactly when its frames are, and then no copy has any of them sound.
- Each tape is listed once, and its reads go forward without overlapping. The reads have all that the parts need, and nothing else.
- No frame of a program is read twice. This rests on the rule below that copies don't overlap.
- No tape is spare. Without it, the order's other tapes would lack some frame, or have it only damaged where it could be sound.
- `CONFIRM` saves the very plan that was quoted.

**Warnings** (src/warnings.stet and src/footprints.stet). The desk finds exactly the frames that an order calls sound and reads from a place that's now marked damaged, and exactly those that are misplaced. It does so for each excerpt and tape, and for each read that an operator is shown. The order, timecodes and counts of the `warning` lines are only tested, as is that `DONE` prints them.

**Saved data** (src/state.stet and src/session.stet). No command can break these:
- An order is never removed, nothing of it changes but its status, and saving one empties its owner's basket.
- A new order is waiting, or done if it has no tapes. Its place in the queue never changes.
- An order that's finished keeps just the warnings that the desk finds for it at that moment. They never change afterward, and no order gets any at another time.
- An order that's done or cancelled stays so. A taken one has to be released before it can be cancelled or go to another operator.
- No operator comes to hold two orders, and no copies come to overlap on a tape. Both are proved of an archive that starts empty, or that already keeps the rule.
- A program is never removed.
- Only an archivist changes the catalog, and nobody changes another's basket or what's in their orders.
- Only its owner cancels an order. Only an operator takes or releases one, they take it for themselves, and only its holder finishes it.

**The queue** (src/state.stet and src/tape_room.stet). The queue holds every waiting or taken order, and no other. If any is waiting, the search for the next order finds the first waiting one in the queue. It's only tested that `TAKE` then takes that one, that orders join the queue as they're confirmed, and that `QUEUE`'s pages list each once and in that order.

**A tape's orders** (src/tape_room.stet). `TAPE` finds exactly the waiting and taken orders that have the tape in their tape list.
- For an operator, it finds everybody's, in the queue's order. That it finds none twice is only tested.
- For anyone else, it finds just their own, each once, in the order of their numbers.

The limit of 50 and the count of the rest are only tested. So is what `TAPE` does while a disk is failing.

**Privacy** (src/privacy.stet). Other people's baskets, orders, statuses and kept warnings make no difference to the replies that you get, or to what your commands do to the catalog and to your own basket and orders.

The exceptions are an operator's `QUEUE`, `TAPE`, `TAKE`, `DONE` and `RELEASE`, and the `MORE` of those lists. They may depend on which orders there are, and on each one's place in the queue, status, quoted time, tape list and the stretches of tape that it calls sound. `TAKE` and `DONE` may also depend on the stretches where its frames are misplaced. They depend on nothing else in an order or a basket. That they print no more than this page describes is only tested.

The privacy proof follows a hand-kept list of what each command calls, and that the desk makes just those calls is only tested. It doesn't cover how long a reply takes, panics, or the refusals of a desk that's busy or can't save.

**Damage marks** (src/spans.stet). Joining a tape's marks loses no damaged frame and invents none, and cutting a stretch out of them removes just that stretch. That `DAMAGE` and `REPAIR` save the result is only tested.

## What's checked at run time
- Besides being proved, a change is refused if it would alter or remove an order, give it a status or a place that it can't have next, alter or remove its kept warnings, keep any except as it's finished, give an operator two orders, remove a program or make copies overlap. Rows that it doesn't touch aren't checked again.
- `CONFIRM` compares the basket and its programs with those that were quoted, in the same change that saves the order.
- The searches that choose tapes and copies aren't proved to find the right frames. Every quote checks that they left no gap, and that each copy is on a chosen tape and has its frames in their best condition, and would end the connection if not. The rules about a plan's frames are proved of whatever passes.

## What's only tested
Random archives and dialogues are compared with plain models.
- They check that valid requests are accepted, that a plan is always found, that it takes the fewest tapes and then the fewest splices, and that no one swap would save time.
- They check the printed quotes, orders and warnings, with their times and totals.
- They check exactly when a quote goes stale, what `FIND` ignores, and the replies and refusals of the catalog's, the basket's and the tape room's commands.

Simulations check that an order is issued once, and survives races, crashes and a failing disk with its status and its kept warnings. They also check what's shown after a lost reply.

Only fixed examples check sign-in, a full desk, shot lists, the quotas, `TAPE`'s pages, data that earlier builds saved, and the example on this page. test/run.stet follows the largest orders through the built server. The measurements were made by hand, including that finished orders don't slow the queue or `TAPE`. Nothing tests what a desk does when it's too busy to compute, or has seen too many wrong tokens.
