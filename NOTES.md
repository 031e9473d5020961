# Notes

## Open questions about the spec
None.

## Rules that must always hold
1. Every frame that I ask for is in my order at the right place, or I'm told that it's unavailable. I'm told that only if no tape holds it.
2. I never get a damaged frame when a sound copy of it exists, and never without being told.
3. Each tape is loaded once for my order, and is read forward only.
4. No frame is read twice, however my excerpts overlap, and no tape is loaded that I could do without.
5. The order that I confirm is the one that I was quoted, and is still right for my basket and the archive at that moment.
6. A confirmed order is issued once and is never lost, and nothing of it changes but its status.
7. Only I see my basket and my excerpts. Operators see an order's `job` line, its tape list and its reads' warnings, and nobody else sees anything of it. Only an archivist changes the catalog.
8. Whenever I look at my order, its `now damaged` lines count every frame that it calls sound and that's now marked damaged where it's read, and no other.
9. The two ways to type an eyelash ra find the same programs.
10. No order is with two operators at once, and one that's done or cancelled stays so, through any race or crash.
11. Every order that's neither done nor cancelled is in the queue, exactly once.
12. `TAPE` never lists an order that's done or cancelled, one that doesn't use the tape, or one order twice.
13. For a tape that no waiting or taken order uses, `TAPE` has just its copies and damage.
14. Whenever I look at my order, its `now misplaced` lines count exactly the frames that are misplaced.
15. The warnings that my order had at `DONE` stay with it, unchanged, through any change to the catalog, race or crash.

## Other rules
- A frame that has only damaged copies is delivered, and the quote and the order both flag it.
- Sound frames come first, even at the cost of another tape, and even in a margin. Then comes the fewest tapes, and then the fewest splices on those tapes.
- The quoted time leaves out any wait behind other orders.
- A margin stops at the ends of its program. An excerpt has to be inside its program when it's marked, and if the program is shortened later, the rest is reported as unavailable.
- A program can't be shortened past one of its shots or copies, and can't be removed.
- To `FIND`, a no-break space inside a title or a word is a character like any other, and doesn't separate words. At either end of a word, it's ignored.
- `FIND` takes ॲ as अ with a vowel sign, so `FIND अ` finds it, however it was typed.
- Shots may overlap. A second shot with the same in point replaces the first.
- Copies can't overlap on a tape. A tape exists while it holds a copy, and its damage marks outlast its copies.
- Damage marks that overlap or touch are joined. `TAPE` lists them all on its last page, which may then have over 50 lines.
- `TAPE` lists an operator everybody's waiting and taken orders for the tape, and anyone else just their own. The limit of 50 and the number left out count only those.
- An order's tape list alone decides whether `TAPE` lists it, even if the copy that it reads has been removed. A tape with no copies is still missing.
- While a failing disk leaves a change in doubt, a page of `TAPE` is refused only if it would have a `job` line. So until the disk recovers, it may leave out an order whose `CONFIRM` said that it may have been saved.
- Finished orders don't slow `TAPE`.
- An excerpt keeps its number when others are dropped. The numbers start again after `CLEAR` or `CONFIRM`.
- A basket is saved, and shared by its owner's connections. A quote lasts only as long as its connection and its sign-in.
- A quote is stale while the basket differs from what was quoted, or the length, copies or damage of any program in it. A damage mark that reaches into a copy counts as a whole, even where it runs on outside. Undoing the change makes the quote good again.
- A basket with nothing available can still be confirmed, as an order with no tapes.
- Warnings, even those kept from `DONE`, are no part of an order, so they don't change its `OK` line or `ORDERS`. Neither they nor the status line count toward the quota of lines. The reply to `CONFIRM` has present ones too, if the catalog changed just after the order was saved, but never kept ones.
- Tapes are listed in the order of their ids. Where tapes would do equally well, those that need less winding are favored.
- A tape is swapped for a quicker one only if that saves at least a second, and adds no splice to what was read from it. If the new tape also saves a splice elsewhere, that's read from it too, even if the whole order then takes longer.
- Excerpts that overlap or touch get the fewest splices as one stretch, so one of them may have a splice that it wouldn't need alone.
- The totals of damaged and unavailable frames count each excerpt separately, with its margins.
- A name has every role that any line of the staff file gives it, with all of its tokens.
- An order is waiting, taken by an operator, done or cancelled. A new one is waiting, unless it has no tapes. Those are done from the start, as are orders that were saved before there was a queue.
- Only its owner cancels an order, and only while it's waiting. Only its holder finishes it, and any operator may release it.
- An operator holds one order at a time, even after hanging up, and may take one of their own.
- The queue is in the order in which the orders were saved, whatever the clock said, and a released order keeps its place.
- An order stays in the queue if its owner leaves the staff file, and stays taken if its holder does, until it's released.
- `CONFIRM`, `TAKE`, `DONE` and `RELEASE` show the status that they gave the order, even if someone has changed it by the time of the reply.
- `DONE` saves an order's warnings with its status, or neither. So while the desk's memory is full, it may refuse to finish an order that has warnings.
- An operator's refusal doesn't say whether an order was done or cancelled.
- A `FIND`, `SHOTS`, `COPIES`, `TAPE` or `ORDERS` that's refused, for whatever reason, leaves `MORE` with no list. Any other refusal, even of `QUEUE`, leaves it with the list that it had.
- `AGAIN` marks all of an order's excerpts or none, whatever its status, and they get new numbers.
- Someone who has signed in may have any number of connections.
- Any refusal before sign-in closes the connection, as do a line of over 2,048 bytes and 30 minutes of silence. Blank lines get no reply.
- `LOGIN` has to be among a connection's first ten lines, counting blank ones. Until then, a connection that's been quiet for 5 seconds gives up its place if the desk is full. Someone who has signed in never does.
- An id is up to 40 letters, digits and `-_./`. A title or a description is up to 1,000 bytes, with no control characters. A program or a tape is up to 24 hours long.
- The quotas are 100 excerpts in a basket, 100 copies of a program, 1,000 damaged stretches on a tape and 100,000 orders for a researcher, with 1,000,000 lines in all. A `DAMAGE` or a `REPAIR` that would leave more stretches is refused, and changes nothing. `CONFIRM` refuses an order that doesn't fit, and leaves the basket. Orders are never removed, even if they're cancelled, so those quotas are for life. Orders that were saved before lines were counted have none against them.
