# Notes

## Open questions about the spec
None.

## Rules that must always hold
1. Every frame that I ask for is in my order at the right place, or I'm told that it's unavailable. I'm told that only if no tape holds it.
2. I never get a damaged frame when a sound copy of it exists, and never without being told.
3. Each tape is loaded once for my order, and is read forward only.
4. No frame is read twice, however my excerpts overlap, and no tape is loaded that I could do without.
5. The order that I confirm is the one that I was quoted, and is still right for my basket and the archive at that moment.
6. A confirmed order is issued once and is never lost, and nothing of it changes but its status.
7. Only I see my basket and my excerpts. Operators see an order's `job` line, its tape list and its reads' warnings, and nobody else sees anything of it. Only an archivist changes the catalog.
8. Whenever I look at my order, its warnings count exactly the frames that are now damaged or now misplaced, as README.md defines those.
9. The warnings that my order had at `DONE` stay with it, unchanged, through any change to the catalog, race or crash.
10. No order is with two operators at once, and one that's done or cancelled stays so, through any race or crash.
11. Every order that's neither done nor cancelled is in the queue, exactly once.
12. Besides a tape's copies and damage, `TAPE` lists only the waiting and taken orders that use it, and none twice.
13. The two ways to type an eyelash ra find the same programs.

## Other rules
These are the ones that neither SPEC.md nor README.md gives.

### The catalog and its lists
- A program can't be shortened past one of its shots or copies.
- Shots may overlap. A second shot with the same in point replaces the first.
- A tape exists while it holds a copy, and its damage marks outlast its copies. A tape with no copies is missing to `TAPE`, `DAMAGE` and `REPAIR`, even if an order needs it.
- Damage marks that overlap or touch are joined. `TAPE` lists them all on its last page, which may then have over 50 lines.
- A `DAMAGE` or a `REPAIR` that would leave a tape too many stretches is refused, and changes nothing.
- `TAPE` lists an order even if the copy that it reads has been removed. The limit of 50 and the number left out count only the orders that you may see.
- `FIND` takes ॲ as अ with a vowel sign, so `FIND अ` finds it, however it was typed.
- A `FIND`, `SHOTS`, `COPIES`, `TAPE` or `ORDERS` that's refused, for whatever reason, leaves `MORE` with no list. Any other refusal, even of `QUEUE`, leaves it with the list that it had.

### Baskets and quotes
- A basket is shared by its owner's connections. A quote lasts only as long as its connection and its sign-in.
- An excerpt keeps its number when others are dropped. The numbers start again after `CLEAR` or `CONFIRM`. `AGAIN` gives new numbers, and works whatever the order's status.
- A margin stops at the ends of its program. An excerpt has to be inside its program when it's marked, and if the program is shortened later, the rest is reported as unavailable.
- Tapes are listed in the order of their ids. Where tapes would do equally well, those that need less winding are favored.
- Excerpts that overlap or touch get the fewest splices as one stretch, so one of them may have a splice that it wouldn't need alone.
- The totals of damaged and unavailable frames count each excerpt separately, with its margins.
- A quote is stale while the basket differs from what was quoted, or the length, copies or damage of any program in it. A damage mark that reaches into a copy counts as a whole, even where it runs on outside. Undoing the change makes the quote good again.

### Orders
- A basket with nothing available can still be confirmed, as an order with no tapes.
- `CONFIRM` refuses an order that doesn't fit its owner's quotas, and leaves the basket. Cancelled orders still count. Warnings and the status line don't count as lines, and orders that were saved before lines were counted have none against them.
- Warnings don't change an order's `OK` line or `ORDERS`. The reply to `CONFIRM` has present ones if the catalog changed just after the order was saved, but never kept ones.
- The queue is in the order in which the orders were saved, whatever the clock said. An operator may take an order of their own.
- An order stays in the queue if its owner leaves the staff file, and stays taken if its holder does, until it's released.
- `CONFIRM`, `TAKE`, `DONE` and `RELEASE` show the status that they gave the order, even if someone has changed it by the time of the reply.
- `DONE` saves an order's warnings with its status, or neither. So while the desk's memory is full, it may refuse to finish an order that has warnings.
- An operator's refusal doesn't say whether an order was done or cancelled.

### Connections
- Someone who has signed in may have any number of connections.
- Any refusal before sign-in closes the connection, as does too long a line or a silence. Blank lines get no reply.
- `LOGIN` has to be among a connection's first ten lines, counting blank ones. Until then, a connection that's been quiet for 5 seconds gives up its place if the desk is full. Someone who has signed in never does.
