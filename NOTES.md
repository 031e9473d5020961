# Notes

## Open questions about the spec
- **What if the only copy of a frame is damaged?** The spec bars damage only "when a sound copy exists". So the damaged copy is used, and the quote and the order both say so.
- **What comes first, picture or speed?** Sound frames do, even at the cost of another tape, and even in a margin. Then comes the fewest tapes, and then the fewest splices on those tapes.
- **Who keeps the catalog?** The spec doesn't say. Archivists do, through the same dialogue.
- **How long does retrieval take?** The spec gives no figures. The ones in README.md are guesses for one deck, and leave out any wait behind other orders.
- **Which timecode?** 25 frames a second, as Indian television uses.

## Rules that must always hold
1. Every frame that I ask for is in my order at the right place, or I'm told that it's unavailable. I'm told that only if no tape holds it.
2. I never get a damaged frame when a sound copy of it exists, and never without being told.
3. Each tape is loaded once for my order, and is read forward only.
4. No frame is read twice, however my excerpts overlap, and no tape is loaded that I could do without.
5. The order that I confirm is the one that I was quoted, and is still right for my basket and the archive at that moment.
6. A confirmed order is issued once, and is never lost or changed.
7. Only I see my basket and my orders, and only an archivist changes the catalog.
