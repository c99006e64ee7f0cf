# Notes

## Rules that must always hold
1. No section is ever held by two movers at once. A mover is a crew or a train.
2. A train takes its next section and releases its last one in a single step.
3. A request for a run of sections is granted whole or not at all, and a granted run is contiguous and inside the possession's limits.
4. Each worksite's protection is opened once and closed once, even if its crew is abandoned or never gets the site.
5. Handback is declared only when every site is closed and no train remains inside the possession, or is yet to enter it.
6. The report's account of a wait for track is true and complete. Every second is put down to a mover that really held a section that was being waited for, or if a train was kept back from a free section, to a train that its move would really have shut in. Every second of a train's wait has exactly one line. A crew is listed as abandoned "while waiting for its site" only if the report shows that wait, and who held the site.
7. The same plan always gets the same prediction, in whatever order the tasks happen to run.
8. A regulated night never deadlocks, so every train leaves and there's always a handback. Yet no train is kept back from a move that leaves a way out.
9. No train enters, and no crew goes on the track, before the one that it follows has finished.
10. Nothing in a plan is skipped as a comment unless it follows a `#` that begins a word.

## Other rules
These are the ones that neither SPEC.md nor README.md gives.

### Trains and crews
- Section n adjoins n + 1, and a train fits in one section.
- A train runs each section that it enters at full speed, rounded up to a whole second, and unloads after that. Stopping and turning cost nothing, so a section where it turns is run once.
- A waiting train keeps its section. One that's waiting to enter holds nothing.
- It's a crew's hold on its site that keeps trains out, and not its protection. So a train may run through a site whose crew is waiting, but can't enter one that's held, even to unload there. Crews and trains don't depend on each other in any other way, except by `after`.
- A section that's released can be taken in the same second.
- A mover has no claim on the sections that it's waiting for, so later movers may take them while a crew waits for the rest of its site, or while a train is kept back. A crew can be passed over even in the second when its whole site is released, because a train lets go of its rear section only on its own turn.
- Work that ends exactly at the `abandon` time is finished. A site that comes free exactly then isn't taken. A crew that's abandoned on its site takes its full clearing time.

### Deadlocks
- A crew whose site is behind a deadlock is abandoned at its `abandon` time, or if it has none, once nothing else is left to happen. So a slow crew elsewhere can make it an overrun.
- A crew that follows a train that never leaves is abandoned once nothing else is left to happen, whatever its `abandon` time. It opens and closes its protection in that second.
- Either crew has then finished, so its followers go on with the track that's left. They aren't named as holding up a wait that was given up before they took their sections.

### Keeping trains back
- The trains may take a way out in any order. Crews, and trains that haven't entered, play no part in whether there is one.
- Who may go is judged afresh after every move and every release, so a train goes in the very second that it may.
- A wait for a section is one wait, however often the section is held or free. The seconds when it's free get "kept back" lines, in time order among the holders' lines.
- Such a line counts a train as shut in if it couldn't leave even after all that can have gone. Each second is judged as things stand once its moves are over. Unbroken seconds that name the same train make one line, even if that train moves meanwhile, and no line is of zero length.
- `Kept back` comes between `Abandoned` and `Sites`, and is left out if it's empty. It goes by when each wait began, and then by the plan's order. It names each train of a wait's "kept back" lines once, in the order first named.

### Times
- `due` is the next time after `from` that the clock shows it, so a possession is shorter than 24 hours, and a plan with the two swapped is still accepted.
- `start` and `abandon` have to lie between `from` and `due`, and `abandon` has to be after `start`.
- A site that closes, or a train that leaves, exactly on `due` is on time.
- A predicted time that's 24 hours or more after `from` is marked, as in `01:00:00+1d`.
- A plan is refused if its crews and trains, going one at a time, might take longer than the clock can count, which is 292 billion years.

### Reading a plan
- Sections outside the limits may be listed, but a site or a route that uses one is refused.
- Only one of a plan's mistakes is reported, and it may not be the one on the earliest line.
- Nothing marks the end of a plan, so one that's cut short is rehearsed if what's left is a good plan.
- A line with a line break other than LF or CR LF in it, such as a lone CR, is refused, even if that's in a comment. But CRs and form feeds at either end of a line are accepted, as spaces are, and a byte-order mark at the start of a line is skipped.
- Names that differ in case are different names, and names that differ only in how an accent was typed are the same. That goes for the name in `after` too.
