# Notes

## Open questions about the spec
None.

## Rules that must always hold
1. No section is ever held by two movers at once.
2. A train takes its next section and releases its last one in a single step.
3. A request for a run of sections is granted whole or not at all, and a granted run is contiguous and inside the possession's limits.
4. Each worksite's protection is opened once and closed once, even if its crew is abandoned.
5. Handback is declared only when every site is closed and no train remains inside the possession, or is yet to enter it.
6. Every second of a wait for track is put down to a mover that really held a section that was being waited for, or if a train was kept back from a free section, to a train that its move would really have shut in. Every second of a train's wait has exactly one line.
7. The same plan always gets the same prediction, in whatever order the tasks happen to run.
8. A regulated night never deadlocks: every train leaves, and there's always a handback.
9. No train is kept back from a move that leaves a way out.
10. No train enters, and no crew goes on the track, before the one that it follows has finished.
11. A plan without `after` gets the same report as it did before there was such a field, unless it's refused for a `#` that doesn't begin a word.
12. Nothing in a plan is skipped as a comment unless it follows a `#` that begins a word.
13. A crew is listed as abandoned "while waiting for its site" only if the report shows that wait, and who held the site.

## Other rules
- The track has no junctions or loops. Section n adjoins n + 1, and a train fits in one section.
- A crew's protection opens at its start time, before it asks for its site, and is closed even if it never gets the site. It's the reservation that keeps trains out, so a train may run through a site whose crew is waiting.
- A waiting crew holds none of its site and doesn't keep its place, so later movers may take parts of it and keep the crew waiting. That can happen even in the second when its whole site is released, because a train lets go of its rear section only on its own turn.
- A section that's released can be taken in the same second.
- A train runs each section that it enters at full speed, rounded up to a whole second, and unloads after that. Stopping and turning cost nothing, so a section where it turns is run once.
- A waiting train keeps its section. One that's waiting to enter holds nothing.
- Crews and trains don't depend on each other, except for track and by `after`. A train can't enter a site that's held, even to unload there.
- Work that ends exactly at the `abandon` time is finished. A site that comes free exactly then isn't taken.
- A crew that's abandoned on its site takes its full clearing time. Abandoning a crew doesn't change the exit code.
- Without `--regulate`, nothing keeps trains apart. If they block each other for good, the deadlock is reported and there's no handback.
- A crew whose site is behind a deadlock is abandoned at its `abandon` time, or if it has none, once nothing else is left to happen. So a slow crew elsewhere can make it an overrun.
- The handback is at the moment when the last site closes or the last train leaves. A site or a train overruns if it does that after `due`, or never. Exactly on `due` is on time.
- A plan has no date, so 23:30 to 05:30 is six hours even on a night when the clocks change.
- `start` and `abandon` have to lie between `from` and `due`, and `abandon` has to be after `start`. A possession is shorter than 24 hours, and a predicted time that's 24 hours or more after `from` is marked, as in `01:00:00+1d`.
- Sections outside the limits may be listed, but a site or a route that uses one is refused. Only one of a plan's mistakes is reported, and it may not be the one on the earliest line.
- A line with another kind of line break in it, such as a lone CR, is refused, even if that's in a comment. But CRs and form feeds at either end of a line are accepted, as spaces are.
- Names that differ in case are different names. Names that differ only in how an accent was typed are the same.
- A plan is refused if its crews and trains, going one at a time, might take longer than the clock can count, which is 292 billion years.

With `--regulate`:
- A train enters, or takes its next section, only if that section is free and the move leaves a way out. There's a way out if, after the move, all the trains inside could leave one at a time, in some order, each running the whole rest of its route while the others stand where they are. Crews, times and trains that haven't entered play no part in that.
- A train that's kept back has no claim on the free section, which a crew or another train may take. Crews are never kept back.
- Time kept back counts as waiting. Who may go is judged afresh after every move and every release, so a train goes in the very second that it may.
- A wait for a section is one wait, however often the section is held or free. The seconds when it's free get "kept back" lines, in time order among the holders' lines.
- Such a line names the first train, along the rest of the waiting train's route, that the move would shut in: one that couldn't leave even after all that can have gone.
- Each second is judged as things stand once its moves are over. Unbroken seconds that name the same train make one line, even if that train moves meanwhile. No line is of zero length.
- `Kept back` comes between `Abandoned` and `Sites`, and is left out if it's empty. It lists each wait that has a "kept back" line, by when the wait began and then in the plan's order. It gives the times of the whole wait, and the trains that those lines name, once each, in the order first named.
- A train that only gives way, so that its section is never left free, has no "kept back" line and stays out of `Kept back`.

With `after=NAME`:
- A train has finished when it leaves, and a crew when its site closes, even if it was abandoned.
- The follower starts at its own `start` or in the second when NAME finishes, whichever is later, even past `due`. Its waiting, and its place in a queue, count from then.
- A late start has one line, ahead of the mover's waits. It isn't a wait for track, so it has no holders' lines and isn't under `Kept back`.
- NAME is compared as other names are. A plan is refused if NAME isn't a crew or a train in it, or if movers follow each other in a circle, or one follows itself.
- Whoever follows a train that never leaves never starts. A train then never enters, and overruns. A crew is abandoned once nothing else is left to happen, whatever its `abandon` time, and opens and closes its protection in that second.
- A crew that's abandoned because of a deadlock has finished, even if it never started, so its followers go on with the track that's left. They aren't named as holding up a wait that was given up before they took their sections.
