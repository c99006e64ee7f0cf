# Notes

## Open questions about the spec
- **When is a crew abandoned?** The spec doesn't say. Here it's when the plan's `abandon` time comes before the work is finished, or when the crew is waiting for a site that deadlocked trains will never leave.
- **Does a crew that never gets its site have any protection to close?** The spec says "opened once and closed once on every path", so yes. Protection opens at the crew's start time, before it asks for its site. It's the reservation that keeps trains out, so a train may still run through a site whose crew is waiting.
- **What shape is the track?** One line, on which section n adjoins n + 1, with no junctions or loops. Trains enter and leave at the possession's limits, and a train fits in one section, since the spec gives it no length.
- **Should trains that meet head-on be kept apart?** No. The spec has each train reserve as it moves, so the rehearsal reports the deadlock and declares no handback.
- **When does a crew that's behind a deadlock close its site?** With no `abandon` time, it's once nothing else is left to happen. So a slow crew elsewhere can make it an overrun, though it never went on the track. It could instead close as soon as the trains on its site are deadlocked, or be listed with no time.
- **Should a waiting crew keep its place?** It doesn't, so later movers can take parts of its site for as long as they keep coming. That can happen even in the second when its whole site is released, because a train lets go of its rear section only on its own turn, after those who have waited longer. Keeping the place would hold up the later movers instead.
- **What about the nights when the clocks change?** A plan has no date, so 23:30 to 05:30 is always six hours. On the night when the clocks go forward, that's an hour too generous, unless the planner writes every time as it would be without the change.
- **Is a handback exactly on the deadline late?** No. The plan gives the latest time for the handback, so any margin before the first passenger service is the planner's to allow.

## Rules that must always hold
1. No section is ever held by two movers at once.
2. A train takes its next section and releases its last one in a single step.
3. A request for a run of sections is granted whole or not at all, and a granted run is contiguous and inside the possession's limits.
4. Each worksite's protection is opened once and closed once, even if its crew is abandoned.
5. Handback is declared only when every site is closed and no train remains inside the possession, or is yet to enter it.
6. Every second of a delay is put down to a mover that really held a section that was being waited for.
7. The same plan always gets the same prediction, in whatever order the tasks happen to run.

## Other rules
- Of the movers whose sections are free, the one that has waited longest goes first, and on a tie, the one that's earlier in the plan.
- A waiting crew holds none of its site, so later movers may take parts of it and keep the crew waiting.
- A section that's released can be taken in the same second.
- A train runs each section that it enters at full speed, rounded up to a whole second, and unloads after that. Stopping and turning cost nothing, so a section where it turns is run once.
- A waiting train keeps its section. One that's waiting to enter holds nothing.
- Crews and trains don't depend on each other, except for track. A train can't enter a site that's held, even to unload there.
- Work that ends exactly at the `abandon` time is finished. A site that comes free exactly then isn't taken.
- A crew that's abandoned on its site takes its full clearing time. Abandoning a crew doesn't change the exit code.
- A crew that's behind a deadlock is abandoned at its `abandon` time, or if it has none, once nothing else is left to happen.
- The handback is at the moment when the last site closes or the last train leaves. A site or a train overruns if it does that after `due`, or never.
- `start` and `abandon` have to lie between `from` and `due`, and `abandon` has to be after `start`. A possession is shorter than 24 hours, and a predicted time that's 24 hours or more after `from` is marked, as in `01:00:00+1d`.
- Sections outside the limits may be listed, but a site or a route that uses one is refused. Only one of a plan's mistakes is reported, and it may not be the one on the earliest line.
- A line with another kind of line break in it, such as a lone CR, is refused, even if that's in a comment.
- Names that differ in case are different names. Names that differ only in how an accent was typed are the same.
- A plan is refused if its crews and trains, going one at a time, might take longer than the clock can count, which is 292 billion years.
