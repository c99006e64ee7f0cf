# Notes

## Open questions about the spec
- **When is a crew abandoned?** The spec doesn't say. Here it's when the plan's `abandon` time comes before the work is finished, or when the crew is waiting for a site that deadlocked trains will never leave.
- **Does a crew that never gets its site have any protection to close?** The spec says "opened once and closed once on every path", so yes. Protection opens at the crew's start time, before it asks for its site. It's the reservation that keeps trains out, so a train may still run through a site whose crew is waiting.
- **What shape is the track?** One line, on which section n adjoins n + 1, with no junctions or loops. Trains enter and leave at the possession's limits, and a train fits in one section, since the spec gives it no length.
- **Should trains that meet head-on be kept apart?** No. The spec has each train reserve as it moves, so the rehearsal reports the deadlock and declares no handback.
- **Is a handback exactly on the deadline late?** No. The plan gives the latest time for the handback, so any margin before the first passenger service is the planner's to allow.

## Rules that must always hold
1. No section is ever held by two movers at once.
2. A train takes its next section and releases its last one in a single step.
3. A request for a run of sections is granted whole or not at all, and a granted run is contiguous and inside the possession's limits.
4. Each worksite's protection is opened once and closed once, even if its crew is abandoned.
5. Handback is declared only when every site is closed and no train remains inside the possession.
6. Every second of a delay is put down to a mover that really held a section that was being waited for.
7. The same plan always gets the same prediction, in whatever order the tasks happen to run.
