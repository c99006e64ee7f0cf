# Reviews

## 2027-01-07, at 1ed6a45

**No bug found.**

### What was tried
- 40,000 random plans, with and without `--regulate`, against a separate second-by-second model of NOTES.md's rules. Every report and exit code matched. The plans were crowded with ties, crews with nothing to do, `abandon` times and chains of `after`, and ran over midnight. About 10,000 deadlocked, and about 10,000 kept a train back.
- Odd `after` values (empty, itself, two names, a section's number, the wrong case, an accent typed both ways, control characters), the largest numbers, and `start` on and just after `due`.
- CR LF, lone CR, UTF-16, a plan given twice, a report piped back in, a link, a pipe, a folder, closed input and output, a full disk, and the example plan cut short at every byte.
- Large plans. 500 sections, 100 trains and 500 crews take 0.5 s with `--regulate`. 100,000 sections take 0.4 s, and 5,000 crews under 2 s.

### For the owner to decide
None of these breaks a written rule, but each could mislead a planner. The plans are on four sections of 500m, from 00:00 and due at 02:00, and each train has `speed=30km/h`.

1. **A late leader can cancel a job, and the night still passes.**

       train Ballast route=1,3(60min),1
       crew Weld site=4 setup=5min work=20min clear=5min abandon=01:00 after=Ballast
       train Tamper route=4,1 after=Weld

   Weld never goes on the track, and Tamper runs anyway. The headline is "Handback at 01:09:00, with 51min to spare", and the exit code is 0. Weld is listed as abandoned "while waiting for its site", though its site was free all the time. Should the headline or the exit code show undone work, and should that line blame Ballast?
2. **A crew can overrun long after its `abandon` time, without ever being on the track.** With `3(2h30min)` in that plan, `Overruns` has "crew Weld: site on section 4 closes at 02:35:00, 35min late". This is NOTES.md's first open question.
3. **On a deadlocked night, a chain of `after` runs without its first job.** In the first plan, give Ballast `3(30min)` and Tamper `route=4(10min)`, drop `abandon`, and add `train Spoil route=1,4 start=00:05`. Ballast never leaves and Weld never starts, yet Tamper "enters at 00:33:00, leaves at 00:44:00". The headline does say "No handback". This is NOTES.md's second open question.
4. **An open protection doesn't keep trains out while its crew waits.**

       train First route=1,2(10min),4
       crew Weld site=2-3 start=00:02 setup=5min work=20min clear=5min
       train Second route=1,4 start=00:05

   Weld "opens at 00:02:00", and Second, which wasn't ready until 00:05, runs through the site at 00:12. A waiting crew doesn't keep its place against later crews either, so one with a long site can be passed over until it's abandoned. If real protection would stop that train, these times are wrong.
5. **A night when the clocks go forward is an hour shorter than the program thinks.** With `from=23:30 due=05:30`, 5h 30min of work has "30min to spare", and would really be 30min late. README.md warns of it, but the report can't.
6. **A plan that's cut short can pass.** examples/relaying.plan is 9min 36s late. Without its last line it has "19min to spare", and exits with 0. Nothing marks the end of a plan, so only the missing train shows it.
7. **`--regulate` is slow with hundreds of trains that wait to enter.** Half of them run the whole line one way, and half the other. 200 trains on 500 sections take 5 s, and 500 on 1,000 take 87 s, against 0.7 s without the flag. That's far beyond a real night.

## 2027-01-07, at a4f2770

**No bug found.** This second review looked where the one above didn't.

### What was tried
- 6,000 random plans of up to 40 sections and 50 movers, with and without `--regulate`. Each mover's times, waits and holders were rebuilt from the plan and the printed report, and they all added up, with no section held twice.
- Changes to those plans that should move no time: another `from`, the other lines and the fields shuffled among the movers' lines, and the track numbered backwards from 4,294,967,295. None did. Where there was a handback, replacing `after` with the `start` that it came to moved a time only as in case 2 below.
- Doubled, shortened and misspelt options, about 45 odd durations, routes and times, and names with emoji, joiners, invisible characters and right-to-left text.
- Signals during a rehearsal, an interrupt while reading, stopping and resuming, a terminal as input, and non-blocking pipes that stall for 12 s. One plan run 1,000 times, 16 at once, gave just one report with `--regulate` and one without.
- Other large shapes. 1,000 crews on one section, a route of 100,000 stops, a convoy of 200 trains, 5,000 followers of one crew and a chain of 5,000 behind a deadlock each take under 1 s. 20,000 crews at once take 4 s.

### For the owner to decide
The plans are on the same track as above, with the same `from`, `due` and speed.

1. **The order of the lines can decide whether there's a handback.**

       train Rails route=1,4
       train Ballast route=1,3(30min),1

   This has "1h 24min to spare". With the two lines swapped, it deadlocks. NOTES.md gives a tie to the earlier line, but README.md says that lines "may come in any order", and the report doesn't say that its verdict hangs on a tie. Movers with no `start` are all ready at `from`, so ties are common.
2. **Following a crew that has nothing to do isn't quite the same as a `start`.**

       train Rails route=1,4 start=00:10 after=Permit
       train Ballast route=1,3(30min),1 start=00:10
       crew Permit site=4 start=00:10 setup=0s work=0s clear=0s

   Permit closes at 00:10:00, so Rails doesn't start late. Yet it loses the tie to Ballast, and the night deadlocks. Without `after=Permit`, or if Permit works for the one second up to 00:10:00, the handback is at 00:46:00. NOTES.md has this rule, so it isn't counted as a bug. But the ticket and README.md say, with no exception, that a follower goes on as if that time had been its `start`.
3. **A `#` in the middle of a word starts a comment.** With trains Ballast and Ballast2, a line that ends `after=Ballast#2 start=01:55` is accepted. It follows Ballast, its `start` is dropped, and the night has "25min to spare". Should a `#` that has no space before it be refused?
4. **Swapping `from` and `due` can turn a late night into a good one.** Seven hours of work with `from=23:30 due=05:30` is "1h late". With `from=05:30 due=23:30`, and no `start` or `abandon` to be refused, it has "11h to spare" and exits with 0.
5. **`--regulate` can make a night late that's on time without it.**

       train Spoil route=4,3(30min),4(1h),1
       train Ballast route=1,2(35min),3,1

   This has "24min to spare" and no waits. With the flag it's "13min late". README.md and `--help` warn that the test is cautious, but the report doesn't say when keeping a train back was needless.
6. **A crew behind a deadlock can be listed as an overrun because of an unrelated crew.** To case 1's deadlocked plan, add `crew Weld site=2 start=00:10 setup=0s work=10min clear=0s`. Weld is abandoned at 00:33:00. Add two hours of work on section 4 from 00:10, and Weld "closes at 02:10:00, 10min late". NOTES.md has this rule, and the headline does say "No handback".

Two smaller things:
- A regulated report can have no `Kept back` list even though the night deadlocks without the flag, as 71 of the 6,000 plans did. One such plan is ten minutes of work on section 1, with trains on `4,1` and `1,4`. That follows from what the owner settled about a train that only gives way, and README.md warns of it.
- NOTES.md says that a line with a lone CR or another such break in it is refused. A spare CR or form feed at either end of a line is accepted, on purpose (db97eca), and hides nothing.
