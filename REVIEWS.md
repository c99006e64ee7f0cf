# Reviews

## 2027-01-07, at 1ed6a45

**No bug found.**

### What was tried
- 40,000 random plans, with and without `--regulate`, against a separate second-by-second model of NOTES.md's rules. Every report and exit code matched. The plans were crowded with ties, crews with nothing to do, `abandon` times and chains of `after`, and ran over midnight. About 10,000 deadlocked, and about 10,000 kept a train back.
- Odd `after` values (empty, itself, two names, a section's number, the wrong case, an accent typed both ways, control characters), the largest numbers, and `start` on and just after `due`.
- CR LF, lone CR, UTF-16, a plan given twice, a report piped back in, a link, a pipe, a folder, closed input and output, a full disk, and the example plan cut short at every byte.
- Large plans. 500 sections, 100 trains and 500 crews take 0.5 s with `--regulate`. 100,000 sections take 0.4 s, and 5,000 crews under 2 s.

### For the owner to decide
None of these breaks a written rule, but each could mislead a planner. The plans are on four sections of 500m, from 00:00 and due at 02:00, and each train has `speed=30km/h`.

1. **A late leader can cancel a job, and the night still passes.**

       train Ballast route=1,3(60min),1
       crew Weld site=4 setup=5min work=20min clear=5min abandon=01:00 after=Ballast
       train Tamper route=4,1 after=Weld

   Weld never goes on the track, and Tamper runs anyway. The headline is "Handback at 01:09:00, with 51min to spare", and the exit code is 0. Weld is listed as abandoned "while waiting for its site", though its site was free all the time. Should the headline or the exit code show undone work, and should that line blame Ballast?
2. **A crew can overrun long after its `abandon` time, without ever being on the track.** With `3(2h30min)` in that plan, `Overruns` has "crew Weld: site on section 4 closes at 02:35:00, 35min late". This is NOTES.md's first open question.
3. **On a deadlocked night, a chain of `after` runs without its first job.** In the first plan, give Ballast `3(30min)` and Tamper `route=4(10min)`, drop `abandon`, and add `train Spoil route=1,4 start=00:05`. Ballast never leaves and Weld never starts, yet Tamper "enters at 00:33:00, leaves at 00:44:00". The headline does say "No handback". This is NOTES.md's second open question.
4. **An open protection doesn't keep trains out while its crew waits.**

       train First route=1,2(10min),4
       crew Weld site=2-3 start=00:02 setup=5min work=20min clear=5min
       train Second route=1,4 start=00:05

   Weld "opens at 00:02:00", and Second, which wasn't ready until 00:05, runs through the site at 00:12. A waiting crew doesn't keep its place against later crews either, so one with a long site can be passed over until it's abandoned. If real protection would stop that train, these times are wrong.
5. **A night when the clocks go forward is an hour shorter than the program thinks.** With `from=23:30 due=05:30`, 5h 30min of work has "30min to spare", and would really be 30min late. README.md warns of it, but the report can't.
6. **A plan that's cut short can pass.** examples/relaying.plan is 9min 36s late. Without its last line it has "19min to spare", and exits with 0. Nothing marks the end of a plan, so only the missing train shows it.
7. **`--regulate` is slow with hundreds of trains that wait to enter.** Half of them run the whole line one way, and half the other. 200 trains on 500 sections take 5 s, and 500 on 1,000 take 87 s, against 0.7 s without the flag. That's far beyond a real night.
