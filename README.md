# Overnight Possession Rehearsal

This program lets a railway planner try out a night of engineering work before it happens, to see whether the line will be clear in time for the first passenger train.

For such a night, a stretch of line is closed to ordinary traffic and handed to the engineers. That's called a *possession*. Crews work on *sites* along it, and engineering trains run in and out. Each site has a *protection*, which is the safety arrangement that its crew opens before going on the track and closes once it's clear. When every site is closed and every train has gone, the line is given back, which is the *handback*. A site or a train that isn't clear by the deadline is an *overrun*.

You describe the track, the crews and the trains in a plan. The program runs them together on a simulated clock, and lets only one of them hold a section of track at a time. It predicts the handback, lists the overruns, and explains each delay by naming who was in the way.

## Running a plan

A plan is a text file. This one is examples/relaying.plan:

    # A night of rerailing and drainage, with a ballast train before and a tamper after.
    possession from=23:30 due=05:30 limits=11-16

    section 11 length=800m
    section 12 length=600m
    section 13 length=450m
    section 14 length=450m
    section 15 length=700m
    section 16 length=900m

    crew Rerail site=13-14 start=23:50 setup=25min work=4h clear=30min
    crew Drains site=15 start=00:30 setup=15min work=4h clear=20min abandon=04:15

    train Ballast route=11,14(35min),11 speed=15km/h
    train Tamper route=16,13(20min),11 speed=10mph start=04:30

The engineers have sections 11 to 16 from 23:30 until 05:30. The train Ballast enters at section 11, unloads for 35 minutes in section 14, and goes back out the way that it came. The crew Drains has to stop at 04:15, whether or not its work is done.

To build the program and rehearse that plan, run these two commands in this folder. If you name no file, the program reads the plan from standard input.

    stet build
    tmp/main examples/relaying.plan

It prints this report:

    Handback at 05:39:36, 9min 36s late (due by 05:30:00)

    Overruns
      train Tamper: leaves at 05:39:36, 9min 36s late

    Abandoned
      crew Drains: at 04:15:00, with its work unfinished

    Sites
      crew Rerail: sections 13-14, opens at 23:50:00, on track at 00:16:00, closes at 05:11:00
        waits 26min for sections 13-14
          23:50:00 to 00:14:12: train Ballast holds section 14
          00:14:12 to 00:16:00: train Ballast holds section 13
      crew Drains: section 15, opens at 00:30:00, on track at 00:30:00, closes at 04:35:00

    Trains
      train Ballast: enters at 23:30:00, leaves at 00:21:36
      train Tamper: enters at 04:30:00, leaves at 05:39:36
        waits 1min 38s for section 15
          04:33:22 to 04:35:00: crew Drains holds section 15
        waits 33min 23s for section 14
          04:37:37 to 05:11:00: crew Rerail holds section 14

The first line gives the handback, which is when the last site closes or the last train leaves. This night is late because the train Tamper has to wait for the crew Rerail. `Overruns` lists each site or train that's clear after the deadline, or never. `Abandoned` lists the crews that didn't complete their work. `Sites` and `Trains` give everyone's times, with each wait and who caused it.

The exit code is 0 if the handback is on time, even if a crew was abandoned. It's 1 if the handback is late or never comes, 2 if the plan or the command line is wrong, and 3 if the report couldn't be written. If the report's reader goes away, as after `| head`, the program ends quietly with 141.

## Writing a plan

The track is one line of numbered sections. A plan has one `possession` line, a `section` line for each section, and a line for each crew and each train. A line's fields may come in any order, and those in brackets below are optional.

| Line | Field | Meaning |
|-|-|-|
| `possession` | `from` | When the line is handed to the engineers. |
| | `due` | The latest time for the handback, ahead of the first passenger service. |
| | `limits` | The sections in the possession, such as `11-16`. Each needs a `section` line. |
| `section NUMBER` | `length` | In metres, such as `600m`. |
| `crew NAME` | `site` | A section or a run of them, such as `15` or `13-14`. The crew waits until it's all free. |
| | `setup`, `work`, `clear` | How long each stage takes. The crew holds its site for all three. |
| | [`start`] | When it opens its protection and asks for its site. The default is `from`. |
| | [`abandon`] | If the work isn't finished by then, the crew stops, clears the site if it's on it, and closes its protection. |
| | [`after`] | The name of a crew or a train that has to finish before this crew starts. |
| `train NAME` | `route` | The sections where it enters, stops or turns, and leaves, with any unloading times in brackets, such as `11,14(35min),11`. It runs through the sections between them, and has to enter and leave at a limit. |
| | `speed` | Such as `15km/h` or `10mph`. |
| | [`start`] | When it's ready to enter. The default is `from`. |
| | [`after`] | The name of a crew or a train that has to finish before this train starts. |

A time is written as `23:30` or `23:30:15`, and a night may run past midnight. A duration is written as `45s`, `20min` or `1h30min`. Numbers are whole, and at most 4,294,967,295. A name is one word, and no two crews or trains share one. Lines end with LF or CR LF. NOTES.md has the finer rules.

A `#` that begins a word starts a comment, which runs to the end of the line. If a line's first `#` is in the middle or at the end of a word, as in `after=Ballast#2`, the plan is refused, so no name can have one. Inside a comment, a `#` means nothing.

Lines are accepted in any order, but **the order of the crews and trains matters,** since [the earlier line wins a tie](#who-goes-first).

**Take care on a night when the clocks change.** A plan has no date, so 23:30 to 05:30 always counts as six hours. When the clocks go forward there are really only five, and a handback that's reported as on time may be up to an hour late. When they go back there are seven. On either night, write every time, including `due`, as the clock would show it without the change, and read the report's times the same way.

## Keeping trains back

Trains that meet head-on, or block each other's way back, are *deadlocked*, and the night has no handback. That happens in examples/tamping.plan:

    # The tamper would block the ballast train's way back, unless it's kept back with --regulate.
    possession from=00:00 due=02:00 limits=1-4

    section 1 length=500m
    section 2 length=500m
    section 3 length=500m
    section 4 length=500m

    train Ballast route=1,3(30min),1 speed=30km/h
    train Tamper route=1,4(10min),1 speed=30km/h start=00:05

With `--regulate`, before or after the plan's name, trains are kept back as the person in charge would keep them, and there's always a handback.

    tmp/main --regulate examples/tamping.plan

That prints this report:

    Handback at 00:52:00, with 1h 8min to spare (due by 02:00:00)

    Kept back
      train Tamper: outside section 1 from 00:05:00 to 00:35:00, for train Ballast

    Trains
      train Ballast: enters at 00:00:00, leaves at 00:35:00
      train Tamper: enters at 00:35:00, leaves at 00:52:00
        waits 30min for section 1
          00:05:00 to 00:34:00: kept back for train Ballast
          00:34:00 to 00:35:00: train Ballast holds section 1

With this option, a train enters, or takes its next section, only if that section is free and the move leaves a way out. That means that all the trains inside could then leave one at a time, each running the rest of its route while the others stand still. Crews are never kept back.

**The test is cautious: it may keep back a train that would have got through,** since it takes no account of times. So a night that's on time without `--regulate` can be late with it.

Time kept back counts as waiting. A "kept back" line names the first train along the route that the move would shut in. `Kept back` lists each wait that has such a line, with the times of the whole wait. `outside` gives the section that the train is waiting to enter by, and `in` the one where it stands. A train that gives way to another isn't listed if its section is never left free, so keep to the order of the times under `Trains` too.

## Letting one job follow another

A crew or a train with `after=NAME` doesn't start until that crew or train has finished. A train has finished when it leaves, and a crew when its site closes, **even if it was abandoned.** If you add `after=Ballast` to the end of Tamper's line in examples/tamping.plan, the tamper waits for the ballast train to leave, and the report says how late that makes it:

    train Tamper: enters at 00:35:00, leaves at 00:52:00
      starts 30min late, after train Ballast

The follower starts at its own `start` or in the second when NAME finishes, whichever is later, even past `due`. It then goes on as if that had been its `start`, with or without `--regulate`, unless NAME is [a crew with nothing to do](#who-goes-first). A late start isn't a wait for track, so its line comes ahead of any waits, names no holders and isn't listed under `Kept back`.

NAME may be on any line, may have several followers, and may have an `after` of its own. A plan is refused if NAME isn't a crew or a train in it, if a job follows itself, or if jobs follow each other in a circle.

A crew's `abandon` time doesn't move. If NAME finishes at or after that time, the crew opens and closes its protection in the second when NAME finishes, and never goes on the track. `Abandoned` then names the one that it follows directly:

    crew Weld: at 02:15:00, as train Ballast finishes too late for it to start

Whoever follows a train that never leaves gets a line such as `never starts, as train Ballast never finishes`. A train then never enters, and a crew is abandoned.

## Who goes first

Of the crews and trains that may take their sections, the one that has waited longest goes first. **On a tie, the one on the earlier line of the plan goes first, and that can decide whether there's a handback.** Ties are common, since all those with no `start` or `after` are ready at `from`. In place of the trains in examples/tamping.plan, these two have 1h 24min to spare:

    train Rails route=1,4 speed=30km/h
    train Ballast route=1,3(30min),1 speed=30km/h

With the two lines swapped, Ballast enters first, Rails blocks its way back, and they're deadlocked.

**The follower of a crew with nothing to do can lose a tie that the same `start` would win.** A crew whose `setup`, `work` and `clear` are all `0s` finishes only once it has had its turn, so its follower can't go ahead of those who went earlier in that second. With these lines in that plan instead, Ballast has its turn before Permit, and so enters ahead of Rails, and the night deadlocks:

    train Rails route=1,4 speed=30km/h start=00:10 after=Permit
    train Ballast route=1,3(30min),1 speed=30km/h start=00:10
    crew Permit site=4 start=00:10 setup=0s work=0s clear=0s

Without `after=Permit`, or with Permit's line above Ballast's, Rails goes first and there's a handback.

## What's proved, and what's only tested

**The predicted times, whether trains deadlock, and the printed report are only tested.** To run every check, use `stet prove --thorough` and then `stet test --thorough --scripts`.

### Proved, for every input

Each proof covers one function, or the task of one crew or train. None says that a rehearsal ends, or that it can't panic.

- **Sections.** A request for sections is granted exactly when they're all free and inside the limits, and it's then granted whole. No request takes a section from its holder.
- **Trains.** A train moves to one adjoining section at a time, and nobody sees it on two sections or between two. One that leaves has been at each of its stops, and holds nothing.
- **Crews.** A crew that's done has opened its protection once and closed it once, even if it was abandoned. It takes only its own site, and holds it only while its protection is open.
- **Following.** No train enters, and no crew goes on the track, until the one that it follows has finished.
- **Keeping trains back.** Given where the trains stand and what's left of their routes, a move is allowed exactly when its sections are free and it leaves a way out. The train that a move is kept back for really would be shut in.
- **The handback.** It can be declared only when every site is closed, every train has left and no section is held. Its time is that of the last to close or leave.
- **Overruns.** By the recorded times, they're exactly the sites and trains that are clear after `due`, or never. Unless the report is lost, a plan that's accepted exits with 1 if there are any, and otherwise with 0.
- **Delays.** Whoever is blamed for holding a section was granted it, and by the recorded times, held it just then.
- **The plan.** In one that's accepted, every site, route, `start` and `abandon` fits the possession. A comment is cut from a line only at a `#` that begins a word.
- **The clock.** It never goes back, or past a time that someone is waiting for.

### Checked on every run

The program panics, and prints no report, if one of these rules is broken.

- Nobody releases a section that they don't hold, no site opens or closes twice, and a train leaves just once.
- A crew's or a train's sections are free when its turn comes.
- With `--regulate`, the clock doesn't move on while anyone who may go is still waiting.
- The line is clear at the end of any night on which every train leaves.

### Only tested

- **The predictions.** The times, the order of a train's stops, who goes first, when a follower starts and who's deadlocked are compared with a plain second-by-second model.
- **The tasks running together.** In many orders of the tasks, the prediction is the same, and the rules for sections, following and the handback hold at every step.
- **A whole night with `--regulate`.** Every move is judged, from positions that are up to date, and the night ends with a handback. Who's kept back, when and for whom is compared with the model.
- **The explanations.** No wait or holder is left out, and the reason given for abandoning a crew agrees with the rest of the report.
- **Reading a plan.** A good plan is accepted and read as it was written, including its lines and whom each `after` names. A circle of followers is refused, and so is a night that could overflow the clock.
- **Printing the report.** The whole report and the exit code are compared with the model's.

The tests use examples, and thousands of generated plans with up to 8 sections and 20 crews and trains, both with and without `--regulate` and `after`. Scripts also check every line of the report for 500 sections with 550 crews and trains, for a chain of 5,000 followers, and for a regulated night of 30 trains and 70 crews, which has to take under 5 seconds.
