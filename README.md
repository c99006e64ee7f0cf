# Overnight Possession Rehearsal

This program lets a railway planner try out a night of engineering work before it happens, to see whether the line will be clear in time for the first passenger train.

For such a night, a stretch of line is closed to ordinary traffic and handed to the engineers. That's called a *possession*. Crews work on *sites* along it, and engineering trains run in and out. Each site has a *protection*, which is the safety arrangement that its crew opens before going on the track and closes once it's clear. When every site is closed and every train has gone, the line is given back, which is the *handback*. A site or a train that isn't clear by the deadline is an *overrun*.

You describe the track, the crews and the trains in a plan. The program runs them together on a simulated clock, and lets only one of them hold a section of track at a time. It predicts the handback, lists the overruns, and explains each delay by naming who was in the way.

## Running a plan

A plan is a text file. This one is examples/relaying.plan:

    # A night of rerailing and drainage, with a ballast train before and a tamper after.
    possession from=23:30 due=05:30 limits=11-16

    section 11 length=800m
    section 12 length=600m
    section 13 length=450m
    section 14 length=450m
    section 15 length=700m
    section 16 length=900m

    crew Rerail site=13-14 start=23:50 setup=25min work=4h clear=30min
    crew Drains site=15 start=00:30 setup=15min work=4h clear=20min abandon=04:15

    train Ballast route=11,14(35min),11 speed=15km/h
    train Tamper route=16,13(20min),11 speed=10mph start=04:30

The engineers have sections 11 to 16 from 23:30 until 05:30. The train Ballast enters at section 11, unloads for 35 minutes in section 14, and goes back out the way that it came. The crew Drains has to stop at 04:15, whether or not its work is done.

To build the program and rehearse that plan, run these two commands in this folder. If you name no file, the program reads the plan from standard input.

    stet build
    tmp/main examples/relaying.plan

It prints this report:

    Handback at 05:39:36, 9min 36s late (due by 05:30:00)

    Overruns
      train Tamper: leaves at 05:39:36, 9min 36s late

    Abandoned
      crew Drains: at 04:15:00, with its work unfinished

    Sites
      crew Rerail: sections 13-14, opens at 23:50:00, on track at 00:16:00, closes at 05:11:00
        waits 26min for sections 13-14
          23:50:00 to 00:14:12: train Ballast holds section 14
          00:14:12 to 00:16:00: train Ballast holds section 13
      crew Drains: section 15, opens at 00:30:00, on track at 00:30:00, closes at 04:35:00

    Trains
      train Ballast: enters at 23:30:00, leaves at 00:21:36
      train Tamper: enters at 04:30:00, leaves at 05:39:36
        waits 1min 38s for section 15
          04:33:22 to 04:35:00: crew Drains holds section 15
        waits 33min 23s for section 14
          04:37:37 to 05:11:00: crew Rerail holds section 14

The first line gives the handback, which is when the last site closes or the last train leaves. This night is late because the train Tamper has to wait for the crew Rerail. `Overruns` lists each site or train that's clear after the deadline, or never. `Abandoned` lists the crews that didn't complete their work. `Sites` and `Trains` give everyone's times, with each wait and who caused it.

The exit code is 0 if the handback is on time, even if a crew was abandoned. It's 1 if the handback is late or never comes, 2 if the plan or the command line is wrong, and 3 if the report couldn't be written. If the report's reader goes away, as after `| head`, the program ends quietly with 141.

## Writing a plan

The track is one line of numbered sections. A plan has one `possession` line, a `section` line for each section, and a line for each crew and each train. A line's fields may come in any order, and those in brackets below are optional.

| Line | Field | Meaning |
|-|-|-|
| `possession` | `from` | When the line is handed to the engineers. |
| | `due` | The latest time for the handback, ahead of the first passenger service. |
| | `limits` | The sections in the possession, such as `11-16`. Each needs a `section` line. |
| `section NUMBER` | `length` | In metres, such as `600m`. |
| `crew NAME` | `site` | A section or a run of them, such as `15` or `13-14`. The crew waits until it's all free. |
| | `setup`, `work`, `clear` | How long each stage takes. The crew holds its site for all three. |
| | [`start`] | When it opens its protection and asks for its site. The default is `from`. |
| | [`abandon`] | If the work isn't finished by then, the crew stops, clears the site if it's on it, and closes its protection. |
| | [`after`] | The name of a crew or a train that has to finish before this crew starts. |
| `train NAME` | `route` | The sections where it enters, stops or turns, and leaves, with any unloading times in brackets, such as `11,14(35min),11`. It runs through the sections between them, and has to enter and leave at a limit. |
| | `speed` | Such as `15km/h` or `10mph`. |
| | [`start`] | When it's ready to enter. The default is `from`. |
| | [`after`] | The name of a crew or a train that has to finish before this train starts. |

A time is written as `23:30` or `23:30:15`, and a night may run past midnight. A duration is written as `45s`, `20min` or `1h30min`. Numbers are whole, and at most 4,294,967,295. A name is one word, and no two crews or trains share one. Lines end with LF or CR LF. NOTES.md has the finer rules.

A `#` that begins a word starts a comment, which runs to the end of the line. If a line's first `#` is in the middle or at the end of a word, as in `after=Ballast#2`, the plan is refused, so no name can have one. Inside a comment, a `#` means nothing.

Lines are accepted in any order, but **the order of the crews and trains matters,** since [the earlier line wins a tie](#who-goes-first).

**Take care on a night when the clocks change.** A plan has no date, so 23:30 to 05:30 always counts as six hours. When the clocks go forward there are really only five, and a handback that's reported as on time may be up to an hour late. When they go back there are seven. On either night, write every time, including `due`, as the clock would show it without the change, and read the report's times the same way.

## Keeping trains back

Trains that meet head-on, or block each other's way back, are *deadlocked*, and the night has no handback. That happens in examples/tamping.plan:

    # The tamper would block the ballast train's way back, unless it's kept back with --regulate.
    possession from=00:00 due=02:00 limits=1-4

    section 1 length=500m
    section 2 length=500m
    section 3 length=500m
    section 4 length=500m

    train Ballast route=1,3(30min),1 speed=30km/h
    train Tamper route=1,4(10min),1 speed=30km/h start=00:05

With `--regulate`, before or after the plan's name, trains are kept back as the person in charge would keep them, and there's always a handback.

    tmp/main --regulate examples/tamping.plan

That prints this report:

    Handback at 00:52:00, with 1h 8min to spare (due by 02:00:00)

    Kept back
      train Tamper: outside section 1 from 00:05:00 to 00:35:00, for train Ballast

    Trains
      train Ballast: enters at 00:00:00, leaves at 00:35:00
      train Tamper: enters at 00:35:00, leaves at 00:52:00
        waits 30min for section 1
          00:05:00 to 00:34:00: kept back for train Ballast
          00:34:00 to 00:35:00: train Ballast holds section 1

With this option, a train enters, or takes its next section, only if that section is free and the move leaves a way out. That means that all the trains inside could then leave one at a time, each running the rest of its route while the others stand still. Crews are never kept back.

**The test is cautious: it may keep back a train that would have got through,** since it takes no account of times. So a night that's on time without `--regulate` can be late with it.

Time kept back counts as waiting. A "kept back" line names the first train along the route that the move would shut in. `Kept back` lists each wait that has such a line, with the times of the whole wait. `outside` gives the section that the train is waiting to enter by, and `in` the one where it stands. A train that gives way to another isn't listed if its section is never left free, so keep to the order of the times under `Trains` too.

## Letting one job follow another

A crew or a train with `after=NAME` doesn't start until that crew or train has finished. A train has finished when it leaves, and a crew when its site closes, **even if it was abandoned.** If you add `after=Ballast` to the end of Tamper's line in examples/tamping.plan, the tamper waits for the ballast train to leave, and the report says how late that makes it:

    train Tamper: enters at 00:35:00, leaves at 00:52:00
      starts 30min late, after train Ballast

The follower starts at its own `start` or in the second when NAME finishes, whichever is later, even past `due`. It then goes on as if that had been its `start`, with or without `--regulate`, unless NAME is [a crew with nothing to do](#who-goes-first). A late start isn't a wait for track, so its line comes ahead of any waits, names no holders and isn't listed under `Kept back`.

NAME may be on any line, may have several followers, and may have an `after` of its own. A plan is refused if NAME isn't a crew or a train in it, if a job follows itself, or if jobs follow each other in a circle.

A crew's `abandon` time doesn't move. If NAME finishes at or after that time, the crew opens and closes its protection in the second when NAME finishes, and never goes on the track. `Abandoned` then names the one that it follows directly:

    crew Weld: at 02:15:00, as train Ballast finishes too late for it to start

Whoever follows a train that never leaves gets a line such as `never starts, as train Ballast never finishes`. A train then never enters, and a crew is abandoned.

## Who goes first

Of the crews and trains that may take their sections, the one that has waited longest goes first. **On a tie, the one on the earlier line of the plan goes first, and that can decide whether there's a handback.** Ties are common, since all those with no `start` or `after` are ready at `from`. In place of the trains in examples/tamping.plan, these two have 1h 24min to spare:

    train Rails route=1,4 speed=30km/h
    train Ballast route=1,3(30min),1 speed=30km/h

With the two lines swapped, Ballast enters first, Rails blocks its way back, and they're deadlocked.

**The follower of a crew with nothing to do can lose a tie that the same `start` would win.** A crew whose `setup`, `work` and `clear` are all `0s` finishes only once it has had its turn, so its follower can't go ahead of those who went earlier in that second. With these lines in that plan instead, Ballast has its turn before Permit, and so enters ahead of Rails, and the night deadlocks:

    train Rails route=1,4 speed=30km/h start=00:10 after=Permit
    train Ballast route=1,3(30min),1 speed=30km/h start=00:10
    crew Permit site=4 start=00:10 setup=0s work=0s clear=0s

Without `after=Permit`, or with Permit's line above Ballast's, Rails goes first and there's a handback.

## What's proved, and what's tested

### Proved, for every input

A *mover* is a crew or a train, and a *run* is one or more adjoining sections. A train is *stuck* if it's deadlocked, or follows a train that's stuck.

Each proof covers one function or one mover's task. None says that a rehearsal ends, or that it can't panic. **The predicted times, whether a train gets stuck, and the printing of the report are only tested.**

**Sections**
- A request for a run is granted exactly when the run is inside the limits and nobody holds any of it. It's then granted whole, with no gaps, and otherwise no section changes hands. So no request takes a section from its holder.
- A release frees just the one section, and closing a site frees just its crew's.
- A crew holds sections only while its protection is open, and a train holds none once it has left.

**Trains**
- A train enters at its first stop, and moves to one adjoining section at a time. It takes the next section and releases the last before any other mover can act, so it's never seen on two sections, or between two.
- A train that finishes has been at each of its stops, has released everything, and leaves once, from its last stop. A stuck train never leaves, and keeps its section if it had entered. The order of the stops in between is only tested.

**Crews**
- By the time a crew is done, it has opened its protection once and closed it once, even if it was abandoned or never started. The protection is open all the time that it waits for its site, works or clears.
- A crew reserves only its own site, and spends no time on it unless that was granted.

**Following**
- No train enters, and no crew goes on the track, until the one that it follows has left or closed its site. That it starts as soon as it may, and that `after` is matched to the right crew or train, are only tested.

**Keeping trains back**

What's proved is how a move is judged, given where each train stands and which sections it still has to run through. It's only tested that `--regulate` has every train's move judged, that those positions and routes are kept up to date, and that the report gives the answers.
- A move is allowed exactly when its sections are free and, for a train, it leaves a way out. So the trains inside always have a way out. That a train goes as soon as it may is checked at run time.
- When a train is kept back for another, that other is on the rest of its route, and the move really would shut it in. That it's the first along the route is only tested.
- If any trains are inside, one of them has no train on the rest of its route, and isn't kept back from any move along it.

**The handback and the overruns**
- Asking for the handback succeeds exactly when every site is closed, every train has left and no section is held. So a crew or a train that's yet to start prevents it. A handback can't be declared in any other way.
- A night with a stuck train has no handback. On any other night, it's at the time when the last site closed or the last train left, or at `from` if the plan has no movers. That the line is clear by then is checked at run time.
- The overruns are exactly the stuck trains, and the sites and trains that close or leave after `due`, each by the right amount. That includes abandoned crews and deadlocked nights.
- A plan that's accepted is rehearsed. Unless the report is lost, the exit code is then 1 if there's an overrun, and otherwise 0, even if a crew was abandoned. It's 2 if the plan can't be read or is refused.

**Delays**
- A mover that's blamed for holding a section really was granted it, and by the recorded times, held it for the part of the wait that it's blamed for. That those times are right, and that no wait or holder is left out, are only tested.

**The plan and the clock**
- In a plan that's accepted, every site and route is inside the limits, every route begins and ends at a limit, and `start` and `abandon` are in order and inside the possession. That a good plan is accepted, and read as it was written, is only tested.
- A line is cut short only at its first `#`, and only if that begins a word. If it doesn't, the line is refused. Splitting the plan into lines, and reading what's left of each, are only tested.
- The clock never goes back, or past a time that a mover is waiting for.

### Checked at run time

The program panics, and prints no report, unless:
- A mover releases only a section that it holds, no site opens or closes twice, and a train leaves just once and with nothing held.
- A mover's sections are free when its turn comes.
- On a regulated night, the clock moves on only when everyone who's waiting for free sections is a train that has to be kept back.
- The line is clear when every mover has ended and none is stuck.

### Only tested

These are tested on examples, and on generated plans with up to 8 sections and 20 movers, whose tracks, times and speeds all vary. They're run with and without `--regulate`, and with and without `after`.
- The tasks running together. In many orders of the tasks, it's checked at every step that no section has two holders, that a train is never seen between taking a section and releasing its last, that no follower is on the track before the one that it follows has finished, and that the handback would be refused until everyone is done.
- The predicted times, when a follower starts, who goes first, finding a deadlock, and that the order of the tasks changes nothing. They're compared with a plain second-by-second model.
- That a regulated night ends, with every train gone and a handback. Who's kept back, when and for whom is compared with that model, which looks for a way out by sending the trains out one at a time.
- That the clock can't overflow. A plan is refused if its times could add up to more than 64 bits hold, and no generated night outlasts that sum.
- That a circle of followers is refused, and nothing else is taken for one. That's tried on every way in which five movers can follow each other.
- That every second of a wait for track is put down to exactly those who were in the way, or else has exactly one "kept back" line.
- That a crew is abandoned "while waiting for its site" only if the report shows that wait and a holder, and that the one it follows is called too late exactly when that finished at or after the crew's `abandon` time.
- Reading the plan, and writing the report. Each generated plan is written out and given to the command, whose whole report and exit code are compared with the model's. A script also checks every line of the report for 500 sections and 550 movers, for a chain of 5,000 followers, and for a regulated night of 100 sections, 30 trains and 70 crews, which has to take under 5 seconds.
