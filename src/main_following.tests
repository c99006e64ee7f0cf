// The command's reports on crews and trains that follow another.
import server/scenarios
import ./main { expect_report, four_sections, plan_on }

test "a train starts late when the one that it follows is held up" with scenarios {
  plan = four_sections("""
    crew Drains site=2 setup=10min work=40min clear=10min
    train Ballast route=1,3(30min),1 speed=30km/h
    train Tamper route=4,3(10min),4 speed=30km/h start=00:40 after=Ballast
    """)
  expect_report("night.plan", plan, exit_code: 0, report: """
    Handback at 01:47:00, with 13min to spare (due by 02:00:00)

    Sites
      crew Drains: section 2, opens at 00:00:00, on track at 00:00:00, closes at 01:00:00

    Trains
      train Ballast: enters at 00:00:00, leaves at 01:34:00
        waits 59min for section 2
          00:01:00 to 01:00:00: crew Drains holds section 2
      train Tamper: enters at 01:34:00, leaves at 01:47:00
        starts 54min late, after train Ballast

    """)
}

test "crews and trains may follow each other in a chain, in any order of the lines" with scenarios {
  plan = plan_on(
    4,
    "from=23:30 due=05:30",
    """
      crew Weld site=3 setup=10min work=50min clear=10min after=Ballast
      train Tamper route=4,1 speed=30km/h start=01:00 after=Weld
      train Ballast route=1,3(30min30s),1 speed=30km/h after=Dig
      crew Dig site=2-3 setup=15min work=1h clear=15min
      """,
  )
  expect_report("", plan, exit_code: 0, report: """
    Handback at 02:49:30, with 2h 40min 30s to spare (due by 05:30:00)

    Sites
      crew Weld: section 3, opens at 01:35:30, on track at 01:35:30, closes at 02:45:30
        starts 2h 5min 30s late, after train Ballast
      crew Dig: sections 2-3, opens at 23:30:00, on track at 23:30:00, closes at 01:00:00

    Trains
      train Tamper: enters at 02:45:30, leaves at 02:49:30
        starts 1h 45min 30s late, after crew Weld
      train Ballast: enters at 01:00:00, leaves at 01:35:30
        starts 1h 30min late, after crew Dig

    """)
}

test "only a follower that starts later than its own start is said to be late" with scenarios {
  plan = plan_on(
    3,
    "from=00:00 due=02:00",
    """
      train Rails route=1,2(7min),3 speed=30km/h
      crew Clip site=2 start=00:10 setup=5min work=10min clear=5min after=Rails
      crew Paint site=1 start=00:20 setup=5min work=10min clear=5min after=Rails
      crew Survey site=3 start=00:09:59 setup=5min work=10min clear=5min after=Rails
      """,
  )
  expect_report("", plan, exit_code: 0, report: """
    Handback at 00:40:00, with 1h 20min to spare (due by 02:00:00)

    Sites
      crew Clip: section 2, opens at 00:10:00, on track at 00:10:00, closes at 00:30:00
      crew Paint: section 1, opens at 00:20:00, on track at 00:20:00, closes at 00:40:00
      crew Survey: section 3, opens at 00:10:00, on track at 00:10:00, closes at 00:30:00
        starts 1s late, after train Rails

    Trains
      train Rails: enters at 00:00:00, leaves at 00:10:00

    """)
}

test "a follower's wait for track counts from when it starts" with scenarios {
  plan = plan_on(
    3,
    "from=00:00 due=02:00",
    """
      crew Second site=2 setup=0s work=5min clear=0s after=Dig
      crew Third site=2 start=00:30 setup=0s work=5min clear=0s
      crew Fourth site=2 start=00:05 setup=0s work=5min clear=0s after=Dig
      crew First site=2 start=00:20 setup=0s work=5min clear=0s
      crew Dig site=1-2 setup=5min work=20min clear=5min
      """,
  )
  expect_report("", plan, exit_code: 0, report: """
    Handback at 00:50:00, with 1h 10min to spare (due by 02:00:00)

    Sites
      crew Second: section 2, opens at 00:30:00, on track at 00:35:00, closes at 00:40:00
        starts 30min late, after crew Dig
        waits 5min for section 2
          00:30:00 to 00:35:00: crew First holds section 2
      crew Third: section 2, opens at 00:30:00, on track at 00:40:00, closes at 00:45:00
        waits 10min for section 2
          00:30:00 to 00:35:00: crew First holds section 2
          00:35:00 to 00:40:00: crew Second holds section 2
      crew Fourth: section 2, opens at 00:30:00, on track at 00:45:00, closes at 00:50:00
        starts 25min late, after crew Dig
        waits 15min for section 2
          00:30:00 to 00:35:00: crew First holds section 2
          00:35:00 to 00:40:00: crew Second holds section 2
          00:40:00 to 00:45:00: crew Third holds section 2
      crew First: section 2, opens at 00:20:00, on track at 00:30:00, closes at 00:35:00
        waits 10min for section 2
          00:20:00 to 00:30:00: crew Dig holds section 2
      crew Dig: sections 1-2, opens at 00:00:00, on track at 00:00:00, closes at 00:30:00

    """)
}

test "a train follows an abandoned crew once its site closes, even past the deadline"
    with scenarios {
  plan = plan_on(
    3,
    "from=00:00 due=02:00",
    """
      crew Rerail site=2 setup=20min work=2h clear=15min abandon=01:50
      train Tamper route=1,2(10min),3 speed=30km/h start=01:30 after=Rerail
      """,
  )
  expect_report("", plan, exit_code: 1, report: """
    Handback at 02:18:00, 18min late (due by 02:00:00)

    Overruns
      crew Rerail: site on section 2 closes at 02:05:00, 5min late
      train Tamper: leaves at 02:18:00, 18min late

    Abandoned
      crew Rerail: at 01:50:00, with its work unfinished

    Sites
      crew Rerail: section 2, opens at 00:00:00, on track at 00:00:00, closes at 02:05:00

    Trains
      train Tamper: enters at 02:05:00, leaves at 02:18:00
        starts 35min late, after crew Rerail

    """)
}

test "a crew whose leader finishes too late isn't said to have waited for its site" with scenarios {
  plan = four_sections("""
    train Ballast route=1,3(2h10min),1 speed=30km/h
    crew Weld site=4 setup=5min work=10min clear=5min abandon=01:30 after=Ballast
    """)
  expect_report("night.plan", plan, exit_code: 1, report: """
    Handback at 02:15:00, 15min late (due by 02:00:00)

    Overruns
      train Ballast: leaves at 02:15:00, 15min late
      crew Weld: site on section 4 closes at 02:15:00, 15min late

    Abandoned
      crew Weld: at 02:15:00, as train Ballast finishes too late for it to start

    Sites
      crew Weld: section 4, opens at 02:15:00, closes at 02:15:00
        starts 2h 15min late, after train Ballast

    Trains
      train Ballast: enters at 00:00:00, leaves at 02:15:00

    """)
}

test "a leader is too late from the very second of its follower's abandon time" with scenarios {
  plan = four_sections("""
    crew Dig site=1 setup=5min work=20min clear=5min
    crew Drains site=3 setup=5min work=50min clear=5min
    crew Clip site=3 setup=5min work=10min clear=5min abandon=00:30 after=Dig
    crew Paint site=2 setup=5min work=10min clear=5min abandon=00:30:01 after=Dig
    crew Weld site=3 setup=5min work=10min clear=5min abandon=00:30:01 after=Dig
    crew Grind site=4 setup=5min work=10min clear=5min abandon=00:20 after=Clip
    """)
  expect_report("--regulate", plan, exit_code: 0, report: """
    Handback at 01:00:00, with 1h to spare (due by 02:00:00)

    Abandoned
      crew Clip: at 00:30:00, as crew Dig finishes too late for it to start
      crew Paint: at 00:30:01, while setting up
      crew Weld: at 00:30:01, while waiting for its site
      crew Grind: at 00:30:00, as crew Clip finishes too late for it to start

    Sites
      crew Dig: section 1, opens at 00:00:00, on track at 00:00:00, closes at 00:30:00
      crew Drains: section 3, opens at 00:00:00, on track at 00:00:00, closes at 01:00:00
      crew Clip: section 3, opens at 00:30:00, closes at 00:30:00
        starts 30min late, after crew Dig
      crew Paint: section 2, opens at 00:30:00, on track at 00:30:00, closes at 00:35:01
        starts 30min late, after crew Dig
      crew Weld: section 3, opens at 00:30:00, closes at 00:30:01
        starts 30min late, after crew Dig
        waits 1s for section 3
          00:30:00 to 00:30:01: crew Drains holds section 3
      crew Grind: section 4, opens at 00:30:00, closes at 00:30:00
        starts 30min late, after crew Clip

    """)
}

test "a crew that follows a stuck train keeps its reason, and may be too late for the next"
    with scenarios {
  plan = four_sections("""
    train Ballast route=1,3(30min),1 speed=30km/h
    train Spoil route=1,4 speed=30km/h start=00:05
    crew Weld site=4 setup=5min work=20min clear=5min abandon=00:15 after=Ballast
    crew Grind site=4 setup=5min work=10min clear=5min abandon=00:20 after=Weld
    """)
  expect_report("", plan, exit_code: 1, report: """
    No handback: trains are deadlocked (due by 02:00:00)

    Overruns
      train Ballast: never leaves section 3
      train Spoil: never leaves section 2

    Abandoned
      crew Weld: at 00:33:00, as the train that it follows never finishes
      crew Grind: at 00:33:00, as crew Weld finishes too late for it to start

    Sites
      crew Weld: section 4, opens at 00:33:00, closes at 00:33:00
        never starts, as train Ballast never finishes
      crew Grind: section 4, opens at 00:33:00, closes at 00:33:00
        starts 33min late, after crew Weld

    Trains
      train Ballast: enters at 00:00:00, never leaves section 3
        waits in vain for section 2
          00:33:00 onward: train Spoil holds section 2
      train Spoil: enters at 00:05:00, never leaves section 2
        waits in vain for section 3
          00:07:00 onward: train Ballast holds section 3

    """)
}

test "a deadlock stops the trains behind it, but not an abandoned crew's follower" with scenarios {
  plan = four_sections("""
    train Ballast route=1,3(30min),1 speed=30km/h
    train Spoil route=1,4 speed=30km/h start=00:05
    train Tamper route=4,1 speed=30km/h start=00:20
    train Grinder route=4 speed=30km/h start=00:25
    train Trolley route=1 speed=30km/h after=Spoil
    crew Weld site=1-2 start=00:10 setup=5min work=10min clear=5min
    crew Paint site=1 setup=1min work=3min clear=1min after=Weld
    """)
  expect_report("", plan, exit_code: 1, report: """
    No handback: trains are deadlocked (due by 02:00:00)

    Overruns
      train Ballast: never leaves section 3
      train Spoil: never leaves section 2
      train Tamper: never leaves section 4
      train Grinder: never enters
      train Trolley: never enters

    Abandoned
      crew Weld: at 00:33:00, as a deadlocked train is on its site

    Sites
      crew Weld: sections 1-2, opens at 00:10:00, closes at 00:33:00
        waits in vain for sections 1-2
          00:10:00 onward: train Spoil holds section 2
      crew Paint: section 1, opens at 00:33:00, on track at 00:33:00, closes at 00:38:00
        starts 33min late, after crew Weld

    Trains
      train Ballast: enters at 00:00:00, never leaves section 3
        waits in vain for section 2
          00:33:00 onward: train Spoil holds section 2
      train Spoil: enters at 00:05:00, never leaves section 2
        waits in vain for section 3
          00:07:00 onward: train Ballast holds section 3
      train Tamper: enters at 00:20:00, never leaves section 4
        waits in vain for section 3
          00:21:00 onward: train Ballast holds section 3
      train Grinder: never enters
        waits in vain for section 4
          00:25:00 onward: train Tamper holds section 4
      train Trolley: never enters
        never starts, as train Spoil never finishes

    """)
}
