// The command's reports with --regulate.
import server/scenarios
import ./main { expect_report, four_sections, plan_on }

test "a train that would block another's way back is kept outside, but only with --regulate"
    with scenarios {
  plan = four_sections("""
    train Ballast route=1,3(30min),1 speed=30km/h
    train Tamper route=1,4(10min),1 speed=30km/h start=00:05
    """)
  expect_report("--regulate night.plan", plan, exit_code: 0, report: """
    Handback at 00:52:00, with 1h 8min to spare (due by 02:00:00)

    Kept back
      train Tamper: outside section 1 from 00:05:00 to 00:35:00, for train Ballast

    Trains
      train Ballast: enters at 00:00:00, leaves at 00:35:00
      train Tamper: enters at 00:35:00, leaves at 00:52:00
        waits 30min for section 1
          00:05:00 to 00:34:00: kept back for train Ballast
          00:34:00 to 00:35:00: train Ballast holds section 1

    """)

  expect_report("night.plan", plan, exit_code: 1, report: """
    No handback: trains are deadlocked (due by 02:00:00)

    Overruns
      train Ballast: never leaves section 3
      train Tamper: never leaves section 2

    Trains
      train Ballast: enters at 00:00:00, never leaves section 3
        waits in vain for section 2
          00:33:00 onward: train Tamper holds section 2
      train Tamper: enters at 00:05:00, never leaves section 2
        waits in vain for section 3
          00:07:00 onward: train Ballast holds section 3

    """)
}

test "trains that follow each other through aren't kept back" with scenarios {
  plan = plan_on(
    4,
    "from=00:00 due=01:00",
    """
      crew Drains site=3 setup=5min work=20min clear=5min
      train First route=1,4 speed=30km/h
      train Second route=1,4 speed=30km/h
      """,
  )
  expect_report("--regulate", plan, exit_code: 0, report: """
    Handback at 00:33:00, with 27min to spare (due by 01:00:00)

    Sites
      crew Drains: section 3, opens at 00:00:00, on track at 00:00:00, closes at 00:30:00

    Trains
      train First: enters at 00:00:00, leaves at 00:32:00
        waits 28min for section 3
          00:02:00 to 00:30:00: crew Drains holds section 3
      train Second: enters at 00:01:00, leaves at 00:33:00
        waits 1min for section 1
          00:00:00 to 00:01:00: train First holds section 1
        waits 28min for section 2
          00:02:00 to 00:30:00: train First holds section 2

    """)
}

test "a train that's kept back inside keeps its section from a crew" with scenarios {
  plan = plan_on(
    6,
    "from=00:00 due=02:00",
    """
      train West route=1,4(20min),1 speed=30km/h
      train East route=6,2(10min),6 speed=30km/h start=00:00:30
      crew Signals site=5 start=00:05 setup=5min work=10min clear=5min abandon=00:20
      """,
  )
  expect_report("night.plan --regulate", plan, exit_code: 0, report: """
    Handback at 00:41:00, with 1h 19min to spare (due by 02:00:00)

    Abandoned
      crew Signals: at 00:20:00, while waiting for its site

    Kept back
      train East: in section 5 from 00:02:30 to 00:24:00, for train West

    Sites
      crew Signals: section 5, opens at 00:05:00, closes at 00:20:00
        waits 15min for section 5
          00:05:00 to 00:20:00: train East holds section 5

    Trains
      train West: enters at 00:00:00, leaves at 00:27:00
      train East: enters at 00:00:30, leaves at 00:41:00
        waits 21min 30s for section 4
          00:02:30 to 00:03:00: kept back for train West
          00:03:00 to 00:24:00: train West holds section 4

    """)
}

test "others may use the section that a train is kept back from, and it may overrun"
    with scenarios {
  plan = plan_on(
    5,
    "from=00:00 due=01:00",
    """
      train Spoil route=1,4(30min),1 speed=30km/h
      train Tamper route=1,5(20min),1 speed=30km/h start=00:05
      train Trolley route=1,2(5min),1 speed=30km/h start=00:10
      crew Welders site=1 start=00:20 setup=2min work=5min clear=3min
      """,
  )
  expect_report("--regulate", plan, exit_code: 1, report: """
    Handback at 01:06:00, 6min late (due by 01:00:00)

    Overruns
      train Tamper: leaves at 01:06:00, 6min late

    Kept back
      train Tamper: outside section 1 from 00:05:00 to 00:37:00, for train Spoil, train Trolley

    Sites
      crew Welders: section 1, opens at 00:20:00, on track at 00:20:00, closes at 00:30:00

    Trains
      train Spoil: enters at 00:00:00, leaves at 00:37:00
      train Tamper: enters at 00:37:00, leaves at 01:06:00
        waits 32min for section 1
          00:05:00 to 00:10:00: kept back for train Spoil
          00:10:00 to 00:11:00: train Trolley holds section 1
          00:11:00 to 00:17:00: kept back for train Trolley
          00:17:00 to 00:18:00: train Trolley holds section 1
          00:18:00 to 00:20:00: kept back for train Spoil
          00:20:00 to 00:30:00: crew Welders holds section 1
          00:30:00 to 00:36:00: kept back for train Spoil
          00:36:00 to 00:37:00: train Spoil holds section 1
      train Trolley: enters at 00:10:00, leaves at 00:18:00

    """)
}

test "of the trains that were kept back, the one that has waited longest goes first"
    with scenarios {
  plan = plan_on(
    3,
    "from=23:58 due=00:10",
    """
      train Down route=3,1 speed=30km/h
      train Up route=1,3 speed=30km/h
      train Late route=1,3 speed=30km/h start=23:59
      """,
  )
  expect_report("--regulate", plan, exit_code: 0, report: """
    Handback at 00:05:00, with 5min to spare (due by 00:10:00)

    Kept back
      train Up: outside section 1 from 23:58:00 to 00:01:00, for train Down
      train Late: outside section 1 from 23:59:00 to 00:02:00, for train Down

    Trains
      train Down: enters at 23:58:00, leaves at 00:01:00
      train Up: enters at 00:01:00, leaves at 00:04:00
        waits 3min for section 1
          23:58:00 to 00:00:00: kept back for train Down
          00:00:00 to 00:01:00: train Down holds section 1
      train Late: enters at 00:02:00, leaves at 00:05:00
        waits 3min for section 1
          23:59:00 to 00:00:00: kept back for train Down
          00:00:00 to 00:01:00: train Down holds section 1
          00:01:00 to 00:02:00: train Up holds section 1

    """)
}

test "the train that's named is the first along the route that would be shut in" with scenarios {
  plan = plan_on(
    6,
    "from=00:00 due=02:00",
    """
      train Up route=6,1 speed=30km/h start=00:10
      train Rails route=1,3(20min),6 speed=30km/h
      train Sleepers route=1,2(30min),6 speed=30km/h start=00:02
      train Trolley route=6,5(3min),6 speed=30km/h start=00:08
      """,
  )
  expect_report("--regulate", plan, exit_code: 0, report: """
    Handback at 00:44:00, with 1h 16min to spare (due by 02:00:00)

    Kept back
      train Up: outside section 6 from 00:10:00 to 00:38:00, for train Trolley, train Rails, train Sleepers

    Trains
      train Up: enters at 00:38:00, leaves at 00:44:00
        waits 28min for section 6
          00:10:00 to 00:13:00: kept back for train Trolley
          00:13:00 to 00:14:00: train Trolley holds section 6
          00:14:00 to 00:25:00: kept back for train Rails
          00:25:00 to 00:26:00: train Rails holds section 6
          00:26:00 to 00:37:00: kept back for train Sleepers
          00:37:00 to 00:38:00: train Sleepers holds section 6
      train Rails: enters at 00:00:00, leaves at 00:26:00
      train Sleepers: enters at 00:02:00, leaves at 00:38:00
      train Trolley: enters at 00:08:00, leaves at 00:14:00

    """)
}

test "each of a train's waits has its own place and its own time kept back" with scenarios {
  plan = plan_on(
    3,
    "from=00:00 due=02:00",
    """
      train Shunter route=1,2(5min),1 speed=30km/h
      train Through route=1,3 speed=30km/h start=00:02
      train Trolley route=3(20min),2,3 speed=30km/h
      """,
  )
  expect_report("--regulate", plan, exit_code: 0, report: """
    Handback at 00:24:00, with 1h 36min to spare (due by 02:00:00)

    Kept back
      train Through: outside section 1 from 00:02:00 to 00:08:00, for train Shunter
      train Through: in section 1 from 00:09:00 to 00:22:00, for train Trolley

    Trains
      train Shunter: enters at 00:00:00, leaves at 00:08:00
      train Through: enters at 00:08:00, leaves at 00:24:00
        waits 6min for section 1
          00:02:00 to 00:07:00: kept back for train Shunter
          00:07:00 to 00:08:00: train Shunter holds section 1
        waits 13min for section 2
          00:09:00 to 00:21:00: kept back for train Trolley
          00:21:00 to 00:22:00: train Trolley holds section 2
      train Trolley: enters at 00:00:00, leaves at 00:23:00

    """)
}

test "a late start isn't part of being kept back" with scenarios {
  plan = four_sections("""
    crew Survey site=4 setup=2min work=6min clear=2min
    train Ballast route=1,3(30min),1 speed=30km/h
    train Tamper route=1,4(10min),1 speed=30km/h start=00:05 after=Survey
    """)
  expect_report("--regulate night.plan", plan, exit_code: 0, report: """
    Handback at 00:52:00, with 1h 8min to spare (due by 02:00:00)

    Kept back
      train Tamper: outside section 1 from 00:10:00 to 00:35:00, for train Ballast

    Sites
      crew Survey: section 4, opens at 00:00:00, on track at 00:00:00, closes at 00:10:00

    Trains
      train Ballast: enters at 00:00:00, leaves at 00:35:00
      train Tamper: enters at 00:35:00, leaves at 00:52:00
        starts 5min late, after crew Survey
        waits 25min for section 1
          00:10:00 to 00:34:00: kept back for train Ballast
          00:34:00 to 00:35:00: train Ballast holds section 1

    """)
}
