// The command's reports on ties, and on the edges of the night.
import server/scenarios
import ./main { expect_report, four_sections, plan_on, run_on }

test "the earlier line wins a tie, which can decide whether there's a handback" with scenarios {
  rails = "train Rails route=1,4 speed=30km/h"
  ballast = "train Ballast route=1,3(30min),1 speed=30km/h"
  expect run_on("", four_sections("{rails}\n{ballast}")).stdout
    .starts_with("Handback at 00:36:00, with 1h 24min to spare")
  expect run_on("", four_sections("{ballast}\n{rails}")).stdout
    .starts_with("No handback: trains are deadlocked")
}

test "the follower of a crew with nothing to do can lose a tie that its start would win"
    with scenarios {
  plan = four_sections("""
    train Rails route=1,4 speed=30km/h start=00:10 after=Permit
    train Ballast route=1,3(30min),1 speed=30km/h start=00:10
    crew Permit site=4 start=00:10 setup=0s work=0s clear=0s
    """)
  expect_report("", plan, exit_code: 1, report: """
    No handback: trains are deadlocked (due by 02:00:00)

    Overruns
      train Rails: never leaves section 2
      train Ballast: never leaves section 3

    Sites
      crew Permit: section 4, opens at 00:10:00, on track at 00:10:00, closes at 00:10:00

    Trains
      train Rails: enters at 00:11:00, never leaves section 2
        waits 1min for section 1
          00:10:00 to 00:11:00: train Ballast holds section 1
        waits in vain for section 3
          00:13:00 onward: train Ballast holds section 3
      train Ballast: enters at 00:10:00, never leaves section 3
        waits in vain for section 2
          00:43:00 onward: train Rails holds section 2

    """)
}

test "that follower wins the tie with no after, or if the crew has its turn first" with scenarios {
  rails = "train Rails route=1,4 speed=30km/h start=00:10"
  ballast = "train Ballast route=1,3(30min),1 speed=30km/h start=00:10"
  permit = "crew Permit site=4 start=00:10 setup=0s work=0s clear=0s"
  movers = each("{rails}\n{ballast}\n{permit}", "{rails} after=Permit\n{permit}\n{ballast}")
  expect run_on("", four_sections(movers)).stdout.starts_with("Handback at 00:46:00")
}

test "a tie with an abandon time, or with the deadline, is settled to the second" with scenarios {
  plan = plan_on(
    1,
    "from=00:00 due=02:00",
    """
      crew Dig site=1 setup=10min work=50min clear=10min abandon=01:00
      crew Clip site=1 setup=5min work=5min clear=5min abandon=01:10
      crew Paint site=1 setup=10min work=30min clear=10min
      """,
  )
  expect_report("", plan, exit_code: 0, report: """
    Handback at 02:00:00, with 0s to spare (due by 02:00:00)

    Abandoned
      crew Clip: at 01:10:00, while waiting for its site

    Sites
      crew Dig: section 1, opens at 00:00:00, on track at 00:00:00, closes at 01:10:00
      crew Clip: section 1, opens at 00:00:00, closes at 01:10:00
        waits 1h 10min for section 1
          00:00:00 to 01:10:00: crew Dig holds section 1
      crew Paint: section 1, opens at 00:00:00, on track at 01:10:00, closes at 02:00:00
        waits 1h 10min for section 1
          00:00:00 to 01:10:00: crew Dig holds section 1

    """)
}

test "a night with no crews or trains is handed back at once" with scenarios {
  plan = plan_on(2, "from=23:30 due=05:30", "")
  expect_report("", plan, exit_code: 0, report: """
    Handback at 23:30:00, with 6h to spare (due by 05:30:00)

    """)
}

test "a time that's a day or more after the start is marked" with scenarios {
  plan = plan_on(
    2,
    "from=00:00 due=02:00",
    """
      crew Bridge site=1-2 setup=30min work=24h clear=30min
      train Tamper route=1,2 speed=30km/h start=00:10
      """,
  )
  expect_report("", plan, exit_code: 1, report: """
    Handback at 01:02:00+1d, 23h 2min late (due by 02:00:00)

    Overruns
      crew Bridge: site on sections 1-2 closes at 01:00:00+1d, 23h late
      train Tamper: leaves at 01:02:00+1d, 23h 2min late

    Sites
      crew Bridge: sections 1-2, opens at 00:00:00, on track at 00:00:00, closes at 01:00:00+1d

    Trains
      train Tamper: enters at 01:00:00+1d, leaves at 01:02:00+1d
        waits 24h 50min for section 1
          00:10:00 to 01:00:00+1d: crew Bridge holds section 1

    """)
}
