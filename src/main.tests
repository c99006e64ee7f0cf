// These tests run the real main on a simulated machine.
import sim
import server/scenarios { CommandResult, run_command, start_command }
import ./model_report { model_report }
import ./samples { each_plan }
import ./written { write_plan }

const example_plan: [u8] = embed "../examples/relaying.plan"
const example_report: [u8] = embed "../examples/relaying.report"

// A plan for a line whose sections each take a minute at 30km/h.
fn plan_on(section_count: Int, window: Str, movers: Str) -> Text {
  var text = "possession {window} limits=1-{section_count}\n"
  for number in 1..=section_count { text += "section {number} length=500m\n" }
  "{text}{movers}\n"
}

fn four_sections(movers: Str) -> Text { plan_on(4, "from=00:00 due=02:00", movers) }

// The plan is both in the file night.plan and on standard input.
fn run_on(args: Str, plan: Str) -> CommandResult {
  var answer = CommandResult {}
  with_plan_file(plan, () => { answer = run_command(args, input: plan) })
  answer
}

fn with_plan_file(plan: Str, scene: fn()) {
  scenarios.run(main, autostart: false, files: [("night.plan", plan)], scene)
}

fn expect_report(args: Str, plan: Str, exit_code: u8, report: Str) {
  expect run_on(args, plan) == CommandResult { exit_code, stdout: report }
}

fn expect_refusal(plan: Str, message: Str, args: Str = "") {
  expect run_on(args, plan) == CommandResult { exit_code: 2, stderr: "rehearse: {message}\n" }
}

test "the example is rehearsed from a file, or from standard input" with scenarios {
  expected = CommandResult { exit_code: 1, stdout: example_report.utf8_lossy() }
  with_plan_file(example_plan.utf8_lossy(), () => {
    expect run_command("night.plan") == expected
    expect run_command("", input: example_plan.utf8_lossy()) == expected
  })
}

test "only a handback that's on time exits with 0" with scenarios {
  up = plan_on(2, "from=01:00 due=01:02", "train Up route=1,2 speed=30km/h").trim()
  expect run_on("", up).exit_code == 0
  expect run_on("", "{up} start=01:00:01").exit_code == 1
  expect run_on("", "{up}\ntrain Down route=2,1 speed=30km/h").exit_code == 1
}

test "a generated plan gets the model's report and exit code" (seed: sim.Seed) with scenarios {
  generated = each_plan(seed)
  is_regulated = each(false, true)
  args = if is_regulated { "--regulate" } else { "" }
  expected = model_report(generated, is_regulated)
  expect_report(args, write_plan(generated), expected.exit_code, expected.report)
}

test "a plan that's missing or wrong exits with 2, and says why" with scenarios {
  expect_refusal("", "\"x\": no such file or folder", args: "x")
  expect_refusal("", "the plan has no possession line")

  plan = four_sections("train Up route=1,4 speed=6")
  expect_refusal(plan, "line 6: speed=6: expected a speed such as 15km/h or 10mph")
}

test "a crew after a comment that ends in a lone CR isn't left out of the night" with scenarios {
  plan = four_sections("") + "# Crews\rcrew A site=1 setup=1h work=3h clear=1h\r"
  expect_refusal(plan, "line 7: a line has to end with LF or CR LF")
}

test "a reader that goes away ends the tool with 141" with scenarios {
  with_plan_file(example_plan.utf8_lossy(), () => {
    process = start_command("night.plan")
    process.close_output()
    expect process.wait_for_exit(1m) == 141
  })
}

test "a train that would block another's way back is kept outside, but only with --regulate"
    with scenarios {
  plan = four_sections("""
    train Ballast route=1,3(30min),1 speed=30km/h
    train Tamper route=1,4(10min),1 speed=30km/h start=00:05
    """)
  expect_report("--regulate night.plan", plan, exit_code: 0, report: """
    Handback at 00:52:00, with 1h 8min to spare (due by 02:00:00)

    Kept back
      train Tamper: outside section 1 from 00:05:00 to 00:35:00, for train Ballast

    Trains
      train Ballast: enters at 00:00:00, leaves at 00:35:00
      train Tamper: enters at 00:35:00, leaves at 00:52:00
        waits 30min for section 1
          00:05:00 to 00:34:00: kept back for train Ballast
          00:34:00 to 00:35:00: train Ballast holds section 1

    """)

  expect_report("night.plan", plan, exit_code: 1, report: """
    No handback: trains are deadlocked (due by 02:00:00)

    Overruns
      train Ballast: never leaves section 3
      train Tamper: never leaves section 2

    Trains
      train Ballast: enters at 00:00:00, never leaves section 3
        waits in vain for section 2
          00:33:00 onward: train Tamper holds section 2
      train Tamper: enters at 00:05:00, never leaves section 2
        waits in vain for section 3
          00:07:00 onward: train Ballast holds section 3

    """)
}

test "a train that's kept back inside keeps its section from a crew" with scenarios {
  plan = plan_on(
    6,
    "from=00:00 due=02:00",
    """
      train West route=1,4(20min),1 speed=30km/h
      train East route=6,2(10min),6 speed=30km/h start=00:00:30
      crew Signals site=5 start=00:05 setup=5min work=10min clear=5min abandon=00:20
      """,
  )
  expect_report("night.plan --regulate", plan, exit_code: 0, report: """
    Handback at 00:41:00, with 1h 19min to spare (due by 02:00:00)

    Abandoned
      crew Signals: at 00:20:00, while waiting for its site

    Kept back
      train East: in section 5 from 00:02:30 to 00:24:00, for train West

    Sites
      crew Signals: section 5, opens at 00:05:00, closes at 00:20:00
        waits 15min for section 5
          00:05:00 to 00:20:00: train East holds section 5

    Trains
      train West: enters at 00:00:00, leaves at 00:27:00
      train East: enters at 00:00:30, leaves at 00:41:00
        waits 21min 30s for section 4
          00:02:30 to 00:03:00: kept back for train West
          00:03:00 to 00:24:00: train West holds section 4

    """)
}

test "others may use the section that a train is kept back from, and it may overrun"
    with scenarios {
  plan = plan_on(
    5,
    "from=00:00 due=01:00",
    """
      train Spoil route=1,4(30min),1 speed=30km/h
      train Tamper route=1,5(20min),1 speed=30km/h start=00:05
      train Trolley route=1,2(5min),1 speed=30km/h start=00:10
      crew Welders site=1 start=00:20 setup=2min work=5min clear=3min
      """,
  )
  expect_report("--regulate", plan, exit_code: 1, report: """
    Handback at 01:06:00, 6min late (due by 01:00:00)

    Overruns
      train Tamper: leaves at 01:06:00, 6min late

    Kept back
      train Tamper: outside section 1 from 00:05:00 to 00:37:00, for train Spoil, train Trolley

    Sites
      crew Welders: section 1, opens at 00:20:00, on track at 00:20:00, closes at 00:30:00

    Trains
      train Spoil: enters at 00:00:00, leaves at 00:37:00
      train Tamper: enters at 00:37:00, leaves at 01:06:00
        waits 32min for section 1
          00:05:00 to 00:10:00: kept back for train Spoil
          00:10:00 to 00:11:00: train Trolley holds section 1
          00:11:00 to 00:17:00: kept back for train Trolley
          00:17:00 to 00:18:00: train Trolley holds section 1
          00:18:00 to 00:20:00: kept back for train Spoil
          00:20:00 to 00:30:00: crew Welders holds section 1
          00:30:00 to 00:36:00: kept back for train Spoil
          00:36:00 to 00:37:00: train Spoil holds section 1
      train Trolley: enters at 00:10:00, leaves at 00:18:00

    """)
}

test "the train that's named is the first along the route that would be shut in" with scenarios {
  plan = plan_on(
    6,
    "from=00:00 due=02:00",
    """
      train Up route=6,1 speed=30km/h start=00:10
      train Rails route=1,3(20min),6 speed=30km/h
      train Sleepers route=1,2(30min),6 speed=30km/h start=00:02
      train Trolley route=6,5(3min),6 speed=30km/h start=00:08
      """,
  )
  expect_report("--regulate", plan, exit_code: 0, report: """
    Handback at 00:44:00, with 1h 16min to spare (due by 02:00:00)

    Kept back
      train Up: outside section 6 from 00:10:00 to 00:38:00, for train Trolley, train Rails, train Sleepers

    Trains
      train Up: enters at 00:38:00, leaves at 00:44:00
        waits 28min for section 6
          00:10:00 to 00:13:00: kept back for train Trolley
          00:13:00 to 00:14:00: train Trolley holds section 6
          00:14:00 to 00:25:00: kept back for train Rails
          00:25:00 to 00:26:00: train Rails holds section 6
          00:26:00 to 00:37:00: kept back for train Sleepers
          00:37:00 to 00:38:00: train Sleepers holds section 6
      train Rails: enters at 00:00:00, leaves at 00:26:00
      train Sleepers: enters at 00:02:00, leaves at 00:38:00
      train Trolley: enters at 00:08:00, leaves at 00:14:00

    """)
}

test "trains that follow each other through aren't kept back" with scenarios {
  plan = plan_on(
    4,
    "from=00:00 due=01:00",
    """
      crew Drains site=3 setup=5min work=20min clear=5min
      train First route=1,4 speed=30km/h
      train Second route=1,4 speed=30km/h
      """,
  )
  expect_report("--regulate", plan, exit_code: 0, report: """
    Handback at 00:33:00, with 27min to spare (due by 01:00:00)

    Sites
      crew Drains: section 3, opens at 00:00:00, on track at 00:00:00, closes at 00:30:00

    Trains
      train First: enters at 00:00:00, leaves at 00:32:00
        waits 28min for section 3
          00:02:00 to 00:30:00: crew Drains holds section 3
      train Second: enters at 00:01:00, leaves at 00:33:00
        waits 1min for section 1
          00:00:00 to 00:01:00: train First holds section 1
        waits 28min for section 2
          00:02:00 to 00:30:00: train First holds section 2

    """)
}

test "of the trains that were kept back, the one that has waited longest goes first"
    with scenarios {
  plan = plan_on(
    3,
    "from=23:58 due=00:10",
    """
      train Down route=3,1 speed=30km/h
      train Up route=1,3 speed=30km/h
      train Late route=1,3 speed=30km/h start=23:59
      """,
  )
  expect_report("--regulate", plan, exit_code: 0, report: """
    Handback at 00:05:00, with 5min to spare (due by 00:10:00)

    Kept back
      train Up: outside section 1 from 23:58:00 to 00:01:00, for train Down
      train Late: outside section 1 from 23:59:00 to 00:02:00, for train Down

    Trains
      train Down: enters at 23:58:00, leaves at 00:01:00
      train Up: enters at 00:01:00, leaves at 00:04:00
        waits 3min for section 1
          23:58:00 to 00:00:00: kept back for train Down
          00:00:00 to 00:01:00: train Down holds section 1
      train Late: enters at 00:02:00, leaves at 00:05:00
        waits 3min for section 1
          23:59:00 to 00:00:00: kept back for train Down
          00:00:00 to 00:01:00: train Down holds section 1
          00:01:00 to 00:02:00: train Up holds section 1

    """)
}

test "a wrong plan is refused with --regulate too" with scenarios {
  plan = plan_on(3, "from=00:00 due=01:00", "train Ballast route=1,2 speed=30km/h")
  message = "line 5: a route has to begin and end at a limit, and section 2 isn't one"
  expect_refusal(plan, message, args: "--regulate")
}

test "a name to follow that isn't in the plan is refused, with its line" with scenarios {
  plan = plan_on(
    2,
    "from=00:00 due=02:00",
    """
      train Ballast route=1,2 speed=30km/h
      train Tamper route=1,2 speed=30km/h after=Balast
      """,
  )
  expect_refusal(plan, "line 5: after=Balast: expected the name of a crew or a train in the plan")
}

test "a train starts late when the one that it follows is held up" with scenarios {
  plan = four_sections("""
    crew Drains site=2 setup=10min work=40min clear=10min
    train Ballast route=1,3(30min),1 speed=30km/h
    train Tamper route=4,3(10min),4 speed=30km/h start=00:40 after=Ballast
    """)
  expect_report("night.plan", plan, exit_code: 0, report: """
    Handback at 01:47:00, with 13min to spare (due by 02:00:00)

    Sites
      crew Drains: section 2, opens at 00:00:00, on track at 00:00:00, closes at 01:00:00

    Trains
      train Ballast: enters at 00:00:00, leaves at 01:34:00
        waits 59min for section 2
          00:01:00 to 01:00:00: crew Drains holds section 2
      train Tamper: enters at 01:34:00, leaves at 01:47:00
        starts 54min late, after train Ballast

    """)
}

test "crews and trains may follow each other in a chain, in any order of the lines" with scenarios {
  plan = plan_on(
    4,
    "from=23:30 due=05:30",
    """
      crew Weld site=3 setup=10min work=50min clear=10min after=Ballast
      train Tamper route=4,1 speed=30km/h start=01:00 after=Weld
      train Ballast route=1,3(30min30s),1 speed=30km/h after=Dig
      crew Dig site=2-3 setup=15min work=1h clear=15min
      """,
  )
  expect_report("", plan, exit_code: 0, report: """
    Handback at 02:49:30, with 2h 40min 30s to spare (due by 05:30:00)

    Sites
      crew Weld: section 3, opens at 01:35:30, on track at 01:35:30, closes at 02:45:30
        starts 2h 5min 30s late, after train Ballast
      crew Dig: sections 2-3, opens at 23:30:00, on track at 23:30:00, closes at 01:00:00

    Trains
      train Tamper: enters at 02:45:30, leaves at 02:49:30
        starts 1h 45min 30s late, after crew Weld
      train Ballast: enters at 01:00:00, leaves at 01:35:30
        starts 1h 30min late, after crew Dig

    """)
}

test "only a follower that starts later than its own start is said to be late" with scenarios {
  plan = plan_on(
    3,
    "from=00:00 due=02:00",
    """
      train Rails route=1,2(7min),3 speed=30km/h
      crew Clip site=2 start=00:10 setup=5min work=10min clear=5min after=Rails
      crew Paint site=1 start=00:20 setup=5min work=10min clear=5min after=Rails
      crew Survey site=3 start=00:09:59 setup=5min work=10min clear=5min after=Rails
      """,
  )
  expect_report("", plan, exit_code: 0, report: """
    Handback at 00:40:00, with 1h 20min to spare (due by 02:00:00)

    Sites
      crew Clip: section 2, opens at 00:10:00, on track at 00:10:00, closes at 00:30:00
      crew Paint: section 1, opens at 00:20:00, on track at 00:20:00, closes at 00:40:00
      crew Survey: section 3, opens at 00:10:00, on track at 00:10:00, closes at 00:30:00
        starts 1s late, after train Rails

    Trains
      train Rails: enters at 00:00:00, leaves at 00:10:00

    """)
}

test "a follower's wait for track counts from when it starts" with scenarios {
  plan = plan_on(
    3,
    "from=00:00 due=02:00",
    """
      crew Second site=2 setup=0s work=5min clear=0s after=Dig
      crew Third site=2 start=00:30 setup=0s work=5min clear=0s
      crew Fourth site=2 start=00:05 setup=0s work=5min clear=0s after=Dig
      crew First site=2 start=00:20 setup=0s work=5min clear=0s
      crew Dig site=1-2 setup=5min work=20min clear=5min
      """,
  )
  expect_report("", plan, exit_code: 0, report: """
    Handback at 00:50:00, with 1h 10min to spare (due by 02:00:00)

    Sites
      crew Second: section 2, opens at 00:30:00, on track at 00:35:00, closes at 00:40:00
        starts 30min late, after crew Dig
        waits 5min for section 2
          00:30:00 to 00:35:00: crew First holds section 2
      crew Third: section 2, opens at 00:30:00, on track at 00:40:00, closes at 00:45:00
        waits 10min for section 2
          00:30:00 to 00:35:00: crew First holds section 2
          00:35:00 to 00:40:00: crew Second holds section 2
      crew Fourth: section 2, opens at 00:30:00, on track at 00:45:00, closes at 00:50:00
        starts 25min late, after crew Dig
        waits 15min for section 2
          00:30:00 to 00:35:00: crew First holds section 2
          00:35:00 to 00:40:00: crew Second holds section 2
          00:40:00 to 00:45:00: crew Third holds section 2
      crew First: section 2, opens at 00:20:00, on track at 00:30:00, closes at 00:35:00
        waits 10min for section 2
          00:20:00 to 00:30:00: crew Dig holds section 2
      crew Dig: sections 1-2, opens at 00:00:00, on track at 00:00:00, closes at 00:30:00

    """)
}

test "a train follows an abandoned crew once its site closes, even past the deadline"
    with scenarios {
  plan = plan_on(
    3,
    "from=00:00 due=02:00",
    """
      crew Rerail site=2 setup=20min work=2h clear=15min abandon=01:50
      train Tamper route=1,2(10min),3 speed=30km/h start=01:30 after=Rerail
      """,
  )
  expect_report("", plan, exit_code: 1, report: """
    Handback at 02:18:00, 18min late (due by 02:00:00)

    Overruns
      crew Rerail: site on section 2 closes at 02:05:00, 5min late
      train Tamper: leaves at 02:18:00, 18min late

    Abandoned
      crew Rerail: at 01:50:00, with its work unfinished

    Sites
      crew Rerail: section 2, opens at 00:00:00, on track at 00:00:00, closes at 02:05:00

    Trains
      train Tamper: enters at 02:05:00, leaves at 02:18:00
        starts 35min late, after crew Rerail

    """)
}

test "a late start isn't part of being kept back" with scenarios {
  plan = four_sections("""
    crew Survey site=4 setup=2min work=6min clear=2min
    train Ballast route=1,3(30min),1 speed=30km/h
    train Tamper route=1,4(10min),1 speed=30km/h start=00:05 after=Survey
    """)
  expect_report("--regulate night.plan", plan, exit_code: 0, report: """
    Handback at 00:52:00, with 1h 8min to spare (due by 02:00:00)

    Kept back
      train Tamper: outside section 1 from 00:10:00 to 00:35:00, for train Ballast

    Sites
      crew Survey: section 4, opens at 00:00:00, on track at 00:00:00, closes at 00:10:00

    Trains
      train Ballast: enters at 00:00:00, leaves at 00:35:00
      train Tamper: enters at 00:35:00, leaves at 00:52:00
        starts 5min late, after crew Survey
        waits 25min for section 1
          00:10:00 to 00:34:00: kept back for train Ballast
          00:34:00 to 00:35:00: train Ballast holds section 1

    """)
}

test "a # inside a word is refused, and doesn't throw away the rest of its line" with scenarios {
  mistyped = four_sections("""
    train Ballast route=1,4 speed=30km/h
    train Ballast2 route=1,3(30min),1 speed=30km/h start=00:10
    crew Weld site=4 setup=5min work=20min clear=5min after=Ballast#2 start=01:55
    """)
  unspaced = four_sections("crew Weld site=4 setup=5min work=20min clear=5min# start=01:55")
  message = "a # needs a space before it to start a comment"
  expect_refusal(mistyped, "line 8: {message}")
  expect_refusal(unspaced, "line 6: {message}")
}

test "a # that begins a word starts a comment, in which a # means nothing" with scenarios {
  plan = "#Week 41, item#7\n" + four_sections("""
      ## trains
    train Ballast route=1,4 speed=30km/h\t#wagons#1 to#9 start=01:59
    crew Weld site=4 setup=5min work=20min clear=5min after=Ballast #2 start=01:55
    #
    """)
  expect_report("", plan, exit_code: 0, report: """
    Handback at 00:34:00, with 1h 26min to spare (due by 02:00:00)

    Sites
      crew Weld: section 4, opens at 00:04:00, on track at 00:04:00, closes at 00:34:00
        starts 4min late, after train Ballast

    Trains
      train Ballast: enters at 00:00:00, leaves at 00:04:00

    """)
}

test "a crew whose leader finishes too late isn't said to have waited for its site" with scenarios {
  plan = four_sections("""
    train Ballast route=1,3(2h10min),1 speed=30km/h
    crew Weld site=4 setup=5min work=10min clear=5min abandon=01:30 after=Ballast
    """)
  expect_report("night.plan", plan, exit_code: 1, report: """
    Handback at 02:15:00, 15min late (due by 02:00:00)

    Overruns
      train Ballast: leaves at 02:15:00, 15min late
      crew Weld: site on section 4 closes at 02:15:00, 15min late

    Abandoned
      crew Weld: at 02:15:00, as train Ballast finishes too late for it to start

    Sites
      crew Weld: section 4, opens at 02:15:00, closes at 02:15:00
        starts 2h 15min late, after train Ballast

    Trains
      train Ballast: enters at 00:00:00, leaves at 02:15:00

    """)
}

test "a leader is too late from the very second of its follower's abandon time" with scenarios {
  plan = four_sections("""
    crew Dig site=1 setup=5min work=20min clear=5min
    crew Drains site=3 setup=5min work=50min clear=5min
    crew Clip site=3 setup=5min work=10min clear=5min abandon=00:30 after=Dig
    crew Paint site=2 setup=5min work=10min clear=5min abandon=00:30:01 after=Dig
    crew Weld site=3 setup=5min work=10min clear=5min abandon=00:30:01 after=Dig
    crew Grind site=4 setup=5min work=10min clear=5min abandon=00:20 after=Clip
    """)
  expect_report("--regulate", plan, exit_code: 0, report: """
    Handback at 01:00:00, with 1h to spare (due by 02:00:00)

    Abandoned
      crew Clip: at 00:30:00, as crew Dig finishes too late for it to start
      crew Paint: at 00:30:01, while setting up
      crew Weld: at 00:30:01, while waiting for its site
      crew Grind: at 00:30:00, as crew Clip finishes too late for it to start

    Sites
      crew Dig: section 1, opens at 00:00:00, on track at 00:00:00, closes at 00:30:00
      crew Drains: section 3, opens at 00:00:00, on track at 00:00:00, closes at 01:00:00
      crew Clip: section 3, opens at 00:30:00, closes at 00:30:00
        starts 30min late, after crew Dig
      crew Paint: section 2, opens at 00:30:00, on track at 00:30:00, closes at 00:35:01
        starts 30min late, after crew Dig
      crew Weld: section 3, opens at 00:30:00, closes at 00:30:01
        starts 30min late, after crew Dig
        waits 1s for section 3
          00:30:00 to 00:30:01: crew Drains holds section 3
      crew Grind: section 4, opens at 00:30:00, closes at 00:30:00
        starts 30min late, after crew Clip

    """)
}

test "a crew that follows a stuck train keeps its reason, and may be too late for the next"
    with scenarios {
  plan = four_sections("""
    train Ballast route=1,3(30min),1 speed=30km/h
    train Spoil route=1,4 speed=30km/h start=00:05
    crew Weld site=4 setup=5min work=20min clear=5min abandon=00:15 after=Ballast
    crew Grind site=4 setup=5min work=10min clear=5min abandon=00:20 after=Weld
    """)
  expect_report("", plan, exit_code: 1, report: """
    No handback: trains are deadlocked (due by 02:00:00)

    Overruns
      train Ballast: never leaves section 3
      train Spoil: never leaves section 2

    Abandoned
      crew Weld: at 00:33:00, as the train that it follows never finishes
      crew Grind: at 00:33:00, as crew Weld finishes too late for it to start

    Sites
      crew Weld: section 4, opens at 00:33:00, closes at 00:33:00
        never starts, as train Ballast never finishes
      crew Grind: section 4, opens at 00:33:00, closes at 00:33:00
        starts 33min late, after crew Weld

    Trains
      train Ballast: enters at 00:00:00, never leaves section 3
        waits in vain for section 2
          00:33:00 onward: train Spoil holds section 2
      train Spoil: enters at 00:05:00, never leaves section 2
        waits in vain for section 3
          00:07:00 onward: train Ballast holds section 3

    """)
}

test "the earlier line wins a tie, which can decide whether there's a handback" with scenarios {
  rails = "train Rails route=1,4 speed=30km/h"
  ballast = "train Ballast route=1,3(30min),1 speed=30km/h"
  expect run_on("", four_sections("{rails}\n{ballast}")).stdout
    .starts_with("Handback at 00:36:00, with 1h 24min to spare")
  expect run_on("", four_sections("{ballast}\n{rails}")).stdout
    .starts_with("No handback: trains are deadlocked")
}

test "the follower of a crew with nothing to do can lose a tie that its start would win"
    with scenarios {
  plan = four_sections("""
    train Rails route=1,4 speed=30km/h start=00:10 after=Permit
    train Ballast route=1,3(30min),1 speed=30km/h start=00:10
    crew Permit site=4 start=00:10 setup=0s work=0s clear=0s
    """)
  expect_report("", plan, exit_code: 1, report: """
    No handback: trains are deadlocked (due by 02:00:00)

    Overruns
      train Rails: never leaves section 2
      train Ballast: never leaves section 3

    Sites
      crew Permit: section 4, opens at 00:10:00, on track at 00:10:00, closes at 00:10:00

    Trains
      train Rails: enters at 00:11:00, never leaves section 2
        waits 1min for section 1
          00:10:00 to 00:11:00: train Ballast holds section 1
        waits in vain for section 3
          00:13:00 onward: train Ballast holds section 3
      train Ballast: enters at 00:10:00, never leaves section 3
        waits in vain for section 2
          00:43:00 onward: train Rails holds section 2

    """)
}

test "that follower wins the tie with no after, or if the crew has its turn first" with scenarios {
  rails = "train Rails route=1,4 speed=30km/h start=00:10"
  ballast = "train Ballast route=1,3(30min),1 speed=30km/h start=00:10"
  permit = "crew Permit site=4 start=00:10 setup=0s work=0s clear=0s"
  movers = each("{rails}\n{ballast}\n{permit}", "{rails} after=Permit\n{permit}\n{ballast}")
  expect run_on("", four_sections(movers)).stdout.starts_with("Handback at 00:46:00")
}

test "a plan may have a byte-order mark, CR LF and sections outside its limits" with scenarios {
  lines = [
    "\u{feff}possession from=23:30 due=05:30 limits=11-13",
    "section 10 length=999m",
    "section 13 length=601m",
    "section 12 length=450m",
    "section 11 length=800m",
    "train Tamper route=13,12(20min),11 speed=10mph start=23:59:30",
  ]
  plan = lines.map(line => "{line}\r\n").join("")
  expect_report("night.plan", plan, exit_code: 0, report: """
    Handback at 00:26:25, with 5h 3min 35s to spare (due by 05:30:00)

    Trains
      train Tamper: enters at 23:59:30, leaves at 00:26:25

    """)
}

test "a time that's a day or more after the start is marked" with scenarios {
  plan = plan_on(
    2,
    "from=00:00 due=02:00",
    """
      crew Bridge site=1-2 setup=30min work=24h clear=30min
      train Tamper route=1,2 speed=30km/h start=00:10
      """,
  )
  expect_report("", plan, exit_code: 1, report: """
    Handback at 01:02:00+1d, 23h 2min late (due by 02:00:00)

    Overruns
      crew Bridge: site on sections 1-2 closes at 01:00:00+1d, 23h late
      train Tamper: leaves at 01:02:00+1d, 23h 2min late

    Sites
      crew Bridge: sections 1-2, opens at 00:00:00, on track at 00:00:00, closes at 01:00:00+1d

    Trains
      train Tamper: enters at 01:00:00+1d, leaves at 01:02:00+1d
        waits 24h 50min for section 1
          00:10:00 to 01:00:00+1d: crew Bridge holds section 1

    """)
}

test "a night with no crews or trains is handed back at once" with scenarios {
  plan = plan_on(2, "from=23:30 due=05:30", "")
  expect_report("", plan, exit_code: 0, report: """
    Handback at 23:30:00, with 6h to spare (due by 05:30:00)

    """)
}

test "a deadlock stops the trains behind it, but not an abandoned crew's follower" with scenarios {
  plan = four_sections("""
    train Ballast route=1,3(30min),1 speed=30km/h
    train Spoil route=1,4 speed=30km/h start=00:05
    train Tamper route=4,1 speed=30km/h start=00:20
    train Grinder route=4 speed=30km/h start=00:25
    train Trolley route=1 speed=30km/h after=Spoil
    crew Weld site=1-2 start=00:10 setup=5min work=10min clear=5min
    crew Paint site=1 setup=1min work=3min clear=1min after=Weld
    """)
  expect_report("", plan, exit_code: 1, report: """
    No handback: trains are deadlocked (due by 02:00:00)

    Overruns
      train Ballast: never leaves section 3
      train Spoil: never leaves section 2
      train Tamper: never leaves section 4
      train Grinder: never enters
      train Trolley: never enters

    Abandoned
      crew Weld: at 00:33:00, as a deadlocked train is on its site

    Sites
      crew Weld: sections 1-2, opens at 00:10:00, closes at 00:33:00
        waits in vain for sections 1-2
          00:10:00 onward: train Spoil holds section 2
      crew Paint: section 1, opens at 00:33:00, on track at 00:33:00, closes at 00:38:00
        starts 33min late, after crew Weld

    Trains
      train Ballast: enters at 00:00:00, never leaves section 3
        waits in vain for section 2
          00:33:00 onward: train Spoil holds section 2
      train Spoil: enters at 00:05:00, never leaves section 2
        waits in vain for section 3
          00:07:00 onward: train Ballast holds section 3
      train Tamper: enters at 00:20:00, never leaves section 4
        waits in vain for section 3
          00:21:00 onward: train Ballast holds section 3
      train Grinder: never enters
        waits in vain for section 4
          00:25:00 onward: train Tamper holds section 4
      train Trolley: never enters
        never starts, as train Spoil never finishes

    """)
}

test "a tie with an abandon time, or with the deadline, is settled to the second" with scenarios {
  plan = plan_on(
    1,
    "from=00:00 due=02:00",
    """
      crew Dig site=1 setup=10min work=50min clear=10min abandon=01:00
      crew Clip site=1 setup=5min work=5min clear=5min abandon=01:10
      crew Paint site=1 setup=10min work=30min clear=10min
      """,
  )
  expect_report("", plan, exit_code: 0, report: """
    Handback at 02:00:00, with 0s to spare (due by 02:00:00)

    Abandoned
      crew Clip: at 01:10:00, while waiting for its site

    Sites
      crew Dig: section 1, opens at 00:00:00, on track at 00:00:00, closes at 01:10:00
      crew Clip: section 1, opens at 00:00:00, closes at 01:10:00
        waits 1h 10min for section 1
          00:00:00 to 01:10:00: crew Dig holds section 1
      crew Paint: section 1, opens at 00:00:00, on track at 01:10:00, closes at 02:00:00
        waits 1h 10min for section 1
          00:00:00 to 01:10:00: crew Dig holds section 1

    """)
}

test "each of a train's waits has its own place and its own time kept back" with scenarios {
  plan = plan_on(
    3,
    "from=00:00 due=02:00",
    """
      train Shunter route=1,2(5min),1 speed=30km/h
      train Through route=1,3 speed=30km/h start=00:02
      train Trolley route=3(20min),2,3 speed=30km/h
      """,
  )
  expect_report("--regulate", plan, exit_code: 0, report: """
    Handback at 00:24:00, with 1h 36min to spare (due by 02:00:00)

    Kept back
      train Through: outside section 1 from 00:02:00 to 00:08:00, for train Shunter
      train Through: in section 1 from 00:09:00 to 00:22:00, for train Trolley

    Trains
      train Shunter: enters at 00:00:00, leaves at 00:08:00
      train Through: enters at 00:08:00, leaves at 00:24:00
        waits 6min for section 1
          00:02:00 to 00:07:00: kept back for train Shunter
          00:07:00 to 00:08:00: train Shunter holds section 1
        waits 13min for section 2
          00:09:00 to 00:21:00: kept back for train Trolley
          00:21:00 to 00:22:00: train Trolley holds section 2
      train Trolley: enters at 00:00:00, leaves at 00:23:00

    """)
}

test "a crew and a train that follow each other are refused" with scenarios {
  plan = plan_on(
    2,
    "from=00:00 due=02:00",
    """
      train Ballast route=1,2 speed=30km/h after=Weld
      crew Weld site=2 setup=5min work=10min clear=5min after=Ballast
      """,
  )
  expect_refusal(plan, "line 4: after=Weld: Ballast would have to wait for itself")
}

test "a site on a section that's listed, but is outside the limits, is refused" with scenarios {
  plan = plan_on(
    2,
    "from=00:00 due=02:00",
    """
      section 3 length=500m
      crew Weld site=2-3 setup=5min work=10min clear=5min
      """,
  )
  expect_refusal(plan, "line 5: the limits are sections 1-2, which don't cover sections 2-3")
}
