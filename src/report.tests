import sim
import ./plan_file { parse_plan }
import ./rehearsal { rehearse }
import ./samples { each_plan }

// At 6km/h, each section takes a minute.
const track = """
  possession from=23:30 due=01:00 limits=1-3
  section 1 length=100m
  section 2 length=100m
  section 3 length=100m
  """

fn report_on(movers: Str, is_regulated: Bool = false) -> Text {
  parsed = parse_plan("{track}\n{movers}")
  report(parsed, rehearse(parsed, is_regulated))
}

test "a late night lists each overrun, and who caused each delay" {
  expect report_on("""
    train Ballast route=1,2(10min),1 speed=6km/h
    crew Rerail site=1-2 start=23:35 setup=10min work=1h clear=10min
    train Tamper route=3,1 speed=6km/h start=00:30
    """)
    == """
      Handback at 01:05:00, 5min late (due by 01:00:00)

      Overruns
        crew Rerail: site on sections 1-2 closes at 01:03:00, 3min late
        train Tamper: leaves at 01:05:00, 5min late

      Sites
        crew Rerail: sections 1-2, opens at 23:35:00, on track at 23:43:00, closes at 01:03:00
          waits 8min for sections 1-2
            23:35:00 to 23:42:00: train Ballast holds section 2
            23:42:00 to 23:43:00: train Ballast holds section 1

      Trains
        train Ballast: enters at 23:30:00, leaves at 23:43:00
        train Tamper: enters at 00:30:00, leaves at 01:05:00
          waits 32min for section 2
            00:31:00 to 01:03:00: crew Rerail holds section 2

      """
}

test "a site that closes on the deadline is on time, and one a second later isn't" {
  crew = "crew A site=1 setup=0s work=90min"
  expect report_on("{crew} clear=0s")
    .starts_with("Handback at 01:00:00, with 0s to spare (due by 01:00:00)\n\nSites\n")
  expect report_on("{crew} clear=1s")
    .starts_with("Handback at 01:00:01, 1s late (due by 01:00:00)\n\nOverruns\n")
}

test "abandoned crews are listed with how far they had got" {
  expect report_on("""
    crew A site=1 setup=10min work=2h clear=5min abandon=00:30
    crew B site=1 setup=10min work=2h clear=5min abandon=00:00
    crew C site=2 setup=10min work=2h clear=5min abandon=23:35
    """)
    == """
      Handback at 00:35:00, with 25min to spare (due by 01:00:00)

      Abandoned
        crew A: at 00:30:00, with its work unfinished
        crew B: at 00:00:00, while waiting for its site
        crew C: at 23:35:00, while setting up

      Sites
        crew A: section 1, opens at 23:30:00, on track at 23:30:00, closes at 00:35:00
        crew B: section 1, opens at 23:30:00, closes at 00:00:00
          waits 30min for section 1
            23:30:00 to 00:00:00: crew A holds section 1
        crew C: section 2, opens at 23:30:00, on track at 23:30:00, closes at 23:40:00

      """
}

test "a deadlock names who blocks whom, and gives no handback" {
  expect report_on("""
    train Up route=1,3 speed=6km/h
    train Down route=3,1 speed=6km/h
    train Late route=3 speed=6km/h start=23:40
    crew A site=1-2 start=23:45 setup=1min work=1min clear=1min
    """)
    == """
      No handback: trains are deadlocked (due by 01:00:00)

      Overruns
        train Up: never leaves section 2
        train Down: never leaves section 3
        train Late: never enters

      Abandoned
        crew A: at 23:45:00, as a deadlocked train is on its site

      Sites
        crew A: sections 1-2, opens at 23:45:00, closes at 23:45:00
          waits in vain for sections 1-2
            23:45:00 onward: train Up holds section 2

      Trains
        train Up: enters at 23:30:00, never leaves section 2
          waits in vain for section 3
            23:32:00 onward: train Down holds section 3
        train Down: enters at 23:30:00, never leaves section 3
          waits in vain for section 2
            23:31:00 onward: train Up holds section 2
        train Late: never enters
          waits in vain for section 3
            23:40:00 onward: train Down holds section 3

      """
}

test "an abandoned crew overruns if its site closes late" {
  expect report_on("crew A site=1 setup=10min work=2h clear=20min abandon=00:50").starts_with("""
    Handback at 01:10:00, 10min late (due by 01:00:00)

    Overruns
      crew A: site on section 1 closes at 01:10:00, 10min late

    Abandoned
      crew A: at 00:50:00, with its work unfinished

    """)
}

test "on a deadlocked night, the sites that close late are listed with the stuck trains" {
  expect report_on("""
    train Up route=1,3 speed=6km/h
    train Down route=3,1 speed=6km/h
    crew Slow site=1 start=23:40 setup=10min work=80min clear=5min
    crew Blocked site=2 start=23:40 setup=1min work=1min clear=1min
    """)
    .starts_with("""
      No handback: trains are deadlocked (due by 01:00:00)

      Overruns
        train Up: never leaves section 2
        train Down: never leaves section 3
        crew Slow: site on section 1 closes at 01:15:00, 15min late
        crew Blocked: site on section 2 closes at 01:15:00, 15min late

      Abandoned

      """)
}

test "a wait names every holder, in order of time and then of section" {
  stages = "setup=0s work=10min clear=0s"
  expect report_on("""
    crew A site=3 {stages}
    crew B site=1-2 {stages}
    crew C site=2 {stages}
    crew D site=2-3 {stages}
    crew Last site=1-3 {stages}
    """)
    .ends_with("""
        crew Last: sections 1-3, opens at 23:30:00, on track at 00:00:00, closes at 00:10:00
          waits 30min for sections 1-3
            23:30:00 to 23:40:00: crew B holds sections 1-2
            23:30:00 to 23:40:00: crew A holds section 3
            23:40:00 to 23:50:00: crew C holds section 2
            23:50:00 to 00:00:00: crew D holds sections 2-3

      """)
}

test "the seconds when a train was kept back come in time order among its section's holders" {
  movers = """
    train Down route=3(10min),1 speed=6km/h
    train Up route=1,3 speed=6km/h
    crew A site=1 start=23:35 setup=1min work=1min clear=1min
    """
  expect report_on(movers, is_regulated: true).ends_with("""
      train Up: enters at 23:43:00, leaves at 23:46:00
        waits 13min for section 1
          23:30:00 to 23:35:00: kept back for train Down
          23:35:00 to 23:38:00: crew A holds section 1
          23:38:00 to 23:42:00: kept back for train Down
          23:42:00 to 23:43:00: train Down holds section 1

    """)
}

test "the kept-back list goes by when each wait began, and then by the plan's order" {
  movers = """
    train Down route=3(10min),1 speed=6km/h
    train Late route=1,3 speed=6km/h start=23:32
    train Second route=1,3 speed=6km/h start=23:31
    train First route=1,3 speed=6km/h start=23:31
    crew A site=3 start=23:31 setup=1min work=1min clear=1min abandon=23:35
    """
  expect report_on(movers, is_regulated: true).contains("""
    Abandoned
      crew A: at 23:35:00, while waiting for its site

    Kept back
      train Second: outside section 1 from 23:31:00 to 23:43:00, for train Down
      train First: outside section 1 from 23:31:00 to 23:44:00, for train Down
      train Late: outside section 1 from 23:32:00 to 23:45:00, for train Down

    Sites
    """)
}

test "a train that's kept back twice is listed twice, each time with where it stood" {
  movers = """
    train Shunter route=1,2(5min),1 speed=6km/h
    train Through route=1,3 speed=6km/h start=23:32
    train Trolley route=3(20min),2,3 speed=6km/h
    """
  expect report_on(movers, is_regulated: true).contains("""
    Kept back
      train Through: outside section 1 from 23:32:00 to 23:38:00, for train Shunter
      train Through: in section 1 from 23:39:00 to 23:52:00, for train Trolley

    Trains
    """)
}

test "a train that gives way, for a section that's taken in that same second, isn't listed" {
  movers = """
    crew A site=3 setup=1min work=8min clear=1min
    train Down route=3,1 speed=6km/h
    train Up route=1,3 speed=6km/h
    """
  expect report_on(movers).starts_with("No handback")

  regulated = report_on(movers, is_regulated: true)
  expect not regulated.contains("Kept back")
  expect regulated.contains("""
      train Down: enters at 23:41:00, leaves at 23:44:00
        waits 11min for section 3
          23:30:00 to 23:40:00: crew A holds section 3
          23:40:00 to 23:41:00: train Up holds section 3
      train Up:
    """)
}

test "those who follow a deadlocked train are said never to start" {
  expect report_on("""
    train Up route=1,3 speed=6km/h
    train Down route=3,1 speed=6km/h
    train Tamper route=1 speed=6km/h after=Up
    crew A site=1 setup=1min work=1min clear=1min after=Tamper
    """)
    == """
      No handback: trains are deadlocked (due by 01:00:00)

      Overruns
        train Up: never leaves section 2
        train Down: never leaves section 3
        train Tamper: never enters

      Abandoned
        crew A: at 23:32:00, as the train that it follows never finishes

      Sites
        crew A: section 1, opens at 23:32:00, closes at 23:32:00
          never starts, as train Tamper never finishes

      Trains
        train Up: enters at 23:30:00, never leaves section 2
          waits in vain for section 3
            23:32:00 onward: train Down holds section 3
        train Down: enters at 23:30:00, never leaves section 3
          waits in vain for section 2
            23:31:00 onward: train Up holds section 2
        train Tamper: never enters
          never starts, as train Up never finishes

      """
}

test "a crew that starts after its abandon time opens and closes, and never goes on the track" {
  expect report_on("""
    train Ballast route=1(59min) speed=6km/h
    crew A site=3 setup=1min work=1min clear=1min abandon=00:00 after=Ballast
    """)
    .contains("""
      Abandoned
        crew A: at 00:30:00, as train Ballast finishes too late for it to start

      Sites
        crew A: section 3, opens at 00:30:00, closes at 00:30:00
          starts 1h late, after train Ballast

      Trains
      """)
}

// Returns the crew's time and reason, if the report lists it as abandoned.
fn abandonment(lines: [Str], crew: Mover) -> (Text, Text)? {
  listed = try lines.filter_map(line => line.strip_prefix("  crew {crew.name}: at ")).first()
  (time, reason) = listed.cut_text(", ")
  (time, try reason)
}

// Returns the lines that are indented below the crew's own, under Sites.
fn details_of(lines: [Str], crew: Mover) -> [Str] {
  at = lines.find_where(line => line.starts_with("  crew {crew.name}: section"))
    else panic("every crew is under Sites")
  below = lines[at + 1..]
  below[..below.find_where(line => not line.starts_with("    ")) else below.size]
}

// Returns the one that the crew follows, if that finished at or after the crew's abandon time.
fn late_leader(generated: Plan, night: Night, crew: Mover) -> Mover? {
  :crew(job) = crew.job else return none
  leader = try crew.leader
  outcome = night.outcomes[leader]
  if outcome.ending is :stuck(_) or outcome.ended_at < try job.abandon_at { return none }
  generated.movers[leader]
}

fn expect_true_reasons(generated: Plan, night: Night) {
  text = report(generated, night)
  lines = text.lines()
  for mover in generated.movers {
    leader = late_leader(generated, night, mover)
    (time, reason) = abandonment(lines, mover) else {
      expect leader is none
      continue
    }

    if reason == "while waiting for its site" {
      details = details_of(lines, mover)
      expect details.any(line => line.starts_with("    waits "))
      expect details.any(line => line.contains(" to {time}: ") and line.contains(" holds section"))
    }

    if leader is some(late) {
      expect reason == "as {title(late)} finishes too late for it to start"
    } else {
      expect not reason.contains("too late")
    }
  }
}

test "a crew is abandoned for a wait that's shown with its holder, or for a leader that was late" (
  seed: sim.Seed,
) {
  generated = each_plan(seed)
  is_regulated = each(false, true)
  expect_true_reasons(generated, rehearse(generated, is_regulated))
}
