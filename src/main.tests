// These tests run the real main on a simulated machine. This file has their helpers, and the tests
// of input, output and exit codes. The other main_*.tests have a subject each.
import sim
import server/scenarios { CommandResult, run_command, start_command }
import ./model_report { model_report }
import ./samples { each_plan }
import ./written { write_plan }

const example_plan: [u8] = embed "../examples/relaying.plan"
const example_report: [u8] = embed "../examples/relaying.report"

// A plan for a line whose sections each take a minute at 30km/h.
pub fn plan_on(section_count: Int, window: Str, movers: Str) -> Text {
  var text = "possession {window} limits=1-{section_count}\n"
  for number in 1..=section_count { text += "section {number} length=500m\n" }
  "{text}{movers}\n"
}

pub fn four_sections(movers: Str) -> Text { plan_on(4, "from=00:00 due=02:00", movers) }

// The plan is both in the file night.plan and on standard input.
pub fn run_on(args: Str, plan: Str) -> CommandResult {
  var answer = CommandResult {}
  with_plan_file(plan, () => { answer = run_command(args, input: plan) })
  answer
}

fn with_plan_file(plan: Str, scene: fn()) {
  scenarios.run(main, autostart: false, files: [("night.plan", plan)], scene)
}

pub fn expect_report(args: Str, plan: Str, exit_code: u8, report: Str) {
  expect run_on(args, plan) == CommandResult { exit_code, stdout: report }
}

pub fn expect_refusal(plan: Str, message: Str, args: Str = "") {
  expect run_on(args, plan) == CommandResult { exit_code: 2, stderr: "rehearse: {message}\n" }
}

test "the example is rehearsed from a file, or from standard input" with scenarios {
  expected = CommandResult { exit_code: 1, stdout: example_report.utf8_lossy() }
  with_plan_file(example_plan.utf8_lossy(), () => {
    expect run_command("night.plan") == expected
    expect run_command("", input: example_plan.utf8_lossy()) == expected
  })
}

test "a plan may have a byte-order mark, CR LF and sections outside its limits" with scenarios {
  lines = [
    "\u{feff}possession from=23:30 due=05:30 limits=11-13",
    "section 10 length=999m",
    "section 13 length=601m",
    "section 12 length=450m",
    "section 11 length=800m",
    "train Tamper route=13,12(20min),11 speed=10mph start=23:59:30",
  ]
  plan = lines.map(line => "{line}\r\n").join("")
  expect_report("night.plan", plan, exit_code: 0, report: """
    Handback at 00:26:25, with 5h 3min 35s to spare (due by 05:30:00)

    Trains
      train Tamper: enters at 23:59:30, leaves at 00:26:25

    """)
}

test "a # that begins a word starts a comment, in which a # means nothing" with scenarios {
  plan = "#Week 41, item#7\n" + four_sections("""
      ## trains
    train Ballast route=1,4 speed=30km/h\t#wagons#1 to#9 start=01:59
    crew Weld site=4 setup=5min work=20min clear=5min after=Ballast #2 start=01:55
    #
    """)
  expect_report("", plan, exit_code: 0, report: """
    Handback at 00:34:00, with 1h 26min to spare (due by 02:00:00)

    Sites
      crew Weld: section 4, opens at 00:04:00, on track at 00:04:00, closes at 00:34:00
        starts 4min late, after train Ballast

    Trains
      train Ballast: enters at 00:00:00, leaves at 00:04:00

    """)
}

test "only a handback that's on time exits with 0" with scenarios {
  up = plan_on(2, "from=01:00 due=01:02", "train Up route=1,2 speed=30km/h").trim()
  expect run_on("", up).exit_code == 0
  expect run_on("", "{up} start=01:00:01").exit_code == 1
  expect run_on("", "{up}\ntrain Down route=2,1 speed=30km/h").exit_code == 1
}

test "a reader that goes away ends the tool with 141" with scenarios {
  with_plan_file(example_plan.utf8_lossy(), () => {
    process = start_command("night.plan")
    process.close_output()
    expect process.wait_for_exit(1m) == 141
  })
}

test "a generated plan gets the model's report and exit code" (seed: sim.Seed) with scenarios {
  generated = each_plan(seed)
  is_regulated = each(false, true)
  args = if is_regulated { "--regulate" } else { "" }
  expected = model_report(generated, is_regulated)
  expect_report(args, write_plan(generated), expected.exit_code, expected.report)
}
