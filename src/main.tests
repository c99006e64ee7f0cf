// These tests run the real main on a simulated machine.
import server/scenarios { CommandResult, run_command, start_command }
import ./model_report { model_report }
import ./plan { Plan }
import ./samples { Sample, busy_plan, sample_plan }
import ./written { write_plan }

const example_plan: [u8] = embed "../examples/relaying.plan"
const example_report: [u8] = embed "../examples/relaying.report"

const track = """
  possession from=01:00 due=01:02 limits=1-2
  section 1 length=100m
  section 2 length=100m
  """

fn with_tool(scene: fn()) {
  scenarios.run(main, autostart: false, files: [("plan", example_plan.utf8_lossy())], scene)
}

test "the example is rehearsed from a file, or from standard input" with scenarios {
  expected = CommandResult { exit_code: 1, stdout: example_report.utf8_lossy() }
  with_tool(() => {
    expect run_command("plan") == expected
    expect run_command("", input: example_plan.utf8_lossy()) == expected
  })
}

test "only a handback that's on time exits with 0" with scenarios {
  up = "{track}\ntrain Up route=1,2 speed=6km/h"
  with_tool(() => {
    expect run_command("", input: up).exit_code == 0
    expect run_command("", input: "{up} start=01:00:01").exit_code == 1
    expect run_command("", input: "{up}\ntrain Down route=2,1 speed=6km/h").exit_code == 1
  })
}

fn expect_as_modelled(generated: Plan) {
  expected = model_report(generated)
  with_tool(() => {
    expect run_command("", input: write_plan(generated))
      == CommandResult { exit_code: expected.exit_code, stdout: expected.report }
  })
}

test "a plan gets the model's report and exit code" (sample: Sample) with scenarios {
  expect_as_modelled(sample_plan(sample))
}

test "a busy night gets the model's report and exit code" (seed: u32) with scenarios {
  expect_as_modelled(busy_plan(seed))
}

fn refused(message: Str) -> CommandResult {
  CommandResult { exit_code: 2, stderr: "rehearse: {message}\n" }
}

test "a plan that's missing or wrong exits with 2, and says why" with scenarios {
  with_tool(() => {
    expect run_command("x") == refused("\"x\": no such file or folder")
    expect run_command("", input: "") == refused("the plan has no possession line")
    expect run_command("", input: "{track}\ntrain Up route=1,2 speed=6")
      == refused("line 4: speed=6: expected a speed such as 15km/h or 10mph")
  })
}

test "a crew after a comment that ends in a lone CR isn't left out of the night" with scenarios {
  plan = "{track}\n# Crews\rcrew A site=1 setup=1h work=3h clear=1h\r"
  with_tool(() => {
    expect run_command("", input: plan) == refused("line 4: a line has to end with LF or CR LF")
  })
}

test "a reader that goes away ends the tool with 141" with scenarios {
  with_tool(() => {
    process = start_command("plan")
    process.close_output()
    expect process.wait_for_exit(1m) == 141
  })
}
