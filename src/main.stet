// rehearse [--regulate] [PLAN]
//
// Reads a plan from the named file, or from standard input if there's none, and prints the report.
import cli
import io
import system
import ./plan_file
import ./rehearsal
import ./report
import ./verdict

// Rehearses a night's possession, and predicts its handback, overruns and delays.
// Exits with 0 if the handback is on time, and with 1 if it's late or never comes.
// With --regulate, a train moves only if all the trains inside could then leave one at a time.
// That test is cautious: it may keep back a train that would have got through.
data Options {
  regulate: Bool,   // keep trains back, so that the night can't deadlock
  plan: cli.File?,  // the plan, which is read from standard input if it's left out
}

Options is cli.Cli { plan as "PLAN" }

const exit_on_time: u8 = 0
const exit_overrun: u8 = 1
const exit_bad_input: u8 = 2
const exit_output_lost: u8 = 3

fn read_input(file: cli.File?) -> List<u8> {
  reader = io.reader_or_stdin(file?.path())
  reader.read_all()
}

// Prints the message on standard error, with any control characters escaped, and returns the code.
fn report_error(exit_code: u8, message: Str) -> u8 {
  io.report(exit_code, "rehearse: {system.unquoted_line(message)}")
}

fn main() -> u8 {
  // The plan that was read is the one that's rehearsed, and one that's refused gets no verdict.
  claim after plan_file.parse_plan returned parsed { rehearsal.rehearse(parsed, _) called }
  claim if read_input failed _ or plan_file.parse_plan failed _ { result == 2 }

  // Unless the report is lost, the exit code says whether every site and train is clear in time.
  claim every rehearsal.rehearse(rehearsed, _) returned night {
    is_clear = night.outcomes.all(outcome => verdict.is_clear_by(outcome, rehearsed.window.due))
    result == if io.with_stdout failed _ { 3 } else if is_clear { 0 } else { 1 }
  }

  options = cli.read<Options>("rehearse") catch e { return cli.report(e) }
  input = read_input(options.plan) catch e { return report_error(exit_bad_input, "{e}") }
  plan = plan_file.parse_plan(input) catch e {
    place = if e.line is some(line) { "line {line}: " } else { "" }
    return report_error(exit_bad_input, "{place}{e.message}")
  }

  night = rehearsal.rehearse(plan, is_regulated: options.regulate)
  io.with_stdout(print => print(report.report(plan, night))) catch e {
    return report_error(exit_output_lost, "the report is incomplete: {e}")
  }

  if verdict.is_on_time(plan.window, night) { exit_on_time } else { exit_overrun }
}
