// What the command should print for a plan. It's worked out from the plain model, and shares no
// code with the real report.
import ./model { model_outcomes }
import ./outcome { Outcome, Wait }
import ./plan { Mover, Plan }
import ./run { Run }

pub data Expected { exit_code: u8, report: Text }

pub fn model_report(plan: Plan, is_regulated: Bool) -> Expected {
  outcomes = model_outcomes(plan, is_regulated)
  var overruns = "", abandoned = "", sites = "", trains = ""
  for id, mover in plan.movers {
    outcome = outcomes[id]
    overruns += overrun_line(plan, mover, outcome)
    abandoned += abandoned_line(plan, mover, outcome)

    waits = outcome.journal.waits.map(wait => wait_lines(plan, outcomes, id, wait)).join("")
    details = start_line(plan, outcomes, mover) + waits
    match mover.job {
      :crew(crew) => sites += crew_line(plan, mover, crew.site, outcome) + details
      :train(_) => trains += train_line(plan, mover, outcome) + details
    }
  }

  report = headline(plan, outcomes)
    + part("Overruns", overruns)
    + part("Abandoned", abandoned)
    + part("Kept back", kept_back_lines(plan, outcomes))
    + part("Sites", sites)
    + part("Trains", trains)
  Expected { exit_code: if overruns == "" { 0 } else { 1 }, report }
}

fn part(heading: Str, lines: Str) -> Text {
  if lines == "" { "" } else { "\n{heading}\n{lines}" }
}

fn headline(plan: Plan, outcomes: [Outcome]) -> Text {
  due = plan.window.due
  if outcomes.any(outcome => outcome.ending is :stuck(_)) {
    return "No handback: trains are deadlocked (due by {clock(plan, due)})\n"
  }

  at = outcomes.map(outcome => Int(outcome.ended_at)).max() else 0
  margin = if at <= due { "with {span(due - at)} to spare" } else { "{span(at - due)} late" }
  "Handback at {clock(plan, at)}, {margin} (due by {clock(plan, due)})\n"
}

fn overrun_line(plan: Plan, mover: Mover, outcome: Outcome) -> Text {
  if outcome.ending is :stuck(_) { return "  train {mover.name}: {where_stuck(outcome)}\n" }
  if outcome.ended_at <= plan.window.due { return "" }

  when = "at {clock(plan, outcome.ended_at)}, {span(outcome.ended_at - plan.window.due)} late"
  match mover.job {
    :crew(crew) => "  crew {mover.name}: site on {place(crew.site)} closes {when}\n"
    :train(_) => "  train {mover.name}: leaves {when}\n"
  }
}

fn abandoned_line(plan: Plan, mover: Mover, outcome: Outcome) -> Text {
  :abandoned(reason, at) = outcome.ending else return ""
  leader = mover.leader.map(id => kind_and_name(plan.movers[id])) else "nobody"
  why: Text = match reason {
    :leader_stuck => "as the train that it follows never finishes"
    :leader_too_late(_) => "as {leader} finishes too late for it to start"
    :site_held => "while waiting for its site"
    :deadlock => "as a deadlocked train is on its site"
    :setup_unfinished => "while setting up"
    :work_unfinished => "with its work unfinished"
  }

  "  crew {mover.name}: at {clock(plan, at)}, {why}\n"
}

fn crew_line(plan: Plan, mover: Mover, site: Run, outcome: Outcome) -> Text {
  opens_at = outcome.journal.ready_at
  var line = "  crew {mover.name}: {place(site)}, opens at {clock(plan, opens_at)}"
  for hold in outcome.journal.holds { line += ", on track at {clock(plan, hold.from)}" }
  "{line}, closes at {clock(plan, outcome.ended_at)}\n"
}

fn train_line(plan: Plan, mover: Mover, outcome: Outcome) -> Text {
  [first, ..] = outcome.journal.holds else return "  train {mover.name}: never enters\n"
  end = if outcome.ending is :stuck(_) {
    where_stuck(outcome)
  } else {
    "leaves at {clock(plan, outcome.ended_at)}"
  }

  "  train {mover.name}: enters at {clock(plan, first.from)}, {end}\n"
}

fn start_line(plan: Plan, outcomes: [Outcome], mover: Mover) -> Text {
  id = mover.leader else return ""
  leader = kind_and_name(plan.movers[id])
  if outcomes[id].ending is :stuck(_) { return "    never starts, as {leader} never finishes\n" }

  late = outcomes[id].ended_at - mover.start
  if late > 0 { "    starts {span(late)} late, after {leader}\n" } else { "" }
}

fn kind_and_name(mover: Mover) -> Text {
  if mover.job is :crew(_) { "crew {mover.name}" } else { "train {mover.name}" }
}

fn where_stuck(outcome: Outcome) -> Text {
  hold = outcome.journal.holds.first_where(hold => hold.until is none) else return "never enters"
  "never leaves {place(hold.run)}"
}

fn kept_back_lines(plan: Plan, outcomes: [Outcome]) -> Text {
  var lines = List<(Int, Int, Text)>()
  for id, outcome in outcomes {
    for Wait { spell: wait, kept_back, .. } in outcome.journal.waits {
      names = kept_back.map(kept => "train {plan.movers[kept.for_train].name}")
      if names.is_empty() { continue }

      until = wait.until else panic("a regulated wait ends")
      stood = match outcome.journal.holds.first_where(hold => hold.until == until) {
        some(hold) => "in {place(hold.run)}"
        none => "outside {place(wait.run)}"
      }

      times = "from {clock(plan, wait.from)} to {clock(plan, until)}"
      trains = Set.of(names).keys().join(", ")
      line = "  train {plan.movers[id].name}: {stood} {times}, for {trains}\n"
      lines.push((wait.from, id, line))
    }
  }

  lines.sorted().map(line => line.2).join("")
}

const never_ends = Int.max_value()

// It only started once the other had ended, so it can't have been in the other's way.
pub fn started_after(outcome: Outcome, other: Outcome) -> Bool {
  outcome.journal.ready_at >= other.ended_at
}

// Tries every hold of every mover against the wait.
fn wait_lines(plan: Plan, outcomes: [Outcome], waiter: Int, recorded: Wait) -> Text {
  wait = recorded.spell
  var causes = List<(Int, Int, Text)>()
  for id, mover in plan.movers {
    if started_after(outcomes[id], outcomes[waiter]) { continue }
    holder = kind_and_name(mover)
    for hold in outcomes[id].journal.holds {
      (first, last) = (max(wait.run.first, hold.run.first), min(wait.run.last, hold.run.last))
      from = max(wait.from, hold.from)
      until = min(wait.until else never_ends, hold.until else never_ends)
      if first > last or from >= until { continue }

      end = if until == never_ends { "onward" } else { "to {clock(plan, until)}" }
      line = "      {clock(plan, from)} {end}: {holder} holds {place(Run { first, last })}\n"
      causes.push((from, first, line))
    }
  }

  for kept in recorded.kept_back {
    times = "{clock(plan, kept.from)} to {clock(plan, kept.until)}"
    line = "      {times}: kept back for train {plan.movers[kept.for_train].name}\n"
    causes.push((kept.from, wait.run.first, line))
  }

  length = wait.until.map(until => span(until - wait.from)) else "in vain"
  "    waits {length} for {place(wait.run)}\n" + causes.sorted().map(cause => cause.2).join("")
}

// A generated night is far shorter than a day, so this leaves out days.
pub fn clock(plan: Plan, elapsed: Int) -> Text {
  time = plan.window.from + elapsed
  "{(time / 3600 % 24).zero_pad(2)}:{(time / 60 % 60).zero_pad(2)}:{(time % 60).zero_pad(2)}"
}

fn span(seconds: Int) -> Text {
  if seconds < 60 { return "{seconds}s" }
  (size, unit) = if seconds < 3600 { (60, "min") } else { (3600, "h") }
  whole = "{seconds / size}{unit}"
  if seconds % size == 0 { whole } else { "{whole} {span(seconds % size)}" }
}

fn place(run: Run) -> Text {
  if run.first < run.last { "sections {run.first}-{run.last}" } else { "section {run.first}" }
}
