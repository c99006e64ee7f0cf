// The report for the planner: the handback, the overruns, and then each mover's night.
import ./delays { Cause, History, Hold }
import ./night_clock { Seconds }
import ./notation { show_duration, show_run, show_time }
import ./outcome { Outcome, Reason, Spell, Wait }
import ./plan { Mover, Plan, Window }
import ./rehearsal { Night }
import ./verdict { Overrun, lateness }

pub fn report(plan: Plan, night: Night) -> Text {
  var overruns = ""
  for overrun in verdict.overruns(plan.window, night) {
    overruns.add("  {describe_overrun(plan, night, overrun)}\n")
  }

  history = History.new(night.outcomes)
  var abandoned = "", sites = "", trains = ""
  for id, mover in plan.movers {
    outcome = night.outcomes[id]
    if outcome.ending is :abandoned(reason, at) {
      why = describe_reason(plan, reason)
      abandoned.add("  {title(mover)}: at {clock(plan.window, at)}, {why}\n")
    }

    edit details = if mover.job is :crew(_) { sites } else { trains }
    details.add("  {describe_night(plan.window, mover, outcome)}\n")
    if explain_start(plan, mover, outcome) is some(line) { details.add("    {line}\n") }
    for wait in outcome.journal.waits {
      details.add(explain_wait(plan, wait.spell, history.causes(wait, outcome.ended_at)))
    }
  }

  var text = "{headline(plan.window, night)}\n"
  for (heading, lines) in [
    ("Overruns", overruns),
    ("Abandoned", abandoned),
    ("Kept back", list_kept_back(plan, night)),
    ("Sites", sites),
    ("Trains", trains),
  ] {
    if not lines.is_empty() { text.add("\n{heading}\n{lines}") }
  }

  text
}

fn clock(window: Window, time: Seconds) -> Text { show_time(window.from, time) }

fn title(mover: Mover) -> Text {
  match mover.job {
    :crew(_) => "crew {mover.name}"
    :train(_) => "train {mover.name}"
  }
}

fn headline(window: Window, night: Night) -> Text {
  due = "(due by {clock(window, window.due)})"
  handback = night.handback else return "No handback: trains are deadlocked {due}"
  margin = match lateness(window, handback.at) {
    some(late) => "{show_duration(late)} late"
    none => "with {show_duration(window.due - handback.at)} to spare"
  }

  "Handback at {clock(window, handback.at)}, {margin} {due}"
}

fn describe_overrun(plan: Plan, night: Night, overrun: Overrun) -> Text {
  mover = plan.movers[overrun.mover]
  outcome = night.outcomes[overrun.mover]
  late = overrun.late_by else return "{title(mover)}: {describe_stuck(outcome)}"
  event = match mover.job {
    :crew(crew) => "site on {show_run(crew.site)} closes"
    :train(_) => "leaves"
  }

  "{title(mover)}: {event} at {clock(plan.window, outcome.ended_at)}, {show_duration(late)} late"
}

fn describe_stuck(outcome: Outcome) -> Text {
  hold = outcome.journal.holds.last() else return "never enters"
  "never leaves {show_run(hold.run)}"
}

fn describe_reason(plan: Plan, reason: Reason) -> Text {
  match reason {
    :leader_stuck => "as the train that it follows never finishes"
    :leader_too_late(leader) => "as {title(plan.movers[leader])} finishes too late for it to start"
    :deadlock => "as a deadlocked train is on its site"
    :site_held => "while waiting for its site"
    :setup_unfinished => "while setting up"
    :work_unfinished => "with its work unfinished"
  }
}

// Lists the waits in which a train was kept back, by when they began and then in the plan's order.
fn list_kept_back(plan: Plan, night: Night) -> Text {
  var lines = List<(Seconds, Text)>()
  for id, mover in plan.movers {
    for wait in night.outcomes[id].journal.waits {
      if wait.kept_back.is_empty() { continue }
      lines.push((wait.spell.from, "  {title(mover)}: {describe_kept_back(plan, wait)}\n"))
    }
  }

  lines.sorted_by(((from, _)) => from).map(((_, line)) => line).join("")
}

fn describe_kept_back(plan: Plan, wait: Wait) -> Text {
  place = match wait.stood_in {
    some(section) => "in {show_run(section)}"
    none => "outside {show_run(wait.spell.run)}"
  }

  var names = List<Text>()
  for kept in wait.kept_back { names.push_unique(title(plan.movers[kept.for_train])) }

  span = describe_span(plan.window, wait.spell.from, wait.spell.until)
  "{place} from {span}, for {names.join(", ")}"
}

fn describe_night(window: Window, mover: Mover, outcome: Outcome) -> Text {
  var events = List<Text>()
  entered_at = outcome.journal.holds.first().map(hold => clock(window, hold.from))
  ended_at = clock(window, outcome.ended_at)
  match mover.job {
    :crew(crew) => {
      events.push("{show_run(crew.site)}, opens at {clock(window, outcome.journal.ready_at)}")
      if entered_at is some(time) { events.push("on track at {time}") }
      events.push("closes at {ended_at}")
    }
    :train(_) => {
      if entered_at is some(time) { events.push("enters at {time}") }
      events.push(
        if outcome.ending is :stuck(_) { describe_stuck(outcome) } else { "leaves at {ended_at}" }
      )
    }
  }

  "{title(mover)}: {events.join(", ")}"
}

// Returns none unless the mover's leader kept it from starting on time.
fn explain_start(plan: Plan, mover: Mover, outcome: Outcome) -> Text? {
  leader = title(plan.movers[try mover.leader])
  if outcome.ending is :abandoned(:leader_stuck, _) | :stuck(:leader_stuck) {
    return "never starts, as {leader} never finishes"
  }

  late = outcome.journal.ready_at - mover.start
  if late == 0 { none } else { "starts {show_duration(late)} late, after {leader}" }
}

fn explain_wait(plan: Plan, wait: Spell, causes: [Cause]) -> Text {
  length = if wait.until is some(until) { show_duration(until - wait.from) } else { "in vain" }
  var text = "    waits {length} for {show_run(wait.run)}\n"
  for cause in causes {
    match cause {
      :held(Hold { holder, spell }) => {
        span = describe_span(plan.window, spell.from, spell.until)
        text.add("      {span}: {title(plan.movers[holder])} holds {show_run(spell.run)}\n")
      }
      :kept_back(kept) => {
        span = describe_span(plan.window, kept.from, kept.until)
        text.add("      {span}: kept back for {title(plan.movers[kept.for_train])}\n")
      }
    }
  }

  text
}

fn describe_span(window: Window, from: Seconds, until: Seconds?) -> Text {
  end = until else return "{clock(window, from)} onward"
  "{clock(window, from)} to {clock(window, end)}"
}
