// Whether the night is on time, and who overruns.
import ./night_clock { Seconds }
import ./outcome { Outcome }
import ./plan { Window }
import ./possession { MoverId }
import ./rehearsal { Night }

// `late_by` is none for a train that never leaves.
pub data Overrun { mover: MoverId, late_by: Seconds? }

// Its site is closed or it has left by `due`. Being abandoned makes no difference.
pub spec fn is_clear_by(outcome: Outcome, due: Seconds) -> Bool {
  outcome.ending is not :stuck(_) and outcome.ended_at <= due
}

// Returns the sites and trains that overrun, in the order of the plan.
pub fn overruns(window: Window, night: Night) -> List<Overrun> {
  claim result.map(overrun => Int(overrun.mover)) == range_list(0, night.outcomes.size)
    .filter(id => not is_clear_by(night.outcomes[id], window.due))
  claim every overrun in result {
    outcome = night.outcomes[overrun.mover]
    match overrun.late_by {
      none => outcome.ending is :stuck(_)
      some(late) => outcome.ending is not :stuck(_) and outcome.ended_at == window.due + late
    }
  }

  // A night is never late with nobody to blame, or on time with somebody listed.
  claim result.is_empty() == is_on_time(window, night)

  var found = List<Overrun>()
  for mover, outcome in night.outcomes {
    if outcome.ending is :stuck(_) {
      found.push(Overrun { mover, late_by: none })
    } else if lateness(window, outcome.ended_at) is some(late) {
      found.push(Overrun { mover, late_by: late })
    }
  }

  found
}

pub fn is_on_time(window: Window, night: Night) -> Bool {
  claim result == every outcome in night.outcomes { is_clear_by(outcome, window.due) }

  night.handback is some(handback) and lateness(window, handback.at) is none
}

pub fn lateness(window: Window, time: Seconds) -> Seconds? {
  if time > window.due { time - window.due } else { none }
}
