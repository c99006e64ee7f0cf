// What happened to one mover in the night, as its task recorded it.
import ./kept_back { KeptBack }
import ./night_clock { Seconds }
import ./possession { MoverId }
import ./regulator { Course }
import ./run { Run }
import ./schedule { Answer, Dispatch }

// A time for which a run was held or waited for. `until` is none if a deadlock means it never ends.
pub data Spell { run: Run, from: Seconds, until: Seconds? }

// Why a mover didn't complete its job.
pub type Reason =
  | leader_stuck              // The train that it follows never leaves.
  | leader_too_late(MoverId)  // The mover that it follows finished at or after its abandon time.
  | deadlock                  // It waited for track that will never be free.
  | site_held                 // Its abandon time came while it waited for its site.
  | setup_unfinished
  | work_unfinished

// A crew that's abandoned closes its site, and so has finished. A train that's stuck never leaves,
// because it's deadlocked or because it follows a train that's stuck.
pub type Ending = completed | abandoned(Reason, at: Seconds) | stuck(Reason)

// One wait for track, with all that its mover knew of it.
pub data Wait {
  spell: Spell,
  stood_in: Run? = none,           // The section that a train kept meanwhile, if it had entered.
  kept_back: List<KeptBack> = [],  // The parts of it when the section was free, in order of time.
}

// `ready_at` is when the mover's start had come and any leader had ended, and so when a crew opened
// its protection. Each list is in order of time.
pub data Journal { ready_at: Seconds, waits: List<Wait> = [], holds: List<Spell> = [] }

// `ended_at` is when the site was closed, the train left, or it was found to be stuck.
pub data Outcome { ending: Ending, ended_at: Seconds, journal: Journal }

// Waits for the mover's turn to reserve the run, and records the wait if it wasn't instant.
pub fn Journal.wait_for_turn(
  edit self,
  mover: MoverId,
  run: Run,
  give_up_at: Seconds? = none,
  course: Course? = none,
) -> Answer {
  from = Dispatch.now()
  answer = schedule.wait_for_turn(mover, run, give_up_at, course)
  until = if answer is :deadlock { none } else { some(Dispatch.now()) }
  if until != from {
    @waits.push(Wait {
      spell: Spell { run, from, until },
      stood_in: @holds.last()?.run,
      kept_back: Dispatch.take_kept_back(mover),
    })
  }

  answer
}

pub fn Journal.begin_hold(edit self, run: Run) {
  @holds.push(Spell { run, from: Dispatch.now(), until: none })
}

// Ends the latest hold, if there's been one.
pub fn Journal.end_hold(edit self) {
  if edit @holds.last() is some(hold) { hold.until = Dispatch.now() }
}
