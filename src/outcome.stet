// What happened to one mover in the night, as its task recorded it.
import ./possession { MoverId }
import ./regulator { Course }
import ./run { Run }
import ./schedule { Dispatch, KeptBack, Seconds, Wake }

// A time for which a run was held or waited for. `until` is none if a deadlock means it never ends.
pub data Spell { run: Run, from: Seconds, until: Seconds? }

// How far a crew had got when it was abandoned. It's `unstarted` if its leader never finishes,
// and `too_late` if its leader finishes at or after its abandon time.
pub type Stage = unstarted | too_late | waiting | deadlocked | setup | work

pub type Ending =
  | completed
  | abandoned(Stage, at: Seconds)  // Only a crew is abandoned.
  | stuck                          // Only a train is left in a deadlock.

// One wait for track, with all that its mover knew of it.
pub data Wait {
  spell: Spell,
  stood_in: Run? = none,           // The section that a train kept meanwhile, if it had entered.
  kept_back: List<KeptBack> = [],  // The parts of it when the section was free, in order of time.
}

// Each list is in order of time.
pub data Journal {
  started_at: Seconds? = none,  // This is none for a mover whose leader never finishes.
  waits: List<Wait> = [],
  holds: List<Spell> = [],
}

// `ended_at` is when the site was closed, the train left, or the deadlock was found.
pub data Outcome { ending: Ending, ended_at: Seconds, journal: Journal }

// Waits for the mover's turn to reserve the run, and records the wait if it wasn't instant.
pub fn Journal.wait_for_turn(
  edit self,
  mover: MoverId,
  run: Run,
  give_up_at: Seconds? = none,
  course: Course? = none,
) -> Wake {
  from = Dispatch.now()
  reason = schedule.wait_for_turn(mover, run, give_up_at, course)
  until = if reason is :deadlock { none } else { some(Dispatch.now()) }
  if until != from {
    @waits.push(Wait {
      spell: Spell { run, from, until },
      stood_in: @holds.last()?.run,
      kept_back: Dispatch.take_kept_back(mover),
    })
  }

  reason
}

pub fn Journal.begin_hold(edit self, run: Run) {
  @holds.push(Spell { run, from: Dispatch.now(), until: none })
}

// Ends the latest hold, if there's been one.
pub fn Journal.end_hold(edit self) {
  if edit @holds.last() is some(hold) { hold.until = Dispatch.now() }
}
