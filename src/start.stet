// When a mover starts, and what becomes of one that can't.
import ./outcome { Ending, Journal, Outcome, Reason }
import ./plan { Job, Mover }
import ./possession { Line, MoverId }
import ./schedule { Dispatch }

// Waits for the mover's own start, and for its leader to end. Returns the reason why it has to be
// called off, or none if it may go.
pub fn wait_until_ready(id: MoverId, mover: Mover) -> Reason? {
  schedule.sleep_until(id, mover.start)
  leader = try mover.leader
  schedule.wait_for_end(id, leader)

  // Only a stuck train ends without finishing. It's deadlocked, or follows a train that's stuck.
  if not Line.has_finished(leader) { return :leader_stuck }

  if mover.job is :crew(crew) and crew.abandon_at is some(cutoff) and cutoff <= Dispatch.now() {
    return :leader_too_late(leader)
  }

  none
}

// Ends the night of a mover that can't start, without its asking for any track.
pub fn call_off(id: MoverId, job: Job, reason: Reason) -> Outcome {
  // Even then, a crew's protection is opened once and closed once.
  claim if job is :crew(_) { Line.open.calls.size == 1 and Line.close.calls.size == 1 }
  claim before Line.open(opened) { opened == id }
  claim never uses Line except [Line.open, Line.close]

  // It never waits, so it does both in the same second.
  claim never uses tasks

  now = Dispatch.now()
  ending = match job {
    :crew(_) => {
      Line.close(Line.open(id))
      Ending.abandoned(reason, now)
    }
    :train(_) => :stuck(reason)
  }

  Outcome { ending, ended_at: now, journal: Journal { ready_at: now } }
}
