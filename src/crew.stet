// A crew's task.
import ./outcome { Ending, Journal, Outcome, Reason }
import ./plan { Crew }
import ./possession { Line, MoverId }
import ./schedule { Dispatch }

// Any abandon time has to be yet to come, since a crew that starts later is called off instead.
pub fn run_crew(id: MoverId, crew: Crew) -> Outcome {
  // Whatever happens to the crew, its protection is opened once and closed once.
  claim Line.open.calls.size == 1 and Line.close.calls.size == 1
  claim before Line.open(opened) { opened == id }
  claim never uses Line except [Line.open, Line.reserve, Line.close]

  // It asks only for its own site, and spends no time on the track unless that was granted.
  claim before Line.reserve(mover, run) { mover == id and run == crew.site }
  claim before schedule.sleep_until { Line.reserve returned true }

  // Its protection is open for as long as it waits, works or clears.
  claim before schedule.wait { Line.open called and Line.close never called }
  claim never uses tasks except [schedule.wait]

  // Its journal has its site just if that was granted.
  claim result.journal.holds.map(hold => hold.run) == Line.reserve.calls.map(call => call.args.run)
  claim result.journal.holds.is_empty() or Line.reserve never returned false
  claim result.ending is not :stuck(_) and schedule.is_now(result.ended_at)

  var journal = Journal { ready_at: Dispatch.now() }
  protection = Line.open(id)
  ending = match journal.wait_for_turn(id, crew.site, give_up_at: crew.abandon_at) {
    :gave_up => Ending.abandoned(:site_held, Dispatch.now())
    :deadlock => :abandoned(:deadlock, Dispatch.now())
    :turn => {
      if not Line.reserve(id, crew.site) { panic("a site is free on its crew's turn") }
      journal.begin_hold(crew.site)
      occupy_site(id, crew)
    }
  }

  Line.close(take protection)
  journal.end_hold()
  Outcome { ending, ended_at: Dispatch.now(), journal }
}

// A crew that has gone on the track has to clear it, even if it's abandoned.
fn occupy_site(id: MoverId, crew: Crew) -> Ending {
  ending = set_up_and_work(id, crew)
  schedule.sleep(id, crew.clearing)
  ending
}

fn set_up_and_work(id: MoverId, crew: Crew) -> Ending {
  stages = [(crew.setup, Reason.setup_unfinished), (crew.work, Reason.work_unfinished)]
  for (duration, reason) in stages {
    if crew.abandon_at is some(cutoff) and cutoff < Dispatch.now() + duration {
      schedule.sleep_until(id, cutoff)
      return :abandoned(reason, cutoff)
    }

    schedule.sleep(id, duration)
  }

  :completed
}
