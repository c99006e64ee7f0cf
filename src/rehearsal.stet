// Runs a plan's movers through the night together.
import ./crew
import ./outcome { Outcome }
import ./plan { Plan }
import ./possession { Handback, Line, MoverId, Possession }
import ./schedule { Dispatch, Schedule }
import ./start
import ./train

// `outcomes` is in the order of the plan's movers.
pub type Night { pub readonly outcomes: List<Outcome>, pub readonly handback: Handback? }
  claim (@handback is none) == any outcome in @outcomes { outcome.ending is :stuck(_) }
  // The handback is neither before anyone has ended, nor after the last of them.
  claim if @handback is some(handback) {
    every outcome in @outcomes { outcome.ended_at <= handback.at }
      and if @outcomes.is_empty() {
        handback.at == 0
      } else {
        any outcome in @outcomes { outcome.ended_at == handback.at }
      }
  }

// On a regulated night, a train is kept back from any move that would leave no way out.
pub fn rehearse(plan: Plan, is_regulated: Bool = false) -> Night {
  claim result.outcomes.size == plan.movers.size

  with Line = take_possession(plan) { run_night(plan, is_regulated) }
}

// A time that the clock can't pass. Every `start` and `abandon` has come by `due`, and after that
// the clock only moves while someone is busy. So at worst, the movers then go one at a time.
pub fn latest_end(plan: Plan) -> i128 {
  plan.window.due + plan.movers.sum(mover => match mover.job {
    :crew(details) => i128(details.setup) + details.work + details.clearing
    :train(details) => train.longest_journey(details, plan)
  })
}

fn take_possession(plan: Plan) -> Possession {
  Possession.new(plan.limits, plan.movers.map(mover => mover.job is :crew(_)))
}

fn run_night(plan: Plan, is_regulated: Bool) -> Night {
  with Dispatch = Schedule.new(plan.movers.size, is_regulated) {
    conclude(schedule.run_movers(plan.movers.size, id => run_mover(id, plan)))
  }
}

fn run_mover(id: MoverId, plan: Plan) -> Outcome {
  require id < plan.movers.size

  // No train enters, and no crew goes on the track, before the one that it follows has finished.
  claim before Line.reserve {
    if plan.movers[id].leader is some(leader) { Line.has_finished(leader) returned true }
  }

  // Whether or not it ever starts, a crew has one protection, and a train leaves unless it's stuck.
  claim if plan.movers[id].job is :crew(_) {
    Line.open.calls.size == 1 and Line.close.calls.size == 1 and result.ending is not :stuck(_)
  } else {
    Line.leave.calls.size == if result.ending is :stuck(_) { 0 } else { 1 }
  }

  claim result.journal.holds.map(hold => hold.run) == Line.reserve.calls.map(call => call.args.run)
  claim schedule.is_now(result.ended_at)

  mover = plan.movers[id]
  if start.wait_until_ready(id, mover) is some(reason) {
    return start.call_off(id, mover.job, reason)
  }

  match mover.job {
    :crew(details) => crew.run_crew(id, details)
    :train(details) => train.run_train(id, details, plan)
  }
}

// Asks for the handback at the time when the last site closed or the last train left.
fn conclude(take outcomes: List<Outcome>) -> Night {
  if outcomes.any(outcome => outcome.ending is :stuck(_)) {
    return Night { outcomes, handback: none }
  }

  last_end = outcomes.map(outcome => outcome.ended_at).max() else 0
  handback = Line.hand_back(last_end) else panic("the line is clear once every mover has ended")
  Night { outcomes, handback }
}
