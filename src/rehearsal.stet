// Runs a plan's movers through the night together.
import ./crew
import ./outcome { Outcome }
import ./plan { Plan }
import ./possession { Handback, Line, Possession }
import ./schedule { Dispatch, Schedule }
import ./train

// `outcomes` is in the order of the plan's movers.
pub data Night { outcomes: List<Outcome>, handback: Handback? }

pub fn rehearse(plan: Plan) -> Night {
  with Line = take_possession(plan) { run_night(plan) }
}

fn take_possession(plan: Plan) -> Possession {
  Possession.new(plan.limits, plan.movers.map(mover => mover.job is :crew(_)))
}

fn run_night(plan: Plan) -> Night {
  with Dispatch = Schedule.new(plan.movers.size) {
    outcomes = schedule.run_movers(plan.movers.size, id => {
      mover = plan.movers[id]
      schedule.sleep_until(id, mover.start)
      match mover.job {
        :crew(details) => crew.run_crew(id, details)
        :train(details) => train.run_train(id, details, plan)
      }
    })

    Night { outcomes, handback: Line.hand_back(Dispatch.now()) }
  }
}
