// An engineering train's task.
import ./outcome { Journal, Outcome }
import ./plan { Metres, Plan, Speed, Train }
import ./possession { Line, MoverId }
import ./run { Run, Section }
import ./schedule { Dispatch, Seconds }

pub fn run_train(id: MoverId, train: Train, plan: Plan) -> Outcome {
  var journal = Journal {}, position: Section? = none
  for stop in train.route {
    while position != stop.section {
      next = next_section(position, stop.section)
      if journal.wait_for_turn(id, Run.single(next)) is :deadlock {
        return Outcome { ending: :stuck, ended_at: Dispatch.now(), journal }
      }

      advance(id, position, next)
      position = next
      journal.end_hold()
      journal.begin_hold(Run.single(next))
      schedule.sleep(id, running_time(plan.length_of(next), train.speed))
    }

    schedule.sleep(id, stop.unloading)
  }

  Line.release(id, position else panic("a route has at least one stop"))
  Line.leave(id)
  journal.end_hold()
  Outcome { ending: :completed, ended_at: Dispatch.now(), journal }
}

// `position` is none while the train is outside the possession.
fn next_section(position: Section?, target: Section) -> Section {
  require position != target
  claim if position is some(here) {
    (result - here).abs() == 1 and (target - result).abs() < (target - here).abs()
  }

  here = position else return target
  if here < target { here + 1 } else { here - 1 }
}

// Takes the next section and releases the rear one as a single step.
fn advance(id: MoverId, rear: Section?, next: Section) {
  atomic Line {
    if not Line.reserve(id, Run.single(next)) { panic("a section is free on its train's turn") }
    if rear is some(section) { Line.release(id, section) }
  }
}

fn running_time(length: Metres, speed: Speed) -> Seconds {
  // It's the first whole second at which the train has covered the length.
  claim (result - 1) * speed < length * 1000 * 3600 <= result * speed

  (length * 3_600_000).ceil_div(speed)
}

test running_time {
  1000, 60_000_000 => 60
  1001, 60_000_000 => 61
  1, 300_000_000   => 1
}
