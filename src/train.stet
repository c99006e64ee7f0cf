// An engineering train's task.
import ./night_clock { Seconds }
import ./outcome { Journal, Outcome }
import ./plan { Metres, Plan, Speed, Stop, Train }
import ./possession { Line, MoverId }
import ./regulator { Course }
import ./run { Run, Section }
import ./schedule { Dispatch }

// The sections that this task has asked for so far, in order. It stops if one is refused.
spec fn taken() -> [Int] { Line.reserve.calls.map(call => Int(call.args.run.first)) }

spec fn released() -> [Int] { Line.release.calls.map(call => call.args.section) }

// It was granted each section, and has released all of them except the latest.
spec fn holds_only_latest() -> Bool {
  not Line.reserve returned false and released() == taken()[..max(taken().size - 1, 0)]
}

spec fn holds_nothing() -> Bool { not Line.reserve returned false and released() == taken() }

pub fn run_train(id: MoverId, train: Train, plan: Plan) -> Outcome {
  // It acts only for itself. It enters at its first stop, and moves a section at a time.
  claim before Line.reserve(mover, run) {
    mover == id and run.first == run.last and match taken().last() {
      none => run.first == train.route[0].section
      some(here) => (run.first - here).abs() == 1
    }
  }

  claim before Line.release(mover, _) { mover == id }
  claim never uses Line except [Line.reserve, Line.release, Line.leave]

  // Other tasks run only while this one waits, so none sees it on two sections, or between two.
  claim before schedule.wait { holds_only_latest() }
  claim never uses tasks except [schedule.wait]

  // It leaves once, from its last stop, and holds nothing from then on. A stuck train stays put.
  claim before Line.leave(mover) { mover == id and holds_nothing() }
  claim result.ending is :completed | :stuck(_)
  claim Line.leave.calls.size == if result.ending is :completed { 1 } else { 0 }
  claim if result.ending is :stuck(_) { holds_only_latest() }
  claim if result.ending is :completed {
    holds_nothing()
      and taken().last() == train.route[train.route.size - 1].section
      and train.route.all(stop => taken().has(stop.section))
  }

  // Its journal has just the sections that it was granted.
  claim result.journal.holds.map(hold => hold.run) == Line.reserve.calls.map(call => call.args.run)
  claim schedule.is_now(result.ended_at)

  reaches = reaches_from_each(train.route)
  var journal = Journal { ready_at: Dispatch.now() }, position: Section? = none
  for done, stop in train.route {
    invariant holds_only_latest() and taken().last() == position
    invariant position == if done == 0 { none } else { some(train.route[done - 1].section) }
    invariant train.route[..done].all(earlier => taken().has(earlier.section))
    invariant journal.holds.map(hold => hold.run) == Line.reserve.calls.map(call => call.args.run)

    while position != stop.section {
      invariant holds_only_latest() and taken().last() == position
      invariant position is not none or done == 0
      invariant train.route[..done].all(earlier => taken().has(earlier.section))
      invariant journal.holds.map(hold => hold.run) == Line.reserve.calls.map(call => call.args.run)

      next = next_section(position, stop.section)
      course = Course { train: id, at: next, reach: reaches[done].stretched_to(next) }
      if journal.wait_for_turn(id, Run.single(next), course: course) is :deadlock {
        return Outcome { ending: :stuck(:deadlock), ended_at: Dispatch.now(), journal }
      }

      advance(id, position, next)
      position = next
      journal.end_hold()
      journal.begin_hold(Run.single(next))
      schedule.sleep(id, running_time(plan.length_of(next), train.speed))
    }

    schedule.sleep(id, stop.unloading)
  }

  Line.release(id, position else panic("a route has at least one stop"))
  Line.leave(id)
  journal.end_hold()
  Outcome { ending: :completed, ended_at: Dispatch.now(), journal }
}

// The run goes from the lowest of the stops to the highest.
spec fn spans(run: Run, stops: [Stop]) -> Bool {
  stops.all(stop => run.first <= stop.section <= run.last)
    and stops.any(stop => stop.section == run.first)
    and stops.any(stop => stop.section == run.last)
}

// For each stop, returns the sections that the route runs through from there on.
fn reaches_from_each(route: [Stop]) -> List<Run> {
  claim result.size == route.size
  claim every at, reach in result { spans(reach, route[at..]) }

  var reaches = route.map(stop => Run.single(stop.section))
  for at in reverse 1..route.size {
    invariant reaches.size == route.size
    invariant every later in max(at - 1, 0)..route.size { spans(reaches[later], route[later..]) }

    reaches[at - 1] = reaches[at].stretched_to(route[at - 1].section)
  }

  reaches
}

// `position` is none while the train is outside the possession.
fn next_section(position: Section?, target: Section) -> Section {
  require position != target
  claim if position is some(here) {
    (result - here).abs() == 1 and (target - result).abs() < (target - here).abs()
  }

  here = position else return target
  if here < target { here + 1 } else { here - 1 }
}

// Takes the next section and releases the rear one as a single step.
fn advance(id: MoverId, rear: Section?, next: Section) {
  atomic Line {
    if not Line.reserve(id, Run.single(next)) { panic("a section is free on its train's turn") }
    if rear is some(section) { Line.release(id, section) }
  }
}

// The most time that the train can spend running and unloading. No stop is further from the one
// before it than the whole possession is long.
pub fn longest_journey(train: Train, plan: Plan) -> i128 {
  crossing = plan.lengths.sum(length => i128(running_time(length, train.speed)))
  train.route.sum(stop => crossing + stop.unloading)
}

fn running_time(length: Metres, speed: Speed) -> Seconds {
  // It's the first whole second at which the train has covered the length.
  claim (result - 1) * speed < length * 1000 * 3600 <= result * speed

  (length * 3_600_000).ceil_div(speed)
}

test running_time {
  1000, 60_000_000 => 60
  1001, 60_000_000 => 61
  1, 300_000_000   => 1
}
