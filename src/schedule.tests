import ./possession { Line, Possession }

const only_section = Run.single(1)

// A mover that asks for the only section at `start`, and keeps it for `stay`, or if that's none,
// for good. If it has a leader, it doesn't ask until that has ended.
data Visit { start: Seconds, stay: Seconds?, give_up_at: Seconds? = none, leader: MoverId? = none }

// Returns how and when each mover's wait for the section ended, under many orders of the tasks.
fn visit_all(visits: [Visit]) -> List<(Answer, Seconds)> {
  possession = Possession.new(only_section, visits.map(_ => false))
  with Line = possession, Dispatch = Schedule.new(visits.size) {
    simulate(only: [], () => run_movers(visits.size, mover => {
      visit = visits[mover]
      sleep_until(mover, visit.start)
      if visit.leader is some(leader) { wait_for_end(mover, leader) }
      answer = wait_for_turn(mover, only_section, visit.give_up_at)
      woken_at = Dispatch.now()
      if answer is :turn {
        expect Line.reserve(mover, only_section)
        if visit.stay is some(stay) {
          sleep(mover, stay)
          Line.release(mover, 1)
        }
      }

      (answer, woken_at)
    }))
  }
}

test "whoever has waited longest goes first, and a tie goes by the plan's order" {
  visits = [
    Visit { start: 7, stay: 10 },
    Visit { start: 5, stay: 10 },
    Visit { start: 0, stay: 10 },
    Visit { start: 0, stay: 10 },
  ]
  expect visit_all(visits) == [(:turn, 30), (:turn, 20), (:turn, 0), (:turn, 10)]
}

test "a mover gives up at its time, even if the section comes free just then" {
  visits = [
    Visit { start: 0, stay: 10 },
    Visit { start: 1, stay: 5, give_up_at: 10 },
    Visit { start: 2, stay: 5, give_up_at: 11 },
  ]
  expect visit_all(visits) == [(:turn, 0), (:gave_up, 10), (:turn, 10)]
}

test "waits that can never end are a deadlock, once nothing else is left to happen" {
  visits = [
    Visit { start: 0, stay: none },
    Visit { start: 1, stay: 5 },
    Visit { start: 9, stay: 5 },
  ]
  expect visit_all(visits) == [(:turn, 0), (:deadlock, 9), (:deadlock, 9)]
}

test "a follower asks in the second when its leader ends, and queues from then" {
  visits = [
    Visit { start: 0, stay: 10, leader: 3 },
    Visit { start: 10, stay: 10 },
    Visit { start: 9, stay: 10 },
    Visit { start: 0, stay: 10 },
    Visit { start: 50, stay: 10, leader: 3 },
  ]
  expect visit_all(visits) == [(:turn, 20), (:turn, 30), (:turn, 10), (:turn, 0), (:turn, 50)]
}

test "a follower goes on once a deadlock has ended its leader's wait" {
  visits = [
    Visit { start: 0, stay: none },
    Visit { start: 1, stay: 5 },
    Visit { start: 0, stay: 5, give_up_at: 20, leader: 1 },
  ]
  expect visit_all(visits) == [(:turn, 0), (:deadlock, 1), (:gave_up, 20)]
}

test "a night with no movers ends at once" { expect visit_all([]).is_empty() }
