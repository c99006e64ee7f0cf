import random
import ./builders { sections }
import ./model_way_out { model_shut_in }

fn course(train: u8, at: u8, reach: (u8, u8)) -> Course {
  Course { train, at, reach: sections(reach.0, reach.1) }
}

fn with_inside(courses: [Course]) -> Regulator {
  var regulator = Regulator.new()
  for each_course in courses { regulator.allow(each_course) }
  regulator
}

test "a train may follow another, unless that one is coming back" {
  follower = course(1, at: 1, reach: (1, 5))
  expect with_inside([course(0, at: 3, reach: (3, 5))]).shut_in_by(follower) is none
  expect with_inside([course(0, at: 3, reach: (1, 3))]).shut_in_by(follower) == 0
}

test "a train may enter another's way back if it can get out first" {
  regulator = with_inside([course(0, at: 3, reach: (1, 3))])
  expect regulator.shut_in_by(course(1, at: 1, reach: (1, 2))) is none
}

test "a train that could still leave isn't named, though it's nearer" {
  regulator = with_inside([course(0, at: 5, reach: (1, 5)), course(1, at: 2, reach: (2, 2))])
  expect regulator.shut_in_by(course(2, at: 1, reach: (1, 5))) == 0
}

test "of the trains that would be shut in, the first along the route is named" {
  var regulator = with_inside([course(0, at: 4, reach: (1, 4)), course(1, at: 2, reach: (1, 2))])
  move = course(2, at: 1, reach: (1, 5))
  expect regulator.shut_in_by(move) == 1

  regulator.forget(1)
  expect regulator.shut_in_by(move) == 0

  regulator.forget(0)
  expect regulator.shut_in_by(move) is none
}

// Every section that a train enters, on a route with up to four turns.
fn draw_path(edit rng: random.Rng, last: Int) -> List<Int> {
  var at = last * rng.below(2), path: List<Int> = [at]
  turns = List.filled_by(rng.below(5), _ => rng.below(last + 1))
  for stop in turns + [last * rng.below(2)] {
    while at != stop {
      at += (stop - at).sign()
      path.push(at)
    }
  }

  path
}

fn course_along(train: MoverId, path: [Int]) -> Course {
  sorted = path.sorted()
  Course { train, at: path[0], reach: Run { first: sorted[0], last: sorted[sorted.size - 1] } }
}

test "whichever train tries to move next, the answer is the step-by-step model's" (seed: u32) {
  var rng = random.new(seed), regulator = Regulator.new()
  last = rng.below(16)
  var paths = List.filled(8, List<Int>())
  for _ in 0..500 {
    train = rng.below(paths.size)
    rest = if paths[train].is_empty() { draw_path(edit rng, last) } else { copy paths[train][1..] }
    if rest.is_empty() {
      regulator.forget(train)
      paths[train] = rest
    } else if paths.all(path => path.first() != rest[0]) {
      var after = paths
      after[train] = rest
      move = course_along(train, rest)
      shut_in = model_shut_in(after, train)
      expect regulator.shut_in_by(move).map(id => Int(id)) == shut_in
      if shut_in is none {
        regulator.allow(move)
        paths = after
      }
    }
  }
}
