// Says which moves leave the trains a way out.
//
// There's a way out if the trains inside could leave one at a time, each running the rest of its
// route while the others stand still. On a single line, that's so exactly when no two of them face
// each other, by each standing on the rest of the other's route. So there's no search for an order.
import ./possession { MoverId }
import ./run { Run, Section }

part regulator_proofs

// A train that's in a section, or would be after a move. `reach` has that section and all those on
// the rest of its route, which leaves no gaps, however often it turns.
pub data Course { train: MoverId, at: Section, reach: Run } where reach.first <= at <= reach.last

spec fn is_on_route(section: Int, course: Course) -> Bool {
  course.reach.first <= section <= course.reach.last
}

// It could run the whole rest of its route while the others stand where they are.
spec fn has_clear_run(course: Course, inside: [Course]) -> Bool {
  every other in inside { other == course or not is_on_route(other.at, course) }
}

// They could all leave, one at a time, in some order.
spec fn has_way_out(inside: [Course]) -> Bool {
  decreases inside.size

  inside.is_empty() or any turn, first in inside {
    has_clear_run(first, inside) and has_way_out(inside.without(turn))
  }
}

// It could leave, now or after some others have, one at a time.
spec fn can_leave(course: Course, inside: [Course]) -> Bool {
  decreases inside.size

  any turn, first in inside {
    has_clear_run(first, inside) and (first == course or can_leave(course, inside.without(turn)))
  }
}

spec fn after_move(inside: [Course], move: Course) -> [Course] {
  inside.filter(other => other.train != move.train) + [move]
}

pub type Regulator { inside: List<Course> }
  claim has_way_out(@inside)

pub spec fn Regulator.leaves_way_out(self, move: Course) -> Bool {
  has_way_out(after_move(@inside, move))
}

pub fn Regulator.new() -> Regulator { Regulator { inside: [] } }

fn face_each_other(a: Course, b: Course) -> Bool {
  a.train != b.train and a.reach.has(b.at) and b.reach.has(a.at)
}

// Returns the first train along the route that the move would shut in, or none if the move leaves
// a way out. Any train that would face the mover is ahead of it, since one behind would face it
// already. So the first is the nearest, even if the route turns.
pub fn Regulator.shut_in_by(self, move: Course) -> MoverId? {
  claim (result is none) == @leaves_way_out(move)

  // The train that's named is another one, on the mover's route, and really couldn't leave.
  claim if result is some(named) {
    named != move.train and any other in @inside {
      other.train == named
        and is_on_route(other.at, move)
        and not can_leave(other, after_move(@inside, move))
    }
  }

  proof only_the_mover_can_face(@inside, move)
  facing = @inside.filter(other => face_each_other(move, other))
  facing.min_by(other => (other.at - move.at).abs())?.train
}

// Records that a train has entered, or has taken its next section.
pub fn Regulator.allow(edit self, move: Course) {
  proved require @leaves_way_out(move)
  claim @inside == after_move(old @inside, move)

  @forget(move.train)
  @inside.push(move)
}

pub fn Regulator.forget(edit self, train: MoverId) {
  claim @inside == (old @inside).filter(course => course.train != train)

  proof way_out_means_none_face(@inside)
  @inside.retain(course => course.train != train)

  // No two of the trains faced each other before, so no two of those that remain do.
  proof way_out_means_none_face(@inside)
}

// Keeping trains back can't bring them all to a stand. One of those inside may always go on: no
// other train is on the rest of its route, and it isn't kept back from any move along it.
pub proof fn some_train_may_go(regulator: Regulator) {
  require not regulator.inside.is_empty()
  claim any course in regulator.inside {
    has_clear_run(course, regulator.inside) and every move: Course {
      if move.train == course.train and course.reach.covers(move.reach) {
        regulator.shut_in_by(move) is none
      }
    }
  }
}
