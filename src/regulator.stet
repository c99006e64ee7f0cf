// Says which moves leave the trains a way out.
//
// There's a way out if the trains inside could leave one at a time, each running the rest of its
// route while the others stand still. On a single line, that's so exactly when no two of them face
// each other, by each standing on the rest of the other's route. So there's no search for an order.
import ./possession { MoverId }
import ./run { Run, Section }

// A train that's in a section, or would be after a move. `reach` has that section and all those on
// the rest of its route, which leaves no gaps, however often it turns.
pub data Course { train: MoverId, at: Section, reach: Run } where reach.first <= at <= reach.last

pub type Regulator { inside: List<Course> }

pub fn Regulator.new() -> Regulator { Regulator { inside: [] } }

fn face_each_other(a: Course, b: Course) -> Bool {
  a.train != b.train and a.reach.has(b.at) and b.reach.has(a.at)
}

// Returns the first train along the route that the move would shut in, or none if the move leaves
// a way out. Any train that would face the mover is ahead of it, since one behind would face it
// already. So the first is the nearest, even if the route turns.
pub fn Regulator.shut_in_by(self, move: Course) -> MoverId? {
  facing = @inside.filter(other => face_each_other(move, other))
  facing.min_by(other => (other.at - move.at).abs())?.train
}

// Records that a train has entered, or has taken its next section.
pub fn Regulator.allow(edit self, move: Course) {
  require @shut_in_by(move) is none

  @forget(move.train)
  @inside.push(move)
}

pub fn Regulator.forget(edit self, train: MoverId) {
  @inside.retain(course => course.train != train)
}
