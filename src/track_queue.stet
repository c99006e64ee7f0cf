// The movers that are waiting for track, and whose turn is next.
import ./night_clock { Seconds }
import ./possession { Line, MoverId }
import ./regulator { Course, Regulator }
import ./run { Run }

// Only a train has a `course`, which is the one that it would be on once it had taken the run.
pub data Request { run: Run, since: Seconds, course: Course? }

pub type TrackQueue {
  requests: List<Request?>,  // This has a place for each mover, in the order of the plan.
  regulator: Regulator?,     // There's one only on a night when trains are kept back.
}

pub fn TrackQueue.new(mover_count: Size, is_regulated: Bool) -> TrackQueue {
  TrackQueue {
    requests: List.filled(mover_count, none),
    regulator: if is_regulated { Regulator.new() } else { none },
  }
}

pub fn TrackQueue.is_regulated(self) -> Bool { @regulator is not none }

pub fn TrackQueue.has(self, mover: MoverId) -> Bool { @requests[mover] is not none }

pub fn TrackQueue.join(edit self, mover: MoverId, request: Request) { @requests[mover] = request }

pub fn TrackQueue.leave(edit self, mover: MoverId) { @requests[mover] = none }

// Returns a train that the request would shut in, and so has to be kept back for.
fn TrackQueue.shut_in_by(self, request: Request) -> MoverId? {
  (try @regulator).shut_in_by(try request.course)
}

// A crew's request always passes, and so does any request on a night that isn't regulated.
spec fn TrackQueue.leaves_way_out(self, request: Request) -> Bool {
  @regulator is not some(rules) or request.course is not some(move) or rules.leaves_way_out(move)
}

pub spec fn TrackQueue.may_have_turn(self, mover: MoverId) -> Bool {
  mover < @requests.size and @requests[mover] is some(request) and @leaves_way_out(request)
}

fn TrackQueue.may_go(self, request: Request) -> Bool {
  // Nothing holds a mover up but a section that's held, or a move that would leave no way out.
  claim result == (Line.can_grant(request.run) returned true and @leaves_way_out(request))

  Line.can_grant(request.run) and @shut_in_by(request) is none
}

// Of the movers that may go, returns the one that has waited longest, or on a tie, the one that's
// first in the plan.
pub fn TrackQueue.next_turn(self) -> MoverId? {
  claim if result is some(mover) { @may_have_turn(mover) }

  var best: MoverId? = none, best_since = Int.max_value()
  for mover, place in @requests {
    request = place else continue
    if request.since < best_since and @may_go(request) {
      best = mover
      best_since = request.since
    }
  }

  best
}

// Tells the regulator where a train will be once it has had its turn.
pub fn TrackQueue.record_move(edit self, mover: MoverId) {
  proved require @may_have_turn(mover)

  if @requests[mover] is some(Request { course: some(move), .. })
      and edit @regulator is some(rules) {
    rules.allow(move)
  }
}

// Tells the regulator that a mover is no longer inside.
pub fn TrackQueue.record_exit(edit self, mover: MoverId) {
  if edit @regulator is some(rules) { rules.forget(mover) }
}

// If the mover is waiting for a free section, returns the train that it's kept back for. This
// second's moves have to be over.
pub fn TrackQueue.kept_back_for(self, mover: MoverId) -> MoverId? {
  request = try @requests[mover]
  if not Line.can_grant(request.run) { return none }
  @shut_in_by(request) else panic("whoever may go has gone")
}
