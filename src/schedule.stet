// Runs the movers' tasks, and decides which of them is woken next.
//
// Each mover is a task that runs until it has to wait, for a time, for sections or for another
// mover to end. Once they're all waiting, the dispatcher decides who goes next. Sections are
// offered to one mover at a time, so the order in which tasks happen to run never affects who gets
// them.
import tasks
import ./night_clock { NightClock, Seconds }
import ./possession { Line, MoverId }
import ./regulator { Course, Regulator }
import ./run { Run }

pub shared port Dispatch = Schedule {
  now,
  begin_wait,
  end_task,
  is_running,
  answer,
  take_kept_back,
  is_quiet,
  wake_next,
}

// How a wait for track ends.
pub type Answer =
  | turn      // Its sections are free, and stay so until it next waits.
  | gave_up   // The time at which it gives up has come.
  | deadlock  // Its sections will never be free.

// Only a train has a `course`, which is the one that it would be on once it had taken the run.
pub data Request { run: Run, since: Seconds, course: Course? }

// A time for which a train's next section was free, but taking it would have shut in `for_train`.
pub data KeptBack { for_train: MoverId, from: Seconds, until: Seconds }

// What a mover waits for.
pub type Awaited = time(Seconds) | leader(MoverId) | turn(Request, give_up_at: Seconds?)

// What a mover's task is doing.
type State =
  | running(Answer?)  // It has an answer if its latest wait was for track.
  | sleeping
  | queuing(Request)
  | following(leader: MoverId)
  | ended

pub type Schedule {
  clock: NightClock,
  states: List<State>,
  regulator: Regulator?,            // There's one only on a night when trains are kept back.
  kept_back: List<List<KeptBack>>,  // Each mover's, in the wait that it's in now.
}
  // The clock never goes back, or past an alarm, even in the step that wakes its mover.
  claim every method { @clock.now >= old @clock.now }
  claim every method {
    every alarm in old @clock.alarms {
      if alarm is some(time) { time >= @clock.now }
    }
  }

const mover_stopped = tasks.Notify.new()
const mover_woken = tasks.Notify.new()

pub fn Schedule.new(mover_count: Size, is_regulated: Bool = false) -> Schedule {
  Schedule {
    clock: NightClock.new(mover_count),
    states: List.filled(mover_count, :running(none)),
    regulator: if is_regulated { Regulator.new() } else { none },
    kept_back: List.filled(mover_count, []),
  }
}

fn Schedule.now(self) -> Seconds { @clock.now }

// A mover whose leader has already ended has nothing to wait for, and goes on running.
fn Schedule.begin_wait(edit self, mover: MoverId, awaited: Awaited) {
  match awaited {
    :time(time) => {
      @states[mover] = :sleeping
      @clock.set_alarm(mover, time)
    }
    :leader(leader) => if @states[leader] is not :ended { @states[mover] = :following(leader) }
    :turn(request, give_up_at) => {
      @states[mover] = :queuing(request)
      if give_up_at is some(time) { @clock.set_alarm(mover, time) }
    }
  }

  mover_stopped.wake_all()
}

// Takes a mover out of the night, and lets its followers go.
fn Schedule.end_task(edit self, mover: MoverId) {
  @states[mover] = :ended
  if edit @regulator is some(rules) { rules.forget(mover) }
  @wake_followers(mover)
  mover_stopped.wake_all()
}

// They're woken at once, so that they've asked for their sections before any turn is given.
fn Schedule.wake_followers(edit self, leader: MoverId) {
  for mover in 0..@states.size {
    if @states[mover] is :following(followed) and followed == leader { @wake(mover) }
  }
}

fn Schedule.is_running(self, mover: MoverId) -> Bool { @states[mover] is :running(_) }

fn Schedule.answer(self, mover: MoverId) -> Answer? {
  if @states[mover] is :running(answer) { answer } else { none }
}

fn Schedule.take_kept_back(edit self, mover: MoverId) -> List<KeptBack> {
  replace(edit @kept_back[mover], [])
}

fn Schedule.is_quiet(self) -> Bool { not @states.any(state => state is :running(_)) }

// Returns the train that the request has to be kept back for, if there is one.
fn Schedule.kept_back_for(self, request: Request) -> MoverId? {
  (try @regulator).shut_in_by(try request.course)
}

// A crew's request always passes, and so does any request on a night that isn't regulated.
spec fn Schedule.leaves_way_out(self, request: Request) -> Bool {
  @regulator is not some(rules) or request.course is not some(move) or rules.leaves_way_out(move)
}

spec fn Schedule.may_have_turn(self, mover: MoverId) -> Bool {
  mover < @states.size and @states[mover] is :queuing(request) and @leaves_way_out(request)
}

fn Schedule.may_go(self, request: Request) -> Bool {
  // Nothing holds a mover up but a section that's held, or a move that would leave no way out.
  claim result == (Line.can_grant(request.run) returned true and @leaves_way_out(request))

  Line.can_grant(request.run) and @kept_back_for(request) is none
}

// Of the movers that may go, returns the one that has waited longest, or on a tie, the one that's
// first in the plan.
fn Schedule.next_turn(self) -> MoverId? {
  claim if result is some(mover) { @may_have_turn(mover) }

  var best: MoverId? = none, best_since = Int.max_value()
  for mover, state in @states {
    :queuing(request) = state else continue
    if request.since < best_since and @may_go(request) {
      best = mover
      best_since = request.since
    }
  }

  best
}

// Notes who's kept back from now until the clock's next time. This second's moves have to be over.
fn Schedule.note_kept_back(edit self, until: Seconds) {
  if @regulator is none or until == @clock.now { return }
  for mover in 0..@states.size {
    :queuing(request) = @states[mover] else continue
    if not Line.can_grant(request.run) { continue }

    for_train = @kept_back_for(request) else panic("whoever may go has gone")
    add_or_lengthen(edit @kept_back[mover], KeptBack { for_train, from: @clock.now, until })
  }
}

fn add_or_lengthen(edit spells: List<KeptBack>, next: KeptBack) {
  if edit spells.last() is some(last)
      and last.for_train == next.for_train
      and last.until == next.from {
    last.until = next.until
  } else {
    spells.push(next)
  }
}

fn Schedule.wake(edit self, mover: MoverId, answer: Answer? = none) {
  @states[mover] = :running(answer)
  @clock.cancel_alarm(mover)
  mover_woken.derive(mover).wake_all()
}

fn Schedule.give_turn(edit self, mover: MoverId) {
  proved require @may_have_turn(mover)

  if @states[mover] is :queuing(Request { course: some(move), .. })
      and edit @regulator is some(rules) {
    rules.allow(move)
  }

  @wake(mover, :turn)
}

// Wakes whoever goes next, moving the clock on if need be. Returns false once all have ended.
fn Schedule.wake_next(edit self) -> Bool {
  next_alarm = @clock.next_alarm()

  // Alarms go first, so that everyone who acts at this time has asked before any turn is given.
  if next_alarm != @clock.now and @next_turn() is some(mover) {
    @give_turn(mover)
  } else if next_alarm is some(time) {
    @note_kept_back(until: time)
    @clock.advance_to(time)
    for mover in 0..@states.size {
      if not @clock.is_ringing_for(mover) { continue }
      @wake(mover, if @states[mover] is :queuing(_) { :gave_up } else { none })
    }
  } else {
    for mover in 0..@states.size {
      if @states[mover] is :queuing(_) { @wake(mover, :deadlock) }
    }
  }

  not @is_quiet()
}

fn dispatch() {
  loop {
    if not mover_stopped.wait_until(forever, () => Dispatch.is_quiet()) {
      panic("nothing cancels the dispatcher")
    }

    if not Dispatch.wake_next() { return }
  }
}

// Runs `f` in a task for each of the schedule's movers, and returns their results in order.
pub fn run_movers<T>(mover_count: Size, f: concurrent fn(MoverId) -> T) -> List<T> {
  (results, _) = tasks.all(
    () => tasks.map_index(mover_count, mover => {
      outcome = f(mover)
      Dispatch.end_task(mover)
      outcome
    }),
    () => dispatch(),
  )

  results
}

// Lets the other tasks run until the mover is woken.
fn wait(mover: MoverId, awaited: Awaited) {
  Dispatch.begin_wait(mover, awaited)
  if not mover_woken.derive(mover).wait_until(forever, () => Dispatch.is_running(mover)) {
    panic("nothing cancels a mover")
  }
}

// This task read that time from the clock, and hasn't waited since.
pub spec fn is_now(time: Seconds) -> Bool {
  last Dispatch.now returned shown
    and shown == time
    and after wait returned _ { Dispatch.now called }
}

pub fn sleep_until(mover: MoverId, time: Seconds) { wait(mover, :time(time)) }

pub fn sleep(mover: MoverId, duration: Seconds) { sleep_until(mover, Dispatch.now() + duration) }

// Waits until the leader's task has ended, as even a stuck train's does. Movers mustn't wait for
// each other in a circle.
pub fn wait_for_end(mover: MoverId, leader: MoverId) { wait(mover, :leader(leader)) }

// Waits until it's this mover's turn to reserve the run, or else until `give_up_at`.
pub fn wait_for_turn(
  mover: MoverId,
  run: Run,
  give_up_at: Seconds? = none,
  course: Course? = none,
) -> Answer {
  wait(mover, :turn(Request { run, since: Dispatch.now(), course }, give_up_at))
  Dispatch.answer(mover) else panic("only an answer ends a wait for track")
}
