// Runs the movers' tasks, and decides which of them is woken next.
//
// Each mover is a task that runs until it has to wait, for a time, for sections or for another
// mover to end. Once they're all waiting, the dispatcher decides who goes next. Sections are
// offered to one mover at a time, so the order in which tasks happen to run never affects who gets
// them.
import tasks
import ./kept_back { KeptBack, KeptBackLog }
import ./night_clock { NightClock, Seconds }
import ./possession { MoverId }
import ./regulator { Course }
import ./run { Run }
import ./track_queue { Request, TrackQueue }

pub shared port Dispatch = Schedule {
  now,
  begin_wait,
  end_task,
  is_running,
  answer,
  take_kept_back,
  is_quiet,
  wake_next,
}

// How a wait for track ends.
pub type Answer =
  | turn      // Its sections are free, and stay so until it next waits.
  | gave_up   // The time at which it gives up has come.
  | deadlock  // Its sections will never be free.

// What a mover waits for.
pub type Awaited = time(Seconds) | leader(MoverId) | turn(Request, give_up_at: Seconds?)

// What a mover's task is doing.
type State =
  | running(Answer?)  // It has an answer if its latest wait was for track.
  | waiting           // It has set an alarm, or joined the queue, or both.
  | following(leader: MoverId)
  | ended

pub type Schedule {
  states: List<State>,
  clock: NightClock,
  queue: TrackQueue,
  kept_back: KeptBackLog,
}
  // The clock never goes back, or past an alarm, even in the step that wakes its mover.
  claim every method { @clock.now >= old @clock.now }
  claim every method {
    every alarm in old @clock.alarms {
      if alarm is some(time) { time >= @clock.now }
    }
  }

const mover_stopped = tasks.Notify.new()
const mover_woken = tasks.Notify.new()

pub fn Schedule.new(mover_count: Size, is_regulated: Bool = false) -> Schedule {
  Schedule {
    states: List.filled(mover_count, :running(none)),
    clock: NightClock.new(mover_count),
    queue: TrackQueue.new(mover_count, is_regulated),
    kept_back: KeptBackLog.new(mover_count),
  }
}

fn Schedule.now(self) -> Seconds { @clock.now }

// A mover whose leader has already ended has nothing to wait for, and goes on running.
fn Schedule.begin_wait(edit self, mover: MoverId, awaited: Awaited) {
  match awaited {
    :time(time) => {
      @states[mover] = :waiting
      @clock.set_alarm(mover, time)
    }
    :leader(leader) => if @states[leader] is not :ended { @states[mover] = :following(leader) }
    :turn(request, give_up_at) => {
      @states[mover] = :waiting
      @queue.join(mover, request)
      if give_up_at is some(time) { @clock.set_alarm(mover, time) }
    }
  }

  mover_stopped.wake_all()
}

// Takes a mover out of the night, and lets its followers go.
fn Schedule.end_task(edit self, mover: MoverId) {
  @states[mover] = :ended
  @queue.record_exit(mover)
  @wake_followers(mover)
  mover_stopped.wake_all()
}

// They're woken at once, so that they've asked for their sections before any turn is given.
fn Schedule.wake_followers(edit self, leader: MoverId) {
  for mover in 0..@states.size {
    if @states[mover] is :following(followed) and followed == leader { @wake(mover) }
  }
}

fn Schedule.is_running(self, mover: MoverId) -> Bool { @states[mover] is :running(_) }

fn Schedule.answer(self, mover: MoverId) -> Answer? {
  if @states[mover] is :running(answer) { answer } else { none }
}

fn Schedule.take_kept_back(edit self, mover: MoverId) -> List<KeptBack> {
  @kept_back.take_entries(mover)
}

fn Schedule.is_quiet(self) -> Bool { not @states.any(state => state is :running(_)) }

// Wakes whoever goes next, moving the clock on if need be. Returns false once all have ended.
fn Schedule.wake_next(edit self) -> Bool {
  next_alarm = @clock.next_alarm()

  // Alarms go first, so that everyone who acts at this time has asked before any turn is given.
  if next_alarm != @clock.now and @queue.next_turn() is some(mover) {
    @queue.record_move(mover)
    @wake(mover, :turn)
  } else if next_alarm is some(time) {
    @note_kept_back(until: time)
    @clock.advance_to(time)
    for mover in 0..@states.size {
      if not @clock.is_ringing_for(mover) { continue }
      @wake(mover, if @queue.has(mover) { :gave_up } else { none })
    }
  } else {
    for mover in 0..@states.size {
      if @queue.has(mover) { @wake(mover, :deadlock) }
    }
  }

  not @is_quiet()
}

// Notes who's kept back from now until the clock's next time. This second's moves have to be over.
fn Schedule.note_kept_back(edit self, until: Seconds) {
  if not @queue.is_regulated() or until == @clock.now { return }
  for mover in 0..@states.size {
    for_train = @queue.kept_back_for(mover) else continue
    @kept_back.add(mover, KeptBack { for_train, from: @clock.now, until })
  }
}

// Ends the mover's wait, whatever it was waiting for.
fn Schedule.wake(edit self, mover: MoverId, answer: Answer? = none) {
  @clock.cancel_alarm(mover)
  @queue.leave(mover)
  @states[mover] = :running(answer)
  mover_woken.derive(mover).wake_all()
}

fn dispatch() {
  loop {
    if not mover_stopped.wait_until(forever, () => Dispatch.is_quiet()) {
      panic("nothing cancels the dispatcher")
    }

    if not Dispatch.wake_next() { return }
  }
}

// Runs `f` in a task for each of the schedule's movers, and returns their results in order.
pub fn run_movers<T>(mover_count: Size, f: concurrent fn(MoverId) -> T) -> List<T> {
  (results, _) = tasks.all(
    () => tasks.map_index(mover_count, mover => {
      outcome = f(mover)
      Dispatch.end_task(mover)
      outcome
    }),
    () => dispatch(),
  )

  results
}

// Lets the other tasks run until the mover is woken.
fn wait(mover: MoverId, awaited: Awaited) {
  Dispatch.begin_wait(mover, awaited)
  if not mover_woken.derive(mover).wait_until(forever, () => Dispatch.is_running(mover)) {
    panic("nothing cancels a mover")
  }
}

// This task read that time from the clock, and hasn't waited since.
pub spec fn is_now(time: Seconds) -> Bool {
  last Dispatch.now returned shown
    and shown == time
    and after wait returned _ { Dispatch.now called }
}

pub fn sleep_until(mover: MoverId, time: Seconds) { wait(mover, :time(time)) }

pub fn sleep(mover: MoverId, duration: Seconds) { sleep_until(mover, Dispatch.now() + duration) }

// Waits until the leader's task has ended, as even a stuck train's does. Movers mustn't wait for
// each other in a circle.
pub fn wait_for_end(mover: MoverId, leader: MoverId) { wait(mover, :leader(leader)) }

// Waits until it's this mover's turn to reserve the run, or else until `give_up_at`.
pub fn wait_for_turn(
  mover: MoverId,
  run: Run,
  give_up_at: Seconds? = none,
  course: Course? = none,
) -> Answer {
  wait(mover, :turn(Request { run, since: Dispatch.now(), course }, give_up_at))
  Dispatch.answer(mover) else panic("only an answer ends a wait for track")
}
