// A slow, plain rehearsal to compare the real one with. It has no tasks, and visits every second.
import ./kept_back { KeptBack }
import ./model_way_out { model_shut_in }
import ./outcome { Ending, Journal, Outcome, Reason, Spell, Wait }
import ./plan { Crew, Mover, Plan, Train }
import ./run { Run }

// A run that a mover needs, and how long it stays there. A crew has one leg, and a train has one
// for each section that it enters.
data Leg { run: Run, stay: Int }

// `ready_at` is when the mover wants its next leg, or has ended its last. `began_at` is when it
// started or was called off.
data Actor {
  is_train: Bool,
  legs: List<Leg>,
  legs_begun: Int = 0,
  ready_at: Int,
  held: Run? = none,
  kept_back: List<KeptBack> = [],  // In the wait that it's in now.
  ending: Ending = :completed,
  began_at: Int? = none,
  ended_at: Int? = none,
  waits: List<Wait> = [],
  holds: List<Spell> = [],
}

fn legs_of(train: Train, plan: Plan) -> List<Leg> {
  var legs = List<Leg>(), at: Int = train.route[0].section
  for index, stop in train.route {
    if index == 0 { legs.push(leg_through(at, train, plan)) }
    while at != stop.section {
      at += (stop.section - at).sign()
      legs.push(leg_through(at, train, plan))
    }

    legs[legs.size - 1].stay += stop.unloading
  }

  legs
}

fn leg_through(section: Int, train: Train, plan: Plan) -> Leg {
  millimetres = plan.lengths[section - plan.limits.first] * 1000
  var stay = 0
  while stay * train.speed / 3600 < millimetres { stay += 1 }
  Leg { run: Run { first: section, last: section }, stay }
}

fn actor_for(mover: Mover, plan: Plan) -> Actor {
  legs: List<Leg> = match mover.job {
    :crew(crew) => [Leg { run: crew.site, stay: crew.setup + crew.work + crew.clearing }]
    :train(train) => legs_of(train, plan)
  }

  Actor { is_train: mover.job is :train(_), legs, ready_at: mover.start }
}

fn cutoff_of(mover: Mover) -> Int? {
  if mover.job is :crew(crew) and crew.abandon_at is some(time) { time } else { none }
}

fn Actor.is_under_way(self) -> Bool { @began_at is not none and @ended_at is none }

// The run that the actor is asking for at this time.
fn Actor.wanted(self, now: Int) -> Run? {
  if @is_under_way() and @ready_at <= now { @legs.get(@legs_begun)?.run } else { none }
}

fn Actor.note_wait(edit self, until: Int?) {
  if until == @ready_at { return }
  spell = Spell { run: @legs[@legs_begun].run, from: @ready_at, until: until.map(time => time) }
  @waits.push(Wait { spell, stood_in: @held, kept_back: @kept_back })
  @kept_back = []
}

fn Actor.let_go(edit self, now: Int) {
  if @held.take() is not none { @holds[@holds.size - 1].until = now }
}

fn Actor.begin_leg(edit self, mover: Mover, now: Int) {
  leg = @legs[@legs_begun]
  @note_wait(now)
  @let_go(now)
  @held = leg.run
  @holds.push(Spell { run: leg.run, from: now, until: none })
  @legs_begun += 1
  @ready_at = now + leg.stay

  :crew(crew) = mover.job else return
  if crew.abandon_at is some(cutoff) and cutoff < now + crew.setup + crew.work {
    is_set_up = cutoff >= now + crew.setup
    @ending = :abandoned(if is_set_up { :work_unfinished } else { :setup_unfinished }, cutoff)
    @ready_at = cutoff + crew.clearing
  }
}

fn Actor.leave_if_due(edit self, mover: Mover, now: Int) {
  if @ended_at is none and @legs_begun == @legs.size and @ready_at == now {
    @let_go(now)
    @ended_at = now
  } else if @wanted(now) is not none and cutoff_of(mover) is some(cutoff) and cutoff <= now {
    @note_wait(now)
    @ending = :abandoned(:site_held, now)
    @ended_at = now
  }
}

// Starts one actor whose time has come, or ends one whose leader is stuck. Returns false if there's
// neither.
fn settle_a_start(edit actors: List<Actor>, plan: Plan, now: Int) -> Bool {
  for id, mover in plan.movers {
    if actors[id].is_under_way() or actors[id].ended_at is not none or now < mover.start {
      continue
    }

    if mover.leader is some(leader) and actors[leader].ended_at is none { continue }

    actors[id].began_at = now
    if mover.leader is some(leader) and actors[leader].ending is :stuck(_) {
      actors[id].give_up(:leader_stuck, now)
    } else {
      actors[id].ready_at = now
      if mover.leader is some(leader)
          and actors[leader].ended_at is some(finished_at)
          and cutoff_of(mover) is some(cutoff)
          and finished_at >= cutoff {
        actors[id].give_up(:leader_too_late(leader), now)
      }
    }

    return true
  }

  false
}

fn Actor.give_up(edit self, reason: Reason, now: Int) {
  @ending = if @is_train { :stuck(reason) } else { :abandoned(reason, now) }
  @ended_at = now
}

fn wants_free_run(actor: Actor, actors: [Actor], now: Int) -> Bool {
  run = actor.wanted(now) else return false
  actors.all(
    other => other.held is not some(held) or held.last < run.first or run.last < held.first
  )
}

// The first train that would be shut in if this actor began its next leg.
fn would_shut_in(mover: Int, actors: [Actor]) -> Int? {
  if not actors[mover].is_train { return none }

  var paths = List.filled(actors.size, List<Int>())
  for id, actor in actors {
    if id == mover {
      paths[id] = actor.sections_from(actor.legs_begun)
    } else if actor.is_train and actor.held is not none {
      paths[id] = actor.sections_from(actor.legs_begun - 1)
    }
  }

  model_shut_in(paths, mover)
}

fn Actor.sections_from(self, first_leg: Int) -> List<Int> {
  @legs[first_leg..].map(leg => Int(leg.run.first))
}

// Judges one second, once its moves are over.
fn note_kept_back(edit actors: List<Actor>, now: Int) {
  for id in 0..actors.size {
    if not wants_free_run(actors[id], actors, now) { continue }
    for_train = would_shut_in(id, actors) else panic("it would have gone")

    edit spells = actors[id].kept_back
    var from = now
    if spells.last() is some(last) and last.until == now and last.for_train == for_train {
      from = last.from
      _ = spells.pop()
    }

    spells.push(KeptBack { for_train, from, until: now + 1 })
  }
}

fn first_to_go(actors: [Actor], now: Int, is_regulated: Bool) -> Int? {
  var ready = List<Int>()
  for id, actor in actors {
    if not wants_free_run(actor, actors, now) { continue }
    if not is_regulated or would_shut_in(id, actors) is none { ready.push(id) }
  }

  ready.min_by(id => (actors[id].ready_at, id))
}

pub fn model_outcomes(plan: Plan, is_regulated: Bool) -> List<Outcome> {
  var actors = plan.movers.map(mover => actor_for(mover, plan)), now = 0
  loop {
    for id, mover in plan.movers { actors[id].leave_if_due(mover, now) }
    if settle_a_start(edit actors, plan, now) { continue }

    if first_to_go(actors, now, is_regulated) is some(id) {
      actors[id].begin_leg(plan.movers[id], now)
      continue
    }

    var has_more = false
    for id, actor in actors {
      if actor.ended_at is not none { continue }
      if actor.ready_at > now { has_more = true }
      if actor.is_under_way() and cutoff_of(plan.movers[id]) is not none { has_more = true }
    }

    if has_more {
      note_kept_back(edit actors, now)
      now += 1
      continue
    }

    // Whoever is still waiting for track is deadlocked. The night goes on for their followers.
    if not actors.any(actor => actor.is_under_way()) { break }
    for edit actor in actors {
      if not actor.is_under_way() { continue }
      actor.note_wait(none)
      actor.give_up(:deadlock, now)
    }
  }

  actors.map(actor => {
    (some(ready_at), some(ended_at)) =
      (actor.began_at, actor.ended_at) else panic("nobody follows in a circle")
    journal = Journal { ready_at, waits: actor.waits, holds: actor.holds }
    Outcome { ending: actor.ending, ended_at, journal }
  })
}
