import sim
import ./builders { crew_at, following, plan_of, sections, train_via }
import ./inspector { Account, Inspector }
import ./model { model_outcomes }
import ./night_clock { Seconds }
import ./outcome { Ending, Spell }
import ./plan { Crew, Mover }
import ./run { Run }
import ./samples { each_batch, each_plan }

fn Night.endings(self) -> List<(Ending, Int)> {
  @outcomes.map(outcome => (outcome.ending, Int(outcome.ended_at)))
}

fn Night.waits_of(self, mover: MoverId) -> List<Spell> {
  @outcomes[mover].journal.waits.map(wait => wait.spell)
}

test "an empty possession is handed back at once" { expect rehearse(plan_of([])).handback?.at == 0 }

test "crews on separate sites work at the same time" {
  night = rehearse(plan_of([crew_at(sections(1, 2), 0), crew_at(sections(3, 5), 5)]))
  expect night.endings() == [(:completed, 130), (:completed, 135)]
  expect night.outcomes.all(outcome => outcome.journal.waits.is_empty())
  expect night.handback?.at == 135
}

test "a crew waits for its whole site, and holds none of it meanwhile" {
  night = rehearse(plan_of([
    crew_at(sections(1, 2), 0),
    crew_at(sections(2, 4), 5),
    crew_at(sections(4, 4), 50),
  ]))
  expect night.endings() == [(:completed, 130), (:completed, 310), (:completed, 180)]
  expect night.waits_of(1) == [Spell { run: sections(2, 4), from: 5, until: 180 }]
  expect night.outcomes[1].journal.holds == [Spell { run: sections(2, 4), from: 180, until: 310 }]
}

fn abandon_at(cutoff: u8) -> (Ending, Int) {
  night = rehearse(plan_of([crew_at(sections(1, 2), 0, cutoff)]))
  expect night.handback?.at == night.outcomes[0].ended_at
  night.endings()[0]
}

test abandon_at {
  9   => (:abandoned(:setup_unfinished, 9), 29)
  10  => (:abandoned(:work_unfinished, 10), 30)
  109 => (:abandoned(:work_unfinished, 109), 129)
  110 => (:completed, 130)
  120 => (:completed, 130)
}

test "a crew that's abandoned while it waits still closes its site" {
  night = rehearse(plan_of([crew_at(sections(1, 2), 0), crew_at(sections(2, 3), 5, 60)]))
  expect night.endings() == [(:completed, 130), (:abandoned(:site_held, 60), 60)]
  expect night.outcomes[1].journal.holds.is_empty()
  expect night.handback?.at == 130
}

fn spell(section: u8, from: u8, until: u8?) -> Spell {
  Spell { run: sections(section, section), from, until: until.map(time => Int(time)) }
}

test "a train runs in, unloads and runs back out, a section at a time" {
  night = rehearse(plan_of([train_via([(1, 0), (3, 50), (1, 0)], 5)]))
  expect night.outcomes[0].journal.holds
    == [spell(1, 5, 15), spell(2, 15, 25), spell(3, 25, 85), spell(2, 85, 95), spell(1, 95, 105)]
  expect night.handback?.at == 105
}

test "the handback waits for a train that starts after everything else has ended" {
  night = rehearse(plan_of([crew_at(sections(1, 2), 0), train_via([(1, 0), (5, 0)], 140)]))
  expect night.handback?.at == 190
}

test "a train keeps its section while it waits for a site, and holds up the one behind" {
  night = rehearse(plan_of([
    crew_at(sections(3, 3), 0),
    train_via([(1, 0), (5, 0)], 0),
    train_via([(1, 0), (5, 0)], 10),
  ]))
  expect night.waits_of(1) == [spell(3, 20, 130)]
  expect night.waits_of(2) == [spell(2, 20, 130)]
  expect night.endings() == [(:completed, 130), (:completed, 160), (:completed, 170)]
}

// Section 1 is released at 130s. The train's rear section, 2, is released at `moves_at`.
fn long_wait_ends(moves_at: u8) -> Int? {
  night = rehearse(plan_of([
    crew_at(sections(1, 1), 0),
    train_via([(5, 0), (2, moves_at - 40), (5, 0)], 0),
    crew_at(sections(1, 2), 35),
    crew_at(sections(1, 1), 50),
  ]))
  night.outcomes[2].journal.waits[0].spell.until
}

test "a train's rear section isn't free until the train's own turn in that second" {
  expect long_wait_ends(moves_at: 129) == 130
  expect long_wait_ends(moves_at: 130) == 260
}

test "trains that meet head-on prevent the handback, and a crew behind them is abandoned" {
  night = rehearse(plan_of([
    train_via([(1, 0), (5, 0)], 0),
    train_via([(5, 0), (1, 0)], 0),
    crew_at(sections(4, 5), 25),
    crew_at(sections(1, 1), 25),
  ]))
  expect night.endings() == [
    (:stuck(:deadlock), 155),
    (:stuck(:deadlock), 155),
    (:abandoned(:deadlock, 155), 155),
    (:completed, 155),
  ]
  expect night.waits_of(0) == [spell(4, 30, none)]
  expect night.waits_of(1) == [spell(3, 20, none)]
  expect night.handback is none
}

test "a regulated train stays outside until the one that's coming back has left" {
  movers = [train_via([(1, 0), (3, 50), (1, 0)], 0), train_via([(1, 0), (5, 0)], 15)]
  expect rehearse(plan_of(movers)).handback is none

  night = rehearse(plan_of(movers), is_regulated: true)
  expect night.waits_of(1) == [spell(1, 15, 100)]
  expect night.endings() == [(:completed, 100), (:completed, 150)]
}

test "a crew or a later train may take the section that a train is kept back from" {
  movers = [
    train_via([(5, 200), (1, 0)], 0),
    train_via([(1, 0), (5, 0)], 5),
    crew_at(sections(1, 1), 10),
    train_via([(1, 0), (2, 0), (1, 0)], 20),
  ]
  night = rehearse(plan_of(movers), is_regulated: true)
  expect night.outcomes.map(outcome => Int(outcome.journal.holds[0].from)) == [0, 250, 10, 140]
}

test "a regulated train stops just short of where an oncoming one turns, until it has" {
  movers = [train_via([(5, 0), (2, 0), (5, 0)], 0), train_via([(1, 0), (5, 0)], 0)]
  night = rehearse(plan_of(movers), is_regulated: true)
  expect night.outcomes[0].journal.holds[3] == spell(2, 30, 40)
  expect night.waits_of(1) == [spell(2, 10, 40)]
}

// The first train holds section 1 from 90s to 100s, on its way back out.
fn kept_back_beside(other: Mover) -> List<(Int, Int, Int)> {
  movers = [train_via([(1, 0), (3, 50), (1, 0)], 0), train_via([(1, 0), (5, 0)], 15), other]
  waits = rehearse(plan_of(movers), is_regulated: true).outcomes[1].journal.waits
  waits
    .flat_map(wait => wait.kept_back)
    .map(kept => (Int(kept.for_train), Int(kept.from), Int(kept.until)))
}

test "time kept back is one spell while the same train is named, though that train moves" {
  expect kept_back_beside(crew_at(sections(5, 5), 17)) == [(0, 15, 90)]
}

test "a crew that holds the section for no time doesn't break a spell of being kept back" {
  idle = Crew { site: sections(1, 1), setup: 0, work: 0, clearing: 0 }
  expect kept_back_beside(Mover { name: "C", start: 40, job: :crew(idle) }) == [(0, 15, 90)]
}

test "a train that comes and goes is named while it's the first that would be shut in" {
  expect kept_back_beside(train_via([(1, 0), (2, 0), (1, 0)], 30))
    == [(0, 15, 30), (2, 40, 50), (0, 60, 90)]
}

fn Night.starts(self) -> List<Seconds> { @outcomes.map(outcome => outcome.journal.ready_at) }

test "a follower starts when its leader finishes or at its own start, whichever is later" {
  night = rehearse(plan_of([
    following(1, crew_at(sections(5, 5), 0)),
    following(2, train_via([(1, 0), (2, 0), (1, 0)], 20)),
    crew_at(sections(3, 3), 0),
    following(2, crew_at(sections(4, 4), 140)),
  ]))
  expect night.starts() == [160, 130, 0, 140]
  expect night.outcomes.all(outcome => outcome.journal.waits.is_empty())
  expect night.handback?.at == 290
}

test "an abandoned crew has finished when its site closes" {
  night = rehearse(plan_of([crew_at(sections(3, 3), 0, 50), following(0, train_via([(1, 0)], 0))]))
  expect night.endings() == [(:abandoned(:work_unfinished, 50), 70), (:completed, 80)]
}

// The crew's leader finishes at 130s. Returns how the crew ends, and when its own follower starts.
fn follow_until(cutoff: u8) -> (Ending, Int, Seconds) {
  night = rehearse(plan_of([
    crew_at(sections(3, 3), 0),
    following(0, crew_at(sections(5, 5), 0, cutoff)),
    following(1, train_via([(1, 0)], 0)),
  ]))
  outcome = night.outcomes[1]
  expect outcome.journal.holds.is_empty() == (cutoff <= 130)
  (outcome.ending, outcome.ended_at, night.starts()[2])
}

test follow_until {
  50  => (:abandoned(:leader_too_late(0), 130), 130, 130)
  130 => (:abandoned(:leader_too_late(0), 130), 130, 130)
  131 => (:abandoned(:setup_unfinished, 131), 151, 151)
}

// These two meet head-on at 30s, in sections 3 and 4.
fn deadlocked_and(others: [Mover]) -> Night {
  rehearse(plan_of([train_via([(1, 0), (5, 0)], 0), train_via([(5, 0), (1, 0)], 0)] + others))
}

test "whoever follows a stuck train never starts, though its own track is free" {
  night = deadlocked_and([
    following(0, train_via([(1, 0)], 0)),
    following(2, train_via([(1, 0)], 40)),
    following(3, crew_at(sections(1, 1), 0, 100)),
  ])
  expect night.endings()[2..] == [
    (:stuck(:leader_stuck), 40),
    (:stuck(:leader_stuck), 40),
    (:abandoned(:leader_stuck, 40), 40),
  ]
  expect night.outcomes[2..].all(outcome => outcome.journal.holds.is_empty())
}

test "a crew that's abandoned because of a deadlock lets its follower start" {
  blocked = each(crew_at(sections(3, 3), 40), following(0, crew_at(sections(1, 1), 40)))
  night = deadlocked_and([blocked, following(2, train_via([(1, 0)], 0))])
  expect night.outcomes[2].ended_at == 40
  expect night.endings()[3] == (:completed, 50)
}

test "in any order of the tasks, a night goes as the plain model says" (seed: sim.Seed) {
  is_regulated = each(false, true)
  for generated in each_batch(seed) { expect_modelled_outcomes(generated, is_regulated) }
}

fn expect_modelled_outcomes(generated: Plan, is_regulated: Bool) {
  expected = model_outcomes(generated, is_regulated)
  night = simulate(only: [], () => rehearse(generated, is_regulated))
  expect night.outcomes == expected

  if expected.any(outcome => outcome.ending is :stuck(_)) {
    expect night.handback is none
  } else {
    expect night.handback?.at == (expected.map(outcome => Int(outcome.ended_at)).max() else 0)
  }
}

test "every train leaves on a regulated night, and there's a handback" (seed: sim.Seed) {
  night = rehearse(each_plan(seed), is_regulated: true)
  expect night.handback is not none
  expect night.outcomes.all(outcome => outcome.ending is not :stuck(_) | :abandoned(:deadlock, _))
}

test "no night goes on past its latest end" (seed: sim.Seed) {
  generated = each_plan(seed)
  is_regulated = each(false, true)
  night = rehearse(generated, is_regulated)
  expect night.outcomes.all(outcome => outcome.ended_at <= latest_end(generated))
}

test "the latest end is reached by movers that start at the deadline and go one at a time" {
  night_plan = Plan {
    ..plan_of([crew_at(sections(1, 1), 150), train_via([(1, 50)], 150)]),
    limits: sections(1, 1),
    lengths: [100],
  }

  expect latest_end(night_plan) == 340 and rehearse(night_plan).handback?.at == 340
}

fn no_section_is_shared(accounts: [Account]) -> Bool {
  held = accounts.flat_map(account => account.sections)
  Set.of(held).size == held.size
}

// A train that let go of one section before it had the next would count as entering twice.
fn holds_what_it_should(mover: Mover, account: Account, limits: Run) -> Bool {
  if account.entries > 1 or not account.sections.all(section => limits.has(section)) {
    return false
  }

  match mover.job {
    :train(_) => account.sections.size <= 1
    :crew(details) => account.sections.is_empty()
      or (account.sections.size == details.site.count() and account.opens > account.closes)
  }
}

fn is_safe(night_plan: Plan, accounts: [Account], can_hand_back: Bool) -> Bool {
  for id, mover in night_plan.movers {
    account = accounts[id]
    if not holds_what_it_should(mover, account, night_plan.limits) { return false }

    // Nobody has been on the track unless its leader has closed its site or left.
    if mover.leader is some(leader) and account.entries > 0 {
      if accounts[leader].closes + accounts[leader].leaves == 0 { return false }
    }

    is_done = match mover.job {
      :crew(_) => account.closes == 1
      :train(_) => account.entries == 1 and account.leaves == 1
    }

    if can_hand_back and not (is_done and account.sections.is_empty()) { return false }
  }

  no_section_is_shared(accounts)
}

test "the safety rules hold at every step, in any order of the tasks" (seed: sim.Seed) {
  is_regulated = each(false, true)
  for generated in each_batch(seed) { expect_safe(generated, is_regulated) }
}

fn expect_safe(generated: Plan, is_regulated: Bool) {
  accounts = generated.movers.map(_ => Account {})
  with Line = Inspector { possession: take_possession(generated), accounts } {
    _ = always(
      () => is_safe(generated, Line.accounts, Line.hand_back(0) is not none),
      () => simulate(only: [], () => run_night(generated, is_regulated)),
    )

    for id, mover in generated.movers {
      times = if mover.job is :crew(_) { 1 } else { 0 }
      expect Line.accounts[id].opens == times and Line.accounts[id].closes == times
    }
  }
}
