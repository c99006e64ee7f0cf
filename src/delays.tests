import sim
import ./builders { crew_at, following, plan_of, sections, train_via }
import ./model_report { started_after }
import ./rehearsal { rehearse }
import ./samples { each_plan }

fn first_causes(outcomes: [Outcome], waiter: Int) -> List<Cause> {
  History.new(outcomes).causes(outcomes[waiter].journal.waits[0], outcomes[waiter].ended_at)
}

test "a crew's wait names each mover that held a part of its site" {
  night = rehearse(plan_of([
    crew_at(sections(4, 5), 0),
    train_via([(1, 0), (2, 15), (1, 0)], 0),
    crew_at(sections(2, 5), 15),
  ]))
  expect first_causes(night.outcomes, waiter: 2) == [
    :held(Hold { holder: 1, spell: Spell { run: sections(2, 2), from: 15, until: 35 } }),
    :held(Hold { holder: 0, spell: Spell { run: sections(4, 5), from: 15, until: 130 } }),
  ]
}

test "a wait in vain isn't put down to a follower that only started once it was given up" {
  night = rehearse(plan_of([
    train_via([(1, 0), (5, 0)], 0),
    train_via([(5, 0), (1, 0)], 0),
    crew_at(sections(2, 3), 40),
    following(2, crew_at(sections(2, 2), 0)),
  ]))
  expect night.outcomes[3].journal.holds == [Spell { run: sections(2, 2), from: 40, until: 170 }]
  expect first_causes(night.outcomes, waiter: 2)
    == [:held(Hold { holder: 0, spell: Spell { run: sections(3, 3), from: 40, until: none } })]
}

// Lists each section and second of a spell. An endless one is followed as far as `horizon`.
fn Spell.cells(self, horizon: Int) -> List<(Int, Int)> {
  var cells = List<(Int, Int)>()
  for section in @run.first..=@run.last {
    for time in @from..(@until else horizon) { cells.push((section, time)) }
  }

  cells
}

test "every second of a wait is put down to exactly those in the way, or to being kept back" (
  seed: sim.Seed,
) {
  outcomes = rehearse(each_plan(seed), is_regulated: each(false, true)).outcomes
  history = History.new(outcomes)
  horizon = (outcomes.map(outcome => Int(outcome.ended_at)).max() else 0) + 2

  var holders = Map<(Int, Int), Int>()
  for id, outcome in outcomes {
    for cell in outcome.journal.holds.flat_map(hold => hold.cells(horizon)) {
      expect not holders.has(cell)
      holders[cell] = id
    }
  }

  for id, outcome in outcomes {
    for wait in outcome.journal.waits {
      causes = history.causes(wait, outcome.ended_at)
      expect causes.map(cause => cause.from()).is_sorted()

      var blamed = List<((Int, Int), Int)>(), kept_back = List<KeptBack>()
      for cause in causes {
        match cause {
          :held(hold) => {
            expect hold.holder != id
            for cell in hold.spell.cells(horizon) { blamed.push((cell, hold.holder)) }
          }
          :kept_back(kept) => kept_back.push(kept)
        }
      }

      in_the_way = wait.spell.cells(horizon).filter(
        cell => holders.get(cell) is some(holder) and not started_after(outcomes[holder], outcome)
      )
      expect blamed.sorted() == in_the_way.map(cell => (cell, holders[cell]))

      (from, until) = (wait.spell.from, wait.spell.until else horizon)
      expect kept_back.all(kept => from <= kept.from < kept.until <= until)
      for time in from..until {
        is_held = in_the_way.any(cell => cell.1 == time)
        expect kept_back.count(kept => kept.from <= time < kept.until)
          == if is_held { 0 } else { 1 }
      }
    }
  }
}
