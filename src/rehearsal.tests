import ./builders { crew_at, plan_of, sections }
import ./outcome { Ending, Spell }

fn Night.endings(self) -> List<(Ending, Int)> {
  @outcomes.map(outcome => (outcome.ending, Int(outcome.ended_at)))
}

test "an empty possession is handed back at once" { expect rehearse(plan_of([])).handback?.at == 0 }

test "crews on separate sites work at the same time" {
  night = rehearse(plan_of([crew_at(sections(1, 2), 0), crew_at(sections(3, 5), 5)]))
  expect night.endings() == [(:completed, 130), (:completed, 135)]
  expect night.outcomes.all(outcome => outcome.journal.waits.is_empty())
  expect night.handback?.at == 135
}

test "a crew waits for its whole site, and holds none of it meanwhile" {
  night = rehearse(plan_of([
    crew_at(sections(1, 2), 0),
    crew_at(sections(2, 4), 5),
    crew_at(sections(4, 4), 50),
  ]))
  expect night.endings() == [(:completed, 130), (:completed, 310), (:completed, 180)]
  expect night.outcomes[1].journal.waits == [Spell { run: sections(2, 4), from: 5, until: 180 }]
  expect night.outcomes[1].journal.holds == [Spell { run: sections(2, 4), from: 180, until: 310 }]
}

fn abandon_at(cutoff: u8) -> (Ending, Int) {
  night = rehearse(plan_of([crew_at(sections(1, 2), 0, cutoff)]))
  expect night.handback?.at == night.outcomes[0].ended_at
  night.endings()[0]
}

test abandon_at {
  9   => (:abandoned(:setup, 9), 29)
  10  => (:abandoned(:work, 10), 30)
  109 => (:abandoned(:work, 109), 129)
  110 => (:completed, 130)
  120 => (:completed, 130)
}

test "a crew that's abandoned while it waits still closes its site" {
  night = rehearse(plan_of([crew_at(sections(1, 2), 0), crew_at(sections(2, 3), 5, 60)]))
  expect night.endings() == [(:completed, 130), (:abandoned(:waiting, 60), 60)]
  expect night.outcomes[1].journal.holds.is_empty()
  expect night.handback?.at == 130
}
