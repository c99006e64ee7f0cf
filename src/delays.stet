// Explains a wait by the holds that were in its way, and by the times when it was kept back.
import ./kept_back { KeptBack }
import ./night_clock { Seconds }
import ./outcome { Outcome, Spell, Wait }
import ./possession { MoverId }
import ./run { Run }

// A mover's hold, or as the cause of a delay, the part of it that was in the way.
pub data Hold { holder: MoverId, spell: Spell }

// What kept a mover waiting, for one part of a wait.
pub type Cause = held(Hold) | kept_back(KeptBack)

fn Cause.from(self) -> Seconds {
  match self {
    :held(hold) => hold.spell.from
    :kept_back(kept) => kept.from
  }
}

// Each section's holds, in order of time.
pub type History { by_section: Map<Int, List<Hold>> }

// Every hold that's listed is in its holder's journal.
spec fn History.is_drawn_from(self, outcomes: [Outcome]) -> Bool {
  every _, holds in @by_section {
    every hold in holds {
      hold.holder < outcomes.size and outcomes[hold.holder].journal.holds.has(hold.spell)
    }
  }
}

pub fn History.new(outcomes: [Outcome]) -> History {
  claim result.is_drawn_from(outcomes)

  var by_section = Map<Int, List<Hold>>()
  for holder, outcome in outcomes {
    for spell in outcome.journal.holds {
      // A crew with nothing to do holds its site for no time, which delays nobody.
      if spell.until == spell.from { continue }
      for section in spell.run.first..=spell.run.last {
        by_section.get_or_insert(section, []).push(Hold { holder, spell })
      }
    }
  }

  for _, edit holds in by_section { holds.sort_by_int(hold => hold.spell.from) }
  History { by_section }
}

// The cause is the part of a listed hold that overlaps the wait, and it lasts at least a second.
spec fn History.explains(self, wait: Spell, cause: Hold) -> Bool {
  includes(cause.spell, cause.spell.run.first, cause.spell.from)
    and @by_section.get(cause.spell.run.first) is some(holds)
    and any hold in holds {
      hold.holder == cause.holder and is_overlap(cause.spell, wait, hold.spell)
    }
}

spec fn is_overlap(both: Spell, a: Spell, b: Spell) -> Bool {
  every section: Int {
    every time: Int {
      includes(both, section, time) == (includes(a, section, time) and includes(b, section, time))
    }
  }
}

// Returns all that a wait was made of: who held any of its sections, and when it was kept back.
// That's in order of time and then of section. Even a wait in vain is over at `ended_at`, when its
// mover ended, though followers may go on after it.
pub fn History.causes(self, wait: Wait, ended_at: Seconds) -> List<Cause> {
  // Nobody is blamed for a section or a second that they didn't hold, or that wasn't waited for.
  claim every cause in result { cause is not :held(hold) or @explains(wait.spell, hold) }

  var causes = wait.kept_back.map(kept => Cause.kept_back(kept))
  for section in wait.spell.run.first..=wait.spell.run.last {
    invariant every cause in causes { cause is not :held(hold) or @explains(wait.spell, hold) }

    holds = @by_section.get(section) else continue
    first = holds.partition_point(hold => ends_by(hold.spell, wait.spell.from))
    for hold in holds[first..] {
      if hold.spell.from >= ended_at { break }
      spell = overlap(wait.spell, hold.spell) else break

      // A site is listed under each of its sections, but is named only once.
      if spell.run.first == section { causes.push(:held(Hold { holder: hold.holder, spell })) }
    }
  }

  causes.sort_by_int(cause => cause.from())
  causes
}

fn ends_by(spell: Spell, time: Seconds) -> Bool { spell.until is some(until) and until <= time }

spec fn includes(spell: Spell, section: Int, time: Int) -> Bool {
  spell.run.first <= section <= spell.run.last
    and spell.from <= time
    and (spell.until is not some(until) or time < until)
}

// Returns the sections and times that are in both spells.
fn overlap(a: Spell, b: Spell) -> Spell? {
  claim every section: Int {
    every time: Int {
      (includes(a, section, time) and includes(b, section, time))
        == (result is some(both) and includes(both, section, time))
    }
  }

  claim if result is some(both) { includes(both, both.run.first, both.from) }

  first = max(a.run.first, b.run.first)
  last = min(a.run.last, b.run.last)
  from = max(a.from, b.from)
  if first > last or ends_by(a, from) or ends_by(b, from) { return none }

  until = if a.until is some(end) and ends_by(b, end) { b.until } else { a.until else b.until }
  Spell { run: Run { first, last }, from, until }
}
