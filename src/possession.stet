// The record of who holds each section of the possession.
import ./run { Run }

// A crew or a train, by its position in the plan.
pub type MoverId = Size

// `holders` has a place for each section, starting at the first limit.
pub type Possession { limits: Run, holders: List<MoverId?> }
  where holders.size == limits.last - limits.first + 1

pub fn Possession.new(limits: Run) -> Possession {
  claim result.limits == limits
  claim every section: Int { result.holder(section) is none }

  Possession { limits, holders: List.filled(limits.count(), none) }
}

// Nobody holds a section that's outside the limits.
pub fn Possession.holder(self, section: Int) -> MoverId? {
  if @limits.has(section) { @holders[section - @limits.first] } else { none }
}

pub fn Possession.can_grant(self, run: Run) -> Bool {
  claim result
    == (@limits.first <= run.first
      and run.last <= @limits.last
      and every section in run.first..=run.last { @holder(section) is none })

  if not @limits.covers(run) { return false }
  for section in run.first..run.last + 1 {
    if @holder(section) is not none { return false }
  }

  true
}

// Gives the mover the whole run and returns true, or changes nothing and returns false.
pub fn Possession.reserve(edit self, mover: MoverId, run: Run) -> Bool {
  claim result == (old self).can_grant(run)
  claim @limits == old @limits
  claim every section: Int {
    @holder(section)
      == if result and run.first <= section <= run.last {
        some(mover)
      } else {
        (old self).holder(section)
      }
  }

  // Nobody ever loses a section to someone else's request, or is given one outside the limits.
  claim every section: Int {
    (old self).holder(section) is none or @holder(section) == (old self).holder(section)
  }

  claim if result { @limits.first <= run.first <= run.last <= @limits.last }

  if not @can_grant(run) { return false }
  for section in run.first..run.last + 1 { @holders[section - @limits.first] = mover }
  true
}

pub fn Possession.release(edit self, mover: MoverId, section: Int) {
  require @holder(section) == mover
  claim @holder(section) is none
  claim @limits == old @limits
  claim every other: Int {
    other == section or @holder(other) == (old self).holder(other)
  }

  @holders[section - @limits.first] = none
}
