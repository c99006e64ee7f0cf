// The record of who holds each section of the possession, of which sites are protected, and of
// which trains have left.
import ./run { Run }

// A crew or a train, by its position in the plan.
pub type MoverId = Size

// How the tasks of crews and trains share one possession.
// allow(slow-guard): `leave` scans the sections once for each train, as `close` does for each crew.
pub shared port Line = Possession {
  can_grant,
  reserve,
  release,
  open,
  close,
  leave,
  has_finished,
  hand_back,
}

pub type Status =
  | unopened  // A crew that's yet to open its protection.
  | open
  | closed
  | booked  // A train that's yet to enter, or is inside.
  | gone

// `holders` has a place for each section, starting at the first limit. `statuses` has one for each
// mover.
pub type Possession { limits: Run, holders: List<MoverId?>, pub readonly statuses: List<Status> }
  where holders.size == limits.last - limits.first + 1
  // A crew is never on the track unless its protection is open, nor a train once it has left.
  claim every holder in @holders {
    if holder is some(mover) {
      mover < @statuses.size and @statuses[mover] is :open | :booked
    }
  }

// An open worksite. The only way to be rid of one is `Possession.close`.
pub unique type Protection { pub readonly crew: MoverId } must finish

// The declaration that the line is safe for passengers. Only `Possession.hand_back` makes one.
pub type Handback { pub readonly at: Int }

// `is_crew` says, of each mover, whether it has a site.
pub fn Possession.new(limits: Run, is_crew: [Bool]) -> Possession {
  claim result.limits == limits
  claim every section: Int { result.holder(section) is none }
  claim result.statuses.size == is_crew.size
  claim every mover, has_site in is_crew {
    result.statuses[mover] == if has_site { Status.unopened } else { :booked }
  }

  Possession {
    limits,
    holders: List.filled(limits.count(), none),
    statuses: is_crew.map(has_site => if has_site { Status.unopened } else { :booked }),
  }
}

// Nobody holds a section that's outside the limits.
pub fn Possession.holder(self, section: Int) -> MoverId? {
  if @limits.has(section) { @holders[section - @limits.first] } else { none }
}

pub fn Possession.can_grant(self, run: Run) -> Bool {
  claim result
    == (@limits.first <= run.first
      and run.last <= @limits.last
      and every section in run.first..=run.last { @holder(section) is none })

  if not @limits.covers(run) { return false }
  for section in run.first..run.last + 1 {
    if @holder(section) is not none { return false }
  }

  true
}

// Gives the mover the whole run and returns true, or changes nothing and returns false.
pub fn Possession.reserve(edit self, mover: MoverId, run: Run) -> Bool {
  require mover < @statuses.size and @statuses[mover] is :open | :booked
  claim result == (old self).can_grant(run)
  claim @limits == old @limits and @statuses == old @statuses
  claim every section: Int {
    @holder(section)
      == if result and run.first <= section <= run.last {
        some(mover)
      } else {
        (old self).holder(section)
      }
  }

  // Nobody ever loses a section to someone else's request, or is given one outside the limits.
  claim every section: Int {
    (old self).holder(section) is none or @holder(section) == (old self).holder(section)
  }

  claim if result { @limits.first <= run.first <= run.last <= @limits.last }

  if not @can_grant(run) { return false }
  for section in run.first..run.last + 1 { @holders[section - @limits.first] = mover }
  true
}

pub fn Possession.release(edit self, mover: MoverId, section: Int) {
  require @holder(section) == mover
  claim @holder(section) is none
  claim @limits == old @limits and @statuses == old @statuses
  claim every other: Int {
    other == section or @holder(other) == (old self).holder(other)
  }

  @holders[section - @limits.first] = none
}

pub fn Possession.open(edit self, crew: MoverId) -> Protection {
  require crew < @statuses.size and @statuses[crew] == :unopened
  claim result.crew == crew and @statuses[crew] == :open
  claim @statuses.size == (old @statuses).size
  claim every other, status in @statuses { other == crew or status == (old @statuses)[other] }
  claim @limits == old @limits and @holders == old @holders

  @statuses[crew] = :open
  Protection { crew }
}

// Closes the site, and frees any sections that its crew holds.
pub fn Possession.close(edit self, take protection: Protection) {
  require protection.crew < @statuses.size and @statuses[protection.crew] == :open
  claim @statuses[old protection.crew] == :closed
  claim @statuses.size == (old @statuses).size
  claim every other, status in @statuses {
    other == old protection.crew or status == (old @statuses)[other]
  }

  claim @limits == old @limits
  claim every section: Int {
    held_by = (old self).holder(section)
    @holder(section) == if held_by == old protection.crew { none } else { held_by }
  }

  Protection { crew } = take protection
  for edit holder in @holders {
    if holder == crew { holder = none }
  }

  @statuses[crew] = :closed
}

// Records that the train has gone for good. It has to have released its last section.
pub fn Possession.leave(edit self, train: MoverId) {
  require train < @statuses.size and @statuses[train] == :booked
  require @holders.all(holder => holder != train)
  claim @statuses[train] == :gone
  claim @statuses.size == (old @statuses).size
  claim every other, status in @statuses { other == train or status == (old @statuses)[other] }
  claim @limits == old @limits and @holders == old @holders

  @statuses[train] = :gone
}

// A crew has finished when its site closes, and a train when it leaves.
pub fn Possession.has_finished(self, mover: MoverId) -> Bool {
  // One that has finished holds no section, and `reserve` won't give it another.
  claim if result {
    @statuses[mover] is not :unopened | :open | :booked
      and every section: Int { @holder(section) != mover }
  }

  @statuses[mover] is :closed | :gone
}

// A site that's yet to open, or a train that's yet to enter, prevents the handback too.
pub fn Possession.hand_back(self, now: Int) -> Handback? {
  claim (result is not none)
    == (every status in @statuses { status is :closed | :gone }
      and every section in @limits.first..=@limits.last { @holder(section) is none })
  claim if result is some(handback) { handback.at == now }

  is_clear = @statuses.all(status => status is :closed | :gone) and @can_grant(@limits)
  if is_clear { Handback { at: now } } else { none }
}
