// Stands between the movers and a real Possession, and keeps its own account of what each of them
// was told. A Possession has room for only one holder of a section, so it couldn't show a second.
import ./possession { Handback, Line, MoverId, Possession, Protection }
import ./run { Run }

pub data Account {
  sections: List<Int> = [],
  entries: Int = 0,  // How many times it was granted a run while it held nothing.
  opens: Int = 0,
  closes: Int = 0,
  leaves: Int = 0,
}

pub shared type Inspector { pub possession: Possession, pub accounts: List<Account> }

pub Inspector is Line {
  fn can_grant(self, run: Run) -> Bool { @possession.can_grant(run) }

  fn reserve(edit self, mover: MoverId, run: Run) -> Bool {
    if not @possession.reserve(mover, run) { return false }
    edit account = @accounts[mover]
    if account.sections.is_empty() { account.entries += 1 }
    for section in run.first..=run.last { account.sections.push(section) }
    true
  }

  fn release(edit self, mover: MoverId, section: Int) {
    @possession.release(mover, section)
    @accounts[mover].sections.retain(held => held != section)
  }

  fn open(edit self, crew: MoverId) -> Protection {
    @accounts[crew].opens += 1
    @possession.open(crew)
  }

  fn close(edit self, take protection: Protection) {
    @accounts[protection.crew].closes += 1
    @accounts[protection.crew].sections.clear()
    @possession.close(take protection)
  }

  fn leave(edit self, train: MoverId) {
    @accounts[train].leaves += 1
    @possession.leave(train)
  }

  fn has_finished(self, mover: MoverId) -> Bool { @possession.has_finished(mover) }

  fn hand_back(self, now: Int) -> Handback? { @possession.hand_back(now) }
}
