// Section numbers, and runs of adjoining sections.

pub type Section = Int where 0 <= it <= 4_294_967_295

// The sections from `first` to `last`, with both included. A run can't have a gap, or be empty.
pub data Run { first: Section, last: Section } where first <= last

pub fn Run.single(section: Section) -> Run { Run { first: section, last: section } }

pub fn Run.count(self) -> Int { @last - @first + 1 }

pub fn Run.has(self, section: Int) -> Bool { @first <= section <= @last }

// The shortest run that has this one and the section.
pub fn Run.stretched_to(self, section: Section) -> Run {
  Run { first: min(@first, section), last: max(@last, section) }
}

pub fn Run.covers(self, other: Run) -> Bool { @first <= other.first and other.last <= @last }
