// What the planner intends for the night. Times are counted from the start of the possession.
import ./night_clock { Seconds }
import ./possession { MoverId }
import ./run { Run, Section }

// In seconds after midnight.
pub type TimeOfDay = Int where 0 <= it < 86_400

pub type Metres = Int where 1 <= it <= 4_294_967_295

// In millimetres an hour, which is exact for both miles and kilometres.
pub type Speed = Int where 1 <= it

// When the possession starts, and the latest time at which it may be handed back.
pub data Window { from: TimeOfDay, due: Seconds }

pub data Crew {
  site: Run,
  setup: Seconds,
  work: Seconds,
  clearing: Seconds,
  abandon_at: Seconds? = none,  // If the work isn't finished by this time, the crew stops.
}

pub data Stop { section: Section, unloading: Seconds = 0 }

// The train enters at the route's first stop, runs through every section on the way to each of the
// others, and leaves from the last.
pub data Train { speed: Speed, route: List<Stop> } where route.size > 0

pub type Job = crew(Crew) | train(Train)

// `leader` is the mover that has to finish before this one starts.
pub data Mover { name: Text, start: Seconds, job: Job, leader: MoverId? = none }

// `lengths` has the length of each section, starting at the first limit.
pub data Plan { window: Window, limits: Run, lengths: List<Metres>, movers: List<Mover> }
  where lengths.size == limits.last - limits.first + 1

pub fn Plan.length_of(self, section: Section) -> Metres { @lengths[section - @limits.first] }
