// What the planner intends for the night. Times are counted from the start of the possession.
import ./run { Run }
import ./schedule { Seconds }

pub data Crew {
  site: Run,
  setup: Seconds,
  work: Seconds,
  clearing: Seconds,
  abandon_at: Seconds? = none,  // If the work isn't finished by this time, the crew stops.
}

pub type Job = crew(Crew)

pub data Mover { name: Text, start: Seconds, job: Job }

pub data Plan { limits: Run, movers: List<Mover> }
