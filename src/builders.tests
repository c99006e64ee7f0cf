// Short ways to write a plan in a test.
import ./plan { Crew, Mover, Plan }
import ./run { Run }
import ./schedule { Seconds }

pub fn sections(first: u8, last: u8) -> Run { Run { first, last } }

// A crew that takes 10s to set up, 100s to work and 20s to clear.
pub fn crew_at(site: Run, start: Seconds, abandon_at: Seconds? = none) -> Mover {
  job = Crew { site, setup: 10, work: 100, clearing: 20, abandon_at }
  Mover { name: "C", start, job: :crew(job) }
}

// A plan for sections 1 to 5.
pub fn plan_of(movers: [Mover]) -> Plan { Plan { limits: sections(1, 5), movers } }
