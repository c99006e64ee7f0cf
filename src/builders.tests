// Short ways to write a plan in a test.
import ./night_clock { Seconds }
import ./plan { Crew, Mover, Plan, Stop, Train, Window }
import ./run { Run }

pub fn sections(first: u8, last: u8) -> Run { Run { first, last } }

// A crew that takes 10s to set up, 100s to work and 20s to clear.
pub fn crew_at(site: Run, start: Seconds, abandon_at: Seconds? = none) -> Mover {
  job = Crew { site, setup: 10, work: 100, clearing: 20, abandon_at }
  Mover { name: "C", start, job: :crew(job) }
}

// A train that runs at 10 metres a second. Each stop is a section and its unloading time.
pub fn train_via(stops: [(u8, u8)], start: Seconds) -> Mover {
  route = stops.map(((section, unloading)) => Stop { section, unloading })
  Mover { name: "T", start, job: :train(Train { speed: 36_000_000, route }) }
}

pub fn following(leader: u8, mover: Mover) -> Mover { Mover { ..mover, leader } }

// A plan for sections 1 to 5, each of which takes a `train_via` 10s. It's due back at 150s.
pub fn plan_of(movers: [Mover]) -> Plan {
  window = Window { from: 0, due: 150 }
  Plan { window, limits: sections(1, 5), lengths: List.filled(5, 100), movers }
}
