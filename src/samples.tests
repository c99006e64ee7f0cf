// Generated plans, small and crowded so that movers often meet, and often at the same second.
import ./plan { Crew, Mover, Plan, Stop, Train, Window }
import ./run { Run }

pub type Place = Int where 3 <= it <= 7
pub type Brief = Int where 0 <= it <= 6
pub type Stops = List<(Place, Brief)> where it.size <= 2

pub type SampleJob =
  | crew(Place, Place, setup: Brief, work: Brief, clearing: Brief, patience: Brief?)
  | train(enters_low: Bool, stops: Stops, leaves_low: Bool, is_fast: Bool)

pub type Sample = List<(Brief, SampleJob)> where it.size <= 7

pub fn sample_plan(sample: Sample) -> Plan {
  var movers = List<Mover>()
  for id, (start, job) in sample {
    movers.push(Mover {
      name: "M{id}",
      start,
      job: match job {
        :crew(a, b, setup, work, clearing, patience) => :crew(Crew {
          site: Run { first: min(a, b), last: max(a, b) },
          setup,
          work,
          clearing,
          abandon_at: patience.map(seconds => start + 1 + 2 * seconds),
        })
        :train(enters_low, stops, leaves_low, is_fast) => {
          var route: List<Stop> = [limit(enters_low)]
          for (section, unloading) in stops { route.push(Stop { section, unloading }) }
          route.push(limit(leaves_low))
          :train(Train { speed: if is_fast { 72_000_000 } else { 36_000_000 }, route })
        }
      },
    })
  }

  window = Window { from: 0, due: 20 }
  Plan { window, limits: Run { first: 3, last: 7 }, lengths: [10, 25, 10, 40, 5], movers }
}

fn limit(is_low: Bool) -> Stop {
  Stop { section: if is_low { 3 } else { 7 } }
}
