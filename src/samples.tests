// Generated plans, crowded so that movers often meet, and often at the same second.
import random
import ./plan { Crew, Mover, Plan, Stop, TimeOfDay, Train, Window }
import ./run { Run, Section }

// A section, counted from the first limit. On a shorter track, it wraps around.
pub type Place = Int where 0 <= it < 8
pub type Brief = Int where 0 <= it <= 6
pub type Stops = List<(Place, Brief)> where it.size <= 2

pub table Pace | speed: Int {
  slow         | 36_000_000
  fast         | 72_000_000
  imperial     | 16_093_440
}

pub type SampleJob =
  | crew(Place, Place, setup: Brief, work: Brief, clearing: Brief, patience: Brief?)
  | train(enters_low: Bool, stops: Stops, leaves_low: Bool, pace: Pace)

pub type SampleMovers = List<(Brief, SampleJob)> where it.size <= 7
pub type Length = Int where 1 <= it <= 40
pub type Lengths = List<Length> where 1 <= it.size <= 8

// No earlier than any `start` or `abandon`, so that the planner could have written the plan.
pub type Due = Int where 19 <= it <= 40

pub data Sample {
  first: Section,
  lengths: Lengths,
  from: TimeOfDay,
  due: Due,
  movers: SampleMovers,
}

pub fn sample_plan(sample: Sample) -> Plan {
  window = Window { from: sample.from, due: sample.due }
  plan_on(sample.first, sample.lengths, window, sample.movers)
}

// A night with up to 20 movers, whose queues are longer than a Sample's, and which runs past
// midnight. On half of them the trains all run one way, since otherwise most would be deadlocked.
pub fn busy_plan(seed: u32) -> Plan {
  var rng = random.new(seed)
  is_one_way = rng.below(2) == 0
  lengths: List<Length> = List.filled_by(1 + rng.below(8), _ => 1 + rng.below(40))
  jobs: List<(Brief, SampleJob)> =
    List.filled_by(1 + rng.below(20), _ => (rng.below(7), draw_job(edit rng, is_one_way)))
  window = Window { from: 86_399 - rng.below(30), due: 19 + rng.below(60) }
  plan_on(rng.below(100), lengths, window, jobs)
}

// The sample's plan and a busy one, in each of which about half the movers follow another, on an
// earlier line or a later one.
pub fn plans_with_followers(sample: Sample, seed: u32) -> List<Plan> {
  var rng = random.new(seed), plans: List<Plan> = [sample_plan(sample), busy_plan(seed)]
  for edit generated in plans {
    var order = List.filled_by(generated.movers.size, id => id)
    rng.shuffle(edit order)
    for at in 1..order.size {
      if rng.below(2) == 0 { generated.movers[order[at]].leader = order[rng.below(at)] }
    }
  }

  plans
}

fn draw_job(edit rng: random.Rng, is_one_way: Bool) -> SampleJob {
  if rng.below(2) == 0 {
    patience: Brief? = if rng.below(2) == 0 { rng.below(7) } else { none }
    return :crew(rng.below(8), rng.below(8), rng.below(7), rng.below(7), rng.below(7), patience)
  }

  stops: Stops = List.filled_by(rng.below(if is_one_way { 2 } else { 3 }), _ => draw_stop(edit rng))
  enters_low = is_one_way or rng.below(2) == 0
  leaves_low = not is_one_way and rng.below(2) == 0
  :train(enters_low, stops, leaves_low, Pace.all[rng.below(3)])
}

fn draw_stop(edit rng: random.Rng) -> (Place, Brief) { (rng.below(8), rng.below(7)) }

// A track that would run past the highest section number is moved down to end there.
fn plan_on(first: Section, lengths: [Length], window: Window, jobs: [(Brief, SampleJob)]) -> Plan {
  last = min(first + lengths.size - 1, 4_294_967_295)
  limits = Run { first: last - lengths.size + 1, last }
  var movers = List<Mover>()
  for id, (start, job) in jobs { movers.push(mover_on(limits, "M{id}", start, job)) }
  Plan { window, limits, lengths: List.filled_by(lengths.size, at => lengths[at]), movers }
}

fn mover_on(limits: Run, name: Str, start: Brief, job: SampleJob) -> Mover {
  match job {
    :crew(a, b, setup, work, clearing, patience) => {
      (one, other) = (section_at(limits, a), section_at(limits, b))
      site = Run { first: min(one, other), last: max(one, other) }
      abandon_at = patience.map(seconds => start + 1 + 2 * seconds)
      Mover { name, start, job: :crew(Crew { site, setup, work, clearing, abandon_at }) }
    }
    :train(enters_low, stops, leaves_low, pace) => {
      var route: List<Stop> = [limit(limits, enters_low)]
      for (place, unloading) in stops {
        route.push(Stop { section: section_at(limits, place), unloading })
      }

      route.push(limit(limits, leaves_low))
      Mover { name, start, job: :train(Train { speed: pace.speed, route }) }
    }
  }
}

fn section_at(limits: Run, place: Place) -> Section { limits.first + place % limits.count() }

fn limit(limits: Run, is_low: Bool) -> Stop {
  Stop { section: if is_low { limits.first } else { limits.last } }
}
