// Generated plans, crowded so that movers often meet, and often at the same second.
import random
import sim
import ./plan { Crew, Mover, Plan, Stop, Train, Window }
import ./run { Run, Section }

// A section, counted from the first limit. On a shorter track, it wraps around.
type Place = Int where 0 <= it < 8
type Brief = Int where 0 <= it <= 6
type Stops = List<(Place, Brief)> where it.size <= 2
type Length = Int where 1 <= it <= 40

table Pace | speed: Int {
  slow     | 36_000_000
  fast     | 72_000_000
  imperial | 16_093_440
}

type SampleJob =
  | crew(Place, Place, setup: Brief, work: Brief, clearing: Brief, patience: Brief?)
  | train(enters_low: Bool, stops: Stops, leaves_low: Bool, pace: Pace)

// Every property of a night is tried on every kind of plan.
table Kind              | is_busy: Bool | has_followers: Bool {
  sample                | false         | false
  busy                  | true          | false
  sample_with_followers | false         | true
  busy_with_followers   | true          | true
}

// A thorough run tries all 128 values of a sim.Seed, which makes 4,096 plans of each kind. With a
// parameter of any other type, the kinds would share one allowance of inputs, and get far fewer.
const plans_per_seed = 32

// Makes the test run once for each of the seed's plans, of every kind.
pub fn each_plan(seed: sim.Seed) -> Plan {
  draw_plan(each(Kind.all), seed, each(0..plans_per_seed))
}

// The same plans, with one run for each kind. That's for a test that calls `simulate`, which
// repeats every run in several orders, and would be slow with a run for each plan.
pub fn each_batch(seed: sim.Seed) -> List<Plan> {
  kind = each(Kind.all)
  List.filled_by(plans_per_seed, number => draw_plan(kind, seed, number))
}

fn draw_plan(kind: Kind, seed: sim.Seed, number: Int) -> Plan {
  var rng = random.new(Int(seed) * plans_per_seed + number)
  var generated = if kind.is_busy { busy_plan(edit rng) } else { sample_plan(edit rng) }
  if kind.has_followers { add_followers(edit generated, edit rng) }
  generated
}

// A night with up to 7 movers, on any sections and at any time of day, often the most extreme.
fn sample_plan(edit rng: random.Rng) -> Plan {
  first = draw_up_to(edit rng, 4_294_967_295)
  lengths: List<Length> = List.filled_by(1 + rng.below(8), _ => 1 + draw_up_to(edit rng, 39))
  jobs: List<(Brief, SampleJob)> = List.filled_by(
    rng.below(8),
    _ => (draw_up_to(edit rng, 6), draw_job(edit rng, is_one_way: false)),
  )

  // `due` is no earlier than any `start` or `abandon`, so the planner could have written the plan.
  window = Window { from: draw_up_to(edit rng, 86_399), due: 19 + draw_up_to(edit rng, 21) }
  lay_out(first, lengths, window, jobs)
}

// Half the time, this is one end of the range or the other.
fn draw_up_to(edit rng: random.Rng, most: Int) -> Int {
  if rng.below(2) == 0 { most * rng.below(2) } else { rng.below(most + 1) }
}

// A night with up to 20 movers, whose queues are longer than a sample's, and which runs past
// midnight. On half of them the trains all run one way, since otherwise most would be deadlocked.
fn busy_plan(edit rng: random.Rng) -> Plan {
  is_one_way = rng.below(2) == 0
  lengths: List<Length> = List.filled_by(1 + rng.below(8), _ => 1 + rng.below(40))
  jobs: List<(Brief, SampleJob)> =
    List.filled_by(1 + rng.below(20), _ => (rng.below(7), draw_job(edit rng, is_one_way)))
  window = Window { from: 86_399 - rng.below(30), due: 19 + rng.below(60) }
  lay_out(rng.below(100), lengths, window, jobs)
}

// Makes about half the movers follow another, on an earlier line or a later one.
fn add_followers(edit generated: Plan, edit rng: random.Rng) {
  var order = List.filled_by(generated.movers.size, id => id)
  rng.shuffle(edit order)
  for at in 1..order.size {
    if rng.below(2) == 0 { generated.movers[order[at]].leader = order[rng.below(at)] }
  }
}

fn draw_job(edit rng: random.Rng, is_one_way: Bool) -> SampleJob {
  if rng.below(2) == 0 {
    patience: Brief? = if rng.below(2) == 0 { rng.below(7) } else { none }

    // Leaning to the ends makes a crew with nothing to do common enough to matter.
    stages: List<Brief> = List.filled_by(3, _ => draw_up_to(edit rng, 6))
    return :crew(rng.below(8), rng.below(8), stages[0], stages[1], stages[2], patience)
  }

  stops: Stops = List.filled_by(rng.below(if is_one_way { 2 } else { 3 }), _ => draw_stop(edit rng))
  enters_low = is_one_way or rng.below(2) == 0
  leaves_low = not is_one_way and rng.below(2) == 0
  :train(enters_low, stops, leaves_low, Pace.all[rng.below(3)])
}

fn draw_stop(edit rng: random.Rng) -> (Place, Brief) { (rng.below(8), rng.below(7)) }

// A track that would run past the highest section number is moved down to end there.
fn lay_out(first: Section, lengths: [Length], window: Window, jobs: [(Brief, SampleJob)]) -> Plan {
  last = min(first + lengths.size - 1, 4_294_967_295)
  limits = Run { first: last - lengths.size + 1, last }
  var movers = List<Mover>()
  for id, (start, job) in jobs { movers.push(mover_on(limits, "M{id}", start, job)) }
  Plan { window, limits, lengths: List.filled_by(lengths.size, at => lengths[at]), movers }
}

fn mover_on(limits: Run, name: Str, start: Brief, job: SampleJob) -> Mover {
  match job {
    :crew(a, b, setup, work, clearing, patience) => {
      (one, other) = (section_at(limits, a), section_at(limits, b))
      site = Run { first: min(one, other), last: max(one, other) }
      abandon_at = patience.map(seconds => start + 1 + 2 * seconds)
      Mover { name, start, job: :crew(Crew { site, setup, work, clearing, abandon_at }) }
    }
    :train(enters_low, stops, leaves_low, pace) => {
      var route: List<Stop> = [limit(limits, enters_low)]
      for (place, unloading) in stops {
        route.push(Stop { section: section_at(limits, place), unloading })
      }

      route.push(limit(limits, leaves_low))
      Mover { name, start, job: :train(Train { speed: pace.speed, route }) }
    }
  }
}

fn section_at(limits: Run, place: Place) -> Section { limits.first + place % limits.count() }

fn limit(limits: Run, is_low: Bool) -> Stop {
  Stop { section: if is_low { limits.first } else { limits.last } }
}
