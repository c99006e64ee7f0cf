// Reads a plan file, and refuses a plan that can't be rehearsed. README.md describes the format.
import unicode
import ./night_clock { Seconds }
import ./notation { parse_duration, parse_run, parse_time_of_day, show_run, show_time, time_since }
import ./plan { Crew, Metres, Mover, Plan, Train, Window }
import ./possession { MoverId }
import ./rehearsal { latest_end }
import ./run { Run }
import ./statement { PlanError, Statement, parse_statements }

const a_time = "a time such as 23:30"
const a_duration = "a duration such as 45s, 20min or 1h30min"
const a_run = "a section, or a run from lowest to highest such as 3-5"
const a_mover = "the name of a crew or a train in the plan"

// A site or a route stays inside the limits, a train enters and leaves at one, and a mover's times
// are in order and inside the possession.
spec fn fits(mover: Mover, window: Window, limits: Run) -> Bool {
  mover.start <= window.due and match mover.job {
    :crew(crew) => limits.first <= crew.site.first
      and crew.site.last <= limits.last
      and (crew.abandon_at is not some(cutoff) or mover.start < cutoff <= window.due)
    :train(train) => is_limit(train.route[0].section, limits)
      and is_limit(train.route[train.route.size - 1].section, limits)
      and every stop in train.route { limits.first <= stop.section <= limits.last }
  }
}

spec fn is_limit(section: Int, limits: Run) -> Bool {
  section == limits.first or section == limits.last
}

pub fn parse_plan(input: [u8]) -> Plan {
  claim if succeeds {
    every mover in result.movers { fits(mover, result.window, result.limits) }
  }

  claim if succeeds { latest_end(result) <= Int.max_value() }

  statements = parse_statements(input)
  header = only_possession(statements)
  window = read_window(header)
  limits = header.required("limits", a_run, parse_run)
  lengths = read_lengths(statements, header, limits)

  var movers = List<Mover>(), ids = Map<Text, MoverId>()
  for line in statements {
    mover = match line.kind {
      :crew => read_crew(line, window, limits)
      :train => read_train(line, window, limits)
      :possession | :section => continue
    }

    name = unicode.nfc(line.name)
    if ids.has(name) { fail line.error("the name {line.name} is already in use") }
    ids[name] = movers.size
    movers.push(mover)
  }

  leaders = read_leaders(statements, ids)
  for id, edit mover in movers { mover.leader = leaders[id] }

  parsed = Plan { window, limits, lengths, movers }
  if latest_end(parsed) > Int.max_value() {
    fail PlanError {
      line: none,
      message: "the plan's times add up to more than the clock can count",
    }
  }

  parsed
}

fn only_possession(statements: [Statement]) -> Statement {
  headers = statements.filter(line => line.kind is :possession)
  if headers.get(1) is some(second) { fail second.error("a plan has only one possession") }
  headers.first() else fail PlanError { line: none, message: "the plan has no possession line" }
}

fn read_window(header: Statement) -> Window {
  from = header.required("from", a_time, parse_time_of_day)
  due = time_since(from, header.required("due", a_time, parse_time_of_day))
  if due == 0 { fail header.error("from and due are the same time") }
  Window { from, due }
}

// The track may go on past the limits, so that one list of sections serves for many nights.
fn read_lengths(statements: [Statement], header: Statement, limits: Run) -> List<Metres> {
  var track = Map<Int, Metres>()
  for line in statements {
    if line.kind is not :section { continue }
    number = notation.parse_number(line.name)
      else fail line.error("expected a section number, but found \"{line.name}\"")
    if track.has(number) { fail line.error("section {number} is given twice") }
    track[number] = line.required("length", "a length such as 600m", notation.parse_length)
  }

  var lengths = List<Metres>()
  for number in limits.first..=limits.last {
    length = track.get(number)
      else fail header.error("section {number} is inside the limits, but has no section line")
    lengths.push(length)
  }

  lengths
}

fn read_crew(line: Statement, window: Window, limits: Run) -> Mover {
  claim if succeeds { fits(result, window, limits) }

  site = line.required("site", a_run, parse_run)
  check_inside(line, site, limits)

  start = read_time(line, "start", window) else 0
  abandon_at = read_time(line, "abandon", window)
  if abandon_at is some(cutoff) and cutoff <= start {
    fail line.error("abandon has to be after the crew's start")
  }

  crew = Crew {
    site,
    setup: line.required("setup", a_duration, parse_duration),
    work: line.required("work", a_duration, parse_duration),
    clearing: line.required("clear", a_duration, parse_duration),
    abandon_at,
  }

  Mover { name: line.name, start, job: :crew(crew) }
}

fn read_train(line: Statement, window: Window, limits: Run) -> Mover {
  claim if succeeds { fits(result, window, limits) }

  route = line.required("route", "a route such as 1,6(40min),1", notation.parse_route)
  for stop in route { check_inside(line, Run.single(stop.section), limits) }

  // A train that vanished from the middle of the possession would allow a false handback.
  for end in [route[0].section, route[route.size - 1].section] {
    if end != limits.first and end != limits.last {
      fail line.error("a route has to begin and end at a limit, and section {end} isn't one")
    }
  }

  speed = line.required("speed", "a speed such as 15km/h or 10mph", notation.parse_speed)
  start = read_time(line, "start", window) else 0
  Mover { name: line.name, start, job: :train(Train { speed, route }) }
}

// Returns whom each crew and train follows. `ids` has their names, in composed form.
fn read_leaders(statements: [Statement], ids: Map<Text, MoverId>) -> List<MoverId?> {
  lines = statements.filter(line => line.kind is :crew | :train)
  leaders = lines.map(line => line.optional("after", a_mover, name => ids.get(unicode.nfc(name))))

  // None of the movers in a circle could ever start.
  if find_circle(leaders) is some(id) {
    line = lines[id]
    fail line.error("after={line.fields["after"]}: {line.name} would have to wait for itself")
  }

  leaders
}

// Returns a mover that follows itself, directly or through others. It visits each mover once.
fn find_circle(leaders: [MoverId?]) -> MoverId? {
  var reached_from: List<MoverId?> = List.filled(leaders.size, none)
  for first in 0..leaders.size {
    var next: MoverId? = first
    while next is some(mover) and reached_from[mover] is none {
      reached_from[mover] = first
      next = leaders[mover]
    }

    if next is some(mover) and reached_from[mover] == first { return mover }
  }

  none
}

fn check_inside(line: Statement, run: Run, limits: Run) {
  if not limits.covers(run) {
    fail line.error("the limits are {show_run(limits)}, which don't cover {show_run(run)}")
  }
}

// A time has no date, so one that's just before the possession would otherwise mean the next night.
fn read_time(line: Statement, key: Str, window: Window) -> Seconds? {
  time = time_since(window.from, try line.optional(key, a_time, parse_time_of_day))
  if time > window.due {
    span = "{show_time(window.from, 0)} to {show_time(window.from, window.due)}"
    fail line.error("{key} is outside the possession, which runs from {span}")
  }

  time
}
