import ./builders { sections }
import ./plan { Stop }

const track = """
  possession from=23:30 due=05:30 limits=2-4
  section 2 length=200m
  section 3 length=300m
  section 4 length=400m
  """

test "a plan's lines may come in any order, and its times run on past midnight" {
  parsed = parse_plan("""
    train 6K01 route=2,3(40min),4 speed=15km/h
    section 1 length=100m
    {track}
    crew Rerail site=3-4 start=00:15 setup=20min work=3h clear=25min abandon=05:30
    """)

  route: List<Stop> = [
    Stop { section: 2 },
    Stop { section: 3, unloading: 2400 },
    Stop { section: 4 },
  ]
  crew = Crew {
    site: sections(3, 4),
    setup: 1200,
    work: 10_800,
    clearing: 1500,
    abandon_at: 21_600,
  }

  expect parsed == Plan {
    window: Window { from: 84_600, due: 21_600 },
    limits: sections(2, 4),
    lengths: [200, 300, 400],
    movers: [
      Mover { name: "6K01", start: 0, job: :train(Train { speed: 15_000_000, route }) },
      Mover { name: "Rerail", start: 2700, job: :crew(crew) },
    ],
  }
}

fn refusal(input: Str) -> Text {
  _ = parse_plan(input) catch e { return "{e.line else 0}: {e.message}" }
  "accepted"
}

fn refusal_of(lines: Str) -> Text { refusal("{track}\n{lines}") }

test "a plan needs one possession, and each of its sections once" {
  expect refusal("") == "0: the plan has no possession line"
  expect refusal_of("possession") == "5: a plan has only one possession"
  expect refusal(track.replace("05:30", "23:30")) == "1: from and due are the same time"
  expect refusal(track.replace("2-4", "2-4294967295"))
    == "1: section 5 is inside the limits, but has no section line"
  expect refusal_of("section 03 length=1m") == "5: section 3 is given twice"
  expect refusal_of("section x length=1m") == "5: expected a section number, but found \"x\""
}

test "a site has to be inside the limits, and a crew's times inside the possession" {
  crew = "crew A setup=1s work=1s clear=1s"
  expect refusal_of("{crew} site=4-5")
    == "5: the limits are sections 2-4, which don't cover sections 4-5"
  expect refusal_of("{crew} site=3 start={each("23:29:59", "05:30:01")}")
    == "5: start is outside the possession, which runs from 23:30:00 to 05:30:00"
  expect refusal_of("{crew} site=3 start=01:00 abandon={each("01:00", "23:45")}")
    == "5: abandon has to be after the crew's start"
}

test "a route has to stay inside the limits, and begin and end at one" {
  expect refusal_of("train T speed=5mph route=2,1,2")
    == "5: the limits are sections 2-4, which don't cover section 1"
  expect refusal_of("train T speed=5mph route={each("3,4", "2,3", "3")}")
    == "5: a route has to begin and end at a limit, and section 3 isn't one"
  expect refusal_of("train T speed=5mph route={each("4", "4,2", "4,3,4")}") == "accepted"
}

test "a train has to start inside the possession" {
  train = "train T speed=5mph route=2"
  expect refusal_of("{train} start={each("23:29:59", "05:30:01")}")
    == "5: start is outside the possession, which runs from 23:30:00 to 05:30:00"
  expect refusal_of("{train} start={each("23:30", "05:30")}") == "accepted"
}

test "no two movers share a name" {
  expect refusal_of("train A speed=5mph route=2\ncrew A site=2 setup=1s work=1s clear=1s")
    == "6: the name A is already in use"
}

test "a name is the same however its accents were typed, but not in another case" {
  train = "speed=5mph route=2"
  expect refusal_of("train Ren\u{e9} {train}\ntrain Rene\u{301} {train}")
    == "6: the name Rene\u{301} is already in use"
  expect refusal_of("train René {train}\ntrain {each("Rene", "RENÉ")} {train}") == "accepted"
}
