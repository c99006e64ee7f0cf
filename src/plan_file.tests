import ./builders { sections }
import ./plan { Stop }
import ./statement { text_or_refusal }

const track = """
  possession from=23:30 due=05:30 limits=2-4
  section 2 length=200m
  section 3 length=300m
  section 4 length=400m
  """

fn refusal(input: Str) -> Text {
  text_or_refusal(() => {
    _ = parse_plan(input)
    "accepted"
  })
}

fn refusal_of(lines: Str) -> Text { refusal("{track}\n{lines}") }

test "a plan's lines may come in any order, and its times run on past midnight" {
  parsed = parse_plan("""
    train 6K01 route=2,3(40min),4 speed=15km/h
    section 1 length=100m
    {track}
    crew Rerail site=3-4 start=00:15 setup=20min work=3h clear=25min abandon=05:30
    """)

  route: List<Stop> = [
    Stop { section: 2 },
    Stop { section: 3, unloading: 2400 },
    Stop { section: 4 },
  ]
  crew = Crew {
    site: sections(3, 4),
    setup: 1200,
    work: 10_800,
    clearing: 1500,
    abandon_at: 21_600,
  }

  expect parsed == Plan {
    window: Window { from: 84_600, due: 21_600 },
    limits: sections(2, 4),
    lengths: [200, 300, 400],
    movers: [
      Mover { name: "6K01", start: 0, job: :train(Train { speed: 15_000_000, route }) },
      Mover { name: "Rerail", start: 2700, job: :crew(crew) },
    ],
  }
}

test "a plan needs one possession, and each of its sections once" {
  expect refusal("") == "0: the plan has no possession line"
  expect refusal_of("possession") == "5: a plan has only one possession"
  expect refusal(track.replace("05:30", "23:30")) == "1: from and due are the same time"
  expect refusal(track.replace("2-4", "2-4294967295"))
    == "1: section 5 is inside the limits, but has no section line"
  expect refusal_of("section 03 length=1m") == "5: section 3 is given twice"
  expect refusal_of("section x length=1m") == "5: expected a section number, but found \"x\""
}

test "a site has to be inside the limits, and a crew's times inside the possession" {
  crew = "crew A setup=1s work=1s clear=1s"
  expect refusal_of("{crew} site=4-5")
    == "5: the limits are sections 2-4, which don't cover sections 4-5"
  expect refusal_of("{crew} site=3 start={each("23:29:59", "05:30:01")}")
    == "5: start is outside the possession, which runs from 23:30:00 to 05:30:00"
  expect refusal_of("{crew} site=3 start=01:00 abandon={each("01:00", "23:45")}")
    == "5: abandon has to be after the crew's start"
}

test "a route has to stay inside the limits, and begin and end at one" {
  expect refusal_of("train T speed=5mph route=2,1,2")
    == "5: the limits are sections 2-4, which don't cover section 1"
  expect refusal_of("train T speed=5mph route={each("3,4", "2,3", "3")}")
    == "5: a route has to begin and end at a limit, and section 3 isn't one"
  expect refusal_of("train T speed=5mph route={each("4", "4,2", "4,3,4")}") == "accepted"
}

test "a train has to start inside the possession" {
  train = "train T speed=5mph route=2"
  expect refusal_of("{train} start={each("23:29:59", "05:30:01")}")
    == "5: start is outside the possession, which runs from 23:30:00 to 05:30:00"
  expect refusal_of("{train} start={each("23:30", "05:30")}") == "accepted"
}

test "no two movers share a name" {
  expect refusal_of("train A speed=5mph route=2\ncrew A site=2 setup=1s work=1s clear=1s")
    == "6: the name A is already in use"
}

test "a name is the same however its accents were typed, but not in another case" {
  train = "speed=5mph route=2"
  expect refusal_of("train Ren\u{e9} {train}\ntrain Rene\u{301} {train}")
    == "6: the name Rene\u{301} is already in use"
  expect refusal_of("train René {train}\ntrain {each("Rene", "RENÉ")} {train}") == "accepted"
}

const shuttle = "speed=5mph route=2"

test "a mover may follow a crew or a train on any line, however its accents were typed" {
  parsed = parse_plan("""
    train A {shuttle} after=Rene\u{301}
    {track}
    crew Ren\u{e9} site=2 setup=1s work=1s clear=1s after=C
    train C {shuttle}
    train D {shuttle} after=C
    """)
  expect parsed.movers.map(mover => mover.leader) == [1, 2, none, 2]
}

test "a mover can only follow one crew or train that's in the plan" {
  name = each("Balast", "a", "2", "A,A", "")
  expect refusal_of("train A {shuttle}\ntrain B {shuttle} after={name}")
    == "6: after={name}: expected the name of a crew or a train in the plan"
}

test "a circle is refused at a line that's in it" {
  expect refusal_of("train A {shuttle} after=A") == "5: after=A: A would have to wait for itself"
  expect refusal_of("""
    train A {shuttle} after=B
    train B {shuttle} after=C
    crew C site=2 setup=1s work=1s clear=1s abandon=01:00 after=B
    """)
    == "6: after=C: B would have to wait for itself"
}

fn follows_itself(leaders: [MoverId?], mover: MoverId) -> Bool {
  var next = leaders[mover]
  for _ in leaders {
    leader = next else return false
    if leader == mover { return true }
    next = leaders[leader]
  }

  false
}

test "a circle is found exactly when there's one, however five movers follow each other" {
  for choice in 0..6.pow(5) {
    digits = List.filled_by(5, at => choice / 6.pow(at) % 6)
    leaders: List<MoverId?> = digits.map(digit => MoverId.of(digit - 1))
    match find_circle(leaders) {
      some(mover) => expect follows_itself(leaders, mover)
      none => for mover in 0..5 { expect not follows_itself(leaders, mover) }
    }
  }
}
