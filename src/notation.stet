// How times, durations and the plan's other values are written.
import ./night_clock { Seconds }
import ./plan { Metres, Speed, Stop, TimeOfDay }
import ./run { Run, Section }

const day = 24 * 3600
const duration_units: List<(Text, Int)> = [("h", 3600), ("min", 60), ("s", 1)]
const speed_units: List<(Text, Int)> = [("km/h", 1_000_000), ("mph", 1_609_344)]

// Every number in a plan has to fit in 32 bits, so the clock has room for half a million of the
// longest durations.
pub fn parse_number(text: Str) -> u32? { u32.of(try text.parse_digits(10)) }

// Reads "3-5", or "3" for a single section.
pub fn parse_run(text: Str) -> Run? {
  (before, after) = text.cut('-')
  first: Section = try parse_number(before)
  last: Section = try parse_number(after else before)
  if first <= last { Run { first, last } } else { none }
}

pub fn parse_length(text: Str) -> Metres? {
  Metres.of(try parse_number(try text.strip_suffix("m")))
}

pub fn parse_speed(text: Str) -> Speed? {
  for (unit, millimetres) in speed_units {
    if text.strip_suffix(unit) is some(digits) {
      return Speed.of(Int(try parse_number(digits)) * millimetres)
    }
  }

  none
}

// Reads "1h30min15s", in which any one or two of the parts may be left out.
pub fn parse_duration(text: Str) -> Seconds? {
  var rest = text, total = 0
  for (unit, seconds) in duration_units {
    (digits, some(after)) = rest.cut_text(unit) else continue
    total += Int(try parse_number(digits)) * seconds
    rest = after
  }

  if rest.is_empty() and not text.is_empty() { total } else { none }
}

// Reads "1,6(40min),1", where a duration is the time that's spent unloading in that section.
pub fn parse_route(text: Str) -> List<Stop>? {
  var route = List<Stop>()
  for part in text.split(',') {
    (digits, bracketed) = part.cut('(')
    var stop = Stop { section: try parse_number(digits) }
    if bracketed is some(rest) {
      stop.unloading = try parse_duration(try rest.strip_suffix(")"))
    }

    route.push(stop)
  }

  route
}

// Reads "23:30" or "23:30:15".
pub fn parse_time_of_day(text: Str) -> TimeOfDay? {
  (hours, some(rest)) = text.cut(':') else return none
  (minutes, seconds) = rest.cut(':')
  h = try two_digits(hours, below: 24)
  m = try two_digits(minutes, below: 60)
  s = try two_digits(seconds else "00", below: 60)
  h * 3600 + m * 60 + s
}

fn two_digits(text: Str, below: Int) -> Int? {
  number = Int(try parse_number(text))
  if text.size == 2 and number < below { number } else { none }
}

// Returns how long it is from `start` until the clock next shows `time`.
pub fn time_since(start: TimeOfDay, time: TimeOfDay) -> Seconds {
  claim result < 86_400 and (start + result) % 86_400 == time

  (time - start).floor_mod(day)
}

// Shows the time of day at `elapsed` after `start`. A time that's a day or more after it could be
// mistaken for an earlier one, so it's marked, as in "01:00:00+1d".
pub fn show_time(start: TimeOfDay, elapsed: Seconds) -> Text {
  time = (start + elapsed % day) % day
  clock = [time / 3600, time / 60 % 60, time % 60].map(part => part.zero_pad(2)).join(":")
  if elapsed < day { clock } else { "{clock}+{elapsed / day}d" }
}

pub fn show_duration(duration: Seconds) -> Text {
  var parts = List<Text>(), rest = duration
  for (unit, seconds) in duration_units {
    if rest >= seconds { parts.push("{rest / seconds}{unit}") }
    rest %= seconds
  }

  if parts.is_empty() { "0s" } else { parts.join(" ") }
}

pub fn show_run(run: Run) -> Text {
  if run.first == run.last { "section {run.first}" } else { "sections {run.first}-{run.last}" }
}
