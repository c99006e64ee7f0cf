// Returns what `read` does, or if the plan is refused, the line and the message. A mistake in the
// plan as a whole is on line 0.
pub fn text_or_refusal(read: fn() -> Text fails PlanError) -> Text {
  read() catch e { "{e.line else 0}: {e.message}" }
}

fn reading(input: [u8]) -> Text { text_or_refusal(() => "{parse_statements(input)}") }

test "comments, blank lines, CR LF and a byte-order mark are skipped" {
  input = "\u{feff}# Tonight\r\n\r\n  crew\tRéné  site=3 # relaying\r\npossession"
  expect parse_statements(input) == [
    Statement { line: 3, kind: :crew, name: "Réné", fields: Map.of_pairs([("site", "3")]) },
    Statement { line: 4, kind: :possession, name: "", fields: Map() },
  ]
}

test "files that each begin with a byte-order mark can be joined" {
  statements = parse_statements("\u{feff}section 1\r\n" + "\u{feff}crew A\r\n")
  expect statements.map(statement => statement.name) == ["1", "A"]
}

test "a CR or a form feed at either end of a line is accepted" {
  spare = each("\r", "\u{c}")
  statements = parse_statements("{spare}crew A{spare}\r\n{spare}# note{spare}\r\ncrew B")
  expect statements.map(statement => statement.name) == ["A", "B"]
}

// Everything that Unicode says has to end a line, and so that an editor may show as ending one.
table LineEnd | text: Str {
  lf          | "\n"
  cr_lf       | "\r\n"
  cr          | "\r"
  vertical    | "\u{b}"
  form_feed   | "\u{c}"
  next_line   | "\u{85}"
  line        | "\u{2028}"
  paragraph   | "\u{2029}"
}

data WrittenLine { begins_file: Bool, has_crew: Bool, has_comment: Bool, end: LineEnd }

test "however its lines end, a plan is read in full or refused" (lines: List<WrittenLine>) {
  var input = "", names = List<Text>()
  for at, line in lines {
    if line.begins_file { input += "\u{feff}" }
    if line.has_crew {
      names.push("C{at}")
      input += "crew C{at} site=1"
    }

    if line.has_comment { input += " # note" }
    input += line.end.text
  }

  statements = parse_statements(input) catch _ {
    expect lines.any(line => line.end is not :lf | :cr_lf)
    return
  }

  expect statements.map(statement => statement.name) == names
}

test reading {
  "\ngang A"             => "2: expected possession, section, crew or train, but found \"gang\""
  "crew"                 => "1: a crew needs a name"
  "section length=5m"    => "1: a section needs a number"
  "crew A\u{1b}[2J"      => "1: the name has a character that can't be printed"
  "crew North End"       => "1: expected key=value, but found \"End\""
  "train T site=1"       => "1: a train has no field \"site\" (it has route, speed, start, after)"
  "crew A site=1 site=2" => "1: site is given twice"
  "# note\u{85}crew A"   => "1: a line has to end with LF or CR LF"
  [0xff]                 => "1: the line isn't UTF-8"
}

test "wherever a # is put, each word before a comment is read, or else the line is refused" {
  line = each("", "possession due=02:00", "section 12", "crew Wé site=4 after=B2", "train B2")
  gap = each("", " ", "\t", "\u{a0}")
  ending = each("", "#", " # note", "\r")
  chars = line.char_list().map(char => "{char}")
  for at in 0..=chars.size {
    marked = "{chars[..at].join("")}{gap}#{chars[at..].join("")}{ending}"
    words = marked.words().list()
    meant = words[..words.find_where(word => word.starts_with("#")) else words.size].join(" ")
    refused = "2: a # needs a space before it to start a comment"
    expect reading("\n{marked}") == if meant.has('#') { refused } else { reading("\n{meant}") }
  }
}

test "a field may be missing only if it's optional, and is never allowed to be malformed" {
  statement = parse_statements("crew A site=3 work=x")[0]
  expect statement.required("site", "a number", text => text.to_int()) == 3
  expect statement.optional("setup", "a number", text => text.to_int()) is none
  expect statement.required("setup", "a number", text => text.to_int()) fails PlanError {
    line: 1,
    message: "setup is missing: expected a number",
  }

  expect statement.optional("work", "a number", text => text.to_int()) fails PlanError {
    line: 1,
    message: "work=x: expected a number",
  }
}
