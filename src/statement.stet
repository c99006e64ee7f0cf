// The lines of a plan file. Each has a kind, usually a name, and fields, as in
// `section 3 length=600m`.

// `line` is none for a mistake in the plan as a whole.
pub data PlanError { line: Int?, message: Text }

pub table Kind | is_named: Bool | keys: Str {
  possession   | false          | "from due limits"
  section      | true           | "length"
  crew         | true           | "site setup work clear start abandon after"
  train        | true           | "route speed start after"
}

pub data Statement { line: Int, kind: Kind, name: Text, fields: Map<Text, Text> }

// An editor may show any of these as the end of a line.
const other_line_breaks: List<Text> = ["\r", "\u{b}", "\u{c}", "\u{85}", "\u{2028}", "\u{2029}"]

// Skips blank lines, and comments, which run from a # that begins a word to the end of the line.
pub fn parse_statements(input: [u8]) -> List<Statement> {
  var statements = List<Statement>(), line = 0
  for written in input.split('\n') {
    line += 1

    // A plan may be several files joined together, each with its own byte-order mark.
    bytes = written.strip_prefix("\u{feff}") else written

    // What follows such a break would look like a statement, but might be skipped as a comment.
    if other_line_breaks.any(line_break => bytes.trim().contains(line_break)) {
      fail PlanError { line, message: "a line has to end with LF or CR LF" }
    }

    content = strip_comment(line, bytes)
    text = content.utf8() else fail PlanError { line, message: "the line isn't UTF-8" }
    words = text.words().list()
    if not words.is_empty() { statements.push(parse_statement(line, words)) }
  }

  statements
}

spec fn begins_word(bytes: [u8], at: Int) -> Bool { at == 0 or bytes[at - 1].is_space() }

fn strip_comment(line: Int, bytes: [u8]) -> [u8] {
  // Nothing is skipped unless it follows a # that begins a word, and no comment is left in.
  claim if succeeds {
    end = result.size
    result == bytes[..end]
      and not result.has('#')
      and (end == bytes.size or (bytes[end] == '#' and begins_word(bytes, end)))
  }

  // Only the first # matters, since any others are inside the comment.
  claim fails == (bytes.find('#') is some(first) and not begins_word(bytes, first))

  (content, some(_)) = bytes.cut('#') else return bytes
  if content.last() is some(previous) and not previous.is_space() {
    fail PlanError { line, message: "a # needs a space before it to start a comment" }
  }

  content
}

fn parse_statement(line: Int, words: [Str]) -> Statement {
  kind = Kind.from_name(words[0]) else {
    message = "expected possession, section, crew or train, but found \"{words[0]}\""
    fail PlanError { line, message }
  }

  var statement = Statement { line, kind, name: "", fields: Map() }
  if kind.is_named {
    if words.size < 2 or words[1].has('=') {
      fail statement.error(
        "a {kind.name} needs a {if kind is :section { "number" } else { "name" }}"
      )
    }

    // Names go into the report as they are.
    if words[1].char_list().any(char => char.is_unsafe_to_print()) {
      fail statement.error("the name has a character that can't be printed")
    }

    statement.name = words[1]
  }

  for word in words[(if kind.is_named { 2 } else { 1 })..] { statement.add_field(word) }
  statement
}

fn Statement.add_field(edit self, word: Str) {
  (key, some(value)) = word.cut('=') else fail @error("expected key=value, but found \"{word}\"")
  if not @kind.keys.words().has(key) {
    fail @error("a {@kind.name} has no field \"{key}\" (it has {@kind.keys.replace(" ", ", ")})")
  }

  if @fields.has(key) { fail @error("{key} is given twice") }
  @fields[key] = value
}

pub fn Statement.error(self, message: Str) -> PlanError { PlanError { line: @line, message } }

// `expected` describes what `parse` accepts, for the message if it returns none.
pub fn Statement.optional<T: Owned>(self, key: Str, expected: Str, parse: fn(Str) -> T?) -> T? {
  text = try @fields.get(key)
  some(parse(text) else fail @error("{key}={text}: expected {expected}"))
}

pub fn Statement.required<T: Owned>(self, key: Str, expected: Str, parse: fn(Str) -> T?) -> T {
  @optional(key, expected, parse) else fail @error("{key} is missing: expected {expected}")
}
