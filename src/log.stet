// Reads the lines of statement logs, and puts their statements in the order that they happened.
import time

pub type Action =
  | begin
  | read(Text)   // of a row
  | write(Text)  // to a row
  | savepoint(Text)
  | rollback_to(Text)  // a savepoint
  | release(Text)      // a savepoint
  | commit
  | rollback
  | disconnect

// Where a statement was logged. `file` counts the logs from 0, in the order that they were read.
pub data Place { file: Int, line: Int }

pub data Statement {
  place: Place,
  time: time.Timestamp,
  connection: Text,
  action: Action,
  note: List<u8> = [],  // What follows the row of a read or a write. It needn't be UTF-8.
  has_line_end: Bool,   // If not, its log may have been copied while the line was being written.
}

// Its exact time, in nanoseconds since 1970.
pub spec fn Statement.nanos(self) -> Int { @time.to_parts().0 * 1_000_000_000 + @time.to_parts().1 }

pub table Problem | message: LogLine {
  not_utf8        | "the line isn't UTF-8"
  too_short       | "expected a time, a connection and a statement"
  bad_time        | "expected a time such as 2027-01-06T09:30:00.250Z"
  unknown_verb    | "expected begin, read, write, savepoint, release, rollback, commit or disconnect"
  no_row          | "expected a row after read or write"
  bad_savepoint   | "expected one savepoint name"
  extra_words     | "unexpected words after the statement"
  time_goes_back  | "this is earlier than the connection's previous statement"
  no_transaction  | "rollback to with no transaction open"
}

pub data BadLine { place: Place, problem: Problem }

// What separates words, in a statement and in its note.
pub const space_or_tab = ascii_set(" \t")

// Returns the first word of trimmed text, and the rest of it.
fn cut_word(text: Str) -> (Str, Str) {
  end = text.find_in(space_or_tab) else text.size
  (text[..end], text[end..].trim_start())
}

// Reads NAME, or SAVEPOINT NAME as SQL allows.
fn parse_savepoint_name(text: Str) -> Text {
  match text.words().list() {
    [name] => name
    [keyword, name] if keyword.equals_no_case_ascii("savepoint") => name
    else => fail Problem.bad_savepoint
  }
}

// Returns the action and its note.
fn parse_action(text: Str) -> (Action, Str) {
  (word, rest) = cut_word(text)
  (operand, after_operand) = cut_word(rest)
  match word.lower_ascii() {
    "read" | "write" if operand.is_empty() => fail Problem.no_row
    "read" => (:read(operand), after_operand)
    "write" => (:write(operand), after_operand)
    "savepoint" => (:savepoint(parse_savepoint_name(rest)), "")
    "release" => (:release(parse_savepoint_name(rest)), "")
    "rollback" if operand.equals_no_case_ascii("to") => {
      (:rollback_to(parse_savepoint_name(after_operand)), "")
    }
    "begin" | "commit" | "rollback" | "disconnect" if not rest.is_empty() => {
      fail Problem.extra_words
    }
    "begin" => (:begin, "")
    "commit" => (:commit, "")
    "rollback" => (:rollback, "")
    "disconnect" => (:disconnect, "")
    else => fail Problem.unknown_verb
  }
}

// A Timestamp has no leap seconds, and parsing gives the second after one, which would mix the two
// up. So a leap second counts as the last instant of the second before it.
fn parse_time(stamp: Str) -> time.Timestamp {
  parsed = time.Timestamp.parse(stamp) catch _ { fail Problem.bad_time }
  is_leap_second = stamp.split(':').get(2) is some(seconds) and seconds.starts_with("60")
  if not is_leap_second { return parsed }

  (next_second, _) = parsed.to_parts()
  time.Timestamp.from_stand_in((next_second - 1, 999_999_999)) else fail Problem.bad_time
}

// Returns a trimmed line as text, with U+FFFD in place of what isn't UTF-8 in its note. Such bytes
// are refused anywhere else, since replacing them could make two names the same.
fn lossy_line(line: [u8]) -> Text {
  text = line.utf8_lossy()
  (_, after_stamp) = cut_word(text)
  (_, statement) = cut_word(after_stamp)
  (_, note) = parse_action(statement) catch _ { fail Problem.not_utf8 }
  if not line.starts_with(text.bytes[..text.size - note.size]) { fail Problem.not_utf8 }
  text
}

spec fn is_blank_or_comment(line: [u8]) -> Bool { line.trim().first() is none | some('#') }

fn parse_line(line: [u8], place: Place, has_line_end: Bool) -> Statement? {
  claim if is_blank_or_comment(line) { succeeds }
  claim if succeeds { (result is none) == is_blank_or_comment(line) }
  claim if succeeds and result is some(statement) {
    statement.place == place and statement.has_line_end == has_line_end
  }

  trimmed = line.trim()
  if trimmed.is_empty() or trimmed.starts_with("#") { return none }

  text = trimmed.utf8() else lossy_line(trimmed)[..]  // Slicing saves copying a valid line.
  (stamp, after_stamp) = cut_word(text)
  (connection, rest) = cut_word(after_stamp)
  if rest.is_empty() { fail Problem.too_short }
  logged_at = parse_time(stamp)
  (action, lossy_note) = parse_action(rest)

  // Notes are compared byte for byte, so this comes from the line. The two agree up to the note.
  note = trimmed[text.size - lossy_note.size..]
  Statement { place, time: logged_at, connection, action, note, has_line_end }
}

// Gathers the statements of one or more logs.
pub type Collector {
  statements: List<Statement> = [],
  latest_by_connection: Map<Text, time.Timestamp> = Map(),
}
  // Each connection's statements are in time order, and `latest_by_connection` has its last time.
  claim every i, later in @statements {
    every j in 0..i {
      if @statements[j].connection == later.connection { @statements[j].nanos() <= later.nanos() }
    }
  }
  claim every statement in @statements {
    @latest_by_connection.get(statement.connection) is some(latest) and statement.time <= latest
  }
  claim every connection, latest in @latest_by_connection {
    any statement in @statements {
      statement.connection == connection and statement.time == latest
    }
  }

pub fn Collector.new() -> Collector {
  claim result.statements.is_empty()

  Collector {}
}

pub fn Collector.add_line(edit self, line: [u8], place: Place, has_line_end: Bool) {
  // A line adds one statement, unless it's blank or a comment, or there's an error that names it.
  claim if succeeds and not is_blank_or_comment(line) {
    parse_line(line, place, has_line_end) returns some(added)
      and @statements == old @statements + [added]
  } else {
    @statements == old @statements
  }

  claim if fails bad { bad.place == place and not is_blank_or_comment(line) }

  // A statement is refused only if its connection's time goes back.
  claim if parse_line(line, place, has_line_end) returns some(added) {
    fails == any earlier in old @statements {
      earlier.connection == added.connection and earlier.nanos() > added.nanos()
    }
  }

  parsed = parse_line(line, place, has_line_end) catch problem { fail BadLine { place, problem } }
  statement = take parsed else return

  // Sorting by time would otherwise reorder what one connection did.
  edit latest = @latest_by_connection.get_or_insert(statement.connection, statement.time)
  if statement.time < latest { fail BadLine { place, problem: :time_goes_back } }
  latest = statement.time
  @statements.push(statement)
}

pub fn Collector.into_statements(take self) -> List<Statement> {
  // Each statement is there once, in time order, with ties in the order that they were read.
  claim is_permutation(result, old @statements)
  claim every i in 0..result.size {
    every j in 0..i { result[j].nanos() <= result[i].nanos() }
  }

  claim keeps_ties(result, old @statements, (a, b) => a.nanos() < b.nanos())

  // The harm: merging never reorders what one connection did.
  claim every i in 0..result.size {
    every j in 0..i {
      if result[j].connection == result[i].connection {
        appears_before(old @statements, result[j], result[i])
      }
    }
  }

  var statements = take @statements
  statements.sort_by(statement => statement.time.to_parts())
  statements
}

// The action as a log spells it.
pub fn Action.text(self) -> Text {
  match self {
    :begin => "begin"
    :read(row) => "read {row}"
    :write(row) => "write {row}"
    :savepoint(name) => "savepoint {name}"
    :rollback_to(name) => "rollback to {name}"
    :release(name) => "release {name}"
    :commit => "commit"
    :rollback => "rollback"
    :disconnect => "disconnect"
  }
}
