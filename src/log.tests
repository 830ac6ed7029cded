import ./helpers { merge }

fn action_of(text: Str) -> Action { merge([["2027-01-06T09:00:00Z a {text}"]])[0].action }

fn problem_with(line: [u8]) -> Problem? {
  var collector = Collector.new()
  collector.add_line(line, Place { file: 0, line: 1 }, has_line_end: true) catch bad {
    return bad.problem
  }

  none
}

test "reads a line's fields, however they're spaced" {
  [statement] = merge([
    ["", "# a comment", " 2027-01-06T10:00:00.5+01:00 \t web-1  WRITE c/42  a  b "],
  ]) else panic("one statement")
  expect statement.place.line == 3 and "{statement.time}" == "2027-01-06T09:00:00.5Z"
  expect statement.connection == "web-1" and statement.action == :write("c/42")
  expect statement.note == "a  b"
}

test "reads each action as it's spelled" {
  action: Action = each(
    :begin,
    :read("Row"),
    :write("Row"),
    :savepoint("S"),
    :rollback_to("S"),
    :release("S"),
    :commit,
    :rollback,
    :disconnect,
  )
  expect action_of(action.text()) == action
}

test "names and notes are kept exactly" (suffix: Text, remark: Text) {
  name = "Aa" + suffix.words().list().join("")
  action: Action =
    each(:read(name), :write(name), :savepoint(name), :rollback_to(name), :release(name))
  note = if action is :read(_) | :write(_) { remark.trim() } else { "" }
  statement = merge([["2027-01-06T09:00:00Z {name} {action.text()} {note}"]])[0]
  expect statement.connection == name and statement.action == action and statement.note == note
}

test "accepts SQL's longer forms" {
  expect action_of("ROLLBACK TO SAVEPOINT s") == :rollback_to("s")
  expect action_of("Release Savepoint s") == :release("s")
}

test "says what's wrong with a line" {
  expect problem_with([0xff]) == :not_utf8
  expect problem_with("2027-01-06T09:00:00Z a") == :too_short
  expect problem_with("2027-02-30T09:00:00Z a commit") == :bad_time
  expect problem_with("0000-01-01T00:59:60+01:00 a commit") == :bad_time  // It's before the year 0.
  expect problem_with("2027-01-06T09:00:00Z a select 1") == :unknown_verb
  expect problem_with("2027-01-06T09:00:00Z a write") == :no_row
  expect problem_with("2027-01-06T09:00:00Z a rollback to") == :bad_savepoint
  expect problem_with("2027-01-06T09:00:00Z a savepoint s t") == :bad_savepoint
  expect problem_with("2027-01-06T09:00:00Z a rollback s") == :extra_words
}

test "a comment is ignored even if it isn't UTF-8" {
  expect problem_with(concat(["# caf", [0xe9]])) is none
}

test "any bytes in a note change nothing but the note" (note: List<u8>) {
  start = "2027-01-06T09:00:00Z \u{fffd}{each(" read ", "\tWRITE \t")}é\u{fffd}"
  place = Place { file: 0, line: 1 }
  bare = parse_line(start, place, has_line_end: true) else panic("a statement")
  expect parse_line(concat([start, each(" ", "\t"), note]), place, has_line_end: true)
    == Statement { ..bare, note: note.trim() }
}

test "a byte that isn't UTF-8 is an error anywhere else in a statement" {
  (statement, note) = each(
    ("read x", ""),
    ("write x", " a note"),
    ("savepoint s", ""),
    ("release savepoint s ", ""),
    ("rollback to s", ""),
    ("commit now ", ""),
  )
  start = "2027-01-06T09:00:00Z a {statement}"
  at = each(0..=start.size)
  expect problem_with(concat([start[..at], [each(0x80, 0xe9, 0xff)], start[at..], note]))
    == :not_utf8
}

test "no line is skipped unless it's blank or a comment" (start: Bool, rest: Text) {
  line = if start { "2027-01-06T09:00:00Z a {rest}" } else { rest }
  if problem_with(line) is none and not line.is_blank() and not line.trim().starts_with("#") {
    expect merge([[line]]).size == 1
  }
}

test "sorts by time, to the nanosecond, and keeps ties in order" {
  statements = merge([
    [
      "2027-01-06T09:00:01.000000001Z a commit",
      "2027-01-06T09:00:01Z c commit",
      "2027-01-06T09:00:01Z b commit",
      "2027-01-06T10:00:00+01:00 d commit",
    ],
  ])
  expect statements.map(statement => statement.place.line) == [4, 2, 3, 1]
}

test "a leap second comes before the next day" {
  statements = merge([
    [
      "2016-12-31T23:59:59.9Z a read x",
      "2016-12-31T23:59:60.5Z b write x",
      "2017-01-01T00:59:60.6+01:00 b commit",
      "2017-01-01T00:00:00.1Z a write x",
    ],
  ])
  expect statements.map(statement => statement.place.line) == [1, 2, 3, 4]
}

// The seconds around the end of 2016, as clocks in three zones showed them.
table Second | utc: Str              | delhi: Str            | new_york: Str {
  last       | "2016-12-31T23:59:59" | "2017-01-01T05:29:59" | "2016-12-31T18:59:59"
  leap       | "2016-12-31T23:59:60" | "2017-01-01T05:29:60" | "2016-12-31T18:59:60"
  next       | "2017-01-01T00:00:00" | "2017-01-01T05:30:00" | "2016-12-31T19:00:00"
}

type Zone = utc | delhi | new_york
type Nanos = Int where 0 <= it <= 999_999_999
data Tick { second: Second, nanos: Nanos, zone: Zone, is_on_a: Bool }

fn Tick.line(self) -> Text {
  fraction = if @nanos == 0 { "" } else { ".{@nanos.zero_pad(9)}" }
  stamp = match @zone {
    :utc => "{@second.utc}{fraction}Z"
    :delhi => "{@second.delhi}{fraction}+05:30"
    :new_york => "{@second.new_york}{fraction}-05:00"
  }

  "{stamp} {if @is_on_a { "a" } else { "b" }} commit"
}

test "a log that's in order stays so, however its times are spelled" (ticks: List<Tick>) {
  lines = ticks.sorted_by(tick => (Int(tick.second), tick.nanos)).map(tick => tick.line())
  expect merge([lines.map(line => line[..])]).map(statement => statement.place.line)
    == List.filled_by(ticks.size, index => index + 1)
}

test "refuses a connection whose time goes back" {
  expect merge([["2027-01-06T09:00:01Z a begin", "2027-01-06T09:00:00Z a commit"]]) fails BadLine {
    place: Place { file: 0, line: 2 },
    problem: :time_goes_back,
  }
}
