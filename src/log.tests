fn collect(lines: [Str]) -> List<Statement> {
  var collector = Collector.new()
  for index, line in lines { collector.add_line(line, Place { file: 0, line: index + 1 }) }
  collector.into_statements()
}

fn action_of(text: Str) -> Action { collect(["2027-01-06T09:00:00Z a {text}"])[0].action }

fn problem_with(line: [u8]) -> Problem? {
  var collector = Collector.new()
  collector.add_line(line, Place { file: 0, line: 1 }) catch bad { return bad.problem }
  none
}

test "reads a line's fields, however they're spaced" {
  [statement] = collect([
    "",
    "# a comment",
    " 2027-01-06T10:00:00.5+01:00 \t web-1  WRITE c/42  a  b ",
  ]) else panic("one statement")
  expect statement.place.line == 3 and "{statement.time}" == "2027-01-06T09:00:00.5Z"
  expect statement.connection == "web-1" and statement.action == :write("c/42")
  expect statement.note == "a  b"
}

test "reads each action as it's spelled" {
  action: Action = each(
    :begin,
    :read("Row"),
    :write("Row"),
    :savepoint("S"),
    :rollback_to("S"),
    :release("S"),
    :commit,
    :rollback,
    :disconnect,
  )
  expect action_of(action.text()) == action
}

test "names and notes are kept exactly" (suffix: Text, remark: Text) {
  name = "Aa" + suffix.words().list().join("")
  action: Action =
    each(:read(name), :write(name), :savepoint(name), :rollback_to(name), :release(name))
  note = if action is :read(_) | :write(_) { remark.trim() } else { "" }
  statement = collect(["2027-01-06T09:00:00Z {name} {action.text()} {note}"])[0]
  expect statement.connection == name and statement.action == action and statement.note == note
}

test "accepts SQL's longer forms" {
  expect action_of("ROLLBACK TO SAVEPOINT s") == :rollback_to("s")
  expect action_of("Release Savepoint s") == :release("s")
}

test "says what's wrong with a line" {
  expect problem_with([0xff]) == :not_utf8
  expect problem_with("2027-01-06T09:00:00Z a") == :too_short
  expect problem_with("2027-02-30T09:00:00Z a commit") == :bad_time
  expect problem_with("2027-01-06T09:00:00Z a select 1") == :unknown_verb
  expect problem_with("2027-01-06T09:00:00Z a write") == :no_row
  expect problem_with("2027-01-06T09:00:00Z a rollback to") == :bad_savepoint
  expect problem_with("2027-01-06T09:00:00Z a savepoint s t") == :bad_savepoint
  expect problem_with("2027-01-06T09:00:00Z a rollback s") == :extra_words
}

test "no line is skipped unless it's blank or a comment" (start: Bool, rest: Text) {
  line = if start { "2027-01-06T09:00:00Z a {rest}" } else { rest }
  if problem_with(line) is none and not line.is_blank() and not line.trim().starts_with("#") {
    expect collect([line]).size == 1
  }
}

test "sorts by time, to the nanosecond, and keeps ties in order" {
  statements = collect([
    "2027-01-06T09:00:01.000000001Z a commit",
    "2027-01-06T09:00:01Z c commit",
    "2027-01-06T09:00:01Z b commit",
    "2027-01-06T10:00:00+01:00 d commit",
  ])
  expect statements.map(statement => statement.place.line) == [4, 2, 3, 1]
}

test "a leap second comes before the next day" {
  statements = collect([
    "2016-12-31T23:59:59.9Z a read x",
    "2016-12-31T23:59:60.5Z b write x",
    "2017-01-01T00:59:60.6+01:00 b commit",
    "2017-01-01T00:00:00.1Z a write x",
  ])
  expect statements.map(statement => statement.place.line) == [1, 2, 3, 4]
}

test "refuses a connection whose time goes back" {
  expect collect(["2027-01-06T09:00:01Z a begin", "2027-01-06T09:00:00Z a commit"]) fails BadLine {
    place: Place { file: 0, line: 2 },
    problem: :time_goes_back,
  }
}
