import time
import ./grouping
import ./history { History }
import ./log
import ./reads { Reads }
import ./versions { Versions }

// Turns a script such as "a read x; b commit" into a log. Line 1 is at 09:00:01, line 2 at 09:00:02
// and so on, so that an expected report's times match its places. A step that starts with # is a
// comment, and one such as "wait 60" adds that many seconds, and no line.
pub fn log_text(script: Str) -> Text {
  var text = "", now = time.parse("2027-01-06T09:00:01Z") else panic("a valid time")
  for step in script.split(';') {
    if step.trim().strip_prefix("wait ") is some(seconds) {
      now += (seconds.to_int() else panic("a number of seconds")) * 1s
    } else if not step.is_blank() {
      if not step.trim().starts_with("#") { text.add("{now} ") }
      text.add("{step.trim()}\n")
      now += 1s
    }
  }

  text
}

pub fn statements_of(script: Str) -> List<log.Statement> { merge([log_text(script).lines()]) }

// Each log is given as its lines.
pub fn merge(logs: [List<Str>]) -> List<log.Statement> {
  var collector = log.Collector.new()
  for file, lines in logs {
    for index, line in lines {
      collector.add_line(line, log.Place { file, line: index + 1 }, has_line_end: true)
    }
  }

  collector.into_statements()
}

pub fn history_of(script: Str, mode: grouping.Mode = :implicit_begin) -> History {
  History(grouping.group(statements_of(script), mode))
}

pub fn reads_of(script: Str) -> Reads { Reads(Versions(history_of(script))) }
