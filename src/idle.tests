import ./helpers { history_of, merge }

fn pauses(script: Str, limit: Duration) -> List<Pause> {
  find_long_pauses(history_of(script).grouping, limit)
}

test "a pause counts from exactly the limit" {
  expect pauses("a read x; wait 29; a commit", 30s) == [Pause { after: 0, until: 1, length: 30s }]
  expect pauses("a read x; wait 28; a commit", 30s) == []
}

test "an open transaction is idle until the log ends, and the longest pause is first" {
  expect pauses("a read x; wait 39; a write x; wait 49; b read x", 30s)
    == [Pause { after: 1, until: none, length: 50s }, Pause { after: 0, until: 1, length: 40s }]
}

test "a connection with nothing open isn't idle" {
  expect pauses("a read x; a {each("commit", "rollback", "disconnect")}; wait 99; a read x", 30s)
    == []
  expect pauses("", 0s) == []
}

test "a transaction that's long but busy isn't idle" {
  expect pauses("a read x; wait 20; a read x; wait 20; a read x; wait 20; a commit", 30s) == []
}

// The listed length of a pause between two times, which are given as seconds past a minute.
fn listed_length(from: Str, to: Str, limit: Duration) -> Duration? {
  text = "2027-01-06T09:00:{from}Z a read x\n2027-01-06T09:00:{to}Z a commit"
  find_long_pauses(grouping.group(merge([text.lines()]), :implicit_begin), limit).first()?.length
}

test "a pause is compared with the limit to the nanosecond" {
  expect listed_length("00.9", "30.1", 30s) is none
  expect listed_length("00.1", "00.6", 500ms) == 500ms
  expect listed_length("00.1", "00.6", 500001us) is none
  expect listed_length("00.000000999", "30.000000999", 30s) == 30s
  expect listed_length("00.000000999", "30.000000998", 30s) is none
  expect listed_length("00.000000999", "30.000001", 30s) == 30s
  expect listed_length("00.5", "00.5", 0s) == 0s
}
