import ./helpers { history_of }

fn pauses(script: Str, limit: Duration) -> List<Pause> {
  find_long_pauses(history_of(script).grouping, limit)
}

test "a pause counts from exactly the limit" {
  expect pauses("a read x; wait 29; a commit", 30s) == [Pause { after: 0, until: 1, length: 30s }]
  expect pauses("a read x; wait 28; a commit", 30s) == []
}

test "an open transaction is idle until the log ends, and the longest pause is first" {
  expect pauses("a read x; wait 39; a write x; wait 49; b read x", 30s)
    == [Pause { after: 1, until: none, length: 50s }, Pause { after: 0, until: 1, length: 40s }]
}

test "a connection with nothing open isn't idle" {
  expect pauses("a read x; a {each("commit", "rollback", "disconnect")}; wait 99; a read x", 30s)
    == []
  expect pauses("", 0s) == []
}

test "a transaction that's long but busy isn't idle" {
  expect pauses("a read x; wait 20; a read x; wait 20; a read x; wait 20; a commit", 30s) == []
}
