import ./helpers { reads_of }

// For each lost update, the positions of its read, the writes that it overwrote, and its write.
fn lost(script: Str) -> Text {
  reads = reads_of(script)
  find_lost_updates(reads, find_updates(reads))
    .map(update => {
      overwritten = overwritten_by(reads, update).map(version => version.write)
      "{update.reading} {overwritten} {update.version.write}"
    })
    .join("; ")
}

test "a commit between a read and a write is lost" {
  expect lost("a read x; b write x; b commit; a write x; a commit") == "0 [1] 3"
  expect lost("b write x; a read x; b commit; a write x; a commit") == "1 [0] 3"
}

test "a commit at any other time, or to another row, isn't" {
  expect lost("b write x; b commit; a read x; a write x; a commit") == ""
  expect lost("a read x; b write x; a write x; b commit; a commit") == ""
  expect lost("a read x; b write y; b commit; a write x; a write y; a commit") == ""
}

test "rows and connections are compared exactly" {
  expect lost("a read x; b write X; b commit; a write x; a commit") == ""
  expect lost("a read x; A write x; A commit; a write x; a commit") == "0 [1] 3"
}

test "both writes have to survive" {
  undoing = each("rollback", "disconnect", "rollback to s")
  expect lost("a read x; b savepoint s; b write x; b {undoing}; b commit; a write x; a commit")
    == ""
  expect lost("a read x; b write x; b commit; a savepoint s; a write x; a {undoing}; a commit")
    == ""
  expect lost("a read x; b write x; b commit; a write x") == ""
}

test "reading the row again saves the update" {
  expect lost("a read x; b write x; b commit; a read x; a write x; a commit") == ""
}

test "reading one's own write doesn't" {
  start = "a read x; b write x; b commit; a savepoint s; a write x; a read x"
  expect lost("{start}; a write x; a commit") == "0 [1] 6"
  expect lost("{start}; a rollback to s; a write x; a commit") == "0 [1] 7"
  expect lost("{start}; a rollback to s; a read x; a write x; a commit") == ""
}

test "a first read can go stale even if it saw the transaction's own write" {
  rest = "b write x; b commit; a write x; a commit"
  expect lost("a savepoint s; a write x; a read x; a rollback to s; {rest}") == "2 [4] 6"
  expect lost("a write x; a read x; {rest}") == "1 [2] 4"
  expect lost("a write x; a read x; b write x; b commit; a read x; a write x; a commit")
    == "1 [2] 5"

  // Here the commit isn't between a read and a write.
  expect lost("a write x; b write x; b commit; a read x; a write x; a commit") == ""
}

test "a rollback to a savepoint doesn't make the application forget a read" {
  expect lost("a savepoint s; a read x; a rollback to s; b write x; b commit; a write x; a commit")
    == "1 [3] 5"
}

test "one update can overwrite several commits" {
  expect lost("a read x; b read x; c write x; c commit; b write x; b commit; a write x; a commit")
    == "1 [2] 4; 0 [2, 4] 6"
}
