import ./helpers { reads_of }

// What the script's last statement, a read of x, saw.
fn last_read_saw(script: Str) -> Source {
  reads = reads_of(script)
  reads.source(reads.versions.history.grouping.statements.size - 1, "x")
}

test "a read sees the latest commit, even one made since its transaction began" {
  expect last_read_saw("a write x; a commit; c read x; b write x; b commit; c read x")
    == :committed(Version { commit: 4, write: 3 })
}

test "a read never sees another's uncommitted write" {
  expect last_read_saw("a write x; b read x") == :before_log
  expect last_read_saw("a write x; a rollback; a read x") == :before_log
}

test "a read sees its own write until that's undone" {
  start = "b write x; b commit; a savepoint s; a write x; a savepoint t; a write x"
  expect last_read_saw("{start}; a read x") == :own(5)
  expect last_read_saw("{start}; a rollback to t; a read x") == :own(3)
  expect last_read_saw("{start}; a rollback to s; a read x")
    == :committed(Version { commit: 1, write: 0 })
}

test "a later rollback doesn't change what a read saw" {
  reads = reads_of("a savepoint s; a write x; a read x; a rollback to s")
  expect reads.source(2, "x") == :own(1)
}
