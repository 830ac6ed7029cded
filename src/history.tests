import ./helpers { history_of }

test "a write's fate follows its transaction's" {
  expect history_of("a write x; b commit; a commit").fate(0) == :committed(2)
  expect history_of("a write x; a rollback; a commit").fate(0) == :undone(1)
  expect history_of("a write x; a disconnect; a commit").fate(0) == :undone(1)
  expect history_of("a write x; b commit").fate(0) == :pending
  expect history_of("a write x; a rollback", :autocommit).fate(0) == :undone(1)
  expect history_of("a commit; a write x; a rollback", :autocommit).fate(1) == :committed(1)
}

test "a commit doesn't bring back a write that was undone" {
  history = history_of("a write x; a savepoint s; a write x; b write y; a rollback to s; a commit")
  expect history.fate(0) == :committed(5) and history.fate(2) == :undone(4)
  expect history.fate(3) == :pending
}

test "a savepoint belongs to its own transaction" {
  history = history_of("a savepoint s; a commit; b savepoint s; a rollback to s")
  expect history.unknown_savepoints == [3]
}
