import ./helpers { statements_of }

// The script's statements are all on one connection.
fn replayed(script: Str) -> Replay {
  statements = statements_of(script.split(';').map(step => "a {step}").join(";"))
  replay(statements, List.filled_by(statements.size, position => Position(position)))
}

// Pairs of a write and the rollback that undid it.
fn undone(script: Str) -> List<(Int, Int)> {
  replayed(script).undone_by.map((write, rollback) => (Int(write), Int(rollback))).sorted()
}

test "a rollback undoes only the writes since its savepoint" {
  expect undone("write x; savepoint s; write x; write y; rollback to s; write z")
    == [(2, 4), (3, 4)]
}

test "a savepoint can be rolled back to twice" {
  expect undone("write x; savepoint s; write x; rollback to s; write x; rollback to s")
    == [(2, 3), (4, 5)]
}

test "releasing undoes nothing, but an outer rollback still does" {
  expect undone("savepoint s; write x; release s") == []
  expect undone("savepoint s; savepoint t; write x; release t; rollback to s") == [(2, 4)]
}

test "a name means its latest savepoint, until that's gone" {
  expect undone("savepoint s; write x; savepoint s; write y; rollback to s") == [(3, 4)]
  expect undone("savepoint s; write x; savepoint s; release s; rollback to s") == [(1, 4)]
  expect undone("savepoint s; write x; savepoint t; savepoint s; rollback to t; rollback to s")
    == [(1, 5)]
}

test "a name ignores ASCII case, and no other" {
  expect undone("savepoint s; write x; savepoint S; write y; rollback to s") == [(3, 4)]
  expect undone("savepoint s; write x; savepoint s; release S; rollback to S") == [(1, 4)]
  expect replayed("savepoint É; release é").unknown_savepoints == [1]
}

test "an unknown savepoint is older than the log" {
  expect undone("write x; savepoint s; write y; rollback to t") == [(0, 3), (2, 3)]
  expect replayed("savepoint s; rollback to t; release s").unknown_savepoints == [1, 2]
  expect replayed("savepoint s; savepoint t; release s; rollback to t").unknown_savepoints == [3]
}
