import ./helpers { statements_of }

fn groups(script: Str, mode: Mode = :implicit_begin) -> Text {
  transactions = group(statements_of(script), mode).transactions
  transactions.map(each_one => "{each_one.positions} {each_one.outcome.name}").join("; ")
}

test "untangles interleaved connections" {
  expect groups("a read x; b read x; a commit; b write x; a write y; b rollback")
    == "[0, 2] committed; [1, 3, 5] rolled_back; [4] open"
  expect groups("") == ""
}

test "a connection's name can be used again after it disconnects" {
  expect groups("a write x; a disconnect; a commit") == "[0, 1] disconnected; [2] committed"
}

test "an ending with nothing to end is a transaction of its own" {
  expect groups("a commit; a rollback; a disconnect", each(Mode.all))
    == "[0] committed; [1] rolled_back; [2] disconnected"
}

test "savepoints and a second begin don't end a transaction" {
  expect groups("a begin; a savepoint s; a rollback to s; a release s; a begin", each(Mode.all))
    == "[0, 1, 2, 3, 4] open"
}

test "with autocommit, only begin holds a transaction open" {
  expect groups("a write x; a begin; a write x; a rollback; a read x", :autocommit)
    == "[0] committed; [1, 2, 3] rolled_back; [4] committed"
}

test "with autocommit, no statement outside begin joins the next one" {
  statement = each("read x", "write x", "savepoint s", "release s")
  expect groups("a commit; a {statement}; a write y; a rollback", :autocommit)
    == "[0] committed; [1] committed; [2] committed; [3] rolled_back"
}

test "with autocommit, a rollback to a savepoint needs a transaction" {
  script = each(
    "a commit; a rollback to s; a write y; a rollback",
    "a savepoint s; a rollback to s",
    "a savepoint s; a rollback to s; a disconnect",
    "a savepoint s; a rollback to s; a begin; a commit",
    "b begin; a rollback to s; b commit",
  )
  expect groups(script, :autocommit) fails BadLine {
    place: log.Place { file: 0, line: 2 },
    problem: :no_transaction,
  }
}

test "with autocommit, a first commit or rollback takes its connection's earlier statements" {
  statement = each("read x", "write x", "savepoint s", "rollback to s", "release s")
  expect groups("a {statement}; b begin; a write y; a rollback; a write y; a commit", :autocommit)
    == "[0, 2, 3] rolled_back; [1] open; [4] committed; [5] committed"
  expect groups("a {statement}; a commit", :autocommit) == "[0, 1] committed"
}

test "with autocommit, a first disconnect or another connection's rollback takes nothing" {
  expect groups("a write x; a disconnect; a write x; a rollback", :autocommit)
    == "[0] committed; [1] disconnected; [2] committed; [3] rolled_back"
  expect groups("a write x; b rollback", :autocommit) == "[0] committed; [1] rolled_back"
}
