import ./helpers { history_of }

test "only surviving writes to the row set its fields, in the order of their commits" {
  versions = Versions(
    history_of(
      "a write x n=1 m=1; b write x n=2; b write y n=3; b commit; a savepoint s; a write x n=4 k=4;"
        + "a write x; a rollback to s; a commit; c write x n=5; c rollback; d write x n=6"
    )
  )
  commits = Commits(versions, Set(), "x")
  expect commits.trails.size == 2 and commits.first_blank_from(0) is none
  expect commits.trails["n"].mentions.map(mention => mention.value.utf8_lossy()) == ["2", "1"]
}

test "one write without fields makes its commit blank" {
  versions = Versions(history_of("a write x n=1; a write x by hand; a write x; a commit"))
  commits = Commits(versions, Set(), "x")
  expect commits.first_blank_from(3) == Version { commit: 3, write: 1 }
  expect commits.has_blank_in(3, 4)
  expect not commits.has_blank_in(0, 3) and not commits.has_blank_in(4, 9)
}
