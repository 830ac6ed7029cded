import ./helpers { history_of }

test "versions are in the order of their commits, and not of their writes" {
  versions = Versions(history_of("a write x; b write x; b write x; b commit; a commit"))
  expect versions.committed_in("x", 0, 5).map(version => Int(version.write)) == [1, 2, 0]
  expect versions.committed_in("x", 4, 5).size == 1 and versions.committed_in("y", 0, 5).is_empty()
  expect versions.latest_before("x", 3) is none
  expect versions.latest_before("x", 4) == Version { commit: 3, write: 2 }
  expect versions.latest_before("x", 5) == Version { commit: 4, write: 0 }
}

test "a write that didn't survive isn't a version" {
  ending = each("a rollback", "a disconnect", "a rollback to s; a commit", "b commit")
  versions = Versions(history_of("a savepoint s; a write x; {ending}"))
  expect versions.latest_before("x", 9) is none
}
