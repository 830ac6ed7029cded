// Each letter is a value, committed at its index. A dot is a commit that doesn't set the field.
fn trail_of(values: Str) -> Trail {
  var trail = Trail.new()
  for at, letter in values.bytes {
    version = Version { commit: at, write: at }
    if letter != '.' {
      trail.add(Mention { version, value: values.bytes[at..at + 1] })
    }
  }

  trail
}

test "finds the latest value before a position" {
  trail = trail_of(".a.ab")
  expect trail.latest_before(1) is none
  expect trail.latest_before(3)?.version.commit == 1
  expect trail.latest_before(4)?.version.commit == 3
}

test "places a value in the last commit that changed it" {
  trail = trail_of("aab.aa.a")
  expect trail.last_change_in(0, 8)?.version.commit == 4
  expect trail.last_change_in(0, 4)?.version.commit == 2
  expect trail.last_change_in(1, 2)?.version.commit == 1
  expect trail.last_change_in(6, 7) is none
}

test "the next change skips commits that set the same value" {
  trail = trail_of("aa.abb")
  expect trail.first_change_from(1)?.version.commit == 4
  expect trail.first_change_from(5) is none
}

test "only a commit's last mention counts" {
  var trail = trail_of("a")
  trail.add(Mention { version: Version { commit: 3, write: 1 }, value: "b" })
  trail.add(Mention { version: Version { commit: 3, write: 2 }, value: "a" })
  expect trail.latest_before(4)?.version.write == 2
  expect trail.first_change_from(1) is none
}
