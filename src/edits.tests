import ./helpers { reads_of }
import ./updates { find_lost_updates, find_updates }

fn shown(mention: Mention) -> Text { "{mention.value.utf8_lossy()}@{mention.version.write}" }

// The findings, with each entry as "NAME KIND WAS LOST@POSITION WROTE@POSITION SEQUEL".
fn found(script: Str, ignoring: Str = "") -> Text {
  reads = reads_of(script)
  lost_updates = find_lost_updates(reads, find_updates(reads))
  ignored: Names = Set.of(ignoring.words().map(name => copy name.bytes))
  find_lost_edits(reads, ignored, lost_updates)
    .map(finding => {
      var parts = finding.entries.map(entry => describe(entry))
      if finding.may_have_lost_more { parts.push("unsure") }
      if parts.is_empty() { "no edit" } else { parts.join(", ") }
    })
    .join("; ")
}

fn describe(entry: Entry) -> Text {
  was = entry.was?.utf8_lossy() else "?"
  values = "{was} {shown(entry.lost)} {shown(entry.wrote)}"
  "{entry.name.utf8_lossy()} {entry.kind.name} {values} {describe_sequel(entry.sequel)}"
}

fn describe_sequel(sequel: Sequel) -> Text {
  ending: Text = match sequel.ending {
    :unchanged => "unchanged"
    :changed(write) => "changed@{write}"
    :unknown_from(write) => "unknown@{write}"
  }

  if sequel.restored_at is some(write) { "restored@{write} {ending}" } else { ending }
}

fn race(seen: Str, theirs: Str, ours: Str) -> Text {
  "a read x {seen}; b write x {theirs}; b commit; a write x {ours}; a commit"
}

test "an entry's kind depends on which values are equal" {
  expect found(race("n=1", "n=2", "n=1")) == "n put_back 1 2@1 1@3 unchanged"
  expect found(race("n=1", "n=2", "n=3")) == "n clash 1 2@1 3@3 unchanged"
  expect found(race("n=10", "n=9", "n=9")) == "n clash 10 9@1 9@3 unchanged"
  expect found(race("", "n=2", "n=3")) == "n was_unknown ? 2@1 3@3 unchanged"
}

test "no edit is lost if the missed commits changed nothing that the update set" {
  expect found(race("n=1", "n=1", "n=2")) == "no edit"
  expect found(race("", "m=1", "n=2")) == "no edit"
  expect found(race("n=1", "n=2; b commit; b write x n=1", "n=3")) == "no edit"
}

test "it's unsure if the notes don't show that" {
  expect found(race("", "n=2", "n=2")) == "unsure"
  expect found(race("n=1", "n=2; b write x", "n=1")) == "unsure"
  expect found(race("n=1", "n=2", "n=1; a write x")) == "unsure"
  expect found(race("n=1", "n=1", "n=2; c write x n=3; c commit")) == "unsure"
}

test "an earlier commit gives what the read's note doesn't" {
  start = "c write x n=1; c commit"
  expect found("{start}; {race("m=5", "n=2", "n=1")}") == "n put_back 1 2@3 1@5 unchanged"
  expect found("{start}; {race("n=7", "n=2", "n=1")}") == "n clash 7 2@3 1@5 unchanged"
  expect found("c write x; {start}; {race("", "n=2", "n=1")}")
    == "n was_unknown ? 2@4 1@6 unchanged"
}

test "a read of the transaction's own write gives no value" {
  start = "c write x n=1; c commit; a savepoint s; a write x n=7"
  expect found("{start}; {race("n=7; a rollback to s", "n=2", "n=1")}")
    == "n put_back 1 2@6 1@8 unchanged"
}

test "the first later commit that may have changed the field is named" {
  (later, sequel) = each(
    ("n=1 m=2; c commit", "unchanged"),
    ("n=2; c rollback", "unchanged"),
    ("n=1; c commit; c write x n=2; c commit; c write x; c commit", "restored@7 unknown@9"),
    ("n=3; c commit; c write x n=2; c commit", "changed@5"),
    ("n=2; c write x; c write x; c commit", "unknown@6"),
  )
  expect found("{race("n=1", "n=2", "n=1")}; c write x {later}") == "n put_back 1 2@1 1@3 {sequel}"
}

test "after a restoring commit, the next that may have changed the field ends the entry" {
  (later, then) = each(
    ("n=2 m=3; c commit", "unchanged"),
    ("n=1; c rollback", "unchanged"),
    ("n=1; c write x n=2; c commit", "unchanged"),
    ("n=1; c commit", "changed@7"),
    ("n=2; c commit; c write x n=3; c commit; c write x n=2; c commit", "changed@9"),
    ("n=1; c write x; c write x; c commit", "unknown@8"),
  )
  expect found("{race("n=1", "n=2", "n=1")}; c write x n=2; c commit; c write x {later}")
    == "n put_back 1 2@1 1@3 restored@5 {then}"
}

test "entries are in the byte order of their names" {
  expect found(race("", "é=1 b=1 ab=1 a=1 B=1", "b=2 é=2 a=2 B=2 ab=2"))
      .split(',')
      .map(entry => "{entry.trim().cut(' ').0}")
    == ["B", "a", "ab", "b", "é"]
}

test "an ignored field gets no entry, and the others keep theirs" {
  script = race(each("n=1 t=1", "n=1 t=3", "n=1"), "n=2 t=2", "n=1 t=3")
  expect found(script, ignoring: "t") == "n put_back 1 2@1 1@3 unchanged"
  expect found(script, ignoring: "t n") == "no edit"
  expect found(script, ignoring: "T tt") == found(script)
}

test "an ignored field whose old value is unknown leaves no doubt" {
  expect found(race("", "t=2", "t=2"), ignoring: "t") == "no edit"
}

test "ignoring an update's only entries doesn't clear the doubt about another field" {
  expect found(race("t=1", "n=2 t=2", "n=2 t=3"), ignoring: "t") == "unsure"
  expect found(race("n=1 t=1", "t=2", "n=1 t=3; c write x n=3; c commit"), ignoring: "t")
    == "unsure"
}

test "an overlap leaves doubt, unless each of its writes names only ignored fields" {
  (overlap, finding) = each(
    ("t=4", "no edit"),
    ("t=4; c commit; c write x t=5", "no edit"),
    ("n=3; c rollback; c write x t=5", "no edit"),
    ("t=4 n=3", "unsure"),
    ("m=3", "unsure"),
    ("n=3; c commit; c write x t=5", "unsure"),
    ("t=4; c commit; c write x n=3", "unsure"),
    ("by hand; c write x t=5", "unsure"),
  )
  script = race("n=1 t=1", each("t=1", "t=2"), "n=1 t=3; c write x {overlap}; c commit")
  expect found(script, ignoring: "t") == finding
}

test "an update with entries is unsure too, unless the overlap names only ignored fields" {
  (overlap, ending) =
    each(("t=4", ""), ("t=4 n=3", ", unsure"), ("m=3", ", unsure"), ("", ", unsure"))
  script = race("n=1 t=1", "n=2", "n=1 t=3; c write x {overlap}; c commit")
  expect found(script, ignoring: "t") == "n put_back 1 2@1 1@3 unchanged{ending}"
}
