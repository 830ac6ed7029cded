// What the commits to one row set, going by the notes of their surviving writes.
import ./fields { Fields, Names, fields_of }
import ./grouping { Position }
import ./history { History }
import ./trail { Mention, Trail }
import ./versions { Version, Versions, is_no_newer, is_oldest_first, is_version }

// The value that the note at this position gives to a field.
pub spec fn value_at(history: History, position: Position, name: [u8]) -> [u8]? {
  opaque
  fields_of((try history.grouping.statements.get(position)).note)?.get(name)
}

// Whether this is a surviving write to `row` that has no fields.
pub spec fn is_blank(history: History, row: Str, version: Version) -> Bool {
  is_version(history, row, version) and fields_of(history.statement(version.write).note) is none
}

// Whether this is a surviving write to `row` that's blank, or names a field that isn't ignored.
pub spec fn is_unignored_write(
  history: History,
  ignored: Names,
  row: Str,
  version: Version,
) -> Bool {
  opaque
  is_version(history, row, version)
    and (is_blank(history, row, version) or any name: [u8] {
      value_at(history, version.write, name) is not none and not ignored.has(name)
    })
}

// Whether a surviving write to `row` gives the field this value.
pub spec fn gives(history: History, row: Str, name: [u8], mention: Mention) -> Bool {
  is_version(history, row, mention.version)
    and value_at(history, mention.version.write, name) == mention.value
}

// Whether it does, and is the last in its commit to name the field.
pub spec fn sets(history: History, row: Str, name: [u8], mention: Mention) -> Bool {
  opaque
  gives(history, row, name, mention) and every other: Version {
    if is_version(history, row, other) { not replaces(history, name, other, mention.version) }
  }
}

spec fn replaces(history: History, name: [u8], later: Version, earlier: Version) -> Bool {
  later.commit == earlier.commit
    and later.write > earlier.write
    and value_at(history, later.write, name) is not none
}

// Whether any commit to `row` in start..end is blank.
pub spec fn any_blank(history: History, row: Str, start: Int, end: Int) -> Bool {
  any blank: Version {
    is_blank(history, row, blank) and start <= blank.commit < end
  }
}

// Whether every commit after this mention's, and before `end`, that set the field set the same
// value.
pub spec fn lasts(history: History, row: Str, name: [u8], mention: Mention, end: Int) -> Bool {
  opaque
  every later: Mention {
    if sets(history, row, name, later) and mention.version.commit < later.version.commit < end {
      later.value == mention.value
    }
  }
}

// Whether the commits before `position` show that the field then had this value.
pub spec fn had(history: History, row: Str, name: [u8], value: [u8], position: Int) -> Bool {
  opaque
  any latest: Mention {
    sets(history, row, name, latest)
      and latest.value == value
      and latest.version.commit < position
      and lasts(history, row, name, latest, position)
      and not any_blank(history, row, latest.version.commit, position)
  }
}

pub type Commits {
  trails: Map<[u8], Trail>,         // By the field's name.
  blank_writes: List<Version>,      // Those without fields, oldest first.
  unignored_writes: List<Version>,  // All but those that name only ignored fields, oldest first.
}
  claim is_oldest_first(@blank_writes) and is_oldest_first(@unignored_writes)

spec fn has_mention(trails: Map<[u8], Trail>, name: [u8], mention: Mention) -> Bool {
  trails.get(name) is some(trail) and trail.mentions.has(mention)
}

// Whether it has all that the commits to `row` did, and nothing else.
pub spec fn Commits.are_to(self, history: History, ignored: Names, row: Str) -> Bool {
  (every version: Version {
    @blank_writes.has(version) == is_blank(history, row, version)
  })
    and (every version: Version {
      @unignored_writes.has(version) == is_unignored_write(history, ignored, row, version)
    })
    and every name: [u8], mention: Mention {
      has_mention(@trails, name, mention) == sets(history, row, name, mention)
    }
}

pub fn Commits.new(versions: Versions, ignored: Names, row: Str) -> Commits {
  from versions
  claim result.are_to(versions.history, ignored, row)

  history = versions.history
  writes = versions.committed_in(row, 0, history.grouping.statements.size)
  var trails = Map<[u8], Trail>()
  var blank_writes = List<Version>()
  var unignored_writes = List<Version>()
  for at, version in writes {
    invariant is_oldest_first(blank_writes) and is_oldest_first(unignored_writes)
    invariant every other: Version {
      unignored_writes.has(other)
        == (writes[..at].has(other) and is_unignored_write(history, ignored, row, other))
    }

    invariant every blank: Version {
      blank_writes.has(blank) == (writes[..at].has(blank) and is_blank(history, row, blank))
    }

    invariant every name: [u8], mention: Mention {
      has_mention(trails, name, mention)
        == (writes[..at].has(mention.version)
          and value_at(history, mention.version.write, name) == mention.value
          and every other in writes[..at] { not replaces(history, name, other, mention.version) })
    }

    noted = fields_of(history.statement(version.write).note)
    prove is_unignored_write(history, ignored, row, version) == not are_all_ignored(noted, ignored)
    if not are_all_ignored(noted, ignored) { unignored_writes.push(version) }
    match noted {
      some(fields) => add_mentions(version, fields, edit trails)
      none => blank_writes.push(version)
    }
  }

  prove every version: Version { writes.has(version) == is_version(history, row, version) }
  prove every name: [u8], mention: Mention {
    if has_mention(trails, name, mention) { sets(history, row, name, mention) }
  } by {
    prove gives(history, row, name, mention)
  }

  prove every name: [u8], mention: Mention {
    if sets(history, row, name, mention) { has_mention(trails, name, mention) }
  } by {
    prove gives(history, row, name, mention)
    prove every other in writes { not replaces(history, name, other, mention.version) }
  }

  Commits { trails, blank_writes, unignored_writes }
}

// A note without fields may have set anything, so it can't be ignored.
fn are_all_ignored(noted: Fields?, ignored: Names) -> Bool {
  claim result
    == (noted is some(fields)
      and every name: [u8] { fields.get(name) is none or ignored.has(name) })

  noted is some(fields) and fields.all((name, _) => ignored.has(name))
}

fn add_mentions(version: Version, fields: Fields, edit trails: Map<[u8], Trail>) {
  from fields
  proved require every _, trail in trails {
    every earlier in trail.mentions { earlier.version.commit <= version.commit }
  }

  claim every name: [u8], mention: Mention {
    has_mention(trails, name, mention)
      == if fields.has(name) and mention.version.commit == version.commit {
        mention.version == version and fields.get(name) == mention.value
      } else {
        has_mention(old trails, name, mention)
      }
  }

  for name, value in fields {
    invariant every _, trail in trails {
      every earlier in trail.mentions { earlier.version.commit <= version.commit }
    }

    invariant every other: [u8], mention: Mention {
      has_mention(trails, other, mention)
        == if fields.has(other)
            and not _rest.has(other)
            and mention.version.commit == version.commit {
              mention.version == version and fields.get(other) == mention.value
            } else {
              has_mention(old trails, other, mention)
            }
    }

    trails.get_or_insert(name, Trail.new()).add(Mention { version, value })
  }
}

// Some commit has to have set the field.
pub fn Commits.trail(self, name: [u8]) -> read Trail {
  from self
  claim every history: History, ignored: Names, row: Text, mention: Mention {
    if @are_to(history, ignored, row) {
      result.mentions.has(mention) == sets(history, row, name, mention)
    }
  }

  claim every history: History, ignored: Names, row: Text, mention: Mention, end: Int {
    if @are_to(history, ignored, row) {
      result.keeps(mention, end) == lasts(history, row, name, mention, end)
    }
  }

  @trails[name]
}

// The first write without fields in the first blank commit from `position` on.
pub fn Commits.first_blank_from(self, position: Int) -> Version? {
  claim if result is some(first) { @blank_writes.has(first) and position <= first.commit }
  claim every blank in @blank_writes {
    if position <= blank.commit { result is some(first) and is_no_newer(first, blank) }
  }

  @blank_writes.get(@blank_writes.partition_point(blank => blank.commit < position))
}

// Whether any commit in start..end is blank.
pub fn Commits.has_blank_in(self, start: Int, end: Int) -> Bool {
  claim result == any blank in @blank_writes { start <= blank.commit < end }

  @first_blank_from(start) is some(blank) and blank.commit < end
}

// Whether any commit in start..end is blank, or sets a field that isn't ignored.
pub fn Commits.has_unignored_write_in(self, start: Int, end: Int) -> Bool {
  claim result == any version in @unignored_writes { start <= version.commit < end }

  @unignored_writes.get(@unignored_writes.partition_point(version => version.commit < start))
      is some(first)
    and first.commit < end
}

// The field's value just before `position`. It's none if no commit had set it, or if a blank one
// may have done so last.
pub fn Commits.value_before(self, name: [u8], position: Int) -> [u8]? {
  from self
  claim every history: History, ignored: Names, row: Text, value: [u8] {
    if @are_to(history, ignored, row) {
      (result == value) == had(history, row, name, value, position)
    }
  }

  latest = try @trails.get(name)?.latest_before(position)
  if @has_blank_in(latest.version.commit, position) { none } else { latest.value }
}
