// Each row's surviving writes, in the order that they were committed.
import ./grouping { Position }
import ./history { History }

pub data Version { commit: Position, write: Position }

// Whether `version` is a surviving write to `row`, with its transaction's commit.
pub spec fn is_version(history: History, row: Str, version: Version) -> Bool {
  history.survives(version.write)
    and history.statement(version.write).action is :write(written)
    and written == row
    and version.commit == history.transaction_of(version.write).last_position()
}

// Whether `a` was committed before `b`, or else along with it and written no later.
pub spec fn is_no_newer(a: Version, b: Version) -> Bool {
  a.commit < b.commit or (a.commit == b.commit and a.write <= b.write)
}

pub spec fn is_oldest_first(versions: [Version]) -> Bool {
  every i in 0..versions.size {
    every j in 0..i { is_no_newer(versions[j], versions[i]) }
  }
}

pub type Versions { pub readonly history: History, by_row: Map<Text, List<Version>> }
  claim every row: Text, version: Version {
    (@by_row.get(row) is some(versions) and versions.has(version))
      == is_version(@history, row, version)
  }
  claim every _, versions in @by_row { is_oldest_first(versions) }

pub fn Versions.new(take history: History) -> Versions {
  claim identical(result.history, old history)

  var by_row = Map<Text, List<Version>>()
  for write, statement in history.grouping.statements {
    invariant every row: Text, version: Version {
      (by_row.get(row) is some(versions) and versions.has(version))
        == (is_version(history, row, version) and version.write < write)
    }

    if statement.action is :write(row) and history.fate(write) is :committed(commit) {
      by_row.get_or_insert(row, []).push(Version { commit, write })
    }
  }

  for _, edit versions in by_row { versions.sort_by(version => (version.commit, version.write)) }
  Versions { history, by_row }
}

// The versions of `row` whose commit is in start..end, oldest first.
pub fn Versions.committed_in(self, row: Str, start: Int, end: Int) -> [Version] {
  require start <= end
  claim every version: Version {
    result.has(version) == (is_version(@history, row, version) and start <= version.commit < end)
  }

  claim is_oldest_first(result)

  versions = @by_row.get(row) else return []
  first = versions.partition_point(version => version.commit < start)
  versions[first..versions.partition_point(version => version.commit < end)]
}

// What other transactions could see of `row`, just before `position`.
pub fn Versions.latest_before(self, row: Str, position: Int) -> Version? {
  require position >= 0
  claim if result is some(latest) {
    is_version(@history, row, latest) and latest.commit < position
  }

  claim every version: Version {
    if is_version(@history, row, version) and version.commit < position {
      result is some(latest) and is_no_newer(version, latest)
    }
  }

  @committed_in(row, 0, position).last()
}
