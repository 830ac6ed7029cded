// What the commits to one row set, going by the notes of their surviving writes.
import ./fields { fields_of }
import ./trail { Mention, Trail }
import ./versions { Version, Versions }

pub type Commits {
  pub readonly trails: Map<[u8], Trail>,  // By the field's name.
  blanks: List<Version>,                  // The writes without fields, oldest first.
}

pub fn Commits.new(versions: Versions, row: Str) -> Commits {
  from versions

  history = versions.history
  var trails = Map<[u8], Trail>(), blanks = List<Version>()
  for version in versions.committed_in(row, 0, history.grouping.statements.size) {
    fields = fields_of(history.statement(version.write).note)
    if fields.is_empty() { blanks.push(version) }
    for name, value in fields {
      trails.get_or_insert(name, Trail.new()).add(Mention { version, value })
    }
  }

  Commits { trails, blanks }
}

// The first write without fields in the first blank commit from `position` on.
pub fn Commits.first_blank_from(self, position: Int) -> Version? {
  @blanks.get(@blanks.partition_point(blank => blank.commit < position))
}

// Whether any commit in start..end is blank.
pub fn Commits.has_blank_in(self, start: Int, end: Int) -> Bool {
  @first_blank_from(start) is some(blank) and blank.commit < end
}

// The field's value just before `position`. It's none if no commit had set it, or if a blank one
// may have done so last.
pub fn Commits.value_before(self, name: [u8], position: Int) -> [u8]? {
  from self

  latest = try @trails.get(name)?.latest_before(position)
  if @has_blank_in(latest.version.commit, position) { none } else { latest.value }
}
