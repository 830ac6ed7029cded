// The values that commits gave to one field of a row. Each question about them takes a binary
// search, since thousands of updates may have missed the same thousands of commits.
import ./versions { Version }

// A surviving write that names the field, and the value that it gives.
pub data Mention { version: Version, value: [u8] }

pub type Trail {
  pub readonly mentions: List<Mention> = [],  // Each commit's last, oldest first.
  run_starts: List<Size> = [],  // For each mention, the index where its run of equal values starts.
}

pub fn Trail.new() -> Trail { Trail {} }

// Mentions have to be added oldest first. One replaces an earlier one in the same commit.
pub fn Trail.add(edit self, mention: Mention) {
  from mention

  if @mentions.last()?.version.commit == mention.version.commit {
    _ = @mentions.pop()
    _ = @run_starts.pop()
  }

  at = @mentions.size
  is_repeat = at > 0 and @mentions[at - 1].value == mention.value
  @run_starts.push(if is_repeat { @run_starts[at - 1] } else { at })
  @mentions.push(mention)
}

fn Trail.count_before(self, position: Int) -> Size {
  @mentions.partition_point(mention => mention.version.commit < position)
}

pub fn Trail.latest_before(self, position: Int) -> Mention? {
  @mentions.get(@count_before(position) - 1)
}

// The value that the commits in start..end left, in the last of them that changed it. The first to
// set it counts as a change.
pub fn Trail.last_change_in(self, start: Int, end: Int) -> Mention? {
  first = @count_before(start)
  last = @count_before(end) - 1
  if last < first { return none }
  @mentions[max(first, @run_starts[last])]
}

// The first commit from `position` on that set a value other than the one before `position`.
pub fn Trail.first_change_from(self, position: Int) -> Mention? {
  next = @count_before(position)
  @mentions.get(@run_starts.partition_point(start => start < next))
}
