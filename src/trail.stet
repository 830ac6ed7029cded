// The values that commits gave to one field of a row. Each question about them takes a binary
// search, since thousands of updates may have missed the same thousands of commits.
import ./versions { Version }

// A surviving write that names the field, and the value that it gives.
pub data Mention { version: Version, value: [u8] }

pub type Trail {
  pub readonly mentions: List<Mention> = [],  // Each commit's last, oldest first.
  run_starts: List<Size> = [],  // For each mention, the index where its run of equal values starts.
}
  claim @run_starts.size == @mentions.size
  claim every i in 0..@mentions.size {
    every j in 0..i {
      @mentions[j].version.commit < @mentions[i].version.commit and @run_starts[j] <= @run_starts[i]
    }
  }
  claim every i, start in @run_starts {
    start <= i
      and (start == 0 or @mentions[start - 1].value != @mentions[i].value)
      and every j in start..i { @mentions[j].value == @mentions[i].value }
  }

// Whether every commit after this mention's, and before `end`, left its value as it was.
pub spec fn Trail.keeps(self, mention: Mention, end: Int) -> Bool {
  every later in @mentions {
    if mention.version.commit < later.version.commit < end { later.value == mention.value }
  }
}

pub fn Trail.new() -> Trail {
  claim result.mentions.is_empty()

  Trail {}
}

// Mentions have to be added oldest first. One replaces an earlier one in the same commit.
pub fn Trail.add(edit self, mention: Mention) {
  from mention
  proved require every earlier in @mentions { earlier.version.commit <= mention.version.commit }
  claim every other: Mention {
    @mentions.has(other)
      == (other == mention
        or ((old @mentions).has(other) and other.version.commit != mention.version.commit))
  }

  if @mentions.last()?.version.commit == mention.version.commit {
    _ = @mentions.pop()
    _ = @run_starts.pop()
  }

  at = @mentions.size
  is_repeat = at > 0 and @mentions[at - 1].value == mention.value
  @run_starts.push(if is_repeat { @run_starts[at - 1] } else { at })
  @mentions.push(mention)
}

fn Trail.count_before(self, position: Int) -> Size {
  claim result <= @mentions.size
  claim every at, mention in @mentions { (at < result) == (mention.version.commit < position) }

  @mentions.partition_point(mention => mention.version.commit < position)
}

pub fn Trail.latest_before(self, position: Int) -> Mention? {
  claim if result is some(latest) { @mentions.has(latest) and latest.version.commit < position }
  claim every other in @mentions {
    if other.version.commit < position {
      result is some(latest) and other.version.commit <= latest.version.commit
    }
  }

  @mentions.get(@count_before(position) - 1)
}

// The value that the commits in start..end left, in the last of them that changed it. The first to
// set it counts as a change.
pub fn Trail.last_change_in(self, start: Int, end: Int) -> Mention? {
  claim (result is none) == every other in @mentions { not (start <= other.version.commit < end) }
  claim if result is some(change) {
    @mentions.has(change)
      and start <= change.version.commit < end
      and @keeps(change, end)
      and every other in @mentions {
        if start <= other.version.commit < change.version.commit { not @keeps(other, end) }
      }
  }

  first = @count_before(start)
  last = @count_before(end) - 1
  if last < first { return none }
  @mentions[max(first, @run_starts[last])]
}

// The first commit from `position` on that set a value other than the one before `position`.
pub fn Trail.first_change_from(self, position: Int) -> Mention? {
  claim if result is some(change) { @mentions.has(change) and position <= change.version.commit }
  claim every current in @mentions {
    if current.version.commit == position - 1 {
      match result {
        some(change) => change.value != current.value and @keeps(current, change.version.commit)
        none => every end: Int { @keeps(current, end) }
      }
    }
  }

  next = @count_before(position)
  @mentions.get(@run_starts.partition_point(start => start < next))
}
