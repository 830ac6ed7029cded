// Picks the statements that a lost update's timeline shows, and the column for each.
import ./analysis { Analysis }
import ./grouping { Position }
import ./timeline { Side }
import ./updates { Update, is_lost_to, is_update }
import ./versions { Version }

// Why a statement is shown.
pub type Role = reading | stale_write | overwritten_write | commit

pub data Pick { side: Side, role: Role }

// The update that ended with this write, unless the write wasn't based on a read.
fn update_of(analysis: Analysis, write: Position) -> read Update? {
  claim if result is some(update) {
    analysis.updates.has(update) and update.version.write == write
  }

  claim every update in analysis.updates {
    if update.version.write == write { result is some(same) and same == update }
  }

  found = try analysis.updates.get(
    analysis.updates.partition_point(update => update.version.write < write)
  )
  if found.version.write == write { found } else { none }
}

// The statements of an update and of a write that it overwrote, by position.
pub fn pick_statements(analysis: Analysis, update: Update, theirs: Version) -> Map<Position, Pick> {
  spec history = analysis.reads.versions.history
  proved require is_update(history, update) and is_lost_to(history, theirs, update)

  // These are all there: each side's write, its commit, and the read of an update.
  claim result.has(update.reading)
  claim result.has(update.version.write) and result.has(update.version.commit)
  claim result.has(theirs.write) and result.has(theirs.commit)
  claim every other in analysis.updates {
    if other.version == theirs { result.has(other.reading) }
  }

  // Each is in its own transaction's column.
  claim every position, pick in result {
    write = if pick.side is :left { update.version.write } else { theirs.write }
    history.grouping.owners.get(position) == history.grouping.owners[write]
  }

  ours = update.version

  // Settling who owns each statement first keeps the proof about columns quick.
  spec owners = history.grouping.owners
  prove owners.get(ours.commit) == owners[ours.write]
    and owners.get(update.reading) == owners[ours.write]
  prove owners.get(theirs.commit) == owners[theirs.write]
  prove every other in analysis.updates { owners.get(other.reading) == owners[other.version.write] }

  var picks = Map<Position, Pick>()
  picks[update.reading] = Pick { side: :left, role: :reading }
  if update_of(analysis, theirs.write) is some(their_update) {
    picks[their_update.reading] = Pick { side: :right, role: :reading }
  }

  // An autocommitted write is its own commit, so it replaces that pick.
  picks[theirs.commit] = Pick { side: :right, role: :commit }
  picks[theirs.write] = Pick { side: :right, role: :overwritten_write }
  picks[ours.write] = Pick { side: :left, role: :stale_write }
  picks[ours.commit] = Pick { side: :left, role: :commit }
  picks
}
