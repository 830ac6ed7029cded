// README.md's rules for lost edits, which the code in edits.stet is proved to follow.
part of edits

spec fn is_wrote(history: History, update: Update, name: [u8], wrote: Mention) -> Bool {
  sets(history, update.row, name, wrote) and wrote.version.commit == update.version.commit
}

// Whether a commit that the update missed set the field, and the later ones left it so.
spec fn is_left(history: History, update: Update, name: [u8], left: Mention) -> Bool {
  sets(history, update.row, name, left)
    and update.reading < left.version.commit < update.version.write
    and lasts(history, update.row, name, left, update.version.write)
}

// What the stale read's note says of the field, unless that read saw its own write.
spec fn value_read(history: History, update: Update, name: [u8]) -> [u8]? {
  opaque
  saw_own = any own: Position { stands_at(history, own, update.reading) }
  if saw_own { none } else { value_at(history, update.reading, name) }
}

spec fn is_was(history: History, update: Update, name: [u8], was: [u8]) -> Bool {
  match value_read(history, update, name) {
    some(noted) => was == noted
    none => had(history, update.row, name, was, update.reading)
  }
}

// Whether `change` is the first commit after `held` to change the field, and none up to it is
// blank.
spec fn is_next_change(
  history: History,
  row: Str,
  name: [u8],
  held: Mention,
  change: Mention,
) -> Bool {
  after = held.version.commit + 1
  sets(history, row, name, change)
    and after <= change.version.commit
    and change.value != held.value
    and lasts(history, row, name, held, change.version.commit)
    and not any_blank(history, row, after, change.version.commit + 1)
}

// Whether `ending` names the first commit after `held` that was blank or changed the field, if any
// did.
spec fn is_ending(history: History, row: Str, name: [u8], held: Mention, ending: Ending) -> Bool {
  opaque
  after = held.version.commit + 1
  end = history.grouping.statements.size
  match ending {
    :unchanged => lasts(history, row, name, held, end) and not any_blank(history, row, after, end)
    :changed(write) => any change: Mention {
      is_next_change(history, row, name, held, change) and change.version.write == write
    }
    :unknown_from(write) => any first: Version {
      is_blank(history, row, first)
        and first.write == write
        and after <= first.commit
        and lasts(history, row, name, held, first.commit)
        and every blank: Version {
          if is_blank(history, row, blank) and after <= blank.commit { is_no_newer(first, blank) }
        }
    }
  }
}

// Whether `repair` is the next change after `wrote`, and gives the field its lost value back.
spec fn is_repair(
  history: History,
  row: Str,
  name: [u8],
  lost: Mention,
  wrote: Mention,
  repair: Mention,
) -> Bool {
  is_next_change(history, row, name, wrote, repair) and repair.value == lost.value
}

// Whether `sequel` names the repair if there was one, and then what came next.
spec fn is_sequel(
  history: History,
  row: Str,
  name: [u8],
  lost: Mention,
  wrote: Mention,
  sequel: Sequel,
) -> Bool {
  opaque
  match sequel.restored_at {
    some(write) => any repair: Mention {
      is_repair(history, row, name, lost, wrote, repair)
        and repair.version.write == write
        and is_ending(history, row, name, repair, sequel.ending)
    }
    none => is_ending(history, row, name, wrote, sequel.ending)
      and every change: Mention { not is_repair(history, row, name, lost, wrote, change) }
  }
}

spec fn is_entry(history: History, update: Update, entry: Entry) -> Bool {
  opaque
  Entry { name, kind, was, lost, wrote, sequel } = entry
  is_wrote(history, update, name, wrote)
    and is_left(history, update, name, lost)
    and (every other: Mention {
      if is_left(history, update, name, other) { lost.version.commit <= other.version.commit }
    })
    and (every value: [u8] { (was == value) == is_was(history, update, name, value) })
    and is_sequel(history, update.row, name, lost, wrote, sequel)
    and match kind {
      :put_back => was == wrote.value and was != lost.value
      :clash => was is some(known) and known != wrote.value and known != lost.value
      :was_unknown => was is none and lost.value != wrote.value
    }
}

// Whether the update's own commit, or one that it missed, is blank.
spec fn meets_a_blank(history: History, update: Update) -> Bool {
  any_blank(history, update.row, update.reading + 1, update.version.write)
    or any_blank(history, update.row, update.version.commit, update.version.commit + 1)
}

// Whether a write overlaps the update, other than one that names only ignored fields.
spec fn is_overlapped(history: History, ignored: Names, update: Update) -> Bool {
  any other: Version {
    overlaps(history, other, update) and is_unignored_write(history, ignored, update.row, other)
  }
}

// Whether the missed commits left the field as it was, or the update didn't set it.
spec fn is_unharmed(history: History, update: Update, name: [u8]) -> Bool {
  opaque
  every lost: Mention, wrote: Mention {
    if is_left(history, update, name, lost) and is_wrote(history, update, name, wrote) {
      is_was(history, update, name, lost.value)
    }
  }
}

// Whether `lost` differs from `was`, or if that's unknown, from `wrote`.
spec fn needs_entry(history: History, update: Update, name: [u8]) -> Bool {
  opaque
  any lost: Mention, wrote: Mention {
    is_left(history, update, name, lost)
      and is_wrote(history, update, name, wrote)
      and not is_was(history, update, name, lost.value)
      and (lost.value != wrote.value or any was: [u8] { is_was(history, update, name, was) })
  }
}

// Whether this is what the notes show about the update, in the fields that aren't ignored.
pub spec fn is_finding(history: History, ignored: Names, update: Update, finding: Finding) -> Bool {
  opaque
  Finding { entries, may_have_lost_more } = finding
  if meets_a_blank(history, update) { return entries.is_empty() and may_have_lost_more }

  are_unharmed = every name: [u8] { ignored.has(name) or is_unharmed(history, update, name) }
  may_have_lost_more
      == (is_overlapped(history, ignored, update) or (entries.is_empty() and not are_unharmed))
    and (every entry in entries {
      not ignored.has(entry.name) and is_entry(history, update, entry)
    })
    and every name: [u8] {
      if not ignored.has(name) and needs_entry(history, update, name) {
        any entry in entries { entry.name == name }
      }
    }
}
