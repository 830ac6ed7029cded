// Gathers all that there is to report about the logs.
import ./edits { Finding, find_lost_edits, is_finding }
import ./fields { Names }
import ./idle { Pause, find_long_pauses, is_long_pause }
import ./precision { decimals_for, is_fewest_exact }
import ./reads { Reads }
import ./updates {
  Update, find_lost_updates, find_updates, is_in_write_order, is_lost_to, is_update,
}
import ./versions { Version }
import ./warnings { Warning, find_warnings }

// How to compare the fields in notes.
pub data FieldOptions { ignored: Names }

// It borrows `reads`, because a lost edit's name and values are slices of the notes there.
pub type Analysis {
  pub readonly reads: read Reads,
  pub readonly idle_limit: Duration,
  pub readonly field_options: FieldOptions?,  // It's none if fields aren't compared.
  pub readonly updates: List<Update>,
  pub readonly lost_updates: List<Update>,
  pub readonly lost_edits: List<Finding>,  // One for each lost update, if fields are compared.
  pub readonly long_pauses: List<Pause>,
  pub readonly warnings: List<Warning>,
  pub readonly time_decimals: Int,
}
  // It has all that there is to find in its log, and nothing else.
  claim every update: Update {
    @updates.has(update) == is_update(@reads.versions.history, update)
  }
  claim every update: Update {
    @lost_updates.has(update)
      == (@updates.has(update)
        and any other: Version { is_lost_to(@reads.versions.history, other, update) })
  }
  claim if @field_options is some(options) {
    @lost_edits.size == @lost_updates.size and every at, update in @lost_updates {
      is_finding(@reads.versions.history, options.ignored, update, @lost_edits[at])
    }
  }
  claim every pause: Pause {
    @long_pauses.has(pause) == is_long_pause(@reads.versions.history.grouping, @idle_limit, pause)
  }
  claim is_in_write_order(@updates) and is_in_write_order(@lost_updates)
  claim is_fewest_exact(@reads.versions.history.grouping.statements, @time_decimals)

pub fn Analysis.new(
  reads: Reads,
  idle_limit: Duration,
  take field_options: FieldOptions?,
) -> Analysis {
  from reads
  claim identical(result.reads, reads) and result.idle_limit == idle_limit

  grouping = reads.versions.history.grouping
  updates = find_updates(reads)
  lost_updates = find_lost_updates(reads, updates)
  lost_edits = match field_options {
    some(options) => find_lost_edits(reads, options.ignored, lost_updates)
    none => List<Finding>()
  }

  long_pauses = find_long_pauses(grouping, idle_limit)
  warnings = find_warnings(reads, updates)
  time_decimals = decimals_for(grouping.statements)
  Analysis {
    reads,
    idle_limit,
    field_options,
    updates,
    lost_updates,
    lost_edits,
    long_pauses,
    warnings,
    time_decimals,
  }
}
