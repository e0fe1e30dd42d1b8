// Derives deadlines afresh after a change, and saves those that differ. It runs in the change's own
// transaction, so nobody sees the change without its consequences.
import json { Json }
import server/db { Tx }
import ./access { Turn }
import ./batches
import ./deadline_rows { DeadlineRow }
import ./history { Change, NewEntry }
import ./scopes { Scope }

// The reply to a change: the id of what was changed, and how many deadlines that affected.
pub data Recalculated is Json { id: Int, revised: Int = 0, moved_earlier: Int = 0 }

pub fn run(edit tx: Tx, turn: Turn, change: Change, scope: Scope) -> Recalculated {
  var tally = Recalculated { id: change.subject_id }
  batches.derive(edit tx, turn, scope, (same, updates) => {
    var changed = List<DeadlineRow>(), entries = List<NewEntry>()
    for update in take updates {
      if update.is_revision {
        entries.push(history.entry(change, update.row, update.moved_earlier))
      }

      changed.push(update.row)
    }

    deadline_rows.save_all(edit same, turn, changed)
    history.append(edit same, turn, entries)
    tally.revised += entries.size
    tally.moved_earlier += entries.count(entry => entry.moved_earlier)
  })

  tally
}
