// Each deadline's history: what it was at every revision, what changed it, and who did that.
import json { Json }
import sql { Row }
import time { Date }
import server/db { Page, Tx }
import server/http { SignedIn }
import server/verbs { Verbs }
import ./access { Turn }
import ./api { Paging }
import ./chains { Status }
import ./deadline_rows { DeadlineRow }
import ./deadlines

pub fn add_routes(edit router: http.Router<Text>) {
  router.query("GET /deadlines/:id/history", list_history)
}

pub type Cause =
  | event_recorded
  | event_corrected
  | event_voided
  | opening_corrected
  | rule_added
  | version_added
  | version_withdrawn
  | closure_added
  | closure_withdrawn
  | weekend_changed
  | acknowledged
  | dismissed
  | restored

pub Cause is Json
pub Cause is Row

// `subject_id` is the id of what the cause names, such as an event, a version or the deadline
// itself.
pub data Change is Row { cause: Cause, subject_id: Int, made_by: Int }

pub data NewEntry is Row {
  change: Change,
  event_id: Int,
  rule_id: Int,
  revision: Int,
  status: Status,
  version: Int?,
  ordinary_on: Date?,
  last_extendable_on: Date?,
  moved_earlier: Bool,
  reasoning: json.AsText<List<Text>>,
  note: Text? = none,
}

pub fn entry(change: Change, deadline: DeadlineRow, moved_earlier: Bool) -> NewEntry {
  dates = deadline.standing().shown_dates()
  NewEntry {
    change,
    event_id: deadline.event_id,
    rule_id: deadline.rule_id,
    revision: deadline.revision,
    status: deadline.status,
    version: deadline.version,
    ordinary_on: dates?.ordinary_on,
    last_extendable_on: dates?.last_extendable_on,
    moved_earlier,
    reasoning: deadline.reasoning,
  }
}

pub fn append(edit tx: Tx, turn: Turn, entries: [NewEntry]) {
  _ = tx.insert_all(access.editable_history(turn), entries)
}

data Entry {
  id: Int,
  cause: Cause,
  subject_id: Int,
  made_by: Int,
  made_at: Moment,
  revision: Int,
  status: Status,
  version: Int?,
  ordinary_on: Date?,
  last_extendable_on: Date?,
  moved_earlier: Bool,
  reasoning: json.AsText<List<Text>>,
  note: Text?,
}

Entry is Row
Entry is Json { writes_null = true }

fn list_history(_: SignedIn<Text>, edit tx: Tx, id: Int, paging: Paging) -> Page<Entry> {
  deadline = deadlines.find(edit tx, id).row
  entries =
    access.history().where("event_id = {deadline.event_id} and rule_id = {deadline.rule_id}")
  tx.page<Entry>(entries, "id", paging.page())
}
