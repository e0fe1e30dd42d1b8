// A deadline as it's stored. There's one for each event and each rule of the chain that it sets
// off, even if the rule doesn't apply, so that the docket can say why not. None is ever deleted.
import json
import sql { Row }
import time { Date }
import server/db { Tx }
import ./access { Turn }
import ./chains { Status }
import ./standing { Dates, Standing }

pub data DeadlineRow {
  event_id: Int,
  rule_id: Int,
  revision: Int,
  status: Status,
  version: Int?,
  ordinary_on: Date?,
  last_extendable_on: Date?,
  moved_from_ordinary_on: Date?,
  moved_from_last_extendable_on: Date?,
  is_dismissed: Bool,
  is_retired_by_responses: Bool,
  has_applied: Bool,
  is_on_worklist: Bool,
  amended_on: Date?,  // See `Trail.amended_on`.
  reasoning: json.AsText<List<Text>>,
} where has_applied or status is :not_applicable

pub DeadlineRow is Row { keyed_by = ["event_id", "rule_id"] }

fn dates_of(ordinary_on: Date?, last_extendable_on: Date?) -> Dates? {
  Dates { ordinary_on: try ordinary_on, last_extendable_on: try last_extendable_on }
}

pub fn DeadlineRow.standing(self) -> Standing {
  Standing {
    revision: @revision,
    status: @status,
    version: @version,
    dates: dates_of(@ordinary_on, @last_extendable_on),
    moved_from: dates_of(@moved_from_ordinary_on, @moved_from_last_extendable_on),
    is_dismissed: @is_dismissed,
    is_retired_by_responses: @is_retired_by_responses,
    has_applied: @has_applied,
  }
}

pub fn DeadlineRow.new(
  event_id: Int,
  rule_id: Int,
  state: Standing,
  amended_on: Date?,
  take reasoning: List<Text>,
) -> DeadlineRow {
  claim result.event_id == event_id and result.rule_id == rule_id
  claim result.standing() == state and result.is_on_worklist == state.is_on_worklist()

  // The worklist's query and the database's rules read these columns.
  claim result.ordinary_on == state.dates?.ordinary_on
  claim result.last_extendable_on == state.dates?.last_extendable_on
  claim result.amended_on == amended_on
  claim (result.moved_from_ordinary_on is not none) == state.is_flagged()

  DeadlineRow {
    event_id,
    rule_id,
    revision: state.revision,
    status: state.status,
    version: state.version,
    ordinary_on: state.dates?.ordinary_on,
    last_extendable_on: state.dates?.last_extendable_on,
    moved_from_ordinary_on: state.moved_from?.ordinary_on,
    moved_from_last_extendable_on: state.moved_from?.last_extendable_on,
    is_dismissed: state.is_dismissed,
    is_retired_by_responses: state.is_retired_by_responses,
    has_applied: state.has_applied,
    is_on_worklist: state.is_on_worklist(),
    amended_on,
    reasoning: json.AsText(reasoning),
  }
}

// Deadlines by their event and their rule.
pub type Stored = Map<(Int, Int), DeadlineRow>

pub fn load(edit tx: Tx, event_ids: [Int]) -> Stored {
  rows = tx.all<DeadlineRow>("select * from {access.deadlines()} where event_id = any({event_ids})")
  Map.of(rows, row => ((row.event_id, row.rule_id), row))
}

pub fn save_all(edit tx: Tx, turn: Turn, rows: [DeadlineRow]) {
  _ = tx.insert_all(access.editable_deadlines(turn), rows, on_conflict: """
    (event_id, rule_id) do update set
      revision = excluded.revision, status = excluded.status, version = excluded.version,
      ordinary_on = excluded.ordinary_on, last_extendable_on = excluded.last_extendable_on,
      moved_from_ordinary_on = excluded.moved_from_ordinary_on,
      moved_from_last_extendable_on = excluded.moved_from_last_extendable_on,
      is_dismissed = excluded.is_dismissed, is_on_worklist = excluded.is_on_worklist,
      is_retired_by_responses = excluded.is_retired_by_responses, has_applied = excluded.has_applied,
      amended_on = excluded.amended_on, reasoning = excluded.reasoning
    """)
}
