// Shows the deadlines, each with the version that governs it and the reasoning.
import error
import json { Json }
import sql { Row }
import time { Date }
import server/db { Page, Tx }
import server/http { SignedIn }
import server/verbs { Verbs }
import ./access
import ./api { Paging }
import ./cases
import ./chains { Status }
import ./deadline_rows { DeadlineRow }
import ./standing { Dates }

pub fn add_routes(edit router: http.Router<Text>) {
  router.query("GET /cases/:case_id/deadlines", list_deadlines)
  router.query("GET /deadlines/:id", show_deadline)
}

// A deadline, with what it takes to show one.
pub data Listed is Row {
  id: Int,
  row: DeadlineRow,
  is_unflagged: Bool,  // so that an ascending order has the flags first
  listed_on: Date?,    // One that's flagged before it has shown any dates goes by its flag's.
  office_id: Int,
  case_id: Int,
  case_reference: Text,
  opened_on: Date,
  attorney_id: Int,
  rule: Text,
  title: Text,
  citation: Text?,
}

pub fn listed() -> sql.Rows<Listed> {
  """
    select deadline.*, moved_from_ordinary_on is null as is_unflagged,
      coalesce(ordinary_on, moved_from_ordinary_on) as listed_on,
      event.office_id, event.case_id, patent_case.reference as case_reference,
      patent_case.opened_on, patent_case.attorney_id, rule.code as rule, rule.title, rule_version.citation
    from {access.deadlines()}
      join {access.events()} on event.id = deadline.event_id
      join {access.cases()} on patent_case.id = event.case_id
      join {access.rules()} on rule.id = deadline.rule_id
      left join {access.versions()}
        on rule_version.rule_id = deadline.rule_id and rule_version.number = deadline.version
    """
}

pub data Deadline {
  id: Int,
  revision: Int,
  case_id: Int,
  case_reference: Text,
  attorney_id: Int,
  event_id: Int,
  rule_id: Int,
  rule: Text,
  title: Text,
  version: Int?,
  citation: Text?,
  status: Status,
  ordinary_on: Date?,
  last_extendable_on: Date?,
  is_flagged: Bool,
  moved_from: Dates?,
  is_dismissed: Bool,
  reasoning: List<Text>,
}

pub Deadline is Json { writes_null = true }

fn Listed.view(self) -> Deadline {
  // What's shown is what's stored, but for the old dates of one that doesn't apply or isn't needed.
  claim result.status == @row.status and result.version == @row.version
  claim result.revision == @row.revision and result.is_dismissed == @row.is_dismissed
  claim result.moved_from == @row.standing().moved_from
  claim result.is_flagged == (result.moved_from is not none)
  claim if @row.status is not :not_applicable | :not_needed
      and @row.standing().dates is some(dates) {
    result.ordinary_on == some(dates.ordinary_on)
      and result.last_extendable_on == some(dates.last_extendable_on)
  } else {
    result.ordinary_on is none and result.last_extendable_on is none
  }

  state = @row.standing()
  dates = state.shown_dates()
  Deadline {
    id: @id,
    revision: state.revision,
    case_id: @case_id,
    case_reference: @case_reference,
    attorney_id: @attorney_id,
    event_id: @row.event_id,
    rule_id: @row.rule_id,
    rule: @rule,
    title: @title,
    version: state.version,
    citation: @citation,
    status: state.status,
    ordinary_on: dates?.ordinary_on,
    last_extendable_on: dates?.last_extendable_on,
    is_flagged: state.is_flagged(),
    moved_from: state.moved_from,
    is_dismissed: state.is_dismissed,
    reasoning: @row.reasoning.value,
  }
}

pub fn views(page: Page<Listed>) -> Page<Deadline> {
  Page { items: page.items.map(item => item.view()), next: page.next }
}

pub fn find(edit tx: Tx, id: Int) -> Listed { error.found(tx.find<Listed>(listed(), id)) }

fn show_deadline(_: SignedIn<Text>, edit tx: Tx, id: Int) -> Deadline { find(edit tx, id).view() }

fn list_deadlines(_: SignedIn<Text>, edit tx: Tx, case_id: Int, paging: Paging) -> Page<Deadline> {
  rows = listed().where("case_id = {cases.find(edit tx, case_id).id}")
  views(tx.page<Listed>(rows, "event_id, rule_id", paging.page()))
}
