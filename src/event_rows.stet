// Loads the events that set chains off, and the other events of their cases that bear on them.
import sql { Row }
import time { Date }
import server/db { Tx }
import ./access { Events }
import ./chains { Filing, Source }
import ./conditions { Ending }

pub data EventRow is Row {
  id: Int,
  case_id: Int,
  kind: Text,
  date: Date,
  is_void: Bool,
  opened_on: Date,
}

// Returns the first `limit` of `events` whose ids are above `after`.
pub fn load(edit tx: Tx, events: sql.Rows<Events>, after: Int, limit: Int) -> List<EventRow> {
  tx.all<EventRow>("""
    select event.*, patent_case.opened_on
    from {events} join {access.cases()} on patent_case.id = event.case_id
    where event.id > {after} order by event.id limit {limit}
    """)
}

data FilingRow is Row {
  id: Int,
  case_id: Int,
  responds_to: Int?,
  kind: Text,
  date: Date,
  meets: List<Text>?,
}

fn FilingRow.filing(self) -> Filing { Filing { id: @id, kind: @kind, date: @date, meets: @meets } }

data EndingRow is Row { head_id: Int, kind: Text, date: Date }

// What bears on some events' chains. None of it is void. An event that responds to nothing may be
// in both of the last two lists, which need different ones: the earliest ends a deadline, and the
// latest is named in its reasoning.
pub type Related {
  responses: List<FilingRow>,
  filings_to_name: List<FilingRow>,
  endings: List<EndingRow>,
}

// The kinds are those in the chains' `met_by`, and those in their `ended_by`.
pub fn load_related(
  edit tx: Tx,
  events: [EventRow],
  meeting_kinds: Set<Text>,
  ending_kinds: Set<Text>,
) -> Related {
  (ids, case_ids) = (events.map(event => event.id), events.map(event => event.case_id))
  responses = tx.all<FilingRow>(
    "select * from {access.events()} where responds_to = any({ids}) and not is_void"
  )
  filings_to_name = load_filings_to_name(edit tx, case_ids, meeting_kinds)
  Related { responses, filings_to_name, endings: load_loose_endings(edit tx, ids, ending_kinds) }
}

// The filings in these cases that respond to nothing. Only the latest of each kind can be named, or
// the one before it if the latest is the chain's own event.
fn load_filings_to_name(edit tx: Tx, case_ids: [Int], kinds: Set<Text>) -> List<FilingRow> {
  tx.all<FilingRow>("""
    select * from (
      select event.*, row_number() over (partition by case_id, kind order by date desc, id desc) as place
      from {access.events()}
      where case_id = any({case_ids}) and kind = any({kinds.keys()}) and responds_to is null and not is_void
    ) loose where place <= 2
    """)
}

// For each of these events, the later ones in its case that may end its deadlines and respond to
// nothing. Only the earliest of each kind can matter, so a long case doesn't make the list longer.
fn load_loose_endings(edit tx: Tx, ids: [Int], kinds: Set<Text>) -> List<EndingRow> {
  if kinds.is_empty() { return [] }

  tx.all<EndingRow>("""
    select head.id as head_id, other.kind, min(other.date) as date
    from {access.events()} head join {access.events()} other on other.case_id = head.case_id
    where head.id = any({ids}) and other.date > head.date and other.kind = any({kinds.keys()})
      and other.responds_to is null and not other.is_void
    group by head.id, other.kind
    """)
}

pub fn Related.source(self, event: EventRow) -> Source {
  Source {
    kind: event.kind,
    date: event.date,
    is_void: event.is_void,
    opened_on: event.opened_on,
    responses: @responses
      .filter(stored => stored.responds_to == event.id)
      .map(stored => stored.filing()),
    filings_to_name: @filings_to_name
      .filter(stored => stored.case_id == event.case_id and stored.id != event.id)
      .map(stored => stored.filing()),
  }
}

pub fn Related.loose_endings(self, event: EventRow) -> List<Ending> {
  @endings
    .filter(stored => stored.head_id == event.id)
    .map(stored => Ending { kind: stored.kind, date: stored.date })
}
