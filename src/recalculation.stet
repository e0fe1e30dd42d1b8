// Derives deadlines afresh after a change, and saves those that differ. It runs in the change's own
// transaction, so nobody sees the change without its consequences.
import json { Json }
import sql { Row }
import time { Date }
import server/db { Tx }
import server/row
import ./access { Events, Turn }
import ./calendar { Calendar, Closure, Weekend }
import ./chains { Filing, Source }
import ./conditions { Ending, Regime }
import ./deadline_rows { DeadlineRow }
import ./history { Change, NewEntry }
import ./revisions { Update }
import ./rule_rows

// The events whose chains a change can affect.
pub type Scope =
  | office
  | kind(Text)
  | case(Int)

  // That one, the one that it responds to, and those with a deadline that it may end, or whose
  // reasoning may name it.
  | event(Int)

// The reply to a change: the id of what was changed, and how many deadlines that affected.
pub data Recalculated is Json { id: Int, revised: Int = 0, moved_earlier: Int = 0 }

// These bound the memory that a recalculation takes, and how long it computes between two waits,
// however many cases the office has and however long its chains are.
const events_per_read = 200
const versions_per_batch = 2_500

data EventRow is Row {
  id: Int,
  case_id: Int,
  kind: Text,
  date: Date,
  is_void: Bool,
  opened_on: Date,
}

fn events_in(turn: Turn, scope: Scope) -> sql.Rows<Events> {
  events = access.events().where("office_id = {turn.office_id}")
  match scope {
    :office => events
    :kind(code) => events.where("kind = {code}")
    :case(id) => events.where("case_id = {id}")
    :event(id) => events.where("""
      id = any(array(
        select unnest(array[changed.id, changed.responds_to])
        from {access.events()} changed where changed.id = {id}
        union all
        select head.id
        from {access.events()} changed join {access.events()} head on head.case_id = changed.case_id
        where changed.id = {id} and changed.responds_to is null
          and (head.kind, changed.kind) in (
            select rule.event_kind, unnest(rule_version.ended_by)
            from {access.rules()} join {access.versions()} on rule_version.rule_id = rule.id
            where rule.office_id = {turn.office_id} and not rule_version.is_withdrawn)
        union all
        select head.id
        from {access.events()} changed join {access.events()} head on head.case_id = changed.case_id
        where changed.id = {id} and changed.responds_to is null and exists (
          select 1 from {access.deadlines()} join {access.rules()} on rule.id = deadline.rule_id
          where deadline.event_id = head.id and deadline.status = 'open' and rule.met_by = changed.kind)))
      """)
  }
}

pub fn run(edit tx: Tx, turn: Turn, change: Change, scope: Scope) -> Recalculated {
  var tally = Recalculated { id: change.subject_id }
  each_batch(edit tx, turn, scope, (same, updates) => {
    var changed = List<DeadlineRow>(), entries = List<NewEntry>()
    for update in take updates {
      if update.is_revision {
        entries.push(history.entry(change, update.row, update.moved_earlier))
      }

      changed.push(update.row)
    }

    save(edit same, turn, changed)
    history.append(edit same, turn, entries)
    tally.revised += entries.size
    tally.moved_earlier += entries.count(entry => entry.moved_earlier)
  })

  tally
}

// Gives the deadlines that an older build stored the facts that it didn't keep, and today's
// wording, and revises none. That has to be done before any change, which couldn't tell whether
// their responses had been enough.
pub fn fill_in_old_offices() {
  claim never uses db.Db.write except [access.take_turn_to_fill_in, save]

  while db.transaction(tx => fill_in_next_office(edit tx)) {}
}

// Returns false if there's none left.
fn fill_in_next_office(edit tx: Tx) -> Bool {
  turn = access.take_turn_to_fill_in(edit tx) else return false
  each_batch(edit tx, turn, :office, (same, updates) => {
    save(
      edit same,
      turn,
      updates.filter(update => not update.is_revision).map(update => update.row),
    )
  })

  true
}

fn each_batch<E>(
  edit tx: Tx,
  turn: Turn,
  scope: Scope,
  apply: fn(edit Tx, take List<Update>) fails E,
) {
  var book = Rulebook { office: load_calendar(edit tx, turn) }, after = 0
  loop {
    events = tx.all<EventRow>("""
      select event.*, patent_case.opened_on
      from {events_in(turn, scope)} join {access.cases()} on patent_case.id = event.case_id
      where event.id > {after} order by event.id limit {events_per_read}
      """)
    after = events.last()?.id else return
    for event in events {
      if not book.regimes.has(event.kind) {
        book.add(event.kind, rule_rows.load_regime(edit tx, turn.office_id, event.kind))
      }
    }

    for batch in events.chunks(book.events_per_batch()) {
      updates = updates_of(edit tx, book, batch)
      apply(edit tx, updates)
    }
  }
}

// An office's calendar, and the chains of the kinds of event that have come up so far.
data Rulebook {
  office: Calendar,
  regimes: Map<Text, Regime> = Map(),
  ending_kinds: Set<Text> = Set(),   // every kind in those chains' `ended_by`
  meeting_kinds: Set<Text> = Set(),  // and in their `met_by`
}

fn Rulebook.add(edit self, kind: Str, take regime: Regime) {
  for _, terms in regime.conditions { @ending_kinds.extend(terms.ended_by) }
  for rule in regime.chain.rules { @meeting_kinds.add(rule.met_by) }
  @regimes[kind] = regime
}

fn Rulebook.events_per_batch(self) -> Int {
  var heaviest = 1
  for _, regime in @regimes {
    heaviest = max(heaviest, regime.chain.rules.size + regime.chain.amendments.size)
  }

  versions_per_batch.ceil_div(heaviest)
}

data ClosureRow is Row { first_day: Date, last_day: Date, reason: Text }

fn load_calendar(edit tx: Tx, turn: Turn) -> Calendar {
  weekend = row.required(
    tx.one<Weekend>("select weekend from {access.offices()} where id = {turn.office_id}")
  )
  closures = tx.all<ClosureRow>(
    "select * from {access.closures(turn.office_id)} where not is_withdrawn order by id"
  )
  Calendar(weekend, closures.map(stored => Closure {
    first: stored.first_day.day_number(),
    last: stored.last_day.day_number(),
    reason: stored.reason,
  }))
}

data FilingRow is Row {
  id: Int,
  case_id: Int,
  responds_to: Int?,
  kind: Text,
  date: Date,
  meets: List<Text>?,
}

fn FilingRow.filing(self) -> Filing { Filing { id: @id, kind: @kind, date: @date, meets: @meets } }

// The filings in these cases that respond to nothing, for the reasoning to name. Only the latest of
// each kind can be named, or the one before it if the latest is the chain's own event.
fn load_filings_to_name(edit tx: Tx, case_ids: [Int], kinds: Set<Text>) -> List<FilingRow> {
  tx.all<FilingRow>("""
    select * from (
      select event.*, row_number() over (partition by case_id, kind order by date desc, id desc) as place
      from {access.events()}
      where case_id = any({case_ids}) and kind = any({kinds.keys()}) and responds_to is null and not is_void
    ) loose where place <= 2
    """)
}

fn EventRow.source(self, responses: [FilingRow], filings_to_name: [FilingRow]) -> Source {
  Source {
    kind: @kind,
    date: @date,
    is_void: @is_void,
    opened_on: @opened_on,
    responses: responses.filter(stored => stored.responds_to == @id).map(stored => stored.filing()),
    filings_to_name: filings_to_name
      .filter(stored => stored.case_id == @case_id and stored.id != @id)
      .map(stored => stored.filing()),
  }
}

data EndingRow is Row { head_id: Int, kind: Text, date: Date }

// For each of these events, the later ones in its case that may end its deadlines and respond to
// nothing. Only the earliest of each kind can matter, so a long case doesn't make the list longer.
fn load_loose_endings(edit tx: Tx, ids: [Int], kinds: Set<Text>) -> List<EndingRow> {
  if kinds.is_empty() { return [] }

  tx.all<EndingRow>("""
    select head.id as head_id, other.kind, min(other.date) as date
    from {access.events()} head join {access.events()} other on other.case_id = head.case_id
    where head.id = any({ids}) and other.date > head.date and other.kind = any({kinds.keys()})
      and other.responds_to is null and not other.is_void
    group by head.id, other.kind
    """)
}

fn EventRow.loose_endings(self, rows: [EndingRow]) -> List<Ending> {
  rows
    .filter(stored => stored.head_id == @id)
    .map(stored => Ending { kind: stored.kind, date: stored.date })
}

fn updates_of(edit tx: Tx, book: Rulebook, events: [EventRow]) -> List<Update> {
  ids = events.map(event => event.id)
  responses = tx.all<FilingRow>(
    "select * from {access.events()} where responds_to = any({ids}) and not is_void"
  )
  filings_to_name =
    load_filings_to_name(edit tx, events.map(event => event.case_id), book.meeting_kinds)
  ending_rows = load_loose_endings(edit tx, ids, book.ending_kinds)
  rows = tx.all<DeadlineRow>("select * from {access.deadlines()} where event_id = any({ids})")
  stored = Map.of(rows, deadline => ((deadline.event_id, deadline.rule_id), deadline))

  var updates = List<Update>()
  for event in events {
    (regime, source) = (book.regimes[event.kind], event.source(responses, filings_to_name))
    loose_endings = event.loose_endings(ending_rows)
    updates.append(revisions.updates(book.office, regime, event.id, source, loose_endings, stored))
  }

  updates
}

fn save(edit tx: Tx, turn: Turn, rows: [DeadlineRow]) {
  _ = tx.insert_all(access.editable_deadlines(turn), rows, on_conflict: """
    (event_id, rule_id) do update set
      revision = excluded.revision, status = excluded.status, version = excluded.version,
      ordinary_on = excluded.ordinary_on, last_extendable_on = excluded.last_extendable_on,
      moved_from_ordinary_on = excluded.moved_from_ordinary_on,
      moved_from_last_extendable_on = excluded.moved_from_last_extendable_on,
      is_dismissed = excluded.is_dismissed, is_on_worklist = excluded.is_on_worklist,
      is_retired_by_responses = excluded.is_retired_by_responses, has_applied = excluded.has_applied,
      amended_on = excluded.amended_on, reasoning = excluded.reasoning
    """)
}
