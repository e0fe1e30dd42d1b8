// Derives deadlines afresh after a change, and saves those that differ. It runs in the change's own
// transaction, so nobody sees the change without its consequences.
import json { Json }
import sql { Row }
import time { Date }
import server/db { Tx }
import server/row
import ./access { Turn }
import ./calendar { Calendar, Closure, Weekend }
import ./conditions { Regime }
import ./deadline_rows { DeadlineRow }
import ./event_rows { EventRow }
import ./history { Change, NewEntry }
import ./revisions { Update }
import ./rule_rows
import ./scopes { Scope }

// The reply to a change: the id of what was changed, and how many deadlines that affected.
pub data Recalculated is Json { id: Int, revised: Int = 0, moved_earlier: Int = 0 }

// These bound the memory that a recalculation takes, and how long it computes between two waits,
// however many cases the office has and however long its chains are.
const events_per_read = 200
const versions_per_batch = 2_500

pub fn run(edit tx: Tx, turn: Turn, change: Change, scope: Scope) -> Recalculated {
  var tally = Recalculated { id: change.subject_id }
  each_batch(edit tx, turn, scope, (same, updates) => {
    var changed = List<DeadlineRow>(), entries = List<NewEntry>()
    for update in take updates {
      if update.is_revision {
        entries.push(history.entry(change, update.row, update.moved_earlier))
      }

      changed.push(update.row)
    }

    save(edit same, turn, changed)
    history.append(edit same, turn, entries)
    tally.revised += entries.size
    tally.moved_earlier += entries.count(entry => entry.moved_earlier)
  })

  tally
}

// Gives the deadlines that an older build stored the facts that it didn't keep, and today's
// wording, and revises none. That has to be done before any change, which couldn't tell whether
// their responses had been enough.
pub fn fill_in_old_offices() {
  claim never uses db.Db.write except [access.take_turn_to_fill_in, save]

  while db.transaction(tx => fill_in_next_office(edit tx)) {}
}

// Returns false if there's none left.
fn fill_in_next_office(edit tx: Tx) -> Bool {
  turn = access.take_turn_to_fill_in(edit tx) else return false
  each_batch(edit tx, turn, :office, (same, updates) => {
    save(
      edit same,
      turn,
      updates.filter(update => not update.is_revision).map(update => update.row),
    )
  })

  true
}

fn each_batch<E>(
  edit tx: Tx,
  turn: Turn,
  scope: Scope,
  apply: fn(edit Tx, take List<Update>) fails E,
) {
  var book = Rulebook { office: load_calendar(edit tx, turn) }, after = 0
  loop {
    events = event_rows.load(edit tx, scopes.events_in(turn, scope), after, events_per_read)
    after = events.last()?.id else return
    for event in events {
      if not book.regimes.has(event.kind) {
        book.add(event.kind, rule_rows.load_regime(edit tx, turn.office_id, event.kind))
      }
    }

    for batch in events.chunks(book.events_per_batch()) {
      updates = updates_of(edit tx, book, batch)
      apply(edit tx, updates)
    }
  }
}

// An office's calendar, and the chains of the kinds of event that have come up so far.
data Rulebook {
  office: Calendar,
  regimes: Map<Text, Regime> = Map(),
  ending_kinds: Set<Text> = Set(),   // every kind in those chains' `ended_by`
  meeting_kinds: Set<Text> = Set(),  // and in their `met_by`
}

fn Rulebook.add(edit self, kind: Str, take regime: Regime) {
  for _, terms in regime.conditions { @ending_kinds.extend(terms.ended_by) }
  for rule in regime.chain.rules { @meeting_kinds.add(rule.met_by) }
  @regimes[kind] = regime
}

fn Rulebook.events_per_batch(self) -> Int {
  var heaviest = 1
  for _, regime in @regimes {
    heaviest = max(heaviest, regime.chain.rules.size + regime.chain.amendments.size)
  }

  versions_per_batch.ceil_div(heaviest)
}

data ClosureRow is Row { first_day: Date, last_day: Date, reason: Text }

fn load_calendar(edit tx: Tx, turn: Turn) -> Calendar {
  weekend = row.required(
    tx.one<Weekend>("select weekend from {access.offices()} where id = {turn.office_id}")
  )
  closures = tx.all<ClosureRow>(
    "select * from {access.closures(turn.office_id)} where not is_withdrawn order by id"
  )
  Calendar(weekend, closures.map(stored => Closure {
    first: stored.first_day.day_number(),
    last: stored.last_day.day_number(),
    reason: stored.reason,
  }))
}

fn updates_of(edit tx: Tx, book: Rulebook, events: [EventRow]) -> List<Update> {
  related = event_rows.load_related(edit tx, events, book.meeting_kinds, book.ending_kinds)
  ids = events.map(event => event.id)
  rows = tx.all<DeadlineRow>("select * from {access.deadlines()} where event_id = any({ids})")
  stored = Map.of(rows, deadline => ((deadline.event_id, deadline.rule_id), deadline))

  var updates = List<Update>()
  for event in events {
    (source, loose_endings) = (related.source(event), related.loose_endings(event))
    regime = book.regimes[event.kind]
    updates.append(revisions.updates(book.office, regime, event.id, source, loose_endings, stored))
  }

  updates
}

fn save(edit tx: Tx, turn: Turn, rows: [DeadlineRow]) {
  _ = tx.insert_all(access.editable_deadlines(turn), rows, on_conflict: """
    (event_id, rule_id) do update set
      revision = excluded.revision, status = excluded.status, version = excluded.version,
      ordinary_on = excluded.ordinary_on, last_extendable_on = excluded.last_extendable_on,
      moved_from_ordinary_on = excluded.moved_from_ordinary_on,
      moved_from_last_extendable_on = excluded.moved_from_last_extendable_on,
      is_dismissed = excluded.is_dismissed, is_on_worklist = excluded.is_on_worklist,
      is_retired_by_responses = excluded.is_retired_by_responses, has_applied = excluded.has_applied,
      amended_on = excluded.amended_on, reasoning = excluded.reasoning
    """)
}
