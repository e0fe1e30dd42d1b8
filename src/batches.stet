// Derives the deadlines of any number of events, a batch at a time, and saves nothing itself.
import server/db { Tx }
import ./access { Turn }
import ./deadline_rows
import ./event_rows { EventRow }
import ./revisions { Update }
import ./rulebooks { Rulebook }
import ./scopes { Scope }

// These bound the memory that a recalculation takes, and how long it computes between two waits,
// however many cases the office has and however long its chains are.
pub const events_per_read = 200
const versions_per_batch = 2_500

// Gives `apply` each batch's deadlines that differ from those stored.
pub fn derive<E>(
  edit tx: Tx,
  turn: Turn,
  scope: Scope,
  apply: fn(edit Tx, take List<Update>) fails E,
) {
  var book = rulebooks.load(edit tx, turn), after = 0
  loop {
    events = event_rows.load(edit tx, scopes.events_in(turn, scope), after, events_per_read)
    after = events.last()?.id else return
    for event in events { book.load_chain(edit tx, turn, event.kind) }

    for batch in events.chunks(events_per_batch(book)) {
      updates = updates_of(edit tx, book, batch)
      apply(edit tx, updates)
    }
  }
}

fn events_per_batch(book: Rulebook) -> Int {
  var heaviest = 1
  for _, regime in book.regimes {
    heaviest = max(heaviest, regime.chain.rules.size + regime.chain.amendments.size)
  }

  versions_per_batch.ceil_div(heaviest)
}

fn updates_of(edit tx: Tx, book: Rulebook, events: [EventRow]) -> List<Update> {
  related = event_rows.load_related(edit tx, events, book.meeting_kinds, book.ending_kinds)
  stored = deadline_rows.load(edit tx, events.map(event => event.id))

  var updates = List<Update>()
  for event in events {
    (source, loose_endings) = (related.source(event), related.loose_endings(event))
    regime = book.regimes[event.kind]
    updates.append(revisions.updates(book.office, regime, event.id, source, loose_endings, stored))
  }

  updates
}
