// What a recalculation knows of an office: its calendar, and the chains of the kinds of event that
// have come up so far.
import sql { Row }
import time { Date }
import server/db { Tx }
import server/row
import ./access { Turn }
import ./calendar { Calendar, Closure, Weekend }
import ./conditions { Regime }
import ./rule_rows

pub type Rulebook {
  pub readonly office: Calendar,
  pub readonly regimes: Map<Text, Regime> = Map(),
  pub readonly ending_kinds: Set<Text> = Set(),   // every kind in those chains' `ended_by`
  pub readonly meeting_kinds: Set<Text> = Set(),  // and in their `met_by`
}

// It has no chains yet.
pub fn load(edit tx: Tx, turn: Turn) -> Rulebook {
  Rulebook { office: load_calendar(edit tx, turn) }
}

// Adds the chain that this kind of event sets off, unless it's already there.
pub fn Rulebook.load_chain(edit self, edit tx: Tx, turn: Turn, kind: Str) {
  if @regimes.has(kind) { return }

  regime = rule_rows.load_regime(edit tx, turn.office_id, kind)
  for _, terms in regime.conditions { @ending_kinds.extend(terms.ended_by) }
  for rule in regime.chain.rules { @meeting_kinds.add(rule.met_by) }
  @regimes[kind] = regime
}

data ClosureRow is Row { first_day: Date, last_day: Date, reason: Text }

fn load_calendar(edit tx: Tx, turn: Turn) -> Calendar {
  weekend = row.required(
    tx.one<Weekend>("select weekend from {access.offices()} where id = {turn.office_id}")
  )
  closures = tx.all<ClosureRow>(
    "select * from {access.closures(turn.office_id)} where not is_withdrawn order by id"
  )
  Calendar(weekend, closures.map(stored => Closure {
    first: stored.first_day.day_number(),
    last: stored.last_day.day_number(),
    reason: stored.reason,
  }))
}
