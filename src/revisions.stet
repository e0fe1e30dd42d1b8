// Works out what has to be saved, to bring the stored deadlines of one event up to date.
import ./calendar { Calendar }
import ./chains { Finding, Source }
import ./conditions { Ending, Need, Regime }
import ./deadline_rows { DeadlineRow, Stored }
import ./reasoning
import ./standing { Dates, Outcome, Standing }

pub fn outcome_of(finding: Finding, need: Need) -> Outcome {
  // A deadline that has dates is never put aside as not applicable.
  proved require (need.status is :not_applicable) == (finding.schedule is none)

  // The dates are those after closures.
  claim match finding.schedule {
    some(ends) => result.dates is some(dates)
      and dates.ordinary_on == ends.ordinary.due
      and dates.last_extendable_on == ends.last.due
    none => result.dates is none
  }

  // No version is named for a deadline that has nothing to count from.
  claim match (finding.start, finding.governor) {
    (some(_), some(version)) => result.version == some(version.number)
    else => result.version is none
  }

  claim result.status == need.status
  claim result.is_retired_by_responses == need.is_retired_by_responses

  Outcome {
    status: need.status,
    version: if finding.start is none { none } else { finding.governor?.number },
    dates: finding.schedule.map(ends => Dates {
      ordinary_on: ends.ordinary.due,
      last_extendable_on: ends.last.due,
    }),
    is_retired_by_responses: need.is_retired_by_responses,
  }
}

// A row to save. It isn't a revision if only the reasoning has changed, as when a new version
// doesn't apply, or if its responses have become enough to retire it.
pub data Update { row: DeadlineRow, is_revision: Bool, moved_earlier: Bool }

spec fn standing_in(stored: Stored, event_id: Int, rule_id: Int) -> Standing {
  if stored.get((event_id, rule_id)) is some(row) { row.standing() } else { standing.unborn }
}

// Whether `row` is this event's deadline under this rule, as stored and then revised to `outcome`.
spec fn is_current(
  row: DeadlineRow,
  stored: Stored,
  event_id: Int,
  rule_id: Int,
  outcome: Outcome,
) -> Bool {
  row.event_id == event_id
    and row.rule_id == rule_id
    and row.standing() == standing_in(stored, event_id, rule_id).revised(outcome)
    and row.is_on_worklist == row.standing().is_on_worklist()
}

pub fn updates(
  office: Calendar,
  regime: Regime,
  event_id: Int,
  source: Source,
  loose_endings: [Ending],
  stored: Stored,
) -> List<Update> {
  spec findings = chains.derive(office, regime.chain, source).findings
  spec judged = regime.needs(source, loose_endings, findings)

  // No deadline of the chain is left stale.
  claim every at, rule in regime.chain.rules {
    outcome = outcome_of(findings[at], judged[at])
    (stored.get((event_id, rule.id)) is some(row)
        and is_current(row, stored, event_id, rule.id, outcome))
      or any update in result { is_current(update.row, stored, event_id, rule.id, outcome) }
  }

  // Nothing else is saved.
  claim every update in result {
    any at, rule in regime.chain.rules {
      is_current(update.row, stored, event_id, rule.id, outcome_of(findings[at], judged[at]))
    }
  }

  // The history misses no revision.
  claim every update in result {
    update.is_revision
      == (update.row.revision != standing_in(stored, event_id, update.row.rule_id).revision)
  }

  // In the columns themselves: no date gets earlier unless the row is flagged and on the worklist.
  claim every update in result {
    if stored.get((event_id, update.row.rule_id)) is some(before)
        and (before.ordinary_on, before.last_extendable_on) is (some(ordinary_on), some(last_on)) {
      (update.row.ordinary_on is some(new_ordinary_on)
          and update.row.last_extendable_on is some(new_last_on)
          and ordinary_on <= new_ordinary_on
          and last_on <= new_last_on)
        or (update.moved_earlier
          and update.row.moved_from_ordinary_on is not none
          and update.row.is_on_worklist)
    }
  }

  // Nor does a row leave the worklist, unless it's been met in time, or its responses retire it.
  claim every update in result {
    before = standing_in(stored, event_id, update.row.rule_id)
    if before.dates is not none and before.is_on_worklist() {
      update.row.is_on_worklist
        or update.row.status is :met | :met_in_extension
        or any at, rule in regime.chain.rules {
          rule.id == update.row.rule_id and judged[at].is_retired_by_responses
        }
    }
  }

  // Either way there's a filing that responds to its event. No other event takes it off unseen.
  claim every update in result {
    before = standing_in(stored, event_id, update.row.rule_id)
    if before.dates is not none and before.is_on_worklist() and not update.row.is_on_worklist {
      any filing in source.responses { source.date <= filing.date }
    }
  }

  chain = regime.chain
  ruling = chains.derive(office, chain, source)
  needs = regime.needs(source, loose_endings, ruling.findings)
  var changed = List<Update>()
  prove needs == judged
  prove every at in 0..chain.rules.size {
    if needs[at].status is :met | :met_in_extension or needs[at].is_retired_by_responses {
      any filing in source.responses { source.date <= filing.date }
    }
  }

  for at, rule in chain.rules {
    invariant every i in 0..at {
      (id, expected) = (chain.rules[i].id, outcome_of(findings[i], judged[i]))
      (stored.get((event_id, id)) is some(kept)
          and is_current(kept, stored, event_id, id, expected))
        or any update in changed { is_current(update.row, stored, event_id, id, expected) }
    }

    invariant every update in changed {
      any i in 0..at {
        is_current(
          update.row,
          stored,
          event_id,
          chain.rules[i].id,
          outcome_of(findings[i], judged[i]),
        )
      }
    }

    old_row = stored.get((event_id, rule.id))
    before = old_row?.standing() else standing.unborn
    outcome = outcome_of(ruling.findings[at], needs[at])
    after = before.revised(outcome)
    row = DeadlineRow(
      event_id,
      rule.id,
      after,
      ruling.trails[at].amended_on(),
      reasoning.explain(office, chain, at, source, ruling, needs[at]),
    )
    prove outcome == outcome_of(findings[at], judged[at])
    prove is_current(row, stored, event_id, rule.id, outcome)
    if old_row != row {
      is_revision = after.revision != before.revision
      changed.push(Update { row, is_revision, moved_earlier: before.moves_earlier(outcome) })
    }
  }

  changed
}
