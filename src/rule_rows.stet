// Rules and their versions, as they're stored.
import json { Json }
import sql { Row }
import time { Date }
import server/db { Tx }
import ./access
import ./calendar { Period, Unit }
import ./chains { Amendment, Anchor, Chain, Link, Rule, Terms, Version }
import ./conditions { Conditions, Regime }
import ./transitions { Transition }

// `event_kind` is the kind of event at the head of the rule's chain, even if it follows another
// rule.
pub data RuleRow {
  id: Int,
  office_id: Int,
  code: Text,
  title: Text,
  event_kind: Text,
  follows_id: Int?,
  anchor: Anchor?,
  met_by: Text,
}

pub RuleRow is Row
pub RuleRow is Json { writes_null = true }

// A version with no period is a repeal.
pub data VersionRow is Row {
  id: Int,
  rule_id: Int,
  number: Int,
  effective_on: Date,
  transition: Transition,
  period_count: Int?,
  period_unit: Unit?,
  extension_count: Int?,
  extension_unit: Unit?,
  only_if_missed: Bool,
  ended_by: List<Text>,
  citation: Text,
  is_withdrawn: Bool,
  entered_by: Int,
  entered_at: Moment,
}

pub fn VersionRow.period(self) -> Period? {
  Period { count: try @period_count, unit: try @period_unit }
}

pub fn VersionRow.extension(self) -> Period? {
  Period { count: try @extension_count, unit: try @extension_unit }
}

fn VersionRow.version(self) -> Version {
  terms = @period().map(period => Terms { period, extension: @extension() })
  Version { number: @number, effective_on: @effective_on, transition: @transition, terms }
}

fn conditions_of(versions: [VersionRow]) -> Map<(Int, Int), Conditions> {
  Map.of(
    versions,
    stored => (
      (stored.rule_id, stored.number),
      Conditions { only_if_missed: stored.only_if_missed, ended_by: stored.ended_by },
    ),
  )
}

// Returns the rules that one kind of event sets off, each after the rule that it follows. Versions
// that take effect on one day go in the order of their rules, and then of their entry.
pub fn load_regime(edit tx: Tx, office_id: Int, event_kind: Str) -> Regime {
  rows = tx.all<RuleRow>("""
    select * from {access.rules()} where office_id = {office_id} and event_kind = {event_kind}
    order by id
    """)
  versions = tx.all<VersionRow>("""
    select * from {access.versions()} where rule_id = any({rows.map(row => row.id)}) and not is_withdrawn
    order by rule_id, number
    """)
  chain = Chain(
    rows.map(row => Rule {
      id: row.id,
      code: row.code,
      follows: row.link(rows),
      met_by: row.met_by,
    }),
    versions.map(stored => Amendment {
      link: position(rows, stored.rule_id),
      version: stored.version(),
    }),
  )
  Regime { chain, conditions: conditions_of(versions) }
}

fn position(chain: [RuleRow], id: Int) -> Size {
  chain.find_where(rule => rule.id == id)
    else panic("a chain has each rule that its links and versions name")
}

fn RuleRow.link(self, chain: [RuleRow]) -> Link? {
  Link { at: position(chain, try @follows_id), anchor: try @anchor }
}
