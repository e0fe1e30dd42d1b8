// Rules and their versions, as they're stored.
import json { Json }
import sql { Row }
import time { Date }
import server/db { Tx }
import ./access
import ./calendar { Period, Unit }
import ./chains { Anchor, Link, Rule, Terms, Version }
import ./transitions { Transition }

// `event_kind` is the kind of event at the head of the rule's chain, even if it follows another
// rule.
pub data RuleRow {
  id: Int,
  office_id: Int,
  code: Text,
  title: Text,
  event_kind: Text,
  follows_id: Int?,
  anchor: Anchor?,
  met_by: Text,
}

pub RuleRow is Row
pub RuleRow is Json { writes_null = true }

// A version with no period is a repeal.
pub data VersionRow is Row {
  id: Int,
  rule_id: Int,
  number: Int,
  effective_on: Date,
  transition: Transition,
  period_count: Int?,
  period_unit: Unit?,
  extension_count: Int?,
  extension_unit: Unit?,
  citation: Text,
  is_withdrawn: Bool,
  entered_by: Int,
  entered_at: Moment,
}

pub fn VersionRow.period(self) -> Period? {
  Period { count: try @period_count, unit: try @period_unit }
}

pub fn VersionRow.extension(self) -> Period? {
  Period { count: try @extension_count, unit: try @extension_unit }
}

fn VersionRow.version(self) -> Version {
  terms = @period().map(period => Terms { period, extension: @extension() })
  Version { number: @number, effective_on: @effective_on, transition: @transition, terms }
}

// Returns the rules that one kind of event sets off, each after the rule that it follows. Of two
// versions that take effect on one day, the one that was entered later comes later.
pub fn load_chain(edit tx: Tx, office_id: Int, event_kind: Str) -> List<Rule> {
  rows = tx.all<RuleRow>("""
    select * from {access.rules()} where office_id = {office_id} and event_kind = {event_kind}
    order by id
    """)
  versions = tx.all<VersionRow>("""
    select * from {access.versions()} where rule_id = any({rows.map(row => row.id)}) and not is_withdrawn
    order by effective_on, number
    """)
  rows.map(row => Rule {
    id: row.id,
    code: row.code,
    follows: row.link(rows),
    met_by: row.met_by,
    versions: versions.filter(stored => stored.rule_id == row.id).map(stored => stored.version()),
  })
}

fn RuleRow.link(self, chain: [RuleRow]) -> Link? {
  (id, anchor) = (try @follows_id, try @anchor)
  at = chain.find_where(rule => rule.id == id)
    else panic("a foreign key keeps a link inside its chain")
  Link { at, anchor }
}
