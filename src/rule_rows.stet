// Rules and their versions, as they're stored.
import json { Json }
import sql { Row }
import time { Date }
import ./calendar { Period, Unit }
import ./chains { Anchor }
import ./transitions { Transition }

// `event_kind` is the kind of event at the head of the rule's chain, even if it follows another
// rule.
pub data RuleRow {
  id: Int,
  office_id: Int,
  code: Text,
  title: Text,
  event_kind: Text,
  follows_id: Int?,
  anchor: Anchor?,
  met_by: Text,
}

pub RuleRow is Row
pub RuleRow is Json { writes_null = true }

// A version with no period is a repeal.
pub data VersionRow is Row {
  id: Int,
  rule_id: Int,
  number: Int,
  effective_on: Date,
  transition: Transition,
  period_count: Int?,
  period_unit: Unit?,
  extension_count: Int?,
  extension_unit: Unit?,
  citation: Text,
  is_withdrawn: Bool,
  entered_by: Int,
  entered_at: Moment,
}

pub fn VersionRow.period(self) -> Period? {
  Period { count: try @period_count, unit: try @period_unit }
}

pub fn VersionRow.extension(self) -> Period? {
  Period { count: try @extension_count, unit: try @extension_unit }
}
