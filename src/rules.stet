// Supervisors enter an office's rules, and their versions. Neither is ever edited: a change in the
// law is a new version, and a version that was entered by mistake is withdrawn.
import error
import json { Json }
import time { Date }
import server/db { Page, Tx }
import server/http { Created, SignedIn }
import server/row
import server/verbs { Verbs }
import ./access { Supervisor, Turn }
import ./api { Code, Name, Paging }
import ./calendar { EnteredDate, Period }
import ./chains { Anchor }
import ./history { Change }
import ./offices
import ./recalculation { Recalculated }
import ./rule_rows { RuleRow, VersionRow }
import ./transitions { Transition }

pub fn add_routes(edit router: http.Router<Text>) {
  router.query("GET /offices/:office_id/rules", list_rules)
  router.query("GET /rules/:rule_id/versions", list_versions)
  router.with(api.many_chains, group => {
    group.change("POST /offices/:office_id/rules", add_rule)
    group.change("POST /rules/:rule_id/versions", add_version)
    group.change("DELETE /rules/:rule_id/versions/:id", withdraw_version)
  })
}

// ## Rules

// A link adds at most 100 years, so a chain this long ends well before the calendar does.
const max_chain = 50

fn list_rules(_: SignedIn<Text>, edit tx: Tx, office_id: Int, paging: Paging) -> Page<RuleRow> {
  offices.check_exists(edit tx, office_id)
  tx.page<RuleRow>(access.rules().where("office_id = {office_id}"), "id", paging.page())
}

data AfterEvent { kind: Code }
data AfterDeadline { rule: Code, anchor: Anchor }
type Trigger = event(AfterEvent) | deadline(AfterDeadline)
Trigger is Json { tag = :member("type") }

data NewRule is Json {
  code: Code,
  title: Name,
  trigger: Trigger,
  met_by: Code,
  first_version: NewVersion,
}

// Where a new rule goes in the office's chains.
data Place { event_kind: Text, follows_id: Int? = none, anchor: Anchor? = none }

fn place_of(edit tx: Tx, turn: Turn, trigger: Trigger) -> Place {
  match trigger {
    :event(after) => {
      if offices.category_of(edit tx, turn.office_id, after.kind) is none {
        fail api.bad_field("trigger.kind", "isn't one of the office's kinds of event")
      }

      Place { event_kind: after.kind }
    }
    :deadline(after) => {
      followed = tx.one<RuleRow>(
        "select * from {access.rules()} where office_id = {turn.office_id} and code = {after.rule}"
      ) else fail api.bad_field("trigger.rule", "isn't one of the office's rules")
      Place { event_kind: followed.event_kind, follows_id: followed.id, anchor: after.anchor }
    }
  }
}

fn add_rule(
  supervisor: Supervisor,
  edit tx: Tx,
  office_id: Int,
  new: NewRule,
) -> Created<Recalculated> {
  turn = access.take_turn(edit tx, office_id)
  place = place_of(edit tx, turn, new.trigger)
  if offices.category_of(edit tx, office_id, new.met_by) != :filing {
    fail api.bad_field("met_by", "isn't one of the office's kinds of filing")
  }

  rules = access.editable_rules(supervisor, turn)
  count =
    row.required(tx.one<Int>("select count(*) from {rules} where event_kind = {place.event_kind}"))
  if count >= max_chain {
    fail error.conflict("one kind of event may set off {max_chain} rules", code: "quota")
  }

  rule = tx.execute_one<RuleRow>("""
    insert into {rules} (office_id, code, title, event_kind, follows_id, anchor, met_by)
    values ({office_id}, {new.code}, {new.title}, {place.event_kind}, {place.follows_id},
      {place.anchor}, {new.met_by})
    on conflict (office_id, code) do nothing returning *
    """)
    else fail error.conflict("the office has a rule with that code", code: "code_taken")
  check_conditions(edit tx, rule, new.first_version, "first_version.")
  _ = insert_version(edit tx, supervisor, turn, rule.id, new.first_version)
  change = Change { cause: :rule_added, subject_id: rule.id, made_by: supervisor.id }
  Created(recalculation.run(edit tx, turn, change, :kind(place.event_kind)))
}

// ## Versions

// Each version that stands is weighed, and explained, for every deadline under its rule.
const max_versions = 50

data VersionView {
  id: Int,
  number: Int,
  effective_on: Date,
  transition: Transition,
  is_repeal: Bool,
  period: Period?,
  extension: Period?,
  only_if_missed: Bool,
  ended_by: List<Text>,
  citation: Text,
  is_withdrawn: Bool,
  entered_by: Int,
  entered_at: Moment,
}

VersionView is Json { writes_null = true }

fn view(version: VersionRow) -> VersionView {
  VersionView {
    id: version.id,
    number: version.number,
    effective_on: version.effective_on,
    transition: version.transition,
    is_repeal: version.period() is none,
    period: version.period(),
    extension: version.extension(),
    only_if_missed: version.only_if_missed,
    ended_by: version.ended_by,
    citation: version.citation,
    is_withdrawn: version.is_withdrawn,
    entered_by: version.entered_by,
    entered_at: version.entered_at,
  }
}

fn find_rule(edit tx: Tx, id: Int) -> RuleRow { error.found(tx.find<RuleRow>(access.rules(), id)) }

fn list_versions(
  _: SignedIn<Text>,
  edit tx: Tx,
  rule_id: Int,
  paging: Paging,
) -> Page<VersionView> {
  versions = access.versions().where("rule_id = {find_rule(edit tx, rule_id).id}")
  page = tx.page<VersionRow>(versions, "id", paging.page())
  Page { items: page.items.map(view), next: page.next }
}

type EndingKinds = List<Code> where it.size <= 20, "may have at most 20 kinds"

// A repeal has to say so, or a forgotten period would take deadlines off the docket.
data NewVersion {
  effective_on: EnteredDate,
  transition: Transition,
  citation: Name,
  period: Period? = none,
  extension: Period? = none,
  is_repeal: Bool = false,
  only_if_missed: Bool = false,
  ended_by: EndingKinds = [],
}
  where if is_repeal { period is none and extension is none } else { period is not none },
    "needs a period, unless it's a repeal, which has no period and no extension",
    not is_repeal or (not only_if_missed and ended_by.is_empty()),
    "can't have a condition if it's a repeal"

NewVersion is Json

// `prefix` is the version's path in the request's body.
fn check_conditions(edit tx: Tx, rule: RuleRow, new: NewVersion, prefix: Str = "") {
  if new.only_if_missed and rule.follows_id is none {
    fail api.bad_field("{prefix}only_if_missed", "is only for a rule that follows a deadline")
  }

  for kind in new.ended_by {
    if kind == rule.met_by {
      fail api.bad_field("{prefix}ended_by", "can't have the kind of filing that meets the rule")
    }

    if offices.category_of(edit tx, rule.office_id, kind) is none {
      fail api.bad_field("{prefix}ended_by", "may only have the office's kinds of event")
    }
  }
}

fn insert_version(
  edit tx: Tx,
  supervisor: Supervisor,
  turn: Turn,
  rule_id: Int,
  new: NewVersion,
) -> Int {
  versions = access.editable_versions(supervisor, turn).where("rule_id = {rule_id}")
  count = row.required(tx.one<Int>("select count(*) from {versions} where not is_withdrawn"))
  if count >= max_versions {
    fail error.conflict("a rule may have {max_versions} versions", code: "quota")
  }

  number = row.required(tx.one<Int>("select count(*) + 1 from {versions}"))
  row.required(tx.execute_one<Int>("""
    insert into {versions} (rule_id, number, effective_on, transition, period_count, period_unit,
      extension_count, extension_unit, only_if_missed, ended_by, citation, entered_by)
    values ({rule_id}, {number}, {new.effective_on}, {new.transition}, {new.period?.count},
      {new.period?.unit}, {new.extension?.count}, {new.extension?.unit}, {new.only_if_missed},
      {new.ended_by}::text[], {new.citation}, {supervisor.id})
    returning id
    """))
}

fn add_version(
  supervisor: Supervisor,
  edit tx: Tx,
  rule_id: Int,
  new: NewVersion,
) -> Created<Recalculated> {
  rule = find_rule(edit tx, rule_id)
  turn = access.take_turn(edit tx, rule.office_id)
  check_conditions(edit tx, rule, new)
  id = insert_version(edit tx, supervisor, turn, rule_id, new)
  change = Change { cause: :version_added, subject_id: id, made_by: supervisor.id }
  Created(recalculation.run(edit tx, turn, change, :kind(rule.event_kind)))
}

fn withdraw_version(supervisor: Supervisor, edit tx: Tx, rule_id: Int, id: Int) -> Recalculated {
  rule = find_rule(edit tx, rule_id)
  turn = access.take_turn(edit tx, rule.office_id)
  _ = error.found(tx.execute_one<Int>("""
    update {access.editable_versions(supervisor, turn)} set is_withdrawn = true
    where rule_id = {rule_id} and id = {id} and not is_withdrawn returning id
    """))
  change = Change { cause: :version_withdrawn, subject_id: id, made_by: supervisor.id }
  recalculation.run(edit tx, turn, change, :kind(rule.event_kind))
}
