// Starts the server on the tables and rows of an older build.
import keys
import sql { Sql }
import server/db { Schema }
import server/scenarios
import server/test_db
import ./database
import ./firm { Firm, seeded }
import ./main

with scenarios
with Keys, KeyChecks = firm.server_keys()

// An older build, by the first column that it lacked.
table OldBuild                 | first_missing: Str {
  before_live_on               | "is_retired_by_responses"
  before_reopening_was_flagged | "has_applied"
}

fn OldBuild.steps(self) -> List<db.Step> {
  steps = database.Migrations.steps
  count = steps.find_where(
    step => step.statement().with_placeholders().contains("add column {@first_missing}")
  ) else panic("some step adds the column")
  copy steps[..count]
}

// Each of four offices has one case, with an action. The first three have an allowance and an
// appeal, which is in time, void or late. In the last, a version of 1 March cuts the deadline
// short.
const old_rows: Sql = """
  insert into account (name, role, token_hash)
    values ('ann', 'attorney', sha256('ann')), ('cal', 'clerk', sha256('cal'));
  insert into office (name, weekend)
    select 'Office ' || n, array['saturday', 'sunday'] from generate_series(1, 4) n;
  insert into event_kind (office_id, code, category)
    select id, code, category from office,
      (values ('action', 'notice'), ('allowance', 'notice'), ('response', 'filing'), ('appeal', 'filing')) kind (code, category);
  insert into patent_case (office_id, reference, title, opened_on, attorney_id)
    select id, 'P-' || id, 'Self-stirring teapot', '2024-01-05', 2 from office order by id;
  insert into rule (office_id, code, title, event_kind, met_by)
    select id, 'respond', 'Time to respond', 'action', 'response' from office order by id;
  insert into rule_version (rule_id, number, effective_on, transition, period_count, period_unit,
      extension_count, extension_unit, ended_by, citation, entered_by)
    select id, 1, '2020-01-01', 'new_events', 3, 'months', 3, 'months', array['allowance', 'appeal'], 'Order', 1
    from rule order by id;
  insert into rule_version (rule_id, number, effective_on, transition, period_count, period_unit, citation, entered_by)
    values (4, 2, '2027-03-01', 'pending', 2, 'months', 'Order', 1);
  insert into event (office_id, case_id, kind, date, recorded_by)
    select id, id, 'action', '2026-11-16', 3 from office order by id;
  insert into event (office_id, case_id, kind, date, responds_to, is_void, recorded_by) values
    (1, 1, 'appeal', '2027-05-17', 1, false, 3),
    (2, 2, 'appeal', '2026-12-01', 2, true, 3),
    (3, 3, 'appeal', '2027-05-18', 3, false, 3);
  insert into event (office_id, case_id, kind, date, recorded_by)
    select n, n, 'allowance', '2026-12-10', 3 from generate_series(1, 3) n;
  insert into deadline (event_id, rule_id, revision, status, version, ordinary_on, last_extendable_on,
      is_dismissed, is_on_worklist, reasoning) values
    (1, 1, 2, 'not_needed', 1, '2027-02-16', '2027-05-17', false, false, '[]'),
    (2, 2, 2, 'not_needed', 1, '2027-02-16', '2027-05-17', false, false, '[]'),
    (3, 3, 2, 'not_needed', 1, '2027-02-16', '2027-05-17', false, false, '[]'),
    (4, 4, 2, 'open', 2, '2027-01-18', '2027-01-18', false, true, '[]')
  """

fn after_upgrade(inserts: [Sql], scene: fn([Firm]), build: OldBuild = :before_live_on) {
  test_db.run(main.main, build.steps(), inserts: inserts, () => {
    scene([1, 2, 3, 4].map(id => Firm {
      office: id,
      respond: id,
      case: id,
      ann: seeded(2, "ann"),
      clerk: seeded(3, "cal"),
    }))
  })
}

test "neither the upgrade nor a recalculation after it raises a flag" {
  after_upgrade([old_rows], firms => {
    for ours in firms {
      expect ours.set_weekend(["saturday", "sunday"]).int_at("revised") == 0
      expect ours.ann.client.get("/deadlines/{ours.case}").int_at("revision") == 2
      expect not ours.docket()[0].ends_with("!")
    }
  })
}

test "the first change after the upgrade flags a deadline only if its appeal had been enough" {
  after_upgrade([old_rows], firms => {
    expect firms[0].void(5).int_at("revised") == 1
    expect firms[0].docket() == ["respond not_needed 1 null null !"]
    expect firms[2].void(7).int_at("revised") == 0
  })
}

test "straight after the upgrade, live_on hides no deadline that can be met" {
  after_upgrade([old_rows], firms => {
    expect firms[3].worklist("?live_on=2027-02-28") == ["respond"]
    expect firms[3].worklist("?live_on=2027-03-01").is_empty()
  })
}

test "the upgrade doesn't revise a deadline that an older build derived in another way" {
  stale: Sql = "update deadline set revision = 3, last_extendable_on = '2027-06-01' where id = 4"
  after_upgrade([old_rows, stale], firms => {
    expect firms[3].docket() == ["respond open 2 2027-01-18 2027-06-01"]
  })
}

// Each action has a wrong year. The first deadline had dates, the second was retired from the
// start, and the last two have never applied.
const none_applies: Sql = """
  update event set date = '2016-11-16' where kind = 'action';
  update event set is_void = true where kind <> 'action';
  delete from deadline;
  insert into deadline (event_id, rule_id, revision, status, ordinary_on, last_extendable_on,
      is_dismissed, is_on_worklist, reasoning) values
    (1, 1, 2, 'not_applicable', '2027-01-15', '2027-04-15', false, false, '[]'),
    (2, 2, 2, 'not_applicable', null, null, false, false, '[]'),
    (3, 3, 2, 'not_applicable', null, null, false, false, '[]'),
    (4, 4, 1, 'not_applicable', null, null, false, false, '[]');
  insert into history (event_id, rule_id, cause, subject_id, made_by, revision, status, moved_earlier, reasoning)
    select id, id, 'event_corrected', id, 3, revision, status, false, '[]'
    from (values (1, 1, 'met'), (1, 2, 'not_applicable'), (2, 1, 'not_needed'), (2, 2, 'not_applicable'),
      (3, 1, 'not_applicable'), (3, 2, 'not_applicable'), (4, 1, 'not_applicable')) entry (id, revision, status)
  """

test "a deadline that was stored as not applicable opens flagged, unless it had never applied" {
  after_upgrade([old_rows, none_applies], firms => {
    for ours in firms {
      expect ours.docket() == ["respond not_applicable null null null"]
      expect ours.correct(ours.case, "2026-11-16").int_at("moved_earlier") == 0
      expect ours.docket()[0].starts_with("respond open")
    }

    expect firms.map(ours => ours.docket()[0].ends_with("!")) == [true, true, false, false]
    expect firms[0].moved_from(0) == "2027-01-15 2027-04-15"
    expect firms[1].moved_from(0) == "2027-02-16 2027-05-17"
  })
}

test "the upgrade has a stored deadline name a filing that doesn't count, with no revision" {
  loose: Sql = """
    insert into event (office_id, case_id, kind, date, recorded_by) values (4, 4, 'response', '2026-12-20', 3)
    """
  after_upgrade([old_rows, loose], firms => {
    deadline = firms[3].ann.client.get("/deadlines/4")
    expect deadline.contains("The response of 2026-12-20 doesn't count")
    expect deadline.int_at("revision") == 2 and deadline.json_at("is_flagged") == "false"
  }, build: each(OldBuild.all))
}
