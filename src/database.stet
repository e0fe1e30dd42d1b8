// The tables, as the steps that build them. To see what the database enforces today, read
// database_rules.stet.
import server/db
import server/db_rules
import server/idempotency_sql
import ./database_rules
import ./dropped_rules

pub type Migrations {}

// At startup the server runs any of these that it hasn't run before. To change a table, add a step
// at the end, and never edit one that has run.
pub Migrations is db.Schema {
  steps = [
    db.app_id("c65d9cefdf0efe2f"),
    idempotency_sql.create_table,
    db.step(
      "create_account",
      """
        create table account (
          id bigserial primary key,
          name text not null,
          role text not null check (role in ('attorney', 'clerk', 'supervisor')),
          token_hash bytea unique);
        insert into account (name, role) values ('admin', 'supervisor')
        """,
    ),
    db.step(
      "create_office",
      """
        create table office (
          id bigserial primary key,
          name text not null unique,
          weekend text[] not null);
        create table event_kind (
          id bigserial primary key,
          office_id bigint not null references office,
          code text not null,
          category text not null check (category in ('notice', 'filing')),
          unique (office_id, code));
        create table closure (
          id bigserial primary key,
          office_id bigint not null references office,
          first_day date not null,
          last_day date not null check (last_day >= first_day),
          reason text not null,
          is_withdrawn boolean not null default false);
        create index closure_by_office on closure (office_id, id)
        """,
    ),
    db.step(
      "create_rule",
      """
        create table rule (
          id bigserial primary key,
          office_id bigint not null references office,
          code text not null,
          title text not null,
          event_kind text not null,
          follows_id bigint,
          anchor text,
          met_by text not null,
          unique (office_id, code),
          unique (office_id, event_kind, id),
          foreign key (office_id, event_kind) references event_kind (office_id, code),
          foreign key (office_id, met_by) references event_kind (office_id, code),
          foreign key (office_id, event_kind, follows_id) references rule (office_id, event_kind, id),
          constraint chains_have_no_loops check (follows_id < id),
          check ((follows_id is null) = (anchor is null)));
        create table rule_version (
          id bigserial primary key,
          rule_id bigint not null references rule,
          number bigint not null,
          effective_on date not null,
          transition text not null,
          period_count bigint,
          period_unit text,
          extension_count bigint,
          extension_unit text,
          citation text not null,
          is_withdrawn boolean not null default false,
          entered_by bigint not null references account,
          entered_at timestamptz not null default now(),
          unique (rule_id, number),
          check ((period_count is null) = (period_unit is null)),
          check ((extension_count is null) = (extension_unit is null)))
        """,
    ),
    db.step(
      "create_case",
      """
        create table patent_case (
          id bigserial primary key,
          office_id bigint not null references office,
          reference text not null unique,
          title text not null,
          opened_on date not null,
          attorney_id bigint not null references account,
          unique (office_id, id));
        create index case_by_attorney on patent_case (attorney_id, id)
        """,
    ),
    db.step(
      "create_event",
      """
        create table event (
          id bigserial primary key,
          office_id bigint not null,
          case_id bigint not null,
          kind text not null,
          date date not null,
          responds_to bigint,
          note text,
          is_void boolean not null default false,
          recorded_by bigint not null references account,
          recorded_at timestamptz not null default now(),
          unique (case_id, id),
          foreign key (office_id, case_id) references patent_case (office_id, id),
          foreign key (office_id, kind) references event_kind (office_id, code),
          foreign key (case_id, responds_to) references event (case_id, id));
        create index event_by_office on event (office_id, id);
        create index event_by_response on event (responds_to);
        create table correction (
          id bigserial primary key,
          event_id bigint not null references event,
          old_date date not null,
          new_date date,
          reason text not null,
          made_by bigint not null references account,
          made_at timestamptz not null default now());
        create index correction_by_event on correction (event_id, id)
        """,
    ),
    db.step(
      "create_deadline",
      """
        create table deadline (
          id bigserial primary key,
          event_id bigint not null references event,
          rule_id bigint not null references rule,
          revision bigint not null,
          status text not null,
          version bigint,
          ordinary_on date,
          last_extendable_on date check (last_extendable_on >= ordinary_on),
          moved_from_ordinary_on date,
          moved_from_last_extendable_on date,
          is_dismissed boolean not null,
          is_on_worklist boolean not null,
          reasoning jsonb not null,
          unique (event_id, rule_id))
        """,
    ),
    db.step(
      "create_history",
      """
        create table history (
          id bigserial primary key,
          event_id bigint not null,
          rule_id bigint not null,
          cause text not null,
          subject_id bigint not null,
          made_by bigint not null references account,
          made_at timestamptz not null default now(),
          revision bigint not null,
          status text not null,
          version bigint,
          ordinary_on date,
          last_extendable_on date,
          moved_earlier boolean not null,
          reasoning jsonb not null,
          foreign key (event_id, rule_id) references deadline (event_id, rule_id));
        create index history_by_deadline on history (event_id, rule_id, id)
        """,
    ),
    database_rules.history_is_final,
    database_rules.history_is_kept,
    db.step(
      "add_worklist",
      """
        alter table history add column note text;
        create index worklist_order on deadline ((moved_from_ordinary_on is null), ordinary_on, id)
          where is_on_worklist
        """,
    ),
    database_rules.earlier_is_flagged,
    dropped_rules.flag_needs_its_attorney,
    database_rules.keep_flags_listed,
    dropped_rules.keep_open_deadlines_listed,
    database_rules.change_is_a_revision,
    database_rules.decision_needs_its_attorney,
    db_rules.drop("flag_needs_its_attorney"),
    database_rules.admin_has_no_stored_token,
    dropped_rules.ceasing_to_apply_is_flagged,
    db.step(
      "add_meets",
      """
        alter table event add column meets text[],
          add constraint meets_is_of_a_response
            check (meets is null or (cardinality(meets) > 0 and responds_to is not null))
        """,
    ),
    db.step(
      "add_conditions",
      """
        alter table rule_version
          add column only_if_missed boolean not null default false,
          add column ended_by text[] not null default array[]::text[],
          add constraint repeal_has_no_conditions
            check (period_count is not null or (not only_if_missed and cardinality(ended_by) = 0))
        """,
    ),
    database_rules.add_not_needed,
    dropped_rules.going_or_coming_back_is_flagged,
    db_rules.drop("ceasing_to_apply_is_flagged"),
    db.step(
      "add_retired_by_responses",
      "alter table deadline add column is_retired_by_responses boolean not null default false",
    ),
    db.step("add_amended_on", "alter table deadline add column amended_on date"),

    // While `is_filled_in` is false, upgrade.stet refreshes the office's deadlines at the next
    // start. Here that's to derive `is_retired_by_responses` and `amended_on`.
    db.step(
      "add_is_filled_in",
      """
        alter table office add column is_filled_in boolean not null default true;
        update office set is_filled_in = false
        """,
    ),

    // A deadline that was retired from the start has no dates, so only its history can tell.
    db.step(
      "add_has_applied",
      """
        alter table deadline add column has_applied boolean not null default true,
          add constraint applying_is_remembered check (has_applied or status = 'not_applicable');
        update deadline set has_applied = false
        where status = 'not_applicable' and ordinary_on is null and not exists (
          select 1 from history
          where history.event_id = deadline.event_id and history.rule_id = deadline.rule_id
            and history.status <> 'not_applicable')
        """,
    ),
    database_rules.going_or_reopening_is_flagged,
    db_rules.drop("going_or_coming_back_is_flagged"),

    // The reasoning is stored, so upgrade.stet has to refresh the deadlines whenever it says more.
    db.step("reword_reasoning", "update office set is_filled_in = false"),
  ]
}
