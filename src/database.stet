// The tables, and the rules that the database itself keeps.
import server/db
import server/db_rules
import server/idempotency_sql

pub type Migrations {}

// At startup the server runs any of these that it hasn't run before. To change a table, add a step
// at the end, and never edit one that has run.
pub Migrations is db.Schema {
  steps = [
    db.app_id("c65d9cefdf0efe2f"),
    idempotency_sql.create_table,
    db.step(
      "create_account",
      """
        create table account (
          id bigserial primary key,
          name text not null,
          role text not null check (role in ('attorney', 'clerk', 'supervisor')),
          token_hash bytea unique);
        insert into account (name, role) values ('admin', 'supervisor')
        """,
    ),
    db.step(
      "create_office",
      """
        create table office (
          id bigserial primary key,
          name text not null unique,
          weekend text[] not null);
        create table event_kind (
          id bigserial primary key,
          office_id bigint not null references office,
          code text not null,
          category text not null check (category in ('notice', 'filing')),
          unique (office_id, code));
        create table closure (
          id bigserial primary key,
          office_id bigint not null references office,
          first_day date not null,
          last_day date not null check (last_day >= first_day),
          reason text not null,
          is_withdrawn boolean not null default false);
        create index closure_by_office on closure (office_id, id)
        """,
    ),
    db.step(
      "create_rule",
      """
        create table rule (
          id bigserial primary key,
          office_id bigint not null references office,
          code text not null,
          title text not null,
          event_kind text not null,
          follows_id bigint,
          anchor text,
          met_by text not null,
          unique (office_id, code),
          unique (office_id, event_kind, id),
          foreign key (office_id, event_kind) references event_kind (office_id, code),
          foreign key (office_id, met_by) references event_kind (office_id, code),
          foreign key (office_id, event_kind, follows_id) references rule (office_id, event_kind, id),
          constraint chains_have_no_loops check (follows_id < id),
          check ((follows_id is null) = (anchor is null)));
        create table rule_version (
          id bigserial primary key,
          rule_id bigint not null references rule,
          number bigint not null,
          effective_on date not null,
          transition text not null,
          period_count bigint,
          period_unit text,
          extension_count bigint,
          extension_unit text,
          citation text not null,
          is_withdrawn boolean not null default false,
          entered_by bigint not null references account,
          entered_at timestamptz not null default now(),
          unique (rule_id, number),
          check ((period_count is null) = (period_unit is null)),
          check ((extension_count is null) = (extension_unit is null)))
        """,
    ),
    db.step(
      "create_case",
      """
        create table patent_case (
          id bigserial primary key,
          office_id bigint not null references office,
          reference text not null unique,
          title text not null,
          opened_on date not null,
          attorney_id bigint not null references account,
          unique (office_id, id));
        create index case_by_attorney on patent_case (attorney_id, id)
        """,
    ),
    db.step(
      "create_event",
      """
        create table event (
          id bigserial primary key,
          office_id bigint not null,
          case_id bigint not null,
          kind text not null,
          date date not null,
          responds_to bigint,
          note text,
          is_void boolean not null default false,
          recorded_by bigint not null references account,
          recorded_at timestamptz not null default now(),
          unique (case_id, id),
          foreign key (office_id, case_id) references patent_case (office_id, id),
          foreign key (office_id, kind) references event_kind (office_id, code),
          foreign key (case_id, responds_to) references event (case_id, id));
        create index event_by_office on event (office_id, id);
        create index event_by_response on event (responds_to);
        create table correction (
          id bigserial primary key,
          event_id bigint not null references event,
          old_date date not null,
          new_date date,
          reason text not null,
          made_by bigint not null references account,
          made_at timestamptz not null default now());
        create index correction_by_event on correction (event_id, id)
        """,
    ),
    db.step(
      "create_deadline",
      """
        create table deadline (
          id bigserial primary key,
          event_id bigint not null references event,
          rule_id bigint not null references rule,
          revision bigint not null,
          status text not null,
          version bigint,
          ordinary_on date,
          last_extendable_on date check (last_extendable_on >= ordinary_on),
          moved_from_ordinary_on date,
          moved_from_last_extendable_on date,
          is_dismissed boolean not null,
          is_on_worklist boolean not null,
          reasoning jsonb not null,
          unique (event_id, rule_id))
        """,
    ),
    db.step(
      "create_history",
      """
        create table history (
          id bigserial primary key,
          event_id bigint not null,
          rule_id bigint not null,
          cause text not null,
          subject_id bigint not null,
          made_by bigint not null references account,
          made_at timestamptz not null default now(),
          revision bigint not null,
          status text not null,
          version bigint,
          ordinary_on date,
          last_extendable_on date,
          moved_earlier boolean not null,
          reasoning jsonb not null,
          foreign key (event_id, rule_id) references deadline (event_id, rule_id));
        create index history_by_deadline on history (event_id, rule_id, id)
        """,
    ),
    db_rules.on_update("history_is_final", "history", "false"),
    db_rules.on_delete("history_is_kept", "history", "false"),
    db.step(
      "add_worklist",
      """
        alter table history add column note text;
        create index worklist_order on deadline ((moved_from_ordinary_on is null), ordinary_on, id)
          where is_on_worklist
        """,
    ),
    db_rules.on_update(
      "earlier_is_flagged",
      "deadline",
      """
        old.ordinary_on is null or new.moved_from_ordinary_on is not null
          or (new.ordinary_on >= old.ordinary_on and new.last_extendable_on >= old.last_extendable_on)
        """,
    ),
    db_rules.on_update(
      "flag_needs_its_attorney",
      "deadline",
      """
        old.moved_from_ordinary_on is null or new.moved_from_ordinary_on is not null or exists (
          select 1 from history
            join event on event.id = history.event_id
            join patent_case on patent_case.id = event.case_id
          where history.event_id = new.event_id and history.rule_id = new.rule_id
            and history.cause = 'acknowledged' and history.revision = new.revision
            and history.made_by = patent_case.attorney_id)
        """,
    ),
    db.step(
      "keep_flags_listed",
      """
        alter table deadline add constraint flag_is_on_worklist
          check (moved_from_ordinary_on is null or is_on_worklist)
        """,
    ),

    // Half a pair of dates would be read as none, and so would hide a deadline or its flag.
    db.step(
      "keep_open_deadlines_listed",
      """
        alter table deadline
          add constraint outstanding_is_on_worklist check (
            is_on_worklist or is_dismissed or status in ('met', 'met_in_extension', 'not_applicable')),
          add constraint dates_are_whole check (
            (ordinary_on is null) = (last_extendable_on is null)
              and (moved_from_ordinary_on is null) = (moved_from_last_extendable_on is null)
              and (ordinary_on is not null or status = 'not_applicable'))
        """,
    ),

    // Otherwise an old acknowledgement or dismissal would count for dates that nobody has seen.
    db_rules.on_update(
      "change_is_a_revision",
      "deadline",
      """
        (new.revision, new.status, new.version, new.ordinary_on, new.last_extendable_on)
            is not distinct from
            (old.revision, old.status, old.version, old.ordinary_on, old.last_extendable_on)
          or (new.revision > old.revision and not new.is_dismissed)
        """,
    ),

    // To lower a flag or to dismiss, the history's latest entry has to be that decision, by the
    // responsible attorney. This replaces the rule for flags alone, because each subquery slows
    // every row of a recalculation, even one that doesn't reach it.
    db_rules.on_update(
      "decision_needs_its_attorney",
      "deadline",
      """
        ((old.moved_from_ordinary_on is null or new.moved_from_ordinary_on is not null)
          and (old.is_dismissed or not new.is_dismissed))
        or (
          select history.revision = new.revision and history.made_by = patent_case.attorney_id
            and (old.moved_from_ordinary_on is null or new.moved_from_ordinary_on is not null
              or history.cause = 'acknowledged')
            and (old.is_dismissed or not new.is_dismissed or history.cause = 'dismissed')
          from history
            join event on event.id = history.event_id
            join patent_case on patent_case.id = event.case_id
          where history.event_id = new.event_id and history.rule_id = new.rule_id
          order by history.id desc limit 1)
        """,
    ),
    db_rules.drop("flag_needs_its_attorney"),

    // No route could revoke a stored token of the admin's.
    db.step(
      "admin_has_no_stored_token",
      """
        update account set token_hash = null where id = 1;
        alter table account add constraint admin_has_no_stored_token
          check (id <> 1 or token_hash is null)
        """,
    ),
    db_rules.on_update(
      "ceasing_to_apply_is_flagged",
      "deadline",
      """
        new.status <> 'not_applicable' or new.moved_from_ordinary_on is not null
          or old.is_dismissed or old.status in ('met', 'met_in_extension', 'not_applicable')
        """,
    ),
    db.step(
      "add_meets",
      """
        alter table event add column meets text[],
          add constraint meets_is_of_a_response
            check (meets is null or (cardinality(meets) > 0 and responds_to is not null))
        """,
    ),
    db.step(
      "add_conditions",
      """
        alter table rule_version
          add column only_if_missed boolean not null default false,
          add column ended_by text[] not null default array[]::text[],
          add constraint repeal_has_no_conditions
            check (period_count is not null or (not only_if_missed and cardinality(ended_by) = 0))
        """,
    ),

    // A deadline that has never been needed has no dates, and may be flagged even so.
    db.step(
      "add_not_needed",
      """
        alter table deadline
          drop constraint outstanding_is_on_worklist,
          add constraint outstanding_is_on_worklist check (
            is_on_worklist or is_dismissed
              or status in ('met', 'met_in_extension', 'not_applicable', 'not_needed')),
          drop constraint dates_are_whole,
          add constraint dates_are_whole check (
            (ordinary_on is null) = (last_extendable_on is null)
              and (moved_from_ordinary_on is null) = (moved_from_last_extendable_on is null)
              and (ordinary_on is not null or status in ('not_applicable', 'not_needed')));
        drop index worklist_order;
        create index worklist_order
          on deadline ((moved_from_ordinary_on is null), coalesce(ordinary_on, moved_from_ordinary_on), id)
          where is_on_worklist
        """,
    ),

    // An outstanding deadline that stops applying is flagged, as in the rule that this replaces,
    // and so is one that comes back from not being needed.
    db_rules.on_update(
      "going_or_coming_back_is_flagged",
      "deadline",
      """
        new.moved_from_ordinary_on is not null or (
          (new.status <> 'not_applicable' or old.is_dismissed
              or old.status in ('met', 'met_in_extension', 'not_applicable', 'not_needed'))
            and (old.status <> 'not_needed'
              or new.status in ('met', 'met_in_extension', 'not_applicable', 'not_needed')))
        """,
    ),
    db_rules.drop("ceasing_to_apply_is_flagged"),
    db.step(
      "add_retired_by_responses",
      "alter table deadline add column is_retired_by_responses boolean not null default false",
    ),
    db.step("add_amended_on", "alter table deadline add column amended_on date"),

    // Those two columns take a derivation to fill, which main does for the offices that exist now.
    db.step(
      "add_is_filled_in",
      """
        alter table office add column is_filled_in boolean not null default true;
        update office set is_filled_in = false
        """,
    ),

    // A deadline that was retired from the start has no dates, so only its history can tell.
    db.step(
      "add_has_applied",
      """
        alter table deadline add column has_applied boolean not null default true,
          add constraint applying_is_remembered check (has_applied or status = 'not_applicable');
        update deadline set has_applied = false
        where status = 'not_applicable' and ordinary_on is null and not exists (
          select 1 from history
          where history.event_id = deadline.event_id and history.rule_id = deadline.rule_id
            and history.status <> 'not_applicable')
        """,
    ),

    // The rule that this replaces only knew of coming straight back from not being needed.
    db_rules.on_update(
      "going_or_reopening_is_flagged",
      "deadline",
      """
        (new.has_applied or not old.has_applied) and (new.moved_from_ordinary_on is not null or (
          (new.status <> 'not_applicable' or old.is_dismissed
              or old.status in ('met', 'met_in_extension', 'not_applicable', 'not_needed'))
            and (not old.has_applied or old.status in ('open', 'filed_late')
              or new.status in ('met', 'met_in_extension', 'not_applicable', 'not_needed'))))
        """,
    ),
    db_rules.drop("going_or_coming_back_is_flagged"),

    // The reasoning is stored, so main has to go through the deadlines again when it says more.
    db.step("reword_reasoning", "update office set is_filled_in = false"),
  ]
}
