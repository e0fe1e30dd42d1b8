// The rules that the database enforces today, whoever writes. Besides these there are only the keys
// and checks that database.stet declares along with their columns. Each is one of its steps, so
// never edit one: add another, drop this one, and move it to dropped_rules.stet.
import server/db
import server/db_rules

// ## The worklist

// A flagged deadline is on the worklist.
pub const keep_flags_listed = db.step(
  "keep_flags_listed",
  """
    alter table deadline add constraint flag_is_on_worklist
      check (moved_from_ordinary_on is null or is_on_worklist)
    """,
)

// An outstanding deadline is on the worklist. Half a pair of dates would be read as none, and so
// would hide a deadline or its flag. One that has never been needed has no dates, and may be
// flagged even so. The index is for the worklist's order.
pub const add_not_needed = db.step(
  "add_not_needed",
  """
    alter table deadline
      drop constraint outstanding_is_on_worklist,
      add constraint outstanding_is_on_worklist check (
        is_on_worklist or is_dismissed
          or status in ('met', 'met_in_extension', 'not_applicable', 'not_needed')),
      drop constraint dates_are_whole,
      add constraint dates_are_whole check (
        (ordinary_on is null) = (last_extendable_on is null)
          and (moved_from_ordinary_on is null) = (moved_from_last_extendable_on is null)
          and (ordinary_on is not null or status in ('not_applicable', 'not_needed')));
    drop index worklist_order;
    create index worklist_order
      on deadline ((moved_from_ordinary_on is null), coalesce(ordinary_on, moved_from_ordinary_on), id)
      where is_on_worklist
    """,
)

// ## Flags and revisions

pub const earlier_is_flagged = db_rules.on_update(
  "earlier_is_flagged",
  "deadline",
  """
    old.ordinary_on is null or new.moved_from_ordinary_on is not null
      or (new.ordinary_on >= old.ordinary_on and new.last_extendable_on >= old.last_extendable_on)
    """,
)

// An outstanding deadline that stops applying is flagged, and so is one that becomes open or late
// once it has applied. That it has applied is never forgotten.
pub const going_or_reopening_is_flagged = db_rules.on_update(
  "going_or_reopening_is_flagged",
  "deadline",
  """
    (new.has_applied or not old.has_applied) and (new.moved_from_ordinary_on is not null or (
      (new.status <> 'not_applicable' or old.is_dismissed
          or old.status in ('met', 'met_in_extension', 'not_applicable', 'not_needed'))
        and (not old.has_applied or old.status in ('open', 'filed_late')
          or new.status in ('met', 'met_in_extension', 'not_applicable', 'not_needed'))))
    """,
)

// Otherwise an old acknowledgement or dismissal would count for dates that nobody has seen.
pub const change_is_a_revision = db_rules.on_update(
  "change_is_a_revision",
  "deadline",
  """
    (new.revision, new.status, new.version, new.ordinary_on, new.last_extendable_on)
        is not distinct from
        (old.revision, old.status, old.version, old.ordinary_on, old.last_extendable_on)
      or (new.revision > old.revision and not new.is_dismissed)
    """,
)

// To lower a flag or to dismiss, the history's latest entry has to be that decision, by the
// responsible attorney. It's one rule for both, because each subquery slows every row of a
// recalculation, even one that doesn't reach it.
pub const decision_needs_its_attorney = db_rules.on_update(
  "decision_needs_its_attorney",
  "deadline",
  """
    ((old.moved_from_ordinary_on is null or new.moved_from_ordinary_on is not null)
      and (old.is_dismissed or not new.is_dismissed))
    or (
      select history.revision = new.revision and history.made_by = patent_case.attorney_id
        and (old.moved_from_ordinary_on is null or new.moved_from_ordinary_on is not null
          or history.cause = 'acknowledged')
        and (old.is_dismissed or not new.is_dismissed or history.cause = 'dismissed')
      from history
        join event on event.id = history.event_id
        join patent_case on patent_case.id = event.case_id
      where history.event_id = new.event_id and history.rule_id = new.rule_id
      order by history.id desc limit 1)
    """,
)

// ## The history and the accounts

pub const history_is_final = db_rules.on_update("history_is_final", "history", "false")

pub const history_is_kept = db_rules.on_delete("history_is_kept", "history", "false")

// No route could revoke a stored token of the admin's.
pub const admin_has_no_stored_token = db.step(
  "admin_has_no_stored_token",
  """
    update account set token_hash = null where id = 1;
    alter table account add constraint admin_has_no_stored_token
      check (id <> 1 or token_hash is null)
    """,
)
