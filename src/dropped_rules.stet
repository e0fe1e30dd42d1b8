// Rules that the database no longer enforces. They're still steps in database.stet, since a step
// that has run can't be removed or edited. What replaced them is in database_rules.stet.
import server/db
import server/db_rules

// Replaced by `decision_needs_its_attorney`, which covers dismissals too.
pub const flag_needs_its_attorney = db_rules.on_update(
  "flag_needs_its_attorney",
  "deadline",
  """
    old.moved_from_ordinary_on is null or new.moved_from_ordinary_on is not null or exists (
      select 1 from history
        join event on event.id = history.event_id
        join patent_case on patent_case.id = event.case_id
      where history.event_id = new.event_id and history.rule_id = new.rule_id
        and history.cause = 'acknowledged' and history.revision = new.revision
        and history.made_by = patent_case.attorney_id)
    """,
)

// Both constraints are replaced in the step `add_not_needed`, which allows for `not_needed`.
pub const keep_open_deadlines_listed = db.step(
  "keep_open_deadlines_listed",
  """
    alter table deadline
      add constraint outstanding_is_on_worklist check (
        is_on_worklist or is_dismissed or status in ('met', 'met_in_extension', 'not_applicable')),
      add constraint dates_are_whole check (
        (ordinary_on is null) = (last_extendable_on is null)
          and (moved_from_ordinary_on is null) = (moved_from_last_extendable_on is null)
          and (ordinary_on is not null or status = 'not_applicable'))
    """,
)

// Replaced by `going_or_coming_back_is_flagged`, which added coming straight back from
// `not_needed`.
pub const ceasing_to_apply_is_flagged = db_rules.on_update(
  "ceasing_to_apply_is_flagged",
  "deadline",
  """
    new.status <> 'not_applicable' or new.moved_from_ordinary_on is not null
      or old.is_dismissed or old.status in ('met', 'met_in_extension', 'not_applicable')
    """,
)

// Replaced by `going_or_reopening_is_flagged`, which covers every way of coming back.
pub const going_or_coming_back_is_flagged = db_rules.on_update(
  "going_or_coming_back_is_flagged",
  "deadline",
  """
    new.moved_from_ordinary_on is not null or (
      (new.status <> 'not_applicable' or old.is_dismissed
          or old.status in ('met', 'met_in_extension', 'not_applicable', 'not_needed'))
        and (old.status <> 'not_needed'
          or new.status in ('met', 'met_in_extension', 'not_applicable', 'not_needed')))
    """,
)
