// How a deadline changes over its life: its revisions, the flag that it gets when it moves earlier,
// stops applying, is retired or is reopened, and what its attorney may do about it.
import json { Json }
import time { Date }
import ./chains { Status }

pub data Dates is Json { ordinary_on: Date, last_extendable_on: Date }

fn Dates.no_earlier_than(self, other: Dates) -> Dates {
  Dates {
    ordinary_on: max(@ordinary_on, other.ordinary_on),
    last_extendable_on: max(@last_extendable_on, other.last_extendable_on),
  }
}

// What the rules and the record come to now. `version` is the one that governs, and `dates` are
// those that it gives, even if the deadline isn't needed.
pub data Outcome {
  status: Status,
  version: Int?,
  dates: Dates?,

  // The filings that respond to its chain's event are enough to make it `not_needed`.
  is_retired_by_responses: Bool = false,
} where (status is :not_applicable) == (dates is none)

// A deadline that doesn't apply, or isn't needed, shows no dates.
fn dates_to_show(status: Status, dates: Dates?) -> Dates? {
  if status is :not_applicable | :not_needed { none } else { dates }
}

fn Outcome.shown_dates(self) -> Dates? { dates_to_show(@status, @dates) }

pub data Standing {
  // It goes up whenever the status, the version or the dates change, or it loses its responses.
  revision: Int,
  status: Status,
  version: Int?,

  // While it shows no dates, these are the ones that it has moved earlier if it comes back before.
  // They're none if it has never shown any.
  dates: Dates?,

  // The flag, which holds the dates from before the first change that hasn't been acknowledged.
  moved_from: Dates?,
  is_dismissed: Bool,
  is_retired_by_responses: Bool,  // as in its latest outcome
  has_applied: Bool,              // It has had some status besides `not_applicable`.
} where has_applied or status is :not_applicable

// A deadline before its first outcome.
pub const unborn = Standing {
  revision: 0,
  status: :not_applicable,
  version: none,
  dates: none,
  moved_from: none,
  is_dismissed: false,
  is_retired_by_responses: false,
  has_applied: false,
}

// A new deadline isn't flagged, unless it's retired from the start.
claim every outcome: Outcome {
  outcome.status is :not_needed or not unborn.revised(outcome).is_flagged()
}

pub fn Standing.shown_dates(self) -> Dates? { dates_to_show(@status, @dates) }

pub fn Standing.is_flagged(self) -> Bool { @moved_from is not none }

fn Standing.is_outstanding(self) -> Bool { @status is :open | :filed_late and not @is_dismissed }

pub fn Standing.is_on_worklist(self) -> Bool {
  claim if @moved_from is not none { result }
  claim if @status is :open | :filed_late and not @is_dismissed { result }

  // Nothing else clutters it.
  claim if result and @moved_from is none { @status is :open | :filed_late and not @is_dismissed }

  @is_flagged() or @is_outstanding()
}

pub fn Standing.moves_earlier(self, outcome: Outcome) -> Bool {
  (some(before), some(after)) = (@dates, outcome.shown_dates()) else return false
  after.ordinary_on < before.ordinary_on or after.last_extendable_on < before.last_extendable_on
}

// Whether it stays retired, but the filings that respond to its event are no longer enough.
fn Standing.loses_its_responses(self, outcome: Outcome) -> Bool {
  (@status, outcome.status) is (:not_needed, :not_needed)
    and @is_retired_by_responses
    and not outcome.is_retired_by_responses
}

fn Standing.needs_flag(self, outcome: Outcome) -> Bool {
  match outcome.status {
    :not_applicable => @is_outstanding()
    :not_needed if @status is :not_needed => @loses_its_responses(outcome)
    :not_needed => not outcome.is_retired_by_responses and not @is_dismissed
    :open | :filed_late =>
      (@has_applied and @status is not :open | :filed_late) or @moves_earlier(outcome)
    :met | :met_in_extension => @moves_earlier(outcome)
  }
}

// The dates that the attorney may be relying on. A move to before them has to be flagged.
spec fn Standing.relied_on(self) -> Dates? { @moved_from else @dates }

spec fn is_no_earlier(after: Dates?, before: Dates?) -> Bool {
  was = before else return true
  after is some(now)
    and was.ordinary_on <= now.ordinary_on
    and was.last_extendable_on <= now.last_extendable_on
}

pub fn Standing.revised(self, outcome: Outcome) -> Standing {
  // It takes on the outcome, but keeps its old dates while it shows none.
  claim result.status == outcome.status and result.version == outcome.version
  claim result.is_retired_by_responses == outcome.is_retired_by_responses
  claim result.has_applied == (@has_applied or outcome.status is not :not_applicable)
  claim result.dates
    == if outcome.status is :not_applicable | :not_needed { @dates } else { outcome.dates }

  // It's `not_needed`, and its responses aren't enough for that.
  spec is_retired_by_others = outcome.status is :not_needed and not outcome.is_retired_by_responses

  // The five causes of a flag, in README.md's order. They're written apart from `needs_flag`, which
  // they check.
  spec moves_earlier =
    outcome.status is not :not_applicable | :not_needed and not is_no_earlier(outcome.dates, @dates)
  spec stops_applying = @dates is not none
    and @status is :open | :filed_late
    and not @is_dismissed
    and outcome.status is :not_applicable
  spec becomes_retired = @status is not :not_needed and is_retired_by_others and not @is_dismissed
  spec outlasts_responses =
    @status is :not_needed and @is_retired_by_responses and is_retired_by_others
  spec reopens =
    @has_applied and @status is not :open | :filed_late and outcome.status is :open | :filed_late

  // Nothing else raises it, and no recalculation lowers it.
  claim result.is_flagged()
    == (@is_flagged()
      or moves_earlier
      or stops_applying
      or becomes_retired
      or outlasts_responses
      or reopens)

  // The flag holds the dates that the deadline had just before it was raised, however often they
  // move again. If it had none, it holds those that its version gives it.
  claim if result.is_flagged() {
    result.moved_from == if @is_flagged() { @moved_from } else { @dates else outcome.dates }
  }

  // A revision ends a dismissal, and without one nothing that's shown changes at all.
  claim if @revision > 0
      and not outlasts_responses
      and (result.status, result.version, result.dates) == (@status, @version, @dates) {
    result == Standing { ..self, is_retired_by_responses: outcome.is_retired_by_responses }
  } else {
    result.revision == @revision + 1 and not result.is_dismissed
  }

  // The rest are harms that must never happen. They overlap the rules above on purpose, so that a
  // mistake in one of those is caught. First, the dates that are relied on never get earlier.
  claim is_no_earlier(result.relied_on(), @relied_on())

  // No recalculation takes a deadline off the worklist, unless a filing met it in time or retired
  // it.
  claim if @dates is not none and @is_on_worklist() {
    result.is_on_worklist()
      or result.status is :met | :met_in_extension
      or (result.status is :not_needed and outcome.is_retired_by_responses)
  }

  // One that was met or retired, and turns out to be outstanding, doesn't come back unseen.
  claim if @status is :met | :met_in_extension | :not_needed
      and result.status is :open | :filed_late {
    result.is_flagged() and result.is_on_worklist()
  }

  // Other events never come to be all that keeps a deadline off the worklist, unless its attorney
  // had dismissed it. Nor can they accept that by acknowledging a revision from before it.
  spec was_retired_by_others = @status is :not_needed and not @is_retired_by_responses
  claim if is_retired_by_others and not was_retired_by_others and not @is_dismissed {
    result.is_on_worklist() and result.revision > @revision
  }

  // What an attorney said of one revision doesn't carry over to other dates.
  claim if result.dates != @dates or result.status != @status {
    result.revision > @revision and not result.is_dismissed
  }

  dates = outcome.shown_dates() else @dates
  is_same = outcome.status == @status and outcome.version == @version and dates == @dates
  if is_same and @revision > 0 and not @loses_its_responses(outcome) {
    return Standing { ..self, is_retired_by_responses: outcome.is_retired_by_responses }
  }

  raises_flag = @needs_flag(outcome) and not @is_flagged()
  Standing {
    revision: @revision + 1,
    status: outcome.status,
    version: outcome.version,
    dates,
    moved_from: if raises_flag { @dates else outcome.dates } else { @moved_from },
    is_dismissed: false,
    is_retired_by_responses: outcome.is_retired_by_responses,
    has_applied: @has_applied or outcome.status is not :not_applicable,
  }
}

// ## The attorney's decisions

pub type Decision = acknowledge | dismiss | restore
pub type Refusal = not_responsible | stale_revision | not_flagged | not_outstanding | not_dismissed

// Who is deciding, and the revision that they were looking at.
pub data Review { attorney_id: Int, revision: Int }

pub fn Standing.decided(self, decision: Decision, review: Review, responsible_id: Int) -> Standing {
  // Nobody is taken to have accepted earlier dates than before, unless they were shown those.
  claim if succeeds and @dates is not none {
    is_no_earlier(result.relied_on(), @relied_on())
      or (decision is :acknowledge
        and @shown_dates() is some(shown)
        and result.relied_on() == some(shown))
  }

  // Only the responsible attorney decides, and only about the revision that's current.
  claim if succeeds {
    review.attorney_id == responsible_id and review.revision == @revision
  }

  // An acknowledgement is the only decision that lowers a flag, and they can always give one.
  claim if succeeds {
    result.is_flagged() == (@is_flagged() and decision is not :acknowledge)
  }

  claim if decision is :acknowledge
      and @is_flagged()
      and review == Review { attorney_id: responsible_id, revision: @revision } {
    succeeds
  }

  // An open deadline stays on the worklist through any decision but its dismissal.
  claim if succeeds and @status is :open | :filed_late and not @is_dismissed {
    result.is_on_worklist() or decision is :dismiss
  }

  // One that isn't needed can't be dismissed.
  claim if @status is :not_needed and decision is :dismiss { fails }

  // A decision changes the flag or the dismissal, and nothing else but dates that aren't shown.
  claim if succeeds {
    result == match decision {
      :acknowledge
        if @status is :not_applicable | :not_needed and result.dates != @dates => Standing {
          ..self,
          revision: @revision + 1,
          dates: result.dates,
          moved_from: none,
        }
      :acknowledge => Standing { ..self, moved_from: none }
      :dismiss | :restore => Standing { ..self, is_dismissed: decision is :dismiss }
    }
  }

  if review.attorney_id != responsible_id { fail Refusal.not_responsible }
  if review.revision != @revision { fail Refusal.stale_revision }

  match decision {
    :acknowledge => {
      accepted = @moved_from else fail Refusal.not_flagged
      if @shown_dates() is not none { return Standing { ..self, moved_from: none } }

      // It shows no dates, so its move isn't accepted, and is flagged again if it comes back.
      dates = @dates.map(unseen => unseen.no_earlier_than(accepted))
      revision = if dates == @dates { @revision } else { @revision + 1 }
      Standing { ..self, revision, dates, moved_from: none }
    }
    :dismiss => {
      if not @is_outstanding() { fail Refusal.not_outstanding }
      Standing { ..self, is_dismissed: true }
    }
    :restore => {
      if not @is_dismissed { fail Refusal.not_dismissed }
      Standing { ..self, is_dismissed: false }
    }
  }
}
