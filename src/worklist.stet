// The attorneys' worklist, and their decisions about what's on it.
import error
import json { Json }
import server/db { Page, Tx }
import server/http { SignedIn }
import server/verbs { Verbs }
import ./access { Attorney }
import ./api { Paging, Remark }
import ./calendar { EnteredDate }
import ./cases
import ./deadline_rows { DeadlineRow }
import ./deadlines { Deadline, Listed }
import ./history { Cause, Change, NewEntry }
import ./standing { Decision, Refusal, Review }

pub fn add_routes(edit router: http.Router<Text>) {
  router.query("GET /worklist", show_worklist)
  router.change("POST /deadlines/:id/acknowledge", acknowledge)
  router.change("POST /deadlines/:id/dismiss", dismiss)
  router.change("POST /deadlines/:id/restore", restore)
}

data Filter is http.Query { attorney_id: Int? = none, due_by: EnteredDate? = none }

// This is apart from the other filters because an empty value is refused.
data Liveness { live_on: EnteredDate? = none }
Liveness is http.Query { null_is_none = false }

// Unless they name an attorney, an attorney gets their own, and anyone else the whole firm's.
fn show_worklist(
  caller: SignedIn<Text>,
  edit tx: Tx,
  filter: Filter,
  liveness: Liveness,
  paging: Paging,
) -> Page<Deadline> {
  var rows = deadlines.listed().where("is_on_worklist")
  if (filter.attorney_id else access.attorney_id(caller)) is some(id) {
    cases.check_is_attorney(edit tx, id)
    rows = rows.where("attorney_id = {id}")
  }

  // A flag is shown however far off its deadline is. This bounds the worklist's own order, so that
  // Postgres reads one page of the index, even just after a change has flagged most rows.
  if filter.due_by is some(day) {
    rows = rows.where("(is_unflagged, listed_on) <= (true, {day}::date)")
  }

  // A flag is shown even if its deadline has run out, or a move into the past would go unseen.
  // Before a case's opening, a `new_cases` version may give a filing other dates than those shown.
  if liveness.live_on is some(day) {
    rows = rows.where(
      "(not is_unflagged or last_extendable_on >= {day} or amended_on > {day} or opened_on > {day})"
    )
  }

  deadlines.views(tx.page<Listed>(rows, "is_unflagged, listed_on, id", paging.page()))
}

// `revision` is the one that the attorney has read, so they can't sign off on dates they haven't
// seen.
data Seen is Json { revision: Int, note: Remark? = none }

fn acknowledge(attorney: Attorney, edit tx: Tx, id: Int, seen: Seen) {
  decide(edit tx, attorney, id, :acknowledge, seen)
}

fn dismiss(attorney: Attorney, edit tx: Tx, id: Int, seen: Seen) {
  if seen.note is none {
    fail api.bad_field("note", "has to say why the deadline is dismissed")
  }

  decide(edit tx, attorney, id, :dismiss, seen)
}

fn restore(attorney: Attorney, edit tx: Tx, id: Int, seen: Seen) {
  decide(edit tx, attorney, id, :restore, seen)
}

fn decide(edit tx: Tx, attorney: Attorney, id: Int, decision: Decision, seen: Seen) {
  office_id = deadlines.find(edit tx, id).office_id
  turn = access.take_turn(edit tx, office_id)

  // It's read again, since it may have moved or been reassigned during the wait.
  Listed { row: before, attorney_id, .. } = deadlines.find(edit tx, id)
  review = Review { attorney_id: attorney.id, revision: seen.revision }
  decided = before.standing().decided(decision, review, attorney_id) catch refusal {
    fail refusal_error(refusal)
  }

  after =
    DeadlineRow(before.event_id, before.rule_id, decided, before.amended_on, before.reasoning.value)
  tx.save(access.editable_deadlines(turn), before, after)
  change = Change { cause: cause_of(decision), subject_id: id, made_by: attorney.id }
  history.append(edit tx, turn, [
    NewEntry { ..history.entry(change, after, false), note: seen.note },
  ])
}

table cause_of(decision: Decision) -> Cause {
  :acknowledge => :acknowledged
  :dismiss     => :dismissed
  :restore     => :restored
}

fn refusal_error(refusal: Refusal) -> error.Error {
  match refusal {
    :not_responsible =>
      error.forbidden("only the responsible attorney may do that", code: "not_responsible")
    :stale_revision => error.conflict(
      "that isn't the deadline's current revision, so read it again",
      code: "stale_revision",
    )
    :not_flagged => error.conflict("the deadline isn't flagged", code: "not_flagged")
    :not_outstanding => error.conflict("the deadline isn't outstanding", code: "not_outstanding")
    :not_dismissed => error.conflict("the deadline isn't dismissed", code: "not_dismissed")
  }
}
