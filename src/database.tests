// These go round the routes, to show that the database keeps its rules against any writer.
import keys
import server/scenarios
import server/test_db
import ./access
import ./firm { Firm, created, set_up, with_server }

with scenarios
with Keys, KeyChecks = firm.server_keys()

type Mischief =
  | move_ordinary
  | move_last
  | move_unannounced
  | lower_flag
  | lower_half_a_flag
  | hide_flag
  | hide_open
  | hide_late
  | end_unflagged
  | meet
  | retire
  | reopen_unflagged
  | forget_applying
  | dismiss
  | stay_dismissed
  | erase_deadline
  | edit_history
  | erase_history
  | move_later

// `signed` is an entry to add to deadline 1's history in the same transaction.
fn commit(mischief: Mischief, signed: Signature? = none) {
  db.transaction(tx => {
    turn = access.take_turn(edit tx, 1)
    (deadlines, history) = (access.editable_deadlines(turn), access.editable_history(turn))
    if signed is some(entry) {
      tx.execute("""
        insert into {history}
          (event_id, rule_id, cause, subject_id, made_by, revision, status, moved_earlier, reasoning)
        values (1, 1, {entry.cause}, 1, {entry.made_by}, {entry.revision}, 'open', false, '[]')
        """)
    }

    tx.must_change(match mischief {
      :move_ordinary =>
        "update {deadlines} set revision = revision + 1, ordinary_on = ordinary_on - 1 where id = 2"
      :move_last => "update {deadlines} set revision = revision + 1, last_extendable_on = last_extendable_on - 1 where id = 2"
      :move_unannounced => "update {deadlines} set ordinary_on = ordinary_on - 1 where id = 1"
      :lower_flag => "update {deadlines} set moved_from_ordinary_on = null, moved_from_last_extendable_on = null where id = 1"
      :lower_half_a_flag =>
        "update {deadlines} set moved_from_last_extendable_on = null where id = 1"
      :hide_flag => "update {deadlines} set is_on_worklist = false where id = 1"
      :hide_open => "update {deadlines} set is_on_worklist = false where id = 2"
      :hide_late => "update {deadlines} set revision = revision + 1, status = 'filed_late', is_on_worklist = false where id = 2"
      :end_unflagged => "update {deadlines} set revision = revision + 1, status = 'not_applicable', is_on_worklist = false where id = 2"
      :meet => "update {deadlines} set revision = revision + 1, status = 'met', is_on_worklist = false where id = 2"
      :retire => "update {deadlines} set revision = revision + 1, status = 'not_needed', is_on_worklist = false where id = 2"
      :reopen_unflagged => "update {deadlines} set revision = revision + 1, status = 'open', is_on_worklist = true where id = 2"
      :forget_applying => "update {deadlines} set has_applied = false where id = 2"
      :dismiss => "update {deadlines} set is_dismissed = true where id = 1"
      :stay_dismissed => "update {deadlines} set revision = revision + 1, last_extendable_on = last_extendable_on + 2 where id = 1"
      :erase_deadline => "delete from {deadlines} where id = 2"
      :edit_history => "update {history} set made_by = 1"
      :erase_history => "delete from {history}"
      :move_later => "update {deadlines} set revision = revision + 1, last_extendable_on = last_extendable_on + 2 where id = 2"
    })
  })
}

data Signature { cause: Text, made_by: Int, revision: Int = 2 }

// Returns the name of the rule or the constraint that refuses the write.
fn refusal(mischief: Mischief, signed: Signature? = none) -> Text? {
  with db.Pool = db.new_pool(), db.Db = test_db.of_scene() {
    commit(mischief, signed) catch e {
      return if e.cause is :constraint(name) { "{name}" } else { "{e.log_tag()}" }
    }
  }

  none
}

// Both deadlines are open, in revision 2. Deadline 1 is flagged, and 2 has been acknowledged.
fn with_one_flag() -> Firm {
  ours = set_up()
  _ = ours.correct(created(ours.record("office_action", "2026-12-08")), "2026-12-01")
  expect ours.ann.decide("acknowledge", 2, 2).status() == 204
  ours
}

test "the database refuses to lose a flag or to rewrite the history" {
  with_server(() => {
    _ = with_one_flag()
    expect refusal(:move_later) is none
    expect refusal(:move_ordinary) == "earlier_is_flagged"
    expect refusal(:move_last) == "earlier_is_flagged"
    expect refusal(:move_unannounced) == "change_is_a_revision"
    expect refusal(:lower_flag) == "decision_needs_its_attorney"
    expect refusal(:lower_half_a_flag) == "dates_are_whole"
    expect refusal(:hide_flag) == "flag_is_on_worklist"
    expect refusal(:edit_history) == "history_is_final"
    expect refusal(:erase_history) == "history_is_kept"
  })
}

test "the database keeps an outstanding deadline on the worklist" {
  with_server(() => {
    ann = with_one_flag().ann
    expect refusal(:hide_open) == "outstanding_is_on_worklist"
    expect refusal(:hide_late) == "outstanding_is_on_worklist"
    expect refusal(:end_unflagged) == "going_or_reopening_is_flagged"
    expect refusal(:erase_deadline) == "foreign_key"
    expect refusal(:dismiss) == "decision_needs_its_attorney"

    // A dismissal doesn't outlast its revision, and can't be used again once it's been undone.
    expect ann.decide("dismiss", 1, 2).status() == 204
    expect refusal(:stay_dismissed) == "change_is_a_revision"
    expect ann.decide("restore", 1, 2).status() == 204
    expect refusal(:dismiss) == "decision_needs_its_attorney"
  })
}

test "the database lets a met or retired deadline come back only with a flag, by any path" {
  settle = each(Mischief.meet, :retire)
  with_server(() => {
    _ = with_one_flag()
    expect refusal(settle) is none
    expect refusal(:reopen_unflagged) == "going_or_reopening_is_flagged"
    expect refusal(:end_unflagged) is none
    expect refusal(:reopen_unflagged) == "going_or_reopening_is_flagged"
    expect refusal(:forget_applying) == "going_or_reopening_is_flagged"
  })
}

test "the database takes only the right decision, by the right attorney, of the current revision" {
  with_server(() => {
    ours = with_one_flag()
    bo = firm.hire("bo", "attorney")
    for (mischief, cause, other) in [
      (Mischief.lower_flag, "acknowledged", "dismissed"),
      (Mischief.dismiss, "dismissed", "acknowledged"),
    ] {
      right = Signature { cause, made_by: ours.ann.id }
      for wrong in [
        Signature { ..copy right, cause: other },
        Signature { ..copy right, made_by: bo.id },
        Signature { ..copy right, revision: 1 },
      ] {
        expect refusal(mischief, wrong) == "decision_needs_its_attorney"
      }

      expect refusal(mischief, right) is none
    }
  })
}
