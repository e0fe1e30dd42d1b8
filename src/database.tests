// These go round the routes, to show that the database keeps its rules against any writer.
import error
import keys
import server/scenarios
import server/test_db
import ./access
import ./firm { created, set_up, with_server }

with scenarios
with Keys, KeyChecks = firm.server_keys()

type Mischief =
  | move_ordinary
  | move_last
  | lower_flag
  | hide_flag
  | edit_history
  | erase_history
  | move_later

// Deadline 1 is flagged, and deadline 2 has been acknowledged.
fn commit(mischief: Mischief) {
  db.transaction(tx => {
    turn = access.take_turn(edit tx, 1)
    (deadlines, history) = (access.editable_deadlines(turn), access.editable_history(turn))
    tx.must_change(match mischief {
      :move_ordinary => "update {deadlines} set ordinary_on = ordinary_on - 1 where id = 2"
      :move_last =>
        "update {deadlines} set last_extendable_on = last_extendable_on - 1 where id = 2"
      :lower_flag => "update {deadlines} set moved_from_ordinary_on = null where id = 1"
      :hide_flag => "update {deadlines} set is_on_worklist = false where id = 1"
      :edit_history => "update {history} set made_by = 1"
      :erase_history => "delete from {history}"
      :move_later =>
        "update {deadlines} set last_extendable_on = last_extendable_on + 2 where id = 2"
    })
  })
}

// Returns the name of the rule that refuses the write.
fn refusal(mischief: Mischief) -> Text? {
  commit(mischief) catch e { return "{e.log_tag()}" }
  none
}

test "the database refuses to lose a flag or to rewrite the history" {
  with_server(() => {
    ours = set_up()
    _ = ours.correct(created(ours.record("office_action", "2026-12-08")), "2026-12-01")
    expect ours.ann.decide("acknowledge", 2, 2).status() == 204

    with db.Pool = db.new_pool(), db.Db = test_db.of_scene() {
      expect refusal(:move_later) is none
      expect refusal(:move_ordinary) == "earlier_is_flagged"
      expect refusal(:move_last) == "earlier_is_flagged"
      expect refusal(:lower_flag) == "flag_needs_its_attorney"
      expect refusal(:edit_history) == "history_is_final"
      expect refusal(:erase_history) == "history_is_kept"
      expect commit(:hide_flag) fails error.Error { cause: :constraint("flag_is_on_worklist"), .. }
    }
  })
}
