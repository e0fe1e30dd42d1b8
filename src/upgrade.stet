// Refreshes the deadlines that an older build stored: they get the facts that it didn't keep, and
// today's wording of their reasoning. A migration asks for that by clearing `office.is_filled_in`.
import server/db { Tx }
import ./access
import ./batches
import ./deadline_rows

// This revises no deadline. It has to be done before any change, which couldn't tell whether an old
// deadline's responses had been enough to retire it.
pub fn refresh_old_offices() {
  claim never uses db.Db.write except [access.take_turn_to_refresh, deadline_rows.save_all]

  while db.transaction(tx => refresh_next_office(edit tx)) {}
}

// Returns false if there's none left.
fn refresh_next_office(edit tx: Tx) -> Bool {
  turn = access.take_turn_to_refresh(edit tx) else return false
  batches.derive(edit tx, turn, :office, (same, updates) => {
    unrevised = updates.filter(update => not update.is_revision).map(update => update.row)
    deadline_rows.save_all(edit same, turn, unrevised)
  })

  true
}
