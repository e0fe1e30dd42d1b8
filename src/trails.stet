// Keeps track of what a chain's versions do to one link's dates, for the reasoning's "Take care"
// lines and for `live_on`. Nothing here decides a date.
import time { Date }
import ./calendar { Schedule }
import ./chains { Amendment }

// What one day's `pending` versions, taken together, did to a deadline that was already underway.
pub data Move { day: Date, before: Schedule?, after: Schedule? }

// The two fields differ over a version that changes how a date is counted, when a closure then puts
// it on the same day as before. That's a move, since the deadline has come under other terms, and a
// day's move begins with the first version to do that. But the version hasn't given the deadline
// its dates, so the reasoning mustn't say that it has.
pub data Trail {
  moves: List<Move> = [],
  dated_by: Amendment? = none,  // the last to set or change the dates, after closures
}

fn due_dates(schedule: Schedule?) -> (Date, Date)? {
  schedule.map(ends => (ends.ordinary.due, ends.last.due))
}

// Call it for each version in turn. `event_on` is the date of the chain's event.
pub fn Trail.note(
  edit self,
  amendment: Amendment,
  event_on: Date,
  before: Schedule?,
  after: Schedule?,
) {
  if after == before { return }
  if due_dates(after) != due_dates(before) { @dated_by = amendment }

  day = amendment.version.effective_on
  if amendment.version.transition is not :pending or day <= event_on { return }

  if @moves.last()?.day == day {
    @moves[@moves.size - 1].after = after
  } else {
    @moves.push(Move { day, before, after })
  }
}

// The latest day on which a `pending` version sets or changes the link's dates. A filing before
// then is judged by earlier terms, so it may be in time even if it's after the dates that are
// shown.
pub fn Trail.amended_on(self) -> Date? { @moves.last()?.day }
