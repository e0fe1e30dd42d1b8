import ./samples { on }

fn due(ordinary_on: Str, last_on: Str = "2027-09-01") -> Outcome {
  dates = Dates { ordinary_on: on(ordinary_on), last_extendable_on: on(last_on) }
  Outcome { status: :open, version: 1, dates }
}

const gone = Outcome { status: :not_applicable, version: none, dates: none }

fn after(outcomes: [Outcome]) -> Standing {
  var standing = unborn
  for outcome in outcomes { standing = standing.revised(outcome) }
  standing
}

fn Standing.after_deciding(self, decision: Decision) -> Standing {
  @decided(decision, Review { attorney_id: 7, revision: @revision }, 7)
}

test "a new deadline isn't flagged, and the same outcome isn't a revision" {
  expect not after([gone, due("2027-06-01")]).is_flagged()
  expect after([gone, gone]).revision == 1
  expect after([due("2027-06-01"), due("2027-06-01")]).revision == 1
}

test "the flag outlasts a move back, and keeps the dates from before the first move" {
  standing = after([due("2027-06-01"), due("2027-05-01"), due("2027-04-01"), due("2027-07-01")])
  expect standing.moved_from == due("2027-06-01").dates
}

test "a shorter extension is flagged, even if the ordinary date moves later" {
  expect after([due("2027-06-01"), due("2027-07-01", "2027-08-31")]).is_flagged()
}

test "a deadline that goes away is flagged if it comes back outstanding, or earlier" {
  away = after([due("2027-06-01"), gone]).after_deciding(:acknowledge)
  expect away.revised(due("2027-05-01")).is_flagged()
  expect away.revised(due("2027-06-01")).is_flagged()
  expect away.revised(Outcome { ..due("2027-05-01"), status: :met }).is_flagged()
  expect not away.revised(Outcome { ..due("2027-06-01"), status: :met }).is_flagged()
}

test "a deadline that goes away is flagged, unless it was met or dismissed" {
  status = each(Status.open, :filed_late, :met, :met_in_extension)
  standing = after([Outcome { ..due("2027-06-01"), status }])
  if status is :open | :filed_late {
    expect standing.revised(gone).moved_from == standing.dates
    expect not standing.after_deciding(:dismiss).revised(gone).is_on_worklist()
  } else {
    expect not standing.revised(gone).is_on_worklist()
  }
}

test "a flag keeps its dates when the deadline goes away" {
  expect after([due("2027-06-01"), due("2027-05-01"), gone]).moved_from == due("2027-06-01").dates
}

test "a deadline that's stored as not applicable, with no flag, doesn't get one" {
  stored = Standing { ..after([due("2027-06-01"), gone]), moved_from: none }
  expect stored.revised(gone) == stored
  expect not stored.revised(Outcome { ..gone, version: 2 }).is_flagged()
}

test "an acknowledgement of an old revision, or by someone else, is refused" {
  standing = after([due("2027-06-01"), due("2027-05-01"), due("2027-04-01")])
  expect standing.decided(
    :acknowledge,
    Review { attorney_id: 7, revision: 2 },
    7,
  ) fails :stale_revision
  expect standing.decided(
    :acknowledge,
    Review { attorney_id: 8, revision: 3 },
    7,
  ) fails :not_responsible
  expect standing.after_deciding(:acknowledge).after_deciding(:acknowledge) fails :not_flagged
}

test "a dismissal lasts until the deadline changes or is restored" {
  dismissed = after([due("2027-06-01")]).after_deciding(:dismiss)
  expect not dismissed.revised(due("2027-06-01")).is_on_worklist()
  expect dismissed.revised(due("2027-06-02")).is_on_worklist()
  expect dismissed.after_deciding(:restore).is_on_worklist()
  expect after([gone]).after_deciding(:dismiss) fails :not_outstanding
  expect after([due("2027-06-01")]).after_deciding(:restore) fails :not_dismissed
}

// ## Deadlines that aren't needed

fn retired(ordinary_on: Str, is_retired_by_responses: Bool = false) -> Outcome {
  Outcome { ..due(ordinary_on), status: :not_needed, is_retired_by_responses }
}

test "a retired deadline is flagged, unless its responses retired it or it was dismissed" {
  status = each(Status.open, :filed_late, :met, :met_in_extension)
  standing = after([Outcome { ..due("2027-06-01"), status }])
  expect standing.revised(retired("2027-05-01")).moved_from == standing.dates
  expect not standing.revised(retired("2027-05-01", true)).is_on_worklist()
  if status is :open | :filed_late {
    expect not standing.after_deciding(:dismiss).revised(retired("2027-05-01")).is_on_worklist()
  }
}

test "a retired deadline shows no dates, doesn't move, and can't be dismissed" {
  standing = after([due("2027-06-01"), retired("2027-06-01")])
  expect standing.shown_dates() is none
  expect not standing.moves_earlier(retired("2027-05-01"))
  expect standing.revised(retired("2027-05-01")) == standing
  expect standing.after_deciding(:dismiss) fails :not_outstanding
}

test "a retired deadline is flagged if it comes back outstanding, or earlier" {
  standing = after([due("2027-06-01"), retired("2027-06-01", true)])
  for status in [Status.open, :filed_late] {
    expect standing.revised(Outcome { ..due("2027-07-01"), status }).moved_from == standing.dates
  }

  expect not standing.revised(gone).is_flagged()
  expect not standing.revised(Outcome { ..due("2027-06-01"), status: :met }).is_flagged()
  expect standing.revised(Outcome { ..due("2027-05-01"), status: :met }).is_flagged()
}

test "a deadline that has never shown dates is flagged with its version's, and hasn't moved" {
  standing = after([retired("2027-06-01")])
  expect standing.moved_from == due("2027-06-01").dates
  expect not standing.moves_earlier(due("2027-05-01"))
  expect standing.revised(due("2027-05-01")).moved_from == due("2027-06-01").dates
  expect standing.after_deciding(:acknowledge).revised(due("2027-05-01")).moved_from
    == due("2027-05-01").dates
}

test "acknowledging a retired deadline doesn't accept a move from before that" {
  standing = after([due("2027-06-01"), due("2027-05-01"), retired("2027-05-01", true)])
    .after_deciding(:acknowledge)
  expect not standing.is_on_worklist()
  expect standing.moves_earlier(due("2027-05-01"))
  expect standing.revised(due("2027-05-01")).moved_from == due("2027-06-01").dates
}

// ## Drawn lives

type Month = Int where 5 <= it <= 7
type Step = becomes(Status, Month, Bool) | decides(Decision)

fn Standing.after_step(self, step: Step) -> Standing {
  match step {
    :becomes(:not_applicable, _, _) => @revised(gone)
    :becomes(:not_needed, month, by_responses) =>
      @revised(retired("2027-0{month}-01", by_responses))
    :becomes(status, month, _) => @revised(Outcome { ..due("2027-0{month}-01"), status })
    :decides(decision) => @after_deciding(decision) catch _ { self }  // A refusal changes nothing.
  }
}

test "by no path does a deadline that was met or retired become open or late unflagged" (
  steps: [Step; 24],
) {
  var standing = unborn, is_thought_done = false
  for step in steps {
    standing = standing.after_step(step)
    match standing.status {
      :met | :met_in_extension | :not_needed => is_thought_done = true
      :not_applicable => {}
      :open | :filed_late => {
        if is_thought_done { expect standing.is_flagged() }
        is_thought_done = false
      }
    }
  }
}
