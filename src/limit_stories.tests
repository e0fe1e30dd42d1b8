// Stories that show what happens at the limits which README.md lists.
import keys
import server/scenarios
import ./firm {
  created, enter_version, tally, three_and_three, version_body, with_fields, with_respond,
}

with scenarios
with Keys, KeyChecks = firm.server_keys()

test "a change of weekend moves a past deadline, and can make its response late" {
  with_respond(version_body("2020-01-01", "new_events", 3), ours => {
    _ = created(ours.record("response", "2024-06-17", created(ours.record("action", "2024-03-16"))))
    expect ours.docket() == ["respond met 1 2024-06-17 2024-06-17"]

    expect tally(ours.set_weekend(["friday", "saturday"])) == (1, 1)
    expect ours.docket() == ["respond filed_late 1 2024-06-16 2024-06-16 !"]
    expect ours.moved_from(0) == "2024-06-17 2024-06-17"
  })
}

test "a repeal that isn't in effect yet ends a deadline at once, with a flag but no warning" {
  with_respond(three_and_three(), ours => {
    action = created(ours.record("action", "2026-10-15"))
    expect tally(enter_version(ours.respond, firm.repeal_body("2027-03-01"))) == (1, 0)
    expect ours.docket() == ["respond not_applicable 2 null null !"]
    expect ours.reasoning(0, "Take care").is_empty()
    expect ours.moved_from(0) == "2027-01-15 2027-04-15"

    expect ours.decide("acknowledge", 0) == 204
    _ = created(ours.record("response", "2027-01-07", action))
    expect ours.docket() == ["respond met 1 2027-01-15 2027-04-15"]
  })
}

test "an appeal doesn't protect a deadline from a later version, which leaves it missed" {
  by_appeal = `"ended_by":["appeal"]`
  with_respond(with_fields(three_and_three(), by_appeal), ours => {
    _ = created(ours.record("appeal", "2026-11-02", created(ours.record("action", "2026-08-14"))))
    expect ours.docket() == ["respond not_needed 1 null null"]

    shorter = with_fields(version_body("2027-01-01", "pending", 2), by_appeal)
    expect tally(enter_version(ours.respond, shorter)) == (1, 1)
    expect ours.docket() == ["respond open 2 2026-10-14 2026-10-14 !"]
    expect ours.moved_from(0) == "2026-11-16 2027-02-15"
  })
}

test "a correction to a much later year raises no flag, and takes the deadline out of due_by" {
  with_respond(three_and_three(), ours => {
    action = created(ours.record("action", "2026-10-15"))
    expect ours.worklist("?due_by=2027-03-01") == ["respond"]

    expect tally(ours.correct(action, "2062-10-15")) == (1, 0)
    expect ours.docket() == ["respond open 1 2063-01-15 2063-04-16"]
    expect ours.worklist() == ["respond"]
    expect ours.worklist("?due_by=2027-03-01").is_empty()
  })
}

test "under a version that isn't in effect yet, the dates for a filing can move earlier unflagged" {
  with_respond(three_and_three(), ours => {
    action = created(ours.record("action", "2026-10-15"))
    _ = created(enter_version(ours.respond, version_body("2027-02-01", "pending", 4, 3)))
    expect ours.docket() == ["respond open 2 2027-02-15 2027-05-17"]

    expect tally(enter_version(ours.respond, version_body("2026-12-01", "pending", 2, 3))) == (0, 0)
    expect ours.docket() == ["respond open 2 2027-02-15 2027-05-17"]
    expect ours.take_care_dates(0) == ["2027-02-01 2026-12-15 2027-03-15"]

    _ = created(ours.record("response", "2027-01-07", action))
    expect ours.docket() == ["respond met_in_extension 3 2026-12-15 2027-03-15 !"]
    expect ours.moved_from(0) == "2027-02-15 2027-05-17"
  })
}
