// Stories of deadlines that are flagged because they stop applying, or become open or late again.
import keys
import server/scenarios
import ./firm { created, tally, three_and_three, with_respond }

with scenarios
with Keys, KeyChecks = firm.server_keys()

// ## A deadline that stops applying

test "a slip of the year leaves the chain flagged and on the worklist" {
  with_respond(three_and_three(), ours => {
    _ = ours.add_follower("support", "respond", "evidence")
    action = created(ours.record("action", "2026-11-16"))
    expect ours.correct(action, "2016-11-16").body == `{"id":1,"revised":2,"moved_earlier":0}`
    expect ours.docket()
      == ["respond not_applicable null null null !", "support not_applicable null null null !"]
    expect ours.worklist() == ["respond", "support"]
    expect ours.worklist("?due_by=2020-01-01") == ["respond", "support"]
    expect ours.moved_from(0) == "2027-02-16 2027-05-17"
    expect ours.moved_from(1) == "2027-03-16 2027-03-16"

    expect ours.ann.decide("acknowledge", 2, 2).status() == 204
    expect ours.worklist() == ["respond"]
    _ = ours.correct(action, "2026-11-16")
    expect ours.docket()
      == ["respond open 1 2027-02-16 2027-05-17 !", "support open 1 2027-03-16 2027-03-16 !"]
  })
}

test "a void flags what was still to do, and not what was met" {
  with_respond(three_and_three(), ours => {
    _ = ours.add_follower("support", "respond", "evidence")
    action = created(ours.record("action", "2026-11-16"))
    _ = created(ours.record("response", "2026-12-01", action))
    expect ours.docket()[0] == "respond met 1 2027-02-16 2027-05-17"
    _ = ours.void(action)
    expect ours.docket()
      == ["respond not_applicable null null null", "support not_applicable null null null !"]
    expect ours.worklist() == ["support"]
  })
}

// ## A deadline that was met

test "a correction that makes a response late is flagged, and voiding it then isn't" {
  with_respond(three_and_three(), ours => {
    action = created(ours.record("action", "2026-06-16"))
    response = created(ours.record("response", "2026-12-16", action))
    expect tally(ours.correct(response, "2026-12-17")) == (1, 0)
    expect ours.docket() == ["respond filed_late 1 2026-09-16 2026-12-16 !"]
    expect ours.moved_from(0) == "2026-09-16 2026-12-16"
    expect ours.worklist("?live_on=2027-01-07") == ["respond"]

    expect ours.decide("acknowledge", 0) == 204
    _ = ours.void(response)
    expect ours.docket() == ["respond open 1 2026-09-16 2026-12-16"]
  })
}

test "a correction into the extension isn't flagged, and voiding a timely response is" {
  with_respond(three_and_three(), ours => {
    action = created(ours.record("action", "2026-09-15"))
    response = created(ours.record("response", "2026-12-15", action))
    _ = ours.correct(response, "2026-12-16")
    expect ours.docket() == ["respond met_in_extension 1 2026-12-15 2027-03-15"]

    _ = ours.void(response)
    expect ours.docket() == ["respond open 1 2026-12-15 2027-03-15 !"]
    expect ours.moved_from(0) == "2026-12-15 2027-03-15"
  })
}

// ## A deadline that had stopped applying

test "a retired deadline is flagged when it comes back by way of not applying" {
  with_respond(firm.with_fields(three_and_three(), `"ended_by":["appeal"]`), ours => {
    action = created(ours.record("action", "2026-06-16"))
    _ = created(ours.record("appeal", "2026-07-01", action))
    _ = firm.admin().delete("/rules/{ours.respond}/versions/1")
    expect ours.docket() == ["respond not_applicable null null null"]

    expect tally(firm.enter_version(ours.respond, three_and_three())) == (1, 0)
    expect ours.docket() == ["respond open 2 2026-09-16 2026-12-16 !"]
    expect ours.moved_from(0) == "2026-09-16 2026-12-16"
    expect ours.worklist("?live_on=2027-01-07") == ["respond"]
  })
}

test "a deadline that was retired from the start comes back flagged with its version's dates" {
  with_respond(firm.with_fields(three_and_three(), `"ended_by":["appeal"]`), ours => {
    _ = created(ours.record("appeal", "2026-07-01"))
    _ = created(ours.record("action", "2026-06-16"))
    expect ours.decide("acknowledge", 0) == 204
    _ = firm.admin().delete("/rules/{ours.respond}/versions/1")
    expect ours.docket() == ["respond not_applicable null null null"]

    expect tally(firm.enter_version(ours.respond, three_and_three())) == (1, 0)
    expect ours.docket() == ["respond open 2 2026-09-16 2026-12-16 !"]
    expect ours.moved_from(0) == "2026-09-16 2026-12-16"
  })
}

test "a deadline that begins to apply is flagged only if it has applied before" {
  with_respond(three_and_three(), ours => {
    action = created(ours.record("action", "2016-11-16"))
    expect ours.docket() == ["respond not_applicable null null null"]
    _ = ours.correct(action, "2026-11-16")
    expect ours.docket() == ["respond open 1 2027-02-16 2027-05-17"]

    _ = ours.correct(action, "2016-12-16")
    expect ours.decide("acknowledge", 0) == 204
    expect tally(ours.correct(action, "2026-12-16")) == (1, 0)
    expect ours.docket() == ["respond open 1 2027-03-16 2027-06-16 !"]
    expect ours.moved_from(0) == "2027-02-16 2027-05-17"
  })
}

// ## A move that was never accepted

test "moved_from may take each of its dates from a different revision" {
  with_respond(three_and_three(), ours => {
    _ = created(ours.record("action", "2026-11-16"))
    terms = firm.version_body("2027-01-01", "pending", 2, 6)
    _ = created(
      firm.enter_version(ours.respond, firm.with_fields(terms, `"ended_by":["allowance"]`))
    )
    allowance = created(ours.record("allowance", "2027-01-05"))
    expect ours.decide("acknowledge", 0) == 204

    _ = ours.void(allowance)
    expect ours.docket() == ["respond open 2 2027-01-18 2027-07-16 !"]
    expect ours.moved_from(0) == "2027-02-16 2027-07-16"
  })
}
