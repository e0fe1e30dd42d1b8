import keys
import server/scenarios
import ./batches { events_per_read }
import ./firm {
  Firm, admin, close_office, created, enter_version, set_up, version_body, with_server,
}

with scenarios
with Keys, KeyChecks = firm.server_keys()

test "a notice sets off its chain, and a corrected date moves all of it" {
  with_server(() => {
    ours = set_up()
    action = created(ours.record("office_action", "2026-12-01"))
    expect ours.docket()
      == ["respond open 1 2027-03-01 2027-06-01", "revive open 1 2027-08-02 2027-08-02"]

    expect ours.correct(action, "2026-12-08").body == `{"id":1,"revised":2,"moved_earlier":0}`
    expect ours.docket()
      == ["respond open 1 2027-03-08 2027-06-08", "revive open 1 2027-08-09 2027-08-09"]

    expect ours.correct(action, "2026-12-03").body == `{"id":1,"revised":2,"moved_earlier":2}`
    expect ours.docket()
      == ["respond open 1 2027-03-03 2027-06-03 !", "revive open 1 2027-08-03 2027-08-03 !"]

    deadline = ours.ann.client.get("/deadlines/1")
    expect deadline.text_at("moved_from.ordinary_on") == "2027-03-08"
    expect deadline.text_at("citation") == "Order of 2020-01-01"
    expect deadline.text_at("reasoning.0") == "It counts from the office_action of 2026-12-03."
  })
}

test "a filing meets only the deadline of the notice that it responds to, until it's void" {
  with_server(() => {
    ours = set_up()
    first = created(ours.record("office_action", "2026-10-01"))
    _ = created(ours.record("office_action", "2026-12-01"))
    filing = created(ours.record("response", "2027-02-01", first))
    expect ours.docket()[0] == "respond met_in_extension 1 2027-01-01 2027-04-01"
    expect ours.docket()[2] == "respond open 1 2027-03-01 2027-06-01"

    _ = ours.correct(filing, "2027-01-01")
    expect ours.docket()[0] == "respond met 1 2027-01-01 2027-04-01"
    _ = ours.void(filing)
    expect ours.docket()[0] == "respond open 1 2027-01-01 2027-04-01 !"
    expect ours.ann.decide("acknowledge", 1, 4).status() == 204
    _ = ours.void(first)
    expect ours.docket()[0] == "respond not_applicable null null null !"
  })
}

test "a new version moves a pending deadline only if its terms say so" {
  with_server(() => {
    ours = set_up()
    _ = ours.record("office_action", "2026-12-01")
    before = ours.docket()
    for transition in ["new_cases", "new_events"] {
      expect enter_version(ours.respond, version_body("2027-01-01", transition, 2, 1))
          .int_at("revised")
        == 0
      expect ours.docket() == before
    }

    expect ours.ann.client.get("/deadlines/1").text_at("reasoning.3").contains("doesn't apply")
    pending = created(enter_version(ours.respond, version_body("2027-01-01", "pending", 2, 1)))
    expect ours.docket()
      == ["respond open 4 2027-02-01 2027-03-01 !", "revive open 1 2027-05-03 2027-05-03 !"]

    _ = admin().delete("/rules/{ours.respond}/versions/{pending}")
    expect ours.docket() == before.map(line => line + " !")
  })
}

test "a corrected date can put a case under another version" {
  with_server(() => {
    ours = set_up()
    _ = enter_version(ours.respond, version_body("2026-02-01", "new_cases", 4))
    _ = enter_version(ours.respond, version_body("2026-12-02", "new_events", 1))
    action = created(ours.record("office_action", "2026-12-01"))
    _ = ours.clerk.client.put("/cases/{ours.case}/opened-on", `{"opened_on":"2026-02-01"}`)
    expect ours.docket()[0] == "respond open 2 2027-04-01 2027-04-01 !"
    _ = ours.correct(action, "2026-12-02")
    expect ours.docket()[0] == "respond open 3 2027-01-04 2027-01-04 !"
  })
}

test "a closure moves its own office's deadlines, and withdrawing it flags them" {
  with_server(() => {
    ours = set_up()
    _ = ours.record("office_action", "2026-12-01")
    _ = close_office(firm.add_office("Elsewhere"), "2027-03-01", "2027-12-31")
    closure = created(close_office(ours.office, "2027-06-01", "2027-06-04"))
    expect ours.docket()
      == ["respond open 1 2027-03-01 2027-06-07", "revive open 1 2027-08-09 2027-08-09"]

    _ = admin().delete("/offices/{ours.office}/closures/{closure}")
    _ = ours.set_weekend(["monday"])
    expect ours.docket()
      == ["respond open 1 2027-03-02 2027-06-01 !", "revive open 1 2027-08-01 2027-08-01 !"]
  })
}

test "a new rule reaches every event on record, past the end of one read" {
  with_server(() => {
    ours = set_up()
    for _ in 0..=events_per_read { _ = created(ours.record("office_action", "2026-12-01")) }
    version = version_body("2027-01-01", "pending", 2)
    reply = firm.enter_rule(ours.office, "appeal", firm.after_action, "petition", version)
    expect reply.int_at("revised") == events_per_read + 1
  })
}

// Returns an office action of 2026-10-01. The response is due on 1 January, or 1 April by
// extension, and the deadline at position 2 is due on 1 February.
fn with_follower(ours: Firm) -> Int {
  _ = ours.add_follower("support", "respond", "petition")
  created(ours.record("office_action", "2026-10-01"))
}

test "a version doesn't put off or repeal a later link that's due before it takes effect" {
  with_server(() => {
    ours = set_up()
    _ = with_follower(ours)
    version = each(version_body("2027-03-15", "pending", 9), firm.repeal_body("2027-03-15"))
    _ = enter_version(ours.respond, version)
    expect ours.docket()[2] == "support open 1 2027-02-01 2027-02-01"
  })
}

test "a version doesn't make a later link late that was met before it took effect" {
  with_server(() => {
    ours = set_up()
    _ = created(ours.file("petition", "2027-01-20", with_follower(ours), ["support"]))
    _ = enter_version(ours.respond, version_body("2027-01-25", "pending", 2, 4))
    expect ours.docket()[0] == "respond open 2 2026-12-01 2027-04-01 !"
    expect ours.docket()[2] == "support met 1 2027-02-01 2027-02-01"
  })
}
