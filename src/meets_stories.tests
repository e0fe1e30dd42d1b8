// Stories of one kind of filing that could meet two rules, and has to say which.
import keys
import server/scenarios
import ./firm {
  Firm, after_event, created, enter_rule, three_and_three, version_body, with_respond,
}

with scenarios
with Keys, KeyChecks = firm.server_keys()

// A grant sets off two renewals, which are both met by a fee.
fn with_renewals(scene: fn(Firm)) {
  with_respond(three_and_three(), ours => {
    for (code, months) in [("renew_1", 12), ("renew_2", 24)] {
      terms = version_body("2020-01-01", "new_events", months)
      _ = created(enter_rule(ours.office, code, after_event("grant"), "fee", terms))
    }

    scene(ours)
  })
}

test "a fee has to say which renewal it pays, and meets only that" {
  with_renewals(ours => {
    (grant, events) = (created(ours.record("grant", "2025-06-16")), "/cases/{ours.case}/events")
    refusal = ours.record("fee", "2026-06-01", grant)
    expect refusal.status() == 400 and refusal.text_at("field") == "meets"
    expect refusal.text_at("error").contains("renew_1, renew_2")
    expect ours.ann.client.get(events).int_at("items.size") == 1

    _ = created(ours.file("fee", "2026-06-01", grant, ["renew_1"]))
    expect ours.ann.client.get(events).json_at("items.0.meets") == "null"
    expect ours.ann.client.get(events).json_at("items.1.meets") == `["renew_1"]`
    expect ours.docket()
      == ["renew_1 met 1 2026-06-16 2026-06-16", "renew_2 open 1 2027-06-16 2027-06-16"]
    expect ours.worklist() == ["renew_2"]
  })
}

test "a fee may pay both renewals, but nothing outside its event's chain" {
  with_renewals(ours => {
    grant = created(ours.record("grant", "2025-06-16"))
    for refusal in [
      ours.file("fee", "2026-06-01", grant, []),
      ours.file("fee", "2026-06-01", grant, ["respond"]),
      ours.file("fee", "2026-06-01", none, ["renew_1"]),
    ] {
      expect refusal.status() == 400 and refusal.text_at("field") == "meets"
    }

    _ = created(ours.file("fee", "2026-06-01", grant, ["renew_1", "renew_2"]))
    expect ours.docket()
      == ["renew_1 met 1 2026-06-16 2026-06-16", "renew_2 met 1 2027-06-16 2027-06-16"]
  })
}
