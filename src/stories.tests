// The owner's worked examples, in an office with two chains: a response and the evidence that
// follows it, and two renewals that are both met by a fee.
import keys
import server/scenarios
import ./firm {
  Firm, after_event, case_body, created, enter_rule, hire, three_and_three, version_body,
  with_server,
}

with scenarios
with Keys, KeyChecks = firm.server_keys()

// Returns the office's first case.
fn set_up() -> Firm {
  (office, ann, clerk) = (firm.add_office(), hire("ann", "attorney"), hire("cal", "clerk"))
  for (code, category) in [
    ("action", "notice"),
    ("grant", "notice"),
    ("evidence", "filing"),
    ("fee", "filing"),
  ] {
    firm.add_kind(office, code, category)
  }

  respond =
    created(enter_rule(office, "respond", after_event("action"), "response", three_and_three()))
  for (code, trigger, met_by, months) in [
    ("support", firm.after_ordinary_date("respond"), "evidence", 1),
    ("renew_1", after_event("grant"), "fee", 12),
    ("renew_2", after_event("grant"), "fee", 24),
  ] {
    terms = version_body("2020-01-01", "new_events", months)
    _ = created(enter_rule(office, code, trigger, met_by, terms))
  }

  case = created(clerk.client.post("/cases", case_body(office, "P-1", "2024-01-05", ann.id)))
  Firm { office, respond, case, ann, clerk }
}

// ## A deadline that stops applying

test "a slip of the year leaves the chain flagged and on the worklist" {
  with_server(() => {
    ours = set_up()
    action = created(ours.record("action", "2026-11-16"))
    expect ours.correct(action, "2016-11-16").body == `{"id":1,"revised":2,"moved_earlier":0}`
    expect ours.docket()
      == ["respond not_applicable null null null !", "support not_applicable null null null !"]
    expect ours.worklist() == ["respond", "support"]
    expect ours.worklist("?due_by=2020-01-01") == ["respond", "support"]
    expect ours.moved_from(0) == "2027-02-16 2027-05-17"
    expect ours.moved_from(1) == "2027-03-16 2027-03-16"

    expect ours.ann.decide("acknowledge", 2, 2).status() == 204
    expect ours.worklist() == ["respond"]
    _ = ours.correct(action, "2026-11-16")
    expect ours.docket()
      == ["respond open 1 2027-02-16 2027-05-17 !", "support open 1 2027-03-16 2027-03-16 !"]
  })
}

test "a void flags what was still to do, and not what was met" {
  with_server(() => {
    ours = set_up()
    action = created(ours.record("action", "2026-11-16"))
    _ = created(ours.record("response", "2026-12-01", action))
    expect ours.docket()[0] == "respond met 1 2027-02-16 2027-05-17"
    _ = ours.void(action)
    expect ours.docket()
      == ["respond not_applicable null null null", "support not_applicable null null null !"]
    expect ours.worklist() == ["support"]
  })
}

// ## One kind of filing for two rules

test "a fee has to say which renewal it pays, and meets only that" {
  with_server(() => {
    ours = set_up()
    (grant, events) = (created(ours.record("grant", "2025-06-16")), "/cases/{ours.case}/events")
    refusal = ours.record("fee", "2026-06-01", grant)
    expect refusal.status() == 400 and refusal.text_at("field") == "meets"
    expect refusal.text_at("error").contains("renew_1, renew_2")
    expect ours.ann.client.get(events).int_at("items.size") == 1

    _ = created(ours.file("fee", "2026-06-01", grant, ["renew_1"]))
    expect ours.ann.client.get(events).json_at("items.0.meets") == "null"
    expect ours.ann.client.get(events).json_at("items.1.meets") == `["renew_1"]`
    expect ours.docket()
      == ["renew_1 met 1 2026-06-16 2026-06-16", "renew_2 open 1 2027-06-16 2027-06-16"]
    expect ours.worklist() == ["renew_2"]
  })
}

test "a fee may pay both renewals, but nothing outside its event's chain" {
  with_server(() => {
    ours = set_up()
    grant = created(ours.record("grant", "2025-06-16"))
    for refusal in [
      ours.file("fee", "2026-06-01", grant, []),
      ours.file("fee", "2026-06-01", grant, ["respond"]),
      ours.file("fee", "2026-06-01", none, ["renew_1"]),
    ] {
      expect refusal.status() == 400 and refusal.text_at("field") == "meets"
    }

    _ = created(ours.file("fee", "2026-06-01", grant, ["renew_1", "renew_2"]))
    expect ours.docket()
      == ["renew_1 met 1 2026-06-16 2026-06-16", "renew_2 met 1 2027-06-16 2027-06-16"]
  })
}

// ## A version that isn't in effect yet

test "a version that moves a deadline later warns of the dates for an earlier filing" {
  with_server(() => {
    a = set_up()
    (e, f) = (a.open_case("E"), a.open_case("F"))
    _ = created(a.record("action", "2026-11-16"))
    action = created(e.record("action", "2026-09-15"))
    _ = created(firm.enter_version(a.respond, version_body("2027-03-01", "pending", 6, 3)))
    expect e.docket()
      == ["respond open 2 2027-03-15 2027-06-15", "support open 1 2027-01-15 2027-01-15"]
    expect e.take_care_dates(0) == ["2027-03-01 2026-12-15 2027-03-15"]
    expect e.take_care_dates(1).is_empty()

    expect a.docket()[1] == "support open 1 2027-06-17 2027-06-17"
    expect a.take_care_dates(1) == ["2027-03-01 2027-03-16 2027-03-16"]
    _ = created(f.record("action", "2027-03-02"))
    expect f.take_care_dates(0).is_empty() and f.take_care_dates(1).is_empty()

    _ = created(e.record("response", "2027-01-07", action))
    expect e.docket()[0] == "respond met_in_extension 1 2026-12-15 2027-03-15 !"
    expect e.take_care_dates(0).is_empty()
  })
}

test "a new warning is no revision, and doesn't end a dismissal" {
  with_server(() => {
    ours = set_up()
    _ = created(ours.record("action", "2026-11-16"))
    _ = created(firm.enter_version(ours.respond, version_body("2027-03-01", "pending", 6, 3)))
    expect ours.ann.decide("dismiss", 1, 2).status() == 204

    earlier = firm.enter_version(ours.respond, version_body("2027-02-01", "pending", 4, 3))
    expect earlier.int_at("revised") == 0
    expect ours.take_care_dates(0)
      == ["2027-02-01 2027-02-16 2027-05-17", "2027-03-01 2027-03-16 2027-06-16"]
    expect ours.worklist() == ["support"]
  })
}
