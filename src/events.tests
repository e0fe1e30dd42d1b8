import keys
import server/scenarios { wait }
import ./firm { after_action, created, enter_rule, set_up, version_body, with_server }

with scenarios
with Keys, KeyChecks = firm.server_keys()

test "an event is of a declared kind, and a filing responds to an event of its own case" {
  with_server(() => {
    ours = set_up()
    expect ours.record("office_actoin", "2026-12-01").text_at("field") == "kind"
    action = created(ours.record("office_action", "2026-12-01"))
    expect ours.record("office_action", "2027-01-04", action).text_at("field") == "responds_to"

    other = ours.open_case("P-2", "2026-01-05")
    expect other.record("response", "2027-01-04", action).text_at("field") == "responds_to"
    expect ours.record("response", "2027-01-04", action).status() == 201
    expect ours.ann.client.get("/cases/{ours.case}/events").int_at("items.1.responds_to") == action
  })
}

test "a filing can't be dated on a day that hasn't begun anywhere" {
  with_server(() => {
    ours = set_up()  // It's just after 09:00 UTC on 1 March.
    expect ours.record("office_action", "2027-03-09").status() == 201
    expect ours.record("response", "2027-03-02").text_at("field") == "date"
    filing = created(ours.record("response", "2027-03-01"))
    expect ours.correct(filing, "2027-03-02").text_at("field") == "date"
    wait(1h)
    expect ours.correct(filing, "2027-03-02").status() == 200
  })
}

test "corrections stay on record, and a void event is final" {
  with_server(() => {
    ours = set_up()
    action = created(ours.record("office_action", "2026-12-01"))
    expect ours.correct(action, "2026-11-01").status() == 200
    expect ours.void(action).status() == 200
    expect ours.correct(action, "2026-12-01").text_at("code") == "event_void"
    expect ours.record("response", "2027-01-04", action).text_at("field") == "responds_to"

    corrections = ours.ann.client.get("/events/{action}/corrections")
    expect corrections.text_at("items.0.old_date") == "2026-12-01"
    expect corrections.text_at("items.1.old_date") == "2026-11-01"
    expect corrections.json_at("items.1.new_date") == "null"
    expect corrections.int_at("items.1.made_by") == ours.clerk.id
  })
}

test "a filing that names no rule meets one that's added later, and one that names some doesn't" {
  with_server(() => {
    ours = set_up()
    actions = List.filled_by(2, _ => created(ours.record("office_action", "2026-12-01")))
    _ = created(ours.record("response", "2027-01-04", actions[0]))
    named = created(ours.file("response", "2027-01-04", actions[1], ["respond"]))
    terms = version_body("2020-01-01", "new_events", 2)
    _ = created(enter_rule(ours.office, "appeal", after_action, "response", terms))
    _ = ours.correct(named, "2027-01-05")
    expect ours.docket()[2] == "appeal met 1 2027-02-01 2027-02-01"
    expect ours.docket()[3] == "respond met 1 2027-03-01 2027-06-01"
    expect ours.docket()[5] == "appeal open 1 2027-02-01 2027-02-01"
  })
}

test "a filing has to choose among its chain's rules, even if only one of them applies" {
  with_server(() => {
    ours = set_up()
    action = created(ours.record("office_action", "2026-12-01"))
    terms = version_body("2030-01-01", "new_events", 2)
    after_petition = `{"type":"event","kind":"petition"}`
    _ = created(enter_rule(ours.office, "reply", after_petition, "response", terms))
    _ = created(enter_rule(firm.add_office("Elsewhere"), "other", after_action, "response", terms))
    _ = created(ours.record("response", "2027-01-04", action))

    _ = created(enter_rule(ours.office, "appeal", after_action, "response", terms))
    expect ours.record("response", "2027-01-04", action).text_at("error")
      == "meets: has to say which of these rules the filing meets: respond, appeal"
    for code in ["revive", "reply", "other", "Not a code", ""] {
      expect ours.file("response", "2027-01-04", action, ["respond", code]).text_at("field")
        == "meets"
    }

    _ = created(ours.file("response", "2027-01-04", action, ["appeal"]))
  })
}
