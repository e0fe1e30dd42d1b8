import keys
import server/scenarios { wait }
import ./firm { Firm, case_body, created, set_up, with_server }

with scenarios
with Keys, KeyChecks = firm.server_keys()

test "an event is of a declared kind, and a filing responds to an event of its own case" {
  with_server(() => {
    ours = set_up()
    expect ours.record("office_actoin", "2026-12-01").text_at("field") == "kind"
    action = created(ours.record("office_action", "2026-12-01"))
    expect ours.record("office_action", "2027-01-04", action).text_at("field") == "responds_to"

    body = case_body(ours.office, "P-2", "2026-01-05", ours.ann.id)
    other = Firm { ..copy ours, case: created(ours.clerk.client.post("/cases", body)) }
    expect other.record("response", "2027-01-04", action).text_at("field") == "responds_to"
    expect ours.record("response", "2027-01-04", action).status() == 201
    expect ours.ann.client.get("/cases/{ours.case}/events").int_at("items.1.responds_to") == action
  })
}

test "a filing can't be dated on a day that hasn't begun anywhere" {
  with_server(() => {
    ours = set_up()  // It's just after 09:00 UTC on 1 March.
    expect ours.record("office_action", "2027-03-09").status() == 201
    expect ours.record("response", "2027-03-02").text_at("field") == "date"
    filing = created(ours.record("response", "2027-03-01"))
    expect ours.correct(filing, "2027-03-02").text_at("field") == "date"
    wait(1h)
    expect ours.correct(filing, "2027-03-02").status() == 200
  })
}

test "corrections stay on record, and a void event is final" {
  with_server(() => {
    ours = set_up()
    action = created(ours.record("office_action", "2026-12-01"))
    expect ours.correct(action, "2026-11-01").status() == 200
    expect ours.void(action).status() == 200
    expect ours.correct(action, "2026-12-01").text_at("code") == "event_void"
    expect ours.record("response", "2027-01-04", action).text_at("field") == "responds_to"

    corrections = ours.ann.client.get("/events/{action}/corrections")
    expect corrections.text_at("items.0.old_date") == "2026-12-01"
    expect corrections.text_at("items.1.old_date") == "2026-11-01"
    expect corrections.json_at("items.1.new_date") == "null"
    expect corrections.int_at("items.1.made_by") == ours.clerk.id
  })
}
