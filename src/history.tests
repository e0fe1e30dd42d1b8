import keys
import server/scenarios
import ./firm { close_office, created, enter_version, set_up, version_body, with_server }

with scenarios
with Keys, KeyChecks = firm.server_keys()

test "the history has each revision, with its cause and the reasoning of the time" {
  with_server(() => {
    ours = set_up()
    action = created(ours.record("office_action", "2026-12-01"))
    _ = close_office(ours.office, "2027-12-25", "2027-12-25")  // This changes nothing.
    version = created(enter_version(ours.respond, version_body("2027-01-01", "pending", 2)))
    _ = ours.void(action)

    entries = ours.ann.client.get("/deadlines/1/history")
    expect entries.int_at("items.size") == 3
    expect entries.text_at("items.0.cause") == "event_recorded"
    expect entries.int_at("items.0.made_by") == ours.clerk.id
    expect entries.text_at("items.0.reasoning.2")
      == "Ordinary date: 3 months from 2026-12-01 is 2027-03-01."
    expect entries.text_at("items.1.cause") == "version_added"
    expect entries.int_at("items.1.subject_id") == version
    expect entries.json_at("items.1.moved_earlier") == "true"
    expect entries.text_at("items.2.cause") == "event_voided"
    expect entries.json_at("items.2.ordinary_on") == "null"
  })
}
