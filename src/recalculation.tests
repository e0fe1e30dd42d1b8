import keys
import server/scenarios
import ./firm { created, set_up, with_server }

with scenarios
with Keys, KeyChecks = firm.server_keys()

test "a notice sets off its chain, and a corrected date moves all of it" {
  with_server(() => {
    ours = set_up()
    action = created(ours.record("office_action", "2026-12-01"))
    expect ours.docket()
      == ["respond open 1 2027-03-01 2027-06-01", "revive open 1 2027-08-02 2027-08-02"]

    expect ours.correct(action, "2026-12-08").body == `{"id":1,"revised":2,"moved_earlier":0}`
    expect ours.docket()
      == ["respond open 1 2027-03-08 2027-06-08", "revive open 1 2027-08-09 2027-08-09"]

    expect ours.correct(action, "2026-12-03").body == `{"id":1,"revised":2,"moved_earlier":2}`
    expect ours.docket()
      == ["respond open 1 2027-03-03 2027-06-03 !", "revive open 1 2027-08-03 2027-08-03 !"]

    deadline = ours.ann.client.get("/deadlines/1")
    expect deadline.text_at("moved_from.ordinary_on") == "2027-03-08"
    expect deadline.text_at("citation") == "Order of 2020-01-01"
    expect deadline.text_at("reasoning.0") == "It counts from the office_action of 2026-12-03."
  })
}

test "a filing meets only the deadline of the notice that it responds to, until it's void" {
  with_server(() => {
    ours = set_up()
    first = created(ours.record("office_action", "2026-10-01"))
    _ = created(ours.record("office_action", "2026-12-01"))
    filing = created(ours.record("response", "2027-02-01", first))
    expect ours.docket()[0] == "respond met_in_extension 1 2027-01-01 2027-04-01"
    expect ours.docket()[2] == "respond open 1 2027-03-01 2027-06-01"

    _ = ours.correct(filing, "2027-01-01")
    expect ours.docket()[0] == "respond met 1 2027-01-01 2027-04-01"
    _ = ours.void(filing)
    expect ours.docket()[0] == "respond open 1 2027-01-01 2027-04-01"
    _ = ours.void(first)
    expect ours.docket()[0] == "respond not_applicable null null null"
  })
}
