// The owner's worked examples of deadlines that aren't needed, in an office where a petition to
// revive follows a response, and a fee follows the petition.
import json
import keys
import server/scenarios { Reply }
import ./firm {
  Firm, admin, case_body, created, enter_rule, enter_version, hire, version_body, with_fields,
  with_server,
}
import ./stories { another_case, moved_from, worklist }

with scenarios
with Keys, KeyChecks = firm.server_keys()

// Returns the office's first case.
fn set_up() -> Firm {
  (office, ann, clerk) = (firm.add_office(), hire("ann", "attorney"), hire("cal", "clerk"))
  for kind in ["action", "allowance"] { firm.add_kind(office, kind, "notice") }
  for kind in ["appeal", "fee"] { firm.add_kind(office, kind, "filing") }

  terms = with_fields(
    version_body("2020-01-01", "new_events", 3, 3),
    `"ended_by":["allowance","appeal","action"]`,
  )
  respond =
    created(enter_rule(office, "respond", `{"type":"event","kind":"action"}`, "response", terms))
  two_months = version_body("2020-01-01", "new_events", 2)
  _ = created(enter_rule(office, "revive", firm.after_respond, "petition", two_months))
  after_revive = `{"type":"deadline","rule":"revive","anchor":"ordinary_date"}`
  one_month = version_body("2020-01-01", "new_events", 1)
  _ = created(enter_rule(office, "revive_fee", after_revive, "fee", one_month))

  case = created(clerk.client.post("/cases", case_body(office, "P-1", "2024-01-05", ann.id)))
  Firm { office, respond, case, ann, clerk }
}

fn revive_only_if_missed(ours: Firm) -> Reply {
  terms = with_fields(version_body("2020-01-01", "new_events", 2), `"only_if_missed":true`)
  enter_version(ours.respond + 1, terms)
}

// How many deadlines were revised, and how many moved earlier.
fn tally(reply: Reply) -> (Int, Int) { (reply.int_at("revised"), reply.int_at("moved_earlier")) }

// The lines of a deadline's reasoning that say why it isn't needed.
fn reasons(ours: Firm, at: Int) -> List<Text> {
  reply = ours.ann.client.get("/cases/{ours.case}/deadlines")
  json.decode<List<Text>>(reply.json_at("items.{at}.reasoning"))
    .filter(line => line.starts_with("It isn't needed"))
}

fn decide(ours: Firm, decision: Str, at: Int) -> Int {
  reply = ours.ann.client.get("/cases/{ours.case}/deadlines")
  ours.ann.decide(decision, reply.int_at("items.{at}.id"), reply.int_at("items.{at}.revision"))
    .status()
}

// ## A deadline that's only for a missed one

test "a timely response retires the petition unflagged, and voiding it brings that back flagged" {
  with_server(() => {
    a = set_up()
    action = created(a.record("action", "2026-08-31"))
    response = created(a.record("response", "2026-11-20", action))
    expect a.docket() == [
      "respond met 1 2026-11-30 2027-03-01",
      "revive open 1 2027-05-03 2027-05-03",
      "revive_fee open 1 2027-06-03 2027-06-03",
    ]

    expect tally(revive_only_if_missed(a)) == (2, 0)
    retired: List<Text> = ["revive not_needed 2 null null", "revive_fee not_needed 1 null null"]
    expect a.docket()[1..] == retired
    expect worklist(a).is_empty()
    expect reasons(a, 1) == [
      "It isn't needed, because version 2 applies only if the respond deadline is missed, and that was met.",
    ]
    expect reasons(a, 2)
      == ["It isn't needed, because it follows the revive deadline, which isn't needed."]

    expect tally(a.void(response)) == (3, 0)
    expect a.docket() == [
      "respond open 1 2026-11-30 2027-03-01",
      "revive open 2 2027-05-03 2027-05-03 !",
      "revive_fee open 1 2027-06-03 2027-06-03 !",
    ]
    expect moved_from(a, 1) == "2027-05-03 2027-05-03"
    expect moved_from(a, 2) == "2027-06-03 2027-06-03"

    _ = created(a.record("response", "2026-11-20", action))
    expect a.docket()[1..] == retired.map(line => line + " !")
    expect worklist(a) == ["revive", "revive_fee"]
    for at in [1, 2] { expect decide(a, "acknowledge", at) == 204 }
    expect worklist(a).is_empty()
  })
}

test "a late response leaves the petition open, and one in the extension retires it" {
  with_server(() => {
    b = set_up()
    _ = created(revive_only_if_missed(b))
    response =
      created(b.record("response", "2026-09-17", created(b.record("action", "2026-03-16"))))
    expect b.docket()[..2]
      == ["respond filed_late 1 2026-06-16 2026-09-16", "revive open 2 2026-11-16 2026-11-16"]

    _ = b.correct(response, "2026-09-16")
    expect b.docket() == [
      "respond met_in_extension 1 2026-06-16 2026-09-16",
      "revive not_needed 2 null null",
      "revive_fee not_needed 1 null null",
    ]
    expect worklist(b).is_empty()
  })
}

test "a petition that was filed in time stays met, and its fee stays due" {
  with_server(() => {
    ours = set_up()
    _ = created(revive_only_if_missed(ours))
    action = created(ours.record("action", "2026-08-31"))
    _ = created(ours.record("petition", "2026-11-19", action))
    _ = created(ours.record("response", "2026-11-20", action))
    expect ours.docket()[1..]
      == ["revive met 2 2027-05-03 2027-05-03", "revive_fee open 1 2027-06-03 2027-06-03"]
  })
}
