// Stories of `live_on`, in an office with a rule to respond to an action.
import keys
import server/scenarios { Reply }
import ./firm {
  Firm, Person, created, hire, three_and_three, version_body, with_fields, with_respond,
  with_server,
}

with scenarios
with Keys, KeyChecks = firm.server_keys()

// Each case has an action. Cases A to D are Ann's, and E is Bo's. They, their actions and their
// deadlines have the ids 1 to 5. The scene gets case A, and Bo.
fn with_cases(scene: fn(Firm, Person)) {
  with_server(() => {
    terms = with_fields(three_and_three(), `"ended_by":["allowance","appeal"]`)
    (a, bo) = (firm.new_firm(terms, reference: "A"), hire("bo", "attorney"))
    _ = created(a.record("action", "2026-03-16"))
    for (reference, date) in [("B", "2026-07-07"), ("C", "2026-08-31"), ("D", "2026-11-16")] {
      _ = created(a.open_case(reference).record("action", date))
    }

    _ = created(a.open_case("E", attorney_id: bo.id).record("action", "2026-09-15"))
    scene(a, bo)
  })
}

fn references(page: Reply) -> Text {
  List
    .filled_by(page.int_at("items.size"), at => page.text_at("items.{at}.case_reference"))
    .join(" ")
}

fn listed(person: Person, query: Str) -> Text { references(person.client.get("/worklist?{query}")) }

test "live_on lists a deadline up to its last extendable date, after closures" {
  with_cases((a, _) => {
    expect listed(a.ann, "") == "A B C D"
    expect listed(a.ann, "live_on=2027-01-07") == "B C D"
    expect listed(a.ann, "live_on=2027-01-08") == "C D"
    expect listed(a.ann, "live_on=2027-03-01") == "C D"
    expect listed(a.ann, "live_on=2027-03-02") == "D"
    expect listed(a.ann, "live_on=2027-05-18") == ""
  })
}

test "live_on combines with the other filters, and fills its pages" {
  with_cases((a, bo) => {
    expect listed(a.ann, "live_on=2027-01-07&due_by=2026-12-31") == "B C"
    page = a.ann.client.get("/worklist?live_on=2027-01-07&limit=2")
    expect references(page) == "B C"
    expect listed(a.ann, "live_on=2027-01-07&limit=2&after={page.text_at("next")}") == "D"
    expect listed(a.clerk, "live_on=2027-01-07") == "B C E D"
    expect listed(a.clerk, "live_on=2027-01-07&attorney_id={bo.id}") == "E"
  })
}

test "live_on judges a late deadline by its dates, and doesn't bring back a dismissed one" {
  with_cases((a, _) => {
    _ = created(a.record("response", "2026-09-17", 1))
    expect a.docket() == ["respond filed_late 1 2026-06-16 2026-09-16"]
    expect a.ann.decide("dismiss", 4, 1).status() == 204
    expect listed(a.ann, "") == "A B C"
    expect listed(a.ann, "live_on=2026-09-16") == "A B C"
    expect listed(a.ann, "live_on=2026-09-17") == "B C"
  })
}

test "a live_on that isn't a date in the years 1900 to 2999 is refused" {
  with_cases((a, _) => {
    for wrong in ["soon", "2027-02-30", "1899-12-31", "3000-01-01", ""] {
      reply = a.ann.client.get("/worklist?live_on={wrong}")
      expect reply.status() == 400 and reply.text_at("field") == "live_on"
    }

    expect listed(a.ann, "live_on=1900-01-01") == "A B C D"
    expect listed(a.ann, "live_on=2999-12-31") == ""
  })
}

test "live_on lists a deadline that has moved into the past, or gone, until that's acknowledged" {
  with_cases((a, _) => {
    expect a.correct(4, "2026-01-16").int_at("moved_earlier") == 1
    expect a.void(1).int_at("revised") == 1
    expect listed(a.ann, "live_on=2027-01-07") == "D A B C"
    for id in [1, 4] { expect a.ann.decide("acknowledge", id, 2).status() == 204 }
    expect listed(a.ann, "live_on=2027-01-07") == "B C"
  })
}

test "live_on lists a deadline that only a version which isn't yet in effect has cut short" {
  with_cases((a, _) => {
    d = Firm { ..copy a, case: 4 }
    _ = created(firm.enter_version(d.respond, version_body("2027-03-02", "pending", 2)))
    expect d.ann.decide("acknowledge", 4, 2).status() == 204
    expect d.docket() == ["respond open 2 2027-01-18 2027-01-18"]
    expect listed(d.ann, "live_on=2027-03-01") == "C D"
    expect listed(d.ann, "live_on=2027-03-02") == ""

    _ = created(d.record("response", "2027-03-01", 4))
    expect d.docket() == ["respond met_in_extension 1 2027-02-16 2027-05-17"]
  })
}

test "live_on lists the flag that voiding an appeal raises, though the deadline shows no dates" {
  with_cases((a, _) => {
    f = a.open_case("F")
    appeal = created(f.record("appeal", "2026-12-01", created(f.record("action", "2026-11-16"))))
    expect f.record("allowance", "2026-12-10").int_at("revised") == 0
    expect listed(f.ann, "live_on=2027-01-07") == "B C D"

    voided = f.void(appeal)
    expect (voided.int_at("revised"), voided.int_at("moved_earlier")) == (1, 0)
    expect f.docket() == ["respond not_needed 1 null null !"]
    expect listed(f.ann, "live_on=2027-05-18") == "F"
  })
}

test "live_on hides none of a case's deadlines for a day before its opening" {
  with_respond(three_and_three(), first => {
    support = first.add_follower("support", "respond", "response")
    ours = first.open_case("P-2", "2027-01-05")
    action = created(ours.record("action", "2026-07-15"))
    _ = created(firm.enter_version(ours.respond, version_body("2026-12-01", "pending", 1, 3)))
    _ = created(firm.enter_version(support, version_body("2027-01-01", "new_cases", 1)))
    for id in [1, 2] { expect ours.ann.decide("acknowledge", id, 2).status() == 204 }

    for day in ["2026-10-15", "2027-01-04"] {
      expect ours.worklist("?live_on={day}") == ["respond", "support"]
    }

    expect ours.worklist("?live_on=2027-01-05").is_empty()
    _ = created(ours.file("response", "2026-10-15", action, ["respond", "support"]))
    expect ours.docket().all(line => line.contains(" met "))
  })
}
