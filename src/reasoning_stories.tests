// Stories of what the reasoning has to point out.
import keys
import server/scenarios
import ./firm {
  Firm, after_event, created, enter_rule, three_and_three, version_body, with_respond,
}

with scenarios
with Keys, KeyChecks = firm.server_keys()

// ## A filing that doesn't count

const none_filed: Str = "No response has been filed."

fn unlinked(date: Str) -> Text {
  "The response of {date} doesn't count, because it was recorded without responds_to."
}

fn on_responses(ours: Firm, at: Int) -> List<Text> {
  ours.reasoning(at).filter(line => line.starts_with("The response") or line == none_filed)
}

test "a response without responds_to is named, until it's void, and is no revision" {
  with_respond(three_and_three(), ours => {
    _ = created(ours.record("action", "2026-10-15"))
    at_first = ours.reasoning(0)
    response = ours.record("response", "2026-12-20")
    expect response.int_at("revised") == 0
    expect ours.docket() == ["respond open 1 2027-01-15 2027-04-15"]
    expect on_responses(ours, 0) == [unlinked("2026-12-20")]

    expect ours.correct(created(response), "2026-12-18").int_at("revised") == 0
    expect on_responses(ours, 0) == [unlinked("2026-12-18")]
    expect ours.void(created(response)).int_at("revised") == 0
    expect ours.reasoning(0) == at_first
  })
}

fn add_pay(ours: Firm) {
  terms = version_body("2020-01-01", "new_events", 6)
  _ = created(enter_rule(ours.office, "pay", after_event("action"), "response", terms))
}

const left_out: Str =
  "The response of 2026-12-21 doesn't count, because its meets leaves out the respond rule."

test "a response for another rule is named, but only in the chain that it responds to" {
  with_respond(three_and_three(), ours => {
    add_pay(ours)
    action = created(ours.record("action", "2026-10-15"))
    _ = created(ours.file("response", "2026-12-21", action, ["pay"]))
    expect ours.docket()[0] == "respond open 1 2027-01-15 2027-04-15"
    expect on_responses(ours, 0) == [left_out]

    _ = created(ours.record("action", "2026-11-16"))
    for at in [2, 3] { expect on_responses(ours, at) == [none_filed] }
  })
}

test "of several responses that don't count, the latest is named, and then the last recorded" {
  with_respond(three_and_three(), ours => {
    add_pay(ours)
    action = created(ours.record("action", "2026-10-15"))
    _ = created(ours.open_case("P-2").record("response", "2026-12-22"))
    _ = created(ours.record("evidence", "2026-12-22"))
    _ = created(ours.record("response", "2026-10-14"))
    expect on_responses(ours, 0) == [none_filed]
    _ = created(ours.record("response", "2026-10-15"))
    expect on_responses(ours, 0) == [unlinked("2026-10-15")]

    for _ in 0..2 {
      _ = created(ours.file("response", "2026-12-21", action, ["pay"]))
      _ = created(ours.record("response", "2026-12-20"))
      expect on_responses(ours, 0) == [left_out]
      _ = created(ours.record("response", "2026-12-21"))
      expect on_responses(ours, 0) == [unlinked("2026-12-21")]
    }
  })
}

test "a response that's dated too early is still mentioned, beside another that doesn't count" {
  with_respond(three_and_three(), ours => {
    _ = created(ours.record("response", "2026-10-14", created(ours.record("action", "2026-10-15"))))
    _ = created(ours.record("response", "2026-12-20"))
    expect on_responses(ours, 0) == [
      unlinked("2026-12-20"),
      "The response on record is dated before the action, so it doesn't count.",
    ]
  })
}

test "the filing that sets a deadline off isn't named as one that fails to meet it" {
  with_respond(three_and_three(), ours => {
    _ = created(
      enter_rule(ours.office, "again", after_event("response"), "response", three_and_three())
    )
    for _ in 0..2 { _ = created(ours.record("response", "2026-10-15")) }
    for at in [0, 1] { expect on_responses(ours, at) == [unlinked("2026-10-15")] }

    _ = created(ours.record("response", "2026-12-20"))
    expect on_responses(ours, 0) == [unlinked("2026-12-20")]
    expect on_responses(ours, 2) == [none_filed]
  })
}

// ## A later link that's cut short

test "a link that an earlier link's version cuts to before its effective date names that version" {
  with_respond(three_and_three(), ours => {
    _ = ours.add_follower("support", "respond", "evidence")
    _ = ours.add_follower("confirm", "support", "evidence")
    _ = created(ours.record("action", "2026-10-01"))
    _ = created(firm.enter_version(ours.respond, version_body("2027-01-01", "pending", 1, 3)))
    expect ours.docket()[1..]
      == ["support open 1 2026-12-02 2026-12-02 !", "confirm open 1 2027-01-04 2027-01-04 !"]
    expect ours.reasoning(1, "Take care") == [
      "Take care: version 2 of the respond rule gave this deadline its dates, and the ordinary date is before that version takes effect, on 2027-01-01.",
    ]
    expect ours.reasoning(2, "Take care").is_empty()

    later = ours.open_case("P-2")
    _ = created(later.record("action", "2026-10-01"))
    for at in 0..3 { expect later.reasoning(at) == ours.reasoning(at) }
  })
}

// ## A version that isn't in effect yet

test "a version that moves a deadline later warns of the dates for an earlier filing" {
  with_respond(three_and_three(), a => {
    _ = a.add_follower("support", "respond", "evidence")
    (e, f) = (a.open_case("E"), a.open_case("F"))
    _ = created(a.record("action", "2026-11-16"))
    action = created(e.record("action", "2026-09-15"))
    _ = created(firm.enter_version(a.respond, version_body("2027-03-01", "pending", 6, 3)))
    expect e.docket()
      == ["respond open 2 2027-03-15 2027-06-15", "support open 1 2027-01-15 2027-01-15"]
    expect e.take_care_dates(0) == ["2027-03-01 2026-12-15 2027-03-15"]
    expect e.take_care_dates(1).is_empty()

    expect a.docket()[1] == "support open 1 2027-06-17 2027-06-17"
    expect a.take_care_dates(1) == ["2027-03-01 2027-03-16 2027-03-16"]
    _ = created(f.record("action", "2027-03-02"))
    expect f.take_care_dates(0).is_empty() and f.take_care_dates(1).is_empty()

    _ = created(e.record("response", "2027-01-07", action))
    expect e.docket()[0] == "respond met_in_extension 1 2026-12-15 2027-03-15 !"
    expect e.take_care_dates(0).is_empty()
  })
}

test "a new warning is no revision, and doesn't end a dismissal" {
  with_respond(three_and_three(), ours => {
    _ = ours.add_follower("support", "respond", "evidence")
    _ = created(ours.record("action", "2026-11-16"))
    _ = created(firm.enter_version(ours.respond, version_body("2027-03-01", "pending", 6, 3)))
    expect ours.ann.decide("dismiss", 1, 2).status() == 204

    earlier = firm.enter_version(ours.respond, version_body("2027-02-01", "pending", 4, 3))
    expect earlier.int_at("revised") == 0
    expect ours.take_care_dates(0)
      == ["2027-02-01 2027-02-16 2027-05-17", "2027-03-01 2027-03-16 2027-06-16"]
    expect ours.worklist() == ["support"]
  })
}
