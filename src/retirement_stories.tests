// Stories of deadlines that aren't needed, in an office where a petition to revive follows a
// response, and a fee follows the petition.
import keys
import server/scenarios { Reply }
import ./firm {
  Firm, admin, created, enter_version, tally, three_and_three, version_body, with_fields,
  with_respond,
}

with scenarios
with Keys, KeyChecks = firm.server_keys()

// An allowance, an appeal or a later action ends the deadline to respond.
fn with_chain(scene: fn(Firm)) {
  terms = with_fields(three_and_three(), `"ended_by":["allowance","appeal","action"]`)
  with_respond(terms, ours => {
    _ = firm.add_revive(ours.office)
    _ = ours.add_follower("revive_fee", "revive", "fee")
    scene(ours)
  })
}

fn revive_only_if_missed(ours: Firm) -> Reply {
  terms = with_fields(version_body("2020-01-01", "new_events", 2), `"only_if_missed":true`)
  enter_version(ours.respond + 1, terms)
}

// The same chain, once the petition's second version has made it only for a missed response.
fn with_conditions(scene: fn(Firm)) {
  with_chain(ours => {
    _ = created(revive_only_if_missed(ours))
    scene(ours)
  })
}

// ## A deadline that's only for a missed one

test "a timely response retires the petition unflagged, and voiding it brings that back flagged" {
  with_chain(a => {
    action = created(a.record("action", "2026-08-31"))
    response = created(a.record("response", "2026-11-20", action))
    expect a.docket() == [
      "respond met 1 2026-11-30 2027-03-01",
      "revive open 1 2027-05-03 2027-05-03",
      "revive_fee open 1 2027-06-03 2027-06-03",
    ]

    expect tally(revive_only_if_missed(a)) == (2, 0)
    retired: List<Text> = ["revive not_needed 2 null null", "revive_fee not_needed 1 null null"]
    expect a.docket()[1..] == retired
    expect a.worklist().is_empty()
    expect a.reasoning(1, "It isn't needed") == [
      "It isn't needed, because version 2 applies only if the respond deadline is missed, and that was met.",
    ]
    expect a.reasoning(2, "It isn't needed")
      == ["It isn't needed, because it follows the revive deadline, which isn't needed."]

    expect tally(a.void(response)) == (3, 0)
    expect a.docket() == [
      "respond open 1 2026-11-30 2027-03-01 !",
      "revive open 2 2027-05-03 2027-05-03 !",
      "revive_fee open 1 2027-06-03 2027-06-03 !",
    ]
    expect a.moved_from(1) == "2027-05-03 2027-05-03"
    expect a.moved_from(2) == "2027-06-03 2027-06-03"

    _ = created(a.record("response", "2026-11-20", action))
    expect a.docket()[1..] == retired.map(line => line + " !")
    expect a.worklist() == ["respond", "revive", "revive_fee"]
    for at in 0..3 { expect a.decide("acknowledge", at) == 204 }
    expect a.worklist().is_empty()
  })
}

test "a late response leaves the petition open, and one in the extension retires it" {
  with_conditions(b => {
    response =
      created(b.record("response", "2026-09-17", created(b.record("action", "2026-03-16"))))
    expect b.docket()[..2]
      == ["respond filed_late 1 2026-06-16 2026-09-16", "revive open 2 2026-11-16 2026-11-16"]

    _ = b.correct(response, "2026-09-16")
    expect b.docket() == [
      "respond met_in_extension 1 2026-06-16 2026-09-16",
      "revive not_needed 2 null null",
      "revive_fee not_needed 1 null null",
    ]
    expect b.worklist().is_empty()
  })
}

test "a petition that was filed in time stays met, and its fee stays due" {
  with_conditions(ours => {
    action = created(ours.record("action", "2026-08-31"))
    _ = created(ours.record("petition", "2026-11-19", action))
    _ = created(ours.record("response", "2026-11-20", action))
    expect ours.docket()[1..]
      == ["revive met 2 2027-05-03 2027-05-03", "revive_fee open 1 2027-06-03 2027-06-03"]
  })
}

// ## A deadline that an event ends

// The docket's lines for one action, all of whose deadlines are retired.
fn all_retired(mark: Str) -> List<Text> {
  ["respond not_needed 1", "revive not_needed 2", "revive_fee not_needed 1"].map(
    head => "{head} null null{mark}"
  )
}

// The same for an action of 2026-11-16 whose deadlines are open, and their two dates.
const november_dates: [Str] = [
  "2027-02-16 2027-05-17",
  "2027-07-19 2027-07-19",
  "2027-08-19 2027-08-19",
]

fn all_open(mark: Str) -> List<Text> {
  heads = ["respond open 1", "revive open 2", "revive_fee open 1"]
  List.filled_by(3, at => "{heads[at]} {november_dates[at]}{mark}")
}

test "an allowance retires the chain flagged, until it's corrected to the action's own day" {
  with_conditions(c => {
    _ = created(c.record("action", "2026-11-16"))
    allowance = c.record("allowance", "2026-12-10")
    expect tally(allowance) == (3, 0)
    expect c.docket() == all_retired(" !")
    for at, dates in november_dates { expect c.moved_from(at) == dates }
    expect c.reasoning(0, "It isn't needed")
      == ["It isn't needed, because version 1 says that the allowance of 2026-12-10 ends it."]

    expect c.decide("dismiss", 0) == 409
    for at in 0..3 { expect c.decide("acknowledge", at) == 204 }
    expect c.worklist().is_empty()

    expect tally(c.correct(created(allowance), "2026-11-16")) == (3, 0)
    expect c.docket() == all_open(" !")
  })
}

test "an allowance ends a deadline only by its last extendable date, and while it isn't void" {
  with_conditions(d => {
    _ = created(d.record("action", "2026-03-16"))
    before = d.docket()
    allowance = created(d.record("allowance", "2026-09-17"))
    expect d.docket() == before
    expect before.all(line => line.contains(" open ") and not line.ends_with("!"))

    _ = d.correct(allowance, "2026-09-16")
    expect d.docket() == all_retired(" !")
    _ = d.void(allowance)
    expect d.docket() == before.map(line => line + " !")
  })
}

test "an appeal retires only the chain that it responds to, with no flag" {
  with_conditions(e => {
    first = created(e.record("action", "2026-11-16"))
    _ = created(e.record("action", "2026-11-16"))
    expect e.docket() == all_open("") + all_open("")
    _ = created(e.record("appeal", "2026-12-01", first))
    expect e.docket() == all_retired("") + all_open("")

    // One that responds to nothing ends every chain of its case, and no other case's.
    other = e.open_case("P-2")
    _ = created(other.record("action", "2026-11-16"))
    _ = created(e.record("appeal", "2026-12-02"))
    expect e.docket() == all_retired("") + all_retired(" !")
    expect other.docket() == all_open("")
  })
}

test "an older action is retired from the start, and a version with no conditions has none" {
  with_conditions(f => {
    _ = created(f.record("action", "2026-12-01"))
    _ = created(f.record("action", "2026-11-16"))
    expect f.docket()[3..] == all_retired(" !")
    for at, dates in november_dates { expect f.moved_from(3 + at) == dates }

    _ = created(enter_version(f.respond, version_body("2026-12-01", "new_events", 3, 3)))
    expect tally(f.record("allowance", "2026-12-10")) == (0, 0)
    expect f.docket()
      == [
        "respond open 2 2027-03-01 2027-06-01",
        "revive open 2 2027-08-02 2027-08-02",
        "revive_fee open 1 2027-09-02 2027-09-02",
      ] + all_retired(" !")
    expect f.reasoning(3, "It isn't needed")
      == ["It isn't needed, because version 1 says that the action of 2026-12-01 ends it."]
  })
}

test "the worklist pages through deadlines that have never shown dates, by their flags'" {
  with_conditions(ours => {
    _ = created(ours.record("action", "2026-12-01"))
    for date in ["2026-11-16", "2026-10-01"] { _ = created(ours.record("action", date)) }
    var page = ours.ann.client.get("/worklist?limit=1"), ids = List<Int>()
    for _ in 0..8 {
      ids.push(page.int_at("items.0.id"))
      page = ours.ann.client.get("/worklist?limit=1&after={page.text_at("next")}")
    }

    expect ids + [page.int_at("items.0.id")] == [7, 4, 8, 9, 5, 6, 1, 2, 3]
    expect ours.worklist("?due_by=2020-01-01").size == 6
  })
}

test "an appeal is enough to need no flag, even if an allowance came first" {
  with_conditions(ours => {
    action = created(ours.record("action", "2026-12-15"))
    _ = created(ours.record("allowance", "2026-12-01"))
    _ = created(ours.record("appeal", "2026-12-10", action))
    _ = ours.correct(action, "2026-11-16")
    expect ours.docket() == all_retired("")
    expect ours.reasoning(0, "It isn't needed")[0].contains("the allowance of 2026-12-01")
  })
}

test "a deadline that stays retired is flagged each time that its responses stop being enough" {
  with_conditions(f => {
    action = created(f.record("action", "2026-11-16"))
    var appeal = f.record("appeal", "2026-12-01", action)
    expect f.docket() == all_retired("")
    expect tally(f.record("allowance", "2026-12-10")) == (0, 0)

    for _ in 0..2 {
      expect tally(f.void(created(appeal))) == (3, 0)
      expect f.docket() == all_retired(" !")
      for at, dates in november_dates { expect f.moved_from(at) == dates }
      expect f.reasoning(0, "It isn't needed")[0].contains("the allowance of 2026-12-10")

      for at in 0..3 { expect f.decide("acknowledge", at) == 204 }
      expect tally(f.set_weekend(["saturday", "sunday"])) == (0, 0)
      appeal = f.record("appeal", "2026-12-01", action)
      expect tally(appeal) == (0, 0)
      expect f.docket() == all_retired("")
    }
  })
}

test "an appeal stops being enough when a withdrawn closure makes it late" {
  with_conditions(ours => {
    closure = created(firm.close_office(ours.office, "2026-09-16", "2026-09-16"))
    _ = created(ours.record("appeal", "2026-09-17", created(ours.record("action", "2026-03-16"))))
    _ = created(ours.record("allowance", "2026-09-01"))
    expect ours.docket() == all_retired("")
    expect tally(admin().delete("/offices/{ours.office}/closures/{closure}")) == (3, 0)
    expect ours.docket() == all_retired(" !")
    expect ours.moved_from(0) == "2026-06-16 2026-09-17"
  })
}

test "an acknowledgement from before the responses stopped being enough is refused" {
  with_conditions(ours => {
    action = created(ours.record("action", "2026-11-16"))
    _ = created(ours.record("allowance", "2026-12-10"))
    appeal = created(ours.record("appeal", "2026-12-01", action))
    seen = ours.ann.client.get("/deadlines/1").int_at("revision")
    expect tally(ours.void(appeal)) == (3, 0)
    expect ours.ann.decide("acknowledge", 1, seen).text_at("code") == "stale_revision"
    expect ours.docket() == all_retired(" !")
  })
}
