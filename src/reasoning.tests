import ./calendar { Closure }
import ./samples {
  Sketch, chain_of, days, months, notice, on, petition_rule, response_rule, version,
}

fn closure(date: Str, reason: Str) -> Closure {
  Closure { first: on(date).day_number(), last: on(date).day_number(), reason }
}

// The reasoning for the chain's last rule.
fn reasons(rules: [Sketch], source: Source, closures: [Closure] = []) -> List<Text> {
  office = Calendar([:saturday, :sunday], closures)
  chain = chain_of(rules)
  (at, ruling) = (rules.size - 1, chains.derive(office, chain, source))
  explain(office, chain, at, source, ruling, Need { status: ruling.findings[at].status() })
}

test "the reasoning gives each version's fate, the clamp and the closures" {
  rule = response_rule([
    version(2, "2026-12-01", :new_events, months(2)),
    version(3, "2027-01-01", :new_cases, months(1)),
    version(4, "2027-07-01", :pending, months(9)),
  ])
  expect reasons([rule], notice("2026-11-30"), [closure("2027-05-31", "Memorial Day")]) == [
    "It counts from the office_action of 2026-11-30.",
    "Version 1, for events from 2020-01-01, governs: the office_action is dated 2026-11-30.",
    "Version 2, for events from 2026-12-01, doesn't apply: the office_action is dated 2026-11-30.",
    "Version 3, for cases opened from 2027-01-01, doesn't apply: the case was opened on 2026-01-05.",
    "Version 4, for new events and deadlines pending on 2027-07-01, doesn't apply: this one ran out on 2027-06-01.",
    "Ordinary date: 3 months from 2026-11-30 is 2027-02-28, clamped to the month's last day. The office is closed then (a Sunday), and next opens on 2027-03-01.",
    "Last extendable date: 3 months plus an extension of 3 months from 2026-11-30 is 2027-05-30. The office is closed then (a Sunday; Memorial Day), and next opens on 2027-06-01.",
    "No response has been filed.",
  ]
}

test "a date that falls before its version takes effect is pointed out" {
  rule = response_rule([version(2, "2027-02-15", :pending, months(1), days(1))])
  expect reasons([rule], notice("2026-12-07", [("response", "2027-02-16")]))[1..] == [
    "Version 1, for events from 2020-01-01, would govern but for a later version: the office_action is dated 2026-12-07.",
    "Version 2, for new events and deadlines pending on 2027-02-15, governs: the earlier terms ran to 2027-06-07, and no filing before 2027-02-15 meets it.",
    "Ordinary date: 1 month from 2026-12-07 is 2027-01-07.",
    "Last extendable date: an extension of 1 day from 2027-01-07 is 2027-01-08.",
    "Take care: the ordinary date is before version 2 takes effect.",
    "The response was filed on 2027-02-16, after the last extendable date.",
  ]
}

test "a later link names the deadline that it follows" {
  lines = reasons([response_rule(), petition_rule(:last_extendable_date)], notice("2026-12-01", [
    ("petition", "2026-11-01"),
  ]))
  expect lines[0]
    == "It counts from 2027-06-01, the last extendable date of the respond deadline that follows the office_action of 2026-12-01."
  expect lines[3..] == [
    "No extension is allowed.",
    "The petition on record is dated before the office_action, so it doesn't count.",
  ]
}

test "a filing for another rule changes only the reasoning's last line" {
  var source = notice("2026-12-01", [("response", "2027-01-04")])
  source.responses[0].meets = ["another"]
  var expected = reasons([response_rule()], notice("2026-12-01"))
  expected[expected.size - 1] =
    "The response of 2027-01-04 doesn't count, because its meets leaves out the respond rule."
  expect reasons([response_rule()], source) == expected
}

test "a link that a version doesn't move says why" {
  longer = version(2, "2027-06-01", :pending, months(9))
  expect reasons(
    [response_rule([longer]), petition_rule(:ordinary_date)],
    notice("2026-12-01"),
  )[..2]
    == [
      "It counts from 2027-03-01, the ordinary date of the respond deadline that follows the office_action of 2026-12-01.",
      "That's as it stood before 2027-06-01. Version 2 of the respond rule, for new events and deadlines pending on 2027-06-01, doesn't move this deadline: this one ran out on 2027-05-03.",
    ]
}

test "a link names the version that last changed its dates, and not one that a closure undid" {
  // These end the petition on Saturday 16 January, and then on Sunday 17 January.
  rule = response_rule([
    version(2, "2027-01-20", :pending, days(45), months(6)),
    version(3, "2027-01-20", :pending, days(46), months(6)),
  ])
  source = notice("2026-10-02", [("petition", "2027-01-21")])
  expect reasons([rule, petition_rule(:ordinary_date)], source).last_items(2) == [
    "Take care: version 2 of the respond rule gave this deadline its dates, and the ordinary date is before that version takes effect, on 2027-01-20.",
    "The petition was filed on 2027-01-21, after the last extendable date.",
  ]
}

test "the reasoning says why there's no deadline" {
  repealed = response_rule([version(2, "2027-01-01", :pending, none)])
  source = notice("2026-12-01")
  expect reasons([repealed], source).last() == "Version 2 repeals the rule, so there's no deadline."
  expect reasons([repealed], notice("2019-12-01")).last()
    == "No version governs, so there's no deadline."
  expect reasons([repealed, petition_rule(:ordinary_date)], source)
    == ["It counts from the respond deadline, which doesn't apply."]
  expect reasons([repealed], Source { ..source, is_void: true })
    == ["The office_action of 2026-12-01 is void."]
}

fn warned(rules: [Sketch], source: Source) -> List<Text> {
  reasons(rules, source).filter(line => line.starts_with("Take care: this deadline moves later"))
}

test "a version that moves an open deadline later gives the dates that stood before it" {
  rule = response_rule([version(2, "2027-02-01", :pending, months(2), months(6))])
  expect warned([rule], notice("2026-12-01")) == [
    "Take care: this deadline moves later only if it's still pending on 2027-02-01. An earlier filing is judged by the dates that stood before: an ordinary date of 2027-03-01, and a last extendable date of 2027-06-01.",
  ]
  expect warned([rule], notice("2027-02-01")).is_empty()
  for filed_on in ["2027-01-04", "2027-02-01", "2027-07-01", "2027-09-01"] {
    expect warned([rule], notice("2026-12-01", [("response", filed_on)])).is_empty()
  }
}

test "the latest five days that move a deadline later have a warning each" {
  versions = List.filled_by(7, at => version(at + 2, "2027-01-1{at}", :pending, months(7 + at)))
  shorter = version(9, "2027-01-20", :pending, months(6))
  lines = warned([response_rule(versions + [shorter])], notice("2026-12-01"))
  expect lines.size == 5
  for at, line in lines { expect line.contains("pending on 2027-01-1{at + 2}.") }
}

test "a version for new cases gets no warning, and may change the dates in one" {
  source = Source { ..notice("2026-12-01"), opened_on: on("2027-02-01") }
  for_new_cases = version(3, "2027-02-01", :new_cases, months(9))
  expect warned([response_rule([for_new_cases])], source).is_empty()

  rule = response_rule([version(2, "2027-01-01", :pending, months(7)), for_new_cases])
  expect warned([rule], source)[0].ends_with("A version for new cases may still change those.")
  expect warned([rule], notice("2026-12-01"))[0].ends_with("2027-06-01.")
}

test "a day's warning goes back to before its first version, even one that a closure undid" {
  // Version 2 only moves the count from Saturday 2 January to the Sunday.
  rule = response_rule([
    version(2, "2027-01-20", :pending, days(93), days(89)),
    version(3, "2027-01-20", :new_cases, months(2), months(3)),
    version(4, "2027-01-20", :pending, months(6), months(3)),
  ])
  lines = warned([rule], Source { ..notice("2026-10-02"), opened_on: on("2027-02-01") })
  expect lines.size == 1
  expect lines[0].contains("ordinary date of 2027-01-04, and a last extendable date of 2027-04-02.")
}

test "only a pending version is said to leave a deadline due before it takes effect" {
  rule = response_rule([version(2, "2027-02-01", each(:new_cases, :pending), months(1))])
  lines = reasons([rule], Source { ..notice("2026-12-07"), opened_on: on("2027-02-01") })
  expect lines.has("Ordinary date: 1 month from 2026-12-07 is 2027-01-07.")
  expect lines.has("Take care: the ordinary date is before version 2 takes effect.")
    == (rule.versions[1].transition is :pending)
}

test "a long run of closures is cut short" {
  closures = List.filled_by(5, at => closure("2027-03-0{at + 1}", "storm {at + 1}"))
  expect reasons([response_rule()], notice("2026-12-01"), closures)[2]
    .ends_with("(storm 1; storm 2; storm 3; and 2 more), and next opens on 2027-03-08.")
}
