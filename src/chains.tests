import ./samples { Sketch, chain_of, days, months, notice, petition_rule, response_rule, version }

fn summary(chain: [Sketch], source: Source) -> List<Text> {
  derive(Calendar([:saturday, :sunday], []), chain_of(chain), source).findings.map(finding => {
    if finding.start is none { return "no start" }

    schedule = finding.schedule else return "{finding.status()}"
    "{finding.status()} {schedule.ordinary.due} {schedule.last.due}"
  })
}

test "a deadline counts from either date of the one that it follows, after closures" {
  chain = [response_rule(), petition_rule(:ordinary_date), petition_rule(:last_extendable_date)]
  expect summary(chain, notice("2026-11-30"))
    == ["open 2027-03-01 2027-05-31", "open 2027-05-03 2027-05-03", "open 2027-08-02 2027-08-02"]
}

test "a new version of one rule moves the deadlines that follow it" {
  shorter = version(2, "2027-01-01", :pending, months(2), months(1))
  expect summary([response_rule([shorter]), petition_rule(:ordinary_date)], notice("2026-12-01"))
    == ["open 2027-02-01 2027-03-01", "open 2027-04-01 2027-04-01"]
}

test "a later link goes by the date of the chain's event, and not by its own start" {
  var petition = petition_rule(:ordinary_date)
  petition.versions.push(version(2, "2027-01-01", :new_events, months(1)))
  expect summary([response_rule(), petition], notice("2026-12-01"))[1]
    == "open 2027-05-03 2027-05-03"
}

test "a repeal or a void event ends the whole chain" {
  chain = [response_rule([version(2, "2027-01-01", :pending, none)]), petition_rule(:ordinary_date)]
  expect summary(chain, notice("2026-12-01")) == ["not_applicable", "no start"]
  expect summary(chain, Source { ..notice("2026-12-01"), is_void: true })
    == ["no start", "no start"]
}

test "a link that a version spares keeps the one that follows it where it was" {
  repeal = version(2, "2027-06-01", :pending, none)
  third = Sketch {
    ..petition_rule(:ordinary_date),
    follows: Link { at: 1, anchor: :ordinary_date },
  }

  chain = [response_rule([repeal]), petition_rule(:ordinary_date), third]
  expect summary(chain, notice("2026-12-01"))
    == ["not_applicable", "open 2027-05-03 2027-05-03", "open 2027-07-05 2027-07-05"]
}

test "a link whose rule is the older gets its dates once the one that it follows applies" {
  respond = Sketch { ..response_rule(), versions: [version(1, "2027-02-01", :pending, months(3))] }
  var petition = petition_rule(:ordinary_date)
  petition.versions.push(version(2, "2027-01-15", :pending, months(1)))
  expect summary([respond, petition], notice("2026-12-01", [("petition", "2027-01-04")]))
    == ["open 2027-03-01 2027-03-01", "met 2027-04-01 2027-04-01"]
}

// The notice is of 1 February. Under the first version, the last day to answer is 1 August.
fn ruling_with(later: [Version]) -> Ruling {
  derive(Calendar([], []), chain_of([response_rule(later)]), notice("2027-02-01"))
}

fn governing(later: [Version]) -> Int? { ruling_with(later).findings[0].governor?.number }

test "one version can keep a deadline pending for the next" {
  third = version(3, "2027-10-01", :pending, months(10))
  expect governing([version(2, "2027-03-01", :pending, months(10)), third]) == 3
  expect governing([version(2, "2027-03-01", :new_events, months(10)), third]) == 1
}

test "of two versions with one effective date, the later governs if both reach" {
  second = version(2, "2027-03-01", :pending, months(10))
  expect governing([second, version(3, "2027-03-01", :pending, months(10))]) == 3
  expect governing([second, version(3, "2027-03-01", :new_cases, months(10))]) == 2
}

test "a deadline that's pending on a day comes under every version of that day" {
  // One order shortens the response, and gives more time for the petition.
  shorter = version(2, "2027-03-01", :pending, months(1), months(5))
  var petition = petition_rule(:ordinary_date)
  petition.versions.push(version(2, "2027-03-01", :pending, months(4)))
  expect summary([response_rule([shorter]), petition], notice("2026-11-02"))[1]
    == "open 2027-04-02 2027-04-02"

  // A supervisor enters days for months, and then enters the version again.
  slip = version(2, "2027-03-01", :pending, days(4))
  expect governing([slip, version(3, "2027-03-01", :pending, months(4))]) == 3
}

test "after a repeal, a version is judged by its own date" {
  repeal = version(2, "2027-03-01", :pending, none)
  expect governing([repeal]) == 2
  expect ruling_with([repeal, version(3, "2027-03-02", :pending, none)]).verdicts[2]
    == :nothing_to_repeal

  third = version(3, "2027-10-01", :pending, months(10))
  expect governing([repeal, third]) == 3
  expect ruling_with([repeal, third]).verdicts[2] == :newly_pending
  expect governing([repeal, version(3, "2027-04-02", :pending, months(2))]) == 2
}

test "with no versions, none governs" (source: Source) {
  chain = chain_of([Sketch { ..response_rule(), versions: [] }])
  expect derive(Calendar([], []), chain, source).findings[0].governor is none
}

fn status_after(responses: [(Str, Str)]) -> Status {
  derive(Calendar([], []), chain_of([response_rule()]), notice("2026-12-01", responses)).findings[0]
    .status()
}

test "the earliest filing of the right kind decides the status" {
  expect status_after([("response", "2026-11-30"), ("petition", "2027-01-04")]) == :open
  expect status_after([("response", "2026-12-01")]) == :met
  expect status_after([("response", "2027-06-02"), ("response", "2027-03-01")]) == :met
  expect status_after([("response", "2027-03-02")]) == :met_in_extension
  expect status_after([("response", "2027-06-01")]) == :met_in_extension
  expect status_after([("response", "2027-06-02")]) == :filed_late
}

test "a filing that leaves a deadline out doesn't keep it from being pending" {
  chain = [response_rule([version(2, "2027-02-01", :pending, months(4))])]
  var source = notice("2026-12-01", [("response", "2027-01-04")])
  source.responses[0].meets = ["respond"]
  expect summary(chain, source) == ["met 2027-03-01 2027-06-01"]
  source.responses[0].meets = ["another"]
  expect summary(chain, source) == ["open 2027-04-01 2027-04-01"]
}

// ## The harm that must never happen
// These draw from the same two years, so that versions and deadlines overlap.

type Day = Int where 20_800 <= it <= 21_500
type Count = Int where 1 <= it <= 9
data Draft { day: Day, transition: Transition, period: Count?, extension: Count? }
type Drafts = List<Draft> where it.size <= 5

fn drafted_chain(drafts: [Draft]) -> List<Sketch> {
  versions = drafts.sorted_by(draft => draft.day).map(draft => {
    extension = draft.extension.map(count => months(count))
    terms = draft.period.map(count => Terms { period: months(count), extension })
    Version {
      number: 2,
      effective_on: Date.from_day_number(draft.day),
      transition: draft.transition,
      terms,
    }
  })

  first = response_rule(versions)
  [first, Sketch { ..first, follows: Link { at: 0, anchor: :ordinary_date } }]
}

fn notice_on(day: Day) -> Source {
  Source { ..notice("2027-01-01"), date: Date.from_day_number(day) }
}

test "a version that spares cases underway moves nothing in an earlier chain" (
  drafts: Drafts,
  new: Draft,
  day: Day,
) {
  if new.transition is :pending or new.day <= day { return }

  expect summary(drafted_chain(drafts + [new]), notice_on(day))
    == summary(drafted_chain(drafts), notice_on(day))
}

test "filing by the last date that's shown is never late" (drafts: Drafts, day: Day, filed: Day) {
  (office, chain) = (Calendar([:saturday, :sunday], []), chain_of(drafted_chain(drafts)))
  var source = notice_on(day)
  date = Date.from_day_number(filed)
  shown = derive(office, chain, source).findings[0].schedule else return
  if date < source.date or date > shown.last.due { return }

  source.responses.push(Filing { id: 0, kind: "response", date })
  expect derive(office, chain, source).findings[0].status() != :filed_late
}

test "a link that's met before its rule takes effect isn't made late by a repeal that's undone" {
  respond = response_rule([
    version(2, "2027-05-10", :pending, none),
    version(3, "2027-05-12", :pending, months(1), months(6)),
  ])
  petition = Sketch {
    ..petition_rule(:ordinary_date),
    versions: [
      version(1, "2027-02-01", :pending, months(2)),
      version(2, "2027-05-11", :pending, days(10)),
    ],
  }

  expect summary([respond, petition], notice("2026-12-01"))[1] == "open 2027-05-03 2027-05-03"
  expect summary([respond, petition], notice("2026-12-01", [("petition", "2027-01-20")]))[1]
    == "not_applicable"
}

test "a filing before a version takes effect doesn't pull the next link into the past" {
  longer = version(2, "2027-05-01", :pending, months(9))
  follower = Sketch { ..petition_rule(:ordinary_date), met_by: "response" }
  chain = [response_rule([longer]), follower]
  expect summary(chain, notice("2026-11-02"))
    == ["open 2027-08-02 2027-08-02", "open 2027-04-02 2027-04-02"]
  expect summary(chain, notice("2026-11-02", [("response", "2027-04-02")]))
    == ["met_in_extension 2027-02-02 2027-05-03", "met 2027-04-02 2027-04-02"]
}

// The next two are what `filing_as_shown_is_in_time` leaves out.

test "a filing before the opening can be late as shown, under a version for new cases" {
  chain = [
    response_rule([
      version(2, "2027-02-10", :new_cases, months(1)),
      version(3, "2027-02-10", :pending, months(6)),
    ]),
  ]
  var source = Source { ..notice("2026-12-01"), opened_on: samples.on("2027-03-01") }
  expect summary(chain, source) == ["open 2027-06-01 2027-06-01"]
  source.responses.push(Filing { id: 0, kind: "response", date: samples.on("2027-02-01") })
  expect summary(chain, source) == ["filed_late 2027-01-01 2027-01-01"]
}

test "a link that hasn't begun can be late as shown, if its filing meets an earlier link too" {
  respond = response_rule([version(2, "2027-04-01", :pending, months(6))])
  petition = Sketch {
    ..petition_rule(:ordinary_date),
    versions: [version(1, "2027-04-02", :pending, days(1), months(6))],
  }

  third = Sketch {
    code: "third",
    follows: Link { at: 1, anchor: :ordinary_date },
    met_by: "response",
    versions: [version(1, "2020-01-01", :new_events, days(1))],
  }

  chain = [respond, petition, third]
  expect summary(chain, notice("2026-12-01"))[2] == "open 2027-06-03 2027-06-03"
  var source = notice("2026-12-01", [("response", "2027-03-15")])
  expect summary(chain, source)[2] == "filed_late 2027-03-03 2027-03-03"
  source.responses[0].meets = ["third"]
  expect summary(chain, source)[2] == "met 2027-06-03 2027-06-03"
}
