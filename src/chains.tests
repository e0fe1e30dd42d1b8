import ./samples { months, notice, petition_rule, response_rule, version }

fn summary(chain: [Rule], source: Source) -> List<Text> {
  derive(Calendar([:saturday, :sunday], []), chain, source).map(found => {
    finding = found else return "no start"
    schedule = finding.schedule else return "{finding.status()}"
    "{finding.status()} {schedule.ordinary.due} {schedule.last.due}"
  })
}

test "a deadline counts from either date of the one that it follows, after closures" {
  chain = [response_rule(), petition_rule(:ordinary_date), petition_rule(:last_extendable_date)]
  expect summary(chain, notice("2026-11-30"))
    == ["open 2027-03-01 2027-05-31", "open 2027-05-03 2027-05-03", "open 2027-08-02 2027-08-02"]
}

test "a new version of one rule moves the deadlines that follow it" {
  shorter = version(2, "2027-01-01", :pending, months(2), months(1))
  expect summary([response_rule([shorter]), petition_rule(:ordinary_date)], notice("2026-12-01"))
    == ["open 2027-02-01 2027-03-01", "open 2027-04-01 2027-04-01"]
}

test "a later link goes by the date of the chain's event, and not by its own start" {
  var petition = petition_rule(:ordinary_date)
  petition.versions.push(version(2, "2027-01-01", :new_events, months(1)))
  expect summary([response_rule(), petition], notice("2026-12-01"))[1]
    == "open 2027-05-03 2027-05-03"
}

test "a repeal or a void event ends the whole chain" {
  chain = [response_rule([version(2, "2027-01-01", :pending, none)]), petition_rule(:ordinary_date)]
  expect summary(chain, notice("2026-12-01")) == ["not_applicable", "no start"]
  expect summary(chain, Source { ..notice("2026-12-01"), is_void: true })
    == ["no start", "no start"]
}

fn status_after(responses: [(Str, Str)]) -> Status? {
  derive(Calendar([], []), [response_rule()], notice("2026-12-01", responses))[0]?.status()
}

test "the earliest filing of the right kind decides the status" {
  expect status_after([("response", "2026-11-30"), ("petition", "2027-01-04")]) == :open
  expect status_after([("response", "2026-12-01")]) == :met
  expect status_after([("response", "2027-06-02"), ("response", "2027-03-01")]) == :met
  expect status_after([("response", "2027-03-02")]) == :met_in_extension
  expect status_after([("response", "2027-06-01")]) == :met_in_extension
  expect status_after([("response", "2027-06-02")]) == :filed_late
}

// ## The harm that must never happen
// These draw from the same two years, so that versions and deadlines overlap.

type Day = Int where 20_800 <= it <= 21_500
type Count = Int where 1 <= it <= 9
data Draft { day: Day, transition: Transition, period: Count?, extension: Count? }
type Drafts = List<Draft> where it.size <= 5

fn drafted_chain(drafts: [Draft]) -> List<Rule> {
  versions = drafts.sorted_by(draft => draft.day).map(draft => {
    extension = draft.extension.map(count => months(count))
    terms = draft.period.map(count => Terms { period: months(count), extension })
    Version {
      number: 2,
      effective_on: Date.from_day_number(draft.day),
      transition: draft.transition,
      terms,
    }
  })

  first = response_rule(versions)
  [first, Rule { ..first, follows: Link { at: 0, anchor: :ordinary_date } }]
}

fn notice_on(day: Day) -> Source {
  Source { ..notice("2027-01-01"), date: Date.from_day_number(day) }
}

test "a version that spares cases underway moves nothing in an earlier chain" (
  drafts: Drafts,
  new: Draft,
  day: Day,
) {
  if new.transition is :pending or new.day <= day { return }

  expect summary(drafted_chain(drafts + [new]), notice_on(day))
    == summary(drafted_chain(drafts), notice_on(day))
}

test "filing by the last date that's shown is never late" (drafts: Drafts, day: Day, filed: Day) {
  (office, chain) = (Calendar([:saturday, :sunday], []), drafted_chain(drafts))
  var source = notice_on(day)
  date = Date.from_day_number(filed)
  shown = derive(office, chain, source)[0]?.schedule else return
  if date < source.date or date > shown.last.due { return }

  source.responses.push(Filing { kind: "response", date })
  expect derive(office, chain, source)[0]?.status() != :filed_late
}

// This is where `filing_as_shown_is_in_time` stops. NOTES.md has it as an open question.
test "a filing before a version takes effect can pull the next link into the past" {
  longer = version(2, "2027-05-01", :pending, months(9))
  follower = Rule { ..petition_rule(:ordinary_date), met_by: "response" }
  chain = [response_rule([longer]), follower]
  expect summary(chain, notice("2026-11-02"))
    == ["open 2027-08-02 2027-08-02", "open 2027-10-04 2027-10-04"]
  expect summary(chain, notice("2026-11-02", [("response", "2027-04-20")]))
    == ["met_in_extension 2027-02-02 2027-05-03", "filed_late 2027-04-02 2027-04-02"]
}
