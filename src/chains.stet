// Derives the chain of deadlines that one notice or filing sets off. It goes through the versions
// of all the chain's rules as they take effect, so each is judged by how the deadlines stood that
// day.
part chain_proofs

import json { Json }
import sql { Row }
import time { Date }
import ./calendar { Calendar, Period, Schedule }
import ./trails { Trail }
import ./transitions { Candidate, Facts, Transition, Verdict }

// ## Rules

pub data Terms { period: Period, extension: Period? }

// A version with no terms repeals its rule.
pub data Version { number: Int, effective_on: Date, transition: Transition, terms: Terms? }

pub type Anchor = ordinary_date | last_extendable_date
pub Anchor is Json
pub Anchor is Row

// The earlier deadline that a rule counts from, by its position in the chain.
pub data Link { at: Size, anchor: Anchor }

// A rule that follows no other counts from the event. `met_by` is a kind of filing.
pub data Rule { id: Int, code: Text, follows: Link?, met_by: Text }

// A version, with its rule's position in the chain.
pub data Amendment { link: Size, version: Version }

pub type Chain { pub readonly rules: List<Rule>, pub readonly amendments: List<Amendment> }
  claim is_linked(@rules) and is_in_order(@amendments)

// A rule comes after the one that it follows.
spec fn is_linked(rules: [Rule]) -> Bool {
  every at, rule in rules {
    if rule.follows is some(link) { link.at < at }
  }
}

spec fn is_in_order(amendments: [Amendment]) -> Bool {
  every i in 0..amendments.size, j in i..amendments.size {
    amendments[i].version.effective_on <= amendments[j].version.effective_on
  }
}

// Versions that take effect on one day stay in the order that they're given.
pub fn Chain.new(rules: [Rule], amendments: [Amendment]) -> Chain {
  require every at, rule in rules {
    if rule.follows is some(link) { link.at < at }
  }

  claim result.rules == rules and is_permutation(result.amendments, amendments)

  Chain { rules, amendments: amendments.sorted_by(amendment => amendment.version.effective_on) }
}

// ## Events

// `meets` has the codes of the rules that it's for, if it names any. Ids go up as filings are
// recorded.
pub data Filing { id: Int, kind: Text, date: Date, meets: List<Text>? = none }

pub fn Filing.is_for(self, rule: Rule) -> Bool {
  // It's for no rule that it leaves out, and for every other that names its kind.
  spec is_left_out = @meets is some(codes) and every code in codes { code != rule.code }
  claim result == (@kind == rule.met_by and not is_left_out)

  @kind == rule.met_by and (@meets?.has(rule.code) else true)
}

// A notice or filing, with the day that its case was opened, and the filings that respond to it.
pub data Source {
  kind: Text,
  date: Date,
  is_void: Bool,
  opened_on: Date,
  responses: List<Filing>,

  // Its case's latest other filings that respond to nothing. They meet no deadline, and are here
  // only for the reasoning to name.
  filings_to_name: List<Filing>,
}

// Whether a filing for this rule had answered the event by the end of `day`.
pub spec fn Source.is_answered_by(self, rule: Rule, day: Date) -> Bool {
  any filing in @responses { filing.is_for(rule) and @date <= filing.date <= day }
}

// A filing can't answer what hadn't happened yet, so one that's dated before the event meets
// nothing.
fn Source.met_on(self, rule: Rule) -> Date? {
  claim (result is none)
    == not @responses.any(filing => filing.is_for(rule) and @date <= filing.date)
  claim if result is some(date) {
    @date <= date and any filing in @responses { filing.is_for(rule) and filing.date == date }
  }

  // It's the earliest.
  claim every day: Date {
    @is_answered_by(rule, day) == (result is some(date) and date <= day)
  }

  @responses
    .filter(filing => filing.is_for(rule) and @date <= filing.date)
    .map(filing => filing.date)
    .min()
}

// ## Deadlines

// No finding is `not_needed`. That's judged afterward, from the finished chain.
pub type Status = open | met | met_in_extension | filed_late | not_applicable | not_needed
pub Status is Json
pub Status is Row

// A version that moved the deadline which this one follows, and why its terms spare this one.
pub data Sparing { amendment: Amendment, verdict: Verdict }

// The last extendable date that a deadline had on the eve of the day when it last changed.
pub data Pendency { day: Date, last_on: Date } where day <= last_on

// What one rule comes to for one event. It has a schedule unless there's nothing to count from, no
// version governs, or a repeal does.
pub data Finding {
  met_on: Date?,
  start: Date?,
  governor: Version? = none,
  schedule: Schedule? = none,
  spared: Sparing? = none,
  was_pending: Pendency? = none,
}

// The date that says whether it's pending on `day`. If it was, it stays so for all of that day's
// versions, wherever the first of them move it.
fn Finding.last_on_eve_of(self, day: Date) -> Date? {
  if @was_pending is some(pendency) and pendency.day == day {
    pendency.last_on
  } else {
    @schedule?.last.due
  }
}

pub fn Finding.status(self) -> Status {
  schedule = @schedule else return :not_applicable
  met_on = @met_on else return :open
  if met_on > schedule.last.due { return :filed_late }
  if met_on > schedule.ordinary.due { :met_in_extension } else { :met }
}

// The status that the filings on record give a deadline with these dates.
pub spec fn status_under(schedule: Schedule?, source: Source, rule: Rule) -> Status {
  ends = schedule else return :not_applicable
  if source.is_answered_by(rule, ends.ordinary.due) { return :met }
  if source.is_answered_by(rule, ends.last.due) { return :met_in_extension }
  if any filing in source.responses { filing.is_for(rule) and source.date <= filing.date } {
    :filed_late
  } else {
    :open
  }
}

fn Version.schedule(self, office: Calendar, start: Date?) -> Schedule? {
  claim match (@terms, start) {
    (some(terms), some(date)) =>
      result == some(office.schedule(date, terms.period, terms.extension))
    else => result is none
  }

  terms = try @terms
  office.schedule(try start, terms.period, terms.extension)
}

fn Finding.pendency(self, day: Date) -> Pendency? {
  last_on = try @last_on_eve_of(day)
  if day <= last_on { Pendency { day, last_on } } else { none }
}

spec fn Finding.is_like(self, other: Finding) -> Bool {
  @start == other.start
    and @governor == other.governor
    and @schedule == other.schedule
    and @was_pending == other.was_pending
}

// Whether the dates are those of the version that's said to govern.
spec fn Finding.has_its_dates(self, office: Calendar) -> Bool {
  version = @governor else return @schedule is none
  version.schedule(office, @start) returns _ and @schedule == version.schedule(office, @start)
}

fn Finding.recounted(
  self,
  office: Calendar,
  day: Date,
  start: Date?,
  governor: Version?,
) -> Finding {
  claim result.met_on == @met_on and result.start == start and result.governor == governor
  claim result.has_its_dates(office)
    and result.spared is none
    and result.was_pending == @pendency(day)

  schedule = if governor is some(version) { version.schedule(office, start) } else { none }
  Finding { met_on: @met_on, start, governor, schedule, was_pending: @pendency(day) }
}

// Every link goes by the event at the head of its chain, and not by its own start. What keeps it
// pending is its last extendable date, after closures.
spec fn Finding.is_reached(self, source: Source, version: Version, last_on: Date?) -> Bool {
  transitions.terms_reach(
    Candidate { effective_on: version.effective_on, transition: version.transition, last_on },
    Facts {
      opened_on: source.opened_on,
      event_on: source.date,
      met_on: @met_on,
      has_start: @start is not none,
    },
    @last_on_eve_of(version.effective_on),
  )
}

// `last_on` is the last extendable date that the version would give this deadline.
fn Finding.verdict(self, source: Source, version: Version, last_on: Date?) -> Verdict {
  claim result.reaches() == @is_reached(source, version, last_on)

  Version { effective_on, transition, .. } = version
  facts = Facts {
    opened_on: source.opened_on,
    event_on: source.date,
    met_on: @met_on,
    has_start: @start is not none,
  }

  transitions.judge(
    Candidate { effective_on, transition, last_on },
    facts,
    @last_on_eve_of(effective_on),
  )
}

// Whether its time had begun, and it had been met, before `day`. It needn't have dates.
fn Finding.is_met_before(self, day: Date) -> Bool {
  @start is not none and @met_on is some(met_on) and met_on < day
}

// A deadline moves with the one that it follows only if the version's terms reach it too. One that
// has no dates has none to keep, but keeps its start once it's met. If a repeal took that away, a
// later version would reach it as not yet begun, and could make its filing late.
fn Finding.followed(
  self,
  office: Calendar,
  source: Source,
  amendment: Amendment,
  start: Date?,
) -> Finding {
  claim result.met_on == @met_on and result.governor == @governor
  claim if @moves_under(source, amendment.version) {
    result.start == start
      and result.has_its_dates(office)
      and result.spared is none
      and result.was_pending == @pendency(amendment.version.effective_on)
  } else {
    result.is_like(self)
      and result.spared is some(sparing)
      and if @spared is some(first) { sparing == first } else { sparing.amendment == amendment }
  }

  (verdict, day) = (@verdict(source, amendment.version, none), amendment.version.effective_on)
  if verdict.reaches() or (@schedule is none and not @is_met_before(day)) {
    return @recounted(office, day, start, @governor)
  }

  Finding { ..self, spared: @spared else Sparing { amendment, verdict } }
}

// The event's date, or the named date of the deadline that the rule follows, after closures.
spec fn counts_from(rule: Rule, source: Source, findings: [Finding]) -> Date? {
  match rule.follows {
    _ if source.is_void => none
    none => source.date
    some(link) => match findings.get(link.at) {
      some(Finding { schedule: some(ends), .. }) => if link.anchor is :ordinary_date {
        ends.ordinary.due
      } else {
        ends.last.due
      }
      else => none
    }
  }
}

// Whether the deadline had been met, or had run out, before `day`.
spec fn Finding.is_over_before(self, day: Date) -> Bool {
  (@schedule is some(ends) and ends.last.due < day)
    or (@start is not none and @met_on is some(met_on) and met_on < day)
}

// Whether it goes along, if this version moves the deadline that it follows.
spec fn Finding.moves_under(self, source: Source, version: Version) -> Bool {
  @is_reached(source, version, none)
    or (@schedule is none and not @is_over_before(version.effective_on))
}

fn start_of(rule: Rule, source: Source, earlier: [Finding]) -> Date? {
  claim result == counts_from(rule, source, earlier)

  if source.is_void { return none }

  link = rule.follows else return source.date
  schedule = try earlier[link.at].schedule
  match link.anchor {
    :ordinary_date => schedule.ordinary.due
    :last_extendable_date => schedule.last.due
  }
}

// Whether the link counts from the right date, or else was spared by the version that moved that.
spec fn Finding.starts_right(self, rule: Rule, source: Source, findings: [Finding]) -> Bool {
  sparing = @spared else return @start == counts_from(rule, source, findings)
  rule.follows is not none
    and not source.is_void
    and not @is_reached(source, sparing.amendment.version, none)
    and @is_over_before(sparing.amendment.version.effective_on)
}

// What's true of a chain's findings on every day.
spec fn are_sound(findings: [Finding], office: Calendar, rules: [Rule], source: Source) -> Bool {
  findings.size == rules.size and every at, finding in findings {
    finding.met_on == source.met_on(rules[at])
      and finding.has_its_dates(office)
      and finding.starts_right(rules[at], source, findings)
  }
}

// The chain before any version.
fn outset(rules: [Rule], source: Source) -> List<Finding> {
  claim result.size == rules.size
  claim every at, rule in rules {
    result[at] == Finding { met_on: source.met_on(rule), start: counts_from(rule, source, []) }
  }

  rules.map(rule => Finding {
    met_on: source.met_on(rule),
    start: if source.is_void or rule.follows is not none { none } else { source.date },
  })
}

// Returns the version's verdict on its own rule's deadline, and the chain as it leaves it.
fn enact(
  office: Calendar,
  rules: [Rule],
  source: Source,
  before: [Finding],
  amendment: Amendment,
) -> (Verdict, List<Finding>) {
  spec is_sound = is_linked(rules) and are_sound(before, office, rules, source)
  claim if is_sound { are_sound(result.1, office, rules, source) }

  // The version comes to govern its own deadline exactly if its terms reach that. Otherwise it
  // changes nothing.
  spec own_start = counts_from(rules[amendment.link], source, before)
  claim amendment.link < rules.size and amendment.version.schedule(office, own_start) returns _
  claim result.0.reaches() == before[amendment.link].is_reached(
    source,
    amendment.version,
    amendment.version.schedule(office, own_start)?.last.due,
  )

  claim if not result.0.reaches() { result.1 == before }
  claim every at, finding in result.1 {
    finding.governor
      == if at == amendment.link and result.0.reaches() {
        some(amendment.version)
      } else {
        before[at].governor
      }
  }

  // A link moves with the one that it follows exactly if the terms reach it too, or it has no
  // dates and hasn't been met.
  claim if is_sound and result.0.reaches() {
    every at, finding in result.1 {
      (was, start) = (before[at], counts_from(rules[at], source, result.1))
      is_moved = start != counts_from(rules[at], source, before)
        and was.moves_under(source, amendment.version)
      if at == amendment.link or is_moved {
        finding.start == start
          and finding.was_pending == was.pendency(amendment.version.effective_on)
      } else {
        finding.is_like(was)
      }
    }
  }

  // A deadline that's pending on a day stays so, for the other versions of that day.
  spec day = amendment.version.effective_on
  claim every at, finding in result.1 {
    if before[at].last_on_eve_of(day) is some(last_on) and day <= last_on {
      finding.last_on_eve_of(day) == some(last_on)
    }
  }

  claim every at, finding in result.1 {
    finding.was_pending == before[at].was_pending
      or if finding.was_pending is some(pendency) { pendency.day == day }
  }

  // No deadline changes unless the version's terms reach that very deadline.
  claim every at, finding in result.1 {
    if before[at].schedule is not none
        and not before[at].is_reached(source, amendment.version, none) {
      finding.is_like(before[at])
    }
  }

  Amendment { link, version } = amendment
  amended = before[link].recounted(
    office,
    version.effective_on,
    start_of(rules[link], source, before),
    version,
  )
  verdict = before[link].verdict(source, version, amended.schedule?.last.due)
  if not verdict.reaches() { return (verdict, before) }

  var after = List<Finding>()
  for at, rule in rules {
    invariant after.size == at
    invariant if is_sound {
      every i in 0..min(at, link) { after[i] == before[i] }
    }

    invariant if is_sound {
      every finding in after { finding.has_its_dates(office) }
    }

    invariant if is_sound {
      every i, finding in after { finding.starts_right(rules[i], source, after) }
    }

    start = start_of(rule, source, after)
    after.push(
      if at == link {
        amended
      } else if start == start_of(rule, source, before) {
        before[at]
      } else {
        before[at].followed(office, source, amendment, start)
      }
    )
  }

  (verdict, after)
}

// The chain as these versions leave it. It's none only if a calculation doesn't finish.
spec fn as_left_by(
  amendments: [Amendment],
  office: Calendar,
  rules: [Rule],
  source: Source,
) -> List<Finding>? {
  claim if result is some(findings) {
    is_linked(rules) and are_sound(findings, office, rules, source)
  }

  claim if result is some(findings) {
    every finding in findings {
      if finding.was_pending is some(pendency) {
        any amendment in amendments { amendment.version.effective_on == pendency.day }
      }
    }
  }

  if not is_linked(rules) { return none }
  latest = amendments.last()
    else return if outset(rules, source) returns _ { some(outset(rules, source)) } else { none }
  before = as_left_by(amendments[..amendments.size - 1], office, rules, source) else return none
  if enact(office, rules, source, before, latest) returns _ {
    some(enact(office, rules, source, before, latest).1)
  } else {
    none
  }
}

spec fn latest_to_reach(link: Int, amendments: [Amendment], verdicts: [Verdict]) -> Version? {
  (some(latest), some(verdict)) = (amendments.last(), verdicts.last()) else return none
  if latest.link == link and verdict.reaches() { return latest.version }
  latest_to_reach(link, amendments[..amendments.size - 1], verdicts[..verdicts.size - 1])
}

// There's a verdict for each of the chain's amendments. The other lists go by its rules.
pub data Ruling { findings: List<Finding>, trails: List<Trail>, verdicts: List<Verdict> }

pub fn derive(office: Calendar, chain: Chain, source: Source) -> Ruling {
  claim as_left_by(chain.amendments, office, chain.rules, source) == some(result.findings)
  claim are_sound(result.findings, office, chain.rules, source)

  // A void event gives no deadline.
  claim if source.is_void {
    every finding in result.findings { finding.schedule is none }
  }

  // The earliest filing for its rule decides the status.
  claim every at, finding in result.findings {
    finding.status() == status_under(finding.schedule, source, chain.rules[at])
  }

  // A deadline is never called met unless the right kind of filing was made in time, and didn't
  // leave it out.
  claim every at, finding in result.findings {
    if finding.status() is :met | :met_in_extension {
      finding.schedule is some(schedule) and any filing in source.responses {
        filing.kind == chain.rules[at].met_by
          and source.date <= filing.date <= schedule.last.due
          and if filing.meets is some(codes) { codes.has(chain.rules[at].code) }
      }
    }
  }

  // Each version is judged by the chain as the earlier ones left it.
  claim result.verdicts.size == chain.amendments.size
  claim every place, amendment in chain.amendments {
    as_left_by(chain.amendments[..place], office, chain.rules, source) is some(before)
      and enact(office, chain.rules, source, before, amendment) returns _
      and result.verdicts[place] == enact(office, chain.rules, source, before, amendment).0
  }

  // The latest version whose terms reach a deadline governs it.
  claim every at, finding in result.findings {
    finding.governor == latest_to_reach(at, chain.amendments, result.verdicts)
  }

  // Only a version that says "pending" reaches back to what was already on the docket.
  claim every finding in result.findings {
    if finding.governor is some(version)
        and max(source.opened_on, source.date) < version.effective_on {
      version.transition is :pending
    }
  }

  var findings = outset(chain.rules, source), verdicts = List<Verdict>()
  var trails = List.filled(chain.rules.size, Trail {})
  for place, amendment in chain.amendments {
    invariant as_left_by(chain.amendments[..place], office, chain.rules, source) == some(findings)
    invariant verdicts.size == place
    invariant every at, finding in findings {
      finding.governor == latest_to_reach(at, chain.amendments[..place], verdicts)
    }

    (verdict, after) = enact(office, chain.rules, source, findings, amendment)
    for at, finding in after {
      trails[at].note(amendment, source.date, findings[at].schedule, finding.schedule)
    }

    verdicts.push(verdict)
    findings = after
  }

  Ruling { findings, trails, verdicts }
}
