// Derives the chain of deadlines that one notice or filing sets off.
part chain_proofs

import json { Json }
import sql { Row }
import time { Date }
import ./calendar { Calendar, Period, Schedule }
import ./transitions { Candidate, Facts, Ruling, Transition }

// ## Rules

pub data Terms { period: Period, extension: Period? }

// A version with no terms repeals its rule.
pub data Version { number: Int, effective_on: Date, transition: Transition, terms: Terms? }

pub type Anchor = ordinary_date | last_extendable_date
pub Anchor is Json
pub Anchor is Row

// The earlier deadline that a rule counts from, by its position in the chain.
pub data Link { at: Size, anchor: Anchor }

// A rule that follows no other counts from the event. Its versions are in the order that they take
// effect, and `met_by` is a kind of filing.
pub data Rule { id: Int, code: Text, follows: Link?, met_by: Text, versions: List<Version> }

// ## Events

pub data Filing { kind: Text, date: Date }

// A notice or filing, with the day that its case was opened, and the filings that respond to it.
pub data Source { kind: Text, date: Date, is_void: Bool, opened_on: Date, responses: List<Filing> }

// Whether a filing of this kind had answered the event by the end of `day`.
pub spec fn Source.is_answered_by(self, kind: Str, day: Date) -> Bool {
  any filing in @responses { filing.kind == kind and @date <= filing.date <= day }
}

// A filing can't answer what hadn't happened yet, so one that's dated before the event meets
// nothing.
fn Source.met_on(self, kind: Str) -> Date? {
  claim (result is none)
    == not @responses.any(filing => filing.kind == kind and @date <= filing.date)
  claim if result is some(date) {
    @date <= date and any filing in @responses { filing.kind == kind and filing.date == date }
  }

  // It's the earliest.
  claim every day: Date {
    @is_answered_by(kind, day) == (result is some(date) and date <= day)
  }

  @responses
    .filter(filing => filing.kind == kind and @date <= filing.date)
    .map(filing => filing.date)
    .min()
}

// ## Deadlines

pub type Status = open | met | met_in_extension | filed_late | not_applicable
pub Status is Json
pub Status is Row

// What one rule comes to for one event. It has a schedule unless no version governs, or a repeal
// does.
pub data Finding { start: Date, met_on: Date?, ruling: Ruling, schedule: Schedule? }

pub fn Finding.status(self) -> Status {
  schedule = @schedule else return :not_applicable
  met_on = @met_on else return :open
  if met_on > schedule.last.due { return :filed_late }
  if met_on > schedule.ordinary.due { :met_in_extension } else { :met }
}

// The status that the filings on record give a deadline with these dates.
pub spec fn status_under(schedule: Schedule?, source: Source, met_by: Str) -> Status {
  ends = schedule else return :not_applicable
  if source.is_answered_by(met_by, ends.ordinary.due) { return :met }
  if source.is_answered_by(met_by, ends.last.due) { return :met_in_extension }
  if any filing in source.responses { filing.kind == met_by and source.date <= filing.date } {
    :filed_late
  } else {
    :open
  }
}

fn Version.schedule(self, office: Calendar, start: Date) -> Schedule? {
  claim match @terms {
    some(terms) => result == some(office.schedule(start, terms.period, terms.extension))
    none => result is none
  }

  terms = try @terms
  office.schedule(start, terms.period, terms.extension)
}

// What keeps a deadline pending is its last extendable date, after closures.
spec fn as_candidate(version: Version, schedule: Schedule?) -> Candidate {
  Candidate {
    effective_on: version.effective_on,
    transition: version.transition,
    last_on: schedule?.last.due,
  }
}

// Every link goes by the event at the head of its chain, and not by its own start.
spec fn facts_of(source: Source, met_on: Date?) -> Facts {
  Facts { opened_on: source.opened_on, event_on: source.date, met_on }
}

fn weigh(office: Calendar, rule: Rule, source: Source, start: Date) -> Finding {
  // Every version is weighed, and the latest whose terms reach the deadline governs it.
  spec weighed =
    rule.versions.map(version => as_candidate(version, version.schedule(office, start)))
  spec known = facts_of(source, source.met_on(rule.met_by))
  claim result.ruling.governing == transitions.governing(weighed, known)
  claim result.ruling.verdicts.size == rule.versions.size
  claim every at, verdict in result.ruling.verdicts {
    verdict.reaches() == transitions.is_reached(weighed, at, known)
  }

  // The dates are those of the version that's said to govern.
  claim result.start == start
  claim result.schedule == match result.ruling.governing {
    some(at) => rule.versions[at].schedule(office, start)
    none => none
  }

  // Only a version that says "pending" reaches back to what was already on the docket.
  claim if result.ruling.governing is some(at)
      and max(source.opened_on, source.date) < rule.versions[at].effective_on {
    rule.versions[at].transition is :pending
  }

  // No version is said to reach a deadline that its own terms spare.
  claim every at, version in rule.versions {
    if result.ruling.verdicts[at].reaches() {
      match version.transition {
        :new_cases => version.effective_on <= source.opened_on
        :new_events => version.effective_on <= source.date
        :pending => every filing in source.responses {
          not (filing.kind == rule.met_by and source.date <= filing.date < version.effective_on)
        }
      }
    }
  }

  // A deadline is never called met unless the right kind of filing was made in time.
  claim if result.status() is :met | :met_in_extension {
    result.schedule is some(schedule) and any filing in source.responses {
      filing.kind == rule.met_by and source.date <= filing.date <= schedule.last.due
    }
  }

  // A filing in time does meet it, whatever else has been filed.
  claim result.met_on == source.met_on(rule.met_by)
  claim result.status() == status_under(result.schedule, source, rule.met_by)

  schedules = rule.versions.map(version => version.schedule(office, start))
  candidates = List.filled_by(schedules.size, at => Candidate {
    effective_on: rule.versions[at].effective_on,
    transition: rule.versions[at].transition,
    last_on: schedules[at]?.last.due,
  })

  met_on = source.met_on(rule.met_by)
  facts = Facts { opened_on: source.opened_on, event_on: source.date, met_on }
  prove candidates == weighed and facts == known
  ruling = transitions.choose(candidates, facts)
  schedule = if ruling.governing is some(at) { schedules[at] } else { none }
  Finding { start, met_on, ruling, schedule }
}

// The event's date, or the named date of the deadline that the rule follows, after closures.
spec fn counts_from(rule: Rule, source: Source, earlier: [Finding?]) -> Date? {
  match rule.follows {
    _ if source.is_void => none
    none => source.date
    some(link) => match earlier.get(link.at) {
      some(some(Finding { schedule: some(ends), .. })) => if link.anchor is :ordinary_date {
        ends.ordinary.due
      } else {
        ends.last.due
      }
      else => none
    }
  }
}

fn start_of(rule: Rule, source: Source, earlier: [Finding?]) -> Date? {
  if source.is_void { return none }

  link = rule.follows else return source.date
  schedule = try earlier[link.at]?.schedule
  match link.anchor {
    :ordinary_date => schedule.ordinary.due
    :last_extendable_date => schedule.last.due
  }
}

// Returns a finding for each rule of the chain, or none where there's nothing to count from. A rule
// comes after the one that it follows.
pub fn derive(office: Calendar, chain: [Rule], source: Source) -> List<Finding?> {
  claim result.size == chain.size

  // A void event gives no deadline.
  claim if source.is_void {
    every found in result { found is none }
  }

  // Each link counts from the right date, and has a finding whenever there's one to count from.
  claim every at, rule in chain { result[at]?.start == counts_from(rule, source, result[..at]) }
  claim every at, found in result {
    if found is some(finding) {
      weigh(office, chain[at], source, finding.start) returns _
        and finding == weigh(office, chain[at], source, finding.start)
    }
  }

  var findings = List<Finding?>()
  for rule in chain {
    start = start_of(rule, source, findings)
    findings.push(start.map(date => weigh(office, rule, source, date)))
  }

  findings
}
