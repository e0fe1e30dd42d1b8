// Puts a finding into sentences, for the attorney who has to rely on it.
import time { Date }
import ./calendar { Calendar, End, Period, Schedule }
import ./chains { Amendment, Chain, Finding, Rule, Ruling, Source, Sparing, Terms, Version }
import ./conditions { Need }
import ./trails { Trail }
import ./transitions { Verdict }

// Explains the link at `at`. `ruling` is what `chains.derive` gave for the chain.
pub fn explain(
  office: Calendar,
  chain: Chain,
  at: Size,
  source: Source,
  ruling: Ruling,
  need: Need,
) -> List<Text> {
  (rule, finding, trail) = (chain.rules[at], ruling.findings[at], ruling.trails[at])
  start = finding.start else return [why_no_start(chain.rules, rule, source)]
  var lines: List<Text> = [start_line(chain.rules, rule, source, start)]
  if finding.spared is some(sparing) { lines.push(sparing_line(chain.rules, sparing, source)) }

  for place, amendment in chain.amendments {
    if amendment.link != at { continue }

    governs = finding.governor == amendment.version
    lines.push(version_line(amendment.version, ruling.verdicts[place], governs, source))
  }

  version = finding.governor else {
    lines.push("No version governs, so there's no deadline.")
    return lines
  }

  (some(terms), some(schedule)) = (version.terms, finding.schedule) else {
    lines.push("Version {version.number} repeals the rule, so there's no deadline.")
    return lines
  }

  if need.status is :not_needed {
    return lines + why_not_needed(chain.rules, rule, version, need)
  }

  lines.append(date_lines(office, start, terms, schedule))
  lines.append(cut_short_warnings(chain.rules, at, version, trail, schedule))
  met_on = finding.met_on
    else return lines + postponement_warnings(chain, source, trail) + why_open(rule, source)
  lines.push(filing_line(rule, finding, met_on))
  lines
}

fn why_no_start(chain: [Rule], rule: Rule, source: Source) -> Text {
  if not source.is_void and rule.follows is some(link) {
    return "It counts from the {chain[link.at].code} deadline, which doesn't apply."
  }

  "The {source.kind} of {source.date} is void."
}

fn why_not_needed(chain: [Rule], rule: Rule, version: Version, need: Need) -> List<Text> {
  var lines = List<Text>()
  if (rule.follows, need.followed) is (some(link), some(status)) {
    followed = "the {chain[link.at].code} deadline"
    lines.push(
      if status is :not_needed {
        "It isn't needed, because it follows {followed}, which isn't needed."
      } else {
        "It isn't needed, because version {version.number} applies only if {followed} is missed, and that was met."
      }
    )
  }

  if need.ending is some(event) {
    lines.push(
      "It isn't needed, because version {version.number} says that the {event.kind} of {event.date} ends it."
    )
  }

  lines
}

fn start_line(chain: [Rule], rule: Rule, source: Source, start: Date) -> Text {
  event = "the {source.kind} of {source.date}"
  link = rule.follows else return "It counts from {event}."
  anchor = match link.anchor {
    :ordinary_date => "ordinary date"
    :last_extendable_date => "last extendable date"
  }

  "It counts from {start}, the {anchor} of the {chain[link.at].code} deadline that follows {event}."
}

fn sparing_line(chain: [Rule], sparing: Sparing, source: Source) -> Text {
  Amendment { link, version } = sparing.amendment
  "That's as it stood before {version.effective_on}. Version {version.number} of the {chain[link].code} rule, {scope(version)}, doesn't move this deadline: {because(version, sparing.verdict, source)}."
}

fn version_line(version: Version, verdict: Verdict, governs: Bool, source: Source) -> Text {
  outcome = if governs {
    "governs"
  } else if verdict.reaches() {
    "would govern but for a later version"
  } else {
    "doesn't apply"
  }

  "Version {version.number}, {scope(version)}, {outcome}: {because(version, verdict, source)}."
}

fn scope(version: Version) -> Text {
  match version.transition {
    :new_cases => "for cases opened from {version.effective_on}"
    :new_events => "for events from {version.effective_on}"
    :pending => "for new events and deadlines pending on {version.effective_on}"
  }
}

fn because(version: Version, verdict: Verdict, source: Source) -> Text {
  match verdict {
    :case_is_new | :case_was_underway => "the case was opened on {source.opened_on}"
    :event_is_new | :event_was_earlier => "the {source.kind} is dated {source.date}"
    :still_pending(last) =>
      "the earlier terms ran to {last}, and no filing before {version.effective_on} meets it"
    :newly_pending =>
      "no earlier version sets this deadline, and it hasn't been met or run out by then"
    :not_begun => "the deadline that this one follows didn't apply then, so its time hadn't begun"
    :already_met(date) => "this one was met on {date}"
    :already_expired(last) => "this one ran out on {last}"
    :nothing_to_repeal => "there was no deadline to repeal"
  }
}

fn length(period: Period) -> Text {
  match period.unit {
    :days => period.count.with_noun("day", "days")
    :months => period.count.with_noun("month", "months")
  }
}

fn date_lines(office: Calendar, start: Date, terms: Terms, schedule: Schedule) -> List<Text> {
  Schedule { ordinary, last } = schedule
  first_line =
    "Ordinary date: {counting(office, start, terms.period, ordinary, length(terms.period))}"
  more = terms.extension else return [first_line, "No extension is allowed."]
  extension = "an extension of {length(more)}"
  extended = if more.unit == terms.period.unit {
    counting(office, start, more, last, "{length(terms.period)} plus {extension}")
  } else {
    counting(office, ordinary.counted, more, last, extension)
  }

  [first_line, "Last extendable date: {extended}"]
}

fn counting(office: Calendar, from: Date, period: Period, end: End, words: Str) -> Text {
  var line = "{words} from {from} is {end.counted}"
  if period.unit is :months and end.counted.day < from.day {
    line.add(", clamped to the month's last day")
  }

  line.add(".")
  if end.due != end.counted {
    line.add(" The office is closed then ({why_closed(office, end)}), and next opens on {end.due}.")
  }

  line
}

const most_closures_named = 3

fn why_closed(office: Calendar, end: End) -> Text {
  (counted, due) = (end.counted.day_number(), end.due.day_number())
  var reasons = List<Text>(), closures = 0
  weekday = calendar.weekday_of(counted)
  if office.weekend.has(weekday) {
    reasons.push("a {weekday.name[..1].upper_ascii()}{weekday.name[1..]}")
  }

  for closure in office.closures {
    if closure.first >= due { break }
    if closure.last < counted { continue }

    closures += 1
    if closures <= most_closures_named { reasons.push(closure.reason) }
  }

  if closures > most_closures_named { reasons.push("and {closures - most_closures_named} more") }
  reasons.join("; ")
}

// The deadline is open, so none of these filings meets it.
fn why_open(rule: Rule, source: Source) -> List<Text> {
  var lines = List<Text>()
  uncounted = (source.responses + source.filings_to_name).filter(
    filing => filing.kind == rule.met_by and source.date <= filing.date
  )
  if uncounted.max_by(filing => (filing.date, filing.id)) is some(filing) {
    why = if source.filings_to_name.has(filing) {
      "it was recorded without responds_to"
    } else {
      "its meets leaves out the {rule.code} rule"
    }

    lines.push("The {rule.met_by} of {filing.date} doesn't count, because {why}.")
  }

  if source.responses.any(filing => filing.is_for(rule)) {
    lines.push(
      "The {rule.met_by} on record is dated before the {source.kind}, so it doesn't count."
    )
  }

  if lines.is_empty() { lines.push("No {rule.met_by} has been filed.") }
  lines
}

fn filing_line(rule: Rule, finding: Finding, met_on: Date) -> Text {
  timing = match finding.status() {
    :met => "by the ordinary date"
    :met_in_extension => "after the ordinary date but within the extension"
    :filed_late => "after the last extendable date"
    :open | :not_applicable | :not_needed =>
      panic("a deadline that has dates and a filing is met or late")
  }

  "The {rule.met_by} was filed on {met_on}, {timing}."
}

// ## Warnings
// These are the "Take care" lines. A `pending` version has either cut a deadline short, or put it
// off.

// An ordinary date is after the chain's event, so such a version takes effect after that too.
fn cuts_short(version: Version, schedule: Schedule) -> Bool {
  version.transition is :pending and schedule.ordinary.due < version.effective_on
}

// There may be a line for the version that governs the link at `at`, and one for an earlier link's.
fn cut_short_warnings(
  chain: [Rule],
  at: Size,
  governor: Version,
  trail: Trail,
  schedule: Schedule,
) -> List<Text> {
  var lines = List<Text>()
  if cuts_short(governor, schedule) {
    lines.push("Take care: the ordinary date is before version {governor.number} takes effect.")
  }

  if trail.dated_by is some(Amendment { link, version })
      and link != at
      and cuts_short(version, schedule) {
    lines.push(
      "Take care: version {version.number} of the {chain[link].code} rule gave this deadline its dates, and the ordinary date is before that version takes effect, on {version.effective_on}."
    )
  }

  lines
}

const most_postponements = 5

// A deadline that's met before a version takes effect was never pending, so it loses the later
// dates that are on show.
fn postponement_warnings(chain: Chain, source: Source, trail: Trail) -> List<Text> {
  var postponed = List<(Date, Schedule)>()
  for move in trail.moves {
    (some(before), some(after)) = (move.before, move.after) else continue
    if before.ordinary.due < after.ordinary.due or before.last.due < after.last.due {
      postponed.push((move.day, before))
    }
  }

  postponed.last_items(most_postponements)
    .map(((day, before)) => postponement_warning(chain, source, day, before))
}

fn postponement_warning(chain: Chain, source: Source, day: Date, before: Schedule) -> Text {
  var line = "Take care: this deadline moves later only if it's still pending on {day}. An earlier filing is judged by the dates that stood before: an ordinary date of {before.ordinary.due}, and a last extendable date of {before.last.due}."

  // Such a version reaches a deadline even if that's been met.
  if chain.amendments.any(
    other => other.version.transition is :new_cases
      and day <= other.version.effective_on <= source.opened_on
  ) {
    line.add(" A version for new cases may still change those.")
  }

  line
}
