// Rules that compare a chain before and after a change.
part of chains

// ## A new version

// A version whose terms don't reach its own deadline leaves every link of the chain as it was,
// wherever it falls among the others. Read backward, so does withdrawing one.
pub proof fn unreached_version_changes_nothing(
  office: Calendar,
  chain: Chain,
  amended: Chain,
  place: Int,
  source: Source,
) {
  require 0 <= place < amended.amendments.size
  require chain.rules == amended.rules and chain.amendments == amended.amendments.without(place)

  claim if derive(office, chain, source) returns before
      and derive(office, amended, source) returns after
      and not after.verdicts[place].reaches() {
    before.findings == after.findings
  } by {
    idle_version_is_ignored(amended.amendments, place, office, chain.rules, source)
  }
}

proof fn idle_version_is_ignored(
  amendments: [Amendment],
  place: Int,
  office: Calendar,
  rules: [Rule],
  source: Source,
) {
  require 0 <= place < amendments.size
  require as_left_by(amendments[..place + 1], office, rules, source)
    == as_left_by(amendments[..place], office, rules, source)

  claim as_left_by(amendments.without(place), office, rules, source)
    == as_left_by(amendments, office, rules, source)

  if place < amendments.size - 1 {
    earlier = amendments[..amendments.size - 1]
    idle_version_is_ignored(earlier, place, office, rules, source)
  }
}

// Once a deadline of a case underway has been met or has run out, no version that takes effect
// later changes it, whichever of the chain's rules that's of. `earlier` lacks those versions.
pub proof fn later_versions_leave_what_is_over(
  office: Calendar,
  earlier: Chain,
  chain: Chain,
  day: Date,
  source: Source,
) {
  require earlier.rules == chain.rules and earlier.amendments.is_prefix_of(chain.amendments)
  require every place, amendment in chain.amendments {
    (place < earlier.amendments.size) == (amendment.version.effective_on < day)
  }

  require max(source.opened_on, source.date) < day

  claim if derive(office, earlier, source) returns before
      and derive(office, chain, source) returns after {
    every at, was in before.findings {
      if was.is_over_before(day) {
        after.findings[at].is_like(was) and after.findings[at].status() == was.status()
      }
    }
  } by {
    what_is_over_stays(chain.amendments, earlier.amendments.size, day, office, chain.rules, source)
  }
}

proof fn what_is_over_stays(
  amendments: [Amendment],
  count: Int,
  day: Date,
  office: Calendar,
  rules: [Rule],
  source: Source,
) {
  require 0 <= count <= amendments.size and max(source.opened_on, source.date) < day
  require every place, amendment in amendments {
    (place < count) == (amendment.version.effective_on < day)
  }

  claim if as_left_by(amendments, office, rules, source) is some(after) {
    as_left_by(amendments[..count], office, rules, source) is some(before)
      and every at, was in before {
        is_met_head = rules[at].follows is none
          and not source.is_void
          and was.met_on is some(met_on)
          and met_on < day
        if was.is_over_before(day) or is_met_head { after[at].is_like(was) }
      }
  }

  if count < amendments.size {
    (earlier, latest) = (amendments[..amendments.size - 1], amendments[amendments.size - 1])
    what_is_over_stays(earlier, count, day, office, rules, source)

    // What's over isn't pending, so the latest version doesn't reach it.
    prove earlier[..count] == amendments[..count]
    if as_left_by(earlier, office, rules, source) is some(eve)
        and as_left_by(amendments[..count], office, rules, source) is some(before) {
      prove every at, was in before {
        if was.is_over_before(day) { not eve[at].is_reached(source, latest.version, none) }
      }
    }
  }
}

// ## A filing

// Whether the two are one event, and have the same filings from before `day`.
spec fn agree_before(a: Source, b: Source, day: Date) -> Bool {
  a.date == b.date
    and a.opened_on == b.opened_on
    and a.is_void == b.is_void
    and every rule: Rule, earlier: Date {
      if earlier < day {
        a.is_answered_by(rule, earlier) == b.is_answered_by(rule, earlier)
      }
    }
}

// Whether the two meet each link that this one follows, directly or not, on the same day or never.
spec fn agree_above(a: Source, b: Source, rules: [Rule], at: Int) -> Bool {
  link = rules.get(at)?.follows else return true
  link.at < at
    and a.met_on(rules[link.at]) == b.met_on(rules[link.at])
    and agree_above(a, b, rules, link.at)
}

// Filing by the last date that's shown is never late, even if the filing changes which versions
// govern this link and those before it. The first `count` versions are in effect on its day.
pub proof fn filing_as_shown_is_in_time(
  office: Calendar,
  chain: Chain,
  at: Int,
  source: Source,
  answered: Source,
  filed_on: Date,
  count: Int,
) {
  require 0 <= at < chain.rules.size and 0 <= count <= chain.amendments.size
  require every place, amendment in chain.amendments {
    (place < count) == (amendment.version.effective_on <= filed_on)
  }

  require agree_before(source, answered, filed_on)
  require answered.is_answered_by(chain.rules[at], filed_on)

  // This leaves out a `new_cases` version that takes effect after the filing and by the opening.
  require every amendment in chain.amendments[count..] {
    if amendment.version.transition is :new_cases {
      source.opened_on < amendment.version.effective_on
    }
  }

  // And a link with nothing to count from on that day, if the filing meets an earlier link too.
  require agree_above(source, answered, chain.rules, at)
    or (as_left_by(chain.amendments[..count], office, chain.rules, source) is some(that_day)
      and that_day[at].start is not none)

  claim if derive(office, chain, source) returns shown
      and derive(office, chain, answered) returns after
      and shown.findings[at].schedule is some(ends)
      and filed_on <= ends.last.due {
    after.findings[at].status() is not :open | :filed_late
  } by {
    filing_leaves_the_past(
      chain.amendments[..count],
      filed_on,
      office,
      chain.rules,
      source,
      answered,
    )
    if count < chain.amendments.size {
      next_day = chain.amendments[count].version.effective_on
      what_is_over_stays(chain.amendments, count, next_day, office, chain.rules, source)
      what_is_over_stays(chain.amendments, count, next_day, office, chain.rules, answered)
    }
  }
}

proof fn filing_leaves_the_past(
  amendments: [Amendment],
  filed_on: Date,
  office: Calendar,
  rules: [Rule],
  source: Source,
  answered: Source,
) {
  require agree_before(source, answered, filed_on)
  require every amendment in amendments { amendment.version.effective_on <= filed_on }

  claim if as_left_by(amendments, office, rules, source) is some(a)
      and as_left_by(amendments, office, rules, answered) is some(b) {
    every at in 0..rules.size { a[at].is_like(b[at]) }
  }

  latest = amendments.last() else return
  earlier = amendments[..amendments.size - 1]
  filing_leaves_the_past(earlier, filed_on, office, rules, source, answered)
  if as_left_by(amendments, office, rules, source) is not none
      and as_left_by(amendments, office, rules, answered) is not none
      and as_left_by(earlier, office, rules, source) is some(a_before)
      and as_left_by(earlier, office, rules, answered) is some(b_before) {
    prove every at in 0..rules.size, last_on: Date? {
      a_before[at].is_reached(source, latest.version, last_on)
        == b_before[at].is_reached(answered, latest.version, last_on)
    }

    first_links_agree(office, rules, source, answered, a_before, b_before, latest, rules.size)
  }
}

proof fn first_links_agree(
  office: Calendar,
  rules: [Rule],
  source: Source,
  answered: Source,
  a: [Finding],
  b: [Finding],
  amendment: Amendment,
  count: Int,
) {
  require 0 <= count <= rules.size and is_linked(rules)
  require source.date == answered.date and source.is_void == answered.is_void
  require are_sound(a, office, rules, source) and are_sound(b, office, rules, answered)
  require every at in 0..rules.size { a[at].is_like(b[at]) }
  require every at in 0..rules.size, last_on: Date? {
    a[at].is_reached(source, amendment.version, last_on)
      == b[at].is_reached(answered, amendment.version, last_on)
  }

  require enact(office, rules, source, a, amendment) returns _
  require enact(office, rules, answered, b, amendment) returns _

  spec x = enact(office, rules, source, a, amendment)
  spec y = enact(office, rules, answered, b, amendment)
  claim every at in 0..count { x.1[at].is_like(y.1[at]) }

  if count > 0 {
    at = count - 1
    first_links_agree(office, rules, source, answered, a, b, amendment, at)
    prove x.0.reaches() == y.0.reaches()
    prove counts_from(rules[at], source, a) == counts_from(rules[at], answered, b)
    prove counts_from(rules[at], source, x.1) == counts_from(rules[at], answered, y.1)
    prove x.1[at].start == y.1[at].start
    prove x.1[at].governor == y.1[at].governor
  }
}
