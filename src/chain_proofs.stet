// Rules that compare a chain before and after a change.
part of chains

// ## A new version

// A version whose terms don't reach its own deadline leaves every link of the chain as it was,
// wherever it falls among the others. Read backward, so does withdrawing one.
pub proof fn unreached_version_changes_nothing(
  office: Calendar,
  chain: Chain,
  amended: Chain,
  place: Int,
  source: Source,
) {
  require 0 <= place < amended.amendments.size
  require chain.rules == amended.rules and chain.amendments == amended.amendments.without(place)

  claim if derive(office, chain, source) returns before
      and derive(office, amended, source) returns after
      and not after.verdicts[place].reaches() {
    before.findings == after.findings
  } by {
    idle_version_is_ignored(amended.amendments, place, office, chain.rules, source)
  }
}

proof fn idle_version_is_ignored(
  amendments: [Amendment],
  place: Int,
  office: Calendar,
  rules: [Rule],
  source: Source,
) {
  require 0 <= place < amendments.size
  require as_left_by(amendments[..place + 1], office, rules, source)
    == as_left_by(amendments[..place], office, rules, source)

  claim as_left_by(amendments.without(place), office, rules, source)
    == as_left_by(amendments, office, rules, source)

  if place < amendments.size - 1 {
    earlier = amendments[..amendments.size - 1]
    idle_version_is_ignored(earlier, place, office, rules, source)
  }
}

// Once a deadline of a case underway has been met or has run out, no version that takes effect
// later changes it, whichever of the chain's rules that's of. `earlier` lacks those versions.
pub proof fn later_versions_leave_what_is_over(
  office: Calendar,
  earlier: Chain,
  chain: Chain,
  day: Date,
  source: Source,
) {
  require earlier.rules == chain.rules and earlier.amendments.is_prefix_of(chain.amendments)
  require every place, amendment in chain.amendments {
    (place < earlier.amendments.size) == (amendment.version.effective_on < day)
  }

  require max(source.opened_on, source.date) < day

  claim if derive(office, earlier, source) returns before
      and derive(office, chain, source) returns after {
    every at, was in before.findings {
      if was.is_over_before(day) {
        after.findings[at].is_like(was) and after.findings[at].status() == was.status()
      }
    }
  } by {
    what_is_over_stays(chain.amendments, earlier.amendments.size, day, office, chain.rules, source)
  }
}

proof fn what_is_over_stays(
  amendments: [Amendment],
  count: Int,
  day: Date,
  office: Calendar,
  rules: [Rule],
  source: Source,
) {
  require 0 <= count <= amendments.size and max(source.opened_on, source.date) < day
  require every place, amendment in amendments {
    (place < count) == (amendment.version.effective_on < day)
  }

  claim if as_left_by(amendments, office, rules, source) is some(after) {
    as_left_by(amendments[..count], office, rules, source) is some(before)
      and every at, was in before {
        if was.is_over_before(day) { after[at].is_like(was) }
      }
  }

  if count < amendments.size {
    (earlier, latest) = (amendments[..amendments.size - 1], amendments[amendments.size - 1])
    what_is_over_stays(earlier, count, day, office, rules, source)

    // What's over isn't pending, so the latest version doesn't reach it.
    prove earlier[..count] == amendments[..count]
    if as_left_by(earlier, office, rules, source) is some(eve)
        and as_left_by(amendments[..count], office, rules, source) is some(before) {
      prove every at, was in before {
        if was.is_over_before(day) { not eve[at].is_reached(source, latest.version, none) }
      }
    }
  }
}

// ## A filing

spec fn is_one_event(a: Source, b: Source) -> Bool {
  a.date == b.date and a.opened_on == b.opened_on and a.is_void == b.is_void
}

spec fn reaches_as_new_case(version: Version, source: Source) -> Bool {
  version.transition is :new_cases and version.effective_on <= source.opened_on
}

// Whether the two are one event, and have the same filings from before `day`.
spec fn agree_before(a: Source, b: Source, day: Date) -> Bool {
  is_one_event(a, b) and every rule: Rule, earlier: Date {
    if earlier < day {
      a.is_answered_by(rule, earlier) == b.is_answered_by(rule, earlier)
    }
  }
}

// Whether the two meet each link that this one follows, directly or not, on the same day or never.
spec fn agree_above(a: Source, b: Source, rules: [Rule], at: Int) -> Bool {
  decreases max(at, 0)

  link = rules.get(at)?.follows else return true
  link.at < at
    and a.met_on(rules[link.at]) == b.met_on(rules[link.at])
    and agree_above(a, b, rules, link.at)
}

// Filing by the last date that's shown is never late, even if the filing changes which versions
// govern this link and those before it. The first `count` versions are in effect on its day.
pub proof fn filing_as_shown_is_in_time(
  office: Calendar,
  chain: Chain,
  at: Int,
  source: Source,
  answered: Source,
  filed_on: Date,
  count: Int,
) {
  require 0 <= at < chain.rules.size and 0 <= count <= chain.amendments.size
  require every place, amendment in chain.amendments {
    (place < count) == (amendment.version.effective_on <= filed_on)
  }

  require agree_before(source, answered, filed_on)
  require answered.is_answered_by(chain.rules[at], filed_on)

  // This leaves out a `new_cases` version that takes effect after the filing and by the opening.
  require every place, amendment in chain.amendments {
    if place >= count { not reaches_as_new_case(amendment.version, source) }
  }

  // And a link with nothing to count from on that day, if the filing meets an earlier link too.
  require agree_above(source, answered, chain.rules, at)
    or (as_left_by(chain.amendments[..count], office, chain.rules, source) is some(that_day)
      and that_day[at].start is not none)

  claim if derive(office, chain, source) returns shown
      and derive(office, chain, answered) returns after
      and shown.findings[at].schedule is some(ends)
      and filed_on <= ends.last.due {
    after.findings[at].status() is not :open | :filed_late
  } by {
    late_only_as_shown(chain.amendments, count, filed_on, office, chain.rules, at, source, answered)
  }
}

// A link that's met keeps the first start that it gets, and the dates that go with that. Until
// then the filing makes no difference to it, and if those dates had run out, it never does.
proof fn late_only_as_shown(
  amendments: [Amendment],
  count: Int,
  filed_on: Date,
  office: Calendar,
  rules: [Rule],
  at: Int,
  source: Source,
  answered: Source,
) {
  require 0 <= at < rules.size and 0 <= count <= amendments.size
  require every place, amendment in amendments {
    (place < count) == (amendment.version.effective_on <= filed_on)
  }

  require every place, amendment in amendments {
    if place >= count { not reaches_as_new_case(amendment.version, source) }
  }

  require agree_before(source, answered, filed_on) and answered.is_answered_by(rules[at], filed_on)

  spec had_begun = as_left_by(amendments[..count], office, rules, source) is some(that_day)
    and that_day[at].start is not none

  require had_begun or agree_above(source, answered, rules, at)

  claim if as_left_by(amendments, office, rules, source) is some(a)
      and as_left_by(amendments, office, rules, answered) is some(b) {
    (if had_begun { b[at].start is not none })
      and if b[at].start is none or (b[at].schedule is some(ends) and ends.last.due < filed_on) {
        a[at].is_like(b[at]) and if a[at].was_pending is some(pendency) { pendency.day <= filed_on }
      }
  }

  if count == amendments.size {
    filing_leaves_the_past(amendments, filed_on, office, rules, source, answered)
    prove amendments[..count] == amendments
    return
  }

  (earlier, latest) = (amendments[..amendments.size - 1], amendments[amendments.size - 1])
  prove earlier[..count] == amendments[..count]
  late_only_as_shown(earlier, count, filed_on, office, rules, at, source, answered)
  if as_left_by(amendments, office, rules, source) is some(a)
      and as_left_by(amendments, office, rules, answered) is some(b)
      and as_left_by(earlier, office, rules, source) is some(a_before)
      and as_left_by(earlier, office, rules, answered) is some(b_before) {
    prove source.date <= filed_on < latest.version.effective_on
    prove not reaches_as_new_case(latest.version, source)
    if b_before[at].start is none {
      starts_agree(earlier, office, rules, at, source, answered)
      starts_agree(amendments, office, rules, at, source, answered)
      link_agrees(office, rules, source, answered, a_before, b_before, latest, at)
      prove a[at].is_like(b[at])
      prove a_before[at].schedule is none
      prove a_before[at].pendency(latest.version.effective_on) is none
      prove a[at].was_pending is none or a[at].was_pending == a_before[at].was_pending
    } else {
      prove b_before[at].met_on is some(met_on) and met_on <= filed_on
      prove b[at].is_like(b_before[at])
      if b[at].schedule is some(ends) and ends.last.due < filed_on {
        prove not a_before[at].is_reached(source, latest.version, none)
        prove a[at].is_like(a_before[at])
      }
    }
  }
}

proof fn starts_agree(
  amendments: [Amendment],
  office: Calendar,
  rules: [Rule],
  at: Int,
  source: Source,
  answered: Source,
) {
  require 0 <= at < rules.size
  require is_one_event(source, answered) and agree_above(source, answered, rules, at)
  decreases amendments.size + at

  claim if as_left_by(amendments, office, rules, source) is some(a)
      and as_left_by(amendments, office, rules, answered) is some(b) {
    counts_from(rules[at], source, a) == counts_from(rules[at], answered, b)
      and if rules[at].follows is some(link) { a[link.at].is_like(b[link.at]) }
  }

  link = rules[at].follows else return
  latest = amendments.last() else return
  earlier = amendments[..amendments.size - 1]
  starts_agree(earlier, office, rules, at, source, answered)
  starts_agree(earlier, office, rules, link.at, source, answered)
  starts_agree(amendments, office, rules, link.at, source, answered)
  if as_left_by(amendments, office, rules, source) is not none
      and as_left_by(amendments, office, rules, answered) is not none
      and as_left_by(earlier, office, rules, source) is some(a_before)
      and as_left_by(earlier, office, rules, answered) is some(b_before) {
    link_agrees(office, rules, source, answered, a_before, b_before, latest, link.at)
  }
}

proof fn filing_leaves_the_past(
  amendments: [Amendment],
  filed_on: Date,
  office: Calendar,
  rules: [Rule],
  source: Source,
  answered: Source,
) {
  require agree_before(source, answered, filed_on)
  require every amendment in amendments { amendment.version.effective_on <= filed_on }

  claim if as_left_by(amendments, office, rules, source) is some(a)
      and as_left_by(amendments, office, rules, answered) is some(b) {
    every at in 0..rules.size { a[at].is_like(b[at]) }
  }

  latest = amendments.last() else return
  earlier = amendments[..amendments.size - 1]
  filing_leaves_the_past(earlier, filed_on, office, rules, source, answered)
  if as_left_by(amendments, office, rules, source) is not none
      and as_left_by(amendments, office, rules, answered) is not none
      and as_left_by(earlier, office, rules, source) is some(a_before)
      and as_left_by(earlier, office, rules, answered) is some(b_before) {
    prove every at in 0..rules.size, last_on: Date? {
      a_before[at].is_reached(source, latest.version, last_on)
        == b_before[at].is_reached(answered, latest.version, last_on)
    }

    prove every at in 0..rules.size {
      a_before[at].moves_under(source, latest.version)
        == b_before[at].moves_under(answered, latest.version)
    }

    first_links_agree(office, rules, source, answered, a_before, b_before, latest, rules.size)
  }
}

proof fn first_links_agree(
  office: Calendar,
  rules: [Rule],
  source: Source,
  answered: Source,
  a: [Finding],
  b: [Finding],
  amendment: Amendment,
  count: Int,
) {
  require 0 <= count <= rules.size and is_linked(rules)
  require source.date == answered.date and source.is_void == answered.is_void
  require are_sound(a, office, rules, source) and are_sound(b, office, rules, answered)
  require every at in 0..rules.size { a[at].is_like(b[at]) }
  require every at in 0..rules.size {
    a[at].moves_under(source, amendment.version) == b[at].moves_under(answered, amendment.version)
  }

  require every at in 0..rules.size, last_on: Date? {
    a[at].is_reached(source, amendment.version, last_on)
      == b[at].is_reached(answered, amendment.version, last_on)
  }

  require enact(office, rules, source, a, amendment) returns _
  require enact(office, rules, answered, b, amendment) returns _

  spec x = enact(office, rules, source, a, amendment)
  spec y = enact(office, rules, answered, b, amendment)
  claim every at in 0..count { x.1[at].is_like(y.1[at]) }

  if count > 0 {
    first_links_agree(office, rules, source, answered, a, b, amendment, count - 1)
    link_agrees(office, rules, source, answered, a, b, amendment, count - 1)
  }
}

// One version does the same to a link in two chains, if it's judged alike and has the same start.
proof fn link_agrees(
  office: Calendar,
  rules: [Rule],
  source: Source,
  answered: Source,
  a: [Finding],
  b: [Finding],
  amendment: Amendment,
  at: Int,
) {
  require 0 <= at < rules.size and is_linked(rules)
  require are_sound(a, office, rules, source) and are_sound(b, office, rules, answered)
  require enact(office, rules, source, a, amendment) returns _
  require enact(office, rules, answered, b, amendment) returns _

  spec x = enact(office, rules, source, a, amendment)
  spec y = enact(office, rules, answered, b, amendment)

  require counts_from(rules[at], source, a) == counts_from(rules[at], answered, b)
  require counts_from(rules[at], source, x.1) == counts_from(rules[at], answered, y.1)
  require a[at].is_like(b[at])
  require a[at].moves_under(source, amendment.version)
    == b[at].moves_under(answered, amendment.version)
  require every last_on: Date? {
    a[at].is_reached(source, amendment.version, last_on)
      == b[at].is_reached(answered, amendment.version, last_on)
  }

  claim x.1[at].is_like(y.1[at])

  prove if at == amendment.link { x.0.reaches() == y.0.reaches() }
  prove x.1[at].start == y.1[at].start
}
