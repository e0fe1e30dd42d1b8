// Rules that compare a chain before and after a change.
part of chains

// ## A new version

// Whether `amended` is `chain` with one more version, at `place` among those of the rule at `link`.
spec fn adds_version(chain: [Rule], amended: [Rule], link: Int, place: Int) -> Bool {
  chain.size == amended.size
    and 0 <= link < chain.size
    and 0 <= place < amended[link].versions.size
    and chain[link].versions == amended[link].versions.without(place)
    and every at, rule in chain {
      rule.follows == amended[at].follows
        and rule.met_by == amended[at].met_by
        and (at == link or rule.versions == amended[at].versions)
    }
}

spec fn Rule.governor(self, finding: Finding) -> Version? {
  @versions.get(try finding.ruling.governing)
}

// Whether a link has the same start, filing, dates and governing version in two chains.
spec fn is_same(a: Rule, under_a: Finding?, b: Rule, under_b: Finding?) -> Bool {
  (some(x), some(y)) = (under_a, under_b) else return under_a is none and under_b is none
  x.start == y.start
    and x.met_on == y.met_on
    and x.schedule == y.schedule
    and a.governor(x) == b.governor(y)
}

// A version whose terms don't reach its own deadline leaves every link of the chain as it was,
// wherever it falls among the rule's versions. Read backward, so does withdrawing one.
pub proof fn unreached_version_changes_nothing(
  office: Calendar,
  chain: [Rule],
  amended: [Rule],
  link: Int,
  place: Int,
  source: Source,
) {
  require adds_version(chain, amended, link, place)

  claim if derive(office, chain, source) returns before
      and derive(office, amended, source) returns after
      and not (after[link] is some(finding)
        and finding.ruling.verdicts.get(place)?.reaches() == true) {
    every at, rule in chain { is_same(rule, before[at], amended[at], after[at]) }
  } by {
    first_links_are_spared(office, chain, amended, link, place, source, chain.size)
  }
}

proof fn first_links_are_spared(
  office: Calendar,
  chain: [Rule],
  amended: [Rule],
  link: Int,
  place: Int,
  source: Source,
  count: Int,
) {
  require adds_version(chain, amended, link, place) and 0 <= count <= chain.size
  require derive(office, chain, source) returns _ and derive(office, amended, source) returns _
  require if derive(office, amended, source)[link] is some(finding) {
    not finding.ruling.verdicts[place].reaches()
  }

  claim every at in 0..count {
    is_same(
      chain[at],
      derive(office, chain, source)[at],
      amended[at],
      derive(office, amended, source)[at],
    )
  }

  if count > 0 {
    at = count - 1
    before = derive(office, chain, source)
    after = derive(office, amended, source)
    first_links_are_spared(office, chain, amended, link, place, source, at)
    prove counts_from(chain[at], source, before[..at])
      == counts_from(amended[at], source, after[..at])
    if before[at] is some(x) and after[at] is some(y) {
      if at == link {
        link_is_spared(office, chain[at], amended[at], place, source, x, y)
      }
    }
  }
}

proof fn link_is_spared(
  office: Calendar,
  rule: Rule,
  amended: Rule,
  place: Int,
  source: Source,
  before: Finding,
  after: Finding,
) {
  require 0 <= place < amended.versions.size
  require rule.met_by == amended.met_by and rule.versions == amended.versions.without(place)
  require before.start == after.start
  require weigh(office, rule, source, before.start) returns _
  require weigh(office, rule, source, before.start) == before
  require weigh(office, amended, source, after.start) returns _
  require weigh(office, amended, source, after.start) == after
  require not after.ruling.verdicts[place].reaches()

  claim is_same(rule, before, amended, after)

  start = before.start
  known = facts_of(source, source.met_on(rule.met_by))
  fewer = rule.versions.map(version => as_candidate(version, version.schedule(office, start)))
  more = amended.versions.map(version => as_candidate(version, version.schedule(office, start)))
  prove fewer == more.without(place)
  transitions.unreached_is_ignored(more, place, known)
}

// ## A filing

// Filing by the last date that's shown is never late, even if it changes which version governs.
// This is about one link with one start: a filing that also meets an earlier link can move that.
pub proof fn filing_as_shown_is_in_time(
  office: Calendar,
  rule: Rule,
  source: Source,
  answered: Source,
  start: Date,
  filed_on: Date,
) {
  require every i in 0..rule.versions.size, j in i..rule.versions.size {
    rule.versions[i].effective_on <= rule.versions[j].effective_on
  }

  require answered.date == source.date and answered.opened_on == source.opened_on
  require answered.is_answered_by(rule.met_by, filed_on)

  claim if weigh(office, rule, source, start) returns shown
      and weigh(office, rule, answered, start) returns after
      and shown.status() is :open
      and shown.schedule is some(ends)
      and filed_on <= ends.last.due {
    after.status() is not :open | :filed_late
  } by {
    weighed = rule.versions.map(version => as_candidate(version, version.schedule(office, start)))
    if answered.met_on(rule.met_by) is some(met_on) {
      transitions.filing_leaves_time(weighed, facts_of(source, none), met_on)
    }
  }
}
