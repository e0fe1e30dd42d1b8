// Decides which version of a rule governs one deadline. Nothing here reads the clock, so the answer
// doesn't depend on when, or in what order, the facts were entered.
import json { Json }
import sql { Row }
import time { Date }

// What a version reaches, from its effective date on.
pub type Transition =
  | new_cases   // cases that are opened from then on, and no case that's underway
  | new_events  // chains that are set off by a notice or filing from then on, in any case
  | pending     // those chains, and also the deadlines that are still pending then

pub Transition is Json
pub Transition is Row

// One version, and the last extendable date that it would give this deadline. A repeal gives none.
pub data Candidate { effective_on: Date, transition: Transition, last_on: Date? }

// `event_on` is the date of the notice or filing at the head of the deadline's chain.
pub data Facts { opened_on: Date, event_on: Date, met_on: Date? }

pub type Verdict =
  | case_is_new
  | event_is_new
  | still_pending(Date)  // until this date, under the earlier versions
  | newly_pending        // The earlier versions set no deadline, and this one's hasn't run out.
  | case_was_underway
  | event_was_earlier
  | already_met(Date)
  | already_expired(Date)
  | nothing_to_repeal

pub fn Verdict.reaches(self) -> Bool {
  self is :case_is_new | :event_is_new | :still_pending(_) | :newly_pending
}

// `standing` is the last extendable date under the earlier versions. If they set no deadline, the
// version's own date says whether one would still be pending.
pub spec fn terms_reach(version: Candidate, facts: Facts, standing: Date?) -> Bool {
  is_unmet = not (facts.met_on is some(met_on) and met_on < version.effective_on)
  is_unexpired = (standing else version.last_on) is some(last) and version.effective_on <= last
  match version.transition {
    :new_cases => version.effective_on <= facts.opened_on
    :new_events => version.effective_on <= facts.event_on
    :pending => version.effective_on <= facts.event_on or (is_unmet and is_unexpired)
  }
}

fn judge(version: Candidate, facts: Facts, standing: Date?) -> Verdict {
  claim result.reaches() == terms_reach(version, facts, standing)

  if version.transition is :new_cases {
    return if facts.opened_on < version.effective_on { :case_was_underway } else { :case_is_new }
  }

  if facts.event_on >= version.effective_on { return :event_is_new }
  if version.transition is :new_events { return :event_was_earlier }
  if facts.met_on is some(met_on) and met_on < version.effective_on { return :already_met(met_on) }

  last = standing else version.last_on else return :nothing_to_repeal
  if last < version.effective_on { return :already_expired(last) }
  if standing is none { :newly_pending } else { :still_pending(last) }
}

// The latest version whose terms reach the deadline, as the versions before it left that.
pub spec fn governing(versions: [Candidate], facts: Facts) -> Int? {
  claim if result is some(at) { 0 <= at < versions.size }

  latest = versions.last() else return none
  earlier = governing(versions[..versions.size - 1], facts)
  standing = if earlier is some(at) { versions[at].last_on } else { none }
  if terms_reach(latest, facts, standing) { some(versions.size - 1) } else { earlier }
}

// Whether the terms of the version at `at` reach the deadline, as the versions before it left that.
pub spec fn is_reached(versions: [Candidate], at: Int, facts: Facts) -> Bool {
  version = versions.get(at) else return false
  earlier = governing(versions[..at], facts)
  terms_reach(version, facts, if earlier is some(chosen) { versions[chosen].last_on } else { none })
}

// A version that doesn't reach the deadline has no say in which of the others governs.
pub proof fn unreached_is_ignored(versions: [Candidate], place: Int, facts: Facts) {
  require 0 <= place < versions.size and not is_reached(versions, place, facts)

  claim match governing(versions.without(place), facts) {
    some(at) => governing(versions, facts) == some(if at < place { at } else { at + 1 })
    none => governing(versions, facts) is none
  }

  if place < versions.size - 1 {
    unreached_is_ignored(versions[..versions.size - 1], place, facts)
  }
}

// A filing can put a deadline back under an earlier version, but never one that had run out by the
// day of the filing.
pub proof fn filing_leaves_time(versions: [Candidate], facts: Facts, filed_on: Date) {
  require every i in 0..versions.size, j in i..versions.size {
    versions[i].effective_on <= versions[j].effective_on
  }

  require facts.met_on is none and facts.event_on <= filed_on

  spec after = governing(versions, Facts { ..facts, met_on: some(filed_on) })
  claim after == governing(versions, facts)
    or (versions.last() is some(latest)
      and filed_on < latest.effective_on
      and if after is some(at) and versions[at].last_on is some(last_on) { filed_on < last_on })

  if versions.size > 0 {
    filing_leaves_time(versions[..versions.size - 1], facts, filed_on)
  }
}

// Each version's verdict, and the position of the one that governs.
pub data Ruling { verdicts: List<Verdict>, governing: Int? }

// The versions are in the order that they take effect.
pub fn choose(versions: [Candidate], facts: Facts) -> Ruling {
  claim result.governing == governing(versions, facts)

  // The reasons agree with the choice.
  claim result.verdicts.size == versions.size
  claim every at, verdict in result.verdicts {
    verdict.reaches() == is_reached(versions, at, facts)
  }

  claim if result.governing is some(at) { result.verdicts[at].reaches() }
  claim every at, verdict in result.verdicts {
    if verdict.reaches() { result.governing is some(chosen) and at <= chosen }
  }

  // A deadline that was on the docket before a version took effect comes under it only if the
  // version says "pending", and never if the firm had met it by then.
  claim if result.governing is some(at)
      and max(facts.opened_on, facts.event_on) < versions[at].effective_on {
    versions[at].transition is :pending
      and not (facts.met_on is some(met_on) and met_on < versions[at].effective_on)
  }

  var ruling = Ruling { verdicts: [], governing: none }
  for at, version in versions {
    invariant ruling.governing == governing(versions[..at], facts)

    standing = if ruling.governing is some(earlier) { versions[earlier].last_on } else { none }
    verdict = judge(version, facts, standing)
    if verdict.reaches() { ruling.governing = at }
    ruling.verdicts.push(verdict)
  }

  ruling
}
