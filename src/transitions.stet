// Decides whether a version's transition terms reach one deadline. Nothing here reads the clock, so
// the answer doesn't depend on when, or in what order, the facts were entered.
import json { Json }
import sql { Row }
import time { Date }

// What a version reaches, from its effective date on.
pub type Transition =
  | new_cases   // cases that are opened from then on, and no case that's underway
  | new_events  // chains that are set off by a notice or filing from then on, in any case
  | pending     // those chains, and also the deadlines that are still pending then

pub Transition is Json
pub Transition is Row

// One version, and the last extendable date that it would give this deadline. A repeal gives none.
pub data Candidate { effective_on: Date, transition: Transition, last_on: Date? }

// `event_on` is the date of the notice or filing at the head of the deadline's chain. A deadline
// has no start while the one that it follows doesn't apply.
pub data Facts { opened_on: Date, event_on: Date, met_on: Date?, has_start: Bool }

pub type Verdict =
  | case_is_new
  | event_is_new
  | still_pending(Date)  // until this date, under the earlier versions
  | newly_pending        // The earlier versions set no deadline, and this one's hasn't run out.
  | not_begun            // It has nothing to count from yet.
  | case_was_underway
  | event_was_earlier
  | already_met(Date)
  | already_expired(Date)
  | nothing_to_repeal

pub fn Verdict.reaches(self) -> Bool {
  self is :case_is_new | :event_is_new | :still_pending(_) | :newly_pending | :not_begun
}

// `standing` is the last extendable date under the earlier versions. If they set no deadline, the
// version's own date says whether one would still be pending.
pub spec fn terms_reach(version: Candidate, facts: Facts, standing: Date?) -> Bool {
  is_unmet = not (facts.met_on is some(met_on) and met_on < version.effective_on)
  is_unexpired = (standing else version.last_on) is some(last) and version.effective_on <= last
  match version.transition {
    :new_cases => version.effective_on <= facts.opened_on
    :new_events => version.effective_on <= facts.event_on
    :pending =>
      version.effective_on <= facts.event_on or not facts.has_start or (is_unmet and is_unexpired)
  }
}

pub fn judge(version: Candidate, facts: Facts, standing: Date?) -> Verdict {
  claim result.reaches() == terms_reach(version, facts, standing)

  if version.transition is :new_cases {
    return if facts.opened_on < version.effective_on { :case_was_underway } else { :case_is_new }
  }

  if facts.event_on >= version.effective_on { return :event_is_new }
  if version.transition is :new_events { return :event_was_earlier }
  if not facts.has_start { return :not_begun }
  if facts.met_on is some(met_on) and met_on < version.effective_on { return :already_met(met_on) }

  last = standing else version.last_on else return :nothing_to_repeal
  if last < version.effective_on { return :already_expired(last) }
  if standing is none { :newly_pending } else { :still_pending(last) }
}
