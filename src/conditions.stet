// Decides which of a chain's deadlines aren't needed. It works from the finished findings, and
// `chains.derive` is never given a condition, so none can change a date or which version governs.
import time { Date }
import ./chains { Chain, Finding, Source, Status }

// `ended_by` has kinds of event.
pub data Conditions { only_if_missed: Bool = false, ended_by: List<Text> = [] }

// A chain, with each version's conditions under its rule's id and its number.
pub data Regime { chain: Chain, conditions: Map<(Int, Int), Conditions> }

// A notice or filing in the chain's case, which may end a deadline.
pub data Event { kind: Text, date: Date }

// A deadline's status once the conditions are applied. The other fields are for one that isn't
// needed.
pub data Need {
  status: Status,
  followed: Status? = none,  // the status of the deadline that it follows, if that's a reason
  ending: Event? = none,     // the earliest event that ends it
  is_retired_by_responses: Bool = false,
}

// The earliest of `events` that's of one of these kinds, after one day and by another.
fn first_of(events: [Event], kinds: [Text], after: Date, last_on: Date) -> Event? {
  events
    .filter(event => after < event.date <= last_on and kinds.has(event.kind))
    .min_by(event => (event.date, event.kind[..]))
}

// What may end the deadlines of an event that's dated `after`. `all` includes the `responses`.
data Record { after: Date, responses: List<Event>, all: List<Event> }

fn need_of(finding: Finding, conditions: Conditions, followed: Need?, record: Record) -> Need {
  status = finding.status()
  (:open | :filed_late, some(ends)) = (status, finding.schedule) else return Need { status }

  is_unmissed = conditions.only_if_missed and followed?.status is some(:met | :met_in_extension)
  is_by_followed = is_unmissed or followed?.status == :not_needed
  ending = first_of(record.all, conditions.ended_by, record.after, ends.last.due)
  if not is_by_followed and ending is none { return Need { status } }

  Need {
    status: :not_needed,
    followed: if is_by_followed { followed?.status } else { none },
    ending,
    is_retired_by_responses: is_unmissed
      or followed?.is_retired_by_responses == true
      or first_of(record.responses, conditions.ended_by, record.after, ends.last.due) is not none,
  }
}

// `findings` are what `chains.derive` gave for `source`. `others` are the events of its case that
// aren't void and respond to nothing.
pub fn Regime.needs(self, source: Source, others: [Event], findings: [Finding]) -> List<Need> {
  responses = source.responses.map(filing => Event { kind: filing.kind, date: filing.date })
  record = Record { after: source.date, responses, all: responses + others }
  var needs = List<Need>()
  for at, rule in @chain.rules {
    (finding, followed) = (findings[at], rule.follows.map(link => needs[link.at]))
    needs.push(match finding.governor {
      some(version) => need_of(finding, @conditions[(rule.id, version.number)], followed, record)
      none => Need { status: finding.status() }
    })
  }

  needs
}
