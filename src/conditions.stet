// Decides which of a chain's deadlines aren't needed. It works from the finished findings, and
// `chains.derive` is never given a condition, so none can change a date or which version governs.
import time { Date }
import ./chains { Chain, Finding, Source, Status }

// `ended_by` has kinds of event.
pub data Conditions { only_if_missed: Bool = false, ended_by: List<Text> = [] }

// A chain, with each version's conditions under its rule's id and its number.
pub data Regime { chain: Chain, conditions: Map<(Int, Int), Conditions> }

// A notice or filing in the chain's case that may end a deadline. It either responds to the chain's
// event, or is loose: it responds to nothing.
pub data Ending { kind: Text, date: Date }

// A deadline's status once the conditions are applied. The other fields are for one that isn't
// needed.
pub data Need {
  status: Status,
  followed: Status? = none,  // the status of the deadline that it follows, if that's a reason
  ending: Ending? = none,    // the earliest event that ends it
  is_retired_by_responses: Bool = false,
}

// The earliest of `events` that's of one of these kinds, after one day and by another.
fn first_of(events: [Ending], kinds: [Text], after: Date, last_on: Date) -> Ending? {
  claim (result is not none)
    == any event in events { kinds.has(event.kind) and after < event.date <= last_on }
  claim if result is some(first) {
    events.has(first) and kinds.has(first.kind) and after < first.date and every event in events {
      if kinds.has(event.kind) and after < event.date { first.date <= event.date }
    }
  }

  events
    .filter(event => after < event.date <= last_on and kinds.has(event.kind))
    .min_by(event => (event.date, event.kind[..]))
}

// What may end the deadlines of an event that's dated `after`. `all` includes the `responses`.
data Record { after: Date, responses: List<Ending>, all: List<Ending> }

fn need_of(finding: Finding, conditions: Conditions, followed: Need?, record: Record) -> Need {
  status = finding.status()
  (:open | :filed_late, some(ends)) = (status, finding.schedule) else return Need { status }

  is_unmissed = conditions.only_if_missed and followed?.status is some(:met | :met_in_extension)
  is_by_followed = is_unmissed or followed?.status == :not_needed
  ending = first_of(record.all, conditions.ended_by, record.after, ends.last.due)
  if not is_by_followed and ending is none { return Need { status } }

  Need {
    status: :not_needed,
    followed: if is_by_followed { followed?.status } else { none },
    ending,
    is_retired_by_responses: is_unmissed
      or followed?.is_retired_by_responses == true
      or first_of(record.responses, conditions.ended_by, record.after, ends.last.due) is not none,
  }
}

// Whether a response, or one of `loose_endings`, is of one of these kinds and comes in time to end
// a deadline. A response's `meets` plays no part.
spec fn is_ended(kinds: [Text], source: Source, loose_endings: [Ending], last_on: Date) -> Bool {
  (any filing in source.responses {
    kinds.has(filing.kind) and source.date < filing.date <= last_on
  })
    or any event in loose_endings {
      kinds.has(event.kind) and source.date < event.date <= last_on
    }
}

// Whether the record says that the link at `at` isn't needed.
pub spec fn Regime.retires(
  self,
  source: Source,
  loose_endings: [Ending],
  findings: [Finding],
  at: Int,
) -> Bool {
  decreases max(at, 0)

  claim if result {
    0 <= at < findings.size and findings[at].status() is :open | :filed_late
  }

  // Without loose endings, it takes a response, or a link that one has met.
  claim if result and loose_endings.size == 0 {
    (any filing in source.responses { source.date < filing.date })
      or any finding in findings { finding.status() is :met | :met_in_extension }
  }

  (some(rule), some(finding)) = (@chain.rules.get(at), findings.get(at)) else return false
  (some(version), some(ends)) = (finding.governor, finding.schedule) else return false
  terms = @conditions.get((rule.id, version.number)) else return false
  if finding.status() is not :open | :filed_late { return false }
  if is_ended(terms.ended_by, source, loose_endings, ends.last.due) { return true }

  link = rule.follows else return false
  (terms.only_if_missed and findings[link.at].status() is :met | :met_in_extension)
    or @retires(source, loose_endings, findings, link.at)
}

// `findings` are what `chains.derive` gave for `source`. `loose_endings` are the events of its case
// that aren't void and respond to nothing.
pub fn Regime.needs(
  self,
  source: Source,
  loose_endings: [Ending],
  findings: [Finding],
) -> List<Need> {
  claim result.size == @chain.rules.size

  // A deadline is `not_needed` exactly if the record says so, and otherwise keeps its status.
  claim every at, need in result {
    need.status
      == if @retires(source, loose_endings, findings, at) {
        :not_needed
      } else {
        findings[at].status()
      }
  }

  // Its responses are enough exactly if it would be `not_needed` with no loose ending.
  claim every at, need in result {
    need.is_retired_by_responses == @retires(source, [], findings, at)
  }

  responses = source.responses.map(filing => Ending { kind: filing.kind, date: filing.date })
  record = Record { after: source.date, responses, all: responses + loose_endings }
  var needs = List<Need>()
  for at, rule in @chain.rules {
    invariant needs.size == at
    invariant every i, need in needs {
      need.status
        == if @retires(source, loose_endings, findings, i) {
          :not_needed
        } else {
          findings[i].status()
        }
    }

    invariant every i, need in needs {
      need.is_retired_by_responses == @retires(source, [], findings, i)
    }

    invariant every need in needs {
      if need.is_retired_by_responses { need.status is :not_needed }
    }

    (finding, followed) = (findings[at], rule.follows.map(link => needs[link.at]))
    needs.push(match finding.governor {
      some(version) => need_of(finding, @conditions[(rule.id, version.number)], followed, record)
      none => Need { status: finding.status() }
    })

    prove needs[at].is_retired_by_responses == @retires(source, [], findings, at)
  }

  needs
}
