// Decides which of a chain's deadlines aren't needed. It works from the finished findings, and
// `chains.derive` is never given a condition, so none can change a date or which version governs.
import ./chains { Chain, Finding, Status }

pub data Conditions { only_if_missed: Bool = false }

// A chain, with each version's conditions under its rule's id and its number.
pub data Regime { chain: Chain, conditions: Map<(Int, Int), Conditions> }

// A deadline's status once the conditions are applied. The other fields are for one that isn't
// needed.
pub data Need {
  status: Status,
  followed: Status? = none,  // the status of the deadline that it follows, if that's a reason
  is_retired_by_responses: Bool = false,
}

fn need_of(finding: Finding, conditions: Conditions, followed: Need?) -> Need {
  status = finding.status()
  if status is not :open | :filed_late { return Need { status } }

  before = followed else return Need { status }
  is_unmissed = conditions.only_if_missed and before.status is :met | :met_in_extension
  if not is_unmissed and before.status is not :not_needed { return Need { status } }

  Need {
    status: :not_needed,
    followed: before.status,
    is_retired_by_responses: is_unmissed or before.is_retired_by_responses,
  }
}

// `findings` are what `chains.derive` gave for the chain.
pub fn Regime.needs(self, findings: [Finding]) -> List<Need> {
  var needs = List<Need>()
  for at, rule in @chain.rules {
    (finding, followed) = (findings[at], rule.follows.map(link => needs[link.at]))
    needs.push(match finding.governor {
      some(version) => need_of(finding, @conditions[(rule.id, version.number)], followed)
      none => Need { status: finding.status() }
    })
  }

  needs
}
