// Short ways to write dates, periods, rules and events in tests.
import time { Date }
import ./calendar { Period }
import ./chains { Amendment, Anchor, Chain, Filing, Link, Rule, Source, Terms, Version }
import ./transitions { Transition }

pub fn on(text: Str) -> Date { Date.parse(text) else panic("a test's date is valid") }
pub fn months(count: Int) -> Period { Period { count, unit: :months } }
pub fn days(count: Int) -> Period { Period { count, unit: :days } }

pub fn version(
  number: Int,
  effective_on: Str,
  transition: Transition,
  period: Period?,
  extension: Period? = none,
) -> Version {
  terms = period.map(length => Terms { period: length, extension })
  Version { number, effective_on: on(effective_on), transition, terms }
}

// A rule together with its versions.
pub data Sketch { code: Text, follows: Link?, met_by: Text, versions: List<Version> }

pub fn chain_of(sketches: [Sketch]) -> Chain {
  var rules = List<Rule>(), amendments = List<Amendment>()
  for link, sketch in sketches {
    rules.push(Rule {
      id: link + 1,
      code: sketch.code,
      follows: sketch.follows,
      met_by: sketch.met_by,
    })

    amendments.append(sketch.versions.map(each => Amendment { link, version: each }))
  }

  Chain(rules, amendments)
}

// Three months to respond, and three more by extension, and then the later versions.
pub fn response_rule(later: [Version] = []) -> Sketch {
  var versions: List<Version> = [version(1, "2020-01-01", :new_events, months(3), months(3))]
  versions.extend(later)
  Sketch { code: "respond", follows: none, met_by: "response", versions }
}

// Two months after the chain's first deadline.
pub fn petition_rule(anchor: Anchor) -> Sketch {
  versions: List<Version> = [version(1, "2020-01-01", :new_events, months(2))]
  Sketch { code: "petition", follows: Link { at: 0, anchor }, met_by: "petition", versions }
}

// Each response is a kind and a date.
pub fn notice(date: Str, responses: [(Str, Str)] = []) -> Source {
  Source {
    kind: "office_action",
    date: on(date),
    is_void: false,
    opened_on: on("2026-01-05"),
    responses: responses.map(((kind, filed_on)) => Filing { id: 0, kind, date: on(filed_on) }),
    filings_to_name: [],
  }
}
