// The harms that a new version or a filing must never do, tried on drawn chains of three links.
// They're drawn evenly from a seed, since generated values seldom make this many dates overlap.
import random { Rng }
import time { Date }
import ./calendar { Calendar, Period, Schedule }
import ./chains { Anchor, Chain, Filing, Link, Source, Status, Terms, Version }
import ./conditions { Need }
import ./reasoning
import ./samples { Sketch, chain_of, days, notice, on }
import ./transitions { Transition }

const chains_per_seed = 40

// The notice is of day 0.
fn date_of(day: Int) -> Date { Date.from_day_number(on("2027-01-04").day_number() + day) }

fn draw_period(edit rng: Rng) -> Period { days(1 + rng.below(8)) }

fn draw_kind(edit rng: Rng) -> Text {
  if rng.below(2) == 0 { "petition" } else { "response" }
}

fn draw_version(edit rng: Rng, number: Int, day: Int, transition: Transition) -> Version {
  extension = if rng.below(2) == 0 { none } else { some(draw_period(edit rng)) }
  terms = if rng.below(8) == 0 {
    none
  } else {
    some(Terms { period: draw_period(edit rng), extension })
  }

  Version { number, effective_on: date_of(day), transition, terms }
}

fn draw_chain(edit rng: Rng) -> List<Sketch> {
  var chain = List<Sketch>()
  for at in 0..3 {
    var versions = List<Version>()
    if rng.below(8) > 0 { versions.push(draw_version(edit rng, 1, 0, :new_events)) }
    for number in 2..2 + rng.below(3) {
      transition = Transition.all[min(rng.below(8), 2)]
      versions.push(draw_version(edit rng, number, rng.below(13), transition))
    }

    follows = if at == 0 {
      none
    } else {
      some(Link { at: rng.below(at), anchor: Anchor.all[rng.below(2)] })
    }

    chain.push(Sketch { code: "link_{at}", follows, met_by: draw_kind(edit rng), versions })
  }

  chain
}

fn draw_filing(edit rng: Rng) -> Filing {
  Filing { id: 0, kind: draw_kind(edit rng), date: date_of(rng.below(13)) }
}

fn draw_source(edit rng: Rng) -> Source {
  var source = notice("2027-01-04")
  for _ in 0..rng.below(3) { source.responses.push(draw_filing(edit rng)) }
  source
}

// The chain as it stood on the eve of `day`.
fn before(chain: [Sketch], day: Date) -> List<Sketch> {
  chain.map(rule => Sketch {
    ..copy rule,
    versions: rule.versions.filter(version => version.effective_on < day),
  })
}

data Shown { status: Status, met_on: Date?, ends: Schedule }

fn Shown.is_over_before(self, day: Date) -> Bool {
  @ends.last.due < day or (@met_on is some(met_on) and met_on < day)
}

fn shown(chain: [Sketch], source: Source) -> List<Shown?> {
  chains.derive(Calendar([:sunday], []), chain_of(chain), source).findings.map(finding => {
    Shown { status: finding.status(), met_on: finding.met_on, ends: try finding.schedule }
  })
}

test "a version changes no link that was met or had run out before it takes effect" (seed: u64) {
  var rng = random.new(seed)
  for _ in 0..chains_per_seed {
    (chain, source, day) = (draw_chain(edit rng), draw_source(edit rng), date_of(1 + rng.below(12)))
    for at, deadline in shown(before(chain, day), source) {
      was = deadline else continue
      if was.is_over_before(day) { expect shown(chain, source)[at] == was }
    }
  }
}

test "filing by the last date that any link shows is never late" (seed: u64) {
  var rng = random.new(seed)
  for _ in 0..chains_per_seed {
    (chain, source) = (draw_chain(edit rng), draw_source(edit rng))
    for at, deadline in shown(chain, source) {
      some(Shown { status: :open, ends, .. }) = deadline else continue
      for day in 0..13 {
        if date_of(day) > ends.last.due { break }

        var answered = copy source
        answered.responses.push(Filing { id: 0, kind: chain[at].met_by, date: date_of(day) })
        expect shown(chain, answered)[at]?.status != :filed_late
      }
    }
  }
}

test "a deadline that's pending on a day comes under its rule's last version of that day" (
  seed: u64,
) {
  var rng = random.new(seed)
  for _ in 0..chains_per_seed {
    (chain, source, day) = (draw_chain(edit rng), draw_source(edit rng), 1 + rng.below(12))
    eve = before(chain, date_of(day))
    var amended = copy eve
    for edit rule in amended {
      for number in 10..10 + rng.below(3) {
        rule.versions.push(draw_version(edit rng, number, day, :pending))
      }
    }

    findings = chains.derive(Calendar([:sunday], []), chain_of(amended), source).findings
    for at, deadline in shown(eve, source) {
      was = deadline else continue
      if amended[at] != eve[at] and not was.is_over_before(date_of(day)) {
        expect findings[at].governor == amended[at].versions.last()
      }
    }
  }
}

// The lines of a link's reasoning that begin with `opening`.
fn warnings(chain: [Sketch], source: Source, at: Size, opening: Str) -> List<Text> {
  (office, whole) = (Calendar([:sunday], []), chain_of(chain))
  ruling = chains.derive(office, whole, source)
  reasoning.explain(office, whole, at, source, ruling, Need {
    status: ruling.findings[at].status(),
  }).filter(line => line.starts_with(opening))
}

// The event with one more filing, which meets that link alone.
fn with_filing(source: Source, rule: Sketch, day: Int) -> Source {
  filing = Filing { id: 0, kind: rule.met_by, date: date_of(day), meets: [rule.code] }
  Source { ..copy source, responses: source.responses + [filing] }
}

test "each day that moves an open link later has a warning, with the dates for a filing on its eve" (
  seed: u64,
) {
  var rng = random.new(seed)
  for _ in 0..chains_per_seed {
    (chain, source) = (draw_chain(edit rng), draw_source(edit rng))
    eves = List.filled_by(14, day => shown(before(chain, date_of(day)), source))
    for at, deadline in shown(chain, source) {
      var moved_later = List<Int>()
      for day in 1..13 {
        (some(was), some(now)) = (eves[day][at]?.ends, eves[day + 1][at]?.ends) else continue
        is_later = was.ordinary.due < now.ordinary.due or was.last.due < now.last.due
        if is_later and deadline?.status == :open { moved_later.push(day) }
      }

      lines = warnings(chain, source, at, "Take care: this deadline moves later")
      expect lines.size == min(moved_later.size, 5)
      for place, day in moved_later.last_items(5) {
        judged = shown(chain, with_filing(source, chain[at], day - 1))[at]?.ends
          else panic("a filing doesn't take away the dates that stood when it was made")
        expect lines[place].contains("pending on {date_of(day)}.")
        expect lines[place].contains("ordinary date of {judged.ordinary.due},")
        expect lines[place].contains("last extendable date of {judged.last.due}.")
      }
    }
  }
}

// Each link's two dates, if only the chain's first `count` versions had been entered.
fn dates_after(chain: Chain, count: Size, source: Source) -> List<(Date, Date)?> {
  so_far = Chain(chain.rules, chain.amendments[..count])
  chains.derive(Calendar([:sunday], []), so_far, source).findings.map(finding => {
    finding.schedule.map(ends => (ends.ordinary.due, ends.last.due))
  })
}

test "a link names an earlier link's version exactly if that leaves it due before taking effect" (
  seed: u64,
) {
  var rng = random.new(seed)
  for _ in 0..chains_per_seed {
    chain = draw_chain(edit rng)
    source = Source { ..draw_source(edit rng), opened_on: date_of(rng.below(13)) }
    whole = chain_of(chain)
    stages = List.filled_by(whole.amendments.size + 1, count => dates_after(whole, count, source))
    for at in 0..chain.size {
      var names = List<Text>()
      for place, amendment in whole.amendments {
        if stages[place + 1][at] == stages[place][at] { continue }

        Version { number, effective_on, transition, .. } = amendment.version
        is_due_before =
          stages[place + 1][at] is some((ordinary_on, _)) and ordinary_on < effective_on
        names = if is_due_before
            and amendment.link != at
            and transition is :pending
            and source.date < effective_on {
          ["version {number} ", chain[amendment.link].code, "{effective_on}"]
        } else {
          []
        }
      }

      lines = warnings(chain, source, at, "Take care: version")
      expect lines.size == if names.is_empty() { 0 } else { 1 }
      expect names.all(name => lines[0].contains(name))
    }
  }
}

// Tries the days from the case's opening on. Before that, `live_on` hides nothing.
fn expect_met_only_until_amended(chain: [Sketch], source: Source) {
  ruling = chains.derive(Calendar([:sunday], []), chain_of(chain), source)
  for at, deadline in shown(chain, source) {
    some(Shown { status: :open | :filed_late, ends, .. }) = deadline else continue
    for day in 0..14 {
      if date_of(day) <= ends.last.due or date_of(day) < source.opened_on { continue }

      var unnamed = copy source
      unnamed.responses.push(Filing { id: 0, kind: chain[at].met_by, date: date_of(day) })
      for answered in [unnamed, with_filing(source, chain[at], day)] {
        if shown(chain, answered)[at]?.status is some(:met | :met_in_extension) {
          expect ruling.trails[at].amended_on() is some(amended_on) and date_of(day) < amended_on
        }
      }
    }
  }
}

test "a link can be met after its last date only before the day that it's amended" (seed: u64) {
  var rng = random.new(seed)
  for _ in 0..chains_per_seed {
    (chain, source) = (draw_chain(edit rng), draw_source(edit rng))
    expect_met_only_until_amended(chain, source)
    expect_met_only_until_amended(chain, Source { ..source, opened_on: date_of(rng.below(13)) })
  }
}

test "a link is amended on a day that first gives it dates, and then cuts them short" {
  head = [12, 7].map(count => samples.version(count, "2027-01-16", :pending, days(count)))
  follower = samples.version(1, "2020-01-01", :new_events, days(2))
  chain = [
    Sketch { ..samples.response_rule(), versions: copy head[..] },
    Sketch { ..samples.petition_rule(:last_extendable_date), versions: [follower] },
  ]
  ruling = chains.derive(Calendar([:sunday], []), chain_of(chain), notice("2027-01-04"))
  expect ruling.findings[1].schedule?.last.due == on("2027-01-13")
  expect shown(chain, notice("2027-01-04", [("petition", "2027-01-14")]))[1]?.status == :met
  expect ruling.trails[1].amended_on() == on("2027-01-16")
}
