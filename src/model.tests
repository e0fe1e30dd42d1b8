// Runs generated actions on the server and on the slow model, and compares them after each one.
import json { Json }
import keys
import time { Date }
import server/scenarios { Reply }
import ./firm { Firm, admin, created, with_server }
import ./slow_docket { Case, Deadline, Law, Model, Office, Paper, Reach, Rule, Shut, Span, later }

with scenarios
with Keys, KeyChecks = firm.server_keys()

// ## The actions

// A day in the half year from 31 May 2026, or one next to a date on the docket, where a slip of a
// day would show.
type Day = Int where 0 <= it <= 182
type Nudge = Int where -1 <= it <= 1
type When = on(Day) | near(u8, Nudge)

type Few = Int where 0 <= it <= 3
type Length = absent | months(Few) | days(Day)
data Draft { when: When, reach: Reach, period: Length, extension: Length }

type Filed = response | petition
type Trigger = notice | filing(Filed) | ordinary_date(u8) | last_extendable_date(u8)

// A u8 picks one of the things that there are by then.
type Action =
  | notice(u8, When)
  | filing(u8, Filed, When)
  | correct(u8, When)
  | void(u8)
  | reopen(u8, When)
  | add_rule(u8, Trigger, Filed, Draft)
  | enact(u8, Draft)
  | withdraw(u8, u8)
  | shut(u8, When, Day)
  | unshut(u8, u8)
  | set_weekend(u8, u8)
  | acknowledge(u8)

const today = Date { year: 2027, month: 3, day: 1 }

fn among(pick: u8, count: Int) -> Int { Int(pick) % count }

fn Length.span(self) -> Span? {
  match self {
    :absent => none
    :months(more) => Span { count: 1 + more, is_months: true }
    :days(more) => Span { count: 1 + more, is_months: false }
  }
}

data PeriodBody is Json { count: Int, unit: Text }

fn period_body(span: Span?) -> PeriodBody? {
  span.map(some_span => PeriodBody {
    count: some_span.count,
    unit: if some_span.is_months { "months" } else { "days" },
  })
}

fn version_body(law: Law) -> Text {
  json.object()
    .put("effective_on", law.from)
    .put("transition", law.reach.name)
    .put("citation", "Order {law.number}")
    .put("period", period_body(law.period))
    .put("extension", period_body(law.extension))
    .put("is_repeal", law.period is none)
    .finish()
}

// ## Taking an action on both sides

data Run { ours: Firm, model: Model, versions_entered: Int = 0 }

fn Run.date(self, when: When) -> Date {
  match when {
    :on(day) => later(Date { year: 2026, month: 5, day: 31 }, day)
    :near(pick, nudge) => {
      var dates = List<Date>()
      for due in @model.deadlines.filter_map(deadline => deadline.latest) {
        dates.extend([due.ordinary, due.last])
      }

      dates.append(@model.papers.map(paper => paper.date))
      dates.append(@model.cases.map(case => case.opened_on))
      dates.append(@model.rules.flat_map(rule => rule.laws.map(law => law.from)))
      later(dates[among(pick, dates.size)], nudge)
    }
  }
}

// Versions get their ids in the order that they're entered.
fn Run.law(edit self, draft: Draft, number: Int) -> Law {
  @versions_entered += 1
  period = draft.period.span()
  extension = if period is none { none } else { draft.extension.span() }
  Law {
    id: @versions_entered,
    number,
    from: @date(draft.when),
    reach: draft.reach,
    period,
    extension,
  }
}

fn Run.record(edit self, case: Int, kind: Str, date: Date, answers: Int?) {
  reply = Firm { ..copy @ours, case: @model.cases[case].id }.record(kind, "{date}", answers)
  @model.papers.push(Paper { id: created(reply), case, kind, date, answers })
}

fn Run.add_rule(edit self, office: Int, trigger: Trigger, met_by: Filed, take law: Law) {
  code = "rule_{@model.rules.size}"
  var rule = Rule { id: 0, office, code, kind: "office_action", met_by: met_by.name, laws: [] }
  match trigger {
    :notice => {}
    :filing(kind) => rule.kind = kind.name
    :ordinary_date(pick) | :last_extendable_date(pick) => {
      rule.follows = among(pick, @model.rules.size)
      rule.is_from_last = trigger is :last_extendable_date(_)
    }
  }

  var body = json.object().put("type", "event").put("kind", rule.kind).finish()
  if rule.follows is some(at) {
    followed = @model.rules[at]
    rule.office = followed.office
    rule.kind = followed.kind
    anchor = if rule.is_from_last { "last_extendable_date" } else { "ordinary_date" }
    body = json.object()
      .put("type", "deadline")
      .put("rule", followed.code)
      .put("anchor", anchor)
      .finish()
  }

  office_id = @model.offices[rule.office].id
  rule.id = created(firm.enter_rule(office_id, rule.code, body, rule.met_by, version_body(law)))
  rule.laws.push(law)
  @model.rules.push(rule)
}

const weekdays: [Str] = [
  "monday", "tuesday", "wednesday", "thursday", "friday", "saturday", "sunday",
]

fn Run.act(edit self, action: Action) {
  match action {
    :notice(pick, when) =>
      @record(among(pick, @model.cases.size), "office_action", @date(when), none)
    :filing(pick, kind, when) => {
      answered = copy @model.papers[among(pick, @model.papers.size)]
      answers = if answered.is_void { none } else { some(answered.id) }
      @record(answered.case, kind.name, min(@date(when), today), answers)
    }
    :correct(pick, when) => {
      date = @date(when)
      edit paper = @model.papers[among(pick, @model.papers.size)]
      is_premature = paper.kind != "office_action" and date > today
      status = if is_premature { 400 } else if paper.is_void { 409 } else { 200 }
      expect @ours.correct(paper.id, "{date}").status() == status
      if status == 200 { paper.date = date }
    }
    :void(pick) => {
      edit paper = @model.papers[among(pick, @model.papers.size)]
      expect @ours.void(paper.id).status() == if paper.is_void { 409 } else { 200 }
      paper.is_void = true
    }
    :reopen(pick, when) => {
      date = @date(when)
      edit case = @model.cases[among(pick, @model.cases.size)]
      case.opened_on = date
      body = json.object().put("opened_on", date).finish()
      expect @ours.clerk.client.put("/cases/{case.id}/opened-on", body).status() == 200
    }
    :add_rule(pick, trigger, met_by, draft) => {
      law = @law(draft, 1)
      @add_rule(among(pick, @model.offices.size), trigger, met_by, law)
    }
    :enact(pick, draft) => {
      at = among(pick, @model.rules.size)
      law = @law(draft, @model.rules[at].numbers_used + 1)
      edit rule = @model.rules[at]
      expect created(firm.enter_version(rule.id, version_body(law))) == law.id
      rule.numbers_used += 1
      rule.laws.push(law)
    }
    :withdraw(pick, which) => {
      edit rule = @model.rules[among(pick, @model.rules.size)]
      if rule.laws.is_empty() { return }

      law = rule.laws.remove(rule.laws.size - 1 - among(which, rule.laws.size))
      expect admin().delete("/rules/{rule.id}/versions/{law.id}").status() == 200
    }
    :shut(pick, when, length) => {
      (first, last) = (@date(when), later(@date(when), length))
      edit office = @model.offices[among(pick, @model.offices.size)]
      id = created(firm.close_office(office.id, "{first}", "{last}"))
      office.shuts.push(Shut { id, first, last })
    }
    :unshut(pick, which) => {
      edit office = @model.offices[among(pick, @model.offices.size)]
      if office.shuts.is_empty() { return }

      shut = office.shuts.remove(among(which, office.shuts.size))
      expect admin().delete("/offices/{office.id}/closures/{shut.id}").status() == 200
    }
    :set_weekend(pick, bits) => {
      edit office = @model.offices[among(pick, @model.offices.size)]
      days = [1, 2, 3, 4, 5, 6, 7].filter(day => ((Int(bits) >> (day - 1)) & 1) == 1)
      body = json.object().put("weekend", days.map(day => weekdays[day - 1])).finish()
      expect admin().put("/offices/{office.id}/weekend", body).status()
        == if days.size == 7 { 400 } else { 200 }
      if days.size < 7 { office.weekend = days }
    }
    :acknowledge(pick) => {
      edit deadline = @model.deadlines[among(pick, @model.deadlines.size)]
      (case_id, rule_id) = (@model.cases[deadline.case].id, @model.rules[deadline.rule].id)
      shown = items(@ours.ann.client.get("/cases/{case_id}/deadlines"))
        .first_where(item => item.event_id == deadline.paper_id and item.rule_id == rule_id)
        .map(item => (item.id, item.revision))
      (id, revision) = shown else panic("the last comparison found it")
      expect @ours.ann.decide("acknowledge", id, revision).status()
        == if deadline.is_flagged { 204 } else { 409 }
      deadline.is_flagged = false
    }
  }
}

// ## Comparing

data Shown is Json {
  id: Int,
  revision: Int,
  event_id: Int,
  rule_id: Int,
  status: Text,
  version: Int?,
  ordinary_on: Date?,
  last_extendable_on: Date?,
  is_flagged: Bool,
}

data Listing is Json { items: List<Shown> }

fn items(reply: Reply) -> List<Shown> { json.decode<Listing>(reply.body).items }

fn Run.shown(self, deadline: Deadline) -> Shown {
  Shown {
    id: 0,
    revision: 0,
    event_id: deadline.paper_id,
    rule_id: @model.rules[deadline.rule].id,
    status: deadline.line.status,
    version: deadline.line.version,
    ordinary_on: deadline.line.due?.ordinary,
    last_extendable_on: deadline.line.due?.last,
    is_flagged: deadline.is_flagged,
  }
}

fn Run.compare(self) {
  ann = @ours.ann.client
  for at, case in @model.cases {
    docket =
      @model.deadlines.filter(deadline => deadline.case == at).map(deadline => @shown(deadline))
    expect items(ann.get("/cases/{case.id}/deadlines"))
        .map(item => Shown { ..copy item, id: 0, revision: 0 })
      == docket.sorted_by(item => (item.event_id, item.rule_id))
  }

  expect items(ann.get("/worklist")).size == @model.deadlines.count(deadline => deadline.is_to_do())
}

// Two cases are in one office, and a third is in another. Each office has a rule for its notices.
// In the first, another rule follows that one, and a response sets off a chain of its own.
fn first_run() -> Run {
  (ann, clerk) = (firm.hire("ann", "attorney"), firm.hire("cal", "clerk"))
  offices = ["Examplia", "Elsewhere"].map(name => Office { id: firm.add_office(name) })
  opened_on = Date { year: 2026, month: 5, day: 5 }
  cases = List.filled_by(3, at => {
    body = firm.case_body(offices[at / 2].id, "P-{at}", "{opened_on}", ann.id)
    Case { id: created(clerk.client.post("/cases", body)), office: at / 2, opened_on }
  })

  ours = Firm { office: offices[0].id, respond: 1, case: cases[0].id, ann, clerk }
  var run = Run { ours, model: Model { offices, cases } }
  for (office, trigger, met_by, period, extension) in [
    (0, Trigger.notice, Filed.response, Length.months(1), Length.months(1)),
    (0, :last_extendable_date(0), :petition, :months(0), :absent),
    (0, :filing(:response), :petition, :days(29), :months(0)),
    (1, :notice, :response, :months(2), :days(9)),
  ] {
    law = run.law(Draft { when: :on(0), reach: :new_events, period, extension }, 1)
    run.add_rule(office, trigger, met_by, Law {
      ..law,
      from: Date { year: 2020, month: 1, day: 1 },
    })
  }

  run
}

test "the server agrees with the model" (first: [Day; 3], actions: [Action; 32]) {
  set_time_limit(5m)
  with_server(() => {
    var run = first_run()
    for case, day in first { run.act(:notice(u8(case), :on(day))) }
    run.model.settle()
    for action in actions {
      run.act(action)
      run.model.settle()
      run.compare()
    }
  })
}
