// Runs generated actions on the server and on the slow model, and compares them after each one.
import json { Json }
import keys
import random { Rng }
import time { Date }
import server/scenarios { Reply, TestClient }
import ./firm { Firm, Person, admin, created, with_server }
import ./slow_docket {
  Case, Deadline, Decision, Law, Model, Office, Paper, Reach, Rule, Shut, Span, Tally, later,
}

with scenarios
with Keys, KeyChecks = firm.server_keys()

// ## The actions

// A day in the half year from 31 May 2026, or one next to a date on the docket, where a slip of a
// day would show.
type Day = Int where 0 <= it <= 182
type Nudge = Int where -1 <= it <= 1
type When = on(Day) | near(u8, Nudge)

type Few = Int where 0 <= it <= 3
type Length = absent | months(Few) | days(Day)
data Draft { when: When, reach: Reach, period: Length, extension: Length }

// `ends` has a bit for each of `kinds`. Whatever doesn't suit the rule is left out.
data Condition { only_if_missed: Bool, ends: u8 }

const kinds: [Str] = ["office_action", "response", "petition"]

type Filed = response | petition
type Trigger = notice | filing(Filed) | ordinary_date(u8) | last_extendable_date(u8)

// Which rules a filing names: none, or of those that it could meet one or any few, or any rule.
type Naming = unsaid | one(u8) | few(u8) | stray(u8)

type Slip = other_attorney | old_revision

// A u8 picks one of the things that there are by then.
type Action =
  | notice(u8, When)
  | filing(u8, Filed, When, Naming)
  | loose_filing(u8, Filed, When)  // It responds to nothing.
  | correct(u8, When)
  | void(u8)
  | reopen(u8, When)
  | add_rule(u8, Trigger, Filed, Draft)
  | enact(u8, Draft)
  | enact_with(u8, Draft, Condition)
  | add_condition(u8, Condition)  // to a copy of the rule's last version
  | withdraw(u8, u8)
  | shut(u8, When, Day)
  | unshut(u8, u8)
  | set_weekend(u8, u8)
  | reassign(u8)
  | decide(u8, Decision)
  | decide_wrongly(u8, Decision, Slip)

const today = Date { year: 2027, month: 3, day: 1 }

fn among(pick: u8, count: Int) -> Int { Int(pick) % count }

fn Length.span(self) -> Span? {
  match self {
    :absent => none
    :months(more) => Span { count: 1 + more, is_months: true }
    :days(more) => Span { count: 1 + more, is_months: false }
  }
}

data PeriodBody is Json { count: Int, unit: Text }

fn period_body(span: Span?) -> PeriodBody? {
  span.map(some_span => PeriodBody {
    count: some_span.count,
    unit: if some_span.is_months { "months" } else { "days" },
  })
}

fn version_body(law: Law) -> Text {
  json.object()
    .put("effective_on", law.from)
    .put("transition", law.reach.name)
    .put("citation", "Order {law.number}")
    .put("period", period_body(law.period))
    .put("extension", period_body(law.extension))
    .put("is_repeal", law.period is none)
    .put("only_if_missed", law.only_if_missed)
    .put("ended_by", law.ended_by)
    .finish()
}

// ## Taking an action on both sides

// `ids` has each deadline's id, by its event's and its rule's.
data Run {
  ours: Firm,
  attorneys: List<Person>,
  model: Model,
  ids: Map<(Int, Int), Int> = Map(),
  versions_entered: Int = 0,
}

// Call this once the model has the change that `reply` answers.
fn Run.settle(edit self, reply: Reply, status: Int, cause: Str) {
  expect reply.status() == status
  expect @model.settle(cause)
    == Tally { revised: reply.int_at("revised"), moved_earlier: reply.int_at("moved_earlier") }
}

fn Run.date(self, when: When) -> Date {
  match when {
    :on(day) => later(Date { year: 2026, month: 5, day: 31 }, day)
    :near(pick, nudge) => {
      var dates = List<Date>()
      for due in @model.deadlines.filter_map(deadline => deadline.latest) {
        dates.extend([due.ordinary, due.last])
      }

      dates.append(@model.papers.map(paper => paper.date))
      dates.append(@model.cases.map(case => case.opened_on))
      dates.append(@model.rules.flat_map(rule => rule.laws.map(law => law.from)))
      later(dates[among(pick, dates.size)], nudge)
    }
  }
}

// Versions get their ids in the order that they're entered.
fn Run.law(edit self, draft: Draft, number: Int) -> Law {
  @versions_entered += 1
  period = draft.period.span()
  extension = if period is none { none } else { draft.extension.span() }
  Law {
    id: @versions_entered,
    number,
    from: @date(draft.when),
    reach: draft.reach,
    period,
    extension,
  }
}

fn Run.meets(self, kind: Str, answers: Int?, naming: Naming) -> List<Text>? {
  choices = @model.could_meet(kind, answers)
  var codes = List<Text>()
  match naming {
    :one(pick) if not choices.is_empty() => codes.push(choices[among(pick, choices.size)])
    :unsaid | :one(_) => return none
    :few(bits) => for at, code in choices {
      if ((Int(bits) >> (at % 8)) & 1) == 1 { codes.push(code) }
    }
    :stray(pick) => codes.push(@model.rules[among(pick, @model.rules.size)].code)
  }

  codes
}

fn Run.record(edit self, case: Int, kind: Str, date: Date, answers: Int?, naming: Naming) {
  (ours, meets) =
    (Firm { ..copy @ours, case: @model.cases[case].id }, @meets(kind, answers, naming))
  reply = match meets {
    some(codes) => ours.file(kind, "{date}", answers, codes)
    none => ours.record(kind, "{date}", answers)
  }

  if not @model.takes(kind, answers, meets) {
    expect reply.status() == 400 and reply.text_at("field") == "meets"
    return
  }

  @model.papers.push(Paper { id: created(reply), case, kind, date, answers, meets })
  @settle(reply, 201, "event_recorded")
}

fn Run.add_rule(edit self, office: Int, trigger: Trigger, met_by: Filed, take law: Law) {
  code = "rule_{@model.rules.size}"
  var rule = Rule { id: 0, office, code, kind: "office_action", met_by: met_by.name, laws: [] }
  match trigger {
    :notice => {}
    :filing(kind) => rule.kind = kind.name
    :ordinary_date(pick) | :last_extendable_date(pick) => {
      rule.follows = among(pick, @model.rules.size)
      rule.is_from_last = trigger is :last_extendable_date(_)
    }
  }

  var body = json.object().put("type", "event").put("kind", rule.kind).finish()
  if rule.follows is some(at) {
    followed = @model.rules[at]
    rule.office = followed.office
    rule.kind = followed.kind
    anchor = if rule.is_from_last { "last_extendable_date" } else { "ordinary_date" }
    body = json.object()
      .put("type", "deadline")
      .put("rule", followed.code)
      .put("anchor", anchor)
      .finish()
  }

  office_id = @model.offices[rule.office].id
  reply = firm.enter_rule(office_id, rule.code, body, rule.met_by, version_body(law))
  rule.id = created(reply)
  rule.laws.push(law)
  @model.rules.push(rule)
  @settle(reply, 201, "rule_added")
}

fn Run.enact(edit self, at: Int, take law: Law, condition: Condition? = none) {
  edit rule = @model.rules[at]
  if condition is some(terms) and law.period is not none {
    law.only_if_missed = terms.only_if_missed and rule.follows is not none
    law.ended_by = []
    for bit, kind in kinds {
      if ((Int(terms.ends) >> bit) & 1) == 1 and kind != rule.met_by { law.ended_by.push(kind) }
    }
  }

  reply = firm.enter_version(rule.id, version_body(law))
  expect created(reply) == law.id
  rule.numbers_used += 1
  rule.laws.push(law)
  @settle(reply, 201, "version_added")
}

// It mostly picks a deadline that the decision suits, or nearly every one would be refused.
fn Run.decide(edit self, pick: u8, decision: Decision, slip: Slip?) {
  var places = List<Int>()
  for at, deadline in @model.deadlines {
    is_apt = match decision {
      :acknowledge => deadline.moved_from is not none
      :dismiss => deadline.is_to_do()
      :restore => deadline.is_dismissed
    }

    if is_apt { places.push(at) }
  }

  is_any = places.is_empty() or pick % 4 == 3
  at = if is_any { among(pick, @model.deadlines.size) } else { places[among(pick, places.size)] }
  deadline = copy @model.deadlines[at]
  responsible_id = @model.cases[deadline.case].attorney_id
  attorney =
    copy @attorneys.filter(person => (person.id != responsible_id) == (slip == :other_attorney))[0]
  revision = deadline.revision - if slip == :old_revision { 1 } else { 0 }
  reply = attorney.decide(decision.name, @id_of(deadline), revision)
  match @model.decide(at, decision, attorney.id, revision) {
    some(code) => expect reply.text_at("code") == code
    none => expect reply.status() == 204
  }
}

const weekdays: [Str] = [
  "monday", "tuesday", "wednesday", "thursday", "friday", "saturday", "sunday",
]

fn Run.act(edit self, action: Action) {
  match action {
    :notice(pick, when) =>
      @record(among(pick, @model.cases.size), "office_action", @date(when), none, :unsaid)
    :filing(pick, kind, when, naming) => {
      answered = copy @model.papers[among(pick, @model.papers.size)]
      answers = if answered.is_void { none } else { some(answered.id) }
      @record(answered.case, kind.name, min(@date(when), today), answers, naming)
    }
    :loose_filing(pick, kind, when) =>
      @record(among(pick, @model.cases.size), kind.name, min(@date(when), today), none, :unsaid)
    :correct(pick, when) => {
      date = @date(when)
      edit paper = @model.papers[among(pick, @model.papers.size)]
      is_premature = paper.kind != "office_action" and date > today
      reply = @ours.correct(paper.id, "{date}")
      if is_premature or paper.is_void {
        expect reply.status() == if is_premature { 400 } else { 409 }
        return
      }

      paper.date = date
      @settle(reply, 200, "event_corrected")
    }
    :void(pick) => {
      edit paper = @model.papers[among(pick, @model.papers.size)]
      reply = @ours.void(paper.id)
      if paper.is_void {
        expect reply.status() == 409
        return
      }

      paper.is_void = true
      @settle(reply, 200, "event_voided")
    }
    :reopen(pick, when) => {
      date = @date(when)
      edit case = @model.cases[among(pick, @model.cases.size)]
      case.opened_on = date
      body = json.object().put("opened_on", date).finish()
      reply = @ours.clerk.client.put("/cases/{case.id}/opened-on", body)
      @settle(reply, 200, "opening_corrected")
    }
    :add_rule(pick, trigger, met_by, draft) => {
      law = @law(draft, 1)
      @add_rule(among(pick, @model.offices.size), trigger, met_by, law)
    }
    :enact(pick, draft) => {
      at = among(pick, @model.rules.size)
      law = @law(draft, @model.rules[at].numbers_used + 1)
      @enact(at, law)
    }
    :enact_with(pick, draft, condition) => {
      at = among(pick, @model.rules.size)
      law = @law(draft, @model.rules[at].numbers_used + 1)
      @enact(at, law, condition)
    }
    :add_condition(pick, condition) => {
      at = among(pick, @model.rules.size)
      last = copy @model.rules[at].laws.last() else return
      @versions_entered += 1
      number = @model.rules[at].numbers_used + 1
      @enact(at, Law { ..last, id: @versions_entered, number }, condition)
    }
    :withdraw(pick, which) => {
      edit rule = @model.rules[among(pick, @model.rules.size)]
      if rule.laws.is_empty() { return }

      law = rule.laws.remove(rule.laws.size - 1 - among(which, rule.laws.size))
      reply = admin().delete("/rules/{rule.id}/versions/{law.id}")
      @settle(reply, 200, "version_withdrawn")
    }
    :shut(pick, when, length) => {
      (first, last) = (@date(when), later(@date(when), length))
      edit office = @model.offices[among(pick, @model.offices.size)]
      reply = firm.close_office(office.id, "{first}", "{last}")
      office.shuts.push(Shut { id: created(reply), first, last })
      @settle(reply, 201, "closure_added")
    }
    :unshut(pick, which) => {
      edit office = @model.offices[among(pick, @model.offices.size)]
      if office.shuts.is_empty() { return }

      shut = office.shuts.remove(among(which, office.shuts.size))
      reply = admin().delete("/offices/{office.id}/closures/{shut.id}")
      @settle(reply, 200, "closure_withdrawn")
    }
    :set_weekend(pick, bits) => {
      edit office = @model.offices[among(pick, @model.offices.size)]
      days = [1, 2, 3, 4, 5, 6, 7].filter(day => ((Int(bits) >> (day - 1)) & 1) == 1)
      body = json.object().put("weekend", days.map(day => weekdays[day - 1])).finish()
      reply = admin().put("/offices/{office.id}/weekend", body)
      if days.size == 7 {
        expect reply.status() == 400
        return
      }

      office.weekend = days
      @settle(reply, 200, "weekend_changed")
    }
    :reassign(pick) => {
      edit case = @model.cases[among(pick, @model.cases.size)]
      case.attorney_id = @attorneys.filter(person => person.id != case.attorney_id)[0].id
      body = json.object().put("attorney_id", case.attorney_id).finish()
      expect admin().put("/cases/{case.id}/attorney", body).status() == 204
    }
    :decide(pick, decision) => @decide(pick, decision, none)
    :decide_wrongly(pick, decision, slip) => @decide(pick, decision, slip)
  }
}

// ## Comparing

data Dates is Json { ordinary_on: Date, last_extendable_on: Date }

data Shown is Json {
  id: Int,
  revision: Int,
  case_id: Int,
  attorney_id: Int,
  event_id: Int,
  rule_id: Int,
  rule: Text,
  status: Text,
  version: Int?,
  citation: Text?,
  ordinary_on: Date?,
  last_extendable_on: Date?,
  is_flagged: Bool,
  moved_from: Dates?,
  is_dismissed: Bool,
  reasoning: List<Text>,
}

data Listing is Json { items: List<Shown>, next: Text? = none }

// Reads all of a list's pages. `path` has a query string.
fn read_all(client: TestClient, path: Str) -> List<Shown> {
  var page = json.decode<Listing>(client.get(path).body), items = List<Shown>()
  loop {
    items.extend(page.items)
    after = page.next else return items
    page = json.decode<Listing>(client.get("{path}&after={after}").body)
  }
}

fn without_reasoning(items: [Shown]) -> List<Shown> {
  items.map(item => Shown { ..copy item, reasoning: [] })
}

fn Run.id_of(self, deadline: Deadline) -> Int {
  @ids.get((deadline.paper_id, @model.rules[deadline.rule].id)) else 0
}

fn Run.shown(self, deadline: Deadline) -> Shown {
  (case, rule, line) = (@model.cases[deadline.case], @model.rules[deadline.rule], deadline.line)
  Shown {
    id: @id_of(deadline),
    revision: deadline.revision,
    case_id: case.id,
    attorney_id: case.attorney_id,
    event_id: deadline.paper_id,
    rule_id: rule.id,
    rule: rule.code,
    status: line.status,
    version: line.version,
    citation: line.version.map(number => "Order {number}"),
    ordinary_on: line.due?.ordinary,
    last_extendable_on: line.due?.last,
    is_flagged: deadline.moved_from is not none,
    moved_from: deadline.moved_from.map(due => Dates {
      ordinary_on: due.ordinary,
      last_extendable_on: due.last,
    }),
    is_dismissed: deadline.is_dismissed,
    reasoning: [],
  }
}

// The wording is for reasoning.tests. Here it has to name today's dates, versions and filings.
fn Run.check_reasoning(self, item: Shown) {
  at = @model.rules.find_where(rule => rule.id == item.rule_id) else panic("the model has the rule")
  reasons = item.reasoning.filter(line => line.starts_with("It isn't needed"))
  names = @model.reasons(item.event_id, at)
  expect reasons.size == names.size
  for place, name in names { expect reasons[place].contains(name) }

  said =
    item.reasoning.filter(line => line.contains("doesn't count") or line.ends_with("been filed."))
  remarks = if item.status == "open" { @model.remarks(item.event_id, at) } else { [] }
  expect said.size == remarks.size
  for place, remark in remarks { expect said[place].contains(remark) }

  (some(ordinary_on), some(number)) = (item.ordinary_on, item.version) else {
    expect not item.reasoning.any(line => line.starts_with("Take care"))
    return
  }

  (laws, warnings) = (@model.rules[at].laws, @model.warnings(item.event_id, at))
  lines = item.reasoning.filter(line => line.starts_with("Take care: this deadline moves later"))
  expect lines.size == warnings.size
  for place, (day, due) in warnings {
    expect [day, due.ordinary, due.last].all(date => lines[place].contains("{date}"))
  }

  (cuts, cutter) = (
    item.reasoning.filter(line => line.starts_with("Take care: version")),
    @model.cut_by(item.event_id, at),
  )
  expect cuts.size == if cutter is none { 0 } else { 1 }
  if cutter is some(words) { expect words.all(word => cuts[0].contains(word)) }

  versions = item.reasoning.filter(line => line.starts_with("Version "))
  expect versions.size == laws.size
  expect versions.filter(line => line.contains(", governs: ")).map(line => line.cut(',').0)
    == ["Version {number}"]
  expect item.reasoning.any(
    line => line.starts_with("Ordinary date") and line.contains("{ordinary_on}")
  )
}

fn Run.worklist(
  self,
  attorney_id: Int?,
  due_by: Date? = none,
  live_on: Date? = none,
) -> List<Shown> {
  @model.deadlines
    .filter(deadline => deadline.is_to_do())
    .filter(
      deadline => attorney_id is none or @model.cases[deadline.case].attorney_id == attorney_id
    )
    .filter(
      deadline => deadline.moved_from is not none
        or not ((due_by, deadline.latest) is (some(day), some(due)) and due.ordinary > day)
    )
    .filter(deadline => live_on.map(day => @model.is_live_on(deadline, day)) else true)
    .sorted_by(
      deadline => (
        deadline.moved_from is none,
        deadline.latest?.ordinary else deadline.moved_from?.ordinary else today,
        @id_of(deadline),
      )
    )
    .map(deadline => @shown(deadline))
}

fn Run.compare(edit self) {
  for at, case in copy @model.cases {
    items = read_all(@ours.clerk.client, "/cases/{case.id}/deadlines?limit=100")
    for item in items {
      _ = @ids.get_or_insert((item.event_id, item.rule_id), item.id)
      @check_reasoning(item)
    }

    expect without_reasoning(items)
      == @model.deadlines
        .filter(deadline => deadline.case == at)
        .map(deadline => @shown(deadline))
        .sorted_by(item => (item.event_id, item.rule_id))
  }

  for attorney in @attorneys {
    expect without_reasoning(read_all(attorney.client, "/worklist?limit=100"))
      == @worklist(attorney.id)
  }
}

data ShownEntry is Json {
  cause: Text,
  revision: Int,
  status: Text,
  version: Int?,
  ordinary_on: Date?,
  last_extendable_on: Date?,
  moved_earlier: Bool,
}

data History is Json { items: List<ShownEntry> }

// These take many requests, so they're compared only at the end.
fn Run.compare_lists(self, due_by: Date, live_on: Date) {
  clerk = @ours.clerk.client
  expect without_reasoning(read_all(clerk, "/worklist?limit=3")) == @worklist(none)
  expect without_reasoning(read_all(clerk, "/worklist?due_by={due_by}")) == @worklist(none, due_by)
  live = without_reasoning(read_all(clerk, "/worklist?live_on={live_on}&limit=3"))
  expect live == @worklist(none, none, live_on)
  expect without_reasoning(
    read_all(@ours.ann.client, "/worklist?due_by={due_by}&live_on={live_on}")
  ) == @worklist(@ours.ann.id, due_by, live_on)
  for deadline in @model.deadlines {
    if deadline.is_to_do() and @model.can_be_met_on(deadline, live_on) {
      expect live.has(@shown(deadline))
    }

    expect json.decode<History>(clerk.get("/deadlines/{@id_of(deadline)}/history").body).items
      == deadline.history.map(entry => ShownEntry {
        cause: entry.cause,
        revision: entry.revision,
        status: entry.line.status,
        version: entry.line.version,
        ordinary_on: entry.line.due?.ordinary,
        last_extendable_on: entry.line.due?.last,
        moved_earlier: entry.moved_earlier,
      })
  }
}

// Two cases are in one office, and a third is in another. Each office has a rule for its notices.
// In the first, another rule follows that one, a third is met by a response too, and a response
// sets off a chain of its own.
fn first_run() -> Run {
  attorneys = ["ann", "bo"].map(name => firm.hire(name, "attorney"))
  clerk = firm.hire("cal", "clerk")
  offices = ["Examplia", "Elsewhere"].map(name => Office { id: firm.add_office(name) })
  opened_on = Date { year: 2026, month: 5, day: 5 }
  cases = List.filled_by(3, at => {
    attorney_id = attorneys[at % 2].id
    body = firm.case_body(offices[at / 2].id, "P-{at}", "{opened_on}", attorney_id)
    Case { id: created(clerk.client.post("/cases", body)), office: at / 2, opened_on, attorney_id }
  })

  ours = Firm { office: offices[0].id, respond: 1, case: cases[0].id, ann: attorneys[0], clerk }
  var run = Run { ours, attorneys, model: Model { offices, cases } }
  for (office, trigger, met_by, period, extension) in [
    (0, Trigger.notice, Filed.response, Length.months(1), Length.months(1)),
    (0, :last_extendable_date(0), :petition, :months(0), :absent),
    (0, :filing(:response), :petition, :days(29), :months(0)),
    (1, :notice, :response, :months(2), :days(9)),
    (0, :notice, :response, :months(3), :absent),
  ] {
    law = run.law(Draft { when: :on(0), reach: :new_events, period, extension }, 1)
    run.add_rule(office, trigger, met_by, Law {
      ..law,
      from: Date { year: 2020, month: 1, day: 1 },
    })
  }

  run
}

// `first` has the day of each case's first notice.
fn Run.play(edit self, first: [Day], actions: [Action], due_by: When, live_on: When) {
  for case, day in first { @act(:notice(u8(case), :on(day))) }
  @compare()
  for action in actions {
    @act(action)
    @compare()
  }

  @compare_lists(@date(due_by), @date(live_on))
}

test "the server agrees with the model" (
  first: [Day; 3],
  actions: [Action; 32],
  due_by: When,
  live_on: When,
) {
  set_time_limit(5m)
  with_server(() => {
    var run = first_run()
    run.play(first, actions, due_by, live_on)
  })
}

test "the server agrees with the model when every rule begins with conditions" (
  conditions: [Condition; 5],
  first: [Day; 3],
  actions: [Action; 32],
  due_by: When,
  live_on: When,
) {
  set_time_limit(5m)
  with_server(() => {
    var run = first_run()
    for rule, condition in conditions { run.act(:add_condition(u8(rule), condition)) }
    run.play(first, actions, due_by, live_on)
  })
}

// Drawn actions seldom give one deadline two reasons, and then take one away.
test "the server agrees with the model when each first notice is ended twice over" (
  first: [Day; 3],
  actions: [Action; 16],
  due_by: When,
  live_on: When,
) {
  set_time_limit(5m)
  with_server(() => {
    var run = first_run(), endings = List<Action>()
    by_petition = Condition { only_if_missed: false, ends: 0b100 }
    for rule in 0..5 { run.act(:add_condition(u8(rule), by_petition)) }
    for case, day in first {
      soon = When.on(min(day + 30, 182))
      endings.push(:filing(u8(case), :petition, soon, :one(0)))
      endings.push(:loose_filing(u8(case), :petition, soon))
    }

    run.play(first, endings + actions[..], due_by, live_on)
  })
}

fn draw_draft(edit rng: Rng, day: Day, reach: Reach) -> Draft {
  Draft { when: :on(day), reach, period: :days(rng.below(40)), extension: :days(rng.below(20)) }
}

// Tries every fifteenth day. A flag would list its deadline on any, so each is acknowledged first.
fn Run.compare_live(edit self, first: Day) {
  @compare()
  while @model.deadlines.any(deadline => deadline.moved_from is not none) {
    @act(:decide(0, :acknowledge))
  }

  for day in first..183 by 15 {
    date = @date(:on(day))
    live = without_reasoning(read_all(@ours.clerk.client, "/worklist?live_on={date}"))
    for deadline in @model.deadlines {
      if @model.can_be_met_on(deadline, date) { expect live.has(@shown(deadline)) }
    }

    expect live == @worklist(none, none, date)
  }
}

// Drawn actions seldom put several versions between a notice and its case's opening.
test "live_on hides nothing that can be met, on days before and after a late opening" (seed: u64) {
  set_time_limit(5m)
  with_server(() => {
    var run = first_run(), rng = random.new(seed)
    follower = u8(run.model.rules.size)
    run.act(:add_rule(0, :ordinary_date(0), :response, draw_draft(edit rng, 0, :new_events)))
    for case in [u8(0), 1] {
      run.act(:reopen(case, :on(140 + rng.below(43))))
      for _ in 0..2 { run.act(:notice(case, :on(rng.below(40)))) }
    }

    versions: List<(u8, Reach)> = [
      (0, :pending),
      (follower, :new_cases),
      (follower, :pending),
      (0, :new_cases),
    ]
    for (rule, reach) in versions {
      day = rng.below(60) + if rule == 0 { 80 } else { 110 }
      run.act(:enact(rule, draw_draft(edit rng, day, reach)))
      run.compare_live(rng.below(15))
    }
  })
}
