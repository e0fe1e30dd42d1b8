// Runs generated actions on the server and on a slow model, and compares them after each one. The
// model is written from SPEC.md and NOTES.md, and calls none of the server's code.
import json
import keys
import time { Date }
import server/scenarios
import ./firm { Firm, admin, created, with_server }

with scenarios
with Keys, KeyChecks = firm.server_keys()

// ## The model

type Reach = new_cases | new_events | pending
data Law { id: Int, number: Int, from: Date, reach: Reach, months: Int?, extra_months: Int }
data Shut { id: Int, first: Date, last: Date }
data Paper { id: Int, kind: Text, date: Date, answers: Int?, is_void: Bool = false }
data Due { ordinary: Date, last: Date }
data Line { rule: Text, status: Text, version: Int? = none, due: Due? = none }
data Mark { due: Due, is_flagged: Bool = false }

// Rule 0 is "respond", and rule 1 is "revive". `marks` goes by a deadline's place in the docket.
data Model {
  opened_on: Date,
  laws: [List<Law>; 2],
  numbers_used: [Int; 2] = [1, 1],
  shuts: List<Shut> = [],
  papers: List<Paper> = [],
  marks: Map<Int, Mark> = Map(),
}

fn later(date: Date, days: Int) -> Date { date.plus_days(days) else panic("it's near 2027") }

fn Model.due_after(self, start: Date, months: Int) -> Date {
  index = start.month - 1 + months
  var day_of_month = start.day
  loop {
    var date = Date.of(start.year + index / 12, index % 12 + 1, day_of_month) else {
      day_of_month -= 1
      continue
    }

    while date.weekday() > 5 or @shuts.any(shut => shut.first <= date <= shut.last) {
      date = later(date, 1)
    }

    return date
  }
}

fn Model.line(self, rule: Int, notice: Paper, start: Date?) -> Line {
  var line = Line { rule: ["respond", "revive"][rule], status: "not_applicable" }
  from = start else return line
  filed = @papers
    .filter(paper => paper.answers == notice.id and not paper.is_void and paper.date >= notice.date)
    .filter(paper => paper.kind == ["response", "petition"][rule])
    .map(paper => paper.date)

  for law in @laws[rule].sorted_by(law => (law.from, law.number)) {
    due = law.months.map(months => Due {
      ordinary: @due_after(from, months),
      last: @due_after(from, months + law.extra_months),
    })

    was_pending = filed.all(date => date >= law.from)
      and (line.due else due) is some(standing)
      and standing.last >= law.from
    applies = match law.reach {
      :new_cases => @opened_on >= law.from
      :new_events => notice.date >= law.from
      :pending => notice.date >= law.from or was_pending
    }

    if applies { line = Line { ..line, version: law.number, due } }
  }

  due = line.due else return line
  line.status = if filed.any(date => date <= due.ordinary) {
    "met"
  } else if filed.any(date => date <= due.last) {
    "met_in_extension"
  } else if filed.is_empty() {
    "open"
  } else {
    "filed_late"
  }

  line
}

fn Model.notices(self) -> List<Paper> { @papers.filter(paper => paper.answers is none) }

fn Model.lines(self) -> List<Line> {
  @notices().flat_map(notice => {
    respond = @line(0, notice, if notice.is_void { none } else { notice.date })
    both: List<Line> = [respond, @line(1, notice, respond.due?.last)]
    both
  })
}

fn Model.mark_moves(edit self) {
  for at, line in @lines() {
    due = line.due else continue
    edit mark = @marks.get_or_insert(at, Mark { due })
    if due.ordinary < mark.due.ordinary or due.last < mark.due.last { mark.is_flagged = true }
    mark.due = due
  }
}

fn Model.is_flagged(self, at: Int) -> Bool { @marks.get(at)?.is_flagged == true }

// ## The actions

// A day from 31 August 2026 to the test's own date, which is 1 March 2027.
type Day = Int where 0 <= it <= 182
type Few = Int where 0 <= it <= 3

type Action =
  | notice(Day)
  | filing(Bool, Few, Day)
  | correct(u8, Day)
  | void(u8)
  | reopen(Day)
  | enact(Bool, Day, Reach, Few, Few)  // No months is a repeal.
  | withdraw(Bool, Few)
  | shut(Day, Day)
  | unshut(Few)
  | acknowledge(u8)

fn date_of(day: Day) -> Date { later(Date { year: 2026, month: 8, day: 31 }, day) }

fn Model.record(edit self, ours: Firm, kind: Str, day: Day, answers: Int?) {
  id = created(ours.record(kind, "{date_of(day)}", answers))
  @papers.push(Paper { id, kind, date: date_of(day), answers })
}

fn Model.act(edit self, ours: Firm, action: Action) {
  match action {
    :notice(day) => @record(ours, "office_action", day, none)
    :filing(is_petition, pick, day) => {
      notices = @notices()
      notice = notices[pick % notices.size]
      if not notice.is_void {
        @record(ours, if is_petition { "petition" } else { "response" }, day, notice.id)
      }
    }
    :correct(pick, day) => {
      edit paper = @papers[Int(pick) % @papers.size]
      expect ours.correct(paper.id, "{date_of(day)}").status()
        == if paper.is_void { 409 } else { 200 }
      if not paper.is_void { paper.date = date_of(day) }
    }
    :void(pick) => {
      edit paper = @papers[Int(pick) % @papers.size]
      expect ours.void(paper.id).status() == if paper.is_void { 409 } else { 200 }
      paper.is_void = true
    }
    :reopen(day) => {
      @opened_on = date_of(day)
      body = json.object().put("opened_on", @opened_on).finish()
      expect ours.clerk.client.put("/cases/{ours.case}/opened-on", body).status() == 200
    }
    :enact(is_revive, day, reach, months, extra_months) => {
      (rule, from) = (if is_revive { 1 } else { 0 }, date_of(day))
      body = if months == 0 {
        json.object()
          .put("effective_on", from)
          .put("transition", reach.name)
          .put("citation", "Repeal")
          .put("is_repeal", true)
          .finish()
      } else {
        firm.version_body(
          "{from}",
          reach.name,
          months,
          if extra_months > 0 { extra_months } else { none },
        )
      }

      id = created(firm.enter_version(ours.respond + rule, body))
      @numbers_used[rule] += 1
      length: Int? = if months > 0 { months } else { none }
      @laws[rule].push(Law {
        id,
        number: @numbers_used[rule],
        from,
        reach,
        months: length,
        extra_months,
      })
    }
    :withdraw(is_revive, pick) => {
      rule = if is_revive { 1 } else { 0 }
      if pick >= @laws[rule].size { return }

      law = @laws[rule].remove(pick)
      expect admin().delete("/rules/{ours.respond + rule}/versions/{law.id}").status() == 200
    }
    :shut(day, length) => {
      (first, last) = (later(date_of(day), 60), later(date_of(day), 60 + length))
      @shuts.push(Shut {
        id: created(firm.close_office(ours.office, "{first}", "{last}")),
        first,
        last,
      })
    }
    :unshut(pick) => if pick < @shuts.size {
      expect admin().delete("/offices/{ours.office}/closures/{@shuts.remove(pick).id}").status()
        == 200
    }
    :acknowledge(pick) => {
      at = Int(pick) % @lines().size
      shown = ours.ann.client.get("/cases/{ours.case}/deadlines")
      reply = ours.ann.decide(
        "acknowledge",
        shown.int_at("items.{at}.id"),
        shown.int_at("items.{at}.revision"),
      )
      expect reply.status() == if @is_flagged(at) { 204 } else { 409 }
      if edit @marks.get(at) is some(mark) { mark.is_flagged = false }
    }
  }
}

fn Model.compare(self, ours: Firm) {
  var docket = List<Text>(), to_do = 0
  for at, line in @lines() {
    version = line.version.map(number => "{number}") else "null"
    dates = line.due.map(due => "{due.ordinary} {due.last}") else "null null"
    docket.push(
      "{line.rule} {line.status} {version} {dates}" + if @is_flagged(at) { " !" } else { "" }
    )
    if @is_flagged(at) or line.status == "open" or line.status == "filed_late" { to_do += 1 }
  }

  expect ours.docket() == docket
  expect ours.ann.client.get("/worklist").int_at("items.size") == to_do
}

// The firm of `set_up`, with its two rules.
fn first_model() -> Model {
  law = Law {
    id: 1,
    number: 1,
    from: Date { year: 2020, month: 1, day: 1 },
    reach: :new_events,
    months: 3,
    extra_months: 3,
  }

  Model {
    opened_on: Date { year: 2026, month: 1, day: 5 },
    laws: [[law], [Law { ..law, id: 2, months: 2, extra_months: 0 }]],
  }
}

test "the server agrees with the model" (first: Day, actions: [Action; 24]) {
  set_time_limit(5m)
  with_server(() => {
    ours = firm.set_up()
    var model = first_model()
    model.act(ours, :notice(first))
    model.mark_moves()
    for action in actions {
      model.act(ours, action)
      model.mark_moves()
      model.compare(ours)
    }
  })
}
