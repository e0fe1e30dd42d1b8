// A slow model of the docket, which model.tests compares with the server. It's written from SPEC.md
// and NOTES.md, calls none of the server's code, and works out every deadline after every change.
import time { Date }

// ## What has been entered
// Each thing has the id that the server gave it. `office` and `case` are positions in the model.

pub data Span { count: Int, is_months: Bool }
pub type Reach = new_cases | new_events | pending

// One with no period is a repeal.
pub data Law {
  id: Int,
  number: Int,
  from: Date,
  reach: Reach,
  period: Span?,
  extension: Span?,
  only_if_missed: Bool = false,
  ended_by: List<Text> = [],
}

// `kind` is the kind of paper that sets off its chain, and `follows` is another rule's position.
pub data Rule {
  id: Int,
  office: Int,
  code: Text,
  kind: Text,
  follows: Int? = none,
  is_from_last: Bool = false,
  met_by: Text,
  laws: List<Law>,
  numbers_used: Int = 1,
}

pub data Shut { id: Int, first: Date, last: Date }

// Monday is 1.
pub data Office { id: Int, weekend: List<Int> = [6, 7], shuts: List<Shut> = [] }

pub data Case { id: Int, office: Int, opened_on: Date, attorney_id: Int }

// `meets` has the codes of rules.
pub data Paper {
  id: Int,
  case: Int,
  kind: Text,
  date: Date,
  answers: Int?,
  meets: List<Text>?,
  is_void: Bool = false,
}

// ## What it comes to

pub data Due { ordinary: Date, last: Date }
pub data Line { status: Text = "not_applicable", version: Int? = none, due: Due? = none }

fn Line.is_unmet(self) -> Bool { @status == "open" or @status == "filed_late" }

// One line of a deadline's history.
pub data Entry { cause: Text, revision: Int, line: Line, moved_earlier: Bool = false }

pub data Deadline {
  case: Int,
  paper_id: Int,
  rule: Int,
  line: Line = Line {},
  latest: Due? = none,  // It keeps these while it shows no dates.
  moved_from: Due? = none,
  revision: Int = 0,
  is_dismissed: Bool = false,
  is_by_filings: Bool = false,
  history: List<Entry> = [],
}

pub data Model {
  offices: List<Office>,
  cases: List<Case>,
  rules: List<Rule> = [],
  papers: List<Paper> = [],
  deadlines: List<Deadline> = [],
}

pub fn later(date: Date, days: Int) -> Date { date.plus_days(days) else panic("it's near 2027") }

fn counted(start: Date, span: Span) -> Date {
  if not span.is_months { return later(start, span.count) }

  index = start.month - 1 + span.count
  var day = start.day
  loop {
    if Date.of(start.year + index / 12, index % 12 + 1, day) is some(date) { return date }
    day -= 1
  }
}

fn Office.next_open(self, from: Date) -> Date {
  var date = from
  while @weekend.has(date.weekday()) or @shuts.any(shut => shut.first <= date <= shut.last) {
    date = later(date, 1)
  }

  date
}

fn Office.due(self, law: Law, start: Date) -> Due? {
  period = try law.period
  end = counted(start, period)
  extended = match law.extension {
    none => end
    some(more) if more.is_months and period.is_months =>
      counted(start, Span { ..period, count: period.count + more.count })
    some(more) => counted(end, more)
  }

  Due { ordinary: @next_open(end), last: @next_open(extended) }
}

// A `pending` law from after the paper changed a link's dates.
data Shift { day: Date, from: Due?, to: Due? }

// One link of a chain, on some day. `changer` is the last law to change its dates, after its rule's
// position.
data Link {
  start: Date? = none,
  law: Law? = none,
  due: Due? = none,
  shifts: List<Shift> = [],
  changer: (Int, Law)? = none,
}

fn Model.start(self, rule: Rule, head: Paper, links: [Link]) -> Date? {
  if head.is_void { return none }

  followed = rule.follows else return head.date
  due = try links[followed].due
  if rule.is_from_last { due.last } else { due.ordinary }
}

fn Model.filed(self, rule: Rule, head: Paper) -> List<Date> {
  @papers
    .filter(paper => paper.answers == head.id and not paper.is_void and paper.date >= head.date)
    .filter(paper => paper.kind == rule.met_by)
    .filter(paper => paper.meets?.has(rule.code) else true)
    .map(paper => paper.date)
}

fn Model.link(self, rule: Rule, start: Date?, law: Law?) -> Link {
  (some(date), some(terms)) = (start, law) else return Link { start, law }
  Link { start, law, due: @offices[rule.office].due(terms, date) }
}

// Whether `law` covers a deadline of `rule` that has these dates.
fn Model.covers(self, law: Law, rule: Rule, head: Paper, due: Due?) -> Bool {
  was_pending = @filed(rule, head).all(date => date >= law.from)
    and due is some(standing)
    and standing.last >= law.from
  match law.reach {
    :new_cases => @cases[head.case].opened_on >= law.from
    :new_events => head.date >= law.from
    :pending => head.date >= law.from or was_pending
  }
}

// Lives through every law of the paper's chain, and returns a link for each of the model's rules.
fn Model.links(self, head: Paper) -> List<Link> {
  var links = List<Link>(), laws = List<(Int, Law)>()
  for at, rule in @rules {
    links.push(Link { start: @start(rule, head, links) })
    if rule.office == @cases[head.case].office and rule.kind == head.kind {
      laws.append(rule.laws.map(law => (at, law)))
    }
  }

  // The links that have been found pending, each with the day and its dates then.
  var pending = Map<(Int, Date), Due>()
  for (amended, law) in laws.sorted_by(((at, law)) => (law.from, at, law.number)) {
    was = copy links
    for at, rule in @rules {
      if was[at].due is some(due) and due.last >= law.from { pending[(at, law.from)] = due }
      stood = copy (pending.get((at, law.from)) else was[at].due)
      start = @start(rule, head, links)
      is_met = was[at].start is not none and @filed(rule, head).any(date => date < law.from)
      if at == amended {
        new = @link(rule, start, law)
        is_waiting = was[at].start is none and law.reach is :pending
        if is_waiting or @covers(law, rule, head, stood else new.due) { links[at] = new }
      } else if start != @start(rule, head, was)
          and ((was[at].due is none and not is_met) or @covers(law, rule, head, stood)) {
        links[at] = @link(rule, start, was[at].law)
      }

      links[at].changer = if links[at].due == was[at].due {
        was[at].changer
      } else {
        (amended, law)
      }

      links[at].shifts = was[at].shifts
      if law.reach is :pending and law.from > head.date and links[at].due != was[at].due {
        links[at].shifts.push(Shift { day: law.from, from: was[at].due, to: links[at].due })
      }
    }
  }

  links
}

// The day and the two dates of each warning that the deadline should have.
pub fn Model.warnings(self, paper_id: Int, rule: Int) -> List<(Date, Due)> {
  head = @papers.filter(paper => paper.id == paper_id)[0]
  links = @links(head)
  var warnings = List<(Date, Due)>()
  if @status(rule, head, links, @papers) != "open" { return warnings }

  for day, shifts in links[rule].shifts.group_by(shift => shift.day) {
    (some(from), some(to)) = (shifts[0].from, shifts[shifts.size - 1].to) else continue
    if to.ordinary > from.ordinary or to.last > from.last { warnings.push((day, from)) }
  }

  copy warnings.last_items(5)
}

// What the deadline has to name, if another rule's law left it due before that law's day.
pub fn Model.cut_by(self, paper_id: Int, rule: Int) -> List<Text>? {
  head = @papers.filter(paper => paper.id == paper_id)[0]
  links = @links(head)
  ((amended, law), due) = (try links[rule].changer, try links[rule].due)
  if amended == rule or law.reach != :pending or law.from <= max(head.date, due.ordinary) {
    return none
  }

  ["version {law.number} ", " {@rules[amended].code} ", "{law.from}"]
}

fn Model.line(self, rule: Rule, head: Paper, link: Link) -> Line {
  if link.start is none { return Line {} }

  filed = @filed(rule, head)
  var line = Line { version: link.law?.number, due: link.due }
  due = line.due else return line
  line.status = if filed.any(date => date <= due.ordinary) {
    "met"
  } else if filed.any(date => date <= due.last) {
    "met_in_extension"
  } else if filed.is_empty() {
    "open"
  } else {
    "filed_late"
  }

  line
}

// Those of `papers` that end the deadline of the rule at `at`.
fn Model.endings(self, at: Int, head: Paper, links: [Link], papers: [Paper]) -> List<Paper> {
  (some(law), some(due)) = (links[at].law, links[at].due) else return []
  papers
    .filter(paper => paper.case == head.case and not paper.is_void and law.ended_by.has(paper.kind))
    .filter(paper => paper.date > head.date and paper.date <= due.last)
    .filter(paper => paper.answers is none or paper.answers == head.id)
}

// The status with conditions, if only `papers` could end a deadline.
fn Model.status(self, at: Int, head: Paper, links: [Link], papers: [Paper]) -> Text {
  plain = @line(@rules[at], head, links[at]).status
  if plain != "open" and plain != "filed_late" { return plain }
  if not @endings(at, head, links, papers).is_empty() { return "not_needed" }

  before = @status(@rules[at].follows else return plain, head, links, papers)
  is_unmissed = links[at].law?.only_if_missed == true and before.starts_with("met")
  if is_unmissed or before == "not_needed" { "not_needed" } else { plain }
}

// What the reasoning of a deadline that isn't needed has to name, a line for each.
pub fn Model.reasons(self, paper_id: Int, at: Int) -> List<Text> {
  head = @papers.filter(paper => paper.id == paper_id)[0]
  links = @links(head)
  var reasons = List<Text>()
  if @status(at, head, links, @papers) != "not_needed" { return reasons }

  if @rules[at].follows is some(followed) {
    before = @status(followed, head, links, @papers)
    if before == "not_needed"
        or (before.starts_with("met") and links[at].law?.only_if_missed == true) {
      reasons.push("the {@rules[followed].code} deadline")
    }
  }

  endings = @endings(at, head, links, @papers).map(paper => "{paper.date} {paper.kind}").sorted()
  if endings.first() is some(first) { reasons.push("the {first[11..]} of {first[..10]}") }
  reasons
}

// What the reasoning of an open deadline has to say of its case's filings, a line for each.
pub fn Model.remarks(self, paper_id: Int, at: Int) -> List<Text> {
  (head, rule) = (@papers.filter(paper => paper.id == paper_id)[0], @rules[at])
  filings = @papers
    .filter(paper => paper.case == head.case and paper.id != head.id and not paper.is_void)
    .filter(paper => paper.kind == rule.met_by)
    .filter(paper => paper.answers is none or paper.answers == head.id)
    .sorted_by(paper => paper.date)

  var remarks = List<Text>()
  if filings.last() is some(latest) and latest.date >= head.date {
    why = if latest.answers is none { "it was recorded without responds_to" } else { "its meets" }
    remarks.push("{latest.date} doesn't count, because {why}")
  }

  if filings.any(
    paper => paper.answers == head.id
      and paper.date < head.date
      and paper.meets?.has(rule.code) != false
  ) {
    remarks.push("is dated before the {head.kind}")
  }

  if remarks.is_empty() { remarks.push("No {rule.met_by} has been filed.") }
  remarks
}

// `given` has the dates that its version gives it, and `is_by_filings` says whether the filings
// that answer its paper would retire it alone. Returns what it adds to the history.
fn Deadline.revise(edit self, line: Line, given: Due?, is_by_filings: Bool, cause: Str) -> Entry? {
  loses_filings = @is_by_filings and not is_by_filings and line.status == "not_needed"
  @is_by_filings = is_by_filings
  if @revision > 0 and line == @line and not loses_filings { return none }

  moved_earlier = (@latest, line.due) is (some(was), some(due))
    and (due.ordinary < was.ordinary or due.last < was.last)
  stops_applying = @is_outstanding() and line.status == "not_applicable"
  was_retired = @line.status == "not_needed"
  is_retired_unseen =
    line.status == "not_needed" and not (was_retired or is_by_filings or @is_dismissed)
  comes_back = line.is_unmet()
    and not @line.is_unmet()
    and @history.any(entry => entry.line.status != "not_applicable")
  if moved_earlier or stops_applying or is_retired_unseen or loses_filings or comes_back {
    @moved_from = @moved_from else @latest else given
  }

  @latest = line.due else @latest
  @line = line
  @revision += 1
  @is_dismissed = false
  entry = Entry { cause, revision: @revision, line, moved_earlier }
  @history.push(entry)
  entry
}

pub data Tally { revised: Int = 0, moved_earlier: Int = 0 }

// The deadlines stay in the order that they came to be.
pub fn Model.settle(edit self, cause: Str) -> Tally {
  var tally = Tally {}
  for head in copy @papers {
    links = @links(head)
    for at, rule in copy @rules {
      if rule.office != @cases[head.case].office or rule.kind != head.kind { continue }

      place = @deadlines.find_where(known => known.paper_id == head.id and known.rule == at)
        else @deadlines.size
      if place == @deadlines.size {
        @deadlines.push(Deadline { case: head.case, paper_id: head.id, rule: at })
      }

      var line = @line(rule, head, links[at])
      if @status(at, head, links, @papers) == "not_needed" {
        line = Line { status: "not_needed", version: line.version }
      }

      answers = @papers.filter(paper => paper.answers == head.id)
      is_by_filings = @status(at, head, links, answers) == "not_needed"
      entry = @deadlines[place].revise(line, links[at].due, is_by_filings, cause) else continue
      tally.revised += 1
      if entry.moved_earlier { tally.moved_earlier += 1 }
    }
  }

  tally
}

// ## The clerks

// The codes of the rules that a filing of this kind could meet, if it answers that paper.
pub fn Model.could_meet(self, kind: Str, answers: Int?) -> List<Text> {
  head = @papers.first_where(paper => paper.id == answers) else return []
  @rules
    .filter(rule => rule.office == @cases[head.case].office and rule.kind == head.kind)
    .filter(rule => rule.met_by == kind)
    .map(rule => rule.code)
}

pub fn Model.takes(self, kind: Str, answers: Int?, meets: List<Text>?) -> Bool {
  choices = @could_meet(kind, answers)
  codes = meets else return choices.size < 2
  codes.size > 0 and codes.all(code => choices.has(code))
}

// ## The attorneys

fn Deadline.is_outstanding(self) -> Bool { not @is_dismissed and @line.is_unmet() }

pub fn Deadline.is_to_do(self) -> Bool { @moved_from is not none or @is_outstanding() }

pub fn Model.is_live_on(self, deadline: Deadline, day: Date) -> Bool {
  head = @papers.filter(paper => paper.id == deadline.paper_id)[0]
  deadline.moved_from is not none
    or (deadline.line.due is some(due) and due.last >= day)
    or @links(head)[deadline.rule].shifts.any(shift => shift.day > day)
    or day < @cases[deadline.case].opened_on
}

// Tries a filing on that day for this rule alone, and one for every rule that names its kind.
pub fn Model.can_be_met_on(self, deadline: Deadline, day: Date) -> Bool {
  (head, rule) = (@papers.filter(paper => paper.id == deadline.paper_id)[0], @rules[deadline.rule])
  choices: List<List<Text>> = [[rule.code], @could_meet(rule.met_by, head.id)]
  choices.any(meets => {
    var tried = copy self
    tried.papers.push(Paper {
      id: 0,
      case: head.case,
      kind: rule.met_by,
      date: day,
      answers: head.id,
      meets,
    })

    tried.line(rule, head, tried.links(head)[deadline.rule]).status.starts_with("met")
  })
}

// With no dates on show, the attorney still goes by those from before the move.
fn Deadline.acknowledge(edit self) {
  if (@line.due, @latest, @moved_from) is (none, some(hidden), some(known))
      and (hidden.ordinary < known.ordinary or hidden.last < known.last) {
    @latest = Due {
      ordinary: max(hidden.ordinary, known.ordinary),
      last: max(hidden.last, known.last),
    }

    @revision += 1
  }

  @moved_from = none
}

pub table Decision | cause: Str     | refusal: Str {
  acknowledge      | "acknowledged" | "not_flagged"
  dismiss          | "dismissed"    | "not_outstanding"
  restore          | "restored"     | "not_dismissed"
}

// Returns the code of the refusal, if there's one.
pub fn Model.decide(
  edit self,
  at: Int,
  decision: Decision,
  attorney_id: Int,
  revision: Int,
) -> Text? {
  if attorney_id != @cases[@deadlines[at].case].attorney_id { return "not_responsible" }

  edit deadline = @deadlines[at]
  if revision != deadline.revision { return "stale_revision" }

  match decision {
    :acknowledge if deadline.moved_from is not none => deadline.acknowledge()
    :dismiss if deadline.is_outstanding() => deadline.is_dismissed = true
    :restore if deadline.is_dismissed => deadline.is_dismissed = false
    else => return "{decision.refusal}"
  }

  deadline.history.push(Entry {
    cause: decision.cause,
    revision: deadline.revision,
    line: deadline.line,
  })

  none
}
