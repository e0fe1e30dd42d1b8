// Clerks record a case's notices and filings, and correct them. Every correction stays on record.
import error
import json { Json }
import sql { Row }
import time { Date }
import server/db { Page, Tx }
import server/http { Created, SignedIn }
import server/row
import server/verbs { Verbs }
import ./access { Recorder, Turn }
import ./api { Code, Paging, Remark }
import ./calendar { EnteredDate }
import ./cases
import ./history { Change }
import ./offices { Category }
import ./recalculation { Recalculated }

pub fn add_routes(edit router: http.Router<Text>) {
  router.query("GET /cases/:case_id/events", list_events)
  router.query("GET /events/:id/corrections", list_corrections)
  router.with(api.one_event, group => {
    group.change("POST /cases/:case_id/events", record)
    group.change("POST /events/:id/corrections", correct_date)
    group.change("POST /events/:id/void", void)
  })
}

// ## Events

data Event {
  id: Int,
  office_id: Int,
  case_id: Int,
  kind: Text,
  date: Date,
  responds_to: Int?,
  meets: List<Text>?,
  note: Text?,
  is_void: Bool,
  recorded_by: Int,
  recorded_at: Moment,
}

Event is Row
Event is Json { writes_null = true }

fn find(edit tx: Tx, id: Int) -> Event { error.found(tx.find<Event>(access.events(), id)) }

fn list_events(_: SignedIn<Text>, edit tx: Tx, case_id: Int, paging: Paging) -> Page<Event> {
  events = access.events().where("case_id = {cases.find(edit tx, case_id).id}")
  tx.page<Event>(events, "id", paging.page())
}

// A filing that hasn't been made yet would take its deadline off the worklist. The easternmost time
// zone is 14 hours ahead of UTC. A notice may be postdated.
fn check_date(category: Category, date: Date) {
  if category is :filing and date > time.date(Clock.now() + 14h) {
    fail api.bad_field("date", "is in the future, and a filing is recorded only once it's made")
  }
}

data NewEvent is Json {
  kind: Code,
  date: EnteredDate,
  responds_to: Int? = none,
  meets: List<Text>? = none,
  note: Remark? = none,
}

fn check_response(edit tx: Tx, case_id: Int, category: Category, new: NewEvent) {
  responds_to = new.responds_to else {
    if new.meets is none { return }
    fail api.bad_field("meets", "is only for a filing that has responds_to")
  }

  if category is :notice { fail api.bad_field("responds_to", "is only for a filing") }
  answered = tx.find<Event>(
    access.events().where("case_id = {case_id} and not is_void"),
    responds_to,
  ) else fail api.bad_field("responds_to", "isn't an event of this case, or is void")
  check_meets(new.meets, tx.all<Text>("""
    select code from {access.rules()}
    where office_id = {answered.office_id} and event_kind = {answered.kind} and met_by = {new.kind}
    order by id
    """))
}

// `choices` has the codes of the rules that the filing could meet, whether or not they apply.
fn check_meets(meets: List<Text>?, choices: [Text]) {
  claim succeeds == match meets {
    some(codes) => codes.size > 0 and every code in codes { choices.has(code) }
    none => choices.size <= 1
  }

  codes = meets else {
    if choices.size <= 1 { return }

    // Each code is a plain word, since it was entered as a Code.
    var reason: LogLine = "has to say which of these rules the filing meets: {choices[0]}"
    for code in choices[1..] { reason.add(", {code}") }
    fail api.bad_field("meets", error.any_text(reason))
  }

  if codes.is_empty() { fail api.bad_field("meets", "can't be empty") }
  if not codes.all(code => choices.has(code)) {
    fail api.bad_field("meets", "may only name rules of that event's chain that this kind meets")
  }
}

fn record(recorder: Recorder, edit tx: Tx, case_id: Int, new: NewEvent) -> Created<Recalculated> {
  office_id = cases.find(edit tx, case_id).office_id
  category = offices.category_of(edit tx, office_id, new.kind)
    else fail api.bad_field("kind", "isn't one of the office's kinds of event")
  check_date(category, new.date)

  turn = access.take_turn(edit tx, office_id)
  check_response(edit tx, case_id, category, new)
  id = row.required(tx.execute_one<Int>("""
    insert into {access.editable_events(recorder, turn)}
      (office_id, case_id, kind, date, responds_to, meets, note, recorded_by)
    values ({office_id}, {case_id}, {new.kind}, {new.date}, {new.responds_to},
      nullif({new.meets else []}::text[], array[]::text[]), {new.note}, {recorder.id})
    returning id
    """))
  change = Change { cause: :event_recorded, subject_id: id, made_by: recorder.id }
  Created(recalculation.run(edit tx, turn, change, :event(id)))
}

// ## Corrections

// One with no new date made its event void.
data Correction {
  id: Int,
  old_date: Date,
  new_date: Date?,
  reason: Text,
  made_by: Int,
  made_at: Moment,
}

Correction is Row
Correction is Json { writes_null = true }

fn list_corrections(_: SignedIn<Text>, edit tx: Tx, id: Int, paging: Paging) -> Page<Correction> {
  corrections = access.corrections().where("event_id = {find(edit tx, id).id}")
  tx.page<Correction>(corrections, "id", paging.page())
}

fn amend(edit tx: Tx, recorder: Recorder, turn: Turn, id: Int, new_date: Date?, reason: Str) {
  event = find(edit tx, id)
  if event.is_void { fail error.conflict("the event is void", code: "event_void") }

  amended = Event { ..copy event, date: new_date else event.date, is_void: new_date is none }
  tx.save(access.editable_events(recorder, turn), event, amended)
  tx.execute("""
    insert into {access.editable_corrections(recorder, turn)}
      (event_id, old_date, new_date, reason, made_by)
    values ({id}, {event.date}, {new_date}, {reason}, {recorder.id})
    """)
}

data NewDate is Json { date: EnteredDate, reason: Remark }

fn correct_date(recorder: Recorder, edit tx: Tx, id: Int, new: NewDate) -> Recalculated {
  Event { office_id, kind, .. } = find(edit tx, id)
  category = offices.category_of(edit tx, office_id, kind) else panic("an event's kind is declared")
  check_date(category, new.date)

  turn = access.take_turn(edit tx, office_id)
  amend(edit tx, recorder, turn, id, new.date, new.reason)
  change = Change { cause: :event_corrected, subject_id: id, made_by: recorder.id }
  recalculation.run(edit tx, turn, change, :event(id))
}

data Voiding is Json { reason: Remark }

fn void(recorder: Recorder, edit tx: Tx, id: Int, voiding: Voiding) -> Recalculated {
  office_id = find(edit tx, id).office_id
  turn = access.take_turn(edit tx, office_id)
  amend(edit tx, recorder, turn, id, none, voiding.reason)
  change = Change { cause: :event_voided, subject_id: id, made_by: recorder.id }
  recalculation.run(edit tx, turn, change, :event(id))
}
