// Supervisors enter the patent offices, the days when they're closed, and their kinds of event.
import error
import json { Json }
import sql { Row }
import time { Date }
import server/db { Page, Tx }
import server/http { Created, SignedIn }
import server/row
import server/verbs { Verbs }
import ./access { Supervisor }
import ./api { Added, Code, Name, Paging }
import ./calendar { EnteredDate, Weekday, Weekend }
import ./history { Change }
import ./recalculation { Recalculated }

pub fn add_routes(edit router: http.Router<Text>) {
  router.read("GET /offices", list_offices)
  router.change("POST /offices", add_office)
  router.query("GET /offices/:office_id/event-kinds", list_event_kinds)
  router.change("POST /offices/:office_id/event-kinds", add_event_kind)
  router.query("GET /offices/:office_id/closures", list_closures)
  router.with(api.many_chains, group => {
    group.change("PUT /offices/:office_id/weekend", set_weekend)
    group.change("POST /offices/:office_id/closures", add_closure)
    group.change("DELETE /offices/:office_id/closures/:id", withdraw_closure)
  })
}

// ## Offices

data Office is Json, Row { id: Int, name: Text, weekend: List<Weekday> }

// Fails with 404 if there's no such office.
pub fn check_exists(edit tx: Tx, office_id: Int) {
  _ = error.found(tx.find<Added>(access.offices(), office_id))
}

fn list_offices(_: SignedIn<Text>, paging: Paging) -> Page<Office> {
  db.page<Office>(access.offices(), "id", paging.page())
}

data NewOffice is Json { name: Name, weekend: Weekend }

fn add_office(supervisor: Supervisor, edit tx: Tx, new: NewOffice) -> Created<Added> {
  Created(
    tx.execute_one<Added>(access.add_office(supervisor, new.name, new.weekend))
      else fail error.conflict("an office has that name", code: "name_taken")
  )
}

data NewWeekend is Json { weekend: Weekend }

fn set_weekend(
  supervisor: Supervisor,
  edit tx: Tx,
  office_id: Int,
  new: NewWeekend,
) -> Recalculated {
  turn = access.take_turn(edit tx, office_id)
  office = access.editable_office(supervisor, turn)
  tx.must_change("update {office} set weekend = {new.weekend}::text[] where id = {office_id}")
  change = Change { cause: :weekend_changed, subject_id: office_id, made_by: supervisor.id }
  recalculation.run(edit tx, turn, change, :office)
}

// ## Kinds of event
// They're declared, so that a misspelled notice is refused and doesn't just set off nothing.

pub type Category = notice | filing
pub Category is Json
pub Category is Row

data EventKind is Json, Row { id: Int, code: Text, category: Category }

pub fn category_of(edit tx: Tx, office_id: Int, code: Str) -> Category? {
  tx.one<Category>("select category from {access.event_kinds(office_id)} where code = {code}")
}

fn list_event_kinds(
  _: SignedIn<Text>,
  edit tx: Tx,
  office_id: Int,
  paging: Paging,
) -> Page<EventKind> {
  check_exists(edit tx, office_id)
  tx.page<EventKind>(access.event_kinds(office_id), "id", paging.page())
}

data NewEventKind is Json { code: Code, category: Category }

fn add_event_kind(
  supervisor: Supervisor,
  edit tx: Tx,
  office_id: Int,
  new: NewEventKind,
) -> Created<Added> {
  check_exists(edit tx, office_id)
  Created(
    tx.execute_one<Added>("""
      insert into {access.editable_event_kinds(supervisor)} (office_id, code, category)
      values ({office_id}, {new.code}, {new.category})
      on conflict (office_id, code) do nothing returning id
      """)
      else fail error.conflict("the office has a kind of event with that code", code: "code_taken")
  )
}

// ## Closures

// Every recalculation loads all of an office's closures.
const max_closures = 5_000

data Closure is Json, Row {
  id: Int,
  first_day: Date,
  last_day: Date,
  reason: Text,
  is_withdrawn: Bool,
}

fn list_closures(_: SignedIn<Text>, edit tx: Tx, office_id: Int, paging: Paging) -> Page<Closure> {
  check_exists(edit tx, office_id)
  tx.page<Closure>(access.closures(office_id), "first_day, id", paging.page())
}

data NewClosure is Json { first_day: EnteredDate, last_day: EnteredDate, reason: Name }
  where first_day <= last_day, "last_day can't be before first_day"

fn add_closure(
  supervisor: Supervisor,
  edit tx: Tx,
  office_id: Int,
  new: NewClosure,
) -> Created<Recalculated> {
  turn = access.take_turn(edit tx, office_id)
  closures = access.editable_closures(supervisor, turn)
  count = row.required(tx.one<Int>("select count(*) from {closures} where not is_withdrawn"))
  if count >= max_closures {
    fail error.conflict("an office may have {max_closures} closures", code: "quota")
  }

  id = row.required(tx.execute_one<Int>("""
    insert into {closures} (office_id, first_day, last_day, reason)
    values ({office_id}, {new.first_day}, {new.last_day}, {new.reason}) returning id
    """))
  change = Change { cause: :closure_added, subject_id: id, made_by: supervisor.id }
  Created(recalculation.run(edit tx, turn, change, :office))
}

fn withdraw_closure(supervisor: Supervisor, edit tx: Tx, office_id: Int, id: Int) -> Recalculated {
  turn = access.take_turn(edit tx, office_id)
  closures = access.editable_closures(supervisor, turn)
  tx.must_change("update {closures} set is_withdrawn = true where id = {id} and not is_withdrawn")
  change = Change { cause: :closure_withdrawn, subject_id: id, made_by: supervisor.id }
  recalculation.run(edit tx, turn, change, :office)
}
