// Clerks open cases, and supervisors hand them from one attorney to another.
import error
import json { Json }
import sql { Row }
import time { Date }
import server/db { Page, Tx }
import server/http { Created, SignedIn }
import server/verbs { Verbs }
import ./access { Recorder, Role, Supervisor }
import ./api { Added, Name, Paging }
import ./calendar { EnteredDate }
import ./history { Change }
import ./recalculation { Recalculated }

pub fn add_routes(edit router: http.Router<Text>) {
  router.read("GET /cases", list_cases)
  router.query("GET /cases/:id", show_case)
  router.change("POST /cases", open_case)
  router.change("PUT /cases/:id/attorney", reassign)
  router.with(api.many_chains, group => group.change("PUT /cases/:id/opened-on", correct_opening))
}

pub data Case is Json, Row {
  id: Int,
  office_id: Int,
  reference: Text,
  title: Text,
  opened_on: Date,
  attorney_id: Int,
}

pub fn find(edit tx: Tx, id: Int) -> Case { error.found(tx.find<Case>(access.cases(), id)) }

data Filter is http.Query { reference: Name? = none, attorney_id: Int? = none }

fn list_cases(_: SignedIn<Text>, filter: Filter, paging: Paging) -> Page<Case> {
  var rows = access.cases()
  if filter.reference is some(reference) { rows = rows.where("reference = {reference}") }
  if filter.attorney_id is some(id) { rows = rows.where("attorney_id = {id}") }
  db.page<Case>(rows, "id", paging.page())
}

fn show_case(_: SignedIn<Text>, edit tx: Tx, id: Int) -> Case { find(edit tx, id) }

pub fn check_is_attorney(edit tx: Tx, id: Int) {
  if tx.one<Role>("select role from {access.accounts()} where id = {id}") != :attorney {
    fail api.bad_field("attorney_id", "isn't an attorney's account")
  }
}

data NewCase is Json {
  office_id: Int,
  reference: Name,
  title: Name,
  opened_on: EnteredDate,
  attorney_id: Int,
}

fn open_case(recorder: Recorder, edit tx: Tx, new: NewCase) -> Created<Added> {
  if tx.find<Added>(access.offices(), new.office_id) is none {
    fail api.bad_field("office_id", "isn't an office")
  }

  check_is_attorney(edit tx, new.attorney_id)
  cases = access.openable_cases(recorder, access.take_turn(edit tx, new.office_id))
  Created(
    tx.execute_one<Added>("""
      insert into {cases} (office_id, reference, title, opened_on, attorney_id)
      values ({new.office_id}, {new.reference}, {new.title}, {new.opened_on}, {new.attorney_id})
      on conflict (reference) do nothing returning id
      """)
      else fail error.conflict("a case has that reference", code: "reference_taken")
  )
}

data NewAttorney is Json { attorney_id: Int }

// The case's flags stay up, and are then the new attorney's to acknowledge.
fn reassign(supervisor: Supervisor, edit tx: Tx, id: Int, new: NewAttorney) {
  office_id = find(edit tx, id).office_id
  check_is_attorney(edit tx, new.attorney_id)
  cases = access.reassignable_cases(supervisor, access.take_turn(edit tx, office_id))
  tx.must_change("update {cases} set attorney_id = {new.attorney_id} where id = {id}")
}

data NewOpening is Json { opened_on: EnteredDate }

fn correct_opening(recorder: Recorder, edit tx: Tx, id: Int, new: NewOpening) -> Recalculated {
  office_id = find(edit tx, id).office_id
  turn = access.take_turn(edit tx, office_id)
  cases = access.editable_cases(recorder, turn)
  tx.must_change("update {cases} set opened_on = {new.opened_on} where id = {id}")
  change = Change { cause: :opening_corrected, subject_id: id, made_by: recorder.id }
  recalculation.run(edit tx, turn, change, :case(id))
}
