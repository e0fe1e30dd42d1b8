// Who is calling, and which rows they may change. Everyone in the firm may read the whole docket.
// A statement takes each table from one of these functions, so a write needs the right caller.

import error
import json { Json }
import keys
import sql { Row }
import server/auth
import server/db { Tx }
import server/http { SignedIn }
import server/tables
import server/verbs
import ./api { Added }
import ./calendar { Weekend }

// ## Callers

// The library knows a role by its position here.
pub type Role = attorney | clerk | supervisor
pub Role is Json
pub Role is Row

// The first migration adds this account, which is a supervisor.
const admin_id: Str = "1"

data TokenOwner is Row { id: Int, role: Role }

// The admin's token is a setting. Every other is stored, as its hash.
pub fn sign_in(request: http.SignInRequest, admin_token: keys.Key) -> auth.SignIn<Text> {
  proof = auth.verify_key("ADMIN_TOKEN", request.bearer(), admin_token) catch e {
    return auth.key_unavailable(e)
  }

  if proof is not none {
    return auth.by_proof_lookup(proof, _ => :found(copy admin_id, Int(Role.supervisor)))
  }

  auth.by_hash(request.bearer(), hash => {
    owner = Accounts.whole().find_by_token<TokenOwner>("token_hash", hash) else return :unknown
    :found("{owner.id}", Int(owner.role))
  })
}

fn account_id(caller: SignedIn<Text>) -> Int {
  caller.id.to_int() else panic("sign_in names each caller by their account's id")
}

pub check Supervisor { pub id: Int }

pub Supervisor is verbs.Caller<Text> {
  checks = ["supervisor"]

  fn admit(take by: SignedIn<Text>, _given: (), edit _tx: verbs.NoDatabase) -> Supervisor {
    if by.role != Int(Role.supervisor) { fail error.forbidden("only a supervisor may do that") }
    Supervisor { id: account_id(by) }
  }
}

// A clerk, or a supervisor standing in for one.
pub check Recorder { pub id: Int }

pub Recorder is verbs.Caller<Text> {
  checks = ["not an attorney"]

  fn admit(take by: SignedIn<Text>, _given: (), edit _tx: verbs.NoDatabase) -> Recorder {
    if by.role != Int(Role.clerk) and by.role != Int(Role.supervisor) {
      fail error.forbidden("only a clerk or a supervisor may do that")
    }

    Recorder { id: account_id(by) }
  }
}

// Returns the caller's id if they're an attorney.
pub fn attorney_id(caller: SignedIn<Text>) -> Int? {
  if caller.role == Int(Role.attorney) { account_id(caller) } else { none }
}

pub check Attorney { pub id: Int }

pub Attorney is verbs.Caller<Text> {
  checks = ["attorney"]

  fn admit(take by: SignedIn<Text>, _given: (), edit _tx: verbs.NoDatabase) -> Attorney {
    Attorney { id: attorney_id(by) else fail error.forbidden("only an attorney may do that") }
  }
}

// ## Turns
// The writes that concern one office take turns, so a recalculation never works from rules or
// events that another request is changing. Read what a write depends on only after taking the turn.

pub check Turn { pub office_id: Int }

// Waits for the office's turn, which lasts until the commit. Fails with 404 if there's no such
// office.
pub fn take_turn(edit tx: Tx, office_id: Int) -> Turn {
  Turn { office_id: error.found(tx.find_for_update<Added>(Offices.rows(), office_id)).id }
}

// Waits for the turn of an office whose deadlines have yet to be refreshed after an upgrade, and
// marks it as done. The column's name is from when a refresh only filled in new columns.
pub fn take_turn_to_refresh(edit tx: Tx) -> Turn? {
  office_id = try tx.execute_one<Int>("""
    update {Offices.rows()} set is_filled_in = true
    where id = (
      select unfilled.id from {Offices.rows()} unfilled where not unfilled.is_filled_in
      order by unfilled.id limit 1 for update)
    returning id
    """)
  Turn { office_id }
}

// ## Tables

pub type Writable<T> = sql.Writable<T, sql.Everyone>

pub type Accounts {}

Accounts is tables.Shared {
  name = "account"
  fixed = ["role"]
}

pub fn accounts() -> sql.Rows<Accounts> { Accounts.rows().read_only() }
pub fn editable_accounts(_: Supervisor) -> Writable<Accounts> { Accounts.rows() }

// Fails with 409 for the admin, whose token no change to a row can end.
pub fn token_holder(_: Supervisor, id: Int) -> Writable<Accounts> {
  if "{id}" == admin_id {
    fail error.conflict(
      "that account signs in with ADMIN_TOKEN, so change the setting and restart",
      code: "token_is_a_setting",
    )
  }

  Accounts.rows().where("id = {id}")
}

pub type Offices {}
Offices is tables.Shared { name = "office" }

pub fn offices() -> sql.Rows<Offices> { Offices.rows().read_only() }

pub fn add_office(
  _: Supervisor,
  name: Str,
  weekend: Weekend,
) -> sql.Statement<sql.Returning<Added>> {
  """
    insert into {Offices.rows()} (name, weekend) values ({name}, {weekend}::text[])
    on conflict (name) do nothing returning id
    """
}

pub fn editable_office(_: Supervisor, turn: Turn) -> Writable<Offices> {
  Offices.rows().where("id = {turn.office_id}")
}

pub type EventKinds {}

EventKinds is tables.Shared {
  name = "event_kind"
  fixed = ["office_id", "code", "category"]
}

pub fn event_kinds(office_id: Int) -> sql.Rows<EventKinds> {
  EventKinds.rows().where("office_id = {office_id}").read_only()
}

// A new kind changes no deadline, so it needs no turn.
pub fn editable_event_kinds(_: Supervisor) -> Writable<EventKinds> { EventKinds.rows() }

pub type Closures {}

Closures is tables.Shared {
  name = "closure"
  fixed = ["office_id", "first_day", "last_day"]
}

pub fn closures(office_id: Int) -> sql.Rows<Closures> {
  Closures.rows().where("office_id = {office_id}").read_only()
}

pub fn editable_closures(_: Supervisor, turn: Turn) -> Writable<Closures> {
  Closures.rows().where("office_id = {turn.office_id}")
}

pub type Rules {}

Rules is tables.Shared {
  name = "rule"
  fixed = ["office_id", "code", "event_kind", "follows_id", "anchor", "met_by"]
}

pub fn rules() -> sql.Rows<Rules> { Rules.rows().read_only() }

pub fn editable_rules(_: Supervisor, turn: Turn) -> Writable<Rules> {
  Rules.rows().where("office_id = {turn.office_id}")
}

pub type Versions {}

Versions is tables.Shared {
  name = "rule_version"
  fixed = ["rule_id", "number"]
}

pub fn versions() -> sql.Rows<Versions> { Versions.rows().read_only() }
pub fn editable_versions(_: Supervisor, _turn: Turn) -> Writable<Versions> { Versions.rows() }

pub type Cases {}

Cases is tables.Shared {
  name = "patent_case"
  fixed = ["office_id"]
}

pub fn cases() -> sql.Rows<Cases> { Cases.rows().read_only() }

// A new case has no events yet, so opening one needs no recalculation.
pub fn openable_cases(_: Recorder, turn: Turn) -> Writable<Cases> {
  Cases.rows().where("office_id = {turn.office_id}")
}

pub fn editable_cases(_: Recorder, turn: Turn) -> Writable<Cases> {
  Cases.rows().where("office_id = {turn.office_id}")
}

pub fn reassignable_cases(_: Supervisor, turn: Turn) -> Writable<Cases> {
  Cases.rows().where("office_id = {turn.office_id}")
}

pub type Events {}

Events is tables.Shared {
  name = "event"
  fixed = ["office_id", "case_id", "kind", "responds_to", "meets"]
}

pub fn events() -> sql.Rows<Events> { Events.rows().read_only() }

pub fn editable_events(_: Recorder, turn: Turn) -> Writable<Events> {
  Events.rows().where("office_id = {turn.office_id}")
}

pub type Corrections {}
Corrections is tables.Shared { name = "correction" }

pub fn corrections() -> sql.Rows<Corrections> { Corrections.rows().read_only() }

pub fn editable_corrections(_: Recorder, _turn: Turn) -> Writable<Corrections> {
  Corrections.rows()
}

pub type Deadlines {}

Deadlines is tables.Shared {
  name = "deadline"
  fixed = ["event_id", "rule_id"]
}

pub fn deadlines() -> sql.Rows<Deadlines> { Deadlines.rows().read_only() }
pub fn editable_deadlines(_: Turn) -> Writable<Deadlines> { Deadlines.rows() }

pub type History {}
History is tables.Shared { name = "history" }

pub fn history() -> sql.Rows<History> { History.rows().read_only() }
pub fn editable_history(_: Turn) -> Writable<History> { History.rows() }
