// Who is calling, and which rows they may change. Everyone in the firm may read the whole docket.
// A statement takes each table from one of these functions, so a write needs the right caller.

import error
import json { Json }
import keys
import sql { Row }
import server/auth
import server/http { SignedIn }
import server/tables
import server/verbs

// ## Callers

// The library knows a role by its position here.
pub type Role = attorney | clerk | supervisor
pub Role is Json
pub Role is Row

// The first migration adds this account, which is a supervisor.
const admin_id: Str = "1"

data TokenOwner is Row { id: Int, role: Role }

// The admin's token is a setting. Every other is stored, as its hash.
pub fn sign_in(request: http.SignInRequest, admin_token: keys.Key) -> auth.SignIn<Text> {
  proof = auth.verify_key("ADMIN_TOKEN", request.bearer(), admin_token) catch e {
    return auth.key_unavailable(e)
  }

  if proof is not none {
    return auth.by_proof_lookup(proof, _ => :found(copy admin_id, Int(Role.supervisor)))
  }

  auth.by_hash(request.bearer(), hash => {
    owner = Accounts.whole().find_by_token<TokenOwner>("token_hash", hash) else return :unknown
    :found("{owner.id}", Int(owner.role))
  })
}

fn account_id(caller: SignedIn<Text>) -> Int {
  caller.id.to_int() else panic("sign_in names each caller by their account's id")
}

pub check Supervisor { pub id: Int }

pub Supervisor is verbs.Caller<Text> {
  checks = ["supervisor"]

  fn admit(take by: SignedIn<Text>, _given: (), edit _tx: verbs.NoDatabase) -> Supervisor {
    if by.role != Int(Role.supervisor) { fail error.forbidden("only a supervisor may do that") }
    Supervisor { id: account_id(by) }
  }
}

// ## Tables

pub type Writable<T> = sql.Writable<T, sql.Everyone>

pub type Accounts {}

Accounts is tables.Shared {
  name = "account"
  fixed = ["role"]
}

pub fn accounts() -> sql.Rows<Accounts> { Accounts.rows().read_only() }
pub fn editable_accounts(_: Supervisor) -> Writable<Accounts> { Accounts.rows() }
