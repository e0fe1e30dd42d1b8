// Supervisors add accounts, and hand out their tokens.
import json { Json }
import sql { Row }
import server/auth
import server/db { Page, Tx }
import server/http { Created, SignedIn }
import server/row
import server/verbs { Verbs }
import ./access { Role, Supervisor }
import ./api { Added, Name, Paging }

pub fn add_routes(edit router: http.Router<Text>) {
  router.read("GET /accounts", list_accounts)
  router.change("POST /accounts", add_account)

  // A token is never stored, so a retry can't be sent the same one. It gets a new one.
  router.change("POST /accounts/:id/token", replace_token, key: :ignored)
  router.change("DELETE /accounts/:id/token", revoke_token)
}

data Account is Json, Row { id: Int, name: Text, role: Role }

fn list_accounts(_: SignedIn<Text>, paging: Paging) -> Page<Account> {
  db.page<Account>(access.accounts(), "id", paging.page())
}

data NewAccount is Json { name: Name, role: Role }

fn add_account(supervisor: Supervisor, edit tx: Tx, new: NewAccount) -> Created<Added> {
  Created(row.required(tx.execute_one<Added>("""
    insert into {access.editable_accounts(supervisor)} (name, role) values ({new.name}, {new.role})
    returning id
    """)))
}

// The account's last token stops working.
fn replace_token(supervisor: Supervisor, edit tx: Tx, id: Int) -> http.Response {
  account = access.token_holder(supervisor, id)
  token = auth.new_token()
  tx.must_change("update {account} set token_hash = {token.hash}")
  http.json_with_token(201, "token", token)
}

fn revoke_token(supervisor: Supervisor, edit tx: Tx, id: Int) {
  account = access.token_holder(supervisor, id)
  tx.must_change("update {account} set token_hash = null")
}
