// The coordinator adds accounts, and hands out their tokens. A workshop is an account.
import json { Json }
import sql { Row }
import server/auth
import server/db { Page, Tx }
import server/http { Created }
import server/row
import server/verbs { Verbs }
import ./access { Bearer, Coordinator, Inspector, Role }
import ./inputs { Name, Paging }

pub fn add_routes(edit router: http.Router<Bearer>) {
  router.read("GET /accounts", list_accounts)
  router.change("POST /accounts", add_account)

  // A token is never stored, so a retry can't be sent the same one. It gets a new one.
  router.change("POST /accounts/:id/token", replace_token, key: :ignored)
}

data Listed is Json, Row { id: Int, name: Text, role: Role }

fn list_accounts(inspector: Inspector, paging: Paging) -> Page<Listed> {
  db.page<Listed>(access.readable_accounts(inspector), "id", paging.page())
}

data NewAccount is Json { name: Name, role: Role }
data Added is Json, Row { id: Int }

fn add_account(coordinator: Coordinator, edit tx: Tx, new: NewAccount) -> Created<Added> {
  Created(row.required(tx.execute_one<Added>("""
    insert into {access.writable_accounts(coordinator)} (name, role) values ({new.name}, {new.role})
    returning *
    """)))
}

// The last token that this made for the account stops working. ADMIN_TOKEN is a setting, and
// doesn't.
fn replace_token(coordinator: Coordinator, edit tx: Tx, id: Int, body: http.Body) -> http.Response {
  inputs.check_empty(body)
  token = auth.new_token()
  tx.must_change(
    "update {access.writable_accounts(coordinator)} set token_hash = {token.hash} where id = {id}"
  )
  http.json_with_token(201, "token", token)
}
