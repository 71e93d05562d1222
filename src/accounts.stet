// Operators add accounts, and hand out their tokens.
import error
import json { Json }
import sql { Row }
import server/auth
import server/db { Page, Tx }
import server/http { Created }
import server/row
import server/row_ids { Id }
import server/verbs { Verbs }
import ./access { Accounts, Bearer, Operator, Role }
import ./inputs { Name, Paging }

pub fn add_routes(edit router: http.Router<Bearer>) {
  router.read("GET /accounts", list_accounts)
  router.change("POST /accounts", add_account)

  // A token is never stored, so a retry can't be sent the same one. It gets a new one.
  router.change("POST /accounts/:id/token", replace_token, key: :ignored)
  router.change("DELETE /accounts/:id/token", revoke_token)
}

data Account is Json, Row { id: Id<Accounts>, name: Text, role: Role }

fn list_accounts(operator: Operator, paging: Paging) -> Page<Account> {
  db.page<Account>(access.all_accounts(operator), "id", paging.page())
}

data NewAccount is Json { name: Name, role: Role }

fn add_account(operator: Operator, edit tx: Tx, new: NewAccount) -> Created<Account> {
  accounts = access.new_accounts(operator, new.role)
  Created(row.required(tx.execute_one<Account>("""
    insert into {accounts} (name, role) values ({new.name}, {new.role}) returning *
    """)))
}

// The account's last token stops working.
fn replace_token(operator: Operator, edit tx: Tx, id: Id<Accounts>) -> http.Response {
  owner = access.token_owner(operator, edit tx, id)
  token = auth.new_token()
  tx.must_change("update {owner} set token_hash = {token.hash} where id = {id}")
  http.json_with_token(201, "token", token)
}

// The account stays, since a collector who has left may still owe cash or stubs.
fn revoke_token(operator: Operator, edit tx: Tx, id: Id<Accounts>) {
  owner = access.token_owner(operator, edit tx, id)
  tx.must_change("update {owner} set token_hash = null where id = {id}")
}

// Fails with 404 unless the account is a collector's.
pub fn check_collector(operator: Operator, edit tx: Tx, id: Id<Accounts>) {
  if tx.find<Account>(access.all_accounts(operator), id)?.role != :collector {
    fail error.not_found("There's no such collector.")
  }
}
