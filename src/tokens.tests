// How tokens are given, and how they end.
import json
import tasks
import server/scenarios { Reply, TestClient, anonymous, wait }
import server/test_db
import ./access { Role }
import ./scene { add_collector, operator, with_server }

with scenarios

test "only an operator hands out tokens, and a new token ends the last one" {
  with_server(() => {
    ali = add_collector("Ali")
    expect operator().get("/accounts").json_at("items.1")
      == `{"id":2,"name":"Ali","role":"collector"}`
    expect anonymous().get("/accounts").status() == 401
    expect ali.client.post("/accounts/{ali.id}/token", "").status() == 403
    expect operator().post("/accounts/{ali.id}/token", "").status() == 201
    expect ali.client.get("/accounts").status() == 401
  })
}

test "a revoked token stops working" {
  with_server(() => {
    ali = add_collector("Ali")
    expect operator().delete("/accounts/{ali.id}/token").status() == 204
    expect ali.client.get("/accounts").status() == 401
  })
}

test "a dismissed operator keeps no way in through account 1" {
  with_server(() => {
    sami = scene.add_operator("Sami")
    spare = sami.post("/accounts/1/token", "")
    expect operator().delete("/accounts/2/token").status() == 204
    expect sami.get("/accounts").status() == 401
    expect test_db.rows("select id from account where token_hash is not null").is_empty()
    expect spare.status() == 403
  })
}

test "account 1 can't be given a token, or lose ADMIN_TOKEN by a request" {
  with_server(() => {
    for method in ["POST", "DELETE"] {
      reply = operator().call(method, "/accounts/1/token", "")
      expect scene.refusal(reply) == "409 admin_account"
      expect reply.text_at("error")
        == "Account 1 signs in by ADMIN_TOKEN alone. Change that setting instead."
    }

    expect operator().get("/accounts").status() == 200
    scene.expect_refused("admin_has_no_stored_token", "update account set token_hash = sha256('x')")
  })
}

test "while the database is down, a token is neither taken on trust nor called wrong" {
  with_server(() => {
    ali = add_collector("Ali").client
    scenarios.set_peer("sql", :down)
    expect ali.get("/books").status() == 503 and operator().get("/books").status() == 503
    scenarios.set_peer("sql", :ok)
    expect scenarios.becomes_true(1m, () => ali.get("/books").status() == 200)
  })
}

// ## A token that ends during a request

table Ending | method: Str | status: Int {
  revoked    | "DELETE"    | 204
  replaced   | "POST"      | 201
}

// Ends the account's token while the body of a request that has it is still on its way.
fn send_as_token_ends(ending: Ending, account: Int, method: Str, path: Str, body: Str) -> Reply {
  client = scene.with_new_token("leaver", account).with_header("idempotency-key", "last")
  replies = tasks.map_index(2, i => {
    if i == 0 { return client.with_slow_body(500ms).call(method, path, body) }
    wait(100ms)
    operator().call(ending.method, "/accounts/{account}/token", "")
  })

  expect replies[1].status() == ending.status
  replies[0]
}

test "an operator whose token has just been revoked can't give themselves another" {
  with_server(() => {
    sami = scene.add_account("Sami", "operator")
    renewal = send_as_token_ends(:revoked, sami, "POST", "/accounts/{sami}/token", `{ }`)
    expect renewal.status() == 401
  })
}

test "a renewal that races a revocation leaves no token that works" {
  with_server(() => {
    sami = scene.add_operator("Sami")
    path = "/accounts/2/token"
    statuses = simulate(only: [], () => tasks.map_index(2, i => {
      if i == 0 { sami.post(path, "").status() } else { operator().delete(path).status() }
    }))

    expect statuses == [201, 204] or statuses == [401, 204]
    expect test_db.rows("select id from account where token_hash is not null").is_empty()
  })
}

// Sent in this order, each of these works. Account 2 is a collector's, and 3 an operator's.
const every_write: List<(Int, Text, Text, Text)> = [
  (3, "POST", "/accounts", `{"name":"Rima","role":"collector"}`),
  (3, "POST", "/accounts/4/token", `{ }`),
  (3, "DELETE", "/accounts/4/token", `{ }`),
  (3, "PUT", "/rates/2027-03-01", `{"lbp_per_usd":89500}`),
  (3, "PUT", "/tariffs/2027-02", `{"usd_per_amp":2,"usd_per_kwh":0.4}`),
  (3, "POST", "/households", `{"name":"Haddad","address":"Hamra","amps":5,"opening_reading":0}`),
  (3, "PATCH", "/households/1", `{"amps":10}`),
  (3, "POST", "/households/1/bills", `{"month":"2027-02","meter_end":100}`),
  (3, "DELETE", "/households/1/bills/2027-02", `{ }`),
  (3, "POST", "/books", `{"collector_id":2,"first_number":1,"last_number":5}`),
  (3, "DELETE", "/books/1", `{ }`),
  (3, "POST", "/books", `{"collector_id":2,"first_number":1,"last_number":3}`),
  (2, "POST", "/books/2/receipts", `{"number":1,"household_id":1,"paid_on":"2027-03-01","usd":5}`),
  (2, "POST", "/books/2/voids", `{"number":2,"reason":"torn"}`),
  (3, "POST", "/books/2/blanks", `{"first_number":3,"last_number":3}`),
  (3, "POST", "/books/2/close", `{ }`),
  (3, "POST", "/books/2/reopen", `{ }`),
  (3, "POST", "/handovers", `{"collector_id":2,"handed_on":"2027-03-01","usd":5}`),
  (
    3,
    "POST",
    "/exchanges",
    `{"collector_id":2,"exchanged_on":"2027-03-01","gave":"lbp","usd":1,"lbp":89500}`,
  ),
  (3, "POST", "/write-offs", `{"collector_id":2,"reason":"stolen","usd":1}`),
  (3, "POST", "/households/1/bills", `{"month":"2027-02","meter_end":100}`),
  (3, "POST", "/households/1/bills/2027-02/withdrawal", `{"reason":"misread"}`),
  (3, "POST", "/rates/2027-03-01/correction", `{"lbp_per_usd":90000,"reason":"mistyped"}`),
  (3, "POST", "/stubs/1/withdrawal", `{"reason":"mistyped"}`),
  (3, "POST", "/handovers/1/withdrawal", `{"reason":"mistyped"}`),
  (3, "POST", "/exchanges/1/withdrawal", `{"reason":"mistyped"}`),
  (3, "POST", "/write-offs/1/withdrawal", `{"reason":"mistyped"}`),
]

test "no write is saved once its token has ended, and each is with a new one" {
  with_server(() => {
    _ = (scene.add_account("Ali", "collector"), scene.add_account("Sami", "operator"))
    for i, (account, method, path, body) in every_write {
      for ending in Ending.all {
        expect send_as_token_ends(ending, account, method, path, body).status() == 401
      }

      client = scene.with_new_token("stayer", account).with_header("idempotency-key", "{i}")
      expect client.call(method, path, body).status() is 200 | 201 | 204
    }
  })
}

// ## Dismissing an operator
// These follow every token that an operator gets hold of, to see what's left once they're
// dismissed.

// 1 is ADMIN_TOKEN's, 2 the leaver's, 3 another operator's and 4 a collector's. 5 can be added.
type Account = Int where 1 <= it <= 5
type Move = add_account(Role) | take_token(Account) | revoke_token(Account)
type Moves = List<Move> where it.size <= 8

// Tries the move with each token that's held, and keeps any that it gains.
fn play(move: Move, edit held: List<TestClient>) {
  for client in copy held {
    match move {
      :add_account(role) => {
        _ = client.post("/accounts", json.object().put("name", "X").put("role", role.name).finish())
      }
      :take_token(account) => {
        reply = client.post("/accounts/{account}/token", "")
        if reply.status() == 201 { held.push(scene.with_token("Sami", reply.text_at("token"))) }
      }
      :revoke_token(account) => _ = client.delete("/accounts/{account}/token")
    }
  }
}

fn expect_no_way_in(moves: [Move]) {
  with_server(() => {
    var held: List<TestClient> = [scene.add_operator("Sami")]
    nour = scene.add_operator("Nour")
    _ = scene.add_collector("Ali")
    for move in moves { play(move, edit held) }

    expect operator().delete("/accounts/2/token").status() == 204
    for client in held { expect client.get("/withdrawals").status() is 401 | 403 }
    expect nour.get("/withdrawals").status() == 200

    // Once the collectors' tokens are renewed, nothing at all is left.
    for account in 4..=operator().get("/accounts").int_at("items.size") {
      _ = scene.with_new_token("collector", account)
    }

    for client in held { expect client.get("/households").status() == 401 }
  })
}

test "whatever an operator did, revoking their token ends their access as one" (moves: Moves) {
  set_time_limit(2m)
  expect_no_way_in(moves)
}

test "no account's token outlasts their dismissal as an operator's, even one that they added" {
  expect_no_way_in([:add_account(each(Role.all)), :take_token(each(1..=5))])
}
