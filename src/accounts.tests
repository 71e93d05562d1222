import tasks
import server/scenarios { Reply, anonymous, wait }
import server/test_db
import ./scene { add_collector, operator, with_server }

with scenarios

test "only an operator hands out tokens, and a new token ends the last one" {
  with_server(() => {
    ali = add_collector("Ali")
    expect operator().get("/accounts").json_at("items.1")
      == `{"id":2,"name":"Ali","role":"collector"}`
    expect anonymous().get("/accounts").status() == 401
    expect ali.client.post("/accounts/{ali.id}/token", "").status() == 403
    expect operator().post("/accounts/{ali.id}/token", "").status() == 201
    expect ali.client.get("/accounts").status() == 401
  })
}

test "a revoked token stops working" {
  with_server(() => {
    ali = add_collector("Ali")
    expect operator().delete("/accounts/{ali.id}/token").status() == 204
    expect ali.client.get("/accounts").status() == 401
  })
}

test "a dismissed operator keeps no way in through account 1" {
  with_server(() => {
    sami = scene.add_operator("Sami")
    spare = sami.post("/accounts/1/token", "")
    expect operator().delete("/accounts/2/token").status() == 204
    expect sami.get("/accounts").status() == 401
    expect test_db.rows("select id from account where token_hash is not null").is_empty()
    expect spare.status() == 403
  })
}

test "another operator manages collectors and their own token, and no other operator" {
  with_server(() => {
    sami = scene.add_operator("Sami")
    nour = scene.add_operator("Nour")
    expect sami.post("/accounts", `{"name":"Rima","role":"operator"}`).status() == 403
    for (account, status) in [(1, 403), (3, 403), (4, 404)] {
      expect sami.post("/accounts/{account}/token", "").status() == status
      expect sami.delete("/accounts/{account}/token").status() == status
    }

    expect nour.get("/accounts").int_at("items.size") == 3
    expect sami.post("/accounts", `{"name":"Ali","role":"collector"}`).status() == 201
    expect sami.post("/accounts/4/token", "").status() == 201
    expect sami.delete("/accounts/4/token").status() == 204

    renewal = sami.post("/accounts/2/token", "")
    expect renewal.status() == 201 and sami.get("/accounts").status() == 401
    renewed = scene.with_token("Sami", renewal.text_at("token"))
    expect renewed.delete("/accounts/2/token").status() == 204
    expect renewed.get("/accounts").status() == 401
  })
}

test "account 1 can't be given a token, or lose ADMIN_TOKEN by a request" {
  with_server(() => {
    for method in ["POST", "DELETE"] {
      reply = operator().call(method, "/accounts/1/token", "")
      expect scene.refusal(reply) == "409 admin_account"
      expect reply.text_at("error")
        == "Account 1 signs in by ADMIN_TOKEN alone. Change that setting instead."
    }

    expect operator().get("/accounts").status() == 200
    scene.expect_refused("admin_has_no_stored_token", "update account set token_hash = sha256('x')")
  })
}

table Ending | method: Str | status: Int {
  revoked    | "DELETE"    | 204
  replaced   | "POST"      | 201
}

// Ends the account's token while the body of a request that has it is still on its way.
fn send_as_token_ends(ending: Ending, account: Int, method: Str, path: Str, body: Str) -> Reply {
  client = scene.with_new_token("leaver", account).with_header("idempotency-key", "last")
  replies = tasks.map_index(2, i => {
    if i == 0 { return client.with_slow_body(500ms).call(method, path, body) }
    wait(100ms)
    operator().call(ending.method, "/accounts/{account}/token", "")
  })

  expect replies[1].status() == ending.status
  replies[0]
}

test "an operator whose token has just been revoked can't give themselves another" {
  with_server(() => {
    sami = scene.add_account("Sami", "operator")
    renewal = send_as_token_ends(:revoked, sami, "POST", "/accounts/{sami}/token", `{ }`)
    expect renewal.status() == 401
  })
}

test "a renewal that races a revocation leaves no token that works" {
  with_server(() => {
    sami = scene.add_operator("Sami")
    path = "/accounts/2/token"
    statuses = simulate(only: [], () => tasks.map_index(2, i => {
      if i == 0 { sami.post(path, "").status() } else { operator().delete(path).status() }
    }))

    expect statuses == [201, 204] or statuses == [401, 204]
    expect test_db.rows("select id from account where token_hash is not null").is_empty()
  })
}

// Sent in this order, each of these works. Account 2 is a collector's, and 3 an operator's.
const every_write: List<(Int, Text, Text, Text)> = [
  (3, "POST", "/accounts", `{"name":"Rima","role":"collector"}`),
  (3, "POST", "/accounts/4/token", `{ }`),
  (3, "DELETE", "/accounts/4/token", `{ }`),
  (3, "PUT", "/rates/2027-03-01", `{"lbp_per_usd":89500}`),
  (3, "PUT", "/tariffs/2027-02", `{"usd_per_amp":2,"usd_per_kwh":0.4}`),
  (3, "POST", "/households", `{"name":"Haddad","address":"Hamra","amps":5,"opening_reading":0}`),
  (3, "PATCH", "/households/1", `{"amps":10}`),
  (3, "POST", "/households/1/bills", `{"month":"2027-02","meter_end":100}`),
  (3, "DELETE", "/households/1/bills/2027-02", `{ }`),
  (3, "POST", "/books", `{"collector_id":2,"first_number":1,"last_number":5}`),
  (3, "DELETE", "/books/1", `{ }`),
  (3, "POST", "/books", `{"collector_id":2,"first_number":1,"last_number":3}`),
  (2, "POST", "/books/2/receipts", `{"number":1,"household_id":1,"paid_on":"2027-03-01","usd":5}`),
  (2, "POST", "/books/2/voids", `{"number":2,"reason":"torn"}`),
  (3, "POST", "/books/2/blanks", `{"first_number":3,"last_number":3}`),
  (3, "POST", "/books/2/close", `{ }`),
  (3, "POST", "/books/2/reopen", `{ }`),
  (3, "POST", "/handovers", `{"collector_id":2,"handed_on":"2027-03-01","usd":5}`),
  (
    3,
    "POST",
    "/exchanges",
    `{"collector_id":2,"exchanged_on":"2027-03-01","gave":"lbp","usd":1,"lbp":89500}`,
  ),
  (3, "POST", "/write-offs", `{"collector_id":2,"reason":"stolen","usd":1}`),
  (3, "POST", "/households/1/bills", `{"month":"2027-02","meter_end":100}`),
  (3, "POST", "/households/1/bills/2027-02/withdrawal", `{"reason":"misread"}`),
  (3, "POST", "/rates/2027-03-01/correction", `{"lbp_per_usd":90000,"reason":"mistyped"}`),
  (3, "POST", "/stubs/1/withdrawal", `{"reason":"mistyped"}`),
  (3, "POST", "/handovers/1/withdrawal", `{"reason":"mistyped"}`),
  (3, "POST", "/exchanges/1/withdrawal", `{"reason":"mistyped"}`),
  (3, "POST", "/write-offs/1/withdrawal", `{"reason":"mistyped"}`),
]

test "no write is saved once its token has ended, and each is with a new one" {
  with_server(() => {
    _ = (scene.add_account("Ali", "collector"), scene.add_account("Sami", "operator"))
    for i, (account, method, path, body) in every_write {
      for ending in Ending.all {
        expect send_as_token_ends(ending, account, method, path, body).status() == 401
      }

      client = scene.with_new_token("stayer", account).with_header("idempotency-key", "{i}")
      expect client.call(method, path, body).status() is 200 | 201 | 204
    }
  })
}

test "while the database is down, a token is neither taken on trust nor called wrong" {
  with_server(() => {
    ali = add_collector("Ali").client
    scenarios.set_peer("sql", :down)
    expect ali.get("/books").status() == 503 and operator().get("/books").status() == 503
    scenarios.set_peer("sql", :ok)
    expect scenarios.becomes_true(1m, () => ali.get("/books").status() == 200)
  })
}
