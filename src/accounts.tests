import tasks
import server/scenarios { Reply, anonymous, wait }
import ./scene { add_collector, operator, with_server }

with scenarios

test "only an operator hands out tokens, and a new token ends the last one" {
  with_server(() => {
    ali = add_collector("Ali")
    expect operator().get("/accounts").json_at("items.1")
      == `{"id":2,"name":"Ali","role":"collector"}`
    expect anonymous().get("/accounts").status() == 401
    expect ali.client.post("/accounts/{ali.id}/token", "").status() == 403
    expect operator().post("/accounts/{ali.id}/token", "").status() == 201
    expect ali.client.get("/accounts").status() == 401
  })
}

test "a revoked token stops working" {
  with_server(() => {
    ali = add_collector("Ali")
    expect operator().delete("/accounts/{ali.id}/token").status() == 204
    expect ali.client.get("/accounts").status() == 401
  })
}

// Revokes the account's token while the body of a request that has it is still on its way.
fn send_across_revocation(account: Int, method: Str, path: Str, body: Str) -> Reply {
  slow = scene.with_new_token("leaver", account)
    .with_header("idempotency-key", "last")
    .with_slow_body(500ms)
  replies = tasks.map_index(2, i => {
    if i == 0 { return slow.call(method, path, body) }
    wait(100ms)
    operator().delete("/accounts/{account}/token")
  })

  expect replies[1].status() == 204
  replies[0]
}

test "an operator whose token has just been revoked can't give themselves another" {
  with_server(() => {
    sami = scene.add_account("Sami", "operator")
    expect send_across_revocation(sami, "POST", "/accounts/{sami}/token", `{ }`).status() == 401
  })
}
