import server/scenarios { anonymous }
import ./scene { add_collector, operator, with_server }

with scenarios

test "only an operator hands out tokens, and a new token ends the last one" {
  with_server(() => {
    ali = add_collector("Ali")
    expect operator().get("/accounts").json_at("items.1")
      == `{"id":2,"name":"Ali","role":"collector"}`
    expect anonymous().get("/accounts").status() == 401
    expect ali.client.post("/accounts/{ali.id}/token", "").status() == 403
    expect operator().post("/accounts/{ali.id}/token", "").status() == 201
    expect ali.client.get("/accounts").status() == 401
  })
}

test "a revoked token stops working" {
  with_server(() => {
    ali = add_collector("Ali")
    expect operator().delete("/accounts/{ali.id}/token").status() == 204
    expect ali.client.get("/accounts").status() == 401
  })
}
