import server/scenarios
import ./scene { with_server }

with scenarios

test "another operator manages collectors and their own token, and no other operator" {
  with_server(() => {
    sami = scene.add_operator("Sami")
    nour = scene.add_operator("Nour")
    expect sami.post("/accounts", `{"name":"Rima","role":"operator"}`).status() == 403
    for (account, status) in [(1, 403), (3, 403), (4, 404)] {
      expect sami.post("/accounts/{account}/token", "").status() == status
      expect sami.delete("/accounts/{account}/token").status() == status
    }

    expect nour.get("/accounts").int_at("items.size") == 3
    expect sami.post("/accounts", `{"name":"Ali","role":"collector"}`).status() == 201
    expect sami.post("/accounts/4/token", "").status() == 201
    expect sami.delete("/accounts/4/token").status() == 204

    renewal = sami.post("/accounts/2/token", "")
    expect renewal.status() == 201 and sami.get("/accounts").status() == 401
    renewed = scene.with_token("Sami", renewal.text_at("token"))
    expect renewed.delete("/accounts/2/token").status() == 204
    expect renewed.get("/accounts").status() == 401
  })
}
