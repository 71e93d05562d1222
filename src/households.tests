import tasks
import server/scenarios
import ./scene { add_collector, bill, operator, refusal, unpaid, with_server }

with scenarios

test "the operator changes a household, and a collector can only read it" {
  with_server(() => {
    (ali, id) = (add_collector("Ali").client, scene.add_household("Haddad"))
    expect ali.patch("/households/{id}", `{"amps":1}`).status() == 403
    expect operator().patch("/households/{id}", `{"amps":-1}`).status() == 400
    expect operator().patch("/households/{id}", `{"amps":10}`).status() == 200
    expect ali.get("/households/{id}").body
      == `{"id":1,"name":"Haddad","address":"Hamra","amps":10,"opening_reading":1000}`
  })
}

test "a household is found by part of its name or address" {
  with_server(() => {
    for name in ["Haddad", "أبو خليل"] { _ = scene.add_household(name) }
    for (words, count) in [("hadd", 1), ("خليل", 1), ("hamra", 2), ("%", 0)] {
      found = operator().get("/households?search={words.percent_encode()}")
      expect found.int_at("items.size") == count
    }
  })
}

test "an opening reading is mended only once the household's bill is gone" {
  with_server(() => {
    _ = scene.add_household("Haddad")
    path = "/households/1"
    expect operator().patch(path, `{"opening_reading":100}`).status() == 200
    expect bill(1, "2026-10", 1100).status() == 201 and unpaid(1) == "10.00 400.00"

    before = operator().get(path)
    refused = operator().patch(path, `{"opening_reading":1000,"amps":10}`)
    expect refusal(refused) == "409 already_billed" and operator().get(path).body == before.body
    expect refused.text_at("error").contains("delete or withdraw its bills first")
    expect operator().patch(path, `{"opening_reading":100,"name":"Khoury"}`).text_at("name")
      == "Khoury"

    expect operator().delete("{path}/bills/2026-10").status() == 204
    expect operator().patch(path, `{"opening_reading":1000}`).status() == 200
    expect bill(1, "2026-10", 1100).status() == 201 and unpaid(1) == "10.00 40.00"
  })
}

test "a first bill that arrives with a new opening reading starts from the one that's shown" {
  with_server(() => {
    _ = (scene.add_household("Haddad"), scene.set_tariff("2026-10"))
    replies = simulate(only: [], () => tasks.map_index(2, i => {
      if i == 0 {
        return operator().patch("/households/1", `{"opening_reading":900}`)
      }

      operator().post("/households/1/bills", `{"month":"2026-10","meter_end":1100}`)
    }))

    shown = operator().get("/households/1").int_at("opening_reading")
    outcome = (replies[0].status(), replies[1].int_at("meter_start"), shown)
    expect outcome == (200, 900, 900) or outcome == (409, 1000, 1000)
  })
}

test "the database refuses to change a billed household's opening reading" {
  with_server(() => {
    _ = (bill(scene.add_household("Haddad"), "2026-10", 1100), scene.add_household("Khoury"))
    scene.expect_refused("billed_opening_reading_stays", "update household set opening_reading = 9")
    scene.send_sql("update household set opening_reading = 9 where id = 2")
  })
}
