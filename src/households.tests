import server/scenarios
import ./scene { add_collector, operator, with_server }

with scenarios

test "the operator changes a household, and a collector can only read it" {
  with_server(() => {
    (ali, id) = (add_collector("Ali").client, scene.add_household("Haddad"))
    expect ali.patch("/households/{id}", `{"amps":1}`).status() == 403
    expect operator().patch("/households/{id}", `{"amps":-1}`).status() == 400
    expect operator().patch("/households/{id}", `{"amps":10}`).status() == 200
    expect ali.get("/households/{id}").body
      == `{"id":1,"name":"Haddad","address":"Hamra","amps":10,"opening_reading":1000}`
  })
}

test "a household is found by part of its name or address" {
  with_server(() => {
    for name in ["Haddad", "أبو خليل"] { _ = scene.add_household(name) }
    for (words, count) in [("hadd", 1), ("خليل", 1), ("hamra", 2), ("%", 0)] {
      found = operator().get("/households?search={words.percent_encode()}")
      expect found.int_at("items.size") == count
    }
  })
}
