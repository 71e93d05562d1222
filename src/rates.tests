import server/scenarios
import ./scene { add_collector, operator, with_server }

with scenarios

test "the operator sets and corrects a day's rate, and collectors read it" {
  with_server(() => {
    ali = add_collector("Ali").client
    expect ali.put("/rates/2027-03-01", `{"lbp_per_usd":1}`).status() == 403
    expect scene.set_rate("2027-03-01", 8950).status() == 200
    expect scene.set_rate("2027-03-01", 89_500).status() == 200
    expect ali.get("/rates").json_at("items") == `[{"day":"2027-03-01","lbp_per_usd":89500}]`
  })
}

test "a rate is positive, and for a real day" {
  with_server(() => {
    expect scene.set_rate("2027-03-01", 0).status() == 400
    expect scene.set_rate("2027-02-30", 89_500).status() == 404
  })
}
