import server/scenarios
import ./scene { add_collector, column, operator, refusal, with_server }

with scenarios

test "the operator sets and corrects a day's rate, and collectors read it" {
  with_server(() => {
    ali = add_collector("Ali").client
    expect ali.put("/rates/2027-03-01", `{"lbp_per_usd":1}`).status() == 403
    expect scene.set_rate("2027-03-01", 8950).status() == 200
    expect scene.set_rate("2027-03-01", 89_500).status() == 200
    expect ali.get("/rates").json_at("items") == `[{"day":"2027-03-01","lbp_per_usd":89500}]`
  })
}

test "a rate is positive, and for a real day" {
  with_server(() => {
    expect scene.set_rate("2027-03-01", 0).status() == 400
    expect scene.set_rate("2027-02-30", 89_500).status() == 404
  })
}

test "a rate more than 10% from another day's is refused, unless it's confirmed or unchanged" {
  with_server(() => {
    expect scene.set_rate("2027-01-04", 89_500).status() == 200
    day = "2027-01-05"
    for slip in [8950, 80_549, 98_451] {
      expect refusal(scene.set_rate(day, slip)) == "409 rate_jump"
      expect column(operator().get("/rates"), "items", "day") == `"2027-01-04"`
    }

    for rate in [80_550, 98_450] { expect scene.set_rate(day, rate).status() == 200 }
    expect refusal(scene.set_rate(day, 120_000, confirm: false)) == "409 rate_jump"
    expect scene.set_rate(day, 120_000, confirm: true).status() == 200
    expect scene.set_rate(day, 120_000).status() == 200
  })
}

test "a rate is held to the nearest day's, and on a tie to the earlier one's" {
  with_server(() => {
    _ = (scene.set_rate("2027-01-03", 89_500), scene.set_rate("2027-01-07", 120_000, confirm: true))
    tied = scene.set_rate("2027-01-05", 120_000)
    expect refusal(tied) == "409 rate_jump"
    expect tied.text_at("error").contains("89500, the rate for 2027-01-03")
    expect scene.set_rate("2027-01-06", 120_000).status() == 200
  })
}
