import server/scenarios
import ./scene {
  Collector, add_collector, exchange, operator, refusal, set_rate, standing, start_on_january_8,
  with_server,
}

with scenarios

test "an exchange is within 5% of its day's rate, and may leave the collector over" {
  with_server(() => {
    start_on_january_8()
    (ali, on) = (add_collector("Ali"), "2027-01-06")
    expect exchange(ali, "low", "usd", 100, 8_502_500, on).status() == 201
    expect exchange(ali, "high", "usd", 100, 9_397_500, on).status() == 201
    for gave in ["usd", "lbp"] {
      expect refusal(exchange(ali, "k", gave, 100, 8_502_499, on)) == "409 far_from_rate"
      expect refusal(exchange(ali, "k", gave, 100, 9_397_501, on)) == "409 far_from_rate"
      expect refusal(exchange(ali, "k", gave, 100, 8_950_000, "2027-01-04")) == "409 no_rate"
    }

    after = "exchanged_out 200.00, over 200.00; exchanged_in 17900000, short 17900000"
    expect standing(ali) == after
    expect set_rate(on, 15_000, confirm: true).status() == 200 and standing(ali) == after
  })
}

const a_dollar: Str =
  `{"collector_id":2,"exchanged_on":"2027-03-01","gave":"lbp","usd":1.00,"lbp":90000}`

test "an exchange has a collector, two amounts, a currency, a key and a day that has come" {
  with_server(() => {
    ali = add_collector("Ali")
    _ = (set_rate("2027-03-01", 90_000), set_rate("2027-03-02", 90_000))
    expect refusal(exchange(ali, "k", "usd", 0, 90_000)) == "400 no_money"
    expect refusal(exchange(ali, "k", "usd", 1, 0)) == "400 no_money"
    expect refusal(exchange(ali, "k", "usd", 0, 0)) == "400 no_money"
    expect exchange(ali, "k", "usd", -1, -90_000).status() == 400
    expect exchange(ali, "k", "usd", 1_000_000.01, 90_000_000_000).status() == 400
    expect exchange(ali, "k", "eur", 1, 90_000).status() == 400
    expect refusal(exchange(ali, "k", "usd", 1, 90_000, "2027-03-02")) == "400 in_the_future"
    expect exchange(ali, "k", "usd", 1, 90_000, "0000-01-01").status() == 400
    for id in [1, 99] {
      expect exchange(Collector { ..copy ali, id }, "k", "usd", 1, 90_000).status() == 404
    }

    expect operator().post("/exchanges", a_dollar).status() == 400
    expect standing(ali) == "; "
  })
}

test "only an operator records an exchange, and only its collector sees it" {
  with_server(() => {
    (ali, rima) = (add_collector("Ali"), add_collector("Rima"))
    sami = scene.add_operator("Sami")
    _ = set_rate("2027-03-01", 90_000)
    expect ali.client.with_header("idempotency-key", "k").post("/exchanges", a_dollar).status()
      == 403
    recorded = sami.with_header("idempotency-key", "k").post("/exchanges", a_dollar)
    expect recorded.int_at("id") == 1 and recorded.int_at("recorded_by") == 4
    expect scene.figures(recorded)
      == "exchanged_in 1.00, short 1.00; exchanged_out 90000, over 90000"

    expect ali.client.get("/exchanges").json_at("items.0")
      == a_dollar.replace("\{", `{"id":1,`).replace("}", `,"recorded_by":4}`)
    expect rima.client.get("/exchanges?collector_id={ali.id}").int_at("items.size") == 0
    expect operator().get("/exchanges?collector_id={ali.id}").int_at("items.size") == 1
    expect operator().get("/exchanges?collector_id={rima.id}").int_at("items.size") == 0
    scene.expect_refused("nobody_records_their_own_exchange", "update exchange set recorded_by = 2")
    scene.expect_refused("exchange_is_final", "update exchange set gave = 'usd'")
  })
}

test "whatever fails, a retried exchange counts once" {
  set_time_limit(5m)
  with_server(() => {
    ali = add_collector("Ali")
    _ = set_rate("2027-03-01", 90_000)
    _ = simulate(() => exchange(ali, "k", "usd", 1, 90_000))

    expect exchange(ali, "k", "usd", 1, 90_000).status() == 201
    expect standing(ali) == "exchanged_out 1.00, over 1.00; exchanged_in 90000, short 90000"
  })
}

test "an exchange moves what's owed until it's withdrawn, and never a household's credit" {
  with_server(() => {
    start_on_january_8()
    round = scene.start_round()
    ali = round.collector
    _ = round.pay(1, lbp: 8_950_000, on: "2027-01-05")
    balance = scene.balance(round.home)
    expect balance.json_at("credited_usd") == "100.00"

    pounds = "collected 8950000, exchanged_out 8950000"
    expect scene.figures(exchange(ali, "x", "lbp", 99, 8_950_000, "2027-01-06"))
      == "exchanged_in 99.00, short 99.00; {pounds}"
    expect scene.figures(scene.hand_in(ali, "h", usd: 99, on: "2027-01-06"))
      == "exchanged_in 99.00, handed_in 99.00; {pounds}"
    expect scene.balance(round.home).body == balance.body

    shown = operator().get("/exchanges").json_at("items.0")
    expect ali.client.post("/exchanges/1/withdrawal", `{"reason":"x"}`).status() == 403
    expect scene.withdraw("/exchanges/1").status() == 204
    expect scene.withdraw("/exchanges/1").status() == 404
    expect scene.column(operator().get("/withdrawals"), "items", "entry.exchange") == shown
    expect standing(ali) == "handed_in 99.00, over 99.00; collected 8950000, short 8950000"
    expect scene.balance(round.home).body == balance.body

    // A late retry doesn't bring it back.
    expect exchange(ali, "x", "lbp", 99, 8_950_000, "2027-01-06").status() == 409
  })
}

test "the database keeps an exchange until a withdrawal states it" {
  with_server(() => {
    _ = (set_rate("2027-03-01", 900), exchange(add_collector("Ali"), "k", "usd", 1, 900))
    entry = `{"exchange":{"id":1,"collector_id":2,"gave":"usd","usd":1,"lbp":900}}`
    rule = "exchange_goes_by_withdrawal"
    other_way = entry.replace(`:"usd"`, `:"lbp"`)
    scene.expect_refused(rule, scene.withdraw_by_hand(other_way, "delete from exchange"))
    fields = ["id", "collector_id", "usd", "lbp"]
    scene.expect_misstatements_refused(rule, entry, fields, "delete from exchange")
    scene.send_sql(scene.withdraw_by_hand(entry, "delete from exchange"))
  })
}
