import server/scenarios
import ./scene {
  add_collector, balance, bill, hand_in, operator, refusal, set_rate, start_round, unpaid,
  with_server,
}

with scenarios

test "a collector is short in dollars despite extra pounds, and the household keeps its credit" {
  with_server(() => {
    round = start_round()
    _ = (bill(round.home, "2027-02", 1100), set_rate("2027-03-01", 90_000))
    _ = round.pay(1, usd: 40, lbp: 900_000)

    handover = hand_in(round.collector, "first", usd: 25, lbp: 2_250_000)
    expect handover.json_at("cash.usd")
      == `{"collected":40.00,"handed_in":25.00,"change_given":0.00,"exchanged_in":0.00,`
        + `"exchanged_out":0.00,"written_off":0.00,"short":15.00,"over":0.00}`
    expect handover.json_at("cash.lbp")
      == `{"collected":900000,"handed_in":2250000,"change_given":0,"exchanged_in":0,`
        + `"exchanged_out":0,"written_off":0,"short":0,"over":1350000}`
    expect operator().get("/shortages").json_at("items.0.cash") == handover.json_at("cash")
    expect unpaid(round.home) == "" and balance(round.home).json_at("credited_usd") == "50.00"

    expect hand_in(round.collector, "second", usd: 15).json_at("cash.usd.short") == "0.00"
  })
}

test "a collector sees only their own cash, and can't record it" {
  with_server(() => {
    (ali, rima) = (add_collector("Ali"), add_collector("Rima"))
    _ = hand_in(ali, "first", usd: 5)
    expect ali.client.get("/handovers").int_at("items.size") == 1
    expect rima.client.get("/handovers").int_at("items.size") == 0
    expect operator().get("/handovers?collector_id={rima.id}").int_at("items.size") == 0
    expect scene.column(rima.client.get("/shortages"), "items", "name") == `"Rima"`

    own = `{"collector_id":2,"handed_on":"2027-03-01","usd":5}`
    expect ali.client.with_header("idempotency-key", "k").post("/handovers", own).status() == 403
    scene.expect_refused(
      "nobody_receives_their_own_cash",
      """
        insert into handover (collector_id, handed_on, usd, lbp, received_by)
        values (2, '2027-03-01', 5, 0, 2)
        """,
    )
  })
}

test "a handover needs some money and an idempotency key" {
  with_server(() => {
    expect refusal(hand_in(add_collector("Ali"), "first")) == "400 no_money"
    body = `{"collector_id":2,"handed_on":"2027-03-01","usd":5}`
    expect operator().post("/handovers", body).status() == 400
  })
}

test "whatever fails, a retried stub and a retried handover each count once" {
  set_time_limit(5m)
  with_server(() => {
    var round = start_round()
    round.collector.client = round.collector.client.with_header("idempotency-key", "stub")
    _ = bill(round.home, "2027-02", 1100)
    _ = simulate(() => (round.pay(1, usd: 30), hand_in(round.collector, "cash", usd: 20)))

    expect round.pay(1, usd: 30).status() == 201
    expect hand_in(round.collector, "cash", usd: 20).status() == 201
    expect unpaid(round.home) == "20.00"
    expect operator().get("/shortages").json_at("items.0.cash.usd.short") == "10.00"
  })
}

test "a handover is from a collector, and isn't dated after today" {
  with_server(() => {
    _ = add_collector("Ali")
    client = operator().with_header("idempotency-key", "k")
    tomorrow = `{"collector_id":2,"handed_on":"2027-03-02","usd":5}`
    expect refusal(client.post("/handovers", tomorrow)) == "400 in_the_future"
    from_operator = `{"collector_id":1,"handed_on":"2027-03-01","usd":5}`
    expect client.post("/handovers", from_operator).status() == 404
  })
}

test "a collector answers for all of their books, even one that has closed" {
  with_server(() => {
    first = start_round()
    second = scene.Round { ..copy first, book: scene.add_book(first.collector, 51, 100) }
    _ = (first.pay(1, usd: 5), scene.blanks(first.book, 2, 50), second.pay(51, usd: 7))
    expect scene.close(first.book).status() == 200
    expect operator().get("/shortages").json_at("items.0.cash.usd.short") == "12.00"
  })
}

test "a handover or an exchange is refused for its collector, then its money, then its date" {
  with_server(() => {
    scene.go_back_to_january_8()
    (ali, on) = (add_collector("Ali"), "1999-12-31")
    unknown = scene.Collector { ..copy ali, id: 99 }
    expect hand_in(unknown, "k", 0, 0, on).status() == 404
    expect refusal(hand_in(ali, "k", 0, 0, on)) == "400 no_money"
    expect refusal(hand_in(ali, "k", 1, 0, on)) == "400 too_early"

    expect scene.exchange(unknown, "k", "usd", 0, 89_500, on).status() == 404
    expect refusal(scene.exchange(ali, "k", "usd", 0, 89_500, on)) == "400 no_money"
    expect refusal(scene.exchange(ali, "k", "usd", 1, 89_500, on)) == "400 too_early"
  })
}

test "two operators' handovers with one key both count, and an unknown collector has nothing" {
  with_server(() => {
    scene.go_back_to_january_8()
    round = start_round()
    sami = scene.add_operator("Sami")
    body = `{"collector_id":2,"handed_on":"2027-01-08","usd":5}`
    for client in [operator(), sami] {
      expect client.with_header("idempotency-key", "k").post("/handovers", body).status() == 201
    }

    expect scene.column(operator().get("/handovers"), "items", "received_by") == "3 1"

    _ = (set_rate("2027-01-08", 89_500), scene.void(round.collector, round.book, 1))
    _ = scene.exchange(round.collector, "x", "usd", 1, 89_500, "2027-01-08")
    _ = scene.write_off(round.collector, "w", lbp: 1000)
    for list in ["/handovers", "/exchanges", "/write-offs", "/voids", "/books"] {
      expect operator().get(list).int_at("items.size") > 0
      nobodys = operator().get("{list}?collector_id=99")
      expect nobodys.status() == 200 and nobodys.body == `{"items":[]}`
    }
  })
}
