import tasks
import server/scenarios
import ./scene {
  Collector, add_collector, hand_in, operator, refusal, standing, start_round, with_server,
  write_off,
}

with scenarios

test "no more is written off than is short, even by two requests at once or by a retry" {
  with_server(() => {
    round = start_round()
    ali = round.collector
    _ = (round.pay(1, usd: 5), hand_in(ali, "h", lbp: 100_000))
    expect refusal(write_off(ali, "k", usd: 5.01)) == "409 more_than_short"
    expect refusal(write_off(ali, "k", usd: 5, lbp: 1)) == "409 more_than_short"

    replies = simulate(only: [], () => tasks.map_index(2, i => write_off(ali, "{i}", usd: 3)))
    winner = if replies[0].status() == 201 { 0 } else { 1 }
    expect replies[winner].status() == 201 and refusal(replies[1 - winner]) == "409 more_than_short"
    expect write_off(ali, "{winner}", usd: 3).body == replies[winner].body
    expect operator().get("/write-offs").int_at("items.size") == 1
    expect standing(ali)
      == "collected 5.00, written_off 3.00, short 2.00; handed_in 100000, over 100000"
  })
}

test "a write-off that races a handover either comes before it, or is refused" {
  with_server(() => {
    round = start_round()
    _ = round.pay(1, usd: 5)
    replies = simulate(only: [], () => tasks.map_index(2, i => {
      if i == 0 {
        write_off(round.collector, "w", usd: 5)
      } else {
        hand_in(round.collector, "h", usd: 4)
      }
    }))

    outcome = (replies[0].status(), scene.figures(replies[1]))
    expect outcome == (201, "collected 5.00, handed_in 4.00, written_off 5.00, over 4.00; ")
      or outcome == (409, "collected 5.00, handed_in 4.00, short 1.00; ")
  })
}

const a_dollar: Str = `{"collector_id":2,"reason":"A forged note","usd":1}`

test "a write-off has a collector, some money, a reason and a key, and can't be given a date" {
  with_server(() => {
    round = start_round()
    _ = round.pay(1, usd: 5)
    expect refusal(write_off(round.collector, "k")) == "400 no_money"
    expect write_off(round.collector, "k", usd: 1, lbp: -1).status() == 400
    for id in [1, 99] {
      expect write_off(Collector { ..copy round.collector, id }, "k", usd: 1).status() == 404
    }

    expect operator().post("/write-offs", a_dollar).status() == 400
    client = operator().with_header("idempotency-key", "k")
    for reason in [" ", `a\u0000`, `x","written_off_on":"2027-02-01`] {
      expect client.post("/write-offs", a_dollar.replace("A forged note", reason)).status() == 400
    }

    expect standing(round.collector) == "collected 5.00, short 5.00; "
  })
}

test "only an operator records a write-off, on Beirut's day, and only its collector sees it" {
  with_server(() => {
    (round, rima) = (start_round(), add_collector("Rima"))
    sami = scene.add_operator("Sami")
    ali = round.collector
    _ = round.pay(1, usd: 5)
    scenarios.move_clock(13h + 5m)  // It's just after midnight there.
    expect ali.client.with_header("idempotency-key", "k").post("/write-offs", a_dollar).status()
      == 403
    recorded = sami.with_header("idempotency-key", "k").post("/write-offs", a_dollar)
    expect recorded.int_at("id") == 1 and recorded.int_at("recorded_by") == 4
    expect scene.figures(recorded) == "collected 5.00, written_off 1.00, short 4.00; "

    expect ali.client.get("/write-offs").json_at("items.0")
      == `{"id":1,"collector_id":2,"written_off_on":"2027-03-02","usd":1.00,"lbp":0,`
        + `"reason":"A forged note","recorded_by":4}`
    expect rima.client.get("/write-offs?collector_id={ali.id}").int_at("items.size") == 0
    expect operator().get("/write-offs?collector_id={ali.id}").int_at("items.size") == 1
    expect operator().get("/write-offs?collector_id={rima.id}").int_at("items.size") == 0
    scene.expect_refused("nobody_forgives_themselves", "update write_off set recorded_by = 2")
    scene.expect_refused("write_off_is_final", "update write_off set reason = 'x'")
  })
}

fn write_off_by_hand(usd: money.Usd, lbp: Int) -> sql.Statement {
  """
    insert into write_off (collector_id, written_off_on, usd, lbp, reason, recorded_by)
    values (2, '2027-03-01', {usd}, {lbp}, 'x', 1)
    """
}

test "the server and the database count every kind of entry toward what may be written off" {
  with_server(() => {
    (round, rima) = (start_round(), add_collector("Rima"))
    ali = round.collector
    _ = (scene.set_rate("2027-03-01", 1000), hand_in(rima, "r", 1, 1))
    _ = (round.pay(1, usd: 50, change: 300), round.pay(2, lbp: 20_000), hand_in(ali, "h", 30, 4000))
    _ = (scene.exchange(ali, "x", "usd", 2, 2000), scene.exchange(ali, "y", "lbp", 7, 7000))
    _ = write_off(ali, "w", 1, 50)

    expect refusal(write_off(ali, "k", 24.01, 10_650)) == "409 more_than_short"
    expect refusal(write_off(ali, "k", 24, 10_651)) == "409 more_than_short"
    scene.expect_refused("write_off_is_within_shortage", write_off_by_hand(24.01, 10_650))
    scene.expect_refused("write_off_is_within_shortage", write_off_by_hand(24, 10_651))
    expect write_off(ali, "k", 24, 10_650).status() == 201
  })
}

test "whatever fails, a retried write-off counts once" {
  set_time_limit(5m)
  with_server(() => {
    round = start_round()
    _ = round.pay(1, usd: 5)
    _ = simulate(() => write_off(round.collector, "k", usd: 2))

    expect write_off(round.collector, "k", usd: 2).status() == 201
    expect standing(round.collector) == "collected 5.00, written_off 2.00, short 3.00; "
  })
}

test "a correction leaves a write-off standing, so it shows as over until it's withdrawn" {
  with_server(() => {
    round = start_round()
    ali = round.collector
    _ = (round.pay(1, usd: 50), hand_in(ali, "h", usd: 45), write_off(ali, "w", usd: 5))
    _ = (scene.withdraw("/stubs/1"), round.pay(1, usd: 45))
    expect standing(ali) == "collected 45.00, handed_in 45.00, written_off 5.00, over 5.00; "

    expect ali.client.post("/write-offs/1/withdrawal", `{"reason":"x"}`).status() == 403
    expect scene.withdraw("/write-offs/1").status() == 204
    expect scene.withdraw("/write-offs/1").status() == 404
    expect standing(ali) == "collected 45.00, handed_in 45.00; "

    trail = operator().get("/withdrawals")
    expect trail.json_at("items.0.entry.write_off.usd") == "5.00"
    expect trail.text_at("items.0.entry.write_off.reason") == "stolen"
    expect trail.text_at("items.0.reason") == "mistyped"
  })
}

test "the database keeps a write-off until a withdrawal states it" {
  with_server(() => {
    round = start_round()
    _ = (round.pay(1, usd: 5), write_off(round.collector, "k", usd: 5))
    entry = `{"write_off":{"id":1,"collector_id":2,"usd":5,"lbp":0}}`
    (rule, fields) = ("write_off_goes_by_withdrawal", ["id", "collector_id", "usd", "lbp"])
    scene.expect_misstatements_refused(rule, entry, fields, "delete from write_off")
    scene.send_sql(scene.withdraw_by_hand(entry, "delete from write_off"))
  })
}
