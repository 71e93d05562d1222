import server/scenarios { Reply }
import ./scene { Round, operator, refusal, with_server }

with scenarios

type Dated = receipt | handover | exchange | rate | correction | tariff | bill

// An operator sends an entry of that kind for the day, or for its month.
fn send(round: Round, kind: Dated, day: Str) -> Reply {
  (month, _) = day.cut_last('-')
  match kind {
    :receipt => round.by_operator().pay(1, usd: 5, on: day)
    :handover => scene.hand_in(round.collector, "handover", usd: 5, on: day)
    :exchange => scene.exchange(round.collector, "exchange", "usd", 1, 89_500, day)
    :rate => scene.set_rate(day, 89_500)
    :correction => scene.correct_rate(day, 89_000, "correction")
    :tariff => scene.set_tariff(month)
    :bill => operator().post("/households/1/bills", "\{\"month\":\"{month}\",\"meter_end\":1100}")
  }
}

test "nothing new is dated before the year 2000" {
  with_server(() => {
    round = scene.start_round()
    for day in ["0226-12-05", "1999-12-31"] {
      for kind in Dated.all { expect refusal(send(round, kind, day)) == "400 too_early" }
      expect refusal(round.pay(1, usd: 5, on: day)) == "400 too_old"
    }

    expect operator().get("/missing-stubs").int_at("items.0.missing.0") == 1
    expect send(round, :receipt, "2000-01-01").status() == 201
  })
}
