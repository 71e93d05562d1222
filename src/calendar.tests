import time { Date }
import server/scenarios { Reply }
import ./scene { Round, operator, refusal, with_server }

with scenarios

// In this order, each finds the rate or the tariff that it needs.
type Dated = rate | correction | tariff | bill | receipt | handover | exchange

// An operator sends an entry of that kind for the day, or for its month.
fn send(round: Round, kind: Dated, day: Str) -> Reply {
  (month, _) = day.cut_last('-')
  match kind {
    :rate => scene.set_rate(day, 89_500)
    :correction => scene.correct_rate(day, 89_000, "correction")
    :tariff => scene.set_tariff(month)
    :bill => operator().post("/households/1/bills", "\{\"month\":\"{month}\",\"meter_end\":1100}")
    :receipt => round.by_operator().pay(1, usd: 5, on: day)
    :handover => scene.hand_in(round.collector, "handover", usd: 5, on: day)
    :exchange => scene.exchange(round.collector, "exchange", "usd", 1, 89_500, day)
  }
}

test "nothing new is dated before the year 2000" {
  with_server(() => {
    round = scene.start_round()
    for day in ["0226-12-05", "1999-12-31"] {
      for kind in Dated.all { expect refusal(send(round, kind, day)) == "400 too_early" }
      expect refusal(round.pay(1, usd: 5, on: day)) == "400 too_old"
    }

    expect operator().get("/missing-stubs").int_at("items.0.missing.0") == 1
    expect send(round, :receipt, "2000-01-01").status() == 201
  })
}

fn expect_taken_from_2000_on(day: Date) {
  with_server(() => {
    round = scene.start_round()
    for kind in Dated.all {
      reply = send(round, kind, "{day}")
      if day.year < 2000 {
        expect refusal(reply) == "400 too_early"
      } else {
        expect reply.status() is 200 | 201
      }
    }
  })
}

type PastYear = Int where 0 <= it <= 2026
type DayOfYear = Int where 0 <= it <= 364

test "each kind of entry is taken for a past day exactly if it's in 2000 or later" (
  year: PastYear,
  days: DayOfYear,
) {
  set_time_limit(2m)
  expect_taken_from_2000_on(Date.of(year, 1, 1)?.plus_days(days) else panic("it's a date"))
}

test "that holds on the calendar's first day, and on both sides of the limit" {
  day = each("0000-01-01", "1999-12-31", "2000-01-01")
  expect_taken_from_2000_on(Date.parse(day) else panic("it's a date"))
}
