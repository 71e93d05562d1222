import tasks
import server/scenarios { move_clock }
import ./scene { add_collector, operator, refusal, set_rate, start_round, with_server }

with scenarios

test "pounds are converted at the rate of the day they were paid, however late the stub comes" {
  with_server(() => {
    round = start_round()
    _ = (set_rate("2027-02-10", 80_000), set_rate("2027-03-01", 100_000, confirm: true))
    receipt = round.pay(1, usd: 5.5, lbp: 1_000_000, on: "2027-02-10")
    expect receipt.int_at("lbp_per_usd") == 80_000 and receipt.json_at("credit_usd") == "18.00"
  })
}

test "a stub with pounds waits for its day's rate, and one with only dollars doesn't" {
  with_server(() => {
    round = start_round()
    _ = set_rate("2027-02-28", 90_000)
    expect refusal(round.pay(1, lbp: 900_000)) == "409 no_rate"
    expect round.pay(2, usd: 10).status() == 201

    _ = set_rate("2027-03-01", 90_000)
    expect round.pay(1, lbp: 900_000).json_at("credit_usd") == "10.00"
  })
}

test "a day's rate is fixed once a receipt has used it" {
  with_server(() => {
    _ = set_rate("2027-03-01", 90_000)
    _ = start_round().pay(1, lbp: 900_000)
    expect refusal(set_rate("2027-03-01", 100_000)) == "409 rate_in_use"
    expect set_rate("2027-03-01", 90_000).status() == 200

    scene.expect_refused("receipt_has_its_days_rate", "update rate set lbp_per_usd = 1")
    scene.expect_refused("receipt_is_fully_credited", "update receipt set credit_usd = 9")
    scene.expect_refused("receipt_is_final", "update receipt set usd = 1, credit_usd = 11")
    scene.expect_refused("used_stub_has_receipt", "delete from receipt")
  })
}

test "a stub has money on it, a household and a number of its own" {
  with_server(() => {
    round = start_round()
    expect refusal(round.pay(1)) == "400 no_money"
    expect round.pay(1, usd: -1).status() == 400
    expect scene.Round { ..copy round, home: 99 }.pay(1, usd: 1).status() == 404
    expect round.pay(1, usd: 1).status() == 201
    expect refusal(round.pay(1, usd: 1)) == "409 already_entered"
    expect refusal(scene.void(round.collector, round.book, 1)) == "409 already_entered"
  })
}

test "tomorrow begins at midnight in Beirut" {
  with_server(() => {
    round = start_round()
    move_clock(12h + 55m)  // It's 23:55 there.
    expect refusal(round.pay(1, usd: 1, on: "2027-03-02")) == "400 in_the_future"
    move_clock(10m)
    expect round.pay(1, usd: 1, on: "2027-03-02").status() == 201
  })
}

test "a collector may date a receipt 31 days back, and an older one saves nothing" {
  with_server(() => {
    scene.go_back_to_january_8()
    round = start_round()
    expect round.pay(1, usd: 5, on: "2026-12-08").status() == 201
    late = round.pay(2, usd: 5, on: "2026-12-07")
    expect refusal(late) == "400 too_old"
    expect late.text_at("error")
      == "That receipt is more than 31 days old. An operator can enter it."

    expect operator().get("/missing-stubs").int_at("items.0.missing.0") == 2
    expect scene.balance(round.home).json_at("credited_usd") == "5.00"
    expect operator().get("/shortages").json_at("items.0.cash.usd.collected") == "5.00"
  })
}

test "any operator may enter an older receipt, at its own day's rate" {
  with_server(() => {
    scene.go_back_to_january_8()
    var round = start_round()
    _ = (set_rate("2026-12-07", 89_500), set_rate("2027-01-08", 100_000, confirm: true))
    expect refusal(round.pay(1, lbp: 895_000, on: "2026-12-07")) == "400 too_old"

    round.collector.client = scene.add_operator("Sami")
    entered = round.pay(1, lbp: 895_000, on: "2026-12-07")
    expect entered.status() == 201 and entered.json_at("credit_usd") == "10.00"
    expect operator().get("/shortages").int_at("items.0.cash.lbp.short") == 895_000
  })
}

test "a day grows too old at midnight in Beirut, and its receipts still stand" {
  with_server(() => {
    round = start_round()
    var keyed = copy round
    keyed.collector.client = round.collector.client.with_header("idempotency-key", "1")
    move_clock(30 * 24h + 11h + 55m)  // It's 23:55 on 31 March there, in summer time.
    entered = keyed.pay(1, usd: 4, on: "2027-02-28")
    expect entered.status() == 201

    move_clock(10m)
    expect refusal(round.pay(2, usd: 1, on: "2027-02-28")) == "400 too_old"
    expect refusal(round.pay(2, lbp: 1000, on: "2027-02-28")) == "400 too_old"  // It has no rate.
    expect keyed.pay(1, usd: 4, on: "2027-02-28").body == entered.body

    move_clock(800 * 24h)
    _ = scene.bill(round.home, "2027-02", 1000)
    expect scene.unpaid(round.home) == "6.00"
    expect round.collector.client.get("/receipts/1").json_at("credit_usd") == "4.00"
    expect round.collector.client.get("/shortages").json_at("items.0.cash.usd.short") == "4.00"
  })
}

test "receipts are listed by book, household and day, but not to another collector" {
  with_server(() => {
    _ = start_round().pay(1, usd: 1)
    all = "book_id=1&household_id=1&paid_on=2027-03-01"
    expect operator().get("/receipts?{all}").int_at("items.size") == 1
    for other in ["book_id=2", "household_id=2", "paid_on=2027-02-01"] {
      expect operator().get("/receipts?{other}").int_at("items.size") == 0
    }

    expect add_collector("Rima").client.get("/receipts?{all}").int_at("items.size") == 0
  })
}

test "a rate that's changed while a receipt is entered is the one on the receipt, or is refused" {
  with_server(() => {
    round = start_round()
    _ = set_rate("2027-03-01", 90_000)
    replies = simulate(only: [], () => tasks.map_index(2, i => {
      if i == 0 { round.pay(1, lbp: 900_000) } else { set_rate("2027-03-01", 100_000) }
    }))

    outcome = (
      replies[1].status(),
      operator().get("/rates").int_at("items.0.lbp_per_usd"),
      replies[0].json_at("credit_usd"),
    )
    expect outcome == (200, 100_000, "9.00") or outcome == (409, 90_000, "10.00")
  })
}

test "a stub that's entered twice at once is credited once" {
  with_server(() => {
    round = start_round()
    statuses = simulate(only: [], () => tasks.map_index(2, _ => round.pay(1, usd: 5).status()))
    expect statuses.sorted() == [201, 409]
    expect scene.balance(round.home).json_at("credited_usd") == "5.00"
  })
}

test "the server and the database round pounds alike" {
  with_server(() => {
    round = start_round()
    _ = (set_rate("2027-03-01", 100_000), set_rate("2027-02-01", 99_999_999, confirm: true))
    expect round.pay(1, lbp: 500).json_at("credit_usd") == "0.01"
    expect round.pay(2, lbp: 499).json_at("credit_usd") == "0.00"

    // These fall either side of $999.995, by about a millionth of a cent.
    expect round.pay(3, lbp: 99_999_499_000, on: "2027-02-01").json_at("credit_usd") == "999.99"
    expect round.pay(4, lbp: 99_999_499_001, on: "2027-02-01").json_at("credit_usd") == "1000.00"
  })
}

test "a date at either end of the calendar is taken or refused" {
  with_server(() => {
    round = start_round()
    expect refusal(set_rate("0000-01-01", 1)) == "400 too_early"  // Postgres has no year 0.
    expect set_rate("9999-12-31", 1).status() == 200
    expect refusal(round.pay(1, lbp: 1, on: "9999-12-31")) == "400 in_the_future"
    expect round.pay(1, usd: 1, on: "0000-01-01").status() == 400
    expect refusal(round.pay(1, usd: 1, on: "0001-01-01")) == "400 too_old"
    expect round.by_operator().pay(1, usd: 1, on: "0000-01-01").status() == 400
    expect refusal(round.by_operator().pay(1, usd: 1, on: "0001-01-01")) == "400 too_early"
  })
}

test "two collectors who choose the same idempotency key each get their own receipt" {
  with_server(() => {
    (first, rima) = (start_round(), add_collector("Rima"))
    second = scene.Round { book: scene.add_book(rima, 51, 100), collector: rima, home: first.home }
    for (given, number) in [(copy first, 1), (second, 51)] {
      var round = copy given
      round.collector.client = round.collector.client.with_header("idempotency-key", "1")
      expect round.pay(number, usd: 5).int_at("number") == number
    }

    expect scene.balance(first.home).json_at("credited_usd") == "10.00"
  })
}

test "each receipt is rounded by itself, so a line's full price in parts can leave a cent" {
  with_server(() => {
    round = start_round()
    _ = (scene.bill(round.home, "2027-02", 1000), set_rate("2027-03-01", 89_500))
    for number in 1..=3 { _ = round.pay(number, lbp: 250_000) }
    _ = round.pay(4, lbp: 145_000)
    expect scene.unpaid(round.home) == "0.01"
  })
}

test "change comes off the credit and the collector's pounds, until its stub is withdrawn" {
  with_server(() => {
    scene.start_on_january_8()
    round = start_round()
    _ = scene.set_tariff("2026-12", "9.46")
    _ = operator().post("/households/1/bills", `{"month":"2026-12","meter_end":1000}`)
    receipt = round.pay(1, usd: 50, on: "2027-01-05", change: 240_000)
    expect receipt.status() == 201 and receipt.int_at("lbp_per_usd") == 89_500
    expect receipt.json_at("credit_usd") == "47.32" and receipt.json_at("unapplied_usd") == "0.02"
    expect operator().get("/receipts").int_at("items.0.change_lbp") == 240_000
    expect scene.standing(round.collector)
      == "collected 50.00, short 50.00; change_given 240000, over 240000"
    expect refusal(set_rate("2027-01-05", 90_000)) == "409 rate_in_use"

    expect scene.withdraw("/stubs/1").status() == 204
    expect scene.standing(round.collector) == "; " and scene.unpaid(round.home) == "47.30"
    expect operator().get("/withdrawals").int_at("items.0.entry.receipt.change_lbp") == 240_000
  })
}

test "change leaves half a cent to the household, and a stub that's refused stays missing" {
  with_server(() => {
    scene.start_on_january_8()
    (round, on) = (start_round(), "2027-01-07")
    expect round.pay(1, 1, 0, on, change: 500).json_at("credit_usd") == "1.00"
    expect round.pay(2, 1, 0, on, change: 501).json_at("credit_usd") == "0.99"
    expect round.pay(9, 1, 0, on, change: 99_500).json_at("credit_usd") == "0.01"
    expect refusal(round.pay(3, 1, 0, on, change: 99_501)) == "400 too_much_change"
    expect refusal(round.pay(4, 1, 0, on, change: 100_000_000_000)) == "400 too_much_change"
    expect refusal(round.pay(5, 1, 1000, on, change: 500)) == "400 change_with_pounds"
    expect refusal(round.pay(6, 1, 0, "2027-01-04", change: 500)) == "409 no_rate"
    expect refusal(round.pay(7, 0, 0, on, change: 500)) == "400 no_money"
    expect round.pay(8, 1, 0, on, change: -1).status() == 400
    expect operator().get("/missing-stubs").json_at("items.0.skipped") == "[3,4,5,6,7,8]"
  })
}

test "a receipt with no change shows zero for it, and needs no rate" {
  with_server(() => {
    round = start_round()
    expect round.pay(1, usd: 1).int_at("change_lbp") == 0
    expect round.pay(2, usd: 1, change: 0).int_at("change_lbp") == 0
  })
}

test "the server and the database round change alike" {
  with_server(() => {
    round = start_round()
    _ = set_rate("2027-03-01", 99_999_999)

    // These fall either side of $999.995, by about a millionth of a cent.
    expect round.pay(1, usd: 1_000_000, change: 99_999_499_000).json_at("credit_usd") == "999000.01"
    expect round.pay(2, usd: 1_000_000, change: 99_999_499_001).json_at("credit_usd") == "999000.00"
  })
}

fn enter_a_dollar_by_hand(lbp: Int, change: Int, rate: Int?, credit: Usd) -> sql.Statement {
  """
    with used as (
      insert into stub (collector_id, book_id, number, state, entered_by)
      values (2, 1, 1, 'used', 2) returning id)
    insert into receipt (id, collector_id, book_id, number, household_id, paid_on, usd, lbp,
      change_lbp, lbp_per_usd, credit_usd)
    select id, 2, 1, 1, 1, '2027-03-01', 1, {lbp}, {change}, {rate}, {credit} from used
    """
}

test "the database holds change to its rate and its credit, and keeps it on record" {
  with_server(() => {
    _ = (set_rate("2027-03-01", 1000), start_round().pay(2, usd: 1, change: 5))
    scene.expect_refused("receipt_check", enter_a_dollar_by_hand(0, 5, none, 1))
    scene.expect_refused("receipt_is_fully_credited", enter_a_dollar_by_hand(0, 5, 1000, 0.99))
    scene.expect_refused("change_is_for_dollars", enter_a_dollar_by_hand(5, 5, 1000, 1))
    scene.expect_refused("change_is_for_dollars", enter_a_dollar_by_hand(0, 1000, 1000, 0))

    entry = `{"stub":{"id":1},"receipt":{"household_id":1,"usd":1,"lbp":0,"credit_usd":1}}`
    scene.expect_refused(
      "change_goes_by_withdrawal",
      scene.withdraw_by_hand(entry, "delete from stub"),
    )
  })
}

test "a stub is refused for its money, then its date, then its number, then its rate" {
  with_server(() => {
    scene.go_back_to_january_8()
    round = start_round()
    expect round.pay(1, usd: 5, on: "2027-01-08").status() == 201
    expect refusal(round.by_operator().pay(1, on: "1999-12-31")) == "400 no_money"
    expect refusal(round.by_operator().pay(1, usd: 5, on: "1999-12-31")) == "400 too_early"
    expect refusal(round.pay(1, usd: 5, on: "1999-12-31")) == "400 too_old"
    expect refusal(round.pay(1, lbp: 1000, on: "2027-01-04")) == "409 already_entered"
    expect refusal(round.pay(9, lbp: 1000, on: "2027-01-04")) == "409 no_rate"
  })
}
