import sql
import tasks
import server/scenarios
import ./scene {
  bill, blanks, close, hand_in, operator, refusal, set_rate, start_round, unpaid, with_server,
  withdraw, withdraw_by_hand,
}

with scenarios

test "a mistyped stub is withdrawn, kept on record and entered again" {
  with_server(() => {
    round = start_round()
    _ = bill(round.home, "2027-02", 1100)
    mistyped = round.pay(1, usd: 200).int_at("id")
    _ = round.pay(2, usd: 15)
    expect round.collector.client.post("/stubs/{mistyped}/withdrawal", `{"reason":"x"}`).status()
      == 403

    // The second receipt had been spare credit, and now pays what it can.
    expect withdraw("/stubs/{mistyped}").status() == 204
    expect unpaid(round.home) == "35.00"
    expect operator().get("/missing-stubs").json_at("items.0.skipped") == "[1]"

    _ = round.pay(1, usd: 20)
    expect withdraw("/stubs/{mistyped}").status() == 404
    expect unpaid(round.home) == "15.00"
    expect operator().get("/shortages").json_at("items.0.cash.usd.short") == "35.00"

    trail = operator().get("/withdrawals")
    expect trail.json_at("items.0.entry.receipt.usd") == "200.00"
    expect trail.text_at("items.0.reason") == "mistyped" and trail.int_at("items.size") == 1
  })
}

test "a mistyped rate can be corrected once its receipts are withdrawn" {
  with_server(() => {
    round = start_round()
    _ = set_rate("2027-03-01", 9000)
    _ = withdraw("/stubs/{round.pay(1, lbp: 900_000).int_at("id")}")
    expect set_rate("2027-03-01", 90_000).status() == 200
    expect round.pay(1, lbp: 900_000).json_at("credit_usd") == "10.00"
  })
}

test "money from a withdrawn bill pays an older line that a withdrawal left unpaid" {
  with_server(() => {
    round = start_round()
    _ = (bill(round.home, "2027-01", 1100), bill(round.home, "2027-02", 1150))
    january = round.pay(1, usd: 50).int_at("id")
    _ = (round.pay(2, usd: 30), withdraw("/stubs/{january}"))
    expect unpaid(round.home) == "10.00 40.00"
    _ = scene.withdraw_bill(round.home, "2027-02", "k")
    expect unpaid(round.home) == "20.00"
  })
}

test "a stub leaves a closed book only after the book is reopened" {
  with_server(() => {
    round = start_round()
    voided = scene.void(round.collector, round.book, 1).int_at("id")
    _ = (blanks(round.book, 2, 50), close(round.book))
    expect refusal(withdraw("/stubs/{voided}")) == "409 book_closed"

    // The household turns up with the receipt that was said to be void.
    _ = operator().post("/books/{round.book}/reopen", "")
    expect withdraw("/stubs/{voided}").status() == 204
    expect refusal(close(round.book)) == "409 missing_stubs"
    found = `{"number":1,"household_id":1,"paid_on":"2027-03-01","usd":30}`
    expect operator().post("/books/{round.book}/receipts", found).status() == 201
    expect close(round.book).status() == 200
    expect operator().get("/shortages").json_at("items.0.cash.usd.short") == "30.00"
  })
}

test "a book isn't closed while one of its stubs is being withdrawn" {
  with_server(() => {
    round = start_round()
    stub = round.pay(1, usd: 5).int_at("id")
    _ = blanks(round.book, 2, 50)
    statuses = simulate(only: [], () => tasks.map_index(2, i => {
      if i == 0 { close(round.book).status() } else { withdraw("/stubs/{stub}").status() }
    }))

    expect statuses == [200, 409] or statuses == [409, 204]
  })
}

test "a withdrawn handover no longer counts" {
  with_server(() => {
    round = start_round()
    id = hand_in(round.collector, "first", usd: 500).int_at("id")
    expect withdraw("/handovers/{id}").status() == 204
    expect operator().get("/shortages").json_at("items.0.cash.usd.handed_in") == "0.00"
    expect operator().get("/withdrawals").json_at("items.0.entry.handover.usd") == "500.00"
  })
}

test "the database refuses to take a household's credit away with no withdrawal on record" {
  with_server(() => {
    round = start_round()
    _ = (bill(round.home, "2027-02", 1100), round.pay(1, usd: 50))

    // Each of these leaves the lines adding up.
    scene.expect_refused(
      "stub_goes_by_withdrawal",
      "with reopened as (update line set unpaid_usd = amount_usd) delete from stub",
    )
    scene.expect_refused(
      "stub_is_final",
      """
        with reopened as (update line set unpaid_usd = amount_usd), gone as (delete from receipt)
        update stub set state = 'voided', reason = 'the cash was short'
        """,
    )

    _ = (round.pay(2, usd: 5), scene.void(round.collector, round.book, 3))
    scene.expect_refused("stub_goes_by_withdrawal", "delete from stub where number = 3")
    scene.expect_refused(
      "receipt_goes_by_withdrawal",
      """
        with gone as (delete from receipt where number = 2 returning *)
        insert into receipt
          (id, collector_id, book_id, number, household_id, paid_on, usd, lbp, credit_usd)
        select id, collector_id, book_id, number, household_id, paid_on, 1, 0, 1 from gone
        """,
    )
  })
}

test "the database refuses a withdrawal that misstates its receipt, or isn't an operator's" {
  with_server(() => {
    _ = start_round().pay(1, usd: 5)
    entry = `{"stub":{"id":1},"receipt":{"household_id":1,"usd":5,"lbp":0,"credit_usd":5}}`
    deletion: sql.Fragment<scene.Deletion> = "delete from stub where id = 1"
    scene.expect_refused(
      "only_an_operator_withdraws",
      withdraw_by_hand(entry, deletion, account: 2),
    )
    scene.expect_refused("stub_goes_by_withdrawal", withdraw_by_hand(`{"stub":{"id":2}}`, deletion))
    rule = "receipt_goes_by_withdrawal"
    scene.expect_refused(rule, withdraw_by_hand(`{"stub":{"id":1}}`, deletion))
    fields = ["household_id", "usd", "lbp", "credit_usd"]
    scene.expect_misstatements_refused(rule, entry, fields, deletion)
  })
}

test "the database keeps a handover until it's withdrawn, and keeps a withdrawal for good" {
  with_server(() => {
    collector = scene.add_collector("Ali")
    _ = (hand_in(collector, "first", usd: 5), hand_in(collector, "second", usd: 5))
    expect withdraw("/handovers/1").status() == 204
    scene.expect_refused("handover_goes_by_withdrawal", "delete from handover")
    misstated = `{"handover":{"id":2,"collector_id":2,"usd":4,"lbp":0}}`
    scene.expect_refused(
      "handover_goes_by_withdrawal",
      withdraw_by_hand(misstated, "delete from handover"),
    )
    scene.expect_refused("handover_is_final", "update handover set usd = 50")
    scene.expect_refused("withdrawal_is_final", "update withdrawal set reason = 'none'")
    scene.expect_refused("withdrawal_stays", "delete from withdrawal")
  })
}

test "a stub can be withdrawn whatever was written on it" {
  with_server(() => {
    round = start_round()
    path = "/books/{round.book}/voids"
    expect round.collector.client.post(path, `{"number":1,"reason":"a\u0000"}`).status() == 400
    for reason in [`\\u0000 \" \u0001\n`, `ممزق \ud83d\ude00 \uffff \u2028`] {
      voided = round.collector.client.post(path, "\{\"number\":1,\"reason\":\"{reason}\"}")
      expect withdraw("/stubs/{voided.int_at("id")}").status() == 204
      expect operator().get("/withdrawals").json_at("items.0.entry.stub") == voided.body
    }
  })
}

test "a stub that's withdrawn twice at once is taken back once" {
  with_server(() => {
    round = start_round()
    _ = (bill(round.home, "2027-02", 1100), round.pay(1, usd: 4), round.pay(2, usd: 5))
    statuses = simulate(only: [], () => tasks.map_index(2, _ => withdraw("/stubs/1").status()))
    expect statuses.sorted() == [204, 404] and unpaid(round.home) == "5.00 40.00"
    expect operator().get("/withdrawals").int_at("items.size") == 1
  })
}

test "a stub and a bill are withdrawn as a receipt arrives, and the household owes the rest" {
  with_server(() => {
    round = start_round()
    _ = (bill(round.home, "2027-01", 1100), bill(round.home, "2027-02", 1150))
    _ = (round.pay(1, usd: 50), round.pay(2, usd: 15))
    statuses = simulate(only: [], () => tasks.map_index(3, i => match i {
      0 => withdraw("/stubs/1").status()
      1 => round.pay(3, usd: 20).status()
      else => scene.withdraw_bill(round.home, "2027-02", "k").status()
    }))

    expect statuses == [204, 201, 204] and unpaid(round.home) == "15.00"
  })
}

test "whatever fails, a retried withdrawal takes its receipt back once, and is on record" {
  set_time_limit(5m)
  with_server(() => {
    round = start_round()
    _ = (bill(round.home, "2027-02", 1100), round.pay(1, usd: 4), round.pay(2, usd: 5))
    client = operator().with_header("idempotency-key", "undo")
    _ = simulate(() => client.post("/stubs/1/withdrawal", `{"reason":"mistyped"}`))

    expect client.post("/stubs/1/withdrawal", `{"reason":"mistyped"}`).status() == 204
    expect unpaid(round.home) == "5.00 40.00"
    expect operator().get("/withdrawals").int_at("items.size") == 1
  })
}

test "a paid bill is withdrawn on record, and a retry leaves the corrected one alone" {
  with_server(() => {
    round = start_round()
    _ = (bill(round.home, "2026-11", 1000), round.pay(1, usd: 10))
    expect refusal(operator().delete("/households/1/bills/2026-11")) == "409 bill_paid"
    shown = operator().get("/households/1/bills").json_at("items.0")
    sami = scene.add_operator("Sami")
    (path, why) = ("/households/1/bills/2026-11/withdrawal", `{"reason":"Wrong tariff"}`)
    expect round.collector.client.with_header("idempotency-key", "k").post(path, why).status()
      == 403
    expect sami.with_header("idempotency-key", "k").post(path, why).status() == 204
    expect scene.balance(round.home).json_at("unapplied_usd") == "10.00"

    trail = operator().get("/withdrawals")
    expect trail.text_at("items.0.reason") == "Wrong tariff"
    expect trail.int_at("items.0.withdrawn_by") == 3 and trail.int_at("items.size") == 1
    expect trail.json_at("items.0.entry.bill") == shown
    expect trail.json_at("items.0.entry.bill.lines.0.amount_usd") == "10.00"
    expect trail.json_at("items.0.entry.bill.lines.0.unpaid_usd") == "0.00"

    _ = scene.set_tariff("2026-11", "3")
    _ = operator().post("/households/1/bills", `{"month":"2026-11","meter_end":1000}`)
    expect unpaid(round.home) == "5.00"
    expect sami.with_header("idempotency-key", "k").post(path, why).status() == 204
    expect unpaid(round.home) == "5.00" and operator().get("/withdrawals").body == trail.body
  })
}

test "withdrawing a bill takes a key and a reason, and the latest bill, paid or not" {
  with_server(() => {
    home = scene.add_household("Haddad")
    expect scene.withdraw_bill(home, "2027-02", "k").status() == 404
    _ = (bill(home, "2027-01", 1100), bill(home, "2027-02", 1150))
    expect refusal(scene.withdraw_bill(home, "2027-01", "k")) == "409 not_latest"
    expect scene.withdraw_bill(home, "2027-03", "k").status() == 404
    expect scene.withdraw_bill(99, "2027-02", "k").status() == 404
    expect withdraw("/households/{home}/bills/2027-02").status() == 400
    client = operator().with_header("idempotency-key", "k")
    for body in [`{}`, `{"reason":" "}`, `{"reason":"a\u0000"}`] {
      expect client.post("/households/{home}/bills/2027-02/withdrawal", body).status() == 400
    }

    expect scene.withdraw_bill(home, "2027-02", "k").status() == 204
    expect unpaid(home) == "10.00 40.00"
    expect operator().get("/withdrawals").int_at("items.size") == 1
  })
}

test "a bill that's withdrawn twice while it's being paid is on record once, as it then was" {
  with_server(() => {
    round = start_round()
    _ = bill(round.home, "2027-02", 1000)
    replies = simulate(only: [], () => tasks.map_index(3, i => {
      if i == 0 { round.pay(1, usd: 4) } else { scene.withdraw_bill(round.home, "2027-02", "{i}") }
    }))

    expect replies.map(reply => reply.status()).sorted() == [201, 204, 404]
    expect scene.column(operator().get("/withdrawals"), "items", "entry.bill.lines.0.unpaid_usd")
      == if replies[0].int_at("applied.size") == 0 { "10.00" } else { "6.00" }
    expect scene.balance(round.home).json_at("unapplied_usd") == "4.00"
  })
}

test "whatever fails, a bill goes together with its record" {
  set_time_limit(5m)
  with_server(() => {
    round = start_round()
    _ = (bill(round.home, "2027-02", 1000), round.pay(1, usd: 4))
    _ = simulate(() => scene.withdraw_bill(round.home, "2027-02", "undo"))

    expect scene.withdraw_bill(round.home, "2027-02", "undo").status() == 204
    expect scene.balance(round.home).json_at("unapplied_usd") == "4.00"
    expect operator().get("/withdrawals").int_at("items.size") == 1
  })
}

test "the database keeps a paid bill until a withdrawal of its own states what was paid" {
  with_server(() => {
    round = start_round()
    _ = (bill(round.home, "2027-02", 1000), round.pay(1, usd: 4))
    _ = (scene.withdraw_bill(round.home, "2027-02", "k"), bill(round.home, "2027-02", 1000))
    scene.expect_refused("paid_line_goes_by_withdrawal", "delete from bill")
    scene.expect_refused(
      "reopened_line_stays",
      "do $$ begin update line set unpaid_usd = amount_usd; delete from bill; end $$",
    )

    entry = `{"bill":{"household_id":1,"lines":[{"id":3,"amount_usd":10,"unpaid_usd":6}]}}`
    fields = ["household_id", "id", "amount_usd", "unpaid_usd"]
    scene.expect_misstatements_refused(
      "paid_line_goes_by_withdrawal",
      entry,
      fields,
      "delete from bill",
    )
    scene.send_sql(withdraw_by_hand(entry, "delete from bill"))
  })
}
