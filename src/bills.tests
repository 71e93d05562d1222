import tasks
import server/scenarios { move_clock }
import ./scene { add_household, bill, operator, refusal, unpaid, with_server }

with scenarios

test "a bill has a line for amps and one for the power used since the last" {
  with_server(() => {
    home = add_household("Haddad")
    expect bill(home, "2027-01", 1100).json_at("lines.1")
      == `{"id":2,"household_id":1,"month":"2027-01","kind":"metered","quantity":100,`
        + `"unit_price_usd":0.4000,"amount_usd":40.00,"unpaid_usd":40.00}`

    // Neither of these changes January's bill.
    expect operator().patch("/households/{home}", `{"amps":10}`).status() == 200
    expect scene.set_tariff("2027-01", "9", "9").status() == 200

    expect bill(home, "2027-02", 1125).int_at("meter_start") == 1100
    expect unpaid(home) == "10.00 40.00 20.00 10.00"
    listed = operator().get("/households/{home}/bills")
    expect listed.text_at("items.0.month") == "2027-02" and listed.int_at("items.0.lines.size") == 2
    expect operator().get("/unpaid-lines?month=2027-02").int_at("items.size") == 2
  })
}

test "a bill is refused out of order, ahead of time, with no tariff or with a lower reading" {
  with_server(() => {
    home = add_household("Haddad")
    early = operator().post("/households/{home}/bills", `{"month":"2027-02","meter_end":1100}`)
    expect refusal(early) == "409 no_tariff"
    expect refusal(bill(home, "2027-02", 999)) == "409 meter_backward"
    expect bill(home, "2027-02", 1000).status() == 201
    expect refusal(bill(home, "2027-01", 1200)) == "409 already_billed"
    expect refusal(bill(home, "2027-04", 1200)) == "400 in_the_future"
    expect unpaid(home) == "10.00"  // A line for no power isn't unpaid.
  })
}

test "a month can be billed from midnight on its first day in Beirut" {
  with_server(() => {
    home = add_household("Haddad")
    move_clock(30 * 24h + 11h + 55m)  // It's 23:55 on 31 March there, in summer time.
    expect refusal(bill(home, "2027-04", 1100)) == "400 in_the_future"
    move_clock(10m)
    expect bill(home, "2027-04", 1100).status() == 201
  })
}

test "unpaid lines are listed by month, whenever they were billed" {
  with_server(() => {
    (round, other) = (scene.start_round(), add_household("Khoury"))
    _ = (bill(other, "2027-02", 1000), bill(round.home, "2000-01", 1000))
    _ = (bill(round.home, "2027-01", 1000), round.pay(1, usd: 1))
    listed = operator().get("/unpaid-lines")
    expect scene.column(listed, "items", "month") == `"2000-01" "2027-01" "2027-02"`
    expect scene.column(listed, "items", "unpaid_usd") == "9.00 10.00 10.00"
  })
}

test "a month in which the meter was replaced counts both meters" {
  with_server(() => {
    home = add_household("Haddad")
    _ = scene.set_tariff("2027-01")
    body = `{"month":"2027-01","meter_end":30,`
      + `"meter_change":{"old_meter_end":1050,"new_meter_start":10}}`
    expect operator().post("/households/{home}/bills", body).int_at("lines.1.quantity") == 70
    expect bill(home, "2027-02", 45).int_at("lines.1.quantity") == 15
  })
}

test "a mistyped bill is deleted and issued again, if it's the latest" {
  with_server(() => {
    home = add_household("Haddad")
    _ = (bill(home, "2027-01", 1100), bill(home, "2027-02", 11_250))
    expect refusal(operator().delete("/households/{home}/bills/2027-01")) == "409 not_latest"
    expect operator().delete("/households/{home}/bills/2027-03").status() == 404
    expect operator().delete("/households/{home}/bills/2027-02").status() == 204
    expect bill(home, "2027-02", 1125).status() == 201
    expect unpaid(home) == "10.00 40.00 10.00 10.00"
  })
}

test "a cent keeps a bill from being deleted, though not being the latest comes first" {
  with_server(() => {
    round = scene.start_round()
    _ = (bill(round.home, "2026-10", 1000), bill(round.home, "2026-11", 1000))
    _ = round.pay(1, usd: 0.01)
    expect refusal(operator().delete("/households/1/bills/2026-10")) == "409 not_latest"
    expect refusal(scene.withdraw_bill(round.home, "2026-10", "k")) == "409 not_latest"
    expect operator().delete("/households/1/bills/2026-11").status() == 204
    expect operator().delete("/households/1/bills/2026-11").status() == 404
    expect operator().get("/withdrawals").int_at("items.size") == 0
    expect refusal(operator().delete("/households/1/bills/2026-10")) == "409 bill_paid"
    expect unpaid(round.home) == "9.99"
  })
}

test "earlier credit on the metered line alone keeps a bill, until its receipt is withdrawn" {
  with_server(() => {
    round = scene.start_round()
    _ = (round.pay(1, usd: 5), operator().patch("/households/1", `{"amps":0}`))
    _ = bill(round.home, "2027-02", 1100)
    expect refusal(operator().delete("/households/1/bills/2027-02")) == "409 bill_paid"
    _ = scene.withdraw("/stubs/1")
    expect operator().delete("/households/1/bills/2027-02").status() == 204
  })
}

test "a bill that's deleted while it's being paid goes only if the payment missed it" {
  with_server(() => {
    round = scene.start_round()
    _ = bill(round.home, "2027-02", 1000)
    replies = simulate(only: [], () => tasks.map_index(2, i => {
      if i == 0 { round.pay(1, usd: 4) } else { operator().delete("/households/1/bills/2027-02") }
    }))

    outcome = (replies[0].int_at("applied.size"), replies[1].status(), unpaid(round.home))
    expect outcome == (1, 409, "6.00") or outcome == (0, 204, "")
  })
}

test "a month that's billed twice at once is billed once" {
  with_server(() => {
    home = add_household("Haddad")
    statuses =
      simulate(only: [], () => tasks.map_index(2, _ => bill(home, "2027-01", 1100).status()))
    expect statuses.sorted() == [201, 409] and unpaid(home) == "10.00 40.00"
  })
}

test "the database refuses to reopen a settled line by pricing it again" {
  with_server(() => {
    round = scene.start_round()
    _ = (bill(round.home, "2027-01", 1100), round.pay(1, usd: 50))
    scene.expect_refused(
      "line_keeps_its_price",
      "update line set unit_price_usd = 0.5, amount_usd = 50, unpaid_usd = 10 where id = 2",
    )

    _ = bill(round.home, "2027-02", 1150)
    scene.expect_refused("line_goes_with_its_bill", "delete from line where id = 4")
  })
}

test "the database refuses a line that's mispriced, or the loss of an earlier bill" {
  with_server(() => {
    home = add_household("Haddad")
    _ = (bill(home, "2027-01", 1100), bill(home, "2027-02", 1150))
    scene.expect_refused(
      "line_is_priced_to_the_cent",
      "update line set amount_usd = 40.01, unpaid_usd = 40.01 where id = 2",
    )
    scene.expect_refused("only_the_latest_bill_goes", "delete from bill where month = '2027-01'")
  })
}

test "a bill that's issued again takes today's amps, and only a key saves it from a late retry" {
  with_server(() => {
    scene.go_back_to_january_8()
    home = add_household("Haddad")
    _ = (bill(home, "2026-10", 1100), operator().patch("/households/{home}", `{"amps":15}`))
    (keyed, path) = (operator().with_header("idempotency-key", "k"), "/households/1/bills/2026-10")
    expect keyed.delete(path).status() == 204
    expect bill(home, "2026-10", 1050).status() == 201 and unpaid(home) == "30.00 20.00"

    expect keyed.delete(path).status() == 204 and unpaid(home) == "30.00 20.00"
    expect operator().delete(path).status() == 204
    expect operator().get("/households/{home}/bills").int_at("items.size") == 0
  })
}
