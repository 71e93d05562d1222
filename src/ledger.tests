import sql
import tasks
import server/scenarios
import ./scene {
  Round, balance, bill, column, operator, set_rate, start_round, unpaid, with_server,
}

with scenarios

test "part payments go to the oldest lines first" {
  with_server(() => {
    round = start_round()
    _ = (bill(round.home, "2027-01", 1100), bill(round.home, "2027-02", 1150))
    _ = set_rate("2027-03-01", 90_000)

    _ = round.pay(1, usd: 4)
    expect unpaid(round.home) == "6.00 40.00 10.00 20.00"
    expect column(round.pay(2, usd: 20, lbp: 2_700_000), "applied", "amount_usd")
      == "6.00 40.00 4.00"
    expect unpaid(round.home) == "6.00 20.00"
    expect balance(round.home).body
      == `{"billed_usd":80.00,"credited_usd":54.00,"unpaid_usd":26.00,"unapplied_usd":0.00}`
  })
}

test "a settled line stays settled, and spare credit keeps its worth, when the pound falls" {
  with_server(() => {
    round = start_round()
    _ = (bill(round.home, "2027-01", 1100), set_rate("2027-02-01", 30_000))
    receipt = round.pay(1, lbp: 1_950_000, on: "2027-02-01")
    expect receipt.json_at("unapplied_usd") == "15.00"

    expect set_rate("2027-03-01", 140_000, confirm: true).status() == 200
    expect unpaid(round.home) == "" and balance(round.home).json_at("unapplied_usd") == "15.00"
    expect column(bill(round.home, "2027-02", 1150), "lines", "unpaid_usd") == "0.00 15.00"
    expect unpaid(round.home) == "15.00"

    shown = operator().get("/receipts/{receipt.int_at("id")}")
    expect column(shown, "applied", "amount_usd") == "10.00 40.00 10.00 5.00"
  })
}

test "what was paid on a withdrawn bill goes to the one that replaces it" {
  with_server(() => {
    round = start_round()
    _ = (bill(round.home, "2027-01", 11_000), round.pay(1, usd: 30))
    expect scene.withdraw_bill(round.home, "2027-01", "k").status() == 204
    expect balance(round.home).json_at("unapplied_usd") == "30.00"
    _ = bill(round.home, "2027-01", 1100)
    expect unpaid(round.home) == "20.00"
  })
}

test "two collectors' stubs and a new bill arrive at once, and all the money is applied" {
  with_server(() => {
    (first, rima) = (start_round(), scene.add_collector("Rima"))
    second = Round { book: scene.add_book(rima, 51, 100), collector: rima, home: first.home }
    _ = (bill(first.home, "2027-01", 1100), scene.set_tariff("2027-02"))

    statuses = simulate(only: [], () => tasks.map_index(3, i => match i {
      0 => first.pay(1, usd: 35).status()
      1 => second.pay(51, usd: 35).status()
      else =>
        operator().post("/households/1/bills", `{"month":"2027-02","meter_end":1150}`).status()
    }))

    expect statuses == [201, 201, 201] and unpaid(first.home) == "10.00"
  })
}

test "the database refuses to reopen a line, or to pay it with money that isn't there" {
  with_server(() => {
    round = start_round()
    _ = (bill(round.home, "2027-01", 1100), round.pay(1, usd: 10))
    scene.expect_refused("line_adds_up", "update line set unpaid_usd = 1 where id = 1")
    scene.expect_refused("line_is_not_overpaid", "update line set unpaid_usd = -1 where id = 1")
    scene.expect_refused("payment_is_final", "update payment set amount_usd = amount_usd")
    scene.expect_refused(
      "payment_stays",
      """
        with gone as (delete from payment) update line set unpaid_usd = amount_usd
        """,
    )
    scene.expect_refused(
      "receipt_is_not_overspent",
      """
        with paid as (update line set unpaid_usd = 39 where id = 2)
        insert into payment (receipt_id, line_id, amount_usd) values (1, 2, 1)
        """,
    )

    _ = Round { ..round, home: scene.add_household("Khoury") }.pay(2, usd: 5)
    scene.expect_refused(
      "receipt_pays_its_household",
      """
        with paid as (update line set unpaid_usd = 39 where id = 2)
        insert into payment (receipt_id, line_id, amount_usd) values (2, 2, 1)
        """,
    )
  })
}

test "the database refuses a receipt or a bill that leaves money beside an unpaid line" {
  with_server(() => {
    round = start_round()
    _ = (bill(round.home, "2027-01", 1100), scene.set_tariff("2027-02"))
    scene.expect_refused(
      "credit_is_applied",
      """
        with used as (
          insert into stub (collector_id, book_id, number, state, entered_by)
          values (2, 1, 1, 'used', 2) returning id)
        insert into receipt
          (id, collector_id, book_id, number, household_id, paid_on, usd, lbp, credit_usd)
        select id, 2, 1, 1, 1, '2027-03-01', 5, 0, 5 from used
        """,
    )

    expect round.pay(1, usd: 50.01).json_at("unapplied_usd") == "0.01"
    scene.expect_refused(
      "credit_is_applied",
      """
        with issued as (
          insert into bill (household_id, month, meter_start, meter_end)
          values (1, '2027-02', 1100, 1100))
        insert into line
          (household_id, month, kind, quantity, unit_price_usd, amount_usd, unpaid_usd)
        values (1, '2027-02', 'amperage', 5, 2, 10, 10), (1, '2027-02', 'metered', 0, 0.4, 0, 0)
        """,
    )
  })
}

// Enters a stub whose dollars all go to that line, beside whatever else the statement does.
fn pay_by_hand(line: Int, usd: Int, beside: sql.Fragment<Beside>) -> sql.Statement {
  """
    with used as (
      insert into stub (collector_id, book_id, number, state, entered_by)
      values (2, 1, 50, 'used', 2) returning id),
    entered as (
      insert into receipt
        (id, collector_id, book_id, number, household_id, paid_on, usd, lbp, credit_usd)
      select id, 2, 1, 50, 1, '2027-03-01', {usd}::bigint, 0, {usd}::bigint from used),
    {beside}
    insert into payment (receipt_id, line_id, amount_usd) select id, {line}, {usd}::bigint from used
    """
}

type Beside {}

test "the database refuses to pay a line while an older one is unpaid" {
  with_server(() => {
    round = start_round()
    _ = (bill(round.home, "2027-01", 1100), bill(round.home, "2027-02", 1150))

    // These are January's power, and February's amperage, in part and in full.
    for (line, usd) in [(2, 5), (3, 5), (2, 40), (3, 10)] {
      scene.expect_refused(
        if usd == 5 { "part_payment_skips_no_line" } else { "oldest_line_is_paid_down_first" },
        pay_by_hand(
          line,
          usd,
          "paid as (update line set unpaid_usd = unpaid_usd - {usd}::bigint where id = {line})",
        ),
      )
    }

    _ = scene.set_tariff("2027-03")
    new_line: sql.Fragment<Beside> = """
      issued as (insert into bill values (1, '2027-03', 1150, 1150)),
      added as (insert into line values (5, 1, '2027-03', 'amperage', 5, 2, 10, 0))
      """
    scene.expect_refused("prepaid_line_skips_no_line", pay_by_hand(5, 10, new_line))
  })
}

fn withdrawing(stub: Int) -> sql.Fragment<Beside> {
  """
    recorded as (
      insert into withdrawal (entry, reason, withdrawn_by)
      select jsonb_build_object('stub', to_jsonb(receipt), 'receipt', to_jsonb(receipt)), 'x', 1
      from receipt where id = {stub}),
    gone as (delete from stub where id = {stub})
    """
}

test "behind an unpaid line, the database lets only a settled one have a payment replaced" {
  with_server(() => {
    round = start_round()
    _ = (bill(round.home, "2027-01", 1100), bill(round.home, "2027-02", 1150))
    _ = (round.pay(1, usd: 10), round.pay(2, usd: 40), round.pay(3, usd: 5))
    _ = scene.withdraw("/stubs/1")
    scene.expect_refused("part_payment_skips_no_line", pay_by_hand(3, 5, withdrawing(3)))
    scene.expect_refused("line_adds_up", pay_by_hand(2, 39, withdrawing(2)))
    scene.send_sql(pay_by_hand(2, 40, withdrawing(2)))
    expect unpaid(round.home) == "10.00 5.00 20.00"
  })
}

test "receipts are spent by the day they were paid, and the database refuses another order" {
  with_server(() => {
    round = start_round()
    _ = (round.pay(1, usd: 20), round.pay(2, usd: 20, on: "2027-02-01"))
    _ = (round.pay(3, usd: 20, on: "2027-02-01"), scene.set_tariff("2027-01"))
    for receipt in [1, 3] {
      scene.expect_refused(
        "receipts_are_spent_in_order",
        """
          with issued as (
            insert into bill (household_id, month, meter_start, meter_end)
            values (1, '2027-01', 1000, 1000)),
          added as (
            insert into line
              (household_id, month, kind, quantity, unit_price_usd, amount_usd, unpaid_usd)
            values (1, '2027-01', 'amperage', 5, 2, 10, 0), (1, '2027-01', 'metered', 0, 0.4, 0, 0)
            returning id, kind)
          insert into payment (receipt_id, line_id, amount_usd)
          select {receipt}, id, 10 from added where kind = 'amperage'
          """,
      )
    }

    _ = bill(round.home, "2027-01", 1050)
    left = [1, 2, 3].map(id => operator().get("/receipts/{id}").json_at("unapplied_usd"))
    expect left.join(" ") == "20.00 0.00 10.00"
  })
}

// Three receipts of $4 pay a bill of $6, in three parts of $2 that are saved in every order.
test "the database takes several payments at once exactly if they skip no older receipt" {
  with_server(() => {
    round = start_round()
    _ = (round.pay(1, usd: 4), round.pay(2, usd: 4, on: "2027-02-01"))
    _ = (round.pay(3, usd: 4, on: "2027-02-01"), scene.set_tariff("2027-01"))
    for choice in 0..27 {
      spent: List<Int> = [choice / 9 + 1, choice / 3 % 3 + 1, choice % 3 + 1]
      statement: sql.Statement = """
        with issued as (
          insert into bill (household_id, month, meter_start, meter_end)
          values (1, '2027-01', 1000, 1000)),
        added as (
          insert into line
            (household_id, month, kind, quantity, unit_price_usd, amount_usd, unpaid_usd)
          values (1, '2027-01', 'amperage', 3, 2, 6, 0) returning id)
        insert into payment (receipt_id, line_id, amount_usd)
        select unnest({spent}::bigint[]), id, 2 from added
        """

      if spent.sorted() == [2, 2, 3] {
        scene.send_sql(statement)
        expect scene.withdraw_bill(round.home, "2027-01", "{choice}").status() == 204
      } else if spent.min() == spent.max() {
        scene.expect_refused("receipt_is_not_overspent", statement)
      } else {
        scene.expect_refused("receipts_are_spent_in_order", statement)
      }
    }
  })
}

test "a payment out of order isn't excused by one from another commit or another household" {
  with_server(() => {
    round = start_round()
    _ = (bill(round.home, "2027-01", 1000), scene.set_tariff("2027-02"))
    _ = (round.pay(1, usd: 20), round.pay(2, usd: 20, on: "2027-02-01"))
    _ = Round { ..round, home: scene.add_household("Khoury") }.pay(3, usd: 20)

    // Receipt 1 jumps ahead of 2, next to its payment for January, and then next to Khoury's.
    for id in [0, 8] {
      scene.expect_refused(
        "receipts_are_spent_in_order",
        """
          with issued as (
            insert into bill (household_id, month, meter_start, meter_end)
            select id, '2027-02', 1000, 1000 from household),
          added as (
            insert into line
              (id, household_id, month, kind, quantity, unit_price_usd, amount_usd, unpaid_usd)
            select 10 + id, id, '2027-02', 'amperage', 5, 2, 10, 0 from household)
          insert into payment (id, receipt_id, line_id, amount_usd)
          values ({id}, 1, 11, 10), (9, 3, 12, 10)
          """,
      )
    }
  })
}
