import sql
import server/db { Schema }
import server/scenarios
import server/test_db
import ./main
import ./scene { admin_token, unpaid, withdraw }

with scenarios

// Returns the steps that came before the one which added that index.
fn steps_before(name: Str) -> List<db.Step> {
  at = Migrations.steps.find_where(step => {
    step.statement().text_if_constant() is some(text) and text.contains(name)
  })

  copy Migrations.steps[..(at else panic("a step adds it"))]
}

// Each of these releases ended just before the next one added the index that's named.
const first_release: List<db.Step> = steps_before("unpaid_line_by_household")
const release_with_stored_admin_tokens: List<db.Step> = steps_before("withdrawal_by_household")
const release_with_early_years: List<db.Step> = steps_before("void_by_collector")

// A withdrawal left January unpaid behind a February that's partly paid.
const first_release_rows: Sql = """
  insert into account (name, role) values ('Ali', 'collector');
  insert into household (name, address, amps, opening_reading) values ('Haddad', 'Hamra', 5, 0);
  insert into tariff values ('2027-01', 2, 0.3875), ('2027-02', 2, 0.4);
  insert into bill values (1, '2027-01', 0, 2), (1, '2027-02', 2, 2);
  insert into book (collector_id, series, first_number, last_number) values (2, '', 1, 50);
  with billed as (
    insert into line (household_id, month, kind, quantity, unit_price_usd, amount_usd, unpaid_usd)
    values (1, '2027-01', 'amperage', 5, 2, 10, 10),
      (1, '2027-01', 'metered', 2, 0.3875, 0.78, 0.78),
      (1, '2027-02', 'amperage', 5, 2, 10, 6),
      (1, '2027-02', 'metered', 0, 0.4, 0, 0)),
  used as (
    insert into stub (id, collector_id, book_id, number, state, entered_by)
    values (2, 2, 1, 2, 'used', 2)),
  entered as (insert into receipt values (2, 2, 1, 2, 1, '2027-02-20', 4, 0, null, 4))
  insert into payment (receipt_id, line_id, amount_usd) values (2, 3, 4);
  insert into withdrawal (entry, reason, withdrawn_by) values ('\{"stub":\{"id":1}}', 'wrong', 1)
  """

test "the later rules can be added to rows that the first release saved" {
  test_db.run(
    main.main,
    first_release,
    autostart: false,
    settings: ["ADMIN_TOKEN={admin_token}", "PORT=8090"],
    inserts: [first_release_rows],
    () => {
      // Each migration takes about 0.2 s of a scene's time, and autostart only waits for 10.
      _ = scenarios.start_command("")
      expect scenarios.becomes_true(1m, () => scene.operator().get("/healthz").end is :status(200))

      expect unpaid(1) == "10.00 0.78 6.00"
      expect scene.operator().get("/receipts/2").int_at("change_lbp") == 0
      scene.expect_refused("withdrawal_stays", "delete from withdrawal")
      expect withdraw("/stubs/2").status() == 204
      expect unpaid(1) == "10.00 0.78 10.00"
    },
  )
}

// Each account's token is its id, 64 times over.
const stored_tokens: Sql = """
  insert into account (name, role) values ('Sami', 'operator');
  update account set token_hash = sha256(repeat(id::text, 64)::bytea)
  """

test "a token that an earlier release stored for account 1 stops working, and others go on" {
  test_db.run(
    main.main,
    release_with_stored_admin_tokens,
    settings: ["ADMIN_TOKEN={admin_token}"],
    inserts: [stored_tokens],
    () => {
      expect scene.with_token("spare", "1".repeat(64)).get("/accounts").status() == 401
      expect scene.with_token("Sami", "2".repeat(64)).get("/accounts").status() == 200
      expect scene.operator().get("/accounts").status() == 200
    },
  )
}

// A $5 receipt has paid half of a bill, and has been handed in.
const mistyped_years: Sql = """
  insert into account (name, role) values ('Ali', 'collector');
  insert into household (name, address, amps, opening_reading) values ('Haddad', 'Hamra', 5, 0);
  insert into rate values ('0226-12-05', 89500);
  insert into tariff values ('0226-12', 2, 0.4);
  insert into bill values (1, '0226-12', 0, 0);
  insert into book (collector_id, series, first_number, last_number) values (2, '', 1, 50);
  with billed as (
    insert into line (household_id, month, kind, quantity, unit_price_usd, amount_usd, unpaid_usd)
    values (1, '0226-12', 'amperage', 5, 2, 10, 5), (1, '0226-12', 'metered', 0, 0.4, 0, 0)),
  used as (
    insert into stub (collector_id, book_id, number, state, entered_by) values (2, 1, 1, 'used', 1)),
  entered as (insert into receipt values (1, 2, 1, 1, 1, '0226-12-05', 5, 0, null, 5))
  insert into payment (receipt_id, line_id, amount_usd) values (1, 1, 5);
  insert into handover values (1, 2, '0226-12-05', 5, 0, 1);
  insert into exchange values (1, 2, '0226-12-05', 'usd', 1, 89500, 1)
  """

test "entries that were stored with an early year stand, and can be withdrawn" {
  test_db.run(
    main.main,
    release_with_early_years,
    settings: ["ADMIN_TOKEN={admin_token}"],
    inserts: [mistyped_years],
    () => {
      expect scene.balance(1).body
        == `{"billed_usd":10.00,"credited_usd":5.00,"unpaid_usd":5.00,"unapplied_usd":0.00}`
      statement = scene.operator().get("/accounts/2/statement")
      expect scene.column(statement, "items", "day") == `"0226-12-05"`
      expect scene.figures(statement, "items.0.cash")
        == "collected 5.00, exchanged_out 1.00, handed_in 5.00, over 1.00; "
          + "exchanged_in 89500, short 89500"

      ali = scene.Collector { id: 2, client: scene.with_new_token("Ali", 2) }
      expect scene.Round { collector: ali, book: 1, home: 1 }.pay(2, usd: 1).status() == 201
      for path in ["/stubs/1", "/handovers/1", "/exchanges/1"] {
        expect withdraw(path).status() == 204
      }

      expect scene.bill(1, "2027-01", 0).status() == 201 and unpaid(1) == "9.00 10.00"
      expect scene.operator().delete("/households/1/bills/2027-01").status() == 204
      expect scene.withdraw_bill(1, "0226-12", "k").status() == 204
    },
  )
}

test "the database refuses a new row with an early year" {
  scene.with_server(() => {
    _ = (scene.start_round(), scene.set_tariff("2027-01"))
    scene.expect_refused("rate_is_not_too_early", "insert into rate values ('1999-12-31', 1)")
    scene.expect_refused("tariff_is_not_too_early", "insert into tariff values ('1999-12', 1, 1)")
    scene.expect_refused(
      "bill_is_not_too_early",
      """
        with issued as (insert into bill values (1, '1999-12', 0, 0) returning month)
        update tariff set month = (select month from issued)
        """,
    )
    scene.expect_refused(
      "handover_is_not_too_early",
      "insert into handover values (1, 2, '1999-12-31', 5, 0, 1)",
    )
    scene.expect_refused(
      "exchange_is_not_too_early",
      "insert into exchange values (1, 2, '1999-12-31', 'usd', 1, 1, 1)",
    )
    scene.expect_refused(
      "receipt_is_not_too_early",
      """
        with used as (insert into stub values (1, 2, 1, 1, 'used', null, 1))
        insert into receipt values (1, 2, 1, 1, 1, '1999-12-31', 5, 0, null, 5)
        """,
    )
  })
}
