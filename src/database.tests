import sql
import server/db { Schema }
import server/scenarios
import server/test_db
import ./main
import ./scene { admin_token, unpaid, withdraw }

with scenarios

// A withdrawal left January unpaid behind a February that's partly paid.
const first_release_rows: Sql = """
  insert into account (name, role) values ('Ali', 'collector');
  insert into household (name, address, amps, opening_reading) values ('Haddad', 'Hamra', 5, 0);
  insert into tariff values ('2027-01', 2, 0.3875), ('2027-02', 2, 0.4);
  insert into bill values (1, '2027-01', 0, 2), (1, '2027-02', 2, 2);
  insert into book (collector_id, series, first_number, last_number) values (2, '', 1, 50);
  with billed as (
    insert into line (household_id, month, kind, quantity, unit_price_usd, amount_usd, unpaid_usd)
    values (1, '2027-01', 'amperage', 5, 2, 10, 10),
      (1, '2027-01', 'metered', 2, 0.3875, 0.78, 0.78),
      (1, '2027-02', 'amperage', 5, 2, 10, 6),
      (1, '2027-02', 'metered', 0, 0.4, 0, 0)),
  used as (
    insert into stub (id, collector_id, book_id, number, state, entered_by)
    values (2, 2, 1, 2, 'used', 2)),
  entered as (insert into receipt values (2, 2, 1, 2, 1, '2027-02-20', 4, 0, null, 4))
  insert into payment (receipt_id, line_id, amount_usd) values (2, 3, 4);
  insert into withdrawal (entry, reason, withdrawn_by) values ('\{"stub":\{"id":1}}', 'wrong', 1)
  """

test "the later rules can be added to rows that the first release saved" {
  test_db.run(
    main.main,
    Migrations.steps[..22],
    settings: ["ADMIN_TOKEN={admin_token}"],
    inserts: [first_release_rows],
    () => {
      expect unpaid(1) == "10.00 0.78 6.00"
      expect scene.operator().get("/receipts/2").int_at("change_lbp") == 0
      scene.expect_refused("withdrawal_stays", "delete from withdrawal")
      expect withdraw("/stubs/2").status() == 204
      expect unpaid(1) == "10.00 0.78 10.00"
    },
  )
}

// Each account's token is its id, 64 times over.
const stored_tokens: Sql = """
  insert into account (name, role) values ('Sami', 'operator');
  update account set token_hash = sha256(repeat(id::text, 64)::bytea)
  """

test "a token that an earlier release stored for account 1 stops working, and others go on" {
  test_db.run(
    main.main,
    Migrations.steps[..48],
    settings: ["ADMIN_TOKEN={admin_token}"],
    inserts: [stored_tokens],
    () => {
      expect scene.with_token("spare", "1".repeat(64)).get("/accounts").status() == 401
      expect scene.with_token("Sami", "2".repeat(64)).get("/accounts").status() == 200
      expect scene.operator().get("/accounts").status() == 200
    },
  )
}
