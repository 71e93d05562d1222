// The tables, and the rules that the database checks before each commit.
//
// The steps are a history, so a later one can end a rule. Each rule here is in force unless its
// comment begins "No longer in force", and says what took its place. When you end one, mark it so.
import server/db
import server/db_rules
import server/idempotency_sql

pub type Migrations {}

// At startup the server runs any of these that it hasn't run before. To change a table, add a step
// at the end, and never edit one that has run. For a rule that spans rows, such as a total, add a
// step from server/db_rules.
pub Migrations is db.Schema {
  steps = [
    // Another app has another id, so neither starts on the other's database. Only change it if you
    // copy this project to begin a new app.
    db.app_id("7308fdd47f45a5ff"),
    idempotency_sql.create_table,
    db.step(
      "create_account",
      """
        create table account (
          id bigserial primary key,
          name text not null,
          role text not null check (role in ('collector', 'operator')),
          token_hash bytea unique);
        insert into account (name, role) values ('admin', 'operator')
        """,
    ),
    db.step(
      "create_rate",
      """
        create table rate (
          day date primary key,
          lbp_per_usd bigint not null check (lbp_per_usd > 0))
        """,
    ),
    db.step(
      "create_household",
      """
        create table household (
          id bigserial primary key,
          name text not null,
          address text not null,
          amps bigint not null,
          opening_reading bigint not null)
        """,
    ),
    db.step(
      "create_tariff",
      """
        create table tariff (
          month text primary key,
          usd_per_amp numeric(6, 2) not null,
          usd_per_kwh numeric(7, 4) not null)
        """,
    ),
    db.step(
      "create_bill",
      """
        create table bill (
          household_id bigint not null references household,
          month text not null references tariff,
          meter_start bigint not null,
          meter_end bigint not null,
          old_meter_end bigint,
          new_meter_start bigint,
          primary key (household_id, month));
        create table line (
          id bigserial primary key,
          household_id bigint not null,
          month text not null,
          kind text not null check (kind in ('amperage', 'metered')),
          quantity bigint not null,
          unit_price_usd numeric(8, 4) not null,
          amount_usd numeric(14, 2) not null,
          unpaid_usd numeric(14, 2) not null,
          constraint line_is_not_overpaid check (unpaid_usd between 0 and amount_usd),
          unique (household_id, month, kind),
          foreign key (household_id, month) references bill on delete cascade);
        create index unpaid_line on line (month, id) where unpaid_usd > 0
        """,
    ),
    db.step(
      "create_book",
      """
        create table book (
          id bigserial primary key,
          collector_id bigint not null references account,
          series text not null,
          first_number bigint not null,
          last_number bigint not null check (last_number >= first_number),
          closed_at timestamptz,
          unique (collector_id, id));
        create index book_by_number on book (series, last_number)
        """,
    ),
    db_rules.on_insert(
      "books_share_no_number",
      "book",
      """
        not exists (select 1 from book other
          where other.series = new.series and other.id <> new.id
            and other.first_number <= new.last_number and new.first_number <= other.last_number)
        """,
      message: "Another book of that series has some of those numbers.",
    ),
    db.step(
      "create_stub",
      """
        create table stub (
          id bigserial primary key,
          collector_id bigint not null,
          book_id bigint not null,
          number bigint not null,
          state text not null check (state in ('used', 'voided', 'blank')),
          reason text check ((reason is not null) = (state = 'voided')),
          entered_by bigint not null references account,
          entered_at timestamptz not null default now(),
          constraint number_is_entered_once unique (book_id, number),
          foreign key (collector_id, book_id) references book (collector_id, id))
        """,
    ),
    db_rules.always(
      "closed_book_is_whole",
      "book",
      """
        closed_at is null or last_number - first_number + 1 = (select count(*) from stub
          where book_id = book.id and number between book.first_number and book.last_number)
        """,
    ),
    // No longer in force: this step's check on lbp_per_usd, and its receipt_is_fully_credited.
    // add_receipt_change replaces both. The rest of the step stands.
    db.step(
      "create_receipt",
      """
        alter table rate add unique (day, lbp_per_usd);
        alter table stub add unique (id, collector_id, book_id, number);
        create table receipt (
          id bigint primary key,
          collector_id bigint not null,
          book_id bigint not null,
          number bigint not null,
          household_id bigint not null references household,
          paid_on date not null,
          usd numeric(14, 2) not null check (usd >= 0),
          lbp numeric(14, 0) not null check (lbp >= 0),
          lbp_per_usd bigint check ((lbp_per_usd is null) = (lbp = 0)),
          credit_usd numeric(14, 2) not null,
          foreign key (id, collector_id, book_id, number)
            references stub (id, collector_id, book_id, number) on delete cascade,
          constraint receipt_has_its_days_rate
            foreign key (paid_on, lbp_per_usd) references rate (day, lbp_per_usd),
          constraint receipt_is_fully_credited
            check (credit_usd = usd + coalesce(round(lbp / lbp_per_usd, 2), 0)));
        create index receipt_by_collector on receipt (collector_id, id);
        create index receipt_by_book on receipt (book_id, id);
        create index receipt_by_household on receipt (household_id, id);
        create index receipt_by_day on receipt (paid_on, id)
        """,
    ),
    db_rules.on_update("receipt_is_final", "receipt", "false"),
    db_rules.always(
      "used_stub_has_receipt",
      "stub",
      "(state = 'used') = exists (select 1 from receipt where receipt.id = stub.id)",
    ),
    db.step(
      "create_payment",
      """
        create table payment (
          id bigserial primary key,
          receipt_id bigint not null references receipt on delete cascade,
          line_id bigint not null references line on delete cascade,
          amount_usd numeric(14, 2) not null check (amount_usd > 0));
        create index payment_by_receipt on payment (receipt_id);
        create index payment_by_line on payment (line_id)
        """,
    ),
    db_rules.always(
      "line_adds_up",
      "line",
      """
        amount_usd - unpaid_usd
          = (select coalesce(sum(amount_usd), 0) from payment where line_id = line.id)
        """,
    ),
    db_rules.always(
      "receipt_is_not_overspent",
      "receipt",
      """
        credit_usd
          >= (select coalesce(sum(amount_usd), 0) from payment where receipt_id = receipt.id)
        """,
    ),
    db_rules.on_insert(
      "receipt_pays_its_household",
      "payment",
      """
        (select household_id from receipt where id = new.receipt_id)
          = (select household_id from line where id = new.line_id)
        """,
    ),
    db_rules.on_update("payment_is_final", "payment", "false"),
    db_rules.on_delete(
      "payment_stays",
      "payment",
      """
        not exists (select 1 from receipt where id = old.receipt_id)
          or not exists (select 1 from line where id = old.line_id)
        """,
    ),
    db.step(
      "create_handover",
      """
        create table handover (
          id bigserial primary key,
          collector_id bigint not null references account,
          handed_on date not null,
          usd numeric(14, 2) not null check (usd >= 0),
          lbp numeric(14, 0) not null check (lbp >= 0),
          received_by bigint not null references account);
        create index handover_by_collector on handover (collector_id, id)
        """,
    ),
    db.step(
      "create_withdrawal",
      """
        create table withdrawal (
          id bigserial primary key,
          entry text not null,
          reason text not null,
          withdrawn_by bigint not null references account,
          withdrawn_at timestamptz not null default now())
        """,
    ),
    db.step(
      "index_unpaid_line_by_household",
      """
        create index concurrently if not exists unpaid_line_by_household
          on line (household_id, month) where unpaid_usd > 0
        """,
    ),
    // A household owes only what its receipts don't cover, so no money lies unused beside a debt.
    db_rules.always(
      "credit_is_applied",
      "household",
      """
        (select coalesce(sum(unpaid_usd), 0) = greatest(0, coalesce(sum(amount_usd), 0)
            - (select coalesce(sum(credit_usd), 0) from receipt where household_id = household.id))
          from line where household_id = household.id)
        """,
    ),
    // No longer in force: see part_payment_skips_no_line and the two rules after it.
    db_rules.on_insert(
      "oldest_line_is_paid_first",
      "payment",
      """
        not exists (select 1 from line paid join line older on older.household_id = paid.household_id
          where paid.id = new.line_id and older.unpaid_usd > 0
            and (older.month, older.kind = 'metered') < (paid.month, paid.kind = 'metered'))
        """,
    ),
    // No longer in force: see receipts_are_spent_in_order.
    db_rules.on_insert(
      "oldest_receipt_is_spent_first",
      "payment",
      """
        exists (select 1 from line where unpaid_usd > 0
          and household_id = (select household_id from receipt where id = new.receipt_id))
        or not exists (select 1 from receipt spent
          join receipt older on older.household_id = spent.household_id
          where spent.id = new.receipt_id and (older.paid_on, older.id) < (spent.paid_on, spent.id)
            and older.credit_usd > (select coalesce(sum(part.amount_usd), 0) from payment part
              where part.receipt_id = older.id))
        """,
    ),
    db.step(
      "index_withdrawal_by_stub",
      """
        create index concurrently if not exists withdrawal_by_stub
          on withdrawal (((entry::jsonb -> 'stub' ->> 'id')::bigint))
        """,
    ),
    db.step(
      "index_withdrawal_by_handover",
      """
        create index concurrently if not exists withdrawal_by_handover
          on withdrawal (((entry::jsonb -> 'handover' ->> 'id')::bigint))
        """,
    ),
    // What's been entered is never edited, and only leaves by a withdrawal that keeps its amounts.
    // These read the JSON of withdrawals.Entry.
    db_rules.on_update("stub_is_final", "stub", "false"),
    db_rules.on_delete(
      "stub_goes_by_withdrawal",
      "stub",
      "exists (select 1 from withdrawal where (entry::jsonb -> 'stub' ->> 'id')::bigint = old.id)",
    ),
    db_rules.on_delete(
      "receipt_goes_by_withdrawal",
      "receipt",
      """
        exists (select 1 from withdrawal where (entry::jsonb -> 'stub' ->> 'id')::bigint = old.id
          and entry::jsonb -> 'receipt' @> jsonb_build_object('household_id', old.household_id,
            'usd', old.usd, 'lbp', old.lbp, 'credit_usd', old.credit_usd))
        """,
    ),
    db_rules.on_update("handover_is_final", "handover", "false"),
    db_rules.on_delete(
      "handover_goes_by_withdrawal",
      "handover",
      """
        exists (select 1 from withdrawal where (entry::jsonb -> 'handover' ->> 'id')::bigint = old.id
          and entry::jsonb -> 'handover' @> jsonb_build_object('collector_id', old.collector_id,
            'usd', old.usd, 'lbp', old.lbp))
        """,
    ),
    db_rules.on_insert(
      "only_an_operator_withdraws",
      "withdrawal",
      "exists (select 1 from account where id = new.withdrawn_by and role = 'operator')",
    ),
    db_rules.on_update("withdrawal_is_final", "withdrawal", "false"),
    db_rules.on_delete("withdrawal_stays", "withdrawal", "false"),
    // A line could also reopen by being given a new price, or by being swapped for another.
    db_rules.on_update(
      "line_keeps_its_price",
      "line",
      """
        (new.household_id, new.month, new.kind, new.quantity, new.unit_price_usd, new.amount_usd)
          = (old.household_id, old.month, old.kind, old.quantity, old.unit_price_usd, old.amount_usd)
        """,
    ),
    db_rules.on_delete(
      "line_goes_with_its_bill",
      "line",
      "not exists (select 1 from bill where household_id = old.household_id and month = old.month)",
    ),
    db_rules.on_delete(
      "only_the_latest_bill_goes",
      "bill",
      "not exists (select 1 from bill where household_id = old.household_id and month > old.month)",
    ),
    db.step(
      "check_line_amount",
      """
        alter table line add constraint line_is_priced_to_the_cent
          check (amount_usd = round(quantity * unit_price_usd, 2)) not valid
        """,
    ),
    db.step(
      "validate_line_amount",
      "alter table line validate constraint line_is_priced_to_the_cent",
    ),
    // Or a book could close by giving up the numbers that are missing.
    db_rules.on_update(
      "book_keeps_its_numbers",
      "book",
      """
        (new.collector_id, new.series, new.first_number, new.last_number)
          = (old.collector_id, old.series, old.first_number, old.last_number)
        """,
    ),
    db.step(
      "check_handover_receiver",
      """
        alter table handover add constraint nobody_receives_their_own_cash
          check (received_by <> collector_id) not valid
        """,
    ),
    db.step(
      "validate_handover_receiver",
      "alter table handover validate constraint nobody_receives_their_own_cash",
    ),
    // A new payment leaves no money on an older receipt of its household. Earlier payments aren't
    // held to that, since a late stub can be older than a receipt that's been spent.
    //
    // The last clause is the rule, and the first two save adding up the older receipts each time.
    // If the same transaction (xmin) goes on to spend a receipt that's no older, that payment's
    // check covers this one. And while a household still owes, credit_is_applied leaves nothing on
    // any of its receipts.
    db_rules.on_insert(
      "receipts_are_spent_in_order",
      "payment",
      """
        exists (select 1 from payment this, payment next, receipt spent, receipt newer
          where this.id = new.id and next.id = new.id + 1 and next.xmin = this.xmin
            and spent.id = new.receipt_id and newer.id = next.receipt_id
            and newer.household_id = spent.household_id
            and (newer.paid_on, newer.id) >= (spent.paid_on, spent.id))
        or exists (select 1 from line where unpaid_usd > 0
          and household_id = (select household_id from receipt where id = new.receipt_id))
        or not exists (select 1 from receipt spent
          join receipt older on older.household_id = spent.household_id
          where spent.id = new.receipt_id and (older.paid_on, older.id) < (spent.paid_on, spent.id)
            and older.credit_usd > (select coalesce(sum(part.amount_usd), 0) from payment part
              where part.receipt_id = older.id))
        """,
    ),
    db_rules.drop("oldest_receipt_is_spent_first"),
    // A number is only unique within a book, so a stub has to be, and stay, in the book that has
    // it.
    db_rules.on_insert(
      "stub_is_in_its_book",
      "stub",
      """
        exists (select 1 from book
          where id = new.book_id and new.number between first_number and last_number)
        """,
    ),
    // The foreign key alone lets one statement delete a book and add another with its id.
    db_rules.on_delete(
      "book_with_stubs_stays",
      "book",
      "not exists (select 1 from stub where book_id = old.id)",
    ),
    db.step(
      "index_withdrawal_by_household",
      """
        create index concurrently if not exists withdrawal_by_household
          on withdrawal (((entry::jsonb -> 'bill' ->> 'household_id')::bigint))
        """,
    ),
    // A bill that's issued again has new lines, so an earlier withdrawal doesn't cover it.
    db_rules.on_delete(
      "paid_line_goes_by_withdrawal",
      "line",
      """
        old.unpaid_usd = old.amount_usd or exists (select 1 from withdrawal
          where (entry::jsonb -> 'bill' ->> 'household_id')::bigint = old.household_id
            and entry::jsonb -> 'bill' -> 'lines' @> jsonb_build_array(jsonb_build_object(
              'id', old.id, 'amount_usd', old.amount_usd, 'unpaid_usd', old.unpaid_usd)))
        """,
    ),
    // Or a paid line could be marked unpaid, and deleted before line_adds_up looks at it.
    db_rules.on_update(
      "reopened_line_stays",
      "line",
      "new.unpaid_usd <= old.unpaid_usd or exists (select 1 from line where id = old.id)",
    ),
    db.step(
      "end_stored_admin_token",
      """
        update account set token_hash = null where id = 1;
        alter table account add constraint admin_has_no_stored_token
          check (id <> 1 or token_hash is null)
        """,
    ),
    // A receipt has a rate exactly if it has pounds or change, and is credited in full at that
    // rate. receipt_check is the name that Postgres gave the check on lbp_per_usd.
    db.step(
      "add_receipt_change",
      """
        alter table receipt
          add column change_lbp numeric(14, 0) not null default 0,
          add constraint change_is_for_dollars
            check (change_lbp = 0 or (change_lbp > 0 and lbp = 0 and credit_usd > 0)) not valid,
          drop constraint receipt_check,
          add constraint receipt_check
            check ((lbp_per_usd is null) = (lbp = 0 and change_lbp = 0)) not valid,
          drop constraint receipt_is_fully_credited,
          add constraint receipt_is_fully_credited
            check (credit_usd = round(usd + coalesce((lbp - change_lbp) / lbp_per_usd, 0), 2))
            not valid
        """,
    ),
    db.step(
      "validate_receipt_change",
      """
        alter table receipt validate constraint change_is_for_dollars,
          validate constraint receipt_check, validate constraint receipt_is_fully_credited
        """,
    ),
    db_rules.on_delete(
      "change_goes_by_withdrawal",
      "receipt",
      """
        old.change_lbp = 0 or exists (select 1 from withdrawal
          where (entry::jsonb -> 'stub' ->> 'id')::bigint = old.id
            and entry::jsonb -> 'receipt' @> jsonb_build_object('change_lbp', old.change_lbp))
        """,
    ),
    db.step(
      "create_exchange",
      """
        create table exchange (
          id bigserial primary key,
          collector_id bigint not null references account,
          exchanged_on date not null,
          gave text not null check (gave in ('usd', 'lbp')),
          usd numeric(14, 2) not null check (usd > 0),
          lbp numeric(14, 0) not null check (lbp > 0),
          recorded_by bigint not null references account,
          constraint nobody_records_their_own_exchange check (recorded_by <> collector_id));
        create index exchange_by_collector on exchange (collector_id, id)
        """,
    ),
    db_rules.on_update("exchange_is_final", "exchange", "false"),
    db.step(
      "index_withdrawal_by_exchange",
      """
        create index concurrently if not exists withdrawal_by_exchange
          on withdrawal (((entry::jsonb -> 'exchange' ->> 'id')::bigint))
        """,
    ),
    db_rules.on_delete(
      "exchange_goes_by_withdrawal",
      "exchange",
      """
        exists (select 1 from withdrawal where (entry::jsonb -> 'exchange' ->> 'id')::bigint = old.id
          and entry::jsonb -> 'exchange' @> jsonb_build_object('collector_id', old.collector_id,
            'gave', old.gave, 'usd', old.usd, 'lbp', old.lbp))
        """,
    ),
    db.step(
      "create_write_off",
      """
        create table write_off (
          id bigserial primary key,
          collector_id bigint not null references account,
          written_off_on date not null,
          usd numeric(14, 2) not null check (usd >= 0),
          lbp numeric(14, 0) not null check (lbp >= 0),
          reason text not null,
          recorded_by bigint not null references account,
          constraint nobody_forgives_themselves check (recorded_by <> collector_id));
        create index write_off_by_collector on write_off (collector_id, id)
        """,
    ),
    db_rules.on_update("write_off_is_final", "write_off", "false"),
    // This is about a new write-off only, since a later correction may leave its collector over.
    db_rules.on_insert(
      "write_off_is_within_shortage",
      "write_off",
      """
        (new.usd = 0 or 0 <=
          (select coalesce(sum(usd), 0) from receipt where collector_id = new.collector_id)
          + (select coalesce(sum(case gave when 'usd' then -usd else usd end), 0) from exchange
            where collector_id = new.collector_id)
          - (select coalesce(sum(usd), 0) from handover where collector_id = new.collector_id)
          - (select coalesce(sum(usd), 0) from write_off where collector_id = new.collector_id))
        and (new.lbp = 0 or 0 <=
          (select coalesce(sum(lbp - change_lbp), 0) from receipt
            where collector_id = new.collector_id)
          + (select coalesce(sum(case gave when 'lbp' then -lbp else lbp end), 0) from exchange
            where collector_id = new.collector_id)
          - (select coalesce(sum(lbp), 0) from handover where collector_id = new.collector_id)
          - (select coalesce(sum(lbp), 0) from write_off where collector_id = new.collector_id))
        """,
    ),
    db.step(
      "index_withdrawal_by_write_off",
      """
        create index concurrently if not exists withdrawal_by_write_off
          on withdrawal (((entry::jsonb -> 'write_off' ->> 'id')::bigint))
        """,
    ),
    db_rules.on_delete(
      "write_off_goes_by_withdrawal",
      "write_off",
      """
        exists (select 1 from withdrawal
          where (entry::jsonb -> 'write_off' ->> 'id')::bigint = old.id
            and entry::jsonb -> 'write_off' @> jsonb_build_object('collector_id', old.collector_id,
              'usd', old.usd, 'lbp', old.lbp))
        """,
    ),
    db.step(
      "index_void_by_collector",
      """
        create index concurrently if not exists void_by_collector
          on stub (collector_id, id) where state = 'voided'
        """,
    ),
    // These three keep new money off a line while an older line is unpaid, whether it pays part of
    // the line, lowers what's unpaid on it, or arrives with it. Earlier payments aren't held to
    // that, since a withdrawal can leave an old line unpaid behind a settled one. A line that was
    // settled and stays so may have a withdrawn receipt's payments replaced, as in a correction.
    db_rules.on_insert(
      "part_payment_skips_no_line",
      "payment",
      """
        not exists (select 1 from line paid join line older on older.household_id = paid.household_id
          where paid.id = new.line_id and paid.unpaid_usd > 0 and older.unpaid_usd > 0
            and (older.month, older.kind = 'metered') < (paid.month, paid.kind = 'metered'))
        """,
    ),
    db_rules.on_update(
      "oldest_line_is_paid_down_first",
      "line",
      """
        new.unpaid_usd >= old.unpaid_usd or not exists (select 1 from line older
          where older.household_id = new.household_id and older.unpaid_usd > 0
            and (older.month, older.kind = 'metered') < (new.month, new.kind = 'metered'))
        """,
    ),
    db_rules.on_insert(
      "prepaid_line_skips_no_line",
      "line",
      """
        new.unpaid_usd = new.amount_usd or not exists (select 1 from line older
          where older.household_id = new.household_id and older.unpaid_usd > 0
            and (older.month, older.kind = 'metered') < (new.month, new.kind = 'metered'))
        """,
    ),
    db_rules.drop("oldest_line_is_paid_first"),
    // The first bill has counted from it, so a change would mend nothing.
    db_rules.on_update(
      "billed_opening_reading_stays",
      "household",
      """
        new.opening_reading = old.opening_reading
          or not exists (select 1 from bill where household_id = old.id)
        """,
    ),
    // These are about new rows only, since earlier releases stored some with a mistyped year.
    db_rules.on_insert("receipt_is_not_too_early", "receipt", "new.paid_on >= '2000-01-01'"),
    db_rules.on_insert("handover_is_not_too_early", "handover", "new.handed_on >= '2000-01-01'"),
    db_rules.on_insert("exchange_is_not_too_early", "exchange", "new.exchanged_on >= '2000-01-01'"),
    db_rules.on_insert("rate_is_not_too_early", "rate", "new.day >= '2000-01-01'"),
    db_rules.on_insert("tariff_is_not_too_early", "tariff", "new.month >= '2000-01'"),
    db_rules.on_insert("bill_is_not_too_early", "bill", "new.month >= '2000-01'"),
  ]
}
