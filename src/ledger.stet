// Applies a household's receipts to its lines. This works in dollars that have already been
// credited, and reads neither the rates nor the collectors' cash.
import json { Json }
import sql { Row }
import time { YearMonth }
import server/db { Tx }
import server/http
import server/row
import server/row_ids { Id }
import server/verbs { Verbs }
import ./access { Bearer, Households, Ledger, Lines, Stubs, User }
import ./allocation { Amount }
import ./households
import ./money { Usd }
import ./power { LineKind }

pub fn add_routes(edit router: http.Router<Bearer>) {
  router.query("GET /households/:id/balance", show_balance)
}

// ## Paying

data Credit is Row { receipt_id: Id<Stubs>, left_usd: Amount }
data Debt is Row { line_id: Id<Lines>, owed_usd: Amount }
pub data Payment is Row { receipt_id: Id<Stubs>, line_id: Id<Lines>, amount_usd: Usd }

// Pays what the household owes from what's left of its receipts. Call it after any change to
// either, in the same transaction.
pub fn settle(edit tx: Tx, household: Id<Households>) {
  rows = access.ledger_of(household)
  credits = spare_credits(edit tx, rows)
  payments = share_out(credits, unpaid_lines(edit tx, rows))
  _ = tx.insert_all(rows.payments, payments)
  pay_down(edit tx, rows, payments)
}

// They're oldest first.
fn spare_credits(edit tx: Tx, rows: Ledger) -> List<Credit> {
  tx.all<Credit>("""
    select id as receipt_id, left_usd from (
      select receipt.id, paid_on, credit_usd - (select coalesce(sum(amount_usd), 0)
        from {rows.payments} where payment.receipt_id = receipt.id) as left_usd
      from {rows.receipts}) credit
    where left_usd > 0 order by paid_on, id
    """)
}

// They're oldest first.
fn unpaid_lines(edit tx: Tx, rows: Ledger) -> List<Debt> {
  tx.all<Debt>("""
    select id as line_id, unpaid_usd as owed_usd from {rows.lines}
    where unpaid_usd > 0 order by month, id
    """)
}

fn share_out(credits: [Credit], debts: [Debt]) -> List<Payment> {
  shares =
    allocation.allocate(credits.map(credit => credit.left_usd), debts.map(debt => debt.owed_usd))
  shares.map(share => Payment {
    receipt_id: credits[share.receipt].receipt_id,
    line_id: debts[share.line].line_id,
    amount_usd: share.amount,
  })
}

pub fn totals_by_line(payments: [Payment]) -> Map<Id<Lines>, Usd> {
  var totals = Map<Id<Lines>, Usd>()
  for payment in payments {
    totals.get_or_insert(payment.line_id, 0) += payment.amount_usd
  }

  totals
}

// Each update of a row in one transaction is slower than the last, so a line gets only one.
fn pay_down(edit tx: Tx, rows: Ledger, payments: [Payment]) {
  for id, amount in totals_by_line(payments) {
    tx.must_change("update {rows.lines} set unpaid_usd = unpaid_usd - {amount} where id = {id}")
  }
}

fn reopen(edit tx: Tx, rows: Ledger, payments: [Payment]) {
  for id, amount in totals_by_line(payments) {
    tx.must_change("update {rows.lines} set unpaid_usd = unpaid_usd + {amount} where id = {id}")
  }
}

// ## Withdrawing a receipt

// Takes the receipt's money off the lines that it paid, even settled ones. The same transaction has
// to delete the receipt, or the database refuses this.
pub fn take_back(edit tx: Tx, household: Id<Households>, receipt: Id<Stubs>) {
  rows = access.ledger_of(household)
  payments =
    tx.all<Payment>("select * from {rows.payments} where receipt_id = {receipt} order by line_id")
  reopen(edit tx, rows, payments)
}

// ## Replacing receipts
// A rate's correction reopens no settled line. Such a line stays marked as paid while its payments
// are deleted and made again, and the database refuses to commit unless they add up by then.

data PaymentOnLine is Row { payment: Payment, is_settled: Bool }

// Takes the receipts' money off the lines that aren't settled, and returns their other payments.
// The same transaction has to delete the receipts, and pass those payments to `cover_and_settle`.
pub fn take_back_unsettled(
  edit tx: Tx,
  household: Id<Households>,
  receipts: [Id<Stubs>],
) -> List<Payment> {
  rows = access.ledger_of(household)
  paid = tx.all<PaymentOnLine>("""
    select receipt_id, line_id, payment.amount_usd, unpaid_usd = 0 as is_settled
    from {rows.payments} join {rows.lines} on line.id = payment.line_id
    where receipt_id = any({receipts}) order by line_id
    """)
  reopen(edit tx, rows, paid.filter(part => not part.is_settled).map(part => part.payment))
  paid.filter(part => part.is_settled).map(part => part.payment)
}

// Like `settle`, but the money first makes up for the payments that settled lines have `lost`.
// Returns the payments that it made.
pub fn cover_and_settle(edit tx: Tx, household: Id<Households>, lost: [Payment]) -> List<Payment> {
  rows = access.ledger_of(household)
  gaps = totals_by_line(lost)
  credits = spare_credits(edit tx, rows)
  debts = gaps.map((line_id, owed_usd) => Debt { line_id, owed_usd }) + unpaid_lines(edit tx, rows)
  payments = share_out(credits, debts)
  _ = tx.insert_all(rows.payments, payments)
  pay_down(edit tx, rows, payments.filter(payment => not gaps.has(payment.line_id)))
  payments
}

// ## Reports

// The part of a receipt that went to one line.
pub data Applied is Json, Row {
  line_id: Id<Lines>,
  month: YearMonth,
  kind: LineKind,
  amount_usd: Usd,
}

pub fn applied(edit tx: Tx, household: Id<Households>, receipt: Id<Stubs>) -> List<Applied> {
  rows = access.ledger_of(household)
  tx.all<Applied>("""
    select line_id, month, kind, sum(payment.amount_usd) as amount_usd
    from {rows.payments} join {rows.lines} on line.id = payment.line_id
    where receipt_id = {receipt} group by line_id, month, kind order by month, line_id
    """)
}

// `unapplied_usd` is credit that's waiting for the next bill.
data Balance is Json { billed_usd: Usd, credited_usd: Usd, unpaid_usd: Usd, unapplied_usd: Usd }
data LineTotals is Row { billed_usd: Usd, unpaid_usd: Usd }

fn show_balance(user: User, edit tx: Tx, id: Id<Households>) -> Balance {
  rows = access.ledger_of(households.find_household(user, edit tx, id).id)
  LineTotals { billed_usd, unpaid_usd } = row.required(tx.one<LineTotals>("""
    select coalesce(sum(amount_usd), 0) as billed_usd, coalesce(sum(unpaid_usd), 0) as unpaid_usd
    from {rows.lines}
    """))
  credited_usd =
    row.required(tx.one<Usd>("select coalesce(sum(credit_usd), 0) from {rows.receipts}"))
  unapplied_usd = credited_usd - (billed_usd - unpaid_usd)
  Balance { billed_usd, credited_usd, unpaid_usd, unapplied_usd }
}
