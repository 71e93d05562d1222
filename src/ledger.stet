// Applies a household's receipts to its lines. This works in dollars that have already been
// credited, and reads neither the rates nor the collectors' cash.
import json { Json }
import sql { Row }
import time { YearMonth }
import server/db { Tx }
import server/http
import server/row
import server/row_ids { Id }
import server/verbs { Verbs }
import ./access { Bearer, Households, Ledger, Lines, Stubs, User }
import ./allocation { Amount }
import ./households
import ./money { Usd }
import ./power { LineKind }

pub fn add_routes(edit router: http.Router<Bearer>) {
  router.query("GET /households/:id/balance", show_balance)
}

data Credit is Row { id: Id<Stubs>, left_usd: Amount }
data Debt is Row { id: Id<Lines>, unpaid_usd: Amount }
data Payment is Row { receipt_id: Id<Stubs>, line_id: Id<Lines>, amount_usd: Usd }

// Pays what the household owes from what's left of its receipts. Call it after any change to
// either, in the same transaction.
pub fn settle(edit tx: Tx, household: Id<Households>) {
  _ = cover_and_settle(edit tx, household, [])
}

// Like `settle`, but first makes up what was taken off lines that were `kept` settled. Returns any
// that the money doesn't cover, and the database then refuses to commit.
pub fn cover_and_settle(edit tx: Tx, household: Id<Households>, kept: [Taken]) -> List<Taken> {
  rows = access.ledger_of(household)
  credits = tx.all<Credit>("""
    select id, left_usd from (
      select receipt.id, paid_on, credit_usd - (select coalesce(sum(amount_usd), 0)
        from {rows.payments} where payment.receipt_id = receipt.id) as left_usd
      from {rows.receipts}) credit
    where left_usd > 0 order by paid_on, id
    """)
  unpaid =
    tx.all<Debt>("select id, unpaid_usd from {rows.lines} where unpaid_usd > 0 order by month, id")
  debts = kept.map(part => Debt { id: part.line_id, unpaid_usd: part.amount_usd }) + unpaid

  shares =
    allocation.allocate(credits.map(credit => credit.left_usd), debts.map(debt => debt.unpaid_usd))
  payments = shares.map(share => Payment {
    receipt_id: credits[share.receipt].id,
    line_id: debts[share.line].id,
    amount_usd: share.amount,
  })

  _ = tx.insert_all(rows.payments, payments)

  // Each update of a row in one transaction is slower than the last, so a line gets only one.
  var paid = Map<Id<Lines>, Usd>()
  for payment in payments { paid.get_or_insert(payment.line_id, 0) += payment.amount_usd }
  for Debt { id, .. } in unpaid {
    amount = paid.get(id) else continue
    tx.must_change("update {rows.lines} set unpaid_usd = unpaid_usd - {amount} where id = {id}")
  }

  kept.filter(part => paid.get(part.line_id) != part.amount_usd)
}

// What was taken off one line, and the newest of the receipts that it had come from.
pub data Taken is Row {
  line_id: Id<Lines>,
  amount_usd: Usd,
  is_kept: Bool,
  last_receipt_id: Id<Stubs>,
}

// Takes receipts' money off the lines that they paid. The same transaction has to delete those
// receipts, or the database refuses this. With `keeps_settled`, a settled line doesn't reopen, and
// is returned for `cover_and_settle`.
pub fn take_back(
  edit tx: Tx,
  household: Id<Households>,
  receipts: [Id<Stubs>],
  keeps_settled: Bool = false,
) -> List<Taken> {
  Ledger { lines, payments, .. } = access.ledger_of(household)
  taken = tx.all<Taken>("""
    select line_id, sum(payment.amount_usd) as amount_usd,
      {keeps_settled} and unpaid_usd = 0 as is_kept, max(receipt_id) as last_receipt_id
    from {payments} join {lines} on line.id = payment.line_id
    where receipt_id = any({receipts}) group by line_id, unpaid_usd order by line_id
    """)
  for part in taken.filter(part => not part.is_kept) {
    tx.must_change(
      "update {lines} set unpaid_usd = unpaid_usd + {part.amount_usd} where id = {part.line_id}"
    )
  }

  taken.filter(part => part.is_kept)
}

// The part of a receipt that went to one line.
pub data Applied is Json, Row {
  line_id: Id<Lines>,
  month: YearMonth,
  kind: LineKind,
  amount_usd: Usd,
}

pub fn applied(edit tx: Tx, household: Id<Households>, receipt: Id<Stubs>) -> List<Applied> {
  rows = access.ledger_of(household)
  tx.all<Applied>("""
    select line_id, month, kind, sum(payment.amount_usd) as amount_usd
    from {rows.payments} join {rows.lines} on line.id = payment.line_id
    where receipt_id = {receipt} group by line_id, month, kind order by month, line_id
    """)
}

// `unapplied_usd` is credit that's waiting for the next bill.
data Balance is Json { billed_usd: Usd, credited_usd: Usd, unpaid_usd: Usd, unapplied_usd: Usd }
data LineTotals is Row { billed_usd: Usd, unpaid_usd: Usd }

fn show_balance(user: User, edit tx: Tx, id: Id<Households>) -> Balance {
  rows = access.ledger_of(households.find_household(user, edit tx, id).id)
  LineTotals { billed_usd, unpaid_usd } = row.required(tx.one<LineTotals>("""
    select coalesce(sum(amount_usd), 0) as billed_usd, coalesce(sum(unpaid_usd), 0) as unpaid_usd
    from {rows.lines}
    """))
  credited_usd =
    row.required(tx.one<Usd>("select coalesce(sum(credit_usd), 0) from {rows.receipts}"))
  unapplied_usd = credited_usd - (billed_usd - unpaid_usd)
  Balance { billed_usd, credited_usd, unpaid_usd, unapplied_usd }
}
