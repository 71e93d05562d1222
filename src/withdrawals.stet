// An operator withdraws an entry that was wrong, so that it can be entered again. It moves out of
// its table and into a record of withdrawals, so no total has to skip it.
import error
import json { Json }
import sql { Row }
import time { YearMonth }
import server/db { Page, Tx }
import server/http
import server/row
import server/row_ids { Id }
import server/verbs { Verbs }
import ./access { Accounts, Bearer, Exchanges, Handovers, Households, Operator, Stubs, WriteOffs }
import ./bills { Bill }
import ./books { Book }
import ./exchanges { Exchange }
import ./handovers { Handover }
import ./inputs { Paging, Reason }
import ./ledger
import ./receipts { Receipt }
import ./stubs { Stub }
import ./write_offs { WriteOff }

// A late retry mustn't withdraw the corrected entry. So a stub goes by its id and not its number,
// and a bill, whose correction has the same path, needs an idempotency key.
pub fn add_routes(edit router: http.Router<Bearer>) {
  router.change("POST /stubs/:id/withdrawal", withdraw_stub)
  router.change("POST /handovers/:id/withdrawal", withdraw_handover)
  router.change("POST /exchanges/:id/withdrawal", withdraw_exchange)
  router.change("POST /write-offs/:id/withdrawal", withdraw_write_off)
  router.change("POST /households/:id/bills/:month/withdrawal", withdraw_bill, key: :required)
  router.read("GET /withdrawals", list_withdrawals)
}

data NewWithdrawal is Json { reason: Reason }

// What was withdrawn, as the API showed it then. The database's rules read its JSON.
data Entry is Json {
  stub: Stub? = none,
  receipt: Receipt? = none,
  handover: Handover? = none,
  exchange: Exchange? = none,
  write_off: WriteOff? = none,
  bill: Bill? = none,
}

fn withdraw_stub(operator: Operator, edit tx: Tx, id: Id<Stubs>, new: NewWithdrawal) {
  stub = error.found(tx.find<Stub>(access.all_stubs(operator), id))
  row.required(tx.find<Book>(access.all_books(operator), stub.book_id)).check_open()
  receipt = tx.find<Receipt>(access.all_receipts(operator), id)

  if receipt is some(wrong) { ledger.take_back(edit tx, wrong.household_id, id) }
  remove_stub(operator, edit tx, stub, receipt, new.reason)
  if receipt is some(wrong) { ledger.settle(edit tx, wrong.household_id) }
}

// The caller takes back what its receipt paid first, and settles the household afterward.
pub fn remove_stub(operator: Operator, edit tx: Tx, stub: Stub, receipt: Receipt?, reason: Reason) {
  tx.delete(access.all_stubs(operator), stub)  // Its receipt and payments go with it.
  record(operator, edit tx, Entry { stub, receipt }, reason)
}

fn withdraw_handover(operator: Operator, edit tx: Tx, id: Id<Handovers>, new: NewWithdrawal) {
  handover: Handover = take_out(edit tx, access.all_handovers(operator), id)
  record(operator, edit tx, Entry { handover }, new.reason)
}

fn withdraw_exchange(operator: Operator, edit tx: Tx, id: Id<Exchanges>, new: NewWithdrawal) {
  exchange: Exchange = take_out(edit tx, access.all_exchanges(operator), id)
  record(operator, edit tx, Entry { exchange }, new.reason)
}

fn withdraw_write_off(operator: Operator, edit tx: Tx, id: Id<WriteOffs>, new: NewWithdrawal) {
  write_off: WriteOff = take_out(edit tx, access.all_write_offs(operator), id)
  record(operator, edit tx, Entry { write_off }, new.reason)
}

// Deletes the row and returns it, or fails with 404. This is all that a cash entry needs, since no
// stored total depends on it.
fn take_out<R: Row, T: sql.Named + row_ids.Table of sql.Param>(
  edit tx: Tx,
  rows: sql.Writable<T, sql.Everyone>,
  id: Id<T>,
) -> R {
  entry = error.found(tx.find<R>(rows, id))
  tx.delete(rows, entry)
  entry
}

fn withdraw_bill(
  operator: Operator,
  edit tx: Tx,
  id: Id<Households>,
  month: YearMonth,
  new: NewWithdrawal,
) {
  bill = bills.find_removable(operator, edit tx, id, month)
  bills.remove(operator, edit tx, bill)
  record(operator, edit tx, Entry { bill }, new.reason)
}

fn record(operator: Operator, edit tx: Tx, entry: Entry, reason: Reason) {
  tx.execute("""
    insert into {access.all_withdrawals(operator)} (entry, reason, withdrawn_by)
    values ({json.encode(entry)}, {reason}, {operator.id})
    """)
}

data Withdrawal is Json, Row {
  id: Int,
  entry: json.AsText<json.RawJson>,
  reason: Text,
  withdrawn_by: Id<Accounts>,
  withdrawn_at: Moment,
}

fn list_withdrawals(operator: Operator, paging: Paging) -> Page<Withdrawal> {
  db.page<Withdrawal>(access.all_withdrawals(operator), "id desc", paging.page())
}
