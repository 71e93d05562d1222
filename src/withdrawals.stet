// An operator withdraws an entry that was wrong, so that it can be entered again. It moves out of
// its table and into a record of withdrawals, so no total has to skip it.
import error
import json { Json }
import sql { Row }
import time { YearMonth }
import server/db { Page, Tx }
import server/http
import server/row
import server/row_ids { Id }
import server/verbs { Verbs }
import ./access { Accounts, Bearer, Exchanges, Handovers, Households, Operator, Stubs, WriteOffs }
import ./bills { Bill }
import ./books { Book }
import ./exchanges { Exchange }
import ./handovers { Handover }
import ./inputs { Paging, Reason }
import ./ledger
import ./receipts { Receipt }
import ./stubs { Stub }
import ./write_offs { WriteOff }

// A late retry mustn't withdraw the corrected entry. So a stub goes by its id and not its number,
// and a bill, whose correction has the same path, needs an idempotency key.
pub fn add_routes(edit router: http.Router<Bearer>) {
  router.change("POST /stubs/:id/withdrawal", withdraw_stub)
  router.change("POST /handovers/:id/withdrawal", withdraw_handover)
  router.change("POST /exchanges/:id/withdrawal", withdraw_exchange)
  router.change("POST /write-offs/:id/withdrawal", withdraw_write_off)
  router.change("POST /households/:id/bills/:month/withdrawal", withdraw_bill, key: :required)
  router.read("GET /withdrawals", list_withdrawals)
}

data Why is Json { reason: Reason }

// What was withdrawn, as the API showed it then. The database's rules read its JSON.
data Entry is Json {
  stub: Stub? = none,
  receipt: Receipt? = none,
  handover: Handover? = none,
  exchange: Exchange? = none,
  write_off: WriteOff? = none,
  bill: Bill? = none,
}

fn withdraw_stub(operator: Operator, edit tx: Tx, id: Id<Stubs>, why: Why) {
  stub = error.found(tx.find<Stub>(access.all_stubs(operator), id))
  row.required(tx.find<Book>(access.all_books(operator), stub.book_id)).check_open()
  receipt = tx.find<Receipt>(access.all_receipts(operator), id)

  if receipt is some(wrong) { ledger.take_back(edit tx, wrong.household_id, id) }
  remove_stub(operator, edit tx, stub, receipt, why.reason)
  if receipt is some(wrong) { ledger.settle(edit tx, wrong.household_id) }
}

// The caller takes back what its receipt paid first, and settles the household afterward.
pub fn remove_stub(operator: Operator, edit tx: Tx, stub: Stub, receipt: Receipt?, reason: Reason) {
  tx.delete(access.all_stubs(operator), stub)  // Its receipt and payments go with it.
  record(operator, edit tx, Entry { stub, receipt }, Why { reason })
}

fn withdraw_handover(operator: Operator, edit tx: Tx, id: Id<Handovers>, why: Why) {
  handover = error.found(tx.find<Handover>(access.all_handovers(operator), id))
  tx.delete(access.all_handovers(operator), handover)
  record(operator, edit tx, Entry { handover }, why)
}

fn withdraw_exchange(operator: Operator, edit tx: Tx, id: Id<Exchanges>, why: Why) {
  exchange = error.found(tx.find<Exchange>(access.all_exchanges(operator), id))
  tx.delete(access.all_exchanges(operator), exchange)
  record(operator, edit tx, Entry { exchange }, why)
}

fn withdraw_write_off(operator: Operator, edit tx: Tx, id: Id<WriteOffs>, why: Why) {
  write_off = error.found(tx.find<WriteOff>(access.all_write_offs(operator), id))
  tx.delete(access.all_write_offs(operator), write_off)
  record(operator, edit tx, Entry { write_off }, why)
}

fn withdraw_bill(operator: Operator, edit tx: Tx, id: Id<Households>, month: YearMonth, why: Why) {
  bill = bills.find_removable(operator, edit tx, id, month)
  bills.remove(operator, edit tx, bill)
  record(operator, edit tx, Entry { bill }, why)
}

fn record(operator: Operator, edit tx: Tx, entry: Entry, why: Why) {
  tx.execute("""
    insert into {access.all_withdrawals(operator)} (entry, reason, withdrawn_by)
    values ({json.encode(entry)}, {why.reason}, {operator.id})
    """)
}

data Withdrawal is Json, Row {
  id: Int,
  entry: json.AsText<json.RawJson>,
  reason: Text,
  withdrawn_by: Id<Accounts>,
  withdrawn_at: Moment,
}

fn list_withdrawals(operator: Operator, paging: Paging) -> Page<Withdrawal> {
  db.page<Withdrawal>(access.all_withdrawals(operator), "id desc", paging.page())
}
