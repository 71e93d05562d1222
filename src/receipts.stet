// The stubs of receipts that were written out to a household.
import error
import format { Flat }
import json { Json }
import sql { Row }
import time { Date }
import server/db { Page, Tx }
import server/http { Created }
import server/row_ids { Id }
import server/verbs { Verbs }
import ./access { Accounts, Bearer, Books, Households, Stubs, User }
import ./books
import ./calendar
import ./households
import ./inputs { Paging }
import ./ledger { Applied }
import ./money { Dollars, Pounds, Rate, Usd }
import ./numbering { Number }
import ./rates
import ./stubs

pub fn add_routes(edit router: http.Router<Bearer>) {
  router.change("POST /books/:id/receipts", enter_receipt)
  router.read("GET /receipts", list_receipts)
  router.query("GET /receipts/:id", show_receipt)
}

// The collector took `usd` and `lbp`, and gave back `change_lbp`. `credit_usd` is what the
// household gets for that, which is worked out once and never again.
pub data Receipt is Json, Row {
  id: Id<Stubs>,
  collector_id: Id<Accounts>,
  book_id: Id<Books>,
  number: Number,
  household_id: Id<Households>,
  paid_on: Date,
  usd: Dollars,
  lbp: Pounds,
  change_lbp: Pounds,
  lbp_per_usd: Rate?,  // A receipt with no pounds and no change needs no rate.
  credit_usd: Usd,
}

data AppliedReceipt is Json { receipt: Flat<Receipt>, applied: List<Applied>, unapplied_usd: Usd }

fn with_lines(edit tx: Tx, receipt: Receipt) -> AppliedReceipt {
  applied = ledger.applied(edit tx, receipt.household_id, receipt.id)
  unapplied_usd = receipt.credit_usd - applied.sum(part => part.amount_usd)
  AppliedReceipt { receipt: Flat(receipt), applied, unapplied_usd }
}

fn show_receipt(user: User, edit tx: Tx, id: Id<Stubs>) -> AppliedReceipt {
  receipt = error.found(tx.find<Receipt>(access.receipts(user), id))
  with_lines(edit tx, receipt)
}

data NewReceipt is Json {
  number: Number,
  household_id: Id<Households>,
  paid_on: Date,
  usd: Dollars = 0,
  lbp: Pounds = 0,
  change_lbp: Pounds = 0,
}

fn NewReceipt.check_amounts(self) {
  money.check_not_nothing(@usd, @lbp)
  error.check(
    @lbp == 0 or @change_lbp == 0,
    "A receipt can't have both pounds and change. Enter the difference.",
    code: "change_with_pounds",
  )
}

fn NewReceipt.credit_at(self, rate: Rate) -> Usd {
  money.credit_for(@usd, @lbp, @change_lbp, rate)
    else fail error.bad_request("That change leaves nothing to credit.", code: "too_much_change")
}

fn enter_receipt(
  user: User,
  edit tx: Tx,
  id: Id<Books>,
  new: NewReceipt,
) -> Created<AppliedReceipt> {
  book = books.find_book(user, edit tx, id)
  household = households.find_household(user, edit tx, new.household_id)
  new.check_amounts()
  calendar.check_not_future(new.paid_on)
  rows = access.new_receipts(user, new.paid_on)

  stub = stubs.enter(user, edit tx, book, new.number, :used)
  needs_rate = new.lbp > 0 or new.change_lbp > 0
  rate = if needs_rate { some(rates.rate_on(user, edit tx, new.paid_on)) } else { none }
  receipt = Receipt {
    id: stub.id,
    collector_id: book.collector_id,
    book_id: book.id,
    number: stub.number,
    household_id: household.id,
    paid_on: new.paid_on,
    usd: new.usd,
    lbp: new.lbp,
    change_lbp: new.change_lbp,
    lbp_per_usd: rate,
    credit_usd: if rate is some(pounds_each) { new.credit_at(pounds_each) } else { new.usd },
  }

  tx.insert(rows, receipt)
  ledger.settle(edit tx, household.id)
  Created(with_lines(edit tx, receipt))
}

data Filter is http.Query {
  book_id: Id<Books>? = none,
  household_id: Id<Households>? = none,
  paid_on: Date? = none,
}

fn list_receipts(user: User, filter: Filter, paging: Paging) -> Page<Receipt> {
  var rows = access.receipts(user)
  if filter.book_id is some(id) { rows = rows.where("book_id = {id}") }
  if filter.household_id is some(id) { rows = rows.where("household_id = {id}") }
  if filter.paid_on is some(day) { rows = rows.where("paid_on = {day}") }
  db.page<Receipt>(rows, "id desc", paging.page())
}
