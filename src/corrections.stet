// An operator corrects a day's rate after receipts have been converted at it. A receipt is never
// edited, so each of those is withdrawn and entered again, all in one transaction.
import error
import json { Json }
import time { Date }
import server/db { Tx }
import server/http
import server/row_ids { Id }
import server/verbs { Verbs }
import ./access { Bearer, Books, Households, Operator }
import ./books { Book }
import ./calendar
import ./inputs { Reason }
import ./ledger { Payment }
import ./money { Rate }
import ./rates
import ./receipts { Receipt }
import ./stubs { Stub }
import ./withdrawals

// It needs a key, so that a late retry can't undo a later correction. A day may have thousands of
// receipts, which can take longer than the usual 30 seconds.
pub fn add_routes(edit router: http.Router<Bearer>) {
  router.with(http.Options { time_limit: 5m }, group => {
    group.change("POST /rates/:day/correction", correct_rate, key: :required)
  })
}

data Correction is Json { lbp_per_usd: Rate, reason: Reason, confirm: Bool = false }
data Corrected is Json { day: Date, lbp_per_usd: Rate, corrected: Int }

fn correct_rate(operator: Operator, edit tx: Tx, day: Date, correction: Correction) -> Corrected {
  Correction { lbp_per_usd, reason, confirm } = correction
  calendar.check_not_too_early(day)
  if rates.rate_on(operator.as_user(), edit tx, day) == lbp_per_usd {
    return Corrected { day, lbp_per_usd, corrected: 0 }
  }

  vetted = rates.vet(operator.as_user(), edit tx, day, lbp_per_usd, confirm)
  books = hold_open_books(operator, edit tx)
  wrong = tx.all<Receipt>("""
    select * from {access.all_receipts(operator)}
    where paid_on = {day} and lbp_per_usd is not null order by id
    """)
  replacements = wrong.map(receipt => Replacement {
    book: open_book_of(receipt, books),
    receipt: at_rate(receipt, lbp_per_usd),
  })

  var lost = Map<Id<Households>, List<Payment>>()
  for household, own in wrong.group_by(receipt => receipt.household_id) {
    lost[household] = ledger.take_back_unsettled(edit tx, household, own.map(receipt => receipt.id))
  }

  withdraw(operator, edit tx, wrong, reason)
  rates.set(operator, edit tx, vetted)
  enter(operator, edit tx, day, replacements)

  // This waits until they're all in, or newer credit would be spent ahead of theirs.
  var made = List<Payment>()
  for household, payments in lost {
    made.append(ledger.cover_and_settle(edit tx, household, payments))
  }

  check_covered(lost.values().flat_map(payments => copy payments), made, wrong)
  Corrected { day, lbp_per_usd, corrected: wrong.size }
}

type OpenBooks = Map<Id<Books>, Book>

// New stubs wait for this lock. Without it, each that was entered meanwhile, even for another day,
// could make a long correction start again, until it gave up.
fn hold_open_books(operator: Operator, edit tx: Tx) -> OpenBooks {
  open = tx.all<Book>(
    "select * from {access.all_books(operator)} where closed_at is null order by id for update"
  )
  Map.of(open, book => (book.id, book))
}

fn in_the_way(receipt: Receipt, why: error.Sentence, code: error.Sentence) -> error.Error {
  error.conflict("Number {receipt.number} of book {receipt.book_id} {why}", code)
}

// A receipt as it should have been credited, and the book to enter it in, where it gets a new id.
data Replacement { book: Book, receipt: Receipt }

fn open_book_of(receipt: Receipt, books: OpenBooks) -> Book {
  books.get(receipt.book_id)
    else fail in_the_way(receipt, "can't be replaced until that book is reopened.", "book_closed")
}

fn at_rate(receipt: Receipt, rate: Rate) -> Receipt {
  credit_usd = money.credit_for(receipt.usd, receipt.lbp, receipt.change_lbp, rate)
    else fail in_the_way(receipt, "would have no credit after its change.", "too_much_change")
  Receipt { ..receipt, lbp_per_usd: rate, credit_usd }
}

// A receipt has the same id as its stub.
fn withdraw(operator: Operator, edit tx: Tx, receipts: [Receipt], reason: Reason) {
  by_id = Map.of(receipts, receipt => (receipt.id, receipt))
  used = tx.all<Stub>(
    "select * from {access.all_stubs(operator)} where id = any({by_id.keys()}) order by id"
  )
  for stub in used {
    withdrawals.remove_stub(operator, edit tx, stub, by_id.get(stub.id), reason)
  }
}

fn enter(operator: Operator, edit tx: Tx, day: Date, replacements: [Replacement]) {
  user = operator.as_user()
  entered = replacements.map(new => {
    stub = stubs.enter(user, edit tx, new.book, new.receipt.number, :used)
    Receipt { ..new.receipt, id: stub.id }
  })

  _ = tx.insert_all(access.new_receipts(user, day), entered)
}

// A settled line never reopens because a rate moved, and nothing here can tell a slip from a move.
// The error names the last receipt to have paid the first line that would.
fn check_covered(lost: [Payment], made: [Payment], receipts: [Receipt]) {
  (needed, got) = (ledger.totals_by_line(lost), ledger.totals_by_line(made))
  uncovered = lost.filter(payment => got.get(payment.line_id) != needed.get(payment.line_id))
  line = uncovered.map(payment => payment.line_id).min() else return
  payers = Set.of(uncovered.filter(part => part.line_id == line).map(part => part.receipt_id))
  payer = receipts.last_where(receipt => payers.has(receipt.id))
    else panic("only these receipts' payments were lost")
  fail in_the_way(
    payer,
    "paid a settled line that would reopen. Withdraw it first.",
    "line_settled",
  )
}
