// Finding a book's missing stubs, and closing it once it has none.
import error
import format { Flat }
import json { Json }
import sql { Row }
import server/db { Page, Tx }
import server/http
import server/row
import server/row_ids { Id }
import server/verbs { Verbs }
import ./access { Bearer, Books, Operator, User }
import ./books { Book }
import ./inputs { ByCollector, Paging }
import ./numbering

pub fn add_routes(edit router: http.Router<Bearer>) {
  router.query("GET /missing-stubs", list_missing)
  router.change("POST /books/:id/close", close_book)
  router.change("POST /books/:id/reopen", reopen_book)
}

// `skipped` is the part of `missing` that the collector has gone past. The rest may still be blank.
data Unfinished is Json { book: Flat<Book>, missing: List<Int>, skipped: List<Int> }
data Entered is Row { book_id: Id<Books>, numbers: Set<Int> }

fn list_missing(user: User, edit tx: Tx, filter: ByCollector, paging: Paging) -> Page<Unfinished> {
  stubs = access.stubs(user)
  unfinished = filter.narrow(access.books(user)).where("""
    closed_at is null
    and (select count(*) from {stubs} where stub.book_id = book.id) <= last_number - first_number
    """)
  page = tx.page<Book>(unfinished, "id", paging.page())
  entered = tx.all<Entered>("""
    select book_id, coalesce(array_agg(number), '\{}') as numbers from {stubs}
    where book_id = any({page.items.map(book => book.id)}) group by book_id
    """)

  items = page.items.map(book => {
    numbers = entered.first_where(found => found.book_id == book.id)?.numbers else Set<Int>()
    missing = numbering.missing(book.first_number, book.last_number, numbers)
    Unfinished { book: Flat(book), skipped: numbering.skipped(missing, numbers), missing }
  })

  Page { items, next: page.next }
}

fn close_book(operator: Operator, edit tx: Tx, id: Id<Books>) -> Book {
  book = error.found(tx.find<Book>(access.all_books(operator), id))
  book.check_open()
  entered = tx.all<Int>("select number from {access.all_stubs(operator)} where book_id = {id}")
  missing = numbering.missing(book.first_number, book.last_number, Set.of(entered))
  if missing.first() is some(lowest) {
    fail error.conflict(
      "Stubs are missing: {missing.size} in all, starting at number {lowest}.",
      code: "missing_stubs",
    )
  }

  row.required(
    tx.execute_one<Book>(
      "update {access.all_books(operator)} set closed_at = now() where id = {id} returning *"
    )
  )
}

// This is for a mistake that comes to light after a book has closed.
fn reopen_book(operator: Operator, edit tx: Tx, id: Id<Books>) -> Book {
  error.found(
    tx.execute_one<Book>(
      "update {access.all_books(operator)} set closed_at = null where id = {id} returning *"
    )
  )
}
