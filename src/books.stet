// Receipt books, which the operator issues to collectors.
import error
import json { Json }
import sql { Row }
import server/db { Page, Tx }
import server/http { Created }
import server/row
import server/row_ids { Id }
import server/verbs { Verbs }
import ./access { Accounts, Bearer, Books, Operator, User }
import ./accounts
import ./inputs { ByCollector, Paging }
import ./numbering { Number }

pub fn add_routes(edit router: http.Router<Bearer>) {
  router.read("GET /books", list_books)
  router.change("POST /books", issue_book)
  router.query("GET /books/:id", find_book)
  router.change("DELETE /books/:id", delete_book)
}

// Tells apart books that were printed with the same numbers. It has only one spelling, so that a
// book can't be issued again as "a" or "A ".
type Series = Text
  where it.size <= 20 and it.bytes.all(byte => byte is 'A'..='Z' | '0'..='9'),
    "must have up to 20 capital letters and digits"

pub data Book is Json, Row {
  id: Id<Books>,
  collector_id: Id<Accounts>,
  series: Text,
  first_number: Number,
  last_number: Number,
  closed_at: Moment?,
}

pub fn Book.check_open(self) {
  if @closed_at is not none {
    fail error.conflict("That book is closed.", code: "book_closed")
  }
}

fn list_books(user: User, filter: ByCollector, paging: Paging) -> Page<Book> {
  db.page<Book>(filter.narrow(access.books(user)), "id desc", paging.page())
}

pub fn find_book(user: User, edit tx: Tx, id: Id<Books>) -> Book {
  error.found(tx.find<Book>(access.books(user), id))
}

data NewBook is Json {
  collector_id: Id<Accounts>,
  series: Series = "",
  first_number: Number,
  last_number: Number,
}

// The rule books_share_no_number refuses a book that overlaps another.
fn issue_book(operator: Operator, edit tx: Tx, new: NewBook) -> Created<Book> {
  numbering.check_range(new.first_number, new.last_number)
  accounts.check_collector(operator, edit tx, new.collector_id)
  Created(row.required(tx.execute_one<Book>("""
    insert into {access.all_books(operator)} (collector_id, series, first_number, last_number)
    values ({new.collector_id}, {new.series}, {new.first_number}, {new.last_number})
    returning *
    """)))
}

// This is for a book that was issued by mistake.
fn delete_book(operator: Operator, edit tx: Tx, id: Id<Books>) {
  if tx.one<Int>("select id from {access.all_stubs(operator)} where book_id = {id} limit 1")
      is not none {
    fail error.conflict("Stubs have been entered from that book.", code: "has_stubs")
  }

  tx.must_change("delete from {access.all_books(operator)} where id = {id}")
}
