// What became of each number in a book. A number with no stub here is missing.
import error
import format { Flat }
import json { Json }
import sql { Row }
import server/db { Page, Tx }
import server/http { Created }
import server/row_ids { Id }
import server/verbs { Verbs }
import ./access { Accounts, Bearer, Books, Operator, Stubs, User }
import ./books { Book }
import ./inputs { ByCollector, Paging, Reason }
import ./numbering { Number }

pub fn add_routes(edit router: http.Router<Bearer>) {
  router.query("GET /books/:id/stubs", list_stubs)
  router.change("POST /books/:id/voids", enter_void)
  router.change("POST /books/:id/blanks", return_blanks)
  router.query("GET /voids", list_voids)
}

pub type State = used | voided | blank
pub State is Json, Row

pub data Stub is Json, Row {
  id: Id<Stubs>,
  book_id: Id<Books>,
  number: Number,
  state: State,
  reason: Text?,  // why it was voided
  entered_by: Id<Accounts>,
  entered_at: Moment,
}

fn list_stubs(user: User, edit tx: Tx, id: Id<Books>, paging: Paging) -> Page<Stub> {
  _ = books.find_book(user, edit tx, id)
  tx.page<Stub>(access.stubs(user).where("book_id = {id}"), "number", paging.page())
}

pub fn voids(user: User) -> sql.Rows<Stubs> {
  access.stubs(user).where("state = 'voided'").read_only()
}

data Void is Json, Row { stub: Flat<Stub>, collector_id: Id<Accounts>, series: Text }

fn list_voids(user: User, edit tx: Tx, filter: ByCollector, paging: Paging) -> Page<Void> {
  rows: sql.Rows<Void> = """
    select stub.*, book.series
    from {voids(user)} join {filter.narrow(access.books(user))}
      on book.id = stub.book_id and book.collector_id = stub.collector_id
    """
  tx.page<Void>(rows, "id", paging.page())
}

fn check_enterable(book: Book, number: Number) {
  claim succeeds == (book.closed_at is none and book.first_number <= number <= book.last_number)

  book.check_open()
  error.check(
    book.first_number <= number <= book.last_number,
    "That number isn't in this book.",
    code: "not_in_book",
  )
}

fn already_entered() -> error.Error {
  error.conflict("That number has been entered already.", code: "already_entered")
}

pub fn enter(
  user: User,
  edit tx: Tx,
  book: Book,
  number: Number,
  state: State,
  reason: Str? = none,
) -> Stub {
  check_enterable(book, number)
  tx.execute_one<Stub>("""
    insert into {access.stubs(user)} (collector_id, book_id, number, state, reason, entered_by)
    values ({book.collector_id}, {book.id}, {number}, {state}, {reason}, {user.id})
    on conflict (book_id, number) do nothing returning *
    """)
    else fail already_entered()
}

data NewVoid is Json { number: Number, reason: Reason }

fn enter_void(user: User, edit tx: Tx, id: Id<Books>, new: NewVoid) -> Created<Stub> {
  book = books.find_book(user, edit tx, id)
  Created(enter(user, edit tx, book, new.number, :voided, new.reason))
}

data Blanks is Json { first_number: Number, last_number: Number }

data BlankStub is Row {
  collector_id: Id<Accounts>,
  book_id: Id<Books>,
  number: Int,
  state: State = :blank,
  entered_by: Int,
}

// Only an operator may say so, since they're the one who gets the blank pages back.
fn return_blanks(operator: Operator, edit tx: Tx, id: Id<Books>, blanks: Blanks) {
  book = error.found(tx.find<Book>(access.all_books(operator), id))
  numbering.check_range(blanks.first_number, blanks.last_number)
  check_enterable(book, blanks.first_number)
  check_enterable(book, blanks.last_number)

  new = List.filled_by(blanks.last_number - blanks.first_number + 1, i => BlankStub {
    collector_id: book.collector_id,
    book_id: id,
    number: blanks.first_number + i,
    entered_by: operator.id,
  })

  added = tx.insert_all_new_and_count(access.all_stubs(operator), "book_id, number", new)
  if added < new.size { fail already_entered() }
}
