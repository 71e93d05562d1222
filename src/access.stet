// Who is calling, and which rows they may reach. A statement can only take a table from one of
// these functions, so a handler can't forget whose rows it may see.

import json { Json }
import keys
import sql { Row }
import server/auth
import server/http { MaybeStaff, Staff }
import server/row_ids { Id }
import server/tables

type Writable<T> = sql.Writable<T, sql.Everyone>

// ## Callers

// In order of rank, since the library knows a role by its number.
pub type Role = collector | operator
pub Role is Json
pub Role is Row

pub type Operator = Staff<Text>

// An operator or a collector.
pub type User = MaybeStaff<Text>

// The first migration adds this account, which is an operator's.
const admin_id: Str = "1"

data TokenOwner is Row { id: Int, role: Role }

// The admin's token is a setting. Every other is stored, as its hash.
pub fn sign_in(request: http.SignInRequest, admin_token: keys.Key) -> auth.SignIn<Text> {
  proof = auth.verify_key("ADMIN_TOKEN", request.bearer(), admin_token) catch e {
    return auth.key_unavailable(e)
  }

  if proof is not none {
    return auth.by_proof_lookup(proof, _ => :found(copy admin_id, Int(Role.operator)))
  }

  auth.by_hash(request.bearer(), hash => {
    owner = Accounts.whole().find_by_token<TokenOwner>("token_hash", hash) else return :unknown
    :found("{owner.id}", Int(owner.role))
  })
}

pub fn account_id(caller_id: Str) -> Int {
  caller_id.to_int() else panic("sign_in names each caller by their account's id")
}

// An operator reaches all of the rows, and a collector only those that meet `is_own`.
fn narrowed<T: sql.Named>(user: User, take rows: Writable<T>, is_own: sql.Where<T>) -> Writable<T> {
  if user.staff is none { rows.restrict_to(is_own) } else { rows }
}

// ## Accounts

pub type Accounts {}

Accounts is tables.Shared {
  name = "account"
  fixed = ["role"]
}

pub Accounts is row_ids.Table {
  Key = Int
  fn column() -> row_ids.Column { Accounts.whole().ids_in("id") }
}

pub fn collectors(user: User) -> sql.Rows<Accounts> {
  everyone = Accounts.rows().where("role = 'collector'")
  narrowed(user, everyone, "id = {account_id(user.caller.id)}").read_only()
}

pub fn all_accounts(_: Operator) -> Writable<Accounts> { Accounts.rows() }

// ## Rates

pub type Rates {}
Rates is tables.Shared { name = "rate" }

pub fn rates(_: User) -> sql.Rows<Rates> { Rates.rows().read_only() }
pub fn all_rates(_: Operator) -> Writable<Rates> { Rates.rows() }

// ## Tariffs

pub type Tariffs {}
Tariffs is tables.Shared { name = "tariff" }

pub fn tariffs(_: User) -> sql.Rows<Tariffs> { Tariffs.rows().read_only() }
pub fn all_tariffs(_: Operator) -> Writable<Tariffs> { Tariffs.rows() }

// ## Households
// A collector may knock on any door, so they can read every household and what it owes.

pub type Households {}
Households is tables.Shared { name = "household" }

pub Households is row_ids.Table {
  Key = Int
  fn column() -> row_ids.Column { Households.whole().ids_in("id") }
}

pub fn households(_: User) -> sql.Rows<Households> { Households.rows().read_only() }
pub fn all_households(_: Operator) -> Writable<Households> { Households.rows() }

// ## Bills

pub type Bills {}
Bills is tables.Shared { name = "bill" }

pub fn bills(_: User) -> sql.Rows<Bills> { Bills.rows().read_only() }
pub fn all_bills(_: Operator) -> Writable<Bills> { Bills.rows() }

pub type Lines {}

Lines is tables.Shared {
  name = "line"
  fixed = ["household_id", "amount_usd"]
}

pub Lines is row_ids.Table {
  Key = Int
  fn column() -> row_ids.Column { Lines.whole().ids_in("id") }
}

pub fn lines(_: User) -> sql.Rows<Lines> { Lines.rows().read_only() }
pub fn all_lines(_: Operator) -> Writable<Lines> { Lines.rows() }

// ## Books

pub type Books {}

Books is tables.Shared {
  name = "book"
  fixed = ["collector_id", "series", "first_number", "last_number"]
}

pub Books is row_ids.Table {
  Key = Int
  fn column() -> row_ids.Column { Books.whole().ids_in("id") }
}

pub fn books(user: User) -> sql.Rows<Books> {
  narrowed(user, Books.rows(), "collector_id = {account_id(user.caller.id)}").read_only()
}

pub fn all_books(_: Operator) -> Writable<Books> { Books.rows() }

// ## Stubs

pub type Stubs {}

Stubs is tables.Shared {
  name = "stub"
  fixed = ["book_id", "number", "state"]
}

pub Stubs is row_ids.Table {
  Key = Int
  fn column() -> row_ids.Column { Stubs.whole().ids_in("id") }
}

pub fn stubs(user: User) -> Writable<Stubs> {
  narrowed(user, Stubs.rows(), "collector_id = {account_id(user.caller.id)}")
}

pub fn all_stubs(_: Operator) -> Writable<Stubs> { Stubs.rows() }

// ## Receipts

pub type Receipts {}
Receipts is tables.Shared { name = "receipt" }

pub fn receipts(user: User) -> Writable<Receipts> {
  narrowed(user, Receipts.rows(), "collector_id = {account_id(user.caller.id)}")
}

pub fn all_receipts(_: Operator) -> sql.Rows<Receipts> { Receipts.rows().read_only() }

// ## Payments
// A payment is the part of a receipt that was applied to a line.

pub type Payments {}
Payments is tables.Shared { name = "payment" }

pub data Ledger {
  receipts: sql.Rows<Receipts>,
  lines: Writable<Lines>,
  payments: Writable<Payments>,
}

// This has every collector's receipts, so package.stet lets only ledger.stet call it.
pub fn ledger_of(household: Id<Households>) -> Ledger {
  Ledger {
    receipts: Receipts.rows().where("household_id = {household}").read_only(),
    lines: Lines.rows().where("household_id = {household}"),
    payments: Payments.rows(),
  }
}

// ## Handovers

pub type Handovers {}

Handovers is tables.Shared {
  name = "handover"
  fixed = ["collector_id", "usd", "lbp"]
}

pub Handovers is row_ids.Table {
  Key = Int
  fn column() -> row_ids.Column { Handovers.whole().ids_in("id") }
}

pub fn handovers(user: User) -> sql.Rows<Handovers> {
  narrowed(user, Handovers.rows(), "collector_id = {account_id(user.caller.id)}").read_only()
}

pub fn all_handovers(_: Operator) -> Writable<Handovers> { Handovers.rows() }

// ## Withdrawals

pub type Withdrawals {}
Withdrawals is tables.Shared { name = "withdrawal" }

pub fn all_withdrawals(_: Operator) -> Writable<Withdrawals> { Withdrawals.rows() }
