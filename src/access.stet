// Who is calling, and which rows they may reach. A statement can only take a table from one of
// these functions, so a handler can't forget whose rows it may see.

import error
import json { Json }
import keys
import sql { Row }
import time { Date }
import server/auth
import server/db { Tx }
import server/http { SignedIn, Staff }
import server/row_ids { Id }
import server/tables
import server/verbs
import ./calendar

type Writable<T> = sql.Writable<T, sql.Everyone>

// ## Callers

// In order of rank, since the library knows a role by its number.
pub type Role = collector | operator
pub Role is Json
pub Role is Row

// Whose token a request has. ADMIN_TOKEN has no hash, since it's a setting and isn't stored.
pub type Bearer { account: Int, role: Role, token_hash: [u8; 32]? }

// The first migration adds this account.
const admin = Bearer { account: 1, role: :operator, token_hash: none }

data TokenOwner is Row { id: Int, role: Role }

pub fn sign_in(request: http.SignInRequest, admin_token: keys.Key) -> auth.SignIn<Bearer> {
  proof = auth.verify_key("ADMIN_TOKEN", request.bearer(), admin_token) catch e {
    return auth.key_unavailable(e)
  }

  if proof is not none {
    return auth.by_proof_lookup_with_id(proof, _ => :found(admin, Int(admin.role)), account_of)
  }

  auth.by_hash_with_id(request.bearer(), hash => find_bearer(hash), account_of)
}

fn find_bearer(token_hash: [u8; 32]) -> auth.LookupResult<Bearer> {
  owner = Accounts.whole().find_by_token<TokenOwner>("token_hash", token_hash) else return :unknown
  :found(Bearer { account: owner.id, role: owner.role, token_hash }, Int(owner.role))
}

fn account_of(bearer: Bearer) -> Text { "{bearer.account}" }

// A token can end after its request has signed in, so the request's transaction looks at it again.
fn Bearer.check_token(self, edit tx: Tx) {
  hash = @token_hash else return
  if tx.one<Int>("select id from {Accounts.rows()} where token_hash = {hash}") is none {
    fail error.new(401, "That token has been revoked or replaced.", code: "token_ended")
  }
}

// An operator or a collector.
pub check User { pub readonly id: Int, role: Role }

pub User is verbs.Caller<Bearer> {
  checks = ["token"]

  fn admit(take by: SignedIn<Bearer>, _: (), edit tx: Tx) -> User {
    by.id.check_token(edit tx)
    User { id: by.id.account, role: by.id.role }
  }
}

pub check Operator { pub readonly id: Int, has_admin_token: Bool }

pub Operator is verbs.Caller<Bearer> {
  checks = ["token"]

  fn admit(take by: Staff<Bearer>, _: (), edit tx: Tx) -> Operator {
    by.id.check_token(edit tx)
    Operator { id: by.id.account, has_admin_token: by.id == admin }
  }
}

pub fn Operator.as_user(self) -> User { User { id: @id, role: :operator } }

// An operator reaches all of the rows, and a collector only those that meet `is_own`.
fn narrowed<T: sql.Named>(user: User, take rows: Writable<T>, is_own: sql.Where<T>) -> Writable<T> {
  if user.role == :operator { rows } else { rows.restrict_to(is_own) }
}

// ## Accounts

pub type Accounts {}

Accounts is tables.Shared {
  name = "account"
  fixed = ["role"]
}

pub Accounts is row_ids.Table {
  Key = Int
  fn column() -> row_ids.Column { Accounts.whole().ids_in("id") }
}

pub fn collectors(user: User) -> sql.Rows<Accounts> {
  everyone = Accounts.rows().where("role = 'collector'")
  narrowed(user, everyone, "id = {user.id}").read_only()
}

pub fn all_accounts(_: Operator) -> sql.Rows<Accounts> { Accounts.rows().read_only() }

// These take a new account with that role, and reach none that's there already.
pub fn new_accounts(operator: Operator, role: Role) -> Writable<Accounts> {
  operator.check_manages(role)
  Accounts.rows().restrict_to("false", after_write: "role = {role}")
}

// Returns just that account, if the operator may give or revoke its token.
pub fn token_owner(operator: Operator, edit tx: Tx, id: Id<Accounts>) -> Writable<Accounts> {
  operator.check_manages_token(error.found(tx.find<TokenOwner>(Accounts.rows(), id)))
  Accounts.rows().restrict_to("id = {id}")
}

fn Operator.check_manages(self, role: Role) {
  claim succeeds == (@has_admin_token or role == :collector)

  if role == :operator and not @has_admin_token {
    fail error.forbidden("Only ADMIN_TOKEN may add an operator, or give or revoke another's token.")
  }
}

fn Operator.check_manages_token(self, owner: TokenOwner) {
  claim succeeds
    == (owner.id != 1 and (@has_admin_token or owner.id == @id or owner.role == :collector))

  // So revoking an operator's own token leaves them no other operator's.
  claim if succeeds and not @has_admin_token and owner.role == :operator { owner.id == @id }

  if owner.id != @id { @check_manages(owner.role) }
  if owner.id == admin.account {
    fail error.conflict(
      "Account 1 signs in by ADMIN_TOKEN alone. Change that setting instead.",
      code: "admin_account",
    )
  }
}

// ## Rates

pub type Rates {}
Rates is tables.Shared { name = "rate" }

pub fn rates(_: User) -> sql.Rows<Rates> { Rates.rows().read_only() }
pub fn all_rates(_: Operator) -> Writable<Rates> { Rates.rows() }

// ## Tariffs

pub type Tariffs {}
Tariffs is tables.Shared { name = "tariff" }

pub fn tariffs(_: User) -> sql.Rows<Tariffs> { Tariffs.rows().read_only() }
pub fn all_tariffs(_: Operator) -> Writable<Tariffs> { Tariffs.rows() }

// ## Households
// A collector may knock on any door, so they can read every household and what it owes.

pub type Households {}
Households is tables.Shared { name = "household" }

pub Households is row_ids.Table {
  Key = Int
  fn column() -> row_ids.Column { Households.whole().ids_in("id") }
}

pub fn households(_: User) -> sql.Rows<Households> { Households.rows().read_only() }
pub fn all_households(_: Operator) -> Writable<Households> { Households.rows() }

// ## Bills

pub type Bills {}
Bills is tables.Shared { name = "bill" }

pub fn bills(_: User) -> sql.Rows<Bills> { Bills.rows().read_only() }
pub fn all_bills(_: Operator) -> Writable<Bills> { Bills.rows() }

pub type Lines {}

Lines is tables.Shared {
  name = "line"
  fixed = ["household_id", "amount_usd"]
}

pub Lines is row_ids.Table {
  Key = Int
  fn column() -> row_ids.Column { Lines.whole().ids_in("id") }
}

pub fn lines(_: User) -> sql.Rows<Lines> { Lines.rows().read_only() }
pub fn all_lines(_: Operator) -> Writable<Lines> { Lines.rows() }

// ## Books

pub type Books {}

Books is tables.Shared {
  name = "book"
  fixed = ["collector_id", "series", "first_number", "last_number"]
}

pub Books is row_ids.Table {
  Key = Int
  fn column() -> row_ids.Column { Books.whole().ids_in("id") }
}

pub fn books(user: User) -> sql.Rows<Books> {
  narrowed(user, Books.rows(), "collector_id = {user.id}").read_only()
}

pub fn all_books(_: Operator) -> Writable<Books> { Books.rows() }

// ## Stubs

pub type Stubs {}

Stubs is tables.Shared {
  name = "stub"
  fixed = ["book_id", "number", "state"]
}

pub Stubs is row_ids.Table {
  Key = Int
  fn column() -> row_ids.Column { Stubs.whole().ids_in("id") }
}

pub fn stubs(user: User) -> Writable<Stubs> {
  narrowed(user, Stubs.rows(), "collector_id = {user.id}")
}

pub fn all_stubs(_: Operator) -> Writable<Stubs> { Stubs.rows() }

// ## Receipts

pub type Receipts {}
Receipts is tables.Shared { name = "receipt" }

pub fn receipts(user: User) -> sql.Rows<Receipts> {
  narrowed(user, Receipts.rows(), "collector_id = {user.id}").read_only()
}

pub fn all_receipts(_: Operator) -> sql.Rows<Receipts> { Receipts.rows().read_only() }

// This is the only way to add a receipt, and it takes none of another day.
pub fn new_receipts(user: User, paid_on: Date) -> Writable<Receipts> {
  check_receipt_age(user.role, paid_on, calendar.today())
  calendar.check_not_too_early(paid_on)
  narrowed(user, Receipts.rows(), "collector_id = {user.id}").restrict_to("paid_on = {paid_on}")
}

const max_days_back = 31

// An old day's rate can credit a household far more than its pounds are worth.
fn check_receipt_age(role: Role, paid_on: Date, today: Date) {
  claim fails == (role == :collector and paid_on.day_number() < today.day_number() - 31)

  // A collector can't reach a rate from years ago.
  claim if succeeds and role != :operator { paid_on.year >= today.year - 1 }

  error.check(
    role == :operator or today.day_number() - paid_on.day_number() <= max_days_back,
    "That receipt is more than {max_days_back} days old. An operator can enter it.",
    code: "too_old",
  )
}

// ## Payments
// A payment is the part of a receipt that was applied to a line.

pub type Payments {}
Payments is tables.Shared { name = "payment" }

pub data Ledger {
  receipts: sql.Rows<Receipts>,
  lines: Writable<Lines>,
  payments: Writable<Payments>,
}

// This has every collector's receipts, so package.stet lets only ledger.stet call it.
pub fn ledger_of(household: Id<Households>) -> Ledger {
  Ledger {
    receipts: Receipts.rows().where("household_id = {household}").read_only(),
    lines: Lines.rows().where("household_id = {household}"),
    payments: Payments.rows(),
  }
}

// ## Handovers

pub type Handovers {}

Handovers is tables.Shared {
  name = "handover"
  fixed = ["collector_id", "usd", "lbp"]
}

pub Handovers is row_ids.Table {
  Key = Int
  fn column() -> row_ids.Column { Handovers.whole().ids_in("id") }
}

pub fn handovers(user: User) -> sql.Rows<Handovers> {
  narrowed(user, Handovers.rows(), "collector_id = {user.id}").read_only()
}

pub fn all_handovers(_: Operator) -> Writable<Handovers> { Handovers.rows() }

// ## Exchanges

pub type Exchanges {}

Exchanges is tables.Shared {
  name = "exchange"
  fixed = ["collector_id", "gave", "usd", "lbp"]
}

pub Exchanges is row_ids.Table {
  Key = Int
  fn column() -> row_ids.Column { Exchanges.whole().ids_in("id") }
}

pub fn exchanges(user: User) -> sql.Rows<Exchanges> {
  narrowed(user, Exchanges.rows(), "collector_id = {user.id}").read_only()
}

pub fn all_exchanges(_: Operator) -> Writable<Exchanges> { Exchanges.rows() }

// ## Write-offs

pub type WriteOffs {}

WriteOffs is tables.Shared {
  name = "write_off"
  fixed = ["collector_id", "usd", "lbp"]
}

pub WriteOffs is row_ids.Table {
  Key = Int
  fn column() -> row_ids.Column { WriteOffs.whole().ids_in("id") }
}

pub fn write_offs(user: User) -> sql.Rows<WriteOffs> {
  narrowed(user, WriteOffs.rows(), "collector_id = {user.id}").read_only()
}

pub fn all_write_offs(_: Operator) -> Writable<WriteOffs> { WriteOffs.rows() }

// ## Withdrawals

pub type Withdrawals {}
Withdrawals is tables.Shared { name = "withdrawal" }

pub fn all_withdrawals(_: Operator) -> Writable<Withdrawals> { Withdrawals.rows() }
