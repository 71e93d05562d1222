// Steps that the scenario tests share. A scene runs the real server beside an empty database, on a
// simulated network, and its clock starts on 2027-03-01 at 09:00 UTC.
import json { Json }
import sql
import server/db { Schema }
import server/scenarios { Reply, TestClient, as_user }
import server/test_db
import ./database
import ./main
import ./money { Lbp, Usd }

pub const admin_token: Str = "the-operator's-token-for-tests"

pub fn with_server(scene: fn()) {
  test_db.run(main.main, database.Migrations.steps, settings: ["ADMIN_TOKEN={admin_token}"], scene)
}

pub fn with_token(name: Str, token: Str) -> TestClient {
  as_user(name).with_header("authorization", "Bearer {token}")
}

pub fn operator() -> TestClient { with_token("operator", admin_token) }

pub fn add_account(name: Str, role: Str) -> Int {
  body = json.object().put("name", name).put("role", role).finish()
  operator().post("/accounts", body).int_at("id")
}

pub fn with_new_token(name: Str, account: Int) -> TestClient {
  with_token(name, operator().post("/accounts/{account}/token", "").text_at("token"))
}

// Adds an operator who has their own token, and not ADMIN_TOKEN.
pub fn add_operator(name: Str) -> TestClient { with_new_token(name, add_account(name, "operator")) }

pub data Collector { id: Int, client: TestClient }

pub fn add_collector(name: Str) -> Collector {
  id = add_account(name, "collector")
  Collector { id, client: with_new_token(name, id) }
}

data RateEntry is Json { lbp_per_usd: Int, confirm: Bool?, reason: Text? = none }

pub fn set_rate(day: Str, lbp_per_usd: Int, confirm: Bool? = none) -> Reply {
  operator().put("/rates/{day}", json.encode(RateEntry { lbp_per_usd, confirm }))
}

pub fn correct_rate(day: Str, lbp_per_usd: Int, key: Str, confirm: Bool? = none) -> Reply {
  body = json.encode(RateEntry { lbp_per_usd, confirm, reason: "mistyped" })
  operator().with_header("idempotency-key", key).post("/rates/{day}/correction", body)
}

// That's 52 days before a scene starts.
pub fn go_back_to_january_8() { scenarios.move_clock(-52 * 24h) }

// Makes it 2027-01-08, with rates for January 5 to 7.
pub fn start_on_january_8() {
  go_back_to_january_8()
  _ = (set_rate("2027-01-05", 89_500), set_rate("2027-01-06", 89_500))
  _ = set_rate("2027-01-07", 100_000, confirm: true)
}

// It has 5 amps, and its meter starts at 1000.
pub fn add_household(name: Str) -> Int {
  body = json.object().put("name", name).put("address", "Hamra").put("amps", 5)
  operator().post("/households", body.put("opening_reading", 1000).finish()).int_at("id")
}

pub fn set_tariff(month: Str, per_amp: Str = "2", per_kwh: Str = "0.4") -> Reply {
  operator().put("/tariffs/{month}", "\{\"usd_per_amp\":{per_amp},\"usd_per_kwh\":{per_kwh}}")
}

// Bills the month at $2 an amp and $0.40 a kWh.
pub fn bill(household: Int, month: Str, meter_end: Int) -> Reply {
  expect set_tariff(month).status() == 200
  body = json.object().put("month", month).put("meter_end", meter_end).finish()
  operator().post("/households/{household}/bills", body)
}

data Items<T> { items: List<T> }
Items<T: Json> is Json

pub fn items<T: Json + Owned>(reply: Reply) -> List<T> { json.decode<Items<T>>(reply.body).items }

// Returns one field of each of a list's items, with spaces between them.
pub fn column(reply: Reply, list: Str, field: Str) -> Text {
  List.filled_by(reply.int_at("{list}.size"), i => reply.json_at("{list}.{i}.{field}")).join(" ")
}

// Returns what's left to pay on each of the household's unpaid lines, oldest first.
pub fn unpaid(household: Int) -> Text {
  column(operator().get("/unpaid-lines?household_id={household}"), "items", "unpaid_usd")
}

pub fn refusal(reply: Reply) -> Text { "{reply.status()} {reply.text_at("code")}" }

pub fn add_book(collector: Collector, first: Int, last: Int) -> Int {
  body = json.object().put("collector_id", collector.id).put("first_number", first)
  operator().post("/books", body.put("last_number", last).finish()).int_at("id")
}

pub fn void(collector: Collector, book: Int, number: Int) -> Reply {
  body = json.object().put("number", number).put("reason", "torn").finish()
  collector.client.post("/books/{book}/voids", body)
}

pub fn blanks(book: Int, first: Int, last: Int) -> Reply {
  body = json.object().put("first_number", first).put("last_number", last).finish()
  operator().post("/books/{book}/blanks", body)
}

pub fn close(book: Int) -> Reply { operator().post("/books/{book}/close", "") }

// Sends a statement straight to the database.
pub fn send_sql(statement: sql.Statement) {
  with db.Pool = db.new_pool(), db.Db = test_db.of_scene() {
    db.transaction(tx => tx.execute(statement))
  }
}

// Expects that rule or constraint to refuse the statement.
pub fn expect_refused(rule: Str, statement: sql.Statement) {
  expect send_sql(statement) fails e and "{e.detail()}".contains(rule)
}

pub type Deletion {}

// Records a withdrawal that has this JSON, and deletes rows in the same statement.
pub fn withdraw_by_hand(
  entry: Str,
  deletion: sql.Fragment<Deletion>,
  account: Int = 1,
) -> sql.Statement {
  """
    with recorded as (
      insert into withdrawal (entry, reason, withdrawn_by) values ({entry}, 'x', {account}))
    {deletion}
    """
}

// Expects that rule to refuse the withdrawal if any one of these numbers in its entry is wrong.
pub fn expect_misstatements_refused(
  rule: Str,
  entry: Str,
  fields: [Str],
  deletion: sql.Fragment<Deletion>,
) {
  for field in fields {
    misstated = entry.replace("\"{field}\":", "\"{field}\":1")
    expect_refused(rule, withdraw_by_hand(misstated, deletion))
  }
}

// A collector, a book of theirs, and a household that they call on.
pub data Round { collector: Collector, book: Int, home: Int }

pub fn start_round() -> Round {
  collector = add_collector("Ali")
  Round { book: add_book(collector, 1, 50), collector, home: add_household("Haddad") }
}

// The same round, with an operator entering the stubs of the collector's book.
pub fn Round.by_operator(self) -> Round {
  Round { ..copy self, collector: Collector { id: @collector.id, client: operator() } }
}

data StubEntry is Json {
  number: Int,
  household_id: Int,
  paid_on: Text,
  usd: Usd,
  lbp: Lbp,
  change_lbp: Lbp?,
}

pub fn Round.pay(
  self,
  number: Int,
  usd: Usd = 0,
  lbp: Lbp = 0,
  on: Str = "2027-03-01",
  change: Lbp? = none,
) -> Reply {
  entry = StubEntry { number, household_id: @home, paid_on: on, usd, lbp, change_lbp: change }
  @collector.client.post("/books/{@book}/receipts", json.encode(entry))
}

pub fn balance(household: Int) -> Reply { operator().get("/households/{household}/balance") }

data CashEntry is Json { collector_id: Int, handed_on: Text, usd: Usd, lbp: Lbp }

pub fn hand_in(
  collector: Collector,
  key: Str,
  usd: Usd = 0,
  lbp: Lbp = 0,
  on: Str = "2027-03-01",
) -> Reply {
  body = json.encode(CashEntry { collector_id: collector.id, handed_on: on, usd, lbp })
  operator().with_header("idempotency-key", key).post("/handovers", body)
}

data ExchangeEntry is Json { collector_id: Int, exchanged_on: Text, gave: Text, usd: Usd, lbp: Lbp }

pub fn exchange(
  collector: Collector,
  key: Str,
  gave: Str,
  usd: Usd,
  lbp: Lbp,
  on: Str = "2027-03-01",
) -> Reply {
  body = json.encode(ExchangeEntry { collector_id: collector.id, exchanged_on: on, gave, usd, lbp })
  operator().with_header("idempotency-key", key).post("/exchanges", body)
}

data WriteOffEntry is Json { collector_id: Int, reason: Text = "stolen", usd: Usd, lbp: Lbp }

pub fn write_off(collector: Collector, key: Str, usd: Usd = 0, lbp: Lbp = 0) -> Reply {
  body = json.encode(WriteOffEntry { collector_id: collector.id, usd, lbp })
  operator().with_header("idempotency-key", key).post("/write-offs", body)
}

// Returns each figure of a cash check that isn't zero, as in "short 5.00; over 1000".
pub fn figures(reply: Reply, path: Str = "cash") -> Text {
  names = [
    "collected", "change_given", "exchanged_in", "exchanged_out", "handed_in", "written_off",
    "short", "over",
  ]
  ["usd", "lbp"]
    .map(currency => {
      all = names.map(name => "{name} {reply.json_at("{path}.{currency}.{name}")}")
      all.filter(figure => not figure.ends_with(" 0") and not figure.ends_with(" 0.00")).join(", ")
    })
    .join("; ")
}

pub fn standing(collector: Collector) -> Text {
  figures(collector.client.get("/shortages"), "items.0.cash")
}

pub fn withdraw(path: Str) -> Reply {
  operator().post("{path}/withdrawal", `{"reason":"mistyped"}`)
}

pub fn withdraw_bill(household: Int, month: Str, key: Str) -> Reply {
  client = operator().with_header("idempotency-key", key)
  client.post("/households/{household}/bills/{month}/withdrawal", `{"reason":"misread"}`)
}
