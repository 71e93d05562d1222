// A paper model of the whole service, which is written from the spec's words and calls none of the
// server's code. Each action sends a request, expects the reply that the model gives, and brings
// the model up to date. Each side has a collector, a book and a household.
//
// comparisons.tests checks the rest of what the server shows, and histories.tests has the tests.
import json { Json }
import server/scenarios { Reply }
import ./cashbook { Column, Posting }
import ./money { Lbp, Usd }
import ./paper { Account, Bill, Line, Replacement }
import ./power { FineUsd }
import ./scene { Round, items, operator }

with scenarios

pub type Side = east | west
pub type Leaf = Int where 0 <= it <= 2  // A book has three receipts.
pub type Cents = Int where 0 <= it <= 5000
pub type Thousands = Int where 0 <= it <= 3000  // of pounds
type Percent = Int where 94 <= it <= 106        // of the day's rate
type Use = Int where 0 <= it <= 100             // kWh
type Amps = Int where 0 <= it <= 15
type Opening = Int where 999 <= it <= 1001
type Month = Int where 0 <= it <= 3  // counted from the first that can be billed
type Pick = Int where 0 <= it <= 5   // one of those there are, counting round

pub table Day | date: Str    | days_back: Int {
  friday      | "2027-02-26" | 3
  monday      | "2027-03-01" | 0
  long_ago    | "2027-01-28" | 32
}

pub table Market | rate: Int {
  calm           | 15_000
  crashed        | 89_500
  mistyped       | 98_500
}

pub table Plan | per_amp: Usd | per_kwh: FineUsd {
  usual        | 2            | 0.4
  dear         | 2.35         | 0.4875
  free         | 0            | 0
}

// `on_new_meter` is set if the meter was replaced, and `kwh` is then what the old one counted.
pub data Visit { home: Side, kwh: Use, on_new_meter: Use? = none, skips_a_month: Bool = false }

pub data Slip {
  book: Side,
  leaf: Leaf,
  home: Side,
  day: Day,
  cents: Cents,
  thousands: Thousands,
  by_operator: Bool = false,
}

pub data Trade { side: Side, day: Day, gave_dollars: Bool, cents: Cents, percent: Percent = 100 }

pub type Action =
  | set_rate(Day, Market)
  | confirm_rate(Day, Market)
  | correct_rate(Day, Market)
  | confirm_correction(Day, Market)
  | set_tariff(Month, Plan)
  | set_amps(Side, Amps)
  | set_opening(Side, Opening)
  | bill(Visit)
  | delete_bill(Side)
  | withdraw_bill(Side)
  | pay(Slip)
  | pay_with_change(Slip)  // Its pounds are given back, and not taken.
  | void(Side, Leaf)
  | blanks(Side, Leaf, Leaf)
  | withdraw_stub(Pick)
  | hand_in(Side, Cents, Thousands)
  | exchange(Trade)
  | write_off(Side, Cents, Thousands)
  | withdraw_entry(Pick)
  | close(Side)
  | reopen(Side)

// A stub that was used for a payment. `change` is in pounds.
pub data Paid { id: Int, slip: Slip, change: Int }

// What has become of one number. The cases have the API's names.
pub type State = used | voided | blank
pub data Stub { id: Int, book: Side, leaf: Leaf, state: State }

// What an operator has recorded about a collector's cash. `path` is as in /handovers/1.
pub data CashEntry { path: Text, side: Side, postings: List<Posting> }

pub data Model {
  rounds: List<Round>,
  rates: Map<Day, Market> = Map(),
  tariffs: Map<Int, Plan> = Map(),
  accounts: List<Account> = [Account {}, Account {}],
  stubs: List<Stub> = [],
  paid: List<Paid> = [],  // one for each stub that was used, with its id
  entries: List<CashEntry> = [],
  withdrawn: List<Text> = [],
  steps: Int = 0,
  closed: Set<Side> = Set(),
}

// What the model reads of a list's items.
pub data Named is Json { id: Int }
pub data ListedStub is Json { id: Int, number: Int, state: Text }

pub const leaves: List<Leaf> = [0, 1, 2]

pub fn number(book: Side, leaf: Int) -> Int { Int(book) * 3 + leaf }

// They start in November, so that most histories cross into a new year.
const months: List<Text> =
  List.filled_by(60, i => "{2020 + (i + 10) / 12}-{((i + 10) % 12 + 1).zero_pad(2)}")

// Call it once the server is running, with an empty database.
pub fn Model.start() -> Model { Model { rounds: Side.all.map(side => start_side(side)) } }

fn start_side(side: Side) -> Round {
  collector = scene.add_collector(side.name)
  book = scene.add_book(collector, number(side, 0), number(side, 2))
  Round { collector, book, home: scene.add_household(side.name) }
}

pub fn Model.has(self, book: Side, leaf: Int) -> Bool {
  @stubs.any(stub => stub.book == book and stub.leaf == leaf)
}

fn Model.add_paid(edit self, paid: Paid) {
  @stubs.push(Stub { id: paid.id, book: paid.slip.book, leaf: paid.slip.leaf, state: :used })
  @paid.push(paid)
}

fn Model.remove_stub(edit self, id: Int) {
  @stubs.retain(stub => stub.id != id)
  @paid.retain(paid => paid.id != id)
  @withdrawn.push("stub {id}")
}

// Returns that day's receipts that have pounds or change.
fn Model.converted_on(self, day: Day) -> List<Paid> {
  @paid.filter(paid => paid.slip.day == day and paid.slip.thousands + paid.change > 0)
}

// ## Receipts

fn cents_for(slip: Slip, change: Int, market: Market) -> Int {
  worth = slip.cents * market.rate + (slip.thousands * 1000 - change) * 100
  worth.mul_div(1, market.rate, :half_up) else panic("it's small")
}

fn Model.pay(edit self, slip: Slip, change: Int = 0) {
  var round = Round { ..copy @rounds[Int(slip.book)], home: @rounds[Int(slip.home)].home }
  if slip.by_operator { round = round.by_operator() }
  pounds = slip.thousands * 1000
  usd = Usd.units(slip.cents)
  reply = round.pay(number(slip.book, slip.leaf), usd, Lbp(pounds), slip.day.date, Lbp(change))
  market = @rates.get(slip.day)
  credit = if market is some(known) { cents_for(slip, change, known) } else { Int(slip.cents) }

  if slip.cents == 0 and pounds == 0 {
    expect scene.refusal(reply) == "400 no_money"
  } else if slip.day.days_back > 31 and not slip.by_operator {
    expect scene.refusal(reply) == "400 too_old"
  } else if @has(slip.book, slip.leaf) or (pounds + change > 0 and market is none) {
    expect reply.status() == 409
  } else if change > 0 and credit <= 0 {
    expect scene.refusal(reply) == "400 too_much_change"
  } else {
    id = reply.int_at("id")
    @add_paid(Paid { id, slip, change })
    @accounts[Int(slip.home)].add_receipt(id, slip.day.date, Usd.units(credit))
  }
}

// ## Rates and corrections

fn Paid.at(self, market: Market, new_id: Int) -> Replacement {
  Replacement { old_id: @id, id: new_id, credit_usd: Usd.units(cents_for(@slip, @change, market)) }
}

// Returns each stub that's in the way of a correction, with the code for why.
fn Model.obstacles(self, wrong: [Paid], market: Market) -> List<(Text, Slip)> {
  var found = List<(Text, Slip)>()
  for stub in wrong {
    if @closed.has(stub.slip.book) { found.push(("book_closed", stub.slip)) }
    if stub.change > 0 and cents_for(stub.slip, stub.change, market) <= 0 {
      found.push(("too_much_change", stub.slip))
    }
  }

  if not found.is_empty() { return found }

  // A day's receipts are spent in the order of their ids, and replacements would be the newest.
  last_id = @stubs.map(stub => stub.id).max() else 0
  replacements = List.filled_by(wrong.size, i => wrong[i].at(market, last_id + 1 + i))
  for account in @accounts {
    var tried = copy account
    tried.replace(replacements)
    payers = account.payers_of_reopened(tried)
    for stub in wrong.filter(stub => payers.has(stub.id)) {
      found.push(("line_settled", stub.slip))
    }
  }

  found
}

// No two of the days are equally far from the third.
fn Model.would_jump(self, day: Day, market: Market) -> Bool {
  if @rates.get(day) == market { return false }
  others = @rates.entry_list().filter(other => other.key != day)
  nearest = others.min_by(other => (other.key.days_back - day.days_back).abs()) else return false
  not (nearest.value.rate * 90 <= market.rate * 100 <= nearest.value.rate * 110)
}

fn Model.set_rate(edit self, day: Day, market: Market, confirm: Bool) {
  reply = scene.set_rate(day.date, market.rate, confirm)
  is_used = not @converted_on(day).is_empty()
  if is_used and @rates.get(day) != market {
    expect scene.refusal(reply) == "409 rate_in_use"
  } else if not confirm and @would_jump(day, market) {
    expect scene.refusal(reply) == "409 rate_jump"
  } else {
    expect reply.status() == 200
    @rates[day] = market
  }
}

fn Model.correct_rate(edit self, day: Day, market: Market, confirm: Bool) {
  reply = scene.correct_rate(day.date, market.rate, "{@steps}", confirm)
  if not @rates.has(day) {
    expect scene.refusal(reply) == "409 no_rate"
    return
  }

  if not confirm and @would_jump(day, market) {
    expect scene.refusal(reply) == "409 rate_jump"
    return
  }

  wrong = if @rates.get(day) == market { List<Paid>() } else { @converted_on(day) }

  // This doesn't go by the paper's own order of payment, which could be as wrong as the server's.
  if reply.contains("line_settled") {
    was = @rates.get(day) else panic("it has one")
    expect wrong.any(stub => {
      cents_for(stub.slip, stub.change, market) < cents_for(stub.slip, stub.change, was)
    })
  }

  obstacles = @obstacles(wrong, market)
  if not obstacles.is_empty() {
    expect obstacles.any(((code, slip)) => {
      named = "Number {number(slip.book, slip.leaf)} of book {@rounds[Int(slip.book)].book} "
      scene.refusal(reply) == "409 {code}" and reply.text_at("error").starts_with(named)
    })

    return
  }

  expect reply.int_at("corrected") == wrong.size
  @rates[day] = market
  newest = items<Named>(operator().get("/receipts")).first_items(wrong.size).reversed()
  replacements = List.filled_by(wrong.size, i => wrong[i].at(market, newest[i].id))
  for edit account in @accounts { account.replace(replacements) }
  for i, stub in wrong {
    @remove_stub(stub.id)
    @add_paid(Paid { ..stub, id: newest[i].id })
  }
}

// ## Bills

fn Model.set_tariff(edit self, month: Int, plan: Plan) {
  expect scene.set_tariff(months[month], "{plan.per_amp}", "{plan.per_kwh}").status() == 200
  @tariffs[month] = plan
}

fn Model.set_opening(edit self, home: Side, reading: Opening) {
  path = "/households/{@rounds[Int(home)].home}"
  reply = operator().patch(path, json.object().put("opening_reading", reading).finish())
  edit account = @accounts[Int(home)]
  if account.bills.is_empty() or account.opening_reading == reading {
    expect reply.status() == 200
    account.opening_reading = reading
  } else {
    expect scene.refusal(reply) == "409 already_billed"
  }

  expect operator().get(path).int_at("opening_reading") == account.opening_reading
}

fn Model.bill(edit self, visit: Visit) {
  next = months.count(month => @accounts[Int(visit.home)].bills.any(bill => bill.month >= month))
  at = if visit.skips_a_month { next + 1 } else { next }
  if not @tariffs.has(at) { @set_tariff(at, :usual) }
  (month, plan) = (months[at], @tariffs.get(at) else panic("it was just set"))

  edit account = @accounts[Int(visit.home)]
  meter_start = account.reading()
  var meter_end = meter_start + visit.kwh, body = json.object().put("month", month)
  if visit.on_new_meter is some(kwh) {
    change = json.object().put("old_meter_end", meter_end).put("new_meter_start", 7)
    body = body.object("meter_change", change)
    meter_end = 7 + kwh
  }

  path = "/households/{@rounds[Int(visit.home)].home}/bills"
  expect operator().post(path, body.put("meter_end", meter_end).finish()).status() == 201
  lines: List<Line> = [
    paper.new_line(month, "amperage", account.amps, FineUsd.units(plan.per_amp.units * 100)),
    paper.new_line(month, "metered", visit.kwh + (visit.on_new_meter else 0), plan.per_kwh),
  ]

  account.add_bill(Bill { month, meter_start, meter_end, lines })
}

fn Model.delete_bill(edit self, home: Side) {
  latest = @accounts[Int(home)].bills.last()?.month
  reply = operator().delete("/households/{@rounds[Int(home)].home}/bills/{latest else months[0]}")
  parts = @accounts[Int(home)].receipts.flat_map(receipt => copy receipt.applied)
  if parts.any(part => part.month == latest) {
    expect scene.refusal(reply) == "409 bill_paid"
    return
  }

  expect reply.status() == if latest is none { 404 } else { 204 }
  @accounts[Int(home)].delete_latest_bill()
}

fn Model.withdraw_bill(edit self, home: Side) {
  latest = copy @accounts[Int(home)].bills.last()
  reply = scene.withdraw_bill(@rounds[Int(home)].home, latest?.month else months[0], "{@steps}")
  expect reply.status() == if latest is none { 404 } else { 204 }
  @withdrawn.push(json.encode(latest else return))
  @accounts[Int(home)].delete_latest_bill()
}

// ## Voids, blanks and withdrawn stubs

fn Model.void(edit self, book: Side, leaf: Leaf) {
  round = @rounds[Int(book)]
  reply = scene.void(round.collector, round.book, number(book, leaf))
  is_taken = @has(book, leaf)
  expect reply.status() == if is_taken { 409 } else { 201 }
  if not is_taken {
    @stubs.push(Stub { id: reply.int_at("id"), book, leaf, state: :voided })
  }
}

fn Model.blanks(edit self, book: Side, first: Leaf, last: Leaf) {
  id = @rounds[Int(book)].book
  range = leaves.filter(leaf => first <= leaf <= last)
  is_taken = range.any(leaf => @has(book, leaf))
  expect scene.blanks(id, number(book, first), number(book, last)).status()
    == if is_taken { 409 } else { 204 }
  if is_taken { return }
  for listed in items<ListedStub>(operator().get("/books/{id}/stubs")) {
    if range.first_where(leaf => number(book, leaf) == listed.number) is some(leaf) {
      @stubs.push(Stub { id: listed.id, book, leaf, state: :blank })
    }
  }
}

fn Model.withdraw_stub(edit self, at: Int) {
  Stub { id, book, .. } = @stubs[at]
  is_closed = @closed.has(book)
  expect scene.withdraw("/stubs/{id}").status() == if is_closed { 409 } else { 204 }
  if is_closed { return }
  if @paid.first_where(paid => paid.id == id) is some(paid) {
    @accounts[Int(paid.slip.home)].withdraw(id)
  }

  @remove_stub(id)
}

// ## Collectors' cash

pub fn Model.postings(self, side: Side) -> List<Posting> {
  var postings = List<Posting>()
  for stub in @paid.filter(paid => paid.slip.book == side) {
    Slip { day, cents, thousands, .. } = stub.slip
    postings.push(Posting { day: day.date, column: :collected, cents, pounds: thousands * 1000 })
    postings.push(Posting { day: day.date, column: :change_given, pounds: stub.change })
  }

  postings + @entries.filter(entry => entry.side == side).flat_map(entry => copy entry.postings)
}

// Returns the JSON that says where a collector stands.
pub fn Model.cash(self, side: Side) -> Text { cashbook.cash(@postings(side)) }

fn Model.hand_in(edit self, side: Side, cents: Cents, thousands: Thousands) {
  collector = @rounds[Int(side)].collector
  reply = scene.hand_in(collector, "{@steps}", Usd.units(cents), Lbp(thousands * 1000))
  expect reply.status() == if cents + thousands == 0 { 400 } else { 201 }
  if cents + thousands == 0 { return }
  handed = Posting { day: Day.monday.date, column: :handed_in, cents, pounds: thousands * 1000 }
  @add_entry("/handovers", side, reply, [handed])
}

fn Model.exchange(edit self, trade: Trade) {
  Trade { side, day, gave_dollars, cents, percent } = trade
  rate = (@rates.get(day) else Market.calm).rate
  pounds = cents * rate * percent / 10_000
  (collector, gave) = (@rounds[Int(side)].collector, if gave_dollars { "usd" } else { "lbp" })
  reply = scene.exchange(collector, "{@steps}", gave, Usd.units(cents), Lbp(pounds), day.date)
  if cents == 0 {
    expect scene.refusal(reply) == "400 no_money"
  } else if not @rates.has(day) {
    expect scene.refusal(reply) == "409 no_rate"
  } else if not (cents * rate * 95 <= pounds * 10_000 <= cents * rate * 105) {
    expect scene.refusal(reply) == "409 far_from_rate"
  } else {
    (given, got) = (Column.exchanged_out, Column.exchanged_in)
    @add_entry("/exchanges", side, reply, [
      Posting { day: day.date, column: if gave_dollars { given } else { got }, cents },
      Posting { day: day.date, column: if gave_dollars { got } else { given }, pounds },
    ])
  }
}

fn Model.write_off(edit self, side: Side, cents: Cents, pounds: Int) {
  reply = scene.write_off(@rounds[Int(side)].collector, "{@steps}", Usd.units(cents), Lbp(pounds))
  cents_owed = @postings(side).sum(posting => posting.cents * posting.column.sign)
  pounds_owed = @postings(side).sum(posting => posting.pounds * posting.column.sign)
  if cents + pounds == 0 {
    expect scene.refusal(reply) == "400 no_money"
  } else if cents > max(cents_owed, 0) or pounds > max(pounds_owed, 0) {
    expect scene.refusal(reply) == "409 more_than_short"
  } else {
    forgiven = Posting { day: Day.monday.date, column: :written_off, cents, pounds }
    @add_entry("/write-offs", side, reply, [forgiven])
  }
}

fn Model.add_entry(edit self, list: Str, side: Side, reply: Reply, take postings: List<Posting>) {
  @entries.push(CashEntry { path: "{list}/{reply.int_at("id")}", side, postings })
  expect reply.json_at("cash") == @cash(side)
}

fn Model.withdraw_entry(edit self, at: Int) {
  path = @entries.remove(at).path
  expect scene.withdraw(path).status() == 204
  @withdrawn.push(path)
}

// ## Any action

pub fn Model.act(edit self, action: Action) {
  @steps += 1
  match action {
    :set_rate(day, market) => @set_rate(day, market, confirm: false)
    :confirm_rate(day, market) => @set_rate(day, market, confirm: true)
    :correct_rate(day, market) => @correct_rate(day, market, confirm: false)
    :confirm_correction(day, market) => @correct_rate(day, market, confirm: true)
    :set_tariff(month, plan) => @set_tariff(month, plan)
    :set_amps(home, amps) => {
      body = json.object().put("amps", amps).finish()
      expect operator().patch("/households/{@rounds[Int(home)].home}", body).status() == 200
      @accounts[Int(home)].amps = amps
    }
    :set_opening(home, reading) => @set_opening(home, reading)
    :bill(visit) => @bill(visit)
    :delete_bill(home) => @delete_bill(home)
    :withdraw_bill(home) => @withdraw_bill(home)
    :pay(slip) => @pay(slip)
    :pay_with_change(slip) => @pay(Slip { ..slip, thousands: 0 }, change: slip.thousands * 1000)
    :void(book, leaf) => @void(book, leaf)
    :blanks(book, one, other) => @blanks(book, min(one, other), max(one, other))
    :withdraw_stub(pick) => if not @stubs.is_empty() { @withdraw_stub(pick % @stubs.size) }
    :hand_in(side, cents, thousands) => @hand_in(side, cents, thousands)
    :exchange(trade) => @exchange(trade)
    :write_off(side, cents, thousands) => @write_off(side, cents, thousands * 1000)
    :withdraw_entry(pick) => if not @entries.is_empty() { @withdraw_entry(pick % @entries.size) }
    :close(book) => {
      may_close = not @closed.has(book) and leaves.all(leaf => @has(book, leaf))
      expect scene.close(@rounds[Int(book)].book).status() == if may_close { 200 } else { 409 }
      if may_close { @closed.add(book) }
    }
    :reopen(book) => {
      expect operator().post("/books/{@rounds[Int(book)].book}/reopen", "").status() == 200
      @closed.retain(other => other != book)
    }
  }
}
