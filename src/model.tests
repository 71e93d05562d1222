// Runs generated histories on the server and on a paper model, which is written from the spec's
// words and calls none of the server's code. Each side has a collector, a book and a household.
import json
import server/scenarios
import ./money { Lbp, Usd }
import ./scene { Round, operator, with_server }

with scenarios

type Side = east | west
type Leaf = Int where 0 <= it <= 2  // A book has three receipts.
type Cents = Int where 0 <= it <= 5000
type Thousands = Int where 0 <= it <= 3000  // of pounds
type Use = Int where 0 <= it <= 100         // kWh

table Day | date: Str {
  friday  | "2027-02-26"
  monday  | "2027-03-01"
}

table Market | rate: Int {
  calm       | 15_000
  crashed    | 89_500
}

data Slip { book: Side, leaf: Leaf, home: Side, day: Day, cents: Cents, thousands: Thousands }

type Action =
  | set_rate(Day, Market)
  | bill(Side, Use)
  | pay(Slip)
  | void(Side, Leaf)
  | withdraw_oldest
  | hand_in(Side, Cents, Thousands)
  | close(Side)

type Actions = List<Action> where it.size <= 20

// A voided stub is one with no money on it.
data Paper { id: Int, slip: Slip, credit: Int }

data Model {
  rounds: List<Round>,
  rates: Map<Day, Market> = Map(),
  bills: List<(Side, Int)> = [],
  papers: List<Paper> = [],
  cash: List<(Side, Int, Int)> = [],
  closed: Set<Side> = Set(),
}

fn number(book: Side, leaf: Int) -> Int { Int(book) * 3 + leaf }

fn Model.has(self, book: Side, leaf: Int) -> Bool {
  @papers.any(paper => paper.slip.book == book and paper.slip.leaf == leaf)
}

fn Model.pay(edit self, slip: Slip) {
  round = Round { ..copy @rounds[Int(slip.book)], home: @rounds[Int(slip.home)].home }
  pounds = slip.thousands * 1000
  reply = round.pay(number(slip.book, slip.leaf), Usd.units(slip.cents), Lbp(pounds), slip.day.date)
  market = @rates.get(slip.day)
  if slip.cents == 0 and pounds == 0 {
    expect reply.status() == 400
  } else if @has(slip.book, slip.leaf) or (pounds > 0 and market is none) {
    expect reply.status() == 409
  } else {
    var credit: Int = slip.cents
    if market is some(known) {
      credit += pounds.mul_div(100, known.rate, :half_up) else panic("it's small")
    }

    @papers.push(Paper { id: reply.int_at("id"), slip, credit })
  }
}

fn Model.act(edit self, action: Action) {
  match action {
    :set_rate(day, market) => {
      is_fixed = @rates.get(day) != market
        and @papers.any(paper => paper.slip.day == day and paper.slip.thousands > 0)
      expect scene.set_rate(day.date, market.rate).status() == if is_fixed { 409 } else { 200 }
      if not is_fixed { @rates[day] = market }
    }
    :bill(home, kwh) => {
      @bills.push((home, kwh))
      reading = 1000 + @bills.filter(bill => bill.0 == home).sum(bill => bill.1)
      expect scene.bill(@rounds[Int(home)].home, "{2000 + @bills.size}-01", reading).status() == 201
    }
    :pay(slip) => @pay(slip)
    :void(book, leaf) => {
      round = @rounds[Int(book)]
      reply = scene.void(round.collector, round.book, number(book, leaf))
      expect reply.status() == if @has(book, leaf) { 409 } else { 201 }
      slip = Slip { book, leaf, home: book, day: :friday, cents: 0, thousands: 0 }
      if reply.status() == 201 {
        @papers.push(Paper { id: reply.int_at("id"), slip, credit: 0 })
      }
    }
    :withdraw_oldest => if @papers.first() is some(paper) {
      is_closed = @closed.has(paper.slip.book)
      expect scene.withdraw("/stubs/{paper.id}").status() == if is_closed { 409 } else { 204 }
      if not is_closed { _ = @papers.remove(0) }
    }
    :hand_in(side, cents, thousands) => {
      @cash.push((side, cents, thousands))
      collector = @rounds[Int(side)].collector
      reply = scene.hand_in(collector, "{@cash.size}", Usd.units(cents), Lbp(thousands * 1000))
      expect reply.status() == if cents + thousands == 0 { 400 } else { 201 }
    }
    :close(book) => {
      may_close = not @closed.has(book) and [0, 1, 2].all(leaf => @has(book, leaf))
      expect scene.close(@rounds[Int(book)].book).status() == if may_close { 200 } else { 409 }
      if may_close { @closed.add(book) }
    }
  }
}

fn Model.expect_same_reports(self, side: Side) {
  round = @rounds[Int(side)]
  billed = @bills.filter(bill => bill.0 == side).sum(bill => 5 * 200 + bill.1 * 40)
  credited = @papers.filter(paper => paper.slip.home == side).sum(paper => paper.credit)
  balance = scene.balance(round.home)
  expect balance.json_at("unpaid_usd") == "{Usd.units(max(billed - credited, 0))}"
  expect balance.json_at("unapplied_usd") == "{Usd.units(max(credited - billed, 0))}"

  slips = @papers.map(paper => paper.slip).filter(slip => slip.book == side)
  handed = @cash.filter(cash => cash.0 == side)
  cents = slips.sum(slip => slip.cents) - handed.sum(cash => cash.1)
  thousands = slips.sum(slip => slip.thousands) - handed.sum(cash => cash.2)
  shortages = round.collector.client.get("/shortages")
  expect shortages.json_at("items.0.cash.usd.short") == "{Usd.units(max(cents, 0))}"
  expect shortages.int_at("items.0.cash.lbp.short") == max(thousands, 0) * 1000

  missing = [0, 1, 2].filter(leaf => not @has(side, leaf)).map(leaf => number(side, leaf))
  report = operator().get("/missing-stubs?collector_id={round.collector.id}")
  expected = if missing.is_empty() { "" } else { json.encode(missing) }
  expect scene.column(report, "items", "missing") == expected
}

fn start_side(side: Side) -> Round {
  collector = scene.add_collector(side.name)
  book = scene.add_book(collector, number(side, 0), number(side, 2))
  Round { collector, book, home: scene.add_household(side.name) }
}

test "the server's reports agree with a paper model" (actions: Actions) {
  set_time_limit(5m)
  with_server(() => {
    var model = Model { rounds: Side.all.map(side => start_side(side)) }
    model.act(:set_rate(:friday, :calm))
    model.act(:bill(:east, 50))
    for action in actions {
      model.act(action)
      for side in Side.all { model.expect_same_reports(side) }
    }
  })
}
