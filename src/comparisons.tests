// Takes the server and the model through a history, and compares what they show after each step.
import json { Json }
import server/scenarios
import ./cashbook
import ./model { Action, Day, ListedStub, Model, Named, Side, Stub, leaves, number }
import ./paper { Account, Balance, Bill, Line, Receipt }
import ./scene { Round, items, operator, with_server }

with scenarios

fn expect_same_account(home: Int, account: Account) {
  expect items<Bill>(operator().get("/households/{home}/bills")) == account.bills.reversed()
  expect items<Line>(operator().get("/unpaid-lines?household_id={home}"))
    == account.lines().filter(line => line.unpaid_usd > 0)
  expect json.decode<Balance>(scene.balance(home).body) == account.balance()
  for receipt in account.receipts {
    expect json.decode<Receipt>(operator().get("/receipts/{receipt.id}").body) == receipt
  }
}

// This holds the model itself to the rule: a line owes more only by what a withdrawn receipt paid.
fn expect_nothing_reopened(before: Account, after: Account) {
  withdrawn = before.receipts.filter(gone => not after.receipts.any(kept => kept.id == gone.id))
  parts = withdrawn.flat_map(receipt => copy receipt.applied)
  (earlier, later) = (before.lines(), after.lines())
  for i in 0..min(earlier.size, later.size) {
    taken_back = parts.filter(part => part.is_on(earlier[i])).sum(part => part.amount_usd)
    expect later[i].unpaid_usd <= earlier[i].unpaid_usd + taken_back
  }
}

fn listed(stub: Stub) -> ListedStub {
  ListedStub { id: stub.id, number: number(stub.book, stub.leaf), state: stub.state.name }
}

fn expect_same_book(model: Model, side: Side) {
  Round { collector, book, .. } = copy model.rounds[Int(side)]
  stubs = model.stubs.filter(stub => stub.book == side).map(stub => listed(stub))
  expect items<ListedStub>(collector.client.get("/books/{book}/stubs"))
    == stubs.sorted_by(stub => stub.number)

  missing = leaves.filter(leaf => not model.has(side, leaf)).map(leaf => number(side, leaf))
  skipped = missing.filter(gap => stubs.any(stub => stub.number > gap))
  report = operator().get("/missing-stubs?collector_id={collector.id}")
  for (field, numbers) in [("missing", copy missing), ("skipped", skipped)] {
    expected = if missing.is_empty() { "" } else { json.encode(numbers) }
    expect scene.column(report, "items", field) == expected
  }

  expect scene.column(collector.client.get("/shortages"), "items", "cash") == model.cash(side)
  from = if model.steps % 2 == 0 { "" } else { Day.monday.date }
  expect collector.client.get("/accounts/{collector.id}/statement?from={from}").json_at("items")
    == cashbook.statement(model.postings(side), from)
}

// A number leaves /missing-stubs unseen only if the operator has had its blank page back.
fn expect_no_hidden_stub(model: Model) {
  ids = model.stubs.filter(stub => stub.state != :blank).map(stub => stub.id)
  voids = items<ListedStub>(operator().get("/voids"))
  receipts = items<Named>(operator().get("/receipts"))
  expect (voids.map(stub => stub.id) + receipts.map(receipt => receipt.id)).sorted() == ids.sorted()

  voided = model.stubs.filter(stub => stub.state == :voided)
  expect voids == voided.map(stub => listed(stub))
  counts = Side.all.map(side => "{voided.count(stub => stub.book == side)}")
  expect scene.column(operator().get("/shortages"), "items", "voided") == counts.join(" ")
}

data Entry is Json {
  stub: Named? = none,
  handover: Named? = none,
  exchange: Named? = none,
  write_off: Named? = none,
  bill: Bill? = none,
}

data Withdrawal is Json { entry: Entry }

fn withdrawals_on_record() -> List<Text> {
  items<Withdrawal>(operator().get("/withdrawals")).reversed().map(record => {
    if record.entry.stub is some(stub) { return "stub {stub.id}" }
    if record.entry.bill is some(bill) { return json.encode(bill) }
    if record.entry.exchange is some(exchange) { return "/exchanges/{exchange.id}" }
    if record.entry.write_off is some(write_off) { return "/write-offs/{write_off.id}" }
    "/handovers/{record.entry.handover?.id else panic("it names an entry")}"
  })
}

data DailyRate is Json { day: Text, lbp_per_usd: Int }
data Converted is Json { paid_on: Text, lbp_per_usd: Int? = none }

fn expect_days_rates() {
  rates = items<DailyRate>(operator().get("/rates"))
  for receipt in items<Converted>(operator().get("/receipts")) {
    lbp_per_usd = receipt.lbp_per_usd else continue
    expect rates.has(DailyRate { day: receipt.paid_on, lbp_per_usd })
  }
}

pub fn expect_agreement(actions: [Action]) {
  with_server(() => {
    var model = Model.start()
    for action in actions {
      before = copy model.accounts
      model.act(action)
      for side in Side.all {
        expect_same_account(model.rounds[Int(side)].home, model.accounts[Int(side)])
        expect_nothing_reopened(before[Int(side)], model.accounts[Int(side)])
        expect_same_book(model, side)
      }

      expect_no_hidden_stub(model)
      if action is :correct_rate(_, _) | :confirm_correction(_, _) {
        expect_days_rates()
        for i, account in before {
          expect account.payers_of_reopened(model.accounts[i]).is_empty()
        }
      }

      expect scene.column(operator().get("/shortages"), "items", "cash")
        == Side.all.map(side => model.cash(side)).join(" ")
    }

    expect withdrawals_on_record() == model.withdrawn
  })
}
