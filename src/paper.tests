// A household's account as a clerk would keep it on paper. It's written from SPEC.md, README.md and
// NOTES.md, and calls none of the server's code. Its records have the API's names, so a reply can
// be read into them and compared.
import json { Json }
import ./money { Usd }
import ./power { FineUsd }

pub data Line is Json {
  month: Text,
  kind: Text,
  quantity: Int,
  unit_price_usd: FineUsd,
  amount_usd: Usd,
  unpaid_usd: Usd,
}

pub data Bill is Json { month: Text, meter_start: Int, meter_end: Int, lines: List<Line> }
pub data Part is Json { month: Text, kind: Text, amount_usd: Usd }

pub data Receipt is Json {
  id: Int,
  paid_on: Text,
  credit_usd: Usd,
  applied: List<Part>,
  unapplied_usd: Usd,
}

pub data Balance is Json { billed_usd: Usd, credited_usd: Usd, unpaid_usd: Usd, unapplied_usd: Usd }

// The bills are in the order of their months.
pub data Account {
  amps: Int = 5,
  opening_reading: Int = 1000,
  bills: List<Bill> = [],
  receipts: List<Receipt> = [],
}

pub fn Part.is_on(self, line: Line) -> Bool { @month == line.month and @kind == line.kind }

pub fn Account.lines(self) -> List<Line> { @bills.flat_map(bill => copy bill.lines) }
pub fn Account.reading(self) -> Int { @bills.last()?.meter_end else @opening_reading }

pub fn Account.balance(self) -> Balance {
  billed_usd = @lines().sum(line => line.amount_usd)
  credited_usd = @receipts.sum(receipt => receipt.credit_usd)
  Balance {
    billed_usd,
    credited_usd,
    unpaid_usd: max(billed_usd - credited_usd, 0),
    unapplied_usd: max(credited_usd - billed_usd, 0),
  }
}

pub fn new_line(month: Str, kind: Str, quantity: Int, price: FineUsd) -> Line {
  amount_usd = Usd.units(price.units.mul_div(quantity, 100, :half_up) else panic("it's small"))
  Line { month, kind, quantity, unit_price_usd: price, amount_usd, unpaid_usd: amount_usd }
}

pub fn Account.add_bill(edit self, take bill: Bill) {
  @bills.push(bill)
  @pay_what_it_can()
}

pub fn Account.delete_latest_bill(edit self) {
  gone = @bills.pop() else return
  for edit receipt in @receipts {
    receipt.applied.retain(part => part.month != gone.month)
    receipt.unapplied_usd = receipt.credit_usd - receipt.applied.sum(part => part.amount_usd)
  }

  @pay_what_it_can()
}

pub fn Account.add_receipt(edit self, id: Int, paid_on: Str, credit_usd: Usd) {
  @receipts.push(Receipt { id, paid_on, credit_usd, applied: [], unapplied_usd: credit_usd })
  @pay_what_it_can()
}

pub fn Account.withdraw(edit self, id: Int) {
  @strike_out(id)
  @pay_what_it_can()
}

pub data Replacement { old_id: Int, id: Int, credit_usd: Usd }

// Leaves out any that are another household's.
pub fn Account.replace(edit self, replacements: [Replacement]) {
  settled = @lines().filter(line => line.unpaid_usd == 0)
  for Replacement { old_id, id, credit_usd } in replacements {
    paid_on = copy (@receipts.first_where(receipt => receipt.id == old_id) else continue).paid_on
    @strike_out(old_id)
    @receipts.push(Receipt { id, paid_on, credit_usd, applied: [], unapplied_usd: credit_usd })
  }

  @pay_lines(line => settled.any(other => other.month == line.month and other.kind == line.kind))
  @pay_what_it_can()
}

// Returns the receipts that had paid a settled line which is unpaid in `later`.
pub fn Account.payers_of_reopened(self, later: Account) -> List<Int> {
  owing = later.lines().filter(line => line.unpaid_usd > 0)
  reopened = @lines().filter(line => {
    line.unpaid_usd == 0
      and owing.any(other => other.month == line.month and other.kind == line.kind)
  })

  @receipts
    .filter(receipt => receipt.applied.any(part => reopened.any(line => part.is_on(line))))
    .map(receipt => receipt.id)
}

fn Account.strike_out(edit self, id: Int) {
  gone = @receipts.remove(@receipts.find_where(receipt => receipt.id == id) else return)
  for edit bill in @bills {
    for edit line in bill.lines {
      line.unpaid_usd += gone.applied.filter(part => part.is_on(line)).sum(part => part.amount_usd)
    }
  }
}

fn Account.pay_what_it_can(edit self) { @pay_lines(_ => true) }

// Each of those lines in turn takes from the oldest receipt that has anything left.
fn Account.pay_lines(edit self, is_chosen: fn(Line) -> Bool) {
  @receipts.sort_by(receipt => (receipt.paid_on[..], receipt.id))
  for edit bill in @bills {
    for edit line in bill.lines {
      if not is_chosen(line) { continue }
      for edit receipt in @receipts { receipt.pay(edit line) }
    }
  }
}

fn Receipt.pay(edit self, edit line: Line) {
  amount_usd = min(@unapplied_usd, line.unpaid_usd)
  if amount_usd == 0 { return }
  @unapplied_usd -= amount_usd
  line.unpaid_usd -= amount_usd
  if @applied.find_where(part => part.is_on(line)) is some(at) {
    @applied[at].amount_usd += amount_usd
  } else {
    @applied.push(Part { month: line.month, kind: line.kind, amount_usd })
    @applied.sort_by(part => (part.month[..], part.kind != "amperage"))
  }
}
