// A household's monthly bills. Each has a line for amperage and a line for metered power.
import error
import format
import json { Json }
import sql { Row }
import time { YearMonth }
import server/db { Page, Tx }
import server/http { Created }
import server/row_ids { Id }
import server/verbs { Verbs }
import ./access { Bearer, Households, Lines, Operator, User }
import ./calendar
import ./households { Household }
import ./inputs { Paging }
import ./ledger
import ./money { Usd }
import ./power { Amps, FineUsd, Kwh, LineKind, MeterChange, Reading }
import ./tariffs { Tariff }

pub fn add_routes(edit router: http.Router<Bearer>) {
  router.query("GET /households/:id/bills", list_bills)
  router.change("POST /households/:id/bills", issue_bill)
  router.change("DELETE /households/:id/bills/:month", delete_bill)
  router.read("GET /unpaid-lines", list_unpaid_lines)
}

data Line is Json, Row {
  id: Id<Lines>,
  household_id: Id<Households>,
  month: YearMonth,
  kind: LineKind,
  quantity: Int,  // amps or kWh
  unit_price_usd: FineUsd,
  amount_usd: Usd,
  unpaid_usd: Usd,
}

data Heading is Json, Row {
  household_id: Id<Households>,
  month: YearMonth,
  meter_start: Reading,
  meter_end: Reading,
  old_meter_end: Reading?,
  new_meter_start: Reading?,
}

pub data Bill is Json { heading: format.Flat<Heading>, lines: List<Line> }

// ## Reading

fn list_bills(user: User, edit tx: Tx, id: Id<Households>, paging: Paging) -> Page<Bill> {
  _ = households.find_household(user, edit tx, id)
  page =
    tx.page<Heading>(access.bills(user).where("household_id = {id}"), "month desc", paging.page())
  lines = tx.all<Line>("select * from {access.lines(user)} where household_id = {id} order by id")
  items = page.items.map(heading => Bill {
    heading: format.Flat(heading),
    lines: lines.filter(line => line.month == heading.month),
  })

  Page { items, next: page.next }
}

data Filter is http.Query { household_id: Id<Households>? = none, month: YearMonth? = none }

fn list_unpaid_lines(user: User, filter: Filter, paging: Paging) -> Page<Line> {
  var rows = access.lines(user).where("unpaid_usd > 0")
  if filter.household_id is some(id) { rows = rows.where("household_id = {id}") }
  if filter.month is some(month) { rows = rows.where("month = {month}") }
  db.page<Line>(rows, "month, id", paging.page())
}

// ## Issuing

data NewBill is Json { month: YearMonth, meter_end: Reading, meter_change: MeterChange? = none }

fn issue_bill(operator: Operator, edit tx: Tx, id: Id<Households>, new: NewBill) -> Created<Bill> {
  household = error.found(tx.find<Household>(access.all_households(operator), id))
  calendar.check_from_2000_to_today(new.month.first_day())

  latest = latest_bill(operator, edit tx, id)
  if latest is some(bill) and bill.month >= new.month {
    fail error.conflict(
      "The household has a bill for that month or a later one.",
      code: "already_billed",
    )
  }

  tariff = tx.find<Tariff>(access.all_tariffs(operator), new.month)
    else fail error.conflict("That month has no tariff yet.", code: "no_tariff")
  meter_start = latest?.meter_end else household.opening_reading
  kwh = power.kwh_used(meter_start, new.meter_end, new.meter_change)
    else fail error.conflict("A meter can't run backward.", code: "meter_backward")

  heading = Heading {
    household_id: id,
    month: new.month,
    meter_start,
    meter_end: new.meter_end,
    old_meter_end: new.meter_change?.old_meter_end,
    new_meter_start: new.meter_change?.new_meter_start,
  }

  tx.insert(access.all_bills(operator), heading)
  for charge in charges(household.amps, kwh, tariff) {
    add_line(operator, edit tx, heading, charge)
  }

  ledger.settle(edit tx, id)
  Created(with_lines(operator, edit tx, heading))
}

fn with_lines(operator: Operator, edit tx: Tx, heading: Heading) -> Bill {
  lines = tx.all<Line>("""
    select * from {access.all_lines(operator)}
    where household_id = {heading.household_id} and month = {heading.month} order by id
    """)
  Bill { heading: format.Flat(heading), lines }
}

fn latest_bill(operator: Operator, edit tx: Tx, id: Id<Households>) -> Heading? {
  tx.one<Heading>("""
    select * from {access.all_bills(operator)} where household_id = {id} order by month desc limit 1
    """)
}

data Charge { kind: LineKind, quantity: Int, unit_price: FineUsd, amount: Usd }

// They're in the order that they get paid in.
fn charges(amps: Amps, kwh: Kwh, tariff: Tariff) -> List<Charge> {
  claim result.size == 2 and result[0].kind == :amperage and result[1].kind == :metered
  claim result[0].quantity == amps and result[0].unit_price.units == tariff.usd_per_amp.units * 100
  claim result[1].quantity == kwh and result[1].unit_price == tariff.usd_per_kwh

  // A household that multiplies out a line gets its amount, to the nearest cent.
  claim every charge in result {
    -50 < charge.amount.units * 100 - charge.quantity * charge.unit_price.units <= 50
  }

  [
    Charge {
      kind: :amperage,
      quantity: amps,
      unit_price: FineUsd.units(tariff.usd_per_amp.units * 100),
      amount: power.amperage_charge(amps, tariff.usd_per_amp),
    },
    Charge {
      kind: :metered,
      quantity: kwh,
      unit_price: tariff.usd_per_kwh,
      amount: power.metered_charge(kwh, tariff.usd_per_kwh),
    },
  ]
}

fn add_line(operator: Operator, edit tx: Tx, bill: Heading, charge: Charge) {
  tx.execute("""
    insert into {access.all_lines(operator)}
      (household_id, month, kind, quantity, unit_price_usd, amount_usd, unpaid_usd)
    values ({bill.household_id}, {bill.month}, {charge.kind}, {charge.quantity},
      {charge.unit_price}, {charge.amount}, {charge.amount})
    """)
}

// ## Removing

// This keeps no record, so a bill that's been paid on has to be withdrawn instead.
fn delete_bill(operator: Operator, edit tx: Tx, id: Id<Households>, month: YearMonth) {
  bill = find_removable(operator, edit tx, id, month)
  if bill.lines.any(line => line.unpaid_usd < line.amount_usd) {
    fail error.conflict("That bill has been paid on. Withdraw it instead.", code: "bill_paid")
  }

  remove(operator, edit tx, bill)
}

// Only the latest bill can go, since the next one starts from its reading.
pub fn find_removable(
  operator: Operator,
  edit tx: Tx,
  id: Id<Households>,
  month: YearMonth,
) -> Bill {
  latest = error.found(latest_bill(operator, edit tx, id))
  if latest.month < month { fail error.not_found() }
  if latest.month > month {
    fail error.conflict("The household has a later bill.", code: "not_latest")
  }

  with_lines(operator, edit tx, latest)
}

// What was paid on the bill becomes credit again.
pub fn remove(operator: Operator, edit tx: Tx, bill: Bill) {
  Heading { household_id, month, .. } = bill.heading.value
  tx.must_change("""
    delete from {access.all_bills(operator)} where household_id = {household_id} and month = {month}
    """)
  ledger.settle(edit tx, household_id)
}
