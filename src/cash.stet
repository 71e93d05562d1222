// Adds up a collector's cash from their entries. No total is stored, so none can go stale.
import error
import format { Flat }
import json { Json }
import sql { Row }
import time { Date }
import server/db { Page, Tx }
import server/http { Created }
import server/row
import server/row_ids { Id }
import server/verbs { Verbs }
import ./access { Accounts, Bearer, Operator, User }
import ./inputs { Paging }
import ./money { Lbp, Usd }
import ./shortage { Amounts, Cash, CashCheck }
import ./stubs

pub fn add_routes(edit router: http.Router<Bearer>) {
  router.query("GET /shortages", list_shortages)
  router.query("GET /accounts/:id/statement", show_statement)
}

type Kind = collected | handed_in | change_given | exchanged_in | exchanged_out | written_off
Kind is Row

data Movement is Row { kind: Kind, usd: Usd, lbp: Lbp }
data Dated is Row { day: Date, movement: Movement }

// Both a cash check and a statement add up these rows, so the two can't count different entries.
fn movements(user: User, collector: Id<Accounts>) -> sql.Rows<Dated> {
  """
    select day, kind, usd, lbp from (
      select collector_id, paid_on as day, 'collected' as kind, usd, lbp
      from {access.receipts(user)}
      union all
      select collector_id, paid_on, 'change_given', 0, change_lbp from {access.receipts(user)}
      where change_lbp > 0
      union all
      select collector_id, handed_on, 'handed_in', usd, lbp from {access.handovers(user)}
      union all
      select collector_id, exchanged_on,
        case gave when 'usd' then 'exchanged_out' else 'exchanged_in' end, usd, 0
      from {access.exchanges(user)}
      union all
      select collector_id, exchanged_on,
        case gave when 'lbp' then 'exchanged_out' else 'exchanged_in' end, 0, lbp
      from {access.exchanges(user)}
      union all
      select collector_id, written_off_on, 'written_off', usd, lbp from {access.write_offs(user)}
    ) movement where collector_id = {collector}
    """
}

fn add_up(edit tx: Tx, rows: sql.Rows<Dated>) -> Cash {
  to_cash(
    tx.all<Movement>("select kind, sum(usd) as usd, sum(lbp) as lbp from {rows} group by kind")
  )
}

fn to_cash(moved: [Movement]) -> Cash {
  Cash {
    usd: amounts(kind => moved.filter(part => part.kind == kind).sum(part => part.usd)),
    lbp: amounts(kind => moved.filter(part => part.kind == kind).sum(part => part.lbp)),
  }
}

fn amounts<T: Decimal>(total: fn(Kind) -> T) -> Amounts<T> {
  Amounts {
    collected: total(:collected),
    handed_in: total(:handed_in),
    change_given: total(:change_given),
    exchanged_in: total(:exchanged_in),
    exchanged_out: total(:exchanged_out),
    written_off: total(:written_off),
  }
}

pub fn totals(user: User, edit tx: Tx, collector: Id<Accounts>) -> Cash {
  add_up(edit tx, movements(user, collector))
}

// Returns where the collector stands now.
fn standing(user: User, edit tx: Tx, collector: Id<Accounts>) -> CashCheck {
  shortage.compare(totals(user, edit tx, collector))
}

// A new handover, exchange or write-off, and where its collector stands after it.
pub data Recorded<T> { entry: Flat<T>, cash: CashCheck }
pub Recorded<T: Json> is Json

pub fn recorded<T>(
  operator: Operator,
  edit tx: Tx,
  collector: Id<Accounts>,
  take entry: T,
) -> Created<Recorded<T>> {
  Created(Recorded { entry: Flat(entry), cash: standing(operator.as_user(), edit tx, collector) })
}

data Collector is Row { id: Id<Accounts>, name: Text }
data ShortageRow is Json { collector_id: Id<Accounts>, name: Text, cash: CashCheck, voided: Int }

fn list_shortages(user: User, edit tx: Tx, paging: Paging) -> Page<ShortageRow> {
  page = tx.page<Collector>(access.collectors(user), "id", paging.page())
  items = page.items.map(collector => ShortageRow {
    collector_id: collector.id,
    name: collector.name,
    cash: standing(user, edit tx, collector.id),
    voided: row.required(
      tx.one<Int>("select count(*) from {stubs.voids(user)} where collector_id = {collector.id}")
    ),
  })

  Page { items, next: page.next }
}

data Since is http.Query { from: Date? = none }
data ActiveDay is Row { day: Date }
data StatementRow is Json { day: Date, cash: CashCheck }

fn show_statement(
  user: User,
  edit tx: Tx,
  id: Id<Accounts>,
  since: Since,
  paging: Paging,
) -> Page<StatementRow> {
  collector = error.found(tx.find<Collector>(access.collectors(user), id))
  rows = movements(user, collector.id)
  var active: sql.Rows<ActiveDay> = "select day from {rows} group by day"
  if since.from is some(from) { active = active.where("day >= {from}") }
  page = tx.page<ActiveDay>(active, "day", paging.page())
  Page { items: check_days(edit tx, rows, page.items.map(item => item.day)), next: page.next }
}

// The days are in order, and none that has a movement is left out between them.
fn check_days(edit tx: Tx, rows: sql.Rows<Dated>, days: [Date]) -> List<StatementRow> {
  if days.is_empty() { return [] }
  (first, last) = (days[0], days[days.size - 1])
  before = add_up(edit tx, rows.where("day < {first}"))
  sums = tx.all<Dated>("""
    select day, kind, sum(usd) as usd, sum(lbp) as lbp from {rows}
    where day between {first} and {last} group by day, kind
    """)

  daily = days.map(day => to_cash(sums.filter(sum => sum.day == day).map(sum => sum.movement)))
  checks = shortage.day_by_day(before, daily)
  List.filled_by(days.size, i => StatementRow { day: days[i], cash: checks[i] })
}
