// The cash that collectors hand in, and how it compares with their stubs. Nothing here writes to a
// receipt or a line, so a shortage is the collector's alone.
import format
import json { Json }
import sql { Row }
import time { Date }
import server/db { Page, Tx }
import server/http { Created }
import server/row
import server/row_ids { Id }
import server/verbs { Verbs }
import ./access { Accounts, Bearer, Handovers, Operator, Receipts, User }
import ./accounts
import ./calendar
import ./inputs { Paging }
import ./money { Dollars, Pounds }
import ./shortage { Cash, CashCheck }

pub fn add_routes(edit router: http.Router<Bearer>) {
  // Unlike a stub, a handover has no number, so only the key tells a retry from more cash.
  router.change("POST /handovers", record_handover, key: :required)
  router.read("GET /handovers", list_handovers)
  router.query("GET /shortages", list_shortages)
}

pub data Handover is Json, Row {
  id: Id<Handovers>,
  collector_id: Id<Accounts>,
  handed_on: Date,
  usd: Dollars,
  lbp: Pounds,
  received_by: Id<Accounts>,
}

data NewHandover is Json {
  collector_id: Id<Accounts>,
  handed_on: Date,
  usd: Dollars = 0,
  lbp: Pounds = 0,
}

// `cash` is where the collector stands after this handover.
data CheckedHandover is Json { handover: format.Flat<Handover>, cash: CashCheck }

fn record_handover(operator: Operator, edit tx: Tx, new: NewHandover) -> Created<CheckedHandover> {
  accounts.check_collector(operator, edit tx, new.collector_id)
  money.check_not_nothing(new.usd, new.lbp)
  calendar.check_not_future(new.handed_on)

  handovers = access.all_handovers(operator)
  handover = row.required(tx.execute_one<Handover>("""
    insert into {handovers} (collector_id, handed_on, usd, lbp, received_by)
    values ({new.collector_id}, {new.handed_on}, {new.usd}, {new.lbp}, {operator.id})
    returning *
    """))
  cash = check_cash(edit tx, new.collector_id, access.all_receipts(operator), handovers.read_only())
  Created(CheckedHandover { handover: format.Flat(handover), cash })
}

fn check_cash(
  edit tx: Tx,
  collector: Id<Accounts>,
  receipts: sql.Rows<Receipts>,
  handovers: sql.Rows<Handovers>,
) -> CashCheck {
  collected = tx.one<Cash>("select {totals} from {receipts} where collector_id = {collector}")
  handed_in = tx.one<Cash>("select {totals} from {handovers} where collector_id = {collector}")
  shortage.compare(row.required(collected), row.required(handed_in))
}

const totals: Sql = "coalesce(sum(usd), 0) as usd, coalesce(sum(lbp), 0) as lbp"

data Filter is http.Query { collector_id: Id<Accounts>? = none }

fn list_handovers(user: User, filter: Filter, paging: Paging) -> Page<Handover> {
  var rows = access.handovers(user)
  if filter.collector_id is some(id) { rows = rows.where("collector_id = {id}") }
  db.page<Handover>(rows, "id desc", paging.page())
}

data Collector is Row { id: Id<Accounts>, name: Text }
data Standing is Json { collector_id: Id<Accounts>, name: Text, cash: CashCheck }

fn list_shortages(user: User, edit tx: Tx, paging: Paging) -> Page<Standing> {
  page = tx.page<Collector>(access.collectors(user), "id", paging.page())
  (receipts, handovers) = (access.receipts(user), access.handovers(user))
  items = page.items.map(collector => Standing {
    collector_id: collector.id,
    name: collector.name,
    cash: check_cash(edit tx, collector.id, receipts, handovers),
  })

  Page { items, next: page.next }
}
