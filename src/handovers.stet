// The cash that collectors hand in. Nothing here writes to a receipt or a line, so a shortage is
// the collector's alone.
import json { Json }
import sql { Row }
import time { Date }
import server/db { Page, Tx }
import server/http { Created }
import server/row
import server/row_ids { Id }
import server/verbs { Verbs }
import ./access { Accounts, Bearer, Handovers, Operator, User }
import ./accounts
import ./calendar
import ./cash { Recorded }
import ./inputs { ByCollector, Paging }
import ./money { Dollars, Pounds }

pub fn add_routes(edit router: http.Router<Bearer>) {
  // Unlike a stub, a handover has no number, so only the key tells a retry from more cash.
  router.change("POST /handovers", record_handover, key: :required)
  router.read("GET /handovers", list_handovers)
}

pub data Handover is Json, Row {
  id: Id<Handovers>,
  collector_id: Id<Accounts>,
  handed_on: Date,
  usd: Dollars,
  lbp: Pounds,
  received_by: Id<Accounts>,
}

data NewHandover is Json {
  collector_id: Id<Accounts>,
  handed_on: Date,
  usd: Dollars = 0,
  lbp: Pounds = 0,
}

fn record_handover(
  operator: Operator,
  edit tx: Tx,
  new: NewHandover,
) -> Created<Recorded<Handover>> {
  accounts.check_collector(operator, edit tx, new.collector_id)
  money.check_not_nothing(new.usd, new.lbp)
  calendar.check_from_2000_to_today(new.handed_on)

  handovers = access.all_handovers(operator)
  handover = row.required(tx.execute_one<Handover>("""
    insert into {handovers} (collector_id, handed_on, usd, lbp, received_by)
    values ({new.collector_id}, {new.handed_on}, {new.usd}, {new.lbp}, {operator.id})
    returning *
    """))
  cash.recorded(operator, edit tx, new.collector_id, handover)
}

fn list_handovers(user: User, filter: ByCollector, paging: Paging) -> Page<Handover> {
  db.page<Handover>(filter.narrow(access.handovers(user)), "id desc", paging.page())
}
