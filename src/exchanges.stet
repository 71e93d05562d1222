// Money that collectors changed from one currency to the other. Like a handover, it moves only what
// they owe.
import error
import json { Json }
import sql { Row }
import time { Date }
import server/db { Page, Tx }
import server/http { Created }
import server/row
import server/row_ids { Id }
import server/verbs { Verbs }
import ./access { Accounts, Bearer, Exchanges, Operator, User }
import ./accounts
import ./calendar
import ./cash { Recorded }
import ./inputs { ByCollector, Paging }
import ./money { Dollars, Pounds }
import ./rates

pub fn add_routes(edit router: http.Router<Bearer>) {
  router.change("POST /exchanges", record_exchange, key: :required)
  router.read("GET /exchanges", list_exchanges)
}

pub type Currency = usd | lbp
pub Currency is Json, Row

// It keeps no rate, since its amounts are the real ones. So the day's rate is free to change.
pub data Exchange is Json, Row {
  id: Id<Exchanges>,
  collector_id: Id<Accounts>,
  exchanged_on: Date,
  gave: Currency,
  usd: Dollars,
  lbp: Pounds,
  recorded_by: Id<Accounts>,
}

data NewExchange is Json {
  collector_id: Id<Accounts>,
  exchanged_on: Date,
  gave: Currency,
  usd: Dollars = 0,
  lbp: Pounds = 0,
}

fn record_exchange(
  operator: Operator,
  edit tx: Tx,
  new: NewExchange,
) -> Created<Recorded<Exchange>> {
  accounts.check_collector(operator, edit tx, new.collector_id)
  error.check(
    new.usd > 0 and new.lbp > 0,
    "Give both the dollars and the pounds.",
    code: "no_money",
  )
  calendar.check_from_2000_to_today(new.exchanged_on)
  rate = rates.rate_on(operator.as_user(), edit tx, new.exchanged_on)
  if not money.is_near_rate(new.usd, new.lbp, rate) {
    fail error.conflict(
      "Those amounts are more than 5% from that day's rate.",
      code: "far_from_rate",
    )
  }

  exchange = row.required(tx.execute_one<Exchange>("""
    insert into {access.all_exchanges(operator)}
      (collector_id, exchanged_on, gave, usd, lbp, recorded_by)
    values ({new.collector_id}, {new.exchanged_on}, {new.gave}, {new.usd}, {new.lbp}, {operator.id})
    returning *
    """))
  cash.recorded(operator, edit tx, new.collector_id, exchange)
}

fn list_exchanges(user: User, filter: ByCollector, paging: Paging) -> Page<Exchange> {
  db.page<Exchange>(filter.narrow(access.exchanges(user)), "id desc", paging.page())
}
