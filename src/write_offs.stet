// Shortages that an operator has forgiven. The loss is the operator's, and never a household's.
import error
import json { Json }
import sql { Row }
import time { Date }
import server/db { Page, Tx }
import server/http { Created }
import server/row
import server/row_ids { Id }
import server/verbs { Verbs }
import ./access { Accounts, Bearer, Operator, User, WriteOffs }
import ./accounts
import ./calendar
import ./cash { Recorded }
import ./inputs { ByCollector, Paging, Reason }
import ./money { Dollars, Pounds }
import ./shortage

pub fn add_routes(edit router: http.Router<Bearer>) {
  router.change("POST /write-offs", record_write_off, key: :required)
  router.read("GET /write-offs", list_write_offs)
}

pub data WriteOff is Json, Row {
  id: Id<WriteOffs>,
  collector_id: Id<Accounts>,
  written_off_on: Date,
  usd: Dollars,
  lbp: Pounds,
  reason: Text,
  recorded_by: Id<Accounts>,
}

data NewWriteOff is Json {
  collector_id: Id<Accounts>,
  reason: Reason,
  usd: Dollars = 0,
  lbp: Pounds = 0,
}

fn record_write_off(
  operator: Operator,
  edit tx: Tx,
  new: NewWriteOff,
) -> Created<Recorded<WriteOff>> {
  accounts.check_collector(operator, edit tx, new.collector_id)
  money.check_not_nothing(new.usd, new.lbp)
  before = cash.totals(operator.as_user(), edit tx, new.collector_id)
  if not shortage.may_write_off(before, new.usd, new.lbp) {
    fail error.conflict("That's more than the collector is short.", code: "more_than_short")
  }

  write_off = row.required(tx.execute_one<WriteOff>("""
    insert into {access.all_write_offs(operator)}
      (collector_id, written_off_on, usd, lbp, reason, recorded_by)
    values ({new.collector_id}, {calendar.today()}, {new.usd}, {new.lbp}, {new.reason},
      {operator.id})
    returning *
    """))
  cash.recorded(operator, edit tx, new.collector_id, write_off)
}

fn list_write_offs(user: User, filter: ByCollector, paging: Paging) -> Page<WriteOff> {
  db.page<WriteOff>(filter.narrow(access.write_offs(user)), "id desc", paging.page())
}
