// Each day's exchange rate, which the operator sets.
import error
import json { Json }
import sql { Row }
import time { Date }
import server/db { Page, Tx }
import server/http
import server/verbs { Verbs }
import ./access { Bearer, Operator, User }
import ./inputs { Paging }
import ./money { Rate }

pub fn add_routes(edit router: http.Router<Bearer>) {
  router.read("GET /rates", list_rates)
  router.change("PUT /rates/:day", set_rate)
}

data DailyRate is Json, Row { day: Date, lbp_per_usd: Rate }

fn list_rates(user: User, paging: Paging) -> Page<DailyRate> {
  db.page<DailyRate>(access.rates(user), "day desc", paging.page())
}

// An earlier day's rate never stands in, since the pound can move a lot in a day.
pub fn rate_on(user: User, edit tx: Tx, day: Date) -> Rate {
  tx.one<Rate>("select lbp_per_usd from {access.rates(user)} where day = {day}")
    else fail error.conflict("That day has no exchange rate yet.", code: "no_rate")
}

data NewRate is Json { lbp_per_usd: Rate }

fn set_rate(operator: Operator, edit tx: Tx, day: Date, new: NewRate) -> DailyRate {
  set(operator, edit tx, day, new.lbp_per_usd)
  DailyRate { day, lbp_per_usd: new.lbp_per_usd }
}

pub fn set(operator: Operator, edit tx: Tx, day: Date, rate: Rate) {
  converted = tx.one<Int>("""
    select id from {access.all_receipts(operator)}
    where paid_on = {day} and lbp_per_usd <> {rate} limit 1
    """)
  if converted is not none {
    fail error.conflict("Receipts have been converted at that day's rate.", code: "rate_in_use")
  }

  tx.execute("""
    insert into {access.all_rates(operator)} (day, lbp_per_usd) values ({day}, {rate})
    on conflict (day) do update set lbp_per_usd = excluded.lbp_per_usd
    """)
}
