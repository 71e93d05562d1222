// Each day's exchange rate, which the operator sets.
import error
import json { Json }
import sql { Row }
import time { Date }
import server/db { Page, Tx }
import server/http
import server/verbs { Verbs }
import ./access { Bearer, Operator, User }
import ./calendar
import ./inputs { Paging }
import ./money { Rate }

pub fn add_routes(edit router: http.Router<Bearer>) {
  router.read("GET /rates", list_rates)
  router.change("PUT /rates/:day", set_rate)
}

data DailyRate is Json, Row { day: Date, lbp_per_usd: Rate }

fn list_rates(user: User, paging: Paging) -> Page<DailyRate> {
  db.page<DailyRate>(access.rates(user), "day desc", paging.page())
}

fn find_rate(user: User, edit tx: Tx, day: Date) -> Rate? {
  tx.one<Rate>("select lbp_per_usd from {access.rates(user)} where day = {day}")
}

// An earlier day's rate never stands in, since the pound can move a lot in a day.
pub fn rate_on(user: User, edit tx: Tx, day: Date) -> Rate {
  find_rate(user, edit tx, day)
    else fail error.conflict("That day has no exchange rate yet.", code: "no_rate")
}

data NewRate is Json { lbp_per_usd: Rate, confirm: Bool = false }

fn set_rate(operator: Operator, edit tx: Tx, day: Date, new: NewRate) -> DailyRate {
  calendar.check_not_too_early(day)
  converted = tx.one<Int>("""
    select id from {access.all_receipts(operator)}
    where paid_on = {day} and lbp_per_usd <> {new.lbp_per_usd} limit 1
    """)
  if converted is not none {
    fail error.conflict("Receipts have been converted at that day's rate.", code: "rate_in_use")
  }

  set(operator, edit tx, vet(operator.as_user(), edit tx, day, new.lbp_per_usd, new.confirm))
  DailyRate { day, lbp_per_usd: new.lbp_per_usd }
}

// A rate that a day may be given. Only `vet` makes one, so no route can set a rate without it.
pub check Vetted { day: Date, lbp_per_usd: Rate }

pub fn vet(user: User, edit tx: Tx, day: Date, rate: Rate, is_confirmed: Bool) -> Vetted {
  if not is_confirmed
      and find_rate(user, edit tx, day) != rate
      and nearest_other(user, edit tx, day) is some(other)
      and money.is_jump(rate, from: other.lbp_per_usd) {
    named: error.Sentence = "{other.lbp_per_usd}, the rate for {calendar.for_error(other.day)}"
    fail error.conflict(
      "That's more than 10% from {named}. If it's right, send it with confirm set to true.",
      code: "rate_jump",
    )
  }

  Vetted { day, lbp_per_usd: rate }
}

// On a tie, it's the earlier day.
fn nearest_other(user: User, edit tx: Tx, day: Date) -> DailyRate? {
  rates = access.rates(user)
  tx.one<DailyRate>("""
    select * from (
      (select * from {rates} where day < {day} order by day desc limit 1)
      union all
      (select * from {rates} where day > {day} order by day limit 1)) beside
    order by abs(day - {day}), day limit 1
    """)
}

// The database refuses this while a receipt stands at another rate.
pub fn set(operator: Operator, edit tx: Tx, new: Vetted) {
  tx.execute("""
    insert into {access.all_rates(operator)} (day, lbp_per_usd)
    values ({new.day}, {new.lbp_per_usd})
    on conflict (day) do update set lbp_per_usd = excluded.lbp_per_usd
    """)
}
