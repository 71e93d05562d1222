// Each month's prices, which the operator sets.
import json { Json }
import sql { Row }
import time { YearMonth }
import server/db { Page, Tx }
import server/http
import server/verbs { Verbs }
import ./access { Bearer, Operator, User }
import ./calendar
import ./inputs { Paging }
import ./power { AmpPrice, KwhPrice }

pub fn add_routes(edit router: http.Router<Bearer>) {
  router.read("GET /tariffs", list_tariffs)
  router.change("PUT /tariffs/:month", set_tariff)
}

pub data Tariff is Json { month: YearMonth, usd_per_amp: AmpPrice, usd_per_kwh: KwhPrice }
pub Tariff is Row { keyed_by = ["month"] }

fn list_tariffs(user: User, paging: Paging) -> Page<Tariff> {
  db.page<Tariff>(access.tariffs(user), "month desc", paging.page())
}

data Prices is Json { usd_per_amp: AmpPrice, usd_per_kwh: KwhPrice }

// A bill keeps its own copy of the prices, so this changes none that has been issued.
fn set_tariff(operator: Operator, edit tx: Tx, month: YearMonth, new: Prices) -> Tariff {
  calendar.check_not_too_early(month.first_day())
  tx.execute("""
    insert into {access.all_tariffs(operator)} (month, usd_per_amp, usd_per_kwh)
    values ({month}, {new.usd_per_amp}, {new.usd_per_kwh})
    on conflict (month) do update
    set usd_per_amp = excluded.usd_per_amp, usd_per_kwh = excluded.usd_per_kwh
    """)
  Tariff { month, usd_per_amp: new.usd_per_amp, usd_per_kwh: new.usd_per_kwh }
}
