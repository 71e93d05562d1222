// Adds up a collector's cash from their entries. No total is stored, so none can go stale.
import json { Json }
import sql { Row }
import server/db { Page, Tx }
import server/http
import server/row_ids { Id }
import server/verbs { Verbs }
import ./access { Accounts, Bearer, User }
import ./inputs { Paging }
import ./money { Lbp, Usd }
import ./shortage { Amounts, Cash, CashCheck }

pub fn add_routes(edit router: http.Router<Bearer>) {
  router.query("GET /shortages", list_shortages)
}

type Kind = collected | handed_in | change_given | exchanged_in | exchanged_out | written_off
Kind is Row

data Movement is Row { kind: Kind, usd: Usd, lbp: Lbp }

fn movements(user: User, collector: Id<Accounts>) -> sql.Rows<Movement> {
  """
    select kind, usd, lbp from (
      select collector_id, 'collected' as kind, usd, lbp from {access.receipts(user)}
      union all
      select collector_id, 'change_given', 0, change_lbp from {access.receipts(user)}
      where change_lbp > 0
      union all
      select collector_id, 'handed_in', usd, lbp from {access.handovers(user)}
      union all
      select collector_id, case gave when 'usd' then 'exchanged_out' else 'exchanged_in' end, usd, 0
      from {access.exchanges(user)}
      union all
      select collector_id, case gave when 'lbp' then 'exchanged_out' else 'exchanged_in' end, 0, lbp
      from {access.exchanges(user)}
      union all
      select collector_id, 'written_off', usd, lbp from {access.write_offs(user)}
    ) movement where collector_id = {collector}
    """
}

fn add_up(edit tx: Tx, rows: sql.Rows<Movement>) -> Cash {
  to_cash(
    tx.all<Movement>("select kind, sum(usd) as usd, sum(lbp) as lbp from {rows} group by kind")
  )
}

fn to_cash(moved: [Movement]) -> Cash {
  Cash {
    usd: amounts(kind => moved.filter(part => part.kind == kind).sum(part => part.usd)),
    lbp: amounts(kind => moved.filter(part => part.kind == kind).sum(part => part.lbp)),
  }
}

fn amounts<T: Decimal>(total: fn(Kind) -> T) -> Amounts<T> {
  Amounts {
    collected: total(:collected),
    handed_in: total(:handed_in),
    change_given: total(:change_given),
    exchanged_in: total(:exchanged_in),
    exchanged_out: total(:exchanged_out),
    written_off: total(:written_off),
  }
}

pub fn totals(user: User, edit tx: Tx, collector: Id<Accounts>) -> Cash {
  add_up(edit tx, movements(user, collector))
}

// Returns where the collector stands now.
pub fn check(user: User, edit tx: Tx, collector: Id<Accounts>) -> CashCheck {
  shortage.compare(totals(user, edit tx, collector))
}

data Collector is Row { id: Id<Accounts>, name: Text }
data Standing is Json { collector_id: Id<Accounts>, name: Text, cash: CashCheck }

fn list_shortages(user: User, edit tx: Tx, paging: Paging) -> Page<Standing> {
  page = tx.page<Collector>(access.collectors(user), "id", paging.page())
  items = page.items.map(collector => Standing {
    collector_id: collector.id,
    name: collector.name,
    cash: check(user, edit tx, collector.id),
  })

  Page { items, next: page.next }
}
