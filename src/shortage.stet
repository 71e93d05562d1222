// Works out what a collector is short or over. No rate comes into it: they owe the very dollars and
// pounds that passed through their hands.
import format { Flat }
import json { Json }
import ./money { Dollars, Lbp, Pounds, Usd }

// What has moved in one currency.
pub data Amounts<T> {
  collected: T,
  handed_in: T,
  change_given: T,
  exchanged_in: T,
  exchanged_out: T,
  written_off: T,
}

pub Amounts<T: Json> is Json

pub data Cash { usd: Amounts<Usd>, lbp: Amounts<Lbp> }

pub data Tally<T> { amounts: Flat<Amounts<T>>, short: T, over: T }
pub Tally<T: Json> is Json

pub data CashCheck is Json { usd: Tally<Usd>, lbp: Tally<Lbp> }

// These two count in cents or in pounds.
spec fn came_in<T: Decimal>(amounts: Amounts<T>) -> Int {
  amounts.collected.units + amounts.exchanged_in.units
}

spec fn accounted_for<T: Decimal>(amounts: Amounts<T>) -> Int {
  amounts.handed_in.units
    + amounts.change_given.units
    + amounts.exchanged_out.units
    + amounts.written_off.units
}

// All of the gap is reported, as a shortage or as an excess.
spec fn reports<T: Decimal>(shown: Tally<T>, gap: Int) -> Bool {
  shown.short.units - shown.over.units == gap and min(shown.short.units, shown.over.units) == 0
}

pub fn compare(cash: Cash) -> CashCheck {
  claim result.usd.amounts.value == cash.usd and result.lbp.amounts.value == cash.lbp
  claim reports(result.usd, came_in(cash.usd) - accounted_for(cash.usd))
  claim reports(result.lbp, came_in(cash.lbp) - accounted_for(cash.lbp))

  // Whatever they hand in of the other currency, missing cash shows, and nobody is wrongly accused.
  claim (result.usd.short > 0) == (accounted_for(cash.usd) < came_in(cash.usd))
  claim (result.lbp.short > 0) == (accounted_for(cash.lbp) < came_in(cash.lbp))

  CashCheck { usd: tally(cash.usd, owed(cash.usd)), lbp: tally(cash.lbp, owed(cash.lbp)) }
}

pub fn may_write_off(cash: Cash, usd: Dollars, lbp: Pounds) -> Bool {
  claim result == (usd <= compare(cash).usd.short and lbp <= compare(cash).lbp.short)

  // Nothing is forgiven that never came in, or that has been accounted for already.
  claim if result and usd > 0 { accounted_for(cash.usd) + usd.units <= came_in(cash.usd) }
  claim if result and lbp > 0 { accounted_for(cash.lbp) + lbp.units <= came_in(cash.lbp) }

  now = compare(cash)
  usd <= now.usd.short and lbp <= now.lbp.short
}

spec fn unaccounted<T: Decimal>(amounts: Amounts<T>) -> Int {
  came_in(amounts) - accounted_for(amounts)
}

// Returns a check for each of the days. `before` is the total of all earlier ones.
pub fn day_by_day(before: Cash, days: [Cash]) -> List<CashCheck> {
  claim result.size == days.size
  claim every i in 0..days.size { is_row(result[i], before, days, i) }

  // The last row never disagrees with the check of all the cash.
  claim every all: Cash {
    if result.last() is some(last)
        and unaccounted(all.usd) == unaccounted(before.usd) + days.sum(day => unaccounted(day.usd))
        and unaccounted(all.lbp)
          == unaccounted(before.lbp) + days.sum(day => unaccounted(day.lbp)) {
      last.usd.short == compare(all).usd.short
        and last.usd.over == compare(all).usd.over
        and last.lbp.short == compare(all).lbp.short
        and last.lbp.over == compare(all).lbp.over
    }
  }

  var checks = List<CashCheck>(), usd = owed(before.usd), lbp = owed(before.lbp)
  for at, day in days {
    invariant usd.units == unaccounted(before.usd) + days[..at].sum(past => unaccounted(past.usd))
    invariant lbp.units == unaccounted(before.lbp) + days[..at].sum(past => unaccounted(past.lbp))
    invariant checks.size == at and every i in 0..at { is_row(checks[i], before, days, i) }

    usd += owed(day.usd)
    lbp += owed(day.lbp)
    checks.push(CashCheck { usd: tally(day.usd, usd), lbp: tally(day.lbp, lbp) })
  }

  checks
}

// It has that day's amounts alone, and what's owed by the end of that day.
spec fn is_row(row: CashCheck, before: Cash, days: [Cash], at: Int) -> Bool {
  row.usd.amounts.value == days[at].usd
    and row.lbp.amounts.value == days[at].lbp
    and reports(row.usd, unaccounted(before.usd) + days[..at + 1].sum(day => unaccounted(day.usd)))
    and reports(row.lbp, unaccounted(before.lbp) + days[..at + 1].sum(day => unaccounted(day.lbp)))
}

fn owed<T: Decimal>(amounts: Amounts<T>) -> T {
  Amounts { collected, handed_in, change_given, exchanged_in, exchanged_out, written_off } = amounts
  collected + exchanged_in - handed_in - change_given - exchanged_out - written_off
}

fn tally<T: Decimal>(amounts: Amounts<T>, gap: T) -> Tally<T> {
  Tally {
    amounts: Flat(amounts),
    short: T.units(max(gap.units, 0)),
    over: T.units(max(-gap.units, 0)),
  }
}
