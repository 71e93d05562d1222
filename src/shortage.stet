// Compares the cash on a collector's stubs with what they've handed in. No rate comes into it: they
// owe the very dollars and pounds that they took.
import json { Json }
import sql { Row }
import ./money { Lbp, Usd }

pub data Cash is Row { usd: Usd, lbp: Lbp }

pub data Tally<T> { collected: T, handed_in: T, short: T, over: T }
pub Tally<T: Json> is Json

pub data CashCheck is Json { usd: Tally<Usd>, lbp: Tally<Lbp> }

pub fn compare(collected: Cash, handed_in: Cash) -> CashCheck {
  claim result.usd.collected == collected.usd and result.usd.handed_in == handed_in.usd
  claim result.lbp.collected == collected.lbp and result.lbp.handed_in == handed_in.lbp

  // In each currency, all of the difference is reported, as a shortage or as an excess.
  claim result.usd.short - result.usd.over == collected.usd - handed_in.usd
  claim result.lbp.short - result.lbp.over == collected.lbp - handed_in.lbp
  claim min(result.usd.short, result.usd.over) == 0 and min(result.lbp.short, result.lbp.over) == 0

  // Whatever they hand in of the other currency, missing cash shows, and nobody is wrongly accused.
  claim (result.usd.short > 0) == (handed_in.usd < collected.usd)
  claim (result.lbp.short > 0) == (handed_in.lbp < collected.lbp)

  CashCheck { usd: tally(collected.usd, handed_in.usd), lbp: tally(collected.lbp, handed_in.lbp) }
}

fn tally<T: Decimal>(collected: T, handed_in: T) -> Tally<T> {
  gap = collected.units - handed_in.units
  Tally { collected, handed_in, short: T.units(max(gap, 0)), over: T.units(max(-gap, 0)) }
}
