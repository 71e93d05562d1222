// The two currencies. Bills are in dollars, and pounds are converted to them.

import error

pub type Usd = Decimal(2)
pub type Lbp = Decimal(0)

// What one entry, such as a receipt, may hold. These are far above any real payment.
pub type Dollars = Usd where 0 <= it <= 1_000_000
pub type Pounds = Lbp where 0 <= it <= 100_000_000_000

// Pounds to the dollar.
pub type Rate = Int where 1 <= it <= 100_000_000

pub fn check_not_nothing(usd: Dollars, lbp: Pounds) {
  error.check(
    usd > 0 or lbp > 0,
    "Give an amount in dollars, in pounds or in both.",
    code: "no_money",
  )
}

fn to_dollars(pounds: Pounds, rate: Rate) -> Usd {
  // It's the nearest cent, and half a cent goes to the household.
  claim -rate < 2 * (result.units * rate - pounds.units * 100) <= rate

  // Whoever pays a sum's full price in pounds isn't left owing a cent of it.
  claim every cents: Int {
    if cents * rate <= pounds.units * 100 { cents <= result.units }
  }

  Usd.units((pounds.units * 200 + rate) / (2 * rate))
}

expect to_dollars(895_000, 89_500) == 10
expect to_dollars(1_000_000, 89_500) == 11.17
expect to_dollars(500, 100_000) == 0.01
expect to_dollars(499, 100_000) == 0
expect to_dollars(100_000_000_000, 1) == 100_000_000_000

// Returns what dollars are worth once pounds are given back, or none if that's nothing or less.
fn less_change(usd: Dollars, change: Pounds, rate: Rate) -> Usd? {
  // It's the nearest cent, and half a cent goes to the household.
  claim if result is some(credit) {
    -rate < 2 * (credit.units * rate - (usd.units * rate - change.units * 100)) <= rate
  }

  claim (result is none) == (2 * (usd.units * rate - change.units * 100) < rate)

  // A receipt never leaves a household owing more, and change never adds to its credit.
  claim if result is some(credit) { 0 < credit <= usd }

  // The change's own half cent rounds down.
  credit = usd - Usd.units((change.units * 200 + rate - 1) / (2 * rate))
  if credit > 0 { credit } else { none }
}

expect less_change(50, 240_000, 89_500) == 47.32
expect less_change(1_000_000, 100_000_000_000, 1) is none

// Returns what a receipt is worth to its household, or none if its change leaves nothing.
pub fn credit_for(usd: Dollars, lbp: Pounds, change: Pounds, rate: Rate) -> Usd? {
  require lbp == 0 or change == 0

  // It's the nearest cent to all that was paid, less all that was given back.
  claim if result is some(credit) {
    -rate < 2 * ((credit.units - usd.units) * rate - (lbp.units - change.units) * 100) <= rate
  }

  claim (result is none) == (change > 0 and 2 * (usd.units * rate - change.units * 100) < rate)

  if change == 0 { usd + to_dollars(lbp, rate) } else { less_change(usd, change, rate) }
}

expect credit_for(5, 895_000, 0, 98_500) == 14.09
expect credit_for(50, 0, 240_000, 98_500) == 47.56
expect credit_for(0, 499, 0, 100_000) == 0
expect credit_for(1, 0, 100_000, 89_500) is none

// A money changer's rate is seldom the day's own, so this allows 5% either way.
pub fn is_near_rate(usd: Dollars, lbp: Pounds, rate: Rate) -> Bool {
  claim result == (95 * usd.units * rate <= 100 * lbp.units * 100 <= 105 * usd.units * rate)

  // An amount with a zero dropped or added never passes, even if the real deal was at double or
  // half the day's rate.
  claim if result and usd > 0 {
    usd.units * rate < 5 * lbp.units * 100 and lbp.units * 100 < 5 * usd.units * rate
  }

  fair = usd.units * rate  // in hundredths of a pound
  20 * (lbp.units * 100 - fair).abs() <= fair
}

pub fn is_jump(rate: Rate, from: Rate) -> Bool {
  claim result == not (90 * from <= 100 * rate <= 110 * from)

  // A rate with a zero dropped or added is always caught, even if the real one has doubled or
  // halved.
  claim if 5 * rate <= from or rate >= 5 * from { result }

  10 * (rate - from).abs() > from
}
