// Decides which of a household's receipts pays how much of which line.
import ./money { Usd }

pub type Amount = Usd where it >= 0

// `receipt` and `line` are positions in the lists that `allocate` was given.
pub data Share { receipt: Size, line: Size, amount: Usd }

spec fn cents_from(shares: [Share], receipt: Int) -> Int {
  shares.sum(share => if share.receipt == receipt { share.amount.units } else { 0 })
}

spec fn cents_to(shares: [Share], line: Int) -> Int {
  shares.sum(share => if share.line == line { share.amount.units } else { 0 })
}

// Takes what's left of each receipt and what each line asks. Receipts are spent, and lines are
// paid, in the order given, which is the caller's choice.
pub fn allocate(credits: [Amount], debts: [Amount]) -> List<Share> {
  // A share only ever pays, so nothing is taken back from a line.
  claim every share in result {
    share.amount > 0 and share.receipt < credits.size and share.line < debts.size
  }

  // No receipt pays more than it's worth, and no line gets more than it asks.
  claim every i in 0..credits.size { cents_from(result, i) <= credits[i].units }
  claim every j in 0..debts.size { cents_to(result, j) <= debts[j].units }

  // A household isn't left owing while some of its money lies unused.
  claim (every i in 0..credits.size { cents_from(result, i) == credits[i].units })
    or (every j in 0..debts.size { cents_to(result, j) == debts[j].units })

  // A line gets nothing unless all those before it are paid in full.
  claim every share in result {
    every j in 0..share.line { cents_to(result, j) == debts[j].units }
  }

  // A receipt pays nothing unless all those before it are used up.
  claim every share in result {
    every i in 0..share.receipt { cents_from(result, i) == credits[i].units }
  }

  // An earlier receipt never pays a later line than a later receipt does.
  claim every one in result {
    every other in result {
      if one.receipt < other.receipt { one.line <= other.line }
    }
  }

  var shares = List<Share>(), receipt: Size = 0, line: Size = 0
  var spent: Usd = 0, paid: Usd = 0  // of that receipt, and on that line
  while receipt < credits.size and line < debts.size {
    invariant if receipt < credits.size { 0 <= spent <= credits[receipt] }
    invariant if line < debts.size { 0 <= paid <= debts[line] }

    invariant every i in 0..credits.size {
      cents_from(shares, i) == so_far(credits[i], i, receipt, spent)
    }

    invariant every j in 0..debts.size { cents_to(shares, j) == so_far(debts[j], j, line, paid) }

    amount = min(credits[receipt] - spent, debts[line] - paid)
    if amount > 0 {
      shares.push(Share { receipt, line, amount })
      spent += amount
      paid += amount
    } else if spent == credits[receipt] {
      receipt += 1
      spent = 0
    } else {
      line += 1
      paid = 0
    }
  }

  shares
}

// How many cents of the amount at position `at` have been allocated: all of those before the
// current one, `part` of that one, and none of the rest.
spec fn so_far(whole: Usd, at: Int, current: Int, part: Usd) -> Int {
  if at < current { whole.units } else if at == current { part.units } else { 0 }
}

expect allocate([], [10]).is_empty() and allocate([10], []).is_empty()

expect allocate([15, 0, 50], [10, 0, 40]) == [
  Share { receipt: 0, line: 0, amount: 10 },
  Share { receipt: 0, line: 2, amount: 5 },
  Share { receipt: 2, line: 2, amount: 35 },
]
