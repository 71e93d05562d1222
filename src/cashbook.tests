// A collector's cash as a clerk would keep it on paper. It's written from README.md's "Squaring a
// collector's cash", and calls none of the server's code. Its answers are the JSON that the API
// should send.
import ./money { Lbp, Usd }

// `sign` is what an amount in the column does to what's owed.
pub table Column | sign: Int {
  collected      | 1
  handed_in      | -1
  change_given   | -1
  exchanged_in   | 1
  exchanged_out  | -1
  written_off    | -1
}

pub data Posting { day: Text, column: Column, cents: Int = 0, pounds: Int = 0 }

fn tally<T: Decimal>(shown: [Posting], so_far: [Posting], amount: fn(Posting) -> T) -> Text {
  columns = Column.all.map(column => {
    total = shown.filter(posting => posting.column == column).sum(posting => amount(posting))
    "\"{column.name}\":{total}"
  })

  owed = so_far.sum(posting => amount(posting).units * posting.column.sign)
  (short, over) = if owed < 0 { (0, -owed) } else { (owed, 0) }
  "\{{columns.join(",")},\"short\":{T.units(short)},\"over\":{T.units(over)}}"
}

fn check(shown: [Posting], so_far: [Posting]) -> Text {
  usd = tally(shown, so_far, posting => Usd.units(posting.cents))
  lbp = tally(shown, so_far, posting => Lbp(posting.pounds))
  "\{\"usd\":{usd},\"lbp\":{lbp}}"
}

pub fn cash(postings: [Posting]) -> Text { check(postings, postings) }

pub fn statement(postings: [Posting], from: Str) -> Text {
  days = Set.of(postings.map(posting => copy posting.day)).keys().sorted()
  rows = days.filter(day => day >= from).map(day => {
    shown = postings.filter(posting => posting.day == day)
    so_far = postings.filter(posting => posting.day <= day)
    "\{\"day\":\"{day}\",\"cash\":{check(shown, so_far)}}"
  })

  "[{rows.join(",")}]"
}
