// The numbers that are printed on a book's receipts.
import error

pub type Number = Int where 0 <= it <= 999_999_999_999

// Real books have 25 to 100.
const max_receipts = 1000

pub fn check_range(first: Number, last: Number) {
  error.check(
    first <= last < first + max_receipts,
    "A range has 1 to {max_receipts} numbers.",
    code: "bad_range",
  )
}
