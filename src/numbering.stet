// The numbers that are printed on a book's receipts.
import error

pub type Number = Int where 0 <= it <= 999_999_999_999

// Real books have 25 to 100.
const max_receipts = 1000

pub fn check_range(first: Number, last: Number) {
  claim succeeds == (1 <= last - first + 1 <= 1000)

  error.check(
    first <= last < first + max_receipts,
    "A range has 1 to {max_receipts} numbers.",
    code: "bad_range",
  )
}

// They're in order, and none is listed twice.
spec fn rises(numbers: [Int]) -> Bool {
  every j in 0..numbers.size {
    every i in 0..j { numbers[i] < numbers[j] }
  }
}

// Returns the numbers of a book that have no stub, in order.
pub fn missing(first: Number, last: Number, entered: Set<Int>) -> List<Int> {
  claim every number: Int {
    result.has(number) == (first <= number <= last and not entered.has(number))
  }

  claim rises(result)

  // No book passes for whole while one of its receipts is unaccounted for.
  claim if result.is_empty() {
    every number in first..=last { entered.has(number) }
  }

  var numbers = List<Int>()
  for number in first..last + 1 {
    if not entered.has(number) { numbers.push(number) }
  }

  numbers
}

// Returns the missing numbers that come before one that was entered.
pub fn skipped(missing_numbers: [Int], entered: Set<Int>) -> List<Int> {
  claim every number: Int {
    result.has(number) == (missing_numbers.has(number) and any later in entered { later > number })
  }

  claim if rises(missing_numbers) { rises(result) }

  highest = entered.keys().max() else return []
  missing_numbers.filter(number => number < highest)
}

expect missing(1, 4, Set.of([9, 3, 1])) == [2, 4]
expect skipped([2, 4], Set.of([3, 1])) == [2]
expect skipped([1, 2], Set<Int>()).is_empty()
