// Receipts and bills are dated by the calendar in Lebanon.
import error
import time { Date }
import tzdata
import zone { Zone }

const beirut: Zone = tzdata.load("Asia/Beirut") else panic("tzdata has Beirut")

pub fn today() -> Date { beirut.to_local(Clock.now()).date }

pub fn check_not_future(day: Date) {
  error.check(day <= today(), "That date is in the future.", code: "in_the_future")
}

// A day before then has a mistyped year.
pub fn check_not_too_early(day: Date) {
  claim fails == (day.year < 2000)

  error.check(day.year >= 2000, "That date is before the year 2000.", code: "too_early")
}

pub fn check_from_2000_to_today(day: Date) {
  check_not_future(day)
  check_not_too_early(day)
}

// Writes the day as the API does. An error's sentence takes numbers, but neither a Date nor text.
pub fn for_error(day: Date) -> error.Sentence {
  "{two_digits(day.year / 100)}{two_digits(day.year)}-{two_digits(day.month)}-{two_digits(day.day)}"
}

fn two_digits(n: Int) -> error.Sentence { "{n / 10 % 10}{n % 10}" }
