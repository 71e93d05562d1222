// Receipts and bills are dated by the calendar in Lebanon.
import error
import time { Date }
import tzdata
import zone { Zone }

const beirut: Zone = tzdata.load("Asia/Beirut") else panic("tzdata has Beirut")

pub fn today() -> Date { beirut.to_local(Clock.now()).date }

pub fn check_not_future(day: Date) {
  error.check(day <= today(), "That date is in the future.", code: "in_the_future")
}
