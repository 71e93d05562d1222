// Receipts and bills are dated by the calendar in Lebanon.
import time { Date }
import tzdata
import zone { Zone }

const beirut: Zone = tzdata.load("Asia/Beirut") else panic("tzdata has Beirut")

pub fn today() -> Date { beirut.to_local(Clock.now()).date }
