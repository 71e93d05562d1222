# Generator collectors' receipt books

An HTTP service on Postgres for a neighborhood generator. It matches the stubs of numbered paper receipts, in dollars and Lebanese pounds, to households' bills and to the cash that each collector hands in.

## Running it
`stet build` writes the program to tmp/main. It needs Postgres 14 or later, and creates its own tables. Set DATABASE_URL to the database's URL, and then:

```sh
export ADMIN_TOKEN=$(openssl rand -hex 16)
tmp/main &
```

It listens on 127.0.0.1:8080, unless you set HOST or PORT. If it's reached by a domain name, list that in HOSTS. `GET /healthz` needs no token, and answers 200, or 503 while the database doesn't answer within two seconds.

ADMIN_TOKEN is the only token of account 1, the first operator. To replace it, change the setting and restart.

**When an operator leaves,** revoke their token with ADMIN_TOKEN, and renew the collectors' tokens, since they may have kept one. If they used a release in which any operator could hand out operators' tokens, renew or revoke those too.

## A month, in short
```sh
api() { curl -s -w '\n' -H "Authorization: Bearer $1" -X "$2" "127.0.0.1:${PORT:-8080}$3" "${@:4}"; }
operator() { api "$ADMIN_TOKEN" "$@"; }
TODAY=$(TZ=Asia/Beirut date +%F)

# Bill a household $10 for its amps and $40 for 100 kWh.
operator POST /households --json '{"name":"Haddad","address":"Hamra, 3rd floor","amps":5,"opening_reading":1000}'
operator PUT /tariffs/2026-11 --json '{"usd_per_amp":2,"usd_per_kwh":0.40}'
operator POST /households/1/bills --json '{"month":"2026-11","meter_end":1100}'

# Give a collector a token and a book.
operator POST /accounts --json '{"name":"Ali","role":"collector"}'
ALI=$(operator POST /accounts/2/token | cut -d'"' -f4)
operator POST /books --json '{"collector_id":2,"first_number":101,"last_number":150}'

# He enters a stub for $20 and 895,000 pounds, which is worth $30, and hands in $5 too little.
operator PUT /rates/$TODAY --json '{"lbp_per_usd":89500}'
api "$ALI" POST /books/1/receipts --json '{"number":102,"household_id":1,"paid_on":"'$TODAY'","usd":20,"lbp":895000}'
operator POST /handovers -H 'Idempotency-Key: ali-1' --json '{"collector_id":2,"handed_on":"'$TODAY'","usd":15,"lbp":895000}'

operator GET /unpaid-lines    # $20 is left on the metered line.
operator GET /shortages       # Ali is short $5, and no pounds.
operator GET /missing-stubs   # He skipped 101.

api "$ALI" POST /books/1/voids --json '{"number":101,"reason":"Wrote the wrong name"}'
operator POST /books/1/blanks --json '{"first_number":103,"last_number":150}'
operator POST /books/1/close
```

## Squaring a collector's cash
In each currency, `cash` has six amounts. What's owed is `collected` plus `exchanged_in`, less `handed_in`, `change_given`, `exchanged_out` and `written_off`. It shows as `short`, or as `over` if it's below zero.

- **Change.** A receipt's `change_lbp` is the pounds given back for its dollars. The household is credited the rest, at that day's rate. It's refused beside `lbp` (`change_with_pounds`), or if it leaves no credit (`too_much_change`). A stub that was entered without its change has to be withdrawn and entered again.
- **An exchange** records the real amounts that a collector gave and got. Its pounds have to be 95% to 105% of its dollars at that day's rate (`far_from_rate`).
- **A write-off** forgives up to what the collector is short now (`more_than_short`), and is dated today. Later entries and corrections leave it standing, so **it can show as `over` until it's withdrawn.**
- **The statement** has a row for each `day` with an entry, oldest first. Its six amounts are that day's alone, while `short` and `over` count everything up to the end of that day. `from` leaves out earlier rows, and changes no figure.

## Catching a mistyped rate
Setting or correcting a rate gets 409 `rate_jump`, and changes nothing, if it's more than 10% above or below the rate of the nearest other day that has one. On a tie, that's the earlier day. The `error` names that day and its rate. If the pound really moved that much, send it again with `"confirm": true`, which skips no other check. A day's own unchanged rate always passes.

**This can't catch:**
- A slip of 10% or less, such as 85,900 or 98,000 for 89,500, or a right rate on the wrong day.
- Any slip while no other day has a rate, as on the first day.
- A slip that's sent with `confirm`.
- A slip that's close to a wrong rate on the nearest day, as when the same zero is dropped again. It's then the right rate that gets `rate_jump`, so check the day that the error names.

Rates that are already stored aren't checked again, even when the day beside them changes.

## Correcting a rate
`PUT /rates/:day` changes a rate until a receipt has used it, and then gets 409 `rate_in_use`. From then on, send a correction:

```sh
operator POST /rates/$TODAY/correction -H 'Idempotency-Key: rate-1' --json '{"lbp_per_usd":89000,"reason":"Mistyped"}'
```

It sets the rate, and replaces each of that day's receipts that has pounds or change with one that's credited at the new rate. The reply's `corrected` says how many. Each has the same book, number, household, date and cash, but a new id, and counts as entered by the operator. The old ones are in `/withdrawals`. A household's new credits, with any that it has spare, go first to its lines that were settled, and the rest to its oldest unpaid lines. No collector's cash changes.

If it can't be made whole, it gets 409 and changes nothing. The first two below are checked first. For the others, the `error` names one stub that's in the way, as in "Number 102 of book 1".

| `code` | What to do |
|-|-|
| `no_rate` | The day has no rate to correct, so use `PUT`. |
| `rate_jump` | Check the rate, and confirm it if it's right. |
| `book_closed` | Reopen that book, correct the rate, and close it again. |
| `too_much_change` | At the new rate, that stub's change leaves no credit. Check the rate, or withdraw the stub. |
| `line_settled` | **A correction never reopens a settled line,** and the lower credit wouldn't cover one. If that line should reopen, withdraw the stub, correct the rate, and enter the stub again. |

It takes about two seconds for 300 receipts, and new stubs wait until it's done. It has five minutes at most, and one that takes over 15 seconds can get 503 while other writes keep arriving.

## Routes
Operators may call them all, but only ADMIN_TOKEN may add an operator, or give or revoke another operator's token. Collectors may call those marked ✓, and reach only their own books, receipts and cash. Inputs in brackets are optional.

| Route | Collector | Body, or a list's filters |
|-|-|-|
| `GET`, `POST /accounts` | | `name`, `role` (`operator` or `collector`) |
| `POST`, `DELETE /accounts/:id/token` | | |
| `GET /accounts/:id/statement` | ✓ | [`from`] |
| `PUT /rates/:day` | | `lbp_per_usd`, [`confirm`] |
| `POST /rates/:day/correction` | | `lbp_per_usd`, `reason`, [`confirm`] |
| `PUT /tariffs/:month` | | `usd_per_amp`, `usd_per_kwh` |
| `GET /rates`, `/tariffs` | ✓ | |
| `POST /households`, `PATCH /households/:id` | | `name`, `address`, `amps`, `opening_reading` |
| `GET /households` | ✓ | [`search`] |
| `GET /households/:id`, and its `/bills` and `/balance` | ✓ | |
| `POST /households/:id/bills` | | `month`, `meter_end`, [`meter_change`: {`old_meter_end`, `new_meter_start`}] |
| `DELETE /households/:id/bills/:month` | | |
| `POST /books` | | `collector_id`, `first_number`, `last_number`, [`series`] |
| `GET /books` | ✓ | [`collector_id`] |
| `GET /books/:id`, and its `/stubs` | ✓ | |
| `POST /books/:id/receipts` | ✓ | `number`, `household_id`, `paid_on`, [`usd`], [`lbp`], [`change_lbp`] |
| `POST /books/:id/voids` | ✓ | `number`, `reason` |
| `POST /books/:id/blanks` | | `first_number`, `last_number` |
| `POST /books/:id/close`, `/books/:id/reopen`, `DELETE /books/:id` | | |
| `GET /receipts` | ✓ | [`book_id`], [`household_id`], [`paid_on`] |
| `GET /receipts/:id`, which has the lines that it paid | ✓ | |
| `POST /handovers` | | `collector_id`, `handed_on`, [`usd`], [`lbp`] |
| `POST /exchanges` | | `collector_id`, `exchanged_on`, `gave` (`usd` or `lbp`), `usd`, `lbp` |
| `POST /write-offs` | | `collector_id`, `reason`, [`usd`], [`lbp`] |
| `GET /handovers`, `/exchanges`, `/write-offs` | ✓ | [`collector_id`] |
| `POST /stubs/:id/withdrawal`, `/handovers/:id/withdrawal`, `/exchanges/:id/withdrawal`, `/write-offs/:id/withdrawal`, `/households/:id/bills/:month/withdrawal` | | `reason` |
| `GET /withdrawals` | | |
| **`GET /unpaid-lines`** | ✓ | [`household_id`], [`month`] |
| **`GET /missing-stubs`** | ✓ | [`collector_id`] |
| **`GET /voids`** | ✓ | [`collector_id`] |
| **`GET /shortages`** | ✓ | |

- A list has up to 100 `items`. If it has a `next`, pass that as `?after=` for more.
- In `/missing-stubs`, `missing` is every number with no stub, and `skipped` is those that come before one that was entered.
- `/voids` has each voided stub that stands, in open and closed books, in the order entered, with its book's `collector_id` and `series`. In `/shortages`, `voided` counts those in that collector's books. Nobody approves a void, so look there for money that was taken on a "lost" receipt.
- A collector may date a receipt at most 31 days before today in Beirut. An older one gets 400 `too_old`, and an operator can enter it in their book.
- A new receipt, handover, exchange, rate, correction, tariff or bill that's dated before the year 2000 gets 400 `too_early`, though a collector's receipt gets `too_old`. Entries that were stored with such a date stand, and can be withdrawn.
- To mend a wrong entry, withdraw it and enter it again. A receipt has the same id as its stub. In `/withdrawals`, `entry` has the `stub` and `receipt`, the `handover`, the `exchange`, the `write_off` or the `bill`, as it was shown just before.
- Only a household's latest bill can be deleted or withdrawn. If anything is paid on it, deleting gets 409 `bill_paid`, so withdraw it.
- While a household has a bill, a `PATCH` that would change its `opening_reading` is refused whole, with 409 `already_billed`. Delete or withdraw its bills, mend the reading, and issue them again.
- A write that's repeated within a day with the same `Idempotency-Key` header is done once, except for a new token. A handover, an exchange, a write-off, a rate's correction and a bill's withdrawal have to have that header.
- A refusal has an `error` to read, and most have a `code`, such as `no_rate`, `already_entered` or `missing_stubs`.

NOTES.md has the rules, and the choices that the spec left open.

## How sure it is
**Proved,** of the functions that do the sums:
- Given a rate, a receipt's credit is its dollars plus its pounds, or less its change, to the nearest cent. Half a cent goes to the household. Change is too much exactly when it leaves no credit. Entering a stub and correcting a rate both use this sum.
- One receipt for a sum's full price in pounds leaves none of it owing. Several receipts are each rounded, and may leave a cent or more.
- Given a rate, an exchange's amounts pass exactly when its pounds are 95% to 105% of its dollars.
- Given the nearest day's rate, a new one counts as a jump exactly when it's more than 10% above or below that.
- When receipts are applied, none pays more than is left of it, no line gets more than it asks, and no money is left over while a line is unpaid.
- Each time they're applied, lines are paid in the order given, and receipts with money left are spent in order. That the order is oldest first, apart from a correction's settled lines, is checked by the database. Earlier payments stay where they are, so a stub that's entered late can pay a later line than a newer receipt did.
- Given the numbers that were entered, a book's missing numbers are exactly the others, in order and with no repeats. The skipped ones are exactly those below a number that was entered.
- A book's size passes exactly when it's 1 to 1,000 numbers. A stub's number passes exactly when its book is open and has that number. Refusing one that's been entered already is left to the database.
- Given today's date, a receipt is refused as too old exactly when a collector dates it more than 31 days back.
- A date is refused as too early exactly when its year is before 2000.
- Given who's calling and whose token it is, an operator without ADMIN_TOKEN may change only their own and collectors' tokens, and may add only collectors. With it, they may change any token but account 1's.
- Given a collector's six totals in each currency, their cash check shows those totals, and is short or over by exactly the sum under "Squaring a collector's cash".
- Given those totals, a write-off passes exactly when neither amount is above the shortage in its currency.
- Given each day's totals and those from before, a statement's row has its day's amounts, and what's owed by the end of that day. The last row's `short` and `over` match the cash check of the same totals.
- The power used is the difference of the meter's readings, or with a replaced meter, what the two counted together. It's refused exactly when one of them ran backward.
- A bill's charges are its amps and then its power, at the tariff's prices. Amps are priced exactly, and power to the nearest cent.

Each proof stops at its function, and covers the calls that return. None covers a route or a statement, so reading the inputs, and saving and showing the answers, is checked or tested as below.

**Checked by the database at every commit,** whichever route or program writes:
- A number is entered once, in the book that has it, and a closed book has a stub for each of its numbers. A book keeps its numbers and its collector, and stays while it has a stub.
- A receipt's credit is its dollars plus its pounds, or less its change, at its day's rate, and that rate can't change while the receipt stands. One with change has no pounds, and some credit.
- A receipt pays only its own household's lines, and no more than it's worth.
- A household owes exactly what its receipts don't cover, so it never has spare credit beside an unpaid line.
- A new payment leaves no older receipt of the household with money on it. It leaves no older line unpaid either, unless it replaces a withdrawn payment on a line that was settled and stays so, as in a correction.
- A line's amount is its quantity times its price, and none of those changes. What's unpaid agrees with the payments on it.
- A household's opening reading doesn't change while it has a bill.
- A payment goes only when its receipt or its line does, a line only with its bill, and a bill only if no later one is left.
- A stub, a receipt, a handover, an exchange or a write-off is never edited. It goes only with a withdrawal on record, which names an operator, has the entry's amounts, and is never changed or deleted.
- A bill with money paid on it goes only with such a withdrawal, which has each paid line's amount and unpaid part.
- So a settled line reopens or is replaced, or a household loses credit, only by a withdrawal. No handover, exchange or write-off can do that, and a rate changes a credit only once its receipt is withdrawn, as in a correction.
- No handover, exchange or write-off names its own collector as the one who recorded it.
- A new write-off is no more than its collector's shortage in either currency.
- No receipt, handover, exchange, rate, tariff or bill is added with a date before 2000.
- No token is stored for account 1.

**Checked by the compiler:** the limits in package.stet say which modules may take the rates, handovers, exchanges or write-offs, apply receipts to lines, remove a bill, or record a withdrawal. They also keep a route from taking one of the library's signed-in callers, which don't check the token again in the request's transaction. Another module can only set a rate that has been through the check for a jump.

**Only tested:**
- Which amps, readings and tariff a bill is given, and which receipt pays which line when several are applied at once.
- What the lists and reports show, including the totals that go into a cash check or a statement. A paper model follows generated histories of bills, receipts, books, handovers, exchanges, write-offs and their corrections, and is compared after each step, down to each line and the receipts that paid it. That also shows that no exchange or write-off changes a household's credit or lines, and that every stub but a blank is in `/receipts` or `/voids`.
- That a rate's correction replaces the right receipts in their order, reopens no settled line, gets `line_settled` only if it lowers a credit, and changes no collector's cash or missing numbers. It leaves a settled line marked as paid, and both its route and the database check on every call that the payments still cover it. The paper model follows corrections too.
- Which day's rate a new one is compared with, and that only `confirm` or an unchanged rate skips that. A plain model follows generated weeks of rates and corrections.
- Who may see and do what. One test also changes a collector's stubs and cash, and finds no difference in what another is sent. Any collector can still tell that a household has paid, and gaps in ids show how many entries others have made.
- That a dismissed operator is left with no operator's token, after generated attempts to keep one.
- That `/healthz` follows the database within ten seconds, whether it refuses connections, drops them or goes silent.
- That each write is refused if its token is revoked or replaced while it's on its way.
- Which day it is in Beirut, that the routes apply the limits on dates, requests that race, and retries after a crash.

test/month.py runs a month, and the largest inputs, through the built program, and races opening readings with first bills. test/cash.py races write-offs on two copies of it, and adds up two years' statement. test/corrections.py corrects 300 receipts, and does so again while two copies take more stubs. test/long_history.py limits the rows that a request may read for a household with many receipts or bills, and needs psql. test/readme.py runs the month's example above.
