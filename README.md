# Generator collectors' receipt books

This is a billing service for a neighborhood generator in Lebanon. Its **operator** bills each household every month, and **collectors** take payments at the door, in dollars and pounds. The service matches their paper receipts to the bills and to the cash that they hand in. It tells the operator who still owes, which receipts are unaccounted for, and which collector is short. It's an HTTP API, and keeps its data in Postgres.

## The words that it uses
- A **line** is one charge on a bill, in dollars. Each bill has one for the amps that the household subscribes to, and one for the power on its meter, at the prices in that month's **tariff**. A line is **settled** once it's paid in full.
- A **book** is a pad of numbered paper receipts, which the operator issues to one collector.
- A **stub** is the part of a receipt that stays in the book. Entering it tells the service what became of that number: it was used for a payment, voided, or returned blank. A book can close only when every number has a stub.
- A **rate** is how many pounds make a dollar on one day. A receipt's pounds are converted at the rate of the day that it was paid.
- A receipt's **credit** is what it's worth in dollars. That pays the household's oldest lines first, and any that's spare waits for the next bill.
- A **handover** is cash that a collector gives the operator. A collector who has handed in less than they took is **short**, and their households still keep their full credit.

## Running it
You need Postgres 14 or later, and an empty database, in which the service creates its own tables. Export that database's URL as DATABASE_URL, and run `stet build`, which writes the program to tmp/main. The examples on this page then run in order, in one bash session.

```sh
export ADMIN_TOKEN=$(openssl rand -hex 16)
tmp/main > server.log 2>&1 &
URL=127.0.0.1:${PORT:-8080}
curl -s -o /dev/null --retry 60 --retry-delay 1 --retry-connrefused $URL/healthz   # Wait for it to start.
```

It listens on 127.0.0.1:8080, unless you set HOST or PORT. If it's reached by a domain name, list that in HOSTS. `GET /healthz` needs no token, and answers 200, or 503 while the database doesn't answer within two seconds.

Every other request needs a token. ADMIN_TOKEN is the only token of account 1, the first operator. To replace it, change the setting and restart.

## A month, from bill to closed book
```sh
api() { curl -s -w '\n' -H "Authorization: Bearer $1" -X "$2" "$URL$3" "${@:4}"; }
operator() { api "$ADMIN_TOKEN" "$@"; }
TODAY=$(TZ=Asia/Beirut date +%F)

# Bill a household $10 for its amps and $40 for 100 kWh.
operator POST /households --json '{"name":"Haddad","address":"Hamra, 3rd floor","amps":5,"opening_reading":1000}'
operator PUT /tariffs/2026-11 --json '{"usd_per_amp":2,"usd_per_kwh":0.40}'
operator POST /households/1/bills --json '{"month":"2026-11","meter_end":1100}'

# Give a collector a token and a book.
operator POST /accounts --json '{"name":"Ali","role":"collector"}'
ALI=$(operator POST /accounts/2/token | cut -d'"' -f4)
operator POST /books --json '{"collector_id":2,"first_number":101,"last_number":150}'

# He enters a stub for $20 and 895,000 pounds, which is worth $30, and hands in $5 too little.
operator PUT /rates/$TODAY --json '{"lbp_per_usd":89500}'
api "$ALI" POST /books/1/receipts --json '{"number":102,"household_id":1,"paid_on":"'$TODAY'","usd":20,"lbp":895000}'
operator POST /handovers -H 'Idempotency-Key: ali-1' --json '{"collector_id":2,"handed_on":"'$TODAY'","usd":15,"lbp":895000}'

operator GET /unpaid-lines    # $20 is left on the metered line.
operator GET /shortages       # Ali is short $5, and no pounds.
operator GET /missing-stubs   # He skipped 101.

# He voids that number and returns the rest blank, so the book can close.
api "$ALI" POST /books/1/voids --json '{"number":101,"reason":"Wrote the wrong name"}'
operator POST /books/1/blanks --json '{"first_number":103,"last_number":150}'
operator POST /books/1/close
```

In `/missing-stubs`, `missing` is every number with no stub, and `skipped` is those that come before one that was entered.

A collector may date a receipt at most 31 days before today in Beirut. An older one gets 400 `too_old`, and an operator can enter it in their book.

## Squaring a collector's cash
`/shortages` shows each collector's `cash`, which has six amounts in each currency. What's owed is `collected` plus `exchanged_in`, less `handed_in`, `change_given`, `exchanged_out` and `written_off`. It shows as `short`, or as `over` if it's below zero.

A collector who takes dollars may give **change** in pounds, which is the receipt's `change_lbp`. The household is credited the rest, at that day's rate. Change is refused on a receipt that also takes pounds (`change_with_pounds`), or if it leaves no credit (`too_much_change`).

If a collector changes money, an operator records an **exchange**, with the real amounts that they gave and got. Its pounds have to be 95% to 105% of its dollars at that day's rate (`far_from_rate`).

An operator can forgive a shortage with a **write-off**. It's dated today, and can't be more than the collector is short now (`more_than_short`).

A collector's **statement** has a row for each `day` with an entry, oldest first. Its six amounts are that day's alone, while `short` and `over` count everything up to the end of that day. `from` leaves out earlier rows, and changes no figure.

## Mending a mistake
A stub, a handover, an exchange or a write-off is never edited. An operator **withdraws** it, with a reason, and it's then entered again. A receipt is withdrawn by its stub, which has the same id. `/withdrawals` keeps each one, and its `entry` has the `stub` and `receipt`, the `handover`, the `exchange`, the `write_off` or the `bill`, as it was shown just before.

Only a household's latest bill can be deleted or withdrawn. If anything is paid on it, deleting gets 409 `bill_paid`, so withdraw it. While a household has a bill, a `PATCH` that would change its `opening_reading` is refused whole, with 409 `already_billed`. Remove its bills, mend the reading, and issue them again.

### A mistyped rate
Setting or correcting a rate gets 409 `rate_jump`, and changes nothing, if it's more than 10% above or below the rate of the nearest other day that has one. On a tie, that's the earlier day. The `error` names that day and its rate, so check both. If the pound really moved that much, send it again with `"confirm": true`, which skips no other check. A day's own unchanged rate always passes.

`PUT /rates/:day` changes a rate until a receipt has used it, and then gets 409 `rate_in_use`. From then on, send a **correction**. The receipts' books have to be open, so this one first reopens the book that was closed above.

```sh
operator POST /books/1/reopen
operator POST /rates/$TODAY/correction -H 'Idempotency-Key: rate-1' --json '{"lbp_per_usd":89000,"reason":"Mistyped"}'
operator POST /books/1/close
operator GET /unpaid-lines    # The pounds are now worth $10.06, so $19.94 is left.
```

A correction sets the rate, and replaces each of that day's receipts that has pounds or change with one that's credited at the new rate. The reply's `corrected` says how many. Each has the same book, number, household, date and cash, but a new id, and counts as entered by the operator. The old ones are in `/withdrawals`. A household's new credits, with any that it has spare, go first to its lines that were settled, and the rest to its oldest unpaid lines.

If a correction can't be made whole, it gets 409 and changes nothing. The first two codes below are checked first. For the others, the `error` names one stub that's in the way, as in "Number 102 of book 1".

| `code` | What to do |
|-|-|
| `no_rate` | The day has no rate to correct, so use `PUT`. |
| `rate_jump` | Check the rate, and confirm it if it's right. |
| `book_closed` | Reopen that book, correct the rate, and close it again. |
| `too_much_change` | At the new rate, that stub's change leaves no credit. Check the rate, or withdraw the stub. |
| `line_settled` | **A correction never reopens a settled line,** and the lower credit wouldn't cover one. If that line should reopen, withdraw the stub, correct the rate, and enter the stub again. |

## Routes
Operators may call them all, but only ADMIN_TOKEN may add an operator, or give or revoke another operator's token. Collectors may call those marked ✓, and reach only their own books, receipts and cash. Inputs in brackets are optional.

| Route | Collector | Body, or a list's filters |
|-|-|-|
| `GET`, `POST /accounts` | | `name`, `role` (`operator` or `collector`) |
| `POST`, `DELETE /accounts/:id/token` | | |
| `GET /accounts/:id/statement` | ✓ | [`from`] |
| `PUT /rates/:day` | | `lbp_per_usd`, [`confirm`] |
| `POST /rates/:day/correction` | | `lbp_per_usd`, `reason`, [`confirm`] |
| `PUT /tariffs/:month` | | `usd_per_amp`, `usd_per_kwh` |
| `GET /rates`, `/tariffs` | ✓ | |
| `POST /households` | | `name`, `address`, `amps`, `opening_reading` |
| `PATCH /households/:id` | | Any of those four. A field that's left out keeps its value. |
| `GET /households` | ✓ | [`search`] |
| `GET /households/:id`, and its `/bills` and `/balance` | ✓ | |
| `POST /households/:id/bills` | | `month`, `meter_end`, [`meter_change`: {`old_meter_end`, `new_meter_start`}] |
| `DELETE /households/:id/bills/:month` | | |
| `POST /books` | | `collector_id`, `first_number`, `last_number`, [`series`] |
| `GET /books` | ✓ | [`collector_id`] |
| `GET /books/:id`, and its `/stubs` | ✓ | |
| `POST /books/:id/receipts` | ✓ | `number`, `household_id`, `paid_on`, [`usd`], [`lbp`], [`change_lbp`] |
| `POST /books/:id/voids` | ✓ | `number`, `reason` |
| `POST /books/:id/blanks` | | `first_number`, `last_number` |
| `POST /books/:id/close`, `/books/:id/reopen`, `DELETE /books/:id` | | |
| `GET /receipts` | ✓ | [`book_id`], [`household_id`], [`paid_on`] |
| `GET /receipts/:id`, which has the lines that it paid | ✓ | |
| `POST /handovers` | | `collector_id`, `handed_on`, [`usd`], [`lbp`] |
| `POST /exchanges` | | `collector_id`, `exchanged_on`, `gave` (`usd` or `lbp`), `usd`, `lbp` |
| `POST /write-offs` | | `collector_id`, `reason`, [`usd`], [`lbp`] |
| `GET /handovers`, `/exchanges`, `/write-offs` | ✓ | [`collector_id`] |
| `POST /stubs/:id/withdrawal`, `/handovers/:id/withdrawal`, `/exchanges/:id/withdrawal`, `/write-offs/:id/withdrawal`, `/households/:id/bills/:month/withdrawal` | | `reason` |
| `GET /withdrawals` | | |
| **`GET /unpaid-lines`** | ✓ | [`household_id`], [`month`] |
| **`GET /missing-stubs`** | ✓ | [`collector_id`] |
| **`GET /voids`** | ✓ | [`collector_id`] |
| **`GET /shortages`** | ✓ | |

A list has up to 100 `items`, and `?limit=` asks for fewer. If it has a `next`, pass that as `?after=` for more. `/voids` lists the voided stubs of open and closed books, in the order entered, each with its book's `collector_id` and `series`, and `voided` in `/shortages` counts each collector's.

A write that's repeated within a day with the same `Idempotency-Key` header is done once, except for a new token. A handover, an exchange, a write-off, a rate's correction and a bill's withdrawal have to have that header.

A refusal has an `error` to read, and most have a `code`, such as `no_rate`, `already_entered` or `missing_stubs`. A new entry, rate, tariff or bill that's dated before the year 2000 gets 400 `too_early`, though a collector's receipt gets `too_old`.

NOTES.md has the rules that must always hold, and the finer ones that this page leaves out.

## What could hurt you
- **A bill's `DELETE` that's repeated without an `Idempotency-Key` deletes the bill that replaced it,** and leaves no record.
- **An idempotency key counts only within one account.** If two operators send the same handover with the same key, both are recorded.
- **A bill that's issued again takes today's amps,** and a month that's left out is never charged its amps.
- **A search doesn't match other Arabic spellings or accents.** `احمد` doesn't find `أحمد`, nor `emile` `Émile`, so a household can be added twice.
- **A book's unused numbers can't pass to another collector,** even once they're returned blank. A book with no stubs is deleted without a record.
- **An exchange stands when its day's rate is corrected,** so check that day's exchanges yourself.
- **New stubs can get 503 during a very long correction,** since they wait for it. One of 300 receipts takes about two seconds. One that takes over 15 can get 503 itself while other writes keep arriving, and none gets more than five minutes.
- **Not every mistyped rate is caught.** A slip passes if it's confirmed, if no other day has a rate, or if it's within 10% of the nearest day's, even a wrong one. Nor is a wrong day caught, or a wrong year from 2000 on.
- **A write-off stands when the cash turns up,** and shows as `over` until it's withdrawn.
- **Nobody approves a void,** so look in `/voids` for money that was taken on a "lost" receipt.
- **An operator who leaves may have kept a collector's token.** Revoke theirs with ADMIN_TOKEN, and renew the collectors'. If they used a release in which any operator could hand out operators' tokens, renew those too.

## What's proved, and what's only tested
### Proved
The sums below are proved for every input. Each proof stops at its function, and covers the calls that return. None covers a route or a SQL statement, so fetching a sum's inputs, and saving and showing its answer, are checked by the database or only tested.

**Bills.** The power used is the difference of the meter's readings, or what both meters counted if one was replaced. It's refused exactly when a meter ran backward. A bill charges its amps exactly and then its power to the nearest cent, at the tariff's prices.

**Receipts.** Given a rate, a receipt's credit is its dollars plus its pounds, or less its change, to the nearest cent. Half a cent goes to the household, and one receipt for a sum's full price in pounds leaves none of it owing. Change is too much exactly when it leaves no credit. When receipts are applied, none pays more than is left of it, no line gets more than it asks, and no money is left over while a line is unpaid. They're spent, and lines are paid, in the order given.

**Books.** A book's size passes exactly when it's 1 to 1,000 numbers, and a stub's number exactly when its book is open and has that number. Refusing one that's been entered already is left to the database. Given the numbers that were entered, the missing ones are exactly the others, in order and with no repeats, and the skipped ones are exactly those below one that was entered.

**Cash.** Given a collector's six totals in each currency, they're shown with those totals, and as short or over by exactly the sum under "Squaring a collector's cash". A write-off passes exactly when neither amount is above that shortage. Given each day's totals, a statement's row has its day's amounts and what's owed by then, and the last row agrees with the shortage of the same totals.

**Limits.** Given the rate to compare with, an exchange's pounds pass exactly when they're 95% to 105% of its dollars, and a new rate is a jump exactly when it's more than 10% away. Given today's date, a receipt is too old exactly when a collector dates it more than 31 days back. A date is too early exactly when it's before 2000. Given who's calling and whose token it is, an operator without ADMIN_TOKEN may add only collectors, and change only their own and collectors' tokens. With it, they may change any token but account 1's.

### Checked by the database
These are checked at every commit, whichever route or program writes.

**Books and bills.** A number is entered once, in the book that has it, and a closed book has a stub for each of its numbers. A book keeps its numbers and its collector, and stays while it has a stub. A line's amount is its quantity times its price, and none of those changes. A household's opening reading doesn't change while it has a bill.

**Payments.** A receipt is credited in full at its day's rate, which can't change while the receipt stands, and one with change has no pounds and some credit. It pays only its own household's lines, and no more than it's worth. What's unpaid on a line agrees with its payments, and a household owes exactly what its receipts don't cover. A new payment leaves no money on an older receipt. It leaves no older line unpaid either, unless it replaces a withdrawn payment on a line that stays settled, as in a correction.

**Records.** A stub, a receipt, a handover, an exchange or a write-off is never edited. It goes only with a withdrawal, as does a bill with money paid on it. That names an operator, has the amounts, and is never changed or deleted. A payment goes only with its receipt or its line, a line only with its bill, and a bill only if no later one is left. So a settled line reopens, or a household loses credit, only by a withdrawal.

**New entries.** No handover, exchange or write-off names its own collector as the one who recorded it, and no new write-off is more than the shortage in either currency. No receipt, handover, exchange, rate, tariff or bill is added with a date before 2000. No token is stored for account 1.

The compiler also checks the limits in package.stet. They say which modules may reach the rates, the cash entries and the payments, and they keep a route from signing a caller in without checking the token again in its own transaction. Another module can only set a rate that has been through the check for a jump.

### Only tested
**What's fetched and shown.** It's only tested which amps, readings and tariff a bill is given, which receipt pays which line when several are applied at once, and what the lists and reports show. For that, a paper model follows generated histories of every kind of entry, and is compared with the server after each step.

**Rates.** It's only tested which day's rate a new one is compared with, and that nothing but `confirm` or an unchanged rate skips that. The same goes for a correction: that it replaces the right receipts in their order, reopens no settled line, gets `line_settled` only if it lowers a credit, and changes no collector's cash or missing numbers. That the settled lines are still covered is checked on every call.

**Access and failures.** It's only tested who may see and do what, that a dismissed operator keeps no operator's token, and that a write is refused if its token ends while it's on its way. So are the date in Beirut, that the routes apply the limits on dates, requests that race, retries after a crash, and that `/healthz` follows the database within ten seconds.

`stet prove` checks the proofs, and `stet test --scripts` runs the tests. Those include the scripts in test/, which need psql. They take the built program through a whole month, the largest inputs, long histories, races between two copies, and the examples on this page.
