# Notes

## Rules that must always hold
1. A receipt is credited once, at the rate that `/rates` shows for the day that it was paid, even if it's entered during a correction.
2. Every cent of a receipt goes to its household's lines or stays as its credit. No line is paid more than it asks, and a household never has spare credit while one of its lines is unpaid.
3. The oldest line is paid first, from the oldest receipt. The only exception is that a correction first covers the lines that were settled.
4. A settled line never reopens because the exchange rate moved or was corrected, and a correction that lowers no credit never gets `line_settled`.
5. A correction never moves another receipt's payments. It changes no collector's cash or statement, and no book's missing numbers.
6. A household keeps full credit for its receipt even if the collector's cash comes up short. No handover, exchange or write-off changes any household's credit or lines.
7. A receipt book closes only when every number is used, voided or returned blank.
8. A collector's shortage is counted in each currency, so without a recorded exchange, extra pounds never hide missing dollars. In each, their statement adds up to exactly what `/shortages` shows.
9. No write-off is more than the shortage when it's recorded, even if requests arrive together.
10. A stub, a receipt, a handover, an exchange or a write-off is never edited. None of those, and no bill with money paid on it, goes without a withdrawal that stays on record, and names the operator and the reason.
11. A collector sees and writes only their own books, never records their own cash, and can't enter a receipt that's dated more than 31 days back.
12. A request is refused unless its token still stands when its transaction begins, and none can undo its own token's revocation.
13. Without ADMIN_TOKEN, nobody can get a token for any operator's account but their own.
14. Without `confirm`, a day never gets a new rate that's more than 10% from the nearest other day's.
15. A household's opening reading never changes while it has a bill, even if requests arrive together.

## Other rules
### Accounts
- One installation serves one generator, and its operators all see everything.
- Every collector can take any household's money, and can tell that it has paid someone else.
- Ids count up, so their gaps show a collector how many entries others have made, though nothing of what's in them.

### Dates
- Dates are Beirut's. A receipt, a handover or an exchange can't be dated after today, nor a bill after this month.
- An entry that an earlier release stored with a date before 2000 can be withdrawn, but such a rate or tariff can't be changed or corrected.

### Bills
- A household is billed once a month at most, in order. A month may be left out, and its power then goes on the next bill.
- A bill charges for a whole month, by the amps and the tariff as they are when it's issued.
- Earlier credit that has gone to a bill counts as paid on it. When a bill is withdrawn, what was paid becomes credit.

### Books
- No two books of one series share a number. A book can be deleted only while it has no stubs.
- A stub that's lost has to be voided, with a reason, before its book can close. A void counts for the book's collector, even if an operator entered it, and adds nothing to their shortage.
- A closed book has to be reopened before one of its stubs can be withdrawn. Reopening leaves no record.

### Receipts
- A stub with pounds or change is refused until its day has a rate, which is a whole number of pounds.
- Each receipt is rounded by itself, and no cent is forgiven. At 89,500, three payments of 250,000 and one of 145,000 leave $0.01 on a $10 line.
- Within a month, amperage is paid before metered power. Credit is spent in the order of the days on its receipts, and within a day in the order they were entered.
- A payment stays on its line for as long as its receipt and its bill stand. So a stub that's entered late can pay a later line than a newer receipt did.
- Withdrawing a receipt reopens the lines that it paid, even settled ones, and any spare credit is then applied.

### Rates and corrections
- The nearest other day counts for `rate_jump` however far off it is, and even if it's in the future. `rate_in_use` comes before `rate_jump`, with or without `confirm`.
- A correction to a new rate sets it even if there's no receipt to replace. While one runs, new stubs wait, whatever their day.
- A correction enters its receipts again in their old order, and applies them together once all are in. So if a withdrawal has left an older line unpaid, what had partly paid a later line moves to it.
- Only the replaced receipts and spare credit can cover a settled line. So a correction that lowers a credit can get `line_settled` even though another receipt has partly paid a later line.

### Cash
- Cash is checked by collector, over all of their books, including stubs that an operator entered in them. Money counts as short from when its stub is entered.
- Cash that's handed in ahead of its stubs shows as `over` until they're entered. So does change that a collector gave from their own pounds.
- An exchange moves what a collector owes by its real amounts, even if that leaves them over. One that lacks either amount, or has zero for it, gets 400 `no_money`.
- A statement counts an entry on its own date, so a late entry or a withdrawal changes the rows from that day on. A voided or blank stub makes no row.
