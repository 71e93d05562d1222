# Notes

## Rules that must always hold
1. A receipt is credited once, at the rate that `/rates` shows for the day that it was paid, even if it's entered during a correction.
2. Every cent of a receipt goes to its household's lines or stays as its credit. No line is paid more than it asks, and a household never has spare credit while one of its lines is unpaid.
3. The oldest line is paid first, from the oldest receipt. The only exception is that a correction first covers the lines that were settled.
4. A settled line never reopens because the exchange rate moved or was corrected, and a correction that lowers no credit never gets `line_settled`.
5. A correction never moves another receipt's payments. It changes no collector's cash or statement, and no book's missing numbers.
6. A household keeps full credit for its receipt even if the collector's cash comes up short. No handover, exchange or write-off changes any household's credit or lines.
7. A receipt book closes only when every number is used, voided or returned blank.
8. A collector's shortage is counted in each currency, so without a recorded exchange, extra pounds never hide missing dollars. In each, their statement adds up to exactly what `/shortages` shows.
9. No write-off is more than the shortage when it's recorded, even if requests arrive together.
10. A stub, a receipt, a handover, an exchange or a write-off is never edited. None of those, and no bill with money paid on it, goes without a withdrawal that stays on record, and names the operator and the reason.
11. A collector sees and writes only their own books, never records their own cash, and can't enter a receipt that's dated more than 31 days back.
12. A request is refused unless its token still stands when its transaction begins, and none can undo its own token's revocation.
13. Without ADMIN_TOKEN, nobody can get a token for any operator's account but their own.
14. Without `confirm`, a day never gets a new rate that's more than 10% from the nearest other day's.
15. A household's opening reading never changes while it has a bill, even if requests arrive together.

## Other rules
- One installation serves one generator. Its operators all see everything, and do everything but manage other operators.
- Every collector can read every household, its bills and its balance, and take its money.
- Ids count up, so their gaps show a collector how many entries others have made, though nothing of what's in them.
- Account 1 signs in by ADMIN_TOKEN alone, and only changing that setting replaces or revokes it.
- Only ADMIN_TOKEN adds an operator, or gives or revokes another operator's token. Any operator may add collectors, and give or revoke a collector's token or their own.
- Bills are in dollars. Pounds are converted when their stub is entered, at the rate of the day written on the receipt. A stub with pounds or change is refused until that day has a rate.
- Change is given only in pounds, for dollars, and never on a receipt that also takes pounds. The credit is the dollars less the change, rounded once, with half a cent going to the household. It has to come to a cent or more.
- Each receipt is rounded by itself, and no cent is forgiven. At 89,500, three payments of 250,000 and one of 145,000 leave $0.01 on a $10 line.
- The oldest month is paid first, and amperage before metered power. What's left over stays as credit, and pays the next bill. Credit is spent in the order of the days on its receipts, and within a day in the order they were entered.
- Cash is checked by collector, over all of their books. Money counts as short from when its stub is entered until it's handed in, given as change, exchanged or written off.
- An exchange moves what a collector owes by its real amounts, even if that leaves them over. Its pounds have to be 95% to 105% of its dollars at its day's rate. That's checked only on entry, and the rate can still change.
- An exchange that lacks either amount, or has zero for it, gets 400 `no_money`.
- A write-off is held to the shortage in each currency by itself, and is refused whole if either amount is too large.
- A statement counts an entry on its own date, so a late entry or a withdrawal changes the rows from that day on. A voided or blank stub makes no row.
- Dates are Beirut's. A receipt, a handover or an exchange can't be dated after today, nor a bill after this month. A write-off is dated the day that it's recorded.
- An operator may enter a receipt of any day from 2000 on, at its own day's rate. A receipt that's been entered stands, however old it gets.
- A rate or a tariff that was stored for a date before 2000 stays, and can't be changed or corrected. A mistyped year from 2000 on, such as 2016 for 2026, isn't caught.
- A rate is a whole number of pounds to the dollar. Once a receipt is converted at it, it changes only by a correction, which withdraws that day's receipts that have pounds or change, and enters them again as the operator's, in their old order.
- The 10% is of the nearest other day's rate, however far off that day is, and even if it's in the future. `rate_in_use` comes before `rate_jump`, with or without `confirm`.
- A correction is made whole or not at all. It's refused if a receipt to be replaced is in a closed book, if its change would leave no credit, or if a household's replaced receipts and spare credit can't cover the settled lines that those receipts had paid.
- A correction to a new rate sets it even if there's no receipt to replace. While one runs, new stubs wait, whatever their day.
- A correction's receipts are applied together, once all of them are in: first to the lines that were settled, and then to the oldest unpaid ones. So if a withdrawal has left an older line unpaid, what had partly paid a later line moves to it.
- While its bill stands, the only way that a settled line reopens is for an operator to withdraw a receipt that paid it, by itself and not in a rate's correction. Other receipts stay on the lines that they paid, and any spare credit is applied.
- A household is billed once a month at most, in order. A month may be left out, and its power then goes on the next bill.
- A bill charges the household's amps as they are when it's issued, for the whole month. Changing the amps or the tariff later doesn't change it.
- Only a household's latest bill can be deleted or withdrawn. Deleting keeps no copy, and is refused while anything is paid on the bill, even from earlier credit. Withdrawing keeps a copy, and what was paid becomes credit.
- A book has up to 1,000 numbers, and no two books of one series share a number. A book can be deleted only while it has no stubs.
- A stub that's lost has to be voided, with a reason, before its book can close. A void counts for the book's collector, even if an operator entered it, and adds nothing to their shortage.
- An operator may enter stubs in a collector's book. That cash is still the collector's to hand in.
- A closed book has to be reopened before one of its stubs can be withdrawn.
- Deleting an unused book and reopening a closed one leave no record.
- Cash that's handed in ahead of its stubs shows as `over` until they're entered. So does change that a collector gave from their own pounds. One who changes money shows as short in one currency and over in the other until an operator records the exchange.
