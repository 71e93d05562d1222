# Notes

## Open questions
SPEC.md doesn't settle these. Each has the answer that the service gives today.
- **Which currency are bills in?** Dollars. Pounds are converted once, when their stub is entered.
- **Which day is "that day"?** The day written on the receipt, and not the day that its stub is entered. If the operator has set no rate for that day, a stub with pounds is refused until there is one.
- **Which lines does a part payment go to?** The oldest month first, and amperage before metered power. What's left over stays as credit, and pays the next bill. Credit is spent in the order of the days on its receipts, and within a day in the order they were entered.
- **Is cash checked by book or by collector?** By collector, over all of their books. Money counts as short from when its stub is entered until it's handed in.
- **May a paid bill be deleted?** Yes, if it's the household's latest, and no record is kept. So an operator can issue it again at a higher tariff, and the household then owes for a month that it had settled. The alternative is to refuse that, or to keep a copy and a reason. Deleting an unused book and reopening a closed one leave no record either.
- **How far back may a receipt be dated?** Any day, even one before its book was issued. So a collector who picks an old day gets the household that day's rate, and no shortage shows. The alternative is a limit, past which only an operator can enter it.
- **Who may hand out an operator's token?** Any operator, for any account, including account 1. So one who leaves may hold a token besides their own, and to be sure they're out, every operator's has to be revoked. The alternative is that only ADMIN_TOKEN may add operators and give them tokens.
- **Is a cent from rounding forgiven?** No. Each receipt is rounded by itself, so at 89,500 three payments of 250,000 and one of 145,000 leave $0.01 on a $10 line. The alternative is to carry the fractions, or to write off a last cent.
- **May a collector tell how busy the others are?** Yes. Ids count up, so their gaps show how many entries others have made, though nothing of what's in them. The alternative is random ids, which are harder to type.

## Rules that must always hold
1. A receipt is credited once, at the rate of the day that it was paid.
2. Every cent of a receipt goes to its household's lines or stays as its credit, and no line is paid more than it asks.
3. A settled line never reopens because the exchange rate moved.
4. A household keeps full credit for its receipt even if the collector's cash comes up short.
5. A receipt book closes only when every number is used, voided or returned blank.
6. A collector's shortage is counted in each currency: extra pounds never hide missing dollars.
7. A collector sees and writes only their own books, and never records their own cash.
8. A household never has spare credit while one of its lines is unpaid. The oldest line is paid first, from the oldest receipt.
9. A stub, a receipt or a handover is never edited. It goes only by an operator's withdrawal, which stays on record.
10. A request is refused unless its token still stands when its transaction begins, and none can undo its own token's revocation.

## Other rules
- One installation serves one generator. Its operators all see and do everything.
- Every collector can read every household, its bills and its balance, and take its money.
- ADMIN_TOKEN always signs in as account 1. Only changing that setting revokes it. A token that was handed out for account 1 is separate, and is revoked like any other.
- Dates are Beirut's. A receipt or a handover can't be dated after today, nor a bill after this month.
- A rate is a whole number of pounds to the dollar. It can be changed only while no receipt is converted at it, so to mend a mistyped one, withdraw that day's receipts that have pounds, and enter them again.
- While its bill stands, the only way that a settled line reopens is for an operator to withdraw a receipt that paid it. Other receipts stay on the lines that they paid, and any spare credit is applied.
- A household is billed once a month at most, in order. A month may be left out, and its power then goes on the next bill.
- A bill charges the household's amps as they are when it's issued, for the whole month. Changing the amps or the tariff later doesn't change it.
- Only a household's latest bill can be deleted. No copy is kept, and what was paid on it becomes credit.
- A book has up to 1,000 numbers, and no two books of one series share a number. A book can be deleted only while it has no stubs.
- A stub that's lost has to be voided, with a reason, before its book can close.
- An operator may enter stubs in a collector's book. That cash is still the collector's to hand in.
- A closed book has to be reopened before one of its stubs can be withdrawn.
- Cash that's handed in ahead of its stubs shows as `over` until they're entered. A collector who changes money, or gives change in the other currency, shows as short in one and over in the other.
