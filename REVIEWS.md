# Reviews

## 2027-01-08, after a rate's correction was added (4619bde)
**No bug found.** These were tried on the built server, with Postgres 15:
- 100 random histories of 70 steps (bills, receipts, change, withdrawals and 2,020 corrections), against a model written for this review. Each credit, unpaid line and refusal agreed, and no correction changed a statement, a shortage or a missing number.
- Corrections of 300 and 1,500 receipts while stubs, bills, books and handovers arrived. Every request succeeded. With two years of history, a correction of 300 took under 3 seconds.
- Killing the server five times during a correction, and retrying its key. One key sent three times at once, corrections at once on two copies, and a token revoked midway. Each was made once or not at all.
- A stranger, another collector's books and cash, racing stubs and write-offs, the 31st and 32nd day back, the years 0 to 9999, odd numbers, and reasons with Arabic, emoji or NUL.

### For the owner to decide
Each follows from README.md or NOTES.md, was seen, and could hurt a user. The worst is first.
1. **A mistyped correction can't always be corrected back.** At 98,500, a household that owes $10 and $40 pays 895,000 pounds. A correction to 8,950, meant as 89,500, gets 200, credits $100 and settles both lines. The correction to 89,500 then gets 409 `line_settled`. So one slip can settle a whole day's bills, and each of those stubs has to be withdrawn and typed again. This is NOTES.md's open question.
2. **A correction that only raises credits can be refused.** A household owes $10 for November and $10 for December. At 98,500 it pays $10, and then 985,000 pounds, and the first stub is withdrawn. A correction to 89,500 raises the second from 10.00 to 11.01, but gets 409 `line_settled`, since that money would move to November. One such household holds up the whole day.
3. **A very large correction can shut collectors out for minutes, and then fail.** One of 5,000 receipts took 28 seconds alone. With a handover every 5 seconds, and one collector entering stubs for another day, it ran for 278 seconds and got 503, changing nothing. Six of the 11 stubs got 503 after 30 seconds, though README.md says only that they wait.
4. **A collector chooses among 32 days' rates.** 895,000 pounds dated today, at 89,500, are credited 10.00. Dated 30 days back, at 60,000, they're credited 14.92. The cash to hand in is the same, so no shortage shows it.
5. **An exchange that passed at a mistyped rate outlasts the correction.** $10 for 8,950,000 pounds is accepted at 895,000. The correction to 89,500 gets 200 and doesn't mention it, so the collector answers for ten times the pounds until someone withdraws it.
6. **A write-off stands when the cash turns up.** After $20 is written off and then handed in, the collector shows as $20 over, which would hide their next $20 of shortage.
7. **A dismissed operator can keep a collector's token** that they gave out, and enter receipts with it until it's renewed.
8. **Rounding can leave a paid-up household on the unpaid list.** At 89,500, three payments of 250,000 and one of 145,000 leave $0.01 on a $10 line.
9. **A book with no stubs can be deleted without a record,** and its numbers leave `/missing-stubs`, even if its paper receipts were written out.

## 2027-01-08, a second look, where the review above didn't (a4f3b99)
**No bug found.** These were tried on the built server, with Postgres 15:
- Three runs of 5,000 random steps, by 12 callers at once on two copies, with all kinds of entry, withdrawals, bills, closings and corrections on the same four households. In two of them, database connections were cut over 600 times, some as a commit was answered, and each write was retried by its key. Each was done once, and balances, meter readings, missing numbers, shortages and statements added up. Every list was the same in pages of 1, 3 and 100.
- Four months of 1,500 households, with up to 64 bills at once and 12 collectors. Every request succeeded. Corrections of 1,016 receipts then took 7 to 18 seconds among stubs and withdrawals, and one whose caller hung up was made once. With 20 collectors waiting, reading a balance waited 6 seconds too.
- Upgrading the first release's data, running the last release beside this one, and restoring a dump. No figure changed, the old receipts could be corrected, and the database still refused to lose a receipt or a withdrawal.
- Odd amounts, months, patches, searches and cursors, misspelled and repeated fields, the largest bill, and keys that were reused after a refusal or a new token.

### For the owner to decide
These are beside the nine above. Each was seen, and could hurt a user, but breaks no rule of SPEC.md. The worst is first.
1. **A collector can void a receipt that was paid, and no report shows it.** One voided a whole book as "lost". It left `/missing-stubs` and closed, and the collector was short nothing. Nobody approves a void, and only that book's `/stubs` lists it.
2. **A late repeat of a bill's deletion deletes the corrected bill.** October's bill is deleted and issued again with the right reading. The same `DELETE`, with no `Idempotency-Key`, gets 204 and leaves no bill and no record. A bill's withdrawal has to have a key, but its deletion doesn't.
3. **An `Idempotency-Key` counts only within one account,** which README.md doesn't say. Two operators each sent the same $5 handover with the key `ali-1`. Both were recorded, which would hide $5 of shortage.
4. **A bill that's issued again takes today's amps.** October is billed at 5 amps, and the household then moves to 15. When that bill is withdrawn to mend its reading, the new one charges $30 for amperage in place of $10.
5. **A month that's left out is never charged its amps.** With October and December billed, November's power is on December's bill, but its $10 of amperage is on none. Billing November then gets 409 `already_billed`, until December's bill is removed.
6. **Mending `opening_reading` after the first bill gets 200, and mends no bill.** With 100 typed for 1,000, a reading of 1,100 is billed $410 in place of $50. After the `PATCH`, the household shows 1,000 and still owes $410.
7. **A half-used book can't pass to another collector.** Its unused numbers can't be issued again in that series, even once they're returned blank and it's closed. Another series can have the same numbers, but then one paper receipt can be entered, and credited, in both.
8. **A search misses common spellings.** `احمد` and `حداد` don't find `أحمد حدّاد`, nor does `emile` find `Émile`. The same name and address can then be added again, and a household can't be deleted.
