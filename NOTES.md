# Notes

## Open questions
SPEC.md doesn't settle these. Each has the answer that the service gives today.
- **Which currency are bills in?** Dollars. Pounds are converted once, when their stub is entered.
- **Which day is "that day"?** The day written on the receipt, and not the day that its stub is entered. If the operator has set no rate for that day, a stub with pounds is refused until there is one.
- **Which lines does a part payment go to?** The oldest month first, and amperage before metered power. What's left over stays as credit, and pays the next bill.
- **Is cash checked by book or by collector?** By collector, over all of their books. Money counts as short from when its stub is entered until it's handed in.

## Rules that must always hold
1. A receipt is credited once, at the rate of the day that it was paid.
2. Every cent of a receipt goes to its household's lines or stays as its credit, and no line is paid more than it asks.
3. A settled line never reopens because the exchange rate moved.
4. A household keeps full credit for its receipt even if the collector's cash comes up short.
5. A receipt book closes only when every number is used, voided or returned blank.
6. A collector's shortage is counted in each currency: extra pounds never hide missing dollars.
7. A collector sees and writes only their own books, and never records their own cash.
