stet 55 sha384:26ddffcae810c9e652173bd82c143449b901fbec22662ef3d37be99e9c436ea6b13803723d2f2c6d0cbd96cded67af8a

// All that this program may access.
limits src/main.stet
  may listen on ($HOST or 127.0.0.1):($PORT or 8080)
  may connect to $DATABASE_URL

  // One file says which rows a statement can reach. Plain SQL can reach any.
  only src/access may use server/tables
  only src/ledger may use src/access.ledger_of
  nobody may use db.unchecked

  // These go by a sign-in from before the transaction, so a route takes a caller from src/access.
  nobody may use http.SignedIn.admit, http.Staff.admit, http.MaybeStaff.admit
  nobody may use http.IfSignedIn.admit, verbs.HasRole.admit

  // Only bills, receipts, withdrawals and corrections change what's paid on a line. So a handover,
  // an exchange or a write-off can't touch what a household has paid.
  only src/bills, src/receipts, src/withdrawals may use src/ledger.settle
  only src/withdrawals may use src/ledger.take_back
  only src/corrections may use src/ledger.take_back_unsettled, src/ledger.cover_and_settle

  // A stub or a paid bill is removed only by code that records its withdrawal.
  only src/withdrawals, src/corrections may use src/withdrawals.remove_stub
  only src/withdrawals may use src/bills.remove, src/access.all_withdrawals

  // One module adds and deletes bills and their lines.
  only src/bills may use src/access.all_lines, src/access.all_bills

  // A rate is set by its own route or by a correction. It's read only to credit a receipt or to
  // check an exchange, so no bill, line or shortage moves with it.
  only src/rates may use src/access.rates, src/access.all_rates
  only src/rates, src/corrections may use src/rates.set
  only src/receipts, src/exchanges, src/corrections may use src/rates.rate_on

  // Each kind of cash entry is read only for its own list, and to add up a collector's cash.
  only src/handovers, src/cash may use src/access.handovers
  only src/exchanges, src/cash may use src/access.exchanges
  only src/write_offs, src/cash may use src/access.write_offs

  // Each is added only by its own module, and removed only by a withdrawal.
  only src/handovers, src/withdrawals may use src/access.all_handovers
  only src/exchanges, src/withdrawals may use src/access.all_exchanges
  only src/write_offs, src/withdrawals may use src/access.all_write_offs
