# Generator collectors' receipt books

An HTTP service on Postgres for a neighborhood generator. It matches the stubs of numbered paper receipts, in dollars and Lebanese pounds, to households' bills and to the cash that each collector hands in.
