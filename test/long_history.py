#!/usr/bin/env python3
"""Sends the built server requests about a household that has thousands of receipts."""
import os
import subprocess

from api import add_book, add_collector, call, serving

DAY = "2024-03-05"


def sql(statement):
    command = ["psql", "-XAtq", os.environ["DATABASE_URL"], "-c", statement]
    return subprocess.run(command, check=True, stdout=subprocess.PIPE, text=True).stdout.strip()


def fill_with_cents(book, home):
    """Uses each of the book's numbers for a receipt of one cent, much faster than its route can."""
    sql(f"""
        with used as (
          insert into stub (collector_id, book_id, number, state, entered_by)
          select collector_id, id, generate_series(first_number, last_number), 'used', collector_id
          from book where id = {book} returning *)
        insert into receipt
          (id, collector_id, book_id, number, household_id, paid_on, usd, lbp, credit_usd)
        select id, collector_id, book_id, number, {home}, '{DAY}', 0.01, 0, 0.01 from used""")


def bill_a_household_that_paid_ahead_in_cents():
    with serving():
        call("PUT", "/tariffs/2024-01", {"usd_per_amp": 1, "usd_per_kwh": 0.01})
        collector, _ = add_collector("Ali")
        details = {"name": "Haddad", "address": "Hamra", "amps": 1, "opening_reading": 0}
        home = call("POST", "/households", details)["id"]
        for first in range(0, 10_000, 1000):
            fill_with_cents(add_book(collector, first, first + 999), home)

        bill = call("POST", f"/households/{home}/bills", {"month": "2024-01", "meter_end": 9899})
        assert [line["unpaid_usd"] for line in bill["lines"]] == [0, 0]
        assert call("GET", f"/households/{home}/balance")["unapplied_usd"] * 100 == 1


if __name__ == "__main__":
    bill_a_household_that_paid_ahead_in_cents()
