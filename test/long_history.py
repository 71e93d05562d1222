#!/usr/bin/env python3
"""Checks that no request reads a long history many times over. It counts the rows that Postgres
reads, for the routes and for its own rules, since a time would depend on the machine."""
import os
import subprocess
import time

from api import add_book, add_collector, add_household, call, serving

DAY = "2024-03-05"
MAX_READS = 50  # in one request, for each receipt and line that's stored


def sql(statement):
    command = ["psql", "-XAtq", os.environ["DATABASE_URL"], "-c", statement]
    return subprocess.run(command, check=True, stdout=subprocess.PIPE, text=True).stdout.strip()


def fill_with_cents(book, home, rate=None):
    """Uses each of the book's numbers for a receipt of one cent, much faster than its route can.
    Given the day's rate, they're in pounds."""
    cash = f"0, {rate // 100}, {rate}" if rate else "0.01, 0, null"
    sql(f"""
        with used as (
          insert into stub (collector_id, book_id, number, state, entered_by)
          select collector_id, id, generate_series(first_number, last_number), 'used', collector_id
          from book where id = {book} returning *)
        insert into receipt
          (id, collector_id, book_id, number, household_id, paid_on, usd, lbp, lbp_per_usd, credit_usd)
        select id, collector_id, book_id, number, {home}, '{DAY}', {cash}, 0.01 from used""")


def rows_read():
    """A connection has only reported all of its reads once it has closed."""
    while sql("""select count(*) from pg_stat_activity
            where datname = current_database() and usename = user""") != "1":
        time.sleep(0.05)
    return int(sql("select sum(seq_tup_read + idx_tup_fetch) from pg_stat_user_tables"))


def cheap_call(method, path, body=None):
    sql("analyze stub, receipt, line, payment")
    stored = int(sql("select (select count(*) from receipt) + (select count(*) from line)"))
    before = rows_read()
    with serving():
        reply = call(method, path, body)
    read = rows_read() - before
    assert 0 < read <= MAX_READS * stored, f"{method} {path} read {read} rows, with {stored} stored"
    return reply


def use_every_ledger_route(first_number, bills, receipts):
    """The first bill spends all the small receipts, and each later one is for a dollar."""
    months = [f"{2000 + i // 12}-{i % 12 + 1:02}" for i in range(bills)]
    first_bill, *later_bills = [{"month": month, "meter_end": receipts - 100} for month in months]
    with serving():
        collector, _ = add_collector("Rima")
        home = add_household(amps=1)
        book = add_book(collector, first_number, first_number + 1)
        fill_with_cents(add_book(collector, first_number + 2, first_number + 1 + receipts), home)
        for month in months:
            call("PUT", f"/tariffs/{month}", {"usd_per_amp": 1, "usd_per_kwh": 0.01})

    path = f"/households/{home}"
    cheap_call("POST", f"{path}/bills", first_bill)
    cheap_call("POST", f"{path}/bills/{months[0]}/withdrawal", {"reason": "misread"})
    with serving():
        for bill in [first_bill, *later_bills]:
            call("POST", f"{path}/bills", bill)

    # One of these leaves half of the lines unpaid, and the other leaves some credit.
    half = {"household_id": home, "paid_on": DAY, "usd": bills / 2}
    entered = [cheap_call("POST", f"/books/{book}/receipts", {"number": number, **half})["id"]
               for number in [first_number, first_number + 1]]
    for report in [f"{path}/bills", f"{path}/balance", f"/receipts/{entered[0]}", "/shortages"]:
        cheap_call("GET", report)
    for stub in entered:
        cheap_call("POST", f"/stubs/{stub}/withdrawal", {"reason": "mistyped"})
    cheap_call("DELETE", f"{path}/bills/{months[-1]}")


def correct_a_day_of_cents():
    """One line has all of the receipts on it, before and after."""
    with serving():
        call("PUT", f"/rates/{DAY}", {"lbp_per_usd": 100_000})
        call("PUT", "/tariffs/2024-01", {"usd_per_amp": 1000, "usd_per_kwh": 0.01})
        home = add_household(amps=1)
        fill_with_cents(add_book(add_collector("Nour")[0], 6000, 6999), home, rate=100_000)
        call("POST", f"/households/{home}/bills", {"month": "2024-01", "meter_end": 0})

    correction = {"lbp_per_usd": 50_000, "reason": "mistyped"}
    assert cheap_call("POST", f"/rates/{DAY}/correction", correction)["corrected"] == 1000


def correct_behind_reopened_lines():
    """Pounds have settled the later half of 280 bills, and a withdrawal has reopened the rest."""
    day = "2024-03-06"
    with serving():
        call("PUT", f"/rates/{day}", {"lbp_per_usd": 50_000})
        home, book = add_household(amps=1), add_book(add_collector("Sami")[0], 7000, 7001)
        for month in [f"{2000 + i // 12}-{i % 12 + 1:02}" for i in range(280)]:
            call("PUT", f"/tariffs/{month}", {"usd_per_amp": 1, "usd_per_kwh": 0.01})
            call("POST", f"/households/{home}/bills", {"month": month, "meter_end": 0})
        path, stub = f"/books/{book}/receipts", {"household_id": home, "paid_on": day}
        first = call("POST", path, {**stub, "number": 7000, "usd": 140})["id"]
        call("POST", path, {**stub, "number": 7001, "lbp": 140 * 50_000})
        call("POST", f"/stubs/{first}/withdrawal", {"reason": "mistyped"})

    correction = {"lbp_per_usd": 49_000, "reason": "mistyped"}
    assert cheap_call("POST", f"/rates/{day}/correction", correction)["corrected"] == 1


def bill_a_household_that_paid_ahead_in_cents():
    with serving():
        call("PUT", "/tariffs/2024-01", {"usd_per_amp": 1, "usd_per_kwh": 0.01})
        collector, _ = add_collector("Ali")
        home = add_household(amps=1)
        for first in range(10_000, 20_000, 1000):
            fill_with_cents(add_book(collector, first, first + 999), home)

        bill = call("POST", f"/households/{home}/bills", {"month": "2024-01", "meter_end": 9899})
        assert [line["unpaid_usd"] for line in bill["lines"]] == [0, 0]
        assert call("GET", f"/households/{home}/balance")["unapplied_usd"] * 100 == 1


if __name__ == "__main__":
    correct_a_day_of_cents()
    correct_behind_reopened_lines()
    use_every_ledger_route(0, bills=2, receipts=1000)
    use_every_ledger_route(2000, bills=280, receipts=100)
    use_every_ledger_route(4000, bills=280, receipts=1000)
    bill_a_household_that_paid_ahead_in_cents()
