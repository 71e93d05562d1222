#!/usr/bin/env python3
"""Runs a neighborhood's month through two copies of the built server on one database, with all
the collectors working at once. Then sends the largest values that the routes allow."""
import time
from concurrent.futures import ThreadPoolExecutor
from datetime import date, timedelta
from decimal import Decimal

from api import PORTS, add_book, add_collector, add_household, all_items, call, call_unless, serving

HOUSEHOLDS, COLLECTORS = 200, 4
DAY, LOW_DAY, HIGH_DAY = [str(date.today() - timedelta(days)) for days in [1, 2, 3]]


def add_billed_household(name, amps, month, kwh):
    home = add_household(name, address=name, amps=amps)
    call("POST", f"/households/{home}/bills", {"month": month, "meter_end": kwh})
    return home


def collect(index, homes):
    collector, token = add_collector(f"Collector {index}")
    first = index * 1000
    book = add_book(collector, first, first + len(homes) - 1)
    for number, home in enumerate(homes, first):
        stub = {"number": number, "household_id": home, "paid_on": DAY, "usd": 1, "lbp": 1_000_000}
        call("POST", f"/books/{book}/receipts", stub, token, PORTS[index % 2])

    cash = {"usd": len(homes) - 7, "lbp": len(homes) * 1_000_000}
    call("POST", "/handovers", {"collector_id": collector, "handed_on": DAY, **cash})
    call("POST", f"/books/{book}/close")


def run_a_month():
    call("PUT", "/tariffs/2024-02", {"usd_per_amp": 2, "usd_per_kwh": 0.4})
    call("PUT", f"/rates/{DAY}", {"lbp_per_usd": 89_500})
    with ThreadPoolExecutor(COLLECTORS) as pool:
        homes = list(pool.map(lambda n: add_billed_household(f"Home {n}", 5, "2024-02", 100),
                              range(HOUSEHOLDS)))
        list(pool.map(lambda index: collect(index, homes), range(COLLECTORS)))

    left = 50 - COLLECTORS * Decimal("12.17")
    assert [line["unpaid_usd"] for line in all_items("/unpaid-lines")] == [left] * HOUSEHOLDS
    shortages = [row["cash"] for row in all_items("/shortages")]
    assert [(c["usd"]["short"], c["lbp"]["short"]) for c in shortages] == [(7, 0)] * COLLECTORS
    assert all_items("/missing-stubs") == []


def mend_readings_as_bills_arrive():
    """Whichever comes first, the bill starts from the opening reading that's shown."""
    def mend(path):
        mended = call_unless("already_billed", "PATCH", path, {"opening_reading": 1000}, PORTS[1])
        return 100 if mended is None else mended["opening_reading"]

    with ThreadPoolExecutor(1) as pool:
        for head_start in range(50):
            path = f"/households/{add_household(opening_reading=100)}"
            bill = pool.submit(call, "POST", f"{path}/bills", {"month": "2024-02", "meter_end": 1100})
            time.sleep(head_start / 5000)
            reading = mend(path)
            assert bill.result()["meter_start"] == reading == call("GET", path)["opening_reading"]


def send_the_largest():
    call("PUT", "/tariffs/2024-01", {"usd_per_amp": 1000, "usd_per_kwh": 100})
    call("PUT", f"/rates/{LOW_DAY}", {"lbp_per_usd": 1, "confirm": True})
    call("PUT", f"/rates/{HIGH_DAY}", {"lbp_per_usd": 100_000_000, "confirm": True})
    home = add_billed_household("ح" * 200, 10_000, "2024-01", 99_999_999)
    collector, token = add_collector("ع" * 200)

    top = 999_999_999_999
    books = [add_book(collector, top - 999 - n * 1000, top - n * 1000) for n in range(100)]
    cash = {"usd": 1_000_000, "lbp": 100_000_000_000}
    for number, day, credit in [(top, LOW_DAY, 100_001_000_000), (top - 1, HIGH_DAY, 1_001_000)]:
        stub = {"number": number, "household_id": home, "paid_on": day, **cash}
        assert call("POST", f"/books/{books[0]}/receipts", stub, token)["credit_usd"] == credit

    assert call("GET", f"/households/{home}/balance")["unapplied_usd"] == 89_992_001_100
    handover = call("POST", "/handovers", {"collector_id": collector, "handed_on": DAY, **cash})
    assert handover["cash"]["lbp"]["short"] == cash["lbp"]
    assert sum(len(book["missing"]) for book in all_items("/missing-stubs")) == 99_998

    for n, book in enumerate(books):
        blanks = {"first_number": top - 999 - n * 1000, "last_number": top - 2 - n * 1000}
        call("POST", f"/books/{book}/blanks", blanks)
    assert sum(len(book["missing"]) for book in all_items("/missing-stubs")) == 99 * 2
    call("POST", f"/books/{books[0]}/close")


def void_the_largest_book():
    collector, token = add_collector("Sami")
    book, numbers = add_book(collector, 50_000, 50_999), range(50_999, 49_999, -1)
    for number in numbers:
        call("POST", f"/books/{book}/voids", {"number": number, "reason": "ع" * 1000}, token)
    call("POST", f"/books/{book}/close")

    assert [void["number"] for void in all_items("/voids")] == list(numbers)
    assert {row["collector_id"]: row["voided"] for row in all_items("/shortages") if row["voided"]} \
        == {collector: 1000}


if __name__ == "__main__":
    with serving(PORTS):
        run_a_month()
        mend_readings_as_bills_arrive()
        send_the_largest()
        void_the_largest_book()
