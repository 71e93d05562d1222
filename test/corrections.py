#!/usr/bin/env python3
"""Corrects a day's rate on the built server: for 300 households, while two copies of it take more
stubs, and with the largest amounts."""
from concurrent.futures import ThreadPoolExecutor
from decimal import Decimal
from threading import Event

from api import PORTS, add_collector, add_household, all_items, call, serving, start_book


def correct(day, rate, reason="mistyped", confirm=False):
    correction = {"lbp_per_usd": rate, "reason": reason, "confirm": confirm}
    return call("POST", f"/rates/{day}/correction", correction)["corrected"]


def receipts_of(day):
    return [receipt for receipt in all_items("/receipts") if receipt["paid_on"] == day]


def correct_300(day):
    call("PUT", f"/rates/{day}", {"lbp_per_usd": 98_500})
    call("PUT", "/tariffs/2023-12", {"usd_per_amp": 2, "usd_per_kwh": 0.4})
    collectors = [add_collector(name)[0] for name in ["Ali", "Rima"]]
    books = [start_book(collector) for collector in collectors]
    for n in range(300):
        home = add_household()
        call("POST", f"/households/{home}/bills", {"month": "2023-12", "meter_end": 0})
        books[n % 2](home, day, lbp=895_000)
    assert [line["unpaid_usd"] for line in all_items("/unpaid-lines")] == [Decimal("0.91")] * 300

    reports = ["/shortages", "/missing-stubs", *[f"/accounts/{id}/statement" for id in collectors]]
    before = [all_items(path) for path in reports]
    order = [receipt["number"] for receipt in receipts_of(day)]
    assert correct(day, 89_500) == 300
    assert all_items("/unpaid-lines") == []
    assert [all_items(path) for path in reports] == before
    assert [receipt["number"] for receipt in receipts_of(day)] == order
    assert len(all_items("/withdrawals")) == 300


def correct_while_stubs_arrive(day, other_day):
    """Every request has to succeed. The rates fall, so that no settled line is in the way."""
    call("PUT", f"/rates/{other_day}", {"lbp_per_usd": 89_500})
    collector, _ = add_collector("Sami")
    stop, started = Event(), Event()

    def keep_paying(pay, home, paid_on):
        paid = 0
        while not stop.is_set() and paid < 1000:
            pay(home, paid_on, lbp=895_000)
            paid += 1
            started.set()
        return paid

    # Household 1 has a receipt to be replaced already, and a new one has none.
    for paid_on, rate in [(other_day, 89_000), (day, 88_000)]:
        stop.clear()
        started.clear()
        before = len(receipts_of(paid_on))
        rounds = [(start_book(collector, port), home) for port in PORTS for home in [1, add_household()]]
        with ThreadPoolExecutor(len(rounds)) as pool:
            payers = [pool.submit(keep_paying, pay, home, paid_on) for pay, home in rounds]
            try:
                assert started.wait(60) and correct(day, rate) >= 300
            finally:
                stop.set()
        assert len(receipts_of(paid_on)) == before + sum(payer.result() for payer in payers)

    receipts = receipts_of(day)
    assert {(r["lbp_per_usd"], r["credit_usd"]) for r in receipts} == {(88_000, Decimal("10.17"))}
    assert {"day": day, "lbp_per_usd": 88_000} in all_items("/rates")


def send_the_largest(day):
    call("PUT", f"/rates/{day}", {"lbp_per_usd": 100_000_000, "confirm": True})
    home, pay = add_household(), start_book(add_collector("Nour")[0])
    pay(home, day, usd=1_000_000, lbp=100_000_000_000)
    pay(home, day, usd=1_000_000, change_lbp=999_999)
    for rate, credits in [(1, ["1", "100001000000"]), (100_000_000, ["999999.99", "1001000"])]:
        assert correct(day, rate, "ع" * 1000, confirm=True) == 2
        assert [receipt["credit_usd"] for receipt in receipts_of(day)] == list(map(Decimal, credits))


if __name__ == "__main__":
    with serving(PORTS):
        correct_300("2024-01-05")
        correct_while_stubs_arrive("2024-01-05", "2024-01-04")
        send_the_largest("2024-01-06")
