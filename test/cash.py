#!/usr/bin/env python3
"""Sends write-offs together to two copies of the built server. Then runs the largest amounts, and
years of entries, through the cash check and the statement."""
from concurrent.futures import ThreadPoolExecutor
from datetime import date, timedelta
from decimal import Decimal

from api import PORTS, add_collector, add_household, all_items, call, call_unless, serving, start_book

AMOUNTS = ["collected", "handed_in", "change_given", "exchanged_in", "exchanged_out", "written_off"]


def checked_statement(collector):
    """Returns the statement's rows, once they're found to add up to what /shortages shows."""
    [cash] = [row["cash"] for row in all_items("/shortages") if row["collector_id"] == collector]
    rows = all_items(f"/accounts/{collector}/statement")
    for currency, shown in cash.items():
        days = [row["cash"][currency] for row in rows]
        assert shown == {**days[-1], **{name: sum(day[name] for day in days) for name in AMOUNTS}}
    return rows


def write_off_together():
    collector, _ = add_collector("Ali")
    home, pay = add_household(), start_book(collector)
    pay(home, "2020-01-01", usd=20)

    entry = {"collector_id": collector, "reason": "stolen", "usd": 3}
    with ThreadPoolExecutor(20) as pool:
        replies = pool.map(
            lambda port: call_unless("more_than_short", "POST", "/write-offs", entry, port), PORTS * 10)
        assert list(replies).count(None) == 14
    assert checked_statement(collector)[-1]["cash"]["usd"]["short"] == 2


def send_the_largest():
    collector, _ = add_collector("Ali")
    home, pay = add_household(), start_book(collector)
    most = {"collector_id": collector, "usd": 1_000_000, "lbp": 100_000_000_000}
    low, fair, high = "2020-02-01", "2020-02-02", "2020-02-03"
    for day, rate in [(low, 1), (fair, 100_000), (high, 100_000_000)]:
        call("PUT", f"/rates/{day}", {"lbp_per_usd": rate, "confirm": True})
    assert pay(home, low, usd=1_000_000, change_lbp=999_999)["credit_usd"] == 1
    assert pay(home, high, usd=1_000_000, change_lbp=most["lbp"])["credit_usd"] == 999_000

    sale = {**most, "gave": "usd"}
    for day in [low, high]:
        assert call_unless("far_from_rate", "POST", "/exchanges", {**sale, "exchanged_on": day}) is None

    for _ in range(2):
        pay(home, fair, usd=most["usd"], lbp=most["lbp"])
    why = {"reason": "ع" * 1000}
    sold = call("POST", "/exchanges", {**sale, "exchanged_on": fair})
    forgiven = call("POST", "/write-offs", {**most, **why})
    assert checked_statement(collector)[-1]["cash"]["lbp"]["short"] == most["lbp"] - 999_999
    call("POST", f"/exchanges/{sold['id']}/withdrawal", why)
    call("POST", f"/write-offs/{forgiven['id']}/withdrawal", why)
    assert checked_statement(collector)[-1]["cash"]["usd"]["short"] == 4_000_000


def run_for_years():
    collector, _ = add_collector("Ali")
    home, pay = add_household(), start_book(collector)
    days = [str(date(2024, 1, 1) - timedelta(back)) for back in range(730)]
    for day in days:
        call("PUT", f"/rates/{day}", {"lbp_per_usd": 89_500, "confirm": day == days[0]})
        assert pay(home, day, usd=50, change_lbp=240_000)["credit_usd"] == Decimal("47.32")
        sale = {"gave": "usd", "usd": 10, "lbp": 890_000}
        call("POST", "/exchanges", {"collector_id": collector, "exchanged_on": day, **sale})
        handed = {"usd": 39, "lbp": 650_000}
        call("POST", "/handovers", {"collector_id": collector, "handed_on": day, **handed})

    shown = [(row["day"], row["cash"]["usd"]["short"]) for row in checked_statement(collector)]
    assert shown == [(day, short) for short, day in enumerate(sorted(days), 1)]


if __name__ == "__main__":
    with serving(PORTS):
        write_off_together()
        send_the_largest()
        run_for_years()
