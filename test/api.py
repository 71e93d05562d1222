"""What the scripts share: starting the built server, and calling it."""
import json
import os
import subprocess
import time
import urllib.error
import urllib.request
import uuid
from contextlib import contextmanager
from decimal import Decimal
from itertools import count

ADMIN = "a-token-for-this-script-alone"
PORTS = [int(os.environ["PORT"]) + copy for copy in range(2)]


class Refusal(Exception):
    """A reply that isn't a success. Its `code` is None if it has none."""

    def __init__(self, request, status, body):
        super().__init__(f"{request}: {status} {body}")
        try:
            self.code = json.loads(body).get("code")
        except ValueError:
            self.code = None


def call(method, path, body=None, token=ADMIN, port=PORTS[0]):
    headers = {"authorization": f"Bearer {token}", "content-type": "application/json",
               "idempotency-key": str(uuid.uuid4())}
    data = None if body is None else json.dumps(body).encode()
    request = urllib.request.Request(f"http://127.0.0.1:{port}{path}", data, headers, method=method)
    try:
        with urllib.request.urlopen(request, timeout=60) as reply:
            return json.loads(reply.read() or "null", parse_float=Decimal)
    except urllib.error.HTTPError as refusal:
        raise Refusal(f"{method} {path}", refusal.code, refusal.read()) from None


def call_unless(code, method, path, body, port=PORTS[0]):
    """Returns None if the call is refused with that code. Any other refusal fails the script."""
    try:
        return call(method, path, body, port=port)
    except Refusal as refusal:
        if refusal.code != code:
            raise
        return None


def all_items(path):
    page = call("GET", path)
    items = page["items"]
    while "next" in page:
        page = call("GET", f"{path}?after={page['next']}")
        items += page["items"]
    return items


def wait_until_up(port):
    for _ in range(600):
        try:
            return urllib.request.urlopen(f"http://127.0.0.1:{port}/healthz", timeout=5).close()
        except OSError:
            time.sleep(0.1)
    raise AssertionError("the server didn't start")


def add_collector(name):
    account = call("POST", "/accounts", {"name": name, "role": "collector"})["id"]
    return account, call("POST", f"/accounts/{account}/token")["token"]


def add_household(name="Haddad", address="Hamra", amps=5, opening_reading=0):
    details = {"name": name, "address": address, "amps": amps, "opening_reading": opening_reading}
    return call("POST", "/households", details)["id"]


def add_book(collector, first, last):
    details = {"collector_id": collector, "first_number": first, "last_number": last}
    return call("POST", "/books", details)["id"]


first_numbers = count(0, 1000)


def start_book(collector, port=PORTS[0]):
    """Issues the next book of 1,000 numbers, counting from 0. Returns a function with which an
    operator enters its next stub."""
    first = next(first_numbers)
    book, numbers = add_book(collector, first, first + 999), count(first)

    def pay(home, day, **money):
        stub = {"number": next(numbers), "household_id": home, "paid_on": day, **money}
        return call("POST", f"/books/{book}/receipts", stub, port=port)

    return pay


@contextmanager
def serving(ports=PORTS[:1]):
    """Runs a copy of the server on each port, and prints the end of their log after a failure."""
    with open("server.log", "w") as log:
        servers = [subprocess.Popen([os.environ["PROGRAM"]], stdout=log, stderr=log,
                                    env={**os.environ, "PORT": str(port), "ADMIN_TOKEN": ADMIN})
                   for port in ports]
    try:
        for port in ports:
            wait_until_up(port)
        yield
    except BaseException:
        with open("server.log") as log:
            print("".join(log.readlines()[-20:]))
        raise
    finally:
        for server in servers:
            server.terminate()
        for server in servers:
            server.wait()
