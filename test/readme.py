#!/usr/bin/env python3
"""Runs README.md's examples as they're shown, in order, and checks what their comments say."""
import json
import os
import re
import subprocess
import tempfile
from pathlib import Path

STOP_THE_SERVER = "trap 'kill $!; wait' EXIT\n"


def read_examples():
    readme = (Path(__file__).resolve().parent.parent / "README.md").read_text(encoding="utf-8")
    return "".join(re.findall(r"```sh\n(.*?)```", readme, re.DOTALL))


def run(examples):
    """Returns what they print, in a folder where tmp/main is the built program."""
    with tempfile.TemporaryDirectory() as folder:
        Path(folder, "tmp").mkdir()
        Path(folder, "tmp/main").symlink_to(Path(os.environ["PROGRAM"]).resolve())
        return subprocess.run(["bash", "-euc", STOP_THE_SERVER + examples], cwd=folder,
                              check=True, stdout=subprocess.PIPE, text=True).stdout


def check_examples():
    examples = read_examples()
    assert not re.search(r"\d{4}-\d\d-\d\d", examples), "a day that's written out will grow too old"
    printed = run(examples)
    replies = [json.loads(line) for line in printed.splitlines() if line]
    assert not any("error" in reply for reply in replies), printed

    unpaid, shortages, missing, corrected = [reply["items"] for reply in replies if "items" in reply]
    assert [(line["kind"], line["unpaid_usd"]) for line in unpaid] == [("metered", 20)]
    assert [(row["cash"]["usd"]["short"], row["cash"]["lbp"]["short"]) for row in shortages] == [(5, 0)]
    assert [book["skipped"] for book in missing] == [[101]]
    assert [(line["kind"], line["unpaid_usd"]) for line in corrected] == [("metered", 19.94)]

    # The book is issued, closed, reopened for the correction, and closed again.
    books = [reply for reply in replies if "first_number" in reply]
    assert [bool(book.get("closed_at")) for book in books] == [False, True, False, True]


if __name__ == "__main__":
    check_examples()
