#!/usr/bin/env python3
"""Runs README.md's example as it's shown, and checks what its comments say."""
import json
import os
import re
import subprocess
from pathlib import Path

from api import ADMIN, serving


def read_example():
    readme = (Path(__file__).resolve().parent.parent / "README.md").read_text(encoding="utf-8")
    return re.search(r"## A month, in short\n```sh\n(.*?)```", readme, re.DOTALL)[1]


def run_example():
    example = read_example()
    assert not re.search(r"\d{4}-\d\d-\d\d", example), "a day that's written out will grow too old"
    printed = subprocess.run(["bash", "-euc", example], env={**os.environ, "ADMIN_TOKEN": ADMIN},
                             check=True, stdout=subprocess.PIPE, text=True).stdout
    replies = [json.loads(line) for line in printed.splitlines() if line]
    assert not any("error" in reply for reply in replies), printed

    unpaid, shortages, missing = [reply["items"] for reply in replies if "items" in reply]
    assert [(line["kind"], line["unpaid_usd"]) for line in unpaid] == [("metered", 20)]
    assert [(row["cash"]["usd"]["short"], row["cash"]["lbp"]["short"]) for row in shortages] == [(5, 0)]
    assert [book["skipped"] for book in missing] == [[101]]
    assert replies[-1]["closed_at"]


if __name__ == "__main__":
    with serving():
        run_example()
