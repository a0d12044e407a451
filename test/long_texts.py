#!/usr/bin/env python3
"""Checks that a text as long as a request can hold doesn't keep the built server busy.

It finds each export's Text parameters in src/, since those are the ones that have no limit.
"""
import re
import time
import urllib.error
from pathlib import Path

from built_server import PASSWORD, Server, signed_in

# A request can have 2 MB. Reading this once takes some hundredths of a second.
LONG_TEXT, MOST_SECONDS = "é" + "x" * 1_990_000, 1

# What the other parameters are given, by their type.
SAMPLES = {
    "Text": "x",
    "UserName": "Ann",
    "Password": PASSWORD,
    "Bool": True,
    "Int": 0,
    "Role": "member",
    "Outcome": "finished",
    "Title": "API",
    "Edit<Title>": {"was": "API", "now": "Docs"},
}
SUPPLIED_BY_SERVER = {"User", "Staff", "Session", "State", "Tx", "Now"}


def exports():
    for file in sorted(Path(__file__).resolve().parent.parent.glob("src/*.stet")):
        for name, parameters in re.findall(r"^export \w+ (\w+)\(([^)]*)\)", file.read_text(), re.M):
            typed = re.findall(r"(\w+): ([^,\s]+)", parameters)
            yield f"{file.stem}/{name}", {it: kind for it, kind in typed if kind not in SUPPLIED_BY_SERVER}


def seconds_for(client, export, arguments):
    began = time.monotonic()
    try:
        client.call(export, **arguments)
    except urllib.error.HTTPError as refusal:
        # A refusal that names a field means that the arguments never reached the export.
        body = refusal.read()
        assert refusal.code < 500 and b'"field"' not in body, (export, body)
    return time.monotonic() - began


def main():
    with Server():
        admin, times = signed_in("admin@example.com"), {}
        for export, kinds in exports():
            for long in [name for name in kinds if kinds[name] == "Text"]:
                arguments = {name: SAMPLES[kinds[name]] for name in kinds} | {long: LONG_TEXT}
                times[f"{export}({long})"] = round(seconds_for(admin, export, arguments), 2)

        slow = {call: seconds for call, seconds in times.items() if seconds >= MOST_SECONDS}
        print(f"The slowest of {len(times)} calls took {max(times.values())} s")
        assert not slow, slow


main()
