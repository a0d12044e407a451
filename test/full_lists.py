#!/usr/bin/env python3
"""Has two members of the built server race past both limits, and then times the screens."""
import time
import urllib.error
from concurrent.futures import ThreadPoolExecutor

from built_server import Server, joined, signed_in


def accepted(member, export, calls, limit):
    """Makes the calls side by side, and returns the replies to those that weren't refused."""

    def attempt(arguments):
        try:
            return [member.call(export, **arguments)]
        except urllib.error.HTTPError as refusal:
            assert f"at most {limit}".encode() in refusal.read()
            return []

    with ThreadPoolExecutor(8) as pool:
        replies = sum(pool.map(attempt, calls), [])
    assert len(replies) == limit
    return replies


def main():
    with Server():
        admin = signed_in("admin@example.com")
        pair = [joined(admin, number) for number in range(2)]
        lists = [accepted(member, "items/plan", [{"title": "é" * 200}] * 120, 100) for member in pair]
        for member, own, others in zip(pair, lists, reversed(lists)):
            waits = [{"id": own[n], "needed_id": others[n - back]} for back in range(3) for n in range(100)]
            accepted(member, "waits/add", waits, 200)

        for export in ["today/mine", "team/everyone"]:
            began = time.monotonic()
            pair[0].call(export)
            print(f"{export} took {time.monotonic() - began:.2f} s")

        overview = admin.call("overview/get")
        assert (len(overview["items"]), len(overview["arrows"])) == (200, 400)


main()
