#!/usr/bin/env python3
"""Runs the built server with a large, tangled team, and checks its counts against this script's own.

It then finishes items while colleagues add waits on them, kills the server, and checks again.
"""
import random
import time
import urllib.error
from concurrent.futures import ThreadPoolExecutor

from built_server import Server, joined, signed_in

PEOPLE, ITEMS_EACH, WAITS = 40, 10, 500


def held_up(item, owners, waits):
    behind = {item}
    while more := {waiting for waiting, needed in waits if needed in behind} - behind:
        behind |= more
    return len({owners[other] for other in behind} - {owners[item]})


def check(admin, owners, waits):
    began = time.monotonic()
    overview = admin.call("overview/get")
    print(f"{len(owners)} items and {len(waits)} waits took {time.monotonic() - began:.2f} s")
    assert {(it["waiting_id"], it["needed_id"]) for it in overview["arrows"]} == waits
    counts = {it["card"]["id"]: it["held_up"] for it in overview["items"]}
    assert counts == {item: held_up(item, owners, waits) for item in owners}


def tangle(owners):
    waits = set()
    while len(waits) < WAITS:
        waiting, needed = random.sample(list(owners), 2)
        if owners[waiting] is not owners[needed]:
            owners[waiting].call("waits/add", id=waiting, needed_id=needed)
            waits.add((waiting, needed))
    return waits


def finish_in_a_race(item, owners):
    def act(other):
        if other == item:
            return owners[item].call("items/end", id=item, outcome="finished")
        try:
            owners[other].call("waits/add", id=other, needed_id=item)
        except urllib.error.HTTPError as refusal:
            assert b"has already finished" in refusal.read()

    others = random.sample([it for it in owners if owners[it] is not owners[item]], 8)
    with ThreadPoolExecutor(9) as pool:
        list(pool.map(act, others[:4] + [item] + others[4:]))


def main():
    random.seed(1)
    with Server() as server:
        admin = signed_in("admin@example.com")
        team = [joined(admin, number) for number in range(PEOPLE)]
        owners = {member.call("items/plan", title="é" * 200): member for member in team * ITEMS_EACH}
        waits = tangle(owners)
        check(admin, owners, waits)

        for item in random.sample(list(owners), 20):
            finish_in_a_race(item, owners)
            del owners[item]
            waits = {wait for wait in waits if item not in wait}

        server.restart()
        check(admin, owners, waits)


main()
