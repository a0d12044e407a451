#!/usr/bin/env python3
"""Has a member of the built server hand a full list over, with every wait, while they race to drop it."""
import datetime
import time
import urllib.error
from concurrent.futures import ThreadPoolExecutor

from built_server import Server, joined, signed_in

TITLE = "é" * 200


def succeeds(member, export, **arguments):
    try:
        member.call(export, **arguments)
        return True
    except urllib.error.HTTPError as refusal:
        assert refusal.code in (400, 403), refusal.read()
        return False


def timed(member, export, **arguments):
    began = time.monotonic()
    reply = member.call(export, **arguments)
    print(f"{export} took {time.monotonic() - began:.2f} s")
    return reply


def waits_of(admin):
    return {(it["waiting_id"], it["needed_id"]) for it in admin.call("overview/get")["arrows"]}


def main():
    with Server() as server:
        admin = signed_in("admin@example.com")
        ann, bo, cy = (joined(admin, number) for number in range(3))
        anns, bos = ([member.call("items/plan", title=TITLE) for _ in range(100)] for member in (ann, bo))
        for member, own, others in [(ann, anns, bos), (bo, bos, anns)]:
            for n in range(200):
                member.call("waits/add", id=own[n // 2], needed_id=others[n // 2 - n % 2])

        today = datetime.date.fromisoformat(ann.call("today/mine")["date"])
        timed(ann, "away/set", first=str(today), last="9999-12-31")
        cy_id = next(it["id"] for it in timed(admin, "offers/choices") if it["name"] == "Member 2")
        for item in anns:
            admin.call("offers/make", id=item, to_id=cy_id)

        assert len(timed(cy, "today/mine")["offers"]) == 100
        waits, raced = waits_of(admin), anns[:20]
        with ThreadPoolExecutor(8) as pool:
            accepting, dropping = {}, {}
            for item in anns:
                accepting[item] = pool.submit(succeeds, cy, "offers/accept", id=item, shown=TITLE)
                if item in raced:
                    dropping[item] = pool.submit(succeeds, ann, "items/end", id=item, outcome="dropped")

        dropped = {item for item in raced if dropping[item].result()}
        taken = {item for item in anns if accepting[item].result()}
        assert taken == set(anns) - dropped

        server.restart()
        assert waits_of(admin) == {wait for wait in waits if not dropped & set(wait)}
        assert {it["card"]["id"] for it in timed(cy, "today/mine")["open"]} == taken
        assert len(timed(bo, "today/mine")["handovers"]) == 2 * len(taken)
        assert len(timed(ann, "today/mine")["answers"]) == len(taken)
        timed(admin, "journal/day", wanted=None)


main()
