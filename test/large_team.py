#!/usr/bin/env python3
"""Runs the built server with a large, tangled team, and checks its counts against this script's own.

It then finishes items while colleagues add waits on them, kills the server, and checks again.
"""
import json
import os
import random
import re
import subprocess
import time
import urllib.error
import urllib.request
from concurrent.futures import ThreadPoolExecutor

PEOPLE, ITEMS_EACH, WAITS = 40, 10, 500
URL, PASSWORD, LOG = os.environ["URL"], "a-long-password", "server.log"


def wait_for(find):
    for _ in range(1200):
        if found := find():
            return found
        time.sleep(0.05)
    raise TimeoutError(open(LOG).read()[-2000:])


def is_serving():
    try:
        return urllib.request.urlopen(f"{URL}/healthz").status == 200
    except OSError:
        return False


def start_server():
    settings = {"ADMIN_EMAIL": "admin@example.com", "ADMIN_PASSWORD": PASSWORD, "SMTP": "log"}
    log = open(LOG, "a")
    return subprocess.Popen(os.environ["PROGRAM"], env=os.environ | settings, stdout=log, stderr=log)


class Client:
    cookie = ""

    def call(self, export, **arguments):
        headers = {"Content-Type": "application/json", "Origin": URL, "Cookie": self.cookie}
        body = json.dumps(arguments).encode()
        reply = urllib.request.urlopen(urllib.request.Request(f"{URL}/_calls/{export}", body, headers))
        if cookies := reply.headers.get_all("Set-Cookie"):
            self.cookie = "; ".join(cookie.split(";")[0] for cookie in cookies)
        return json.loads(reply.read() or "null")


def signed_in(email):
    client = Client()
    client.call("account/sign_in", email=email, password=PASSWORD)
    return client


def invited(admin, number):
    email = f"member{number}@example.com"
    admin.call("people/invite", name=f"Member {number}", email=email, role="member")
    codes = wait_for(lambda: re.findall(r"/reset#([\w.-]+)", open(LOG).read())[number:])
    Client().call("reset/set_password", code=codes[0], password=PASSWORD)
    return signed_in(email)


def held_up(item, owners, waits):
    behind = {item}
    while more := {waiting for waiting, needed in waits if needed in behind} - behind:
        behind |= more
    return len({owners[other] for other in behind} - {owners[item]})


def check(admin, owners, waits):
    began = time.monotonic()
    overview = admin.call("overview/get")
    print(f"{len(owners)} items and {len(waits)} waits took {time.monotonic() - began:.2f} s")
    assert {(it["waiting_id"], it["needed_id"]) for it in overview["arrows"]} == waits
    counts = {it["card"]["id"]: it["held_up"] for it in overview["items"]}
    assert counts == {item: held_up(item, owners, waits) for item in owners}


def tangle(owners):
    waits = set()
    while len(waits) < WAITS:
        waiting, needed = random.sample(list(owners), 2)
        if owners[waiting] is not owners[needed]:
            owners[waiting].call("waits/add", id=waiting, needed_id=needed)
            waits.add((waiting, needed))
    return waits


def finish_in_a_race(item, owners):
    def act(other):
        if other == item:
            return owners[item].call("items/end", id=item, outcome="finished")
        try:
            owners[other].call("waits/add", id=other, needed_id=item)
        except urllib.error.HTTPError as refusal:
            assert b"has already finished" in refusal.read()

    others = random.sample([it for it in owners if owners[it] is not owners[item]], 8)
    with ThreadPoolExecutor(9) as pool:
        list(pool.map(act, others[:4] + [item] + others[4:]))


def main():
    random.seed(1)
    server = start_server()
    try:
        wait_for(is_serving)
        admin = signed_in("admin@example.com")
        team = [invited(admin, number) for number in range(PEOPLE)]
        owners = {member.call("items/plan", title="é" * 200): member for member in team * ITEMS_EACH}
        waits = tangle(owners)
        check(admin, owners, waits)

        for item in random.sample(list(owners), 20):
            finish_in_a_race(item, owners)
            del owners[item]
            waits = {wait for wait in waits if item not in wait}

        server.kill()
        server.wait()
        server = start_server()
        wait_for(is_serving)
        check(admin, owners, waits)
    finally:
        server.kill()
        server.wait()


main()
