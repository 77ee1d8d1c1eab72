#!/usr/bin/env python3
"""Gives the built server a large company's records, and checks the gaps that it finds in them.

There are 100 promises with two years of weekly statements each. Every tenth statement stops a day
short, so the answer is known. It prints how long each screen's query takes.
"""
import json
import os
import subprocess
import time
import urllib.error
import urllib.request
import uuid
from concurrent.futures import ThreadPoolExecutor
from datetime import date, timedelta

PROMISES, WEEKS = 100, 104
START = date(2020, 1, 6)
URL = os.environ["URL"]
ADMIN = {"email": "admin@example.com", "password": "a-long-password"}
browser = urllib.request.build_opener(urllib.request.ProxyHandler({}), urllib.request.HTTPCookieProcessor())


def call(export, **arguments):
    headers = {"Content-Type": "application/json", "Origin": URL, "Idempotency-Key": str(uuid.uuid4())}
    request = urllib.request.Request(f"{URL}/_calls/{export}", json.dumps(arguments).encode(), headers)
    with browser.open(request, timeout=60) as reply:
        return json.load(reply)


def timed(export, **arguments):
    began = time.monotonic()
    result = call(export, **arguments)
    print(f"{export}: {(time.monotonic() - began) * 1000:.0f} ms")
    return result


def day(offset):
    return str(START + timedelta(days=offset))


def wait_for_server():
    for _ in range(300):
        try:
            return browser.open(f"{URL}/healthz", timeout=5).close()
        except urllib.error.URLError:
            time.sleep(0.1)
    raise SystemExit("The server didn't start.")


def add_promise(number, owner_id):
    description = {"title": f"Promise {number}", "contract": f"Contract {number % 20}", "clause": "", "wording": ""}
    term = {"first": day(0), "last": day(WEEKS * 7 - 1)}
    promise_id = call("promises/add", details={"description": description, "term": term})
    call("owners/assign", promise_id=promise_id, owner_id=owner_id, dates=term)
    for week in range(WEEKS):
        last = week * 7 + (5 if week % 10 == 0 else 6)
        check_in = {"first": day(week * 7), "last": day(last), "verdict": "kept", "note": "Checked."}
        call("statements/make", promise_id=promise_id, seen=description, check_in=check_in)
    return promise_id


def check():
    wait_for_server()
    call("account/sign_in", **ADMIN)
    owner_id = call("people/list")[0]["id"]
    with ThreadPoolExecutor(16) as pool:
        ids = list(pool.map(lambda number: add_promise(number, owner_id), range(PROMISES)))

    gap_count = PROMISES * len(range(0, WEEKS, 10))
    assert [finding["day_count"] for finding in timed("findings/list")] == [1] * gap_count
    assert timed("duties/days_waiting") == gap_count
    assert sum(len(contract["rows"]) for contract in timed("board/get")["contracts"]) == PROMISES
    assert len(timed("promise_view/get", id=ids[0])["statements"]) == WEEKS


settings = {"ADMIN_EMAIL": ADMIN["email"], "ADMIN_PASSWORD": ADMIN["password"]}
with open("server.log", "w") as log:
    server = subprocess.Popen([os.environ["PROGRAM"]], env={**os.environ, **settings}, stdout=log, stderr=log)
    try:
        check()
    finally:
        server.terminate()
        server.wait()
