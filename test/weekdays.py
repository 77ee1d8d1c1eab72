"""Gives the built server years of Monday-to-Friday check-ins, so that each weekend is a gap."""
import http.client
import json
import re
import time
import uuid
from concurrent.futures import ProcessPoolExecutor
from datetime import date, timedelta
from multiprocessing import get_context
from pathlib import Path

from built_server import ADMIN, URL, browser, call

MONDAY = date(2022, 1, 10)


def day(offset):
    return str(MONDAY + timedelta(days=offset))


def sign_in(name):
    """Signs `call` in as that person, and gives their cookie."""
    [jar] = [handler.cookiejar for handler in browser.handlers if hasattr(handler, "cookiejar")]
    jar.clear()  # or signing in would end the last person's session
    call("account/sign_in", email=f"{name.lower()}@example.com", password=ADMIN["password"])
    return "; ".join(f"{cookie.name}={cookie.value}" for cookie in jar)


def add_owner(name):
    """Gives their id. The server needs SMTP=log, so that their link is in its log."""
    def codes():
        return re.findall(r"/reset#(\w+)", Path("server.log").read_text())

    earlier = codes()
    call("people/invite", name=name, email=f"{name.lower()}@example.com", role="owner")
    for _ in range(600):
        if codes() != earlier:
            break
        time.sleep(0.1)
    call("reset/set_password", code=codes()[-1], password=ADMIN["password"])
    return call("people/list")[-1]["id"]


def check_in(cookie, promise_id, description, weeks):
    """Keeps one connection open, since there are many thousands of these."""
    connection = http.client.HTTPConnection(URL.removeprefix("http://"), timeout=60)
    for week in range(weeks):
        said = {"first": day(week * 7), "last": day(week * 7 + 4), "verdict": "kept", "note": ""}
        body = json.dumps({"promise_id": promise_id, "seen": description, "check_in": said}, ensure_ascii=False)
        headers = {"Content-Type": "application/json", "Origin": URL, "Cookie": cookie, "Idempotency-Key": str(uuid.uuid4())}
        connection.request("POST", "/_calls/statements/make", body.encode(), headers)
        reply = connection.getresponse()
        text = reply.read()
        assert reply.status == 200, text


def add_promises(owners, count, weeks, wording=""):
    """`owners` has ids by name. They all hold each promise, and take turns to speak for one. Gives the promises' ids."""
    term = {"first": day(0), "last": day(weeks * 7 - 1)}
    cookies = [sign_in(name) for name in owners]
    sign_in("admin")
    jobs = []
    for number in range(count):
        description = {"title": f"Promise {number}", "contract": f"Contract {number % 20}", "clause": "", "wording": wording}
        details = {"description": description, "term": term, "schedule": {"rhythm": "weekly", "grace": 5}}
        promise_id = call("promises/add", details=details)
        for owner_id in owners.values():
            call("owners/assign", promise_id=promise_id, owner_id=owner_id, dates=term)
        jobs.append((cookies[number % len(cookies)], promise_id, description, weeks))

    with ProcessPoolExecutor(16, get_context("fork")) as pool:
        list(pool.map(check_in, *zip(*jobs)))
    return [job[1] for job in jobs]


def spreadsheet():
    began = time.monotonic()
    with browser.open(f"{URL}/timelines.csv", timeout=60) as reply:
        text = reply.read().decode()
    print(f"timelines.csv: {(time.monotonic() - began) * 1000:.0f} ms")
    return text
