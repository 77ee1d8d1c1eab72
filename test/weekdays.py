"""Gives the built server years of Monday-to-Friday check-ins, so that each weekend is a gap."""
import http.client
import json
import re
import time
import uuid
from concurrent.futures import ProcessPoolExecutor
from multiprocessing import get_context
from pathlib import Path

from built_server import ADMIN, URL, call, sign_in
from sample_promises import add_promise, days


def add_owner(name):
    """Gives their id. The server needs SMTP=log, so that their link is in its log."""
    def codes():
        return re.findall(r"/reset#(\w+)", Path("server.log").read_text())

    earlier = codes()
    call("people/invite", name=name, email=f"{name.lower()}@example.com", role="owner")
    for _ in range(600):
        if codes() != earlier:
            break
        time.sleep(0.1)
    call("reset/set_password", code=codes()[-1], password=ADMIN["password"])
    return call("people/list")[-1]["id"]


def check_in(cookie, promise, weeks):
    """Keeps one connection open, since there are many thousands of these."""
    connection = http.client.HTTPConnection(URL.removeprefix("http://"), timeout=60)
    for week in range(weeks):
        body = json.dumps(promise.vouching(days(week * 7, week * 7 + 4)), ensure_ascii=False)
        headers = {"Content-Type": "application/json", "Origin": URL, "Cookie": cookie, "Idempotency-Key": str(uuid.uuid4())}
        connection.request("POST", "/_calls/statements/make", body.encode(), headers)
        reply = connection.getresponse()
        text = reply.read()
        assert reply.status == 200, text


def add_weekday_promises(owners, count, weeks, wording=""):
    """`owners` has ids by name. They all hold each promise, and take turns to speak for one. Gives the promises' ids."""
    cookies = [sign_in(name) for name in owners]
    sign_in("admin")
    jobs = []
    for number in range(count):
        words = {"title": f"Promise {number}", "contract": f"Contract {number % 20}", "wording": wording}
        promise = add_promise(days(0, weeks * 7 - 1), owners.values(), rhythm="weekly", **words)
        jobs.append((cookies[number % len(cookies)], promise, weeks))

    with ProcessPoolExecutor(16, get_context("fork")) as pool:
        list(pool.map(check_in, *zip(*jobs)))
    return [job[1].id for job in jobs]
