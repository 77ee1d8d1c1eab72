#!/usr/bin/env python3
"""Gives the built server more notes than one request has room for, and opens each screen.

There are 50 promises with a year of daily statements each, and every note is the largest allowed.
Then one owner floods a promise with such statements, as fast as they can.
"""
import urllib.error
from concurrent.futures import ThreadPoolExecutor

from built_server import URL, board_rows, browser, call, day, gaps, running, timed

PROMISES, DAYS, FLOOD = 50, 365, 10_000
DESCRIPTION = {"title": "Insure it", "contract": "Lease", "clause": "", "wording": ""}
NOTE = "\U0001f600" * 4000


def say_kept(promise_id, offset):
    check_in = {"first": day(offset), "last": day(offset), "verdict": "kept", "note": NOTE}
    call("statements/make", promise_id=promise_id, seen=DESCRIPTION, check_in=check_in)


def add_promise(owner_id):
    """Leaves the last day of its term as a gap."""
    term = {"first": day(0), "last": day(DAYS)}
    promise_id = call("promises/add", details={"description": DESCRIPTION, "term": term})
    call("owners/assign", promise_id=promise_id, owner_id=owner_id, dates=term)
    for offset in range(DAYS):
        say_kept(promise_id, offset)
    return promise_id


def try_to_say_kept(promise_id):
    try:
        say_kept(promise_id, 0)
    except urllib.error.HTTPError as refusal:
        assert refusal.code == 400, refusal
        return False
    return True


with running() as owner_id:
    with ThreadPoolExecutor(16) as pool:
        ids = list(pool.map(add_promise, [owner_id] * PROMISES))

    assert len(board_rows()) == PROMISES
    assert [finding["day_count"] for finding in gaps()] == [1] * PROMISES
    assert timed("duties/days_waiting") == PROMISES
    assert timed("reminders/list")[0]["backlog"]["waiting"] == PROMISES
    assert browser.open(f"{URL}/timelines.csv", timeout=60).read().count(b"Gap") == PROMISES
    assert [it["note"] for it in timed("promise_view/get", id=ids[0])["statements"]] == [NOTE] * DAYS

    with ThreadPoolExecutor(16) as pool:
        accepted = sum(pool.map(try_to_say_kept, [ids[0]] * FLOOD))

    assert len(timed("promise_view/get", id=ids[0])["statements"]) == DAYS + accepted == 400
