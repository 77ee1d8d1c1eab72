#!/usr/bin/env python3
"""Gives the built server more notes than one request has room for, and opens each screen.

There are 50 promises with a year of daily statements each, and every note is the largest allowed.
Then one owner floods a promise with such statements, as fast as they can.
"""
import urllib.error
from concurrent.futures import ThreadPoolExecutor

from built_server import board_rows, gaps, running, spreadsheet, timed
from sample_promises import add_promise, days

PROMISES, DAYS, FLOOD = 50, 365, 10_000
NOTE = "\U0001f600" * 4000


def add_with_notes(owner_id):
    """Leaves the last day of its term as a gap."""
    promise = add_promise(days(0, DAYS), [owner_id])
    for offset in range(DAYS):
        promise.say_kept(days(offset, offset), NOTE)
    return promise


def try_to_say_kept(promise):
    try:
        promise.say_kept(days(0, 0), NOTE)
    except urllib.error.HTTPError as refusal:
        assert refusal.code == 400, refusal
        return False
    return True


with running() as owner_id:
    with ThreadPoolExecutor(16) as pool:
        first, *_ = pool.map(add_with_notes, [owner_id] * PROMISES)

    assert len(board_rows()) == PROMISES
    assert [finding["day_count"] for finding in gaps()] == [1] * PROMISES
    assert timed("duties/days_waiting") == PROMISES
    assert timed("reminders/list")[0]["backlog"]["waiting"] == PROMISES
    assert spreadsheet().count("Gap") == PROMISES
    assert [it["note"] for it in timed("promise_view/get", id=first.id)["statements"]] == [NOTE] * DAYS

    with ThreadPoolExecutor(16) as pool:
        accepted = sum(pool.map(try_to_say_kept, [first] * FLOOD))

    assert len(timed("promise_view/get", id=first.id)["statements"]) == DAYS + accepted == 400
